// What a round is worth to each relative.
import ./estate { Division, Heirloom }
import ./family { Relative, Seat, seat_count, seats }
import ./round { Opening }

pub const keepsake_bonus = 10
pub const bluff_bonus = 3   // For a false claim that nobody challenges.
pub const liar_pays = 4     // To each relative who challenges a false claim.
pub const accuser_pays = 2  // To the writer, for challenging a true claim.

// The seat whose claim each seat challenges, if any.
pub type Challenges = [Seat?; seat_count]

// Nobody may challenge a note that they wrote or saw, since that would be no gamble.
pub fn may_challenge(challenger: Seat, writer: Seat) -> Bool {
  writer != challenger and writer + 1 != challenger
}

pub fn keepsake_points(division: Division, relative: Relative, keepsake: Heirloom) -> Int {
  if division.heir(keepsake) == relative { keepsake_bonus } else { 0 }
}

pub fn claim_points(is_honest: Bool, challengers: Int) -> Int {
  if is_honest {
    challengers * accuser_pays
  } else if challengers == 0 {
    bluff_bonus
  } else {
    -challengers * liar_pays
  }
}

pub fn challenge_points(was_honest: Bool) -> Int {
  if was_honest { -accuser_pays } else { liar_pays }
}

pub data Score { heirlooms: Int, keepsake: Int, own_claim: Int, challenge: Int }

pub fn Score.total(self) -> Int { @heirlooms + @keepsake + @own_claim + @challenge }

pub fn score(opening: Opening, challenges: Challenges, seat: Seat) -> Score {
  require every challenger in seats {
    if challenges[challenger] is some(writer) { may_challenge(challenger, writer) }
  }

  // An honest claim never costs its writer a point, and a lie that's challenged always does.
  claim (result.own_claim < 0)
    == (opening.dolls[seat].claimed != opening.dolls[seat].note and challenges.has(seat))

  division = opening.division_after(seat_count - 1)
  relative = opening.writer(seat)
  Score {
    heirlooms: division.worth(relative),
    keepsake: keepsake_points(division, relative, opening.keepsakes[seat]),
    own_claim: claim_points(
      opening.dolls[seat].is_honest(),
      challenges.count(target => target == seat),
    ),
    challenge: match challenges[seat] {
      some(target) => challenge_points(opening.dolls[target].is_honest())
      none => 0
    },
  }
}
