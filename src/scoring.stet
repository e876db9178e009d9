// What a round is worth to each relative.
import ./estate { Division, Heirloom }
import ./family { Relative, Seat, seat_count, seated, seats }
import ./notes
import ./round { Opening }
import ./view { View }

pub const keepsake_bonus = 10
pub const bluff_bonus = 3   // For a false claim that nobody challenges.
pub const liar_pays = 4     // To each relative who challenges a false claim.
pub const accuser_pays = 2  // To the writer, for challenging a true claim.

// The seat whose claim each seat challenges, if any.
pub type Challenges = [Seat?; seat_count]

// Nobody may challenge a note that they wrote or saw, since that would be no gamble.
pub fn may_challenge(challenger: Seat, writer: Seat) -> Bool {
  writer != challenger and writer + 1 != challenger
}

pub proof fn only_unseen_notes_can_be_challenged(view: View, writer: Seat) {
  require view.own_note is not none, view.seat == 0 or view.seen is not none

  claim may_challenge(view.seat, writer) == (view.known_note(writer) is none)
}

pub fn are_allowed(challenges: Challenges) -> Bool {
  every challenger in 0..seat_count {
    if challenges[challenger] is some(writer) { may_challenge(challenger, writer) } else { true }
  }
}

pub fn keepsake_points(division: Division, relative: Relative, keepsake: Heirloom) -> Int {
  if division.heir(keepsake) == relative { keepsake_bonus } else { 0 }
}

pub fn claim_points(is_honest: Bool, challengers: Int) -> Int {
  if is_honest {
    challengers * accuser_pays
  } else if challengers == 0 {
    bluff_bonus
  } else {
    -challengers * liar_pays
  }
}

pub fn challenge_points(was_honest: Bool) -> Int {
  if was_honest { -accuser_pays } else { liar_pays }
}

pub data Score { heirlooms: Int, keepsake: Int, own_claim: Int, challenge: Int }

pub fn Score.total(self) -> Int { @heirlooms + @keepsake + @own_claim + @challenge }

// The next three functions are the rules as a player is told them. They spell out each amount, and
// share nothing with the code above, so that one slip can't change both.

// What a writer pays one relative for their challenge. It's negative if that relative pays.
spec fn payment(opening: Opening, challenges: Challenges, writer: Seat, challenger: Seat) -> Int {
  doll = opening.dolls[writer]
  if challenges[challenger] != writer { 0 } else if doll.claimed != doll.note { 4 } else { -2 }
}

spec fn bluff_earnings(opening: Opening, challenges: Challenges, seat: Seat) -> Int {
  doll = opening.dolls[seat]
  if doll.claimed != doll.note and not challenges.has(seat) { 3 } else { 0 }
}

// All that a round is worth to whoever is in a seat.
pub spec fn points_due(opening: Opening, challenges: Challenges, seat: Seat) -> Int? {
  inheritance = try notes.meaning(opening.dolls.map(doll => doll.note))
  gift = inheritance.gift(seated(opening.testator, seat))
  gift.sum(heirloom => heirloom.worth)
    + (if gift.has(opening.keepsakes[seat]) { 10 } else { 0 })
    + bluff_earnings(opening, challenges, seat)
    + seats.sum(writer => payment(opening, challenges, writer, seat))
    - seats.sum(challenger => payment(opening, challenges, seat, challenger))
}

pub fn score(opening: Opening, challenges: Challenges, seat: Seat) -> Score {
  require are_allowed(challenges)

  // An honest claim never costs its writer a point, and a lie that's challenged always does.
  claim (result.own_claim < 0)
    == (opening.dolls[seat].claimed != opening.dolls[seat].note and challenges.has(seat))

  // A challenger is paid just what their challenge costs the writer.
  claim result.challenge == seats.sum(writer => payment(opening, challenges, writer, seat))
  claim result.own_claim
    == bluff_earnings(opening, challenges, seat)
      - seats.sum(challenger => payment(opening, challenges, seat, challenger))

  claim points_due(opening, challenges, seat) == result.total()

  division = opening.division_after(seat_count - 1)
  relative = opening.writer(seat)
  Score {
    heirlooms: division.worth(relative),
    keepsake: keepsake_points(division, relative, opening.keepsakes[seat]),
    own_claim: claim_points(
      opening.dolls[seat].is_honest(),
      challenges.count(target => target == seat),
    ),
    challenge: match challenges[seat] {
      some(target) => challenge_points(opening.dolls[target].is_honest())
      none => 0
    },
  }
}

// Challenges only move points around the table. The only new ones are for unchallenged lies.
pub proof fn challenges_cancel_out(
  opening: Opening,
  challenges: Challenges,
  scores: [Score; seat_count],
) {
  require are_allowed(challenges)
  require every seat: Seat { score(opening, challenges, seat) returns _ }
  require every seat: Seat { scores[seat] == score(opening, challenges, seat) }

  claim seats.sum(seat => scores[seat].own_claim + scores[seat].challenge)
    == seats.sum(seat => bluff_earnings(opening, challenges, seat))

  sum_by_rows_or_columns(
    seats,
    seats,
    (writer, challenger) => payment(opening, challenges, writer, challenger),
    writer => bluff_earnings(opening, challenges, writer) - scores[writer].own_claim,
    challenger => scores[challenger].challenge,
  )
}
