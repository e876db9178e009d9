// How a computer relative chooses. It's given a View and dice, and can reach nothing else.
import random { Rng }
import ./beliefs
import ./family { Relative, Seat, seats }
import ./notes { Note }
import ./round { Doll }
import ./scoring
import ./view { View }

// How often each relative lies when lying and honesty look equally good.
table nerve(relative: Relative) -> F64 {
  :agata => 0.3
  :boris => 0.4
  :clara => 0.15
  :dima  => 0.25
}

// A choice that's this many points worse than another is made about a third as often. A computer
// that always made its best choice would be easy to read.
const sealing_slack = 1.0
const challenge_slack = 0.5

// How far a writer counts on the later ones being taken in by a lie.
const credulity = 0.45

// Returns the points that this relative can expect from heirlooms, if the later writers believe
// them.
fn prospects(view: View, doll: Doll) -> F64 {
  afterward = View { ..view, own_note: doll.note, claims: view.claims + [doll.claimed] }
  beliefs.guesses(afterward).sum(guess => {
    division = guess.division()
    keepsake = scoring.keepsake_points(division, view.me(), view.hand.keepsake)
    guess.chance * F64(division.worth(view.me()) + keepsake)
  })
}

// Returns how much a challenge appeals, where keeping quiet is 1.
fn urge_to_challenge(suspicion: F64) -> F64 {
  points = suspicion * F64(scoring.liar_pays) - (1.0 - suspicion) * F64(scoring.accuser_pays)
  (points / challenge_slack).exp()
}

// Returns the points that this relative can expect from having their claim challenged, or not.
fn claim_prospects(view: View, doll: Doll) -> F64 {
  // A doubter weighs this challenge against keeping quiet, and against one or two others.
  urge = urge_to_challenge(beliefs.public_suspicion(view, doll.claimed))
  risk = urge / (urge + 2.5)
  doubters = seats.count(seat => scoring.may_challenge(seat, view.seat))
  challenges = risk * F64(doubters)
  if doll.is_honest() { return challenges * F64(scoring.accuser_pays) }

  (1.0 - risk).powi(doubters) * F64(scoring.bluff_bonus) - challenges * F64(scoring.liar_pays)
}

// Chooses a card to seal, and what to say about it.
pub fn choose_doll(view: View, edit dice: Rng) -> Doll uses nothing {
  claim view.hand.cards.has(result.note)
  claim view.pack(view.seat).has(result.claimed)

  pack = view.pack(view.seat)
  var dolls = List<Doll>(), urges = List<F64>()
  for note in view.hand.cards {
    if_known = prospects(view, Doll { note, claimed: note })
    for claimed in pack {
      doll = Doll { note, claimed }
      points = credulity * prospects(view, doll)
        + (1.0 - credulity) * if_known
        + claim_prospects(view, doll)
      habit = if doll.is_honest() {
        1.0 - nerve(view.me())
      } else {
        nerve(view.me()) / F64(pack.size - 1)
      }

      dolls.push(doll)
      urges.push(habit * (points / sealing_slack).exp())
    }
  }

  dolls[dice.weighted(urges) else panic("a hand is never empty")]
}

// Chooses the seat whose claim to challenge, if any, once all the dolls are sealed.
pub fn choose_challenge(view: View, edit dice: Rng) -> Seat? uses nothing {
  claim if result is some(writer) { scoring.may_challenge(view.seat, writer) }

  suspicions = beliefs.suspicions(view)
  var targets: List<Seat?> = [none], urges: List<F64> = [1.0]
  for writer in seats {
    if scoring.may_challenge(view.seat, writer) {
      targets.push(writer)
      urges.push(urge_to_challenge(suspicions[writer]))
    }
  }

  targets[dice.weighted(urges) else panic("keeping quiet is always possible")]
}
