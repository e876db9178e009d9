// Reasons about the hidden layers, by weighing every nest of notes that fits a View.
//
// A nest is likely if each of its notes would have looked good to its writer, and if few of the
// claims would be lies. So the note that a relative sees is also evidence about the one inside it:
// few writers swap with an heir who has been left less.
import ./family { Relative, Seat, seats }
import ./notes { Note, Reading }
import ./view { View }
import ./estate

// How often a writer is supposed to lie.
const lie_rate = 0.3

// How often a writer is supposed to pick a card for some reason other than its worth.
const whim_rate = 0.2

// One way that the dolls could be filled.
pub data Guess { nest: List<Note>, reading: Reading?, chance: F64 }

pub fn Guess.division(self) -> estate.Division {
  (@reading else panic("a guess begins with a will")).division
}

// Returns the chance that a hand has none of some `wanted` cards of a pack.
fn chance_of_missing(wanted: Int, pack_size: Int) -> F64 {
  if pack_size - wanted < view.hand_size { return 0.0 }

  var chance = 1.0
  for drawn in 0..view.hand_size {
    chance *= F64(pack_size - wanted - drawn) / F64(pack_size - drawn)
  }

  chance
}

// Returns the chance that each card of a pack is sealed, by a writer who takes the inner notes to
// read as `believed` and plays the card in their hand that leaves them the most.
fn card_chances(pack: [Note], writer: Relative, believed: Reading?) -> List<F64> {
  worths = pack.map(card => notes.read_next(believed, card).division.worth(writer))
  worths.map(worth => {
    better = worths.count(other => other > worth)
    tied = worths.count(other => other == worth)
    best_in_hand =
      chance_of_missing(better, pack.size) - chance_of_missing(better + tied, pack.size)
    (1.0 - whim_rate) * best_in_hand / F64(tied) + whim_rate / F64(pack.size)
  })
}

// Returns the chance of one particular claim, given the note that it's about.
fn claim_chance(is_honest: Bool, pack_size: Int) -> F64 {
  if is_honest { 1.0 - lie_rate } else { lie_rate / F64(pack_size - 1) }
}

// Returns each way to put this seat's doll around a guess at the ones inside it.
fn wrap(inner: Guess, view: View, seat: Seat) -> List<Guess> {
  pack = notes.pack(seat, view.writer(seat))
  believed = notes.read_on_trust(view.claims, inner.nest)
  chances = card_chances(pack, view.writer(seat), believed)

  var guesses = List<Guess>()
  for at, note in pack {
    if view.known_note(seat) is some(known) and note != known { continue }

    // A relative learns nothing from their own choice.
    var chance = inner.chance
    if seat != view.seat {
      chance *= chances[at]
      if view.claims.get(seat) is some(claimed) {
        chance *= claim_chance(claimed == note, pack.size)
      }
    }

    guesses.push(Guess {
      nest: inner.nest + [note],
      reading: notes.read_next(inner.reading, note),
      chance,
    })
  }

  guesses
}

// Returns every way that the round could end, as far as this relative can tell. That includes the
// notes that are still to be written. The chances add up to 1.
pub fn guesses(view: View) -> List<Guess> {
  var found: List<Guess> = [Guess { nest: [], reading: none, chance: 1.0 }]
  for seat in seats { found = found.flat_map(inner => wrap(inner, view, seat)) }

  total = found.sum(guess => guess.chance)
  for edit guess in found { guess.chance /= total }
  found
}

// Returns the chance that each claim so far is a lie.
pub fn suspicions(view: View) -> List<F64> {
  possible = guesses(view)
  List.filled_by(view.claims.size, seat => {
    possible.sum(guess => if guess.nest[seat] == view.claims[seat] { 0.0 } else { guess.chance })
  })
}

// Returns how much this relative's claim would look like a lie, to one who had only heard the
// claims.
pub fn public_suspicion(view: View, claimed: Note) -> F64 {
  pack = notes.pack(view.seat, view.me())
  at = pack.find(claimed) else panic("only a card of the pack can be claimed")
  sealed = card_chances(pack, view.me(), notes.read_on_trust([], view.claims))[at]
  as_truth = sealed * claim_chance(true, pack.size)
  as_lie = (1.0 - sealed) * claim_chance(false, pack.size)
  as_lie / (as_lie + as_truth)
}
