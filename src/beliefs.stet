// Reasons about the hidden layers, by weighing every nest of notes that fits a View.
//
// A nest is likely if each of its notes would have looked good to its writer, and if few of the
// claims would be lies. So the note that a relative sees is also evidence about the one inside it:
// few writers swap with an heir who has been left less.
import ./family { Relative, Seat, seats }
import ./notes { Note, Reading }
import ./view { View }
import ./estate

// How often a writer is supposed to lie when they have nothing to hide.
const lie_rate = 0.25

// A lie that hides this much of its writer's gift is supposed to be about three times as tempting.
const worth_hiding = 25.0

// How often a writer is supposed to pick a card for some reason other than its worth.
const whim_rate = 0.3

// One way that the dolls could be filled.
pub data Guess { nest: List<Note>, reading: Reading?, chance: F64 }

pub fn Guess.division(self) -> estate.Division {
  (@reading else panic("a guess begins with a will")).division
}

// Returns the chance that a hand has none of some `wanted` cards of a pack.
fn chance_of_missing(wanted: Int, pack_size: Int) -> F64 {
  if pack_size - wanted < view.hand_size { return 0.0 }

  var chance = 1.0
  for drawn in 0..view.hand_size {
    chance *= F64(pack_size - wanted - drawn) / F64(pack_size - drawn)
  }

  chance
}

// How one card looks to a writer: what it would leave them, and the chance that they seal it.
data Appeal { worth: Int, chance: F64 }

// Returns how each card of a pack looks to a writer who takes the inner notes to read as
// `believed`, and mostly plays the card in their hand that leaves them the most.
fn appeals(pack: [Note], writer: Relative, believed: Reading?) -> List<Appeal> {
  worths = pack.map(card => notes.read_next(believed, card).division.worth(writer))
  worths.map(worth => {
    better = worths.count(other => other > worth)
    tied = worths.count(other => other == worth)
    best_in_hand =
      chance_of_missing(better, pack.size) - chance_of_missing(better + tied, pack.size)
    chance = (1.0 - whim_rate) * best_in_hand / F64(tied) + whim_rate / F64(pack.size)
    Appeal { worth, chance }
  })
}

// Returns how a seat's pack looks to someone who has only heard the claims.
fn public_appeals(view: View, seat: Seat) -> List<Appeal> {
  appeals(view.pack(seat), view.writer(seat), notes.read(view.claims[..seat]))
}

// Returns the chance that a writer who has sealed one card of their pack claims another, or the
// same. Liars like a story that sounds likely, and that leaves them looking too poor to rob.
fn claim_chance(private: [Appeal], public: [Appeal], sealed: Int, claimed: Int) -> F64 {
  urges = List.filled_by(public.size, card => {
    if card == sealed { return 1.0 - lie_rate }

    hidden_worth = private[sealed].worth - public[card].worth
    lie_rate * public[card].chance * (F64(hidden_worth) / worth_hiding).exp()
  })

  urges[claimed] / urges.sum()
}

fn position(pack: [Note], claimed: Note) -> Int {
  pack.find(claimed) else panic("only a card of the pack can be claimed")
}

// Returns each way to put a card of this seat's pack around a guess at the dolls inside it.
fn wrap(inner: Guess, view: View, seat: Seat, pack: [Note]) -> List<Guess> {
  // A writer who has yet to make a claim is supposed to tell the truth.
  claims = List.filled_by(seat, at => view.claims.get(at) else inner.nest[at])
  private = appeals(pack, view.writer(seat), notes.read_on_trust(claims, inner.nest.last()))
  var chances = private.map(appeal => appeal.chance)
  if seat == view.seat {
    for edit chance in chances { chance = 1.0 }  // A relative learns nothing from their own choice.
  } else if view.claims.get(seat) is some(claimed) {
    public = public_appeals(view, seat)
    for sealed in 0..pack.size {
      chances[sealed] *= claim_chance(private, public, sealed, position(pack, claimed))
    }
  }

  var wrapped = List<Guess>()
  for at, note in pack {
    if view.known_note(seat) is some(known) and note != known { continue }

    wrapped.push(Guess {
      nest: inner.nest + [note],
      reading: notes.read_next(inner.reading, note),
      chance: inner.chance * chances[at],
    })
  }

  wrapped
}

// Returns every way that the round could end, as far as this relative can tell. That includes the
// notes that are still to be written. The chances add up to 1.
pub fn guesses(view: View) -> List<Guess> {
  var found: List<Guess> = [Guess { nest: [], reading: none, chance: 1.0 }]
  for seat in seats {
    pack = view.pack(seat)
    found = found.flat_map(inner => wrap(inner, view, seat, pack))
  }

  total = found.sum(guess => guess.chance)
  for edit guess in found { guess.chance /= total }
  found
}

// Returns the chance that each claim so far is a lie.
pub fn suspicions(view: View) -> List<F64> {
  possible = guesses(view)
  List.filled_by(view.claims.size, seat => {
    possible.sum(guess => if guess.nest[seat] == view.claims[seat] { 0.0 } else { guess.chance })
  })
}

// Returns how much this relative's claim would look like a lie, to one who had only heard the
// claims.
pub fn public_suspicion(view: View, claimed: Note) -> F64 {
  public = public_appeals(view, view.seat)
  said = position(view.pack(view.seat), claimed)
  chances = List.filled_by(public.size, sealed => {
    public[sealed].chance * claim_chance(public, public, sealed, said)
  })

  1.0 - chances[said] / chances.sum()
}
