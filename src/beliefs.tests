import ./view { Hand }

const boris_first = Note.will([:boris, :agata, :clara, :dima])

// Clara has heard that Boris was left the most, and now sees what he wrote after reading the will.
fn clara_sees(note: Note) -> View {
  View {
    testator: :agata,
    seat: 2,
    hand: Hand { cards: [:reversal], keepsake: :spoon },
    seen: note,
    own_note: none,
    claims: [boris_first, note],
  }
}

fn is_close(a: F64, b: F64) -> Bool { (a - b).abs() < 1e-9 }

test "the note that was seen is evidence about the will inside it" {
  expect suspicions(clara_sees(:swap(:agata, :boris)))[0] > 0.5
  expect suspicions(clara_sees(:halve(:agata, :boris)))[0] < 0.35
}

test "there's no doubt about a note that was seen" {
  honest = clara_sees(:reversal)
  expect suspicions(honest)[1] == 0.0
  expect is_close(suspicions(View { ..honest, seen: :swap(:agata, :dima) })[1], 1.0)
}

test "every nest that fits is given some chance, and no other" {
  possible = guesses(View { ..clara_sees(:swap(:clara, :dima)), own_note: :reversal })
  expect possible.size == 24 * 10
  expect possible.all(guess => guess.nest[1..3] == [:swap(:clara, :dima), :reversal])
  expect possible.all(guess => guess.chance > 0.0)
  expect is_close(possible.sum(guess => guess.chance), 1.0)
}

test "the chances of a pack's cards add up to 1" (seat: Seat, writer: Relative) {
  believed = notes.read_next(none, boris_first)
  expect is_close(
    appeals(notes.pack(seat, writer), writer, believed).sum(appeal => appeal.chance),
    1.0,
  )
}

test "a selfless claim looks more like a lie than a greedy one" {
  clara = clara_sees(:halve(:agata, :boris))
  greedy = public_suspicion(clara, :swap(:boris, :clara))
  expect greedy < 0.25
  expect public_suspicion(clara, :swap(:clara, :dima)) > 3.0 * greedy
}
