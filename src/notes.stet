// What a note can say, and how a nest of notes is read.
import ./estate { Division, Will }
import ./family { Relative, Seat }

pub type Note =
  | will(Will)
  | swap(Relative, Relative)
  | halve(from: Relative, to: Relative)
  | reversal

// Puts the elder first, so that a swap is the same note whichever heir is named first.
pub fn swap_of(one: Relative, other: Relative) -> Note {
  if Int(one) <= Int(other) { :swap(one, other) } else { :swap(other, one) }
}

const wills: List<Note> = every_will()

fn every_will() -> List<Note> {
  var found = List<Note>()
  for first in Relative.all {
    for second in Relative.all {
      for third in Relative.all {
        for fourth in Relative.all {
          if Will.of([first, second, third, fourth]) is some(will) { found.push(:will(will)) }
        }
      }
    }
  }

  found
}

fn amendments(writer: Relative) -> List<Note> {
  var found = List<Note>()
  for at, elder in Relative.all {
    for younger in Relative.all[at + 1..] { found.push(:swap(elder, younger)) }
  }

  for heir in Relative.all {
    if heir != writer { found.push(:halve(heir, writer)) }
  }

  found.push(:reversal)
  found
}

// Only the smallest doll holds a will, a swap names two heirs, and a halving is for its writer.
pub spec fn is_fitting(note: Note, seat: Seat, writer: Relative) -> Bool {
  match note {
    :will(_) => seat == 0
    :swap(one, other) => seat > 0 and Int(one) < Int(other)
    :halve(from, to) => seat > 0 and to == writer and from != writer
    :reversal => seat > 0
  }
}

// Returns every note that this writer could be dealt, or could claim, in this seat.
pub fn pack(seat: Seat, writer: Relative) -> List<Note> {
  claim every note in result { is_fitting(note, seat, writer) }
  claim every note: Note {
    if is_fitting(note, seat, writer) { result.has(note) }
  }

  if seat == 0 { wills } else { amendments(writer) }
}

// What the notes that have been read so far add up to.
pub type Reading {
  pub readonly division: Division,
  if_reversed: Division,  // What the division becomes if the next note is a reversal.
}

fn Reading.new(will: Will) -> Reading {
  Reading { division: Division(will), if_reversed: Division(estate.backward(will)) }
}

// Reads one more note, around those that `inner` has read, if there are any.
pub fn read_next(inner: Reading?, note: Note) -> Reading {
  match (inner, note) {
    (_, :will(will)) => Reading(will)
    (none, _) => panic("the smallest doll always holds a will")
    (some(Reading { division, .. }), :swap(one, other)) => {
      Reading { division: division.swapped(one, other), if_reversed: division }
    }
    (some(Reading { division, .. }), :halve(from, to)) => {
      Reading { division: division.halved(from, to), if_reversed: division }
    }
    (some(Reading { division, if_reversed }), :reversal) => {
      Reading { division: if_reversed, if_reversed: division }
    }
  }
}

// The rules as a player is told them: the outermost note acts on what those inside it mean.
pub spec fn meaning(nest: [Note]) -> Division? {
  outermost = nest.last() else return none
  inner = nest[..nest.size - 1]
  match outermost {
    :will(will) => Division(will)
    :swap(one, other) => (try meaning(inner)).swapped(one, other)
    :halve(from, to) => (try meaning(inner)).halved(from, to)
    :reversal => match try inner.last() {
      :will(will) => Division(estate.backward(will))
      else => meaning(inner[..inner.size - 1])
    }
  }
}

// Returns how the heirlooms are divided after each note, from the smallest doll outward.
pub fn read_all(nest: [Note]) -> List<Division> {
  claim result.size == nest.size
  claim every at in 0..nest.size { meaning(nest[..at + 1]) == result[at] }

  var divisions = List<Division>(), inner: Reading? = none
  for at, note in nest {
    invariant if inner is some(reading) {
      meaning(nest[..at]) == reading.division
        and meaning(nest[..at] + [Note.reversal]) == reading.if_reversed
    }

    reading = read_next(inner, note)
    divisions.push(reading.division)
    inner = reading
  }

  divisions
}

// Returns what these notes add up to, or none if there are none.
pub fn read(nest: [Note]) -> Reading? {
  var reading: Reading? = none
  for note in nest { reading = read_next(reading, note) }
  reading
}

// Reads a nest as its next writer would, if they believed everyone. There's a claim for each doll,
// but they have `seen` the outermost note, if there is one, and go by that in place of its claim.
pub fn read_on_trust(claims: [Note], seen: Note?) -> Reading? {
  outermost = try seen
  read_next(read(claims[..claims.size - 1]), outermost)
}
