// All that one relative knows. Every choice, by a person or a computer, is made from a View.
import ./estate { Heirloom }
import ./family { Relative, Seat, seat_count, seated }
import ./notes { Note }

pub const hand_size = 3

// A relative's own cards: the notes that they may seal, and the heirloom that they long for.
pub data Hand { cards: List<Note>, keepsake: Heirloom }

pub data View {
  testator: Relative,
  seat: Seat,
  hand: Hand,
  seen: Note?,         // The previous writer's note.
  own_note: Note?,     // The card that this relative sealed, once they have.
  claims: List<Note>,  // What each writer so far has said that they wrote.
}

pub fn View.me(self) -> Relative { @writer(@seat) }

pub fn View.writer(self, seat: Seat) -> Relative { seated(@testator, seat) }

pub fn View.pack(self, seat: Seat) -> List<Note> { notes.pack(seat, @writer(seat)) }

// Returns the note in a doll, if this relative wrote it or saw it.
pub fn View.known_note(self, seat: Seat) -> Note? {
  if seat == @seat { @own_note } else if seat + 1 == @seat { @seen } else { none }
}
