// The four relatives, and the order in which they write.

// Their initials differ, so that a player can type one letter for a name.
pub table Relative | title: Str | generation: Str {
  agata            | "Agata"    | "great-grandmother"
  boris            | "Boris"    | "grandfather"
  clara            | "Clara"    | "mother"
  dima             | "Dima"     | "son"
}

pub const seat_count = 4

// A place in a round's order of writing. Seat 0 has the smallest doll.
pub type Seat = Int where 0 <= it < seat_count

pub const seats: [Seat; seat_count] = [0, 1, 2, 3]

// Returns who is in a seat, in the round whose will is written by `testator`.
pub fn seated(testator: Relative, seat: Seat) -> Relative {
  Relative.all[(Int(testator) + seat) % seat_count]
}

// In a round, everyone has one seat.
claim every testator: Relative, relative: Relative {
  seats.count(seat => seated(testator, seat) == relative) == 1
}

// Once each relative has written a will, everyone has had every seat once.
claim every seat: Seat, relative: Relative {
  Relative.all.count(testator => seated(testator, seat) == relative) == 1
}

test seated {
  :agata, 0 => :agata
  :agata, 3 => :dima
  :clara, 1 => :dima
  :clara, 2 => :agata
}
