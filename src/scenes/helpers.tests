// Moves that several subjects' tests type, and a way to read back the moves that were made.
import ../family { Relative }

// Seals the first card, tells the truth, challenges nobody and changes seats.
pub const quiet_round = "1\n\n\n\n"

// Seals two dolls, and makes two challenges, in the first round of Agata and Boris.
pub const two_turns_each: List<Text> = ["a", "1", "", "b", "1", "", "a", "", "b", ""]

pub data Moves { note: Text, claimed: Text, challenge: Text? }

// Finds the lines about a relative's moves, in what was printed of one round.
pub fn moves_of(relative: Relative, printed: Str) -> Moves {
  lines = printed.lines()
  sealing =
    lines.find_where(line => line.starts_with("{relative.title} seals ")) else panic("no claim")
  note =
    lines.first_where(line => line.contains(") {relative.title} wrote: ")) else panic("no note")
  challenge = lines.first_where(line => line.starts_with("{relative.title} points at "))
  Moves { note, claimed: lines[sealing + 1], challenge }
}
