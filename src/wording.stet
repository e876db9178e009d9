// Words for the things in the game, which the narration and the prompts share.
import unicode/wrapping
import ./estate { Division, Heirloom }
import ./family { Relative, Seat }
import ./notes { Note }

const line_width = 78.0

// Breaks a paragraph into lines that fit a terminal.
pub fn wrapped(paragraph: Str) -> Text {
  wrapping.at_spaces(paragraph, line_width, word => F64(word.size)).join("\n")
}

// Returns "a", "a and b" or "a, b and c".
pub fn listed(items: [Text], conjunction: Str = "and") -> Text {
  if items.size < 2 { return items.join("") }

  "{items[..items.size - 1].join(", ")} {conjunction} {items[items.size - 1]}"
}

pub fn names(relatives: [Relative], conjunction: Str = "and") -> Text {
  listed(relatives.map(relative => "{relative.title}"), conjunction)
}

pub fn heirlooms(gift: [Heirloom]) -> Text { listed(gift.map(heirloom => "{heirloom.name}")) }

pub table doll(seat: Seat) -> Str {
  0 => "smallest doll"
  1 => "second doll"
  2 => "third doll"
  3 => "largest doll"
}

// Completes "My note says to ...".
pub fn instruction(note: Note) -> Text {
  match note {
    :will(heirs) => "will the gifts to {names(heirs)}"
    :swap(one, other) => "swap {one.title} and {other.title}"
    :halve(from, _) => "halve {from.title}'s gift"
    :reversal => "reverse the note within"
  }
}

// Returns a line for each relative, with their heirlooms and what those are worth.
pub fn gifts(division: Division) -> List<Text> {
  Relative.all.map(relative => {
    worth = "{division.worth(relative)}".pad_start(3)
    "    {relative.title.pad_end(5)} {worth}  {heirlooms(division.gift(relative))}"
  })
}

test names {
  [:dima]                 => "Dima"
  [:dima, :agata]         => "Dima and Agata"
  [:dima, :agata, :boris] => "Dima, Agata and Boris"
}
