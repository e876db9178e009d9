// What the tests expect to see on the screen. It's spelled out here, and not taken from the game's
// code, so that a slip in the game's words fails a test.

pub const wipe = "\u{1b}[H\u{1b}[2J\u{1b}[3J"
pub const thinking_again = "You think again.\n"
pub const no_way_back = "You can't go back from here.\n"

pub type Question = handover | card | claiming | challenge | rotation

// A star stands for the names or examples, which vary.
table pattern(question: Question) -> Str {
  :handover  => `Everyone else, look away. *, type your name, or "leave" to drop out.`
  :card      => "Which card do you seal? Type a number from 1 to 3."
  :claiming  => "or any note, such as *."
  :challenge => "Do you challenge *? Type a name, or press Enter to pass."
  :rotation  => "Press Enter to change seats."
}

// The line after which the game waits for a reply.
pub fn Question.last_line(self, varying: Str = "") -> Text {
  "{pattern(self).replace("*", varying)}\n"
}

// What the question says before its last line.
pub fn Question.lead_in(self) -> Str {
  if self is not :claiming { return "" }

  "What do you claim? Press Enter for the truth, or bluff with a card's number\n"
}

// What the game says to a reply that it doesn't understand, before it asks again.
pub fn Question.refusal(self) -> Str {
  match self {
    :handover | :rotation => ""
    :card => "That isn't one of your cards.\n"
    :claiming => "That isn't a note that you could have written.\n"
    :challenge => "Name one relative whose note you haven't seen.\n"
  }
}

pub fn question_ending_on(line: Str) -> Question? {
  Question.all.first_where(question => line.starts_with(pattern(question).cut('*').0))
}
