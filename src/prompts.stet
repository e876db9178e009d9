// What the game says to the people who play: the rules, the welcome, and each question with its
// refusal. Only `turn` and `reminder` tell secrets, and those come from the player's own View.
import ./estate { Heirloom }
import ./family { Relative, seats }
import ./notes { Note, Reading }
import ./scoring { accuser_pays, bluff_bonus, keepsake_bonus, liar_pays }
import ./view { View }
import ./wording

fn gift_table() -> Text {
  var lines = List<Text>()
  for place, ordinal in ["1st", "2nd", "3rd", "4th"] {
    gift = Heirloom.all.filter(heirloom => heirloom.place == place)
    priced = gift.map(heirloom => "{heirloom.name} {heirloom.worth}").join(", ")
    worth = "{gift.sum(heirloom => Int(heirloom.worth))}".pad_start(3)
    lines.push("    {ordinal} heir {worth}  {priced}")
  }

  lines.join("\n")
}

pub fn rules() -> Text {
  """

    Four relatives each seal one of three cards in a nesting doll. You see only
    the note before yours. Then you tell everyone what yours says, and may lie.

    The smallest doll holds the will, which names the heirs of four gifts:
    {gift_table()}
    Each larger doll amends what's inside it:
        swap     two heirs trade all that they have
        halve    the writer takes an heir's 2nd, 4th, ... most valuable heirlooms
        reverse  undoes the note just within, or reads the will backward

    You score what you inherit, and {keepsake_bonus} more if it includes your secret keepsake.
    Before the opening, you may challenge one claim about a note you haven't seen.
    A liar pays each challenger {liar_pays}, a wrong challenger pays the writer {accuser_pays}, and a lie
    that nobody challenges earns {bluff_bonus}. The most points after four rounds wins.

    Type "help" to see this again, or "quit" to end the game. Until you make your
    claim, "back" lets you pick another card. Claims and challenges are final.
    """
}

fn introduction(player: Relative) -> Text {
  others = Relative.all.filter(relative => relative != player)
  company = wording.listed(others.map(other => "{other.title} the {other.generation}"))
  "You are {player.title} the {player.generation}. At the table are {company}."
}

pub fn welcome(people: Set<Relative>) -> Text {
  by_age = Relative.all.filter(relative => people.has(relative))
  greeting = match by_age {
    [player] => introduction(player)
    else => "{wording.names(by_age)} share this terminal."
  }

  "{rules()}\n\n{wording.wrapped(greeting)}"
}

// Says what the previous note really is, if there is one.
fn glimpse(view: View) -> Text? {
  seen = try view.seen
  previous = try family.Seat.of(view.seat - 1)
  writer = view.writer(previous).title
  if seen == view.claims[previous] { return "{writer}'s note says just what was claimed." }

  "{writer} lied! The note says to {wording.instruction(seen)}."
}

// Says what a card would leave the player, before any later note.
fn outlook(view: View, believed: Reading?, card: Note) -> Text {
  division = notes.read_next(believed, card).division
  keepsake = if division.heir(view.hand.keepsake) == view.me() { " + keepsake" } else { "" }
  "(you'd get {division.worth(view.me())}{keepsake})"
}

pub fn turn(view: View) -> Text {
  var lines: List<Text> = [
    "\nYour turn, {view.me().title}. You have the {wording.doll(view.seat)}.",
  ]
  if glimpse(view) is some(line) { lines.push("  {line}") }

  believed = notes.read_on_trust(view.claims, view.seen)
  if believed is some(reading) {
    lines.push(
      if view.seat == 1 {
        "  So the gifts are:"
      } else {
        "  If nobody lied before that, the gifts are:"
      }
    )
    lines.append(wording.gifts(reading.division))
  }

  lines.push("  Your secret keepsake is the {view.hand.keepsake.name}, and your cards are:")
  for at, card in view.hand.cards {
    lines.push(
      "    {at + 1}. {wording.instruction(card).pad_end(23)}  {outlook(view, believed, card)}"
    )
  }

  lines.join("\n")
}

pub fn card_question(view: View) -> Text {
  "Which card do you seal? Type a number from 1 to {view.hand.cards.size}."
}

pub const card_refusal = "That isn't one of your cards."

pub fn claim_question(view: View) -> Text {
  examples = if view.seat == 0 {
    `"will boris clara agata dima" or "will b c a d"`
  } else {
    "\"swap boris clara\", \"halve {view.testator.name}\" or \"reverse\""
  }

  """
    What do you claim? Press Enter for the truth, or bluff with a card's number
    or any note, such as {examples}.
    """
}

pub const claim_refusal = "That isn't a note that you could have written."

// Says again which note a relative saw, if any, and which they sealed.
pub fn reminder(view: View) -> Text {
  own_note = view.own_note else panic("every doll is sealed before the challenges")
  sealed = "You sealed: {wording.instruction(own_note)}."
  seen = view.seen else return sealed
  "You saw {view.writer(view.seat - 1).title}'s note: {wording.instruction(seen)}.\n{sealed}"
}

pub fn challenge_question(view: View) -> Text {
  suspects = seats.filter(seat => scoring.may_challenge(view.seat, seat))
  names = wording.names(suspects.map(seat => view.writer(seat)), "or")
  "Do you challenge {names}? Type a name, or press Enter to pass."
}

pub const challenge_refusal = "Name one relative whose note you haven't seen."

pub fn handover_question(relative: Relative) -> Text {
  "Everyone else, look away. {relative.title}, type your name, or \"leave\" to drop out."
}

pub const rotation_question = "Press Enter to change seats."

// What `back` gets where it takes back a card, and where it's refused.
pub const thinking_again = "You think again."
pub const no_way_back = "You can't go back from here."
