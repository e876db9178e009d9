// Understands what a player types.
import ./family { Relative, Seat, seats }
import ./estate { Will }
import ./notes { Note }
import ./scoring
import ./view { View }

// Without these, a note reads the same whether it's typed in short or as the game prints it.
const filler: List<Text> = ["and", "gift", "gifts", "note", "the", "to", "with", "within"]

// Returns the words of a line that matter, in lower case.
pub fn words(line: Str) -> List<Text> {
  // Only a blank line passes for Enter, which tells the truth or gives up a challenge.
  claim result.is_empty() == line.trim().is_empty()

  plain = line.lower_ascii().replace(",", " ").replace("'s", " ")
  typed = plain.words().map(word => "{word.trim_suffix(".")}")
  kept = typed.filter(word => not filler.has(word))

  // A line of just filler or punctuation is kept whole, to be refused like any unknown word.
  if kept.is_empty() and not line.trim().is_empty() { [line] } else { kept }
}

// Any beginning of a name will do.
pub fn relative(word: Str) -> Relative? {
  Relative.all.first_where(named => not word.is_empty() and named.name.starts_with(word))
}

fn spelled_note(reply: [Text], writer: Relative) -> Note? {
  match reply {
    ["will", a, b, c, d] => {
      :will(try Will.of([try relative(a), try relative(b), try relative(c), try relative(d)]))
    }
    ["swap", one, other] => notes.swap_of(try relative(one), try relative(other))
    ["halve", heir] => :halve(try relative(heir), writer)
    ["reverse"] => :reversal
    else => none
  }
}

// A note is named by its number in the hand, or is spelled out.
fn named_note(reply: [Text], view: View) -> Note? {
  if reply is [word] and word.to_int() is some(number) and 1 <= number <= view.hand.cards.size {
    return view.hand.cards[number - 1]
  }

  spelled_note(reply, view.me())
}

// Reads which card to seal.
pub fn card(reply: [Text], view: View) -> Note? {
  claim if result is some(chosen) { view.hand.cards.has(chosen) }

  // A card's number picks that card.
  claim every at, held in view.hand.cards {
    if reply is [word] and word.to_int() == at + 1 { result == held }
  }

  note = try named_note(reply, view)
  if view.hand.cards.has(note) { note } else { none }
}

// Reads what to say about the card that was sealed.
pub fn claimed(reply: [Text], view: View, sealed: Note) -> Note? {
  claim if reply.is_empty() { result == sealed }
  claim if result is some(said) { said == sealed or view.pack(view.seat).has(said) }

  // A card's number claims that card, so a bluff doesn't give away the one that was sealed.
  claim every at, held in view.hand.cards {
    if reply is [word] and word.to_int() == at + 1 and view.pack(view.seat).has(held) {
      result == held
    }
  }

  if reply is [] | ["truth"] { return sealed }

  note = try named_note(reply, view)
  if view.pack(view.seat).has(note) { note } else { none }
}

pub type Challenge = nobody | against(Seat)

pub fn challenge(reply: [Text], view: View) -> Challenge? {
  claim if reply.is_empty() { result == Challenge.nobody }

  // A name challenges that relative and no other, unless the player wrote or saw their note.
  claim every seat: Seat {
    is_named = reply is [word] and relative(word) == view.writer(seat)
    (result == Challenge.against(seat)) == (is_named and scoring.may_challenge(view.seat, seat))
  }

  if reply is [] | ["pass"] | ["no"] | ["nobody"] { return :nobody }

  [word] = reply else return none
  accused = try relative(word)
  seat = try seats.first_where(place => view.writer(place) == accused)
  if scoring.may_challenge(view.seat, seat) { :against(seat) } else { none }
}

pub type Handover = ready | leaving

// Reads the reply to the line that hands the terminal to `wanted`.
pub fn handover(reply: [Text], wanted: Relative) -> Handover? {
  // Neither Enter nor someone else's name shows a secret, or gives up a place.
  claim (result == Handover.ready) == (reply is [word] and relative(word) == wanted)
  claim (result == Handover.leaving) == (reply is ["leave"])

  match reply {
    ["leave"] => :leaving
    [word] if relative(word) == wanted => :ready
    else => none
  }
}

pub type Enter {}

// Reads the reply to a question that takes nothing but a blank line.
pub fn enter(reply: [Text]) -> Enter? {
  if reply.is_empty() { Enter {} } else { none }
}
