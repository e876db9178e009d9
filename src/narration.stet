// What the whole family hears: the claims, and then the opening.
import ./estate { Division }
import ./family { Relative, Seat, seat_count, seated, seats }
import ./notes { Note }
import ./round { Opening }
import ./scoring { Challenges }
import ./wording

pub fn round_begins(number: Int, testator: Relative) -> Text {
  order = seats.map(seat => seated(testator, seat).title).join(", then ")
  "\n===== Round {number} of {seat_count}: {order} ====="
}

pub fn sealing(writer: Relative, seat: Seat, claimed: Note) -> Text {
  "\n{writer.title} seals the {wording.doll(seat)}.\n    \"My note says to {wording.order(claimed)}.\""
}

pub fn challenging(testator: Relative, challenges: Challenges) -> Text {
  lines = seats.filter_map(seat => {
    accused = seated(testator, try challenges[seat])
    "{seated(testator, seat).title} points at {accused.title}. \"That's not what you wrote!\""
  })

  if lines.is_empty() { "\nNobody challenges a claim." } else { "\n{lines.join("\n")}" }
}

// Says what a reversal does to the nearest note inside it that isn't one.
fn reversal_effect(opening: Opening, seat: Seat) -> Text {
  target = opening.dolls[..seat].find_last_where(doll => doll.note is not :reversal)
    else panic("the smallest doll always holds a will")
  is_undone = (seat - target) % 2 == 1
  if target == 0 {
    return "The will is read {if is_undone { "backward" } else { "forward again" }}."
  }

  "{opening.writer(target).title}'s note {if is_undone { "is undone" } else { "stands again" }}."
}

// Returns a line for each pair of relatives between whom heirlooms move.
fn transfers(before: Division, after: Division) -> List<Text> {
  var lines = List<Text>()
  for to in Relative.all {
    for from in Relative.all {
      moved = after.gift(to).filter(heirloom => before.heir(heirloom) == from)
      if from != to and not moved.is_empty() {
        lines.push("{to.title} takes the {wording.heirlooms(moved)} from {from.title}.")
      }
    }
  }

  if lines.is_empty() { ["Nothing changes hands."] } else { lines }
}

fn effects(opening: Opening, seat: Seat) -> List<Text> {
  after = opening.division_after(seat)
  note = opening.dolls[seat].note
  if note is :will(heirs) {
    return heirs.map(heir => "{heir.title} is left the {wording.heirlooms(after.gift(heir))}.")
  }

  var lines = transfers(opening.division_after(seat - 1), after)
  if note is :reversal { lines.insert(0, reversal_effect(opening, seat)) }
  lines
}

// Says whether a claim was true, and what came of any challenges to it.
fn verdict(opening: Opening, challenges: Challenges, seat: Seat) -> Text {
  challengers = seats.filter(other => challenges[other] == seat).map(other => opening.writer(other))
  match (opening.dolls[seat].is_honest(), challengers.is_empty()) {
    (true, true) => "told the truth."
    (true, false) => "told the truth, and was wrongly accused by {wording.names(challengers)}."
    (false, true) => "LIED, and got away with it!"
    (false, false) => "LIED, and was caught by {wording.names(challengers)}!"
  }
}

// Reads out each note with its effect, and then who inherits what.
pub fn reading_out(opening: Opening, challenges: Challenges) -> Text {
  var lines: List<Text> = [
    "",
    "The dolls are opened, and the notes are read from the smallest outward.",
  ]
  for seat in seats {
    writer = opening.writer(seat).title
    shells = "{"(".repeat(seat + 1)}o{")".repeat(seat + 1)}"
    lines.push("\n{shells} {writer} wrote: {wording.order(opening.dolls[seat].note)}.")
    for effect in effects(opening, seat) { lines.push("    {effect}") }
    lines.push("    {writer} {verdict(opening, challenges, seat)}")
  }

  lines.push("\nThe inheritance:")
  lines.append(wording.gifts(opening.division_after(seat_count - 1)))
  lines.join("\n")
}
