// What the whole family hears: the claims, and then the opening.
import ./estate { Division, Heirloom }
import ./family { Relative, Seat, seat_count, seated, seats }
import ./notes { Note }
import ./round { Opening }
import ./scoring { Challenges }
import ./wording

pub fn round_begins(testator: Relative) -> Text {
  order = seats.map(seat => seated(testator, seat).title).join(", then ")
  "\n===== Round {Int(testator) + 1} of {seat_count}: {order} ====="
}

pub fn sealing(writer: Relative, seat: Seat, claimed: Note) -> Text {
  "\n{writer.title} seals the {wording.doll(seat)}.\n    \"My note says to {wording.instruction(claimed)}.\""
}

pub fn leaving(relative: Relative) -> Text {
  "{relative.title} leaves the table, and a computer takes over."
}

pub fn challenging(testator: Relative, challenges: Challenges) -> Text {
  lines = seats.filter_map(seat => {
    accused = seated(testator, try challenges[seat])
    "{seated(testator, seat).title} points at {accused.title}. \"That's not what you wrote!\""
  })

  if lines.is_empty() { "\nNobody challenges a claim." } else { "\n{lines.join("\n")}" }
}

// Says what a reversal does to the nearest note inside it that isn't one.
fn reversal_effect(opening: Opening, seat: Seat) -> Text {
  target = opening.dolls[..seat].find_last_where(doll => doll.note is not :reversal)
    else panic("the smallest doll always holds a will")
  is_undone = (seat - target) % 2 == 1
  if target == 0 {
    return "The will is read {if is_undone { "backward" } else { "forward again" }}."
  }

  "{opening.writer(target).title}'s note {if is_undone { "is undone" } else { "stands again" }}."
}

data Transfer { from: Relative, to: Relative, heirlooms: List<Heirloom> }

fn Transfer.line(self) -> Text {
  "{@to.title} takes the {wording.heirlooms(@heirlooms)} from {@from.title}."
}

spec fn mentions(found: [Transfer], heirloom: Heirloom) -> Int {
  found.count(transfer => transfer.heirlooms.has(heirloom))
}

// Each heirloom is taken from the relative who had it, by the one who has it now.
spec fn Transfer.is_true(self, before: Division, after: Division) -> Bool {
  every heirloom in @heirlooms {
    @from == before.heir(heirloom) and @to == after.heir(heirloom)
  }
}

fn moved_between(
  before: Division,
  after: Division,
  from: Relative,
  to: Relative,
) -> List<Heirloom> {
  claim every heirloom: Heirloom {
    result.has(heirloom) == (before.heir(heirloom) == from and after.heir(heirloom) == to)
  }

  after.gift(to).filter(heirloom => before.heir(heirloom) == from)
}

// Returns a transfer for each pair of relatives between whom heirlooms move.
fn transfers(before: Division, after: Division) -> List<Transfer> {
  claim every transfer in result { transfer.is_true(before, after) }

  // An heirloom is in one transfer if it changes hands, and otherwise in none.
  claim every heirloom: Heirloom {
    mentions(result, heirloom) == if before.heir(heirloom) == after.heir(heirloom) { 0 } else { 1 }
  }

  var found = List<Transfer>()
  for takers_done, to in Relative.all {
    invariant every transfer in found { transfer.is_true(before, after) }

    for losers_done, from in Relative.all {
      invariant every heirloom: Heirloom {
        (was, now) = (before.heir(heirloom), after.heir(heirloom))
        is_done = Int(now) < takers_done or (now == to and Int(was) < losers_done)
        mentions(found, heirloom) == if was != now and is_done { 1 } else { 0 }
      }

      heirlooms = moved_between(before, after, from, to)
      if from != to and not heirlooms.is_empty() { found.push(Transfer { from, to, heirlooms }) }
    }
  }

  found
}

fn effects(opening: Opening, seat: Seat) -> List<Text> {
  after = opening.division_after(seat)
  note = opening.dolls[seat].note
  if note is :will(heirs) {
    return heirs.map(heir => "{heir.title} is left the {wording.heirlooms(after.gift(heir))}.")
  }

  var lines = transfers(opening.division_after(seat - 1), after).map(transfer => transfer.line())
  if lines.is_empty() { lines.push("Nothing changes hands.") }
  if note is :reversal { lines.insert(0, reversal_effect(opening, seat)) }
  lines
}

// Says whether a claim was true, and what came of any challenges to it.
fn verdict(opening: Opening, challenges: Challenges, seat: Seat) -> Text {
  challengers = seats.filter(other => challenges[other] == seat).map(other => opening.writer(other))
  match (opening.dolls[seat].is_honest(), challengers.is_empty()) {
    (true, true) => "told the truth."
    (true, false) => "told the truth, and was wrongly accused by {wording.names(challengers)}."
    (false, true) => "LIED, and got away with it!"
    (false, false) => "LIED, and was caught by {wording.names(challengers)}!"
  }
}

// Reads out each note with its effect, and then who inherits what.
pub fn reading_out(opening: Opening, challenges: Challenges) -> Text {
  var lines: List<Text> = [
    "",
    "The dolls are opened, and the notes are read from the smallest outward.",
  ]
  for seat in seats {
    writer = opening.writer(seat).title
    shells = "{"(".repeat(seat + 1)}o{")".repeat(seat + 1)}"
    lines.push("\n{shells} {writer} wrote: {wording.instruction(opening.dolls[seat].note)}.")
    for effect in effects(opening, seat) { lines.push("    {effect}") }
    lines.push("    {writer} {verdict(opening, challenges, seat)}")
  }

  lines.push("\nThe inheritance:")
  lines.append(wording.gifts(opening.division_after(seat_count - 1)))
  lines.join("\n")
}
