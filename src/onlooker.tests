// Watches a shared terminal for anything that the whole table shouldn't see. Like the referee, it
// goes only by what's printed, and imports none of the game's code.
import ./scenes/screen { wipe }

const family: List<Text> = ["Agata", "Boris", "Clara", "Dima"]

type Onlooker {
  people: Set<Text>,
  totals: Map<Text, Text>,   // From the latest scoreboard.
  heard: List<Text> = [],    // This round's heading and claims, with their blank lines.
  is_opening: Bool = false,  // All four challenges are decided, so nothing is secret.
}

// Returns the name in a handover line.
fn called_by(line: Str) -> Str? {
  (try line.strip_prefix("Everyone else, look away. ")).cut(',').0
}

fn begins_turn(line: Str) -> Bool {
  ["Your turn, ", "You saw ", "You sealed: "].any(start => line.starts_with(start))
}

// Checks a private turn that begins at this line, and returns where its reprint ends.
fn Onlooker.look_away(self, lines: [Str], start: Int) -> Int {
  person = called_by(lines[start - 2]) else panic("no handover")
  expect lines[start].starts_with("Your turn, {person}.") or lines[start].starts_with("You s")

  end = start + (lines[start..].find(wipe) else panic("no wipe"))
  public_marks = ["look away", " seals the ", " points at ", "challenges a claim", "====="]
  for line in lines[start..end] { expect not public_marks.any(mark => line.contains(mark)) }

  totals = family.map(name => "{name} {@totals[name]}").join(", ")
  expect lines[end + 1] == "Totals: {totals}."
  expect lines[end + 2..][..@heard.size].join("\n") == @heard.join("\n")
  end + 2 + @heard.size
}

// Checks a line that everyone sees.
fn Onlooker.hear(edit self, line: Str) {
  words = line.words().list()
  if line.starts_with("===== Round ") {
    @heard = ["", line]
    @is_opening = false
  } else if words is [_, "seals", ..] {
    expect not @heard.has(line)
    @heard.append(["", line])
  } else if line.starts_with("    \"My note says to ") {
    @heard.push(line)
  } else if called_by(line) is some(person) {
    expect @people.size > 1 and @people.has(person) and not @is_opening
  } else if words is [person, "leaves", ..] {
    expect @people.swap_remove(person)
  } else if words is [_, "points", "at", ..] | ["Nobody", "challenges", ..] {
    @is_opening = true
  } else if @is_opening
      and words is [name, _, _, _, _, _, _, total]
      and total.to_int() is not none {
    @totals[name] = total
  } else {
    expect line != wipe and not line.starts_with("Totals: ")
    expect line.is_empty() or @is_opening or @people.size == 1
  }
}

// Checks a whole game that these people began.
pub fn check_game(printed: Str, people: [Text]) {
  lines = printed.lines()
  var onlooker = Onlooker { people: Set.of(people), totals: Map.of(family, name => (name, "0")) }
  var at = lines.find_where(line => line.starts_with("=====")) else panic("no round")
  while at < lines.size {
    if onlooker.people.size > 1 and begins_turn(lines[at]) {
      at = onlooker.look_away(lines, at)
    } else {
      onlooker.hear(lines[at])
      at += 1
    }
  }
}
