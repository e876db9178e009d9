// Checks what a game printed, as a relative might with pencil and paper. It's written from the
// rules, and imports none of the game's code, so that it shares none of its mistakes.

const prices: Map<Text, Int> = Map.of_pairs([
  ("dacha", 20),
  ("piano", 16),
  ("samovar", 13),
  ("ring", 12),
  ("violin", 11),
  ("clock", 9),
  ("sleigh", 7),
  ("shawl", 6),
  ("teacup", 4),
  ("spoon", 2),
])

const gifts: List<Text> = [
  "dacha ring clock teacup",
  "piano violin spoon",
  "samovar shawl",
  "sleigh",
]

// The name of each heirloom's heir.
type Heirs = Map<Text, Text>

data Written { writer: Text, note: List<Text> }

fn words(line: Str) -> List<Text> {
  bare = line.words().map(word => "{word.trim_chars(ascii_set(`.,:!"`)).trim_suffix("'s")}")
  bare.filter(word => word is not "and" | "the" | "to")
}

fn split(printed: Str, heading: Str) -> (Text, Text) {
  (above, below) = printed.cut_text(heading)
  (above, below else panic("{heading} wasn't printed"))
}

// Returns a relative's heirlooms, from the most valuable down.
fn owned(heirs: Heirs, name: Str) -> List<Text> {
  heirs.keys().filter(heirloom => heirs[heirloom] == name).sorted_by(heirloom => -prices[heirloom])
}

fn wealth(heirs: Heirs, name: Str) -> Int { owned(heirs, name).sum(heirloom => prices[heirloom]) }

fn willed(names: [Text]) -> Heirs {
  var heirs = Heirs()
  for place, gift in gifts {
    for heirloom in gift.words() { heirs[heirloom] = names[place] }
  }

  heirs
}

fn divide(nest: [Written]) -> Heirs {
  Written { writer, note } = nest[nest.size - 1]
  inner = nest[..nest.size - 1]
  match note {
    ["will", "gifts", ..] => willed(note[2..])
    ["reverse", ..] if inner.size == 1 => willed(inner[0].note[2..].reversed())
    ["reverse", ..] => divide(inner[..inner.size - 1])
    ["swap", one, other] => {
      before = divide(inner)
      var heirs = copy before
      for heirloom in owned(before, one) { heirs[heirloom] = other }
      for heirloom in owned(before, other) { heirs[heirloom] = one }
      heirs
    }
    ["halve", heir, "gift"] => {
      var heirs = divide(inner)
      gift = owned(heirs, heir)
      for at in 1..gift.size by 2 { heirs[gift[at]] = writer }
      heirs
    }
    else => panic("no note says {note}")
  }
}

// Follows the moves that are printed below a note.
fn follow(edit heirs: Heirs, lines: [Str]) {
  before = copy heirs
  for line in lines {
    said = words(line)
    match said {
      [heir, "is", "left", ..] => for heirloom in said[3..] {
        expect heirs.put(heirloom, heir) is none
      }
      [taker, "takes", .., "from", loser] => for heirloom in said[2..said.size - 2] {
        expect heirs.put(heirloom, taker) == loser
      }
      else => {}
    }
  }

  expect lines.has("    Nothing changes hands.") == (heirs == before)
}

// Checks that the moves below each note do what it says, and that they lead to the inheritance.
pub fn check_opening(printed: Str) {
  (reading, rest) = split(split(printed, "smallest outward.\n\n").1, "\n\nThe inheritance:\n")
  var nest = List<Written>(), heirs = Heirs()
  for paragraph in reading.split_text("\n\n") {
    lines = paragraph.lines()
    heading = words(lines[0])
    nest.push(Written { writer: heading[1], note: heading[3..] })
    follow(edit heirs, lines[1..])
    expect heirs == divide(nest)
  }

  expect nest.size == 4
  for at, name in ["Agata", "Boris", "Clara", "Dima"] {
    row = words(rest.lines()[at])
    expect row[0] == name and row[1] == "{wealth(heirs, name)}"
    expect row[2..] == owned(heirs, name)
  }
}
