// Checks what a game printed, as a relative might with pencil and paper. It's written from the
// rules, and imports none of the game's code, so that it shares none of its mistakes.

const family: List<Text> = ["Agata", "Boris", "Clara", "Dima"]

const prices: Map<Text, Int> = Map.of_pairs([
  ("dacha", 20),
  ("piano", 16),
  ("samovar", 13),
  ("ring", 12),
  ("violin", 11),
  ("clock", 9),
  ("sleigh", 7),
  ("shawl", 6),
  ("teacup", 4),
  ("spoon", 2),
])

const gifts: List<Text> = [
  "dacha ring clock teacup",
  "piano violin spoon",
  "samovar shawl",
  "sleigh",
]

// The name of each heirloom's heir.
type Heirs = Map<Text, Text>

data Written { writer: Text, note: List<Text>, verdict: Text }

fn words(line: Str) -> List<Text> {
  bare = line.words().map(word => "{word.trim_chars(ascii_set(`.,:!"`)).trim_suffix("'s")}")
  bare.filter(word => word is not "and" | "the" | "to")
}

fn split(printed: Str, heading: Str) -> (Text, Text) {
  (above, below) = printed.cut_text(heading)
  (above, below else panic("{heading} wasn't printed"))
}

// Returns a relative's heirlooms, from the most valuable down.
fn owned(heirs: Heirs, name: Str) -> List<Text> {
  heirs.keys().filter(heirloom => heirs[heirloom] == name).sorted_by(heirloom => -prices[heirloom])
}

fn wealth(heirs: Heirs, name: Str) -> Int { owned(heirs, name).sum(heirloom => prices[heirloom]) }

fn willed(names: [Text]) -> Heirs {
  var heirs = Heirs()
  for place, gift in gifts {
    for heirloom in gift.words() { heirs[heirloom] = names[place] }
  }

  heirs
}

fn divide(nest: [Written]) -> Heirs {
  Written { writer, note, .. } = nest[nest.size - 1]
  inner = nest[..nest.size - 1]
  match note {
    ["will", "gifts", ..] => willed(note[2..])
    ["reverse", ..] if inner.size == 1 => willed(inner[0].note[2..].reversed())
    ["reverse", ..] => divide(inner[..inner.size - 1])
    ["swap", one, other] => {
      before = divide(inner)
      var heirs = copy before
      for heirloom in owned(before, one) { heirs[heirloom] = other }
      for heirloom in owned(before, other) { heirs[heirloom] = one }
      heirs
    }
    ["halve", heir, "gift"] => {
      var heirs = divide(inner)
      gift = owned(heirs, heir)
      for at in 1..gift.size by 2 { heirs[gift[at]] = writer }
      heirs
    }
    else => panic("no note says {note}")
  }
}

// Follows the moves that are printed below a note.
fn follow(edit heirs: Heirs, lines: [Str]) {
  before = copy heirs
  for line in lines {
    said = words(line)
    match said {
      [heir, "is", "left", ..] => for heirloom in said[3..] {
        expect heirs.put(heirloom, heir) is none
      }
      [taker, "takes", .., "from", loser] => for heirloom in said[2..said.size - 2] {
        expect heirs.put(heirloom, taker) == loser
      }
      else => {}
    }
  }

  expect lines.has("    Nothing changes hands.") == (heirs == before)
}

fn check_gifts(lines: [Str], heirs: Heirs) {
  for at, name in family {
    row = words(lines[at])
    expect row[0] == name and row[1] == "{wealth(heirs, name)}"
    expect row[2..] == owned(heirs, name)
  }
}

// Checks that the moves below each note do what it says, and that they lead to the inheritance.
fn checked_nest(printed: Str) -> List<Written> {
  (reading, rest) = split(split(printed, "smallest outward.\n\n").1, "\n\nThe inheritance:\n")
  var nest = List<Written>(), heirs = Heirs()
  for paragraph in reading.split_text("\n\n") {
    lines = paragraph.lines()
    heading = words(lines[0])
    nest.push(Written { writer: heading[1], note: heading[3..], verdict: lines[lines.size - 1] })
    follow(edit heirs, lines[1..])
    expect heirs == divide(nest)
  }

  expect nest.size == 4
  check_gifts(rest.lines(), heirs)
  nest
}

pub fn check_opening(printed: Str) { _ = checked_nest(printed) }

// Returns a writer's claim, as it was printed when they made it.
fn claim_of(writer: Str, printed: Str) -> List<Text> {
  claimed = split(printed, "\n{writer} seals the ").1.lines()[1]
  words(split(claimed, "My note says").1)
}

fn has_lied(written: Written, printed: Str) -> Bool {
  claim_of(written.writer, printed) != written.note
}

// Checks what the player was told on their turn: the previous note as it was later read out, and
// the gifts that follow from that note and the claims about the earlier ones.
fn check_turn(turn: Str, nest: [Written], printed: Str) {
  lines = turn.lines()
  player = words(lines[0])[0]
  seat = nest.find_where(written => written.writer == player) else panic("no such player")
  var believed =
    nest[..seat].map(written => Written { ..written, note: claim_of(written.writer, printed) })
  if nest.get(seat - 1) is some(seen) {
    expect words(lines[1])
      == if has_lied(seen, printed) {
        words("{seen.writer} lied! The note says") + seen.note
      } else {
        words("{seen.writer}'s note says just what was claimed.")
      }

    believed[seat - 1] = seen
    check_gifts(lines[3..], divide(believed))
  }

  keepsake = words(split(turn, "Your secret keepsake is").1)[0]
  expect keepsake == words(split(printed, " total\n").1.lines()[seat])[2]
  for line in split(turn, "your cards are:\n").1.lines()[..3] {
    (card, outlook) = split(line, "(you'd get ")
    heirs = divide(believed + [Written { ..nest[seat], note: words(card)[1..] }])
    expect outlook
      == "{wealth(heirs, player)}{if heirs[keepsake] == player { " + keepsake" } else { "" }})"
  }
}

// Checks that a reminder after a handover has the notes that this relative saw and sealed.
fn check_reminders(nest: [Written], printed: Str) {
  for seat, own in nest {
    handover = "{own.writer}, type your name, or \"leave\" to drop out.\n\nYou "
    turn = printed.cut_text(handover).1 else continue
    var due = words("sealed") + own.note
    if nest.get(seat - 1) is some(seen) {
      due = words("saw {seen.writer}'s note") + seen.note + words("You") + due
    }

    expect words(split(turn, "Do you challenge").0) == due
  }
}

// Returns who challenged a writer, in the order of the seats.
fn accusers(writer: Str, printed: Str) -> List<Text> {
  pointing = printed.lines().filter(line => line.contains(" points at {writer}."))
  pointing.map(line => words(line)[0])
}

table verdict(is_lie: Bool, is_challenged: Bool) -> Str {
  false | false => "told the truth"
  false | true  => "told the truth, and was wrongly accused by"
  true  | false => "LIED, and got away with it"
  true  | true  => "LIED, and was caught by"
}

fn points(cell: Str) -> Int? {
  if cell == "." { 0 } else { cell.to_int() }
}

// Checks a round's seats, opening, verdicts and scoreboard, and adds its points to the totals.
fn check_round(printed: Str, writers: [Text], edit totals: Map<Text, Int>) {
  nest = checked_nest(printed)
  expect nest.map(written => written.writer) == writers
  for turn in printed.split_text("\nYour turn, ").list()[1..] { check_turn(turn, nest, printed) }
  check_reminders(nest, printed)

  var for_claim = Map.of(family, name => (name, 0))
  var for_challenge = copy for_claim
  for written in nest {
    (is_lie, doubters) = (has_lied(written, printed), accusers(written.writer, printed))
    expect words(written.verdict)
      == words("{written.writer} {verdict(is_lie, not doubters.is_empty())}") + doubters
    if is_lie and doubters.is_empty() { for_claim[written.writer] += 3 }
    for doubter in doubters {
      paid = if is_lie { 4 } else { -2 }
      for_claim[written.writer] -= paid
      for_challenge[doubter] += paid
    }
  }

  heirs = divide(nest)
  board = split(printed, " total\n").1
  for seat, name in writers {
    cells = board.lines()[seat].words().list()
    expect cells[0] == name
    for_keepsake = if heirs[cells[2]] == name { 10 } else { 0 }
    due: List<Int> = [wealth(heirs, name), for_keepsake, for_claim[name], for_challenge[name]]
    totals[name] += due.sum()
    expect cells.filter_map(cell => points(cell)) == due + [due.sum(), totals[name]]
  }
}

// Checks every round of a whole game, and who is said to have won it.
pub fn check_game(printed: Str) {
  rounds = printed.split_text("===== Round ").list()[1..]
  expect rounds.size == 4

  var totals = Map.of(family, name => (name, 0))
  for at, round in rounds { check_round(round, family[at..] + family[..at], edit totals) }

  best = totals.values().sorted()[3]
  winners = family.filter(name => totals[name] == best)
  verb = if winners.size == 1 { "wins" } else { "share the win" }
  expect words(printed.trim().cut_last('\n').1 else "")
    == winners + words("{verb}, with {best} points.")
}
