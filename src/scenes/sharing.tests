// Several people at one terminal: the handovers, the wipes and leaving.
import server/scenarios { becomes_true, run_command, start_command }
import ../family { Relative }
import ../main { with_game }
import ../onlooker
import ../referee
import ./helpers { moves_of, quiet_round, two_turns_each }
import ./screen { Question, wipe }
import ./scripted { Answers, Script }

test "those who share the terminal are welcomed, oldest first" with scenarios {
  with_game(() => {
    printed = run_command("--as 'D, b' --as Agata", input: "quit\n").stdout
    expect printed.contains("are final.\n\nAgata, Boris and Dima share this terminal.\n\n=====")
  })
}

test "a game for one has nothing that's meant for sharing" with scenarios {
  with_game(() => {
    printed = run_command("--as Cl --seed 5", input: quiet_round.repeat(4)).stdout
    for text in ["look away", "You saw", "You sealed", "\u{1b}", "Totals: "] {
      expect not printed.contains(text)
    }
  })
}

test "only the relative's own name starts a private turn" with scenarios {
  with_game(() => {
    line = Question.handover.last_line("Clara")
    process = start_command("--as clara,dima --seed 7")
    process.type_text("\ndima\n1\nclara dima\n")
    expect becomes_true(1s, () => process.stdout().ends_with("gift.\"\n\n{line.repeat(5)}"))
    process.type_text("c\n")
    expect becomes_true(1s, () => process.stdout().contains("{line}\nYour turn, Clara."))
    process.type_text("quit\n")
    expect process.wait_for_exit(1s) == 0
  })
}

test "a game that ends during a private turn wipes first, and reprints nothing" with scenarios {
  answered = each(0..=two_turns_each.size)
  (ending, exit_code, farewell) =
    each(("quit\n", 0, "You leave the table, and the family argues on.\n"), ("", 1, ""))
  input = two_turns_each[..answered].map(line => "{line}\n").join("") + ending
  with_game(() => {
    played = run_command("--as a,b --seed 1", input: input)
    expect played.exit_code == exit_code and played.stdout.ends_with(farewell)
    expect played.stdout.ends_with("{wipe}\n{farewell}") == (answered is 1 | 2 | 4 | 5 | 7 | 9)
  })
}

test "a wipe is followed by the totals, the heading and the claims, with the new one once"
    with scenarios {
  with_game(() => {
    printed = run_command("--as b,c --seed 7", input: "b\n3\nreverse\n").stdout
    expect printed.cut_text("{wipe}\n").1 == """
      Totals: Agata 0, Boris 0, Clara 0, Dima 0.

      ===== Round 1 of 4: Agata, then Boris, then Clara, then Dima =====

      Agata seals the smallest doll.
          "My note says to will the gifts to Boris, Agata, Dima and Clara."

      Boris seals the second doll.
          "My note says to reverse the note within."

      {Question.handover.last_line("Clara")}
      """
  })
}

// Leaves out the welcome, blank lines, handovers and reminders.
fn lines_of_play(printed: Str) -> List<Str> {
  rounds = printed.cut_text("=====").1 else panic("no round")
  marks = ["look away", "takes over", "You saw ", "You sealed: "]
  rounds.lines().filter(line => not line.is_empty() and not marks.any(mark => line.contains(mark)))
}

test "when all but one leave at once, the computers play as in a game for one" with scenarios {
  seed = each(1..=3)
  with_game(() => {
    alone = run_command("--seed {seed}", input: quiet_round.repeat(4)).stdout
    input = "leave\n".repeat(3) + quiet_round.repeat(4)
    deserted = run_command("--seed {seed} --as a,b,c,d", input: input).stdout
    expect deserted.count("leaves the table, and a computer takes over.") == 3
    expect deserted.count("look away") == 3 and deserted.count("You sealed: ") == 4
    expect lines_of_play(deserted) == lines_of_play(alone)
  })
}

// Checks that a relative's moves in a round are their person's answers.
fn check_answers(relative: Relative, answers: Answers, printed: Str) {
  moves = moves_of(relative, printed)
  turn = printed.cut_text("Your turn, {relative.title}.").1
  expect (turn is none) == (answers.doll is none)
  if turn is some(shown) and answers.doll is some((card, claimed)) {
    hand = (shown.cut_text("your cards are:\n").1 else panic("no cards")).lines()[..3]
    cards = hand.map(line => "{line["    1. ".size..].cut('(').0.trim()}")
    expect moves.note.ends_with("wrote: {cards[card - 1]}.")
    expect moves.claimed.ends_with("says to {cards[claimed - 1]}.\"")
  }

  match answers.challenge {
    some("") => expect moves.challenge is none
    some(accused) => expect printed.contains("{relative.title} points at {accused}.")
    none => {}
  }
}

// The referee tells the rounds apart by their headings.
fn without_reprinted_headings(printed: Str) -> Text {
  var headings = Set<Text>()
  printed.lines().filter(line => not line.starts_with("=====") or headings.add(line)).join("\n")
}

test "any two to four people keep their secrets and make their own moves until they leave"
    with scenarios {
  set_time_limit(120s)
  companies = [
    "a,b", "a,c", "a,d", "b,c", "b,d", "c,d", "a,b,c", "a,b,d", "a,c,d", "b,c,d", "a,b,c,d",
  ]

  // Each company plays five games, and no two have the same deal.
  seed = each(0..5 * companies.size)
  script = Script(companies[seed % companies.size], seed)
  with_game(() => {
    played = script.play()
    expect played.exit_code == 0 and played.stderr == ""
    onlooker.check_game(played.stdout, script.starters.map(relative => "{relative.title}"))

    printed = without_reprinted_headings(played.stdout)
    referee.check_game(printed)
    for round, text in printed.split_text("===== Round ").list()[1..] {
      for relative in Relative.all {
        check_answers(relative, script.answers_of(relative, round), text)
      }
    }
  })
}
