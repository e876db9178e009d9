// These tests run the real main on a simulated machine.
import random
import server/scenarios { becomes_true, run_command, start_command }
import ./notes { Note }
import ./referee
import ./scenes/helpers { Moves, moves_of, quiet_round, two_turns_each }
import ./scenes/screen { Question, no_way_back, question_ending_on, thinking_again, wipe }
import ./scenes/scripted { Detour, Script }
import ./wording

pub fn with_game(scene: fn()) { scenarios.run(main, autostart: false, scene) }

test "the seats rotate through four rounds, and every note is read out" with scenarios {
  with_game(() => {
    played = run_command("--watch --seed 1")
    expect played.exit_code == 0
    expect played.stdout.lines().filter(line => line.starts_with("=====")) == [
      "===== Round 1 of 4: Agata, then Boris, then Clara, then Dima =====",
      "===== Round 2 of 4: Boris, then Clara, then Dima, then Agata =====",
      "===== Round 3 of 4: Clara, then Dima, then Agata, then Boris =====",
      "===== Round 4 of 4: Dima, then Agata, then Boris, then Clara =====",
    ]
    expect played.stdout.count(" wrote: ") == 16
  })
}

test "a referee agrees with a game's openings, scores and winners" with scenarios {
  set_time_limit(120s)
  seed = each(1..=20)
  with_game(() => referee.check_game(run_command("--watch --seed {seed}").stdout))
}

// If the computers' play changes, this needs another seed that ends in a tie.
test "a referee agrees with a game that's tied" with scenarios {
  with_game(() => {
    printed = run_command("--watch --seed 140").stdout
    expect printed.contains(" share the win")
    referee.check_game(printed)
  })
}

test "a wrong option is refused" with scenarios {
  arguments = each("--seed -1", "--seed many", "--as igor", "extra")
  with_game(() => { expect run_command(arguments).exit_code == 2 })
}

test "a wrong --as is named and refused, even with --watch" with scenarios {
  arguments = each("--as agata,boris --as A", "--watch --as agata,", "--as ''", "--watch --as igor")
  with_game(() => {
    refused = run_command(arguments)
    expect refused.exit_code == 2 and refused.stdout == "" and refused.stderr.contains("--as")
  })
}

test "an unknown relative or a seed that's too large is named and refused" with scenarios {
  (option, value) = each(("--as", "igor"), ("--seed", "18446744073709551616"))
  with_game(() => {
    refused = run_command("{option} {value}")
    expect refused.exit_code == 2 and refused.stdout == "" and refused.stderr.contains(option)
  })
}

test "--help explains sharing, and its limit" with scenarios {
  with_game(() => {
    help = run_command("--help").stdout
    for words in ["share the terminal", `"leave"`, "may ignore the wipe"] {
      expect help.contains(words)
    }
  })
}

test "--watch overrides a valid --as" with scenarios {
  with_game(() => {
    expect run_command("--watch --as a,b --seed 1") == run_command("--watch --seed 1")
  })
}

test "any relative can play a whole game, honestly or not" with scenarios {
  relative = each(Relative.all)
  (moves, verdict) = each((quiet_round, "told the truth"), ("1\n2\nno\n\n", "LIED"))
  with_game(() => {
    played = run_command("--seed 2 --as {relative.name}", input: moves.repeat(4))
    expect played.exit_code == 0
    expect played.stdout.count("    {relative.title} {verdict}") == 4
    expect played.stdout.ends_with(" points.\n")
    expect played.stdout.lines().all(line => line.size <= 80)
    referee.check_game(played.stdout)
  })
}

type Reply = enter | back | number(u8) | name(Relative) | note(Note) | noise(Text)
type Replies = List<Reply> where it.size <= 40

fn typed(reply: Reply) -> Text {
  match reply {
    :enter => ""
    :back => "back"
    :number(number) => "{number % 5}"
    :name(relative) => relative.name
    :note(note) => wording.order(note)
    :noise(text) => text
  }
}

test "whatever the player types, the game is played out by the rules unless they quit" (
  seed: u64,
  relative: Relative,
  replies: Replies,
) with scenarios {
  set_time_limit(120s)
  input = replies.map(reply => "{typed(reply)}\n").join("") + quiet_round.repeat(4)
  with_game(() => {
    played = run_command("--seed {seed} --as {relative.name}", input: input)
    expect played.exit_code == 0 and played.stderr == ""
    has_quit =
      input.lower_ascii().contains("quit") and played.stdout.ends_with("the family argues on.\n")
    if not has_quit { referee.check_game(played.stdout) }
  })
}

test "the card that the player picks is the note that's read out" with scenarios {
  (relative, number) = (each(Relative.all), each(1..=3))
  with_game(() => {
    printed = run_command("--seed 3 --as {relative.name}", input: "{number}\n1\n\nquit\n").stdout
    note = printed.cut_text("{relative.title} wrote: ").1 else panic("no note")
    expect printed.contains("\n    {number}. {note.cut('.').0}  ")
  })
}

test "the player's claim and challenge are announced" with scenarios {
  with_game(() => {
    played = run_command("--seed 3 --as agata", input: "1\nwill d c b a\nclara\nquit\n")
    expect played.stdout.contains(
      "Agata seals the smallest doll.\n    \"My note says to will the gifts to Dima, Clara, Boris and"
    )
    expect played.stdout.contains("Agata points at Clara.")
  })
}

test "mistakes and calls for help don't change the game" with scenarios {
  with_game(() => {
    clean = run_command("--seed 4", input: "1\n\n\nquit\n").stdout
    clumsy = run_command("--seed 4", input: "\n9\nhelp\n1\nhalve dima\n\nclara\n\nquit\n").stdout
    expect clumsy.count(Question.card.refusal()) == 2
    expect clumsy.count(Question.claiming.refusal()) == 1
    expect clumsy.count(Question.challenge.refusal()) == 1
    expect clumsy.count(prompts.rules()) == 2
    expect clean.contains("The dolls are opened")
    expect clumsy.cut_text("The dolls are opened").1 == clean.cut_text("The dolls are opened").1
  })
}

test "a question is printed whole before the game waits, and the player can quit" with scenarios {
  with_game(() => {
    process = start_command("")
    expect becomes_true(1s, () => process.stdout().ends_with(Question.card.last_line()))
    process.type_text("quit\n")
    expect process.wait_for_exit(1s) == 0
  })
}

test "input that ends early is reported" with scenarios {
  with_game(() => {
    played = run_command("--seed 5", input: "1\n")
    expect played.exit_code == 1
    expect played.stderr == "dolls: the input ended before the game did\n"
  })
}

test "however a game ends, its last line has the seed that deals it again" with scenarios {
  (moves, exit_code) = each((quiet_round.repeat(4), 0), ("quit\n", 0), ("1\n", 1))
  with_game(() => {
    played = run_command("", input: moves)
    (printed, seed) = played.stdout.cut_text("To deal these cards again, use --seed ")
    expect played.exit_code == exit_code
    expect run_command("--seed {(seed else panic("no seed")).trim()}", input: moves).stdout
      == printed
  })
}

test "two games without a seed are dealt from different ones" with scenarios {
  with_game(() => {
    first = run_command("--as agata", input: "quit\n")
    expect run_command("--as agata", input: "quit\n").stdout != first.stdout
  })
}

// The owner's examples: what's typed, and what's printed, with <ESC> for the escape character.
const transcripts = embed "transcripts/"

fn transcript(name: Str) -> Text {
  file = transcripts.first_where(entry => entry.0 == name) else panic("no such transcript")
  file.1.utf8_lossy().replace("<ESC>", "\u{1b}")
}

test "the owner's example games are printed exactly" with scenarios {
  (name, arguments, exit_code) = each(
    ("two_play_to_the_end", "--as dima,boris --seed 7", 0),
    ("quit_at_a_handover", "--as 'D, cl' --as Boris,AGATA --seed 12", 0),
    ("quit_in_a_private_turn", "--as clara,dima --seed 7", 0),
    ("input_ends_in_a_challenge", "--as a,b,c,d --seed 3", 1),
    ("two_of_three_leave", "--as agata,boris,clara --seed 21", 0),
    ("one_plays_alone", "--as Cl --seed 5", 0),
    ("back_picks_another_card", "--as boris --seed 77", 0),
    ("back_again_and_again", "--as agata --seed 5", 0),
    ("back_among_mistakes", "--as dima --seed 9", 0),
    ("back_in_a_private_turn", "--as boris,clara --seed 77", 0),
    ("input_ends_after_back", "--as agata,dima --seed 4", 1),
    ("back_in_every_round", "--as clara --seed 31", 0),
    ("q_at_a_handover", "--as a,b --seed 1", 0),
    ("q_at_every_question", "--seed 6", 0),
    ("leave_at_the_change_of_seats", "--as b,d --seed 1", 0),
    ("strays_at_the_change_of_seats", "--as clara --seed 8", 1),
    ("help_then_back_then_pass", "--seed 1", 0),
    ("pass_on_a_shared_terminal", "--as agata,clara --seed 15", 0),
    ("strays_in_every_round", "--as boris --seed 40", 0),
    ("watch_ends_in_a_tie", "--watch --as a,b --seed 140", 0),
    ("notes_spelled_out", "--as a,b,c,d --seed 1", 0),
    ("largest_seed_with_crlf", "--as b --seed 18446744073709551615", 0),
    ("commas_and_filler_words", "--seed 3", 0),
    ("leave_at_a_challenge", "--as a,b --seed 1", 0),
  )
  with_game(() => {
    played = run_command(arguments, input: transcript("{name}.in"))
    expect played.stdout == transcript("{name}.out")
    expect played.exit_code == exit_code
    expect played.stderr.contains("ended") == (exit_code == 1)
  })
}

test "a seed deals a relative the same cards, whoever else plays" with scenarios {
  with_game(() => {
    games = [
      run_command("--seed 9 --as a", input: quiet_round.repeat(4)),
      run_command(
        "--seed 9 --as a,b",
        input: "a\n1\n\nb\n2\n3\na\n\nleave\n\n{quiet_round.repeat(3)}",
      ),
    ]
    hands = games.map(played => {
      played.stdout.split_text("Your turn, Agata.").list()[1..].flat_map(turn => {
        hand = turn.cut_text("Your secret").1 else panic("no hand")
        hand.lines()[..4].map(line => "{line.cut('(').0}")
      })
    })

    expect hands[0].size == 16 and hands[0] == hands[1]
  })
}

test "back at the claim asks just for the card again, and the new card is the truth"
    with scenarios {
  (back, first_card) = (each("back", "BACK", " Back. "), each(1, 2))
  with_game(() => {
    input = "{first_card}\n{back}\n2\n\n\nquit\n"
    printed = run_command("--as boris --seed 77", input: input).stdout
    asked_again = "{Question.card.last_line()}{Question.claiming.lead_in()}"
    expect printed.contains("or \"reverse\".\n{thinking_again}{asked_again}")
    expect moves_of(:boris, printed) == Moves {
      note: "((o)) Boris wrote: swap Agata and Dima.",
      claimed: "    \"My note says to swap Agata and Dima.\"",
      challenge: none,
    }
  })
}

test "back is refused at a round's first question, after the sealing and after the opening"
    with scenarios {
  (answered, question) = each(
    ("", Question.card.last_line()),
    ("1\n\n", Question.challenge.last_line("Agata or Boris")),
    ("1\n\nb\n", Question.rotation.last_line()),
    (quiet_round, Question.card.last_line()),
  )
  with_game(() => {
    asked = run_command("--seed 9", input: answered).stdout
    refused = run_command("--seed 9", input: "{answered}back\nback\n").stdout
    expect refused == asked + "{no_way_back}{question}".repeat(2)
  })
}

test "on a shared terminal, back reaches neither a name nor an earlier turn" with scenarios {
  answered = each(0..=two_turns_each.size)
  input = two_turns_each[..answered].map(line => "{line}\n").join("")
  with_game(() => {
    asked = run_command("--as a,b --seed 1", input: input).stdout
    shown = asked.trim_suffix("{wipe}\n")
    ending = asked[shown.size..]
    question = "{shown.lines().last() else panic("no question")}\n"
    response = match answered {
      0 | 3 | 6 | 8 => question
      2 | 5 => "{thinking_again}{Question.card.last_line()}"
      else => "{no_way_back}{question}"
    }

    expect run_command("--as a,b --seed 1", input: "{input}back\n").stdout
      == "{shown}{response}{ending}"
  })
}

test "back has no short form, and takes no number" with scenarios {
  (answered, reply) = (each("", "1\n", "1\n\n", "1\n\n\n"), each("ba", "bac", "back 2"))
  with_game(() => {
    expect run_command("--seed 9", input: "{answered}{reply}\n")
      == run_command("--seed 9", input: "{answered}nonsense\n")
  })
}

// Returns what to type at the question that ends on the first of these lines, so as to come back to
// it, and what that should print.
fn detour(question: Question, lines: [Str], wrong_card: Int) -> Detour {
  asked = "{lines[0]}\n"
  match question {
    :handover => Detour { input: "back\n", printed: asked }
    :challenge | :rotation => Detour { input: "back\n", printed: "{no_way_back}{asked}" }
    :card => {
      claim_line = lines.first_where(line => question_ending_on(line) is some(:claiming))
        else panic("no claim")
      claim_question = "{Question.claiming.lead_in()}{claim_line}\n"
      Detour {
        input: "{wrong_card}\nback\nback\n",
        printed: "{claim_question}{thinking_again}{asked}{no_way_back}{asked}",
      }
    }
    :claiming => Detour {}  // The card's detour goes back from here.
  }
}

test "however often people go back, the game is the one that their last answers would have given"
    with scenarios {
  set_time_limit(120s)
  companies = ["a", "b", "c", "d", "a,b", "b,d", "a,c,d", "a,b,c,d"]
  seed = each(100..100 + 2 * companies.size)  // Each company plays two games.
  var rng = random.new(seed)
  with_game(() => {
    printed = Script(companies[seed % companies.size], seed).check_detours((question, lines) => {
      once = detour(question, lines, 1 + rng.below(3))
      times = rng.below(3)
      Detour { input: once.input.repeat(times), printed: once.printed.repeat(times) }
    })

    expect printed.contains(thinking_again)
  })
}

test "a slip from a to q gets the handover line again" with scenarios {
  with_game(() => {
    line = Question.handover.last_line("Agata")
    played = run_command("--as a,b --seed 1", input: "a\n1\n\nb\n1\n\nq\n")
    expect played.stdout.ends_with("\n\n{line}{line}")
  })
}

test "only a blank line changes seats" with scenarios {
  (arguments, answered) =
    each(("--as b,d --seed 1", "b\n1\n\nd\n1\n\nb\n\nd\n\n"), ("--seed 1", "1\n\n\n"))
  with_game(() => {
    asked = run_command(arguments, input: answered).stdout
    expect run_command(arguments, input: "{answered}leave\nbakc\nno\n,\n").stdout
      == asked + Question.rotation.last_line().repeat(4)
    expect run_command(arguments, input: "{answered}  \n").stdout.contains("===== Round 2")
  })
}

// The single words that a question may take.
table answers_to(question: Question) -> Str {
  :handover  => "a b c d leave"
  :card      => "1 2 3 reverse"
  :claiming  => "1 2 3 reverse truth"
  :challenge => "a b c d pass no nobody"
  :rotation  => ""
}

// Returns replies that this question mustn't take: every other key, near misses of the game's
// words, lines that only look empty, and the answers to other questions.
fn strays_at(question: Question) -> List<Text> {
  var found = List<Text>()
  for key in '!'..='~' {
    if key is not '?' | 'A'..='D' { found.push("{Char(key)}") }
  }

  for word in ["quit", "help", "back", "leave", "truth", "pass", "nobody"] {
    found.append([word[..3], "{word}s", "{word} dima"])
  }

  found.append(["q.", "qu", "exit", "yes", "enter", "the", "'s", " , ", "\u{a0}", "\u{1b}[A"])
  for other in Question.all {
    found.append(answers_to(other).words().map(word => "{word}"))
  }

  found.filter(reply => not answers_to(question).words().has(reply))
}

test "a stray reply gets its question again, and the game goes on as if it hadn't been typed"
    with scenarios {
  set_time_limit(120s)
  (company, seed) = each(("d", 1), ("a,b", 2), ("a,b,c,d", 3))
  var rng = random.new(seed)
  with_game(() => {
    // Each kind of question gets all of its strays the first time, and a few after that.
    var seen = Set<Question>()
    _ = Script(company, seed).check_detours((question, lines) => {
      var strays = strays_at(question)
      rng.shuffle(edit strays)
      if not seen.add(question) { strays.truncate(rng.below(4)) }
      Detour {
        input: strays.map(stray => "{stray}\n").join(""),
        printed: "{question.refusal()}{question.lead_in()}{lines[0]}\n".repeat(strays.size),
      }
    })

    expect seen.size == if company == "d" { 4 } else { 5 }
  })
}

test "the rules say how far back goes, at the start and after help" with scenarios {
  ending = """

    Type "help" to see this again, or "quit" to end the game. Until you make your
    claim, "back" lets you pick another card. Claims and challenges are final.

    """
  with_game(() => {
    printed = run_command("--seed 1", input: "help\n").stdout
    expect printed.count("four rounds wins.\n{ending}\n") == 2
  })
}

test "the rules call an answer final if, and only if, back can't take it back" with scenarios {
  (answer, answered) = each(("card", "1\n"), ("claim", "1\n\n"), ("challenge", "1\n\n\n"))
  warnings = prompts.rules().split('.').filter(sentence => sentence.contains("final"))
  is_called_final = warnings.any(sentence => sentence.lower_ascii().contains(answer))
  with_game(() => {
    printed = run_command("--seed 1", input: "{answered}back\n").stdout
    expect printed.contains(no_way_back) == is_called_final
    expect printed.contains(thinking_again) == not is_called_final
  })
}

test "pass at a challenge does just what Enter does" with scenarios {
  reply = each("pass", " Pass. ")
  with_game(() => {
    expect run_command("--seed 1", input: "1\n\n{reply}\nquit\n")
      == run_command("--seed 1", input: "1\n\n\nquit\n")
  })
}
