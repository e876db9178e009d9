// What `back` takes back, and where it's refused.
import random
import server/scenarios { run_command }
import ../main { with_game }
import ../prompts
import ./helpers { Moves, moves_of, quiet_round, two_turns_each }
import ./screen { Question, no_way_back, question_ending_on, thinking_again, wipe }
import ./scripted { Detour, Script }

test "back at the claim asks just for the card again, and the new card is the truth"
    with scenarios {
  (back, first_card) = (each("back", "BACK", " Back. "), each(1, 2))
  with_game(() => {
    input = "{first_card}\n{back}\n2\n\n\nquit\n"
    printed = run_command("--as boris --seed 77", input: input).stdout
    asked_again = "{Question.card.last_line()}{Question.claiming.lead_in()}"
    expect printed.contains("or \"reverse\".\n{thinking_again}{asked_again}")
    expect moves_of(:boris, printed) == Moves {
      note: "((o)) Boris wrote: swap Agata and Dima.",
      claimed: "    \"My note says to swap Agata and Dima.\"",
      challenge: none,
    }
  })
}

test "back is refused at a round's first question, after the sealing and after the opening"
    with scenarios {
  (answered, question) = each(
    ("", Question.card.last_line()),
    ("1\n\n", Question.challenge.last_line("Agata or Boris")),
    ("1\n\nb\n", Question.rotation.last_line()),
    (quiet_round, Question.card.last_line()),
  )
  with_game(() => {
    asked = run_command("--seed 9", input: answered).stdout
    refused = run_command("--seed 9", input: "{answered}back\nback\n").stdout
    expect refused == asked + "{no_way_back}{question}".repeat(2)
  })
}

test "on a shared terminal, back reaches neither a name nor an earlier turn" with scenarios {
  answered = each(0..=two_turns_each.size)
  input = two_turns_each[..answered].map(line => "{line}\n").join("")
  with_game(() => {
    asked = run_command("--as a,b --seed 1", input: input).stdout
    shown = asked.trim_suffix("{wipe}\n")
    ending = asked[shown.size..]
    question = "{shown.lines().last() else panic("no question")}\n"
    response = match answered {
      0 | 3 | 6 | 8 => question
      2 | 5 => "{thinking_again}{Question.card.last_line()}"
      else => "{no_way_back}{question}"
    }

    expect run_command("--as a,b --seed 1", input: "{input}back\n").stdout
      == "{shown}{response}{ending}"
  })
}

test "back has no short form, and takes no number" with scenarios {
  (answered, reply) = (each("", "1\n", "1\n\n", "1\n\n\n"), each("ba", "bac", "back 2"))
  with_game(() => {
    expect run_command("--seed 9", input: "{answered}{reply}\n")
      == run_command("--seed 9", input: "{answered}nonsense\n")
  })
}

// Returns what to type at the question that ends on the first of these lines, so as to come back to
// it, and what that should print.
fn detour(question: Question, lines: [Str], wrong_card: Int) -> Detour {
  asked = "{lines[0]}\n"
  match question {
    :handover => Detour { input: "back\n", printed: asked }
    :challenge | :rotation => Detour { input: "back\n", printed: "{no_way_back}{asked}" }
    :card => {
      claim_line = lines.first_where(line => question_ending_on(line) is some(:claiming))
        else panic("no claim")
      claim_question = "{Question.claiming.lead_in()}{claim_line}\n"
      Detour {
        input: "{wrong_card}\nback\nback\n",
        printed: "{claim_question}{thinking_again}{asked}{no_way_back}{asked}",
      }
    }
    :claiming => Detour {}  // The card's detour goes back from here.
  }
}

test "however often people go back, the game is the one that their last answers would have given"
    with scenarios {
  set_time_limit(120s)
  companies = ["a", "b", "c", "d", "a,b", "b,d", "a,c,d", "a,b,c,d"]
  seed = each(100..100 + 2 * companies.size)  // Each company plays two games.
  var rng = random.new(seed)
  with_game(() => {
    printed = Script(companies[seed % companies.size], seed).check_detours((question, lines) => {
      once = detour(question, lines, 1 + rng.below(3))
      times = rng.below(3)
      Detour { input: once.input.repeat(times), printed: once.printed.repeat(times) }
    })

    expect printed.contains(thinking_again)
  })
}

test "the rules say how far back goes, at the start and after help" with scenarios {
  ending = """

    Type "help" to see this again, or "quit" to end the game. Until you make your
    claim, "back" lets you pick another card. Claims and challenges are final.

    """
  with_game(() => {
    printed = run_command("--seed 1", input: "help\n").stdout
    expect printed.count("four rounds wins.\n{ending}\n") == 2
  })
}

test "the rules call an answer final if, and only if, back can't take it back" with scenarios {
  (answer, answered) = each(("card", "1\n"), ("claim", "1\n\n"), ("challenge", "1\n\n\n"))
  warnings = prompts.rules().split('.').filter(sentence => sentence.contains("final"))
  is_called_final = warnings.any(sentence => sentence.lower_ascii().contains(answer))
  with_game(() => {
    printed = run_command("--seed 1", input: "{answered}back\n").stdout
    expect printed.contains(no_way_back) == is_called_final
    expect printed.contains(thinking_again) == not is_called_final
  })
}
