// What a question does with an answer, a call for help and a reply that it doesn't understand.
import random
import server/scenarios { becomes_true, run_command, start_command }
import ../family { Relative }
import ../main { with_game }
import ../prompts
import ./screen { Question }
import ./scripted { Detour, Script }

test "a question is printed whole before the game waits, and the player can quit" with scenarios {
  with_game(() => {
    process = start_command("")
    expect becomes_true(1s, () => process.stdout().ends_with(Question.card.last_line()))
    process.type_text("quit\n")
    expect process.wait_for_exit(1s) == 0
  })
}

test "the card that the player picks is the note that's read out" with scenarios {
  (relative, number) = (each(Relative.all), each(1..=3))
  with_game(() => {
    printed = run_command("--seed 3 --as {relative.name}", input: "{number}\n1\n\nquit\n").stdout
    note = printed.cut_text("{relative.title} wrote: ").1 else panic("no note")
    expect printed.contains("\n    {number}. {note.cut('.').0}  ")
  })
}

test "the player's claim and challenge are announced" with scenarios {
  with_game(() => {
    played = run_command("--seed 3 --as agata", input: "1\nwill d c b a\nclara\nquit\n")
    expect played.stdout.contains(
      "Agata seals the smallest doll.\n    \"My note says to will the gifts to Dima, Clara, Boris and"
    )
    expect played.stdout.contains("Agata points at Clara.")
  })
}

test "pass at a challenge does just what Enter does" with scenarios {
  reply = each("pass", " Pass. ")
  with_game(() => {
    expect run_command("--seed 1", input: "1\n\n{reply}\nquit\n")
      == run_command("--seed 1", input: "1\n\n\nquit\n")
  })
}

test "only a blank line changes seats" with scenarios {
  (arguments, answered) =
    each(("--as b,d --seed 1", "b\n1\n\nd\n1\n\nb\n\nd\n\n"), ("--seed 1", "1\n\n\n"))
  with_game(() => {
    asked = run_command(arguments, input: answered).stdout
    expect run_command(arguments, input: "{answered}leave\nbakc\nno\n,\n").stdout
      == asked + Question.rotation.last_line().repeat(4)
    expect run_command(arguments, input: "{answered}  \n").stdout.contains("===== Round 2")
  })
}

test "mistakes and calls for help don't change the game" with scenarios {
  with_game(() => {
    clean = run_command("--seed 4", input: "1\n\n\nquit\n").stdout
    clumsy = run_command("--seed 4", input: "\n9\nhelp\n1\nhalve dima\n\nclara\n\nquit\n").stdout
    expect clumsy.count(Question.card.refusal()) == 2
    expect clumsy.count(Question.claiming.refusal()) == 1
    expect clumsy.count(Question.challenge.refusal()) == 1
    expect clumsy.count(prompts.rules()) == 2
    expect clean.contains("The dolls are opened")
    expect clumsy.cut_text("The dolls are opened").1 == clean.cut_text("The dolls are opened").1
  })
}

test "a slip from a to q gets the handover line again" with scenarios {
  with_game(() => {
    line = Question.handover.last_line("Agata")
    played = run_command("--as a,b --seed 1", input: "a\n1\n\nb\n1\n\nq\n")
    expect played.stdout.ends_with("\n\n{line}{line}")
  })
}

// The single words that a question may take.
table answers_to(question: Question) -> Str {
  :handover  => "a b c d leave"
  :card      => "1 2 3 reverse"
  :claiming  => "1 2 3 reverse truth"
  :challenge => "a b c d pass no nobody"
  :rotation  => ""
}

// Returns replies that this question mustn't take: every other key, near misses of the game's
// words, lines that only look empty, and the answers to other questions.
fn strays_at(question: Question) -> List<Text> {
  var found = List<Text>()
  for key in '!'..='~' {
    if key is not '?' | 'A'..='D' { found.push("{Char(key)}") }
  }

  for word in ["quit", "help", "back", "leave", "truth", "pass", "nobody"] {
    found.append([word[..3], "{word}s", "{word} dima"])
  }

  found.append(["q.", "qu", "exit", "yes", "enter", "the", "'s", " , ", "\u{a0}", "\u{1b}[A"])
  for other in Question.all {
    found.append(answers_to(other).words().map(word => "{word}"))
  }

  found.filter(reply => not answers_to(question).words().has(reply))
}

test "a stray reply gets its question again, and the game goes on as if it hadn't been typed"
    with scenarios {
  set_time_limit(120s)
  (company, seed) = each(("d", 1), ("a,b", 2), ("a,b,c,d", 3))
  var rng = random.new(seed)
  with_game(() => {
    // Each kind of question gets all of its strays the first time, and a few after that.
    var seen = Set<Question>()
    _ = Script(company, seed).check_detours((question, lines) => {
      var strays = strays_at(question)
      rng.shuffle(edit strays)
      if not seen.add(question) { strays.truncate(rng.below(4)) }
      Detour {
        input: strays.map(stray => "{stray}\n").join(""),
        printed: "{question.refusal()}{question.lead_in()}{lines[0]}\n".repeat(strays.size),
      }
    })

    expect seen.size == if company == "d" { 4 } else { 5 }
  })
}
