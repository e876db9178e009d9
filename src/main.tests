// These tests run the real main on a simulated machine.
import server/scenarios { run_command }
import ./notes { Note }
import ./referee
import ./scenes/helpers { quiet_round }
import ./wording

pub fn with_game(scene: fn()) { scenarios.run(main, autostart: false, scene) }

test "the seats rotate through four rounds, and every note is read out" with scenarios {
  with_game(() => {
    played = run_command("--watch --seed 1")
    expect played.exit_code == 0
    expect played.stdout.lines().filter(line => line.starts_with("=====")) == [
      "===== Round 1 of 4: Agata, then Boris, then Clara, then Dima =====",
      "===== Round 2 of 4: Boris, then Clara, then Dima, then Agata =====",
      "===== Round 3 of 4: Clara, then Dima, then Agata, then Boris =====",
      "===== Round 4 of 4: Dima, then Agata, then Boris, then Clara =====",
    ]
    expect played.stdout.count(" wrote: ") == 16
  })
}

test "a referee agrees with a game's openings, scores and winners" with scenarios {
  set_time_limit(120s)
  seed = each(1..=20)
  with_game(() => referee.check_game(run_command("--watch --seed {seed}").stdout))
}

// If the computers' play changes, this needs another seed that ends in a tie.
test "a referee agrees with a game that's tied" with scenarios {
  with_game(() => {
    printed = run_command("--watch --seed 140").stdout
    expect printed.contains(" share the win")
    referee.check_game(printed)
  })
}

test "a wrong option is refused" with scenarios {
  arguments = each("--seed -1", "--seed many", "--as igor", "extra")
  with_game(() => { expect run_command(arguments).exit_code == 2 })
}

test "a wrong --as is named and refused, even with --watch" with scenarios {
  arguments = each("--as agata,boris --as A", "--watch --as agata,", "--as ''", "--watch --as igor")
  with_game(() => {
    refused = run_command(arguments)
    expect refused.exit_code == 2 and refused.stdout == "" and refused.stderr.contains("--as")
  })
}

test "an unknown relative or a seed that's too large is named and refused" with scenarios {
  (option, value) = each(("--as", "igor"), ("--seed", "18446744073709551616"))
  with_game(() => {
    refused = run_command("{option} {value}")
    expect refused.exit_code == 2 and refused.stdout == "" and refused.stderr.contains(option)
  })
}

test "--help explains sharing, and its limit" with scenarios {
  with_game(() => {
    help = run_command("--help").stdout
    for words in ["share the terminal", `"leave"`, "may ignore the wipe"] {
      expect help.contains(words)
    }
  })
}

test "--watch overrides a valid --as" with scenarios {
  with_game(() => {
    expect run_command("--watch --as a,b --seed 1") == run_command("--watch --seed 1")
  })
}

test "any relative can play a whole game, honestly or not" with scenarios {
  relative = each(Relative.all)
  (moves, verdict) = each((quiet_round, "told the truth"), ("1\n2\nno\n\n", "LIED"))
  with_game(() => {
    played = run_command("--seed 2 --as {relative.name}", input: moves.repeat(4))
    expect played.exit_code == 0
    expect played.stdout.count("    {relative.title} {verdict}") == 4
    expect played.stdout.ends_with(" points.\n")
    expect played.stdout.lines().all(line => line.size <= 80)
    referee.check_game(played.stdout)
  })
}

type Reply = enter | back | number(u8) | name(Relative) | note(Note) | noise(Text)
type Replies = List<Reply> where it.size <= 40

fn typed(reply: Reply) -> Text {
  match reply {
    :enter => ""
    :back => "back"
    :number(number) => "{number % 5}"
    :name(relative) => relative.name
    :note(note) => wording.order(note)
    :noise(text) => text
  }
}

test "whatever the player types, the game is played out by the rules unless they quit" (
  seed: u64,
  relative: Relative,
  replies: Replies,
) with scenarios {
  set_time_limit(120s)
  input = replies.map(reply => "{typed(reply)}\n").join("") + quiet_round.repeat(4)
  with_game(() => {
    played = run_command("--seed {seed} --as {relative.name}", input: input)
    expect played.exit_code == 0 and played.stderr == ""
    has_quit =
      input.lower_ascii().contains("quit") and played.stdout.ends_with("the family argues on.\n")
    if not has_quit { referee.check_game(played.stdout) }
  })
}

test "input that ends early is reported" with scenarios {
  with_game(() => {
    played = run_command("--seed 5", input: "1\n")
    expect played.exit_code == 1
    expect played.stderr == "dolls: the input ended before the game did\n"
  })
}

test "however a game ends, its last line has the seed that deals it again" with scenarios {
  (moves, exit_code) = each((quiet_round.repeat(4), 0), ("quit\n", 0), ("1\n", 1))
  with_game(() => {
    played = run_command("", input: moves)
    (printed, seed) = played.stdout.cut_text("To deal these cards again, use --seed ")
    expect played.exit_code == exit_code
    expect run_command("--seed {(seed else panic("no seed")).trim()}", input: moves).stdout
      == printed
  })
}

test "two games without a seed are dealt from different ones" with scenarios {
  with_game(() => {
    first = run_command("--as agata", input: "quit\n")
    expect run_command("--as agata", input: "quit\n").stdout != first.stdout
  })
}

// The owner's examples: what's typed, and what's printed, with <ESC> for the escape character.
const transcripts = embed "transcripts/"

fn transcript(name: Str) -> Text {
  file = transcripts.first_where(entry => entry.0 == name) else panic("no such transcript")
  file.1.utf8_lossy().replace("<ESC>", "\u{1b}")
}

test "the owner's example games are printed exactly" with scenarios {
  (name, arguments, exit_code) = each(
    ("two_play_to_the_end", "--as dima,boris --seed 7", 0),
    ("quit_at_a_handover", "--as 'D, cl' --as Boris,AGATA --seed 12", 0),
    ("quit_in_a_private_turn", "--as clara,dima --seed 7", 0),
    ("input_ends_in_a_challenge", "--as a,b,c,d --seed 3", 1),
    ("two_of_three_leave", "--as agata,boris,clara --seed 21", 0),
    ("one_plays_alone", "--as Cl --seed 5", 0),
    ("back_picks_another_card", "--as boris --seed 77", 0),
    ("back_again_and_again", "--as agata --seed 5", 0),
    ("back_among_mistakes", "--as dima --seed 9", 0),
    ("back_in_a_private_turn", "--as boris,clara --seed 77", 0),
    ("input_ends_after_back", "--as agata,dima --seed 4", 1),
    ("back_in_every_round", "--as clara --seed 31", 0),
    ("q_at_a_handover", "--as a,b --seed 1", 0),
    ("q_at_every_question", "--seed 6", 0),
    ("leave_at_the_change_of_seats", "--as b,d --seed 1", 0),
    ("strays_at_the_change_of_seats", "--as clara --seed 8", 1),
    ("help_then_back_then_pass", "--seed 1", 0),
    ("pass_on_a_shared_terminal", "--as agata,clara --seed 15", 0),
    ("strays_in_every_round", "--as boris --seed 40", 0),
    ("watch_ends_in_a_tie", "--watch --as a,b --seed 140", 0),
    ("notes_spelled_out", "--as a,b,c,d --seed 1", 0),
    ("largest_seed_with_crlf", "--as b --seed 18446744073709551615", 0),
    ("commas_and_filler_words", "--seed 3", 0),
    ("leave_at_a_challenge", "--as a,b --seed 1", 0),
  )
  with_game(() => {
    played = run_command(arguments, input: transcript("{name}.in"))
    expect played.stdout == transcript("{name}.out")
    expect played.exit_code == exit_code
    expect played.stderr.contains("ended") == (exit_code == 1)
  })
}

test "a seed deals a relative the same cards, whoever else plays" with scenarios {
  with_game(() => {
    games = [
      run_command("--seed 9 --as a", input: quiet_round.repeat(4)),
      run_command(
        "--seed 9 --as a,b",
        input: "a\n1\n\nb\n2\n3\na\n\nleave\n\n{quiet_round.repeat(3)}",
      ),
    ]
    hands = games.map(played => {
      played.stdout.split_text("Your turn, Agata.").list()[1..].flat_map(turn => {
        hand = turn.cut_text("Your secret").1 else panic("no hand")
        hand.lines()[..4].map(line => "{line.cut('(').0}")
      })
    })

    expect hands[0].size == 16 and hands[0] == hands[1]
  })
}
