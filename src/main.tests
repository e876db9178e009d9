// Tests of the command itself: its options, its seed and how it exits. The tests that play the game
// are in scenes/, with a file for each subject.
import server/scenarios { run_command }
import ./scenes/helpers { quiet_round }

// Lets a test run the real main on a simulated machine.
pub fn with_game(scene: fn()) { scenarios.run(main, autostart: false, scene) }

test "a wrong option is refused" with scenarios {
  arguments = each("--seed -1", "--seed many", "--as igor", "extra")
  with_game(() => { expect run_command(arguments).exit_code == 2 })
}

test "a wrong --as is named and refused, even with --watch" with scenarios {
  arguments = each("--as agata,boris --as A", "--watch --as agata,", "--as ''", "--watch --as igor")
  with_game(() => {
    refused = run_command(arguments)
    expect refused.exit_code == 2 and refused.stdout == "" and refused.stderr.contains("--as")
  })
}

test "an unknown relative or a seed that's too large is named and refused" with scenarios {
  (option, value) = each(("--as", "igor"), ("--seed", "18446744073709551616"))
  with_game(() => {
    refused = run_command("{option} {value}")
    expect refused.exit_code == 2 and refused.stdout == "" and refused.stderr.contains(option)
  })
}

test "--help explains sharing, and its limit" with scenarios {
  with_game(() => {
    help = run_command("--help").stdout
    for words in ["share the terminal", `"leave"`, "may ignore the wipe"] {
      expect help.contains(words)
    }
  })
}

test "--watch overrides a valid --as" with scenarios {
  with_game(() => {
    expect run_command("--watch --as a,b --seed 1") == run_command("--watch --seed 1")
  })
}

test "input that ends early is reported" with scenarios {
  with_game(() => {
    played = run_command("--seed 5", input: "1\n")
    expect played.exit_code == 1
    expect played.stderr == "dolls: the input ended before the game did\n"
  })
}

test "however a game ends, its last line has the seed that deals it again" with scenarios {
  (moves, exit_code) = each((quiet_round.repeat(4), 0), ("quit\n", 0), ("1\n", 1))
  with_game(() => {
    played = run_command("", input: moves)
    (printed, seed) = played.stdout.cut_text("To deal these cards again, use --seed ")
    expect played.exit_code == exit_code
    expect run_command("--seed {(seed else panic("no seed")).trim()}", input: moves).stdout
      == printed
  })
}

test "two games without a seed are dealt from different ones" with scenarios {
  with_game(() => {
    first = run_command("--as agata", input: "quit\n")
    expect run_command("--as agata", input: "quit\n").stdout != first.stdout
  })
}

test "a seed deals a relative the same cards, whoever else plays" with scenarios {
  with_game(() => {
    games = [
      run_command("--seed 9 --as a", input: quiet_round.repeat(4)),
      run_command(
        "--seed 9 --as a,b",
        input: "a\n1\n\nb\n2\n3\na\n\nleave\n\n{quiet_round.repeat(3)}",
      ),
    ]
    hands = games.map(played => {
      played.stdout.split_text("Your turn, Agata.").list()[1..].flat_map(turn => {
        hand = turn.cut_text("Your secret").1 else panic("no hand")
        hand.lines()[..4].map(line => "{line.cut('(').0}")
      })
    })

    expect hands[0].size == 16 and hands[0] == hands[1]
  })
}
