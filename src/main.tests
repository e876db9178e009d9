// These tests run the real main on a simulated machine.
import server/scenarios { run_command }

fn with_game(scene: fn()) { scenarios.run(main, autostart: false, scene) }

test "the seats rotate through four rounds, and every note is read out" with scenarios {
  with_game(() => {
    played = run_command("--seed 1")
    expect played.exit_code == 0
    expect played.stdout.lines().filter(line => line.starts_with("=====")) == [
      "===== Round 1 of 4: Agata, then Boris, then Clara, then Dima =====",
      "===== Round 2 of 4: Boris, then Clara, then Dima, then Agata =====",
      "===== Round 3 of 4: Clara, then Dima, then Agata, then Boris =====",
      "===== Round 4 of 4: Dima, then Agata, then Boris, then Clara =====",
    ]
    expect played.stdout.count(" wrote: ") == 16
  })
}

test "a wrong option is refused" with scenarios {
  arguments = each("--seed -1", "--seed many", "extra")
  with_game(() => { expect run_command(arguments).exit_code == 2 })
}
