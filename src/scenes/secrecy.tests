// Nobody learns of a note that they haven't seen, whether they're a computer or a person.
import server/scenarios { becomes_true, run_command, start_command }
import ../family { Relative }
import ../main { with_game }
import ./helpers { moves_of, quiet_round }
import ./screen { Question }

test "nobody reacts to a note that they haven't seen" with scenarios {
  seed = each(1..=6)
  with_game(() => {
    // Dima writes last, and makes the same claim whichever card he seals.
    games = ["1", "2", "3"].map(card => {
      run_command("--seed {seed}", input: "{card}\n1\n\nquit\n").stdout
    })

    for other in games[1..] {
      expect other != games[0]
      expect other.cut_text("The dolls are opened").0 == games[0].cut_text("The dolls are opened").0
    }
  })
}

// The next writer sees the player's note, and may pass something on by their own note or claim. So
// games are compared only where those two are the same.
test "writers who can't see the first or second note seal, claim and challenge the same"
    with scenarios {
  set_time_limit(120s)
  (human, witness) = each((Relative.agata, Relative.boris), (Relative.boris, Relative.clara))
  with_game(() => {
    var compared = 0
    for seed in 1..=6 {
      games = ["1", "2", "3"].map(card => {
        run_command("--seed {seed} --as {human.name}", input: "{card}\n1\n\nquit\n").stdout
      })

      for (one, other) in [(games[0], games[1]), (games[0], games[2]), (games[1], games[2])] {
        expect moves_of(human, one).note != moves_of(human, other).note
        if moves_of(witness, one).note != moves_of(witness, other).note { continue }
        if moves_of(witness, one).claimed != moves_of(witness, other).claimed { continue }

        compared += 1
        for relative in Relative.all {
          if relative != human and relative != witness {
            expect moves_of(relative, one) == moves_of(relative, other)
          }
        }
      }
    }

    expect compared >= 3
  })
}

test "a computer remembers nothing of an earlier round" with scenarios {
  set_time_limit(120s)
  with_game(() => {
    games = [quiet_round, "2\n3\nclara\n\n"].map(first_round => {
      run_command("--seed 7 --as agata", input: "{first_round}1\n\n\nquit\n").stdout
    })

    second_rounds =
      games.map(printed => "{printed.cut_text("Round 2").1 else panic("no second round")}")
    expect games[0] != games[1]
    for relative in Relative.all {
      expect moves_of(relative, second_rounds[0]) == moves_of(relative, second_rounds[1])
    }
  })
}

fn numbers(printed: Str) -> List<u64> {
  printed.split_in(ascii_set(" \n().,")).filter_map(word => word.to_u64())
}

test "no number that the player is shown lets a second copy deal their game" with scenarios {
  set_time_limit(120s)
  with_game(() => {
    process = start_command("--as agata")
    expect becomes_true(1s, () => process.stdout().ends_with(Question.card.last_line()))
    shown = process.stdout()
    for number in Set.of(numbers(shown)) {
      second_copy = run_command("--as agata --seed {number}", input: "quit\n")
      expect not second_copy.stdout.starts_with(shown)
    }

    process.type_text("quit\n")
    expect process.wait_for_exit(1s) == 0
  })
}
