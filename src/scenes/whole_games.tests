// Whole games go by the rules, whoever plays and whatever they type.
import server/scenarios { run_command }
import ../family { Relative }
import ../main { with_game }
import ../notes { Note }
import ../referee
import ../wording
import ./helpers { quiet_round }

test "the seats rotate through four rounds, and every note is read out" with scenarios {
  with_game(() => {
    played = run_command("--watch --seed 1")
    expect played.exit_code == 0
    expect played.stdout.lines().filter(line => line.starts_with("=====")) == [
      "===== Round 1 of 4: Agata, then Boris, then Clara, then Dima =====",
      "===== Round 2 of 4: Boris, then Clara, then Dima, then Agata =====",
      "===== Round 3 of 4: Clara, then Dima, then Agata, then Boris =====",
      "===== Round 4 of 4: Dima, then Agata, then Boris, then Clara =====",
    ]
    expect played.stdout.count(" wrote: ") == 16
  })
}

test "a referee agrees with a game's openings, scores and winners" with scenarios {
  set_time_limit(120s)
  seed = each(1..=20)
  with_game(() => referee.check_game(run_command("--watch --seed {seed}").stdout))
}

// If the computers' play changes, this needs another seed that ends in a tie.
test "a referee agrees with a game that's tied" with scenarios {
  with_game(() => {
    printed = run_command("--watch --seed 140").stdout
    expect printed.contains(" share the win")
    referee.check_game(printed)
  })
}

test "any relative can play a whole game, honestly or not" with scenarios {
  relative = each(Relative.all)
  (moves, verdict) = each((quiet_round, "told the truth"), ("1\n2\nno\n\n", "LIED"))
  with_game(() => {
    played = run_command("--seed 2 --as {relative.name}", input: moves.repeat(4))
    expect played.exit_code == 0
    expect played.stdout.count("    {relative.title} {verdict}") == 4
    expect played.stdout.ends_with(" points.\n")
    expect played.stdout.lines().all(line => line.size <= 80)
    referee.check_game(played.stdout)
  })
}

type Reply = enter | back | number(u8) | name(Relative) | note(Note) | noise(Text)
type Replies = List<Reply> where it.size <= 40

fn typed(reply: Reply) -> Text {
  match reply {
    :enter => ""
    :back => "back"
    :number(number) => "{number % 5}"
    :name(relative) => relative.name
    :note(note) => wording.instruction(note)
    :noise(text) => text
  }
}

test "whatever the player types, the game is played out by the rules unless they quit" (
  seed: u64,
  relative: Relative,
  replies: Replies,
) with scenarios {
  set_time_limit(120s)
  input = replies.map(reply => "{typed(reply)}\n").join("") + quiet_round.repeat(4)
  with_game(() => {
    played = run_command("--seed {seed} --as {relative.name}", input: input)
    expect played.exit_code == 0 and played.stderr == ""
    has_quit =
      input.lower_ascii().contains("quit") and played.stdout.ends_with("the family argues on.\n")
    if not has_quit { referee.check_game(played.stdout) }
  })
}
