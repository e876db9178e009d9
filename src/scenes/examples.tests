// Games that have to be printed just as someone wrote them down.
import server/scenarios { run_command }
import ../main { with_game }

// The owner's examples: what's typed, and what's printed, with <ESC> for the escape character.
const transcripts = embed "../transcripts/"

fn transcript(name: Str) -> Text {
  file = transcripts.first_where(entry => entry.0 == name) else panic("no such transcript")
  file.1.utf8_lossy().replace("<ESC>", "\u{1b}")
}

test "the owner's example games are printed exactly" with scenarios {
  (name, arguments, exit_code) = each(
    ("two_play_to_the_end", "--as dima,boris --seed 7", 0),
    ("quit_at_a_handover", "--as 'D, cl' --as Boris,AGATA --seed 12", 0),
    ("quit_in_a_private_turn", "--as clara,dima --seed 7", 0),
    ("input_ends_in_a_challenge", "--as a,b,c,d --seed 3", 1),
    ("two_of_three_leave", "--as agata,boris,clara --seed 21", 0),
    ("one_plays_alone", "--as Cl --seed 5", 0),
    ("back_picks_another_card", "--as boris --seed 77", 0),
    ("back_again_and_again", "--as agata --seed 5", 0),
    ("back_among_mistakes", "--as dima --seed 9", 0),
    ("back_in_a_private_turn", "--as boris,clara --seed 77", 0),
    ("input_ends_after_back", "--as agata,dima --seed 4", 1),
    ("back_in_every_round", "--as clara --seed 31", 0),
    ("q_at_a_handover", "--as a,b --seed 1", 0),
    ("q_at_every_question", "--seed 6", 0),
    ("leave_at_the_change_of_seats", "--as b,d --seed 1", 0),
    ("strays_at_the_change_of_seats", "--as clara --seed 8", 1),
    ("help_then_back_then_pass", "--seed 1", 0),
    ("pass_on_a_shared_terminal", "--as agata,clara --seed 15", 0),
    ("strays_in_every_round", "--as boris --seed 40", 0),
    ("watch_ends_in_a_tie", "--watch --as a,b --seed 140", 0),
    ("notes_spelled_out", "--as a,b,c,d --seed 1", 0),
    ("largest_seed_with_crlf", "--as b --seed 18446744073709551615", 0),
    ("commas_and_filler_words", "--seed 3", 0),
    ("leave_at_a_challenge", "--as a,b --seed 1", 0),
  )
  with_game(() => {
    played = run_command(arguments, input: transcript("{name}.in"))
    expect played.stdout == transcript("{name}.out")
    expect played.exit_code == exit_code
    expect played.stderr.contains("ended") == (exit_code == 1)
  })
}

const readme: [u8] = embed "../../README.md"

test "README.md's example runs as shown" with scenarios {
  (typed, arguments) = ("2\n3\nboris\nquit\n", "--seed 1")
  page = readme.utf8_lossy()
  expect page.contains("printf '{typed.replace("\n", `\n`)}' | tmp/main {arguments} | sed ")
  with_game(() => {
    rounds = run_command(arguments, input: typed).stdout.cut_text("=====").1 else panic("no round")
    expect page.contains("```text\n====={rounds}```")
  })
}
