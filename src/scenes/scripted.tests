// Whole games in which the people's moves are made up at random, and ways to add to what they type.
import random { Rng }
import server/scenarios { CommandResult, run_command }
import ../family { Relative }
import ./screen { Question, question_ending_on }

// What a person answered in one round, as far as they got. Cards go by their numbers.
pub data Answers { doll: (Int, Int)? = none, challenge: Text? = none }

// The lines that some people type in a whole game, and what each means by them.
pub type Script {
  arguments: Text,
  pub readonly starters: List<Relative>,
  lines: List<Text> = [],
  answers: Map<(Int, Relative), Answers> = Map(),
}

// Returns who writes some seats after this relative.
fn after(relative: Relative, seats: Int) -> Relative { Relative.all[(Int(relative) + seats) % 4] }

// Makes up a game for a company such as "a,b", with mistakes and people who drop out. The seed
// decides both the deal and their moves.
pub fn Script.new(company: Str, seed: Int) -> Script {
  starters = Relative.all.filter(relative => company.has(relative.name[0]))
  var script = Script { arguments: "--seed {seed} --as {company}", starters }
  var people = Set.of(starters), rng = random.new(seed)
  for round, testator in Relative.all {
    writers = List.filled_by(4, seat => after(testator, seat))
    for writer in writers {
      if script.begin_turn(writer, edit people, edit rng) { script.seal(round, writer, edit rng) }
    }

    for writer in writers {
      if script.begin_turn(writer, edit people, edit rng) {
        script.challenge(round, writer, edit rng)
      }
    }

    script.lines.push("")
  }

  script
}

// Answers a handover, if there is one, after a mistake. Returns whether a person takes this turn.
fn Script.begin_turn(
  edit self,
  relative: Relative,
  edit people: Set<Relative>,
  edit rng: Rng,
) -> Bool {
  if people.has(relative) and people.size > 1 {
    @lines.push(["", "1", after(relative, 1).name][rng.below(3)])
    is_leaving = rng.below(10) == 0
    @lines.push(if is_leaving { "leave" } else { relative.name })
    if is_leaving { people.swap_remove(relative) }
  }

  people.has(relative)
}

fn Script.seal(edit self, round: Int, writer: Relative, edit rng: Rng) {
  (card, claimed) = (1 + rng.below(3), 1 + rng.below(3))
  @lines.append(["leave", "{card}", "{claimed}"])  // It's too late to leave here.
  @answers[(round, writer)] = Answers { doll: (card, claimed) }
}

fn Script.challenge(edit self, round: Int, challenger: Relative, edit rng: Rng) {
  unseen = after(challenger, 1 + rng.below(2))
  accused = if rng.below(3) == 0 { "" } else { unseen.title }
  @lines.push(accused)
  @answers[(round, challenger)].challenge = accused
}

pub fn Script.answers_of(self, relative: Relative, round: Int) -> Answers {
  @answers.get((round, relative)) else Answers {}
}

pub fn Script.play(self) -> CommandResult { run_command(@arguments, input: @lines.join("\n")) }

// Replies that lead from a question back to it, and what they should print on the way.
pub data Detour { input: Text = "", printed: Text = "" }

// Plays the game again with a detour at each question, checks that nothing else changes, and
// returns what it printed. `detour_at` is given the first game's lines, from the question's last
// on.
pub fn Script.check_detours(self, detour_at: fn(Question, [Str]) -> Detour) -> Text {
  direct = @play().stdout
  lines = direct.lines()
  var input = "", due = "", answered = 0
  for at, line in lines {
    due.add("{line}\n")
    question = question_ending_on(line) else continue
    detour = detour_at(question, lines[at..])
    due.add(detour.printed)
    input.add("{detour.input}{@lines[answered]}\n")
    answered += 1
  }

  played = run_command(@arguments, input: input)
  expect played.exit_code == 0 and played.stdout == due
  played.stdout
}
