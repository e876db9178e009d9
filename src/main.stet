// The Will in the Dolls, a bluffing game for a terminal.
import cli
import io
import ./family { Relative }
import ./game { Game }
import ./player
import ./prompts
import ./roster

const title = "THE WILL IN THE DOLLS"

// A seed that's picked for the player is short enough to type again.
const fresh_seeds = 1_000_000_000

// The Will in the Dolls: four generations nest secret notes around an inheritance.
//
// Two to four people can share the terminal, as with --as agata,boris. Any
// beginning of a name will do, and computers play the rest. Before each of your
// turns, have the others look away and type your name, or type "leave" to let a
// computer take over. The screen and its scrollback are wiped after the turn,
// but a terminal may ignore the wipe, and leave your secrets in view.
data Options {
  names: List<Text>,  // who plays, separated by commas (dima by default)
  watch: Bool,        // let computers play all four
  seed: u64?,         // deal the cards of an earlier game again
}

Options is cli.Cli { names as "--as NAMES" }

fn tell(text: Str) { Console.print(text) }

fn main() -> u8 {
  // The seed gives away every hand and note, so main prints only the title and the welcome until
  // the game is over.
  claim before tell(text) {
    text == title or prompts.welcome returned text or Game.play called
  }

  claim before io.report(_, _) { Game.play called }
  claim never uses Stdout except [tell, Game.play, cli.read, cli.report]
  claim never uses Log except [io.report, cli.report]

  options = cli.read<Options>("dolls") catch e { return cli.report(e) }
  named = roster.read(options.names) catch problem {
    return cli.report(cli.invalid("dolls", problem.message))
  }

  seed = options.seed else u64(Random.below(fresh_seeds))
  tell(title)

  people = if options.watch { Set<Relative>() } else { named }
  if not people.is_empty() { tell(prompts.welcome(people)) }

  var game = Game(seed, people), exit_code: u8 = 0
  game.play() catch e {
    match e {
      player.Stopped(:quit) => tell("You leave the table, and the family argues on.")
      player.Stopped(:input_ended) => {
        exit_code = io.report(1, "dolls: the input ended before the game did")
      }
      io.Error(reason) => exit_code = io.report(1, "dolls: {reason}")
    }
  }

  if options.seed is none { tell("To deal these cards again, use --seed {seed}") }
  exit_code
}
