// The Will in the Dolls, a bluffing game for a terminal.
import cli
import io
import ./family { Relative }
import ./game { Game }
import ./player
import ./prompts

// A seed that's picked for the player is short enough to type again.
const fresh_seeds = 1_000_000_000

// The Will in the Dolls: four generations nest secret notes around an inheritance.
data Options {
  relative: Relative = :dima,  // the relative whom you play
  watch: Bool,                 // let computers play all four
  seed: u64?,                  // deal the cards of an earlier game again
}

Options is cli.Cli { relative as "--as" }

fn main() -> u8 {
  options = cli.read<Options>("dolls") catch e { return cli.report(e) }
  seed = options.seed else u64(Random.below(fresh_seeds))
  Console.print("THE WILL IN THE DOLLS (seed {seed})")

  human: Relative? = if options.watch { none } else { options.relative }
  if human is some(relative) { Console.print(prompts.welcome(relative)) }

  var game = Game(seed, human)
  game.play() catch e {
    match e {
      player.Left(:quit) => Console.print("You leave the table, and the family argues on.")
      player.Left(:input_ended) => return io.report(1, "dolls: the input ended before the game did")
      io.Error(reason) => return io.report(1, "dolls: {reason}")
    }
  }

  0
}
