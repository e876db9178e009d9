// The Will in the Dolls, a bluffing game for a terminal.
import cli
import ./game { Game }

// A seed that's picked for the player is short enough to type again.
const fresh_seeds = 1_000_000_000

// The Will in the Dolls: four generations nest secret notes around an inheritance.
data Options {
  seed: u64?,  // deal the cards of an earlier game again
}

Options is cli.Cli

fn main() -> u8 {
  options = cli.read<Options>("dolls") catch e { return cli.report(e) }
  seed = options.seed else u64(Random.below(fresh_seeds))
  Console.print("THE WILL IN THE DOLLS (seed {seed})")

  var game = Game(seed)
  game.play()
  0
}
