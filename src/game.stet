// Runs a game: asks each relative in turn, and prints what the family hears.
import arrays
import random { Rng }
import ./computer
import ./family { Relative, seats }
import ./narration
import ./round { Round }
import ./scoring { Challenges }
import ./standings { Standings }

pub type Game {
  deck: Rng,
  // The computers' own, so that their choices say nothing of the deal and can't alter it.
  dice: Rng,
  standings: Standings = Standings(),
}

pub fn Game.new(seed: u64) -> Game {
  Game { deck: random.stream(seed, 0), dice: random.stream(seed, 1) }
}

fn Game.seal_dolls(edit self, edit round: Round) {
  while round.next_seat() is some(seat) {
    view = round.view(seat)
    doll = computer.choose_doll(view, edit @dice)
    round.seal(doll)
    Console.print(narration.sealing(view.me(), seat, doll.claimed))
  }
}

// Nobody hears a challenge until everyone has decided.
fn Game.gather_challenges(edit self, round: Round) -> Challenges {
  arrays.map(seats, seat => computer.choose_challenge(round.view(seat), edit @dice))
}

fn Game.play_round(edit self, testator: Relative) {
  var round = Round.deal(testator, edit @deck)
  @seal_dolls(edit round)
  challenges = @gather_challenges(round)
  Console.print(narration.challenging(testator, challenges))

  opening = round.open()
  @standings.add_round(opening, challenges)
  Console.print(narration.reading_out(opening, challenges))
  Console.print(@standings.scoreboard(opening, challenges))
}

pub fn Game.play(edit self) {
  for index, testator in Relative.all {
    Console.print(narration.round_begins(index + 1, testator))
    @play_round(testator)
  }

  Console.print(@standings.finale())
}
