// Runs a game: asks each relative in turn, and prints what the family hears.
import random { Rng }
import ./computer
import ./family { Relative, seats }
import ./narration
import ./player
import ./round { Round }
import ./scoring { Challenges }
import ./standings { Standings }

pub type Game {
  human: Relative?,  // Computers play the others.
  deck: Rng,
  // The computers' own, so that their choices say nothing of the deal and can't alter it.
  dice: Rng,
  standings: Standings = Standings(),
}

pub fn Game.new(seed: u64, human: Relative?) -> Game {
  Game { human, deck: random.stream(seed, 0), dice: random.stream(seed, 1) }
}

fn Game.seal_dolls(edit self, edit round: Round) {
  while round.next_seat() is some(seat) {
    view = round.view(seat)
    doll = if view.me() == @human {
      player.choose_doll(view)
    } else {
      computer.choose_doll(view, edit @dice)
    }

    round.seal(doll)  // allow(slow-guard): every move is checked, against 24 cards at most
    Console.print(narration.sealing(view.me(), seat, doll.claimed))
  }
}

// Nobody hears a challenge until everyone has decided.
fn Game.gather_challenges(edit self, round: Round) -> Challenges {
  var challenges: Challenges = [none; family.seat_count]
  for seat in seats {
    view = round.view(seat)
    challenges[seat] = if view.me() == @human {
      player.choose_challenge(view)
    } else {
      computer.choose_challenge(view, edit @dice)
    }
  }

  challenges
}

fn Game.play_round(edit self, testator: Relative) {
  var round = Round.deal(testator, edit @deck)
  @seal_dolls(edit round)
  challenges = @gather_challenges(round)
  Console.print(narration.challenging(testator, challenges))

  opening = round.open()
  @standings.add_round(opening, challenges)
  Console.print(narration.reading_out(opening, challenges))
  Console.print(@standings.scoreboard(opening, challenges))
}

pub fn Game.play(edit self) {
  for index, testator in Relative.all {
    if index > 0 and @human is not none { player.wait_to_rotate() }
    Console.print(narration.round_begins(index + 1, testator))
    @play_round(testator)
  }

  Console.print(@standings.finale())
}
