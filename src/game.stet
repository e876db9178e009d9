// Runs a game: asks each relative in turn, and prints what the family hears.
import random { Rng }
import ./computer
import ./family { Relative, Seat, seat_count, seats }
import ./narration
import ./player
import ./round { Round }
import ./scoring { Challenges }
import ./standings { Standings }

const deck_stream = 0

type Choice = doll | challenge

// Each choice has a stream of random numbers to itself. If dice were passed on, one relative's
// secrets could change how often they'd been rolled, and so sway the next relative or the deal.
fn dice_stream(testator: Relative, seat: Seat, choice: Choice) -> Int {
  claim result != deck_stream

  turn = Int(testator) * seat_count + seat
  1 + turn * Choice.all.size + Int(choice)
}

pub proof fn no_dice_are_shared(a: (Relative, Seat, Choice), b: (Relative, Seat, Choice)) {
  claim if a != b { dice_stream(a.0, a.1, a.2) != dice_stream(b.0, b.1, b.2) }
}

fn dice_for(seed: u64, testator: Relative, seat: Seat, choice: Choice) -> Rng {
  random.stream(seed, dice_stream(testator, seat, choice))
}

pub type Game {
  human: Relative?,  // Computers play the others.
  seed: u64,
  deck: Rng,
  standings: Standings = Standings(),
}

pub fn Game.new(seed: u64, human: Relative?) -> Game {
  Game { human, seed, deck: random.stream(seed, deck_stream) }
}

fn Game.seal_dolls(self, edit round: Round) {
  while round.next_seat() is some(seat) {
    view = round.view(seat)
    doll = if view.me() == @human {
      player.choose_doll(view)
    } else {
      var dice = dice_for(@seed, view.testator, seat, :doll)
      computer.choose_doll(view, edit dice)
    }

    round.seal(doll)  // allow(slow-guard): every move is checked, against 24 cards at most
    Console.print(narration.sealing(view.me(), seat, doll.claimed))
  }
}

// Nobody hears a challenge until everyone has decided.
fn Game.gather_challenges(self, round: Round) -> Challenges {
  var challenges: Challenges = [none; seat_count]
  for seat in seats {
    view = round.view(seat)
    challenges[seat] = if view.me() == @human {
      player.choose_challenge(view)
    } else {
      var dice = dice_for(@seed, view.testator, seat, :challenge)
      computer.choose_challenge(view, edit dice)
    }
  }

  challenges
}

fn Game.play_round(edit self, testator: Relative) {
  var round = Round.deal(testator, edit @deck)
  @seal_dolls(edit round)
  challenges = @gather_challenges(round)
  Console.print(narration.challenging(testator, challenges))

  opening = round.open()
  @standings.add_round(opening, challenges)
  Console.print(narration.reading_out(opening, challenges))
  Console.print(@standings.scoreboard(opening, challenges))
}

pub fn Game.play(edit self) {
  for index, testator in Relative.all {
    if index > 0 and @human is not none { player.wait_to_rotate() }
    Console.print(narration.round_begins(index + 1, testator))
    @play_round(testator)
  }

  Console.print(@standings.finale())
}
