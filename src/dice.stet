// Divides a game's seed into streams of random numbers: one for the deck, and the computers' dice.
import random { Rng }
import ./family { Relative, Seat, seat_count }

pub const deck_stream = 0

pub type Choice = doll | challenge

// Each choice has a stream of random numbers to itself. If dice were passed on, one relative's
// secrets could change how often they'd been rolled, and so sway the next relative or the deal.
fn dice_stream(testator: Relative, seat: Seat, choice: Choice) -> Int {
  claim result != deck_stream

  turn = Int(testator) * seat_count + seat
  1 + turn * Choice.all.size + Int(choice)
}

pub proof fn no_dice_are_shared(a: (Relative, Seat, Choice), b: (Relative, Seat, Choice)) {
  claim if a != b { dice_stream(a.0, a.1, a.2) != dice_stream(b.0, b.1, b.2) }
}

pub fn dice_for(seed: u64, testator: Relative, seat: Seat, choice: Choice) -> Rng {
  claim identical(result, random.stream(seed, dice_stream(testator, seat, choice)))

  random.stream(seed, dice_stream(testator, seat, choice))
}
