fn dealt(seed: Int, testator: Relative) -> Round {
  var rng = random.new(seed)
  Round.deal(testator, edit rng)
}

test "a hand is three different cards from the writer's pack" (
  seed: Int,
  testator: Relative,
  seat: Seat,
) {
  cards = dealt(seed, testator).view(seat).hand.cards
  expect cards.size == 3
  expect notes.pack(seat, seated(testator, seat)).count(card => cards.has(card)) == 3
}

// By chance, two hands have the same keepsake in 1 deal of 10, and the same first card in fewer.
test "one hand doesn't give away another, in its round or the next" {
  var rng = random.new(1)
  games = List.filled_by(1000, _ => {
    rounds = [Round.deal(:agata, edit rng), Round.deal(:boris, edit rng)]
    rounds.flat_map(round => family.seats.map(seat => round.view(seat).hand))
  })

  for one in 0..8 {
    for other in 0..one {
      expect 50 < games.count(hands => hands[one].keepsake == hands[other].keepsake) < 150
      expect games.count(hands => hands[one].cards[0] == hands[other].cards[0]) < 150
    }
  }
}

test "each writer sees the previous note itself, and the opening shows them all" (seed: Int) {
  var round = dealt(seed, :clara), sealed = List<Doll>()
  while round.next_seat() is some(seat) {
    known = round.view(seat)
    expect known.seen == sealed.last()?.note
    expect known.own_note is none
    expect known.claims == sealed.map(doll => doll.claimed)

    bluff = Doll { note: known.hand.cards[0], claimed: known.hand.cards[1] }
    expect round.may_seal(bluff)
    round.seal(bluff)
    sealed.push(bluff)
  }

  expect round.open().dolls == sealed
  expect not round.may_seal(sealed[3])
  expect family.seats.map(seat => round.view(2).known_note(seat))
    == [none, sealed[1].note, sealed[2].note, none]
}

test "only a card in the hand can be sealed, but any in the pack can be claimed" (seed: Int) {
  round = dealt(seed, :agata)
  cards = round.view(0).hand.cards
  for will in notes.pack(0, :agata) {
    expect round.may_seal(Doll { note: will, claimed: will }) == cards.has(will)
    expect round.may_seal(Doll { note: cards[0], claimed: will })
  }

  expect not round.may_seal(Doll { note: cards[0], claimed: :reversal })
}
