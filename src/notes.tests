import ./estate { Heirloom }

const by_age = Note.will([:agata, :boris, :clara, :dima])
const trade = Note.swap(:agata, :dima)
const cut = Note.halve(:agata, :clara)

fn outcome(nest: [Note]) -> Division { read_all(nest)[nest.size - 1] }

test "a note acts on what the notes inside it left" {
  expect outcome([by_age, cut, trade]).gift(:dima) == [:dacha, :clock]
  expect outcome([by_age, trade, cut]).gift(:dima) == [:dacha, :ring, :clock, :teacup]
}

test "a reversed will is read backward" {
  expect outcome([by_age, :reversal]) == Division([:dima, :clara, :boris, :agata])
  expect outcome([by_age, :reversal, :reversal]) == outcome([by_age])
  expect outcome([by_age, :reversal, :reversal, :reversal]) == outcome([by_age, :reversal])
}

test "a reversal undoes only the note just within" {
  expect outcome([by_age, cut, trade, :reversal]) == outcome([by_age, cut])
  expect outcome([by_age, trade, :halve(:dima, :clara), :reversal]) == outcome([by_age, trade])
}

test "reversing a reversal restores the note inside it" {
  note = each(trade, cut)
  expect outcome([by_age, note, :reversal, :reversal]) == outcome([by_age, note])
}

test "a pack has 24 different wills, or 10 different amendments" (seat: Seat, writer: Relative) {
  cards = pack(seat, writer)
  expect cards.size == if seat == 0 { 24 } else { 10 }
  expect cards.all(card => cards.count(other => other == card) == 1)
  expect cards.all(card => (card is :will(_)) == (seat == 0))
}

test "a swap is in the pack whichever heir is named first" (one: Relative, other: Relative) {
  expect pack(1, :boris).has(swap_of(one, other)) == (one != other)
}

test "a trusting writer believes the claims, except about the note in front of them" {
  expect read_on_trust([by_age, cut, cut], trade)?.division == outcome([by_age, cut, trade])
  expect read_on_trust([], none) is none
}
