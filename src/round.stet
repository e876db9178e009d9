// Keeps a round's secrets: everyone's cards, and the notes in the dolls.
import random
import ./estate { Heirloom }
import ./family { Relative, Seat, seat_count, seated }
import ./notes { Note }
import ./view { Hand, View }

pub data Doll { note: Note, claimed: Note }

pub fn Doll.is_honest(self) -> Bool { @claimed == @note }

pub type Round {
  pub readonly testator: Relative,
  hands: [Hand; seat_count],
  dolls: List<Doll> = [],
}
  claim @dolls.size <= seat_count
  // Every card suits its seat and its holder, so no later note is a second will.
  claim every seat: Seat {
    every card in @hands[seat].cards { notes.is_fitting(card, seat, seated(@testator, seat)) }
  }
  // Nobody seals a note that they weren't dealt.
  claim every seat, doll in @dolls { @hands[seat].cards.has(doll.note) }
  // A sealed note never changes, and nor does the claim about it.
  claim every method {
    (old @dolls).size <= @dolls.size and @dolls[..(old @dolls).size] == old @dolls
  }
  claim every method { @hands == old @hands and @testator == old @testator }

// Claims about a game can look at a round's secrets, though its code can't.
pub spec fn Round.sealed(self) -> [Doll] { @dolls }
pub spec fn Round.hand(self, seat: Seat) -> Hand { @hands[seat] }

fn deal_hand(testator: Relative, seat: Seat, edit rng: random.Rng) -> Hand {
  claim every card in result.cards { notes.is_fitting(card, seat, seated(testator, seat)) }

  Hand {
    cards: rng.sample(notes.pack(seat, seated(testator, seat)), view.hand_size),
    keepsake: Heirloom.all[rng.below(Heirloom.all.size)],
  }
}

pub fn Round.deal(testator: Relative, edit rng: random.Rng) -> Round {
  hands = [
    deal_hand(testator, 0, edit rng),
    deal_hand(testator, 1, edit rng),
    deal_hand(testator, 2, edit rng),
    deal_hand(testator, 3, edit rng),
  ]
  Round { testator, hands }
}

// Returns whose turn it is, or none once the largest doll is sealed.
pub fn Round.next_seat(self) -> Seat? { Seat.of(@dolls.size) }

pub fn Round.may_seal(self, doll: Doll) -> Bool {
  seat = @next_seat() else return false
  @hands[seat].cards.has(doll.note) and notes.pack(seat, seated(@testator, seat)).has(doll.claimed)
}

pub fn Round.seal(edit self, doll: Doll) {
  // The game proves this of every move, so it needs no test as it runs.
  proved require @may_seal(doll)
  claim @dolls == old @dolls + [doll]

  @dolls.push(doll)
}

pub fn Round.view(self, seat: Seat) -> View {
  View {
    testator: @testator,
    seat,
    hand: @hands[seat],
    seen: @dolls.get(seat - 1)?.note,
    own_note: @dolls.get(seat)?.note,
    claims: @dolls.map(doll => doll.claimed),
  }
}

// Two rounds look the same from a seat, however the other hands and the hidden notes differ.
pub proof fn nobody_peeks(a: Round, b: Round, seat: Seat) {
  require a.testator == b.testator and a.hands[seat] == b.hands[seat]
  require a.dolls.size == b.dolls.size
  require every at in 0..a.dolls.size {
    a.dolls[at].claimed == b.dolls[at].claimed
      and if at == seat - 1 or at == seat { a.dolls[at].note == b.dolls[at].note }
  }

  claim a.view(seat) == b.view(seat)
}

// A finished round with its secrets laid out, in the order of the seats.
pub data Opening { testator: Relative, dolls: List<Doll>, keepsakes: [Heirloom; seat_count] }
  where dolls.size == seat_count

pub fn Round.open(self) -> Opening {
  require @next_seat() is none
  claim result.dolls == @dolls

  Opening {
    testator: @testator,
    dolls: @dolls,
    keepsakes: [@hands[0].keepsake, @hands[1].keepsake, @hands[2].keepsake, @hands[3].keepsake],
  }
}

pub fn Opening.writer(self, seat: Seat) -> Relative { seated(@testator, seat) }

// Returns how the heirlooms are divided once this seat's note has taken effect.
pub fn Opening.division_after(self, seat: Seat) -> estate.Division {
  claim notes.meaning(@dolls.map(doll => doll.note)[..seat + 1]) == result

  notes.read_all(@dolls.map(doll => doll.note))[seat]
}
