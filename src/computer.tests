import ./round { Round }
import ./view { Hand }

const by_age = Note.will([:agata, :boris, :clara, :dima])
const boris_first = Note.will([:boris, :agata, :clara, :dima])
const tries = 20

// Dima writes last. The two amendments are said to cancel out, so the will decides whom to rob.
fn dima_hears(will: Note) -> View {
  View {
    testator: :agata,
    seat: 3,
    hand: Hand { cards: [:swap(:agata, :dima), :swap(:boris, :dima)], keepsake: :shawl },
    seen: :reversal,
    own_note: none,
    claims: [will, :halve(:clara, :boris), :reversal],
  }
}

fn choices(known: View) -> List<Doll> {
  var dice = random.new(1)
  List.filled_by(tries, _ => choose_doll(known, edit dice))
}

fn challenges(known: View) -> List<Seat?> {
  var dice = random.new(1)
  List.filled_by(tries, _ => choose_challenge(known, edit dice))
}

test "a computer swaps with whoever is said to have been left the most" {
  (will, richest) = each((by_age, Relative.agata), (boris_first, Relative.boris))
  expect choices(dima_hears(will)).count(doll => doll.note == :swap(richest, :dima)) >= 18
}

test "a computer goes by the note that it saw, and not by the claim about it" {
  hand = Hand { cards: [:swap(:agata, :dima), :swap(:clara, :dima)], keepsake: :spoon }
  deceived = View { ..dima_hears(by_age), hand, seen: :swap(:agata, :clara) }
  expect choices(deceived).all(doll => doll.note == :swap(:clara, :dima))
}

test "a computer sometimes lies, and sometimes doesn't" {
  expect 0 < choices(dima_hears(by_age)).count(doll => doll.is_honest()) < tries
}

test "a computer challenges a testator who claims to have left herself the least" {
  modest = dima_hears(:will([:dima, :clara, :boris, :agata]))
  sealed = View {
    ..modest,
    own_note: :swap(:agata, :dima),
    claims: modest.claims + [Note.reversal],
  }

  expect challenges(sealed).count(target => target == 0) > tries / 2
}

test "a computer's moves are always allowed" (seed: Int, testator: Relative) {
  set_time_limit(120s)
  var dice = random.new(seed)
  var played = Round.deal(testator, edit dice)
  while played.next_seat() is some(seat) {
    doll = choose_doll(played.view(seat), edit dice)
    expect played.may_seal(doll)
    played.seal(doll)
  }
}
