import ./replies { words }
import ./view { Hand }

// Clara has caught Boris in a lie.
const clara = View {
  testator: :agata,
  seat: 2,
  hand: Hand {
    cards: [:swap(:boris, :clara), :halve(:agata, :clara), :reversal],
    keepsake: :violin,
  },
  seen: :swap(:agata, :boris),
  own_note: none,
  claims: [:will([:agata, :boris, :clara, :dima]), :reversal],
}

test "a turn shows the note that was seen, and what each card would do" {
  expect turn(clara) == """

    Your turn, Clara. You have the third doll.
      Boris lied! The note says to swap Agata and Boris.
      If nobody lied before that, the gifts are:
        Agata  29  piano, violin and spoon
        Boris  45  dacha, ring, clock and teacup
        Clara  19  samovar and shawl
        Dima    7  sleigh
      Your secret keepsake is the violin, and your cards are:
        1. swap Boris and Clara     (you'd get 45)
        2. halve Agata's gift       (you'd get 30 + keepsake)
        3. reverse the note within  (you'd get 19)
    """
}

test "a reminder has the real notes, and the will's writer gets only their own" {
  expect reminder(View { ..clara, own_note: :halve(:agata, :clara) }) == """
    You saw Boris's note: swap Agata and Boris.
    You sealed: halve Agata's gift.
    """
  expect reminder(View {
    ..clara,
    seat: 0,
    seen: none,
    own_note: :will([:dima, :clara, :boris, :agata]),
  }) == "You sealed: will the gifts to Dima, Clara, Boris and Agata."
}

test "only the writers of unseen notes are offered for a challenge" {
  expect challenge_question(clara).starts_with("Do you challenge Agata or Dima? ")
}

test "the rules price each gift" {
  expect rules().contains("2nd heir  29  piano 16, violin 11, spoon 2\n")
}

// Checks that a question takes each reply that it quotes, and its own word for what Enter does.
fn check_offers<T: Owned + Equal>(question: Str, understand: fn([Text]) -> T?) {
  for at, part in question.split('"').list() {
    if at % 2 == 1 { expect understand(words(part)) is not none }
  }

  offer = question.cut_text("Enter ").1 else return
  word = offer.cut(',').0.words().last() else panic("no word for Enter")
  expect understand(words(word)) == understand([])
}

test "a question with a choice understands the replies that it offers" {
  view = View { ..clara, testator: each(Relative.all), seat: each(seats) }
  check_offers(handover_question(view.me()), reply => replies.handover(reply, view.me()))
  check_offers(claim_question(view), reply => replies.claimed(reply, view, :reversal))
  check_offers(challenge_question(view), reply => replies.challenge(reply, view))
}
