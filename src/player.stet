// Asks the person at the terminal for their moves. `ask` deals with `help` and `quit`, and each
// question has a match that says what it does with the other kinds of reply.
import io
import system
import ./family { Relative, Seat }
import ./notes { Note }
import ./prompts
import ./replies { Handover }
import ./round { Doll }
import ./view { View }

// Why the game can't go on.
pub type Stopped = quit | input_ended

// The latest reply was `quit`, or there are no more replies to be had.
pub spec fn is_told_to_stop() -> Bool {
  last replies.words returned ["quit"]
    or last io.read_stdin_line returned none
    or io.read_stdin_line failed _
}

// Once a question is settled, this says that `back` wasn't taken for its answer.
spec fn last_reply_is_not_back() -> Bool {
  last replies.words returned reply and reply is not ["back"]
}

type Reply<T> = answer(T) | back | not_understood

// Prints a question and reads a reply, which `understand` may turn into an answer.
fn ask<T: Owned>(question: Str, understand: fn([Text]) -> T?) -> Reply<T> {
  claim if fails { is_told_to_stop() }

  loop {
    Console.print(question)
    line = io.read_stdin_line(system.no_limit) else fail Stopped.input_ended
    words = replies.words(line.utf8_lossy())
    match words {
      ["quit"] => fail Stopped.quit
      ["help"] | ["?"] => Console.print("{prompts.rules()}\n")
      ["back"] => return :back
      else => {
        answer = understand(words) else return :not_understood
        return :answer(answer)
      }
    }
  }
}

// Waits until this relative's person has the terminal to themselves, or drops out.
pub fn hand_over(relative: Relative) -> Handover {
  claim if succeeds {
    last replies.handover(_, wanted) returned answer and wanted == relative and answer == result
  }

  claim if succeeds { last_reply_is_not_back() }
  claim if fails { is_told_to_stop() }

  Console.print("")
  question = prompts.handover_question(relative)
  loop {
    match ask(question, words => replies.handover(words, relative)) {
      :answer(handover) => return handover
      :back | :not_understood => continue
    }
  }
}

fn pick_card(view: View) -> Note {
  claim if succeeds { view.hand.cards.has(result) }
  claim if fails { is_told_to_stop() }

  question = prompts.card_question(view)
  loop {
    match ask(question, words => replies.card(words, view)) {
      :answer(note) => return note
      :back => Console.print(prompts.no_way_back)
      :not_understood => Console.print(prompts.card_refusal)
    }
  }
}

spec fn is_card_picked_since_back() -> Bool {
  after replies.words returned ["back"] { replies.card returned some(_) }
}

// The card is the only answer that can be taken back. The claim seals the doll, which then never
// changes, and by the question after a challenge the dolls are open.
pub fn choose_doll(view: View) -> Doll {
  claim if succeeds { view.hand.cards.has(result.note) }
  claim if succeeds {
    result.is_honest() or view.pack(view.seat).has(result.claimed)
  }

  // What's sealed and what's claimed are the player's answers to those two questions.
  claim if succeeds {
    last replies.card(_, shown) returned card and shown == view and card == result.note
  }

  claim if succeeds {
    last replies.claimed(_, shown, sealed) returned said
      and shown == view
      and sealed == result.note
      and said == result.claimed
  }

  // After `back`, no claim is read until a card has been picked again, and no claim outlasts its
  // card.
  claim before replies.claimed(_, _, _) { is_card_picked_since_back() }
  claim if succeeds {
    after replies.card returned _ { replies.claimed called }
  }

  claim if succeeds { last_reply_is_not_back() }
  claim if fails { is_told_to_stop() }

  claim before prompts.turn(shown) { shown == view and not prompts.turn called }

  Console.print(prompts.turn(view))
  var note = pick_card(view)
  question = prompts.claim_question(view)
  loop {
    match ask(question, words => replies.claimed(words, view, note)) {
      :answer(claimed) => return Doll { note, claimed }
      :back => {
        Console.print(prompts.thinking_again)
        note = pick_card(view)
      }
      :not_understood => Console.print(prompts.claim_refusal)
    }
  }
}

pub fn choose_challenge(view: View, with_reminder: Bool) -> Seat? {
  claim if succeeds {
    last replies.challenge(_, shown) returned some(answer) and shown == view and match result {
      some(seat) => answer == :against(seat)
      none => answer == :nobody
    }
  }

  claim if succeeds { last_reply_is_not_back() }
  claim if fails { is_told_to_stop() }
  claim before prompts.reminder(shown) { shown == view }

  Console.print("")
  if with_reminder { Console.print(prompts.reminder(view)) }
  question = prompts.challenge_question(view)
  loop {
    match ask(question, words => replies.challenge(words, view)) {
      :answer(:against(seat)) => return seat
      :answer(:nobody) => return none
      :back => Console.print(prompts.no_way_back)
      :not_understood => Console.print(prompts.challenge_refusal)
    }
  }
}

// Gives the player time to read the opening before it scrolls away.
pub fn wait_to_rotate() {
  // Only a blank line changes seats.
  claim if succeeds {
    last replies.words(line) returned _ and line.trim().is_empty()
  }

  claim if fails { is_told_to_stop() }

  Console.print("")
  loop {
    match ask(prompts.rotation_question, replies.enter) {
      :answer(_) => return
      :back => Console.print(prompts.no_way_back)
      :not_understood => continue
    }
  }
}
