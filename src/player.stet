// Asks the person at the terminal for their moves.
import io
import system
import ./family { Relative, Seat }
import ./prompts
import ./replies { Handover }
import ./round { Doll }
import ./view { View }

pub type Left = quit | input_ended

// The latest reply was `quit`, or there are no more replies to be had.
pub spec fn is_told_to_stop() -> Bool {
  last replies.words returned ["quit"]
    or last io.read_stdin_line returned none
    or io.read_stdin_line failed _
}

// Repeats a question until `understand` accepts the reply. `refusal` says why it wouldn't.
// Returns none if the player types `back`.
fn ask_or_back<T: Owned>(question: Str, refusal: Str?, understand: fn([Text]) -> T?) -> T? {
  claim if fails { is_told_to_stop() }

  loop {
    Console.print(question)
    line = io.read_stdin_line(system.no_limit) else fail Left.input_ended
    reply = replies.words(line.utf8_lossy())
    match reply {
      ["quit"] => fail Left.quit
      ["back"] => return none
      ["help"] | ["?"] => Console.print("{prompts.rules()}\n")
      else => {
        if understand(reply) is some(answer) { return answer }
        if refusal is some(reason) { Console.print(reason) }
      }
    }
  }
}

// Asks a question at which there's no answer to take back, or it's too late to.
fn ask<T: Owned>(question: Str, refusal: Str?, understand: fn([Text]) -> T?) -> T {
  loop {
    if ask_or_back(question, refusal, understand) is some(answer) { return answer }
    Console.print("You can't go back from here.")
  }
}

// The line that settled a question was something other than `back`.
spec fn is_really_answered() -> Bool { last replies.words returned reply and reply is not ["back"] }

// Waits until this relative's person has the terminal to themselves, or drops out.
pub fn hand_over(relative: Relative) -> Handover {
  claim if succeeds {
    last replies.handover(_, wanted) returned answer and wanted == relative and answer == result
  }

  claim if succeeds { is_really_answered() }
  claim if fails { is_told_to_stop() }

  Console.print("")
  question = prompts.handover_question(relative)
  loop {
    // Like any other reply that isn't understood here, `back` just gets the line again.
    answer = ask_or_back(question, none, reply => replies.handover(reply, relative)) else continue
    return answer
  }
}

spec fn is_card_picked_since_back() -> Bool {
  after replies.words returned ["back"] { replies.card returned some(_) }
}

// The card is the only answer that can be taken back. The claim seals the doll, which then never
// changes, and by the question after a challenge the dolls are open.
pub fn choose_doll(view: View) -> Doll {
  // What's sealed and what's claimed are the player's answers to those two questions.
  claim if succeeds {
    last replies.card(_, shown) returned card and shown == view and card == result.note
  }

  claim if succeeds {
    last replies.claimed(_, shown, sealed) returned said
      and shown == view
      and sealed == result.note
      and said == result.claimed
  }

  // After `back`, no claim is read until a card has been picked again, and no claim outlasts its
  // card.
  claim before replies.claimed(_, _, _) { is_card_picked_since_back() }
  claim if succeeds {
    after replies.card returned _ { replies.claimed called }
  }

  claim if succeeds { is_really_answered() }
  claim if fails { is_told_to_stop() }

  claim before prompts.turn(shown) { shown == view and not prompts.turn called }

  Console.print(prompts.turn(view))
  loop {
    note = ask(
      prompts.card_question(view),
      "That isn't one of your cards.",
      reply => replies.card(reply, view),
    )
    answer = ask_or_back(
      prompts.claim_question(view),
      "That isn't a note that you could have written.",
      reply => replies.claimed(reply, view, note),
    )
    if answer is some(claimed) { return Doll { note, claimed } }
    Console.print("You think again.")
  }
}

pub fn choose_challenge(view: View, with_reminder: Bool) -> Seat? {
  claim if succeeds {
    last replies.challenge(_, shown) returned some(answer) and shown == view and match result {
      some(seat) => answer == :against(seat)
      none => answer == :nobody
    }
  }

  claim if succeeds { is_really_answered() }
  claim if fails { is_told_to_stop() }
  claim before prompts.reminder(shown) { shown == view }

  Console.print("")
  if with_reminder { Console.print(prompts.reminder(view)) }
  answer = ask(
    prompts.challenge_question(view),
    "Name one relative whose note you haven't seen.",
    reply => replies.challenge(reply, view),
  )
  match answer {
    :against(seat) => seat
    :nobody => none
  }
}

// Gives the player time to read the opening before it scrolls away.
pub fn wait_to_rotate() {
  // Only a blank line changes seats.
  claim if succeeds {
    last replies.words(line) returned _ and line.trim().is_empty()
  }

  claim if fails { is_told_to_stop() }

  Console.print("")
  _ = ask(prompts.rotation_question, none, replies.enter)
}
