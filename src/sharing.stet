// The terminal that the whole table shares: what everyone is told, and how a turn is kept private.
import ./family { Relative, seated }
import ./narration
import ./notes { Note }
import ./player
import ./standings { Standings }
import ./view { View }

pub fn announce(text: Str) { Console.print(text) }

// Moves the cursor to the top, and clears the screen and then its scrollback.
fn wipe() { Console.print("\u{1b}[H\u{1b}[2J\u{1b}[3J") }

// Puts back what the whole table could see before a wipe.
fn reprint(totals: Standings, testator: Relative, claims: [Note]) {
  claim after narration.sealing returned text { announce(text) called }

  announce(totals.summary())
  announce(narration.round_begins(testator))
  for seat, claimed in claims {
    announce(narration.sealing(seated(testator, seat), seat, claimed))
  }
}

pub fn is_shared(people: Set<Relative>) -> Bool {
  claim result
    == any one: Relative, other: Relative { one != other and people.has(one) and people.has(other) }

  people.size > 1
}

// Calls this relative's person to a shared terminal. They may drop out instead.
pub fn hand_over(edit people: Set<Relative>, relative: Relative) {
  claim are_those_who_stayed(people, old people)

  if is_shared(people) and people.has(relative) and player.hand_over(relative) is :leaving {
    people.swap_remove(relative)
    announce(narration.leaving(relative))
  }
}

// Runs a person's turn. On a shared terminal, it's wiped however it ends.
pub fn take_turn<T: Owned, E>(
  people: Set<Relative>,
  totals: Standings,
  view: View,
  choose: fn() -> T fails E,
) -> T {
  if not is_shared(people) { return choose() }

  answer = choose() catch e {
    wipe()
    fail e
  }

  wipe()
  reprint(totals, view.testator, view.claims)
  answer
}

// The rest of this file has terms for claims, and never runs. `at_first` is who was playing when
// the function that makes the claim was called.

// A person was playing this relative at first, and hasn't left since.
pub spec fn has_person(relative: Relative, at_first: Set<Relative>) -> Bool {
  at_first.has(relative) and not player.hand_over(relative) returned :leaving
}

pub spec fn are_those_who_stayed(people: Set<Relative>, at_first: Set<Relative>) -> Bool {
  every relative: Relative { people.has(relative) == has_person(relative, at_first) }
}

pub spec fn is_still_shared(at_first: Set<Relative>) -> Bool {
  any one: Relative, other: Relative {
    one != other and has_person(one, at_first) and has_person(other, at_first)
  }
}

// The next three terms are about privacy, so they ask nothing once fewer than two people remain.

// This relative's name was typed at the latest handover, which came after the last turn.
pub spec fn is_handed_to(relative: Relative, at_first: Set<Relative>) -> Bool {
  not is_still_shared(at_first)
    or (last player.hand_over(wanted) returned :ready
      and wanted == relative
      and after wipe returned _ { player.hand_over called })
}

// Every turn of this kind that has ended, with an answer or without, has been wiped since. The two
// kinds need a term each, because the prover refuses an `after` about a call that's never made, and
// some of the game's functions ask only for dolls, or only for challenges.
pub spec fn are_dolls_wiped(at_first: Set<Relative>) -> Bool {
  not is_still_shared(at_first)
    or (after player.choose_doll returned _ { wipe called }
      and after player.choose_doll failed _ { wipe called })
}

pub spec fn are_challenges_wiped(at_first: Set<Relative>) -> Bool {
  not is_still_shared(at_first)
    or (after player.choose_challenge returned _ { wipe called }
      and after player.choose_challenge failed _ { wipe called })
}

pub spec fn is_safe_to_look(at_first: Set<Relative>) -> Bool {
  are_dolls_wiped(at_first) and are_challenges_wiped(at_first)
}

pub spec fn may_take_turn(relative: Relative, at_first: Set<Relative>) -> Bool {
  has_person(relative, at_first) and is_safe_to_look(at_first) and is_handed_to(relative, at_first)
}
