// Runs the rounds of a game: asks each relative in turn, and announces what they do.
part game_terms

import random { Rng }
import ./computer
import ./dice { Choice, deck_stream, dice_for }
import ./family { Relative, Seat, seat_count, seated, seats }
import ./narration
import ./notes { Note }
import ./player
import ./prompts
import ./round { Doll, Opening, Round }
import ./scoring { Challenges }
import ./sharing {
  announce, are_challenges_wiped, are_dolls_wiped, are_those_who_stayed, has_person, is_handed_to,
  is_safe_to_look, is_still_shared, may_take_turn,
}
import ./standings { Standings }
import ./view { View }

pub type Game {
  people: Set<Relative>,  // Computers play the others.
  // Whether a challenge's turn repeats the notes that its person saw and sealed, which a wipe would
  // have hidden. It stays on for the last person after the others have left.
  gives_reminders: Bool,
  seed: u64,
  deck: Rng,
  standings: Standings = Standings(),
}
  // Nobody joins a game that has begun, or comes back after leaving.
  claim every method { (old @people).has_all(@people) and @seed == old @seed }

pub fn Game.new(seed: u64, people: Set<Relative>) -> Game {
  claim result.people == people and result.seed == seed
  claim identical(result.deck, random.stream(seed, deck_stream))
  claim every relative: Relative { result.standings.total(relative) == 0 }

  Game {
    people,
    gives_reminders: sharing.is_shared(people),
    seed,
    deck: random.stream(seed, deck_stream),
  }
}

// Gets a choice from the relative's person, or from a computer if they have none.
fn Game.ask<T: Owned, E>(
  edit self,
  view: View,
  choice: Choice,
  ask_person: fn() -> T fails E,
  ask_computer: fn(edit Rng) -> T,
) -> T {
  // The person may leave, and that changes nothing else.
  claim identical(self, Game { ..old self, people: @people })

  sharing.hand_over(edit @people, view.me())
  if @people.has(view.me()) {
    return sharing.take_turn(@people, @standings, view, ask_person)
  }

  var dice = dice_for(@seed, view.testator, view.seat, choice)
  ask_computer(edit dice)
}

// This and `ask_for_challenge` have matching claims. They can't be made once, on `ask`, because a
// claim has to name the functions whose calls it's about.
fn Game.ask_for_doll(edit self, view: View) -> Doll {
  claim before player.choose_doll(shown) { shown == view and has_person(view.me(), old @people) }
  claim before computer.choose_doll(shown, dice) {
    shown == view and identical(dice, dice_for(old @seed, view.testator, view.seat, :doll))
  }

  claim if succeeds {
    if has_person(view.me(), old @people) {
      last player.choose_doll returned doll and doll == result
    } else {
      last computer.choose_doll returned doll and doll == result
    }
  }

  claim if fails { player.is_told_to_stop() }
  claim are_those_who_stayed(@people, old @people)
  claim are_dolls_wiped(old @people)
  claim before player.choose_doll(_) {
    are_dolls_wiped(old @people) and is_handed_to(view.me(), old @people)
  }

  @ask(
    view,
    :doll,
    () => player.choose_doll(view),
    (edit dice) => computer.choose_doll(view, edit dice),
  )
}

fn Game.ask_for_challenge(edit self, view: View) -> Seat? {
  claim before player.choose_challenge(shown, _) {
    shown == view and has_person(view.me(), old @people)
  }

  claim before computer.choose_challenge(shown, dice) {
    shown == view and identical(dice, dice_for(old @seed, view.testator, view.seat, :challenge))
  }

  claim if succeeds {
    if has_person(view.me(), old @people) {
      last player.choose_challenge returned target and target == result
    } else {
      last computer.choose_challenge returned target and target == result
    }
  }

  claim if fails { player.is_told_to_stop() }
  claim are_those_who_stayed(@people, old @people)
  claim are_challenges_wiped(old @people)
  claim before player.choose_challenge(_, _) {
    are_challenges_wiped(old @people) and is_handed_to(view.me(), old @people)
  }

  with_reminder = @gives_reminders
  @ask(
    view,
    :challenge,
    () => player.choose_challenge(view, with_reminder),
    (edit dice) => computer.choose_challenge(view, edit dice),
  )
}

fn Game.seal_dolls(edit self, edit round: Round) {
  proved require round.sealed().is_empty()
  claim if succeeds { are_as_chosen(round.sealed()) }
  claim if succeeds { are_claims_announced() }
  claim if fails { player.is_told_to_stop() }
  claim are_those_who_stayed(@people, old @people)
  claim are_dolls_wiped(old @people)

  while round.next_seat() is some(seat) {
    invariant are_as_chosen(round.sealed())
    invariant are_those_who_stayed(@people, old @people)
    invariant are_dolls_wiped(old @people)

    view = round.view(seat)
    doll = @ask_for_doll(view)
    round.seal(doll)
    announce(narration.sealing(view.me(), seat, doll.claimed))
  }
}

// Nobody hears a challenge until everyone has decided.
fn Game.gather_challenges(edit self, round: Round) -> Challenges {
  claim if succeeds { are_as_made(result) }
  claim if succeeds { scoring.are_allowed(result) }
  claim if fails { player.is_told_to_stop() }
  claim are_those_who_stayed(@people, old @people)
  claim are_challenges_wiped(old @people)

  var challenges: Challenges = [none; seat_count]
  for seat in seats {
    invariant are_those_who_stayed(@people, old @people)
    invariant are_challenges_wiped(old @people)

    challenges[seat] = @ask_for_challenge(round.view(seat))
  }

  challenges
}

fn Game.play_round(edit self, testator: Relative) {
  // A round is dealt once, and each seat is asked in turn, so nobody gets to choose again.
  claim before Round.deal(first, _) { first == testator and not Round.deal called }
  claim before Game.ask_for_doll(_, view) { view.seat == Game.ask_for_doll.calls.size }
  claim before Game.ask_for_challenge(_, view) {
    Game.ask_for_doll.calls.size == seat_count and view.seat == Game.ask_for_challenge.calls.size
  }

  // The cards come from the deck and from nobody's dice, and the next round goes on from there.
  claim before Round.deal(_, deck) { identical(deck, old @deck) }
  claim every Round.deal(_, deck) returned _ { identical(deck, @deck) }

  // Nobody peeks, and the dolls stay shut until everyone has made both of their choices.
  claim before Game.ask_for_doll(_, shown) { is_fair(shown) }
  claim before Game.ask_for_challenge(_, shown) { is_fair(shown) }
  claim before Round.open(_) { Game.ask_for_challenge.calls.size == seat_count }

  // The family hears the claim that the writer made, and not the note.
  claim before narration.sealing(writer, seat, claimed) {
    writer == seated(testator, seat) and chosen_claim(seat) == claimed
  }

  // Each claim is announced before anyone else is asked, so a reprint has nothing new.
  claim before Game.ask_for_doll(_, _) { are_claims_announced() }
  claim before Game.ask_for_challenge(_, _) { are_claims_announced() }
  claim before sharing.reprint(totals, first, claims) {
    totals == old @standings and first == testator and are_as_claimed(claims)
  }

  claim before Standings.summary(totals) { totals == old @standings }
  claim before narration.round_begins(first) { first == testator }

  // What's announced, read out and scored is what each relative chose.
  claim before narration.challenging(first, challenges) {
    first == testator and are_as_made(challenges)
  }

  claim before narration.reading_out(opening, challenges) { is_as_played(opening, challenges) }
  claim before Standings.add_round(_, opening, challenges) { is_as_played(opening, challenges) }
  claim before Standings.scoreboard(_, opening, challenges) { is_as_played(opening, challenges) }

  // Each total changes by just what this round was worth to that relative.
  claim if succeeds {
    last narration.reading_out(opening, challenges) returned _ and every seat: Seat {
      relative = seated(testator, seat)
      scoring.points_due(opening, challenges, seat)
        == @standings.total(relative) - (old @standings).total(relative)
    }
  }

  // No reply but `quit` cuts a round short.
  claim if fails { player.is_told_to_stop() }

  // Nothing else is printed, apart from the player's own questions.
  claim before announce(text) { is_about_a_round(text) }
  claim never uses Stdout except [
    announce,
    sharing.wipe,
    player.hand_over,
    player.choose_doll,
    player.choose_challenge,
  ]

  var round = Round.deal(testator, edit @deck)
  @seal_dolls(edit round)
  challenges = @gather_challenges(round)
  announce(narration.challenging(testator, challenges))

  opening = round.open()
  @standings.add_round(opening, challenges)
  announce(narration.reading_out(opening, challenges))
  announce(@standings.scoreboard(opening, challenges))
}

pub fn Game.play(edit self) {
  // There's no other way to get at the cards, or to ask the player for a choice.
  claim never uses Round.deal except [Game.play_round]
  claim never uses player.choose_doll except [Game.ask_for_doll]
  claim never uses player.choose_challenge except [Game.ask_for_challenge]

  // Before the opening, a secret is only put into words during a person's turn.
  claim never uses prompts.turn except [player.choose_doll]
  claim never uses prompts.reminder except [player.choose_challenge]

  // While two people play, a turn follows its person's name, and is wiped before anything else is
  // announced, anyone else is asked or the game ends.
  claim before player.choose_doll(view) { may_take_turn(view.me(), old @people) }
  claim before player.choose_challenge(view, _) { may_take_turn(view.me(), old @people) }
  claim before announce(_) { is_safe_to_look(old @people) }
  claim before player.hand_over(_) { is_safe_to_look(old @people) }
  claim before player.wait_to_rotate() { is_safe_to_look(old @people) }
  claim is_safe_to_look(old @people)

  // A computer chooses only for a relative who has no person.
  claim before computer.choose_doll(view, _) { not has_person(view.me(), old @people) }
  claim before computer.choose_challenge(view, _) { not has_person(view.me(), old @people) }

  // Nobody is called after leaving, and the last person gets no handovers, wipes or reprints.
  claim before player.hand_over(relative) {
    has_person(relative, old @people) and is_still_shared(old @people)
  }

  claim before sharing.wipe() { is_still_shared(old @people) }
  claim before sharing.reprint(_, _, _) { is_still_shared(old @people) }

  // Each relative writes one will, so everyone has every seat once.
  claim before Game.play_round(_, testator) { Int(testator) == Game.play_round.calls.size }
  claim if succeeds { Game.play_round.calls.size == Relative.all.size }

  // No reply but `quit` ends a game early.
  claim if fails { player.is_told_to_stop() }

  // Only a round changes the totals, and the winners are named after the last.
  claim before Game.play_round(current, _) { are_latest(current.standings, old @standings) }
  claim before Standings.finale(totals) {
    Game.play_round.calls.size == Relative.all.size and are_latest(totals, old @standings)
  }

  // Nor does anything else touch the deck, so no round gets an earlier one's shuffle.
  claim before Game.play_round(current, _) { is_latest_deck(current.deck, old @deck) }

  // Between rounds, nothing is printed but their headings, the winners and the player's question.
  claim before announce(text) { is_about_a_round(text) or Standings.finale returned text }

  claim never uses Stdout except [announce, Game.play_round, player.wait_to_rotate]

  for index, testator in Relative.all {
    invariant are_those_who_stayed(@people, old @people)
    invariant is_safe_to_look(old @people)
    invariant are_latest(@standings, old @standings) and is_latest_deck(@deck, old @deck)

    if index > 0 and not @people.is_empty() { player.wait_to_rotate() }
    announce(narration.round_begins(testator))
    @play_round(testator)
  }

  announce(@standings.finale())
}
