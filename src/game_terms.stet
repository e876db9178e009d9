// Terms for the claims in game.stet, about what has happened so far in a game. Nothing here runs.
part of game

// These are the dolls that the writers have chosen so far, in order.
spec fn are_as_chosen(dolls: [Doll]) -> Bool {
  dolls.size == Game.ask_for_doll.calls.size
    and every seat, doll in dolls { Game.ask_for_doll.calls[seat].result == doll }
}

// These are the challenges that the relatives have made, in order.
spec fn are_as_made(challenges: [Seat?]) -> Bool {
  challenges.size == Game.ask_for_challenge.calls.size and every seat, target in challenges {
    Game.ask_for_challenge.calls[seat].result == some(target)
  }
}

// The note that a seat's writer chose, if they have yet.
spec fn chosen_note(seat: Int) -> Note? { Game.ask_for_doll.calls.get(seat)?.result?.note }

spec fn chosen_claim(seat: Int) -> Note? { Game.ask_for_doll.calls.get(seat)?.result?.claimed }

// These are the claims that the writers have made so far, in order.
spec fn are_as_claimed(claims: [Note]) -> Bool {
  claims.size == Game.ask_for_doll.calls.size
    and every at, claimed in claims { Game.ask_for_doll.calls[at].result?.claimed == claimed }
}

spec fn are_claims_announced() -> Bool {
  after Game.ask_for_doll(_, shown) returned doll {
    narration.sealing(shown.me(), shown.seat, doll.claimed) called
  } and after narration.sealing returned text { announce(text) called }
}

// This has a seat's own cards and note, the previous note and the claims so far, and nothing else.
spec fn is_fair(shown: View) -> Bool {
  View { testator, seat, hand, seen, own_note, claims } = shown
  last Round.deal returned dealt
    and testator == dealt.testator
    and shown.me() == seated(testator, seat)
    and hand == dealt.hand(seat)
    and seen == chosen_note(seat - 1)
    and own_note == chosen_note(seat)
    and are_as_claimed(claims)
}

// This is the round that was dealt, with just what each relative chose in it.
spec fn is_as_played(opening: Opening, challenges: Challenges) -> Bool {
  are_as_chosen(opening.dolls)
    and are_as_made(challenges)
    and last Round.deal returned dealt
    and opening.testator == dealt.testator
    and every seat: Seat { opening.keepsakes[seat] == dealt.hand(seat).keepsake }
}

spec fn is_about_a_round(text: Str) -> Bool {
  narration.round_begins returned text
    or narration.sealing returned text
    or Standings.summary returned text
    or narration.leaving returned text
    or narration.challenging returned text
    or narration.reading_out returned text
    or Standings.scoreboard returned text
}

// These are the standings that the latest round left, or else those that the game began with.
spec fn are_latest(totals: Standings, at_first: Standings) -> Bool {
  (last Game.play_round(played, _) returned _ and totals == played.standings)
    or (not Game.play_round called and totals == at_first)
}

spec fn is_latest_deck(deck: Rng, at_first: Rng) -> Bool {
  (last Game.play_round(played, _) returned _ and identical(deck, played.deck))
    or (not Game.play_round called and identical(deck, at_first))
}
