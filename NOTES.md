# Notes

## Open questions about the spec
- **Which fixed order?** It's taken to be from the smallest doll outward, so that each note works on what the notes inside it left.
- **What does it mean to reverse the will?** Undoing it would leave the heirlooms with no heir, so its list of heirs is read backward. Reversing any other note undoes it, even if that note is a reversal.
- **Who gets the other half of a gift?** The note's writer. An heirloom can't be cut, so every second one moves, counting from the most valuable.
- **Why would anyone tell the truth, or lie?** The spec puts nothing at stake on a claim, and the last two claims can't mislead any writer. So relatives may challenge a claim before the opening, for points.
- **May a computer remember earlier rounds?** The spec's list of what a relative may use is read strictly, so it knows neither the scores nor who has lied before.
- **Must the game stop a player who sets out to cheat?** One who passes `--seed`, or who writes a program to try all billion seeds, can learn the hidden notes from a second copy. That's left to their honor. The alternative is a cryptographic shuffle, with `--seed` only for `--watch`.

## Rules that must always hold
1. Notes take effect in one fixed order, from the smallest doll outward.
2. Every heirloom ends with exactly one heir.
3. A sealed note never changes, and nor does the claim that was made about it.
4. Nobody peeks: a relative chooses using only their own cards, the note they saw and the public claims.
5. Nobody seals a note that they weren't dealt.
6. An honest claim never costs its writer a point.
7. Everyone sits in every seat once in a game.
8. A challenge pays one relative just what it costs the other.
9. Points stay with the relative who earned them as the seats rotate, and the winners have the most.

## Other rules that a player would notice
- A hand is three different cards from the writer's own pack, so two relatives can hold the same card. The first writer's pack has the 24 orders of the heirs. The others have six swaps, three halvings and a reversal.
- Hands and keepsakes are dealt afresh each round. Two relatives can long for the same keepsake, which is worth 10 more to each.
- Any note of the writer's pack can be claimed, even if it isn't in their hand. Nobody can halve their own gift.
- Halving a gift of one heirloom moves nothing.
- Each relative may challenge one claim in a round, and decides without hearing the other challenges.
- A liar pays each challenger 4, a wrong challenger pays the writer 2, and a lie that nobody challenges earns 3. A score can go below 0.
- Relatives who tie for the most points share the win.
- A reply that isn't understood is asked for again, and costs nothing. Only a blank line counts as Enter.
- A seed that the game picked is printed last: after the winners, `quit` or the end of the input. A game that's killed, as by Ctrl-C, doesn't print it.
- `--watch` reads no input, and overrides `--as`.
- The exit code is 0 after a whole game or `quit`, 1 if the input ends early or can't be read, 2 for a wrong option, 101 if the output can't be written, and 141 if its pipe is closed.
