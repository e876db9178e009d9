# Notes

## Rules that must always hold
1. Notes take effect in one fixed order, from the smallest doll outward.
2. Every heirloom ends with exactly one heir.
3. A sealed note never changes, and nor does the claim that was made about it.
4. Nobody peeks: a relative chooses using only their own cards, the note they saw and the public claims.
5. Nobody seals a note that they weren't dealt.
6. An honest claim never costs its writer a point.
7. Everyone sits in every seat once in a game.
8. A challenge pays one relative just what it costs the other.
9. Points stay with the relative who earned them as the seats rotate, and the winners have the most.
10. While two or more people play, a secret appears before the opening only in the private turn of someone who may know it, after their name is typed. It's wiped before anything else is announced, anyone else is asked, or the game ends.
11. A relative's choices are their own person's answers until that person leaves, and a computer's afterward. Leaving changes nothing already sealed, claimed or scored.
12. A reprint tells only what the whole table has already heard.
13. `back` changes only the answers of the person who types it, and the game then goes on just as if the new answer had been given first.
14. No reply but `quit` ends a game early.
15. At every question, a reply that isn't understood gets that question again, and the game goes on as if it had never been typed.

## Other rules that a player would notice

### Cards and points
- A hand is three different cards from the writer's own pack, so two relatives can hold the same card. The first writer's pack has the 24 orders of the heirs. The others have six swaps, a reversal, and a halving of each gift but the writer's own.
- Hands and keepsakes are dealt afresh each round, and a seed deals the same ones whoever plays. Two relatives can long for the same keepsake, and it's worth as much to each.
- Any note of the writer's pack can be claimed, even if it isn't in their hand.
- A reversal undoes another reversal as it does any note. Halving a gift of one heirloom moves nothing.
- Each relative decides on their challenge without hearing the others'.
- A score can go below 0.
- A computer remembers no earlier round, so it knows neither the scores nor who has lied before.
- The game picks one of a billion seeds. A determined cheat could find it by trying them all, and is left to their honor.

### Replies
- A reply is read in any case. Commas, a full stop after a word, `'s` and the filler words `and`, `gift`, `gifts`, `note`, `the`, `to`, `with` and `within` are ignored, so `quit,` quits and `to pass` passes.
- Only a blank line counts as Enter, with or without spaces. A line of nothing but commas or filler words isn't understood.
- Only a name can be shortened. `help`, `quit` and `back` aside, a word is understood only at the question that README.md lists it for.

### A shared terminal
- Private turns for challenges come in seat order, as those for dolls do. "Press Enter to change seats" is asked once for the whole table.
- A reprint has the totals, oldest relative first, and then this round's heading and the claims so far.
- If `quit` or the end of the input, or input that can't be read, ends the game in a private turn, nothing is reprinted after the wipe.
- Leaving shows none of the leaver's secrets, and brings no wipe. The computer makes the choice that the handover was for, and the relative can still win.
- In a game that began with two or more people, the last one who remains still gets a reminder at each challenge.

### The command
- The names in `--as` may come in any order and any case, with or without spaces around them. An unknown, empty or repeated relative is a wrong option.
- `--watch` reads no input, and overrides a valid `--as`.
- A seed that the game picked is printed after `quit` or the end of the input too, but not if the game is killed.
- The exit code is 0 after a whole game or `quit`, 1 if the input ends early or can't be read, 2 for a wrong option, 101 if the output can't be written, and 141 if its pipe is closed.
