# Notes

## Rules that must always hold
1. Notes take effect in one fixed order, from the smallest doll outward.
2. Every heirloom ends with exactly one heir.
3. A sealed note never changes, and nor does the claim that was made about it.
4. Nobody peeks: a relative chooses using only their own cards, the note they saw and the public claims.
5. Nobody seals a note that they weren't dealt.
6. An honest claim never costs its writer a point.
7. Everyone sits in every seat once in a game.
8. A challenge pays one relative just what it costs the other.
9. Points stay with the relative who earned them as the seats rotate, and the winners have the most.
10. While two or more people play, a secret appears before the opening only in the private turn of someone who may know it, after their name is typed. It's wiped before anything else is announced, anyone else is asked, or the game ends.
11. A relative's choices are their own person's answers until that person leaves, and a computer's afterward. Leaving changes nothing already sealed, claimed or scored.
12. A reprint tells only what the whole table has already heard.
13. After an answer is taken back, the game goes on just as if the new answer had been given first.
14. `back` changes only the answers of the person who types it.
15. No reply but `quit` ends a game early.
16. At every question, a reply that isn't understood gets that question again, and the game goes on as if it had never been typed.

## Other rules that a player would notice
- Each note works on what the notes inside it left.
- Reversing the will reads its list of heirs backward. Reversing any other note undoes it, even if that note is a reversal.
- The other half of a gift goes to the note's writer: every second heirloom, counting from the most valuable.
- Relatives may challenge a claim before the opening, for points.
- A computer remembers no earlier round, so it knows neither the scores nor who has lied before.
- A determined cheat is left to their honor. One who passes `--seed`, or tries all billion seeds, can learn the hidden notes from a second copy.
- A hand is three different cards from the writer's own pack, so two relatives can hold the same card. The first writer's pack has the 24 orders of the heirs. The others have six swaps, three halvings and a reversal.
- Hands and keepsakes are dealt afresh each round. Two relatives can long for the same keepsake, which is worth 10 more to each.
- Any note of the writer's pack can be claimed, even if it isn't in their hand. Nobody can halve their own gift.
- Halving a gift of one heirloom moves nothing.
- Each relative may challenge one claim in a round, and decides without hearing the other challenges.
- A liar pays each challenger 4, a wrong challenger pays the writer 2, and a lie that nobody challenges earns 3. A score can go below 0.
- Relatives who tie for the most points share the win.
- Only a blank line counts as Enter, with or without spaces.
- `back` at the claim's question takes back the card, prints `You think again.` and asks just the card's question again. It costs nothing, however often it's used, and brings no extra handover or wipe. A doll is sealed once its claim is answered.
- `back` never reaches past a sealed doll. At the card's question, the challenge and "Press Enter to change seats", it prints `You can't go back from here.` and repeats the question. It never counts as an answer.
- At a challenge, `pass` does just what Enter does. No other question understands it.
- `quit`, `back` and `pass` are read in any case, with or without a full stop, and have no short form.
- A seed that the game picked is printed last: after the winners, `quit` or the end of the input. A game that's killed, as by Ctrl-C, doesn't print it.
- `--as` takes names separated by commas, in any order, and giving it again adds more. Any beginning of a name will do, in any case, with or without spaces around it. An unknown, empty or repeated relative is a wrong option.
- `--watch` reads no input, and overrides a valid `--as`.
- A seed deals the same cards whoever plays.
- While two or more people play, each has a private turn for their doll and another for their challenge, in seat order. Only that relative's name starts it. At the handover line `help`, `quit` and `leave` work too, and any other reply, even `back`, just gets the line again.
- In a game that began with two or more people, a challenge's turn reminds its person of the note that they saw, if any, and the one that they sealed.
- A private turn ends with a wipe of the screen and its scrollback. Then come the totals of the finished rounds, oldest relative first, this round's heading and the claims announced so far.
- "Press Enter to change seats" is asked once for the whole table. `help`, `quit` and `back` are understood there. Any other reply but Enter, even `leave`, gets just that line again.
- `quit`, the end of the input and input that can't be read end the game for everyone. During a private turn they wipe first, and reprint nothing. A game that's killed, as by Ctrl-C, doesn't wipe.
- `leave` works only at the handover line, and neither shows a secret nor wipes. A computer makes that choice and that relative's later ones, and they can still win. Once one person remains there are no more handovers, wipes or reprints.
- The exit code is 0 after a whole game or `quit`, 1 if the input ends early or can't be read, 2 for a wrong option, 101 if the output can't be written, and 141 if its pipe is closed.
