# Reviews

## 2027-01-08, at c063ed2

One small bug, which costs no points and shows no secret.

### Bug: any reply counts as Enter at "Press Enter to change seats."

    printf 'b\n1\n\nd\n1\n\nb\n\nd\n\nleave\nquit\n' | tmp/main --as b,d --seed 1

- **Right answer:** the question again, after `leave`. NOTES.md says "A reply that isn't understood
  is asked for again" and "Only a blank line counts as Enter", and makes no exception here.
- **What it did:** began round 2 without a word about the reply, with both people still playing.
  `bakc`, `no` and `,` do the same, in a game for one too.
- A comment in the code shows that this was meant. If the owner wants it, NOTES.md is what's wrong.

### For the owner to decide

Each of these is deliberate, but could hurt a player.

1. **Ctrl-C or Ctrl-Z in a private turn leaves its secrets on the screen.** With `--as a,b`, type `a`
   and then Ctrl-Z: Agata's cards and keepsake stay in view, and `fg` resumes that game. README.md and
   NOTES.md warn only of Ctrl-C.
2. **When one of the last two people leaves, the other's secrets can appear at once.** With
   `--as a,b --seed 1`, type `a`, `1`, `2`, `b`, `1`, `2`, `leave`. Agata is at the keyboard, Boris has
   been told to look away, and the game prints the note that he really sealed. She's out of the game,
   but may still be in the room. Should there be one last handover?
3. **`back` can't mend a claim or a challenge,** though the rules offer it "to change an answer".
   With `--seed 1`, type `1`, Enter, `back`: that Enter has announced the true note, and the game says
   `You can't go back from here.` This is the open question in NOTES.md. The refusal fits SPEC.md's
   "A sealed note never changes", but should the rules' line promise less?
4. **Whoever knows the seed can read the hidden notes.** `--watch --seed 1` shows Agata's and Boris's
   lies in round 1 of `--seed 1`. NOTES.md already leaves this to the players' honor.

### What was tried

- 2,000 whole games for one to four people through the built program, with random bluffs, challenges,
  leavings, mistakes and `back`. A separate model of the rules agreed with every sealed note, claim,
  "you'd get", reminder, reprint, score and winner, including 24 ties. Replayed without the answers
  that were taken back, each game printed the same, apart from those exchanges.
- The 12 cases of ticket.jsonl and turns.jsonl, which all match exactly.
- About 50 odd replies at each of the five kinds of question, a 50 MB line, seeds at and past their
  limits, wrong `--as` lists, closed or unreadable input, and output to a full disk.
- The wipe on a real terminal (tmux). Nothing stayed on the screen or in the scrollback after a turn
  with `back` in it, or after Ctrl-D.
- Five slips in a scratch copy, which all passed `stet prove`: taking an unknown claim for the truth,
  taking an unknown challenge for a pass, ending the game at `back`, printing another doll's verdict,
  and naming an extra winner. The program has none of them, but those jobs are only tested.
