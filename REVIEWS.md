# Reviews

## 2027-01-08, at c063ed2

One small bug, which costs no points and shows no secret.

### Bug: any reply counts as Enter at "Press Enter to change seats."

    printf 'b\n1\n\nd\n1\n\nb\n\nd\n\nleave\nquit\n' | tmp/main --as b,d --seed 1

- **Right answer:** the question again, after `leave`. NOTES.md says "A reply that isn't understood
  is asked for again" and "Only a blank line counts as Enter", and makes no exception here.
- **What it did:** began round 2 without a word about the reply, with both people still playing.
  `bakc`, `no` and `,` do the same, in a game for one too.
- A comment in the code shows that this was meant. If the owner wants it, NOTES.md is what's wrong.

### For the owner to decide

Each of these is deliberate, but could hurt a player.

1. **Ctrl-C or Ctrl-Z in a private turn leaves its secrets on the screen.** With `--as a,b`, type `a`
   and then Ctrl-Z: Agata's cards and keepsake stay in view, and `fg` resumes that game. README.md and
   NOTES.md warn only of Ctrl-C.
2. **When one of the last two people leaves, the other's secrets can appear at once.** With
   `--as a,b --seed 1`, type `a`, `1`, `2`, `b`, `1`, `2`, `leave`. Agata is at the keyboard, Boris has
   been told to look away, and the game prints the note that he really sealed. She's out of the game,
   but may still be in the room. Should there be one last handover?
3. **`back` can't mend a claim or a challenge,** though the rules offer it "to change an answer".
   With `--seed 1`, type `1`, Enter, `back`: that Enter has announced the true note, and the game says
   `You can't go back from here.` This is the open question in NOTES.md. The refusal fits SPEC.md's
   "A sealed note never changes", but should the rules' line promise less?
4. **Whoever knows the seed can read the hidden notes.** `--watch --seed 1` shows Agata's and Boris's
   lies in round 1 of `--seed 1`. NOTES.md already leaves this to the players' honor.

### What was tried

- 2,000 whole games for one to four people through the built program, with random bluffs, challenges,
  leavings, mistakes and `back`. A separate model of the rules agreed with every sealed note, claim,
  "you'd get", reminder, reprint, score and winner, including 24 ties. Replayed without the answers
  that were taken back, each game printed the same, apart from those exchanges.
- The 12 cases of ticket.jsonl and turns.jsonl, which all match exactly.
- About 50 odd replies at each of the five kinds of question, a 50 MB line, seeds at and past their
  limits, wrong `--as` lists, closed or unreadable input, and output to a full disk.
- The wipe on a real terminal (tmux). Nothing stayed on the screen or in the scrollback after a turn
  with `back` in it, or after Ctrl-D.
- Five slips in a scratch copy, which all passed `stet prove`: taking an unknown claim for the truth,
  taking an unknown challenge for a pass, ending the game at `back`, printing another doll's verdict,
  and naming an extra winner. The program has none of them, but those jobs are only tested.

## 2027-01-08, a second review, at a183c56

No new bug. This one looked at the computers, the deal and the terminal. The code hasn't changed
since the review above, so its bug and its questions stand.

### For the owner to decide

1. **A lone `q` ends the game for everyone, and no player is told of it.** With `--as a,b --seed 1`,
   type `a`, `1`, Enter, `b`, `1`, Enter, and then slip from `a` to `q`. The game ends at once, and
   can't be resumed. That key is also next to `1` and `2`. The rules, `--help`, README.md and NOTES.md
   name only `quit`, and NOTES.md says that "any other reply" gets the handover line again. It's meant
   as the short form of `quit`, but should it go, or be written down?
2. **The computers lose points by challenging the last writer.** In `--watch` with seeds 0 to 1999,
   those 4,294 challenges cost 0.9 points each on average, while challenges of each other seat paid.
   The last writer was challenged more often after the truth (43%) than after a lie (37%). A person
   who writes last, and falsely claims to have robbed the richest rival, went unchallenged in 265 of
   348 rounds. That's worth only about a point a game.
3. **The hidden seed can be found in half a minute, in the middle of a game.** The eight keepsakes on
   the first two scoreboards left 14 of the billion seeds, and replaying those left the right one. It
   took 31 seconds on four cores, and gives away rounds 3 and 4. It needs a program written for the
   purpose, and NOTES.md leaves that to the players' honor.
4. **The opening doesn't fit a terminal of 24 lines.** With `--seed 1`, type `1`, Enter, Enter. About
   40 lines come at once, so the challenges, the will and the second note are only in the scrollback.

### What was tried

- 2,000 watched games. None crashed or printed a line of over 80 columns, and each relative won 24% to
  28% of them. As README.md says, Boris lies most (49%) and Clara least (23%), and a will's writer is
  robbed more for looking rich, and challenged more for looking selfless.
- 500 games of three people and a computer, with claims drawn from the whole pack. Each was played
  three ways, changing the notes that the computer couldn't see and the people's challenges. Its
  notes, claims and challenges never changed.
- The deals of 20,000 seeds. Every hand had three different cards. Cards and keepsakes came up evenly,
  with no sign of a link between hands, rounds or neighboring seeds.
- 100 games in which three of four people leave at once. Each went as the game for Dima alone does.
- In a private turn on a terminal: `help`, an arrow key, Ctrl-D partway through a line, resizing,
  non-blocking input, signals and `| tee log`. As README.md and NOTES.md warn, the log keeps the
  secrets, and a killed game doesn't wipe.
- A watched game piped into a played one, which ended with the usual message about its input.
