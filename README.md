# The Will in the Dolls

A bluffing game for the terminal, written in Stet. Four relatives, played by people or computers,
take turns sealing a note in a set of nesting dolls. The smallest holds a will, and each larger one
swaps two heirs, halves a gift or reverses the note just within. You see only the note before yours,
and everyone may lie about their own. Challenge a claim if you dare, and then the dolls are opened:

    ((o)) Boris wrote: halve Agata's gift.
        Boris takes the violin from Agata.
        Boris LIED, and was caught by Dima!

The seats rotate, and the most points after four rounds wins. The game begins by printing its rules.
If it picked the seed, it prints that at the end, since the seed gives away every hidden note.

## Playing

    stet build
    tmp/main                     # play as Dima, who writes last in the first round
    tmp/main --as agata          # or as agata, boris or clara
    tmp/main --as agata,b,d      # three people share the terminal
    tmp/main --watch --seed 1    # watch four computers; a seed repeats the deal

| When you're asked for | Type |
|-|-|
| your name, on a shared terminal | your name, or `leave` |
| a card | `1`, `2` or `3` |
| a claim | Enter or `truth` for the truth, a card's number, or a note such as `will b c a d`, `swap boris clara`, `halve agata` or `reverse`; or `back` to pick your card again |
| a challenge | a name; or Enter, `pass`, `no` or `nobody` to pass |
| a change of seats | Enter |
| anything | `help` or `?` for the rules, or `quit` to end the game |

A reply that isn't understood just gets the question again.

An opening prints about 40 lines at once, and sometimes over 50. On a shorter terminal, scroll back
to read it before changing seats.

An initial will do for a name. Looking rich gets you robbed, but looking selfless gets you
challenged: the computers weigh every way that the dolls could be filled, and ask who would have
gained by each note. Boris is the readiest to lie, and Clara the least.

## Taking back an answer

Picked the wrong card? Type `back` when you're asked for your claim. The game says `You think again.`
and asks for the card once more, and then goes on as if you had picked the new one first. It costs
nothing, however often you do it. There's no short form, since `b` is Boris.

Your claim seals the doll, and a sealed note and its claim never change. Nor can you change a
challenge once you've seen the opening. So at the card, the challenge and the change of seats, the
game says `You can't go back from here.` and asks again. On a shared terminal you go back within your
private turn, and at the handover line `back` just gets the line again.

## Sharing a terminal

Name two to four relatives in `--as`, with commas or by giving it again. Any beginning of a name
will do, and computers play the rest. Each person has a private turn for their doll, and another for
their challenge, which reminds them of the notes that they saw and sealed. A turn begins with:

    Everyone else, look away. Clara, type your name, or "leave" to drop out.

After your last answer, the game wipes the screen and its scrollback, and reprints the totals and
this round's claims. **A terminal may ignore the wipe,** or keep its scrollback, so try yours before
you trust it. Nor is a turn wiped from a file or a log. Ctrl-Z in a private turn leaves its secrets
on the screen, as Ctrl-C does.

Type `leave` at that line, and a computer takes over your relative, with their note, claim and
points. Once one person remains, there are no more handovers or wipes. `quit` ends the game for
everyone.

## What's proved

`stet prove` proves the rules below for every deal and every choice, with two limits:

- They hold for as long as a game runs, so not if it's killed or crashes. That it never crashes is
  only tested.
- They cover what the game works out, and not the words on the screen. That it prints the right
  cards, notes, moves, verdicts, scores and winners is only tested.

**The fixed order**
- Notes take effect from the smallest doll outward, each on what those inside it left. Only the
  smallest doll holds a will.
- A swap trades two whole gifts. A halving moves a gift's 2nd, 4th, ... most valuable heirlooms to
  its writer, and nothing else. A reversal undoes the note just within, or reads the will's heirs
  from last to first.

**One heir for each heirloom**
- Every heirloom is in exactly one heir's gift, after every note. A relative's points for heirlooms
  are the worth of that gift, and the four add up to 100.
- Given the gifts before and after a note, the game finds just the heirlooms that change hands, each
  with its old heir and its new one. That the opening compares the right gifts is only tested.

**A sealed note never changes**
- Nothing that a round can do changes a sealed note, or the claim about it.
- A round is dealt once, and each seat is asked once for its doll and once for its challenge. The
  notes, claims and challenges that are read out and scored are those answers.

**Moves**
- A sealed note comes from its writer's hand, and a claim is a note that they could have been dealt
  in that seat. Nobody challenges a note that they wrote or saw.
- A card's number picks or claims that card. Enter tells the truth at a claim, and passes at a
  challenge.
- Nothing but a blank line counts as Enter at the change of seats.
- No reply but `quit` ends a game early. Otherwise only input that ends or can't be read does.
- Reading what you type is otherwise only tested: which lines count as a number, a name, a note,
  `pass`, `back` or `quit`, and that a mistyped claim or challenge is asked for again, and not taken
  for Enter.

**Going back**
- `back` never counts as an answer, or as your name at a handover.
- After `back` at your claim, you can't make one until you've picked a card again. Your doll holds
  the last card that you picked, and the claim that you made after it. Nobody else's answers change.
- That the game then goes on, as if you had picked that card first, is only tested.

**Nobody peeks**
- For each choice, a relative is given their own hand and note, the previous note and the claims so
  far, and nothing else of the round's secrets. A person is asked only for their own relative.
- A computer chooses from that and some random numbers. Those depend only on the seed and on which
  choice it is, and are shared with no other choice, nor with the deal.
- The dolls stay shut until all four have decided on their challenges. Until then, a round announces
  only its heading, the claims, the earlier rounds' totals and who leaves.
- Each round's deal carries on with the random numbers from where the last deal stopped. That one
  hand doesn't give away another is only tested.
- Until the game is over, it prints nothing but its title and welcome, the rounds, the winners and
  the players' prompts and wipes, and nothing to standard error. That those leave out the seed is
  only tested.

**Sharing a terminal**
- While two or more people play, a turn begins only after a new handover to its relative has been
  answered with their name. Whether it ends with an answer, `quit` or the end of the input, the wipe
  comes before anything else is announced, anyone else is asked or the game ends. What the wipe sends
  to the terminal is only tested.
- A relative's choices are their person's answers until that person answers a handover with `leave`,
  and a computer's afterward. Leaving changes no note, claim or total, nor the deck.
- With fewer than two people, there are no handovers, wipes or reprints.
- A reprint is made from the totals that the round began with, its heading, and claims that have
  already been announced. That it follows the wipe and leaves nothing out is only tested.

**The scores**
- A relative scores their heirlooms, 10 for their keepsake if they inherit it, and 3 for a lie that
  nobody challenges. A liar pays each challenger 4, and a wrong challenger pays the writer 2.
- A challenge pays one relative just what it costs the other. A claim costs its writer points if
  it's a lie that's challenged, and never otherwise.
- A finished game has four rounds, in which everyone has every seat once.
- Totals start at 0, and change only by what each round was worth to that relative, whichever seat
  they had. The winners are all of those whose final total nobody beats.

## What's only tested

src/referee.tests has a referee that shares no code with the game, and reads what it prints. It
follows the moves to the inheritance for all 24,000 nests of the first round's seating. In whole
games, some with generated replies, it checks the seats, verdicts, scores and winners, and what the
player is told on their turn. Other tests vary the player's note, and check that those who can't see
it play the same.

In random games for every group of two to four people, some of whom drop out, src/onlooker.tests
reads the screen too. It checks that secrets appear only between a handover and a wipe, and that
each reprint repeats just what was heard. src/transcripts has example games that must match exactly.

Random games for one to four people are also played again with `back` typed at every kind of
question. They must print just the same, apart from the replies to `back` and the repeated questions.

Other games are played again with stray replies at every kind of question: single keys, near misses
and the answers to other questions. Those too must change nothing but the refusals and repeated
questions. Tests also check that a question with a choice takes the replies that it offers, and that
the rules call final just the answers that `back` can't take back.

The size of a hand, the computers' judgment and the command line are only tested too.
