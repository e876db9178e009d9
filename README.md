# The Will in the Dolls

This is a bluffing game for one to four people at a terminal. Four relatives compete for ten
heirlooms by sealing secret notes in a set of nesting dolls, and each note changes what the notes
inside it mean. You try to inherit the most, to get away with your own lies and to catch the
others'. Computers play the relatives whom nobody else does.

## Starting a game

The game is written in Stet. Build it once, and then start it in one of these ways:

    stet build
    tmp/main                     # play as Dima, who writes last in the first round
    tmp/main --as agata          # or as agata, boris or clara
    tmp/main --as agata,b,d      # three people share the terminal
    tmp/main --watch --seed 1    # watch four computers; a seed repeats the deal

**The seed gives away every hidden note** to anyone who runs a second copy with it. So leave out
`--seed` in a real game. The game then picks one, and prints it only at the end.

## How to play

A game has four rounds, and the seats rotate after each. In a round, you're dealt three cards with
notes on them, and a secret keepsake, which is an heirloom that you long for.

1. Each relative in turn seals a card in a doll, and claims aloud what it says. The claim may be a
   lie. You see the note just before yours, and no other.
2. Each relative may challenge one claim, about a note that they neither wrote nor saw.
3. The dolls are opened, and the notes take effect from the smallest outward.

The smallest doll holds the will, which says who gets each of four gifts of heirlooms. Each larger
doll holds one of three amendments:

- A **swap** makes two heirs trade all that they have.
- A **halving** gives its writer an heir's 2nd, 4th, ... most valuable heirlooms.
- A **reversal** undoes the note just within. If that's the will, its heirs are read backward.

You score what your heirlooms are worth, and 10 more if your keepsake is among them. A liar pays
each challenger 4, a wrong challenger pays the writer 2, and a lie that nobody challenges earns 3.
The most points after four rounds wins, and relatives who tie share the win. The game begins by
printing its rules, with the worth of each heirloom.

| When you're asked for | Type |
|-|-|
| your name, on a shared terminal | your name, or `leave` |
| a card | `1`, `2` or `3`, or the card's note |
| a claim | Enter or `truth` for the truth, a card's number, or a note such as `will b c a d`, `swap boris clara`, `halve agata` or `reverse`; or `back` to pick your card again |
| a challenge | a name; or Enter, `pass`, `no` or `nobody` to pass |
| a change of seats | Enter |
| anything | `help` or `?` for the rules, or `quit` to end the game |

Any beginning of a name will do, here or in `--as`. A reply that isn't understood gets the question
again.

An opening prints about 40 lines at once, and sometimes over 50. On a shorter terminal, scroll back
to read it before changing seats.

### An example

This command plays one round as Dima, and answers the four questions for you. It types `2` to seal
the second card, `3` to lie that it was the third, `boris` to challenge Boris, and then `quit`. The
`sed` leaves out the rules and the welcome.

```sh
printf '2\n3\nboris\nquit\n' | tmp/main --seed 1 | sed -n '/^=====/,$p'
```

It prints this:

```text
===== Round 1 of 4: Agata, then Boris, then Clara, then Dima =====

Agata seals the smallest doll.
    "My note says to will the gifts to Agata, Boris, Dima and Clara."

Boris seals the second doll.
    "My note says to swap Agata and Clara."

Clara seals the third doll.
    "My note says to swap Clara and Dima."

Your turn, Dima. You have the largest doll.
  Clara's note says just what was claimed.
  If nobody lied before that, the gifts are:
    Agata   7  sleigh
    Boris  29  piano, violin and spoon
    Clara  19  samovar and shawl
    Dima   45  dacha, ring, clock and teacup
  Your secret keepsake is the teacup, and your cards are:
    1. reverse the note within  (you'd get 19)
    2. halve Boris's gift       (you'd get 56 + keepsake)
    3. halve Agata's gift       (you'd get 45 + keepsake)
Which card do you seal? Type a number from 1 to 3.
What do you claim? Press Enter for the truth, or bluff with a card's number
or any note, such as "swap boris clara", "halve agata" or "reverse".

Dima seals the largest doll.
    "My note says to halve Agata's gift."

Do you challenge Agata or Boris? Type a name, or press Enter to pass.

Agata points at Boris. "That's not what you wrote!"
Clara points at Dima. "That's not what you wrote!"
Dima points at Boris. "That's not what you wrote!"

The dolls are opened, and the notes are read from the smallest outward.

(o) Agata wrote: will the gifts to Clara, Agata, Boris and Dima.
    Clara is left the dacha, ring, clock and teacup.
    Agata is left the piano, violin and spoon.
    Boris is left the samovar and shawl.
    Dima is left the sleigh.
    Agata LIED, and got away with it!

((o)) Boris wrote: halve Agata's gift.
    Boris takes the violin from Agata.
    Boris LIED, and was caught by Agata and Dima!

(((o))) Clara wrote: swap Clara and Dima.
    Clara takes the sleigh from Dima.
    Dima takes the dacha, ring, clock and teacup from Clara.
    Clara told the truth.

((((o)))) Dima wrote: halve Boris's gift.
    Dima takes the violin from Boris.
    Dima LIED, and was caught by Clara!

The inheritance:
    Agata  18  piano and spoon
    Boris  19  samovar and shawl
    Clara   7  sleigh
    Dima   56  dacha, ring, violin, clock and teacup

           heirlooms      keepsake   claim  challenge   round   total
    Agata         18      ring   .      +3         +4      25      25
    Boris         19      ring   .      -8          .      11      11
    Clara          7     spoon   .       .         +4      11      11
    Dima          56    teacup +10      -4         +4      66      66

Press Enter to change seats.
You leave the table, and the family argues on.
```

### The computers

A computer sees only what a person in its seat would. It guesses at the hidden notes from who would
have gained by each, so looking rich tends to get you robbed, and looking selfless tends to get you
challenged. Its guesses are often wrong. In fact, the computers challenge the last writer's truths
slightly more often than that writer's lies. Boris is the readiest to lie, and Clara the least.

### Taking back a card

If you picked the wrong card, type `back` when you're asked for your claim. The game says
`You think again.` and asks for the card once more, and then goes on as if you had picked the new
one first. It costs nothing, however often you do it. There's no short form, since `b` is Boris.

Your claim seals the doll, and a sealed note and its claim never change. Nor can you change a
challenge. So at the card, the challenge and the change of seats, the game says
`You can't go back from here.` and asks again. On a shared terminal you go back within your private
turn, and at the handover line `back` just gets the line again.

### Sharing a terminal

Name two to four relatives in `--as`, with commas or by giving it again. Each person has a private
turn for their doll, and another for their challenge, which reminds them of the notes that they saw
and sealed. A turn begins with a handover line, and shows nothing until that person's name is typed:

    Everyone else, look away. Clara, type your name, or "leave" to drop out.

After your last answer, the game wipes the screen and its scrollback, and reprints the totals and
this round's claims. **A terminal may ignore the wipe,** or keep its scrollback, so try yours before
you trust it. Nor is a turn wiped from a file or a log. **Ctrl-C and Ctrl-Z don't wipe,** so in a
private turn they leave its secrets on the screen.

If you type `leave` at the handover line, a computer takes over your relative, with their note,
claim and points. Once one person remains, there are no more handovers, wipes or reprints, so their
secrets can appear at once. Typing `quit` ends the game for everyone.

## What's proved

`stet prove` proves the rules below for every deal and every choice, for as long as a game runs
without being killed or crashing. The proofs are about what the game works out, and the order in
which it does things. They don't cover the words that it prints, nor how it recognizes the words
that you type. So `quit`, `back`, a name or a number below means a reply that was read as one.

**The fixed order**
- Notes take effect from the smallest doll outward, each on what those inside it left. Only the
  smallest doll holds a will.
- A swap trades two whole gifts. A halving moves a gift's 2nd, 4th, ... most valuable heirlooms to
  its writer, and nothing else. A reversal undoes the note just within, or reads the will's heirs
  from last to first.

**One heir for each heirloom**
- Every heirloom is in exactly one heir's gift, after every note. A relative's points for heirlooms
  are the worth of that gift, and the four add up to 100.
- Given any two ways to divide the heirlooms, the game finds just those that change hands, each with
  its old heir and its new one.

**A sealed note never changes**
- Nothing that a round can do changes a sealed note, or the claim about it.
- A round is dealt once, and each seat is asked once for its doll and once for its challenge. The
  notes, claims and challenges that are read out and scored are those answers.

**Moves**
- A sealed note comes from its writer's hand, and a claim is a note that they could have been dealt
  in that seat. Nobody challenges a note that they wrote or saw.
- A card's number picks or claims that card. Enter tells the truth at a claim, and passes at a
  challenge.
- Nothing but a blank line counts as Enter at the change of seats.
- A game ends early only at `quit`, or when its input ends or can't be read.

**Going back**
- `back` never counts as an answer, or as your name at a handover.
- After `back` at your claim, you can't make one until you've picked a card again. Your doll holds
  the last card that you picked, and the claim that you made after it. Nobody else's answers change.

**Nobody peeks**
- For each choice, a relative is given their own hand and note, the previous note and the claims so
  far, and nothing else of the round's secrets. A person is asked only for their own relative.
- A computer chooses from that and some random numbers. Those depend only on the seed and on which
  choice it is, and are shared with no other choice, nor with the deal.
- The dolls stay shut until all four have decided on their challenges. Until then, a round announces
  only its heading, the claims, the earlier rounds' totals and who leaves.
- Each round's deal carries on with the random numbers from where the last deal stopped.
- Until the game is over, it prints nothing but its title and welcome, the rounds, the winners and
  the players' prompts and wipes, and nothing to standard error.

**Sharing a terminal**
- While two or more people play, a turn begins only after a new handover to its relative has been
  answered with their name. Whether it ends with an answer, `quit` or the end of the input, the game
  sends its wipe before anything else is announced, anyone else is asked or the game ends.
- A relative's choices are their person's answers until that person answers a handover with `leave`,
  and a computer's afterward. Leaving changes no note, claim or total, nor the deck.
- With fewer than two people, there are no handovers, wipes or reprints.
- Any reprint is made from the totals that the round began with, its heading, and claims that have
  already been announced.

**The scores**
- A relative scores their heirlooms, 10 for their keepsake if they inherit it, and 3 for a lie that
  nobody challenges. A liar pays each challenger 4, and a wrong challenger pays the writer 2.
- A challenge pays one relative just what it costs the other. A claim costs its writer points if
  it's a lie that's challenged, and never otherwise.
- A finished game has four rounds, in which everyone has every seat once.
- Totals start at 0, and change only by what each round was worth to that relative, whichever seat
  they had. The winners are all of those whose final total nobody beats.

## What's only tested

`stet test --scripts` checks the following on examples and random games, so a rare mistake in any of
them could have been missed.

**What's printed**
- The game prints the right cards, notes, moves, verdicts, scores and winners, and the opening
  compares the right gifts for each note. A referee that shares no code with the game reads whole
  games to check this. It also follows all 24,000 nests of notes for the first round's seating.
- Nothing that's printed before the end has the seed in it.
- The rules call final just the answers that `back` can't take back.
- The example above, and the games in src/transcripts, are printed exactly as they're written.

**What you type**
- The right lines count as a number, a name, a note, `pass`, `back`, `leave` or `quit`, and a
  question with a choice takes the replies that it offers.
- A reply that isn't understood gets its question again, isn't taken for Enter, and changes nothing
  else. Random games are played again with such replies at every kind of question.
- After `back`, the game goes on as if you had picked the new card first. Random games are played
  again with `back` at every kind of question.

**Secrets**
- A wipe sends the codes that clear a terminal, and is followed by a reprint that leaves nothing
  out. An onlooker reads random games for every group of two to four people to check this, and that
  secrets appear only between a handover and a wipe.
- One hand doesn't give away another.
- When your note changes, those who can't see it play the same.

**The rest**
- The game doesn't crash, a hand has three cards, and the command line does what this page says.
- The computers use sensible judgment in a few chosen positions.

The tests that play the game are in src/scenes, with a file for each subject. NOTES.md has the rules
that must always hold, and the finer points that this page leaves out.
