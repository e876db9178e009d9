# The Will in the Dolls

A bluffing game for the terminal, written in Stet. You and three computer relatives take turns
sealing a note in a set of nesting dolls. The smallest holds a will, and each larger one swaps two
heirs, halves a gift or reverses the note just within. You see only the note before yours, and
everyone may lie about their own. Challenge a claim if you dare, and then the dolls are opened:

    ((o)) Boris wrote: halve Agata's gift.
        Boris takes the violin from Agata.
        Boris LIED, and was caught by Dima!

The seats rotate, and the most points after four rounds wins. The game begins by printing its rules.

## Playing

    stet build
    tmp/main                     # play as Dima, who writes last in the first round
    tmp/main --as agata          # or as agata, boris or clara
    tmp/main --watch --seed 1    # watch four computers; a seed repeats the deal

| When you're asked for | Type |
|-|-|
| a card | `1`, `2` or `3` |
| a claim | Enter for the truth, a card's number, or a note such as `will b c a d`, `swap boris clara`, `halve agata` or `reverse` |
| a challenge | a name, or Enter to pass |
| anything | `help` or `quit` |

An initial will do for a name. Looking rich gets you robbed, but looking selfless gets you
challenged: the computers weigh every way that the dolls could be filled, and ask who would have
gained by each note. Boris is the readiest to lie, and Clara the least.

## What's proved

- Notes take effect from the smallest doll outward, each on what those inside it left.
- Every heirloom is in exactly one heir's gift, after every note.
- A swap trades two whole gifts. Halving leaves an heir half of their heirlooms, rounded up, and
  moves the rest to one other heir. Which ones move is only tested.
- Nothing that a round can do changes a sealed note, or the claim that was made about it.
- What a seat is shown doesn't depend on the other hands, or on any note but its own and the
  previous one. The compiler also checks that a computer chooses from nothing but what it's shown
  and its dice. That the game shows each relative their own seat is only tested.
- A claim costs its writer points if it's a lie that's challenged, and never otherwise.
- If each relative writes one will, everyone has every seat once. That a game does so is only tested.

## What's checked or tested

Every move is checked as it's made: a sealed note has to come from its writer's hand, and nobody may
challenge a note that they wrote or saw.

The deal, the amounts scored, the computers' judgment, the reading of replies and all that's
printed are only tested.
