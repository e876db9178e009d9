THE WILL IN THE DOLLS

Four relatives each seal one of three cards in a nesting doll. You see only
the note before yours. Then you tell everyone what yours says, and may lie.

The smallest doll holds the will, which names the heirs of four gifts:
    1st heir  45  dacha 20, ring 12, clock 9, teacup 4
    2nd heir  29  piano 16, violin 11, spoon 2
    3rd heir  19  samovar 13, shawl 6
    4th heir   7  sleigh 7
Each larger doll amends what's inside it:
    swap     two heirs trade all that they have
    halve    the writer takes an heir's 2nd, 4th, ... most valuable heirlooms
    reverse  undoes the note just within, or reads the will backward

You score what you inherit, and 10 more if it includes your secret keepsake.
Before the opening, you may challenge one claim about a note you haven't seen.
A liar pays each challenger 4, a wrong challenger pays the writer 2, and a lie
that nobody challenges earns 3. The most points after four rounds wins.

Type "help" to see this again, or "quit" to end the game. Until you make your
claim, "back" lets you pick another card. Claims and challenges are final.

You are Agata the great-grandmother. At the table are Boris the grandfather,
Clara the mother and Dima the son.

===== Round 1 of 4: Agata, then Boris, then Clara, then Dima =====

Your turn, Agata. You have the smallest doll.
  Your secret keepsake is the teacup, and your cards are:
    1. will the gifts to Boris, Agata, Clara and Dima  (you'd get 29)
    2. will the gifts to Clara, Boris, Agata and Dima  (you'd get 19)
    3. will the gifts to Clara, Dima, Agata and Boris  (you'd get 19)
Which card do you seal? Type a number from 1 to 3.
You can't go back from here.
Which card do you seal? Type a number from 1 to 3.
What do you claim? Press Enter for the truth, or bluff with a card's number
or any note, such as "will boris clara agata dima" or "will b c a d".
You think again.
Which card do you seal? Type a number from 1 to 3.
You can't go back from here.
Which card do you seal? Type a number from 1 to 3.
What do you claim? Press Enter for the truth, or bluff with a card's number
or any note, such as "will boris clara agata dima" or "will b c a d".
You think again.
Which card do you seal? Type a number from 1 to 3.
What do you claim? Press Enter for the truth, or bluff with a card's number
or any note, such as "will boris clara agata dima" or "will b c a d".

Agata seals the smallest doll.
    "My note says to will the gifts to Boris, Agata, Clara and Dima."

Boris seals the second doll.
    "My note says to halve Dima's gift."

Clara seals the third doll.
    "My note says to swap Boris and Clara."

Dima seals the largest doll.
    "My note says to halve Agata's gift."

Do you challenge Boris, Clara or Dima? Type a name, or press Enter to pass.

Agata points at Boris. "That's not what you wrote!"
Boris points at Dima. "That's not what you wrote!"
Clara points at Agata. "That's not what you wrote!"

The dolls are opened, and the notes are read from the smallest outward.

(o) Agata wrote: will the gifts to Clara, Dima, Agata and Boris.
    Clara is left the dacha, ring, clock and teacup.
    Dima is left the piano, violin and spoon.
    Agata is left the samovar and shawl.
    Boris is left the sleigh.
    Agata LIED, and was caught by Clara!

((o)) Boris wrote: halve Dima's gift.
    Boris takes the violin from Dima.
    Boris told the truth, and was wrongly accused by Agata.

(((o))) Clara wrote: swap Boris and Clara.
    Boris takes the dacha, ring, clock and teacup from Clara.
    Clara takes the violin and sleigh from Boris.
    Clara told the truth.

((((o)))) Dima wrote: halve Agata's gift.
    Dima takes the shawl from Agata.
    Dima told the truth, and was wrongly accused by Boris.

The inheritance:
    Agata  13  samovar
    Boris  45  dacha, ring, clock and teacup
    Clara  18  violin and sleigh
    Dima   24  piano, shawl and spoon

           heirlooms      keepsake   claim  challenge   round   total
    Agata         13    teacup   .      -4         -2       7       7
    Boris         45    teacup +10      +2         -2      55      55
    Clara         18   samovar   .       .         +4      22      22
    Dima          24    teacup   .      +2          .      26      26

Press Enter to change seats.
You leave the table, and the family argues on.
