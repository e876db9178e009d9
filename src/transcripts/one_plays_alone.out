THE WILL IN THE DOLLS

Four relatives each seal one of three cards in a nesting doll. You see only
the note before yours. Then you tell everyone what yours says, and may lie.

The smallest doll holds the will, which names the heirs of four gifts:
    1st heir  45  dacha 20, ring 12, clock 9, teacup 4
    2nd heir  29  piano 16, violin 11, spoon 2
    3rd heir  19  samovar 13, shawl 6
    4th heir   7  sleigh 7
Each larger doll amends what's inside it:
    swap     two heirs trade all that they have
    halve    the writer takes an heir's 2nd, 4th, ... most valuable heirlooms
    reverse  undoes the note just within, or reads the will backward

You score what you inherit, and 10 more if it includes your secret keepsake.
Before the opening, you may challenge one claim about a note you haven't seen.
A liar pays each challenger 4, a wrong challenger pays the writer 2, and a lie
that nobody challenges earns 3. The most points after four rounds wins.

Type "help" to see this again, or "quit" to end the game. Until you make your
claim, "back" lets you pick another card. Claims and challenges are final.

You are Clara the mother. At the table are Agata the great-grandmother, Boris
the grandfather and Dima the son.

===== Round 1 of 4: Agata, then Boris, then Clara, then Dima =====

Agata seals the smallest doll.
    "My note says to will the gifts to Boris, Agata, Clara and Dima."

Boris seals the second doll.
    "My note says to halve Agata's gift."

Your turn, Clara. You have the third doll.
  Boris's note says just what was claimed.
  If nobody lied before that, the gifts are:
    Agata  18  piano and spoon
    Boris  56  dacha, ring, violin, clock and teacup
    Clara  19  samovar and shawl
    Dima    7  sleigh
  Your secret keepsake is the samovar, and your cards are:
    1. swap Boris and Clara     (you'd get 56)
    2. swap Boris and Dima      (you'd get 19 + keepsake)
    3. reverse the note within  (you'd get 19 + keepsake)
Which card do you seal? Type a number from 1 to 3.
What do you claim? Press Enter for the truth, or bluff with a card's number
or any note, such as "swap boris clara", "halve agata" or "reverse".

Clara seals the third doll.
    "My note says to swap Boris and Dima."

Dima seals the largest doll.
    "My note says to halve Agata's gift."

Do you challenge Agata or Dima? Type a name, or press Enter to pass.

Agata points at Clara. "That's not what you wrote!"
Clara points at Agata. "That's not what you wrote!"

The dolls are opened, and the notes are read from the smallest outward.

(o) Agata wrote: will the gifts to Boris, Agata, Clara and Dima.
    Boris is left the dacha, ring, clock and teacup.
    Agata is left the piano, violin and spoon.
    Clara is left the samovar and shawl.
    Dima is left the sleigh.
    Agata told the truth, and was wrongly accused by Clara.

((o)) Boris wrote: halve Agata's gift.
    Boris takes the violin from Agata.
    Boris told the truth.

(((o))) Clara wrote: swap Boris and Clara.
    Boris takes the samovar and shawl from Clara.
    Clara takes the dacha, ring, violin, clock and teacup from Boris.
    Clara LIED, and was caught by Agata!

((((o)))) Dima wrote: halve Agata's gift.
    Dima takes the spoon from Agata.
    Dima told the truth.

The inheritance:
    Agata  16  piano
    Boris  19  samovar and shawl
    Clara  56  dacha, ring, violin, clock and teacup
    Dima    9  sleigh and spoon

           heirlooms      keepsake   claim  challenge   round   total
    Agata         16    teacup   .      +2         +4      22      22
    Boris         19    teacup   .       .          .      19      19
    Clara         56   samovar   .      -4         -2      50      50
    Dima           9    teacup   .       .          .       9       9

Press Enter to change seats.
You leave the table, and the family argues on.
