THE WILL IN THE DOLLS

Four relatives each seal one of three cards in a nesting doll. You see only
the note before yours. Then you tell everyone what yours says, and may lie.

The smallest doll holds the will, which names the heirs of four gifts:
    1st heir  45  dacha 20, ring 12, clock 9, teacup 4
    2nd heir  29  piano 16, violin 11, spoon 2
    3rd heir  19  samovar 13, shawl 6
    4th heir   7  sleigh 7
Each larger doll amends what's inside it:
    swap     two heirs trade all that they have
    halve    the writer takes an heir's 2nd, 4th, ... most valuable heirlooms
    reverse  undoes the note just within, or reads the will backward

You score what you inherit, and 10 more if it includes your secret keepsake.
Before the opening, you may challenge one claim about a note you haven't seen.
A liar pays each challenger 4, a wrong challenger pays the writer 2, and a lie
that nobody challenges earns 3. The most points after four rounds wins.

Type "help" to see this again, or "quit" to end the game. Until you make your
claim, "back" lets you pick another card. Claims and challenges are final.

You are Dima the son. At the table are Agata the great-grandmother, Boris the
grandfather and Clara the mother.

===== Round 1 of 4: Agata, then Boris, then Clara, then Dima =====

Agata seals the smallest doll.
    "My note says to will the gifts to Agata, Dima, Clara and Boris."

Boris seals the second doll.
    "My note says to swap Boris and Clara."

Clara seals the third doll.
    "My note says to swap Agata and Dima."

Your turn, Dima. You have the largest doll.
  Clara's note says just what was claimed.
  If nobody lied before that, the gifts are:
    Agata  29  piano, violin and spoon
    Boris  19  samovar and shawl
    Clara   7  sleigh
    Dima   45  dacha, ring, clock and teacup
  Your secret keepsake is the piano, and your cards are:
    1. halve Agata's gift       (you'd get 56)
    2. halve Boris's gift       (you'd get 51)
    3. swap Agata and Clara     (you'd get 45)
Which card do you seal? Type a number from 1 to 3.
That isn't one of your cards.
Which card do you seal? Type a number from 1 to 3.
What do you claim? Press Enter for the truth, or bluff with a card's number
or any note, such as "swap boris clara", "halve agata" or "reverse".

Dima seals the largest doll.
    "My note says to halve Agata's gift."

Do you challenge Agata or Boris? Type a name, or press Enter to pass.

Agata points at Boris. "That's not what you wrote!"

The dolls are opened, and the notes are read from the smallest outward.

(o) Agata wrote: will the gifts to Boris, Agata, Clara and Dima.
    Boris is left the dacha, ring, clock and teacup.
    Agata is left the piano, violin and spoon.
    Clara is left the samovar and shawl.
    Dima is left the sleigh.
    Agata LIED, and got away with it!

((o)) Boris wrote: swap Boris and Clara.
    Boris takes the samovar and shawl from Clara.
    Clara takes the dacha, ring, clock and teacup from Boris.
    Boris told the truth, and was wrongly accused by Agata.

(((o))) Clara wrote: swap Agata and Dima.
    Agata takes the sleigh from Dima.
    Dima takes the piano, violin and spoon from Agata.
    Clara told the truth.

((((o)))) Dima wrote: halve Agata's gift.
    Nothing changes hands.
    Dima told the truth.

The inheritance:
    Agata   7  sleigh
    Boris  19  samovar and shawl
    Clara  45  dacha, ring, clock and teacup
    Dima   29  piano, violin and spoon

           heirlooms      keepsake   claim  challenge   round   total
    Agata          7     clock   .      +3         -2       8       8
    Boris         19     shawl +10      +2          .      31      31
    Clara         45    sleigh   .       .          .      45      45
    Dima          29     piano +10       .          .      39      39

Press Enter to change seats.
Press Enter to change seats.

===== Round 2 of 4: Boris, then Clara, then Dima, then Agata =====

Boris seals the smallest doll.
    "My note says to will the gifts to Dima, Boris, Clara and Agata."

Clara seals the second doll.
    "My note says to reverse the note within."

Your turn, Dima. You have the third doll.
  Clara lied! The note says to swap Clara and Dima.
  If nobody lied before that, the gifts are:
    Agata   7  sleigh
    Boris  29  piano, violin and spoon
    Clara  45  dacha, ring, clock and teacup
    Dima   19  samovar and shawl
  Your secret keepsake is the spoon, and your cards are:
    1. reverse the note within  (you'd get 45)
    2. swap Agata and Boris     (you'd get 19)
    3. halve Agata's gift       (you'd get 19)
Which card do you seal? Type a number from 1 to 3.
You leave the table, and the family argues on.
