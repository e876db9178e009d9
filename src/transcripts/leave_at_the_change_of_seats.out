THE WILL IN THE DOLLS

Four relatives each seal one of three cards in a nesting doll. You see only
the note before yours. Then you tell everyone what yours says, and may lie.

The smallest doll holds the will, which names the heirs of four gifts:
    1st heir  45  dacha 20, ring 12, clock 9, teacup 4
    2nd heir  29  piano 16, violin 11, spoon 2
    3rd heir  19  samovar 13, shawl 6
    4th heir   7  sleigh 7
Each larger doll amends what's inside it:
    swap     two heirs trade all that they have
    halve    the writer takes an heir's 2nd, 4th, ... most valuable heirlooms
    reverse  undoes the note just within, or reads the will backward

You score what you inherit, and 10 more if it includes your secret keepsake.
Before the opening, you may challenge one claim about a note you haven't seen.
A liar pays each challenger 4, a wrong challenger pays the writer 2, and a lie
that nobody challenges earns 3. The most points after four rounds wins.

Type "help" to see this again, or "quit" to end the game. Until you make your
claim, "back" lets you pick another card. Claims and challenges are final.

Boris and Dima share this terminal.

===== Round 1 of 4: Agata, then Boris, then Clara, then Dima =====

Agata seals the smallest doll.
    "My note says to will the gifts to Agata, Boris, Dima and Clara."

Everyone else, look away. Boris, type your name, or "leave" to drop out.

Your turn, Boris. You have the second doll.
  Agata lied! The note says to will the gifts to Clara, Agata, Boris and Dima.
  So the gifts are:
    Agata  29  piano, violin and spoon
    Boris  19  samovar and shawl
    Clara  45  dacha, ring, clock and teacup
    Dima    7  sleigh
  Your secret keepsake is the ring, and your cards are:
    1. halve Agata's gift       (you'd get 30)
    2. swap Agata and Dima      (you'd get 19)
    3. swap Agata and Clara     (you'd get 19)
Which card do you seal? Type a number from 1 to 3.
What do you claim? Press Enter for the truth, or bluff with a card's number
or any note, such as "swap boris clara", "halve agata" or "reverse".
<ESC>[H<ESC>[2J<ESC>[3J
Totals: Agata 0, Boris 0, Clara 0, Dima 0.

===== Round 1 of 4: Agata, then Boris, then Clara, then Dima =====

Agata seals the smallest doll.
    "My note says to will the gifts to Agata, Boris, Dima and Clara."

Boris seals the second doll.
    "My note says to halve Agata's gift."

Clara seals the third doll.
    "My note says to swap Clara and Dima."

Everyone else, look away. Dima, type your name, or "leave" to drop out.

Your turn, Dima. You have the largest doll.
  Clara's note says just what was claimed.
  If nobody lied before that, the gifts are:
    Agata  29  dacha and clock
    Boris  45  piano, ring, violin, teacup and spoon
    Clara  19  samovar and shawl
    Dima    7  sleigh
  Your secret keepsake is the teacup, and your cards are:
    1. reverse the note within  (you'd get 19)
    2. halve Boris's gift       (you'd get 23 + keepsake)
    3. halve Agata's gift       (you'd get 16)
Which card do you seal? Type a number from 1 to 3.
What do you claim? Press Enter for the truth, or bluff with a card's number
or any note, such as "swap boris clara", "halve agata" or "reverse".
<ESC>[H<ESC>[2J<ESC>[3J
Totals: Agata 0, Boris 0, Clara 0, Dima 0.

===== Round 1 of 4: Agata, then Boris, then Clara, then Dima =====

Agata seals the smallest doll.
    "My note says to will the gifts to Agata, Boris, Dima and Clara."

Boris seals the second doll.
    "My note says to halve Agata's gift."

Clara seals the third doll.
    "My note says to swap Clara and Dima."

Dima seals the largest doll.
    "My note says to reverse the note within."

Everyone else, look away. Boris, type your name, or "leave" to drop out.

You saw Agata's note: will the gifts to Clara, Agata, Boris and Dima.
You sealed: halve Agata's gift.
Do you challenge Clara or Dima? Type a name, or press Enter to pass.
<ESC>[H<ESC>[2J<ESC>[3J
Totals: Agata 0, Boris 0, Clara 0, Dima 0.

===== Round 1 of 4: Agata, then Boris, then Clara, then Dima =====

Agata seals the smallest doll.
    "My note says to will the gifts to Agata, Boris, Dima and Clara."

Boris seals the second doll.
    "My note says to halve Agata's gift."

Clara seals the third doll.
    "My note says to swap Clara and Dima."

Dima seals the largest doll.
    "My note says to reverse the note within."

Everyone else, look away. Dima, type your name, or "leave" to drop out.

You saw Clara's note: swap Clara and Dima.
You sealed: reverse the note within.
Do you challenge Agata or Boris? Type a name, or press Enter to pass.
<ESC>[H<ESC>[2J<ESC>[3J
Totals: Agata 0, Boris 0, Clara 0, Dima 0.

===== Round 1 of 4: Agata, then Boris, then Clara, then Dima =====

Agata seals the smallest doll.
    "My note says to will the gifts to Agata, Boris, Dima and Clara."

Boris seals the second doll.
    "My note says to halve Agata's gift."

Clara seals the third doll.
    "My note says to swap Clara and Dima."

Dima seals the largest doll.
    "My note says to reverse the note within."

Clara points at Dima. "That's not what you wrote!"

The dolls are opened, and the notes are read from the smallest outward.

(o) Agata wrote: will the gifts to Clara, Agata, Boris and Dima.
    Clara is left the dacha, ring, clock and teacup.
    Agata is left the piano, violin and spoon.
    Boris is left the samovar and shawl.
    Dima is left the sleigh.
    Agata LIED, and got away with it!

((o)) Boris wrote: halve Agata's gift.
    Boris takes the violin from Agata.
    Boris told the truth.

(((o))) Clara wrote: swap Clara and Dima.
    Clara takes the sleigh from Dima.
    Dima takes the dacha, ring, clock and teacup from Clara.
    Clara told the truth.

((((o)))) Dima wrote: reverse the note within.
    Clara's note is undone.
    Clara takes the dacha, ring, clock and teacup from Dima.
    Dima takes the sleigh from Clara.
    Dima told the truth, and was wrongly accused by Clara.

The inheritance:
    Agata  18  piano and spoon
    Boris  30  samovar, violin and shawl
    Clara  45  dacha, ring, clock and teacup
    Dima    7  sleigh

           heirlooms      keepsake   claim  challenge   round   total
    Agata         18      ring   .      +3          .      21      21
    Boris         30      ring   .       .          .      30      30
    Clara         45     spoon   .       .         -2      43      43
    Dima           7    teacup   .      +2          .       9       9

Press Enter to change seats.
Press Enter to change seats.
Press Enter to change seats.

===== Round 2 of 4: Boris, then Clara, then Dima, then Agata =====

Everyone else, look away. Boris, type your name, or "leave" to drop out.
Boris leaves the table, and a computer takes over.

Boris seals the smallest doll.
    "My note says to will the gifts to Boris, Agata, Clara and Dima."

Clara seals the second doll.
    "My note says to halve Agata's gift."

Your turn, Dima. You have the third doll.
  Clara's note says just what was claimed.
  If nobody lied before that, the gifts are:
    Agata  18  piano and spoon
    Boris  45  dacha, ring, clock and teacup
    Clara  30  samovar, violin and shawl
    Dima    7  sleigh
  Your secret keepsake is the teacup, and your cards are:
    1. swap Boris and Dima      (you'd get 45 + keepsake)
    2. swap Agata and Dima      (you'd get 18)
    3. swap Clara and Dima      (you'd get 30)
Which card do you seal? Type a number from 1 to 3.
You leave the table, and the family argues on.
