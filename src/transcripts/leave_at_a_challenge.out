THE WILL IN THE DOLLS

Four relatives each seal one of three cards in a nesting doll. You see only
the note before yours. Then you tell everyone what yours says, and may lie.

The smallest doll holds the will, which names the heirs of four gifts:
    1st heir  45  dacha 20, ring 12, clock 9, teacup 4
    2nd heir  29  piano 16, violin 11, spoon 2
    3rd heir  19  samovar 13, shawl 6
    4th heir   7  sleigh 7
Each larger doll amends what's inside it:
    swap     two heirs trade all that they have
    halve    the writer takes an heir's 2nd, 4th, ... most valuable heirlooms
    reverse  undoes the note just within, or reads the will backward

You score what you inherit, and 10 more if it includes your secret keepsake.
Before the opening, you may challenge one claim about a note you haven't seen.
A liar pays each challenger 4, a wrong challenger pays the writer 2, and a lie
that nobody challenges earns 3. The most points after four rounds wins.

Type "help" to see this again, or "quit" to end the game. Until you make your
claim, "back" lets you pick another card. Claims and challenges are final.

Agata and Boris share this terminal.

===== Round 1 of 4: Agata, then Boris, then Clara, then Dima =====

Everyone else, look away. Agata, type your name, or "leave" to drop out.

Your turn, Agata. You have the smallest doll.
  Your secret keepsake is the ring, and your cards are:
    1. will the gifts to Clara, Dima, Agata and Boris  (you'd get 19)
    2. will the gifts to Clara, Agata, Boris and Dima  (you'd get 29)
    3. will the gifts to Clara, Boris, Agata and Dima  (you'd get 19)
Which card do you seal? Type a number from 1 to 3.
What do you claim? Press Enter for the truth, or bluff with a card's number
or any note, such as "will boris clara agata dima" or "will b c a d".
<ESC>[H<ESC>[2J<ESC>[3J
Totals: Agata 0, Boris 0, Clara 0, Dima 0.

===== Round 1 of 4: Agata, then Boris, then Clara, then Dima =====

Agata seals the smallest doll.
    "My note says to will the gifts to Clara, Agata, Boris and Dima."

Everyone else, look away. Boris, type your name, or "leave" to drop out.

Your turn, Boris. You have the second doll.
  Agata lied! The note says to will the gifts to Clara, Dima, Agata and Boris.
  So the gifts are:
    Agata  19  samovar and shawl
    Boris   7  sleigh
    Clara  45  dacha, ring, clock and teacup
    Dima   29  piano, violin and spoon
  Your secret keepsake is the ring, and your cards are:
    1. halve Agata's gift       (you'd get 13)
    2. swap Agata and Dima      (you'd get 7)
    3. swap Agata and Clara     (you'd get 7)
Which card do you seal? Type a number from 1 to 3.
What do you claim? Press Enter for the truth, or bluff with a card's number
or any note, such as "swap boris clara", "halve agata" or "reverse".
<ESC>[H<ESC>[2J<ESC>[3J
Totals: Agata 0, Boris 0, Clara 0, Dima 0.

===== Round 1 of 4: Agata, then Boris, then Clara, then Dima =====

Agata seals the smallest doll.
    "My note says to will the gifts to Clara, Agata, Boris and Dima."

Boris seals the second doll.
    "My note says to swap Agata and Dima."

Clara seals the third doll.
    "My note says to reverse the note within."

Dima seals the largest doll.
    "My note says to swap Boris and Dima."

Everyone else, look away. Agata, type your name, or "leave" to drop out.

You sealed: will the gifts to Clara, Dima, Agata and Boris.
Do you challenge Boris, Clara or Dima? Type a name, or press Enter to pass.
<ESC>[H<ESC>[2J<ESC>[3J
Totals: Agata 0, Boris 0, Clara 0, Dima 0.

===== Round 1 of 4: Agata, then Boris, then Clara, then Dima =====

Agata seals the smallest doll.
    "My note says to will the gifts to Clara, Agata, Boris and Dima."

Boris seals the second doll.
    "My note says to swap Agata and Dima."

Clara seals the third doll.
    "My note says to reverse the note within."

Dima seals the largest doll.
    "My note says to swap Boris and Dima."

Everyone else, look away. Boris, type your name, or "leave" to drop out.
Boris leaves the table, and a computer takes over.

Agata points at Clara. "That's not what you wrote!"
Clara points at Dima. "That's not what you wrote!"
Dima points at Boris. "That's not what you wrote!"

The dolls are opened, and the notes are read from the smallest outward.

(o) Agata wrote: will the gifts to Clara, Dima, Agata and Boris.
    Clara is left the dacha, ring, clock and teacup.
    Dima is left the piano, violin and spoon.
    Agata is left the samovar and shawl.
    Boris is left the sleigh.
    Agata LIED, and got away with it!

((o)) Boris wrote: halve Agata's gift.
    Boris takes the shawl from Agata.
    Boris LIED, and was caught by Dima!

(((o))) Clara wrote: reverse the note within.
    Boris's note is undone.
    Agata takes the shawl from Boris.
    Clara told the truth, and was wrongly accused by Agata.

((((o)))) Dima wrote: reverse the note within.
    Boris's note stands again.
    Boris takes the shawl from Agata.
    Dima LIED, and was caught by Clara!

The inheritance:
    Agata  13  samovar
    Boris  13  sleigh and shawl
    Clara  45  dacha, ring, clock and teacup
    Dima   29  piano, violin and spoon

           heirlooms      keepsake   claim  challenge   round   total
    Agata         13      ring   .      +3         -2      14      14
    Boris         13      ring   .      -4          .       9       9
    Clara         45     spoon   .      +2         +4      51      51
    Dima          29    teacup   .      -4         +4      29      29

Press Enter to change seats.

===== Round 2 of 4: Boris, then Clara, then Dima, then Agata =====

Boris seals the smallest doll.
    "My note says to will the gifts to Boris, Agata, Clara and Dima."

Clara seals the second doll.
    "My note says to halve Agata's gift."

Dima seals the third doll.
    "My note says to swap Boris and Dima."

Your turn, Agata. You have the largest doll.
  Dima's note says just what was claimed.
  If nobody lied before that, the gifts are:
    Agata  18  piano and spoon
    Boris   7  sleigh
    Clara  30  samovar, violin and shawl
    Dima   45  dacha, ring, clock and teacup
  Your secret keepsake is the teacup, and your cards are:
    1. halve Clara's gift       (you'd get 29)
    2. reverse the note within  (you'd get 18)
    3. swap Agata and Dima      (you'd get 45 + keepsake)
Which card do you seal? Type a number from 1 to 3.
You leave the table, and the family argues on.
