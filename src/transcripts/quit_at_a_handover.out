THE WILL IN THE DOLLS

Four relatives each seal one of three cards in a nesting doll. You see only
the note before yours. Then you tell everyone what yours says, and may lie.

The smallest doll holds the will, which names the heirs of four gifts:
    1st heir  45  dacha 20, ring 12, clock 9, teacup 4
    2nd heir  29  piano 16, violin 11, spoon 2
    3rd heir  19  samovar 13, shawl 6
    4th heir   7  sleigh 7
Each larger doll amends what's inside it:
    swap     two heirs trade all that they have
    halve    the writer takes an heir's 2nd, 4th, ... most valuable heirlooms
    reverse  undoes the note just within, or reads the will backward

You score what you inherit, and 10 more if it includes your secret keepsake.
Before the opening, you may challenge one claim about a note you haven't seen.
A liar pays each challenger 4, a wrong challenger pays the writer 2, and a lie
that nobody challenges earns 3. The most points after four rounds wins.

Type "help" to see this again, or "quit" to end the game. Until you make your
claim, "back" lets you pick another card. Claims and challenges are final.

Agata, Boris, Clara and Dima share this terminal.

===== Round 1 of 4: Agata, then Boris, then Clara, then Dima =====

Everyone else, look away. Agata, type your name, or "leave" to drop out.

Your turn, Agata. You have the smallest doll.
  Your secret keepsake is the spoon, and your cards are:
    1. will the gifts to Boris, Agata, Dima and Clara  (you'd get 29 + keepsake)
    2. will the gifts to Dima, Agata, Clara and Boris  (you'd get 29 + keepsake)
    3. will the gifts to Dima, Boris, Clara and Agata  (you'd get 7)
Which card do you seal? Type a number from 1 to 3.
What do you claim? Press Enter for the truth, or bluff with a card's number
or any note, such as "will boris clara agata dima" or "will b c a d".
<ESC>[H<ESC>[2J<ESC>[3J
Totals: Agata 0, Boris 0, Clara 0, Dima 0.

===== Round 1 of 4: Agata, then Boris, then Clara, then Dima =====

Agata seals the smallest doll.
    "My note says to will the gifts to Dima, Clara, Boris and Agata."

Everyone else, look away. Boris, type your name, or "leave" to drop out.

Your turn, Boris. You have the second doll.
  Agata lied! The note says to will the gifts to Boris, Agata, Dima and Clara.
  So the gifts are:
    Agata  29  piano, violin and spoon
    Boris  45  dacha, ring, clock and teacup
    Clara   7  sleigh
    Dima   19  samovar and shawl
  Your secret keepsake is the teacup, and your cards are:
    1. swap Agata and Dima      (you'd get 45 + keepsake)
    2. swap Boris and Clara     (you'd get 7)
    3. halve Clara's gift       (you'd get 45 + keepsake)
Which card do you seal? Type a number from 1 to 3.
What do you claim? Press Enter for the truth, or bluff with a card's number
or any note, such as "swap boris clara", "halve agata" or "reverse".
<ESC>[H<ESC>[2J<ESC>[3J
Totals: Agata 0, Boris 0, Clara 0, Dima 0.

===== Round 1 of 4: Agata, then Boris, then Clara, then Dima =====

Agata seals the smallest doll.
    "My note says to will the gifts to Dima, Clara, Boris and Agata."

Boris seals the second doll.
    "My note says to swap Boris and Clara."

Everyone else, look away. Clara, type your name, or "leave" to drop out.

Your turn, Clara. You have the third doll.
  Boris's note says just what was claimed.
  If nobody lied before that, the gifts are:
    Agata   7  sleigh
    Boris  29  piano, violin and spoon
    Clara  19  samovar and shawl
    Dima   45  dacha, ring, clock and teacup
  Your secret keepsake is the piano, and your cards are:
    1. swap Clara and Dima      (you'd get 45)
    2. halve Boris's gift       (you'd get 30)
    3. reverse the note within  (you'd get 29 + keepsake)
Which card do you seal? Type a number from 1 to 3.
What do you claim? Press Enter for the truth, or bluff with a card's number
or any note, such as "swap boris clara", "halve agata" or "reverse".
<ESC>[H<ESC>[2J<ESC>[3J
Totals: Agata 0, Boris 0, Clara 0, Dima 0.

===== Round 1 of 4: Agata, then Boris, then Clara, then Dima =====

Agata seals the smallest doll.
    "My note says to will the gifts to Dima, Clara, Boris and Agata."

Boris seals the second doll.
    "My note says to swap Boris and Clara."

Clara seals the third doll.
    "My note says to swap Clara and Dima."

Everyone else, look away. Dima, type your name, or "leave" to drop out.

Your turn, Dima. You have the largest doll.
  Clara lied! The note says to reverse the note within.
  If nobody lied before that, the gifts are:
    Agata   7  sleigh
    Boris  19  samovar and shawl
    Clara  29  piano, violin and spoon
    Dima   45  dacha, ring, clock and teacup
  Your secret keepsake is the ring, and your cards are:
    1. halve Boris's gift       (you'd get 51 + keepsake)
    2. swap Agata and Clara     (you'd get 45 + keepsake)
    3. halve Agata's gift       (you'd get 45 + keepsake)
Which card do you seal? Type a number from 1 to 3.
What do you claim? Press Enter for the truth, or bluff with a card's number
or any note, such as "swap boris clara", "halve agata" or "reverse".
<ESC>[H<ESC>[2J<ESC>[3J
Totals: Agata 0, Boris 0, Clara 0, Dima 0.

===== Round 1 of 4: Agata, then Boris, then Clara, then Dima =====

Agata seals the smallest doll.
    "My note says to will the gifts to Dima, Clara, Boris and Agata."

Boris seals the second doll.
    "My note says to swap Boris and Clara."

Clara seals the third doll.
    "My note says to swap Clara and Dima."

Dima seals the largest doll.
    "My note says to halve Boris's gift."

Everyone else, look away. Agata, type your name, or "leave" to drop out.

You sealed: will the gifts to Boris, Agata, Dima and Clara.
Do you challenge Boris, Clara or Dima? Type a name, or press Enter to pass.
<ESC>[H<ESC>[2J<ESC>[3J
Totals: Agata 0, Boris 0, Clara 0, Dima 0.

===== Round 1 of 4: Agata, then Boris, then Clara, then Dima =====

Agata seals the smallest doll.
    "My note says to will the gifts to Dima, Clara, Boris and Agata."

Boris seals the second doll.
    "My note says to swap Boris and Clara."

Clara seals the third doll.
    "My note says to swap Clara and Dima."

Dima seals the largest doll.
    "My note says to halve Boris's gift."

Everyone else, look away. Boris, type your name, or "leave" to drop out.

You saw Agata's note: will the gifts to Boris, Agata, Dima and Clara.
You sealed: swap Boris and Clara.
Do you challenge Clara or Dima? Type a name, or press Enter to pass.
<ESC>[H<ESC>[2J<ESC>[3J
Totals: Agata 0, Boris 0, Clara 0, Dima 0.

===== Round 1 of 4: Agata, then Boris, then Clara, then Dima =====

Agata seals the smallest doll.
    "My note says to will the gifts to Dima, Clara, Boris and Agata."

Boris seals the second doll.
    "My note says to swap Boris and Clara."

Clara seals the third doll.
    "My note says to swap Clara and Dima."

Dima seals the largest doll.
    "My note says to halve Boris's gift."

Everyone else, look away. Clara, type your name, or "leave" to drop out.

You saw Boris's note: swap Boris and Clara.
You sealed: reverse the note within.
Do you challenge Agata or Dima? Type a name, or press Enter to pass.
<ESC>[H<ESC>[2J<ESC>[3J
Totals: Agata 0, Boris 0, Clara 0, Dima 0.

===== Round 1 of 4: Agata, then Boris, then Clara, then Dima =====

Agata seals the smallest doll.
    "My note says to will the gifts to Dima, Clara, Boris and Agata."

Boris seals the second doll.
    "My note says to swap Boris and Clara."

Clara seals the third doll.
    "My note says to swap Clara and Dima."

Dima seals the largest doll.
    "My note says to halve Boris's gift."

Everyone else, look away. Dima, type your name, or "leave" to drop out.

You saw Clara's note: reverse the note within.
You sealed: halve Boris's gift.
Do you challenge Agata or Boris? Type a name, or press Enter to pass.
<ESC>[H<ESC>[2J<ESC>[3J
Totals: Agata 0, Boris 0, Clara 0, Dima 0.

===== Round 1 of 4: Agata, then Boris, then Clara, then Dima =====

Agata seals the smallest doll.
    "My note says to will the gifts to Dima, Clara, Boris and Agata."

Boris seals the second doll.
    "My note says to swap Boris and Clara."

Clara seals the third doll.
    "My note says to swap Clara and Dima."

Dima seals the largest doll.
    "My note says to halve Boris's gift."

Agata points at Clara. "That's not what you wrote!"
Clara points at Agata. "That's not what you wrote!"
Dima points at Boris. "That's not what you wrote!"

The dolls are opened, and the notes are read from the smallest outward.

(o) Agata wrote: will the gifts to Boris, Agata, Dima and Clara.
    Boris is left the dacha, ring, clock and teacup.
    Agata is left the piano, violin and spoon.
    Dima is left the samovar and shawl.
    Clara is left the sleigh.
    Agata LIED, and was caught by Clara!

((o)) Boris wrote: swap Boris and Clara.
    Boris takes the sleigh from Clara.
    Clara takes the dacha, ring, clock and teacup from Boris.
    Boris told the truth, and was wrongly accused by Dima.

(((o))) Clara wrote: reverse the note within.
    Boris's note is undone.
    Boris takes the dacha, ring, clock and teacup from Clara.
    Clara takes the sleigh from Boris.
    Clara LIED, and was caught by Agata!

((((o)))) Dima wrote: halve Boris's gift.
    Dima takes the ring and teacup from Boris.
    Dima told the truth.

The inheritance:
    Agata  29  piano, violin and spoon
    Boris  29  dacha and clock
    Clara   7  sleigh
    Dima   35  samovar, ring, shawl and teacup

           heirlooms      keepsake   claim  challenge   round   total
    Agata         29     spoon +10      -4         +4      39      39
    Boris         29    teacup   .      +2          .      31      31
    Clara          7     piano   .      -4         +4       7       7
    Dima          35      ring +10       .         -2      43      43

Press Enter to change seats.

===== Round 2 of 4: Boris, then Clara, then Dima, then Agata =====

Everyone else, look away. Boris, type your name, or "leave" to drop out.

Your turn, Boris. You have the smallest doll.
  Your secret keepsake is the ring, and your cards are:
    1. will the gifts to Dima, Agata, Boris and Clara  (you'd get 19)
    2. will the gifts to Agata, Dima, Boris and Clara  (you'd get 19)
    3. will the gifts to Agata, Boris, Dima and Clara  (you'd get 29)
Which card do you seal? Type a number from 1 to 3.
What do you claim? Press Enter for the truth, or bluff with a card's number
or any note, such as "will boris clara agata dima" or "will b c a d".
<ESC>[H<ESC>[2J<ESC>[3J
Totals: Agata 39, Boris 31, Clara 7, Dima 43.

===== Round 2 of 4: Boris, then Clara, then Dima, then Agata =====

Boris seals the smallest doll.
    "My note says to will the gifts to Agata, Boris, Dima and Clara."

Everyone else, look away. Clara, type your name, or "leave" to drop out.
You leave the table, and the family argues on.
