THE WILL IN THE DOLLS

Four relatives each seal one of three cards in a nesting doll. You see only
the note before yours. Then you tell everyone what yours says, and may lie.

The smallest doll holds the will, which names the heirs of four gifts:
    1st heir  45  dacha 20, ring 12, clock 9, teacup 4
    2nd heir  29  piano 16, violin 11, spoon 2
    3rd heir  19  samovar 13, shawl 6
    4th heir   7  sleigh 7
Each larger doll amends what's inside it:
    swap     two heirs trade all that they have
    halve    the writer takes an heir's 2nd, 4th, ... most valuable heirlooms
    reverse  undoes the note just within, or reads the will backward

You score what you inherit, and 10 more if it includes your secret keepsake.
Before the opening, you may challenge one claim about a note you haven't seen.
A liar pays each challenger 4, a wrong challenger pays the writer 2, and a lie
that nobody challenges earns 3. The most points after four rounds wins.

Type "help" to see this again, or "quit" to end the game. Until you make your
claim, "back" lets you pick another card. Claims and challenges are final.

Boris and Dima share this terminal.

===== Round 1 of 4: Agata, then Boris, then Clara, then Dima =====

Agata seals the smallest doll.
    "My note says to will the gifts to Boris, Agata, Dima and Clara."

Everyone else, look away. Boris, type your name, or "leave" to drop out.

Your turn, Boris. You have the second doll.
  Agata's note says just what was claimed.
  So the gifts are:
    Agata  29  piano, violin and spoon
    Boris  45  dacha, ring, clock and teacup
    Clara   7  sleigh
    Dima   19  samovar and shawl
  Your secret keepsake is the piano, and your cards are:
    1. reverse the note within  (you'd get 7)
    2. halve Dima's gift        (you'd get 51)
    3. swap Agata and Dima      (you'd get 45)
Which card do you seal? Type a number from 1 to 3.
What do you claim? Press Enter for the truth, or bluff with a card's number
or any note, such as "swap boris clara", "halve agata" or "reverse".
<ESC>[H<ESC>[2J<ESC>[3J
Totals: Agata 0, Boris 0, Clara 0, Dima 0.

===== Round 1 of 4: Agata, then Boris, then Clara, then Dima =====

Agata seals the smallest doll.
    "My note says to will the gifts to Boris, Agata, Dima and Clara."

Boris seals the second doll.
    "My note says to halve Agata's gift."

Clara seals the third doll.
    "My note says to halve Agata's gift."

Everyone else, look away. Dima, type your name, or "leave" to drop out.

Your turn, Dima. You have the largest doll.
  Clara's note says just what was claimed.
  If nobody lied before that, the gifts are:
    Agata  16  piano
    Boris  56  dacha, ring, violin, clock and teacup
    Clara   9  sleigh and spoon
    Dima   19  samovar and shawl
  Your secret keepsake is the clock, and your cards are:
    1. reverse the note within  (you'd get 19)
    2. halve Clara's gift       (you'd get 21)
    3. swap Clara and Dima      (you'd get 9)
Which card do you seal? Type a number from 1 to 3.
What do you claim? Press Enter for the truth, or bluff with a card's number
or any note, such as "swap boris clara", "halve agata" or "reverse".
<ESC>[H<ESC>[2J<ESC>[3J
Totals: Agata 0, Boris 0, Clara 0, Dima 0.

===== Round 1 of 4: Agata, then Boris, then Clara, then Dima =====

Agata seals the smallest doll.
    "My note says to will the gifts to Boris, Agata, Dima and Clara."

Boris seals the second doll.
    "My note says to halve Agata's gift."

Clara seals the third doll.
    "My note says to halve Agata's gift."

Dima seals the largest doll.
    "My note says to reverse the note within."

Everyone else, look away. Boris, type your name, or "leave" to drop out.

You saw Agata's note: will the gifts to Boris, Agata, Dima and Clara.
You sealed: swap Agata and Dima.
Do you challenge Clara or Dima? Type a name, or press Enter to pass.
<ESC>[H<ESC>[2J<ESC>[3J
Totals: Agata 0, Boris 0, Clara 0, Dima 0.

===== Round 1 of 4: Agata, then Boris, then Clara, then Dima =====

Agata seals the smallest doll.
    "My note says to will the gifts to Boris, Agata, Dima and Clara."

Boris seals the second doll.
    "My note says to halve Agata's gift."

Clara seals the third doll.
    "My note says to halve Agata's gift."

Dima seals the largest doll.
    "My note says to reverse the note within."

Everyone else, look away. Dima, type your name, or "leave" to drop out.

You saw Clara's note: halve Agata's gift.
You sealed: halve Clara's gift.
Do you challenge Agata or Boris? Type a name, or press Enter to pass.
<ESC>[H<ESC>[2J<ESC>[3J
Totals: Agata 0, Boris 0, Clara 0, Dima 0.

===== Round 1 of 4: Agata, then Boris, then Clara, then Dima =====

Agata seals the smallest doll.
    "My note says to will the gifts to Boris, Agata, Dima and Clara."

Boris seals the second doll.
    "My note says to halve Agata's gift."

Clara seals the third doll.
    "My note says to halve Agata's gift."

Dima seals the largest doll.
    "My note says to reverse the note within."

Agata points at Clara. "That's not what you wrote!"
Boris points at Dima. "That's not what you wrote!"
Clara points at Agata. "That's not what you wrote!"
Dima points at Boris. "That's not what you wrote!"

The dolls are opened, and the notes are read from the smallest outward.

(o) Agata wrote: will the gifts to Boris, Agata, Dima and Clara.
    Boris is left the dacha, ring, clock and teacup.
    Agata is left the piano, violin and spoon.
    Dima is left the samovar and shawl.
    Clara is left the sleigh.
    Agata told the truth, and was wrongly accused by Clara.

((o)) Boris wrote: swap Agata and Dima.
    Agata takes the samovar and shawl from Dima.
    Dima takes the piano, violin and spoon from Agata.
    Boris LIED, and was caught by Dima!

(((o))) Clara wrote: halve Agata's gift.
    Clara takes the shawl from Agata.
    Clara told the truth, and was wrongly accused by Agata.

((((o)))) Dima wrote: halve Clara's gift.
    Dima takes the shawl from Clara.
    Dima LIED, and was caught by Boris!

The inheritance:
    Agata  13  samovar
    Boris  45  dacha, ring, clock and teacup
    Clara   7  sleigh
    Dima   35  piano, violin, shawl and spoon

           heirlooms      keepsake   claim  challenge   round   total
    Agata         13     spoon   .      +2         -2      13      13
    Boris         45     piano   .      -4         +4      45      45
    Clara          7     shawl   .      +2         -2       7       7
    Dima          35     clock   .      -4         +4      35      35

Press Enter to change seats.

===== Round 2 of 4: Boris, then Clara, then Dima, then Agata =====

Everyone else, look away. Boris, type your name, or "leave" to drop out.

Your turn, Boris. You have the smallest doll.
  Your secret keepsake is the piano, and your cards are:
    1. will the gifts to Boris, Agata, Clara and Dima  (you'd get 45)
    2. will the gifts to Boris, Dima, Clara and Agata  (you'd get 45)
    3. will the gifts to Agata, Dima, Clara and Boris  (you'd get 7)
Which card do you seal? Type a number from 1 to 3.
What do you claim? Press Enter for the truth, or bluff with a card's number
or any note, such as "will boris clara agata dima" or "will b c a d".
<ESC>[H<ESC>[2J<ESC>[3J
Totals: Agata 13, Boris 45, Clara 7, Dima 35.

===== Round 2 of 4: Boris, then Clara, then Dima, then Agata =====

Boris seals the smallest doll.
    "My note says to will the gifts to Boris, Agata, Dima and Clara."

Clara seals the second doll.
    "My note says to halve Boris's gift."

Everyone else, look away. Dima, type your name, or "leave" to drop out.

Your turn, Dima. You have the third doll.
  Clara's note says just what was claimed.
  If nobody lied before that, the gifts are:
    Agata  29  piano, violin and spoon
    Boris  29  dacha and clock
    Clara  23  ring, sleigh and teacup
    Dima   19  samovar and shawl
  Your secret keepsake is the clock, and your cards are:
    1. halve Boris's gift       (you'd get 28 + keepsake)
    2. swap Agata and Dima      (you'd get 29)
    3. swap Agata and Clara     (you'd get 19)
Which card do you seal? Type a number from 1 to 3.
What do you claim? Press Enter for the truth, or bluff with a card's number
or any note, such as "swap boris clara", "halve boris" or "reverse".
<ESC>[H<ESC>[2J<ESC>[3J
Totals: Agata 13, Boris 45, Clara 7, Dima 35.

===== Round 2 of 4: Boris, then Clara, then Dima, then Agata =====

Boris seals the smallest doll.
    "My note says to will the gifts to Boris, Agata, Dima and Clara."

Clara seals the second doll.
    "My note says to halve Boris's gift."

Dima seals the third doll.
    "My note says to halve Boris's gift."

Agata seals the largest doll.
    "My note says to swap Clara and Dima."

Everyone else, look away. Boris, type your name, or "leave" to drop out.

You sealed: will the gifts to Boris, Dima, Clara and Agata.
Do you challenge Clara, Dima or Agata? Type a name, or press Enter to pass.
<ESC>[H<ESC>[2J<ESC>[3J
Totals: Agata 13, Boris 45, Clara 7, Dima 35.

===== Round 2 of 4: Boris, then Clara, then Dima, then Agata =====

Boris seals the smallest doll.
    "My note says to will the gifts to Boris, Agata, Dima and Clara."

Clara seals the second doll.
    "My note says to halve Boris's gift."

Dima seals the third doll.
    "My note says to halve Boris's gift."

Agata seals the largest doll.
    "My note says to swap Clara and Dima."

Everyone else, look away. Dima, type your name, or "leave" to drop out.

You saw Clara's note: halve Boris's gift.
You sealed: halve Boris's gift.
Do you challenge Boris or Agata? Type a name, or press Enter to pass.
<ESC>[H<ESC>[2J<ESC>[3J
Totals: Agata 13, Boris 45, Clara 7, Dima 35.

===== Round 2 of 4: Boris, then Clara, then Dima, then Agata =====

Boris seals the smallest doll.
    "My note says to will the gifts to Boris, Agata, Dima and Clara."

Clara seals the second doll.
    "My note says to halve Boris's gift."

Dima seals the third doll.
    "My note says to halve Boris's gift."

Agata seals the largest doll.
    "My note says to swap Clara and Dima."

Dima points at Boris. "That's not what you wrote!"
Agata points at Boris. "That's not what you wrote!"

The dolls are opened, and the notes are read from the smallest outward.

(o) Boris wrote: will the gifts to Boris, Dima, Clara and Agata.
    Boris is left the dacha, ring, clock and teacup.
    Dima is left the piano, violin and spoon.
    Clara is left the samovar and shawl.
    Agata is left the sleigh.
    Boris LIED, and was caught by Dima and Agata!

((o)) Clara wrote: halve Boris's gift.
    Clara takes the ring and teacup from Boris.
    Clara told the truth.

(((o))) Dima wrote: halve Boris's gift.
    Dima takes the clock from Boris.
    Dima told the truth.

((((o)))) Agata wrote: swap Clara and Dima.
    Clara takes the piano, violin, clock and spoon from Dima.
    Dima takes the samovar, ring, shawl and teacup from Clara.
    Agata told the truth.

The inheritance:
    Agata   7  sleigh
    Boris  20  dacha
    Clara  38  piano, violin, clock and spoon
    Dima   35  samovar, ring, shawl and teacup

           heirlooms      keepsake   claim  challenge   round   total
    Boris         20     piano   .      -8          .      12      57
    Clara         38   samovar   .       .          .      38      45
    Dima          35     clock   .       .         +4      39      74
    Agata          7     piano   .       .         +4      11      24

Press Enter to change seats.

===== Round 3 of 4: Clara, then Dima, then Agata, then Boris =====

Clara seals the smallest doll.
    "My note says to will the gifts to Clara, Agata, Boris and Dima."

Everyone else, look away. Dima, type your name, or "leave" to drop out.

Your turn, Dima. You have the second doll.
  Clara lied! The note says to will the gifts to Dima, Clara, Agata and Boris.
  So the gifts are:
    Agata  19  samovar and shawl
    Boris   7  sleigh
    Clara  29  piano, violin and spoon
    Dima   45  dacha, ring, clock and teacup
  Your secret keepsake is the spoon, and your cards are:
    1. swap Boris and Clara     (you'd get 45)
    2. halve Boris's gift       (you'd get 45)
    3. reverse the note within  (you'd get 7)
Which card do you seal? Type a number from 1 to 3.
What do you claim? Press Enter for the truth, or bluff with a card's number
or any note, such as "swap boris clara", "halve clara" or "reverse".
<ESC>[H<ESC>[2J<ESC>[3J
Totals: Agata 24, Boris 57, Clara 45, Dima 74.

===== Round 3 of 4: Clara, then Dima, then Agata, then Boris =====

Clara seals the smallest doll.
    "My note says to will the gifts to Clara, Agata, Boris and Dima."

Dima seals the second doll.
    "My note says to reverse the note within."

Agata seals the third doll.
    "My note says to halve Boris's gift."

Everyone else, look away. Boris, type your name, or "leave" to drop out.

Your turn, Boris. You have the largest doll.
  Agata's note says just what was claimed.
  If nobody lied before that, the gifts are:
    Agata  30  samovar, violin and shawl
    Boris  18  piano and spoon
    Clara   7  sleigh
    Dima   45  dacha, ring, clock and teacup
  Your secret keepsake is the teacup, and your cards are:
    1. halve Agata's gift       (you'd get 29)
    2. swap Agata and Clara     (you'd get 18)
    3. halve Clara's gift       (you'd get 18)
Which card do you seal? Type a number from 1 to 3.
What do you claim? Press Enter for the truth, or bluff with a card's number
or any note, such as "swap boris clara", "halve clara" or "reverse".
<ESC>[H<ESC>[2J<ESC>[3J
Totals: Agata 24, Boris 57, Clara 45, Dima 74.

===== Round 3 of 4: Clara, then Dima, then Agata, then Boris =====

Clara seals the smallest doll.
    "My note says to will the gifts to Clara, Agata, Boris and Dima."

Dima seals the second doll.
    "My note says to reverse the note within."

Agata seals the third doll.
    "My note says to halve Boris's gift."

Boris seals the largest doll.
    "My note says to halve Agata's gift."

Everyone else, look away. Dima, type your name, or "leave" to drop out.

You saw Clara's note: will the gifts to Dima, Clara, Agata and Boris.
You sealed: swap Boris and Clara.
Do you challenge Agata or Boris? Type a name, or press Enter to pass.
<ESC>[H<ESC>[2J<ESC>[3J
Totals: Agata 24, Boris 57, Clara 45, Dima 74.

===== Round 3 of 4: Clara, then Dima, then Agata, then Boris =====

Clara seals the smallest doll.
    "My note says to will the gifts to Clara, Agata, Boris and Dima."

Dima seals the second doll.
    "My note says to reverse the note within."

Agata seals the third doll.
    "My note says to halve Boris's gift."

Boris seals the largest doll.
    "My note says to halve Agata's gift."

Everyone else, look away. Boris, type your name, or "leave" to drop out.

You saw Agata's note: halve Boris's gift.
You sealed: halve Agata's gift.
Do you challenge Clara or Dima? Type a name, or press Enter to pass.
<ESC>[H<ESC>[2J<ESC>[3J
Totals: Agata 24, Boris 57, Clara 45, Dima 74.

===== Round 3 of 4: Clara, then Dima, then Agata, then Boris =====

Clara seals the smallest doll.
    "My note says to will the gifts to Clara, Agata, Boris and Dima."

Dima seals the second doll.
    "My note says to reverse the note within."

Agata seals the third doll.
    "My note says to halve Boris's gift."

Boris seals the largest doll.
    "My note says to halve Agata's gift."

Clara points at Dima. "That's not what you wrote!"
Agata points at Clara. "That's not what you wrote!"

The dolls are opened, and the notes are read from the smallest outward.

(o) Clara wrote: will the gifts to Dima, Clara, Agata and Boris.
    Dima is left the dacha, ring, clock and teacup.
    Clara is left the piano, violin and spoon.
    Agata is left the samovar and shawl.
    Boris is left the sleigh.
    Clara LIED, and was caught by Agata!

((o)) Dima wrote: swap Boris and Clara.
    Boris takes the piano, violin and spoon from Clara.
    Clara takes the sleigh from Boris.
    Dima LIED, and was caught by Clara!

(((o))) Agata wrote: halve Boris's gift.
    Agata takes the violin from Boris.
    Agata told the truth.

((((o)))) Boris wrote: halve Agata's gift.
    Boris takes the violin from Agata.
    Boris told the truth.

The inheritance:
    Agata  19  samovar and shawl
    Boris  29  piano, violin and spoon
    Clara   7  sleigh
    Dima   45  dacha, ring, clock and teacup

           heirlooms      keepsake   claim  challenge   round   total
    Clara          7    violin   .      -4         +4       7      52
    Dima          45     spoon   .      -4          .      41     115
    Agata         19     piano   .       .         +4      23      47
    Boris         29    teacup   .       .          .      29      86

Press Enter to change seats.

===== Round 4 of 4: Dima, then Agata, then Boris, then Clara =====

Everyone else, look away. Dima, type your name, or "leave" to drop out.

Your turn, Dima. You have the smallest doll.
  Your secret keepsake is the teacup, and your cards are:
    1. will the gifts to Dima, Agata, Boris and Clara  (you'd get 45 + keepsake)
    2. will the gifts to Clara, Dima, Agata and Boris  (you'd get 29)
    3. will the gifts to Clara, Boris, Dima and Agata  (you'd get 19)
Which card do you seal? Type a number from 1 to 3.
What do you claim? Press Enter for the truth, or bluff with a card's number
or any note, such as "will boris clara agata dima" or "will b c a d".
<ESC>[H<ESC>[2J<ESC>[3J
Totals: Agata 47, Boris 86, Clara 52, Dima 115.

===== Round 4 of 4: Dima, then Agata, then Boris, then Clara =====

Dima seals the smallest doll.
    "My note says to will the gifts to Clara, Dima, Agata and Boris."

Agata seals the second doll.
    "My note says to swap Agata and Dima."

Everyone else, look away. Boris, type your name, or "leave" to drop out.

Your turn, Boris. You have the third doll.
  Agata's note says just what was claimed.
  If nobody lied before that, the gifts are:
    Agata  29  piano, violin and spoon
    Boris   7  sleigh
    Clara  45  dacha, ring, clock and teacup
    Dima   19  samovar and shawl
  Your secret keepsake is the spoon, and your cards are:
    1. swap Agata and Clara     (you'd get 7)
    2. swap Clara and Dima      (you'd get 7)
    3. halve Dima's gift        (you'd get 13)
Which card do you seal? Type a number from 1 to 3.
What do you claim? Press Enter for the truth, or bluff with a card's number
or any note, such as "swap boris clara", "halve dima" or "reverse".
<ESC>[H<ESC>[2J<ESC>[3J
Totals: Agata 47, Boris 86, Clara 52, Dima 115.

===== Round 4 of 4: Dima, then Agata, then Boris, then Clara =====

Dima seals the smallest doll.
    "My note says to will the gifts to Clara, Dima, Agata and Boris."

Agata seals the second doll.
    "My note says to swap Agata and Dima."

Boris seals the third doll.
    "My note says to halve Clara's gift."

Clara seals the largest doll.
    "My note says to halve Agata's gift."

Everyone else, look away. Dima, type your name, or "leave" to drop out.

You sealed: will the gifts to Clara, Dima, Agata and Boris.
Do you challenge Agata, Boris or Clara? Type a name, or press Enter to pass.
<ESC>[H<ESC>[2J<ESC>[3J
Totals: Agata 47, Boris 86, Clara 52, Dima 115.

===== Round 4 of 4: Dima, then Agata, then Boris, then Clara =====

Dima seals the smallest doll.
    "My note says to will the gifts to Clara, Dima, Agata and Boris."

Agata seals the second doll.
    "My note says to swap Agata and Dima."

Boris seals the third doll.
    "My note says to halve Clara's gift."

Clara seals the largest doll.
    "My note says to halve Agata's gift."

Everyone else, look away. Boris, type your name, or "leave" to drop out.

You saw Agata's note: swap Agata and Dima.
You sealed: halve Dima's gift.
Do you challenge Dima or Clara? Type a name, or press Enter to pass.
<ESC>[H<ESC>[2J<ESC>[3J
Totals: Agata 47, Boris 86, Clara 52, Dima 115.

===== Round 4 of 4: Dima, then Agata, then Boris, then Clara =====

Dima seals the smallest doll.
    "My note says to will the gifts to Clara, Dima, Agata and Boris."

Agata seals the second doll.
    "My note says to swap Agata and Dima."

Boris seals the third doll.
    "My note says to halve Clara's gift."

Clara seals the largest doll.
    "My note says to halve Agata's gift."

Dima points at Agata. "That's not what you wrote!"
Clara points at Agata. "That's not what you wrote!"

The dolls are opened, and the notes are read from the smallest outward.

(o) Dima wrote: will the gifts to Clara, Dima, Agata and Boris.
    Clara is left the dacha, ring, clock and teacup.
    Dima is left the piano, violin and spoon.
    Agata is left the samovar and shawl.
    Boris is left the sleigh.
    Dima told the truth.

((o)) Agata wrote: swap Agata and Dima.
    Agata takes the piano, violin and spoon from Dima.
    Dima takes the samovar and shawl from Agata.
    Agata told the truth, and was wrongly accused by Dima and Clara.

(((o))) Boris wrote: halve Dima's gift.
    Boris takes the shawl from Dima.
    Boris LIED, and got away with it!

((((o)))) Clara wrote: halve Agata's gift.
    Clara takes the violin from Agata.
    Clara told the truth.

The inheritance:
    Agata  18  piano and spoon
    Boris  13  sleigh and shawl
    Clara  56  dacha, ring, violin, clock and teacup
    Dima   13  samovar

           heirlooms      keepsake   claim  challenge   round   total
    Dima          13    teacup   .       .         -2      11     126
    Agata         18    teacup   .      +4          .      22      69
    Boris         13     spoon   .      +3          .      16     102
    Clara         56     shawl   .       .         -2      54     106

Dima wins, with 126 points.
