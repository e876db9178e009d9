THE WILL IN THE DOLLS

Four relatives each seal one of three cards in a nesting doll. You see only
the note before yours. Then you tell everyone what yours says, and may lie.

The smallest doll holds the will, which names the heirs of four gifts:
    1st heir  45  dacha 20, ring 12, clock 9, teacup 4
    2nd heir  29  piano 16, violin 11, spoon 2
    3rd heir  19  samovar 13, shawl 6
    4th heir   7  sleigh 7
Each larger doll amends what's inside it:
    swap     two heirs trade all that they have
    halve    the writer takes an heir's 2nd, 4th, ... most valuable heirlooms
    reverse  undoes the note just within, or reads the will backward

You score what you inherit, and 10 more if it includes your secret keepsake.
Before the opening, you may challenge one claim about a note you haven't seen.
A liar pays each challenger 4, a wrong challenger pays the writer 2, and a lie
that nobody challenges earns 3. The most points after four rounds wins.

Type "help" to see this again, or "quit" to end the game. Until you make your
claim, "back" lets you pick another card. Claims and challenges are final.

Agata, Boris and Clara share this terminal.

===== Round 1 of 4: Agata, then Boris, then Clara, then Dima =====

Everyone else, look away. Agata, type your name, or "leave" to drop out.

Your turn, Agata. You have the smallest doll.
  Your secret keepsake is the ring, and your cards are:
    1. will the gifts to Agata, Boris, Clara and Dima  (you'd get 45 + keepsake)
    2. will the gifts to Dima, Agata, Clara and Boris  (you'd get 29)
    3. will the gifts to Clara, Dima, Agata and Boris  (you'd get 19)
Which card do you seal? Type a number from 1 to 3.
What do you claim? Press Enter for the truth, or bluff with a card's number
or any note, such as "will boris clara agata dima" or "will b c a d".
<ESC>[H<ESC>[2J<ESC>[3J
Totals: Agata 0, Boris 0, Clara 0, Dima 0.

===== Round 1 of 4: Agata, then Boris, then Clara, then Dima =====

Agata seals the smallest doll.
    "My note says to will the gifts to Agata, Boris, Clara and Dima."

Everyone else, look away. Boris, type your name, or "leave" to drop out.

Your turn, Boris. You have the second doll.
  Agata lied! The note says to will the gifts to Clara, Dima, Agata and Boris.
  So the gifts are:
    Agata  19  samovar and shawl
    Boris   7  sleigh
    Clara  45  dacha, ring, clock and teacup
    Dima   29  piano, violin and spoon
  Your secret keepsake is the violin, and your cards are:
    1. halve Clara's gift       (you'd get 23)
    2. swap Agata and Clara     (you'd get 7)
    3. reverse the note within  (you'd get 45)
Which card do you seal? Type a number from 1 to 3.
What do you claim? Press Enter for the truth, or bluff with a card's number
or any note, such as "swap boris clara", "halve agata" or "reverse".
<ESC>[H<ESC>[2J<ESC>[3J
Totals: Agata 0, Boris 0, Clara 0, Dima 0.

===== Round 1 of 4: Agata, then Boris, then Clara, then Dima =====

Agata seals the smallest doll.
    "My note says to will the gifts to Agata, Boris, Clara and Dima."

Boris seals the second doll.
    "My note says to reverse the note within."

Everyone else, look away. Clara, type your name, or "leave" to drop out.

Your turn, Clara. You have the third doll.
  Boris's note says just what was claimed.
  If nobody lied before that, the gifts are:
    Agata   7  sleigh
    Boris  19  samovar and shawl
    Clara  29  piano, violin and spoon
    Dima   45  dacha, ring, clock and teacup
  Your secret keepsake is the sleigh, and your cards are:
    1. reverse the note within  (you'd get 19)
    2. swap Agata and Dima      (you'd get 29)
    3. swap Boris and Dima      (you'd get 29)
Which card do you seal? Type a number from 1 to 3.
What do you claim? Press Enter for the truth, or bluff with a card's number
or any note, such as "swap boris clara", "halve agata" or "reverse".
<ESC>[H<ESC>[2J<ESC>[3J
Totals: Agata 0, Boris 0, Clara 0, Dima 0.

===== Round 1 of 4: Agata, then Boris, then Clara, then Dima =====

Agata seals the smallest doll.
    "My note says to will the gifts to Agata, Boris, Clara and Dima."

Boris seals the second doll.
    "My note says to reverse the note within."

Clara seals the third doll.
    "My note says to swap Agata and Dima."

Dima seals the largest doll.
    "My note says to reverse the note within."

Everyone else, look away. Agata, type your name, or "leave" to drop out.

You sealed: will the gifts to Clara, Dima, Agata and Boris.
Do you challenge Boris, Clara or Dima? Type a name, or press Enter to pass.
<ESC>[H<ESC>[2J<ESC>[3J
Totals: Agata 0, Boris 0, Clara 0, Dima 0.

===== Round 1 of 4: Agata, then Boris, then Clara, then Dima =====

Agata seals the smallest doll.
    "My note says to will the gifts to Agata, Boris, Clara and Dima."

Boris seals the second doll.
    "My note says to reverse the note within."

Clara seals the third doll.
    "My note says to swap Agata and Dima."

Dima seals the largest doll.
    "My note says to reverse the note within."

Everyone else, look away. Boris, type your name, or "leave" to drop out.
Boris leaves the table, and a computer takes over.

Everyone else, look away. Clara, type your name, or "leave" to drop out.

You saw Boris's note: reverse the note within.
You sealed: reverse the note within.
Do you challenge Agata or Dima? Type a name, or press Enter to pass.
<ESC>[H<ESC>[2J<ESC>[3J
Totals: Agata 0, Boris 0, Clara 0, Dima 0.

===== Round 1 of 4: Agata, then Boris, then Clara, then Dima =====

Agata seals the smallest doll.
    "My note says to will the gifts to Agata, Boris, Clara and Dima."

Boris seals the second doll.
    "My note says to reverse the note within."

Clara seals the third doll.
    "My note says to swap Agata and Dima."

Dima seals the largest doll.
    "My note says to reverse the note within."

Agata points at Clara. "That's not what you wrote!"
Clara points at Agata. "That's not what you wrote!"
Dima points at Boris. "That's not what you wrote!"

The dolls are opened, and the notes are read from the smallest outward.

(o) Agata wrote: will the gifts to Clara, Dima, Agata and Boris.
    Clara is left the dacha, ring, clock and teacup.
    Dima is left the piano, violin and spoon.
    Agata is left the samovar and shawl.
    Boris is left the sleigh.
    Agata LIED, and was caught by Clara!

((o)) Boris wrote: reverse the note within.
    The will is read backward.
    Agata takes the piano, violin and spoon from Dima.
    Boris takes the dacha, ring, clock and teacup from Clara.
    Clara takes the sleigh from Boris.
    Dima takes the samovar and shawl from Agata.
    Boris told the truth, and was wrongly accused by Dima.

(((o))) Clara wrote: reverse the note within.
    The will is read forward again.
    Agata takes the samovar and shawl from Dima.
    Boris takes the sleigh from Clara.
    Clara takes the dacha, ring, clock and teacup from Boris.
    Dima takes the piano, violin and spoon from Agata.
    Clara LIED, and was caught by Agata!

((((o)))) Dima wrote: reverse the note within.
    The will is read backward.
    Agata takes the piano, violin and spoon from Dima.
    Boris takes the dacha, ring, clock and teacup from Clara.
    Clara takes the sleigh from Boris.
    Dima takes the samovar and shawl from Agata.
    Dima told the truth.

The inheritance:
    Agata  29  piano, violin and spoon
    Boris  45  dacha, ring, clock and teacup
    Clara   7  sleigh
    Dima   19  samovar and shawl

           heirlooms      keepsake   claim  challenge   round   total
    Agata         29      ring   .      -4         +4      29      29
    Boris         45    violin   .      +2          .      47      47
    Clara          7    sleigh +10      -4         +4      17      17
    Dima          19     clock   .       .         -2      17      17

Press Enter to change seats.

===== Round 2 of 4: Boris, then Clara, then Dima, then Agata =====

Boris seals the smallest doll.
    "My note says to will the gifts to Dima, Agata, Boris and Clara."

Everyone else, look away. Clara, type your name, or "leave" to drop out.

Your turn, Clara. You have the second doll.
  Boris's note says just what was claimed.
  So the gifts are:
    Agata  29  piano, violin and spoon
    Boris  19  samovar and shawl
    Clara   7  sleigh
    Dima   45  dacha, ring, clock and teacup
  Your secret keepsake is the sleigh, and your cards are:
    1. swap Agata and Clara     (you'd get 29)
    2. halve Boris's gift       (you'd get 13 + keepsake)
    3. halve Dima's gift        (you'd get 23 + keepsake)
Which card do you seal? Type a number from 1 to 3.
What do you claim? Press Enter for the truth, or bluff with a card's number
or any note, such as "swap boris clara", "halve boris" or "reverse".
<ESC>[H<ESC>[2J<ESC>[3J
Totals: Agata 29, Boris 47, Clara 17, Dima 17.

===== Round 2 of 4: Boris, then Clara, then Dima, then Agata =====

Boris seals the smallest doll.
    "My note says to will the gifts to Dima, Agata, Boris and Clara."

Clara seals the second doll.
    "My note says to halve Dima's gift."

Dima seals the third doll.
    "My note says to swap Agata and Boris."

Everyone else, look away. Agata, type your name, or "leave" to drop out.
Agata leaves the table, and a computer takes over.

Agata seals the largest doll.
    "My note says to swap Agata and Boris."

You saw Boris's note: will the gifts to Dima, Agata, Boris and Clara.
You sealed: halve Dima's gift.
Do you challenge Dima or Agata? Type a name, or press Enter to pass.

Boris points at Clara. "That's not what you wrote!"
Agata points at Boris. "That's not what you wrote!"

The dolls are opened, and the notes are read from the smallest outward.

(o) Boris wrote: will the gifts to Dima, Agata, Boris and Clara.
    Dima is left the dacha, ring, clock and teacup.
    Agata is left the piano, violin and spoon.
    Boris is left the samovar and shawl.
    Clara is left the sleigh.
    Boris told the truth, and was wrongly accused by Agata.

((o)) Clara wrote: halve Dima's gift.
    Clara takes the ring and teacup from Dima.
    Clara told the truth, and was wrongly accused by Boris.

(((o))) Dima wrote: swap Agata and Boris.
    Agata takes the samovar and shawl from Boris.
    Boris takes the piano, violin and spoon from Agata.
    Dima told the truth.

((((o)))) Agata wrote: halve Boris's gift.
    Agata takes the violin from Boris.
    Agata LIED, and got away with it!

The inheritance:
    Agata  30  samovar, violin and shawl
    Boris  18  piano and spoon
    Clara  23  ring, sleigh and teacup
    Dima   29  dacha and clock

           heirlooms      keepsake   claim  challenge   round   total
    Boris         18   samovar   .      +2         -2      18      65
    Clara         23    sleigh +10      +2          .      35      52
    Dima          29    sleigh   .       .          .      29      46
    Agata         30     shawl +10      +3         -2      41      70

Press Enter to change seats.

===== Round 3 of 4: Clara, then Dima, then Agata, then Boris =====

Your turn, Clara. You have the smallest doll.
  Your secret keepsake is the spoon, and your cards are:
    1. will the gifts to Agata, Clara, Dima and Boris  (you'd get 29 + keepsake)
    2. will the gifts to Boris, Clara, Agata and Dima  (you'd get 29 + keepsake)
    3. will the gifts to Clara, Dima, Boris and Agata  (you'd get 45)
Which card do you seal? Type a number from 1 to 3.
What do you claim? Press Enter for the truth, or bluff with a card's number
or any note, such as "will boris clara agata dima" or "will b c a d".

Clara seals the smallest doll.
    "My note says to will the gifts to Agata, Clara, Dima and Boris."

Dima seals the second doll.
    "My note says to reverse the note within."

Agata seals the third doll.
    "My note says to swap Agata and Clara."

Boris seals the largest doll.
    "My note says to halve Dima's gift."

You sealed: will the gifts to Boris, Clara, Agata and Dima.
Do you challenge Dima, Agata or Boris? Type a name, or press Enter to pass.

Clara points at Dima. "That's not what you wrote!"

The dolls are opened, and the notes are read from the smallest outward.

(o) Clara wrote: will the gifts to Boris, Clara, Agata and Dima.
    Boris is left the dacha, ring, clock and teacup.
    Clara is left the piano, violin and spoon.
    Agata is left the samovar and shawl.
    Dima is left the sleigh.
    Clara LIED, and got away with it!

((o)) Dima wrote: reverse the note within.
    The will is read backward.
    Agata takes the piano, violin and spoon from Clara.
    Boris takes the sleigh from Dima.
    Clara takes the samovar and shawl from Agata.
    Dima takes the dacha, ring, clock and teacup from Boris.
    Dima told the truth, and was wrongly accused by Clara.

(((o))) Agata wrote: swap Agata and Clara.
    Agata takes the samovar and shawl from Clara.
    Clara takes the piano, violin and spoon from Agata.
    Agata told the truth.

((((o)))) Boris wrote: halve Agata's gift.
    Boris takes the shawl from Agata.
    Boris LIED, and got away with it!

The inheritance:
    Agata  13  samovar
    Boris  13  sleigh and shawl
    Clara  29  piano, violin and spoon
    Dima   45  dacha, ring, clock and teacup

           heirlooms      keepsake   claim  challenge   round   total
    Clara         29     spoon +10      +3         -2      40      92
    Dima          45    violin   .      +2          .      47      93
    Agata         13      ring   .       .          .      13      83
    Boris         13   samovar   .      +3          .      16      81

Press Enter to change seats.

===== Round 4 of 4: Dima, then Agata, then Boris, then Clara =====

Dima seals the smallest doll.
    "My note says to will the gifts to Boris, Dima, Clara and Agata."

Agata seals the second doll.
    "My note says to halve Boris's gift."

Boris seals the third doll.
    "My note says to halve Dima's gift."

Your turn, Clara. You have the largest doll.
  Boris lied! The note says to halve Agata's gift.
  If nobody lied before that, the gifts are:
    Agata  16  ring and teacup
    Boris  36  dacha, clock and sleigh
    Clara  19  samovar and shawl
    Dima   29  piano, violin and spoon
  Your secret keepsake is the clock, and your cards are:
    1. halve Agata's gift       (you'd get 23)
    2. swap Agata and Clara     (you'd get 16)
    3. swap Boris and Dima      (you'd get 19)
Which card do you seal? Type a number from 1 to 3.
What do you claim? Press Enter for the truth, or bluff with a card's number
or any note, such as "swap boris clara", "halve dima" or "reverse".

Clara seals the largest doll.
    "My note says to halve Agata's gift."

You saw Boris's note: halve Agata's gift.
You sealed: halve Agata's gift.
Do you challenge Dima or Agata? Type a name, or press Enter to pass.

Dima points at Agata. "That's not what you wrote!"
Agata points at Clara. "That's not what you wrote!"
Boris points at Clara. "That's not what you wrote!"

The dolls are opened, and the notes are read from the smallest outward.

(o) Dima wrote: will the gifts to Clara, Dima, Agata and Boris.
    Clara is left the dacha, ring, clock and teacup.
    Dima is left the piano, violin and spoon.
    Agata is left the samovar and shawl.
    Boris is left the sleigh.
    Dima LIED, and got away with it!

((o)) Agata wrote: halve Boris's gift.
    Nothing changes hands.
    Agata told the truth, and was wrongly accused by Dima.

(((o))) Boris wrote: halve Agata's gift.
    Boris takes the shawl from Agata.
    Boris LIED, and got away with it!

((((o)))) Clara wrote: halve Agata's gift.
    Nothing changes hands.
    Clara told the truth, and was wrongly accused by Agata and Boris.

The inheritance:
    Agata  13  samovar
    Boris  13  sleigh and shawl
    Clara  45  dacha, ring, clock and teacup
    Dima   29  piano, violin and spoon

           heirlooms      keepsake   claim  challenge   round   total
    Dima          29     clock   .      +3         -2      30     123
    Agata         13     shawl   .      +2         -2      13      96
    Boris         13     clock   .      +3         -2      14      95
    Clara         45     clock +10      +4          .      59     151

Clara wins, with 151 points.
