THE WILL IN THE DOLLS

===== Round 1 of 4: Agata, then Boris, then Clara, then Dima =====

Agata seals the smallest doll.
    "My note says to will the gifts to Boris, Agata, Clara and Dima."

Boris seals the second doll.
    "My note says to swap Clara and Dima."

Clara seals the third doll.
    "My note says to halve Agata's gift."

Dima seals the largest doll.
    "My note says to swap Clara and Dima."

Agata points at Clara. "That's not what you wrote!"
Boris points at Dima. "That's not what you wrote!"
Dima points at Boris. "That's not what you wrote!"

The dolls are opened, and the notes are read from the smallest outward.

(o) Agata wrote: will the gifts to Agata, Dima, Boris and Clara.
    Agata is left the dacha, ring, clock and teacup.
    Dima is left the piano, violin and spoon.
    Boris is left the samovar and shawl.
    Clara is left the sleigh.
    Agata LIED, and got away with it!

((o)) Boris wrote: swap Agata and Clara.
    Agata takes the sleigh from Clara.
    Clara takes the dacha, ring, clock and teacup from Agata.
    Boris LIED, and was caught by Dima!

(((o))) Clara wrote: halve Agata's gift.
    Nothing changes hands.
    Clara told the truth, and was wrongly accused by Agata.

((((o)))) Dima wrote: swap Clara and Dima.
    Clara takes the piano, violin and spoon from Dima.
    Dima takes the dacha, ring, clock and teacup from Clara.
    Dima told the truth, and was wrongly accused by Boris.

The inheritance:
    Agata   7  sleigh
    Boris  19  samovar and shawl
    Clara  29  piano, violin and spoon
    Dima   45  dacha, ring, clock and teacup

           heirlooms      keepsake   claim  challenge   round   total
    Agata          7     piano   .      +3         -2       8       8
    Boris         19   samovar +10      -4         -2      23      23
    Clara         29     shawl   .      +2          .      31      31
    Dima          45    sleigh   .      +2         +4      51      51

===== Round 2 of 4: Boris, then Clara, then Dima, then Agata =====

Boris seals the smallest doll.
    "My note says to will the gifts to Dima, Agata, Boris and Clara."

Clara seals the second doll.
    "My note says to swap Agata and Clara."

Dima seals the third doll.
    "My note says to swap Agata and Clara."

Agata seals the largest doll.
    "My note says to halve Clara's gift."

Nobody challenges a claim.

The dolls are opened, and the notes are read from the smallest outward.

(o) Boris wrote: will the gifts to Dima, Agata, Boris and Clara.
    Dima is left the dacha, ring, clock and teacup.
    Agata is left the piano, violin and spoon.
    Boris is left the samovar and shawl.
    Clara is left the sleigh.
    Boris told the truth.

((o)) Clara wrote: swap Agata and Clara.
    Agata takes the sleigh from Clara.
    Clara takes the piano, violin and spoon from Agata.
    Clara told the truth.

(((o))) Dima wrote: swap Agata and Clara.
    Agata takes the piano, violin and spoon from Clara.
    Clara takes the sleigh from Agata.
    Dima told the truth.

((((o)))) Agata wrote: halve Clara's gift.
    Nothing changes hands.
    Agata told the truth.

The inheritance:
    Agata  29  piano, violin and spoon
    Boris  19  samovar and shawl
    Clara   7  sleigh
    Dima   45  dacha, ring, clock and teacup

           heirlooms      keepsake   claim  challenge   round   total
    Boris         19     dacha   .       .          .      19      42
    Clara          7     dacha   .       .          .       7      38
    Dima          45    violin   .       .          .      45      96
    Agata         29    teacup   .       .          .      29      37

===== Round 3 of 4: Clara, then Dima, then Agata, then Boris =====

Clara seals the smallest doll.
    "My note says to will the gifts to Agata, Clara, Dima and Boris."

Dima seals the second doll.
    "My note says to swap Agata and Boris."

Agata seals the third doll.
    "My note says to halve Clara's gift."

Boris seals the largest doll.
    "My note says to halve Dima's gift."

Clara points at Dima. "That's not what you wrote!"
Dima points at Agata. "That's not what you wrote!"
Boris points at Dima. "That's not what you wrote!"

The dolls are opened, and the notes are read from the smallest outward.

(o) Clara wrote: will the gifts to Agata, Clara, Dima and Boris.
    Agata is left the dacha, ring, clock and teacup.
    Clara is left the piano, violin and spoon.
    Dima is left the samovar and shawl.
    Boris is left the sleigh.
    Clara told the truth.

((o)) Dima wrote: swap Agata and Boris.
    Agata takes the sleigh from Boris.
    Boris takes the dacha, ring, clock and teacup from Agata.
    Dima told the truth, and was wrongly accused by Clara and Boris.

(((o))) Agata wrote: halve Clara's gift.
    Agata takes the violin from Clara.
    Agata told the truth, and was wrongly accused by Dima.

((((o)))) Boris wrote: swap Agata and Clara.
    Agata takes the piano and spoon from Clara.
    Clara takes the violin and sleigh from Agata.
    Boris LIED, and got away with it!

The inheritance:
    Agata  18  piano and spoon
    Boris  45  dacha, ring, clock and teacup
    Clara  18  violin and sleigh
    Dima   19  samovar and shawl

           heirlooms      keepsake   claim  challenge   round   total
    Clara         18    teacup   .       .         -2      16      54
    Dima          19   samovar +10      +4         -2      31     127
    Agata         18    violin   .      +2          .      20      57
    Boris         45    sleigh   .      +3         -2      46      88

===== Round 4 of 4: Dima, then Agata, then Boris, then Clara =====

Dima seals the smallest doll.
    "My note says to will the gifts to Clara, Dima, Boris and Agata."

Agata seals the second doll.
    "My note says to swap Boris and Dima."

Boris seals the third doll.
    "My note says to halve Dima's gift."

Clara seals the largest doll.
    "My note says to halve Boris's gift."

Dima points at Agata. "That's not what you wrote!"
Boris points at Dima. "That's not what you wrote!"
Clara points at Dima. "That's not what you wrote!"

The dolls are opened, and the notes are read from the smallest outward.

(o) Dima wrote: will the gifts to Agata, Dima, Clara and Boris.
    Agata is left the dacha, ring, clock and teacup.
    Dima is left the piano, violin and spoon.
    Clara is left the samovar and shawl.
    Boris is left the sleigh.
    Dima LIED, and was caught by Boris and Clara!

((o)) Agata wrote: swap Boris and Dima.
    Boris takes the piano, violin and spoon from Dima.
    Dima takes the sleigh from Boris.
    Agata told the truth, and was wrongly accused by Dima.

(((o))) Boris wrote: halve Clara's gift.
    Boris takes the shawl from Clara.
    Boris LIED, and got away with it!

((((o)))) Clara wrote: reverse the note within.
    Boris's note is undone.
    Clara takes the shawl from Boris.
    Clara LIED, and got away with it!

The inheritance:
    Agata  45  dacha, ring, clock and teacup
    Boris  29  piano, violin and spoon
    Clara  19  samovar and shawl
    Dima    7  sleigh

           heirlooms      keepsake   claim  challenge   round   total
    Dima           7     clock   .      -8         -2      -3     124
    Agata         45     dacha +10      +2          .      57     114
    Boris         29     shawl   .      +3         +4      36     124
    Clara         19     spoon   .      +3         +4      26      80

Boris and Dima share the win, with 124 points.
