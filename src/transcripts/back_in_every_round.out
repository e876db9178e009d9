THE WILL IN THE DOLLS

Four relatives each seal one of three cards in a nesting doll. You see only
the note before yours. Then you tell everyone what yours says, and may lie.

The smallest doll holds the will, which names the heirs of four gifts:
    1st heir  45  dacha 20, ring 12, clock 9, teacup 4
    2nd heir  29  piano 16, violin 11, spoon 2
    3rd heir  19  samovar 13, shawl 6
    4th heir   7  sleigh 7
Each larger doll amends what's inside it:
    swap     two heirs trade all that they have
    halve    the writer takes an heir's 2nd, 4th, ... most valuable heirlooms
    reverse  undoes the note just within, or reads the will backward

You score what you inherit, and 10 more if it includes your secret keepsake.
Before the opening, you may challenge one claim about a note you haven't seen.
A liar pays each challenger 4, a wrong challenger pays the writer 2, and a lie
that nobody challenges earns 3. The most points after four rounds wins.

Type "help" to see this again, or "quit" to end the game. Until you make your
claim, "back" lets you pick another card. Claims and challenges are final.

You are Clara the mother. At the table are Agata the great-grandmother, Boris
the grandfather and Dima the son.

===== Round 1 of 4: Agata, then Boris, then Clara, then Dima =====

Agata seals the smallest doll.
    "My note says to will the gifts to Agata, Clara, Dima and Boris."

Boris seals the second doll.
    "My note says to halve Dima's gift."

Your turn, Clara. You have the third doll.
  Boris's note says just what was claimed.
  If nobody lied before that, the gifts are:
    Agata  45  dacha, ring, clock and teacup
    Boris  13  sleigh and shawl
    Clara  29  piano, violin and spoon
    Dima   13  samovar
  Your secret keepsake is the teacup, and your cards are:
    1. swap Clara and Dima      (you'd get 13)
    2. swap Boris and Clara     (you'd get 13)
    3. halve Boris's gift       (you'd get 35)
Which card do you seal? Type a number from 1 to 3.
What do you claim? Press Enter for the truth, or bluff with a card's number
or any note, such as "swap boris clara", "halve agata" or "reverse".
You think again.
Which card do you seal? Type a number from 1 to 3.
What do you claim? Press Enter for the truth, or bluff with a card's number
or any note, such as "swap boris clara", "halve agata" or "reverse".

Clara seals the third doll.
    "My note says to swap Boris and Clara."

Dima seals the largest doll.
    "My note says to halve Clara's gift."

Do you challenge Agata or Dima? Type a name, or press Enter to pass.

Agata points at Dima. "That's not what you wrote!"
Boris points at Clara. "That's not what you wrote!"
Clara points at Agata. "That's not what you wrote!"
Dima points at Boris. "That's not what you wrote!"

The dolls are opened, and the notes are read from the smallest outward.

(o) Agata wrote: will the gifts to Agata, Boris, Dima and Clara.
    Agata is left the dacha, ring, clock and teacup.
    Boris is left the piano, violin and spoon.
    Dima is left the samovar and shawl.
    Clara is left the sleigh.
    Agata LIED, and was caught by Clara!

((o)) Boris wrote: halve Dima's gift.
    Boris takes the shawl from Dima.
    Boris told the truth, and was wrongly accused by Dima.

(((o))) Clara wrote: swap Boris and Clara.
    Boris takes the sleigh from Clara.
    Clara takes the piano, violin, shawl and spoon from Boris.
    Clara told the truth, and was wrongly accused by Boris.

((((o)))) Dima wrote: halve Clara's gift.
    Dima takes the violin and spoon from Clara.
    Dima told the truth, and was wrongly accused by Agata.

The inheritance:
    Agata  45  dacha, ring, clock and teacup
    Boris   7  sleigh
    Clara  22  piano and shawl
    Dima   26  samovar, violin and spoon

           heirlooms      keepsake   claim  challenge   round   total
    Agata         45    violin   .      -4         -2      39      39
    Boris          7     clock   .      +2         -2       7       7
    Clara         22    teacup   .      +2         +4      28      28
    Dima          26    sleigh   .      +2         -2      26      26

Press Enter to change seats.

===== Round 2 of 4: Boris, then Clara, then Dima, then Agata =====

Boris seals the smallest doll.
    "My note says to will the gifts to Boris, Dima, Clara and Agata."

Your turn, Clara. You have the second doll.
  Boris lied! The note says to will the gifts to Agata, Dima, Clara and Boris.
  So the gifts are:
    Agata  45  dacha, ring, clock and teacup
    Boris   7  sleigh
    Clara  19  samovar and shawl
    Dima   29  piano, violin and spoon
  Your secret keepsake is the teacup, and your cards are:
    1. halve Agata's gift       (you'd get 35 + keepsake)
    2. halve Boris's gift       (you'd get 19)
    3. swap Boris and Dima      (you'd get 19)
Which card do you seal? Type a number from 1 to 3.
What do you claim? Press Enter for the truth, or bluff with a card's number
or any note, such as "swap boris clara", "halve boris" or "reverse".
You think again.
Which card do you seal? Type a number from 1 to 3.
What do you claim? Press Enter for the truth, or bluff with a card's number
or any note, such as "swap boris clara", "halve boris" or "reverse".

Clara seals the second doll.
    "My note says to swap Boris and Dima."

Dima seals the third doll.
    "My note says to swap Clara and Dima."

Agata seals the largest doll.
    "My note says to halve Dima's gift."

Do you challenge Dima or Agata? Type a name, or press Enter to pass.

Boris points at Dima. "That's not what you wrote!"
Agata points at Clara. "That's not what you wrote!"

The dolls are opened, and the notes are read from the smallest outward.

(o) Boris wrote: will the gifts to Agata, Dima, Clara and Boris.
    Agata is left the dacha, ring, clock and teacup.
    Dima is left the piano, violin and spoon.
    Clara is left the samovar and shawl.
    Boris is left the sleigh.
    Boris LIED, and got away with it!

((o)) Clara wrote: halve Agata's gift.
    Clara takes the ring and teacup from Agata.
    Clara LIED, and was caught by Agata!

(((o))) Dima wrote: swap Clara and Dima.
    Clara takes the piano, violin and spoon from Dima.
    Dima takes the samovar, ring, shawl and teacup from Clara.
    Dima told the truth, and was wrongly accused by Boris.

((((o)))) Agata wrote: halve Dima's gift.
    Agata takes the ring and teacup from Dima.
    Agata told the truth.

The inheritance:
    Agata  45  dacha, ring, clock and teacup
    Boris   7  sleigh
    Clara  29  piano, violin and spoon
    Dima   19  samovar and shawl

           heirlooms      keepsake   claim  challenge   round   total
    Boris          7      ring   .      +3         -2       8      15
    Clara         29    teacup   .      -4          .      25      53
    Dima          19     piano   .      +2          .      21      47
    Agata         45     clock +10       .         +4      59      98

Press Enter to change seats.

===== Round 3 of 4: Clara, then Dima, then Agata, then Boris =====

Your turn, Clara. You have the smallest doll.
  Your secret keepsake is the sleigh, and your cards are:
    1. will the gifts to Dima, Agata, Boris and Clara  (you'd get 7 + keepsake)
    2. will the gifts to Boris, Dima, Clara and Agata  (you'd get 19)
    3. will the gifts to Agata, Clara, Dima and Boris  (you'd get 29)
Which card do you seal? Type a number from 1 to 3.
What do you claim? Press Enter for the truth, or bluff with a card's number
or any note, such as "will boris clara agata dima" or "will b c a d".
You think again.
Which card do you seal? Type a number from 1 to 3.
What do you claim? Press Enter for the truth, or bluff with a card's number
or any note, such as "will boris clara agata dima" or "will b c a d".
You think again.
Which card do you seal? Type a number from 1 to 3.
What do you claim? Press Enter for the truth, or bluff with a card's number
or any note, such as "will boris clara agata dima" or "will b c a d".

Clara seals the smallest doll.
    "My note says to will the gifts to Dima, Clara, Boris and Agata."

Dima seals the second doll.
    "My note says to swap Boris and Dima."

Agata seals the third doll.
    "My note says to swap Agata and Boris."

Boris seals the largest doll.
    "My note says to swap Agata and Dima."

Do you challenge Dima, Agata or Boris? Type a name, or press Enter to pass.

Clara points at Dima. "That's not what you wrote!"
Dima points at Boris. "That's not what you wrote!"
Agata points at Clara. "That's not what you wrote!"
Boris points at Clara. "That's not what you wrote!"

The dolls are opened, and the notes are read from the smallest outward.

(o) Clara wrote: will the gifts to Boris, Dima, Clara and Agata.
    Boris is left the dacha, ring, clock and teacup.
    Dima is left the piano, violin and spoon.
    Clara is left the samovar and shawl.
    Agata is left the sleigh.
    Clara LIED, and was caught by Agata and Boris!

((o)) Dima wrote: swap Boris and Dima.
    Boris takes the piano, violin and spoon from Dima.
    Dima takes the dacha, ring, clock and teacup from Boris.
    Dima told the truth, and was wrongly accused by Clara.

(((o))) Agata wrote: swap Agata and Clara.
    Agata takes the samovar and shawl from Clara.
    Clara takes the sleigh from Agata.
    Agata LIED, and got away with it!

((((o)))) Boris wrote: swap Agata and Dima.
    Agata takes the dacha, ring, clock and teacup from Dima.
    Dima takes the samovar and shawl from Agata.
    Boris told the truth, and was wrongly accused by Dima.

The inheritance:
    Agata  45  dacha, ring, clock and teacup
    Boris  29  piano, violin and spoon
    Clara   7  sleigh
    Dima   19  samovar and shawl

           heirlooms      keepsake   claim  challenge   round   total
    Clara          7    sleigh +10      -8         -2       7      60
    Dima          19     clock   .      +2         -2      19      66
    Agata         45     dacha +10      +3         +4      62     160
    Boris         29     spoon +10      +2         +4      45      60

Press Enter to change seats.

===== Round 4 of 4: Dima, then Agata, then Boris, then Clara =====

Dima seals the smallest doll.
    "My note says to will the gifts to Agata, Dima, Clara and Boris."

Agata seals the second doll.
    "My note says to halve Dima's gift."

Boris seals the third doll.
    "My note says to halve Clara's gift."

Your turn, Clara. You have the largest doll.
  Boris's note says just what was claimed.
  If nobody lied before that, the gifts are:
    Agata  56  dacha, ring, violin, clock and teacup
    Boris  13  sleigh and shawl
    Clara  13  samovar
    Dima   18  piano and spoon
  Your secret keepsake is the clock, and your cards are:
    1. reverse the note within  (you'd get 19)
    2. halve Boris's gift       (you'd get 19)
    3. swap Boris and Dima      (you'd get 13)
Which card do you seal? Type a number from 1 to 3.
What do you claim? Press Enter for the truth, or bluff with a card's number
or any note, such as "swap boris clara", "halve dima" or "reverse".
You think again.
Which card do you seal? Type a number from 1 to 3.
What do you claim? Press Enter for the truth, or bluff with a card's number
or any note, such as "swap boris clara", "halve dima" or "reverse".

Clara seals the largest doll.
    "My note says to reverse the note within."

Do you challenge Dima or Agata? Type a name, or press Enter to pass.

Dima points at Clara. "That's not what you wrote!"
Agata points at Clara. "That's not what you wrote!"

The dolls are opened, and the notes are read from the smallest outward.

(o) Dima wrote: will the gifts to Agata, Dima, Clara and Boris.
    Agata is left the dacha, ring, clock and teacup.
    Dima is left the piano, violin and spoon.
    Clara is left the samovar and shawl.
    Boris is left the sleigh.
    Dima told the truth.

((o)) Agata wrote: halve Dima's gift.
    Agata takes the violin from Dima.
    Agata told the truth.

(((o))) Boris wrote: halve Clara's gift.
    Boris takes the shawl from Clara.
    Boris told the truth.

((((o)))) Clara wrote: swap Boris and Dima.
    Boris takes the piano and spoon from Dima.
    Dima takes the sleigh and shawl from Boris.
    Clara LIED, and was caught by Dima and Agata!

The inheritance:
    Agata  56  dacha, ring, violin, clock and teacup
    Boris  18  piano and spoon
    Clara  13  samovar
    Dima   13  sleigh and shawl

           heirlooms      keepsake   claim  challenge   round   total
    Dima          13     clock   .       .         +4      17      83
    Agata         56     shawl   .       .         +4      60     220
    Boris         18     clock   .       .          .      18      78
    Clara         13     clock   .      -8          .       5      65

Agata wins, with 220 points.
