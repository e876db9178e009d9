THE WILL IN THE DOLLS

Four relatives each seal one of three cards in a nesting doll. You see only
the note before yours. Then you tell everyone what yours says, and may lie.

The smallest doll holds the will, which names the heirs of four gifts:
    1st heir  45  dacha 20, ring 12, clock 9, teacup 4
    2nd heir  29  piano 16, violin 11, spoon 2
    3rd heir  19  samovar 13, shawl 6
    4th heir   7  sleigh 7
Each larger doll amends what's inside it:
    swap     two heirs trade all that they have
    halve    the writer takes an heir's 2nd, 4th, ... most valuable heirlooms
    reverse  undoes the note just within, or reads the will backward

You score what you inherit, and 10 more if it includes your secret keepsake.
Before the opening, you may challenge one claim about a note you haven't seen.
A liar pays each challenger 4, a wrong challenger pays the writer 2, and a lie
that nobody challenges earns 3. The most points after four rounds wins.

Type "help" to see this again, or "quit" to end the game. Until you make your
claim, "back" lets you pick another card. Claims and challenges are final.

You are Boris the grandfather. At the table are Agata the great-grandmother,
Clara the mother and Dima the son.

===== Round 1 of 4: Agata, then Boris, then Clara, then Dima =====

Agata seals the smallest doll.
    "My note says to will the gifts to Agata, Clara, Boris and Dima."

Your turn, Boris. You have the second doll.
  Agata's note says just what was claimed.
  So the gifts are:
    Agata  45  dacha, ring, clock and teacup
    Boris  19  samovar and shawl
    Clara  29  piano, violin and spoon
    Dima    7  sleigh
  Your secret keepsake is the samovar, and your cards are:
    1. swap Boris and Dima      (you'd get 7)
    2. halve Dima's gift        (you'd get 19 + keepsake)
    3. swap Agata and Dima      (you'd get 19 + keepsake)
Which card do you seal? Type a number from 1 to 3.
What do you claim? Press Enter for the truth, or bluff with a card's number
or any note, such as "swap boris clara", "halve agata" or "reverse".

Boris seals the second doll.
    "My note says to swap Boris and Dima."

Clara seals the third doll.
    "My note says to swap Boris and Dima."

Dima seals the largest doll.
    "My note says to halve Clara's gift."

Do you challenge Clara or Dima? Type a name, or press Enter to pass.

Agata points at Clara. "That's not what you wrote!"
Dima points at Boris. "That's not what you wrote!"

The dolls are opened, and the notes are read from the smallest outward.

(o) Agata wrote: will the gifts to Agata, Clara, Boris and Dima.
    Agata is left the dacha, ring, clock and teacup.
    Clara is left the piano, violin and spoon.
    Boris is left the samovar and shawl.
    Dima is left the sleigh.
    Agata told the truth.

((o)) Boris wrote: swap Boris and Dima.
    Boris takes the sleigh from Dima.
    Dima takes the samovar and shawl from Boris.
    Boris told the truth, and was wrongly accused by Dima.

(((o))) Clara wrote: swap Boris and Dima.
    Boris takes the samovar and shawl from Dima.
    Dima takes the sleigh from Boris.
    Clara told the truth, and was wrongly accused by Agata.

((((o)))) Dima wrote: halve Clara's gift.
    Dima takes the violin from Clara.
    Dima told the truth.

The inheritance:
    Agata  45  dacha, ring, clock and teacup
    Boris  19  samovar and shawl
    Clara  18  piano and spoon
    Dima   18  violin and sleigh

           heirlooms      keepsake   claim  challenge   round   total
    Agata         45   samovar   .       .         -2      43      43
    Boris         19   samovar +10      +2          .      31      31
    Clara         18      ring   .      +2          .      20      20
    Dima          18    teacup   .       .         -2      16      16

Press Enter to change seats.
Press Enter to change seats.

===== Round 2 of 4: Boris, then Clara, then Dima, then Agata =====

Your turn, Boris. You have the smallest doll.
  Your secret keepsake is the sleigh, and your cards are:
    1. will the gifts to Boris, Agata, Dima and Clara  (you'd get 45)
    2. will the gifts to Clara, Dima, Boris and Agata  (you'd get 19)
    3. will the gifts to Boris, Dima, Clara and Agata  (you'd get 45)
Which card do you seal? Type a number from 1 to 3.
That isn't one of your cards.
Which card do you seal? Type a number from 1 to 3.
What do you claim? Press Enter for the truth, or bluff with a card's number
or any note, such as "will boris clara agata dima" or "will b c a d".

Boris seals the smallest doll.
    "My note says to will the gifts to Boris, Dima, Clara and Agata."

Clara seals the second doll.
    "My note says to swap Clara and Dima."

Dima seals the third doll.
    "My note says to halve Clara's gift."

Agata seals the largest doll.
    "My note says to swap Agata and Dima."

Do you challenge Clara, Dima or Agata? Type a name, or press Enter to pass.

Nobody challenges a claim.

The dolls are opened, and the notes are read from the smallest outward.

(o) Boris wrote: will the gifts to Clara, Dima, Boris and Agata.
    Clara is left the dacha, ring, clock and teacup.
    Dima is left the piano, violin and spoon.
    Boris is left the samovar and shawl.
    Agata is left the sleigh.
    Boris LIED, and got away with it!

((o)) Clara wrote: swap Clara and Dima.
    Clara takes the piano, violin and spoon from Dima.
    Dima takes the dacha, ring, clock and teacup from Clara.
    Clara told the truth.

(((o))) Dima wrote: swap Clara and Dima.
    Clara takes the dacha, ring, clock and teacup from Dima.
    Dima takes the piano, violin and spoon from Clara.
    Dima LIED, and got away with it!

((((o)))) Agata wrote: swap Agata and Dima.
    Agata takes the piano, violin and spoon from Dima.
    Dima takes the sleigh from Agata.
    Agata told the truth.

The inheritance:
    Agata  29  piano, violin and spoon
    Boris  19  samovar and shawl
    Clara  45  dacha, ring, clock and teacup
    Dima    7  sleigh

           heirlooms      keepsake   claim  challenge   round   total
    Boris         19    sleigh   .      +3          .      22      53
    Clara         45     piano   .       .          .      45      65
    Dima           7     dacha   .      +3          .      10      26
    Agata         29     dacha   .       .          .      29      72

Press Enter to change seats.
Press Enter to change seats.

===== Round 3 of 4: Clara, then Dima, then Agata, then Boris =====

Clara seals the smallest doll.
    "My note says to will the gifts to Agata, Clara, Dima and Boris."

Dima seals the second doll.
    "My note says to swap Agata and Dima."

Agata seals the third doll.
    "My note says to halve Boris's gift."

Your turn, Boris. You have the largest doll.
  Agata's note says just what was claimed.
  If nobody lied before that, the gifts are:
    Agata  19  samovar and shawl
    Boris   7  sleigh
    Clara  29  piano, violin and spoon
    Dima   45  dacha, ring, clock and teacup
  Your secret keepsake is the shawl, and your cards are:
    1. swap Clara and Dima      (you'd get 7)
    2. swap Agata and Dima      (you'd get 7)
    3. swap Agata and Boris     (you'd get 19 + keepsake)
Which card do you seal? Type a number from 1 to 3.
What do you claim? Press Enter for the truth, or bluff with a card's number
or any note, such as "swap boris clara", "halve clara" or "reverse".
That isn't a note that you could have written.
What do you claim? Press Enter for the truth, or bluff with a card's number
or any note, such as "swap boris clara", "halve clara" or "reverse".

Boris seals the largest doll.
    "My note says to swap Agata and Boris."

Do you challenge Clara or Dima? Type a name, or press Enter to pass.
Name one relative whose note you haven't seen.
Do you challenge Clara or Dima? Type a name, or press Enter to pass.

Clara points at Agata. "That's not what you wrote!"
Dima points at Agata. "That's not what you wrote!"

The dolls are opened, and the notes are read from the smallest outward.

(o) Clara wrote: will the gifts to Agata, Clara, Dima and Boris.
    Agata is left the dacha, ring, clock and teacup.
    Clara is left the piano, violin and spoon.
    Dima is left the samovar and shawl.
    Boris is left the sleigh.
    Clara told the truth.

((o)) Dima wrote: swap Agata and Dima.
    Agata takes the samovar and shawl from Dima.
    Dima takes the dacha, ring, clock and teacup from Agata.
    Dima told the truth.

(((o))) Agata wrote: halve Boris's gift.
    Nothing changes hands.
    Agata told the truth, and was wrongly accused by Clara and Dima.

((((o)))) Boris wrote: swap Agata and Boris.
    Agata takes the sleigh from Boris.
    Boris takes the samovar and shawl from Agata.
    Boris told the truth.

The inheritance:
    Agata   7  sleigh
    Boris  19  samovar and shawl
    Clara  29  piano, violin and spoon
    Dima   45  dacha, ring, clock and teacup

           heirlooms      keepsake   claim  challenge   round   total
    Clara         29      ring   .       .         -2      27      92
    Dima          45    sleigh   .       .         -2      43      69
    Agata          7     clock   .      +4          .      11      83
    Boris         19     shawl +10       .          .      29      82

Press Enter to change seats.
Press Enter to change seats.

===== Round 4 of 4: Dima, then Agata, then Boris, then Clara =====

Dima seals the smallest doll.
    "My note says to will the gifts to Dima, Boris, Agata and Clara."

Agata seals the second doll.
    "My note says to reverse the note within."

Your turn, Boris. You have the third doll.
  Agata lied! The note says to halve Dima's gift.
  If nobody lied before that, the gifts are:
    Agata  35  samovar, ring, shawl and teacup
    Boris  29  piano, violin and spoon
    Clara   7  sleigh
    Dima   29  dacha and clock
  Your secret keepsake is the teacup, and your cards are:
    1. swap Agata and Dima      (you'd get 29)
    2. swap Boris and Dima      (you'd get 29)
    3. halve Dima's gift        (you'd get 38)
Which card do you seal? Type a number from 1 to 3.
What do you claim? Press Enter for the truth, or bluff with a card's number
or any note, such as "swap boris clara", "halve dima" or "reverse".

Boris seals the third doll.
    "My note says to reverse the note within."

Clara seals the largest doll.
    "My note says to swap Agata and Dima."

Do you challenge Dima or Clara? Type a name, or press Enter to pass.
Name one relative whose note you haven't seen.
Do you challenge Dima or Clara? Type a name, or press Enter to pass.

Boris points at Dima. "That's not what you wrote!"

The dolls are opened, and the notes are read from the smallest outward.

(o) Dima wrote: will the gifts to Dima, Boris, Agata and Clara.
    Dima is left the dacha, ring, clock and teacup.
    Boris is left the piano, violin and spoon.
    Agata is left the samovar and shawl.
    Clara is left the sleigh.
    Dima told the truth, and was wrongly accused by Boris.

((o)) Agata wrote: halve Dima's gift.
    Agata takes the ring and teacup from Dima.
    Agata LIED, and got away with it!

(((o))) Boris wrote: swap Agata and Dima.
    Agata takes the dacha and clock from Dima.
    Dima takes the samovar, ring, shawl and teacup from Agata.
    Boris LIED, and got away with it!

((((o)))) Clara wrote: swap Agata and Dima.
    Agata takes the samovar, ring, shawl and teacup from Dima.
    Dima takes the dacha and clock from Agata.
    Clara told the truth.

The inheritance:
    Agata  35  samovar, ring, shawl and teacup
    Boris  29  piano, violin and spoon
    Clara   7  sleigh
    Dima   29  dacha and clock

           heirlooms      keepsake   claim  challenge   round   total
    Dima          29     clock +10      +2          .      41     110
    Agata         35    violin   .      +3          .      38     121
    Boris         29    teacup   .      +3         -2      30     112
    Clara          7     clock   .       .          .       7      99

Agata wins, with 121 points.
