THE WILL IN THE DOLLS

Four relatives each seal one of three cards in a nesting doll. You see only
the note before yours. Then you tell everyone what yours says, and may lie.

The smallest doll holds the will, which names the heirs of four gifts:
    1st heir  45  dacha 20, ring 12, clock 9, teacup 4
    2nd heir  29  piano 16, violin 11, spoon 2
    3rd heir  19  samovar 13, shawl 6
    4th heir   7  sleigh 7
Each larger doll amends what's inside it:
    swap     two heirs trade all that they have
    halve    the writer takes an heir's 2nd, 4th, ... most valuable heirlooms
    reverse  undoes the note just within, or reads the will backward

You score what you inherit, and 10 more if it includes your secret keepsake.
Before the opening, you may challenge one claim about a note you haven't seen.
A liar pays each challenger 4, a wrong challenger pays the writer 2, and a lie
that nobody challenges earns 3. The most points after four rounds wins.

Type "help" to see this again, or "quit" to end the game. Until you make your
claim, "back" lets you pick another card. Claims and challenges are final.

You are Clara the mother. At the table are Agata the great-grandmother, Boris
the grandfather and Dima the son.

===== Round 1 of 4: Agata, then Boris, then Clara, then Dima =====

Agata seals the smallest doll.
    "My note says to will the gifts to Agata, Clara, Dima and Boris."

Boris seals the second doll.
    "My note says to swap Boris and Dima."

Your turn, Clara. You have the third doll.
  Boris lied! The note says to swap Boris and Clara.
  If nobody lied before that, the gifts are:
    Agata  45  dacha, ring, clock and teacup
    Boris  29  piano, violin and spoon
    Clara   7  sleigh
    Dima   19  samovar and shawl
  Your secret keepsake is the clock, and your cards are:
    1. reverse the note within  (you'd get 29)
    2. halve Dima's gift        (you'd get 13)
    3. swap Agata and Boris     (you'd get 7)
Which card do you seal? Type a number from 1 to 3.
What do you claim? Press Enter for the truth, or bluff with a card's number
or any note, such as "swap boris clara", "halve agata" or "reverse".

Clara seals the third doll.
    "My note says to reverse the note within."

Dima seals the largest doll.
    "My note says to halve Boris's gift."

Do you challenge Agata or Dima? Type a name, or press Enter to pass.

Agata points at Dima. "That's not what you wrote!"
Dima points at Boris. "That's not what you wrote!"

The dolls are opened, and the notes are read from the smallest outward.

(o) Agata wrote: will the gifts to Dima, Agata, Clara and Boris.
    Dima is left the dacha, ring, clock and teacup.
    Agata is left the piano, violin and spoon.
    Clara is left the samovar and shawl.
    Boris is left the sleigh.
    Agata LIED, and got away with it!

((o)) Boris wrote: swap Boris and Clara.
    Boris takes the samovar and shawl from Clara.
    Clara takes the sleigh from Boris.
    Boris LIED, and was caught by Dima!

(((o))) Clara wrote: reverse the note within.
    Boris's note is undone.
    Boris takes the sleigh from Clara.
    Clara takes the samovar and shawl from Boris.
    Clara told the truth.

((((o)))) Dima wrote: halve Boris's gift.
    Nothing changes hands.
    Dima told the truth, and was wrongly accused by Agata.

The inheritance:
    Agata  29  piano, violin and spoon
    Boris   7  sleigh
    Clara  19  samovar and shawl
    Dima   45  dacha, ring, clock and teacup

           heirlooms      keepsake   claim  challenge   round   total
    Agata         29     spoon +10      +3         -2      40      40
    Boris          7    sleigh +10      -4          .      13      13
    Clara         19     clock   .       .          .      19      19
    Dima          45     spoon   .      +2         +4      51      51

Press Enter to change seats.
Press Enter to change seats.
Press Enter to change seats.
Press Enter to change seats.
Press Enter to change seats.
Press Enter to change seats.
You can't go back from here.
Press Enter to change seats.

Four relatives each seal one of three cards in a nesting doll. You see only
the note before yours. Then you tell everyone what yours says, and may lie.

The smallest doll holds the will, which names the heirs of four gifts:
    1st heir  45  dacha 20, ring 12, clock 9, teacup 4
    2nd heir  29  piano 16, violin 11, spoon 2
    3rd heir  19  samovar 13, shawl 6
    4th heir   7  sleigh 7
Each larger doll amends what's inside it:
    swap     two heirs trade all that they have
    halve    the writer takes an heir's 2nd, 4th, ... most valuable heirlooms
    reverse  undoes the note just within, or reads the will backward

You score what you inherit, and 10 more if it includes your secret keepsake.
Before the opening, you may challenge one claim about a note you haven't seen.
A liar pays each challenger 4, a wrong challenger pays the writer 2, and a lie
that nobody challenges earns 3. The most points after four rounds wins.

Type "help" to see this again, or "quit" to end the game. Until you make your
claim, "back" lets you pick another card. Claims and challenges are final.

Press Enter to change seats.

===== Round 2 of 4: Boris, then Clara, then Dima, then Agata =====

Boris seals the smallest doll.
    "My note says to will the gifts to Dima, Boris, Clara and Agata."

Your turn, Clara. You have the second doll.
  Boris lied! The note says to will the gifts to Boris, Clara, Agata and Dima.
  So the gifts are:
    Agata  19  samovar and shawl
    Boris  45  dacha, ring, clock and teacup
    Clara  29  piano, violin and spoon
    Dima    7  sleigh
  Your secret keepsake is the sleigh, and your cards are:
    1. swap Agata and Dima      (you'd get 29)
    2. swap Agata and Boris     (you'd get 29)
    3. reverse the note within  (you'd get 19)
Which card do you seal? Type a number from 1 to 3.
What do you claim? Press Enter for the truth, or bluff with a card's number
or any note, such as "swap boris clara", "halve boris" or "reverse".

Clara seals the second doll.
    "My note says to swap Agata and Boris."

Dima seals the third doll.
    "My note says to swap Agata and Clara."

Agata seals the largest doll.
    "My note says to halve Dima's gift."

Do you challenge Dima or Agata? Type a name, or press Enter to pass.

Nobody challenges a claim.

The dolls are opened, and the notes are read from the smallest outward.

(o) Boris wrote: will the gifts to Boris, Clara, Agata and Dima.
    Boris is left the dacha, ring, clock and teacup.
    Clara is left the piano, violin and spoon.
    Agata is left the samovar and shawl.
    Dima is left the sleigh.
    Boris LIED, and got away with it!

((o)) Clara wrote: swap Agata and Boris.
    Agata takes the dacha, ring, clock and teacup from Boris.
    Boris takes the samovar and shawl from Agata.
    Clara told the truth.

(((o))) Dima wrote: halve Agata's gift.
    Dima takes the ring and teacup from Agata.
    Dima LIED, and got away with it!

((((o)))) Agata wrote: swap Agata and Dima.
    Agata takes the ring, sleigh and teacup from Dima.
    Dima takes the dacha and clock from Agata.
    Agata LIED, and got away with it!

The inheritance:
    Agata  23  ring, sleigh and teacup
    Boris  19  samovar and shawl
    Clara  29  piano, violin and spoon
    Dima   29  dacha and clock

           heirlooms      keepsake   claim  challenge   round   total
    Boris         19    violin   .      +3          .      22      35
    Clara         29    sleigh   .       .          .      29      48
    Dima          29    violin   .      +3          .      32      83
    Agata         23    violin   .      +3          .      26      66

Press Enter to change seats.
Press Enter to change seats.
