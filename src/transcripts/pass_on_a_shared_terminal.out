THE WILL IN THE DOLLS

Four relatives each seal one of three cards in a nesting doll. You see only
the note before yours. Then you tell everyone what yours says, and may lie.

The smallest doll holds the will, which names the heirs of four gifts:
    1st heir  45  dacha 20, ring 12, clock 9, teacup 4
    2nd heir  29  piano 16, violin 11, spoon 2
    3rd heir  19  samovar 13, shawl 6
    4th heir   7  sleigh 7
Each larger doll amends what's inside it:
    swap     two heirs trade all that they have
    halve    the writer takes an heir's 2nd, 4th, ... most valuable heirlooms
    reverse  undoes the note just within, or reads the will backward

You score what you inherit, and 10 more if it includes your secret keepsake.
Before the opening, you may challenge one claim about a note you haven't seen.
A liar pays each challenger 4, a wrong challenger pays the writer 2, and a lie
that nobody challenges earns 3. The most points after four rounds wins.

Type "help" to see this again, or "quit" to end the game. Until you make your
claim, "back" lets you pick another card. Claims and challenges are final.

Agata and Clara share this terminal.

===== Round 1 of 4: Agata, then Boris, then Clara, then Dima =====

Everyone else, look away. Agata, type your name, or "leave" to drop out.
Everyone else, look away. Agata, type your name, or "leave" to drop out.

Your turn, Agata. You have the smallest doll.
  Your secret keepsake is the piano, and your cards are:
    1. will the gifts to Clara, Dima, Agata and Boris  (you'd get 19)
    2. will the gifts to Boris, Dima, Agata and Clara  (you'd get 19)
    3. will the gifts to Boris, Clara, Agata and Dima  (you'd get 19)
Which card do you seal? Type a number from 1 to 3.
That isn't one of your cards.
Which card do you seal? Type a number from 1 to 3.
What do you claim? Press Enter for the truth, or bluff with a card's number
or any note, such as "will boris clara agata dima" or "will b c a d".
That isn't a note that you could have written.
What do you claim? Press Enter for the truth, or bluff with a card's number
or any note, such as "will boris clara agata dima" or "will b c a d".
<ESC>[H<ESC>[2J<ESC>[3J
Totals: Agata 0, Boris 0, Clara 0, Dima 0.

===== Round 1 of 4: Agata, then Boris, then Clara, then Dima =====

Agata seals the smallest doll.
    "My note says to will the gifts to Boris, Clara, Agata and Dima."

Boris seals the second doll.
    "My note says to swap Clara and Dima."

Everyone else, look away. Clara, type your name, or "leave" to drop out.

Your turn, Clara. You have the third doll.
  Boris's note says just what was claimed.
  If nobody lied before that, the gifts are:
    Agata  19  samovar and shawl
    Boris  45  dacha, ring, clock and teacup
    Clara   7  sleigh
    Dima   29  piano, violin and spoon
  Your secret keepsake is the violin, and your cards are:
    1. swap Clara and Dima      (you'd get 29 + keepsake)
    2. halve Dima's gift        (you'd get 18 + keepsake)
    3. halve Boris's gift       (you'd get 23)
Which card do you seal? Type a number from 1 to 3.
What do you claim? Press Enter for the truth, or bluff with a card's number
or any note, such as "swap boris clara", "halve agata" or "reverse".
<ESC>[H<ESC>[2J<ESC>[3J
Totals: Agata 0, Boris 0, Clara 0, Dima 0.

===== Round 1 of 4: Agata, then Boris, then Clara, then Dima =====

Agata seals the smallest doll.
    "My note says to will the gifts to Boris, Clara, Agata and Dima."

Boris seals the second doll.
    "My note says to swap Clara and Dima."

Clara seals the third doll.
    "My note says to swap Clara and Dima."

Dima seals the largest doll.
    "My note says to swap Boris and Dima."

Everyone else, look away. Agata, type your name, or "leave" to drop out.

You sealed: will the gifts to Boris, Dima, Agata and Clara.
Do you challenge Boris, Clara or Dima? Type a name, or press Enter to pass.
Name one relative whose note you haven't seen.
Do you challenge Boris, Clara or Dima? Type a name, or press Enter to pass.
Name one relative whose note you haven't seen.
Do you challenge Boris, Clara or Dima? Type a name, or press Enter to pass.
<ESC>[H<ESC>[2J<ESC>[3J
Totals: Agata 0, Boris 0, Clara 0, Dima 0.

===== Round 1 of 4: Agata, then Boris, then Clara, then Dima =====

Agata seals the smallest doll.
    "My note says to will the gifts to Boris, Clara, Agata and Dima."

Boris seals the second doll.
    "My note says to swap Clara and Dima."

Clara seals the third doll.
    "My note says to swap Clara and Dima."

Dima seals the largest doll.
    "My note says to swap Boris and Dima."

Everyone else, look away. Clara, type your name, or "leave" to drop out.

You saw Boris's note: swap Clara and Dima.
You sealed: swap Clara and Dima.
Do you challenge Agata or Dima? Type a name, or press Enter to pass.
<ESC>[H<ESC>[2J<ESC>[3J
Totals: Agata 0, Boris 0, Clara 0, Dima 0.

===== Round 1 of 4: Agata, then Boris, then Clara, then Dima =====

Agata seals the smallest doll.
    "My note says to will the gifts to Boris, Clara, Agata and Dima."

Boris seals the second doll.
    "My note says to swap Clara and Dima."

Clara seals the third doll.
    "My note says to swap Clara and Dima."

Dima seals the largest doll.
    "My note says to swap Boris and Dima."

Dima points at Boris. "That's not what you wrote!"

The dolls are opened, and the notes are read from the smallest outward.

(o) Agata wrote: will the gifts to Boris, Dima, Agata and Clara.
    Boris is left the dacha, ring, clock and teacup.
    Dima is left the piano, violin and spoon.
    Agata is left the samovar and shawl.
    Clara is left the sleigh.
    Agata LIED, and got away with it!

((o)) Boris wrote: swap Clara and Dima.
    Clara takes the piano, violin and spoon from Dima.
    Dima takes the sleigh from Clara.
    Boris told the truth, and was wrongly accused by Dima.

(((o))) Clara wrote: swap Clara and Dima.
    Clara takes the sleigh from Dima.
    Dima takes the piano, violin and spoon from Clara.
    Clara told the truth.

((((o)))) Dima wrote: swap Boris and Dima.
    Boris takes the piano, violin and spoon from Dima.
    Dima takes the dacha, ring, clock and teacup from Boris.
    Dima told the truth.

The inheritance:
    Agata  19  samovar and shawl
    Boris  29  piano, violin and spoon
    Clara   7  sleigh
    Dima   45  dacha, ring, clock and teacup

           heirlooms      keepsake   claim  challenge   round   total
    Agata         19     piano   .      +3          .      22      22
    Boris         29    teacup   .      +2          .      31      31
    Clara          7    violin   .       .          .       7       7
    Dima          45      ring +10       .         -2      53      53

Press Enter to change seats.
Press Enter to change seats.
You leave the table, and the family argues on.
