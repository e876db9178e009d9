THE WILL IN THE DOLLS

Four relatives each seal one of three cards in a nesting doll. You see only
the note before yours. Then you tell everyone what yours says, and may lie.

The smallest doll holds the will, which names the heirs of four gifts:
    1st heir  45  dacha 20, ring 12, clock 9, teacup 4
    2nd heir  29  piano 16, violin 11, spoon 2
    3rd heir  19  samovar 13, shawl 6
    4th heir   7  sleigh 7
Each larger doll amends what's inside it:
    swap     two heirs trade all that they have
    halve    the writer takes an heir's 2nd, 4th, ... most valuable heirlooms
    reverse  undoes the note just within, or reads the will backward

You score what you inherit, and 10 more if it includes your secret keepsake.
Before the opening, you may challenge one claim about a note you haven't seen.
A liar pays each challenger 4, a wrong challenger pays the writer 2, and a lie
that nobody challenges earns 3. The most points after four rounds wins.

Type "help" to see this again, or "quit" to end the game. Until you make your
claim, "back" lets you pick another card. Claims and challenges are final.

Agata, Boris, Clara and Dima share this terminal.

===== Round 1 of 4: Agata, then Boris, then Clara, then Dima =====

Everyone else, look away. Agata, type your name, or "leave" to drop out.

Your turn, Agata. You have the smallest doll.
  Your secret keepsake is the ring, and your cards are:
    1. will the gifts to Clara, Dima, Agata and Boris  (you'd get 19)
    2. will the gifts to Clara, Agata, Boris and Dima  (you'd get 29)
    3. will the gifts to Clara, Boris, Agata and Dima  (you'd get 19)
Which card do you seal? Type a number from 1 to 3.
What do you claim? Press Enter for the truth, or bluff with a card's number
or any note, such as "will boris clara agata dima" or "will b c a d".
<ESC>[H<ESC>[2J<ESC>[3J
Totals: Agata 0, Boris 0, Clara 0, Dima 0.

===== Round 1 of 4: Agata, then Boris, then Clara, then Dima =====

Agata seals the smallest doll.
    "My note says to will the gifts to Clara, Agata, Boris and Dima."

Everyone else, look away. Boris, type your name, or "leave" to drop out.

Your turn, Boris. You have the second doll.
  Agata's note says just what was claimed.
  So the gifts are:
    Agata  29  piano, violin and spoon
    Boris  19  samovar and shawl
    Clara  45  dacha, ring, clock and teacup
    Dima    7  sleigh
  Your secret keepsake is the ring, and your cards are:
    1. halve Agata's gift       (you'd get 30)
    2. swap Agata and Dima      (you'd get 19)
    3. swap Agata and Clara     (you'd get 19)
Which card do you seal? Type a number from 1 to 3.
What do you claim? Press Enter for the truth, or bluff with a card's number
or any note, such as "swap boris clara", "halve agata" or "reverse".
<ESC>[H<ESC>[2J<ESC>[3J
Totals: Agata 0, Boris 0, Clara 0, Dima 0.

===== Round 1 of 4: Agata, then Boris, then Clara, then Dima =====

Agata seals the smallest doll.
    "My note says to will the gifts to Clara, Agata, Boris and Dima."

Boris seals the second doll.
    "My note says to halve Agata's gift."

Everyone else, look away. Clara, type your name, or "leave" to drop out.

Your turn, Clara. You have the third doll.
  Boris's note says just what was claimed.
  If nobody lied before that, the gifts are:
    Agata  18  piano and spoon
    Boris  30  samovar, violin and shawl
    Clara  45  dacha, ring, clock and teacup
    Dima    7  sleigh
  Your secret keepsake is the spoon, and your cards are:
    1. halve Dima's gift        (you'd get 45)
    2. swap Clara and Dima      (you'd get 7)
    3. reverse the note within  (you'd get 45)
Which card do you seal? Type a number from 1 to 3.
What do you claim? Press Enter for the truth, or bluff with a card's number
or any note, such as "swap boris clara", "halve agata" or "reverse".
<ESC>[H<ESC>[2J<ESC>[3J
Totals: Agata 0, Boris 0, Clara 0, Dima 0.

===== Round 1 of 4: Agata, then Boris, then Clara, then Dima =====

Agata seals the smallest doll.
    "My note says to will the gifts to Clara, Agata, Boris and Dima."

Boris seals the second doll.
    "My note says to halve Agata's gift."

Clara seals the third doll.
    "My note says to reverse the note within."

Everyone else, look away. Dima, type your name, or "leave" to drop out.

Your turn, Dima. You have the largest doll.
  Clara's note says just what was claimed.
  If nobody lied before that, the gifts are:
    Agata  29  piano, violin and spoon
    Boris  19  samovar and shawl
    Clara  45  dacha, ring, clock and teacup
    Dima    7  sleigh
  Your secret keepsake is the teacup, and your cards are:
    1. reverse the note within  (you'd get 7)
    2. halve Boris's gift       (you'd get 13)
    3. halve Agata's gift       (you'd get 18)
Which card do you seal? Type a number from 1 to 3.
That isn't one of your cards.
Which card do you seal? Type a number from 1 to 3.
What do you claim? Press Enter for the truth, or bluff with a card's number
or any note, such as "swap boris clara", "halve agata" or "reverse".
<ESC>[H<ESC>[2J<ESC>[3J
Totals: Agata 0, Boris 0, Clara 0, Dima 0.

===== Round 1 of 4: Agata, then Boris, then Clara, then Dima =====

Agata seals the smallest doll.
    "My note says to will the gifts to Clara, Agata, Boris and Dima."

Boris seals the second doll.
    "My note says to halve Agata's gift."

Clara seals the third doll.
    "My note says to reverse the note within."

Dima seals the largest doll.
    "My note says to halve Boris's gift."

Everyone else, look away. Agata, type your name, or "leave" to drop out.

You sealed: will the gifts to Clara, Agata, Boris and Dima.
Do you challenge Boris, Clara or Dima? Type a name, or press Enter to pass.
<ESC>[H<ESC>[2J<ESC>[3J
Totals: Agata 0, Boris 0, Clara 0, Dima 0.

===== Round 1 of 4: Agata, then Boris, then Clara, then Dima =====

Agata seals the smallest doll.
    "My note says to will the gifts to Clara, Agata, Boris and Dima."

Boris seals the second doll.
    "My note says to halve Agata's gift."

Clara seals the third doll.
    "My note says to reverse the note within."

Dima seals the largest doll.
    "My note says to halve Boris's gift."

Everyone else, look away. Boris, type your name, or "leave" to drop out.

You saw Agata's note: will the gifts to Clara, Agata, Boris and Dima.
You sealed: halve Agata's gift.
Do you challenge Clara or Dima? Type a name, or press Enter to pass.

Four relatives each seal one of three cards in a nesting doll. You see only
the note before yours. Then you tell everyone what yours says, and may lie.

The smallest doll holds the will, which names the heirs of four gifts:
    1st heir  45  dacha 20, ring 12, clock 9, teacup 4
    2nd heir  29  piano 16, violin 11, spoon 2
    3rd heir  19  samovar 13, shawl 6
    4th heir   7  sleigh 7
Each larger doll amends what's inside it:
    swap     two heirs trade all that they have
    halve    the writer takes an heir's 2nd, 4th, ... most valuable heirlooms
    reverse  undoes the note just within, or reads the will backward

You score what you inherit, and 10 more if it includes your secret keepsake.
Before the opening, you may challenge one claim about a note you haven't seen.
A liar pays each challenger 4, a wrong challenger pays the writer 2, and a lie
that nobody challenges earns 3. The most points after four rounds wins.

Type "help" to see this again, or "quit" to end the game. Until you make your
claim, "back" lets you pick another card. Claims and challenges are final.

Do you challenge Clara or Dima? Type a name, or press Enter to pass.
<ESC>[H<ESC>[2J<ESC>[3J
Totals: Agata 0, Boris 0, Clara 0, Dima 0.

===== Round 1 of 4: Agata, then Boris, then Clara, then Dima =====

Agata seals the smallest doll.
    "My note says to will the gifts to Clara, Agata, Boris and Dima."

Boris seals the second doll.
    "My note says to halve Agata's gift."

Clara seals the third doll.
    "My note says to reverse the note within."

Dima seals the largest doll.
    "My note says to halve Boris's gift."

Everyone else, look away. Clara, type your name, or "leave" to drop out.

You saw Boris's note: halve Agata's gift.
You sealed: reverse the note within.
Do you challenge Agata or Dima? Type a name, or press Enter to pass.
<ESC>[H<ESC>[2J<ESC>[3J
Totals: Agata 0, Boris 0, Clara 0, Dima 0.

===== Round 1 of 4: Agata, then Boris, then Clara, then Dima =====

Agata seals the smallest doll.
    "My note says to will the gifts to Clara, Agata, Boris and Dima."

Boris seals the second doll.
    "My note says to halve Agata's gift."

Clara seals the third doll.
    "My note says to reverse the note within."

Dima seals the largest doll.
    "My note says to halve Boris's gift."

Everyone else, look away. Dima, type your name, or "leave" to drop out.

You saw Clara's note: reverse the note within.
You sealed: reverse the note within.
Do you challenge Agata or Boris? Type a name, or press Enter to pass.
<ESC>[H<ESC>[2J<ESC>[3J
Totals: Agata 0, Boris 0, Clara 0, Dima 0.

===== Round 1 of 4: Agata, then Boris, then Clara, then Dima =====

Agata seals the smallest doll.
    "My note says to will the gifts to Clara, Agata, Boris and Dima."

Boris seals the second doll.
    "My note says to halve Agata's gift."

Clara seals the third doll.
    "My note says to reverse the note within."

Dima seals the largest doll.
    "My note says to halve Boris's gift."

Agata points at Dima. "That's not what you wrote!"
Boris points at Dima. "That's not what you wrote!"
Clara points at Dima. "That's not what you wrote!"
Dima points at Agata. "That's not what you wrote!"

The dolls are opened, and the notes are read from the smallest outward.

(o) Agata wrote: will the gifts to Clara, Agata, Boris and Dima.
    Clara is left the dacha, ring, clock and teacup.
    Agata is left the piano, violin and spoon.
    Boris is left the samovar and shawl.
    Dima is left the sleigh.
    Agata told the truth, and was wrongly accused by Dima.

((o)) Boris wrote: halve Agata's gift.
    Boris takes the violin from Agata.
    Boris told the truth.

(((o))) Clara wrote: reverse the note within.
    Boris's note is undone.
    Agata takes the violin from Boris.
    Clara told the truth.

((((o)))) Dima wrote: reverse the note within.
    Boris's note stands again.
    Boris takes the violin from Agata.
    Dima LIED, and was caught by Agata, Boris and Clara!

The inheritance:
    Agata  18  piano and spoon
    Boris  30  samovar, violin and shawl
    Clara  45  dacha, ring, clock and teacup
    Dima    7  sleigh

           heirlooms      keepsake   claim  challenge   round   total
    Agata         18      ring   .      +2         +4      24      24
    Boris         30      ring   .       .         +4      34      34
    Clara         45     spoon   .       .         +4      49      49
    Dima           7    teacup   .     -12         -2      -7      -7

Press Enter to change seats.

===== Round 2 of 4: Boris, then Clara, then Dima, then Agata =====

Everyone else, look away. Boris, type your name, or "leave" to drop out.

Your turn, Boris. You have the smallest doll.
  Your secret keepsake is the dacha, and your cards are:
    1. will the gifts to Agata, Boris, Dima and Clara  (you'd get 29)
    2. will the gifts to Clara, Agata, Boris and Dima  (you'd get 19)
    3. will the gifts to Agata, Clara, Dima and Boris  (you'd get 7)
Which card do you seal? Type a number from 1 to 3.
What do you claim? Press Enter for the truth, or bluff with a card's number
or any note, such as "will boris clara agata dima" or "will b c a d".
<ESC>[H<ESC>[2J<ESC>[3J
Totals: Agata 24, Boris 34, Clara 49, Dima -7.

===== Round 2 of 4: Boris, then Clara, then Dima, then Agata =====

Boris seals the smallest doll.
    "My note says to will the gifts to Agata, Boris, Dima and Clara."

Everyone else, look away. Clara, type your name, or "leave" to drop out.
You leave the table, and the family argues on.
