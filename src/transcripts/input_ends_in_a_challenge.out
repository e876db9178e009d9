THE WILL IN THE DOLLS

Four relatives each seal one of three cards in a nesting doll. You see only
the note before yours. Then you tell everyone what yours says, and may lie.

The smallest doll holds the will, which names the heirs of four gifts:
    1st heir  45  dacha 20, ring 12, clock 9, teacup 4
    2nd heir  29  piano 16, violin 11, spoon 2
    3rd heir  19  samovar 13, shawl 6
    4th heir   7  sleigh 7
Each larger doll amends what's inside it:
    swap     two heirs trade all that they have
    halve    the writer takes an heir's 2nd, 4th, ... most valuable heirlooms
    reverse  undoes the note just within, or reads the will backward

You score what you inherit, and 10 more if it includes your secret keepsake.
Before the opening, you may challenge one claim about a note you haven't seen.
A liar pays each challenger 4, a wrong challenger pays the writer 2, and a lie
that nobody challenges earns 3. The most points after four rounds wins.

Type "help" to see this again, or "quit" to end the game. Until you make your
claim, "back" lets you pick another card. Claims and challenges are final.

Agata, Boris, Clara and Dima share this terminal.

===== Round 1 of 4: Agata, then Boris, then Clara, then Dima =====

Everyone else, look away. Agata, type your name, or "leave" to drop out.

Your turn, Agata. You have the smallest doll.
  Your secret keepsake is the clock, and your cards are:
    1. will the gifts to Clara, Dima, Agata and Boris  (you'd get 19)
    2. will the gifts to Clara, Boris, Dima and Agata  (you'd get 7)
    3. will the gifts to Boris, Agata, Clara and Dima  (you'd get 29)
Which card do you seal? Type a number from 1 to 3.
What do you claim? Press Enter for the truth, or bluff with a card's number
or any note, such as "will boris clara agata dima" or "will b c a d".
<ESC>[H<ESC>[2J<ESC>[3J
Totals: Agata 0, Boris 0, Clara 0, Dima 0.

===== Round 1 of 4: Agata, then Boris, then Clara, then Dima =====

Agata seals the smallest doll.
    "My note says to will the gifts to Clara, Dima, Agata and Boris."

Everyone else, look away. Boris, type your name, or "leave" to drop out.

Your turn, Boris. You have the second doll.
  Agata lied! The note says to will the gifts to Clara, Boris, Dima and Agata.
  So the gifts are:
    Agata   7  sleigh
    Boris  29  piano, violin and spoon
    Clara  45  dacha, ring, clock and teacup
    Dima   19  samovar and shawl
  Your secret keepsake is the shawl, and your cards are:
    1. swap Boris and Dima      (you'd get 19 + keepsake)
    2. swap Agata and Boris     (you'd get 7)
    3. swap Boris and Clara     (you'd get 45)
Which card do you seal? Type a number from 1 to 3.
What do you claim? Press Enter for the truth, or bluff with a card's number
or any note, such as "swap boris clara", "halve agata" or "reverse".
<ESC>[H<ESC>[2J<ESC>[3J
Totals: Agata 0, Boris 0, Clara 0, Dima 0.

===== Round 1 of 4: Agata, then Boris, then Clara, then Dima =====

Agata seals the smallest doll.
    "My note says to will the gifts to Clara, Dima, Agata and Boris."

Boris seals the second doll.
    "My note says to swap Boris and Dima."

Everyone else, look away. Clara, type your name, or "leave" to drop out.

Your turn, Clara. You have the third doll.
  Boris's note says just what was claimed.
  If nobody lied before that, the gifts are:
    Agata  19  samovar and shawl
    Boris  29  piano, violin and spoon
    Clara  45  dacha, ring, clock and teacup
    Dima    7  sleigh
  Your secret keepsake is the sleigh, and your cards are:
    1. reverse the note within  (you'd get 45)
    2. swap Agata and Dima      (you'd get 45)
    3. swap Agata and Boris     (you'd get 45)
Which card do you seal? Type a number from 1 to 3.
What do you claim? Press Enter for the truth, or bluff with a card's number
or any note, such as "swap boris clara", "halve agata" or "reverse".
<ESC>[H<ESC>[2J<ESC>[3J
Totals: Agata 0, Boris 0, Clara 0, Dima 0.

===== Round 1 of 4: Agata, then Boris, then Clara, then Dima =====

Agata seals the smallest doll.
    "My note says to will the gifts to Clara, Dima, Agata and Boris."

Boris seals the second doll.
    "My note says to swap Boris and Dima."

Clara seals the third doll.
    "My note says to reverse the note within."

Everyone else, look away. Dima, type your name, or "leave" to drop out.

Your turn, Dima. You have the largest doll.
  Clara's note says just what was claimed.
  If nobody lied before that, the gifts are:
    Agata  19  samovar and shawl
    Boris   7  sleigh
    Clara  45  dacha, ring, clock and teacup
    Dima   29  piano, violin and spoon
  Your secret keepsake is the piano, and your cards are:
    1. halve Agata's gift       (you'd get 35 + keepsake)
    2. halve Boris's gift       (you'd get 29 + keepsake)
    3. swap Agata and Clara     (you'd get 29 + keepsake)
Which card do you seal? Type a number from 1 to 3.
What do you claim? Press Enter for the truth, or bluff with a card's number
or any note, such as "swap boris clara", "halve agata" or "reverse".
<ESC>[H<ESC>[2J<ESC>[3J
Totals: Agata 0, Boris 0, Clara 0, Dima 0.

===== Round 1 of 4: Agata, then Boris, then Clara, then Dima =====

Agata seals the smallest doll.
    "My note says to will the gifts to Clara, Dima, Agata and Boris."

Boris seals the second doll.
    "My note says to swap Boris and Dima."

Clara seals the third doll.
    "My note says to reverse the note within."

Dima seals the largest doll.
    "My note says to halve Boris's gift."

Everyone else, look away. Agata, type your name, or "leave" to drop out.

You sealed: will the gifts to Clara, Boris, Dima and Agata.
Do you challenge Boris, Clara or Dima? Type a name, or press Enter to pass.
<ESC>[H<ESC>[2J<ESC>[3J
Totals: Agata 0, Boris 0, Clara 0, Dima 0.

===== Round 1 of 4: Agata, then Boris, then Clara, then Dima =====

Agata seals the smallest doll.
    "My note says to will the gifts to Clara, Dima, Agata and Boris."

Boris seals the second doll.
    "My note says to swap Boris and Dima."

Clara seals the third doll.
    "My note says to reverse the note within."

Dima seals the largest doll.
    "My note says to halve Boris's gift."

Everyone else, look away. Boris, type your name, or "leave" to drop out.

You saw Agata's note: will the gifts to Clara, Boris, Dima and Agata.
You sealed: swap Boris and Dima.
Do you challenge Clara or Dima? Type a name, or press Enter to pass.
Name one relative whose note you haven't seen.
Do you challenge Clara or Dima? Type a name, or press Enter to pass.
<ESC>[H<ESC>[2J<ESC>[3J
