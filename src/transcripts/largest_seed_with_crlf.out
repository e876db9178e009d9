THE WILL IN THE DOLLS

Four relatives each seal one of three cards in a nesting doll. You see only
the note before yours. Then you tell everyone what yours says, and may lie.

The smallest doll holds the will, which names the heirs of four gifts:
    1st heir  45  dacha 20, ring 12, clock 9, teacup 4
    2nd heir  29  piano 16, violin 11, spoon 2
    3rd heir  19  samovar 13, shawl 6
    4th heir   7  sleigh 7
Each larger doll amends what's inside it:
    swap     two heirs trade all that they have
    halve    the writer takes an heir's 2nd, 4th, ... most valuable heirlooms
    reverse  undoes the note just within, or reads the will backward

You score what you inherit, and 10 more if it includes your secret keepsake.
Before the opening, you may challenge one claim about a note you haven't seen.
A liar pays each challenger 4, a wrong challenger pays the writer 2, and a lie
that nobody challenges earns 3. The most points after four rounds wins.

Type "help" to see this again, or "quit" to end the game. Until you make your
claim, "back" lets you pick another card. Claims and challenges are final.

You are Boris the grandfather. At the table are Agata the great-grandmother,
Clara the mother and Dima the son.

===== Round 1 of 4: Agata, then Boris, then Clara, then Dima =====

Agata seals the smallest doll.
    "My note says to will the gifts to Clara, Agata, Dima and Boris."

Your turn, Boris. You have the second doll.
  Agata's note says just what was claimed.
  So the gifts are:
    Agata  29  piano, violin and spoon
    Boris   7  sleigh
    Clara  45  dacha, ring, clock and teacup
    Dima   19  samovar and shawl
  Your secret keepsake is the shawl, and your cards are:
    1. swap Clara and Dima      (you'd get 7)
    2. halve Clara's gift       (you'd get 23)
    3. swap Boris and Dima      (you'd get 19 + keepsake)
Which card do you seal? Type a number from 1 to 3.
What do you claim? Press Enter for the truth, or bluff with a card's number
or any note, such as "swap boris clara", "halve agata" or "reverse".

Boris seals the second doll.
    "My note says to swap Agata and Dima."

Clara seals the third doll.
    "My note says to halve Agata's gift."

Dima seals the largest doll.
    "My note says to swap Clara and Dima."

Do you challenge Clara or Dima? Type a name, or press Enter to pass.

Clara points at Agata. "That's not what you wrote!"

The dolls are opened, and the notes are read from the smallest outward.

(o) Agata wrote: will the gifts to Clara, Agata, Dima and Boris.
    Clara is left the dacha, ring, clock and teacup.
    Agata is left the piano, violin and spoon.
    Dima is left the samovar and shawl.
    Boris is left the sleigh.
    Agata told the truth, and was wrongly accused by Clara.

((o)) Boris wrote: halve Clara's gift.
    Boris takes the ring and teacup from Clara.
    Boris LIED, and got away with it!

(((o))) Clara wrote: swap Boris and Dima.
    Boris takes the samovar and shawl from Dima.
    Dima takes the ring, sleigh and teacup from Boris.
    Clara LIED, and got away with it!

((((o)))) Dima wrote: swap Clara and Dima.
    Clara takes the ring, sleigh and teacup from Dima.
    Dima takes the dacha and clock from Clara.
    Dima told the truth.

The inheritance:
    Agata  29  piano, violin and spoon
    Boris  19  samovar and shawl
    Clara  23  ring, sleigh and teacup
    Dima   29  dacha and clock

           heirlooms      keepsake   claim  challenge   round   total
    Agata         29     shawl   .      +2          .      31      31
    Boris         19     shawl +10      +3          .      32      32
    Clara         23     dacha   .      +3         -2      24      24
    Dima          29     shawl   .       .          .      29      29

Press Enter to change seats.

===== Round 2 of 4: Boris, then Clara, then Dima, then Agata =====

Your turn, Boris. You have the smallest doll.
  Your secret keepsake is the violin, and your cards are:
    1. will the gifts to Agata, Dima, Boris and Clara  (you'd get 19)
    2. will the gifts to Dima, Agata, Boris and Clara  (you'd get 19)
    3. will the gifts to Boris, Dima, Clara and Agata  (you'd get 45)
Which card do you seal? Type a number from 1 to 3.
You leave the table, and the family argues on.
