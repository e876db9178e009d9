THE WILL IN THE DOLLS

Four relatives each seal one of three cards in a nesting doll. You see only
the note before yours. Then you tell everyone what yours says, and may lie.

The smallest doll holds the will, which names the heirs of four gifts:
    1st heir  45  dacha 20, ring 12, clock 9, teacup 4
    2nd heir  29  piano 16, violin 11, spoon 2
    3rd heir  19  samovar 13, shawl 6
    4th heir   7  sleigh 7
Each larger doll amends what's inside it:
    swap     two heirs trade all that they have
    halve    the writer takes an heir's 2nd, 4th, ... most valuable heirlooms
    reverse  undoes the note just within, or reads the will backward

You score what you inherit, and 10 more if it includes your secret keepsake.
Before the opening, you may challenge one claim about a note you haven't seen.
A liar pays each challenger 4, a wrong challenger pays the writer 2, and a lie
that nobody challenges earns 3. The most points after four rounds wins.

Type "help" to see this again, or "quit" to end the game. Until you make your
claim, "back" lets you pick another card. Claims and challenges are final.

You are Dima the son. At the table are Agata the great-grandmother, Boris the
grandfather and Clara the mother.

===== Round 1 of 4: Agata, then Boris, then Clara, then Dima =====

Agata seals the smallest doll.
    "My note says to will the gifts to Clara, Agata, Dima and Boris."

Boris seals the second doll.
    "My note says to reverse the note within."

Clara seals the third doll.
    "My note says to swap Agata and Boris."

Your turn, Dima. You have the largest doll.
  Clara's note says just what was claimed.
  If nobody lied before that, the gifts are:
    Agata  45  dacha, ring, clock and teacup
    Boris  19  samovar and shawl
    Clara   7  sleigh
    Dima   29  piano, violin and spoon
  Your secret keepsake is the piano, and your cards are:
    1. halve Boris's gift       (you'd get 35 + keepsake)
    2. swap Agata and Boris     (you'd get 29 + keepsake)
    3. reverse the note within  (you'd get 29 + keepsake)
Which card do you seal? Type a number from 1 to 3.
That isn't one of your cards.
Which card do you seal? Type a number from 1 to 3.
That isn't one of your cards.
Which card do you seal? Type a number from 1 to 3.
What do you claim? Press Enter for the truth, or bluff with a card's number
or any note, such as "swap boris clara", "halve agata" or "reverse".
That isn't a note that you could have written.
What do you claim? Press Enter for the truth, or bluff with a card's number
or any note, such as "swap boris clara", "halve agata" or "reverse".
That isn't a note that you could have written.
What do you claim? Press Enter for the truth, or bluff with a card's number
or any note, such as "swap boris clara", "halve agata" or "reverse".

Dima seals the largest doll.
    "My note says to halve Boris's gift."

Do you challenge Agata or Boris? Type a name, or press Enter to pass.
Name one relative whose note you haven't seen.
Do you challenge Agata or Boris? Type a name, or press Enter to pass.

Agata points at Boris. "That's not what you wrote!"
Boris points at Dima. "That's not what you wrote!"
Clara points at Agata. "That's not what you wrote!"
Dima points at Agata. "That's not what you wrote!"

The dolls are opened, and the notes are read from the smallest outward.

(o) Agata wrote: will the gifts to Dima, Agata, Boris and Clara.
    Dima is left the dacha, ring, clock and teacup.
    Agata is left the piano, violin and spoon.
    Boris is left the samovar and shawl.
    Clara is left the sleigh.
    Agata LIED, and was caught by Clara and Dima!

((o)) Boris wrote: swap Agata and Boris.
    Agata takes the samovar and shawl from Boris.
    Boris takes the piano, violin and spoon from Agata.
    Boris LIED, and was caught by Agata!

(((o))) Clara wrote: swap Agata and Boris.
    Agata takes the piano, violin and spoon from Boris.
    Boris takes the samovar and shawl from Agata.
    Clara told the truth.

((((o)))) Dima wrote: swap Agata and Boris.
    Agata takes the samovar and shawl from Boris.
    Boris takes the piano, violin and spoon from Agata.
    Dima LIED, and was caught by Boris!

The inheritance:
    Agata  19  samovar and shawl
    Boris  29  piano, violin and spoon
    Clara   7  sleigh
    Dima   45  dacha, ring, clock and teacup

           heirlooms      keepsake   claim  challenge   round   total
    Agata         19     piano   .      -8         +4      15      15
    Boris         29    teacup   .      -4         +4      29      29
    Clara          7   samovar   .       .         +4      11      11
    Dima          45     piano   .      -4         +4      45      45

Press Enter to change seats.
Press Enter to change seats.

===== Round 2 of 4: Boris, then Clara, then Dima, then Agata =====

Boris seals the smallest doll.
    "My note says to will the gifts to Boris, Clara, Agata and Dima."

Clara seals the second doll.
    "My note says to halve Dima's gift."

Your turn, Dima. You have the third doll.
  Clara's note says just what was claimed.
  If nobody lied before that, the gifts are:
    Agata  19  samovar and shawl
    Boris  45  dacha, ring, clock and teacup
    Clara  29  piano, violin and spoon
    Dima    7  sleigh
  Your secret keepsake is the dacha, and your cards are:
    1. reverse the note within  (you'd get 7)
    2. halve Agata's gift       (you'd get 13)
    3. halve Clara's gift       (you'd get 18)
Which card do you seal? Type a number from 1 to 3.
That isn't one of your cards.
Which card do you seal? Type a number from 1 to 3.
You leave the table, and the family argues on.
