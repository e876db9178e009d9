THE WILL IN THE DOLLS

Four relatives each seal one of three cards in a nesting doll. You see only
the note before yours. Then you tell everyone what yours says, and may lie.

The smallest doll holds the will, which names the heirs of four gifts:
    1st heir  45  dacha 20, ring 12, clock 9, teacup 4
    2nd heir  29  piano 16, violin 11, spoon 2
    3rd heir  19  samovar 13, shawl 6
    4th heir   7  sleigh 7
Each larger doll amends what's inside it:
    swap     two heirs trade all that they have
    halve    the writer takes an heir's 2nd, 4th, ... most valuable heirlooms
    reverse  undoes the note just within, or reads the will backward

You score what you inherit, and 10 more if it includes your secret keepsake.
Before the opening, you may challenge one claim about a note you haven't seen.
A liar pays each challenger 4, a wrong challenger pays the writer 2, and a lie
that nobody challenges earns 3. The most points after four rounds wins.

Type "help" to see this again, or "quit" to end the game. Until you make your
claim, "back" lets you pick another card. Claims and challenges are final.

You are Dima the son. At the table are Agata the great-grandmother, Boris the
grandfather and Clara the mother.

===== Round 1 of 4: Agata, then Boris, then Clara, then Dima =====

Agata seals the smallest doll.
    "My note says to will the gifts to Agata, Boris, Dima and Clara."

Boris seals the second doll.
    "My note says to swap Agata and Clara."

Clara seals the third doll.
    "My note says to swap Clara and Dima."

Your turn, Dima. You have the largest doll.
  Clara's note says just what was claimed.
  If nobody lied before that, the gifts are:
    Agata   7  sleigh
    Boris  29  piano, violin and spoon
    Clara  19  samovar and shawl
    Dima   45  dacha, ring, clock and teacup
  Your secret keepsake is the teacup, and your cards are:
    1. reverse the note within  (you'd get 19)
    2. halve Boris's gift       (you'd get 56 + keepsake)
    3. halve Agata's gift       (you'd get 45 + keepsake)
Which card do you seal? Type a number from 1 to 3.

Four relatives each seal one of three cards in a nesting doll. You see only
the note before yours. Then you tell everyone what yours says, and may lie.

The smallest doll holds the will, which names the heirs of four gifts:
    1st heir  45  dacha 20, ring 12, clock 9, teacup 4
    2nd heir  29  piano 16, violin 11, spoon 2
    3rd heir  19  samovar 13, shawl 6
    4th heir   7  sleigh 7
Each larger doll amends what's inside it:
    swap     two heirs trade all that they have
    halve    the writer takes an heir's 2nd, 4th, ... most valuable heirlooms
    reverse  undoes the note just within, or reads the will backward

You score what you inherit, and 10 more if it includes your secret keepsake.
Before the opening, you may challenge one claim about a note you haven't seen.
A liar pays each challenger 4, a wrong challenger pays the writer 2, and a lie
that nobody challenges earns 3. The most points after four rounds wins.

Type "help" to see this again, or "quit" to end the game. Until you make your
claim, "back" lets you pick another card. Claims and challenges are final.

Which card do you seal? Type a number from 1 to 3.
What do you claim? Press Enter for the truth, or bluff with a card's number
or any note, such as "swap boris clara", "halve agata" or "reverse".

Dima seals the largest doll.
    "My note says to reverse the note within."

Do you challenge Agata or Boris? Type a name, or press Enter to pass.
You can't go back from here.
Do you challenge Agata or Boris? Type a name, or press Enter to pass.

Agata points at Boris. "That's not what you wrote!"
Boris points at Dima. "That's not what you wrote!"
Clara points at Dima. "That's not what you wrote!"

The dolls are opened, and the notes are read from the smallest outward.

(o) Agata wrote: will the gifts to Clara, Agata, Boris and Dima.
    Clara is left the dacha, ring, clock and teacup.
    Agata is left the piano, violin and spoon.
    Boris is left the samovar and shawl.
    Dima is left the sleigh.
    Agata LIED, and got away with it!

((o)) Boris wrote: halve Agata's gift.
    Boris takes the violin from Agata.
    Boris LIED, and was caught by Agata!

(((o))) Clara wrote: swap Clara and Dima.
    Clara takes the sleigh from Dima.
    Dima takes the dacha, ring, clock and teacup from Clara.
    Clara told the truth.

((((o)))) Dima wrote: reverse the note within.
    Clara's note is undone.
    Clara takes the dacha, ring, clock and teacup from Dima.
    Dima takes the sleigh from Clara.
    Dima told the truth, and was wrongly accused by Boris and Clara.

The inheritance:
    Agata  18  piano and spoon
    Boris  30  samovar, violin and shawl
    Clara  45  dacha, ring, clock and teacup
    Dima    7  sleigh

           heirlooms      keepsake   claim  challenge   round   total
    Agata         18      ring   .      +3         +4      25      25
    Boris         30      ring   .      -4         -2      24      24
    Clara         45     spoon   .       .         -2      43      43
    Dima           7    teacup   .      +4          .      11      11

Press Enter to change seats.
You leave the table, and the family argues on.
