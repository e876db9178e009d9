THE WILL IN THE DOLLS

Four relatives each seal one of three cards in a nesting doll. You see only
the note before yours. Then you tell everyone what yours says, and may lie.

The smallest doll holds the will, which names the heirs of four gifts:
    1st heir  45  dacha 20, ring 12, clock 9, teacup 4
    2nd heir  29  piano 16, violin 11, spoon 2
    3rd heir  19  samovar 13, shawl 6
    4th heir   7  sleigh 7
Each larger doll amends what's inside it:
    swap     two heirs trade all that they have
    halve    the writer takes an heir's 2nd, 4th, ... most valuable heirlooms
    reverse  undoes the note just within, or reads the will backward

You score what you inherit, and 10 more if it includes your secret keepsake.
Before the opening, you may challenge one claim about a note you haven't seen.
A liar pays each challenger 4, a wrong challenger pays the writer 2, and a lie
that nobody challenges earns 3. The most points after four rounds wins.

Type "help" to see this again, or "quit" to end the game. Until you make your
claim, "back" lets you pick another card. Claims and challenges are final.

You are Boris the grandfather. At the table are Agata the great-grandmother,
Clara the mother and Dima the son.

===== Round 1 of 4: Agata, then Boris, then Clara, then Dima =====

Agata seals the smallest doll.
    "My note says to will the gifts to Boris, Agata, Clara and Dima."

Your turn, Boris. You have the second doll.
  Agata's note says just what was claimed.
  So the gifts are:
    Agata  29  piano, violin and spoon
    Boris  45  dacha, ring, clock and teacup
    Clara  19  samovar and shawl
    Dima    7  sleigh
  Your secret keepsake is the sleigh, and your cards are:
    1. swap Boris and Dima      (you'd get 7 + keepsake)
    2. swap Agata and Dima      (you'd get 45)
    3. swap Agata and Clara     (you'd get 45)
Which card do you seal? Type a number from 1 to 3.
What do you claim? Press Enter for the truth, or bluff with a card's number
or any note, such as "swap boris clara", "halve agata" or "reverse".
You think again.
Which card do you seal? Type a number from 1 to 3.
What do you claim? Press Enter for the truth, or bluff with a card's number
or any note, such as "swap boris clara", "halve agata" or "reverse".

Boris seals the second doll.
    "My note says to swap Agata and Dima."

Clara seals the third doll.
    "My note says to halve Boris's gift."

Dima seals the largest doll.
    "My note says to halve Clara's gift."

Do you challenge Clara or Dima? Type a name, or press Enter to pass.

Agata points at Clara. "That's not what you wrote!"

The dolls are opened, and the notes are read from the smallest outward.

(o) Agata wrote: will the gifts to Boris, Agata, Clara and Dima.
    Boris is left the dacha, ring, clock and teacup.
    Agata is left the piano, violin and spoon.
    Clara is left the samovar and shawl.
    Dima is left the sleigh.
    Agata told the truth.

((o)) Boris wrote: swap Agata and Dima.
    Agata takes the sleigh from Dima.
    Dima takes the piano, violin and spoon from Agata.
    Boris told the truth.

(((o))) Clara wrote: swap Clara and Dima.
    Clara takes the piano, violin and spoon from Dima.
    Dima takes the samovar and shawl from Clara.
    Clara LIED, and was caught by Agata!

((((o)))) Dima wrote: halve Boris's gift.
    Dima takes the ring and teacup from Boris.
    Dima LIED, and got away with it!

The inheritance:
    Agata   7  sleigh
    Boris  29  dacha and clock
    Clara  29  piano, violin and spoon
    Dima   35  samovar, ring, shawl and teacup

           heirlooms      keepsake   claim  challenge   round   total
    Agata          7     spoon   .       .         +4      11      11
    Boris         29    sleigh   .       .          .      29      29
    Clara         29     piano +10      -4          .      35      35
    Dima          35    violin   .      +3          .      38      38

Press Enter to change seats.
You leave the table, and the family argues on.
