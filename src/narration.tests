import ./referee
import ./round { Doll }

const by_age = Note.will([:agata, :boris, :clara, :dima])

fn honestly(nest: [Note; 4]) -> Opening {
  Opening {
    testator: :agata,
    dolls: nest.map(note => Doll { note, claimed: note }),
    keepsakes: [:spoon; 4],
  }
}

test "the opening prints each note, its effect and its verdict" {
  var opening = honestly([by_age, :halve(:agata, :boris), :swap(:boris, :clara), :reversal])
  opening.dolls[1].claimed = :reversal
  opening.dolls[3].claimed = :halve(:clara, :dima)
  expect reading_out(opening, [1, 2, none, 1]) == """

    The dolls are opened, and the notes are read from the smallest outward.

    (o) Agata wrote: will the gifts to Agata, Boris, Clara and Dima.
        Agata is left the dacha, ring, clock and teacup.
        Boris is left the piano, violin and spoon.
        Clara is left the samovar and shawl.
        Dima is left the sleigh.
        Agata told the truth.

    ((o)) Boris wrote: halve Agata's gift.
        Boris takes the ring and teacup from Agata.
        Boris LIED, and was caught by Agata and Dima!

    (((o))) Clara wrote: swap Boris and Clara.
        Boris takes the samovar and shawl from Clara.
        Clara takes the piano, ring, violin, teacup and spoon from Boris.
        Clara told the truth, and was wrongly accused by Boris.

    ((((o)))) Dima wrote: reverse the note within.
        Clara's note is undone.
        Boris takes the piano, ring, violin, teacup and spoon from Clara.
        Clara takes the samovar and shawl from Boris.
        Dima LIED, and got away with it!

    The inheritance:
        Agata  29  dacha and clock
        Boris  45  piano, ring, violin, teacup and spoon
        Clara  19  samovar and shawl
        Dima    7  sleigh
    """
}

test "a run of reversals is explained by the note at its heart" {
  of_will = honestly([by_age, :reversal, :reversal, :reversal])
  expect effects(of_will, 1)[0] == "The will is read backward."
  expect effects(of_will, 2)[0] == "The will is read forward again."
  expect effects(of_will, 3) == effects(of_will, 1)

  of_halving = honestly([by_age, :halve(:clara, :boris), :reversal, :reversal])
  expect effects(of_halving, 3)
    == ["Boris's note stands again.", "Boris takes the shawl from Clara."]
}

test "a note with no effect says so" {
  opening = honestly([by_age, :halve(:dima, :boris), :reversal, :reversal])
  expect effects(opening, 1) == ["Nothing changes hands."]
}

test challenging {
  :boris, [none, none, none, none] => "\nNobody challenges a claim."
  :boris, [none, none, none, 1]    => "\nAgata points at Clara. \"That's not what you wrote!\""
}

test "the printed moves lead to the printed inheritance, in all 24,000 nests of a round" {
  set_time_limit(120s)
  will = each(notes.pack(0, :agata))
  for second in notes.pack(1, :boris) {
    for third in notes.pack(2, :clara) {
      for fourth in notes.pack(3, :dima) {
        referee.check_opening(reading_out(honestly([will, second, third, fourth]), [none; 4]))
      }
    }
  }
}
