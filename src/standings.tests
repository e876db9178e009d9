import ./notes { Note }
import ./round { Doll }

test "each relative's points follow them from seat to seat" {
  will = Note.will([:agata, :boris, :clara, :dima])
  first = Opening {
    testator: :agata,
    dolls: [will, :reversal, :reversal, :reversal].map(note => Doll { note, claimed: note }),
    keepsakes: [:dacha; 4],
  }

  second = Opening { ..first, testator: :boris }
  challenges: Challenges = [1, none, none, none]

  var standings = Standings()
  standings.add_round(first, [none; 4])
  standings.add_round(second, challenges)
  expect standings.scoreboard(second, challenges) == """

               heirlooms      keepsake   claim  challenge   round   total
        Boris         19     dacha   .       .         -2      17      36
        Clara         29     dacha   .      +2          .      31      60
        Dima          45     dacha +10       .          .      55     110
        Agata          7     dacha   .       .          .       7      14
    """
  expect standings.finale() == "\nDima wins, with 110 points."
}

test "a tie is shared" {
  expect Standings { totals: [90, 120, 120, 119] }.finale()
    == "\nBoris and Clara share the win, with 120 points."
}
