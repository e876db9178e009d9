import ./notes { Note }
import ./round { Doll }

const by_age = Note.will([:agata, :boris, :clara, :dima])

// Boris and Dima lie. Boris takes the ring and the teacup, and Dima undoes Clara's swap.
const sample = Opening {
  testator: :agata,
  dolls: [
    Doll { note: by_age, claimed: by_age },
    Doll { note: :halve(:agata, :boris), claimed: :reversal },
    Doll { note: :swap(:boris, :clara), claimed: :swap(:boris, :clara) },
    Doll { note: :reversal, claimed: :halve(:clara, :dima) },
  ],
  keepsakes: [:ring, :ring, :dacha, :sleigh],
}

test "a round is scored from its heirlooms, keepsakes, bluffs and challenges" {
  challenges: Challenges = [1, 2, none, 1]
  expect seats.map(seat => score(sample, challenges, seat)) == [
    Score { heirlooms: 29, keepsake: 0, own_claim: 0, challenge: 4 },
    Score { heirlooms: 45, keepsake: 10, own_claim: -8, challenge: -2 },
    Score { heirlooms: 19, keepsake: 0, own_claim: 2, challenge: 0 },
    Score { heirlooms: 7, keepsake: 10, own_claim: 3, challenge: 4 },
  ]
  expect score(sample, challenges, 1).total() == 45
}

test may_challenge {
  0, 0 => false
  0, 1 => true
  0, 3 => true
  3, 1 => true
  3, 2 => false
}
