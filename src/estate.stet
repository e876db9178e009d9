// The heirlooms, and the ways in which they're divided and change hands.
import ./family { Relative }

// A place in a will's list of heirs.
pub type Place = Int where 0 <= it < 4

// These are listed from the most valuable down, which is the order that halving counts in.
pub table Heirloom | worth: u8 | place: Place {
  dacha            | 20        | 0
  piano            | 16        | 1
  samovar          | 13        | 2
  ring             | 12        | 0
  violin           | 11        | 1
  clock            | 9         | 0
  sleigh           | 7         | 3
  shawl            | 6         | 2
  teacup           | 4         | 0
  spoon            | 2         | 1
}

const heirloom_count = 10

// Names each relative once. An heirloom goes to the heir who is named in its place.
pub type Will = [Relative; 4] where names_everyone(it)

pub fn names_everyone(heirs: [Relative; 4]) -> Bool {
  claim result == Relative.all.all(relative => heirs.has(relative))

  [a, b, c, d] = heirs
  a != b and a != c and a != d and b != c and b != d and c != d
}

pub fn backward(will: Will) -> Will {
  claim result[..] == will.reversed()

  // Reversing a will leaves nobody in the place that they had.
  claim every place: Place { result[place] != will[place] }

  [will[3], will[2], will[1], will[0]]
}

// Who stands to inherit each heirloom.
pub type Division { heirs: [Relative; heirloom_count] }

pub fn Division.new(will: Will) -> Division {
  claim every heirloom: Heirloom { result.heir(heirloom) == will[heirloom.place] }

  var heirs = [will[0]; heirloom_count]
  for at, heirloom in Heirloom.all { heirs[at] = will[heirloom.place] }
  Division { heirs }
}

pub fn Division.heir(self, heirloom: Heirloom) -> Relative { @heirs[Int(heirloom)] }

// Returns all that a relative stands to inherit, from the most valuable down.
pub fn Division.gift(self, relative: Relative) -> List<Heirloom> {
  claim every heirloom: Heirloom {
    result.count_of(heirloom) == if @heir(heirloom) == relative { 1 } else { 0 }
  }

  Heirloom.all.filter(heirloom => @heir(heirloom) == relative)
}

pub fn Division.worth(self, relative: Relative) -> Int {
  // A relative's points are for the heirlooms in their gift, and for no others.
  claim result == @gift(relative).sum(heirloom => heirloom.worth) by {
    filter_sum(Heirloom.all, heirloom => @heir(heirloom) == relative, heirloom => heirloom.worth)
  }

  Heirloom.all.sum(heirloom => if @heir(heirloom) == relative { Int(heirloom.worth) } else { 0 })
}

pub proof fn each_heirloom_has_one_heir(division: Division, heirloom: Heirloom) {
  claim Relative.all.count(relative => division.gift(relative).has(heirloom)) == 1
}

spec fn Division.worth_among(self, relative: Relative, heirlooms: [Heirloom]) -> Int {
  heirlooms.sum(heirloom => if @heir(heirloom) == relative { Int(heirloom.worth) } else { 0 })
}

proof fn shares_add_up(division: Division, heirlooms: [Heirloom]) {
  claim division.worth_among(:agata, heirlooms)
      + division.worth_among(:boris, heirlooms)
      + division.worth_among(:clara, heirlooms)
      + division.worth_among(:dima, heirlooms)
    == heirlooms.sum(heirloom => heirloom.worth)
}

// No heirloom is scored twice, or left out.
pub proof fn the_whole_estate_is_scored(division: Division) {
  claim Relative.all.sum(relative => division.worth(relative)) == 100

  shares_add_up(division, Heirloom.all)
}

pub fn Division.swapped(self, one: Relative, other: Relative) -> Division {
  claim every heirloom: Heirloom {
    was = @heir(heirloom)
    result.heir(heirloom) == if was == one { other } else if was == other { one } else { was }
  }

  var heirs = @heirs
  for edit heir in heirs {
    if heir == one { heir = other } else if heir == other { heir = one }
  }

  Division { heirs }
}

spec fn share(heirs: [Relative], relative: Relative) -> Int {
  heirs.count(heir => heir == relative)
}

// How many heirlooms of the same gift are worth more than this one.
spec fn Division.rank(self, heirloom: Heirloom) -> Int {
  Heirloom.all.count(other => @heir(other) == @heir(heirloom) and other.worth > heirloom.worth)
}

// Passes every second heirloom of one gift to another heir.
pub fn Division.halved(self, from: Relative, to: Relative) -> Division {
  // The gift's 2nd, 4th, ... most valuable heirlooms move, and no others.
  claim every heirloom: Heirloom {
    moves = @heir(heirloom) == from and @rank(heirloom) % 2 == 1
    result.heir(heirloom) == if moves { to } else { @heir(heirloom) }
  }

  var heirs = @heirs, is_second = false
  for at, heir in @heirs {
    invariant is_second == (share(@heirs[..at], from) % 2 == 1)
    invariant every done in 0..at {
      moves = @heirs[done] == from and share(@heirs[..done], from) % 2 == 1
      heirs[done] == if moves { to } else { @heirs[done] }
    }

    if heir == from {
      if is_second { heirs[at] = to }
      is_second = not is_second
    }
  }

  // The heirlooms are listed from the most valuable down, so a rank can be counted along the list.
  prove every heirloom: Heirloom {
    @rank(heirloom) == share(@heirs[..Int(heirloom)], @heir(heirloom))
  }

  Division { heirs }
}
