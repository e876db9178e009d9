const by_age = Division([:agata, :boris, :clara, :dima])

test "a will leaves four, three, two and one heirlooms" {
  expect by_age.gift(:agata) == [:dacha, :ring, :clock, :teacup]
  expect by_age.gift(:boris) == [:piano, :violin, :spoon]
  expect by_age.gift(:clara) == [:samovar, :shawl]
  expect by_age.gift(:dima) == [:sleigh]
  expect Relative.all.map(relative => by_age.worth(relative)) == [45, 29, 19, 7]
}

test "the heirlooms are listed from the most valuable down" {
  expect Heirloom.all.map(heirloom => heirloom.worth).reversed().is_sorted()
}

test "a swap trades two whole gifts" {
  expect by_age.swapped(:agata, :clara) == Division([:clara, :boris, :agata, :dima])
}

test "halving moves every second heirloom" {
  halved = by_age.halved(:agata, :dima)
  expect halved.gift(:agata) == [:dacha, :clock]
  expect halved.gift(:dima) == [:ring, :sleigh, :teacup]
  expect by_age.halved(:boris, :dima).gift(:boris) == [:piano, :spoon]
}

test "halving a single heirloom moves nothing" { expect by_age.halved(:dima, :agata) == by_age }

test "the gifts are always worth 100 between them" (division: Division) {
  expect Relative.all.sum(relative => division.worth(relative)) == 100
}
