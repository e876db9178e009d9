fn named(values: [Text]) -> List<Relative> {
  people = read(values)
  Relative.all.filter(relative => people.has(relative))
}

test named {
  []                       => [:dima]
  ["Cl"]                   => [:clara]
  ["dima,boris"]           => [:boris, :dima]
  [" a ", "b"]             => [:agata, :boris]
  ["D, cl", "Boris,AGATA"] => [:agata, :boris, :clara, :dima]
}

test "an empty, unknown or repeated relative is refused" {
  for value in ["", " ", "agata,", ",agata", "a,,b"] { expect read([value]) fails :empty }
  for value in ["igor", "agatas", "a b", "a.", "a's", "a,x"] { expect read([value]) fails :unknown }
  expect read(["b,Boris"]) fails :repeated
  expect read(["agata,boris", "A"]) fails :repeated
}
