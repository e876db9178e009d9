// Reads who plays from the values of --as.
import ./family { Relative }
import ./replies

pub table Problem | message: LogLine {
  empty           | "--as has an empty name"
  unknown         | "--as takes the names agata, boris, clara and dima, separated by commas"
  repeated        | "--as names the same relative twice"
}

// Each value is a list of names, separated by commas.
pub fn read(values: [Text]) -> Set<Relative> {
  if values.is_empty() { return Set.of([Relative.dima]) }

  var people = Set<Relative>()
  for value in values {
    for name in value.split(',') {
      if name.is_blank() { fail Problem.empty }
      relative = replies.relative(name.trim().lower_ascii()) else fail Problem.unknown
      if people.has(relative) { fail Problem.repeated }
      people.add(relative)
    }
  }

  people
}
