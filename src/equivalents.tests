import ./codes { read_code }

// With so few codes, random lines often share one.
type Letter = a | b | c | d | e | f

// Spreads from one code through the lines, until a pass over them could find nothing new.
fn reached_from(start: Letter, lines: [List<Letter>]) -> Set<Letter> {
  var reached = Set.of([start])
  for _ in lines {
    for line in lines {
      if line.any(code => reached.has(code)) { reached.extend(line) }
    }
  }

  reached
}

test "codes have the same identity just when some lines link them" (
  pairs: List<(Letter, Letter)>,
  longer: List<Letter>,
) {
  var lines = List<List<Letter>>()
  for (first, second) in pairs { lines.push([first, second]) }
  lines.push(longer)
  equivalents = Equivalents.new(lines.map(line => line.map(code => read_code(code.name, "it", 1))))
  for start in Letter.all {
    reached = reached_from(start, lines)
    for code in Letter.all {
      expect (equivalents.identity(code.name) == equivalents.identity(start.name))
        == reached.has(code)
    }
  }
}
