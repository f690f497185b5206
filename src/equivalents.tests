// With so few codes, random lines often share one.
type Code = a | b | c | d | e | f

// Spreads from one code through the lines, until a pass over them could find nothing new.
fn reached_from(start: Code, lines: [List<Code>]) -> Set<Code> {
  var reached = Set.of([start])
  for _ in lines {
    for line in lines {
      if line.any(code => reached.has(code)) { reached.extend(line) }
    }
  }

  reached
}

test "codes have the same identity just when some lines link them" (
  pairs: List<(Code, Code)>,
  longer: List<Code>,
) {
  var lines = List<List<Code>>()
  for (first, second) in pairs { lines.push([first, second]) }
  lines.push(longer)
  equivalents = Equivalents.new(lines.map(line => line.map(code => "{code.name}")))
  for start in Code.all {
    reached = reached_from(start, lines)
    for code in Code.all {
      expect (equivalents.identity(code.name) == equivalents.identity(start.name))
        == reached.has(code)
    }
  }
}
