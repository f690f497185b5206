// Merges the `equivalent:` lines, so that if A is like B and B is like C, then A is like C.
// The lines keep their codes as they were written, but all else here goes by the codes' keys.
part proofs/equivalents

import graph
import ./codes { Code }

// What equivalence means, from the lines as they were written. The program doesn't run these.
pub spec fn are_equivalent(lines: [List<Code>], a: Text, b: Text) -> Bool {
  opaque
  any chain: Chain { chain.leads(lines, a, b) }
}

pub spec data Chain { codes: List<Text> }

// Whether the chain runs from a to b, and each code in it shares a line with the next.
pub spec fn Chain.leads(self, lines: [List<Code>], a: Text, b: Text) -> Bool {
  @codes.size > 0
    and @codes[0] == a
    and @codes[@codes.size - 1] == b
    and every at in 1..@codes.size { share_a_line(lines, @codes[at - 1], @codes[at]) }
}

pub spec fn share_a_line(lines: [List<Code>], a: Text, b: Text) -> Bool {
  any line in lines { is_on(line, a) and is_on(line, b) }
}

spec fn is_on(line: [Code], key: Text) -> Bool {
  any code in line { code.key == key }
}

pub type Equivalents { pub readonly lines: List<List<Code>>, identities: Map<Text, Text> }
  // Two codes have the same identity if they're equivalent, and only then.
  claim are_identities(@lines, @identities)

spec fn identity_in(identities: Map<Text, Text>, code: Text) -> Text {
  identities.get(code) else code
}

spec fn are_identities(lines: [List<Code>], identities: Map<Text, Text>) -> Bool {
  every a: Text {
    every b: Text {
      (identity_in(identities, a) == identity_in(identities, b)) == are_equivalent(lines, a, b)
    }
  }
}

// The code that stands for this one and all of its equivalents.
pub fn Equivalents.identity(self, code: Text) -> Text {
  claim result == identity_in(@identities, code)

  @identities.get(code) else code
}

pub fn Equivalents.new(lines: [List<Code>]) -> Equivalents {
  claim result.lines == lines

  numbering = Numbering.new(lines)
  codes = numbering.codes
  roots = merged(lines, numbering).labels(codes.size)
  identities = Map.of(codes, code => (code, codes[roots[numbering.numbers[code]]]))
  prove every code, number in numbering.numbers { identities.get(code) == codes[roots[number]] }
  proof are_just_the_equivalents(lines, identities)
  Equivalents { lines: copy lines, identities }
}

// Gives each code a number, which is its position in `codes`.
type Numbering { codes: List<Text>, numbers: Map<Text, Size> }
  claim every code, number in @numbers { number < @codes.size and @codes[number] == code }
  claim every number, code in @codes { @numbers.get(code) == number }

fn Numbering.new(lines: [List<Code>]) -> Numbering {
  claim result.covers(lines)

  var numbering = Numbering { codes: [], numbers: Map() }
  for line in lines {
    for code in line { numbering.add(code.key) }
  }

  numbering
}

fn Numbering.add(edit self, code: Text) {
  if @numbers.has(code) { return }
  @numbers[code] = @codes.size
  @codes.push(code)
}

// Puts the numbers of each line's codes in one set.
fn merged(lines: [List<Code>], numbering: Numbering) -> graph.UnionFind {
  proved require numbering.covers(lines)
  claim only_joins_equivalents(lines, numbering.codes, result)
  claim numbering.are_joined(lines, result)

  var sets = graph.UnionFind.new()
  proof is_an_equivalence(lines)
  for done, line in lines {
    invariant only_joins_equivalents(lines, numbering.codes, sets)
    invariant numbering.are_joined(lines[..done], sets)

    for at, code in line {
      invariant only_joins_equivalents(lines, numbering.codes, sets)
      invariant numbering.are_joined(lines[..done], sets), numbering.is_joined(line[..at], sets)

      proof on_one_line(lines, line[0].key, code.key)
      _ = sets.union(numbering.numbers[line[0].key], numbering.numbers[code.key])
    }
  }

  sets
}
