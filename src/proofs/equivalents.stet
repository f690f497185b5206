part of equivalents

proof fn reflexive(lines: [List<Code>], a: Text) {
  claim are_equivalent(lines, a, a)
  prove Chain { codes: [a] }.leads(lines, a, a)
}

pub proof fn on_one_line(lines: [List<Code>], a: Text, b: Text) {
  claim if share_a_line(lines, a, b) { are_equivalent(lines, a, b) }
  prove if share_a_line(lines, a, b) { Chain { codes: [a, b] }.leads(lines, a, b) }
}

proof fn symmetric(lines: [List<Code>], a: Text, b: Text) {
  require are_equivalent(lines, a, b)
  claim are_equivalent(lines, b, a)
  prove every chain: Chain {
    if chain.leads(lines, a, b) { are_equivalent(lines, b, a) }
  } by {
    prove Chain { codes: chain.codes.reversed() }.leads(lines, b, a)
  }
}

proof fn transitive(lines: [List<Code>], a: Text, b: Text, c: Text) {
  require are_equivalent(lines, a, b), are_equivalent(lines, b, c)
  claim are_equivalent(lines, a, c)
  prove every first: Chain {
    if first.leads(lines, a, b) { are_equivalent(lines, a, c) }
  } by {
    prove every second: Chain {
      if second.leads(lines, b, c) { are_equivalent(lines, a, c) }
    } by {
      prove Chain { codes: first.codes + second.codes[1..] }.leads(lines, a, c)
    }
  }
}

proof fn are_just_the_equivalents(lines: [List<Code>], identities: Map<Text, Text>) {
  require every code, identity in identities { are_equivalent(lines, code, identity) }
  require every line in lines {
    every code in line {
      identity_in(identities, code.key) == identity_in(identities, line[0].key)
    }
  }

  claim are_identities(lines, identities)

  prove every a: Text { are_equivalent(lines, a, identity_in(identities, a)) } by {
    reflexive(lines, a)
  }

  prove every a: Text {
    every b: Text {
      if identity_in(identities, a) == identity_in(identities, b) { are_equivalent(lines, a, b) }
    }
  } by {
    symmetric(lines, b, identity_in(identities, b))
    transitive(lines, a, identity_in(identities, a), b)
  }

  prove every a: Text {
    every b: Text {
      every chain: Chain {
        if chain.leads(lines, a, b) { identity_in(identities, a) == identity_in(identities, b) }
      }
    }
  } by {
    prove every at in 0..chain.codes.size {
      identity_in(identities, chain.codes[at]) == identity_in(identities, a)
    }
  }
}

spec fn Numbering.covers(self, lines: [List<Code>]) -> Bool {
  every line in lines {
    every code in line { @numbers.has(code.key) }
  }
}

spec fn Numbering.is_joined(self, line: [Code], sets: graph.UnionFind) -> Bool {
  every code in line { @root(code.key, sets) == @root(line[0].key, sets) }
}

spec fn Numbering.are_joined(self, lines: [List<Code>], sets: graph.UnionFind) -> Bool {
  every line in lines { @is_joined(line, sets) }
}

spec fn Numbering.root(self, code: Text, sets: graph.UnionFind) -> Int {
  sets.smallest_in_set(@numbers.get(code) else 0)
}

spec fn only_joins_equivalents(lines: [List<Code>], codes: [Text], sets: graph.UnionFind) -> Bool {
  every at in 0..codes.size {
    0 <= sets.smallest_in_set(at) < codes.size
      and are_equivalent(lines, codes[at], codes[sets.smallest_in_set(at)])
  }
}

proof fn is_an_equivalence(lines: [List<Code>]) {
  claim every a: Text { are_equivalent(lines, a, a) } by { reflexive(lines, a) }
  claim every a: Text {
    every b: Text {
      if are_equivalent(lines, a, b) { are_equivalent(lines, b, a) }
    }
  } by {
    symmetric(lines, a, b)
  }

  claim every a: Text {
    every b: Text {
      every c: Text {
        if are_equivalent(lines, a, b) and are_equivalent(lines, b, c) {
          are_equivalent(lines, a, c)
        }
      }
    }
  } by {
    transitive(lines, a, b, c)
  }
}
