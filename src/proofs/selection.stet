part of selection

// A code that's equivalent to another is on some line, so the codes on the lines are the only ones
// that a pattern has to be tried on ahead of time.
proof fn lookups_agree(selection: Selection, equivalents: Equivalents, fitting: [Text]) {
  require are_just_the_fitting(fitting, selection.patterns, equivalents.lines)
  require every identity: Text {
    selection.identities.has(identity)
      == ((any listed in selection.codes { equivalents.identity(listed.key) == identity })
        or any code in fitting { equivalents.identity(code) == identity })
  }

  claim selection.agrees_with(equivalents)

  prove every code: Text {
    every other: Text {
      if are_equivalent(equivalents.lines, other, code) and fits_any(selection.patterns, other) {
        other == code or fitting.has(other)
      }
    }
  }
}

spec fn are_just_the_fitting(fitting: [Text], patterns: [Pattern], lines: [List<Code>]) -> Bool {
  (every code in fitting { fits_any(patterns, code) }) and every line in lines {
    every code in line {
      if fits_any(patterns, code.key) { fitting.has(code.key) }
    }
  }
}
