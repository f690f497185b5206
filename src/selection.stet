// The courses that a list in the rules covers. Courses are known here by their codes' keys.
import ./equivalents { Equivalents, are_equivalent }
import ./fields { Name }

pub type Selection {
  pub readonly codes: List<Name>,
  identities: Set<Text>,  // These are for looking a course up.
}

// Whether the code, or an equivalent one, is listed.
pub spec fn Selection.covers(self, lines: [List<Text>], code: Text) -> Bool {
  opaque
  any listed in @codes { are_equivalent(lines, listed.key, code) }
}

// Whether looking a code up with these equivalents finds just what the selection covers.
pub spec fn Selection.agrees_with(self, equivalents: Equivalents) -> Bool {
  opaque
  every code: Text {
    @identities.has(equivalents.identity(code)) == @covers(equivalents.lines, code)
  }
}

pub fn Selection.new(codes: [Name], equivalents: Equivalents) -> Selection {
  claim result.codes == codes, result.agrees_with(equivalents)

  identities = Set.of(codes.map(code => equivalents.identity(code.key)))
  Selection { codes: copy codes, identities }
}

pub fn Selection.has(self, equivalents: Equivalents, code: Text) -> Bool {
  claim if @agrees_with(equivalents) { result == @covers(equivalents.lines, code) }

  @identities.has(equivalents.identity(code))
}
