// The courses that a list of codes and patterns covers. Courses are known here by their keys.
part proofs/selection

import ./codes { Code }
import ./equivalents { Equivalents, are_equivalent }
import ./patterns { Pattern }

pub type Selection {
  pub readonly codes: List<Code>,
  patterns: List<Pattern>,
  // These are the identities of its codes, and of those on `equivalent:` lines that fit a pattern.
  identities: Set<Text>,
}

// Whether the code, or an equivalent one, is listed or fits a pattern.
pub spec fn Selection.covers(self, lines: [List<Code>], code: Text) -> Bool {
  opaque
  (any listed in @codes { are_equivalent(lines, listed.key, code) }) or any other: Text {
    are_equivalent(lines, other, code) and fits_any(@patterns, other)
  }
}

// Whether looking a code up with these equivalents finds just what the selection covers.
pub spec fn Selection.agrees_with(self, equivalents: Equivalents) -> Bool {
  opaque
  every code: Text {
    (@identities.has(equivalents.identity(code)) or fits_any(@patterns, code))
      == @covers(equivalents.lines, code)
  }
}

pub fn Selection.new(codes: [Code], patterns: [Pattern], equivalents: Equivalents) -> Selection {
  claim result.codes == codes, result.patterns == patterns, result.agrees_with(equivalents)

  fitting = fitting_codes(patterns, equivalents.lines)
  var identities = Set.of(codes.map(code => equivalents.identity(code.key)))
  identities.extend(fitting.map(code => equivalents.identity(code)))
  selection = Selection { codes: copy codes, patterns: copy patterns, identities }
  proof lookups_agree(selection, equivalents, fitting)
  selection
}

pub fn Selection.has(self, equivalents: Equivalents, code: Text) -> Bool {
  claim if @agrees_with(equivalents) { result == @covers(equivalents.lines, code) }

  @identities.has(equivalents.identity(code)) or fits_any(@patterns, code)
}

fn fitting_codes(patterns: [Pattern], lines: [List<Code>]) -> List<Text> {
  claim are_just_the_fitting(result, patterns, lines)

  // A list of codes alone, or an absent `except:`, needn't go through every `equivalent:` line.
  if patterns.is_empty() { return [] }
  var fitting = List<Text>()
  for line in lines {
    for code in line {
      if fits_any(patterns, code.key) { fitting.push(code.key) }
    }
  }

  fitting
}

fn fits_any(patterns: [Pattern], code: Text) -> Bool { patterns.any(pattern => pattern.fits(code)) }
