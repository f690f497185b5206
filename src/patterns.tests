import ./codes { read_code }

fn fits(pattern: Str, code: Str) -> Bool {
  read_pattern(pattern, 1).fits(read_code(code, "it", 1).key)
}

test "an item is a pattern just when its first word is 'any'" {
  expect is_pattern(each("any", " ANY ACCT", "Any\u{a0}101", "\u{200b} any\u{200b} course"))
  expect not is_pattern(each("", "ANY101", "any-101", "Anything 1", "Botany 1", "or any ACCT"))
}

test "'any course' fits every code" {
  expect fits(each("any course", "ANY Course"), each("ACCT 101", "INTERNSHIP", "18.06", "?"))
}

test "a subject is all that precedes the first digit, without spaces or final marks" {
  pattern = each("any polsci", "Any POLSCI", "any POLSCI-", "any POLSCI._*")
  expect fits(pattern, each("POL SCI-090L", "polsci9", "POL SCI \u{2013} 1 B2", "Pol Sci"))
  expect fits(pattern, each("POLSCI--9", "Pol Sci.*9", "POLSCI_"))
  expect not fits(pattern, each("POLSCIE 90", "POL 90", "POL-SCI 90", "POLSCI/9", "9 POLSCI"))
}

test "a subject may have marks in it" {
  subject = each("C#", "C++", "ENGL&", "MATH/STAT", "POL-SCI", "Économie", "数学")
  expect fits("any {subject} 100-199", "{subject} 101")
}

test "a number is the first run of digits, and a range includes both ends" {
  pattern = "any {each("course", "A")} 090{each("-", "\u{2011}", "\u{2013}", "\u{2212}")}200"
  expect fits(pattern, each("A 90", "A-0090L", "A 200", "A 100.5", "A108H1", "A １００"))
  expect not fits(pattern, each("A 89", "A 201", "A 9", "A 1000", "A 1.100", "A"))
}

test "a code without digits is in no range" {
  expect fits("any course 0-0", "A 000") and not fits("any course 0-0", "A")
}

test "a number may be of any length" {
  long = "9".repeat(30)
  expect not fits("any A 1-999", "A {long}") and not fits("any A 1-{long}8", "A {long}9")
  expect fits("any A 1-{long}", each("A {long}", "A {"0".repeat(40)}1"))
}

test "numbers compare by their values" (low: u16, high: u16, number: u16) {
  pattern = "any A {low.zero_pad(each(1, 6))}-{high}"
  if low > high {
    expect read_pattern(pattern, 7) fails Mistake { line: 7, .. }
  } else {
    expect fits(pattern, "A {number.zero_pad(each(1, 4))}") == (low <= number <= high)
  }
}

test "a malformed pattern is refused by its line" {
  bad_subject = each("", "200-299", "ACCT200", "POL SCI", "*", "-", "\"ACCT\"", "A;B", "A|B")
  expect read_pattern("any {bad_subject}{each("", " 1-9")}", 7) fails Mistake { line: 7, .. }
}

test "a malformed range is refused by its line" {
  range = each("200", "200-", "-299", "2xx", "200+", "1-2-3", "1L-9", "1-9L", "1 - 9", "1-9 new")
  expect read_pattern("any {each("course", "ACCT")} {range}", 7) fails Mistake { line: 7, .. }
}
