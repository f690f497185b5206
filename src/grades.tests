test "these grades pass" {
  expect read_grade("{each("A", "B", "C", "D")}{each("", "+", "-")}", 1).earns_credit
  expect read_grade(each("P", "S", "CR", "TR", ""), 1).earns_credit
}

test "these grades earn no credit, and are shown in capitals" {
  text = each("F", "W", "WF", "WP", "I", "IP", "NP", "NC", "U", "AU")
  grade = read_grade(text.lower_ascii(), 1)
  expect not grade.earns_credit and grade.text == text
}

test "a grade matches whatever its case, spacing or style of dash" {
  expect read_grade(each("b-", " B - ", "B\u{2013}", "B\u{a0}\u{2212}"), 1) == :b_minus
  expect read_grade(each("Wf", "W F", "W\u{200b}F"), 1) == :wf
  expect read_grade(each(" ", "\u{a0}", "\u{200b}"), 1) == :blank
}

test "any other grade is refused by its line" {
  text = each("55", "4.0", "E", "F+", "F-", "P+", "A++", "-", "A/B", "AB", "F*", "blank", "W\nF")
  expect read_grade(text, 7) fails Mistake { line: 7, .. }
}
