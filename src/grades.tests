test "these grades pass" {
  expect read_grade("{each("A", "B", "C", "D")}{each("", "+", "-")}", 1).earns_credit
  expect read_grade(each("P", "S", "CR", "TR", ""), 1).earns_credit
}

test "these grades earn no credit, and are shown in capitals" {
  text = each("F", "W", "WF", "WP", "I", "IP", "NP", "NC", "U", "AU")
  grade = read_grade(text.lower_ascii(), 1)
  expect not grade.earns_credit and grade.text == text
}

test "a grade matches whatever its case, spacing or style of dash" {
  expect read_grade(each("b-", " B - ", "B\u{2013}", "B\u{a0}\u{2212}"), 1) == :b_minus
  expect read_grade(each("Wf", "W F", "W\u{200b}F"), 1) == :wf
  expect read_grade(each(" ", "\u{a0}", "\u{200b}"), 1) == :blank
}

test "any other grade is refused by its line" {
  text = each("55", "4.0", "E", "F+", "F-", "P+", "A++", "-", "A/B", "AB", "F*", "blank", "W\nF")
  expect read_grade(text, 7) fails Mistake { line: 7, .. }
}

fn is_enough(grade: Str, minimum: Str) -> Bool {
  read_grade(grade, 1).missed(parse_minimum(minimum) else panic("that isn't a minimum")) is none
}

test "a letter meets a minimum just when it's that grade or better" {
  worst_first = "D- D D+ C- C C+ B- B B+ A- A A+".words().list()
  grade = each(0..12)
  least = each(0..12)
  expect is_enough(worst_first[grade], "{worst_first[least]}{each("", ", P")}") == (grade >= least)
}

test "a pass meets a minimum only if it's listed, and a blank never does" {
  grade = each("P", "S", "CR", "TR")
  listed = each("P", "S", "CR", "TR")
  expect is_enough(grade, "{each("A+", "D-")}, {listed}") == (grade == listed)
  expect not is_enough(grade, "D-") and not is_enough(each("", "F", "W"), "D-, P, S, CR, TR")
}

test "a minimum is read whatever its case, spacing or style of dash" {
  minimum = each("c-,tr", " C \u{2212} , p , T R, TR")
  expect is_enough(each("C-", "TR"), minimum) and not is_enough("D+", minimum)
}

test "a minimum is one letter grade, and then only passes" {
  expect parse_minimum(each("", "F", "P", "2.0", "C or better", "C TR", "TR, C", ", C")) is none
  expect parse_minimum("C, {each("", "B", "F", "W", "P,", "P; S")}") is none
}
