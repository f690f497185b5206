// Builds cases for tests from the text of their files.
import random
import time { Date }
import ./case { Case }
import ./rules_file
import ./transcript

// A row has a course's code, date, credits and school, and then its grade if `has_grades` is true.
// `rules` is what follows `rules_head`.
pub fn case_of(
  rows: [Str],
  rules: Str,
  as_of: Str = "2027-01-06",
  school: Str = "Home",
  cap: Int = 4,
  has_grades: Bool = false,
) -> Case {
  header = "course,completed,credits,school{if has_grades { ",grade" } else { "" }}"
  courses = transcript.parse("{header}\n{rows.join("\n")}")
  certificate = rules_file.parse("{rules_head(cap, school)}{rules}")
  transcript.check_transfers(courses, certificate.school)
  Case.new(courses, certificate, Date.parse(as_of) else panic("that isn't a date"))
}

// The three lines that every certificate has. So the line after them is line 4.
pub fn rules_head(cap: Int, school: Str = "Home College") -> Text {
  "certificate: Test\nschool: {school}\ntransfer cap: {cap}\n"
}

// There are few codes, dates and schools, so that repeats, expiry and the cap often matter.
pub fn random_case(seed: u64) -> Case {
  var rng = random.new(seed), rows = List<Text>(), rules = "equivalent: C0, C1\n"
  dates = ["2022-01-05", "2022-01-06", "2026-06-30", "2027-01-06", "2027-01-07"]
  for _ in 0..rng.below(16) {
    school = if rng.below(3) == 0 { "Away" } else { "Home" }
    rows.push("C{rng.below(14)},{dates[rng.below(dates.size)]},{rng.below(5)},{school}")
  }

  for number in 0..=rng.below(4) {
    rules.add("requirement: R{number}\ncredits: {rng.below(9)}\n")
    for _ in 0..=rng.below(12) { rules.add("courses: C{rng.below(14)}\n") }
    if rng.below(2) == 0 { rules.add("within: 5 years\n") }
  }

  case_of(rows.map(row => row[..]), rules)
}
