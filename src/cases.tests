// Builds cases for tests from the text of their files.
import random
import time { Date }
import ./plan { Case }
import ./rules_file
import ./transcript

// The certificate's school is Home, and its transfer cap is 4.
pub fn case_of(rows: [Str], rules: Str, as_of: Str = "2027-01-06") -> Case {
  Case.new(
    transcript.parse("course,completed,credits,school\n{rows.join("\n")}"),
    rules_file.parse("certificate: Test\nschool: Home\ntransfer cap: 4\n{rules}"),
    Date.parse(as_of) else panic("that isn't a date"),
  )
}

// There are few codes, dates and schools, so that repeats, expiry and the cap often matter.
pub fn random_case(seed: u64) -> Case {
  var rng = random.new(seed), rows = List<Text>(), rules = "equivalent: C0, C1\n"
  dates = ["2022-01-05", "2022-01-06", "2026-06-30", "2027-01-06", "2027-01-07"]
  for _ in 0..rng.below(16) {
    school = if rng.below(3) == 0 { "Away" } else { "Home" }
    rows.push("C{rng.below(14)},{dates[rng.below(dates.size)]},{rng.below(5)},{school}")
  }

  for number in 0..=rng.below(4) {
    rules.add("requirement: R{number}\ncredits: {rng.below(9)}\n")
    for _ in 0..=rng.below(12) { rules.add("courses: C{rng.below(14)}\n") }
    if rng.below(2) == 0 { rules.add("within: 5 years\n") }
  }

  case_of(rows.map(row => row[..]), rules)
}
