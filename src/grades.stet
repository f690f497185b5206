// The grades that a transcript may give, and which of them earn credit or meet a minimum.
import ./fields { Mistake, key_of, read_key }

// Only the letter grades from A+ to D- rank above 0.
pub table Grade | text: Str | earns_credit: Bool | rank: Int {
  blank         | ""        | true               | 0
  a_plus        | "A+"      | true               | 12
  a             | "A"       | true               | 11
  a_minus       | "A-"      | true               | 10
  b_plus        | "B+"      | true               | 9
  b             | "B"       | true               | 8
  b_minus       | "B-"      | true               | 7
  c_plus        | "C+"      | true               | 6
  c             | "C"       | true               | 5
  c_minus       | "C-"      | true               | 4
  d_plus        | "D+"      | true               | 3
  d             | "D"       | true               | 2
  d_minus       | "D-"      | true               | 1
  p             | "P"       | true               | 0
  s             | "S"       | true               | 0
  cr            | "CR"      | true               | 0
  tr            | "TR"      | true               | 0
  f             | "F"       | false              | 0
  w             | "W"       | false              | 0
  wf            | "WF"      | false              | 0
  wp            | "WP"      | false              | 0
  i             | "I"       | false              | 0
  ip            | "IP"      | false              | 0
  np            | "NP"      | false              | 0
  nc            | "NC"      | false              | 0
  u             | "U"       | false              | 0
  au            | "AU"      | false              | 0
}

pub type Minimum { pub readonly letter: Letter, passes: List<Pass> }

type Letter = Grade where it.rank > 0
type Pass = Grade where it is :p | :s | :cr | :tr

// Whether the grade is the minimum's letter or a better one, or is listed after it.
pub spec fn Grade.meets(self, minimum: Minimum?) -> Bool {
  rule = minimum else return true
  best_first: [Grade] = [
    :a_plus,
    :a,
    :a_minus,
    :b_plus,
    :b,
    :b_minus,
    :c_plus,
    :c,
    :c_minus,
    :d_plus,
    :d,
    :d_minus,
  ]
  if best_first.find(self) is some(at) {
    best_first[at..].has(rule.letter)
  } else {
    any pass in rule.passes { pass == self }
  }
}

// If there's a minimum and the grade misses it, returns the minimum's letter.
pub fn Grade.missed(self, minimum: Minimum?) -> Grade? {
  claim (result is none) == @meets(minimum)
  claim result is none or result == minimum?.letter

  rule = try minimum
  if @rank >= rule.letter.rank or rule.passes.any(pass => pass == self) { return none }
  rule.letter
}

pub fn read_grade(text: Str, line: Int) -> Grade {
  find_grade(read_key(text, "the grade", line)) else {
    known = Grade.all.filter(grade => grade != :blank).map(grade => grade.text).join(", ")
    fail Mistake {
      line,
      message: "expected a blank or one of the grades {known}, but found '{text}'",
    }
  }
}

// Reads a list such as "C, TR".
pub fn parse_minimum(text: Str) -> Minimum? {
  var grades = List<Grade>(), passes = List<Pass>()
  for item in text.split(',') { grades.push(try find_grade(key_of(item))) }
  letter = try Letter.of(try grades.first())
  for grade in grades[1..] { passes.push(try Pass.of(grade)) }
  Minimum { letter, passes }
}

pub fn find_grade(key: Str) -> Grade? {
  Grade.all.first_where(grade => grade.text.equals_no_case_ascii(key))
}
