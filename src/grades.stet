// The grades that a transcript may give, and which of them earn credit.
import ./fields { Mistake, read_key }

pub table Grade | text: Str | earns_credit: Bool {
  blank         | ""        | true
  a_plus        | "A+"      | true
  a             | "A"       | true
  a_minus       | "A-"      | true
  b_plus        | "B+"      | true
  b             | "B"       | true
  b_minus       | "B-"      | true
  c_plus        | "C+"      | true
  c             | "C"       | true
  c_minus       | "C-"      | true
  d_plus        | "D+"      | true
  d             | "D"       | true
  d_minus       | "D-"      | true
  p             | "P"       | true
  s             | "S"       | true
  cr            | "CR"      | true
  tr            | "TR"      | true
  f             | "F"       | false
  w             | "W"       | false
  wf            | "WF"      | false
  wp            | "WP"      | false
  i             | "I"       | false
  ip            | "IP"      | false
  np            | "NP"      | false
  nc            | "NC"      | false
  u             | "U"       | false
  au            | "AU"      | false
}

pub fn read_grade(text: Str, line: Int) -> Grade {
  written = read_key(text, "the grade", line).upper_ascii()
  Grade.all.first_where(grade => grade.text == written) else {
    known = Grade.all.filter(grade => grade != :blank).map(grade => grade.text).join(", ")
    fail Mistake {
      line,
      message: "expected a blank or one of the grades {known}, but found '{text}'",
    }
  }
}
