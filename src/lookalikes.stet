// Finds names in the two files that don't match, but may have been meant to. Names are free text,
// so only the adviser can tell "see BIO 101", which is a slip, from "BIO 101 L", which is a course.
import unicode
import ./case { Case }
import ./codes { Code }
import ./transcript { Course }

pub data Lookalike { in_rules: Text, in_courses: Text }

pub fn find_lookalikes(case: Case) -> List<Lookalike> {
  rules = case.certificate
  var found = Set<Lookalike>()
  transfers = case.courses.filter(course => case.is_transfer(course))
  add_pairs(edit found, [rules.school.text], transfers.map(course => course.school.text))

  taken = Set.of(case.courses.map(course => course.code.key))
  for line in rules.equivalents.lines {
    identity = rules.equivalents.identity(line[0].key)
    add_codes(edit found, case, taken, line, course => case.identity(course) == identity)
  }

  for requirement in rules.requirements {
    listed = requirement.courses.codes
    excepted = requirement.exceptions.codes
    add_codes(edit found, case, taken, listed, course => case.lists(requirement, course))
    add_codes(edit found, case, taken, excepted, course => case.excepts(requirement, course))
  }

  found.keys()
}

// Compares one list's codes with the courses that the list doesn't cover. `taken` has the key of
// each course, since a code that's in both files is a real one.
fn add_codes(
  edit found: Set<Lookalike>,
  case: Case,
  taken: Set<Text>,
  list: [Code],
  is_covered: fn(Course) -> Bool,
) {
  unmatched = list.filter(code => not taken.has(code.key)).map(code => code.text)
  if unmatched.is_empty() { return }
  left_out = case.courses.filter(course => not is_covered(course))
  add_pairs(edit found, unmatched, left_out.map(course => course.code.text))
}

// Two names look alike if one has all of the other's words and numbers.
fn add_pairs(edit found: Set<Lookalike>, in_rules: [Text], in_courses: [Text]) {
  others = Map.of(in_courses, name => (name, words_and_numbers(name)))
  for name in in_rules {
    parts = words_and_numbers(name)
    for other, other_parts in others {
      if includes(parts, other_parts) or includes(other_parts, parts) {
        found.add(Lookalike { in_rules: name, in_courses: other })
      }
    }
  }
}

fn includes(parts: [Text], others: [Text]) -> Bool {
  not others.is_empty() and others.all(other => parts.has(other))
}

// "Bio-101L" has "bio", "101" and "l".
fn words_and_numbers(name: Str) -> List<Text> {
  text = unicode.name_key(unicode.nfkc(name))
  words = unicode.split_where(text, char => not unicode.is_letter(char))
  numbers = unicode.split_where(text, char => not unicode.is_digit(char))
  (words + numbers).filter(part => not part.is_empty()).map(part => Text(part))
}
