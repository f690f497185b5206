import random
import ./codes { read_code }
import ./reading { disguised, mistake_in }

const top = "certificate: Books\nschool: Home\ntransfer cap: 6\n"
const core = "requirement: Core\ncredits: 3\ncourses: A\n"
const advice = "; if that really is one code, write it without spaces"

fn Certificate.identify(self, code: Str) -> Text {
  @equivalents.identity(read_code(code, "it", 0).key)
}

fn Requirement.listed_keys(self) -> List<Text> { @courses.codes.map(code => code.key) }

fn Certificate.lists(self, at: Size, code: Str) -> Bool {
  @requirements[at].courses.has(@equivalents, read_code(code, "it", 0).key)
}

test "reads every kind of line" {
  rules = parse(
    "\u{feff}# A comment\r\n{top}\r\nRequirement: Code: Part 1\r\n  credits: 4.5\n"
      + "  courses: C# 101, CS 2\n  courses: CS 3\n  within: 2 Years\n{core}equivalent: B, A\n"
  )
  expect rules.title.text == "Books" and rules.school.key == "home" and rules.transfer_cap == 6
  [first, second] = rules.requirements else panic("expected two requirements")
  expect first.title.text == "Code: Part 1" and first.credits == 4.5
  expect rules.lists(0, each("c#101", "cs2", "cs3")) and not rules.lists(0, each("a", "b"))
  expect first.listed_keys() == ["c#101", "cs2", "cs3"] and second.listed_keys() == ["a"]
  expect rules.equivalents.lines.map(line => line.map(code => code.key)) == [["b", "a"]]
  expect first.max_age_months == 24 and second.max_age_months is none
  expect rules.lists(1, "b")
}

test "equivalence carries across lines" {
  rules =
    parse("{top}equivalent: A, B\nequivalent: C, D\nequivalent: E, F\nequivalent: d, b\n{core}")
  expect rules.identify(each("B", "C", "D")) == rules.identify("A")
  expect rules.identify(each("E", "F", "G")) != rules.identify("A")
  expect rules.identify("E") == rules.identify("F")
}

expect parse_months("1 year") == 12 and parse_months("18 months") == 18
expect parse_months(each("", "5", "-1 years", "1.5 years", "5 days", "10001 years")) is none

test "a mistake is refused with its line" {
  expect mistake_in(parse, "") == "1: the certificate has no 'certificate:' line"
  expect mistake_in(parse, "certificate: Books\nschool: Home\n{core}")
    == "1: the certificate has no 'transfer cap:' line"
  expect mistake_in(parse, top) == "1: the certificate has no 'requirement:' line"
  expect mistake_in(parse, "{top}school: Away\n")
    == "4: the certificate already has a 'school:' line"
  expect mistake_in(parse, "{top}within: 5 years\n")
    == "4: 'within:' has to follow a 'requirement:' line"
  expect mistake_in(parse, "{top}Core\n") == "4: expected a line of the form 'label: value'"
  expect mistake_in(parse, "{top}{core}witin: 5 years\n")
    .starts_with("7: 'witin' isn't one of these")
  expect mistake_in(parse, "{top}{core}within: 5\n")
    == "7: expected an age such as '5 years' or '18 months', but found '5'"
  expect mistake_in(parse, "{top}{core}credits: 4\n")
    == "7: this requirement already has a 'credits:' line"
  expect mistake_in(parse, "{top}{core}courses: B,, C\n") == "7: a course in this list is blank"
  expect mistake_in(parse, "{top}{core}{core}") == "7: another requirement has this name"
  expect mistake_in(parse, "{top}requirement:\n") == "4: the requirement's name is blank"
  expect mistake_in(parse, "{top}requirement: Core\ncredits: 3\n")
    == "4: this requirement has no 'courses:' line"
  expect mistake_in(parse, "{top}equivalent: A = B\n{core}")
    == "4: expected two or more courses, with commas between"
}

test "a comment after a value is refused" {
  line = each(
    "certificate: Books # draft",
    "school: Home # ours",
    "school: Home #ours",
    "school: Home# ours",
    "transfer cap: 6 # for now",
    "equivalent: A 1, A 2 # new",
    "requirement: Other #",
    "courses: A 1, A 2 # new",
    "courses: A 1, A 2B# new",
    "courses: # none yet",
    "courses: C# 101 # new",
    "within: 5 years # or so",
  )
  expect mistake_in(parse, "{top}{core}{line}") == "7: a comment needs a line of its own"
}

test "a list is refused if an item could be two courses, or a course and a note" {
  item = each("A 1; A 2", "A;B", "A|B", "A 2// new", "\"A 2\"", "[A 2]")
  expect mistake_in(parse, "{top}{core}{each("courses", "except", "equivalent")}: B 1, {item}")
    == "7: expected one course between commas, but found '{item}'"
}

test "an item that would be one code without its spaces is refused with that advice" {
  item = each(
    "CSC 108 H1",
    "A 1 A 2",
    "A1\tA2",
    "A 1 to A 2",
    "A 1/A 2",
    "A & B",
    "A 1 - 5",
    "A 2 (new)",
    "A 2 #2024",
    "A 2 credits: 5",
  )
  before = "{top}{core}{each("courses", "except", "equivalent")}: B 1, "
  expect mistake_in(parse, "{before}{item}")
    == "7: expected one course between commas, but found '{item.replace("\t", " ")}'{advice}"
  expect mistake_in(parse, "{before}{unicode.words(item).join("")}") == "no mistake"
}

test "a condition is refused as one, whatever else is wrong with it" {
  item = each("A 1 or A 2", "A 2 within: 5 years", "A 1 or B 200-299", "with a C (2.0)")
  before = "{top}{core}{each("courses", "except", "equivalent")}: B 1, "
  mistake = mistake_in(parse, "{before}{item}")
  expect mistake.starts_with("7: '{item}' has the word '") and mistake.ends_with(advice)
  expect mistake_in(parse, "{before}{item.replace(" ", "")}") == "no mistake"
}

test "leaving out the spaces isn't advised where a colon would still end the word" {
  expect mistake_in(parse, "{top}{core}courses: any ACCT, within: 1 year")
    .ends_with("and put only commas between courses")
}

test "a code that ends like a range is refused, unless it's written without spaces" {
  word = each("200-299", "200\u{2013}299", "101-01", "2xx", "2XX", "1xxx", "200+", "2xx \u{200b}")
  item = "{each("ACCT", "POL SCI", "A 1 to B")} {word}"
  before = "{top}{core}{each("courses", "except", "equivalent")}: B 1, "
  expect mistake_in(parse, "{before}{item}")
    == "7: a range of courses is written like 'any ACCT 200-299', on a 'courses:' or 'except:' "
      + "line, but found '{item}'{advice}"
  expect mistake_in(parse, "{before}{item.replace(" ", "")}") == "no mistake"
}

test "marks between a subject and its number aren't a note, and don't hide one or a range" {
  expect parse("{top}{core}courses: {each("B - 1", "B *1", "B . _ 01")}").lists(0, "B 1")
  item = each("B -200-299", "B *2xx", "B - 1 - 5", "B 1 - new", "B - new", "- B 1", "- 1", "B / 1")
  expect mistake_in(parse, "{top}{core}courses: {item}").starts_with("7: ")
}

test "a school is refused if it has a note or quotes" {
  school = each("Home; ours", "Home // ours", "Home | Away", "\"Home\"", "“Home”")
  expect mistake_in(parse, "certificate: Books\nschool: {school}\ntransfer cap: 6\n{core}")
    == "2: expected one school's name and nothing else, but found '{school}'"
}

test "real names may have marks in them" {
  code = each(
    "C# 101",
    "Intro to F#",
    "C++ 2",
    "ENGL& 101",
    "MATH/STAT 101",
    "18.06",
    "01:198:111",
    "BIO-101 L",
    "CSC108H1",
    "ACCT 101X",
    "ACCT 101-L",
    "15-213",
    "Intro to C++",
    "Siglo XX",
    "MATH 101(Valley)",
    "Art&Design",
    "Économie 1",
    "数学 101",
  )
  school = each("St. Mary's, Leeds", "Texas A & M (Galveston)", "District #5")
  rules = parse(
    "certificate: C#\nschool: {school}\ntransfer cap: 6\n"
      + "requirement: Elective #2; any\ncredits: 3\ncourses: A,{code}, B"
  )
  expect rules.school.text == school and rules.requirements[0].title.text == "Elective #2; any"
  expect rules.lists(0, code)
}

test "a line can't hide behind an unusual line break" {
  before = each("# A comment", "courses: B")
  expect mistake_in(
    parse,
    "{top}{core}{before}{each("\r", "\u{b}", "\u{85}", "\u{2028}")}within: 1 year",
  ) == "7: a line has to end with LF or CR LF"
}

test "a character that can't be seen isn't taken for the start of a note" {
  rules = parse("{top}{core}courses: {each("\u{200b}B 1", "B \u{200e}1", "B 1 \u{200b}")}")
  expect rules.requirements[0].listed_keys() == ["a", "b1"]
}

test "a line that can't be understood is refused by its number, wherever it is" {
  var lines = "{top}\n# A comment\n{core}within: 1 year\n".lines()
  at = each(0..10)
  lines.insert(at, each("B 1, B 2", "course: B 1", ": B 1", "// A comment", "courses: B 1 # new"))
  expect mistake_in(parse, lines.join(each("\n", "\r\n"))).starts_with("{at + 1}: ")
}

test "a transfer cap is accepted just where it can't be meant for one requirement" {
  general = "certificate: Books\nschool: Home\nequivalent: A, B\n"
  other = "requirement: Other\n  credits: 3\n  courses: C\n"
  var lines = "{general}{core}\n# A comment\n{other}\nequivalent: C, D".lines()
  at = each(0..14)
  lines.insert(at, "{each("", "  ", "\t")}{each("transfer cap:", "Transfer Cap :")} 3")
  if at <= general.lines().size {
    expect parse(lines.join("\n")).transfer_cap == 3
  } else {
    // A second cap is told the same, since moving the first one wouldn't help.
    first_line = each("", "transfer cap: 6")
    expect mistake_in(parse, "{first_line}\n{lines.join("\n")}")
      .starts_with("{at + 2}: the transfer cap covers the whole certificate")
  }
}

test "a pattern is refused on an `equivalent:` line, or if it's malformed" {
  expect mistake_in(parse, "{top}{core}equivalent: A 1, Any B")
    == "7: an 'equivalent:' line takes only codes, but found the pattern 'Any B'"
  expect mistake_in(parse, "{top}{core}courses: B, any A 9-1")
    == "7: the range in 'any A 9-1' runs backward"
  expect mistake_in(parse, "{top}{core}courses: B, any POL SCI")
    == "7: expected a pattern like 'any course', 'any ACCT', 'any course 200-299' or "
      + "'any ACCT 200-299', with no spaces in its subject or its range, but found 'any POL SCI'"
}

test "a misplaced or malformed exception is refused" {
  expect mistake_in(parse, "{top}except: A\n{core}")
    == "4: 'except:' has to follow a 'requirement:' line"
  expect mistake_in(parse, "{top}{core}except:{each("", " B,")}")
    == "7: a course in this list is blank"
  expect mistake_in(parse, "{top}requirement: Core\ncredits: 3\nexcept: A")
    == "4: this requirement has no 'courses:' line"
}

test "a misplaced, malformed or repeated minimum grade is refused" {
  expect mistake_in(parse, "{top}minimum grade: C\n{core}")
    == "4: 'minimum grade:' has to follow a 'requirement:' line"
  expect mistake_in(parse, "{top}{core}minimum grade: C or better")
    == "7: expected a letter grade from A+ to D-, and then any of P, S, CR and TR, "
      + "with commas between, but found 'C or better'"
  expect mistake_in(parse, "{top}{core}minimum grade: C\nMinimum Grade: C")
    == "8: this requirement already has a 'minimum grade:' line"
}

test "a misplaced, malformed or repeated transfer grade is refused" {
  expect mistake_in(parse, "{top}{core}transfer grade: C")
    == "7: the transfer grade covers the whole certificate, and goes before the first requirement"
  expect mistake_in(parse, "{top}transfer grade:{each("", " TR")}\n{core}")
    .starts_with("4: expected a letter grade")
  expect mistake_in(parse, "{top}transfer grade: C\ntransfer grade: C\n{core}")
    == "5: the certificate already has a 'transfer grade:' line"
}

const catalog_words = "all and any but except excluding grade minimum not or than with within years"
const code_words = "ACCT a C better of year grades ORG android cannot Botany OR-NOT"

test "an item is taken as a code just when it has none of a catalog's words" (seed: u64) {
  var rng = random.new(seed), item = ""
  others = code_words.words().list()
  var words = List.filled_by(1 + rng.below(3), _ => others[rng.below(others.size)])
  is_condition = each(false, true)
  if is_condition {
    word = catalog_words.words().list()[each(0..14)]

    // At the start, "any" would begin a pattern.
    words.insert(if word == "any" { 1 } else { rng.below(words.size + 1) }, word)
  }

  gaps = [" ", "\t", "\u{a0}", ":", ": "]
  for word in words {
    item.add("{disguised(edit rng, word)}{gaps[rng.below(gaps.size)]}")
  }

  if rng.below(2) == 0 { item.add("290") }

  list = if rng.below(2) == 0 { "B 1, {item}" } else { "{item}, B 1" }
  mistake = mistake_in(parse, "{top}{core}{each("courses", "except", "equivalent")}: {list}\n")
  expect if is_condition { mistake.starts_with("7: ") } else { mistake == "no mistake" }
}

test "a subject that's one of a catalog's words can still be listed" {
  subject = unicode.upper(catalog_words.words().list()[each(0..14)])
  rules = parse("{top}{core}courses: {each("{subject}301", "any {subject}")}")
  expect rules.lists(0, "{subject} 301")
}
