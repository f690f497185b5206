import random
import ./fields { key_of }
import ./reading { disguised, mistake_in }

const header = "course,completed,credits,school\n"

test "reads a spreadsheet's export, with its columns in any order" {
  [course] = parse(
    "\u{feff}School, Credits ,Title,COURSE,Completed\r\n"
      + "\"Valley, North\", 2.5 ,Algebra,Math 101, 2024-02-29\r\n,,,,\r\n"
  ) else panic("expected one course")
  expect course.code.text == "Math 101" and course.school.text == "Valley, North"
  expect course.credits == 2.5
  expect "{course.completed}" == "2024-02-29"
}

test "grades are read if there's a column for them, whose heading matches as the others do" {
  rows = "f,A,2024-01-01,3,X\n,B,2024-01-01,3,X\n"
  expect parse("{each("grade", " GRADE ", "Grade\u{200b}")},{header}{rows}")
      .map(course => course.grade)
    == [:f, :blank]
  expect parse("note,{header}{rows}") fails Mistake { line: 2, .. }
  expect parse("note,{header}b{rows}").map(course => course.grade) == [:blank, :blank]
  expect parse("grade,{each("Grade", "gra\u{ad}de")},{header}") fails Mistake { line: 1, .. }
}

test "a heading that contains 'grade' is refused, unless there's a grade column too" {
  heading = each("Final grade", "GRADES", "Final gra\u{ad}de", "Upgraded", "\"Final\ngrade\"")
  blank_lines = each(0, 2)
  expect mistake_in(parse, "{"\n".repeat(blank_lines)}{heading},{header}")
    .starts_with("{blank_lines + 1}: the header has no 'grade' column, so rename '")
  expect parse("{heading},grade,{header}55,F,A,2024-01-01,3,X\n")[0].grade == :f
}

test "a column with a failing grade is named as it's seen, or else by its number" {
  row = "A,2024-01-01,3,X,, w f ,"
  expect mistake_in(parse, "course,completed,credits,school,grade,Final Gra\u{ad}de,\n{row}")
    .starts_with("2: this row has no grade, but the 'Final Grade' column has WF, which")
  expect mistake_in(parse, "course,completed,credits,school,,,\n{row}")
    .starts_with("2: this row has no grade, but column 6 has WF, which")
}

test "several headings may be blank, even if they're spaces or can't be seen" {
  blank = each("", " ", "\u{200b}")
  expect parse("course,completed,credits,school,{blank},{blank}\nA,2024-01-01,3,X,a,b").size == 1
}

test "two words of a heading don't run together into 'grade'" {
  expect parse("Undergrad entry,{header}").is_empty()
}

test "a student may have no courses" { expect parse(header).is_empty() }

test "a mistake is refused with its line" {
  expect mistake_in(parse, "") == "1: the header has no 'course' column"
  expect mistake_in(parse, "course,completed,credits\n") == "1: the header has no 'school' column"
  expect mistake_in(parse, "{header}A,2024-01-01,3,X\n\nB,2023-02-29,3,X\n")
    == "4: expected a date such as 2024-05-31, but found '2023-02-29'"
  expect mistake_in(parse, "{header}A,2024-01-01,-3,X\n")
    == "2: expected credits from 0 to 100000, with at most two decimals, but found '-3'"
  expect mistake_in(parse, "{header},2024-01-01,3,X\n") == "2: the course is blank"
  expect mistake_in(parse, "{header}A,2024-01-01,3,\n") == "2: the school is blank"
  expect mistake_in(parse, "{header}\"A,2024-01-01,3,X\n") == "2: a quote isn't closed"
  expect parse("{header}A,2024-01-01,3\n") fails Mistake { line: 2, .. }
  expect parse("course,completed,credits,school,Credits\n") fails Mistake { line: 1, .. }
}

test "a TR from our school is refused by its row's first line, even if it couldn't count" {
  row = "{each("A,2020-01-01,3", "Z,2030-01-01,0")},{each("Home", " ho me")},{each("TR", "t r")},"
  courses = parse(
    "course,completed,credits,school,grade,note\n"
      + "B,2020-01-01,3,Away,TR,\"two\nlines\"\n\n{row}\"two\nmore\"\n"
  )
  expect check_transfers(courses, read_name("Home", "it", 1)) fails Mistake { line: 5, .. }
}

test "stray quotes can't make two rows into one name" {
  expect mistake_in(parse, "{header}A,2024-01-01,3,\"X\nB,2024-01-01,3,X\"\n")
    == "2: the school has a line break in it"
  expect mistake_in(parse, "{header}\"A,2024-01-01,3,X\nB\",2024-01-01,3,X\n")
    == "2: the course has a line break in it"
}

test "a column that's ignored may have line breaks" {
  expect parse("note,{header}\"two\nlines\",A,2024-01-01,3,X\n").size == 1
}

test "ditto marks in a column that's ignored can't hide a row" {
  rows = "A,2024-01-01,3,X,evening\nB,2024-01-01,3,X,\"\nC,2024-01-01,3,X,\"\n"
  expect mistake_in(parse, "course,completed,credits,school,note\n{rows}")
    == "3: a quote here takes in another row"
}

test "rows can't hide in the header, behind an unusual line break" {
  expect mistake_in(parse, "course,completed,credits,school,note\u{2028}A,2024-01-01,3,X,evening")
    == "1: a line has to end with LF or CR LF"
}

// Writes a row for each code, with a note that's drawn from these. The columns are in any order.
fn with_notes(seed: u64, codes: [Text], notes: [Str], line_end: Str) -> Text {
  var rng = random.new(seed), order: List<Size> = [0, 1, 2, 3, 4]
  rng.shuffle(edit order)
  var rows: List<List<Text>> = [["course", "completed", "credits", "school", "note"]]
  for code in codes {
    rows.push([code, "2024-01-01", "3", "X", notes[rng.below(notes.size)]])
  }

  rows.map(cells => order.map(at => cells[at]).join(",")).join(line_end)
}

test "every row becomes a course, or the file is refused" (seed: u64) {
  codes = List.filled_by(each(1, 4), at => "A {at}")
  notes = ["", "evening", "\"", "\"Intro", "Vinyl 12\"", "\"two\nlines\""]
  line_end = each("\n", "\r\n", "\r", "\u{c}", "\u{85}", "\u{2028}")
  courses = parse(with_notes(seed, codes, notes, line_end)) catch _ { return }
  expect courses.map(course => course.code.text) == codes
}

test "notes that are properly quoted cost no row" (seed: u64) {
  codes = List.filled_by(4, at => "A {at}")
  notes = [
    "",
    "\"\"\"\"",
    "\"Debits, credits, ledgers,\njournals, and so on\"",
    "\"Passed, by exam, on\r\n2024-01-01\"",
    "\"Sat on 2023-12-01, 2023-12-08, 2023-12-15, 2024-01-01, and passed\"",
  ]
  courses = parse(with_notes(seed, codes, notes, each("\n", "\r\n")))
  expect courses.map(course => course.code.text) == codes
}

// A code is built from its parts, each with what it has that could set a section number apart.
table Start | text: Str          | has_space: Bool | has_mark: Bool {
  nothing   | ""                 | false           | false
  joined    | "MATH"             | false           | false
  sharp     | "C#"               | false           | false
  unseen    | "\u{200b} A\u{ad}" | false           | false
  spaced    | "MATH "            | true            | false
  two_words | "POL\u{a0}SCI"     | true            | false
  dashed    | "MATH\u{2013}"     | false           | true
  dotted    | "POL.SCI"          | false           | true
  starred   | "*"                | false           | true
}

table Middle | text: Str  | has_space: Bool | has_mark: Bool {
  nothing    | ""         | false           | false
  letters    | "JC"       | false           | false
  colon      | ":"        | false           | false
  slash      | "/"        | false           | false
  unseen     | "\u{200b}" | false           | false
  space      | " "        | true            | false
  title      | "L\tPart"  | true            | false
  dash       | "\u{2212}" | false           | true
  dot        | "L.S"      | false           | true
  star       | "*"        | false           | true
  underscore | "_"        | false           | true
}

table Ending | text: Str | has_space: Bool {
  nothing    | ""        | false
  dashed     | "-L"      | false
  spaced     | " L"      | true
}

test "a row is refused just when a later number is set apart, and is otherwise taken whole" (
  start: Start,
  first: Middle?,
  second: Middle?,
  ending: Ending,
) {
  middles = [first, second].filter_map(middle => middle)
  numbers = middles.map(middle => "{middle.text}{each("01", "２")}").join("")
  code = "{start.text}220{numbers}{ending.text}"
  text = "{header}A 1,2024-01-01,3,X\n{code},2024-01-01,3,X\n"

  has_space = start.has_space or ending.has_space or middles.any(middle => middle.has_space)
  is_set_apart = middles.any(middle => middle.has_space or middle.has_mark)
  if is_set_apart and (has_space or start.has_mark) {
    expect parse(text) fails Mistake { line: 3, .. }
  } else {
    expect parse(text)[1].code.key.ends_with(key_of("220{numbers}{ending.text}"))
  }
}

test "a row with a failing grade anywhere passes only by a grade of its own" (seed: u64) {
  var rng = random.new(seed)
  failing = "F W WF WP I IP NP NC U AU".words().list()
  harmless = ["", "B", "TR", "Fall", "F 2024", "F+", "55"]
  is_failing = each(false, true)
  held = if is_failing {
    failing[rng.below(failing.size)]
  } else {
    harmless[rng.below(harmless.size)]
  }

  // Neither a code nor a school is a grade, whatever it looks like.
  var columns: List<(Text, Text)> = [
    ("course", "F"),
    ("completed", "2024-01-01"),
    ("credits", "3"),
    ("school", "U"),
    ("", "evening"),
  ]
  grades: List<Grade?> = [none, :blank, :b, :w]
  grade = grades[each(0..4)]
  if grade is some(given) {
    columns.push(("grade", disguised(edit rng, " {given.text} ")))
  }

  heading = each("Result", "", if grade is none { "term" } else { "Final grade" })
  columns.push((heading, disguised(edit rng, " {held} ")))
  rng.shuffle(edit columns)

  headings = columns.map(column => disguised(edit rng, " {column.0} "))
  text = "{headings.join(",")}\n{columns.map(column => column.1).join(",")}\n"
  if is_failing and grade is none | some(:blank) {
    expect parse(text) fails Mistake { line: 2, .. }
  } else {
    expect parse(text).map(course => course.grade) == [grade else :blank]
  }
}
