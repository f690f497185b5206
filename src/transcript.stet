// Reads a student's completed courses from CSV.
import csv
import time { Date }
import unicode
import ./codes { Code, read_code }
import ./fields { Credits, Mistake, Name, has_line_break, key_of, read_credits, read_name, visible }
import ./grades { Grade, find_grade, read_grade }

pub data Course {
  line: Int,
  code: Code,
  completed: Date,
  credits: Credits,
  school: Name,
  grade: Grade,
}

// Each column has a heading, as the adviser sees it, and a key that it's looked up by.
type Header { headings: List<Text>, keys: List<Text> }

const required_columns: List<Text> = ["course", "completed", "credits", "school"]

pub fn parse(text: Str) -> List<Course> {
  read_rows(text) catch csv.ParseError(e) {
    fail Mistake { line: e.line, message: "{e.kind.message()}" }
  }
}

// Whether a row that the registrar marked as a transfer gives our own school.
pub spec fn has_own_transfer(courses: [Course], our_school: Name) -> Bool {
  any course in courses { course.grade == :tr and course.school.key == our_school.key }
}

// Such a row would escape the cap. `parse` can't refuse it, since only the rules name our school.
pub fn check_transfers(courses: [Course], our_school: Name) {
  claim fails == has_own_transfer(courses, our_school)

  for course in courses {
    if course.grade == :tr and course.school.key == our_school.key {
      fail Mistake {
        line: course.line,
        message: "the grade TR marks a transfer, but '{course.school.text}' is our own school; "
          + "give the school where the course was taken",
      }
    }
  }
}

// `named_reader` won't do, since it compares the headings with their invisible characters.
fn read_rows(text: Str) -> List<Course> {
  var reader = csv.reader(text, ','), courses = List<Course>()
  names: List<Text> = if reader.next() { reader.row } else { [] }
  header = read_header(names, reader.line)
  while reader.next() {
    if reader.row.size != names.size {
      fail csv.ParseError { line: reader.line, kind: :wrong_cell_count }
    }

    // Spreadsheets save an empty row as commas alone.
    if reader.row.all(cell => cell.is_blank()) { continue }
    course = read_course(header, reader.row, reader.line)
    check_quotes(reader.row, reader.line)
    if course.grade == :blank { check_other_columns(header, reader.row, reader.line) }
    courses.push(course)
  }

  courses
}

fn read_header(names: [Text], line: Size) -> Header {
  // A heading may be wrapped. But if rows ended at another break, they'd all pass for headings.
  if names.any(name => name.lines().any(part => has_line_break(part))) {
    fail Mistake { line, message: "a line has to end with LF or CR LF" }
  }

  check_quotes(names, line)
  headings = names.map(name => unicode.words(visible(name)).join(" "))
  keys = names.map(name => unicode.name_key(visible(name)))
  named = keys.filter(key => not key.is_empty())
  if Set.of(named).size < named.size { fail csv.ParseError { line, kind: :duplicate_column } }
  if required_columns.first_where(column => not keys.has(column)) is some(missing) {
    fail Mistake { line, message: "the header has no '{missing}' column" }
  }

  // If a column of grades were ignored, every course would be taken as passed.
  if not keys.has("grade") and keys.find_where(key => key.contains("grade")) is some(at) {
    fail Mistake {
      line,
      message: "the header has no 'grade' column, so rename '{headings[at]}' to 'grade', "
        + "or to something without that word if it doesn't hold the grades",
    }
  }

  Header { headings, keys }
}

// A row with no grade is taken as passed, but its grade may be under another heading.
fn check_other_columns(header: Header, row: [Text], line: Int) {
  for at, text in row {
    if required_columns.has(header.keys[at]) { continue }
    if find_grade(key_of(text)) is some(grade) and not grade.earns_credit {
      heading = header.headings[at]
      column = if heading.is_empty() { "column {at + 1}" } else { "the '{heading}' column" }
      fail Mistake {
        line,
        message: "this row has no grade, but {column} has {grade.text}, which earns no credit; "
          + "put the row's real grade in a 'grade' column",
      }
    }
  }
}

// Two stray quotes, such as ditto marks, make one cell of all that's between them. That's valid
// CSV, but unlike a note of several lines, it has a whole row's commas with a date among them.
fn check_quotes(row: [Text], line: Int) {
  for cell in row {
    has_date = cell.lines()
      .any(part => part.split(',').any(text => Date.parse(unicode.trim(text)) is not none))
    if cell.has('\n') and cell.count(",") >= row.size - 1 and has_date {
      fail Mistake { line, message: "a quote here takes in another row" }
    }
  }
}

fn read_course(header: Header, row: [Text], line: Int) -> Course {
  Course {
    line,
    code: read_course_code(header.cell(row, "course"), line),
    completed: read_date(header.cell(row, "completed"), line),
    credits: read_credits(header.cell(row, "credits"), line),
    school: read_name(header.cell(row, "school"), "the school", line),
    grade: read_grade(header.cell(row, "grade"), line),
  }
}

// Only the grade's column can be missing, and then it's blank.
fn Header.cell(self, row: [Text], column: Str) -> Text {
  at = @keys.find_where(key => key == column) else return ""
  unicode.trim(row[at])
}

// With a section number in it, a code would miss its exceptions, and its retakes would count too.
fn read_course_code(text: Str, line: Int) -> Code {
  code = read_code(text, "the course", line)
  if code.may_have_section() {
    fail Mistake {
      line,
      message: "the course '{code.text}' has a second number; leave out any section number or "
        + "title, or if it really is one code, write it like 'MATH220-1', with no spaces and no "
        + "mark before its first number",
    }
  }

  code
}

fn read_date(text: Str, line: Int) -> Date {
  Date.parse(text)
    else fail Mistake { line, message: "expected a date such as 2024-05-31, but found '{text}'" }
}
