// Reads a student's completed courses from CSV.
import csv
import time { Date }
import unicode
import ./codes { Code, read_code }
import ./fields { Credits, Mistake, Name, has_line_break, read_credits, read_name }
import ./grades { Grade, read_grade }

pub data Course { code: Code, completed: Date, credits: Credits, school: Name, grade: Grade }

const required_columns: List<Text> = ["course", "completed", "credits", "school"]

pub fn parse(text: Str) -> List<Course> {
  read_rows(text) catch csv.ParseError(e) {
    fail Mistake { line: e.line, message: "{e.kind.message()}" }
  }
}

fn read_rows(text: Str) -> List<Course> {
  var reader = csv.named_reader(text, ','), courses = List<Course>()
  read_header(edit reader)
  while reader.next() {
    // Spreadsheets save an empty row as commas alone.
    if reader.row.all(cell => cell.is_blank()) { continue }
    courses.push(read_course(reader))
    check_quotes(reader.row, reader.line)
  }

  courses
}

fn read_header(edit reader: csv.Reader) {
  // A heading may be wrapped. But if rows ended at another break, they'd all pass for headings.
  if reader.names.any(name => name.lines().any(part => has_line_break(part))) {
    fail Mistake { line: reader.line, message: "a line has to end with LF or CR LF" }
  }

  check_quotes(reader.names, reader.line)
  headings = reader.names.map(name => unicode.words(name).join(" "))
  reader.rename_columns(name => unicode.name_key(name))
  if required_columns.first_where(column => not reader.names.has(column)) is some(missing) {
    fail Mistake { line: reader.line, message: "the header has no '{missing}' column" }
  }

  // If a column of grades were ignored, every course would be taken as passed.
  if reader.names.has("grade") { return }
  if headings.first_where(name => unicode.name_key(name).contains("grade")) is some(heading) {
    fail Mistake {
      line: reader.line,
      message: "the header has no 'grade' column, so rename '{heading}' to 'grade', "
        + "or to something without that word if it doesn't hold the grades",
    }
  }
}

// Two stray quotes, such as ditto marks, make one cell of all that's between them. That's valid
// CSV, but unlike a note of several lines, it has a whole row's commas with a date among them.
fn check_quotes(row: [Text], line: Int) {
  for cell in row {
    has_date = cell.lines()
      .any(part => part.split(',').any(text => Date.parse(unicode.trim(text)) is not none))
    if cell.has('\n') and cell.count(",") >= row.size - 1 and has_date {
      fail Mistake { line, message: "a quote here takes in another row" }
    }
  }
}

fn read_course(reader: csv.Reader) -> Course {
  line = reader.line
  Course {
    code: read_course_code(cell(reader, "course"), line),
    completed: read_date(cell(reader, "completed"), line),
    credits: read_credits(cell(reader, "credits"), line),
    school: read_name(cell(reader, "school"), "the school", line),
    grade: if reader.names.has("grade") { read_grade(cell(reader, "grade"), line) } else { :blank },
  }
}

fn cell(reader: csv.Reader, column: Str) -> Text {
  unicode.trim(reader.get(column) else panic("every row has the header's columns"))
}

// With a section number in it, a code would miss its exceptions, and its retakes would count too.
fn read_course_code(text: Str, line: Int) -> Code {
  code = read_code(text, "the course", line)
  if code.may_have_section() {
    fail Mistake {
      line,
      message: "the course '{code.text}' has a second number; leave out any section number or "
        + "title, or if it really is one code, write it like 'MATH220-1', with no spaces and no "
        + "mark before its first number",
    }
  }

  code
}

fn read_date(text: Str, line: Int) -> Date {
  Date.parse(text)
    else fail Mistake { line, message: "expected a date such as 2024-05-31, but found '{text}'" }
}
