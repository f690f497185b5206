// Reads a student's completed courses from CSV.
import csv
import time { Date }
import unicode
import ./fields { Credits, Mistake, Name, read_credits, read_name }

pub data Course { code: Name, completed: Date, credits: Credits, school: Name }

const columns: List<Text> = ["course", "completed", "credits", "school"]

pub fn parse(text: Str) -> List<Course> {
  read_rows(text) catch csv.ParseError(e) {
    fail Mistake { line: e.line, message: "{e.kind.message()}" }
  }
}

fn read_rows(text: Str) -> List<Course> {
  var reader = csv.named_reader(text, ','), courses = List<Course>()
  reader.rename_columns(name => unicode.name_key(name))
  if columns.first_where(column => not reader.names.has(column)) is some(missing) {
    fail Mistake { line: reader.line, message: "the header has no '{missing}' column" }
  }

  while reader.next() {
    // Spreadsheets save an empty row as commas alone.
    if not reader.row.all(cell => cell.is_blank()) { courses.push(read_course(reader)) }
  }

  courses
}

fn read_course(reader: csv.Reader) -> Course {
  line = reader.line
  Course {
    code: read_name(cell(reader, "course"), "the course", line),
    completed: read_date(cell(reader, "completed"), line),
    credits: read_credits(cell(reader, "credits"), line),
    school: read_name(cell(reader, "school"), "the school", line),
  }
}

fn cell(reader: csv.Reader, column: Str) -> Text {
  unicode.trim(reader.get(column) else panic("every row has the header's columns"))
}

fn read_date(text: Str, line: Int) -> Date {
  Date.parse(text)
    else fail Mistake { line, message: "expected a date such as 2024-05-31, but found '{text}'" }
}
