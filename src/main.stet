// credit-mapper COURSES RULES --as-of DATE
import cli
import io
import system
import time
import ./case { Case }
import ./fields { Mistake, read_utf8 }
import ./progress { best_plan_with_progress }
import ./report
import ./rules_file
import ./transcript

// Assigns a student's past courses to a certificate's requirements, so that the least study
// remains.
data Options {
  courses: cli.File,  // a CSV file of course, completed, credits, school and, optionally, grade
  rules: cli.File,    // the certificate's rules
  as_of: time.Date,   // the day on which expiry is judged, as YYYY-MM-DD
}

Options is cli.Cli {
  courses as "COURSES", rules as "RULES", as_of as "--as-of DATE"
}

type Failure = invalid_file(Text) | read_failed(Text) | write_failed(Text)

fn read(file: cli.File) -> List<u8> {
  io.read(file.path()) catch e { fail Failure.read_failed("{e}") }
}

fn invalid(file: cli.File, mistake: Mistake) -> Failure {
  :invalid_file("{file.path()}:{mistake.line}: {mistake.message}")
}

fn run(options: Options) {
  courses_bytes = read(options.courses)
  rules_bytes = read(options.rules)
  courses = transcript.parse(read_utf8(courses_bytes)) catch e { fail invalid(options.courses, e) }
  rules = rules_file.parse(read_utf8(rules_bytes)) catch e { fail invalid(options.rules, e) }
  transcript.check_transfers(courses, rules.school) catch e { fail invalid(options.courses, e) }
  case = Case.new(courses, rules, options.as_of)
  output = report.render(case, best_plan_with_progress(case))
  io.with_stdout(printer => printer(output)) catch e {
    fail Failure.write_failed("the output is incomplete: {e.text()}")
  }
}

fn report_error(exit_code: u8, message: Str) -> u8 {
  io.report(exit_code, "credit-mapper: {system.unquoted_line(message)}")
}

fn main() -> u8 {
  options = cli.read<Options>("credit-mapper") catch e { return cli.report(e) }
  run(options) catch failure {
    return match failure {
      :invalid_file(message) => report_error(1, message)
      :read_failed(message) => report_error(2, message)
      :write_failed(message) => report_error(3, message)
    }
  }

  0
}
