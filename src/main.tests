// These tests run the real main on a simulated machine. Those here are about the command itself,
// and those in end_to_end/ use the same helpers, with a file for each topic.
import server/scenarios { CommandResult, run_command, start_command, write_file }

pub const example_courses: Str = embed "../examples/courses.csv"
pub const example_rules: Str = embed "../examples/rules.txt"
const example_report: Str = embed "../examples/report.txt"

pub const usual = "courses rules --as-of 2027-01-06"

pub fn with_tool(scene: fn()) {
  files = [("courses", example_courses), ("rules", example_rules)]
  scenarios.run(main, autostart: false, files: files.map(x => (x.0, x.1.bytes)), scene)
}

pub fn refusal(exit_code: u8, message: Str) -> CommandResult {
  CommandResult { exit_code, stderr: "credit-mapper: {message}\n" }
}

pub fn check_run(courses: Str, rules: Str, expected: CommandResult, as_of: Str = "2027-01-06") {
  with_tool(() => {
    write_file("courses", courses)
    write_file("rules", rules)
    expect run_command("courses rules --as-of {as_of}") == expected
  })
}

test "the example" with scenarios {
  with_tool(() => {
    expect run_command(usual) == CommandResult { stdout: example_report }
  })
}

test "a bad command line, or a file that can't be read, exits with 2" with scenarios {
  with_tool(() => {
    expect run_command(each("courses rules", "courses rules --as-of 2027-02-30")).exit_code == 2
    expect run_command("x rules --as-of 2027-01-06") == refusal(2, "\"x\": no such file or folder")
  })
}

test "a day that the year doesn't have is refused by its option" with scenarios {
  with_tool(() => {
    run = run_command("courses rules --as-of 2027-02-29")
    expect run.exit_code == 2 and run.stdout == "" and run.stderr.contains("--as-of")
  })
}

test "a reader that goes away ends the tool with 141" with scenarios {
  with_tool(() => {
    process = start_command(usual)
    process.close_output()
    expect process.wait_for_exit(1m) == 141
  })
}
