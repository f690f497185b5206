// These tests run the real main on a simulated machine.
import server/scenarios { CommandResult, run_command, start_command, write_file }

const example_courses: Str = embed "../examples/courses.csv"
const example_rules: Str = embed "../examples/rules.txt"
const example_report: Str = embed "../examples/report.txt"

const usual = "courses rules --as-of 2027-01-06"

fn with_tool(scene: fn()) {
  files = [("courses", example_courses), ("rules", example_rules)]
  scenarios.run(main, autostart: false, files: files.map(x => (x.0, x.1.bytes)), scene)
}

fn refusal(exit_code: u8, message: Str) -> CommandResult {
  CommandResult { exit_code, stderr: "credit-mapper: {message}\n" }
}

test "the example" with scenarios {
  with_tool(() => {
    expect run_command(usual) == CommandResult { stdout: example_report }
  })
}

test "expiry is judged on the adviser's date" with scenarios {
  with_tool(() => {
    expect run_command("courses rules --as-of 2027-12-13").stdout.contains("Software: met")
    expect run_command("courses rules --as-of 2027-12-14").stdout.contains("Software: 3 remaining")
  })
}

test "a bad command line, or a file that can't be read, exits with 2" with scenarios {
  with_tool(() => {
    expect run_command(each("courses rules", "courses rules --as-of 2027-02-30")).exit_code == 2
    expect run_command("x rules --as-of 2027-01-06") == refusal(2, "\"x\": no such file or folder")
  })
}

test "a mistake in either file exits with 1, and names its line" with scenarios {
  with_tool(() => {
    write_file("rules", "{example_rules}credits: 1\n")
    expect run_command(usual)
      == refusal(1, "rules:19: this requirement already has a 'credits:' line")
    write_file("courses", "{example_courses}X,2020-01-01,3,\n")
    expect run_command(usual) == refusal(1, "courses:11: the school is blank")
  })
}

test "text in another encoding is refused by its line" with scenarios {
  with_tool(() => {
    latin_1_e: [u8] = [0xe9]
    write_file("rules", concat([example_rules, "# Universit", latin_1_e]))
    expect run_command(usual) == refusal(1, "rules:19: this line isn't UTF-8")
    write_file("courses", concat([example_courses, "X,2020-01-01,3,Universit", latin_1_e, "\n"]))
    expect run_command(usual) == refusal(1, "courses:11: this line isn't UTF-8")
  })
}

test "a reader that goes away ends the tool with 141" with scenarios {
  with_tool(() => {
    process = start_command(usual)
    process.close_output()
    expect process.wait_for_exit(1m) == 141
  })
}

test "a list that's worded as in a catalog doesn't lose a course unseen" with scenarios {
  with_tool(() => {
    write_file("rules", example_rules.replace("CIS 110, BUS 120", "CIS 110, or BUS 120"))
    expect run_command(usual).stdout.contains("'or BUS 120' in the rules")
  })
}

test "a note after the school doesn't make every course a transfer unseen" with scenarios {
  with_tool(() => {
    write_file("rules", example_rules.replace("Riverside College", "Riverside College (ours)"))
    expect run_command(usual).stdout.contains("'Riverside College (ours)' in the rules")
  })
}
