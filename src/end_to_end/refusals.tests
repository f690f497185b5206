// Runs the whole program, to test the mistakes in either file that are refused.
import server/scenarios { run_command, write_file }
import ../cases { rules_head }
import ../main { check_run, example_courses, example_rules, refusal, usual, with_tool }

test "a mistake in either file exits with 1, and names its line" with scenarios {
  with_tool(() => {
    write_file("rules", "{example_rules}credits: 1\n")
    expect run_command(usual)
      == refusal(1, "rules:19: this requirement already has a 'credits:' line")
    write_file("courses", "{example_courses}X,2020-01-01,3,\n")
    expect run_command(usual) == refusal(1, "courses:11: the school is blank")
  })
}

test "text in another encoding is refused by its line" with scenarios {
  with_tool(() => {
    latin_1_e: [u8] = [0xe9]
    write_file("rules", concat([example_rules, "# Universit", latin_1_e]))
    expect run_command(usual) == refusal(1, "rules:19: this line isn't UTF-8")
    write_file("courses", concat([example_courses, "X,2020-01-01,3,Universit", latin_1_e, "\n"]))
    expect run_command(usual) == refusal(1, "courses:11: this line isn't UTF-8")
  })
}

test "a mistake in the rules is given before a TR from our school" with scenarios {
  courses = """
    course,completed,credits,school,grade
    ACCT 201,2024-05-10,3,Home College,TR
    """
  rules = rules_head(cap: 6) + """
    requirement: Accounting
    credits: 4.5
    courses: any ACCT
    within: 5
    """
  message = "rules:7: expected an age such as '5 years' or '18 months', but found '5'"
  check_run(courses, rules, refusal(1, message), as_of: "2027-01-07")
}

// In the transcript

test "an unknown grade is refused by its line" with scenarios {
  courses = """
    course,grade,completed,credits,school
    ACCT 101,B,2023-05-12,3,Home
    ACCT 102,55,2024-05-10,3,Home
    """
  rules = rules_head(cap: 6, school: "Home") + """
    requirement: Accounting
    credits: 6
    courses: ACCT 101, ACCT 102
    """
  message = "courses:3: expected a blank or one of the grades A+, A, A-, B+, B, B-, C+, C, C-, "
    + "D+, D, D-, P, S, CR, TR, F, W, WF, WP, I, IP, NP, NC, U, AU, but found '55'"
  check_run(courses, rules, refusal(1, message))
}

test "grades under another heading are refused by the header's line" with scenarios {
  courses = """
    course,completed,credits,school,Final grade
    ACCT 201,2024-05-10,3,Home College,F
    """
  rules = rules_head(cap: 0) + """
    requirement: Accounting
    credits: 3
    courses: ACCT 201
    """
  message = "courses:1: the header has no 'grade' column, so rename 'Final grade' to 'grade', "
    + "or to something without that word if it doesn't hold the grades"
  check_run(courses, rules, refusal(1, message))
}

test "a failing grade in another column is refused by its line" with scenarios {
  courses = """
    course,completed,credits,school,Result
    ACCT 201,2024-05-10,3,Home College,B
    ACCT 202,2024-05-10,3,Home College,F
    """
  rules = rules_head(cap: 6) + """
    requirement: Accounting
    credits: 6
    courses: any ACCT
    """
  message =
    "courses:3: this row has no grade, but the 'Result' column has F, which earns no credit; "
      + "put the row's real grade in a 'grade' column"
  check_run(courses, rules, refusal(1, message))
}

test "a code with a section number is refused by its line" with scenarios {
  courses = """
    course,completed,credits,school
    MATH 101,2024-05-10,3,Home College
    MATH 090 01,2023-05-12,3,Home College
    """
  rules = rules_head(cap: 6) + """
    requirement: Math
    credits: 6
    courses: any MATH
    except: any MATH 0-99
    """
  message = "courses:3: the course 'MATH 090 01' has a second number; leave out any section number "
    + "or title, or if it really is one code, write it like 'MATH220-1', with no spaces and no "
    + "mark before its first number"
  check_run(courses, rules, refusal(1, message))
}

test "a transfer that's entered under our school is refused by its line" with scenarios {
  courses = """
    course,completed,credits,school,grade
    ACCT 201,2024-05-10,3,Valley State,TR
    ACCT 202,2024-05-10,3,home college,tr
    """
  rules = rules_head(cap: 3) + """
    requirement: Accounting
    credits: 6
    courses: any ACCT
    """
  message = "courses:3: the grade TR marks a transfer, but 'home college' is our own school; "
    + "give the school where the course was taken"
  check_run(courses, rules, refusal(1, message))
}

// In the rules

test "a transfer cap under one requirement is refused by its line" with scenarios {
  courses = """
    course,completed,credits,school
    ACCT 101,2023-05-12,3,Away
    ACCT 102,2024-05-10,3,Home
    ENG 101,2024-05-10,3,Away
    """
  rules = """
    certificate: Test
    school: Home
    requirement: Accounting
      credits: 6
      courses: ACCT 101, ACCT 102
      transfer cap: 3
    requirement: Writing
      credits: 3
      courses: ENG 101
    """
  message = "rules:6: the transfer cap covers the whole certificate, "
    + "and goes before the first requirement"
  check_run(courses, rules, refusal(1, message))
}

test "a range without 'any' is refused by its line" with scenarios {
  courses = """
    course,completed,credits,school
    ACCT 201,2024-05-10,3,Home College
    """
  rules = rules_head(cap: 0) + """
    requirement: Accounting
    credits: 3
    courses: ACCT 200-299
    """
  message = "rules:6: a range of courses is written like 'any ACCT 200-299', "
    + "on a 'courses:' or 'except:' line, but found 'ACCT 200-299'; "
    + "if that really is one code, write it without spaces"
  check_run(courses, rules, refusal(1, message))
}

test "a backward range is refused by its line" with scenarios {
  courses = """
    course,completed,credits,school
    ACCT 201,2024-05-10,3,Home College
    """
  rules = rules_head(cap: 0) + """
    requirement: Accounting
    credits: 3
    courses: any ACCT
    except: any ACCT 299-200
    """
  message = "rules:7: the range in 'any ACCT 299-200' runs backward"
  check_run(courses, rules, refusal(1, message))
}

test "a condition after a comma is refused by its line" with scenarios {
  courses = """
    course,completed,credits,school,grade
    ACCT 290,2024-05-10,3,Home College,D
    """
  top = rules_head(cap: 6) + """
    requirement: Accounting
    credits: 6
    """
  advice = "put a condition on its own 'except:', 'minimum grade:' or 'within:' line, "
    + "write a whole subject like 'any ACCT', and put only commas between courses; "
    + "if that really is one code, write it without spaces"
  check_run(
    courses,
    "{top}\ncourses: any ACCT 200-299, except ACCT 290",
    refusal(1, "rules:6: 'except ACCT 290' has the word 'except', so it isn't a course; {advice}"),
  )
  check_run(
    courses,
    "{top}\ncourses: any ACCT\ncourses: any BUS, Minimum Grade: C",
    refusal(
      1,
      "rules:7: 'Minimum Grade: C' has the word 'minimum', so it isn't a course; {advice}",
    ),
  )
}
