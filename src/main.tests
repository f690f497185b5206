// These tests run the real main on a simulated machine.
import server/scenarios { CommandResult, run_command, start_command, write_file }
import ./cases { rules_head }

const example_courses: Str = embed "../examples/courses.csv"
const example_rules: Str = embed "../examples/rules.txt"
const example_report: Str = embed "../examples/report.txt"

const usual = "courses rules --as-of 2027-01-06"

fn with_tool(scene: fn()) {
  files = [("courses", example_courses), ("rules", example_rules)]
  scenarios.run(main, autostart: false, files: files.map(x => (x.0, x.1.bytes)), scene)
}

fn refusal(exit_code: u8, message: Str) -> CommandResult {
  CommandResult { exit_code, stderr: "credit-mapper: {message}\n" }
}

fn check_run(courses: Str, rules: Str, expected: CommandResult, as_of: Str = "2027-01-06") {
  with_tool(() => {
    write_file("courses", courses)
    write_file("rules", rules)
    expect run_command("courses rules --as-of {as_of}") == expected
  })
}

test "the example" with scenarios {
  with_tool(() => {
    expect run_command(usual) == CommandResult { stdout: example_report }
  })
}

test "expiry is judged on the adviser's date" with scenarios {
  with_tool(() => {
    expect run_command("courses rules --as-of 2027-12-13").stdout.contains("Software: met")
    expect run_command("courses rules --as-of 2027-12-14").stdout.contains("Software: 3 remaining")
  })
}

test "a bad command line, or a file that can't be read, exits with 2" with scenarios {
  with_tool(() => {
    expect run_command(each("courses rules", "courses rules --as-of 2027-02-30")).exit_code == 2
    expect run_command("x rules --as-of 2027-01-06") == refusal(2, "\"x\": no such file or folder")
  })
}

test "a mistake in either file exits with 1, and names its line" with scenarios {
  with_tool(() => {
    write_file("rules", "{example_rules}credits: 1\n")
    expect run_command(usual)
      == refusal(1, "rules:19: this requirement already has a 'credits:' line")
    write_file("courses", "{example_courses}X,2020-01-01,3,\n")
    expect run_command(usual) == refusal(1, "courses:11: the school is blank")
  })
}

test "text in another encoding is refused by its line" with scenarios {
  with_tool(() => {
    latin_1_e: [u8] = [0xe9]
    write_file("rules", concat([example_rules, "# Universit", latin_1_e]))
    expect run_command(usual) == refusal(1, "rules:19: this line isn't UTF-8")
    write_file("courses", concat([example_courses, "X,2020-01-01,3,Universit", latin_1_e, "\n"]))
    expect run_command(usual) == refusal(1, "courses:11: this line isn't UTF-8")
  })
}

test "a reader that goes away ends the tool with 141" with scenarios {
  with_tool(() => {
    process = start_command(usual)
    process.close_output()
    expect process.wait_for_exit(1m) == 141
  })
}

test "a list that's worded as in a catalog doesn't lose a course unseen" with scenarios {
  with_tool(() => {
    write_file("rules", example_rules.replace("CIS 110, BUS 120", "CIS 110, or BUS 120"))
    expect run_command(usual).stderr.starts_with("credit-mapper: rules:13: 'or BUS 120' has")
    write_file("rules", example_rules.replace("CIS 110, BUS 120", "CIS 110, also BUS 120"))
    expect run_command(usual).stdout.contains("'also BUS 120' in the rules")
  })
}

test "a note after the school doesn't make every course a transfer unseen" with scenarios {
  with_tool(() => {
    write_file("rules", example_rules.replace("Riverside College", "Riverside College (ours)"))
    expect run_command(usual).stdout.contains("'Riverside College (ours)' in the rules")
  })
}

test "a course that was failed or dropped doesn't count" with scenarios {
  courses = """
    course,completed,credits,school,grade
    ACCT 101,2023-05-12,4,Home,F
    ACCT 101,2024-05-10,3,Home,B
    ENG 101,2024-05-10,3,Home,W
    """
  rules = rules_head(cap: 6, school: "Home") + """
    requirement: Accounting
    credits: 4
    courses: ACCT 101
    requirement: Writing
    credits: 3
    courses: ENG 101
    """
  stdout = """
    Test at Home, as of 2027-01-06
    Credits remaining: 4 of 7
    Transfer credits used: 0 of 6

    Accounting: 1 remaining (needs 4, has 3)
      ACCT 101  3 cr  2024-05-10  Home

    Writing: 3 remaining (needs 3, has 0)

    Unused courses:
      ACCT 101  4 cr  2023-05-12  Home
        Its grade, F, earns no credit.
      ENG 101   3 cr  2024-05-10  Home
        Its grade, W, earns no credit.

    """
  check_run(courses, rules, CommandResult { stdout })
}

test "a grade may be blank, padded or in lower case" with scenarios {
  courses = """
    course,completed,credits,school,Grade
    BUS 101,2023-05-12,3,Home,d-
    BUS 102,2023-05-12,3,Home,
    BUS 103,2023-05-12,3,Away, Tr\u{20}
    BUS 104,2023-05-12,3,Home,P
    BUS 105,2023-05-12,3,Home,au
    """
  rules = rules_head(cap: 6, school: "Home") + """
    requirement: Business
    credits: 15
    courses: BUS 101, BUS 102, BUS 103, BUS 104, BUS 105
    """
  stdout = """
    Test at Home, as of 2027-01-06
    Credits remaining: 3 of 15
    Transfer credits used: 3 of 6

    Business: 3 remaining (needs 15, has 12)
      BUS 101  3 cr  2023-05-12  Home
      BUS 102  3 cr  2023-05-12  Home
      BUS 103  3 cr  2023-05-12  Away (transfer)
      BUS 104  3 cr  2023-05-12  Home

    Unused courses:
      BUS 105  3 cr  2023-05-12  Home
        Its grade, AU, earns no credit.

    """
  check_run(courses, rules, CommandResult { stdout })
}

test "a failed course doesn't keep its equivalent from counting" with scenarios {
  courses = """
    course,completed,credits,school,grade
    MATH 101,2025-05-09,4,Home,F
    MTH 110,2019-06-07,3,Away,C+
    """
  rules = rules_head(cap: 3, school: "Home") + """
    equivalent: MATH 101, MTH 110
    requirement: Math
    credits: 4
    courses: MATH 101
    """
  stdout = """
    Test at Home, as of 2027-01-06
    Credits remaining: 1 of 4
    Transfer credits used: 3 of 3

    Math: 1 remaining (needs 4, has 3)
      MTH 110   3 cr  2019-06-07  Away (transfer)

    Unused courses:
      MATH 101  4 cr  2025-05-09  Home
        Its grade, F, earns no credit.

    """
  check_run(courses, rules, CommandResult { stdout })
}

test "a grade is the only reason given, unless the course isn't yet completed" with scenarios {
  courses = """
    course,completed,credits,school,grade
    CIS 110,2019-12-13,3,Home,F
    ART 100,2020-05-08,0,Home,NC
    CIS 120,2027-05-07,3,Home,IP
    CIS 110,2020-12-11,3,Home,A
    """
  rules = rules_head(cap: 6, school: "Home") + """
    requirement: Software
    credits: 3
    courses: CIS 110, CIS 120
    within: 3 years
    """
  stdout = """
    Test at Home, as of 2027-01-06
    Credits remaining: 3 of 3
    Transfer credits used: 0 of 6

    Software: 3 remaining (needs 3, has 0)

    Unused courses:
      CIS 110  3 cr  2019-12-13  Home
        Its grade, F, earns no credit.
      ART 100  0 cr  2020-05-08  Home
        Its grade, NC, earns no credit.
      CIS 120  3 cr  2027-05-07  Home
        Not yet completed on 2027-01-06.
      CIS 110  3 cr  2020-12-11  Home
        Expired for Software after 2023-12-11.

    """
  check_run(courses, rules, CommandResult { stdout })
}

test "an unknown grade is refused by its line" with scenarios {
  courses = """
    course,grade,completed,credits,school
    ACCT 101,B,2023-05-12,3,Home
    ACCT 102,55,2024-05-10,3,Home
    """
  rules = rules_head(cap: 6, school: "Home") + """
    requirement: Accounting
    credits: 6
    courses: ACCT 101, ACCT 102
    """
  message = "courses:3: expected a blank or one of the grades A+, A, A-, B+, B, B-, C+, C, C-, "
    + "D+, D, D-, P, S, CR, TR, F, W, WF, WP, I, IP, NP, NC, U, AU, but found '55'"
  check_run(courses, rules, refusal(1, message))
}

test "a transfer cap under one requirement is refused by its line" with scenarios {
  courses = """
    course,completed,credits,school
    ACCT 101,2023-05-12,3,Away
    ACCT 102,2024-05-10,3,Home
    ENG 101,2024-05-10,3,Away
    """
  rules = """
    certificate: Test
    school: Home
    requirement: Accounting
      credits: 6
      courses: ACCT 101, ACCT 102
      transfer cap: 3
    requirement: Writing
      credits: 3
      courses: ENG 101
    """
  message = "rules:6: the transfer cap covers the whole certificate, "
    + "and goes before the first requirement"
  check_run(courses, rules, refusal(1, message))
}

test "grades under another heading are refused by the header's line" with scenarios {
  courses = """
    course,completed,credits,school,Final grade
    ACCT 201,2024-05-10,3,Home College,F
    """
  rules = rules_head(cap: 0) + """
    requirement: Accounting
    credits: 3
    courses: ACCT 201
    """
  message = "courses:1: the header has no 'grade' column, so rename 'Final grade' to 'grade', "
    + "or to something without that word if it doesn't hold the grades"
  check_run(courses, rules, refusal(1, message))
}

test "a pattern covers courses by their subjects and numbers" with scenarios {
  courses = """
    course,completed,credits,school
    ACCT 199,2024-05-10,3,Home College
    acct200,2024-05-10,3,Home College
    ACCT-299L,2024-05-10,1,Home College
    ACCT 300,2024-05-10,3,Home College
    ACCTG 250,2024-05-10,3,Home College
    ACCT 2010,2024-05-10,3,Home College
    POL SCI 090,2024-05-10,3,Home College
    INTERNSHIP,2024-05-10,2,Home College
    """
  rules = rules_head(cap: 0) + """
    requirement: Accounting
    credits: 9
    courses: any ACCT 200-299
    requirement: Civics
    credits: 3
    courses: Any polsci
    requirement: Upper level
    credits: 6
    courses: any course 300-499
    """
  stdout = """
    Test at Home College, as of 2027-01-06
    Credits remaining: 8 of 18
    Transfer credits used: 0 of 0

    Accounting: 5 remaining (needs 9, has 4)
      acct200      3 cr  2024-05-10  Home College
      ACCT-299L    1 cr  2024-05-10  Home College

    Civics: met (needs 3, has 3)
      POL SCI 090  3 cr  2024-05-10  Home College

    Upper level: 3 remaining (needs 6, has 3)
      ACCT 300     3 cr  2024-05-10  Home College

    Unused courses:
      ACCT 199     3 cr  2024-05-10  Home College
        No requirement accepts it.
      ACCTG 250    3 cr  2024-05-10  Home College
        No requirement accepts it.
      ACCT 2010    3 cr  2024-05-10  Home College
        No requirement accepts it.
      INTERNSHIP   2 cr  2024-05-10  Home College
        No requirement accepts it.

    """
  check_run(courses, rules, CommandResult { stdout })
}

test "a range without 'any' is refused by its line" with scenarios {
  courses = """
    course,completed,credits,school
    ACCT 201,2024-05-10,3,Home College
    """
  rules = rules_head(cap: 0) + """
    requirement: Accounting
    credits: 3
    courses: ACCT 200-299
    """
  message = "rules:6: a range of courses is written like 'any ACCT 200-299', "
    + "on a 'courses:' or 'except:' line, but found 'ACCT 200-299'; "
    + "if that really is one code, write it without spaces"
  check_run(courses, rules, refusal(1, message))
}

test "an exception covers a course's equivalents, for its own requirement" with scenarios {
  courses = """
    course,completed,credits,school
    ACC 21,2024-05-10,4,Valley State
    ACCT 210,2023-05-12,3,Home College
    ACC 29,2024-05-10,3,Valley State
    PE 101,2024-05-10,1,Home College
    ART 100,2024-05-10,2,Home College
    """
  rules = rules_head(cap: 9) + """
    equivalent: ACCT 210, ACC 21
    equivalent: ACCT 290, ACC 29
    requirement: Electives
    credits: 5
    courses: any course
    except: any PE
    requirement: Accounting
    credits: 9
    courses: any ACCT 200-299
    except: ACCT 290
    """
  stdout = """
    Test at Home College, as of 2027-01-06
    Credits remaining: 5 of 14
    Transfer credits used: 7 of 9

    Electives: met (needs 5, has 5)
      ACC 29    3 cr  2024-05-10  Valley State (transfer)
      ART 100   2 cr  2024-05-10  Home College

    Accounting: 5 remaining (needs 9, has 4)
      ACC 21    4 cr  2024-05-10  Valley State (transfer)

    Unused courses:
      ACCT 210  3 cr  2023-05-12  Home College
        An equivalent counts instead: ACC 21 of 2024-05-10.
      PE 101    1 cr  2024-05-10  Home College
        Excluded from Electives.

    """
  check_run(courses, rules, CommandResult { stdout })
}

test "a backward range is refused by its line" with scenarios {
  courses = """
    course,completed,credits,school
    ACCT 201,2024-05-10,3,Home College
    """
  rules = rules_head(cap: 0) + """
    requirement: Accounting
    credits: 3
    courses: any ACCT
    except: any ACCT 299-200
    """
  message = "rules:7: the range in 'any ACCT 299-200' runs backward"
  check_run(courses, rules, refusal(1, message))
}

test "each row has to meet a requirement's minimum by its own grade" with scenarios {
  courses = """
    course,completed,credits,school,grade
    ACCT 101,2023-05-12,4,Home College,D
    ACCT 101,2024-05-10,3,Home College,C
    ACCT 102,2024-05-10,3,Home College,c-
    ACCT 103,2024-05-10,3,Valley State,TR
    ACCT 104,2024-05-10,3,Home College,P
    ACCT 105,2024-05-10,3,Home College,
    ACCT 201,2024-05-10,3,Home College,D-
    """
  rules = rules_head(cap: 6) + """
    requirement: Accounting
    credits: 12
    courses: any ACCT
    minimum grade: C, TR
    requirement: Electives
    credits: 3
    courses: any course 200-299
    """
  stdout = """
    Test at Home College, as of 2027-01-06
    Credits remaining: 6 of 15
    Transfer credits used: 3 of 6

    Accounting: 6 remaining (needs 12, has 6)
      ACCT 101  3 cr  2024-05-10  Home College
      ACCT 103  3 cr  2024-05-10  Valley State (transfer)

    Electives: met (needs 3, has 3)
      ACCT 201  3 cr  2024-05-10  Home College

    Unused courses:
      ACCT 101  4 cr  2023-05-12  Home College
        Its grade, D, doesn't meet the minimum of C for Accounting.
      ACCT 102  3 cr  2024-05-10  Home College
        Its grade, C-, doesn't meet the minimum of C for Accounting.
      ACCT 104  3 cr  2024-05-10  Home College
        Its grade, P, doesn't meet the minimum of C for Accounting.
      ACCT 105  3 cr  2024-05-10  Home College
        It has no grade to meet the minimum of C for Accounting.

    """
  check_run(courses, rules, CommandResult { stdout })
}

test "each requirement that covers an unused course gives its first objection" with scenarios {
  courses = """
    course,completed,credits,school,grade
    CIS 110,2020-05-08,2,Home College,D
    ART 100,2024-05-10,3,Home College,A
    """
  rules = rules_head(cap: 0) + """
    requirement: Electives
    credits: 3
    courses: any course
    requirement: Programming
    credits: 3
    courses: any CIS
    minimum grade: C-
    requirement: Software
    credits: 3
    courses: CIS 110
    except: any CIS 100-119
    minimum grade: C
    within: 3 years
    requirement: Systems
    credits: 3
    courses: any CIS 100-199
    minimum grade: C
    within: 5 years
    requirement: Writing
    credits: 3
    courses: any ENG
    except: CIS 110
    """
  stdout = """
    Test at Home College, as of 2027-01-06
    Credits remaining: 12 of 15
    Transfer credits used: 0 of 0

    Electives: met (needs 3, has 3)
      ART 100  3 cr  2024-05-10  Home College

    Programming: 3 remaining (needs 3, has 0)

    Software: 3 remaining (needs 3, has 0)

    Systems: 3 remaining (needs 3, has 0)

    Writing: 3 remaining (needs 3, has 0)

    Unused courses:
      CIS 110  2 cr  2020-05-08  Home College
        Its grade, D, doesn't meet the minimum of C- for Programming.
        Excluded from Software.
        Expired for Systems after 2025-05-08.
        Not needed. Already met: Electives.

    """
  check_run(courses, rules, CommandResult { stdout })
}

test "a transfer has to meet both the transfer grade and a requirement's minimum" with scenarios {
  courses = """
    course,completed,credits,school,grade
    ENG 101,2024-05-10,3,Valley State,C+
    ENG 102,2024-05-10,3,Valley State,P
    ART 100,2024-05-10,3,Home College,D
    BUS 110,2024-05-10,3,Valley State,D
    BUS 120,2024-05-10,3,Valley State,
    BUS 130,2024-05-10,3,Valley State,F
    BUS 140,2027-05-14,3,Valley State,
    ENG 201,2024-05-10,4,Valley State,TR
    """
  rules = rules_head(cap: 3) + """
    transfer grade: C, TR
    requirement: Writing
    credits: 3
    courses: any ENG
    minimum grade: B, P
    requirement: Electives
    credits: 9
    courses: any course
    """
  stdout = """
    Test at Home College, as of 2027-01-06
    Credits remaining: 6 of 12
    Transfer credits used: 3 of 3

    Writing: 3 remaining (needs 3, has 0)

    Electives: 3 remaining (needs 9, has 6)
      ENG 101  3 cr  2024-05-10  Valley State (transfer)
      ART 100  3 cr  2024-05-10  Home College

    Unused courses:
      ENG 102  3 cr  2024-05-10  Valley State (transfer)
        Its grade, P, doesn't meet the minimum of C for transfer.
      BUS 110  3 cr  2024-05-10  Valley State (transfer)
        Its grade, D, doesn't meet the minimum of C for transfer.
      BUS 120  3 cr  2024-05-10  Valley State (transfer)
        It has no grade to meet the minimum of C for transfer.
      BUS 130  3 cr  2024-05-10  Valley State (transfer)
        Its grade, F, earns no credit.
      BUS 140  3 cr  2027-05-14  Valley State (transfer)
        Not yet completed on 2027-01-06.
      ENG 201  4 cr  2024-05-10  Valley State (transfer)
        Its grade, TR, doesn't meet the minimum of B for Writing.
        It would bring transfer credits to 7, over the cap of 3.

    """
  check_run(courses, rules, CommandResult { stdout })
}

test "our own courses count in place of transfers" with scenarios {
  courses = """
    course,completed,credits,school
    ENG 102,2024-05-10,3,Valley State
    ENG 101,2024-05-10,3,Home College
    ART 100,2024-05-10,3,Home College
    ART 110,2024-05-10,3,Valley State
    """
  rules = rules_head(cap: 6) + """
    requirement: Writing
    credits: 3
    courses: ENG 101, ENG 102
    requirement: Arts
    credits: 3
    courses: any ART
    """
  stdout = """
    Test at Home College, as of 2027-01-06
    Credits remaining: 0 of 6
    Transfer credits used: 0 of 6

    Writing: met (needs 3, has 3)
      ENG 101  3 cr  2024-05-10  Home College

    Arts: met (needs 3, has 3)
      ART 100  3 cr  2024-05-10  Home College

    Unused courses:
      ENG 102  3 cr  2024-05-10  Valley State (transfer)
        Not needed. Already met: Writing.
      ART 110  3 cr  2024-05-10  Valley State (transfer)
        Not needed. Already met: Arts.

    """
  check_run(courses, rules, CommandResult { stdout })
}

test "our own repeat or equivalent counts, even if it's older or has a lower grade" with scenarios {
  courses = """
    course,completed,credits,school,grade
    ACCT 101,2024-05-10,3,Valley State,A
    ACCT 101,2019-06-07,3,Home College,C
    MTH 110,2024-05-10,4,Valley State,A
    MATH 101,2019-06-07,4,Home College,D
    """
  rules = rules_head(cap: 9) + """
    equivalent: MATH 101, MTH 110
    requirement: Accounting
    credits: 6
    courses: any ACCT
    requirement: Math
    credits: 4
    courses: MATH 101
    """
  stdout = """
    Test at Home College, as of 2027-01-06
    Credits remaining: 3 of 10
    Transfer credits used: 0 of 9

    Accounting: 3 remaining (needs 6, has 3)
      ACCT 101  3 cr  2019-06-07  Home College

    Math: met (needs 4, has 4)
      MATH 101  4 cr  2019-06-07  Home College

    Unused courses:
      ACCT 101  3 cr  2024-05-10  Valley State (transfer)
        The same course counts instead: ACCT 101 of 2019-06-07.
      MTH 110   4 cr  2024-05-10  Valley State (transfer)
        An equivalent counts instead: MATH 101 of 2019-06-07.

    """
  check_run(courses, rules, CommandResult { stdout })
}

test "several of ours replace one transfer" with scenarios {
  courses = """
    course,completed,credits,school
    CIS 150,2024-05-10,3,Valley State
    CIS 101,2024-05-10,2,Home College
    CIS 102,2024-05-10,1,Home College
    """
  rules = rules_head(cap: 6) + """
    requirement: Software
    credits: 3
    courses: any CIS
    """
  stdout = """
    Test at Home College, as of 2027-01-06
    Credits remaining: 0 of 3
    Transfer credits used: 0 of 6

    Software: met (needs 3, has 3)
      CIS 101  2 cr  2024-05-10  Home College
      CIS 102  1 cr  2024-05-10  Home College

    Unused courses:
      CIS 150  3 cr  2024-05-10  Valley State (transfer)
        Not needed. Already met: Software.

    """
  check_run(courses, rules, CommandResult { stdout })
}

test "one of ours replaces several transfers" with scenarios {
  courses = """
    course,completed,credits,school
    BIO 110,2024-05-10,2,Valley State
    BIO 120,2024-05-10,2,Valley State
    BIO 101,2024-05-10,5,Home College
    """
  rules = rules_head(cap: 6) + """
    requirement: Science
    credits: 4
    courses: any BIO
    """
  stdout = """
    Test at Home College, as of 2027-01-06
    Credits remaining: 0 of 4
    Transfer credits used: 0 of 6

    Science: met (needs 4, has 5)
      BIO 101  5 cr  2024-05-10  Home College

    Unused courses:
      BIO 110  2 cr  2024-05-10  Valley State (transfer)
        Not needed. Already met: Science.
      BIO 120  2 cr  2024-05-10  Valley State (transfer)
        Not needed. Already met: Science.

    """
  check_run(courses, rules, CommandResult { stdout })
}

test "a transfer fills in for those of ours that are turned down" with scenarios {
  courses = """
    course,completed,credits,school,grade
    BUS 210,2024-05-10,3,Valley State,B
    BUS 101,2019-06-07,3,Home College,A
    BUS 110,2024-05-10,3,Home College,D
    BUS 290,2024-05-10,3,Home College,A
    BUS 120,2024-05-10,3,Home College,C
    """
  rules = rules_head(cap: 6) + """
    requirement: Business
    credits: 6
    courses: any BUS
    except: BUS 290
    minimum grade: C
    within: 5 years
    """
  stdout = """
    Test at Home College, as of 2027-01-06
    Credits remaining: 0 of 6
    Transfer credits used: 3 of 6

    Business: met (needs 6, has 6)
      BUS 210  3 cr  2024-05-10  Valley State (transfer)
      BUS 120  3 cr  2024-05-10  Home College

    Unused courses:
      BUS 101  3 cr  2019-06-07  Home College
        Expired for Business after 2024-06-07.
      BUS 110  3 cr  2024-05-10  Home College
        Its grade, D, doesn't meet the minimum of C for Business.
      BUS 290  3 cr  2024-05-10  Home College
        Excluded from Business.

    """
  check_run(courses, rules, CommandResult { stdout })
}

test "the cap is judged by the transfers that are left" with scenarios {
  courses = """
    course,completed,credits,school
    ENG 102,2024-05-10,3,Valley State
    ENG 101,2024-05-10,3,Home College
    BIO 101,2024-05-10,5,Valley State
    """
  rules = rules_head(cap: 4) + """
    requirement: Writing
    credits: 3
    courses: any ENG
    requirement: Science
    credits: 4
    courses: any BIO
    """
  stdout = """
    Test at Home College, as of 2027-01-06
    Credits remaining: 4 of 7
    Transfer credits used: 0 of 4

    Writing: met (needs 3, has 3)
      ENG 101  3 cr  2024-05-10  Home College

    Science: 4 remaining (needs 4, has 0)

    Unused courses:
      ENG 102  3 cr  2024-05-10  Valley State (transfer)
        Not needed. Already met: Writing.
      BIO 101  5 cr  2024-05-10  Valley State (transfer)
        It would bring transfer credits to 5, over the cap of 4.

    """
  check_run(courses, rules, CommandResult { stdout })
}

test "a condition after a comma is refused by its line" with scenarios {
  courses = """
    course,completed,credits,school,grade
    ACCT 290,2024-05-10,3,Home College,D
    """
  top = rules_head(cap: 6) + """
    requirement: Accounting
    credits: 6
    """
  advice = "put a condition on its own 'except:', 'minimum grade:' or 'within:' line, "
    + "write a whole subject like 'any ACCT', and put only commas between courses; "
    + "if that really is one code, write it without spaces"
  check_run(
    courses,
    "{top}\ncourses: any ACCT 200-299, except ACCT 290",
    refusal(1, "rules:6: 'except ACCT 290' has the word 'except', so it isn't a course; {advice}"),
  )
  check_run(
    courses,
    "{top}\ncourses: any ACCT\ncourses: any BUS, Minimum Grade: C",
    refusal(
      1,
      "rules:7: 'Minimum Grade: C' has the word 'minimum', so it isn't a course; {advice}",
    ),
  )
}

test "a code is the same course however it's punctuated" with scenarios {
  courses = """
    course,completed,credits,school
    ACCT 201,2023-05-12,3,Home College
    ACCT-201,2024-05-10,4,Home College
    ACCT*290,2024-05-10,3,Home College
    ACCT 090,2023-05-12,1,Home College
    acct_90,2024-05-10,2,Home College
    MTH.95,2024-05-10,3,Valley State
    C# 101,2024-05-10,3,Home College
    ACCT. 310,2024-05-10,3,Home College
    """
  rules = rules_head(cap: 6) + """
    equivalent: MATH-100, MTH 095
    requirement: Accounting
    credits: 12
    courses: any ACCT
    except: ACCT 290, any ACCT. 300-399
    requirement: Skills
    credits: 6
    courses: MATH 100, any C
    """
  stdout = """
    Test at Home College, as of 2027-01-06
    Credits remaining: 9 of 18
    Transfer credits used: 3 of 6

    Accounting: 6 remaining (needs 12, has 6)
      ACCT-201   4 cr  2024-05-10  Home College
      acct_90    2 cr  2024-05-10  Home College

    Skills: 3 remaining (needs 6, has 3)
      MTH.95     3 cr  2024-05-10  Valley State (transfer)

    Unused courses:
      ACCT 201   3 cr  2023-05-12  Home College
        The same course counts instead: ACCT-201 of 2024-05-10.
      ACCT*290   3 cr  2024-05-10  Home College
        Excluded from Accounting.
      ACCT 090   1 cr  2023-05-12  Home College
        The same course counts instead: acct_90 of 2024-05-10.
      C# 101     3 cr  2024-05-10  Home College
        No requirement accepts it.
      ACCT. 310  3 cr  2024-05-10  Home College
        Excluded from Accounting.

    """
  check_run(courses, rules, CommandResult { stdout })
}

test "a code with a section number is refused by its line" with scenarios {
  courses = """
    course,completed,credits,school
    MATH 101,2024-05-10,3,Home College
    MATH 090 01,2023-05-12,3,Home College
    """
  rules = rules_head(cap: 6) + """
    requirement: Math
    credits: 6
    courses: any MATH
    except: any MATH 0-99
    """
  message = "courses:3: the course 'MATH 090 01' has a second number; leave out any section number "
    + "or title, or if it really is one code, write it like 'MATH220-1', with no spaces and no "
    + "mark before its first number"
  check_run(courses, rules, refusal(1, message))
}

test "real codes that only resemble a condition or a section are taken whole" with scenarios {
  courses = """
    course,completed,credits,school
    OR 301,2024-05-10,3,Home College
    MATH220-1,2024-05-10,3,Home College
    MATH220-2,2024-05-10,3,Home College
    15-112,2024-05-10,3,Home College
    COMPSCI 1JC3,2024-05-10,3,Home College
    BIO 101,2024-05-10,3,Home College
    BIO 101 L,2024-05-10,1,Home College
    """
  rules = rules_head(cap: 6) + """
    requirement: Methods
    credits: 15
    courses: OR301, any MATH 200-299, 15-112, COMPSCI 1JC3
    requirement: Science
    credits: 4
    courses: any BIO
    """
  stdout = """
    Test at Home College, as of 2027-01-06
    Credits remaining: 0 of 19
    Transfer credits used: 0 of 6

    Methods: met (needs 15, has 15)
      OR 301        3 cr  2024-05-10  Home College
      MATH220-1     3 cr  2024-05-10  Home College
      MATH220-2     3 cr  2024-05-10  Home College
      15-112        3 cr  2024-05-10  Home College
      COMPSCI 1JC3  3 cr  2024-05-10  Home College

    Science: met (needs 4, has 4)
      BIO 101       3 cr  2024-05-10  Home College
      BIO 101 L     1 cr  2024-05-10  Home College

    Unused courses: none

    """
  check_run(courses, rules, CommandResult { stdout })
}

test "a heading is read whatever can't be seen in it" with scenarios {
  courses = """
    course,completed,credits,school,gra\u{ad}de,term
    ACCT 201,2024-05-10,3,Home College,F,S
    ACCT 202,2023-12-15,3,Home College,B,F
    """
  rules = rules_head(cap: 6) + """
    requirement: Accounting
    credits: 6
    courses: any ACCT
    """
  stdout = """
    Test at Home College, as of 2027-01-06
    Credits remaining: 3 of 6
    Transfer credits used: 0 of 6

    Accounting: 3 remaining (needs 6, has 3)
      ACCT 202  3 cr  2023-12-15  Home College

    Unused courses:
      ACCT 201  3 cr  2024-05-10  Home College
        Its grade, F, earns no credit.

    """
  check_run(courses, rules, CommandResult { stdout })
}

test "a failing grade in another column is refused by its line" with scenarios {
  courses = """
    course,completed,credits,school,Result
    ACCT 201,2024-05-10,3,Home College,B
    ACCT 202,2024-05-10,3,Home College,F
    """
  rules = rules_head(cap: 6) + """
    requirement: Accounting
    credits: 6
    courses: any ACCT
    """
  message =
    "courses:3: this row has no grade, but the 'Result' column has F, which earns no credit; "
      + "put the row's real grade in a 'grade' column"
  check_run(courses, rules, refusal(1, message))
}

test "a transfer that's entered under our school is refused by its line" with scenarios {
  courses = """
    course,completed,credits,school,grade
    ACCT 201,2024-05-10,3,Valley State,TR
    ACCT 202,2024-05-10,3,home college,tr
    """
  rules = rules_head(cap: 3) + """
    requirement: Accounting
    credits: 6
    courses: any ACCT
    """
  message = "courses:3: the grade TR marks a transfer, but 'home college' is our own school; "
    + "give the school where the course was taken"
  check_run(courses, rules, refusal(1, message))
}

test "neither a course nor the cap is wasted on the obvious choice" with scenarios {
  courses = """
    course,completed,credits,school
    ACCT 101,2024-05-10,4,Home College
    BUS 120,2024-05-10,3,Home College
    BUS 130,2024-05-10,3,Home College
    ENG 101,2024-05-10,4,Valley State
    ENG 102,2024-05-10,2.67,Valley State
    ENG 103,2024-05-10,3.33,Valley State
    """
  rules = rules_head(cap: 6) + """
    requirement: Business
    credits: 6
    courses: ACCT 101, BUS 120, BUS 130
    requirement: Accounting
    credits: 4
    courses: ACCT 101, BUS 120
    requirement: Writing
    credits: 9
    courses: any ENG
    """
  stdout = """
    Test at Home College, as of 2027-01-07
    Credits remaining: 3 of 19
    Transfer credits used: 6 of 6

    Business: met (needs 6, has 6)
      BUS 120      3 cr  2024-05-10  Home College
      BUS 130      3 cr  2024-05-10  Home College

    Accounting: met (needs 4, has 4)
      ACCT 101     4 cr  2024-05-10  Home College

    Writing: 3 remaining (needs 9, has 6)
      ENG 102   2.67 cr  2024-05-10  Valley State (transfer)
      ENG 103   3.33 cr  2024-05-10  Valley State (transfer)

    Unused courses:
      ENG 101      4 cr  2024-05-10  Valley State (transfer)
        It would bring transfer credits to 10, over the cap of 6.

    """
  check_run(courses, rules, CommandResult { stdout }, as_of: "2027-01-07")
}

test "each requirement has its own time limit, which may end in a short month" with scenarios {
  courses = """
    course,completed,credits,school
    CIS 110,2024-02-29,3,Home College
    CIS 120,2024-02-27,3,Home College
    CIS 130,2025-08-31,3,Home College
    CIS 140,2019-06-07,3,Home College
    CIS 100,2027-02-28,0,Home College
    """
  rules = rules_head(cap: 0) + """
    requirement: Software
    credits: 6
    courses: CIS 100, CIS 110, CIS 120, CIS 140
    within: 3 years
    requirement: Networks
    credits: 3
    courses: CIS 130
    within: 18 months
    requirement: Electives
    credits: 2
    courses: CIS 140
    """
  stdout = """
    Test at Home College, as of 2027-02-28
    Credits remaining: 3 of 11
    Transfer credits used: 0 of 0

    Software: 3 remaining (needs 6, has 3)
      CIS 110  3 cr  2024-02-29  Home College

    Networks: met (needs 3, has 3)
      CIS 130  3 cr  2025-08-31  Home College

    Electives: met (needs 2, has 3)
      CIS 140  3 cr  2019-06-07  Home College

    Unused courses:
      CIS 120  3 cr  2024-02-27  Home College
        Expired for Software after 2027-02-27.
      CIS 100  0 cr  2027-02-28  Home College
        It carries no credits.

    """
  check_run(courses, rules, CommandResult { stdout }, as_of: "2027-02-28")
}

test "a school, a listed code and an excepted one are each pointed out" with scenarios {
  courses = """
    course,completed,credits,school
    ACCT 101,2024-05-10,3,Home College Online
    BUS 120,2024-05-10,3,Home College
    BIO 290 R,2024-05-10,4,Home College
    """
  rules = rules_head(cap: 6) + """
    requirement: Business
    credits: 6
    courses: ACCT 101, also BUS 120
    requirement: Science
    credits: 4
    courses: any BIO
    except: BIO 290
    """
  stdout = """
    Test at Home College, as of 2027-01-07
    Credits remaining: 3 of 10
    Transfer credits used: 3 of 6

    Check these names. They look alike, but were taken as different:
      'Home College' in the rules, and 'Home College Online' in the courses
      'also BUS 120' in the rules, and 'BUS 120' in the courses
      'BIO 290' in the rules, and 'BIO 290 R' in the courses

    Business: 3 remaining (needs 6, has 3)
      ACCT 101   3 cr  2024-05-10  Home College Online (transfer)

    Science: met (needs 4, has 4)
      BIO 290 R  4 cr  2024-05-10  Home College

    Unused courses:
      BUS 120    3 cr  2024-05-10  Home College
        No requirement accepts it.

    """
  check_run(courses, rules, CommandResult { stdout }, as_of: "2027-01-07")
}

test "an excepted range reaches through equivalents, and a listed one avoids that" with scenarios {
  courses = """
    course,completed,credits,school
    MATH 101,2024-05-10,4,Home College
    MAT 11,2023-05-12,2,Valley State
    ENG 101,2024-05-10,3,Home College
    """
  rules = rules_head(cap: 6) + """
    equivalent: MATH 101, MTH 095
    equivalent: MAT 11, MTH 095
    equivalent: ENG 101, WRT 090
    requirement: Electives
    credits: 3
    courses: any course
    except: any course 0-99
    requirement: College level
    credits: 4
    courses: any course 100-999
    """
  stdout = """
    Test at Home College, as of 2027-01-07
    Credits remaining: 3 of 7
    Transfer credits used: 0 of 6

    Electives: 3 remaining (needs 3, has 0)

    College level: met (needs 4, has 4)
      MATH 101  4 cr  2024-05-10  Home College

    Unused courses:
      MAT 11    2 cr  2023-05-12  Valley State (transfer)
        Excluded from Electives.
        An equivalent counts instead: MATH 101 of 2024-05-10.
      ENG 101   3 cr  2024-05-10  Home College
        Excluded from Electives.
        Not needed. Already met: College level.

    """
  check_run(courses, rules, CommandResult { stdout }, as_of: "2027-01-07")
}

test "a spreadsheet's export is read, and TR in an ignored column is ours" with scenarios {
  courses = "\u{feff}School,Result,Credits,COURSE,Completed\r\n"
    + "Home College,TR,3,ACCT 201,2024-05-10\r\n"
    + ",,,,\r\n"
    + "\"Valley, North\",B,3,ACCT 202,2024-05-10\r\n"
  rules = """
    # From the catalog
    certificate: Test
    school: Home College
    transfer cap: 0

    Requirement: Accounting
      credits: 6
      courses: acct201
      courses: ACCT 202

    """
  stdout = """
    Test at Home College, as of 2027-01-07
    Credits remaining: 3 of 6
    Transfer credits used: 0 of 0

    Accounting: 3 remaining (needs 6, has 3)
      ACCT 201  3 cr  2024-05-10  Home College

    Unused courses:
      ACCT 202  3 cr  2024-05-10  Valley, North (transfer)
        It would bring transfer credits to 3, over the cap of 0.

    """
  check_run(courses, rules.replace("\n", "\r\n"), CommandResult { stdout }, as_of: "2027-01-07")
}

test "a student with no courses has all of the credits left" with scenarios {
  courses = """
    course,completed,credits,school
    """
  rules = rules_head(cap: 6) + """
    requirement: Accounting
    credits: 4.5
    courses: any ACCT
    """
  stdout = """
    Test at Home College, as of 2027-01-07
    Credits remaining: 4.5 of 4.5
    Transfer credits used: 0 of 6

    Accounting: 4.5 remaining (needs 4.5, has 0)

    Unused courses: none

    """
  check_run(courses, rules, CommandResult { stdout }, as_of: "2027-01-07")
}

test "a mistake in the rules is given before a TR from our school" with scenarios {
  courses = """
    course,completed,credits,school,grade
    ACCT 201,2024-05-10,3,Home College,TR
    """
  rules = rules_head(cap: 6) + """
    requirement: Accounting
    credits: 4.5
    courses: any ACCT
    within: 5
    """
  message = "rules:7: expected an age such as '5 years' or '18 months', but found '5'"
  check_run(courses, rules, refusal(1, message), as_of: "2027-01-07")
}

test "a day that the year doesn't have is refused by its option" with scenarios {
  with_tool(() => {
    run = run_command("courses rules --as-of 2027-02-29")
    expect run.exit_code == 2 and run.stdout == "" and run.stderr.contains("--as-of")
  })
}
