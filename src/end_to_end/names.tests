// Runs the whole program, to test when two codes or schools are the same, or only look alike.
import server/scenarios { CommandResult, run_command, write_file }
import ../cases { rules_head }
import ../main { check_run, example_rules, usual, with_tool }

test "a code is the same course however it's punctuated" with scenarios {
  courses = """
    course,completed,credits,school
    ACCT 201,2023-05-12,3,Home College
    ACCT-201,2024-05-10,4,Home College
    ACCT*290,2024-05-10,3,Home College
    ACCT 090,2023-05-12,1,Home College
    acct_90,2024-05-10,2,Home College
    MTH.95,2024-05-10,3,Valley State
    C# 101,2024-05-10,3,Home College
    ACCT. 310,2024-05-10,3,Home College
    """
  rules = rules_head(cap: 6) + """
    equivalent: MATH-100, MTH 095
    requirement: Accounting
    credits: 12
    courses: any ACCT
    except: ACCT 290, any ACCT. 300-399
    requirement: Skills
    credits: 6
    courses: MATH 100, any C
    """
  stdout = """
    Test at Home College, as of 2027-01-06
    Credits remaining: 9 of 18
    Transfer credits used: 3 of 6

    Accounting: 6 remaining (needs 12, has 6)
      ACCT-201   4 cr  2024-05-10  Home College
      acct_90    2 cr  2024-05-10  Home College

    Skills: 3 remaining (needs 6, has 3)
      MTH.95     3 cr  2024-05-10  Valley State (transfer)

    Unused courses:
      ACCT 201   3 cr  2023-05-12  Home College
        The same course counts instead: ACCT-201 of 2024-05-10.
      ACCT*290   3 cr  2024-05-10  Home College
        Excluded from Accounting.
      ACCT 090   1 cr  2023-05-12  Home College
        The same course counts instead: acct_90 of 2024-05-10.
      C# 101     3 cr  2024-05-10  Home College
        No requirement accepts it.
      ACCT. 310  3 cr  2024-05-10  Home College
        Excluded from Accounting.

    """
  check_run(courses, rules, CommandResult { stdout })
}

test "real codes that only resemble a condition or a section are taken whole" with scenarios {
  courses = """
    course,completed,credits,school
    OR 301,2024-05-10,3,Home College
    MATH220-1,2024-05-10,3,Home College
    MATH220-2,2024-05-10,3,Home College
    15-112,2024-05-10,3,Home College
    COMPSCI 1JC3,2024-05-10,3,Home College
    BIO 101,2024-05-10,3,Home College
    BIO 101 L,2024-05-10,1,Home College
    """
  rules = rules_head(cap: 6) + """
    requirement: Methods
    credits: 15
    courses: OR301, any MATH 200-299, 15-112, COMPSCI 1JC3
    requirement: Science
    credits: 4
    courses: any BIO
    """
  stdout = """
    Test at Home College, as of 2027-01-06
    Credits remaining: 0 of 19
    Transfer credits used: 0 of 6

    Methods: met (needs 15, has 15)
      OR 301        3 cr  2024-05-10  Home College
      MATH220-1     3 cr  2024-05-10  Home College
      MATH220-2     3 cr  2024-05-10  Home College
      15-112        3 cr  2024-05-10  Home College
      COMPSCI 1JC3  3 cr  2024-05-10  Home College

    Science: met (needs 4, has 4)
      BIO 101       3 cr  2024-05-10  Home College
      BIO 101 L     1 cr  2024-05-10  Home College

    Unused courses: none

    """
  check_run(courses, rules, CommandResult { stdout })
}

test "a school, a listed code and an excepted one are each pointed out" with scenarios {
  courses = """
    course,completed,credits,school
    ACCT 101,2024-05-10,3,Home College Online
    BUS 120,2024-05-10,3,Home College
    BIO 290 R,2024-05-10,4,Home College
    """
  rules = rules_head(cap: 6) + """
    requirement: Business
    credits: 6
    courses: ACCT 101, also BUS 120
    requirement: Science
    credits: 4
    courses: any BIO
    except: BIO 290
    """
  stdout = """
    Test at Home College, as of 2027-01-07
    Credits remaining: 3 of 10
    Transfer credits used: 3 of 6

    Check these names. They look alike, but were taken as different:
      'Home College' in the rules, and 'Home College Online' in the courses
      'also BUS 120' in the rules, and 'BUS 120' in the courses
      'BIO 290' in the rules, and 'BIO 290 R' in the courses

    Business: 3 remaining (needs 6, has 3)
      ACCT 101   3 cr  2024-05-10  Home College Online (transfer)

    Science: met (needs 4, has 4)
      BIO 290 R  4 cr  2024-05-10  Home College

    Unused courses:
      BUS 120    3 cr  2024-05-10  Home College
        No requirement accepts it.

    """
  check_run(courses, rules, CommandResult { stdout }, as_of: "2027-01-07")
}

test "a list that's worded as in a catalog doesn't lose a course unseen" with scenarios {
  with_tool(() => {
    write_file("rules", example_rules.replace("CIS 110, BUS 120", "CIS 110, or BUS 120"))
    expect run_command(usual).stderr.starts_with("credit-mapper: rules:13: 'or BUS 120' has")
    write_file("rules", example_rules.replace("CIS 110, BUS 120", "CIS 110, also BUS 120"))
    expect run_command(usual).stdout.contains("'also BUS 120' in the rules")
  })
}

test "a note after the school doesn't make every course a transfer unseen" with scenarios {
  with_tool(() => {
    write_file("rules", example_rules.replace("Riverside College", "Riverside College (ours)"))
    expect run_command(usual).stdout.contains("'Riverside College (ours)' in the rules")
  })
}
