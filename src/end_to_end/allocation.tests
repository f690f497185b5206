// Runs the whole program, to test which courses count, within their time limits and the cap.
import server/scenarios { CommandResult, run_command }
import ../cases { rules_head }
import ../main { check_run, with_tool }

test "neither a course nor the cap is wasted on the obvious choice" with scenarios {
  courses = """
    course,completed,credits,school
    ACCT 101,2024-05-10,4,Home College
    BUS 120,2024-05-10,3,Home College
    BUS 130,2024-05-10,3,Home College
    ENG 101,2024-05-10,4,Valley State
    ENG 102,2024-05-10,2.67,Valley State
    ENG 103,2024-05-10,3.33,Valley State
    """
  rules = rules_head(cap: 6) + """
    requirement: Business
    credits: 6
    courses: ACCT 101, BUS 120, BUS 130
    requirement: Accounting
    credits: 4
    courses: ACCT 101, BUS 120
    requirement: Writing
    credits: 9
    courses: any ENG
    """
  stdout = """
    Test at Home College, as of 2027-01-07
    Credits remaining: 3 of 19
    Transfer credits used: 6 of 6

    Business: met (needs 6, has 6)
      BUS 120      3 cr  2024-05-10  Home College
      BUS 130      3 cr  2024-05-10  Home College

    Accounting: met (needs 4, has 4)
      ACCT 101     4 cr  2024-05-10  Home College

    Writing: 3 remaining (needs 9, has 6)
      ENG 102   2.67 cr  2024-05-10  Valley State (transfer)
      ENG 103   3.33 cr  2024-05-10  Valley State (transfer)

    Unused courses:
      ENG 101      4 cr  2024-05-10  Valley State (transfer)
        It would bring transfer credits to 10, over the cap of 6.

    """
  check_run(courses, rules, CommandResult { stdout }, as_of: "2027-01-07")
}

test "a student with no courses has all of the credits left" with scenarios {
  courses = """
    course,completed,credits,school
    """
  rules = rules_head(cap: 6) + """
    requirement: Accounting
    credits: 4.5
    courses: any ACCT
    """
  stdout = """
    Test at Home College, as of 2027-01-07
    Credits remaining: 4.5 of 4.5
    Transfer credits used: 0 of 6

    Accounting: 4.5 remaining (needs 4.5, has 0)

    Unused courses: none

    """
  check_run(courses, rules, CommandResult { stdout }, as_of: "2027-01-07")
}

test "expiry is judged on the adviser's date" with scenarios {
  with_tool(() => {
    expect run_command("courses rules --as-of 2027-12-13").stdout.contains("Software: met")
    expect run_command("courses rules --as-of 2027-12-14").stdout.contains("Software: 3 remaining")
  })
}

test "each requirement has its own time limit, which may end in a short month" with scenarios {
  courses = """
    course,completed,credits,school
    CIS 110,2024-02-29,3,Home College
    CIS 120,2024-02-27,3,Home College
    CIS 130,2025-08-31,3,Home College
    CIS 140,2019-06-07,3,Home College
    CIS 100,2027-02-28,0,Home College
    """
  rules = rules_head(cap: 0) + """
    requirement: Software
    credits: 6
    courses: CIS 100, CIS 110, CIS 120, CIS 140
    within: 3 years
    requirement: Networks
    credits: 3
    courses: CIS 130
    within: 18 months
    requirement: Electives
    credits: 2
    courses: CIS 140
    """
  stdout = """
    Test at Home College, as of 2027-02-28
    Credits remaining: 3 of 11
    Transfer credits used: 0 of 0

    Software: 3 remaining (needs 6, has 3)
      CIS 110  3 cr  2024-02-29  Home College

    Networks: met (needs 3, has 3)
      CIS 130  3 cr  2025-08-31  Home College

    Electives: met (needs 2, has 3)
      CIS 140  3 cr  2019-06-07  Home College

    Unused courses:
      CIS 120  3 cr  2024-02-27  Home College
        Expired for Software after 2027-02-27.
      CIS 100  0 cr  2027-02-28  Home College
        It carries no credits.

    """
  check_run(courses, rules, CommandResult { stdout }, as_of: "2027-02-28")
}

test "each requirement that covers an unused course gives its first objection" with scenarios {
  courses = """
    course,completed,credits,school,grade
    CIS 110,2020-05-08,2,Home College,D
    ART 100,2024-05-10,3,Home College,A
    """
  rules = rules_head(cap: 0) + """
    requirement: Electives
    credits: 3
    courses: any course
    requirement: Programming
    credits: 3
    courses: any CIS
    minimum grade: C-
    requirement: Software
    credits: 3
    courses: CIS 110
    except: any CIS 100-119
    minimum grade: C
    within: 3 years
    requirement: Systems
    credits: 3
    courses: any CIS 100-199
    minimum grade: C
    within: 5 years
    requirement: Writing
    credits: 3
    courses: any ENG
    except: CIS 110
    """
  stdout = """
    Test at Home College, as of 2027-01-06
    Credits remaining: 12 of 15
    Transfer credits used: 0 of 0

    Electives: met (needs 3, has 3)
      ART 100  3 cr  2024-05-10  Home College

    Programming: 3 remaining (needs 3, has 0)

    Software: 3 remaining (needs 3, has 0)

    Systems: 3 remaining (needs 3, has 0)

    Writing: 3 remaining (needs 3, has 0)

    Unused courses:
      CIS 110  2 cr  2020-05-08  Home College
        Its grade, D, doesn't meet the minimum of C- for Programming.
        Excluded from Software.
        Expired for Systems after 2025-05-08.
        Not needed. Already met: Electives.

    """
  check_run(courses, rules, CommandResult { stdout })
}
