// Runs the whole program, to test grades, and the minimums that they have to meet.
import server/scenarios { CommandResult }
import ../cases { rules_head }
import ../main { check_run }

test "a course that was failed or dropped doesn't count" with scenarios {
  courses = """
    course,completed,credits,school,grade
    ACCT 101,2023-05-12,4,Home,F
    ACCT 101,2024-05-10,3,Home,B
    ENG 101,2024-05-10,3,Home,W
    """
  rules = rules_head(cap: 6, school: "Home") + """
    requirement: Accounting
    credits: 4
    courses: ACCT 101
    requirement: Writing
    credits: 3
    courses: ENG 101
    """
  stdout = """
    Test at Home, as of 2027-01-06
    Credits remaining: 4 of 7
    Transfer credits used: 0 of 6

    Accounting: 1 remaining (needs 4, has 3)
      ACCT 101  3 cr  2024-05-10  Home

    Writing: 3 remaining (needs 3, has 0)

    Unused courses:
      ACCT 101  4 cr  2023-05-12  Home
        Its grade, F, earns no credit.
      ENG 101   3 cr  2024-05-10  Home
        Its grade, W, earns no credit.

    """
  check_run(courses, rules, CommandResult { stdout })
}

test "a grade may be blank, padded or in lower case" with scenarios {
  courses = """
    course,completed,credits,school,Grade
    BUS 101,2023-05-12,3,Home,d-
    BUS 102,2023-05-12,3,Home,
    BUS 103,2023-05-12,3,Away, Tr\u{20}
    BUS 104,2023-05-12,3,Home,P
    BUS 105,2023-05-12,3,Home,au
    """
  rules = rules_head(cap: 6, school: "Home") + """
    requirement: Business
    credits: 15
    courses: BUS 101, BUS 102, BUS 103, BUS 104, BUS 105
    """
  stdout = """
    Test at Home, as of 2027-01-06
    Credits remaining: 3 of 15
    Transfer credits used: 3 of 6

    Business: 3 remaining (needs 15, has 12)
      BUS 101  3 cr  2023-05-12  Home
      BUS 102  3 cr  2023-05-12  Home
      BUS 103  3 cr  2023-05-12  Away (transfer)
      BUS 104  3 cr  2023-05-12  Home

    Unused courses:
      BUS 105  3 cr  2023-05-12  Home
        Its grade, AU, earns no credit.

    """
  check_run(courses, rules, CommandResult { stdout })
}

test "a failed course doesn't keep its equivalent from counting" with scenarios {
  courses = """
    course,completed,credits,school,grade
    MATH 101,2025-05-09,4,Home,F
    MTH 110,2019-06-07,3,Away,C+
    """
  rules = rules_head(cap: 3, school: "Home") + """
    equivalent: MATH 101, MTH 110
    requirement: Math
    credits: 4
    courses: MATH 101
    """
  stdout = """
    Test at Home, as of 2027-01-06
    Credits remaining: 1 of 4
    Transfer credits used: 3 of 3

    Math: 1 remaining (needs 4, has 3)
      MTH 110   3 cr  2019-06-07  Away (transfer)

    Unused courses:
      MATH 101  4 cr  2025-05-09  Home
        Its grade, F, earns no credit.

    """
  check_run(courses, rules, CommandResult { stdout })
}

test "a grade is the only reason given, unless the course isn't yet completed" with scenarios {
  courses = """
    course,completed,credits,school,grade
    CIS 110,2019-12-13,3,Home,F
    ART 100,2020-05-08,0,Home,NC
    CIS 120,2027-05-07,3,Home,IP
    CIS 110,2020-12-11,3,Home,A
    """
  rules = rules_head(cap: 6, school: "Home") + """
    requirement: Software
    credits: 3
    courses: CIS 110, CIS 120
    within: 3 years
    """
  stdout = """
    Test at Home, as of 2027-01-06
    Credits remaining: 3 of 3
    Transfer credits used: 0 of 6

    Software: 3 remaining (needs 3, has 0)

    Unused courses:
      CIS 110  3 cr  2019-12-13  Home
        Its grade, F, earns no credit.
      ART 100  0 cr  2020-05-08  Home
        Its grade, NC, earns no credit.
      CIS 120  3 cr  2027-05-07  Home
        Not yet completed on 2027-01-06.
      CIS 110  3 cr  2020-12-11  Home
        Expired for Software after 2023-12-11.

    """
  check_run(courses, rules, CommandResult { stdout })
}

test "each row has to meet a requirement's minimum by its own grade" with scenarios {
  courses = """
    course,completed,credits,school,grade
    ACCT 101,2023-05-12,4,Home College,D
    ACCT 101,2024-05-10,3,Home College,C
    ACCT 102,2024-05-10,3,Home College,c-
    ACCT 103,2024-05-10,3,Valley State,TR
    ACCT 104,2024-05-10,3,Home College,P
    ACCT 105,2024-05-10,3,Home College,
    ACCT 201,2024-05-10,3,Home College,D-
    """
  rules = rules_head(cap: 6) + """
    requirement: Accounting
    credits: 12
    courses: any ACCT
    minimum grade: C, TR
    requirement: Electives
    credits: 3
    courses: any course 200-299
    """
  stdout = """
    Test at Home College, as of 2027-01-06
    Credits remaining: 6 of 15
    Transfer credits used: 3 of 6

    Accounting: 6 remaining (needs 12, has 6)
      ACCT 101  3 cr  2024-05-10  Home College
      ACCT 103  3 cr  2024-05-10  Valley State (transfer)

    Electives: met (needs 3, has 3)
      ACCT 201  3 cr  2024-05-10  Home College

    Unused courses:
      ACCT 101  4 cr  2023-05-12  Home College
        Its grade, D, doesn't meet the minimum of C for Accounting.
      ACCT 102  3 cr  2024-05-10  Home College
        Its grade, C-, doesn't meet the minimum of C for Accounting.
      ACCT 104  3 cr  2024-05-10  Home College
        Its grade, P, doesn't meet the minimum of C for Accounting.
      ACCT 105  3 cr  2024-05-10  Home College
        It has no grade to meet the minimum of C for Accounting.

    """
  check_run(courses, rules, CommandResult { stdout })
}

test "a transfer has to meet both the transfer grade and a requirement's minimum" with scenarios {
  courses = """
    course,completed,credits,school,grade
    ENG 101,2024-05-10,3,Valley State,C+
    ENG 102,2024-05-10,3,Valley State,P
    ART 100,2024-05-10,3,Home College,D
    BUS 110,2024-05-10,3,Valley State,D
    BUS 120,2024-05-10,3,Valley State,
    BUS 130,2024-05-10,3,Valley State,F
    BUS 140,2027-05-14,3,Valley State,
    ENG 201,2024-05-10,4,Valley State,TR
    """
  rules = rules_head(cap: 3) + """
    transfer grade: C, TR
    requirement: Writing
    credits: 3
    courses: any ENG
    minimum grade: B, P
    requirement: Electives
    credits: 9
    courses: any course
    """
  stdout = """
    Test at Home College, as of 2027-01-06
    Credits remaining: 6 of 12
    Transfer credits used: 3 of 3

    Writing: 3 remaining (needs 3, has 0)

    Electives: 3 remaining (needs 9, has 6)
      ENG 101  3 cr  2024-05-10  Valley State (transfer)
      ART 100  3 cr  2024-05-10  Home College

    Unused courses:
      ENG 102  3 cr  2024-05-10  Valley State (transfer)
        Its grade, P, doesn't meet the minimum of C for transfer.
      BUS 110  3 cr  2024-05-10  Valley State (transfer)
        Its grade, D, doesn't meet the minimum of C for transfer.
      BUS 120  3 cr  2024-05-10  Valley State (transfer)
        It has no grade to meet the minimum of C for transfer.
      BUS 130  3 cr  2024-05-10  Valley State (transfer)
        Its grade, F, earns no credit.
      BUS 140  3 cr  2027-05-14  Valley State (transfer)
        Not yet completed on 2027-01-06.
      ENG 201  4 cr  2024-05-10  Valley State (transfer)
        Its grade, TR, doesn't meet the minimum of B for Writing.
        It would bring transfer credits to 7, over the cap of 3.

    """
  check_run(courses, rules, CommandResult { stdout })
}

test "a heading is read whatever can't be seen in it" with scenarios {
  courses = """
    course,completed,credits,school,gra\u{ad}de,term
    ACCT 201,2024-05-10,3,Home College,F,S
    ACCT 202,2023-12-15,3,Home College,B,F
    """
  rules = rules_head(cap: 6) + """
    requirement: Accounting
    credits: 6
    courses: any ACCT
    """
  stdout = """
    Test at Home College, as of 2027-01-06
    Credits remaining: 3 of 6
    Transfer credits used: 0 of 6

    Accounting: 3 remaining (needs 6, has 3)
      ACCT 202  3 cr  2023-12-15  Home College

    Unused courses:
      ACCT 201  3 cr  2024-05-10  Home College
        Its grade, F, earns no credit.

    """
  check_run(courses, rules, CommandResult { stdout })
}

test "a spreadsheet's export is read, and TR in an ignored column is ours" with scenarios {
  courses = "\u{feff}School,Result,Credits,COURSE,Completed\r\n"
    + "Home College,TR,3,ACCT 201,2024-05-10\r\n"
    + ",,,,\r\n"
    + "\"Valley, North\",B,3,ACCT 202,2024-05-10\r\n"
  rules = """
    # From the catalog
    certificate: Test
    school: Home College
    transfer cap: 0

    Requirement: Accounting
      credits: 6
      courses: acct201
      courses: ACCT 202

    """
  stdout = """
    Test at Home College, as of 2027-01-07
    Credits remaining: 3 of 6
    Transfer credits used: 0 of 0

    Accounting: 3 remaining (needs 6, has 3)
      ACCT 201  3 cr  2024-05-10  Home College

    Unused courses:
      ACCT 202  3 cr  2024-05-10  Valley, North (transfer)
        It would bring transfer credits to 3, over the cap of 0.

    """
  check_run(courses, rules.replace("\n", "\r\n"), CommandResult { stdout }, as_of: "2027-01-07")
}
