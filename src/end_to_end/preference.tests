// Runs the whole program, to test how our own courses come before transfers.
import server/scenarios { CommandResult }
import ../cases { rules_head }
import ../main { check_run }

test "our own courses count in place of transfers" with scenarios {
  courses = """
    course,completed,credits,school
    ENG 102,2024-05-10,3,Valley State
    ENG 101,2024-05-10,3,Home College
    ART 100,2024-05-10,3,Home College
    ART 110,2024-05-10,3,Valley State
    """
  rules = rules_head(cap: 6) + """
    requirement: Writing
    credits: 3
    courses: ENG 101, ENG 102
    requirement: Arts
    credits: 3
    courses: any ART
    """
  stdout = """
    Test at Home College, as of 2027-01-06
    Credits remaining: 0 of 6
    Transfer credits used: 0 of 6

    Writing: met (needs 3, has 3)
      ENG 101  3 cr  2024-05-10  Home College

    Arts: met (needs 3, has 3)
      ART 100  3 cr  2024-05-10  Home College

    Unused courses:
      ENG 102  3 cr  2024-05-10  Valley State (transfer)
        Not needed. Already met: Writing.
      ART 110  3 cr  2024-05-10  Valley State (transfer)
        Not needed. Already met: Arts.

    """
  check_run(courses, rules, CommandResult { stdout })
}

test "our own repeat or equivalent counts, even if it's older or has a lower grade" with scenarios {
  courses = """
    course,completed,credits,school,grade
    ACCT 101,2024-05-10,3,Valley State,A
    ACCT 101,2019-06-07,3,Home College,C
    MTH 110,2024-05-10,4,Valley State,A
    MATH 101,2019-06-07,4,Home College,D
    """
  rules = rules_head(cap: 9) + """
    equivalent: MATH 101, MTH 110
    requirement: Accounting
    credits: 6
    courses: any ACCT
    requirement: Math
    credits: 4
    courses: MATH 101
    """
  stdout = """
    Test at Home College, as of 2027-01-06
    Credits remaining: 3 of 10
    Transfer credits used: 0 of 9

    Accounting: 3 remaining (needs 6, has 3)
      ACCT 101  3 cr  2019-06-07  Home College

    Math: met (needs 4, has 4)
      MATH 101  4 cr  2019-06-07  Home College

    Unused courses:
      ACCT 101  3 cr  2024-05-10  Valley State (transfer)
        The same course counts instead: ACCT 101 of 2019-06-07.
      MTH 110   4 cr  2024-05-10  Valley State (transfer)
        An equivalent counts instead: MATH 101 of 2019-06-07.

    """
  check_run(courses, rules, CommandResult { stdout })
}

test "several of ours replace one transfer" with scenarios {
  courses = """
    course,completed,credits,school
    CIS 150,2024-05-10,3,Valley State
    CIS 101,2024-05-10,2,Home College
    CIS 102,2024-05-10,1,Home College
    """
  rules = rules_head(cap: 6) + """
    requirement: Software
    credits: 3
    courses: any CIS
    """
  stdout = """
    Test at Home College, as of 2027-01-06
    Credits remaining: 0 of 3
    Transfer credits used: 0 of 6

    Software: met (needs 3, has 3)
      CIS 101  2 cr  2024-05-10  Home College
      CIS 102  1 cr  2024-05-10  Home College

    Unused courses:
      CIS 150  3 cr  2024-05-10  Valley State (transfer)
        Not needed. Already met: Software.

    """
  check_run(courses, rules, CommandResult { stdout })
}

test "one of ours replaces several transfers" with scenarios {
  courses = """
    course,completed,credits,school
    BIO 110,2024-05-10,2,Valley State
    BIO 120,2024-05-10,2,Valley State
    BIO 101,2024-05-10,5,Home College
    """
  rules = rules_head(cap: 6) + """
    requirement: Science
    credits: 4
    courses: any BIO
    """
  stdout = """
    Test at Home College, as of 2027-01-06
    Credits remaining: 0 of 4
    Transfer credits used: 0 of 6

    Science: met (needs 4, has 5)
      BIO 101  5 cr  2024-05-10  Home College

    Unused courses:
      BIO 110  2 cr  2024-05-10  Valley State (transfer)
        Not needed. Already met: Science.
      BIO 120  2 cr  2024-05-10  Valley State (transfer)
        Not needed. Already met: Science.

    """
  check_run(courses, rules, CommandResult { stdout })
}

test "a transfer fills in for those of ours that are turned down" with scenarios {
  courses = """
    course,completed,credits,school,grade
    BUS 210,2024-05-10,3,Valley State,B
    BUS 101,2019-06-07,3,Home College,A
    BUS 110,2024-05-10,3,Home College,D
    BUS 290,2024-05-10,3,Home College,A
    BUS 120,2024-05-10,3,Home College,C
    """
  rules = rules_head(cap: 6) + """
    requirement: Business
    credits: 6
    courses: any BUS
    except: BUS 290
    minimum grade: C
    within: 5 years
    """
  stdout = """
    Test at Home College, as of 2027-01-06
    Credits remaining: 0 of 6
    Transfer credits used: 3 of 6

    Business: met (needs 6, has 6)
      BUS 210  3 cr  2024-05-10  Valley State (transfer)
      BUS 120  3 cr  2024-05-10  Home College

    Unused courses:
      BUS 101  3 cr  2019-06-07  Home College
        Expired for Business after 2024-06-07.
      BUS 110  3 cr  2024-05-10  Home College
        Its grade, D, doesn't meet the minimum of C for Business.
      BUS 290  3 cr  2024-05-10  Home College
        Excluded from Business.

    """
  check_run(courses, rules, CommandResult { stdout })
}

test "the cap is judged by the transfers that are left" with scenarios {
  courses = """
    course,completed,credits,school
    ENG 102,2024-05-10,3,Valley State
    ENG 101,2024-05-10,3,Home College
    BIO 101,2024-05-10,5,Valley State
    """
  rules = rules_head(cap: 4) + """
    requirement: Writing
    credits: 3
    courses: any ENG
    requirement: Science
    credits: 4
    courses: any BIO
    """
  stdout = """
    Test at Home College, as of 2027-01-06
    Credits remaining: 4 of 7
    Transfer credits used: 0 of 4

    Writing: met (needs 3, has 3)
      ENG 101  3 cr  2024-05-10  Home College

    Science: 4 remaining (needs 4, has 0)

    Unused courses:
      ENG 102  3 cr  2024-05-10  Valley State (transfer)
        Not needed. Already met: Writing.
      BIO 101  5 cr  2024-05-10  Valley State (transfer)
        It would bring transfer credits to 5, over the cap of 4.

    """
  check_run(courses, rules, CommandResult { stdout })
}
