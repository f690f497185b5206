// Runs the whole program, to test patterns and exceptions.
import server/scenarios { CommandResult }
import ../cases { rules_head }
import ../main { check_run }

test "a pattern covers courses by their subjects and numbers" with scenarios {
  courses = """
    course,completed,credits,school
    ACCT 199,2024-05-10,3,Home College
    acct200,2024-05-10,3,Home College
    ACCT-299L,2024-05-10,1,Home College
    ACCT 300,2024-05-10,3,Home College
    ACCTG 250,2024-05-10,3,Home College
    ACCT 2010,2024-05-10,3,Home College
    POL SCI 090,2024-05-10,3,Home College
    INTERNSHIP,2024-05-10,2,Home College
    """
  rules = rules_head(cap: 0) + """
    requirement: Accounting
    credits: 9
    courses: any ACCT 200-299
    requirement: Civics
    credits: 3
    courses: Any polsci
    requirement: Upper level
    credits: 6
    courses: any course 300-499
    """
  stdout = """
    Test at Home College, as of 2027-01-06
    Credits remaining: 8 of 18
    Transfer credits used: 0 of 0

    Accounting: 5 remaining (needs 9, has 4)
      acct200      3 cr  2024-05-10  Home College
      ACCT-299L    1 cr  2024-05-10  Home College

    Civics: met (needs 3, has 3)
      POL SCI 090  3 cr  2024-05-10  Home College

    Upper level: 3 remaining (needs 6, has 3)
      ACCT 300     3 cr  2024-05-10  Home College

    Unused courses:
      ACCT 199     3 cr  2024-05-10  Home College
        No requirement accepts it.
      ACCTG 250    3 cr  2024-05-10  Home College
        No requirement accepts it.
      ACCT 2010    3 cr  2024-05-10  Home College
        No requirement accepts it.
      INTERNSHIP   2 cr  2024-05-10  Home College
        No requirement accepts it.

    """
  check_run(courses, rules, CommandResult { stdout })
}

test "an exception covers a course's equivalents, for its own requirement" with scenarios {
  courses = """
    course,completed,credits,school
    ACC 21,2024-05-10,4,Valley State
    ACCT 210,2023-05-12,3,Home College
    ACC 29,2024-05-10,3,Valley State
    PE 101,2024-05-10,1,Home College
    ART 100,2024-05-10,2,Home College
    """
  rules = rules_head(cap: 9) + """
    equivalent: ACCT 210, ACC 21
    equivalent: ACCT 290, ACC 29
    requirement: Electives
    credits: 5
    courses: any course
    except: any PE
    requirement: Accounting
    credits: 9
    courses: any ACCT 200-299
    except: ACCT 290
    """
  stdout = """
    Test at Home College, as of 2027-01-06
    Credits remaining: 5 of 14
    Transfer credits used: 7 of 9

    Electives: met (needs 5, has 5)
      ACC 29    3 cr  2024-05-10  Valley State (transfer)
      ART 100   2 cr  2024-05-10  Home College

    Accounting: 5 remaining (needs 9, has 4)
      ACC 21    4 cr  2024-05-10  Valley State (transfer)

    Unused courses:
      ACCT 210  3 cr  2023-05-12  Home College
        An equivalent counts instead: ACC 21 of 2024-05-10.
      PE 101    1 cr  2024-05-10  Home College
        Excluded from Electives.

    """
  check_run(courses, rules, CommandResult { stdout })
}

test "an excepted range reaches through equivalents, and a listed one avoids that" with scenarios {
  courses = """
    course,completed,credits,school
    MATH 101,2024-05-10,4,Home College
    MAT 11,2023-05-12,2,Valley State
    ENG 101,2024-05-10,3,Home College
    """
  rules = rules_head(cap: 6) + """
    equivalent: MATH 101, MTH 095
    equivalent: MAT 11, MTH 095
    equivalent: ENG 101, WRT 090
    requirement: Electives
    credits: 3
    courses: any course
    except: any course 0-99
    requirement: College level
    credits: 4
    courses: any course 100-999
    """
  stdout = """
    Test at Home College, as of 2027-01-07
    Credits remaining: 3 of 7
    Transfer credits used: 0 of 6

    Electives: 3 remaining (needs 3, has 0)

    College level: met (needs 4, has 4)
      MATH 101  4 cr  2024-05-10  Home College

    Unused courses:
      MAT 11    2 cr  2023-05-12  Valley State (transfer)
        Excluded from Electives.
        An equivalent counts instead: MATH 101 of 2024-05-10.
      ENG 101   3 cr  2024-05-10  Home College
        Excluded from Electives.
        Not needed. Already met: College level.

    """
  check_run(courses, rules, CommandResult { stdout }, as_of: "2027-01-07")
}
