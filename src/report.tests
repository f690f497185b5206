// The example in examples/ shows the rest of the report.
import ./cases { case_of }
import ./plan { best_plan }

fn report_for(rows: [Str]) -> Text {
  case = case_of(rows, "requirement: Core\ncredits: 3\ncourses: A, B, C")
  render(case, best_plan(case))
}

test "a student with no courses has everything left" {
  expect report_for([]) == """
    Test at Home, as of 2027-01-06
    Credits remaining: 3 of 3
    Transfer credits used: 0 of 4

    Core: 3 remaining (needs 3, has 0)

    Unused courses: none

    """
}

test "spare credits don't take the remainder below zero" {
  rows = [
    "A,2020-01-01,4,Home", "B,2020-01-01,1,Home", "C,2020-01-01,0,Home", "C,2028-01-01,3,Home",
  ]
  expect report_for(rows) == """
    Test at Home, as of 2027-01-06
    Credits remaining: 0 of 3
    Transfer credits used: 0 of 4

    Core: met (needs 3, has 4)
      A  4 cr  2020-01-01  Home

    Unused courses:
      B  1 cr  2020-01-01  Home
        Not needed. Already met: Core.
      C  0 cr  2020-01-01  Home
        It carries no credits.
      C  3 cr  2028-01-01  Home
        Not yet completed on 2027-01-06.

    """
}

test "a transfer that's over the cap says by how much" {
  expect report_for(["A,2020-01-01,2.5,Away", "B,2020-01-01,2,Away"]).ends_with(
    "  B    2 cr  2020-01-01  Away (transfer)\n"
      + "    It would bring transfer credits to 4.5, over the cap of 4.\n"
  )
}

test "a name can't control the terminal" {
  expect not report_for(["\u{1b}[2J,2020-01-01,3,Home"]).contains("\u{1b}")
}
