import ./cases { case_of }

const core = "requirement: Core\ncredits: 9\ncourses: A, B, C\n"

fn counts(completed: Str, limit: Str, as_of: Str) -> Bool {
  best_plan(case_of(["A,{completed},3,Home"], "{core}within: {limit}", as_of)).allocation == [0]
}

test "a course counts from the day that it's completed to the day that its time runs out" {
  expect not counts("2022-01-06", "5 years", "2022-01-05")
  expect counts("2022-01-06", "5 years", each("2022-01-06", "2027-01-06"))
  expect not counts("2022-01-06", "5 years", each("2027-01-07", "9999-12-31"))
}

test "time runs out at the end of a month that's too short for the day" {
  expect counts("2024-02-29", "1 year", "2025-02-28")
  expect not counts("2024-02-29", "1 year", "2025-03-01")
  expect not counts("2025-08-31", "1 month", "2025-10-01")
}

test "a limit may reach past the calendar's end" {
  expect counts("9998-01-01", "5 years", "9999-12-31")
}

test "a course that's too old for one requirement can fill another" {
  rules = "{core}within: 5 years\nrequirement: Other\ncredits: 2\ncourses: A"
  expect best_plan(case_of(["A,1990-01-01,3,Home"], rules))
    == Plan { allocation: [1], lacking: [900, 0], transferred: 0 }
}

test "a repeated course counts once, even across requirements" {
  rows = ["A,2020-01-01,3,Home", "a,2021-01-01,4,Home"]
  rules = "{core}requirement: Other\ncredits: 3\ncourses: A"
  expect best_plan(case_of(rows, rules)).allocation == [none, 0]
}

test "an equivalent stands in for a listed course, and an expired one doesn't block it" {
  rows = ["A,2001-01-01,4,Home", "X,2026-01-01,3,Home", "Y,2026-01-01,2,Home"]
  rules = "equivalent: A, X, Y\n{core}within: 5 years"
  expect best_plan(case_of(rows, rules)).allocation == [none, 0, none]
}

test "only other schools use the cap, which can be used in full" {
  rows = ["A,2020-01-01,3, HOME", "B,2020-01-01,3,Away", "C,2020-01-01,4,Away"]
  expect best_plan(case_of(rows, core))
    == Plan { allocation: [0, none, 0], lacking: [200], transferred: 400 }
}

test "a transfer uses all of its credits from the cap" {
  rules = "requirement: Core\ncredits: 1\ncourses: A"
  expect best_plan(case_of(["A,2020-01-01,4,Away"], rules)).transferred == 400
  expect best_plan(case_of(["A,2020-01-01,4.01,Away"], rules)).allocation == [none]
}

test "a course from home isn't a transfer because an editor curled an apostrophe" {
  case = case_of(["A,2020-01-01,3,St. Mary's"], core, school: "St. Mary’s", cap: 0)
  expect best_plan(case) == Plan { allocation: [0], lacking: [600], transferred: 0 }
}

test "a school's marks and zeros matter, though a code's don't" {
  row = "A,2020-01-01,3,{each("District-5", "District 05")}"
  expect best_plan(case_of([row], core, school: "District 5", cap: 0)).allocation == [none]
}

test "a code that's pasted with another kind of hyphen is the same code" {
  rules = "requirement: Core\ncredits: 3\ncourses: BIO\u{2011}101"
  expect best_plan(case_of(["BIO-101,2020-01-01,3,Home"], rules)).allocation == [0]
}

test "a pattern covers a course through a chain of equivalents, none of which was taken" {
  rules = "equivalent: X 1, Y 1\nequivalent: A 5, Y 1\nrequirement: Core\ncredits: 9\ncourses: "
  rows = ["X 1,2020-01-01,3,Home"]
  expect best_plan(case_of(rows, "{rules}any A 2-9")).allocation == [0]

  // One code has to fit both the subject and the range.
  expect best_plan(case_of(rows, "{rules}any X 2-9")).allocation == [none]
}

test "fitting the same pattern doesn't make courses equivalent" {
  rows = ["A 1,2020-01-01,3,Home", "A 2,2020-01-01,3,Home"]
  expect best_plan(case_of(rows, "{core}courses: any A")).allocation == [0, 0]
}

test "an exception wins, however it and the list come to cover the course" {
  listed = each("X 1", "Y 2", "any X", "any Y", "any course")
  excepted = each("X 1", "Y 2", "any X", "any course 2-2")
  rules = "equivalent: X 1, Y 2\n{core}except: {excepted}\nexcept: Z 3\ncourses: {listed}"
  rows = ["X 1,2020-01-01,3,Home", "A,2020-01-01,3,Home"]
  expect best_plan(case_of(rows, rules)).allocation == [none, 0]
}

test "an exception affects only its own requirement" {
  rules = "{core}except: A\nrequirement: Other\ncredits: 2\ncourses: A"
  expect best_plan(case_of(["A,2020-01-01,3,Home"], rules)).allocation == [1]
}
