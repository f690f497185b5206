import ./cases { case_of, random_case }
import ./plan { best_plan }

const core = "requirement: Core\ncredits: 6\ncourses: A, B, C\nwithin: 5 years\n"
const other = "requirement: Other\ncredits: 1\ncourses: A, D\n"

// Explains the first course, which has to be unused.
fn explain(rows: [Str], rules: Str = core, has_grades: Bool = false) -> List<Reason> {
  case = case_of(rows, rules, has_grades: has_grades)
  plan = best_plan(case)
  if plan.allocation[0] is not none { panic("the first course was used") }
  why_unused(case, plan, 0)
}

const last_day = Date { year: 2015, month: 3, day: 4 }

test "each reason" {
  expect explain(["A,2027-01-07,3,Home"]) == [:not_yet_completed]
  expect explain(["Z,2026-01-01,3,Home"]) == [:not_accepted]
  expect explain(["A,2010-03-04,3,Home"]) == [:expired(0, last_day)]
  expect explain(["A,2026-01-01,0,Home"]) == [:no_credits]
  expect explain(["A,2026-01-01,3,Home", "A,2025-01-01,4,Home"]) == [:equivalent_counts(1)]
  expect explain(["A,2026-01-01,1,Home", "B,2026-01-01,6,Home"]) == [:already_met([0])]
  expect explain(["A,2026-01-01,2,Away", "B,2026-01-01,3,Away"]) == [:over_cap]
}

test "each reason that a grade gives" {
  rules = "transfer grade: B\n{core}minimum grade: C"
  expect explain(["A,2026-01-01,3,Away,F"], rules, has_grades: true) == [:not_passed]
  expect explain(["A,2026-01-01,3,Away,D"], rules, has_grades: true) == [:below_transfer_grade(:b)]
  expect explain(["A,2026-01-01,3,Home,D"], rules, has_grades: true) == [:below_minimum(0, :c)]
}

test "the cap is only blamed when nothing else is in the way" {
  expect explain(["Z,2026-01-01,5,Away"]) == [:not_accepted]
  expect explain(["A,2027-01-07,5,Away"]) == [:not_yet_completed]
  expect explain(["A,2010-03-04,5,Away"]) == [:expired(0, last_day)]
  expect explain(["A,2026-01-01,5,Away", "A,2025-01-01,1,Home"]) == [:equivalent_counts(1)]
  expect explain(["A,2026-01-01,5,Away", "B,2026-01-01,6,Home"]) == [:already_met([0])]
  expect explain(["A,2026-01-01,5,Away", "B,2026-01-01,5,Home"]) == [:over_cap]
}

test "a course may be too old for one requirement, and not needed in another" {
  expect explain(["A,2010-03-04,0.5,Home", "D,2010-03-04,1,Home"], core + other)
    == [:expired(0, last_day), :already_met([1])]
}

test "an exception is given before expiry, and only by a requirement that lists the course" {
  expect explain(["A,2010-03-04,3,Home"], "{core}except: A") == [:excluded(0)]
  expect explain(["Z,2026-01-01,3,Home"], "{core}except: Z") == [:not_accepted]
}

test "without a column of grades no course meets a minimum, but expiry is given first" {
  rules = "{core}minimum grade: D-, P, S, CR, TR"
  expect explain(["A,2026-01-01,3,Home"], rules) == [:below_minimum(0, :d_minus)]
  expect explain(["A,2010-03-04,3,Home"], rules) == [:expired(0, last_day)]
}

test "every unused course has a reason, and every used one is needed" (seed: u64) {
  case = random_case(seed)
  plan = best_plan(case)
  for at, course in case.courses {
    place = plan.allocation[at] else {
      expect not why_unused(case, plan, at).is_empty()
      continue
    }

    var others = 0
    for k, each_course in case.courses {
      if k != at and plan.allocation[k] == place { others += each_course.credits.units }
    }

    expect course.credits > 0 and others < case.certificate.requirements[place].credits.units
  }
}
