// Works out why a plan leaves a course unused. Courses and requirements are known by position.
part proofs/reasons

import time { Date }
import ./allocation { is_used }
import ./case { Case }
import ./grades { Grade }
import ./plan { Plan }
import ./specs
import ./transcript { Course }

pub type Reason =
  | not_yet_completed
  | not_passed
  | below_transfer_grade(letter: Grade)
  | not_accepted
  | excluded(requirement: Size)
  | expired(requirement: Size, last_day: Date)
  | below_minimum(requirement: Size, letter: Grade)
  | no_credits
  | equivalent_counts(course: Size)
  | already_met(requirements: List<Size>)
  | over_cap

pub spec fn Reason.is_true(self, case: Case, plan: Plan, course: Course) -> Bool {
  requirements = case.certificate.requirements
  match self {
    :not_yet_completed => course.completed > case.as_of
    :not_passed => specs.earns_no_credit(course)
    :below_transfer_grade(letter) => specs.misses_transfer_grade(case, course)
      and case.certificate.transfer_grade?.letter == letter
    :not_accepted => every requirement in requirements {
      not specs.lists(case, requirement, course)
    }
    :excluded(at) => at < requirements.size
      and specs.lists(case, requirements[at], course)
      and specs.excepts(case, requirements[at], course)
    :expired(at, last_day) => at < requirements.size
      and specs.lists(case, requirements[at], course)
      and not specs.excepts(case, requirements[at], course)
      and last_day < case.as_of
      and every day: Date {
        specs.has_expired(course, requirements[at], day) == (day > last_day)
      }
    :below_minimum(at, letter) => at < requirements.size
      and specs.lists(case, requirements[at], course)
      and not specs.excepts(case, requirements[at], course)
      and not specs.has_expired(course, requirements[at], case.as_of)
      and not course.grade.meets(requirements[at].minimum_grade)
      and requirements[at].minimum_grade?.letter == letter
    :no_credits => course.credits == 0 and can_fill_some_requirement(case, course)
    :equivalent_counts(at) => at < case.courses.size
      and is_used(plan.allocation, at)
      and specs.are_alike(case, case.courses[at], course)
      and can_fill_some_requirement(case, course)
    :already_met(met) => not met.is_empty()
      and is_every_place(case, course, met)
      and every at in met { plan.lacking.get(at) == 0 }
    :over_cap => would_help(case, plan, course)
      and specs.is_transfer(case, course)
      and plan.transferred + course.credits.units > case.certificate.transfer_cap.units
  }
}

// Whether the reason says what keeps the course out of this requirement, which lists it.
pub spec fn Reason.is_about(self, case: Case, course: Course, at: Int) -> Bool {
  match self {
    :not_yet_completed | :not_passed | :below_transfer_grade(_) => true
    :not_accepted => false
    :excluded(place) | :expired(place, _) | :below_minimum(place, _) => place == at
    :no_credits | :equivalent_counts(_) | :already_met(_) | :over_cap =>
      case.certificate.requirements.get(at) is some(requirement)
        and specs.can_fill(case, requirement, course)
  }
}

pub spec fn can_fill_some_requirement(case: Case, course: Course) -> Bool {
  any requirement in case.certificate.requirements { specs.can_fill(case, requirement, course) }
}

// Whether adding the course to the plan would leave less to study, and break no rule but the cap.
pub spec fn would_help(case: Case, plan: Plan, course: Course) -> Bool {
  course.credits > 0
    and (any at, requirement in case.certificate.requirements {
      specs.can_fill(case, requirement, course) and (plan.lacking.get(at) else 0) > 0
    })
    and every at, other in case.courses {
      if is_used(plan.allocation, at) { not specs.are_alike(case, other, course) }
    }
}

// Whether these are just the requirements that the course may count toward.
pub spec fn is_every_place(case: Case, course: Course, places: [Size]) -> Bool {
  requirements = case.certificate.requirements
  (every at in places { at < requirements.size }) and every at, requirement in requirements {
    places.has(at) == specs.can_fill(case, requirement, course)
  }
}

// Gives each requirement that lists the course but turns it down, and then what keeps it from the
// rest.
pub fn why_unused(case: Case, plan: Plan, unused: Size) -> List<Reason> {
  proved require specs.is_best(case, plan),
    unused < case.courses.size,
    not is_used(plan.allocation, unused)
  claim not result.is_empty()
  claim every reason in result { reason.is_true(case, plan, case.courses[unused]) }

  // The adviser is never left wondering about a requirement that lists the course.
  claim every at, requirement in case.certificate.requirements {
    if specs.lists(case, requirement, case.courses[unused]) {
      any reason in result { reason.is_about(case, case.courses[unused], at) }
    }
  }

  // A course that earns no credit is told only that, unless it's dated after the adviser's date.
  claim if specs.earns_no_credit(case.courses[unused]) {
    result == [
      if case.courses[unused].completed > case.as_of { :not_yet_completed } else { :not_passed },
    ]
  }

  // Any other transfer that misses the transfer grade is told only that.
  claim if specs.misses_transfer_grade(case, case.courses[unused])
      and not specs.earns_no_credit(case.courses[unused])
      and case.courses[unused].completed <= case.as_of {
    result is [:below_transfer_grade(_)]
  }

  claim never panics
  claim terminates

  course = case.courses[unused]
  if course.completed > case.as_of { return [:not_yet_completed] }
  if not course.grade.earns_credit { return [:not_passed] }
  if case.missed_transfer_grade(course) is some(letter) { return [:below_transfer_grade(letter)] }

  var reasons = List<Reason>(), could_fill = List<Size>()
  for at, requirement in case.certificate.requirements {
    invariant every place in could_fill { place < at }
    invariant every done in 0..at {
      could_fill.has(done) == specs.can_fill(case, case.certificate.requirements[done], course)
    }

    invariant every done in 0..at {
      if specs.lists(case, case.certificate.requirements[done], course) {
        could_fill.has(done) or any reason in reasons { reason.is_about(case, course, done) }
      }
    }

    if not case.lists(requirement, course) { continue }
    if objection(case, at, course) is some(reason) {
      reasons.push(reason)
    } else {
      could_fill.push(at)
    }
  }

  if not could_fill.is_empty() { reasons.push(obstacle(case, plan, unused, could_fill)) }
  if reasons.is_empty() { [:not_accepted] } else { reasons }
}

// The first of the requirement's own rules that the course breaks, if it breaks any.
fn objection(case: Case, at: Size, course: Course) -> Reason? {
  requirement = case.certificate.requirements[at]
  if case.excepts(requirement, course) { return :excluded(at) }
  if case.expiry(requirement, course) is some(last_day) { return :expired(at, last_day) }
  :below_minimum(at, try course.grade.missed(requirement.minimum_grade))
}

fn obstacle(case: Case, plan: Plan, unused: Size, could_fill: [Size]) -> Reason {
  proved require specs.is_best(case, plan),
    unused < case.courses.size,
    not is_used(plan.allocation, unused)
  proved require not could_fill.is_empty(), is_every_place(case, case.courses[unused], could_fill)
  claim result.is_true(case, plan, case.courses[unused])
  claim every at in could_fill { result.is_about(case, case.courses[unused], at) }

  course = case.courses[unused]
  prove specs.can_fill(case, case.certificate.requirements[could_fill[0]], course)
  if course.credits == 0 { return :no_credits }
  for at, other in case.courses {
    if plan.allocation[at] is not none and case.identity(other) == case.identity(course) {
      return :equivalent_counts(at)
    }
  }

  if could_fill.all(at => plan.lacking[at] == 0) { return :already_met(copy could_fill) }
  proof only_the_cap_is_left(case, plan, unused)
  :over_cap
}
