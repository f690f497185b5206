// Works out why a plan leaves a course unused. Courses and requirements are known by position.
import time { Date }
import ./plan { Case, Plan }
import ./transcript { Course }

pub type Reason =
  | not_yet_completed
  | not_accepted
  | expired(requirement: Size, last_day: Date)
  | no_credits
  | equivalent_counts(course: Size)
  | already_met(requirements: List<Size>)
  | over_cap

// Gives each requirement that the course is too old for, and then what keeps it from the rest.
// The plan has to be a best one, or there may be no reason.
pub fn why_unused(case: Case, plan: Plan, course: Course) -> List<Reason> {
  if course.completed > case.as_of { return [:not_yet_completed] }

  var reasons = List<Reason>(), could_fill = List<Size>()
  for at, requirement in case.certificate.requirements {
    if not case.accepts(requirement, course) { continue }
    if case.expiry(requirement, course) is some(last_day) {
      reasons.push(:expired(at, last_day))
    } else {
      could_fill.push(at)
    }
  }

  if not could_fill.is_empty() { reasons.push(obstacle(case, plan, course, could_fill)) }
  if reasons.is_empty() { [:not_accepted] } else { reasons }
}

fn obstacle(case: Case, plan: Plan, course: Course, could_fill: [Size]) -> Reason {
  if course.credits == 0 { return :no_credits }
  for at, other in case.courses {
    if plan.allocation[at] is not none and case.identity(other) == case.identity(course) {
      return :equivalent_counts(at)
    }
  }

  if could_fill.all(at => plan.lacking[at] == 0) { return :already_met(copy could_fill) }
  cap_left = case.certificate.transfer_cap.units - plan.transferred
  if case.is_transfer(course) and course.credits.units > cap_left { return :over_cap }
  panic("a best plan uses every course that could help")
}
