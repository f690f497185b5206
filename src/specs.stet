// The certificate's rules, as the claims state them. The program doesn't run these, and they call
// none of its functions, except to ask whether a code fits a pattern. case.stet has the code that
// applies the rules, so `specs.lists(case, …)` says what `case.lists(…)` has to answer.
import time { Date }
import ./allocation { Allocation, is_in, is_used }
import ./case { Case }
import ./certificate { Requirement }
import ./equivalents { are_equivalent }
import ./plan { Plan }
import ./transcript { Course }

pub spec fn is_lawful(case: Case, allocation: [Int?]) -> Bool {
  allocation.size == case.courses.size
    and every at, place in allocation {
      if place is some(requirement) {
        0 <= requirement < case.certificate.requirements.size
          and can_fill(case, case.certificate.requirements[requirement], case.courses[at])
      }
    }
    and every a in 0..case.courses.size {
      every b in 0..case.courses.size {
        if a != b and is_used(allocation, a) and is_used(allocation, b) {
          not are_alike(case, case.courses[a], case.courses[b])
        }
      }
    }
    and transfer_total(case, allocation) <= case.certificate.transfer_cap.units
}

pub spec fn is_transfer(case: Case, course: Course) -> Bool {
  course.school.key != case.certificate.school.key
}

// Whether two courses have the same code, or equivalent ones.
pub spec fn are_alike(case: Case, a: Course, b: Course) -> Bool {
  are_equivalent(case.certificate.equivalents.lines, a.code.key, b.code.key)
}

// Whether the requirement's `courses:` lines cover the course.
pub spec fn lists(case: Case, requirement: Requirement, course: Course) -> Bool {
  requirement.courses.covers(case.certificate.equivalents.lines, course.code.key)
}

// Whether its `except:` lines do.
pub spec fn excepts(case: Case, requirement: Requirement, course: Course) -> Bool {
  requirement.exceptions.covers(case.certificate.equivalents.lines, course.code.key)
}

pub spec fn can_fill(case: Case, requirement: Requirement, course: Course) -> Bool {
  lists(case, requirement, course)
    and not excepts(case, requirement, course)
    and course.completed <= case.as_of
    and not earns_no_credit(course)
    and not has_expired(course, requirement, case.as_of)
    and course.grade.meets(requirement.minimum_grade)
    and not misses_transfer_grade(case, course)
}

pub spec fn misses_transfer_grade(case: Case, course: Course) -> Bool {
  is_transfer(case, course) and not course.grade.meets(case.certificate.transfer_grade)
}

pub spec fn earns_no_credit(course: Course) -> Bool {
  course.grade is :f | :w | :wf | :wp | :i | :ip | :np | :nc | :u | :au
}

pub spec fn has_expired(course: Course, requirement: Requirement, day: Date) -> Bool {
  limit = requirement.max_age_months else return false
  months = (day.year - course.completed.year) * 12 + day.month - course.completed.month
  months > limit or (months == limit and day.day > course.completed.day)
}

pub spec fn transfer_total(case: Case, allocation: [Int?]) -> Int {
  range_list(0, case.courses.size)
    .sum(at => if is_used(allocation, at) and is_transfer(case, case.courses[at]) {
      case.courses[at].credits.units
    } else {
      0
    })
}

pub spec fn earned(case: Case, allocation: [Int?], requirement: Int) -> Int {
  range_list(0, case.courses.size)
    .sum(at => if is_in(allocation, at, requirement) { case.courses[at].credits.units } else { 0 })
}

pub spec fn unmet(case: Case, allocation: [Int?], at: Int) -> Int {
  requirement = case.certificate.requirements.get(at) else return 0
  max(requirement.credits.units - earned(case, allocation, at), 0)
}

pub spec fn remaining(case: Case, allocation: [Int?]) -> Int {
  range_list(0, case.certificate.requirements.size).sum(at => unmet(case, allocation, at))
}

// Whether the rival leaves out a transfer that the allocation counts, and otherwise differs only in
// that transfer's requirement, which may lose other courses too, and gain unused ones of ours.
pub spec fn replaces(case: Case, allocation: [Int?], rival: [Int?], transfer: Int) -> Bool {
  allocation.size == case.courses.size
    and rival.size == case.courses.size
    and is_used(allocation, transfer)
    and not is_used(rival, transfer)
    and is_transfer(case, case.courses[transfer])
    and every at, course in case.courses {
      rival[at] == allocation[at]
        or (allocation[at] == allocation[transfer] and rival[at] is none)
        or (allocation[at] is none
          and rival[at] == allocation[transfer]
          and not is_transfer(case, course))
    }
}

// Whether the plan is lawful, has the right totals, and leaves the least to study. That's the part
// of `best_plan`'s claims that the reasons rely on.
pub spec fn is_best(case: Case, plan: Plan) -> Bool {
  is_lawful(case, plan.allocation)
    and plan.transferred == transfer_total(case, plan.allocation)
    and plan.lacking.size == case.certificate.requirements.size
    and (every at, lacking in plan.lacking { lacking == unmet(case, plan.allocation, at) })
    and every rival: Allocation {
      if is_lawful(case, rival) { plan.lacking.sum() <= remaining(case, rival) }
    }
}
