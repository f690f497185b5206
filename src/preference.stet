// Counts the college's own courses in place of transfers, wherever that leaves no more to study.
part proofs/preference

import ./allocation {
  Allocation, Candidate, Problem, assigned, credits_in, is_in, is_used, one_more,
}
import ./search { without_spares }

// One replacement can make way for another, by freeing an equivalent or leaving a home course
// spare. So this goes through the transfers until none of them gives way.
pub fn prefer_home(courses: [Candidate], problem: Problem, best: Allocation) -> Allocation {
  proved require problem.allows(courses, best)
  proved require every at in 0..courses.size { not problem.can_spare(courses, best, at) }
  claim problem.allows(courses, result)
  claim problem.remaining(courses, result) <= problem.remaining(courses, best)
  claim every at in 0..courses.size { not problem.can_spare(courses, result, at) }
  claim every at in 0..courses.size { has_no_replacement(courses, problem, result, at) }

  // No transfer has to be sent for that didn't have to be before.
  claim every at, course in courses {
    if course.is_transfer and is_used(result, at) { is_used(best, at) }
  }

  var current = copy best
  loop {
    invariant problem.allows(courses, current)
    decreases transfer_count(courses, current)

    spec start = current
    var has_changed = false
    for at, course in courses {
      invariant if has_changed {
        transfer_count(courses, current) < transfer_count(courses, start)
      } else {
        current == start
      }

      invariant has_changed
        or every done in 0..at { has_no_replacement(courses, problem, start, done) }

      if not course.is_transfer { continue }
      requirement = current[at] else continue
      current = replaced(courses, problem, current, at, requirement) else continue
      has_changed = true
    }

    if not has_changed { return current }
    spec fuller = current
    current = without_spares(courses, problem, current)
    prove transfer_count(courses, current) <= transfer_count(courses, fuller)
  }
}

// Takes the transfer out of its requirement, and brings in unused home courses until that lacks no
// more than it did. Returns none if all of them together aren't enough.
fn replaced(
  courses: [Candidate],
  problem: Problem,
  before: Allocation,
  transfer: Size,
  requirement: Size,
) -> Allocation? {
  proved require problem.allows(courses, before)
  proved require is_in(before, transfer, requirement), courses[transfer].is_transfer
  claim if result is some(found) {
    problem.allows(courses, found)
      and is_swap(courses, before, found, transfer)
      and problem.remaining(courses, found) <= problem.remaining(courses, before)
      and transfer_count(courses, found) < transfer_count(courses, before)
  }

  claim if result is none { has_no_replacement(courses, problem, before, transfer) }

  had = assigned(courses, before, requirement)
  target = min(had, problem.needs[requirement])
  var after = copy before, has = had - courses[transfer].credits
  after[transfer] = none
  proof one_more(courses, after, before, transfer, requirement, problem.needs.size)
  var counted = counted_by_group(courses, after)
  for at, course in courses {
    invariant problem.allows(courses, after), has == credits_in(courses, after, requirement)
    invariant is_swap(courses, before, after, transfer), are_counted(courses, after, counted)

    // Each group that's been tried has its largest course here, unless it counts somewhere else.
    invariant every seen in 0..courses.size {
      if seen != transfer
          and (is_in(before, seen, requirement)
            or (seen < at
              and before[seen] is none
              and not courses[seen].is_transfer
              and problem.has_place(courses, seen, requirement))) {
        counted[courses[seen].group] is some(kept)
          and (not is_in(after, kept, requirement)
            or courses[kept].credits >= courses[seen].credits)
      }
    }

    if has >= target { break }
    if course.is_transfer or before[at] is not none { continue }
    if not problem.can_place(courses, at, requirement) { continue }

    // Only one of a group can count, so a smaller one in this requirement has to make way.
    if counted[course.group] is some(other) {
      if after[other] != requirement or courses[other].credits >= course.credits { continue }
      proof one_more(
        courses,
        after.with_item_at(other, none),
        after,
        other,
        requirement,
        problem.needs.size,
      )
      after[other] = none
      has -= courses[other].credits
    }

    proof one_more(
      courses,
      after,
      after.with_item_at(at, requirement),
      at,
      requirement,
      problem.needs.size,
    )
    after[at] = requirement
    counted[course.group] = at
    has += course.credits
  }

  proof swap_totals(courses, problem, before, after, transfer, requirement)
  if has >= target { return after }
  prove every rival: Allocation {
    if problem.allows(courses, rival) and is_swap(courses, before, rival, transfer) {
      problem.remaining(courses, rival) > problem.remaining(courses, before)
    }
  } by {
    outweighs(courses, rival, after, requirement, counted, courses.size)
    swap_totals(courses, problem, before, rival, transfer, requirement)
  }

  none
}

// For each group, the course in it that counts, if any.
fn counted_by_group(courses: [Candidate], allocation: [Int?]) -> List<Size?> {
  claim if has_one_per_group(courses, allocation) { are_counted(courses, allocation, result) }

  var counted = List<Size?>.filled(courses.size, none)
  for at, course in courses {
    if allocation[at] is not none { counted[course.group] = at }
  }

  counted
}
