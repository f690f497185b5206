// Counts the college's own courses in place of transfers, wherever that leaves no more to study.
import ./allocation { Allocation, Candidate, Problem, assigned }
import ./search { without_spares }

// One replacement can make way for another, by freeing an equivalent or leaving a home course
// spare. So this goes through the transfers until none of them gives way.
pub fn prefer_home(courses: [Candidate], problem: Problem, best: Allocation) -> Allocation {
  var current = copy best
  loop {
    var has_changed = false
    for at, course in courses {
      if not course.is_transfer { continue }
      requirement = current[at] else continue
      current = replaced(courses, problem, current, at, requirement) else continue
      has_changed = true
    }

    if not has_changed { return current }
    current = without_spares(courses, problem, current)
  }
}

// Takes the transfer out of its requirement, and brings in unused home courses until that lacks no
// more than it did. Returns none if all of them together aren't enough.
fn replaced(
  courses: [Candidate],
  problem: Problem,
  before: Allocation,
  transfer: Size,
  requirement: Size,
) -> Allocation? {
  had = assigned(courses, before, requirement)
  target = min(had, problem.needs[requirement])
  var after = copy before, has = had - courses[transfer].credits
  after[transfer] = none
  var counted = counted_by_group(courses, after)
  for at, course in courses {
    if has >= target { return after }
    if course.is_transfer or before[at] is not none { continue }
    if not problem.can_place(courses, at, requirement) { continue }

    // Only one of a group can count, so a smaller one in this requirement has to make way.
    if counted[course.group] is some(other) {
      if after[other] != requirement or courses[other].credits >= course.credits { continue }
      after[other] = none
      has -= courses[other].credits
    }

    after[at] = requirement
    counted[course.group] = at
    has += course.credits
  }

  if has >= target { after } else { none }
}

// For each group, the course in it that counts, if any.
fn counted_by_group(courses: [Candidate], allocation: [Int?]) -> List<Size?> {
  var counted = List<Size?>.filled(courses.size, none)
  for at, course in courses {
    if allocation[at] is not none { counted[course.group] = at }
  }

  counted
}
