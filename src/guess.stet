// Rounds the relaxation's shares to a real allocation, which is often already a best one.
import ./allocation {
  Allocation, Candidate, Problem, credits_in, is_used, nothing_placed, one_more, placing_nothing,
  transferred,
}

pub data Guess { allocation: Allocation, remaining: Int }

type Placement { course: Size, requirement: Size }

pub fn from_shares(courses: [Candidate], problem: Problem, shares: [List<F64>]) -> Guess {
  proved require problem.is_about(courses)
  claim problem.allows(courses, result.allocation)
  claim result.remaining == problem.remaining(courses, result.allocation)

  var placements = List<Placement>()
  for course in 0..courses.size {
    for requirement in problem.places(courses, course) {
      placements.push(Placement { course, requirement })
    }
  }

  placements.sort_by(placement => -shares[placement.course][placement.requirement])
  place_in_order(courses, problem, placements)
}

// Makes each placement that's still possible when its turn comes.
fn place_in_order(courses: [Candidate], problem: Problem, placements: [Placement]) -> Guess {
  proved require problem.is_about(courses)
  claim problem.allows(courses, result.allocation)
  claim result.remaining == problem.remaining(courses, result.allocation)

  var left = copy problem, allocation = nothing_placed(courses)
  for placement in placements {
    invariant problem.allows(courses, allocation), is_left_by(courses, problem, allocation, left)

    if left.can_place(courses, placement.course, placement.requirement) {
      next = left.after(courses, placement.course, placement.requirement)
      proof one_more_placement(courses, problem, allocation, left, placement, next)
      allocation[placement.course] = placement.requirement
      left = next
    }
  }

  Guess { allocation, remaining: left.needs.sum() }
}

// Whether `left` is what's left of the problem after an allocation's placements.
spec fn is_left_by(
  courses: [Candidate],
  problem: Problem,
  allocation: [Int?],
  left: Problem,
) -> Bool {
  left.is_about(courses)
    and problem.is_about(courses)
    and left.needs.size == problem.needs.size
    and left.cap == problem.cap - transferred(courses, allocation)
    and every at in 0..left.needs.size {
      left.needs[at] == max(problem.needs[at] - credits_in(courses, allocation, at), 0)
    }
    and every at in 0..courses.size {
      if left.is_open[at] { problem.is_open[at] }
    }
    and every at in 0..courses.size {
      every used in 0..courses.size {
        if left.is_open[at] and is_used(allocation, used) {
          courses[at].group != courses[used].group
        }
      }
    }
}

proof fn one_more_placement(
  courses: [Candidate],
  problem: Problem,
  before: Allocation,
  left: Problem,
  placement: Placement,
  next: Problem,
) {
  require problem.allows(courses, before), is_left_by(courses, problem, before, left)
  require left.leads_to(courses, placement.course, placement.requirement, next)

  spec after = before.with_item_at(placement.course, placement.requirement)
  claim problem.allows(courses, after), is_left_by(courses, problem, after, next)

  one_more(courses, before, after, placement.course, placement.requirement, problem.needs.size)
}
