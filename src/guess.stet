// Rounds the relaxation's shares to a real allocation, which is often already a best one.
import ./allocation { Allocation, Candidate, Problem, nothing_placed }

pub data Guess { allocation: Allocation, remaining: Int }

type Placement { course: Size, requirement: Size }

pub fn from_shares(courses: [Candidate], problem: Problem, shares: [List<F64>]) -> Guess {
  var placements = List<Placement>()
  for course in 0..courses.size {
    for requirement in problem.places(courses, course) {
      placements.push(Placement { course, requirement })
    }
  }

  placements.sort_by(placement => -shares[placement.course][placement.requirement])
  place_in_order(courses, problem, placements)
}

// Makes each placement that's still possible when its turn comes.
fn place_in_order(courses: [Candidate], problem: Problem, placements: [Placement]) -> Guess {
  var left = copy problem, allocation = nothing_placed(courses)
  for placement in placements {
    if left.can_place(courses, placement.course, placement.requirement) {
      allocation[placement.course] = placement.requirement
      left = left.after(courses, placement.course, placement.requirement)
    }
  }

  Guess { allocation, remaining: left.needs.sum() }
}
