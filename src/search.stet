// Finds the allocation that leaves the fewest credits, by branch and bound. It decides one course
// at a time, and gives up on a branch once its floor shows that it can't beat the best so far.
import ./allocation { Allocation, Candidate, Problem, assigned, nothing_placed }
import ./bound
import ./guess
import ./relaxation

type Search {
  fewest: Int,  // This is what the best allocation so far leaves.

  // Problems that can't beat `fewest`. Courses that are alike lead to the same ones many times.
  settled: Set<Problem> = Set(),

  // For each course, how often deciding it was enough to settle a problem that the floor couldn't.
  decisive_counts: List<Int>,
  branchings: Int = 0,
}

pub fn best_allocation(courses: [Candidate], needs: [Size], cap: Size) -> Allocation {
  var search = Search { fewest: needs.sum(), decisive_counts: List.filled(courses.size, 0) }
  found = search.improve(courses, Problem.new(courses, needs, cap)) else nothing_placed(courses)
  without_spares(courses, needs, found)
}

// Leaves out each course whose requirement is met without it, so that it uses none of the cap.
fn without_spares(courses: [Candidate], needs: [Size], allocation: Allocation) -> Allocation {
  var kept = copy allocation
  for course, place in allocation {
    requirement = place else continue
    if assigned(courses, kept, requirement) - courses[course].credits >= needs[requirement] {
      kept[course] = none
    }
  }

  kept
}

// Returns the problem's best allocation if that beats `fewest`, which it then lowers.
fn Search.improve(edit self, courses: [Candidate], given: Problem) -> Allocation? {
  problem = given.without_useless(courses)
  if @settled.has(problem) { return none }

  advice = relaxation.advise(courses, problem)
  rounded = guess.from_shares(courses, problem, advice.shares)
  var best: Allocation? = none
  if rounded.remaining < @fewest {
    @fewest = rounded.remaining
    best = rounded.allocation
  }

  course = @next_course(courses, problem) else return best
  floor = bound.floor(courses, problem, advice.prices)
  if floor >= @fewest {
    @settled.add(problem)
    return best
  }

  @branchings += 1
  branchings_before = @branchings
  for choice in choices(courses, problem, course, advice.shares[course]) {
    var found = @improve(courses, problem.after(courses, course, choice)) else continue
    found[course] = choice
    best = found
    if floor >= @fewest { return best }
  }

  if @branchings == branchings_before { @decisive_counts[course] += 1 }
  @settled.add(problem)
  best
}

// Decisive courses go first, or a small knot that the floor can't see would be untied again for
// every arrangement of the other courses. Next come the hardest to fit: large, with few places.
fn Search.next_course(self, courses: [Candidate], problem: Problem) -> Size? {
  problem.open_courses().min_by(
    course => (
      -@decisive_counts[course],
      -courses[course].credits,
      problem.places(courses, course).size,
    )
  )
}

// Each place for the course, and none for skipping it, with the most promising first.
fn choices(courses: [Candidate], problem: Problem, course: Size, shares: [F64]) -> List<Int?> {
  var choices = List<Int?>()
  for requirement in problem.places(courses, course) { choices.push(requirement) }
  choices.push(none)
  skipped_share = 1.0 - shares.sum()
  choices.sort_by(choice => if choice is some(at) { -shares[at] } else { -skipped_share })
  choices
}
