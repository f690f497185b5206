// Finds the allocation that leaves the fewest credits, by branch and bound. It decides one course
// at a time, and gives up on a branch once its floor shows that it can't beat the best so far.
import ./allocation { Allocation, Candidate, Problem, nothing_placed }
import ./bound
import ./guess
import ./relaxation

type Search {
  fewest: Int,  // This is what the best allocation so far leaves.

  // Problems that can't beat `fewest`. Courses that are alike lead to the same ones many times.
  settled: Set<Problem> = Set(),
}

pub fn best_allocation(courses: [Candidate], needs: [Size], cap: Size) -> Allocation {
  var search = Search { fewest: needs.sum() }
  search.improve(courses, Problem.new(courses, needs, cap)) else nothing_placed(courses)
}

// Returns the problem's best allocation if that beats `fewest`, which it then lowers.
fn Search.improve(edit self, courses: [Candidate], given: Problem) -> Allocation? {
  problem = given.without_useless(courses)
  if @settled.has(problem) { return none }

  advice = relaxation.advise(courses, problem)
  rounded = guess.from_shares(courses, problem, advice.shares)
  var best: Allocation? = none
  if rounded.remaining < @fewest {
    @fewest = rounded.remaining
    best = rounded.allocation
  }

  course = next_course(courses, problem) else return best
  floor = bound.floor(courses, problem, advice.prices)
  for choice in choices(courses, problem, course, advice.shares[course]) {
    if floor >= @fewest { break }
    var found = @improve(courses, problem.after(courses, course, choice)) else continue
    found[course] = choice
    best = found
  }

  @settled.add(problem)
  best
}

// The largest courses are the hardest to fit, so they're decided first, and of those, the one with
// the fewest places to go. That order also means that no requirement gets a course to spare.
fn next_course(courses: [Candidate], problem: Problem) -> Size? {
  problem.open_courses()
    .min_by(course => (-courses[course].credits, problem.places(courses, course).size))
}

// Each place for the course, and none for skipping it, with the most promising first.
fn choices(courses: [Candidate], problem: Problem, course: Size, shares: [F64]) -> List<Int?> {
  var choices = List<Int?>()
  for requirement in problem.places(courses, course) { choices.push(requirement) }
  choices.push(none)
  skipped_share = 1.0 - shares.sum()
  choices.sort_by(choice => if choice is some(at) { -shares[at] } else { -skipped_share })
  choices
}
