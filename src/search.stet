// Finds the allocation that leaves the fewest credits, by deciding one course at a time.
import ./allocation { Allocation, Candidate, Problem, nothing_placed }

type Search {
  fewest: Int,  // This is what the best allocation so far leaves.

  // Problems that can't beat `fewest`. Courses that are alike lead to the same ones many times.
  settled: Set<Problem> = Set(),
}

pub fn best_allocation(courses: [Candidate], needs: [Size], cap: Size) -> Allocation {
  var search = Search { fewest: needs.sum() }
  search.improve(courses, Problem.new(courses, needs, cap)) else nothing_placed(courses)
}

// Returns the problem's best allocation if that beats `fewest`, which it then lowers.
fn Search.improve(edit self, courses: [Candidate], given: Problem) -> Allocation? {
  problem = given.without_useless(courses)
  if @settled.has(problem) { return none }

  var best: Allocation? = none
  if problem.needs.sum() < @fewest {
    @fewest = problem.needs.sum()
    best = nothing_placed(courses)
  }

  course = next_course(courses, problem) else return best
  for requirement in problem.places(courses, course) {
    if @improve(courses, problem.after_placing(courses, course, requirement)) is some(rest) {
      var found = copy rest
      found[course] = requirement
      best = found
    }
  }

  if @improve(courses, problem.after_skipping(course)) is some(found) { best = found }
  @settled.add(problem)
  best
}

// The largest courses are the hardest to fit, so they're decided first, and of those, the one with
// the fewest places to go.
fn next_course(courses: [Candidate], problem: Problem) -> Size? {
  problem.open_courses()
    .min_by(course => (-courses[course].credits, problem.places(courses, course).size))
}
