// Finds the allocation that leaves the fewest credits, by branch and bound. It decides one course
// at a time, and gives up on a branch once its floor shows that it can't beat the best so far.
import ./allocation {
  Allocation, Candidate, Problem, assigned, branch_is_settled, branches_cover, choice_then_rest,
  fewer_are_open, one_more, leaving_out, nothing_placed, placing_nothing,
}
import ./bound
import ./guess
import ./relaxation

// Nothing comes back through this, so the search's result can't depend on the time.
pub port Progress {
  // The credits remaining are from `low` to `high` hundredths, ends included.
  narrow(low: Int, high: Int)
}

type Search {
  fewest: Int,           // This is what the best allocation so far leaves.
  unavoidable: Int = 0,  // The search has shown that every allocation leaves this much.

  // Problems that can't beat `fewest`. Courses that are alike lead to the same ones many times.
  settled: Set<Problem> = Set(),

  // For each course, how often deciding it was enough to settle a problem that the floor couldn't.
  decisive_counts: List<Int>,
  branchings: Int = 0,
}

pub fn best_allocation(courses: [Candidate], problem: Problem) -> Allocation {
  proved require problem.is_about(courses)
  claim problem.allows(courses, result)
  claim problem.cannot_beat(courses, problem.remaining(courses, result))
  claim every at in 0..courses.size { not problem.can_spare(courses, result, at) }
  claim every Progress.narrow(low, high) returned _ {
    low <= problem.remaining(courses, result) <= high
  }

  unplaced = nothing_placed(courses)
  proof placing_nothing(courses, problem, unplaced)
  var search = Search { fewest: problem.needs.sum(), decisive_counts: List.filled(courses.size, 0) }
  Progress.narrow(search.unavoidable, search.fewest)
  found = search.improve(courses, problem, is_last: true) else unplaced
  without_spares(courses, problem, found)
}

// Leaves out each course that makes no difference, so that it uses none of the cap.
pub fn without_spares(
  courses: [Candidate],
  problem: Problem,
  allocation: Allocation,
) -> Allocation {
  proved require problem.allows(courses, allocation)
  claim problem.allows(courses, result)
  claim problem.remaining(courses, result) == problem.remaining(courses, allocation)
  claim every at in 0..courses.size { not problem.can_spare(courses, result, at) }
  claim every at, place in result { place is none or place == allocation[at] }

  var kept = copy allocation
  for course, place in allocation {
    invariant problem.allows(courses, kept),
      every at in course..courses.size { kept[at] == allocation[at] }
    invariant every at in 0..course { not problem.can_spare(courses, kept, at) }

    requirement = place else continue
    credits = courses[course].credits
    if credits == 0
        or assigned(courses, kept, requirement) - credits >= problem.needs[requirement] {
      proof one_more(
        courses,
        kept.with_item_at(course, none),
        kept,
        course,
        requirement,
        problem.needs.size,
      )
      proof leaving_out(
        courses,
        problem,
        kept,
        kept.with_item_at(course, none),
        course,
        requirement,
      )
      kept[course] = none
    }
  }

  kept
}

// Returns the problem's best allocation if that beats `fewest`, which it then lowers. `is_last`
// says that no other branch is left to try, so that this problem's floor holds for the whole
// search.
fn Search.improve(edit self, courses: [Candidate], given: Problem, is_last: Bool) -> Allocation? {
  proved require given.is_about(courses), are_settled(courses, @settled, @fewest)
  claim are_settled(courses, @settled, @fewest), given.cannot_beat(courses, @fewest)
  claim @fewest <= old @fewest, reaches(courses, given, result, old @fewest, @fewest)
  claim @unavoidable == old @unavoidable or (is_last and old @unavoidable < @unavoidable <= @fewest)
  claim every Progress.narrow(low, high) returned _ { low <= @unavoidable and @fewest <= high }
  decreases given.open_count()

  spec start = @fewest
  problem = given.without_useless(courses)
  if @settled.has(problem) { return none }

  advice = relaxation.advise(courses, problem)
  rounded = guess.from_shares(courses, problem, advice.shares)
  spec guessed = rounded.allocation
  var best: Allocation? = none
  if rounded.remaining < @fewest {
    @fewest = rounded.remaining
    best = rounded.allocation
    Progress.narrow(@unavoidable, @fewest)
  }

  course = @next_course(courses, problem) else {
    proof nothing_is_open(courses, problem, guessed)
    return best
  }

  floor = bound.floor(courses, problem, advice.prices, @fewest)
  if floor >= @fewest {
    @settled.add(problem)
    return best
  }

  if is_last and floor > @unavoidable {
    @unavoidable = floor
    Progress.narrow(@unavoidable, @fewest)
  }

  @branchings += 1
  branchings_before = @branchings
  options = choices(courses, problem, course, advice.shares[course])
  for tried, choice in options {
    // `fewest` only falls, so what couldn't beat it earlier still can't.
    invariant @fewest <= start, reaches(courses, problem, best, start, @fewest)
    invariant every at in 0..tried {
      problem.cannot_beat_by(courses, course, options[at], @fewest)
    }

    invariant @unavoidable == old @unavoidable
      or (is_last
        and old @unavoidable < @unavoidable <= @fewest
        and (@unavoidable <= floor or tried == options.size))

    next = problem.after(courses, course, choice)
    proof fewer_are_open(given, next, course)
    rest = @improve(courses, next, is_last: is_last and tried == options.size - 1)
    proof branch_is_settled(courses, problem, course, choice, next, @fewest)
    var found = rest else continue
    proof choice_then_rest(
      courses,
      problem,
      course,
      choice,
      next,
      found,
      found.with_item_at(course, choice),
    )
    found[course] = choice
    best = found
    if floor >= @fewest { return best }
  }

  proof branches_cover(courses, problem, course, @fewest)
  if @branchings == branchings_before { @decisive_counts[course] += 1 }
  @settled.add(problem)
  best
}

// Decisive courses go first, or a small knot that the floor can't see would be untied again for
// every arrangement of the other courses. Next come the hardest to fit: large, with few places.
fn Search.next_course(self, courses: [Candidate], problem: Problem) -> Size? {
  proved require problem.is_about(courses)
  claim if result is some(course) { course < courses.size and problem.is_open[course] }
  claim if result is none {
    every is_open in problem.is_open { not is_open }
  }

  problem.open_courses().min_by(
    course => (
      -@decisive_counts[course],
      -courses[course].credits,
      problem.places(courses, course).size,
    )
  )
}

// Each place for the course, and none for skipping it, with the most promising first.
fn choices(courses: [Candidate], problem: Problem, course: Size, shares: [F64]) -> List<Int?> {
  proved require problem.is_about(courses)
  claim result.has(none)
  claim every choice in result {
    if choice is some(place) { problem.has_place(courses, course, place) }
  }

  claim every place in 0..problem.needs.size {
    if problem.has_place(courses, course, place) { result.has(place) }
  }

  var choices = List<Int?>()
  for requirement in problem.places(courses, course) { choices.push(requirement) }
  choices.push(none)
  skipped_share = 1.0 - shares.sum()
  choices.sort_by(choice => if choice is some(at) { -shares[at] } else { -skipped_share })
  choices
}

spec fn are_settled(courses: [Candidate], settled: Set<Problem>, fewest: Int) -> Bool {
  every problem in settled { problem.cannot_beat(courses, fewest) }
}

// Whether `fewest` is what the best allocation leaves, or if there's none, is still at its start.
spec fn reaches(
  courses: [Candidate],
  problem: Problem,
  best: Allocation?,
  start: Int,
  fewest: Int,
) -> Bool {
  found = best else return fewest == start
  problem.allows(courses, found) and problem.remaining(courses, found) == fewest
}

proof fn nothing_is_open(courses: [Candidate], problem: Problem, only: Allocation) {
  require problem.allows(courses, only), every is_open in problem.is_open { not is_open }
  claim problem.cannot_beat(courses, problem.remaining(courses, only))

  prove every rival: Allocation {
    if problem.allows(courses, rival) { rival == only }
  }
}
