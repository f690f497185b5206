part of allocation

// An allocation that places nothing is allowed, and leaves all that's needed.
pub proof fn placing_nothing(courses: [Candidate], problem: Problem, allocation: [Int?]) {
  require problem.is_about(courses), allocation.size == courses.size
  require every place in allocation { place is none }
  claim transferred(courses, allocation) == 0
  claim every requirement in 0..problem.needs.size {
    credits_in(courses, allocation, requirement) == 0
  }

  claim problem.allows(courses, allocation)
  claim problem.remaining(courses, allocation) == problem.needs.sum()
}

// How the totals differ between two allocations, of which only `more` places this course.
pub proof fn one_more(
  courses: [Candidate],
  less: [Int?],
  more: [Int?],
  course: Int,
  place: Int,
  requirement_count: Int,
) {
  require less.size == courses.size, more.size == courses.size, 0 <= course < courses.size
  require less[course] is none, is_in(more, course, place)
  require every at in 0..courses.size { at == course or less[at] == more[at] }
  claim transferred(courses, more)
    == transferred(courses, less)
      + (if courses[course].is_transfer { courses[course].credits } else { 0 })
  claim every requirement in 0..requirement_count {
    credits_in(courses, more, requirement)
      == credits_in(courses, less, requirement)
        + (if requirement == place { courses[course].credits } else { 0 })
  }

  sum_differs_at(
    range_list(0, courses.size),
    course,
    at => if is_used(more, at) and courses[at].is_transfer { courses[at].credits } else { 0 },
    at => if is_used(less, at) and courses[at].is_transfer { courses[at].credits } else { 0 },
  )
}

// Making a choice and then following `rest` is the same as following `whole`.
pub proof fn choice_then_rest(
  courses: [Candidate],
  problem: Problem,
  course: Int,
  choice: Int?,
  next: Problem,
  rest: [Int?],
  whole: [Int?],
) {
  require problem.leads_to(courses, course, choice, next)
  require rest.size == courses.size, whole.size == courses.size
  require rest[course] is none, whole[course] == choice
  require every at in 0..courses.size { at == course or rest[at] == whole[at] }
  claim if next.allows(courses, rest) { problem.allows(courses, whole) }
  claim if problem.allows(courses, whole) { next.allows(courses, rest) }
  claim next.remaining(courses, rest) == problem.remaining(courses, whole)

  if choice is some(place) {
    one_more(courses, rest, whole, course, place, problem.needs.size)
  }
}

pub proof fn branch_is_settled(
  courses: [Candidate],
  problem: Problem,
  course: Size,
  choice: Int?,
  next: Problem,
  limit: Int,
) {
  require problem.leads_to(courses, course, choice, next), next.cannot_beat(courses, limit)
  claim problem.cannot_beat_by(courses, course, choice, limit)

  prove every rival: Allocation {
    if problem.allows(courses, rival) and rival[course] == choice {
      problem.remaining(courses, rival) >= limit
    }
  } by {
    choice_then_rest(
      courses,
      problem,
      course,
      choice,
      next,
      rival.with_item_at(course, none),
      rival,
    )
  }
}

// Leaving a course out costs nothing if its requirement is met without it, or it has no credits.
pub proof fn leaving_out(
  courses: [Candidate],
  problem: Problem,
  more: [Int?],
  less: [Int?],
  course: Int,
  place: Int,
) {
  require problem.allows(courses, more),
    is_in(more, course, place),
    less == more.with_item_at(course, none)
  claim problem.allows(courses, less)
  claim if courses[course].is_transfer { courses[course].credits <= problem.cap }
  claim if courses[course].credits == 0
      or problem.needs[place] == 0
      or credits_in(courses, more, place) - courses[course].credits >= problem.needs[place] {
    problem.remaining(courses, less) == problem.remaining(courses, more)
  }

  one_more(courses, less, more, course, place, problem.needs.size)
}

// It's enough to try skipping the course, and each of its places.
pub proof fn branches_cover(courses: [Candidate], problem: Problem, course: Size, limit: Int) {
  require course < courses.size, problem.cannot_beat_by(courses, course, none, limit)
  require every place in 0..problem.needs.size {
    if problem.has_place(courses, course, place) {
      problem.cannot_beat_by(courses, course, place, limit)
    }
  }

  claim problem.cannot_beat(courses, limit)

  prove every rival: Allocation {
    if problem.allows(courses, rival) { problem.remaining(courses, rival) >= limit }
  } by {
    if rival[course] is some(place) {
      leaving_out(courses, problem, rival, rival.with_item_at(course, none), course, place)
    }
  }
}

pub proof fn fewer_are_open(problem: Problem, next: Problem, closed: Size) {
  require next.is_open.size == problem.is_open.size, closed < problem.is_open.size
  require every at, is_open in next.is_open {
    if is_open { problem.is_open[at] }
  }

  require problem.is_open[closed], not next.is_open[closed]
  claim 0 <= next.open_count() < problem.open_count()
}
