// The allocation problem in plain numbers, with no dates or names. Courses and requirements are
// known by their positions, and credits are counted in hundredths.
part proofs/allocation

pub data Candidate {
  credits: Size,
  is_transfer: Bool,
  group: Size,       // Equivalent courses share a group, which is the position of one of them.
  fits: List<Bool>,  // This says, for each requirement, whether the course may count toward it.
}

// For each course, the requirement that it counts toward, if any. So none can count twice.
pub type Allocation = List<Int?>

// What's left to decide. Placing or skipping a course gives a smaller problem of the same form.
pub data Problem {
  is_open: List<Bool>,  // This says, for each course, whether it may still be placed.
  needs: List<Size>,    // These are the credits that each requirement still lacks.
  cap: Size,            // This is the transfer credit that's still allowed.
}

pub spec fn Problem.is_about(self, courses: [Candidate]) -> Bool {
  @is_open.size == courses.size and every course in courses {
    course.fits.size == @needs.size and course.group < courses.size
  }
}

pub spec fn Problem.allows(self, courses: [Candidate], allocation: [Int?]) -> Bool {
  @is_about(courses)
    and allocation.size == courses.size
    and every at, place in allocation {
      if place is some(requirement) {
        @is_open[at] and 0 <= requirement < @needs.size and courses[at].fits[requirement]
      }
    }
    and every a in 0..courses.size {
      every b in 0..courses.size {
        if a != b and is_used(allocation, a) and is_used(allocation, b) {
          courses[a].group != courses[b].group
        }
      }
    }
    and transferred(courses, allocation) <= @cap
}

pub spec fn is_used(allocation: [Int?], at: Int) -> Bool {
  0 <= at < allocation.size and allocation[at] is not none
}

pub spec fn is_in(allocation: [Int?], at: Int, requirement: Int) -> Bool {
  0 <= at < allocation.size and allocation[at] is some(place) and place == requirement
}

pub spec fn transferred(courses: [Candidate], allocation: [Int?]) -> Int {
  range_list(0, courses.size).sum(at => if is_used(allocation, at) and courses[at].is_transfer {
    courses[at].credits
  } else {
    0
  })
}

pub spec fn credits_in(courses: [Candidate], allocation: [Int?], requirement: Int) -> Int {
  range_list(0, courses.size)
    .sum(at => if is_in(allocation, at, requirement) { courses[at].credits } else { 0 })
}

pub spec fn Problem.remaining(self, courses: [Candidate], allocation: [Int?]) -> Int {
  range_list(0, @needs.size).sum(at => max(@needs[at] - credits_in(courses, allocation, at), 0))
}

// Whether the course is placed, and its requirement would lack no more without it.
pub spec fn Problem.can_spare(self, courses: [Candidate], allocation: [Int?], at: Int) -> Bool {
  course = courses.get(at) else return false
  any requirement, need in @needs {
    is_in(allocation, at, requirement)
      and (course.credits == 0
        or credits_in(courses, allocation, requirement) - course.credits >= need)
  }
}

pub spec fn Problem.cannot_beat(self, courses: [Candidate], limit: Int) -> Bool {
  every rival: Allocation {
    if @allows(courses, rival) { @remaining(courses, rival) >= limit }
  }
}

// The same, among the allocations that make this choice for this course.
pub spec fn Problem.cannot_beat_by(
  self,
  courses: [Candidate],
  course: Size,
  choice: Int?,
  limit: Int,
) -> Bool {
  every rival: Allocation {
    if @allows(courses, rival) and course < rival.size and rival[course] == choice {
      @remaining(courses, rival) >= limit
    }
  }
}

pub spec fn Problem.open_count(self) -> Int {
  range_list(0, @is_open.size).sum(at => if @is_open[at] { 1 } else { 0 })
}

pub spec fn Problem.has_place(self, courses: [Candidate], course: Int, requirement: Int) -> Bool {
  @is_about(courses)
    and 0 <= course < courses.size
    and 0 <= requirement < @needs.size
    and @is_open[course]
    and courses[course].fits[requirement]
    and courses[course].credits > 0
    and @needs[requirement] > 0
    and (not courses[course].is_transfer or courses[course].credits <= @cap)
}

// Whether `next` is what's left once the choice is made.
pub spec fn Problem.leads_to(
  self,
  courses: [Candidate],
  course: Int,
  choice: Int?,
  next: Problem,
) -> Bool {
  @is_about(courses) and next.is_about(courses) and 0 <= course < courses.size and match choice {
    none => next.is_open == @is_open.with_item_at(course, false)
      and next.needs == @needs
      and next.cap == @cap
    some(requirement) => @has_place(courses, course, requirement)
      and next.needs.size == @needs.size
      and every at in 0..@needs.size {
        next.needs[at]
          == if at == requirement {
            max(@needs[at] - courses[course].credits, 0)
          } else {
            @needs[at]
          }
      }
      and next.cap == @cap - (if courses[course].is_transfer { courses[course].credits } else { 0 })
      and every at in 0..courses.size {
        next.is_open[at] == (@is_open[at] and courses[at].group != courses[course].group)
      }
  }
}

pub fn Candidate.transfer_credits(self) -> Size {
  if @is_transfer { @credits } else { 0 }
}

pub fn Problem.new(courses: [Candidate], needs: [Size], cap: Size) -> Problem {
  Problem { is_open: List.filled(courses.size, true), needs: copy needs, cap }
}

// Whether the course may be placed in the requirement, and would reduce what that lacks.
pub fn Problem.can_place(self, courses: [Candidate], course: Size, requirement: Size) -> Bool {
  claim if @is_about(courses) and requirement < @needs.size {
    result == @has_place(courses, course, requirement)
  }

  candidate = courses[course]
  @is_open[course]
    and candidate.fits[requirement]
    and candidate.credits > 0
    and @needs[requirement] > 0
    and candidate.transfer_credits() <= @cap
}

// The requirements that the course can be placed in.
pub fn Problem.places(self, courses: [Candidate], course: Size) -> List<Size> {
  proved require @is_about(courses)
  claim every requirement in result { @has_place(courses, course, requirement) }
  claim every requirement in 0..@needs.size {
    if @has_place(courses, course, requirement) { result.has(requirement) }
  }

  var places = List<Size>()
  for requirement in 0..@needs.size {
    if @can_place(courses, course, requirement) { places.push(requirement) }
  }

  places
}

pub fn Problem.open_courses(self) -> List<Size> {
  claim every course in result { course < @is_open.size and @is_open[course] }
  claim if result.is_empty() {
    every is_open in @is_open { not is_open }
  }

  var open = List<Size>()
  for course, is_open in @is_open {
    if is_open { open.push(course) }
  }

  open
}

// What's left once the course is placed in a requirement, or skipped if the choice is none.
pub fn Problem.after(self, courses: [Candidate], course: Size, choice: Int?) -> Problem {
  proved require @is_about(courses), if choice is some(place) { @has_place(courses, course, place) }
  claim @leads_to(courses, course, choice, result)

  var next = copy self
  next.is_open[course] = false
  requirement = choice else return next
  placed = courses[course]
  for at, other in courses {
    if other.group == placed.group { next.is_open[at] = false }
  }

  next.needs[requirement] = max(@needs[requirement] - placed.credits, 0)
  next.cap -= placed.transfer_credits()
  next
}

// Closes the courses that can't be placed anywhere.
pub fn Problem.without_useless(self, courses: [Candidate]) -> Problem {
  proved require @is_about(courses)
  claim result.is_about(courses), result.needs == @needs, result.cap == @cap
  claim every at in 0..courses.size {
    if result.is_open[at] { @is_open[at] }
  }

  claim every limit: Int {
    if result.cannot_beat(courses, limit) { @cannot_beat(courses, limit) }
  }

  var next = copy self
  for course in 0..courses.size {
    if next.is_open[course] and next.places(courses, course).is_empty() {
      spec before = next
      next = next.after(courses, course, none)
      prove every limit: Int {
        if next.cannot_beat(courses, limit) { before.cannot_beat(courses, limit) }
      } by {
        branches_cover(courses, before, course, limit)
      }
    }
  }

  next
}

pub fn nothing_placed(courses: [Candidate]) -> Allocation {
  claim result.size == courses.size, every place in result { place is none }

  List<Int?>.filled(courses.size, none)
}

// The credits of the courses that an allocation places in a requirement.
pub fn assigned(courses: [Candidate], allocation: [Int?], requirement: Size) -> Int {
  claim result == credits_in(courses, allocation, requirement)

  var total = 0
  for at, course in courses {
    if allocation[at] == requirement { total += course.credits }
  }

  total
}
