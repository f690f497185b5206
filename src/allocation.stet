// The allocation problem in plain numbers, with no dates or names. Courses and requirements are
// known by their positions, and credits are counted in hundredths.

pub data Candidate {
  credits: Size,
  is_transfer: Bool,
  group: Size,       // Equivalent courses share a group, which is the position of one of them.
  fits: List<Bool>,  // This says, for each requirement, whether the course may count toward it.
}

// For each course, the requirement that it counts toward, if any. So none can count twice.
pub type Allocation = List<Int?>

// What's left to decide. Placing or skipping a course gives a smaller problem of the same form.
pub data Problem {
  is_open: List<Bool>,  // This says, for each course, whether it may still be placed.
  needs: List<Size>,    // These are the credits that each requirement still lacks.
  cap: Size,            // This is the transfer credit that's still allowed.
}

pub fn Candidate.transfer_credits(self) -> Size {
  if @is_transfer { @credits } else { 0 }
}

pub fn Problem.new(courses: [Candidate], needs: [Size], cap: Size) -> Problem {
  Problem { is_open: List.filled(courses.size, true), needs: copy needs, cap }
}

// Whether the course may be placed in the requirement, and would reduce what that lacks.
pub fn Problem.can_place(self, courses: [Candidate], course: Size, requirement: Size) -> Bool {
  candidate = courses[course]
  @is_open[course]
    and candidate.fits[requirement]
    and candidate.credits > 0
    and @needs[requirement] > 0
    and candidate.transfer_credits() <= @cap
}

// The requirements that the course can be placed in.
pub fn Problem.places(self, courses: [Candidate], course: Size) -> List<Size> {
  var places = List<Size>()
  for requirement in 0..@needs.size {
    if @can_place(courses, course, requirement) { places.push(requirement) }
  }

  places
}

pub fn Problem.open_courses(self) -> List<Size> {
  var open = List<Size>()
  for course, is_open in @is_open {
    if is_open { open.push(course) }
  }

  open
}

// What's left once the course is placed in a requirement, or skipped if the choice is none.
pub fn Problem.after(self, courses: [Candidate], course: Size, choice: Int?) -> Problem {
  var next = copy self
  next.is_open[course] = false
  requirement = choice else return next
  placed = courses[course]
  for at, other in courses {
    if other.group == placed.group { next.is_open[at] = false }
  }

  next.needs[requirement] = max(@needs[requirement] - placed.credits, 0)
  next.cap -= placed.transfer_credits()
  next
}

// Closes the courses that can't be placed anywhere.
pub fn Problem.without_useless(self, courses: [Candidate]) -> Problem {
  var next = copy self
  for course in 0..courses.size {
    if @places(courses, course).is_empty() { next.is_open[course] = false }
  }

  next
}

pub fn nothing_placed(courses: [Candidate]) -> Allocation { List<Int?>.filled(courses.size, none) }

// The credits of the courses that an allocation places in a requirement.
pub fn assigned(courses: [Candidate], allocation: [Int?], requirement: Size) -> Int {
  var total = 0
  for at, course in courses {
    if allocation[at] == requirement { total += course.credits }
  }

  total
}
