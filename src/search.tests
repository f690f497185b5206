import ./model { random_sample }

fn home(group: Size, credits: Size, fits: [Bool]) -> Candidate {
  Candidate { credits, is_transfer: false, group, fits: copy fits }
}

fn transfer(group: Size, credits: Size, fits: [Bool]) -> Candidate {
  Candidate { ..home(group, credits, fits), is_transfer: true }
}

test "a course that fits twice goes where nothing else can" {
  courses = [home(0, 300, [true, true]), home(1, 300, [true, false])]
  expect best_allocation(courses, [300, 300], 0) == [1, 0]
}

test "a large course isn't wasted on a small requirement" {
  courses = [home(0, 400, [true, true]), home(1, 300, [true, true]), home(2, 300, [true, true])]
  expect best_allocation(courses, [600, 400], 0) == [1, 0, 0]
}

test "two small transfers make better use of the cap than a large one" {
  courses = [transfer(0, 400, [true]), transfer(1, 300, [true]), transfer(2, 300, [true])]
  expect best_allocation(courses, [1200], 600) == [none, 0, 0]
}

test "the smaller of two equivalents counts if it frees the cap" {
  courses = [transfer(0, 400, [true]), home(0, 300, [true]), transfer(2, 400, [true])]
  expect best_allocation(courses, [1200], 400) == [none, 0, 0]
}

test "there may be no courses, or no requirements" {
  expect best_allocation([], [300], 0) == []
  expect best_allocation([home(0, 300, [])], [], 0) == [none]
}

test "no allocation leaves fewer credits" (seed: u64) {
  sample = random_sample(seed, each(3, 7), each(1, 3))
  found = best_allocation(sample.courses, sample.needs, sample.cap)
  expect found.size == sample.courses.size
  expect sample.score(found) == sample.fewest()
}

// The first guess is nearly always best in a small sample. These are large enough to need branches.
test "no allocation leaves fewer credits in larger samples" {
  set_time_limit(120s)
  for seed in 0..200 {
    sample = random_sample(u64(seed), 11, 4)
    found = best_allocation(sample.courses, sample.needs, sample.cap)
    expect sample.score(found) == sample.fewest_by_outcomes()
  }
}
