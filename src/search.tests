import random
import ./model { Sample, home, random_sample, transfer }

fn solve(courses: [Candidate], needs: [Size], cap: Size) -> Allocation {
  best_allocation(courses, Problem.new(courses, needs, cap))
}

test "a course that fits twice goes where nothing else can" {
  courses = [home(0, 300, [true, true]), home(1, 300, [true, false])]
  expect solve(courses, [300, 300], 0) == [1, 0]
}

test "a large course isn't wasted on a small requirement" {
  courses = [home(0, 400, [true, true]), home(1, 300, [true, true]), home(2, 300, [true, true])]
  expect solve(courses, [600, 400], 0) == [1, 0, 0]
}

test "two small transfers make better use of the cap than a large one" {
  courses = [transfer(0, 400, [true]), transfer(1, 300, [true]), transfer(2, 300, [true])]
  expect solve(courses, [1200], 600) == [none, 0, 0]
}

test "the smaller of two equivalents counts if it frees the cap" {
  courses = [transfer(0, 400, [true]), home(0, 300, [true]), transfer(2, 400, [true])]
  expect solve(courses, [1200], 400) == [none, 0, 0]
}

test "there may be no courses, or no requirements" {
  expect solve([], [300], 0) == []
  expect solve([home(0, 300, [])], [], 0) == [none]
}

test "no allocation leaves fewer credits" (seed: u64) {
  sample = random_sample(seed, each(3, 7), each(1, 3))
  found = solve(sample.courses, sample.needs, sample.cap)
  expect found.size == sample.courses.size
  expect sample.score(found) == sample.fewest()
}

// The first guess is nearly always best in a small sample. These are large enough to need branches.
test "no allocation leaves fewer credits in larger samples" {
  set_time_limit(120s)
  for seed in 0..200 {
    sample = random_sample(u64(seed), 11, 4)
    found = solve(sample.courses, sample.needs, sample.cap)
    expect sample.score(found) == sample.fewest_by_outcomes()
  }
}

test "a course that a larger one makes needless is left out" {
  courses = [transfer(0, 100, [true]), home(1, 400, [true])]
  expect without_spares(courses, Problem.new(courses, [400], 100), [0, 0]) == [none, 0]
}

test "a course with no credits is left out" {
  courses = [home(0, 0, [true])]
  expect without_spares(courses, Problem.new(courses, [400], 0), [0]) == [none]
}

// The floor for these is too low, so only branching shows what's best.
fn knot() -> Sample {
  courses: List<Candidate> = [
    home(0, 200, [true, false, false]),
    home(1, 300, [true, true, false]),
    home(2, 400, [true, false, true]),
    home(3, 300, [true, false, false]),
    transfer(4, 267, [false, false, true]),
    home(0, 200, [true, true, false]),
    transfer(3, 267, [true, true, false]),
    home(3, 300, [false, false, true]),
    home(8, 300, [true, true, false]),
  ]
  Sample { courses, needs: [500, 1000, 400], cap: 500 }
}

test "a small knot among many easy courses doesn't stall the search" {
  var sample = knot(), rng = random.new(1)
  sample.needs.grow_by(8, 900)
  for edit course in sample.courses { course.fits.grow_by(8, false) }
  for _ in 0..40 {
    fits = List.filled_by(11, requirement => requirement >= 3 and rng.below(2) == 0)
    sample.courses.push(home(sample.courses.size, 300 + 100 * rng.below(3), fits))
  }

  expect sample.score(solve(sample.courses, sample.needs, sample.cap)) == knot().fewest()
}

// The cap is just what's needed, and the fourth requirement's courses can't make exactly 4 credits.
test "transfers in thirds of a credit don't stall the search" {
  departments: List<(List<Size>, List<Size>)> = [
    ([0, 1, 6, 7], [133, 133, 267, 267, 300, 300, 300, 333]),
    ([0, 6, 7], [100, 100, 133, 200, 267, 300, 300, 300, 300, 333]),
    ([1, 7], [133, 133, 200, 300, 333]),
    ([2, 4, 7], [100, 100, 267, 267, 333, 333, 400, 400]),
    ([2, 5, 7], [133, 200, 300, 300, 333]),
    ([3, 7], [133, 200, 300, 333]),
    ([4, 7], [100, 133]),
    ([5, 7], [100, 133, 200, 267, 300, 300, 300, 400]),
  ]
  var sample = Sample { courses: [], needs: [1200, 400, 400, 400, 400, 1200, 1200, 800], cap: 6000 }
  for (places, sizes) in departments {
    fits = List.filled_by(8, requirement => places.has(requirement))
    for credits in sizes {
      sample.courses.push(transfer(sample.courses.size, credits, fits))
    }
  }

  expect sample.score(solve(sample.courses, sample.needs, sample.cap)) == 33
}

fn ranges_so_far() -> List<(Int, Int)> {
  Progress.narrow.calls.map(call => (call.args.low, call.args.high))
}

test "the ranges close in on the answer, from all that's needed" (seed: u64) {
  sample = random_sample(seed, 11, 4)
  answer = sample.score(solve(sample.courses, sample.needs, sample.cap)) else panic("it's lawful")
  ranges = ranges_so_far()
  expect ranges[0] == (0, sample.needs.sum())
  expect ranges.map(((low, _)) => low).is_sorted() and ranges.map(((_, high)) => -high).is_sorted()
  expect ranges.last() is some((low, high)) and low <= answer and high == answer
}

test "the range narrows with each better allocation, and with the floor" {
  sample = knot()
  _ = solve(sample.courses, sample.needs, sample.cap)
  expect ranges_so_far() == [(0, 1900), (0, 500), (300, 500), (300, 300)]
}
