import ./model { home, random_sample, transfer }
import ./search { best_allocation }

// The cap has room for every transfer.
fn prefer(courses: [Candidate], needs: [Size], best: Allocation) -> Allocation {
  prefer_home(courses, Problem.new(courses, needs, 10_000), best)
}

test "a transfer stays if ours would leave more to study" {
  smaller = home(each(0, 1), 299, [true])
  expect prefer([transfer(0, 300, [true]), smaller], [each(300, 600)], [0, none]) == [0, none]
}

test "a smaller course of ours will do if the requirement is still met" {
  expect prefer([transfer(0, 400, [true]), home(1, 300, [true])], [300], [0, none]) == [none, 0]
}

test "ours only come in as they're needed" {
  courses = [
    transfer(0, 300, [true]),
    home(1, 0, [true]),
    home(2, 300, [true]),
    home(3, 300, [true]),
  ]
  expect prefer(courses, [300], [0, none, none, none]) == [none, none, 0, none]
}

test "two repeats of ours don't add up, and the larger one is found" {
  start: List<Candidate> = [transfer(0, 400, [true]), home(1, 200, [true])]
  expect prefer(start + [home(1, 200, [true])], [400], [0, none, none]) == [0, none, none]
  expect prefer(start + [home(1, 400, [true])], [400], [0, none, none]) == [none, none, 0]
}

test "ours doesn't come in beside a transfer that it repeats" {
  courses = [transfer(0, 200, [true]), transfer(1, 300, [true]), home(1, 200, [true])]
  expect prefer(courses, [500], [0, 0, none]) == [0, 0, none]
}

test "ours stays out while its equivalent counts toward another requirement" {
  courses = [
    transfer(0, 300, [true, false]),
    transfer(1, 300, [false, true]),
    home(1, 400, [true, false]),
  ]
  expect prefer(courses, [300, 300], [0, 1, none]) == [0, 1, none]
}

test "a larger repeat of ours replaces both the smaller one and a transfer" {
  courses = [transfer(0, 200, [true]), home(1, 200, [true]), home(1, 400, [true])]
  expect prefer(courses, [400], [0, 0, none]) == [none, none, 0]
}

test "a transfer that gives way frees its equivalent for an earlier requirement" {
  courses = [
    transfer(0, 300, [true, false]),
    transfer(1, 300, [false, true]),
    home(1, 300, [true, false]),
    home(3, 300, [false, true]),
  ]
  expect prefer(courses, [300, 300], [0, 1, none, none]) == [none, none, 0, 1]
}

test "one of ours that's left spare replaces a transfer elsewhere" {
  courses = [
    transfer(0, 100, [true, false]),
    transfer(1, 300, [false, true]),
    home(2, 100, [true, true]),
    home(3, 400, [false, true]),
  ]
  expect prefer(courses, [100, 400], [0, 1, 1, none]) == [none, none, 0, 1]
}

test "an allocation changes just if a transfer could be replaced, and then none can be" {
  set_time_limit(120s)
  var changed_count = 0
  for seed in 0..1000 {
    var sample = random_sample(u64(seed), 9, 1 + seed % 3)

    // With less to fill, more courses are left unused.
    for edit need in sample.needs { need /= 1 + seed % 2 }
    problem = Problem.new(sample.courses, sample.needs, sample.cap)
    best = best_allocation(sample.courses, problem)
    preferred = prefer_home(sample.courses, problem, best)
    expect sample.score(preferred) == sample.score(best)
    expect not sample.has_replaceable_transfer(preferred)
    expect (preferred != best) == sample.has_replaceable_transfer(best)
    if preferred != best { changed_count += 1 }
  }

  expect changed_count >= 100
}
