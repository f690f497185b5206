// Advice can't make an answer wrong, so only these tests and the timings show if it gets worse.
import ./model { alike }

fn advised_floor(courses: [Candidate], needs: [Size], cap: Size) -> Int {
  problem = Problem.new(courses, needs, cap)
  bound.floor(courses, problem, advise(courses, problem).prices, needs.sum())
}

test "the prices show the credits that are lost by overshooting" {
  // Four requirements get four courses each, and the other eight are a credit short.
  expect advised_floor(alike(40, false, List.filled(12, true)), List.filled(12, 1000), 0) == 800
}

test "the prices show that only six courses fit under the cap" {
  expect advised_floor(alike(20, true, [true, true]), [1500, 1500], 2000) == 1200
}

test "the prices show that only one equivalent counts" {
  courses = alike(3, false, [true, true]).map(course => Candidate { ..course, group: 0 })
  expect advised_floor(courses, [300, 300], 0) == 300
}

test "the shares send a course where nothing else can go" {
  var courses = alike(2, false, [true, true])
  courses[1].fits[1] = false
  shares = advise(courses, Problem.new(courses, [300, 300], 0)).shares
  expect shares[0][1] > 0.99 and shares[1][0] > 0.99
}
