test "a course that a larger one makes needless is left out" {
  courses = [
    Candidate { credits: 100, is_transfer: false, group: 0, fits: [true] },
    Candidate { credits: 400, is_transfer: false, group: 1, fits: [true] },
  ]
  expect from_shares(courses, Problem.new(courses, [400], 0), [[0.9], [0.1]])
    == Guess { allocation: [none, 0], remaining: 0 }
}
