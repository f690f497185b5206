import random
import ./model { alike, random_sample }

fn floor_for(courses: [Candidate], needs: [Size], cap: Size, prices: Prices) -> Int {
  floor(courses, Problem.new(courses, needs, cap), prices, needs.sum())
}

test "the floor sees that whole courses overshoot a requirement" {
  // Eight credits are needed and nine are offered, but one requirement only gets three.
  prices = Prices { groups: List.filled(3, 100 * lack_price), transfers: List.filled(3, 0) }
  expect floor_for(alike(3, false, [true, true]), [400, 400], 0, prices) == 100
}

test "the floor sees that whole courses can't use all of the cap" {
  prices = Prices { groups: List.filled(3, 0), transfers: List.filled(3, 300 * lack_price) }
  expect floor_for(alike(3, true, [true]), [900], 800, prices) == 300
}

test "the floor doesn't blend two ways to fill a requirement" {
  // The courses make 3.33 or 4.33 credits, and only the first is within the cap.
  courses = List.filled_by(2, group => Candidate {
    credits: [333, 100][group],
    is_transfer: true,
    group,
    fits: [true],
  })

  prices = Prices { groups: [0, 0], transfers: [333 * lack_price / 2, 100 * lack_price / 2] }
  expect floor_for(courses, [400], 400, prices) == 67
}

test "no prices lift the floor above the best allocation" (seed: u64) {
  sample = random_sample(seed, 6, 3)
  var rng = random.new(seed)
  prices = Prices {
    groups: List.filled_by(6, _ => rng.below(2) * rng.below(300 * lack_price)),
    transfers: List.filled_by(6, _ => rng.below(2) * rng.below(300 * lack_price)),
  }

  expect floor_for(sample.courses, sample.needs, sample.cap, prices) <= sample.fewest()
}
