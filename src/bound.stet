// A floor under the credits that any allocation leaves, by Lagrangian relaxation.
//
// Put a price on each course, and let every requirement buy whichever courses suit it, as if it
// were alone. It pays for those, and for each credit that it still lacks. A real allocation costs
// the requirements at least that much, and there's a limit to what it can spend on courses, so the
// rest has to be credits lacking. That holds for any prices. Good ones just give a higher floor.
part proofs/bound

import ./allocation { Allocation, Candidate, Problem, credits_in, is_in, is_used }
import ./covers { Cover, Covers, Offer, achieves }

// This is the price of lacking a hundredth of a credit. It's large so that prices can be whole.
pub const lack_price = 65_536

// A course costs its group's price, and its own price for using the transfer cap.
pub data Prices { groups: List<Size>, transfers: List<Size> }

pub fn Prices.are_for(self, courses: [Candidate]) -> Bool {
  @groups.size == courses.size and @transfers.size == courses.size
}

// What an allocation has one requirement pay for its courses.
pub spec fn Prices.spent_by(
  self,
  courses: [Candidate],
  allocation: [Int?],
  requirement: Int,
) -> Int {
  range_list(0, courses.size)
    .sum(at => if is_in(allocation, at, requirement) { @of(courses, at) } else { 0 })
}

pub spec fn Prices.of(self, courses: [Candidate], at: Int) -> Int {
  course = courses.get(at) else return 0
  (@groups.get(course.group) else 0) + (@transfers.get(at) else 0)
}

// The transfer prices of the courses that an allocation leaves out.
pub spec fn Prices.unspent(self, allocation: [Int?]) -> Int {
  range_list(0, @transfers.size).sum(at => if is_used(allocation, at) { 0 } else { @transfers[at] })
}

pub fn floor(courses: [Candidate], problem: Problem, prices: Prices) -> Int {
  proved require problem.is_about(courses)
  require prices.are_for(courses)
  claim problem.cannot_beat(courses, result)

  var least_cost = 0
  for requirement in 0..problem.needs.size {
    invariant every rival: Allocation {
      if problem.allows(courses, rival) {
        least_cost <= cost_up_to(courses, problem, prices, rival, requirement)
      }
    }

    covers = requirement_covers(courses, problem, prices, requirement)
    least_cost += cost(cheapest(covers))
  }

  unspent = cheapest_complete(excess_covers(courses, problem, prices)).price
  most_spent = prices.groups.sum() + prices.transfers.sum() - unspent
  step = common_step(courses, problem)
  least = (least_cost - most_spent).ceil_div(lack_price)
  prove every rival: Allocation {
    if problem.allows(courses, rival) { least <= problem.remaining(courses, rival) }
  } by {
    total_cost(courses, problem, prices, rival)
  }

  rounded = least.ceil_div(step) * step
  prove every rival: Allocation {
    if problem.allows(courses, rival) { rounded <= problem.remaining(courses, rival) }
  } by {
    remaining_is_multiple(courses, problem, rival, step)
    rounding_up(least, problem.remaining(courses, rival), step)
  }

  rounded
}

// The ways for one requirement to buy courses.
pub fn requirement_covers(
  courses: [Candidate],
  problem: Problem,
  prices: Prices,
  requirement: Size,
) -> Covers {
  require prices.are_for(courses)
  claim every rival: Allocation {
    if problem.allows(courses, rival) {
      achieves(
        result.list,
        problem.needs[requirement] - credits_in(courses, rival, requirement),
        prices.spent_by(courses, rival, requirement),
      )
    }
  }

  offers = List.filled_by(courses.size, at => Offer {
    credits: if problem.can_place(courses, at, requirement) { courses[at].credits } else { 0 },
    price: prices.groups[courses[at].group] + prices.transfers[at],
  })

  found = Covers.new(offers, problem.needs[requirement])
  prove every rival: Allocation {
    if problem.allows(courses, rival) {
      achieves(
        found.list,
        problem.needs[requirement] - credits_in(courses, rival, requirement),
        prices.spent_by(courses, rival, requirement),
      )
    }
  } by {
    requirement_picks(courses, problem, prices, rival, requirement, offers, found.list)
  }

  found
}

// The ways to leave out transfer courses, to cover the credits by which they exceed the cap.
pub fn excess_covers(courses: [Candidate], problem: Problem, prices: Prices) -> Covers {
  require prices.are_for(courses)
  claim every rival: Allocation {
    if problem.allows(courses, rival) { achieves(result.list, 0, prices.unspent(rival)) }
  }

  offers = List.filled_by(courses.size, at => Offer {
    credits: if problem.is_open[at] { courses[at].transfer_credits() } else { 0 },
    price: prices.transfers[at],
  })

  excess = max(offers.sum(offer => offer.credits) - problem.cap, 0)
  found = Covers.new(offers, excess)
  prove every rival: Allocation {
    if problem.allows(courses, rival) { achieves(found.list, 0, prices.unspent(rival)) }
  } by {
    excess_picks(courses, problem, prices, rival, offers, excess, found.list)
  }

  found
}

pub fn cheapest(covers: Covers) -> Cover {
  claim every cover in covers.list {
    result.shortfall * lack_price + result.price <= cover.shortfall * lack_price + cover.price
  }

  covers.list.min_by(cover => cost(cover)) else panic("there's always a cover")
}

pub fn cheapest_complete(covers: Covers) -> Cover {
  claim every cover in covers.list {
    if cover.shortfall == 0 { result.price <= cover.price }
  }

  covers.list.filter(cover => cover.shortfall == 0).min_by(cover => cover.price)
    else panic("leaving out every transfer meets any cap")
}

fn cost(cover: Cover) -> Int { cover.shortfall * lack_price + cover.price }

// Every allocation leaves a multiple of this, so a floor can be rounded up to one.
fn common_step(courses: [Candidate], problem: Problem) -> Int {
  proved require problem.is_about(courses)
  claim divides_all(courses, problem, result)

  amounts = problem.needs + List<Size>.filled_by(courses.size, at => if problem.is_open[at] {
    courses[at].credits
  } else {
    0
  })

  common_divisor(amounts)
}

fn common_divisor(amounts: [Size]) -> Int {
  claim result > 0, every amount in amounts { amount % result == 0 }

  var divisor = 0
  for done, amount in amounts {
    next = divisor.gcd(amount)
    prove every at in 0..done { is_multiple(amounts[at], next) }

    divisor = next
  }

  max(divisor, 1)
}
