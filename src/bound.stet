// A floor under the credits that any allocation leaves, by Lagrangian relaxation.
//
// Put a price on each course, and let every requirement buy whichever courses suit it, as if it
// were alone. It pays for those, and for each credit that it still lacks. A real allocation costs
// the requirements at least that much, and there's a limit to what it can spend on courses, so the
// rest has to be credits lacking. That holds for any prices. Good ones just give a higher floor.
import ./allocation { Candidate, Problem }
import ./covers { Cover, Covers, Offer }

// This is the price of lacking a hundredth of a credit. It's large so that prices can be whole.
pub const lack_price = 65_536

// A course costs its group's price, and its own price for using the transfer cap.
pub data Prices { groups: List<Size>, transfers: List<Size> }

pub fn floor(courses: [Candidate], problem: Problem, prices: Prices) -> Int {
  var least_cost = 0
  for requirement in 0..problem.needs.size {
    covers = requirement_covers(courses, problem, prices, requirement)
    least_cost += cost(cheapest(covers))
  }

  unspent = cheapest_complete(excess_covers(courses, problem, prices)).price
  most_spent = prices.groups.sum() + prices.transfers.sum() - unspent
  step = common_step(courses, problem)
  (least_cost - most_spent).ceil_div(lack_price).ceil_div(step) * step
}

// The ways for one requirement to buy courses.
pub fn requirement_covers(
  courses: [Candidate],
  problem: Problem,
  prices: Prices,
  requirement: Size,
) -> Covers {
  offers = List.filled_by(courses.size, at => Offer {
    credits: if problem.can_place(courses, at, requirement) { courses[at].credits } else { 0 },
    price: prices.groups[courses[at].group] + prices.transfers[at],
  })

  Covers.new(offers, problem.needs[requirement])
}

// The ways to leave out transfer courses, to cover the credits by which they exceed the cap.
pub fn excess_covers(courses: [Candidate], problem: Problem, prices: Prices) -> Covers {
  offers = List.filled_by(courses.size, at => Offer {
    credits: if problem.is_open[at] { courses[at].transfer_credits() } else { 0 },
    price: prices.transfers[at],
  })

  Covers.new(offers, max(offers.sum(offer => offer.credits) - problem.cap, 0))
}

pub fn cheapest(covers: Covers) -> Cover {
  covers.list.min_by(cover => cost(cover)) else panic("there's always a cover")
}

pub fn cheapest_complete(covers: Covers) -> Cover {
  covers.list.filter(cover => cover.shortfall == 0).min_by(cover => cover.price)
    else panic("leaving out every transfer meets any cap")
}

fn cost(cover: Cover) -> Int { cover.shortfall * lack_price + cover.price }

// Every allocation leaves a multiple of this, so a floor can be rounded up to one.
fn common_step(courses: [Candidate], problem: Problem) -> Int {
  var step = 0
  for need in problem.needs { step = step.gcd(need) }
  for at, course in courses {
    if problem.is_open[at] { step = step.gcd(course.credits) }
  }

  max(step, 1)
}
