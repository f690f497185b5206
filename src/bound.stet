// A floor under the credits that any allocation leaves, by Lagrangian relaxation.
//
// Put a price on each course, and let every requirement buy whichever courses suit it, as if it
// were alone. There's a limit to what a real allocation can spend on courses. So it leaves no fewer
// credits than the requirements lack when they share that much money as well as they can. That
// holds for any prices. Good ones just give a higher floor.
part proofs/bound

import ./allocation { Allocation, Candidate, Problem, credits_in, is_in, is_used }
import ./covers { Cover, Covers, Offer, achieves, sums }

// This is the price of lacking a hundredth of a credit. It's large so that prices can be whole.
pub const lack_price = 65_536

// A course costs its group's price, and its own price for using the transfer cap.
pub data Prices { groups: List<Size>, transfers: List<Size> }

pub fn Prices.are_for(self, courses: [Candidate]) -> Bool {
  @groups.size == courses.size and @transfers.size == courses.size
}

// What an allocation has one requirement pay for its courses.
pub spec fn Prices.spent_by(
  self,
  courses: [Candidate],
  allocation: [Int?],
  requirement: Int,
) -> Int {
  range_list(0, courses.size)
    .sum(at => if is_in(allocation, at, requirement) { @of(courses, at) } else { 0 })
}

pub spec fn Prices.of(self, courses: [Candidate], at: Int) -> Int {
  course = courses.get(at) else return 0
  (@groups.get(course.group) else 0) + (@transfers.get(at) else 0)
}

// The transfer prices of the courses that an allocation leaves out.
pub spec fn Prices.unspent(self, allocation: [Int?]) -> Int {
  range_list(0, @transfers.size).sum(at => if is_used(allocation, at) { 0 } else { @transfers[at] })
}

// `limit` is what the caller has to beat, so no work goes into raising the floor above it.
pub fn floor(courses: [Candidate], problem: Problem, prices: Prices, limit: Int) -> Int {
  proved require problem.is_about(courses)
  require prices.are_for(courses)
  claim problem.cannot_beat(courses, result)

  options =
    List.filled_by(problem.needs.size, at => requirement_covers(courses, problem, prices, at))
  unspent = cheapest_complete(excess_covers(courses, problem, prices)).price
  most_spent = prices.groups.sum() + prices.transfers.sum() - unspent
  least = least_shortfall(options, Budget { shortfall: limit - 1, price: most_spent })
  prove every rival: Allocation {
    if problem.allows(courses, rival) { least <= problem.remaining(courses, rival) }
  } by {
    rival_outlays(courses, problem, prices, rival, options)
  }

  step = common_step(courses, problem)
  rounded = least.ceil_div(step) * step
  prove every rival: Allocation {
    if problem.allows(courses, rival) { rounded <= problem.remaining(courses, rival) }
  } by {
    remaining_is_multiple(courses, problem, rival, step)
  }

  rounded
}

// The most that the requirements may lack, and pay, between them.
type Budget { shortfall: Int, price: Int }

// Whether the cover could be part of a choice within the budget, if the rest costs at least `rest`.
fn Budget.has_room(self, cover: Cover, rest: Int) -> Bool {
  cover.shortfall <= @shortfall
    and cover.price <= @price
    and cost(cover) + rest <= @shortfall * lack_price + @price
}

// Courses have few sizes as a rule, and so few covers. With longer lists than this, adding them up
// takes longer than it saves. That can only lower the floor, and never change an answer.
const max_covers = 200

// The least that the requirements lack with one cover each, or just over the budget if none fit it.
// Blending covers is quicker, but can give a floor of 0.25 where credits come in thirds, and the
// search would then try every allocation for one that leaves less than 0.33.
fn least_shortfall(options: [Covers], budget: Budget) -> Int {
  claim every outlays: List<Outlay> {
    if are_matched(options, outlays) and paid(outlays) <= budget.price { result <= lacked(outlays) }
  }

  least_costs = options.map(covers => cost(cheapest(covers)))
  var totals: List<Cover> = [Cover.of_nothing()]
  for at, covers in options {
    invariant every outlays: List<Outlay> {
      if budget.allows(options, outlays) {
        achieves(totals, lacked(outlays[..at]), paid(outlays[..at]))
      }
    }

    earlier = least_costs[..at].sum()
    later = least_costs[at + 1..].sum()
    usable = covers.list.filter(cover => budget.has_room(cover, earlier + later))
    if max(totals.size, usable.size) > max_covers {
      return blended_shortfall(options, budget.price)
    }

    all = sums(totals, usable)
    next = all.filter(total => budget.has_room(total, later))
    prove every outlays: List<Outlay> {
      if budget.allows(options, outlays) {
        achieves(next, lacked(outlays[..at + 1]), paid(outlays[..at + 1]))
      }
    } by {
      split_at(options, least_costs, outlays, at)
    }

    totals = next
  }

  totals.map(total => Int(total.shortfall)).min() else (budget.shortfall + 1)
}

// Each requirement pays for its courses and for what it lacks. What isn't money has to be lack.
fn blended_shortfall(options: [Covers], money: Int) -> Int {
  claim every outlays: List<Outlay> {
    if are_matched(options, outlays) and paid(outlays) <= money { result <= lacked(outlays) }
  }

  least_costs = options.map(covers => cost(cheapest(covers)))
  (least_costs.sum() - money).ceil_div(lack_price)
}

// The ways for one requirement to buy courses.
pub fn requirement_covers(
  courses: [Candidate],
  problem: Problem,
  prices: Prices,
  requirement: Size,
) -> Covers {
  require prices.are_for(courses)
  claim every rival: Allocation {
    if problem.allows(courses, rival) {
      achieves(
        result.list,
        problem.needs[requirement] - credits_in(courses, rival, requirement),
        prices.spent_by(courses, rival, requirement),
      )
    }
  }

  offers = List.filled_by(courses.size, at => Offer {
    credits: if problem.can_place(courses, at, requirement) { courses[at].credits } else { 0 },
    price: prices.groups[courses[at].group] + prices.transfers[at],
  })

  found = Covers.new(offers, problem.needs[requirement])
  prove every rival: Allocation {
    if problem.allows(courses, rival) {
      achieves(
        found.list,
        problem.needs[requirement] - credits_in(courses, rival, requirement),
        prices.spent_by(courses, rival, requirement),
      )
    }
  } by {
    requirement_picks(courses, problem, prices, rival, requirement, offers, found.list)
  }

  found
}

// The ways to leave out transfer courses, to cover the credits by which they exceed the cap.
pub fn excess_covers(courses: [Candidate], problem: Problem, prices: Prices) -> Covers {
  require prices.are_for(courses)
  claim every rival: Allocation {
    if problem.allows(courses, rival) { achieves(result.list, 0, prices.unspent(rival)) }
  }

  offers = List.filled_by(courses.size, at => Offer {
    credits: if problem.is_open[at] { courses[at].transfer_credits() } else { 0 },
    price: prices.transfers[at],
  })

  excess = max(offers.sum(offer => offer.credits) - problem.cap, 0)
  found = Covers.new(offers, excess)
  prove every rival: Allocation {
    if problem.allows(courses, rival) { achieves(found.list, 0, prices.unspent(rival)) }
  } by {
    excess_picks(courses, problem, prices, rival, offers, excess, found.list)
  }

  found
}

pub fn cheapest(covers: Covers) -> Cover {
  claim every cover in covers.list {
    result.shortfall * lack_price + result.price <= cover.shortfall * lack_price + cover.price
  }

  covers.list.min_by(cover => cost(cover)) else panic("there's always a cover")
}

pub fn cheapest_complete(covers: Covers) -> Cover {
  claim every cover in covers.list {
    if cover.shortfall == 0 { result.price <= cover.price }
  }

  covers.list.filter(cover => cover.shortfall == 0).min_by(cover => cover.price)
    else panic("leaving out every transfer meets any cap")
}

fn cost(cover: Cover) -> Int { cover.shortfall * lack_price + cover.price }

// Every allocation leaves a multiple of this, so a floor can be rounded up to one.
fn common_step(courses: [Candidate], problem: Problem) -> Int {
  proved require problem.is_about(courses)
  claim divides_all(courses, problem, result)

  amounts = problem.needs + List<Size>.filled_by(courses.size, at => if problem.is_open[at] {
    courses[at].credits
  } else {
    0
  })

  common_divisor(amounts)
}

fn common_divisor(amounts: [Size]) -> Int {
  claim result > 0, every amount in amounts { amount % result == 0 }

  var divisor = 0
  for done, amount in amounts {
    next = divisor.gcd(amount)
    prove every at in 0..done { is_multiple(amounts[at], next) }

    divisor = next
  }

  max(divisor, 1)
}
