part of bound

// What one requirement lacks, and pays for its courses.
spec data Outlay { shortfall: Int, price: Int }

spec fn lacked(outlays: [Outlay]) -> Int { outlays.sum(outlay => outlay.shortfall) }
spec fn paid(outlays: [Outlay]) -> Int { outlays.sum(outlay => outlay.price) }

// Whether each requirement has a cover that's as good as its outlay.
spec fn are_matched(options: [Covers], outlays: [Outlay]) -> Bool {
  outlays.size == options.size and every at, outlay in outlays {
    outlay.shortfall >= 0 and achieves(options[at].list, outlay.shortfall, outlay.price)
  }
}

spec fn Budget.allows(self, options: [Covers], outlays: [Outlay]) -> Bool {
  are_matched(options, outlays) and lacked(outlays) <= @shortfall and paid(outlays) <= @price
}

spec fn cost_at_least(outlays: [Outlay], least_costs: [Int]) -> Bool {
  outlays.size == least_costs.size and every at, outlay in outlays {
    outlay.shortfall >= 0
      and outlay.price >= 0
      and least_costs[at] <= outlay.shortfall * lack_price + outlay.price
  }
}

// The requirements before and after one take at least their least costs from the budget.
proof fn split_at(options: [Covers], least_costs: [Int], outlays: [Outlay], at: Size) {
  require are_matched(options, outlays), at < options.size, least_costs.size == options.size
  require every place, covers in options {
    every cover in covers.list {
      least_costs[place] <= cover.shortfall * lack_price + cover.price
    }
  }

  spec before = outlays[..at]
  spec after = outlays[at + 1..]
  claim lacked(outlays[..at + 1]) == lacked(before) + outlays[at].shortfall
  claim paid(outlays[..at + 1]) == paid(before) + outlays[at].price
  claim lacked(outlays) == lacked(outlays[..at + 1]) + lacked(after)
  claim paid(outlays) == paid(outlays[..at + 1]) + paid(after)
  claim lacked(before) >= 0, paid(before) >= 0, lacked(after) >= 0, paid(after) >= 0
  claim least_costs[..at].sum() <= lacked(before) * lack_price + paid(before)
  claim least_costs[at + 1..].sum() <= lacked(after) * lack_price + paid(after)

  prove cost_at_least(outlays, least_costs)
}

spec fn outlays_of(
  courses: [Candidate],
  problem: Problem,
  prices: Prices,
  rival: [Int?],
) -> List<Outlay> {
  range_list(0, problem.needs.size).map(at => Outlay {
    shortfall: max(problem.needs[at] - credits_in(courses, rival, at), 0),
    price: prices.spent_by(courses, rival, at),
  })
}

// The courses that an allocation gives a requirement are one way to pick from its offers.
proof fn requirement_picks(
  courses: [Candidate],
  problem: Problem,
  prices: Prices,
  rival: Allocation,
  requirement: Size,
  offers: [Offer],
  list: [Cover],
) {
  require problem.allows(courses, rival),
    requirement < problem.needs.size,
    offers.size == courses.size
  require every at in 0..courses.size {
    offers[at].price == prices.of(courses, at)
      and offers[at].credits
        == if problem.has_place(courses, at, requirement) { courses[at].credits } else { 0 }
  }

  require covers.is_unbeaten(list, offers, problem.needs[requirement])
  claim achieves(
    list,
    problem.needs[requirement] - credits_in(courses, rival, requirement),
    prices.spent_by(courses, rival, requirement),
  )

  picks = rival.map(place => place == requirement)
  prove covers.picked_price(offers, picks) == prices.spent_by(courses, rival, requirement)
  prove every at in 0..courses.size {
    if is_in(rival, at, requirement) and problem.needs[requirement] > 0 {
      offers[at].credits == courses[at].credits
    }
  } by {
    allocation.leaving_out(courses, problem, rival, rival.with_item_at(at, none), at, requirement)
  }
}

// The courses that an allocation leaves out cover the excess, since the rest fit under the cap.
proof fn excess_picks(
  courses: [Candidate],
  problem: Problem,
  prices: Prices,
  rival: Allocation,
  offers: [Offer],
  excess: Int,
  list: [Cover],
) {
  require problem.allows(courses, rival), prices.are_for(courses), offers.size == courses.size
  require every at in 0..courses.size {
    offers[at].price == prices.transfers[at]
      and offers[at].credits
        == if problem.is_open[at] and courses[at].is_transfer { courses[at].credits } else { 0 }
  }

  require excess == max(offers.sum(offer => offer.credits) - problem.cap, 0)
  require covers.is_unbeaten(list, offers, excess)
  claim achieves(list, 0, prices.unspent(rival))

  picks = rival.map(place => place is none)
  prove covers.picked_credits(offers, picks) >= 0
  prove offers.sum(offer => offer.credits)
    == range_list(0, offers.size).sum(at => offers[at].credits)
  prove covers.picked_credits(offers, picks) + allocation.transferred(courses, rival)
    == range_list(0, offers.size).sum(at => offers[at].credits)
}

// The group prices of the used courses among the first `count`.
spec fn spent_on_groups(courses: [Candidate], groups: [Size], rival: [Int?], count: Int) -> Int {
  range_list(0, count).sum(at => group_price(courses, groups, rival, at))
}

spec fn group_price(courses: [Candidate], groups: [Size], rival: [Int?], at: Int) -> Int {
  course = courses.get(at) else return 0
  if is_used(rival, at) { groups.get(course.group) else 0 } else { 0 }
}

// No group is paid for twice. The induction makes the last course's group free for the others.
proof fn groups_are_paid_once(
  courses: [Candidate],
  problem: Problem,
  groups: [Size],
  rival: [Int?],
  count: Int,
) {
  require problem.allows(courses, rival), groups.size == courses.size, 0 <= count <= courses.size
  decreases count
  claim spent_on_groups(courses, groups, rival, count) <= groups.sum()

  if count > 0 {
    last = count - 1
    if is_used(rival, last) {
      others = groups.with_item_at(courses[last].group, 0)
      groups_are_paid_once(courses, problem, others, rival, last)
    } else {
      groups_are_paid_once(courses, problem, groups, rival, last)
    }
  }
}

proof fn paid_by_one(rival: [Int?], at: Int, price: Int, count: Int) {
  require count >= 0
  decreases count
  claim range_list(0, count).sum(place => if is_in(rival, at, place) { price } else { 0 })
    == if 0 <= at < rival.size and rival[at] is some(place) and 0 <= place < count {
      price
    } else {
      0
    }

  if count > 0 { paid_by_one(rival, at, price, count - 1) }
}

// Each used course is paid for by just one requirement.
proof fn total_spent(courses: [Candidate], problem: Problem, prices: Prices, rival: [Int?]) {
  require problem.allows(courses, rival)
  claim range_list(0, problem.needs.size).sum(place => prices.spent_by(courses, rival, place))
    == range_list(0, courses.size)
      .sum(at => if is_used(rival, at) { prices.of(courses, at) } else { 0 })

  prove every at in range_list(0, courses.size) {
    (if is_used(rival, at) { prices.of(courses, at) } else { 0 })
      == range_list(0, problem.needs.size)
        .sum(place => if is_in(rival, at, place) { prices.of(courses, at) } else { 0 })
  } by {
    paid_by_one(rival, at, prices.of(courses, at), problem.needs.size)
  }

  sum_by_rows_or_columns(
    range_list(0, problem.needs.size),
    range_list(0, courses.size),
    (place, at) => if is_in(rival, at, place) { prices.of(courses, at) } else { 0 },
    place => prices.spent_by(courses, rival, place),
    at => if is_used(rival, at) { prices.of(courses, at) } else { 0 },
  )
}

// A real allocation is one way for the requirements to share the money.
proof fn rival_outlays(
  courses: [Candidate],
  problem: Problem,
  prices: Prices,
  rival: [Int?],
  options: [Covers],
) {
  require problem.allows(courses, rival), prices.are_for(courses)
  require options.size == problem.needs.size,
    every at, covers in options {
      achieves(
        covers.list,
        problem.needs[at] - credits_in(courses, rival, at),
        prices.spent_by(courses, rival, at),
      )
    }

  spec outlays = outlays_of(courses, problem, prices, rival)
  claim are_matched(options, outlays), lacked(outlays) == problem.remaining(courses, rival)
  claim paid(outlays) <= prices.groups.sum() + prices.transfers.sum() - prices.unspent(rival)

  total_spent(courses, problem, prices, rival)
  groups_are_paid_once(courses, problem, prices.groups, rival, courses.size)
  prove range_list(0, courses.size)
        .sum(at => if is_used(rival, at) { prices.of(courses, at) } else { 0 })
      + prices.unspent(rival)
    == spent_on_groups(courses, prices.groups, rival, courses.size)
      + range_list(0, courses.size).sum(at => prices.transfers[at])
}

spec fn is_multiple(amount: Int, step: Int) -> Bool {
  if step == 0 { amount == 0 } else { amount % step == 0 }
}

spec fn divides_all(courses: [Candidate], problem: Problem, step: Int) -> Bool {
  step > 0
    and problem.is_about(courses)
    and every need in problem.needs { need % step == 0 }
    and every at in 0..courses.size {
      if problem.is_open[at] { courses[at].credits % step == 0 }
    }
}

proof fn sum_is_multiple(amounts: [Int], step: Int) {
  require step > 0, every amount in amounts { amount % step == 0 }
  claim amounts.sum() % step == 0
}

proof fn remaining_is_multiple(courses: [Candidate], problem: Problem, rival: [Int?], step: Int) {
  require problem.allows(courses, rival), divides_all(courses, problem, step)
  claim problem.remaining(courses, rival) % step == 0

  prove every place in 0..problem.needs.size {
    max(problem.needs[place] - credits_in(courses, rival, place), 0) % step == 0
  } by {
    credits = range_list(0, courses.size)
      .map(at => if is_in(rival, at, place) { Int(courses[at].credits) } else { 0 })
    sum_is_multiple(credits, step)
  }

  shortfalls = range_list(0, problem.needs.size)
    .map(at => max(problem.needs[at] - credits_in(courses, rival, at), 0))
  sum_is_multiple(shortfalls, step)
}
