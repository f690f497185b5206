// A knapsack: the cheapest ways to cover a need with whole courses, when each course has a price.
part proofs/covers

pub data Offer { credits: Size, price: Size }

// A set of offers, with what it leaves of the need and what it costs.
pub type Cover { pub readonly shortfall: Size, pub readonly price: Size, last_step: Size? = none }

// Covers share their lists of offers, which are linked backward through these.
type Step { offer: Size, previous: Size? }

// The list only keeps covers that no other beats, and runs from the dearest to the cheapest.
pub type Covers { pub readonly list: List<Cover>, steps: List<Step> = [] }
  claim are_linked_backward(@steps)

pub spec fn picked_credits(offers: [Offer], picks: [Bool]) -> Int {
  range_list(0, offers.size).sum(at => if picks.get(at) == true { offers[at].credits } else { 0 })
}

pub spec fn picked_price(offers: [Offer], picks: [Bool]) -> Int {
  range_list(0, offers.size).sum(at => if picks.get(at) == true { offers[at].price } else { 0 })
}

// Whether some cover leaves no more than this shortfall, for no more than this price.
pub spec fn achieves(list: [Cover], shortfall: Int, price: Int) -> Bool {
  any cover in list {
    cover.shortfall <= max(shortfall, 0) and cover.price <= price
  }
}

// Whether the list does as well as every way to pick from the offers.
pub spec fn is_unbeaten(list: [Cover], offers: [Offer], need: Int) -> Bool {
  every picks: List<Bool> {
    achieves(list, need - picked_credits(offers, picks), picked_price(offers, picks))
  }
}

spec fn are_linked_backward(steps: [Step]) -> Bool {
  every at, step in steps { (step.previous else -1) < at }
}

spec fn end_before(list: [Cover], step_count: Int) -> Bool {
  every cover in list { (cover.last_step else -1) < step_count }
}

spec fn rivals_all(list: [Cover], others: [Cover]) -> Bool {
  every other in others { achieves(list, other.shortfall, other.price) }
}

spec fn is_extension(longer: [Cover], list: [Cover], offer: Offer) -> Bool {
  longer.size == list.size and every at in 0..list.size {
    longer[at].shortfall == max(list[at].shortfall - offer.credits, 0)
      and longer[at].price == list[at].price + offer.price
  }
}

pub fn Covers.new(offers: [Offer], need: Size) -> Covers {
  claim is_unbeaten(result.list, offers, need)

  var list: List<Cover> = [Cover { shortfall: need, price: 0 }], steps = List<Step>()
  for at, offer in offers {
    invariant is_unbeaten(list, offers[..at], need)

    // A new step only points to an older one, which is why `offers_in` ends.
    invariant are_linked_backward(steps), end_before(list, steps.size)

    if offer.credits == 0 { continue }

    longer = extended(list, offer, at, edit steps)
    next = merged(list, longer)
    proof one_more_offer(list, longer, next, offers[..at], offer, need)
    list = next
  }

  Covers { list, steps }
}

// The positions of the offers that make up one of these covers.
pub fn Covers.offers_in(self, cover: Cover) -> List<Size> {
  var offers = List<Size>(), next = cover.last_step
  while next is some(at) {
    decreases (next else -1) + 1

    offers.push(@steps[at].offer)
    next = @steps[at].previous
  }

  offers
}

pub fn Cover.of_nothing() -> Cover { Cover { shortfall: 0, price: 0 } }

// The best totals of a cover from each list. They don't record their offers.
pub fn sums(first: [Cover], second: [Cover]) -> List<Cover> {
  claim every b in second {
    every a in first {
      achieves(result, a.shortfall + b.shortfall, a.price + b.price)
    }
  }

  var totals = List<Cover>()
  for b in second {
    with_b =
      first.map(a => Cover { shortfall: a.shortfall + b.shortfall, price: a.price + b.price })
    totals = merged(totals, with_b)
  }

  totals
}

fn extended(list: [Cover], offer: Offer, at: Size, edit steps: List<Step>) -> List<Cover> {
  proved require are_linked_backward(steps), end_before(list, steps.size)
  claim is_extension(result, list, offer)
  claim are_linked_backward(steps), end_before(list, steps.size), end_before(result, steps.size)

  var longer = List<Cover>()
  longer.reserve(list.size)
  for cover in list {
    longer.push(Cover {
      shortfall: max(cover.shortfall - offer.credits, 0),
      price: cover.price + offer.price,
      last_step: steps.size,
    })

    steps.push(Step { offer: at, previous: cover.last_step })
  }

  longer
}

fn merged(first: [Cover], second: [Cover]) -> List<Cover> {
  claim rivals_all(result, first), rivals_all(result, second)
  claim every cover in result { first.has(cover) or second.has(cover) }

  var kept = List<Cover>(), i = 0, j = 0
  kept.reserve(first.size + second.size)
  while i < first.size or j < second.size {
    if j == second.size or (i < first.size and first[i].shortfall <= second[j].shortfall) {
      keep(edit kept, first[i])
      i += 1
    } else {
      keep(edit kept, second[j])
      j += 1
    }
  }

  kept
}

// Covers arrive in order of their shortfalls, so only the last one needs comparing.
fn keep(edit kept: List<Cover>, cover: Cover) {
  claim achieves(kept, cover.shortfall, cover.price)
  claim every other in kept { other == cover or (old kept).has(other) }
  claim every shortfall: Size {
    every price: Size {
      if achieves(old kept, shortfall, price) { achieves(kept, shortfall, price) }
    }
  }

  if kept.last() is some(last) {
    if last.is_as_good_as(cover) { return }
    if cover.is_as_good_as(last) { kept.truncate(kept.size - 1) }
  }

  kept.push(cover)
}

fn Cover.is_as_good_as(self, other: Cover) -> Bool {
  @shortfall <= other.shortfall and @price <= other.price
}
