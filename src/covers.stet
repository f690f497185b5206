// A knapsack: the cheapest ways to cover a need with whole courses, when each course has a price.

pub data Offer { credits: Size, price: Size }

// A set of offers, with what it leaves of the need and what it costs.
pub type Cover { pub readonly shortfall: Size, pub readonly price: Size, last_step: Size? = none }

// Covers share their lists of offers, which are linked backward through these.
type Step { offer: Size, previous: Size? }

// The list only keeps covers that no other beats, and runs from the dearest to the cheapest.
pub type Covers { pub readonly list: List<Cover>, steps: List<Step> = [] }

pub fn Covers.new(offers: [Offer], need: Size) -> Covers {
  var list: List<Cover> = [Cover { shortfall: need, price: 0 }], steps = List<Step>()
  for at, offer in offers {
    if offer.credits > 0 { list = merged(list, extended(list, offer, at, edit steps)) }
  }

  Covers { list, steps }
}

// The positions of the offers that make up one of these covers.
pub fn Covers.offers_in(self, cover: Cover) -> List<Size> {
  var offers = List<Size>(), next = cover.last_step
  while next is some(at) {
    offers.push(@steps[at].offer)
    next = @steps[at].previous
  }

  offers
}

fn extended(list: [Cover], offer: Offer, at: Size, edit steps: List<Step>) -> List<Cover> {
  var longer = List<Cover>()
  longer.reserve(list.size)
  for cover in list {
    longer.push(Cover {
      shortfall: max(cover.shortfall - offer.credits, 0),
      price: cover.price + offer.price,
      last_step: steps.size,
    })

    steps.push(Step { offer: at, previous: cover.last_step })
  }

  longer
}

fn merged(first: [Cover], second: [Cover]) -> List<Cover> {
  var kept = List<Cover>(), i = 0, j = 0
  kept.reserve(first.size + second.size)
  while i < first.size or j < second.size {
    if j == second.size or (i < first.size and first[i].shortfall <= second[j].shortfall) {
      keep(edit kept, first[i])
      i += 1
    } else {
      keep(edit kept, second[j])
      j += 1
    }
  }

  kept
}

// Covers arrive in order of their shortfalls, so only the last one needs comparing.
fn keep(edit kept: List<Cover>, cover: Cover) {
  if kept.last() is some(last) {
    if last.is_as_good_as(cover) { return }
    if cover.is_as_good_as(last) { kept.truncate(kept.size - 1) }
  }

  kept.push(cover)
}

fn Cover.is_as_good_as(self, other: Cover) -> Bool {
  @shortfall <= other.shortfall and @price <= other.price
}
