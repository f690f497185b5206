fn offers_of(pairs: [(Size, Size)]) -> List<Offer> {
  pairs.map(((credits, price)) => Offer { credits, price })
}

test "only the covers that no other beats are kept" {
  covers = Covers.new(offers_of([(3, 5), (4, 4), (0, 0), (2, 9)]), 8)
  expect covers.list.map(cover => (cover.shortfall, cover.price))
    == [(0, 18), (1, 9), (4, 4), (8, 0)]
  expect covers.offers_in(covers.list[1]) == [1, 0]
}

test "each cover is made of its offers" (pairs: List<(u8, u8)>, need: u8) {
  offers = pairs.map(((credits, price)) => Offer { credits, price })
  covers = Covers.new(offers, need)
  for cover in covers.list {
    chosen = covers.offers_in(cover)
    expect Set.of(chosen).size == chosen.size
    expect cover.price == chosen.sum(at => offers[at].price)
    expect cover.shortfall == max(need - chosen.sum(at => offers[at].credits), 0)
  }
}
