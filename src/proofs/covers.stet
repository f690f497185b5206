part of covers

proof fn last_pick(offers: [Offer], offer: Offer, picks: [Bool]) {
  claim picked_credits(offers + [offer], picks)
    == picked_credits(offers, picks)
      + (if picks.get(offers.size) == true { offer.credits } else { 0 })
  claim picked_price(offers + [offer], picks)
    == picked_price(offers, picks) + (if picks.get(offers.size) == true { offer.price } else { 0 })
}

proof fn one_more_offer(
  list: [Cover],
  longer: [Cover],
  next: [Cover],
  offers: [Offer],
  offer: Offer,
  need: Int,
) {
  require is_unbeaten(list, offers, need), is_extension(longer, list, offer)
  require rivals_all(next, list), rivals_all(next, longer)
  claim is_unbeaten(next, offers + [offer], need)

  prove every picks: List<Bool> {
    achieves(
      next,
      need - picked_credits(offers + [offer], picks),
      picked_price(offers + [offer], picks),
    )
  } by {
    last_pick(offers, offer, picks)
  }
}
