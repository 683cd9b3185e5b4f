// Lemmas that relate totals over the ranked blocks to totals over the units.
part of dispatch

// Each awarded megawatt goes to exactly one unit, and no unit gets more than it offered.
proof fn awards_are_shared_out(units: [Unit], awards: [Award]) {
  require have_distinct_numbers(units)
  require is_permutation(awards.map(award => award.offer), all_offers(units))
  require every award in awards { award.used <= award.offer.mw }
  claim awards.sum(award => award.offer.mw) == units.sum(unit => offered(unit))
  claim units.sum(unit => awarded_to(awards, unit.number)) == awards.sum(award => award.used)
  claim every unit in units { 0 <= awarded_to(awards, unit.number) <= offered(unit) }

  offers_add_up(units)
  permutation_sum(awards.map(award => award.offer), all_offers(units), offer => offer.mw)
  prove every award in awards { share_of(units, award) == award.used } by {
    prove all_offers(units).has(award.offer)
    has_one_owner(units, award)
  }

  sum_by_rows_or_columns(
    units,
    awards,
    (unit, award) => if award.offer.unit == unit.number { award.used } else { 0 },
    unit => awarded_to(awards, unit.number),
    award => award.used,
  )
  prove every unit in units { 0 <= awarded_to(awards, unit.number) <= offered(unit) } by {
    within_its_offers(units, awards, unit)
  }
}

spec fn share_of(units: [Unit], award: Award) -> Int {
  units.sum(unit => if award.offer.unit == unit.number { award.used } else { 0 })
}

proof fn offers_add_up(units: [Unit]) {
  claim all_offers(units).sum(offer => offer.mw) == units.sum(unit => offered(unit))
}

proof fn has_one_owner(units: [Unit], award: Award) {
  require have_distinct_numbers(units)
  claim share_of(units, award)
    == if units.any(unit => unit.number == award.offer.unit) { award.used } else { 0 }
}

proof fn within_its_offers(units: [Unit], awards: [Award], unit: Unit) {
  require have_distinct_numbers(units), units.has(unit)
  require is_permutation(awards.map(award => award.offer), all_offers(units))
  require every award in awards { award.used <= award.offer.mw }
  claim 0 <= awarded_to(awards, unit.number) <= offered(unit)

  ranks_its_offers(units, awards, unit, offer => offer.mw)
}

// Every block below the price is used in full, and none above it is used.
spec fn is_split_at(awards: [Award], price: Price) -> Bool {
  every award in awards {
    award.used <= award.offer.mw
      and (award.offer.price >= price or award.used == award.offer.mw)
      and (award.offer.price <= price or award.used == 0)
  }
}

spec fn used_at(awards: [Award], unit: UnitNumber, price: Price) -> Int {
  claim result >= 0
  claim (result > 0) == any award in awards {
    award.offer.unit == unit and award.offer.price == price and award.used > 0
  }

  awards.sum(award => if award.offer.unit == unit and award.offer.price == price {
    award.used
  } else {
    0
  })
}

spec fn room_at(awards: [Award], unit: UnitNumber, price: Price) -> Int {
  claim result >= 0
  claim (result > 0) == any award in awards {
    award.offer.unit == unit and award.offer.price == price and award.used < award.offer.mw
  }

  awards.sum(award => if award.offer.unit == unit and award.offer.price == price {
    max(0, award.offer.mw - award.used)
  } else {
    0
  })
}

// A unit's output is all that it offered below the price, plus what's used of its blocks at it.
spec fn sells_at(awards: [Award], unit: Unit, price: Price) -> Bool {
  output = awarded_to(awards, unit.number)
  output == offered_below(blocks_of(unit), price) + used_at(awards, unit.number, price)
    and output == offered_up_to(blocks_of(unit), price) - room_at(awards, unit.number, price)
}

proof fn each_sells_at(units: [Unit], awards: [Award], unit: Unit, price: Price) {
  require have_distinct_numbers(units), units.has(unit), is_split_at(awards, price)
  require is_permutation(awards.map(award => award.offer), all_offers(units))
  claim sells_at(awards, unit, price)

  splits_by_price(awards, unit.number, price)
  ranks_its_offers(units, awards, unit, offer => if offer.price < price { offer.mw } else { 0 })
  ranks_its_offers(units, awards, unit, offer => if offer.price <= price { offer.mw } else { 0 })
}

spec fn total_for(offers: [Offer], unit: UnitNumber, amount: fn(Offer) -> Int) -> Int {
  offers.sum(offer => if offer.unit == unit { amount(offer) } else { 0 })
}

proof fn splits_by_price(awards: [Award], unit: UnitNumber, price: Price) {
  require is_split_at(awards, price)

  spec offers = awards.map(award => award.offer)
  claim awarded_to(awards, unit) - used_at(awards, unit, price)
    == total_for(offers, unit, offer => if offer.price < price { offer.mw } else { 0 })
  claim awarded_to(awards, unit) + room_at(awards, unit, price)
    == total_for(offers, unit, offer => if offer.price <= price { offer.mw } else { 0 })
}

// Any total over a unit's ranked blocks is the same as over the blocks that it bid.
proof fn ranks_its_offers(units: [Unit], awards: [Award], unit: Unit, amount: fn(Offer) -> Int) {
  require have_distinct_numbers(units), units.has(unit)
  require is_permutation(awards.map(award => award.offer), all_offers(units))
  claim total_for(awards.map(award => award.offer), unit.number, amount)
    == offers_of(unit).sum(amount)

  totals_by_number(units, unit.number, amount)

  // Ranking only reorders the blocks, which doesn't change a total.
  permutation_sum(
    awards.map(award => award.offer),
    all_offers(units),
    offer => if offer.unit == unit.number { amount(offer) } else { 0 },
  )
}

proof fn totals_by_number(units: [Unit], number: UnitNumber, amount: fn(Offer) -> Int) {
  claim total_for(all_offers(units), number, amount)
    == units.sum(unit => if unit.number == number { offers_of(unit).sum(amount) } else { 0 })
}
