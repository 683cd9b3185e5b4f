// Lemmas for src/settlement, which finds a unit's cost by dispatching it alone on its cost blocks.
// They're part of dispatch because they rest on its private lemmas about the ranked blocks.
part of dispatch

// These two are in cents, with each megawatt at its own block's price.
pub spec fn value_as_bid(awards: [Award]) -> Int {
  awards.sum(award => award.used * award.offer.price.units)
}

pub spec fn value_below(blocks: [Block], price: Price) -> Int {
  blocks.sum(block => if block.price < price { block.mw * block.price.units } else { 0 })
}

// A unit that's dispatched by itself sells its blocks below the price, and the rest at the price.
pub proof fn values_one_unit(unit: Unit, awards: [Award], price: Price) {
  require is_permutation(awards.map(award => award.offer), all_offers([unit]))
  require is_split_at(awards, price)

  spec at_price = awarded_to(awards, unit.number) - offered_below(blocks_of(unit), price)
  claim value_as_bid(awards) == value_below(blocks_of(unit), price) + at_price * price.units

  prove every award in awards { award.offer.unit == unit.number } by {
    prove all_offers([unit]).has(award.offer)
  }

  each_sells_at([unit], awards, unit, price)
  splits_value(awards, unit.number, price)
  ranks_its_offers([unit], awards, unit, offer => if offer.price < price {
    offer.mw * offer.price.units
  } else {
    0
  })
}

proof fn splits_value(awards: [Award], unit: UnitNumber, price: Price) {
  require is_split_at(awards, price), every award in awards { award.offer.unit == unit }

  spec offers = awards.map(award => award.offer)
  claim value_as_bid(awards) - used_at(awards, unit, price) * price.units
    == total_for(offers, unit, offer => if offer.price < price {
      offer.mw * offer.price.units
    } else {
      0
    })
}
