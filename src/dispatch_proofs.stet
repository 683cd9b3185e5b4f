// Lemmas that relate totals over the ranked blocks to totals over the units.
part of dispatch

// Each awarded megawatt goes to exactly one unit, and no unit gets more than it offered.
proof fn awards_are_shared_out(units: [Unit], awards: [Award]) {
  require have_distinct_numbers(units)
  require is_permutation(awards.map(award => award.offer), all_offers(units))
  require every award in awards { award.used <= award.offer.mw }
  claim awards.sum(award => award.offer.mw) == units.sum(unit => offered(unit))
  claim units.sum(unit => awarded_to(awards, unit.number)) == awards.sum(award => award.used)
  claim every unit in units { 0 <= awarded_to(awards, unit.number) <= offered(unit) }

  offers_add_up(units)
  permutation_sum(awards.map(award => award.offer), all_offers(units), offer => offer.mw)
  prove every award in awards { share_of(units, award) == award.used } by {
    prove all_offers(units).has(award.offer)
    has_one_owner(units, award)
  }

  sum_by_rows_or_columns(
    units,
    awards,
    (unit, award) => if award.offer.unit == unit.number { award.used } else { 0 },
    unit => awarded_to(awards, unit.number),
    award => award.used,
  )
  prove every unit in units { 0 <= awarded_to(awards, unit.number) <= offered(unit) } by {
    within_its_offers(units, awards, unit)
  }
}

spec fn share_of(units: [Unit], award: Award) -> Int {
  units.sum(unit => if award.offer.unit == unit.number { award.used } else { 0 })
}

spec fn offered_by(offers: [Offer], unit: UnitNumber) -> Int {
  offers.sum(offer => if offer.unit == unit { offer.mw } else { 0 })
}

proof fn offers_add_up(units: [Unit]) {
  claim all_offers(units).sum(offer => offer.mw) == units.sum(unit => offered(unit))
}

proof fn has_one_owner(units: [Unit], award: Award) {
  require have_distinct_numbers(units)
  claim share_of(units, award)
    == if units.any(unit => unit.number == award.offer.unit) { award.used } else { 0 }
}

proof fn within_its_offers(units: [Unit], awards: [Award], unit: Unit) {
  require have_distinct_numbers(units), units.has(unit)
  require is_permutation(awards.map(award => award.offer), all_offers(units))
  require every award in awards { award.used <= award.offer.mw }
  claim 0 <= awarded_to(awards, unit.number) <= offered(unit)

  offers_by_number(units, unit.number)
  permutation_sum(
    awards.map(award => award.offer),
    all_offers(units),
    offer => if offer.unit == unit.number { offer.mw } else { 0 },
  )
}

proof fn offers_by_number(units: [Unit], number: UnitNumber) {
  claim offered_by(all_offers(units), number)
    == units.sum(unit => if unit.number == number { offered(unit) } else { 0 })
}
