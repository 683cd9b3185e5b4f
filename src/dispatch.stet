// Dispatches one interval's bids in merit order.
part dispatch_proofs, cost_proofs

import json { Json }

// The upper bound is far beyond any power system, and keeps totals from overflowing.
pub type Megawatts = Int where 0 <= it <= 1_000_000_000

// The price of a megawatt-hour, which may be negative.
pub type Price = Decimal(2)

pub type UnitNumber = Int where it >= 1

// A game file's costs are made of these, so src/game.stet's `amount_fields` names each amount here.
pub data Block is Json { mw: Megawatts, price: Price }

// A unit as it stands when bidding has closed. Its bid is none if it has tripped.
pub data Unit { number: UnitNumber, bid: List<Block>? }

// A block, and the unit that offered it.
pub data Offer { unit: UnitNumber, mw: Megawatts, price: Price }

// An offer, and how much of it is dispatched.
pub data Award { offer: Offer, used: Megawatts }

pub data Dispatch {
  awards: List<Award>,  // in merit order
  outputs: List<Int>,   // the megawatts for each unit, in the order that the units were given
  shortfall: Int,
  marginal_price: Price?,  // that of the dearest block in use, or none if nothing is dispatched
  reserve: Reserve,
}

// The megawatts that were offered but not dispatched, and the most that one unit offered.
pub data Reserve { spare: Int, largest_unit: Int }

pub fn Dispatch.is_short_of_reserve(self) -> Bool {
  @shortfall > 0 or @reserve.spare < @reserve.largest_unit
}

pub spec fn offered(unit: Unit) -> Int {
  blocks = unit.bid else return 0
  blocks.sum(block => block.mw)
}

pub spec fn offered_below(blocks: [Block], price: Price) -> Int {
  blocks.sum(block => if block.price < price { block.mw } else { 0 })
}

pub spec fn offered_up_to(blocks: [Block], price: Price) -> Int {
  blocks.sum(block => if block.price <= price { block.mw } else { 0 })
}

spec fn blocks_of(unit: Unit) -> [Block] { unit.bid else [] }

pub spec fn have_distinct_numbers(units: [Unit]) -> Bool {
  every i in 0..units.size {
    every j in 0..i { units[i].number != units[j].number }
  }
}

spec fn offers_of(unit: Unit) -> [Offer] {
  blocks = unit.bid else return []
  blocks.map(block => Offer { unit: unit.number, mw: block.mw, price: block.price })
}

spec fn all_offers(units: [Unit]) -> [Offer] { units.flat_map(unit => offers_of(unit)) }

spec fn awarded_to(awards: [Award], unit: UnitNumber) -> Int {
  awards.sum(award => if award.offer.unit == unit { award.used } else { 0 })
}

spec fn outranks(a: Offer, b: Offer) -> Bool {
  a.price < b.price or (a.price == b.price and a.unit < b.unit)
}

pub fn dispatch(units: [Unit], demand: Megawatts) -> Dispatch {
  proved require have_distinct_numbers(units)

  // Demand is met exactly, and a shortfall is only what nobody offered.
  claim result.outputs.sum() + result.shortfall == demand
  claim result.shortfall == max(0, demand - units.sum(unit => offered(unit)))

  // Every block of every online unit is ranked, and none is used while a better one has room.
  claim is_permutation(result.awards.map(award => award.offer), all_offers(units))
  claim every award in result.awards { award.used <= award.offer.mw }
  claim every taken in result.awards {
    every better in result.awards {
      if taken.used > 0 and outranks(better.offer, taken.offer) { better.used == better.offer.mw }
    }
  }

  // A unit produces what its blocks were awarded.
  claim result.outputs.size == units.size
  claim every i, unit in units { result.outputs[i] == awarded_to(result.awards, unit.number) }

  // That's at most what it offered, which is nothing if it has tripped.
  claim every i, unit in units { 0 <= result.outputs[i] <= offered(unit) }

  // The price is that of a block in use, and no unit has to sell for less than it asked.
  claim match result.marginal_price {
    some(price) => any award in result.awards { award.used > 0 and award.offer.price == price }
    none => result.shortfall == demand
  }

  claim every award in result.awards {
    if award.used > 0 {
      result.marginal_price is some(price) and award.offer.price <= price
    }
  }

  // The same from a team's side. It sells all that it offered below the price and nothing above it,
  // and sells at the price only after every lower unit number has sold all that it offered there.
  claim if result.marginal_price is some(price) {
    every i, unit in units {
      offered_below(blocks_of(unit), price)
        <= result.outputs[i]
        <= offered_up_to(blocks_of(unit), price)
    }
  }

  claim if result.marginal_price is some(price) {
    every i, unit in units {
      every j, rival in units {
        if rival.number < unit.number
            and result.outputs[i] > offered_below(blocks_of(unit), price) {
          result.outputs[j] == offered_up_to(blocks_of(rival), price)
        }
      }
    }
  }

  // No lower price would have bought as much.
  claim if result.marginal_price is some(price) {
    any i, unit in units { result.outputs[i] > offered_below(blocks_of(unit), price) }
  }

  // The reserve counts only what was offered.
  spec total = units.sum(unit => offered(unit))
  claim result.reserve.spare == total - result.outputs.sum()
  claim every unit in units { offered(unit) <= result.reserve.largest_unit }
  claim result.reserve.largest_unit == 0
    or any unit in units { offered(unit) == result.reserve.largest_unit }

  // It's enough exactly when the offers meet the demand, and still would without any one unit's.
  claim (not result.is_short_of_reserve())
    == (total >= demand and every lost in units { total - offered(lost) >= demand })

  awards = fill(merit_order(units), demand)
  proof awards_are_shared_out(units, awards)

  marginal_price = awards.last_where(award => award.used > 0)?.offer.price
  prove if marginal_price is some(price) { is_split_at(awards, price) }
  prove every unit in units {
    if marginal_price is some(price) { sells_at(awards, unit, price) }
  } by {
    if marginal_price is some(price) { each_sells_at(units, awards, unit, price) }
  }

  // The block that set the price belongs to some unit.
  prove every award in awards { units.any(unit => unit.number == award.offer.unit) } by {
    prove all_offers(units).has(award.offer)
  }

  served = awards.sum(award => award.used)
  Dispatch {
    awards,
    outputs: units.map(unit => output_of(awards, unit.number)),
    shortfall: demand - served,
    marginal_price,
    reserve: reserve(units, served),
  }
}

fn reserve(units: [Unit], served: Int) -> Reserve {
  claim result.spare == units.sum(unit => offered(unit)) - served
  claim every unit in units { offered(unit) <= result.largest_unit }
  claim result.largest_unit == 0 or any unit in units { offered(unit) == result.largest_unit }

  totals = units.map(unit => unit.bid?.sum(block => block.mw) else 0)
  Reserve { spare: totals.sum() - served, largest_unit: totals.max() else 0 }
}

fn Unit.offers(self) -> List<Offer> {
  claim result == offers_of(self)

  blocks = @bid else return []
  blocks.map(block => Offer { unit: @number, mw: block.mw, price: block.price })
}

// The sort is stable, so a unit's blocks at one price stay in the order that it bid them.
fn merit_order(units: [Unit]) -> List<Offer> {
  claim is_permutation(result, all_offers(units))
  claim every i in 0..result.size {
    every j in 0..i { not outranks(result[i], result[j]) }
  }

  units.flat_map(unit => unit.offers()).sorted_by(offer => (offer.price, offer.unit))
}

// Uses each offer in turn until the demand is met.
fn fill(offers: [Offer], demand: Megawatts) -> List<Award> {
  claim result.map(award => award.offer) == offers
  claim every award in result { award.used <= award.offer.mw }
  claim result.sum(award => award.used) == min(demand, offers.sum(offer => offer.mw))
  claim every i in 0..result.size {
    every j in 0..i { result[i].used == 0 or result[j].used == result[j].offer.mw }
  }

  var awards = List<Award>(), unmet = demand
  for offer in offers {
    used = min(offer.mw, unmet)
    awards.push(Award { offer, used })
    unmet -= used
  }

  awards
}

fn output_of(awards: [Award], unit: UnitNumber) -> Int {
  claim result == awarded_to(awards, unit)

  awards.sum(award => if award.offer.unit == unit { award.used } else { 0 })
}
