fn online(number: UnitNumber, blocks: [(Megawatts, Price)]) -> Unit {
  Unit { number, bid: blocks.map(((mw, price)) => Block { mw, price }) }
}

fn tripped(number: UnitNumber) -> Unit { Unit { number, bid: none } }

test "the cheapest blocks are used first, and the last one sets the price" {
  outcome = dispatch([online(1, [(40, 50), (60, 10)]), online(2, [(100, 25.50)])], 130)
  expect outcome.outputs == [60, 70]
  expect outcome.awards.map(award => award.used) == [60, 70, 0]
  expect outcome.shortfall == 0
  expect outcome.marginal_price == 25.50
}

test "a tie goes to the lower unit number, wherever that unit is listed" {
  expect dispatch([online(7, [(50, 20)]), online(3, [(50, 20)])], 60).outputs == [10, 50]
}

test "a block that isn't used doesn't set the price" {
  expect dispatch([online(1, [(50, -5), (50, 90)])], 50).marginal_price == -5
  expect dispatch([online(1, [(50, 20), (0, 90)])], 80).marginal_price == 20
  expect dispatch([online(1, [(50, 20)])], 0).marginal_price is none
}

test "what the online units didn't offer is a shortfall" {
  outcome = dispatch([tripped(1), online(2, [(70, 30)])], 100)
  expect outcome.outputs == [0, 70]
  expect outcome.shortfall == 30
  expect dispatch([tripped(1)], 100).shortfall == 100
  expect dispatch([], 100).shortfall == 100
}

test "the spare megawatts have to cover all that any one unit offered, at any price" {
  units = [online(1, [(40, 10)]), online(2, [(25, 20), (25, 90)]), online(3, [(30, 30)])]
  expect dispatch(units, 70).reserve == Reserve { spare: 50, largest_unit: 50 }
  expect not dispatch(units, 70).is_short_of_reserve()
  expect dispatch(units, 71).is_short_of_reserve()
}

test "a tripped unit gives no reserve and needs none" {
  units = [tripped(1), online(2, [(100, 10)]), online(3, [(100, 10)])]
  expect dispatch(units, 50).reserve == Reserve { spare: 150, largest_unit: 100 }
  expect not dispatch(units, 50).is_short_of_reserve()
}

test "with no offers, the reserve is short unless there's no demand" {
  units = each<List<Unit>>([], [tripped(1)], [online(1, []), online(2, [(0, 10)])])
  expect dispatch(units, 5).reserve == Reserve { spare: 0, largest_unit: 0 }
  expect dispatch(units, 5).is_short_of_reserve()
  expect not dispatch(units, 0).is_short_of_reserve()
}

// These ranges are small, so that ties and exact fits are common.
type SmallQuantity = Int where 0 <= it <= 4
type SmallPrice = Int where -1 <= it <= 2
type SmallDemand = Int where 0 <= it <= 40

test "matches buying one megawatt at a time" (
  bids: List<List<(SmallQuantity, SmallPrice)>?>,
  demand: SmallDemand,
) {
  // The units are listed from the highest number down.
  var units = List<Unit>(), for_sale = List<(Int, Int, Int)>()
  for index, bid in bids {
    number = bids.size - index
    blocks = bid else {
      units.push(tripped(number))
      continue
    }

    units.push(online(number, blocks.map(((mw, cents)) => (mw, Price.units(cents)))))
    for (mw, cents) in blocks { for_sale.grow_by(mw, (cents, number, index)) }
  }

  var outputs = List.filled(units.size, 0), shortfall = 0
  var price: Price? = none
  for _ in 0..demand {
    best = for_sale.find_min_by(megawatt => megawatt) else {
      shortfall += 1
      continue
    }

    (cents, _, index) = for_sale.remove(best)
    outputs[index] += 1
    price = Price.units(cents)
  }

  outcome = dispatch(units, demand)
  expect outcome.outputs == outputs
  expect outcome.shortfall == shortfall
  expect outcome.marginal_price == price

  // The reserve is what's still for sale, and is enough if no one unit's loss causes a shortfall.
  expect outcome.reserve.spare == for_sale.size
  expect outcome.is_short_of_reserve()
    == (shortfall > 0 or units.any(lost => {
      dispatch(units.filter(unit => unit.number != lost.number), demand).shortfall > 0
    }))
}
