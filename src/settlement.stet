// Works out what each unit earned in an interval, which counts as one hour. It uses no port.
part settlement_proofs

import ./dispatch {
  Block, Megawatts, Price, Unit, offered_below, offered_up_to, value_as_bid, value_below,
}
import ./game { Game, Player }
import ./market { Outcome }

// One interval's amounts can be far too large for a Price. These hold the sums of billions of
// intervals, even with the greatest demand and prices in each.
pub type Cents = i128

// A unit's results in one interval, or a sum of those.
pub data Account {
  trips: Int = 0,
  mwh: Int = 0,
  revenue: Cents = 0,
  cost: Cents = 0,
  penalty: Cents = 0,
  benchmark: Cents = 0,  // its profit had every unit been online and bid just its costs
}

pub fn Account.profit(self) -> Cents { @revenue - @cost - @penalty }

pub fn Account.gain(self) -> Cents { @profit() - @benchmark }

pub fn Account.add(edit self, other: Account) {
  @trips += other.trips
  @mwh += other.mwh
  @revenue += other.revenue
  @cost += other.cost
  @penalty += other.penalty
  @benchmark += other.benchmark
}

// Returns an account for each unit, in the game file's order.
pub fn settle(game: Game, outcome: Outcome) -> List<Account> {
  require outcome.instructions.size == game.units.size

  // Each unit is paid the clearing price for its dispatch, and is fined only for a trip.
  spec fine = (game.trip_penalty else 0).units
  claim result.size == game.units.size
  claim every i, instruction in outcome.instructions {
    result[i].mwh == instruction.mw
      and result[i].revenue == instruction.mw * (instruction.clearing_price else 0).units
      and result[i].trips == (if instruction.trip is none { 0 } else { 1 })
      and result[i].penalty == (if instruction.trip is none { 0 } else { fine })
  }

  // Its cost is that of its cheapest cost blocks.
  claim every i, player in game.units {
    if result[i].mwh <= player.capacity_mw {
      is_least_cost(result[i].cost, costs_of(player), result[i].mwh)
    }
  }

  // If the units were dispatched on their costs, only a penalty sets one apart from its benchmark.
  spec outputs = outcome.instructions.map(instruction => instruction.mw)
  spec price = outcome.dispatch.marginal_price
  claim if is_at_cost(game.units, outcome.forecast.demand, outputs, price)
      and outcome.dispatch.is_short_of_reserve()
        == is_short_at_cost(game.units, outcome.forecast.demand) {
    every i, account in result {
      if market.is_priced(game, outcome.dispatch, outcome.instructions[i].clearing_price) {
        account.gain() == -account.penalty
      }
    }
  }

  at_cost = game.units.map(player => bidding_its_costs(player))
  ideal = dispatch.dispatch(at_cost, outcome.forecast.demand)
  prove every i, player in game.units { dispatch.offered(at_cost[i]) == player.capacity_mw }
  prove at_cost.sum(unit => dispatch.offered(unit)) == game.units.sum(player => player.capacity_mw)
  prove is_at_cost(game.units, outcome.forecast.demand, ideal.outputs, ideal.marginal_price)
  prove ideal.is_short_of_reserve() == is_short_at_cost(game.units, outcome.forecast.demand)
  prove if is_at_cost(game.units, outcome.forecast.demand, outputs, price) {
    outputs == ideal.outputs and price == ideal.marginal_price
  } by {
    is_unique(
      game.units, outcome.forecast.demand, outputs, price, ideal.outputs, ideal.marginal_price,
    )
  }

  ideal_price = market.price_of(game, ideal)
  penalty = game.trip_penalty else 0
  List.filled_by(at_cost.size, i => {
    (instruction, ideal_mw) = (outcome.instructions[i], ideal.outputs[i])
    has_tripped = instruction.trip is not none
    Account {
      trips: Int(has_tripped),
      mwh: instruction.mw,
      revenue: value_of(instruction.mw, instruction.clearing_price),
      cost: cost_of(instruction.mw, at_cost[i]),
      penalty: if has_tripped { penalty.units } else { 0 },
      benchmark: value_of(ideal_mw, ideal_price) - cost_of(ideal_mw, at_cost[i]),
    }
  })
}

fn bidding_its_costs(player: Player) -> Unit {
  claim result.number == player.number and result.bid is some(bid) and bid == costs_of(player)

  blocks = player.cost else [Block { mw: player.capacity_mw, price: 0 }]
  Unit { number: player.number, bid: blocks }
}

fn value_of(mw: Int, price: Price?) -> Cents { i128(mw) * (price else 0).units }

// Dispatching a unit by itself, on its costs, uses its cheapest blocks first.
fn cost_of(mw: Int, at_cost: Unit) -> Cents {
  claim if at_cost.bid is some(blocks) and mw <= dispatch.offered(at_cost) {
    is_least_cost(result, blocks, mw)
  }

  plan = dispatch.dispatch([at_cost], Megawatts(mw))
  prove if at_cost.bid is some(blocks) and mw <= dispatch.offered(at_cost) {
    is_least_cost(value_as_bid(plan.awards), blocks, mw)
  } by {
    if plan.marginal_price is some(price) { dispatch.values_one_unit(at_cost, plan.awards, price) }
  }

  plan.awards.sum(award => value_of(award.used, award.offer.price))
}
