// The rules that hold from an interval's events right through to its accounts.
part of settlement

import ./bidding { Event }
import ./game { Players }
import ./protocol { Forecast }

// The revenues add up to the clearing price times the megawatts served, and a tripped unit earns
// nothing.
pub proof fn revenues_add_up(game: Game, forecast: Forecast, events: [Event]) {
  claim if market.clear(game, forecast, events) returns outcome {
    if settle(game, outcome) returns accounts {
      accounts.sum(account => account.revenue)
          == (outcome.clearing_price else 0).units * (forecast.demand - outcome.dispatch.shortfall)
        and every i, account in accounts {
          if outcome.standings[i].1 is :tripped(_) {
            account.revenue == 0 and account.profit() <= 0
          }
        }
    }
  }

  if market.clear(game, forecast, events) returns outcome {
    if settle(game, outcome) returns accounts {
      price = (outcome.clearing_price else 0).units

      // The megawatts add up to those served, and each is paid the same price.
      prove accounts.sum(account => account.mwh) == forecast.demand - outcome.dispatch.shortfall
      prove every account in accounts { account.revenue == price * account.mwh }
      sum_scaled(accounts, price, account => account.mwh, account => account.revenue)
    }
  }
}

// If every team bids just its costs and none trips, every gain is 0.00.
pub proof fn bidding_costs_gains_nothing(game: Game, forecast: Forecast, events: [Event]) {
  claim if market.clear(game, forecast, events) returns outcome {
    if settle(game, outcome) returns accounts {
      if all_bid_their_costs(game, outcome) {
        every account in accounts { account.gain() == 0 }
      }
    }
  }

  if market.clear(game, forecast, events) returns outcome {
    if all_bid_their_costs(game, outcome) {
      outputs = outcome.instructions.map(instruction => instruction.mw)
      prove range_list(0, game.units.size).sum(i => outcome.offered_by(i))
        == game.units.sum(player => player.capacity_mw)
      prove is_at_cost(game.units, forecast.demand, outputs, outcome.dispatch.marginal_price)
      prove outcome.dispatch.is_short_of_reserve() == is_short_at_cost(game.units, forecast.demand)
    }
  }
}

spec fn costs_of(player: Player) -> [Block] {
  player.cost else [Block { mw: player.capacity_mw, price: 0 }]
}

// The blocks may be in any order, and split or joined, so long as each price has the same
// megawatts.
spec fn all_bid_their_costs(game: Game, outcome: Outcome) -> Bool {
  every i, player in game.units {
    outcome.standings.get(i) is some((_, :bid(_)))
      and outcome.offered_by(i) == player.capacity_mw
      and every price: Price {
        offered_below(outcome.blocks(i), price) == offered_below(costs_of(player), price)
          and offered_up_to(outcome.blocks(i), price) == offered_up_to(costs_of(player), price)
      }
  }
}

// The output takes all of the blocks below some price, and the rest of its megawatts at that price.
spec fn is_least_cost(cost: Int, blocks: [Block], mw: Int) -> Bool {
  if mw == 0 { return cost == 0 }
  any price: Price {
    offered_below(blocks, price) <= mw <= offered_up_to(blocks, price)
      and cost == value_below(blocks, price) + (mw - offered_below(blocks, price)) * price.units
  }
}

// Whether the dispatch rules allow these outputs and this price, when every unit bids its costs.
spec fn is_at_cost(players: [Player], demand: Int, outputs: [Int], marginal_price: Price?) -> Bool {
  outputs.size == players.size
    and outputs.sum() == min(demand, players.sum(player => player.capacity_mw))
    and (every output in outputs { output >= 0 })
    and (marginal_price is none) == (outputs.sum() == 0)
    and if marginal_price is some(price) { is_sold_at(players, outputs, price) }
}

// Whether the reserve is short when every unit offers its whole capacity.
spec fn is_short_at_cost(players: [Player], demand: Int) -> Bool {
  total = players.sum(player => player.capacity_mw)
  total < demand or any lost in players { total - lost.capacity_mw < demand }
}

spec fn is_sold_at(players: [Player], outputs: [Int], price: Price) -> Bool {
  outputs.size == players.size
    and (every i, player in players {
      offered_below(costs_of(player), price) <= outputs[i] <= offered_up_to(costs_of(player), price)
    })
    and (any i, player in players { outputs[i] > offered_below(costs_of(player), price) })
    and every i, player in players {
      every j, rival in players {
        if rival.number < player.number and outputs[i] > offered_below(costs_of(player), price) {
          outputs[j] == offered_up_to(costs_of(rival), price)
        }
      }
    }
}

// Those rules leave no choice of outputs or price.
proof fn is_unique(
  players: Players,
  demand: Int,
  a: [Int],
  a_price: Price?,
  b: [Int],
  b_price: Price?,
) {
  require is_at_cost(players, demand, a, a_price), is_at_cost(players, demand, b, b_price)
  claim a == b and a_price == b_price

  if a_price is some(p) and b_price is some(q) {
    has_no_higher_price(players, a, p, b, q)
    has_no_higher_price(players, b, q, a, p)
    prove (every i in 0..a.size { a[i] <= b[i] }) or (every i in 0..a.size { b[i] <= a[i] })
  }

  equal_if_none_is_less(a, b)
}

proof fn has_no_higher_price(players: [Player], a: [Int], p: Price, b: [Int], q: Price) {
  require is_sold_at(players, a, p), is_sold_at(players, b, q), a.sum() == b.sum()
  claim q <= p

  if p < q {
    prove every player in players {
      offered_up_to(costs_of(player), p) <= offered_below(costs_of(player), q)
    }

    // At the higher price every unit would sell at least as much, and one would sell more.
    prove every i in 0..a.size { a[i] <= b[i] }
    equal_if_none_is_less(a, b)
  }
}

proof fn equal_if_none_is_less(a: [Int], b: [Int]) {
  require a.size == b.size
  claim if every i in 0..a.size { a[i] <= b[i] } {
    a.sum() <= b.sum() and (a.sum() < b.sum() or a == b)
  }
}
