// Works out an interval's result from what the agents did. It uses no port, so a live game and a
// replay can't come to different results.
import ./bidding { Event, Standing, Window }
import ./dispatch { Block, Dispatch, Price, Unit, UnitNumber, offered_below, offered_up_to }
import ./game { Game, Interval }
import ./protocol { Forecast, Instruction }

pub data LateBid { unit: UnitNumber, for_interval: Interval, after_ms: Int }

// `standings` and `instructions` have an item for each unit, in the game file's order.
pub data Outcome {
  forecast: Forecast,
  standings: List<(UnitNumber, Standing)>,
  late_bids: List<LateBid>,
  stderr: List<(UnitNumber, Text)>,
  dispatch: Dispatch,
  clearing_price: Price?,  // what each megawatt-hour is paid, or none if nothing is dispatched
  instructions: List<Instruction>,
}

// The blocks that were accepted from the game's unit at this position.
pub spec fn Outcome.blocks(self, i: Int) -> [Block] {
  if @standings.get(i) is some((_, :bid(bid))) { bid.blocks } else { [] }
}

pub spec fn Outcome.offered_by(self, i: Int) -> Int { @blocks(i).sum(block => block.mw) }

// The rule for the clearing price, in exact cents. Keep it apart from the code in `price_of`, so
// that one slip can't change both.
pub spec fn is_priced(game: Game, plan: Dispatch, clearing_price: Price?) -> Bool {
  marginal = plan.marginal_price else return clearing_price is none
  price = clearing_price else return false
  if not plan.is_short_of_reserve() { return price == marginal }
  price.units == min(
    marginal.units + (game.scarcity_adder else 0).units,
    game.price_cap?.units else Int.max_value(),
  )
}

pub fn clear(game: Game, forecast: Forecast, events: [Event]) -> Outcome {
  // The instructions, and not just the dispatch behind them, meet the demand.
  claim result.instructions.sum(instruction => instruction.mw) + result.dispatch.shortfall
    == forecast.demand

  claim result.forecast == forecast
  claim result.standings.size == game.units.size, result.instructions.size == game.units.size
  claim every i, player in game.units {
    (unit, standing) = result.standings[i]
    instruction = result.instructions[i]
    unit == player.number
      and instruction.unit == player.number
      and instruction.interval == forecast.interval
      and 0 <= instruction.mw <= player.capacity_mw
      and (standing is :tripped(_)) == (instruction.trip is not none)
      and (standing is :bid(_) or instruction.mw == 0)
  }

  // Each unit is judged by this interval's events and the game's own deadline and cap.
  claim every i, player in game.units {
    result.standings[i].1 == bidding.standing(
      Window {
        interval: forecast.interval,
        length_ms: game.bid_window_ms,
        price_cap: game.price_cap,
      },
      player,
      events,
    )
  }

  // The dispatch follows from those standings and the demand, and from nothing else.
  claim result.dispatch == dispatch.dispatch(
    result.standings.map(((number, standing)) => unit_of(number, standing)),
    forecast.demand,
  )

  claim result.instructions.map(instruction => instruction.mw) == result.dispatch.outputs

  // Every unit is told the same price, and the reason for its own trip.
  claim every i, instruction in result.instructions {
    instruction.clearing_price == result.clearing_price
      and if result.standings[i].1 is :tripped(trip) { instruction.trip == trip.reason }
  }

  // The instructions follow from the accepted blocks. A shortfall is only what nobody offered.
  spec served = result.instructions.sum(instruction => instruction.mw)
  spec offered = range_list(0, game.units.size).sum(i => result.offered_by(i))
  claim served == min(forecast.demand, offered)
  claim (result.dispatch.marginal_price is none) == (served == 0)

  // A unit sells all that it offered below the marginal price, and nothing that it offered above
  // it.
  claim if result.dispatch.marginal_price is some(price) {
    every i, instruction in result.instructions {
      offered_below(result.blocks(i), price)
        <= instruction.mw
        <= offered_up_to(result.blocks(i), price)
    }
  }

  // It sells at that price only after every lower unit number has sold all that it offered there.
  claim if result.dispatch.marginal_price is some(price) {
    every i, instruction in result.instructions {
      every j, rival in result.instructions {
        if rival.unit < instruction.unit
            and instruction.mw > offered_below(result.blocks(i), price) {
          rival.mw == offered_up_to(result.blocks(j), price)
        }
      }
    }
  }

  // Some unit does sell at that price, so no lower one would have bought as much.
  claim if result.dispatch.marginal_price is some(price) {
    any i, instruction in result.instructions {
      instruction.mw > offered_below(result.blocks(i), price)
    }
  }

  // The clearing price is the marginal one, plus the adder if the reserve is short.
  claim is_priced(game, result.dispatch, result.clearing_price)

  // No unit is paid less than it asked, and the price never rises by more than the adder.
  claim if result.dispatch.marginal_price is some(marginal) {
    result.clearing_price is some(price)
      and 0 <= price.units - marginal.units <= (game.scarcity_adder else 0).units
  }

  // No accepted block or clearing price is above the cap.
  claim if game.price_cap is some(cap) {
    every i in 0..game.units.size {
      every block in result.blocks(i) { block.price <= cap }
    }
  }

  claim if game.price_cap is some(cap) and result.clearing_price is some(price) { price <= cap }

  // The reserve counts only what was offered.
  spec reserve = result.dispatch.reserve
  claim reserve.spare == offered - served
  claim every i in 0..game.units.size { result.offered_by(i) <= reserve.largest_unit }
  claim reserve.largest_unit == 0
    or any i in 0..game.units.size { result.offered_by(i) == reserve.largest_unit }

  // It's enough exactly when the offers meet the demand, and still would without those of any one
  // online unit.
  spec survives_any_loss = every lost in 0..game.units.size {
    if result.standings[lost].1 is :bid(_) { offered - result.offered_by(lost) >= forecast.demand }
  }

  claim result.dispatch.is_short_of_reserve()
    == not (offered >= forecast.demand and survives_any_loss)

  window = Window {
    interval: forecast.interval,
    length_ms: game.bid_window_ms,
    price_cap: game.price_cap,
  }

  var standings = List<(UnitNumber, Standing)>(), units = List<Unit>()
  for player in game.units {
    standing = bidding.standing(window, player, events)
    units.push(unit_of(player.number, standing))
    standings.push((player.number, standing))
  }

  // A bid over capacity is garbled, so no output can be over it.
  prove every i, player in game.units { dispatch.offered(units[i]) <= player.capacity_mw }

  plan = dispatch.dispatch(units, forecast.demand)

  // A bid above the cap is garbled too, so stopping at the cap never lowers a price.
  prove every unit in units {
    if game.price_cap is some(cap) and unit.bid is some(blocks) {
      every block in blocks { block.price <= cap }
    }
  }

  prove if game.price_cap is some(cap) and plan.marginal_price is some(price) { price <= cap }

  clearing_price = price_of(game, plan)
  instructions = List.filled_by(units.size, i => Instruction {
    interval: forecast.interval,
    unit: units[i].number,
    mw: plan.outputs[i],
    clearing_price,
    trip: if standings[i].1 is :tripped(trip) { trip.reason } else { none },
  })

  outcome = Outcome {
    forecast,
    standings,
    late_bids: late_bids(window, events),
    stderr: events.filter_map(event => stderr_of(event)),
    dispatch: plan,
    clearing_price,
    instructions,
  }

  prove every i, unit in units { dispatch.offered(unit) == outcome.offered_by(i) }
  prove units.sum(unit => dispatch.offered(unit))
    == range_list(0, game.units.size).sum(i => outcome.offered_by(i))
  outcome
}

// For the same events, the adder changes no bid, trip, dispatch or reserve. Where the reserve is
// enough, or the adder is 0, it changes nothing at all.
pub proof fn adder_changes_only_the_price(game: Game, forecast: Forecast, events: [Event]) {
  spec plain = Game { ..game, scarcity_adder: none }
  claim if clear(game, forecast, events) returns outcome {
    if clear(plain, forecast, events) returns without {
      outcome.standings == without.standings
        and outcome.dispatch == without.dispatch
        and every i, instruction in outcome.instructions {
          Instruction { ..instruction, clearing_price: without.clearing_price }
            == without.instructions[i]
        }
    }
  }

  claim if clear(game, forecast, events) returns outcome {
    if clear(plain, forecast, events) returns without {
      if not outcome.dispatch.is_short_of_reserve() or (game.scarcity_adder else 0) == 0 {
        outcome.clearing_price == without.clearing_price
          and outcome.instructions == without.instructions
      }
    }
  }
}

const highest_price = Price.units(Int.max_value())

// Returns the clearing price. The adder takes it no higher than a block could have been bid, which
// is the cap, or else the highest price that can be recorded.
pub fn price_of(game: Game, plan: Dispatch) -> Price? {
  claim is_priced(game, plan, result)
  claim never panics  // However high an agent bids, it can't stop the game here.

  marginal = try plan.marginal_price
  if not plan.is_short_of_reserve() { return marginal }
  ceiling: Price = game.price_cap else highest_price
  raised = marginal.checked_add(game.scarcity_adder else 0) else return ceiling
  min(raised, ceiling)
}

fn unit_of(number: UnitNumber, standing: Standing) -> Unit {
  Unit { number, bid: if standing is :bid(bid) { bid.blocks } else { none } }
}

fn late_bids(window: Window, events: [Event]) -> List<LateBid> {
  events.filter_map(event => {
    for_interval = try bidding.late_for(window, event)
    LateBid { unit: event.unit, for_interval, after_ms: event.after_ms }
  })
}

fn stderr_of(event: Event) -> (UnitNumber, Text)? {
  :stderr(text) = event.action else return none
  (event.unit, text)
}
