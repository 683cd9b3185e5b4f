// Works out what each unit earned in an interval, which counts as one hour. It uses no port.
import ./dispatch { Block, Megawatts, Price, Unit }
import ./game { Game, Player }
import ./market { Outcome }

// One interval's amounts can be far too large for a Price. These hold the sums of billions of
// intervals, even with the greatest demand and prices in each.
pub type Cents = i128

// A unit's results in one interval, or a sum of those.
pub data Account {
  trips: Int = 0,
  mwh: Int = 0,
  revenue: Cents = 0,
  cost: Cents = 0,
  penalty: Cents = 0,
  benchmark: Cents = 0,  // its profit had every unit been online and bid just its costs
}

pub fn Account.profit(self) -> Cents { @revenue - @cost - @penalty }

pub fn Account.gain(self) -> Cents { @profit() - @benchmark }

pub fn Account.add(edit self, other: Account) {
  @trips += other.trips
  @mwh += other.mwh
  @revenue += other.revenue
  @cost += other.cost
  @penalty += other.penalty
  @benchmark += other.benchmark
}

// Returns an account for each unit, in the game file's order.
pub fn settle(game: Game, outcome: Outcome) -> List<Account> {
  require outcome.instructions.size == game.units.size

  at_cost = game.units.map(player => bidding_its_costs(player))
  ideal = dispatch.dispatch(at_cost, outcome.forecast.demand)
  penalty = game.trip_penalty else 0
  List.filled_by(at_cost.size, i => {
    (instruction, ideal_mw) = (outcome.instructions[i], ideal.outputs[i])
    has_tripped = instruction.trip is not none
    Account {
      trips: Int(has_tripped),
      mwh: instruction.mw,
      revenue: value_of(instruction.mw, instruction.clearing_price),
      cost: cost_of(instruction.mw, at_cost[i]),
      penalty: if has_tripped { penalty.units } else { 0 },
      benchmark: value_of(ideal_mw, ideal.clearing_price) - cost_of(ideal_mw, at_cost[i]),
    }
  })
}

fn bidding_its_costs(player: Player) -> Unit {
  blocks = player.cost else [Block { mw: player.capacity_mw, price: 0 }]
  Unit { number: player.number, bid: blocks }
}

fn value_of(mw: Int, price: Price?) -> Cents { i128(mw) * (price else 0).units }

// Dispatching a unit by itself, on its costs, uses its cheapest blocks first.
fn cost_of(mw: Int, at_cost: Unit) -> Cents {
  awards = dispatch.dispatch([at_cost], Megawatts(mw)).awards
  awards.sum(award => value_of(award.used, award.offer.price))
}
