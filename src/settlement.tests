import ./bidding { Event }
import ./protocol { Forecast }

fn player(number: dispatch.UnitNumber, cost: [(Megawatts, Price)]) -> Player {
  blocks = cost.map(((mw, price)) => Block { mw, price })
  Player { number, capacity_mw: blocks.sum(block => block.mw), command: ["agent"], cost: blocks }
}

fn game_of(units: game.Players) -> Game {
  Game { bid_window_ms: 500, demand_mw: [], trip_penalty: 250.5, units }
}

// Each unit bids the blocks at its own position, or is silent if there are none.
fn accounts_for(game: Game, demand: Megawatts, bids: [Str]) -> List<Account> {
  var events = List<Event>()
  for i, blocks in bids {
    if blocks == "" { continue }
    events.push(Event { unit: game.units[i].number, after_ms: 5, action: :wrote("bid 1 {blocks}") })
  }

  settle(game, market.clear(game, Forecast { interval: 1, demand }, events))
}

fn coal_and_gas() -> Game {
  game_of([player(1, [(40, 30), (60, 20)]), player(2, [(80, 25.25)])])
}

test "output is paid the clearing price, and costs its cheapest blocks whatever was bid" {
  [coal, gas] = accounts_for(coal_and_gas(), 130, ["70@5", "80@50"]) else panic("two units")
  expect coal == Account { mwh: 70, revenue: 3500_00, cost: 1500_00, benchmark: 315_00 }
  expect coal.profit() == 2000_00 and coal.gain() == 1685_00
  expect gas == Account { mwh: 60, revenue: 3000_00, cost: 1515_00 }
}

test "a tripped unit earns nothing and pays the penalty, and its benchmark is as if online" {
  coal = accounts_for(coal_and_gas(), 130, [each("", "nonsense", "101@1"), "80@50"])[0]
  expect coal == Account { trips: 1, penalty: 250_50, benchmark: 315_00 }
  expect coal.profit() == -250_50 and coal.gain() == -565_50
}

test "the benchmark has the adder if the reserve would be short with every unit bidding its costs" {
  (demand, cap, benchmark) = each<(Megawatts, game.Amount?, Cents)>(
    (80, none, 315_00),  // 60 MW at 25.25, which cost 20.00, since the reserve would be enough
    (81, none, 915_00),  // at 35.25
    (81, 30, 600_00),    // at the cap
  )
  scarce = Game { ..coal_and_gas(), price_cap: cap, scarcity_adder: 10 }

  // What the teams really did makes no difference to it.
  bids = each<[Str; 2]>(["100@1", "80@2"], ["100@1", ""], ["", ""])
  expect accounts_for(scarce, demand, bids)[0].benchmark == benchmark
}

test "a negative price is paid, and a negative cost is earned" {
  wind = game_of([player(1, [(10, -7)])])
  account = accounts_for(wind, 10, ["10@-0.05"])[0]
  expect account == Account { mwh: 10, revenue: -50, cost: -70_00 }
  expect account.profit() == 69_50
}

test "with no price, nothing is earned" {
  expect accounts_for(coal_and_gas(), 0, ["70@5", "80@50"]) == [Account {}, Account {}]
}

test "without costs or a penalty, output and trips are free" {
  units = List.filled_by(2, i => Player { number: i + 1, capacity_mw: 50, command: ["agent"] })
  free = Game { bid_window_ms: 500, demand_mw: [], units }
  expect accounts_for(free, 30, ["", "50@10"])
    == [Account { trips: 1 }, Account { mwh: 30, revenue: 300_00 }]
}

test "the greatest output at the most extreme prices is exact" {
  huge = game_of([player(1, [(1_000_000_000, Price.units(Int.min_value()))])])
  account = accounts_for(huge, 1_000_000_000, ["1000000000@92233720368547758.07"])[0]
  expect "{account.gain()}" == "18446744073709551615000000000"
}

// These ranges are small, so that ties, exact fits and shortfalls are common.
type Quantity = Int where 0 <= it <= 4
type Dollars = Int where -1 <= it <= 2
type Demand = Int where 0 <= it <= 30

test "teams that bid just their costs gain nothing, however they order and split the blocks" (
  costs: [[(Quantity, Dollars); 3]; 3],
  demand: Demand,
  scarcity_adder: game.Amount?,
  has_cap: Bool,
) {
  numbers = [7, 2, 5]
  units = List.filled_by(3, i => {
    player(numbers[i], costs[i].map(((mw, dollars)) => (Megawatts(mw), Price(dollars))))
  })

  bids = costs.map(blocks => {
    blocks.reversed().map(((mw, price)) => "{mw / 2}@{price} {mw - mw / 2}@{price}").join(" ")
  })

  price_cap: game.Amount? = if has_cap { 2 } else { none }
  terms = Game { ..game_of(units), price_cap, scarcity_adder }
  accounts = accounts_for(terms, demand, bids.map(bid => bid[..]))
  expect accounts.all(account => account.trips == 0 and account.gain() == 0)
}
