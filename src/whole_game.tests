// Plays generated games through the real main, and compares what the agents hear and what the
// instructor reads with a plain model of the spec. The model shares no code with the program.
import server/scenarios { CommandResult, run_command }
import ./helpers/commands { with_game }
import ./helpers/conduct { Conduct, scripts_for }
import ./helpers/game_files { TestGame, TestUnit }

with scenarios

// These ranges are small, so that ties, exact fits and shortfalls are common.
type Quantity = Int where 0 <= it <= 4
type Dollars = Int where -1 <= it <= 2
type Demand = Int where 0 <= it <= 24

// Two blocks, and a fault in about half of the turns.
data Turn { blocks: [(Quantity, Dollars); 2], is_prompt: Bool, otherwise: Conduct }

fn Turn.conduct(self) -> Conduct {
  if @is_prompt { :prompt } else { @otherwise }
}

// Each unit's number and capacity. Neither follows from its place in the list.
const units: [(Int, Int); 3] = [(7, 9), (2, 8), (5, 12)]

type Cap = Int where 0 <= it <= 2
type Adder = Int where 0 <= it <= 3

// The game file's optional fields. Each unit's cost has three blocks, of which the last has the
// rest of its capacity.
data Terms {
  cap: Cap? = none,
  penalty: u8? = none,
  adder: Adder? = none,
  costs: [[(Quantity, Dollars); 3]; 3]? = none,
}

// The price when the dearest megawatt that's bought is at `dearest`.
fn Terms.price(self, dearest: Int, is_secure: Bool) -> Int {
  asked = if @adder is some(adder) and not is_secure { dearest + adder } else { dearest }
  if @cap is some(cap) and asked > cap { cap } else { asked }
}

fn Terms.cost_blocks(self, index: Int) -> List<(Int, Int)> {
  capacity = units[index].1
  costs = @costs else return [(capacity, 0)]
  [(first, a), (second, b), (_, c)] = costs[index]
  blocks: [(Int, Int); 3] = [(first, a), (second, b), (capacity - first - second, c)]
  blocks.map(((mw, price)) => (mw, min(price, @cap else price)))
}

// A bid above the cap is garbled, even if the agent goes on to crash.
fn Turn.status(self, terms: Terms) -> Str {
  has_bid = @conduct().status == "online" or @conduct() is :bids_and_crashes
  is_above_cap = terms.cap is some(cap) and @blocks.any(((_, price)) => price > cap)
  if has_bid and is_above_cap { "garbled" } else { @conduct().status }
}

fn game_of(demands: [Demand], terms: Terms) -> TestGame {
  players = List.filled_by(units.size, index => {
    (number, capacity_mw) = units[index]
    blocks = terms.cost_blocks(index).map(((mw, price)) => "{mw}@{price}").join(" ")
    TestUnit { number, capacity_mw, command: "agent{number}", cost: terms.costs.map(_ => blocks) }
  })

  TestGame {
    demand_mw: demands.map(demand => Int(demand)),
    price_cap: terms.cap.map(cap => "{cap}"),
    trip_penalty: terms.penalty.map(penalty => "{penalty}"),
    scarcity_adder: terms.adder.map(adder => "{adder}"),
    units: players,
  }
}

fn Terms.greeting(self, index: Int) -> List<Text> {
  var lines: List<Text> = ["unit {units[index].0} {units[index].1}"]
  if @cap is some(cap) { lines.push("cap {cap}.00") }
  blocks = @cost_blocks(index).map(((mw, price)) => "{mw}@{price}.00")
  if @costs is not none { lines.push("cost {blocks.join(" ")}") }
  lines
}

fn Turn.bid(self) -> Text { @blocks.map(((mw, price)) => "{mw}@{price}").join(" ") }

fn script_agent(number: Int, turns: [Turn]) {
  for script in scripts_for(turns.map(turn => (turn.conduct(), turn.bid())), crash_code: 0) {
    Exec.register_once("agent{number}", script)
  }
}

data Cleared { outputs: List<Int>, dollars: Int, price: Text, summary: Text }

// Buys one megawatt at a time.
fn model(interval: Int, demand: Demand, turns: [Turn], terms: Terms) -> Cleared {
  var for_sale = List<(Int, Int, Int)>(), offers = List<Int>()
  for index, (number, _) in units {
    if turns[index].status(terms) != "online" { continue }
    offers.push(turns[index].blocks.sum(block => block.0))
    for (mw, price) in turns[index].blocks { for_sale.grow_by(mw, (price, number, index)) }
  }

  for_sale.sort()
  bought = for_sale.first_items(demand)
  (spare, largest) = (for_sale.size - bought.size, offers.max() else 0)
  is_secure = for_sale.size >= demand and offers.all(lost => for_sale.size - lost >= demand)
  dollars = bought.last().map(dearest => terms.price(dearest.0, is_secure))
  price = if dollars is some(amount) { "{amount}.00" } else { "none" }
  (level, reserve) = if is_secure { ("info", "ok") } else { ("warn", "short") }
  Cleared {
    outputs: List.filled_by(units.size, index => bought.count(megawatt => megawatt.2 == index)),
    dollars: dollars else 0,
    price,
    summary: "{level}: cleared interval={interval} demand_mw={demand} "
      + "shortfall_mw={demand - bought.size} price={price} spare_mw={spare} "
      + "largest_unit_mw={largest} reserve={reserve}",
  }
}

// What each of a unit's megawatts costs, cheapest first.
fn Terms.megawatt_costs(self, index: Int) -> List<Int> {
  @cost_blocks(index).flat_map(((mw, price)) => List.filled(mw, price)).sorted()
}

// Sells one megawatt at a time, at cost, and adds up the margins on this unit's.
fn benchmark(index: Int, demand: Demand, terms: Terms) -> Int {
  var for_sale = List<(Int, Int)>()
  for i, (number, _) in units {
    for cost in terms.megawatt_costs(i) { for_sale.push((cost, number)) }
  }

  for_sale.sort()
  bought = for_sale.first_items(demand)
  (dearest, _) = bought.last() else return 0
  price = terms.price(dearest, is_secure: units.all(((_, lost)) => for_sale.size - lost >= demand))
  bought.sum(((cost, number)) => if number == units[index].0 { price - cost } else { 0 })
}

// The columns from mwh to gain, with money in whole dollars.
type Columns = List<Int>

fn sum_of(rows: [Columns]) -> Columns { List.filled_by(7, column => rows.sum(row => row[column])) }

fn cells(row: Columns) -> Text {
  "{row[0]}," + row[1..].map(dollars => "{dollars}.00").join(",")
}

fn check_score(demands: [Demand], turns: [[Turn; 3]], terms: Terms, results: [Cleared]) {
  headings = "mwh,revenue,cost,penalty,profit,benchmark,gain"
  var teams = List<(Int, Int, Columns)>()
  for index, (number, _) in units {
    var statement = "interval,status,price,{headings}\n", rows = List<Columns>(), trips = 0
    for i, cleared in results {
      (mw, status) = (cleared.outputs[index], turns[i][index].status(terms))
      (revenue, cost) = (mw * cleared.dollars, terms.megawatt_costs(index)[..mw].sum())
      penalty = if status == "online" { 0 } else { Int(terms.penalty else 0) }
      (profit, ideal) = (revenue - cost - penalty, benchmark(index, demands[i], terms))
      rows.push([mw, revenue, cost, penalty, profit, ideal, profit - ideal])
      statement.add("{i + 1},{status},{cleared.price},{cells(rows[i])}\n")
      if status != "online" { trips += 1 }
    }

    statement.add("total,,,{cells(sum_of(rows))}\n")
    expect run_command("score r.jsonl --unit {number}") == CommandResult { stdout: statement }
    teams.push((number, trips, sum_of(rows)))
  }

  teams.sort_by(((number, _, total)) => (-total[6], number))
  var ranking = "rank,unit,trips,{headings}\n", rank = 1
  for at, (number, trips, total) in teams {
    if at > 0 and total[6] != teams[at - 1].2[6] { rank = at + 1 }
    ranking.add("{rank},{number},{trips},{cells(total)}\n")
  }

  ranking.add("total,,{teams.sum(team => team.1)},{cells(sum_of(teams.map(team => team.2)))}\n")
  expect run_command("score r.jsonl") == CommandResult { stdout: ranking }
}

// Returns all that was sent to the unit's agent, over all of its starts.
fn heard_by(number: Int) -> List<Text> {
  var heard = ""
  for child, command in Exec.calls {
    if command == ["agent{number}"] { heard.add(Exec.stdin_of(child)) }
  }

  heard.lines().map(line => copy line)
}

fn check_game(demands: [Demand], turns: [[Turn; 3]], terms: Terms = Terms {}) {
  results = List.filled_by(demands.size, i => model(i + 1, demands[i], turns[i], terms))
  with_game(game_of(demands, terms).file(:amounts_last), () => {
    for index, (number, _) in units { script_agent(number, turns.map(row => row[index])) }

    live = run_command("run game.json --record r.jsonl")
    expect live.exit_code == 0 and live.stderr == ""
    expect live.stdout.lines().filter(line => line.contains(" cleared "))
      == results.map(cleared => cleared.summary[..])

    for index, (number, _) in units {
      var expected = List<Text>()
      for i, cleared in results {
        if i == 0 or not turns[i - 1][index].conduct().survives {
          expected.append(terms.greeting(index))
        }

        expected.push("forecast {i + 1} {demands[i]}")
        (status, mw) = (turns[i][index].status(terms), cleared.outputs[index])
        if turns[i][index].conduct().survives {
          expected.push("dispatch {i + 1} {mw} {cleared.price} {status}")
        }

        expect live.stdout.contains(" dispatch interval={i + 1} unit={number} mw={mw}\n")
        expect live.stdout.contains(
          if status == "online" {
            " bid interval={i + 1} unit={number} "
          } else {
            " trip interval={i + 1} unit={number} reason={status} "
          }
        )
      }

      expect heard_by(number) == expected
    }

    expect run_command("replay r.jsonl") == CommandResult { stdout: live.stdout }
    check_score(demands, turns, terms, results)
  })
}

test "a game and its replay match a plain model" (demands: [Demand; 3], turns: [[Turn; 3]; 3]) {
  check_game(demands, turns)
}

test "a game with a cap, a penalty, an adder or costs, and its score, match a plain model" (
  demands: [Demand; 3],
  turns: [[Turn; 3]; 3],
  terms: Terms,
) {
  check_game(demands, turns, terms)
}

test "an agent's conduct affects neither its next interval nor its rivals' standing" {
  prompt = Turn { blocks: [(4, 1), (4, 2)], is_prompt: true, otherwise: :prompt }
  unruly = Turn { blocks: [(4, 0), (4, 1)], is_prompt: false, otherwise: each(Conduct.all) }
  check_game([10, 0, 14], [[prompt, unruly, prompt], [prompt, unruly, prompt], [prompt; 3]])
}
