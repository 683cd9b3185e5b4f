// Plays generated games through the real main, and compares what the agents hear and what the
// instructor reads with a plain model of the spec. The model shares no code with the program.
import exec { Script, ScriptStep }
import server/scenarios { CommandResult, run_command }
import ./main

with scenarios

// What an agent does in an interval, the status that this earns it, and whether it's left running.
table Conduct      | status: Str | survives: Bool {
  prompt           | "online"    | true
  slow             | "online"    | true
  stutters         | "online"    | true
  chatty           | "online"    | true
  silent           | "silent"    | true
  late             | "silent"    | true
  late_in_part     | "silent"    | true
  omits_line_feed  | "silent"    | true
  starts_another   | "online"    | true
  garbles          | "garbled"   | true
  bids_twice       | "garbled"   | true
  overbids         | "garbled"   | true
  floods           | "garbled"   | false
  crashes          | "crashed"   | false
  bids_and_crashes | "crashed"   | false
}

// These ranges are small, so that ties, exact fits and shortfalls are common.
type Quantity = Int where 0 <= it <= 4
type Dollars = Int where -1 <= it <= 2
type Demand = Int where 0 <= it <= 24

// Two blocks, and a fault in about half of the turns.
data Turn { blocks: [(Quantity, Dollars); 2], is_prompt: Bool, otherwise: Conduct }

fn Turn.conduct(self) -> Conduct {
  if @is_prompt { :prompt } else { @otherwise }
}

// Each unit's number and capacity. Neither follows from its place in the list.
const units: [(Int, Int); 3] = [(7, 9), (2, 8), (5, 12)]

fn game_file(demands: [Demand]) -> Text {
  players = units.map(((number, capacity)) => {
    "\{\"number\": {number}, \"capacity_mw\": {capacity}, \"command\": [\"agent{number}\"]}"
  })

  "\{\"bid_window_ms\": 500, \"demand_mw\": {demands}, \"units\": [{players.join(",")}]}"
}

fn Turn.steps(self, interval: Int) -> List<ScriptStep> {
  bid = "bid {interval} " + @blocks.map(((mw, price)) => "{mw}@{price}").join(" ")
  answer = ScriptStep.stdout("{bid}\n")
  match @conduct() {
    :prompt => [answer]
    :slow => [:sleep(400ms), answer]
    :stutters => [:stdout(bid[..2]), :sleep(50ms), :stdout("{bid[2..]}\r\n")]
    :chatty => [:stderr("thinking\n"), :stdout("\n".repeat(600)), answer]
    :silent | :crashes => []
    :late => [:sleep(550ms), answer]
    :late_in_part => [:stdout(bid[..2]), :sleep(550ms), :stdout("{bid[2..]}\n")]
    :omits_line_feed => [:stdout(bid)]
    :starts_another => [answer, :stdout(bid)]
    :garbles => [answer, :stdout("oops\n")]
    :bids_twice => [answer, answer]
    :overbids => [:stdout("{bid} 13@0\n")]
    :floods => [answer, :stdout("\n".repeat(1001)), :sleep(1h)]
    :bids_and_crashes => [answer, :sleep(100ms)]
  }
}

// Registers a script for each time that the unit's agent will be started.
fn script_agent(number: Int, turns: [Turn]) {
  var steps = List<ScriptStep>()
  for index, turn in turns {
    steps.push(:read_until("forecast {index + 1}"))
    steps.append(turn.steps(index + 1))
    if not turn.conduct().survives {
      Exec.register_once("agent{number}", Script { steps })
      steps.clear()
    }
  }

  Exec.register_once("agent{number}", Script { steps: steps + [:read_to_end] })
}

data Cleared { outputs: List<Int>, price: Text, summary: Text }

// Buys one megawatt at a time.
fn model(interval: Int, demand: Demand, turns: [Turn]) -> Cleared {
  var for_sale = List<(Int, Int, Int)>(), offers = List<Int>()
  for index, (number, _) in units {
    if turns[index].conduct().status != "online" { continue }
    offers.push(turns[index].blocks.sum(block => block.0))
    for (mw, price) in turns[index].blocks { for_sale.grow_by(mw, (price, number, index)) }
  }

  for_sale.sort()
  bought = for_sale.first_items(demand)
  price = if bought.last() is some((dollars, _, _)) { "{dollars}.00" } else { "none" }
  (spare, largest) = (for_sale.size - bought.size, offers.max() else 0)
  is_secure = for_sale.size >= demand and offers.all(lost => for_sale.size - lost >= demand)
  (level, reserve) = if is_secure { ("info", "ok") } else { ("warn", "short") }
  Cleared {
    outputs: List.filled_by(units.size, index => bought.count(megawatt => megawatt.2 == index)),
    price,
    summary: "{level}: cleared interval={interval} demand_mw={demand} "
      + "shortfall_mw={demand - bought.size} price={price} spare_mw={spare} "
      + "largest_unit_mw={largest} reserve={reserve}",
  }
}

// Returns all that was sent to the unit's agent, over all of its starts.
fn heard_by(number: Int) -> List<Text> {
  var heard = ""
  for child, command in Exec.calls {
    if command == ["agent{number}"] { heard.add(Exec.stdin_of(child)) }
  }

  heard.lines().map(line => copy line)
}

fn check_game(demands: [Demand], turns: [[Turn; 3]]) {
  results = List.filled_by(demands.size, i => model(i + 1, demands[i], turns[i]))
  files: [(Str, [u8])] = [("game.json", game_file(demands))]
  scenarios.run(main.main, autostart: false, files: files, () => {
    for index, (number, _) in units { script_agent(number, turns.map(row => row[index])) }

    live = run_command("run game.json --record r.jsonl")
    expect live.exit_code == 0 and live.stderr == ""
    expect live.stdout.lines().filter(line => line.contains(" cleared "))
      == results.map(cleared => cleared.summary[..])

    for index, (number, capacity) in units {
      var expected = List<Text>()
      for i, cleared in results {
        if i == 0 or not turns[i - 1][index].conduct().survives {
          expected.push("unit {number} {capacity}")
        }

        expected.push("forecast {i + 1} {demands[i]}")
        (conduct, mw) = (turns[i][index].conduct(), cleared.outputs[index])
        if conduct.survives {
          expected.push("dispatch {i + 1} {mw} {cleared.price} {conduct.status}")
        }

        expect live.stdout.contains(" dispatch interval={i + 1} unit={number} mw={mw}\n")
        expect live.stdout.contains(
          if conduct.status == "online" {
            " bid interval={i + 1} unit={number} "
          } else {
            " trip interval={i + 1} unit={number} reason={conduct.status} "
          }
        )
      }

      expect heard_by(number) == expected
    }

    expect run_command("replay r.jsonl") == CommandResult { stdout: live.stdout }
  })
}

test "a game and its replay match a plain model" (demands: [Demand; 3], turns: [[Turn; 3]; 3]) {
  check_game(demands, turns)
}

test "an agent's conduct affects neither its next interval nor its rivals' standing" {
  prompt = Turn { blocks: [(4, 1), (4, 2)], is_prompt: true, otherwise: :prompt }
  unruly = Turn { blocks: [(4, 0), (4, 1)], is_prompt: false, otherwise: each(Conduct.all) }
  check_game([10, 0, 14], [[prompt, unruly, prompt], [prompt, unruly, prompt], [prompt; 3]])
}
