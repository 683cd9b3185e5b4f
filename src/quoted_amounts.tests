// Tests the amounts that a game file gives in quotes.
import exec { Script }
import json
import server/scenarios { run_command }
import ./dispatch { Price }
import ./game { parse }
import ./protocol
import ./helpers/commands { play_game, with_game }
import ./helpers/game_files { TestGame, TestUnit, problem_with, two_sleepers, valid, with_costs }

table Sign | text: Str {
  unsigned | ""
  plus     | "+"
  minus    | "-"
}

table Digits | text: Str {
  no         | ""
  zero       | "0"
  five       | "5"
  padded     | "050"
  long       | "12500"
}

table Exponent | text: Str {
  no           | ""
  two          | "e2"
  up           | "E+01"
  down         | "e-3"
  huge         | "e30"
  bare         | "e"
}

// Checks each of the game file's amounts against what an agent would mean by that spelling.
fn check_quoted(spelling: Str) {
  bid = protocol.bid_blocks("bid 1 1@{spelling}")
  price: Price? = if bid is some([block]) { block.price } else { none }
  quoted = json.quote(spelling)

  for field in ["price_cap", "trip_penalty", "scarcity_adder"] {
    to = "500, \"{field}\": "
    if price is some(amount) and amount >= 0 {
      expect parse(valid.replace("500,", "{to}{quoted},"))
        == parse(valid.replace("500,", "{to}{amount},"))
    } else {
      expect problem_with(valid.replace("500,", "{to}{quoted},")).contains(field)
    }
  }

  for (cost, field) in [("-2.5", "units[0].cost[2].price"), ("28", "units[1].cost[0].price")] {
    match price {
      none => expect problem_with(with_costs.replace(cost, quoted)).contains(field)
      some(amount) if amount > 300 => {
        expect problem_with(with_costs.replace(cost, quoted)).contains("above the price_cap")
      }
      some(amount) => {
        expect parse(with_costs.replace(cost, quoted))
          == parse(with_costs.replace(cost, "{amount}"))
      }
    }
  }
}

test "an amount in quotes means what it would in a bid, and keeps to its field's rules" {
  fraction = if each(false, true) { ".{each(Digits.all).text}" } else { "" }
  check_quoted("{each(Sign.all).text}{each(Digits.all).text}{fraction}{each(Exponent.all).text}")
}

test "any amount may be in quotes, and other text is refused" (amount: Price, text: Text) {
  check_quoted("{amount.units}e-2")

  // In a bid, a space would end the block.
  check_quoted(text.words().list().join("_"))
}

test "quotes change nothing but an amount" {
  expect parse(valid.replace("./gas", "1e2")).units[1].command == ["1e2"]
  (from, to, complaint) = each<(Str, Str, Str)>(
    ("500", `"5e2"`, "bid_window_ms"),
    ("120", `"+120"`, "demand_mw[0]"),
    (`"mw": 50`, `"mw": "5e1"`, "units[1].cost[0].mw"),
    ("250.50", `" 5"`, "trip_penalty"),
    ("250.50", `"+5", "trip_penalty": "+6"`, `"trip_penalty": appears twice`),
    ("./gas", `\ud83d`, "has half of a surrogate pair"),
  )
  expect problem_with(with_costs.replace(from, to)).contains(complaint)
}

test "amounts in quotes are played, recorded and scored as the numbers that they spell"
    with scenarios {
  quoted = TestGame {
    bid_window_ms: 200,
    demand_mw: [10],
    price_cap: `"1e2"`,
    trip_penalty: `"+7"`,
    scarcity_adder: `".5"`,
    units: [TestUnit { number: 1, capacity_mw: 50, command: "coal", cost: `50@"2e1"` }],
  }

  with_game(quoted.file(), () => {
    Exec.register("coal", Script { steps: [:read_to_end] })
    (log, recorded) = play_game()
    expect log.lines() == [
      `warn: trip interval=1 unit=1 reason=silent detail="no bid within 200 ms"`,
      "info: dispatch interval=1 unit=1 mw=0",
      "warn: cleared interval=1 demand_mw=10 shortfall_mw=10 price=none spare_mw=0 largest_unit_mw=0 reserve=short",
    ]

    expect recorded.contains(`"price_cap":100.00,"trip_penalty":7.00,"scarcity_adder":0.50,`)
    expect recorded.contains(`"cost":[{"mw":50,"price":20.00}]`)
    expect run_command("score r.jsonl").stdout.lines() == [
      "rank,unit,trips,mwh,revenue,cost,penalty,profit,benchmark,gain",
      "1,1,1,0,0.00,0.00,7.00,-7.00,5.00,-12.00",
      "total,,1,0,0.00,0.00,7.00,-7.00,5.00,-12.00",
    ]
  })
}

test "a game file of several lines, with amounts in quotes, is played and scored" with scenarios {
  plain = two_sleepers.file(:lines)
  file = plain.replace("300", `"3e2"`).replace("250.50", `"+250.5"`).replace("32", `"32."`)
  with_game(file, () => {
    Exec.register("sleep", Script { steps: [:read_to_end] })
    (log, _) = play_game()
    expect log.lines() == [
      `warn: trip interval=1 unit=1 reason=silent detail="no bid within 200 ms"`,
      `warn: trip interval=1 unit=2 reason=silent detail="no bid within 200 ms"`,
      "info: dispatch interval=1 unit=1 mw=0",
      "info: dispatch interval=1 unit=2 mw=0",
      "warn: cleared interval=1 demand_mw=60 shortfall_mw=60 price=none spare_mw=0 largest_unit_mw=0 reserve=short",
    ]

    expect run_command("score r.jsonl").stdout.lines() == [
      "rank,unit,trips,mwh,revenue,cost,penalty,profit,benchmark,gain",
      "1,2,1,0,0.00,0.00,250.50,-250.50,0.00,-250.50",
      "2,1,1,0,0.00,0.00,250.50,-250.50,600.00,-850.50",
      "total,,2,0,0.00,0.00,501.00,-501.00,600.00,-1101.00",
    ]
  })
}
