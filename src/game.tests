import ./protocol
import ./helpers/game_files { problem_with, valid, with_costs }

test "a game file is read" {
  expect parse(valid) == Game {
    bid_window_ms: 500,
    demand_mw: [120, 0],
    units: [
      Player { number: 4, capacity_mw: 100, command: ["python3", "coal.py"] },
      Player { number: 2, capacity_mw: 50, command: ["./gas"] },
    ],
  }
}

test "a mistake in a game file is pointed out" {
  expect problem_with(valid.replace(`"number": 4`, `"number": 2`))
    .contains("two units have the same number")
  expect problem_with(valid.replace(`"number": 4`, `"number": 0`)).contains("units[0].number")
  expect problem_with(valid.replace(`["./gas"]`, "[]")).contains("has to name a program")
  expect problem_with(valid.replace("120", "120.5")).contains("demand_mw[0]")
  expect problem_with(valid.replace("120", "-1")).contains("demand_mw[0]")
  expect problem_with(valid.replace("500", "0")).contains("bid_window_ms")
  expect problem_with(valid.replace("capacity_mw", "capacity")).contains("capacity")
  expect problem_with(valid.replace("500,", `500, "price_limit": 90,`))
    .contains("isn't allowed here")
}

test "a price cap is in whole cents, and isn't negative" {
  (written, cap) = each<(Str, Price)>(("300", 300), ("99.5", 99.5), ("0", 0), ("3.000e2", 300))
  expect parse(valid.replace("500,", "500, \"price_cap\": {written},")).price_cap == cap

  wrong = each("-0.01", "300.001", "1e30", "true")
  expect problem_with(valid.replace("500,", "500, \"price_cap\": {wrong},")).contains("price_cap")
}

test "a scarcity adder is in whole cents, isn't negative, and may be larger than the cap" {
  (written, adder) = each<(Str, Price?)>(("25.50", 25.5), ("0", 0), ("301", 301), ("null", none))
  file = with_costs.replace("500,", "500, \"scarcity_adder\": {written},")
  expect parse(file).scarcity_adder == adder

  wrong = each("-0.01", "25.505", "1e30", "true", `"lots"`, "[25]")
  expect problem_with(valid.replace("500,", "500, \"scarcity_adder\": {wrong},"))
    .contains("scarcity_adder")
}

test "costs and a trip penalty are read" {
  game = parse(with_costs)
  expect game.trip_penalty == 250.5
  expect game.units[0].cost is some(blocks)
    and blocks.map(block => "{block.mw}@{block.price}") == ["40@300.00", "0@7.00", "60@-2.50"]
}

test "a mistake in the costs or the penalty is pointed out, by its field" {
  gas_cost = ",\n      " + `"cost": [{"mw": 50, "price": 28}]`
  (from, to, complaint) = each<(Str, Str, Str)>(
    ("250.50", "-0.01", `"trip_penalty": can't be negative`),
    ("250.50", "250.505", "trip_penalty"),
    (`"mw": 50`, `"mw": 49`, `"units[1]": its cost blocks have to add up to exactly`),
    (`"mw": 50`, `"mw": 51`, `"units[1]": its cost blocks have to add up to exactly`),
    (gas_cost, `, "cost": []`, `"units[1]": its cost blocks have to add up to exactly`),
    (gas_cost, "", "either every unit has to have a cost, or none"),
    (`"mw": 0`, `"mw": -1`, "units[0].cost[1].mw"),
    (`"mw": 0`, `"mw": 0.5`, "units[0].cost[1].mw"),
    ("28", "28.001", "units[1].cost[0].price"),
    (`"price": 28`, `"prize": 28`, "prize isn't allowed here"),
    ("28", "300.01", "a unit's cost has a price above the price_cap"),
    (`"price": 7`, `"price": 300.01`, "a unit's cost has a price above the price_cap"),
  )
  expect problem_with(with_costs.replace(from, to)).contains(complaint)
}

table Sign | text: Str {
  unsigned | ""
  plus     | "+"
  minus    | "-"
}

table Digits | text: Str {
  no         | ""
  zero       | "0"
  five       | "5"
  padded     | "050"
  long       | "12500"
}

table Exponent | text: Str {
  no           | ""
  two          | "e2"
  up           | "E+01"
  down         | "e-3"
  huge         | "e30"
  bare         | "e"
}

// Checks each of the game file's amounts against what an agent would mean by that spelling.
fn check_quoted(spelling: Str) {
  bid = protocol.bid_blocks("bid 1 1@{spelling}")
  price: Price? = if bid is some([block]) { block.price } else { none }
  quoted = json.quote(spelling)

  for field in ["price_cap", "trip_penalty", "scarcity_adder"] {
    to = "500, \"{field}\": "
    if price is some(amount) and amount >= 0 {
      expect parse(valid.replace("500,", "{to}{quoted},"))
        == parse(valid.replace("500,", "{to}{amount},"))
    } else {
      expect problem_with(valid.replace("500,", "{to}{quoted},")).contains(field)
    }
  }

  for (cost, field) in [("-2.5", "units[0].cost[2].price"), ("28", "units[1].cost[0].price")] {
    match price {
      none => expect problem_with(with_costs.replace(cost, quoted)).contains(field)
      some(amount) if amount > 300 => {
        expect problem_with(with_costs.replace(cost, quoted)).contains("above the price_cap")
      }
      some(amount) => {
        expect parse(with_costs.replace(cost, quoted))
          == parse(with_costs.replace(cost, "{amount}"))
      }
    }
  }
}

test "an amount in quotes means what it would in a bid, and keeps to its field's rules" {
  fraction = if each(false, true) { ".{each(Digits.all).text}" } else { "" }
  check_quoted("{each(Sign.all).text}{each(Digits.all).text}{fraction}{each(Exponent.all).text}")
}

test "any amount may be in quotes, and other text is refused" (amount: Price, text: Text) {
  check_quoted("{amount.units}e-2")

  // In a bid, a space would end the block.
  check_quoted(text.words().list().join("_"))
}

test "quotes change nothing but an amount" {
  expect parse(valid.replace("./gas", "1e2")).units[1].command == ["1e2"]
  (from, to, complaint) = each<(Str, Str, Str)>(
    ("500", `"5e2"`, "bid_window_ms"),
    ("120", `"+120"`, "demand_mw[0]"),
    (`"mw": 50`, `"mw": "5e1"`, "units[1].cost[0].mw"),
    ("250.50", `" 5"`, "trip_penalty"),
    ("250.50", `"+5", "trip_penalty": "+6"`, `"trip_penalty": appears twice`),
    ("./gas", `\ud83d`, "has half of a surrogate pair"),
  )
  expect problem_with(with_costs.replace(from, to)).contains(complaint)
}
