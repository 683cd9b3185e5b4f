// Tests what a game file may hold.
import ./helpers/game_files { problem_with, valid, with_costs }

test "a game file is read" {
  expect parse(valid) == Game {
    bid_window_ms: 500,
    demand_mw: [120, 0],
    units: [
      Player { number: 4, capacity_mw: 100, command: ["python3", "coal.py"] },
      Player { number: 2, capacity_mw: 50, command: ["./gas"] },
    ],
  }
}

test "a mistake in a game file is pointed out" {
  expect problem_with(valid.replace(`"number": 4`, `"number": 2`))
    .contains("two units have the same number")
  expect problem_with(valid.replace(`"number": 4`, `"number": 0`)).contains("units[0].number")
  expect problem_with(valid.replace(`["./gas"]`, "[]")).contains("has to name a program")
  expect problem_with(valid.replace("120", "120.5")).contains("demand_mw[0]")
  expect problem_with(valid.replace("120", "-1")).contains("demand_mw[0]")
  expect problem_with(valid.replace("500", "0")).contains("bid_window_ms")
  expect problem_with(valid.replace("capacity_mw", "capacity")).contains("capacity")
  expect problem_with(valid.replace("500,", `500, "price_limit": 90,`))
    .contains("isn't allowed here")
}

test "a price cap is in whole cents, and isn't negative" {
  (written, cap) = each<(Str, Price)>(("300", 300), ("99.5", 99.5), ("0", 0), ("3.000e2", 300))
  expect parse(valid.replace("500,", "500, \"price_cap\": {written},")).price_cap == cap

  wrong = each("-0.01", "300.001", "1e30", "true")
  expect problem_with(valid.replace("500,", "500, \"price_cap\": {wrong},")).contains("price_cap")
}

test "a scarcity adder is in whole cents, isn't negative, and may be larger than the cap" {
  (written, adder) = each<(Str, Price?)>(("25.50", 25.5), ("0", 0), ("301", 301), ("null", none))
  file = with_costs.replace("500,", "500, \"scarcity_adder\": {written},")
  expect parse(file).scarcity_adder == adder

  wrong = each("-0.01", "25.505", "1e30", "true", `"lots"`, "[25]")
  expect problem_with(valid.replace("500,", "500, \"scarcity_adder\": {wrong},"))
    .contains("scarcity_adder")
}

test "costs and a trip penalty are read" {
  game = parse(with_costs)
  expect game.trip_penalty == 250.5
  expect game.units[0].cost is some(blocks)
    and blocks.map(block => "{block.mw}@{block.price}") == ["40@300.00", "0@7.00", "60@-2.50"]
}

test "a mistake in the costs or the penalty is pointed out, by its field" {
  gas_cost = ",\n      " + `"cost": [{"mw": 50, "price": 28}]`
  (from, to, complaint) = each<(Str, Str, Str)>(
    ("250.50", "-0.01", `"trip_penalty": can't be negative`),
    ("250.50", "250.505", "trip_penalty"),
    (`"mw": 50`, `"mw": 49`, `"units[1]": its cost blocks have to add up to exactly`),
    (`"mw": 50`, `"mw": 51`, `"units[1]": its cost blocks have to add up to exactly`),
    (gas_cost, `, "cost": []`, `"units[1]": its cost blocks have to add up to exactly`),
    (gas_cost, "", "either every unit has to have a cost, or none"),
    (`"mw": 0`, `"mw": -1`, "units[0].cost[1].mw"),
    (`"mw": 0`, `"mw": 0.5`, "units[0].cost[1].mw"),
    ("28", "28.001", "units[1].cost[0].price"),
    (`"price": 28`, `"prize": 28`, "prize isn't allowed here"),
    ("28", "300.01", "a unit's cost has a price above the price_cap"),
    (`"price": 7`, `"price": 300.01`, "a unit's cost has a price above the price_cap"),
  )
  expect problem_with(with_costs.replace(from, to)).contains(complaint)
}

// An amount is the only kind of number that's encoded with a decimal point.
fn names_of_amounts(object: json.Node) -> List<Text> {
  var names = List<Text>()
  for member in object.entries() {
    if member.value.as_float() is not none and member.value.json().has('.') {
      names.push(member.name)
    }
  }

  names
}

test "amount_fields names every amount that a game can hold" (
  game: Game,
  player: Player,
  block: Block,
) {
  for encoded in [json.encode(game), json.encode(player), json.encode(block)] {
    for name in names_of_amounts(json.parse(encoded).root()) { expect amount_fields.has(name) }
  }
}
