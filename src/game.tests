const valid = """
  \{
    "bid_window_ms": 500,
    "demand_mw": [120, 0],
    "units": [
      \{"number": 4, "capacity_mw": 100, "command": ["python3", "coal.py"]},
      \{"number": 2, "capacity_mw": 50, "command": ["./gas"]}
    ]
  }
  """

// Returns what's wrong with the valid game once `from` is replaced by `to`.
fn problem_with(from: Str, to: Str) -> Text {
  _ = parse(valid.replace(from, to)) catch e { return "{e}" }
  "nothing"
}

test "a game file is read" {
  expect parse(valid) == Game {
    bid_window_ms: 500,
    demand_mw: [120, 0],
    units: [
      Player { number: 4, capacity_mw: 100, command: ["python3", "coal.py"] },
      Player { number: 2, capacity_mw: 50, command: ["./gas"] },
    ],
  }
}

test "a mistake in a game file is pointed out" {
  expect problem_with(`"number": 4`, `"number": 2`).contains("two units have the same number")
  expect problem_with(`"number": 4`, `"number": 0`).contains("units[0].number")
  expect problem_with(`["./gas"]`, "[]").contains("has to name a program")
  expect problem_with("120", "120.5").contains("demand_mw[0]")
  expect problem_with("120", "-1").contains("demand_mw[0]")
  expect problem_with("500", "0").contains("bid_window_ms")
  expect problem_with("capacity_mw", "capacity").contains("capacity")
  expect problem_with("500,", `500, "price_limit": 90,`).contains("isn't allowed here")
}

test "a price cap is in whole cents, and isn't negative" {
  (written, cap) = each<(Str, Price)>(("300", 300), ("99.5", 99.5), ("0", 0), ("3.000e2", 300))
  expect parse(valid.replace("500,", "500, \"price_cap\": {written},")).price_cap == cap

  wrong = each("-0.01", "300.001", "1e30", "true")
  expect problem_with("500,", "500, \"price_cap\": {wrong},").contains("price_cap")
}
