// These tests take recordings and games that have a scarcity adder through the real main.
import server/scenarios { CommandResult, run_command }
import ./helpers/commands { play_game, run_on, with_game }
import ./helpers/game_files { TestGame, TestUnit, coal_and_gas, plain_units }
import ./helpers/recording_lines { file_of, header, round }

with scenarios

test "the adder comes in with the first megawatt that leaves the reserve short" {
  recorded = [
    header(TestGame { demand_mw: [200, 201], scarcity_adder: "25.5", units: plain_units(3) }),
    round(1, "42.0", [
      (1, "100@20", 100, "online"),
      (2, "100@42", 100, "online"),
      (3, "1@42 99@50", 0, "online"),
    ]),
    round(2, "67.5", [
      (1, "100@20", 100, "online"),
      (2, "100@42", 100, "online"),
      (3, "1@42 99@50", 1, "online"),
    ]),
  ]

  expect run_on(file_of(recorded), "replay r.jsonl") == CommandResult {
    stdout: """
      info: bid interval=1 unit=1 offered_mw=100 after_ms=5
      info: bid interval=1 unit=2 offered_mw=100 after_ms=5
      info: bid interval=1 unit=3 offered_mw=100 after_ms=5
      info: block interval=1 unit=1 price=20.00 offered_mw=100 used_mw=100
      info: block interval=1 unit=2 price=42.00 offered_mw=100 used_mw=100
      info: block interval=1 unit=3 price=42.00 offered_mw=1 used_mw=0
      info: block interval=1 unit=3 price=50.00 offered_mw=99 used_mw=0
      info: dispatch interval=1 unit=1 mw=100
      info: dispatch interval=1 unit=2 mw=100
      info: dispatch interval=1 unit=3 mw=0
      info: cleared interval=1 demand_mw=200 shortfall_mw=0 price=42.00 spare_mw=100 largest_unit_mw=100 reserve=ok
      info: bid interval=2 unit=1 offered_mw=100 after_ms=5
      info: bid interval=2 unit=2 offered_mw=100 after_ms=5
      info: bid interval=2 unit=3 offered_mw=100 after_ms=5
      info: block interval=2 unit=1 price=20.00 offered_mw=100 used_mw=100
      info: block interval=2 unit=2 price=42.00 offered_mw=100 used_mw=100
      info: block interval=2 unit=3 price=42.00 offered_mw=1 used_mw=1
      info: block interval=2 unit=3 price=50.00 offered_mw=99 used_mw=0
      info: dispatch interval=2 unit=1 mw=100
      info: dispatch interval=2 unit=2 mw=100
      info: dispatch interval=2 unit=3 mw=1
      warn: cleared interval=2 demand_mw=201 shortfall_mw=0 price=67.50 spare_mw=99 largest_unit_mw=100 reserve=short

      """,
  }
}

test "the adder applies in a shortfall and to a negative price, but not when there's no price" {
  recorded = [
    header(TestGame { demand_mw: [250, 60, 60], scarcity_adder: "25.5", units: plain_units(2) }),
    round(1, "115.5", [(1, "100@20", 100, "online"), (2, "60@90 0@200", 60, "online")]),
    round(2, "20.5", [(1, "100@-5", 60, "online"), (2, none, 0, "silent")]),
    round(3, "null", [(1, "", 0, "online"), (2, none, 0, "silent")]),
  ]

  expect run_on(file_of(recorded), "replay r.jsonl") == CommandResult {
    stdout: """
      info: bid interval=1 unit=1 offered_mw=100 after_ms=5
      info: bid interval=1 unit=2 offered_mw=60 after_ms=5
      info: block interval=1 unit=1 price=20.00 offered_mw=100 used_mw=100
      info: block interval=1 unit=2 price=90.00 offered_mw=60 used_mw=60
      info: block interval=1 unit=2 price=200.00 offered_mw=0 used_mw=0
      info: dispatch interval=1 unit=1 mw=100
      info: dispatch interval=1 unit=2 mw=60
      warn: cleared interval=1 demand_mw=250 shortfall_mw=90 price=115.50 spare_mw=0 largest_unit_mw=100 reserve=short
      info: bid interval=2 unit=1 offered_mw=100 after_ms=5
      warn: trip interval=2 unit=2 reason=silent detail="no bid within 500 ms"
      info: block interval=2 unit=1 price=-5.00 offered_mw=100 used_mw=60
      info: dispatch interval=2 unit=1 mw=60
      info: dispatch interval=2 unit=2 mw=0
      warn: cleared interval=2 demand_mw=60 shortfall_mw=0 price=20.50 spare_mw=40 largest_unit_mw=100 reserve=short
      info: bid interval=3 unit=1 offered_mw=0 after_ms=5
      warn: trip interval=3 unit=2 reason=silent detail="no bid within 500 ms"
      info: dispatch interval=3 unit=1 mw=0
      info: dispatch interval=3 unit=2 mw=0
      warn: cleared interval=3 demand_mw=60 shortfall_mw=60 price=none spare_mw=0 largest_unit_mw=0 reserve=short

      """,
  }
}

test "a recorded price that lacks the adder differs from its replay, unless the adder is 0" {
  (adder, price, exit_code, stderr) = each<(Str, Str, u8, Str)>(
    (
      "0.01",
      "42.01",
      1,
      "coordinator: interval 1: the recorded instructions differ from the replay's\n",
    ),
    ("0", "42.00", 0, ""),
  )
  recorded = [
    header(TestGame { demand_mw: [80], scarcity_adder: adder, units: plain_units(1) }),
    round(1, "42.0", [(1, "100@42", 80, "online")]),
  ]

  stdout = """
    info: bid interval=1 unit=1 offered_mw=100 after_ms=5
    info: block interval=1 unit=1 price=42.00 offered_mw=100 used_mw=80
    info: dispatch interval=1 unit=1 mw=80
    warn: cleared interval=1 demand_mw=80 shortfall_mw=0 price={price} spare_mw=20 largest_unit_mw=100 reserve=short

    """
  expect run_on(file_of(recorded), "replay r.jsonl") == CommandResult { exit_code, stdout, stderr }
}

test "the adder stops at the cap, or at the highest price if there's no cap" {
  highest = "92233720368547758.07"
  (cap, adder, bid, price) = each<(Str, Str, Str, Str)>(
    ("300", "25.5", "274.49", "299.99"),
    ("300", "25.5", "274.50", "300.00"),
    ("300", "25.5", "290", "300.00"),
    ("300", "25.5", "300", "300.00"),
    ("0", "25.5", "-30", "-4.50"),
    ("0", "25.5", "-5", "0.00"),
    ("300", highest, "300", "300.00"),
    ("null", "25.5", "92233720368547732.56", "92233720368547758.06"),
    ("null", "25.5", highest, highest),
    ("null", highest, highest, highest),
    ("null", highest, "-92233720368547758.08", "-0.01"),
  )
  recorded = [
    header(TestGame {
      demand_mw: [80],
      price_cap: cap,
      scarcity_adder: adder,
      units: plain_units(1),
    }),
    round(1, price, [(1, "100@{bid}", 80, "online")]),
  ]

  result = run_on(file_of(recorded), "replay r.jsonl")
  expect result.exit_code == 0 and result.stdout.contains(" price={price} spare_mw=20 ")
}

// The reserve is short when unit 2 trips in interval 2, and when unit 3 withholds in interval 3.
fn twice_short_of_reserve() -> List<Text> {
  [
    header(TestGame {
      demand_mw: [150, 150, 150],
      price_cap: "300",
      trip_penalty: "100",
      scarcity_adder: "25.5",
      units: [
        TestUnit { number: 1, command: "a", cost: "100@20" },
        TestUnit { number: 2, command: "a", cost: "100@30" },
        TestUnit { number: 3, command: "a", cost: "100@40" },
      ],
    }),
    round(1, "30.0", [
      (1, "100@20", 100, "online"),
      (2, "100@30", 50, "online"),
      (3, "100@40", 0, "online"),
    ]),
    round(2, "65.5", [
      (1, "100@20", 100, "online"),
      (2, none, 0, "silent"),
      (3, "100@40", 50, "online"),
    ]),
    round(3, "55.5", [
      (1, "100@20", 100, "online"),
      (2, "100@30", 50, "online"),
      (3, "49@40", 0, "online"),
    ]),
  ]
}

test "the score pays the price with the adder" {
  expect run_on(file_of(twice_short_of_reserve()), "score r.jsonl") == CommandResult {
    stdout: """
      rank,unit,trips,mwh,revenue,cost,penalty,profit,benchmark,gain
      1,1,0,300,15100.00,6000.00,0.00,9100.00,3000.00,6100.00
      2,3,0,50,3275.00,2000.00,0.00,1275.00,0.00,1275.00
      3,2,1,100,4275.00,3000.00,100.00,1175.00,0.00,1175.00
      total,,1,450,22650.00,11000.00,100.00,11550.00,3000.00,8550.00

      """,
  }
}

test "a team's statement shows the price with the adder" {
  expect run_on(file_of(twice_short_of_reserve()), "score r.jsonl --unit 2") == CommandResult {
    stdout: """
      interval,status,price,mwh,revenue,cost,penalty,profit,benchmark,gain
      1,online,30.00,50,1500.00,1500.00,0.00,0.00,0.00,0.00
      2,silent,65.50,0,0.00,0.00,100.00,-100.00,0.00,-100.00
      3,online,55.50,50,2775.00,1500.00,0.00,1275.00,0.00,1275.00
      total,,,100,4275.00,3000.00,100.00,1175.00,0.00,1175.00

      """,
  }
}

test "agents are told the price with the adder, and get no new line" {
  with_game(TestGame { ..coal_and_gas, scarcity_adder: "25.50" }.file(:compact), () => {
    (log, recorded) = play_game()
    expect Exec.stdin_of(0).lines() == [
      "unit 1 100",
      "forecast 1 80",
      "dispatch 1 0 65.50 silent",
      "forecast 2 120",
      "dispatch 2 100 61.00 online",
    ]

    expect recorded.contains(`{"interval":1,"unit":2,"mw":80,"clearing_price":65.50}`)
    expect run_command("replay r.jsonl") == CommandResult { stdout: log }
  })
}
