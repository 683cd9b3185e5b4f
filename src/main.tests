// These tests run the real main on a simulated machine, with scripted agents.
import exec { Script }
import server/scenarios { CommandResult, run_command, start_command }
import ./helpers/commands { play_game, with_game }
import ./helpers/game_files {
  TestGame, TestUnit, coal_and_gas, coal_and_gas_with_costs, two_sleepers,
}

with scenarios

fn without_timings(log: Str) -> Text {
  log.lines().map(line => line.cut_text(" after_ms=").0).join("\n")
}

test "a game is played and logged" {
  with_game(() => {
    result = run_command("run game.json --record r.jsonl")
    expect result.exit_code == 0
    expect result.stderr == ""
    expect without_timings(result.stdout) == """
      warn: trip interval=1 unit=1 reason=silent detail="no bid within 500 ms"
      info: bid interval=1 unit=2 offered_mw=100
      info: block interval=1 unit=2 price=40.00 offered_mw=100 used_mw=80
      info: dispatch interval=1 unit=1 mw=0
      info: dispatch interval=1 unit=2 mw=80
      warn: cleared interval=1 demand_mw=80 shortfall_mw=0 price=40.00 spare_mw=20 largest_unit_mw=100 reserve=short
      info: bid interval=2 unit=1 offered_mw=100
      warn: trip interval=2 unit=2 reason=garbled detail="not a bid for this interval: oops"
      warn: late interval=2 unit=1 for_interval=1
      info: block interval=2 unit=1 price=20.00 offered_mw=60 used_mw=60
      info: block interval=2 unit=1 price=35.50 offered_mw=40 used_mw=40
      info: dispatch interval=2 unit=1 mw=100
      info: dispatch interval=2 unit=2 mw=0
      warn: cleared interval=2 demand_mw=120 shortfall_mw=20 price=35.50 spare_mw=0 largest_unit_mw=100 reserve=short
      """

    expect Exec.calls == [["coal"], ["gas", "--team", "b"]]
    expect Exec.stdin_of(0).lines() == [
      "unit 1 100",
      "forecast 1 80",
      "dispatch 1 0 40.00 silent",
      "forecast 2 120",
      "dispatch 2 100 35.50 online",
    ]
  })
}

test "agents are told the price with the adder, and get no new line" {
  with_game(TestGame { ..coal_and_gas, scarcity_adder: "25.50" }.file(:compact), () => {
    (log, recorded) = play_game()
    expect Exec.stdin_of(0).lines() == [
      "unit 1 100",
      "forecast 1 80",
      "dispatch 1 0 65.50 silent",
      "forecast 2 120",
      "dispatch 2 100 61.00 online",
    ]

    expect recorded.contains(`{"interval":1,"unit":2,"mw":80,"clearing_price":65.50}`)
    expect run_command("replay r.jsonl") == CommandResult { stdout: log }
  })
}

test "each time that an agent starts, it's told the cap and only its own costs" {
  with_game(coal_and_gas_with_costs.file(:compact), () => {
    Exec.register("gas", Script { steps: [:read_until("forecast"), :sleep(10ms)] })
    _ = play_game()
    expect Exec.stdin_of(0).starts_with("unit 1 50\ncap 300.00\ncost 20@42.50 30@28.00\nforecast 1")
    expect Exec.stdin_of(1) == "unit 2 60\ncap 300.00\ncost 60@35.00\nforecast 1 40\n"
    expect Exec.stdin_of(2) == "unit 2 60\ncap 300.00\ncost 60@35.00\nforecast 2 40\n"
  })
}

test "a game in which every unit trips is scored" {
  with_game(TestGame { ..coal_and_gas_with_costs, demand_mw: [40] }.file(:compact), () => {
    Exec.register("gas", Script { steps: [] })
    _ = play_game()
    expect run_command("score r.jsonl").stdout.lines() == [
      "rank,unit,trips,mwh,revenue,cost,penalty,profit,benchmark,gain",
      "1,2,1,0,0.00,0.00,100.00,-100.00,0.00,-100.00",
      "2,1,1,0,0.00,0.00,100.00,-100.00,210.00,-310.00",
      "total,,2,0,0.00,0.00,200.00,-200.00,210.00,-410.00",
    ]

    expect run_command("score r.jsonl --unit 1").stdout.lines()[1]
      == "1,silent,none,0,0.00,0.00,100.00,-100.00,210.00,-310.00"
    expect run_command("score r.jsonl --unit 2").stdout.lines()[1]
      == "1,crashed,none,0,0.00,0.00,100.00,-100.00,0.00,-100.00"
    expect Exec.calls.size == 2
  })
}

test "amounts in quotes are played, recorded and scored as the numbers that they spell" {
  quoted = TestGame {
    bid_window_ms: 200,
    demand_mw: [10],
    price_cap: `"1e2"`,
    trip_penalty: `"+7"`,
    scarcity_adder: `".5"`,
    units: [TestUnit { number: 1, capacity_mw: 50, command: "coal", cost: `50@"2e1"` }],
  }

  with_game(quoted.file(), () => {
    Exec.register("coal", Script { steps: [:read_to_end] })
    (log, recorded) = play_game()
    expect log.lines() == [
      `warn: trip interval=1 unit=1 reason=silent detail="no bid within 200 ms"`,
      "info: dispatch interval=1 unit=1 mw=0",
      "warn: cleared interval=1 demand_mw=10 shortfall_mw=10 price=none spare_mw=0 largest_unit_mw=0 reserve=short",
    ]

    expect recorded.contains(`"price_cap":100.00,"trip_penalty":7.00,"scarcity_adder":0.50,`)
    expect recorded.contains(`"cost":[{"mw":50,"price":20.00}]`)
    expect run_command("score r.jsonl").stdout.lines() == [
      "rank,unit,trips,mwh,revenue,cost,penalty,profit,benchmark,gain",
      "1,1,1,0,0.00,0.00,7.00,-7.00,5.00,-12.00",
      "total,,1,0,0.00,0.00,7.00,-7.00,5.00,-12.00",
    ]
  })
}

test "a game file of several lines, with amounts in quotes, is played and scored" {
  plain = two_sleepers.file(:lines)
  file = plain.replace("300", `"3e2"`).replace("250.50", `"+250.5"`).replace("32", `"32."`)
  with_game(file, () => {
    Exec.register("sleep", Script { steps: [:read_to_end] })
    (log, _) = play_game()
    expect log.lines() == [
      `warn: trip interval=1 unit=1 reason=silent detail="no bid within 200 ms"`,
      `warn: trip interval=1 unit=2 reason=silent detail="no bid within 200 ms"`,
      "info: dispatch interval=1 unit=1 mw=0",
      "info: dispatch interval=1 unit=2 mw=0",
      "warn: cleared interval=1 demand_mw=60 shortfall_mw=60 price=none spare_mw=0 largest_unit_mw=0 reserve=short",
    ]

    expect run_command("score r.jsonl").stdout.lines() == [
      "rank,unit,trips,mwh,revenue,cost,penalty,profit,benchmark,gain",
      "1,2,1,0,0.00,0.00,250.50,-250.50,0.00,-250.50",
      "2,1,1,0,0.00,0.00,250.50,-250.50,600.00,-850.50",
      "total,,2,0,0.00,0.00,501.00,-501.00,600.00,-1101.00",
    ]
  })
}

test "agents get one more bid window in which to exit" {
  with_game(() => {
    Exec.register_once("gas", Script { steps: [:sleep(1h)] })
    live = start_command("run game.json --record r.jsonl")
    expect live.wait_for_exit(1490ms) is none
    expect live.wait_for_exit(100ms) == 0
  })
}

test "an agent that crashes on its instruction is tripped in the next interval" {
  with_game(() => {
    Exec.register_once("gas", Script {
      steps: [:stdout("bid 1 100@40\n"), :read_until("dispatch 1")],
      code: 3,
    })

    log = run_command("run game.json --record r.jsonl").stdout
    expect log.contains("dispatch interval=1 unit=2 mw=80\n")
    expect log.contains(`trip interval=2 unit=2 reason=crashed detail="it exited with code 3"`)
  })
}

test "a forgotten line feed doesn't trip the next bid" {
  with_game(() => {
    Exec.register_once("gas", Script {
      steps: [
        :stdout("bid 1 50@10"),
        :read_until("forecast 2"),
        :stdout("bid 2 50@10\n"),
        :read_to_end,
      ],
    })

    (log, _) = play_game()
    expect without_timings(log).lines().filter(line => line.contains(" unit=2 ")) == [
      `warn: trip interval=1 unit=2 reason=silent detail="no bid within 500 ms, and its last output has no line feed"`,
      "info: dispatch interval=1 unit=2 mw=0",
      "info: bid interval=2 unit=2 offered_mw=50",
      "info: block interval=2 unit=2 price=10.00 offered_mw=50 used_mw=50",
      "info: dispatch interval=2 unit=2 mw=50",
    ]

    expect run_command("replay r.jsonl") == CommandResult { stdout: log }
  })
}

test "a bid that replaces an unfinished line is judged like any other" {
  with_game(() => {
    Exec.register_once("gas", Script {
      steps: [
        :stdout("bid 1 50@10"),
        :read_until("forecast 2"),
        :stdout("bid 2 101@10\n"),
        :read_to_end,
      ],
    })

    (log, _) = play_game()
    expect log.contains(`unit=2 reason=garbled detail="it bid 101 MW, but its capacity is 100 MW"`)
    expect not log.contains("late interval=2 unit=2 ")
    expect run_command("replay r.jsonl") == CommandResult { stdout: log }
  })
}
