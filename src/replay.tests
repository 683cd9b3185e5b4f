// Tests the replay command: the log that it prints, and the intervals that it finds to differ.
import server/scenarios { CommandResult, run_command }
import ./helpers/commands { play_game, played_game, run_on, with_game }
import ./helpers/game_files { TestGame, TestUnit, plain_units }
import ./helpers/recording_lines { event, file_of, header, round, wrote }

with scenarios

test "a replay prints the game's log again, without starting an agent" {
  with_game(() => {
    (log, _) = play_game()
    expect run_command("replay r.jsonl") == CommandResult { stdout: log }
    expect Exec.calls.size == 2
  })
}

test "a recording from an older version replays, and is logged by today's rules" {
  // This agent's second bid was joined to its first. The instructions that followed stand.
  recorded = """
    \{"game":\{"bid_window_ms":700,"demand_mw":[40,40],"units":[\{"number":1,"capacity_mw":50,"command":["a"]}]}}
    \{"interval":1,"events":[\{"unit":1,"after_ms":700,"action":\{"unfinished":"bid 1 50@10"}}],"instructions":[\{"interval":1,"unit":1,"mw":0,"trip":"silent"}]}
    \{"interval":2,"events":[\{"unit":1,"after_ms":1,"action":\{"wrote":"bid 1 50@10bid 2 50@10"}}],"instructions":[\{"interval":2,"unit":1,"mw":0,"trip":"silent"}]}
    """
  result = run_on(recorded, "replay r.jsonl")
  expect result.exit_code == 0 and result.stderr == ""
  expect result.stdout.trim_end() == """
    warn: trip interval=1 unit=1 reason=silent detail="no bid within 700 ms, and its last output has no line feed"
    info: dispatch interval=1 unit=1 mw=0
    warn: cleared interval=1 demand_mw=40 shortfall_mw=40 price=none spare_mw=0 largest_unit_mw=0 reserve=short
    warn: trip interval=2 unit=1 reason=silent detail="no bid within 700 ms"
    warn: late interval=2 unit=1 for_interval=1 after_ms=1
    info: dispatch interval=2 unit=1 mw=0
    warn: cleared interval=2 demand_mw=40 shortfall_mw=40 price=none spare_mw=0 largest_unit_mw=0 reserve=short
    """
}

test "a replay applies the recorded price cap" {
  lines = [
    header(TestGame { demand_mw: [60], price_cap: "99.5", units: plain_units(4, capacity_mw: 50) }),
    round(1, "99.5", [
      (1, "50@99.50", 50, "online"),
      (2, "10@5 10@100 10@120.5 10@110", 0, "garbled"),
      (3, "50@5 0@99.51", 0, "garbled"),
      (4, "51@100", 0, "garbled"),
    ]),
  ]

  recorded = file_of(lines).trim_suffix("\n")
  result = run_on(recorded, "replay r.jsonl")
  expect result.exit_code == 0 and result.stderr == ""
  expect result.stdout.trim_end() == """
    info: bid interval=1 unit=1 offered_mw=50 after_ms=5
    warn: trip interval=1 unit=2 reason=garbled detail="it bid 120.50, but the price cap is 99.50"
    warn: trip interval=1 unit=3 reason=garbled detail="it bid 99.51, but the price cap is 99.50"
    warn: trip interval=1 unit=4 reason=garbled detail="it bid 51 MW, but its capacity is 50 MW"
    info: block interval=1 unit=1 price=99.50 offered_mw=50 used_mw=50
    info: dispatch interval=1 unit=1 mw=50
    info: dispatch interval=1 unit=2 mw=0
    info: dispatch interval=1 unit=3 mw=0
    info: dispatch interval=1 unit=4 mw=0
    warn: cleared interval=1 demand_mw=60 shortfall_mw=10 price=99.50 spare_mw=0 largest_unit_mw=50 reserve=short
    """
}

test "a bid at the deadline counts, and a late one is ignored even if it's above the cap" {
  units = [TestUnit { number: 1, cost: "100@20" }, TestUnit { number: 2, cost: "100@30" }]
  recorded = file_of([
    header(TestGame { demand_mw: [60, 60], price_cap: "300", units }),
    round(
      1,
      "30.0",
      [(1, none, 0, "silent"), (2, none, 60, "online")],
      [wrote(2, 500, "bid 1 100@30"), wrote(1, 501, "bid 1 100@20")],
    ),
    round(
      2,
      "25.0",
      [(1, none, 60, "online"), (2, none, 0, "online")],
      [wrote(1, 3, "bid 1 100@999"), wrote(1, 7, "bid 2 100@25"), wrote(2, 9, "bid 2 100@30")],
    ),
  ])
  expect run_on(recorded, "replay r.jsonl") == CommandResult {
    stdout: """
      warn: trip interval=1 unit=1 reason=silent detail="no bid within 500 ms"
      info: bid interval=1 unit=2 offered_mw=100 after_ms=500
      warn: late interval=1 unit=1 for_interval=1 after_ms=501
      info: block interval=1 unit=2 price=30.00 offered_mw=100 used_mw=60
      info: dispatch interval=1 unit=1 mw=0
      info: dispatch interval=1 unit=2 mw=60
      warn: cleared interval=1 demand_mw=60 shortfall_mw=0 price=30.00 spare_mw=40 largest_unit_mw=100 reserve=short
      info: bid interval=2 unit=1 offered_mw=100 after_ms=7
      info: bid interval=2 unit=2 offered_mw=100 after_ms=9
      warn: late interval=2 unit=1 for_interval=1 after_ms=3
      info: block interval=2 unit=1 price=25.00 offered_mw=100 used_mw=60
      info: block interval=2 unit=2 price=30.00 offered_mw=100 used_mw=0
      info: dispatch interval=2 unit=1 mw=60
      info: dispatch interval=2 unit=2 mw=0
      info: cleared interval=2 demand_mw=60 shortfall_mw=0 price=25.00 spare_mw=140 largest_unit_mw=100 reserve=ok

      """,
  }
}

test "each way of garbling is logged with its own detail, and is fined once" {
  units = List.filled_by(5, i => TestUnit { number: i + 1, capacity_mw: 50, cost: "50@{i + 1}0" })
  instructions: [(Int, Str?, Int, Str)] = [
    (1, none, 0, "garbled"),
    (2, none, 0, "garbled"),
    (3, none, 0, "garbled"),
    (4, none, 0, "garbled"),
    (5, none, 50, "online"),
  ]

  recorded = file_of([
    header(TestGame { demand_mw: [70], trip_penalty: "100", units }),
    round(1, "55.0", instructions, [
      wrote(1, 4, "bid 1 50@10"),
      wrote(1, 5, "bid 1 50@11"),
      event(2, 6, `"flooded"`),
      wrote(3, 7, "bid 1 50@30.005"),
      wrote(4, 8, "bid 2 50@40"),
      event(4, 9, `{"ended": "it exited with code 1"}`),
      wrote(5, 10, "bid 1 50@55"),
    ]),
  ])
  expect run_on(recorded, "replay r.jsonl") == CommandResult {
    stdout: """
      warn: trip interval=1 unit=1 reason=garbled detail="it bid twice"
      warn: trip interval=1 unit=2 reason=garbled detail="it wrote too much, and was stopped"
      warn: trip interval=1 unit=3 reason=garbled detail="unreadable block: bid 1 50@30.005"
      warn: trip interval=1 unit=4 reason=garbled detail="not a bid for this interval: bid 2 50@40"
      info: bid interval=1 unit=5 offered_mw=50 after_ms=10
      info: block interval=1 unit=5 price=55.00 offered_mw=50 used_mw=50
      info: dispatch interval=1 unit=1 mw=0
      info: dispatch interval=1 unit=2 mw=0
      info: dispatch interval=1 unit=3 mw=0
      info: dispatch interval=1 unit=4 mw=0
      info: dispatch interval=1 unit=5 mw=50
      warn: cleared interval=1 demand_mw=70 shortfall_mw=20 price=55.00 spare_mw=0 largest_unit_mw=50 reserve=short

      """,
  }

  expect run_on(recorded, "score r.jsonl") == CommandResult {
    stdout: """
      rank,unit,trips,mwh,revenue,cost,penalty,profit,benchmark,gain
      1,5,0,50,2750.00,2500.00,0.00,250.00,0.00,250.00
      2,2,1,0,0.00,0.00,100.00,-100.00,0.00,-100.00
      2,3,1,0,0.00,0.00,100.00,-100.00,0.00,-100.00
      2,4,1,0,0.00,0.00,100.00,-100.00,0.00,-100.00
      5,1,1,0,0.00,0.00,100.00,-100.00,500.00,-600.00
      total,,4,50,2750.00,2500.00,400.00,-150.00,500.00,-650.00

      """,
  }
}

test "a replay works from the agents' outputs, and says if the instructions don't follow" {
  (_, recorded) = played_game()
  result = run_on(recorded.replace("oops", "bid 2 100@1"), "replay r.jsonl")
  expect result.stdout.contains("dispatch interval=2 unit=2 mw=100\n")
  expect result.exit_code == 1
  expect result.stderr
    == "coordinator: interval 2: the recorded instructions differ from the replay's\n"
}

test "a replay reports a change to any part of a recorded instruction" {
  (log, recorded) = played_game()
  coal = `{"interval":2,"unit":1,"mw":100,"clearing_price":35.50}`
  gas = `{"interval":2,"unit":2,"mw":0,"clearing_price":35.50,"trip":"garbled"}`
  (from, to) = each<(Text, Text)>(
    (coal, coal.replace(`"interval":2`, `"interval":1`)),
    (coal, coal.replace(`"unit":1`, `"unit":3`)),
    (coal, coal.replace(`"mw":100`, `"mw":99`)),
    (coal, coal.replace("35.50", "35.51")),
    (coal, coal.replace(`,"clearing_price":35.50`, "")),
    (coal, coal.replace("}", `,"trip":"silent"}`)),
    (gas, gas.replace("garbled", "crashed")),
    (gas, gas.replace(`,"trip":"garbled"`, "")),
    (",{gas}", ""),
    (gas, "{gas},{gas}"),
  )
  expect run_on(recorded.replace(from, to), "replay r.jsonl") == CommandResult {
    exit_code: 1,
    stdout: log,
    stderr: "coordinator: interval 2: the recorded instructions differ from the replay's\n",
  }
}

test "a replay reports every interval that differs" {
  (_, recorded) = played_game()
  expect run_on(recorded.replace(`"mw":0`, `"mw":1`), "replay r.jsonl").stderr.lines() == [
    "coordinator: interval 1: the recorded instructions differ from the replay's",
    "coordinator: interval 2: the recorded instructions differ from the replay's",
  ]
}

test "a replay reports an interval that differs, even if a later line is damaged" {
  (_, recorded) = played_game()
  lines = recorded.lines()
  altered = lines[1].replace(`"mw":80`, `"mw":79`)
  damaged = each(lines[2].first_bytes(40), lines[1], "")
  result = run_on("{lines[0]}\n{altered}\n{damaged}\n", "replay r.jsonl")
  expect result.exit_code == 1
  expect result.stderr.starts_with("coordinator: interval 1: the recorded instructions differ")
  expect result.stderr.contains("line 3 is damaged")
}
