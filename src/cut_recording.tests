// These tests replay and score recordings that end in mid-line, as after a full disk.
import server/scenarios { CommandResult }
import ./recordings { round, run_on_file }

with scenarios

const header = `{"game": {"bid_window_ms": 1000000000, "demand_mw": [60, 80, 120], `
  + `"trip_penalty": 100, "units": [`
  + `{"number": 1, "capacity_mw": 100, "command": ["one"], "cost": [{"mw": 100, "price": 20}]}, `
  + `{"number": 2, "capacity_mw": 100, "command": ["two"], "cost": [{"mw": 100, "price": 30}]}]}}`

fn two_of_three_intervals() -> Text {
  first = round(1, "25.0", [(1, "100@25", 60, "online"), (2, "100@30", 0, "online")])
  second = round(2, "40.0", [(1, none, 0, "silent"), (2, "100@40", 80, "online")])
  "{header}\n{first}\n{second}\n"
}

const part_of_third = `{"interval": 3, "events": [`
  + `{"unit": 1, "after_ms": 5, "action": {"wrote": "bid 3 100@25"}}, `
  + `{"unit": 2, "after_ms": 5, "action": {"wrote": "bid 3 100@35"}}], `
  + `"instructions": [{"interval": `

const notices = "coordinator: line 4 was cut short, and is ignored\n"
  + "coordinator: only 2 of 3 intervals were recorded\n"

test "a game that was cut off in mid-line is scored on its whole intervals" {
  expect run_on_file(two_of_three_intervals() + part_of_third, "score r.jsonl") == CommandResult {
    stdout: """
      rank,unit,trips,mwh,revenue,cost,penalty,profit,benchmark,gain
      1,2,0,80,3200.00,2400.00,0.00,800.00,0.00,800.00
      2,1,1,60,1500.00,1200.00,100.00,200.00,0.00,200.00
      total,,1,140,4700.00,3600.00,100.00,1000.00,0.00,1000.00

      """,
    stderr: notices,
  }
}

test "a game that was cut off in mid-line is replayed as far as its whole intervals" {
  expect run_on_file(two_of_three_intervals() + part_of_third, "replay r.jsonl") == CommandResult {
    stdout: """
      info: bid interval=1 unit=1 offered_mw=100 after_ms=5
      info: bid interval=1 unit=2 offered_mw=100 after_ms=5
      info: block interval=1 unit=1 price=25.00 offered_mw=100 used_mw=60
      info: block interval=1 unit=2 price=30.00 offered_mw=100 used_mw=0
      info: dispatch interval=1 unit=1 mw=60
      info: dispatch interval=1 unit=2 mw=0
      info: cleared interval=1 demand_mw=60 shortfall_mw=0 price=25.00 spare_mw=140 largest_unit_mw=100 reserve=ok
      warn: trip interval=2 unit=1 reason=silent detail="no bid within 1000000000 ms"
      info: bid interval=2 unit=2 offered_mw=100 after_ms=5
      info: block interval=2 unit=2 price=40.00 offered_mw=100 used_mw=80
      info: dispatch interval=2 unit=1 mw=0
      info: dispatch interval=2 unit=2 mw=80
      warn: cleared interval=2 demand_mw=80 shortfall_mw=0 price=40.00 spare_mw=20 largest_unit_mw=100 reserve=short

      """,
    stderr: notices,
  }
}
