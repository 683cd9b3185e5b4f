// These tests score recordings through the real main, on a simulated machine.
import exec { Script }
import server/scenarios { CommandResult, run_command }
import ./helpers/commands { play_game, run_on, with_game }
import ./helpers/game_files { TestGame, TestUnit, coal_and_gas_with_costs, seven_and_three }
import ./helpers/recording_lines { file_of, header, round }

with scenarios

// Unit 1 withholds in interval 2, and unit 2 bids above the cap in interval 3.
fn three_teams() -> List<Text> {
  [
    header(TestGame {
      demand_mw: [120, 200, 130],
      price_cap: "300",
      trip_penalty: "250.5",
      units: [
        TestUnit { number: 3, capacity_mw: 50, command: "a", cost: "50@60" },
        TestUnit { number: 1, capacity_mw: 100, command: "a", cost: "40@30 60@20" },
        TestUnit { number: 2, capacity_mw: 80, command: "a", cost: "80@25.25" },
      ],
    }),
    round(1, "25.25", [
      (3, "50@60", 0, "online"),
      (1, "60@20 40@30", 60, "online"),
      (2, "80@25.25", 60, "online"),
    ]),
    round(2, "300.0", [
      (3, "50@300", 50, "online"),
      (1, "70@20", 70, "online"),
      (2, "80@25.25", 80, "online"),
    ]),
    round(3, "45.0", [
      (3, "50@45", 30, "online"),
      (1, "100@10", 100, "online"),
      (2, "80@300.01", 0, "garbled"),
    ]),
  ]
}

test "the teams are ranked by their gain" {
  expect run_on(file_of(three_teams()), "score r.jsonl") == CommandResult {
    stdout: """
      rank,unit,trips,mwh,revenue,cost,penalty,profit,benchmark,gain
      1,2,1,140,25515.00,3535.00,250.50,21729.50,2780.00,18949.50
      2,1,0,230,27015.00,5100.00,0.00,21915.00,4230.00,17685.00
      3,3,0,80,16350.00,4800.00,0.00,11550.00,0.00,11550.00
      total,,1,450,68880.00,13435.00,250.50,55194.50,7010.00,48184.50

      """,
  }
}

test "a team's statement has a row for each interval" {
  expect run_on(file_of(three_teams()), "score r.jsonl --unit 2") == CommandResult {
    stdout: """
      interval,status,price,mwh,revenue,cost,penalty,profit,benchmark,gain
      1,online,25.25,60,1515.00,1515.00,0.00,0.00,0.00,0.00
      2,online,300.00,80,24000.00,2020.00,0.00,21980.00,2780.00,19200.00
      3,garbled,45.00,0,0.00,0.00,250.50,-250.50,0.00,-250.50
      total,,,140,25515.00,3535.00,250.50,21729.50,2780.00,18949.50

      """,
  }
}

test "a unit that isn't in the game has no statement" {
  recorded = three_teams()
  expect run_on(file_of(recorded), "score r.jsonl --unit 4")
    == CommandResult { exit_code: 2, stderr: "coordinator: unit 4 isn't in the game\n" }
  expect run_on(file_of(recorded[..1]), "score r.jsonl --unit 4").exit_code == 2

  result = run_on(file_of(recorded), "score r.jsonl --unit {each("0", "-1", "two")}")
  expect result.exit_code == 2 and result.stdout == ""
}

test "an older recording is scored, exactly, as far as it goes" {
  capacities = [(4, 10), (2, 1_000_000_000), (3, 10), (1, 10), (5, 20)]
  units = capacities.map(((number, capacity_mw)) => TestUnit { number, capacity_mw })
  recorded = [
    header(TestGame { demand_mw: [1_000_000_000, 30, 10], units }),
    round(1, "1000000000000.01", [
      (4, none, 0, "silent"),
      (2, "1000000000@1000000000000.01", 1_000_000_000, "online"),
      (3, "", 0, "online"),
      (1, "", 0, "online"),
      (5, "", 0, "online"),
    ]),
    round(2, "-0.05", [
      (4, "", 0, "online"),
      (2, "", 0, "online"),
      (3, "", 0, "online"),
      (1, "10@-0.05", 10, "online"),
      (5, "20@-7", 20, "online"),
    ]),
  ]

  expect run_on(file_of(recorded), "score r.jsonl") == CommandResult {
    stdout: """
      rank,unit,trips,mwh,revenue,cost,penalty,profit,benchmark,gain
      1,2,0,1000000000,1000000000000010000000.00,0.00,0.00,1000000000000010000000.00,0.00,1000000000000010000000.00
      2,3,0,0,0.00,0.00,0.00,0.00,0.00,0.00
      2,4,1,0,0.00,0.00,0.00,0.00,0.00,0.00
      4,1,0,10,-0.50,0.00,0.00,-0.50,0.00,-0.50
      5,5,0,20,-1.00,0.00,0.00,-1.00,0.00,-1.00
      total,,1,1000000030,1000000000000009999998.50,0.00,0.00,1000000000000009999998.50,0.00,1000000000000009999998.50

      """,
    stderr: "coordinator: only 2 of 3 intervals were recorded\n",
  }
}

test "the benchmark covers only the intervals that were recorded" {
  (intervals, total) = each(
    (0, "total,,0,0,0.00,0.00,0.00,0.00,0.00,0.00"),
    (1, "total,,0,120,3030.00,2715.00,0.00,315.00,315.00,0.00"),
  )
  result = run_on(file_of(three_teams()[..=intervals]), "score r.jsonl")
  expect result.exit_code == 0 and result.stdout.lines().last() == total
  expect result.stdout.lines()[1..4].map(line => line[..3]) == ["1,1", "1,2", "1,3"]
  expect result.stderr == "coordinator: only {intervals} of 3 intervals were recorded\n"
}

test "a recording with no intervals is scored as all zeros, with every unit ranked 1" {
  recorded = file_of([header(seven_and_three)])
  notice = "coordinator: only 0 of 2 intervals were recorded\n"
  expect run_on(recorded, "score r.jsonl") == CommandResult {
    stdout: """
      rank,unit,trips,mwh,revenue,cost,penalty,profit,benchmark,gain
      1,3,0,0,0.00,0.00,0.00,0.00,0.00,0.00
      1,7,0,0,0.00,0.00,0.00,0.00,0.00,0.00
      total,,0,0,0.00,0.00,0.00,0.00,0.00,0.00

      """,
    stderr: notice,
  }

  expect run_on(recorded, "score r.jsonl --unit 9")
    == CommandResult { exit_code: 2, stderr: "{notice}coordinator: unit 9 isn't in the game\n" }
}

test "a game in which every unit trips is scored" {
  with_game(TestGame { ..coal_and_gas_with_costs, demand_mw: [40] }.file(:compact), () => {
    Exec.register("gas", Script { steps: [] })
    _ = play_game()
    expect run_command("score r.jsonl").stdout.lines() == [
      "rank,unit,trips,mwh,revenue,cost,penalty,profit,benchmark,gain",
      "1,2,1,0,0.00,0.00,100.00,-100.00,0.00,-100.00",
      "2,1,1,0,0.00,0.00,100.00,-100.00,210.00,-310.00",
      "total,,2,0,0.00,0.00,200.00,-200.00,210.00,-410.00",
    ]

    expect run_command("score r.jsonl --unit 1").stdout.lines()[1]
      == "1,silent,none,0,0.00,0.00,100.00,-100.00,210.00,-310.00"
    expect run_command("score r.jsonl --unit 2").stdout.lines()[1]
      == "1,crashed,none,0,0.00,0.00,100.00,-100.00,0.00,-100.00"
    expect Exec.calls.size == 2
  })
}

test "a recording that can't be trusted gets no table, only the replay's messages and exit code" {
  lines = three_teams()
  altered = lines[2].replace(`"clearing_price": 300.0`, `"clearing_price": 299.0`)
  (recorded, file, code, complaint) = each<(List<Text>, Str, Int, Str)>(
    (lines, "missing.jsonl", 2, "no such file"),
    ([], "r.jsonl", 1, "line 1 is damaged"),
    ([lines[0].replace(`"mw": 50`, `"mw": 49`)], "r.jsonl", 1, "line 1 is damaged"),
    ([lines[0], lines[1], lines[2], lines[3][..40]], "r.jsonl", 1, "line 4 is damaged"),
    ([lines[0], lines[1], altered, lines[3]], "r.jsonl", 1, "interval 2: the recorded"),
    ([lines[0], lines[1], altered], "r.jsonl", 1, "interval 2: the recorded"),
  )
  result = run_on(file_of(recorded), "score {file}{each("", " --unit 2", " --unit 4")}")
  expect result.exit_code == code and result.stderr.contains(complaint)
  expect result == CommandResult { ..run_on(file_of(recorded), "replay {file}"), stdout: "" }
}

test "damage is reported before a unit that isn't in the game" {
  first = round(1, "20.0", [(7, "100@20", 60, "online"), (3, "100@30", 0, "online")])
  expect run_on(file_of([header(seven_and_three), first, first]), "score r.jsonl --unit 9")
    == CommandResult {
      exit_code: 1,
      stderr: "coordinator: r.jsonl: line 3 is damaged: interval 1 doesn't belong there\n",
    }
}
