// Tests the reading of recordings that are cut short, as after a full disk, or damaged.
import exec { Script }
import server/scenarios { CommandResult }
import ./helpers/commands { play_game, played_game, run_on, with_game }
import ./helpers/game_files { TestGame, TestUnit, coal_alone }
import ./helpers/recording_lines { file_of, header, round }

with scenarios

const first_line = header(TestGame {
  bid_window_ms: 1_000_000_000,
  demand_mw: [60, 80, 120],
  trip_penalty: "100",
  units: [
    TestUnit { number: 1, command: "one", cost: "100@20" },
    TestUnit { number: 2, command: "two", cost: "100@30" },
  ],
})

fn two_of_three_intervals() -> Text {
  first = round(1, "25.0", [(1, "100@25", 60, "online"), (2, "100@30", 0, "online")])
  second = round(2, "40.0", [(1, none, 0, "silent"), (2, "100@40", 80, "online")])
  file_of([first_line, first, second])
}

const part_of_third = `{"interval": 3, "events": [`
  + `{"unit": 1, "after_ms": 5, "action": {"wrote": "bid 3 100@25"}}, `
  + `{"unit": 2, "after_ms": 5, "action": {"wrote": "bid 3 100@35"}}], `
  + `"instructions": [{"interval": `

const notices = "coordinator: line 4 was cut short, and is ignored\n"
  + "coordinator: only 2 of 3 intervals were recorded\n"

test "a game that was cut off in mid-line is scored on its whole intervals" {
  expect run_on(two_of_three_intervals() + part_of_third, "score r.jsonl") == CommandResult {
    stdout: """
      rank,unit,trips,mwh,revenue,cost,penalty,profit,benchmark,gain
      1,2,0,80,3200.00,2400.00,0.00,800.00,0.00,800.00
      2,1,1,60,1500.00,1200.00,100.00,200.00,0.00,200.00
      total,,1,140,4700.00,3600.00,100.00,1000.00,0.00,1000.00

      """,
    stderr: notices,
  }
}

test "a game that was cut off in mid-line is replayed as far as its whole intervals" {
  expect run_on(two_of_three_intervals() + part_of_third, "replay r.jsonl") == CommandResult {
    stdout: """
      info: bid interval=1 unit=1 offered_mw=100 after_ms=5
      info: bid interval=1 unit=2 offered_mw=100 after_ms=5
      info: block interval=1 unit=1 price=25.00 offered_mw=100 used_mw=60
      info: block interval=1 unit=2 price=30.00 offered_mw=100 used_mw=0
      info: dispatch interval=1 unit=1 mw=60
      info: dispatch interval=1 unit=2 mw=0
      info: cleared interval=1 demand_mw=60 shortfall_mw=0 price=25.00 spare_mw=140 largest_unit_mw=100 reserve=ok
      warn: trip interval=2 unit=1 reason=silent detail="no bid within 1000000000 ms"
      info: bid interval=2 unit=2 offered_mw=100 after_ms=5
      info: block interval=2 unit=2 price=40.00 offered_mw=100 used_mw=80
      info: dispatch interval=2 unit=1 mw=0
      info: dispatch interval=2 unit=2 mw=80
      warn: cleared interval=2 demand_mw=80 shortfall_mw=0 price=40.00 spare_mw=20 largest_unit_mw=100 reserve=short

      """,
    stderr: notices,
  }
}

test "a recording that's cut short is replayed as far as it goes" {
  (log, recorded) = played_game()
  first_interval = log.lines()[..6].join("\n") + "\n"
  expect run_on(recorded.lines()[..2].join("\n"), "replay r.jsonl") == CommandResult {
    stdout: first_interval,
    stderr: "coordinator: only 1 of 2 intervals were recorded\n",
  }

  torn = run_on(recorded[..recorded.size - 5], "replay r.jsonl")
  expect torn.exit_code == 0 and torn.stdout == first_interval
  expect torn.stderr.contains("line 3 was cut short")
}

// Returns the recording of two intervals, whose agent writes `chatter` to both streams in the
// second.
fn recording_with(chatter: Str) -> Text {
  game = TestGame { ..coal_alone, bid_window_ms: 500, demand_mw: [40, 45], trip_penalty: "7" }
  var recorded = ""
  with_game(game.file(), () => {
    Exec.register("coal", Script {
      steps: [
        :stdout("bid 1 50@-2.5\n"),
        :read_until("forecast 2"),
        :stderr(chatter),
        :stdout(chatter),
        :read_to_end,
      ],
    })

    recorded = play_game().1
  })

  recorded
}

// Compares the first `size` bytes of a recording with just the whole lines among them.
fn check_cut(recorded: Str, size: Int) {
  var whole = ""
  for line in recorded.lines() {
    if whole.size + line.size > size { break }
    whole.add("{line}\n")
  }

  notice = if whole.size < size {
    "coordinator: line {whole.lines().size + 1} was cut short, and is ignored\n"
  } else {
    ""
  }

  for command in ["replay r.jsonl", "score r.jsonl"] {
    expected = run_on(whole, command)
    expect run_on(recorded.bytes[..size], command)
      == CommandResult { stdout: expected.stdout, stderr: notice + expected.stderr }
  }
}

test "a recording that's cut at any byte after its first line counts as its whole intervals" {
  // Some cuts fall inside a character or an escape, and some just after a brace in a string.
  recorded = recording_with("é € 😀 \"}]}\\ \u{1}\n")
  for size in recorded.lines()[0].size..=recorded.size { check_cut(recorded, size) }
}

test "a cut recording counts as its whole intervals, whatever an agent wrote" (
  chatter: Text,
  lost_bytes: u16,
) {
  recorded = recording_with(chatter)
  after_first_line = recorded.size - recorded.lines()[0].size
  check_cut(recorded, recorded.size - Int(lost_bytes) % (after_first_line + 1))
}

test "a recording with an interval out of place or an unknown field is damaged" {
  (_, recorded) = played_game()
  lines = recorded.lines()
  (edited, complaint) = each(
    ("{lines[0]}\n{lines[2]}\n", "line 2 is damaged: interval 2 doesn't belong there"),
    (recorded.replace("[80,120]", "[80]"), "line 3 is damaged: interval 2 doesn't belong there"),
    (recorded.replace(`"trip"`, `"trap"`), "line 2 is damaged"),
    ("", "line 1 is damaged: it's missing"),
  )
  result = run_on(edited, "replay r.jsonl")
  expect result.exit_code == 1 and result.stderr.contains(complaint)
  expect run_on(edited, "replay missing.jsonl").exit_code == 2
}

test "any other bad line is damage" {
  two = two_of_three_intervals()
  third = round(3, "35.0", [(1, "100@25", 100, "online"), (2, "100@35", 20, "online")])
  (contents, line) = each<(Text, Int)>(
    (first_line[..first_line.size - 1], 1),
    ("{two}{part_of_third}\n", 4),
    ("{two}\n{part_of_third}", 4),
    ("{two}{part_of_third}\n{third}", 4),

    // These last lines have no line feed, but are JSON.
    (two + "3", 4),
    (two + `{"interval": 3}`, 4),
    (two + third.replace(`"events"`, `"interval": 3, "events"`), 4),
    (two + third.replace(`"interval": 3`, `"interval": 2`), 4),
    (two + "[".repeat(20_000) + "]".repeat(20_000), 4),

    // No interval is due after the final one.
    ("{two}{third}\n{part_of_third}", 5),
    ("{two}{third}\n ", 5),
  )
  result = run_on(contents, "score r.jsonl")
  expect result.exit_code == 1 and result.stdout == ""
  expect result.stderr.starts_with("coordinator: r.jsonl: line {line} is damaged")
  expect result == CommandResult { ..run_on(contents, "replay r.jsonl"), stdout: "" }
}

test "a cut line doesn't excuse an interval that differs" {
  contents = two_of_three_intervals().replace(`"mw": 80`, `"mw": 79`) + part_of_third
  differs = "coordinator: interval 2: the recorded instructions differ from the replay's\n"
  expect run_on(contents, "score r.jsonl")
    == CommandResult { exit_code: 1, stderr: differs + notices }
}
