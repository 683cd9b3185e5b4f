// Tests that `run` refuses a game file that it can't use, before it records or starts anything.
// src/game.tests has more of the mistakes, without the command around them.
import exec { Script }
import server/scenarios { CommandResult, read_file, run_command, start_command, write_file }
import ./helpers/commands { run_on, with_game }
import ./helpers/game_files { TestGame, TestUnit, coal_and_gas }
import ./helpers/recording_lines { file_of, header }

with scenarios

test "a game file that can't be used starts no agent" {
  with_game(() => {
    expect run_command("run x.json --record r.jsonl")
      == CommandResult { exit_code: 2, stderr: "coordinator: \"x.json\": no such file or folder\n" }
    write_file("bad.json", `{"bid_window_ms": 0}`)
    bad = run_command("run bad.json --record r.jsonl")
    expect bad.exit_code == 2 and bad.stderr.contains("bid_window_ms")
    expect Exec.calls.is_empty()
  })
}

test "a game whose costs don't add up is refused" {
  short = TestUnit { number: 1, capacity_mw: 50, command: "true", cost: "20@10 29@20" }
  with_game(TestGame { demand_mw: [40], units: [short] }.file(), () => {
    result = run_command("run game.json --record r.jsonl")
    expect result.exit_code == 2 and result.stdout == "" and result.stderr.contains("cost")
    expect read_file("r.jsonl") is none
  })
}

test "a game whose scarcity adder is negative or has part of a cent is refused" {
  game = TestGame { ..coal_and_gas, scarcity_adder: each<Text>("-0.01", "25.505") }
  with_game(game.file(:compact), () => {
    result = run_command("run game.json --record r.jsonl")
    expect result.exit_code == 2 and result.stdout == ""
    expect result.stderr.contains("scarcity_adder")
    expect read_file("r.jsonl") is none and Exec.calls.is_empty()
  })
}

const one_quitter = TestGame {
  demand_mw: [5],
  units: [TestUnit { number: 1, capacity_mw: 10, command: "true" }],
}

test "a game with a huge bid window is refused" {
  with_game(TestGame { ..one_quitter, bid_window_ms: 9_223_372_036_855 }.file(), () => {
    Exec.register("true", Script { steps: [] })
    result = run_command("run game.json --record r.jsonl")
    expect result.exit_code == 2 and result.stdout == "" and result.stderr.contains("bid_window_ms")
    expect read_file("r.jsonl") is none
  })
}

// A window from 1 to 1,000,000,000 ms is played in full. Any other is refused in a game file, and
// is damage in a recording.
fn check_window(window_ms: Int) {
  game = TestGame { ..one_quitter, bid_window_ms: window_ms }
  replayed = run_on(file_of([header(game)]), "replay r.jsonl")
  with_game(game.file(), () => {
    Exec.register("true", Script { steps: [] })
    live = start_command("run game.json --record r.jsonl")
    if 1 <= window_ms <= 1_000_000_000 {
      expect live.wait_for_exit(Duration.from_ms(window_ms) + 1s) == 0
      expect live.stdout().contains("cleared interval=1 ") and replayed.exit_code == 0
    } else {
      expect live.wait_for_exit(1s) == 2 and live.stderr().contains("bid_window_ms")
      expect read_file("r.jsonl") is none and Exec.calls.is_empty()
      expect replayed.exit_code == 1 and replayed.stderr.contains("line 1 is damaged")
    }
  })
}

test "any bid window is either played or refused" (window_ms: Int) { check_window(window_ms) }

test "the limits on the bid window are exact" {
  check_window(each(0, 1, 1_000_000_000, 1_000_000_001, Int.max_value()))
}
