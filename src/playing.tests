// Tests playing a game with `run`: what the agents are told, when they trip, and what is logged.
import exec { Script }
import server/scenarios { CommandResult, run_command, start_command }
import ./helpers/commands { play_game, with_game }
import ./helpers/game_files { coal_and_gas_with_costs }

with scenarios

fn without_timings(log: Str) -> Text {
  log.lines().map(line => line.cut_text(" after_ms=").0).join("\n")
}

test "a game is played and logged" {
  with_game(() => {
    result = run_command("run game.json --record r.jsonl")
    expect result.exit_code == 0
    expect result.stderr == ""
    expect without_timings(result.stdout) == """
      warn: trip interval=1 unit=1 reason=silent detail="no bid within 500 ms"
      info: bid interval=1 unit=2 offered_mw=100
      info: block interval=1 unit=2 price=40.00 offered_mw=100 used_mw=80
      info: dispatch interval=1 unit=1 mw=0
      info: dispatch interval=1 unit=2 mw=80
      warn: cleared interval=1 demand_mw=80 shortfall_mw=0 price=40.00 spare_mw=20 largest_unit_mw=100 reserve=short
      info: bid interval=2 unit=1 offered_mw=100
      warn: trip interval=2 unit=2 reason=garbled detail="not a bid for this interval: oops"
      warn: late interval=2 unit=1 for_interval=1
      info: block interval=2 unit=1 price=20.00 offered_mw=60 used_mw=60
      info: block interval=2 unit=1 price=35.50 offered_mw=40 used_mw=40
      info: dispatch interval=2 unit=1 mw=100
      info: dispatch interval=2 unit=2 mw=0
      warn: cleared interval=2 demand_mw=120 shortfall_mw=20 price=35.50 spare_mw=0 largest_unit_mw=100 reserve=short
      """

    expect Exec.calls == [["coal"], ["gas", "--team", "b"]]
    expect Exec.stdin_of(0).lines() == [
      "unit 1 100",
      "forecast 1 80",
      "dispatch 1 0 40.00 silent",
      "forecast 2 120",
      "dispatch 2 100 35.50 online",
    ]
  })
}

test "each time that an agent starts, it's told the cap and only its own costs" {
  with_game(coal_and_gas_with_costs.file(:compact), () => {
    Exec.register("gas", Script { steps: [:read_until("forecast"), :sleep(10ms)] })
    _ = play_game()
    expect Exec.stdin_of(0).starts_with("unit 1 50\ncap 300.00\ncost 20@42.50 30@28.00\nforecast 1")
    expect Exec.stdin_of(1) == "unit 2 60\ncap 300.00\ncost 60@35.00\nforecast 1 40\n"
    expect Exec.stdin_of(2) == "unit 2 60\ncap 300.00\ncost 60@35.00\nforecast 2 40\n"
  })
}

test "agents get one more bid window in which to exit" {
  with_game(() => {
    Exec.register_once("gas", Script { steps: [:sleep(1h)] })
    live = start_command("run game.json --record r.jsonl")
    expect live.wait_for_exit(1490ms) is none
    expect live.wait_for_exit(100ms) == 0
  })
}

test "an agent that crashes on its instruction is tripped in the next interval" {
  with_game(() => {
    Exec.register_once("gas", Script {
      steps: [:stdout("bid 1 100@40\n"), :read_until("dispatch 1")],
      code: 3,
    })

    log = run_command("run game.json --record r.jsonl").stdout
    expect log.contains("dispatch interval=1 unit=2 mw=80\n")
    expect log.contains(`trip interval=2 unit=2 reason=crashed detail="it exited with code 3"`)
  })
}

test "a forgotten line feed doesn't trip the next bid" {
  with_game(() => {
    Exec.register_once("gas", Script {
      steps: [
        :stdout("bid 1 50@10"),
        :read_until("forecast 2"),
        :stdout("bid 2 50@10\n"),
        :read_to_end,
      ],
    })

    (log, _) = play_game()
    expect without_timings(log).lines().filter(line => line.contains(" unit=2 ")) == [
      `warn: trip interval=1 unit=2 reason=silent detail="no bid within 500 ms, and its last output has no line feed"`,
      "info: dispatch interval=1 unit=2 mw=0",
      "info: bid interval=2 unit=2 offered_mw=50",
      "info: block interval=2 unit=2 price=10.00 offered_mw=50 used_mw=50",
      "info: dispatch interval=2 unit=2 mw=50",
    ]

    expect run_command("replay r.jsonl") == CommandResult { stdout: log }
  })
}

test "a bid that replaces an unfinished line is judged like any other" {
  with_game(() => {
    Exec.register_once("gas", Script {
      steps: [
        :stdout("bid 1 50@10"),
        :read_until("forecast 2"),
        :stdout("bid 2 101@10\n"),
        :read_to_end,
      ],
    })

    (log, _) = play_game()
    expect log.contains(`unit=2 reason=garbled detail="it bid 101 MW, but its capacity is 100 MW"`)
    expect not log.contains("late interval=2 unit=2 ")
    expect run_command("replay r.jsonl") == CommandResult { stdout: log }
  })
}
