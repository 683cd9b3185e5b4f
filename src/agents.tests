import exec { FakeExec, FakeStreams, Script, ScriptStep, Scripts }
import net
import sim

with Exec, Scripts = FakeExec.new(), Net = FakeStreams.new()

// Makes a unit for each script, numbered from 1. An agent exits after its last step.
fn processes_for(scripts: [List<ScriptStep>]) -> AgentProcesses {
  sim.set_max_delay(0ms)  // These tests compare exact times.

  var players = List<Player>()
  for index, steps in scripts {
    Exec.register("agent{index}", Script { steps })
    players.push(Player { number: index + 1, capacity_mw: 100, command: ["agent{index}"] })
  }

  AgentProcesses.new(players, price_cap: none)
}

fn collect(interval: game.Interval) -> List<Event> {
  :ok(events) = Agents.collect_bids(Forecast { interval, demand: 80 }, 500) else panic("canceled")
  events
}

fn answer(line: Str, delay: Duration) -> List<ScriptStep> {
  [:read_until("forecast"), :sleep(delay), :stdout(line), :read_to_end]
}

test "agents think at the same time, and the window runs in full" {
  began = Clock.monotonic()
  with Agents = processes_for([answer("one\n", 400ms), answer("two\n", 300ms)]) {
    expect collect(1) == [
      Event { unit: 2, after_ms: 300, action: :wrote("two") },
      Event { unit: 1, after_ms: 400, action: :wrote("one") },
    ]
  }

  expect Clock.monotonic() - began == 500ms
}

test "a slow agent keeps running, and its answer arrives in the next interval" {
  with Agents = processes_for([answer("slow\n", 600ms), answer("no line feed", 0s)]) {
    unfinished = Event { unit: 2, after_ms: 500, action: :unfinished("no line feed") }
    expect collect(1) == [unfinished]
    expect collect(2) == [Event { unit: 1, after_ms: 100, action: :wrote("slow") }, unfinished]
  }

  expect Exec.calls.size == 2
}

test "an agent that crashes or floods is started again for the next interval" {
  (steps, action) = each<(List<ScriptStep>, Action)>(
    ([:sleep(499ms)], :ended("it exited with code 0")),
    ([:sleep(499ms), :stdout("x".repeat(70_000)), :sleep(1h)], :flooded),
  )
  with Agents = processes_for([answer("back\n", 5ms)]) {
    Exec.register_once("agent0", Script { steps })
    expect collect(1) == [Event { unit: 1, after_ms: 499, action }]
    expect collect(2) == [Event { unit: 1, after_ms: 5, action: :wrote("back") }]
  }

  expect Exec.stdin_of(1) == "unit 1 100\nforecast 2 80\n"
}

test "an agent may write up to the limit in every interval" {
  output = each("\n".repeat(1000), "x".repeat(65_536) + "\n")
  one_interval: List<ScriptStep> = [:read_until("forecast"), :stdout(output)]
  with Agents = processes_for([one_interval.repeat(3) + [:read_to_end]]) {
    for interval in 1..=3 {
      expect collect(interval).map(event => event.action)
        == output.lines().map(line => Action.wrote(line))
    }
  }

  expect Exec.calls.size == 1
}

test "standard error is reported only in the interval in which it was written" {
  with Agents = processes_for([[:stderr("warming up\n"), :read_to_end]]) {
    expect collect(1).map(event => event.action) == [:stderr("warming up\n")]
    expect collect(2).is_empty()
  }
}

test "an agent that floods is killed at once" {
  with Agents = processes_for([[:stdout("x".repeat(70_000)), :sleep(1h)]]) {
    expect collect(1).map(event => event.action) == [:flooded]
    expect Exec.signals.has(:kill)
  }
}

test "an agent whose unfinished line is too long at a deadline is killed, and started again" {
  spaces = ScriptStep.stdout(" ".repeat(40_000))
  with Agents = processes_for([answer("back\n", 5ms)]) {
    Exec.register_once("agent0", Script { steps: [spaces, :sleep(600ms), spaces, :sleep(1h)] })
    expect collect(1).map(event => event.action) == [:unfinished(" ".repeat(40_000))]
    expect collect(2) == [Event { unit: 1, after_ms: 500, action: :flooded }]
    expect Exec.signals.has(:kill)
    expect collect(3) == [Event { unit: 1, after_ms: 5, action: :wrote("back") }]
  }
}

test "an agent that floods is started again, even if its end hasn't been seen" {
  with Agents = processes_for([answer("back\n", 5ms)]) {
    Exec.register_once("agent0", Script { steps: [:stdout("x".repeat(70_000)), :sleep(1h)] })
    Exec.signal.answer_next(:done)  // The kill is slow to take effect.
    expect collect(1) == [Event { unit: 1, after_ms: 0, action: :flooded }]
    expect collect(2) == [Event { unit: 1, after_ms: 5, action: :wrote("back") }]
  }
}

test "standard error is kept from an agent that floods, whichever stream is read first" {
  pause = each(0ms, 100ms)
  steps: List<ScriptStep> = [:stderr("looping\n"), :sleep(pause), :stdout("x".repeat(200_000))]
  with Agents = processes_for([steps + [:sleep(1h)]]) {
    expect collect(1).map(event => event.action) == [:flooded, :stderr("looping\n")]
  }
}

test "what an agent wrote before it crashed is kept" {
  with Agents = processes_for([[:stdout("bid 1"), :stderr("out of coal\n")]]) {
    expect collect(1).map(event => event.action)
      == [:unfinished("bid 1"), :stderr("out of coal\n"), :ended("it exited with code 0")]
  }
}

// Keeps an agent's pipes open after it has ended, as a sandbox's daemon may.
data HeldPipes {}

HeldPipes is Scripts {
  forward put, time_until_room, shut, moved, is_open, held_by, child_with_pid

  fn take(self, pipe: net.ConnId, edit into: List<u8>, limit: Int) -> Scripts.take {
    result = Scripts.take(pipe, edit into, limit)
    if result is :closed { :soon(24h.ms()) } else { result }
  }
}

test "a crash counts when it happens, even if something holds the agent's pipes open" {
  steps: List<ScriptStep> = [:stdout("bid 1\n"), :sleep(400ms), :stderr("out of coal\n")]
  with Scripts = HeldPipes {} {
    with Net = FakeStreams.new(), Agents = processes_for([steps]) {
      expect collect(1).map(event => event.action)
        == [:wrote("bid 1"), :stderr("out of coal\n"), :ended("it exited with code 0")]
    }
  }
}

type MsInWindow = Int where 0 <= it < 500
type ErrorBytes = Int where 0 <= it <= 200_000

test "any crash is seen at once, with the agent's last words, and costs it only that interval" (
  after_ms: MsInWindow,
  error_bytes: ErrorBytes,
) {
  errors = "x".repeat(error_bytes) + "out of coal\n"
  steps: List<ScriptStep> = [
    :sleep(Duration.from_ms(after_ms)),
    :stderr(errors),
    :stdout("bid 1\n"),
  ]
  actions: List<Action> = [
    :wrote("bid 1"),
    :stderr(errors.last_bytes(2000)),
    :ended("it exited with code 0"),
  ]
  with Scripts = HeldPipes {} {
    with Net = FakeStreams.new(), Agents = processes_for([answer("back\n", 5ms)]) {
      Exec.register_once("agent0", Script { steps })
      expect collect(1) == actions.map(action => Event { unit: 1, after_ms, action })
      expect collect(2) == [Event { unit: 1, after_ms: 5, action: :wrote("back") }]
    }
  }
}

test "a program that can't be run has ended" {
  with Agents = processes_for([[]]) {
    Exec.register("agent0", Script { runnable: false })
    expect collect(1)
      == [Event { unit: 1, after_ms: 0, action: :ended("its program is missing or can't be run") }]
  }
}

test "each agent gets only its own instruction, and one that won't exit is killed" {
  var processes = processes_for([[:read_to_end], [:read_to_end, :sleep(1h)]])
  with Agents = edit processes {
    _ = collect(1)
    Agents.instruct(Instruction { interval: 1, unit: 2, mw: 80, clearing_price: 9, trip: none })
  }

  grace = each(10ms, 2s, 1m)
  began = Clock.monotonic()
  processes.finish(grace)
  expect Clock.monotonic() - began == grace + 1ms  // It also waits to see the killed agent end.
  expect Exec.stdin_of(0) == "unit 1 100\nforecast 1 80\n"
  expect Exec.stdin_of(1) == "unit 2 100\nforecast 1 80\ndispatch 1 80 9.00 online\n"
}
