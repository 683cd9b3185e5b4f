import exec { FakeExec, FakeStreams, Scripts }
import system
import tasks
import ./agents { AgentProcesses }
import ./game { Player }
import ./report { PrintedReport }
import ./helpers/conduct { Conduct, scripts_for }

with Exec, Scripts = FakeExec.new(), Net = FakeStreams.new()
with Fs, Disk, FileInfo, FileControl = system.FakeDisk.new()
with Console, Stdout = system.FakeStdout.new(), Report = PrintedReport {}

// Sets up a two-interval game in which each agent behaves as given, and then bids promptly. A lower
// unit number bids a lower price.
fn game_with(conducts: [Conduct]) -> Game {
  var units = List<Player>()
  for index, conduct in conducts {
    number = index + 1
    blocks = "100@{number}"
    for script in scripts_for([(conduct, blocks), (:prompt, blocks)], crash_code: 1) {
      Exec.register_once("agent{number}", script)
    }

    units.push(Player { number, capacity_mw: 100, command: ["agent{number}"] })
  }

  Game { bid_window_ms: 500, demand_mw: [150, 250], units }
}

test "every agent's bid or trip comes before any instruction" (conducts: [Conduct; 3]) {
  three_units = game_with(conducts)
  with Agents = AgentProcesses.new(three_units.units, price_cap: none) {
    var recorder = Recorder.create("game.jsonl", three_units)
    play(three_units, edit recorder)

    expect Agents.instruct.calls.size == 6
    expect before Agents.instruct(instruction) {
      every unit in 1..=3 {
        Report.bid(instruction.interval, unit) called
          or Report.trip(instruction.interval, unit) called
      }
    }
  }
}

test "a trip lasts for one interval, and the other units make up for it" (conducts: [Conduct; 3]) {
  var expected = List<Text>(), unmet = 150
  for conduct in conducts {
    mw = if conduct.status == "online" { min(100, unmet) } else { 0 }
    unmet -= mw
    expected.push("{mw} {conduct.status}")
  }

  three_units = game_with(conducts)
  with Agents = AgentProcesses.new(three_units.units, price_cap: none) {
    var recorder = Recorder.create("game.jsonl", three_units)
    play(three_units, edit recorder)

    sent = Agents.instruct.calls.map(call => call.args.instruction)
    expect sent.map(instruction => "{instruction.mw} {instruction.trip?.name else "online"}")
      == expected + ["100 online", "100 online", "50 online"]
  }
}

test "an interval that's interrupted isn't cleared on the bids so far" {
  two_units = game_with([:prompt, :slow])
  with Agents = AgentProcesses.new(two_units.units, price_cap: none) {
    var recorder = Recorder.create("game.jsonl", two_units)
    expect tasks.limit_waits(200ms, () => play(two_units, edit recorder)) fails error.Error { .. }
    expect Report.result never called
    expect Agents.instruct never called
  }
}
