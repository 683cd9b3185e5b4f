// Scripts agents that behave well or badly.
import exec { Script, ScriptStep }

// What an agent does in an interval, the status that this earns it, and whether it's left running.
pub table Conduct  | status: Str | survives: Bool {
  prompt           | "online"    | true
  slow             | "online"    | true
  stutters         | "online"    | true
  chatty           | "online"    | true
  silent           | "silent"    | true
  late             | "silent"    | true
  late_in_part     | "silent"    | true
  omits_line_feed  | "silent"    | true
  starts_another   | "online"    | true
  garbles          | "garbled"   | true
  bids_unreadably  | "garbled"   | true
  bids_twice       | "garbled"   | true
  overbids         | "garbled"   | true
  floods           | "garbled"   | false
  crashes          | "crashed"   | false
  bids_and_crashes | "crashed"   | false
}

// Each conduct earns its status in a window of 500 ms, if `blocks` leaves under 13 MW unoffered.
fn Conduct.steps(self, interval: Int, blocks: Str) -> List<ScriptStep> {
  bid = "bid {interval} {blocks}"
  answer = ScriptStep.stdout("{bid}\n")
  match self {
    :prompt => [answer]
    :slow => [:sleep(400ms), answer]
    :stutters => [:stdout(bid[..2]), :sleep(50ms), :stdout("{bid[2..]}\r\n")]
    :chatty => [:stderr("thinking\n"), :stdout("\n".repeat(600)), answer]
    :silent | :crashes => []
    :late => [:sleep(550ms), answer]
    :late_in_part => [:stdout(bid[..2]), :sleep(550ms), :stdout("{bid[2..]}\n")]
    :omits_line_feed => [:stdout(bid)]
    :starts_another => [answer, :stdout(bid)]
    :garbles => [answer, :stdout("oops\n")]
    :bids_unreadably => [:stdout("bid {interval} lots\n")]
    :bids_twice => [answer, answer]
    :overbids => [:stdout("{bid} 13@0\n")]
    :floods => [answer, :stdout("\n".repeat(1001)), :sleep(1h)]
    :bids_and_crashes => [answer, :sleep(100ms)]
  }
}

// Returns a script for each time that an agent will be started. For each interval, `turns` has its
// conduct and the blocks that it bids. A crash exits with `crash_code`.
pub fn scripts_for(turns: [(Conduct, Text)], crash_code: Int) -> List<Script> {
  var scripts = List<Script>(), steps = List<ScriptStep>()
  for index, (conduct, blocks) in turns {
    steps.push(:read_until("forecast {index + 1}"))
    steps.append(conduct.steps(index + 1, blocks))
    if not conduct.survives {
      scripts.push(Script { steps, code: crash_code })
      steps.clear()
    }
  }

  scripts + [Script { steps: steps + [:read_to_end] }]
}
