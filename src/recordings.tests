// Helpers for tests that write a recording by hand, and run the real main on it.
import server/scenarios { CommandResult, run_command, write_file }
import ./main

// Runs a command on a machine where r.jsonl has these lines.
pub fn run_on(lines: [Text], command: Str) -> CommandResult {
  run_on_file(lines.map(line => "{line}\n").join(""), command)
}

pub fn run_on_file(contents: [u8], command: Str) -> CommandResult {
  var result = CommandResult {}
  scenarios.run(main.main, autostart: false, () => {
    write_file("r.jsonl", contents)
    result = run_command(command)
  })

  result
}

// A recording's line for one interval. Each unit has its number, the blocks that it bid if it wrote
// anything, its dispatch and its status.
pub fn round(interval: Int, price: Str, units: [(Int, Str?, Int, Str)]) -> Text {
  events = units.filter_map(((unit, blocks, _, _)) => {
    action = "\{\"wrote\": \"bid {interval} {try blocks}\"}"
    "\{\"unit\": {unit}, \"after_ms\": 5, \"action\": {action}}"
  })

  instructions = units.map(((unit, _, mw, status)) => {
    trip = if status == "online" { "" } else { ", \"trip\": \"{status}\"" }
    "\{\"interval\": {interval}, \"unit\": {unit}, \"mw\": {mw}, \"clearing_price\": {price}{trip}}"
  })

  "\{\"interval\": {interval}, \"events\": [{events.join(",")}], "
    + "\"instructions\": [{instructions.join(",")}]}"
}
