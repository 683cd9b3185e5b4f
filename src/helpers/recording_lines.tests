// Writes recordings by hand.
import ./game_files { TestGame }

pub fn file_of(lines: [Text]) -> Text { lines.map(line => "{line}\n").join("") }

// A recording's first line.
pub fn header(game: TestGame) -> Text { "\{\"game\": {game.file()}}" }

// A recording's line for one interval. Each unit has its number, the blocks that it bid if it wrote
// anything, its dispatch and its status.
pub fn round(interval: Int, price: Str, units: [(Int, Str?, Int, Str)]) -> Text {
  events = units.filter_map(((unit, blocks, _, _)) => {
    action = "\{\"wrote\": \"bid {interval} {try blocks}\"}"
    "\{\"unit\": {unit}, \"after_ms\": 5, \"action\": {action}}"
  })

  instructions = units.map(((unit, _, mw, status)) => {
    trip = if status == "online" { "" } else { ", \"trip\": \"{status}\"" }
    "\{\"interval\": {interval}, \"unit\": {unit}, \"mw\": {mw}, \"clearing_price\": {price}{trip}}"
  })

  "\{\"interval\": {interval}, \"events\": [{events.join(",")}], "
    + "\"instructions\": [{instructions.join(",")}]}"
}
