// Writes recordings by hand.
import ./game_files { TestGame }

pub fn file_of(lines: [Text]) -> Text { lines.map(line => "{line}\n").join("") }

// A recording's first line.
pub fn header(game: TestGame) -> Text { "\{\"game\": {game.file()}}" }

// A recording's line for one interval. Each unit has its number, the blocks that it bid after 5 ms
// if it did, its dispatch and its status. Whatever else happened goes in `other_events`.
pub fn round(
  interval: Int,
  price: Str,
  units: [(Int, Str?, Int, Str)],
  other_events: [Text] = [],
) -> Text {
  bids = units.filter_map(((unit, blocks, _, _)) => wrote(unit, 5, "bid {interval} {try blocks}"))
  instructions = units.map(((unit, _, mw, status)) => {
    trip = if status == "online" { "" } else { ", \"trip\": \"{status}\"" }
    "\{\"interval\": {interval}, \"unit\": {unit}, \"mw\": {mw}, \"clearing_price\": {price}{trip}}"
  })

  "\{\"interval\": {interval}, \"events\": [{(bids + other_events).join(",")}], "
    + "\"instructions\": [{instructions.join(",")}]}"
}

pub fn wrote(unit: Int, after_ms: Int, line: Str) -> Text {
  event(unit, after_ms, "\{\"wrote\": \"{line}\"}")
}

// The action is in JSON.
pub fn event(unit: Int, after_ms: Int, action: Str) -> Text {
  "\{\"unit\": {unit}, \"after_ms\": {after_ms}, \"action\": {action}}"
}
