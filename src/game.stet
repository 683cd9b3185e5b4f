// The instructor's game file: who plays, what the demand is, how long agents have to bid, and the
// amounts that the price and the score are worked out from.
import json { Json }
import ./dispatch { Block, Megawatts, Price, UnitNumber }
import ./json_syntax
import ./respelling { respelled }

// Intervals are numbered from 1.
pub type Interval = Int where it >= 1

// The upper bound is over 11 days, and keeps a deadline within what a timer can hold.
pub type WindowMs = Int where 1 <= it <= 1_000_000_000

pub type Amount = Price where it >= 0, "can't be negative"

// A program and its arguments.
pub type CommandWords = List<Text> where it.size > 0, "has to name a program"

// A generating unit, and the agent program that plays it.
pub data Player is Json {
  number: UnitNumber,
  capacity_mw: Megawatts,
  command: CommandWords,
  cost: List<Block>? = none,  // in any order
}
  where if cost is some(blocks) { blocks.sum(block => block.mw) == capacity_mw },
    "its cost blocks have to add up to exactly its capacity_mw"

pub type Players = List<Player>
  where every i in 0..it.size {
    every j in 0..i { it[i].number != it[j].number }
  }, "two units have the same number"

// The names of the amounts in Game and in Block, which may be written in quotes. A new amount has
// to be added here, and a test fails until it is.
const amount_fields: List<Text> = ["price_cap", "trip_penalty", "scarcity_adder", "price"]

pub data Game is Json {
  bid_window_ms: WindowMs,
  demand_mw: List<Megawatts>,  // one for each interval
  price_cap: Amount? = none,
  trip_penalty: Amount? = none,    // none counts as 0, and is left out of the recording
  scarcity_adder: Amount? = none,  // likewise
  units: Players,
}
  where units.all(unit => unit.cost is none) or units.all(unit => unit.cost is not none),
    "either every unit has to have a cost, or none",
    units.all(unit => unit.costs_at_most(price_cap)),
    "a unit's cost has a price above the price_cap"

fn Player.costs_at_most(self, price_cap: Price?) -> Bool {
  (some(blocks), some(cap)) = (@cost, price_cap) else return true
  blocks.all(block => block.price <= cap)
}

// A misspelled field is an error, so that it can't silently change a game.
pub fn parse(contents: [u8]) -> Game {
  json_syntax.check(contents)
  file = contents.utf8() else panic("JSON is UTF-8")
  json.decode_strict<Game>(respelled(file, amount_fields))
}
