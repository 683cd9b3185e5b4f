// The instructor's game file: who plays, what the demand is and how long agents have to bid.
import json { Json }
import ./dispatch { Megawatts, Price, UnitNumber }

// Intervals are numbered from 1.
pub type Interval = Int where it >= 1

pub type WindowMs = Int where it >= 1

pub type Amount = Price where it >= 0, "can't be negative"

// A program and its arguments.
pub type CommandWords = List<Text> where it.size > 0, "has to name a program"

// A generating unit, and the agent program that plays it.
pub data Player is Json { number: UnitNumber, capacity_mw: Megawatts, command: CommandWords }

pub type Players = List<Player>
  where every i in 0..it.size {
    every j in 0..i { it[i].number != it[j].number }
  }, "two units have the same number"

pub data Game is Json {
  bid_window_ms: WindowMs,
  demand_mw: List<Megawatts>,  // one for each interval
  price_cap: Amount? = none,
  units: Players,
}

// A misspelled field is an error, so that it can't silently change a game.
pub fn parse(contents: [u8]) -> Game { json.decode_strict<Game>(contents) }
