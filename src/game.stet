// The instructor's game file: who plays, what the demand is, how long agents have to bid, and the
// amounts that the price and the score are worked out from.
import json { Json }
import scan
import ./dispatch { Block, Megawatts, Price, UnitNumber }
import ./json_syntax

// Intervals are numbered from 1.
pub type Interval = Int where it >= 1

// The upper bound is over 11 days, and keeps a deadline within what a timer can hold.
pub type WindowMs = Int where 1 <= it <= 1_000_000_000

pub type Amount = Price where it >= 0, "can't be negative"

// A program and its arguments.
pub type CommandWords = List<Text> where it.size > 0, "has to name a program"

// A generating unit, and the agent program that plays it.
pub data Player is Json {
  number: UnitNumber,
  capacity_mw: Megawatts,
  command: CommandWords,
  cost: List<Block>? = none,  // in any order
}
  where if cost is some(blocks) { blocks.sum(block => block.mw) == capacity_mw },
    "its cost blocks have to add up to exactly its capacity_mw"

pub type Players = List<Player>
  where every i in 0..it.size {
    every j in 0..i { it[i].number != it[j].number }
  }, "two units have the same number"

pub data Game is Json {
  bid_window_ms: WindowMs,
  demand_mw: List<Megawatts>,  // one for each interval
  price_cap: Amount? = none,
  trip_penalty: Amount? = none,    // none counts as 0, and is left out of the recording
  scarcity_adder: Amount? = none,  // likewise
  units: Players,
}
  where units.all(unit => unit.cost is none) or units.all(unit => unit.cost is not none),
    "either every unit has to have a cost, or none",
    units.all(unit => unit.costs_at_most(price_cap)),
    "a unit's cost has a price above the price_cap"

fn Player.costs_at_most(self, price_cap: Price?) -> Bool {
  (some(blocks), some(cap)) = (@cost, price_cap) else return true
  blocks.all(block => block.price <= cap)
}

// A misspelled field is an error, so that it can't silently change a game.
pub fn parse(contents: [u8]) -> Game {
  json_syntax.check(contents)
  json.decode_strict<Game>(respelled(contents.utf8() else panic("JSON is UTF-8")))
}

const amount_fields: List<Text> = ["price_cap", "trip_penalty", "scarcity_adder", "price"]

// An amount in quotes may be spelled as in a bid, which `decode_strict` doesn't allow. This takes
// valid JSON, and makes each such amount a number. The decoder's messages give lines and columns in
// the result, so the layout is kept, and whatever is respelled is padded to its old width.
fn respelled(file: Str) -> Text {
  var input = scan.new(file), output = "", field = ""
  loop {
    between = input.eat_until('"')
    output.add(between)
    if input.is_at_end() { return output }

    written = eat_string(edit input)
    text = json.unquote(written) else panic("the syntax has been checked")
    if input.rest.trim_start().starts_with(":") {
      if written.has('\\') {
        output.add(plain_name(text).pad_end(written.size))
      } else {
        output.add(written)
      }

      field = text
    } else if between.trim() == ":"
        and amount_fields.has(field)
        and Price.read(text) is some(amount) {
      output.add(short_number(amount).pad_end(written.size))
    } else {
      output.add(written)
    }
  }
}

// Consumes a JSON string, and returns it with its quotes.
fn eat_string(edit input: scan.Scanner) -> Text {
  start = input.offset()
  _ = input.next()
  while input.next() is some(char) and char != '"' {
    if char == '\\' { _ = input.next() }
  }

  input.text_since(start)
}

// The decoder shows a name's escapes as they're written, so this drops those that aren't needed. It
// also takes \" for a name's opening quote, so that becomes \u0022. Such a name grows, but it's
// never allowed, so nothing after it is reported.
fn plain_name(name: Str) -> Text {
  quoted = json.quote(name)
  inside = quoted[1..quoted.size - 1].replace(`\"`, `\u0022`)
  "\"{inside}\""
}

// Returns a JSON number such as 25e-1, which is never wider than any spelling of it in quotes.
fn short_number(amount: Price) -> Text {
  if amount == 0 { return "0" }

  var digits = amount.units, exponent = -2
  while digits % 10 == 0 {
    digits /= 10
    exponent += 1
  }

  "{digits}e{exponent}"
}
