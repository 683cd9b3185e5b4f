// The lines that the coordinator and an agent exchange. README.md describes them for students.
import ./dispatch { Block, Megawatts, Price, UnitNumber }
import ./game { Interval, Player }

pub data Forecast { interval: Interval, demand: Megawatts }

pub type TripReason = silent | garbled | crashed

pub data Instruction {
  interval: Interval,
  unit: UnitNumber,
  mw: Int,
  clearing_price: Price?,
  trip: TripReason?,
}

// The first line that an agent gets, each time that it's started.
pub fn greeting(player: Player) -> Text { "unit {player.number} {player.capacity_mw}\n" }

pub fn Forecast.line(self) -> Text { "forecast {@interval} {@demand}\n" }

pub fn Instruction.line(self) -> Text {
  status = @trip?.name else "online"
  "dispatch {@interval} {@mw} {price_text(@clearing_price)} {status}\n"
}

pub fn price_text(price: Price?) -> Text { price?.text() else "none" }

// Returns the interval that a line such as "bid 3 50@20.00" answers, whether or not its blocks can
// be read.
pub fn bid_interval(line: Str) -> Interval? {
  ["bid", digits, ..] = line.words().list() else return none
  Interval.of(try digits.parse_digits(10))
}

// Returns the blocks that follow a bid's interval, or none if any of them can't be read.
pub fn bid_blocks(line: Str) -> List<Block>? {
  words = line.words().list()
  ["bid", _, ..] = words else return none

  var blocks = List<Block>()
  for word in words[2..] { blocks.push(try parse_block(word)) }
  blocks
}

fn parse_block(word: Str) -> Block? {
  (digits, price) = word.cut('@')
  Block { mw: try Megawatts.of(try digits.parse_digits(10)), price: try Price.read(try price) }
}
