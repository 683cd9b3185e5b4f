// The lines that the coordinator and an agent exchange. README.md describes them for students.
import ./dispatch { Block, Megawatts, Price, UnitNumber }
import ./game { Interval, Player }

pub data Forecast { interval: Interval, demand: Megawatts }

pub type TripReason = silent | garbled | crashed

pub data Instruction {
  interval: Interval,
  unit: UnitNumber,
  mw: Int,
  clearing_price: Price?,
  trip: TripReason?,
}

// The first lines that an agent gets, each time that it's started.
pub fn greeting(player: Player, price_cap: Price?) -> Text {
  var lines = "unit {player.number} {player.capacity_mw}\n"
  if price_cap is some(cap) { lines.add("cap {cap}\n") }
  if player.cost is some(blocks) {
    lines.add("cost{blocks.map(block => " {block.mw}@{block.price}").join("")}\n")
  }

  lines
}

pub fn Forecast.line(self) -> Text { "forecast {@interval} {@demand}\n" }

pub fn Instruction.line(self) -> Text {
  "dispatch {@interval} {@mw} {price_text(@clearing_price)} {@status()}\n"
}

pub fn Instruction.status(self) -> Str { @trip?.name else "online" }

pub fn price_text(price: Price?) -> Text { price?.text() else "none" }

// Returns the interval that a line such as "bid 3 50@20.00" answers, whether or not its blocks can
// be read.
pub fn bid_interval(line: Str) -> Interval? {
  claim every interval: Interval {
    (result == interval)
      == (line.words().list() is ["bid", second, ..] and second.parse_digits(10) == interval)
  }

  ["bid", digits, ..] = line.words().list() else return none
  Interval.of(try digits.parse_digits(10))
}

// Returns the blocks that follow a bid's interval, or none if any of them can't be read.
pub fn bid_blocks(line: Str) -> List<Block>? {
  // There's one block for each word, in order, so none is dropped, added or changed.
  spec written = line.words().list()
  claim if result is some(blocks) {
    blocks.size == written.size - 2
      and every i, block in blocks { parse_block(written[i + 2]) == block }
  }

  claim (result is not none)
    == (written is ["bid", _, ..] and every word in written[2..] { parse_block(word) is not none })

  words = line.words().list()
  ["bid", _, ..] = words else return none

  var blocks = List<Block>()
  for word in words[2..] { blocks.push(try parse_block(word)) }
  blocks
}

fn parse_block(word: Str) -> Block? {
  // The megawatts are the number before the @, and the price is the one after it.
  claim every block: Block {
    (result == block)
      == (word.find('@') is some(at)
        and word[..at].parse_digits(10) == block.mw
        and Price.read(word[at + 1..]) == block.price)
  }

  // Any block can be bid.
  claim every block: Block {
    if word == "{block.mw}@{block.price}" { result == block }
  }

  (digits, price) = word.cut('@')
  Block { mw: try Megawatts.of(try digits.parse_digits(10)), price: try Price.read(try price) }
}
