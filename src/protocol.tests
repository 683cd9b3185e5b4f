test "the lines that an agent is sent" {
  gas = Player { number: 2, capacity_mw: 80, command: ["gas"] }
  expect greeting(gas, price_cap: none) == "unit 2 80\n"
  expect greeting(gas, price_cap: 300) == "unit 2 80\ncap 300.00\n"
  expect greeting(gas, price_cap: 0) == "unit 2 80\ncap 0.00\n"
  expect Forecast { interval: 3, demand: 450 }.line() == "forecast 3 450\n"

  online = Instruction { interval: 3, unit: 2, mw: 75, clearing_price: 35.5, trip: none }
  expect online.line() == "dispatch 3 75 35.50 online\n"

  tripped = Instruction { ..online, mw: 0, clearing_price: none, trip: :garbled }
  expect tripped.line() == "dispatch 3 0 none garbled\n"
}

test "an agent is told its costs after the cap, in the game file's order" {
  cost: List<Block> = [Block { mw: 60, price: 42.5 }, Block { mw: 90, price: -28 }]
  gas = Player { number: 2, capacity_mw: 150, command: ["gas"], cost }
  expect greeting(gas, price_cap: 300) == "unit 2 150\ncap 300.00\ncost 60@42.50 90@-28.00\n"
  expect greeting(gas, price_cap: none) == "unit 2 150\ncost 60@42.50 90@-28.00\n"

  idle = Player { number: 2, capacity_mw: 0, command: ["gas"], cost: List<Block>() }
  expect greeting(idle, price_cap: none) == "unit 2 0\ncost\n"
}

test "a bid names its interval and then its blocks" {
  line = " bid 3\t50@20  30@-0.5\r"
  expect bid_interval(line) == 3
  expect bid_blocks(line) is some(blocks)
    and blocks == [Block { mw: 50, price: 20 }, Block { mw: 30, price: -0.5 }]
  expect bid_blocks("bid 3") is some(nothing) and nothing.is_empty()
}

test "any other line names no interval" {
  line = each("", "bid", "bid 0", "bid -1", "bid 1.5", "BID 1", "bid 99999999999999999999", "hi 1")
  expect bid_interval(line) is none
}

test "one unreadable block spoils the bid" {
  block = each(
    "50",
    "50@",
    "@20",
    "-5@20",
    "2.5@20",
    "5@20.001",
    "5@nan",
    "5@1e30",
    "5@2@3",
    "1000000001@20",
    "99999999999999999999@20",
  )
  expect bid_blocks("bid 1 10@10 {block}") is none
}

test "any bid reads back as it was written" (interval: Interval, blocks: List<Block>) {
  line = "bid {interval} " + blocks.map(block => "{block.mw}@{block.price}").join(" ")
  expect bid_interval(line) == interval
  expect bid_blocks(line) == blocks
}
