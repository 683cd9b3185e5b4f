const window = Window { interval: 2, length_ms: 500, price_cap: none }
const player = Player { number: 7, capacity_mw: 100, command: ["agent"] }

fn did(action: Action, after_ms: Int = 10) -> Event { Event { unit: 7, after_ms, action } }
fn wrote(line: Str, after_ms: Int = 10) -> Event { did(:wrote(line), after_ms) }

fn verdict(events: [Event], price_cap: Price? = none) -> Text {
  match standing(Window { ..window, price_cap }, player, events) {
    :bid(bid) => "{bid.blocks.sum(block => block.mw)} MW"
    :tripped(trip) => "{trip.reason}: {trip.detail}"
  }
}

test "a bid may be for anything up to the unit's capacity" {
  expect verdict([wrote("bid 2 60@20 40@30")]) == "100 MW"
  expect verdict([wrote(""), wrote("bid 2"), wrote(" ")]) == "0 MW"
  expect verdict([wrote("bid 2 60@20 41@30")])
    == "garbled: it bid 101 MW, but its capacity is 100 MW"
}

test "a bid with any block above the cap is garbled, and the detail names its highest price" {
  (blocks, expected) = each(
    ("50@99.50 10@-200", "60 MW"),
    ("", "0 MW"),
    ("10@5 10@100 10@120.5 10@110", "garbled: it bid 120.50, but the price cap is 99.50"),
    ("50@5 0@99.51", "garbled: it bid 99.51, but the price cap is 99.50"),
    ("101@100", "garbled: it bid 101 MW, but its capacity is 100 MW"),
  )
  expect verdict([wrote("bid 2 {blocks}")], price_cap: 99.5) == expected
}

test "a cap of zero is a cap" {
  expect verdict([wrote("bid 2 5@0")], price_cap: 0) == "5 MW"
  expect verdict([wrote("bid 2 5@0.01")], price_cap: 0)
    == "garbled: it bid 0.01, but the price cap is 0.00"
}

test "a late bid above the cap is ignored like any other" {
  expect verdict([wrote("bid 1 5@301"), wrote("bid 2 5@1")], price_cap: 300) == "5 MW"
}

test "an agent that hasn't finished a bid by the deadline is silent" {
  expect verdict([wrote("bid 2 5@1", after_ms: 500)]) == "5 MW"
  expect verdict([wrote("bid 2 5@1", after_ms: 501)]) == "silent: no bid within 500 ms"
  expect verdict([]) == "silent: no bid within 500 ms"
}

test "a silent unit's trip says if its own last output has no line feed" {
  unfinished = did(:unfinished(each("bid 2 5@1", " thinking")))
  expect verdict([unfinished])
    == "silent: no bid within 500 ms, and its last output has no line feed"
  expect verdict([Event { ..unfinished, unit: 8 }]) == "silent: no bid within 500 ms"
  expect verdict([did(:unfinished(" \t\r"))]) == "silent: no bid within 500 ms"
}

test "an unfinished line changes neither a bid nor another kind of trip" {
  unfinished = did(:unfinished("bid 2 9"))
  expect verdict([wrote("bid 2 5@1"), unfinished]) == "5 MW"
  expect verdict([wrote("?"), unfinished]) == "garbled: not a bid for this interval: ?"
  expect verdict([unfinished, did(:ended("it was killed"))]) == "crashed: it was killed"
}

test "a late bid neither stands in for this interval's nor spoils it" {
  late = wrote(each("bid 1 90@1", "bid 1 rubbish"))
  expect verdict([late]) == "silent: no bid within 500 ms"
  expect verdict([late, wrote("bid 2 5@1")]) == "5 MW"
  expect late_for(window, late) == 1
  expect late_for(Window { ..window, interval: 9 }, late) == 1
  expect late_for(window, wrote("bid 2 5@1", after_ms: 501)) == 2
  expect late_for(window, wrote("bid 2 5@1", after_ms: 500)) is none
}

test "a garbled answer trips the unit, even beside a good bid" {
  bid = wrote("bid 2 5@1")
  expect verdict([wrote("hello"), bid]) == "garbled: not a bid for this interval: hello"
  expect verdict([bid, wrote("bid 3 5@1")]) == "garbled: not a bid for this interval: bid 3 5@1"
  expect verdict([wrote("bid 2 5@x"), bid]) == "garbled: unreadable block: bid 2 5@x"
  expect verdict([bid, bid]) == "garbled: it bid twice"
  expect verdict([bid, did(:flooded)]) == "garbled: it wrote too much, and was stopped"
}

test "standard error is neither a bid nor a fault" {
  expect verdict([did(:stderr("thinking")), wrote("bid 2 5@1")]) == "5 MW"
  expect verdict([did(:stderr("bid 2 5@1"))]) == "silent: no bid within 500 ms"
}

test "a crash trips the unit, even after it has bid" {
  expect verdict([wrote("bid 2 5@1"), did(:ended("it exited with code 1"))])
    == "crashed: it exited with code 1"
}

test "the first thing to go wrong is the reason for the trip" {
  (bid, nonsense, crash) = (wrote("bid 2 5@1"), wrote("?"), did(:ended("it was killed")))
  expect verdict([nonsense, crash]) == "garbled: not a bid for this interval: ?"
  expect verdict([crash, nonsense]) == "crashed: it was killed"
  expect verdict([bid, bid, crash]) == "garbled: it bid twice"
  expect verdict([nonsense, did(:flooded)]) == "garbled: not a bid for this interval: ?"
}

test "what other agents do makes no difference" (before: List<Event>, after: List<Event>) {
  events = before.filter(event => event.unit != 7)
    + [wrote("bid 2 5@1")]
    + after.filter(event => event.unit != 7)
  expect verdict(events) == "5 MW"
}
