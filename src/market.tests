import ./game { Player }

const three_units = Game {
  bid_window_ms: 500,
  demand_mw: [150, 150],
  units: [
    Player { number: 1, capacity_mw: 200, command: ["coal"] },
    Player { number: 2, capacity_mw: 100, command: ["gas"] },
    Player { number: 3, capacity_mw: 100, command: ["oil"] },
  ],
}

fn wrote(unit: UnitNumber, line: Str) -> Event {
  Event { unit, after_ms: 10, action: :wrote(line) }
}

fn second_interval(events: [Event]) -> Outcome {
  clear(three_units, Forecast { interval: 2, demand: 150 }, events)
}

fn Outcome.lines(self) -> Text {
  @instructions.map(instruction => instruction.line()).join("")
}

test "a unit that crashes after bidding is left out, and the others make up for it" {
  bids = [wrote(3, "bid 2 100@70"), wrote(1, "bid 2 200@20"), wrote(2, "bid 2 100@40")]
  before = second_interval(bids)
  expect before.lines()
    == "dispatch 2 150 20.00 online\ndispatch 2 0 20.00 online\ndispatch 2 0 20.00 online\n"
  expect not before.dispatch.is_short_of_reserve()

  after = second_interval(bids + [Event { unit: 1, after_ms: 20, action: :ended("killed") }])
  expect after.lines()
    == "dispatch 2 0 70.00 crashed\ndispatch 2 100 70.00 online\ndispatch 2 50 70.00 online\n"
  expect after.dispatch.is_short_of_reserve()
}

test "the reserve follows from the online units' offers, and not from their capacities" {
  (lines, demand, spare, largest_unit, is_short) = each<(
    [Str; 3],
    dispatch.Megawatts,
    Int,
    Int,
    Bool,
  )>(
    (["bid 2 10@21", "bid 2 10@22", "bid 2 10@23"], 150, 0, 10, true),
    (["bid 2 10@21", "bid 2 10@22", "bid 2 10@23"], 30, 0, 10, true),
    (["bid 2 40@10", "bid 2 25@20 25@90", "bid 2 30@30"], 70, 50, 50, false),
    (["bid 2 40@10", "bid 2 25@20 25@90", "bid 2 30@30"], 71, 49, 50, true),
    (["bid 2 201@5", "bid 2 60@10", "bid 2 60@10"], 60, 60, 60, false),
  )
  events = List.filled_by(3, i => wrote(i + 1, lines[i]))
  plan = clear(three_units, Forecast { interval: 2, demand }, events).dispatch
  expect plan.reserve == dispatch.Reserve { spare, largest_unit }
  expect plan.is_short_of_reserve() == is_short
}

test "a late bid is reported, and never dispatched" {
  outcome = second_interval([wrote(1, "bid 1 200@20"), wrote(2, "?")])
  expect outcome.lines()
    == "dispatch 2 0 none silent\ndispatch 2 0 none garbled\ndispatch 2 0 none silent\n"
  expect outcome.late_bids == [LateBid { unit: 1, for_interval: 1, after_ms: 10 }]
  expect outcome.dispatch.shortfall == 150
}
