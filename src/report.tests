import ./bidding { Action, Event }
import ./game { Game, Player }
import ./protocol { Forecast }

// Returns the log of interval 2, in a game of two 100 MW units.
fn log_of(demand: dispatch.Megawatts, actions: [(UnitNumber, Action)]) -> Text {
  units = List.filled_by(2, i => Player { number: i + 1, capacity_mw: 100, command: ["agent"] })
  two_units = Game { bid_window_ms: 500, demand_mw: [demand, demand], units }
  events = actions.map(((unit, action)) => Event { unit, after_ms: 10, action })
  declare(market.clear(two_units, Forecast { interval: 2, demand }, events))
  copy Console.out.utf8_lossy().trim_end()
}

with Console, Stdout = system.FakeStdout.new(), Report = PrintedReport {}

test "the log has the bids, the merit order, the dispatch, the price and the reserve" {
  expect log_of(70, [(1, :wrote("bid 2 40@50 60@-10")), (2, :wrote("bid 2 90@25.5"))]) == """
    info: bid interval=2 unit=1 offered_mw=100 after_ms=10
    info: bid interval=2 unit=2 offered_mw=90 after_ms=10
    info: block interval=2 unit=1 price=-10.00 offered_mw=60 used_mw=60
    info: block interval=2 unit=2 price=25.50 offered_mw=90 used_mw=10
    info: block interval=2 unit=1 price=50.00 offered_mw=40 used_mw=0
    info: dispatch interval=2 unit=1 mw=60
    info: dispatch interval=2 unit=2 mw=10
    info: cleared interval=2 demand_mw=70 shortfall_mw=0 price=25.50 spare_mw=120 largest_unit_mw=100 reserve=ok
    """
}

test "trips, late bids, a shortfall and a lack of reserve are warnings" {
  expect log_of(70, [(1, :wrote("bid 1 40@50")), (2, :wrote("bid 2 60@30"))]) == """
    warn: trip interval=2 unit=1 reason=silent detail="no bid within 500 ms"
    info: bid interval=2 unit=2 offered_mw=60 after_ms=10
    warn: late interval=2 unit=1 for_interval=1 after_ms=10
    info: block interval=2 unit=2 price=30.00 offered_mw=60 used_mw=60
    info: dispatch interval=2 unit=1 mw=0
    info: dispatch interval=2 unit=2 mw=60
    warn: cleared interval=2 demand_mw=70 shortfall_mw=10 price=30.00 spare_mw=0 largest_unit_mw=60 reserve=short
    """
}

test "a lack of reserve is a warning, with a shortfall or without" {
  (demand, offered, expected) = each<(dispatch.Megawatts, Int, Str)>(
    (100, 100, "info: shortfall_mw=0 reserve=ok"),
    (101, 100, "warn: shortfall_mw=0 reserve=short"),
    (41, 20, "warn: shortfall_mw=1 reserve=short"),
    (1, 0, "warn: shortfall_mw=1 reserve=short"),
    (0, 0, "info: shortfall_mw=0 reserve=ok"),
    (201, 100, "warn: shortfall_mw=1 reserve=short"),
  )
  bid = Action.wrote("bid 2 {offered}@10")
  summary = log_of(demand, [(1, bid), (2, bid)]).lines().last() else panic("there's no log")
  [level, "cleared", _, _, shortfall, _, _, _, reserve] =
    summary.words().list() else panic("the log doesn't end with a summary")
  expect "{level} {shortfall} {reserve}" == expected
}

test "capacity that wasn't offered is neither spare nor in need of cover" {
  bid = Action.wrote("bid 2 10@21")
  (demand, ending) = each<(dispatch.Megawatts, Str)>(
    (150, "shortfall_mw=130 price=21.00 spare_mw=0 largest_unit_mw=10 reserve=short"),
    (20, "shortfall_mw=0 price=21.00 spare_mw=0 largest_unit_mw=10 reserve=short"),
    (10, "shortfall_mw=0 price=21.00 spare_mw=10 largest_unit_mw=10 reserve=ok"),
  )
  expect log_of(demand, [(1, bid), (2, bid)]).ends_with(ending)
}

test "every late bid, line of standard error and block is logged" {
  late = Action.wrote("bid 1")
  actions: [(UnitNumber, Action)] = [
    (2, late),
    (1, late),
    (1, :wrote("bid 2 0@7")),
    (2, :stderr("two")),
    (1, :stderr("one")),
  ]

  expect log_of(0, actions).lines()[2..7] == [
    "warn: late interval=2 unit=2 for_interval=1 after_ms=10",
    "warn: late interval=2 unit=1 for_interval=1 after_ms=10",
    `info: stderr interval=2 unit=2 text="two"`,
    `info: stderr interval=2 unit=1 text="one"`,
    "info: block interval=2 unit=1 price=7.00 offered_mw=0 used_mw=0",
  ]
}

test "an agent's text can't pass for part of the log" {
  expect log_of(0, [(1, :wrote("\" mw=9\r\u{1b}[2K"))]).lines()[0]
    == `warn: trip interval=2 unit=1 reason=garbled detail="not a bid for this interval: \x22 mw=9\x0d\x1b[2K"`
}

test "an agent's standard error is logged a line at a time" {
  expect log_of(0, [(2, :stderr("line 12\nno such name\n"))]).lines()[2..4] == [
    `info: stderr interval=2 unit=2 text="line 12"`,
    `info: stderr interval=2 unit=2 text="no such name"`,
  ]
}
