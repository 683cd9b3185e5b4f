// Writes game files, without the program's own encoder. Each amount is held as it's spelled in
// JSON, so that a test can write a wrong one.
import ../game

pub data TestUnit {
  number: Int,
  capacity_mw: Int = 100,
  command: Text = "agent",  // with spaces between its words
  cost: Text? = none,       // as in "20@42.50 30@28"
}

pub data TestGame {
  bid_window_ms: Int = 500,
  demand_mw: List<Int>,
  price_cap: Text? = none,
  trip_penalty: Text? = none,
  scarcity_adder: Text? = none,
  units: List<TestUnit>,
}

pub type Layout =
  | one_line
  | amounts_last  // one line, with the cap, the penalty and the adder after the units
  | compact       // with no spaces, as in a recording
  | lines         // as in demo/game.json, with a line for each field, each unit and each cost

pub fn TestGame.file(self, layout: Layout = :one_line) -> Text {
  timing: List<Text> = [
    field("bid_window_ms", "{@bid_window_ms}"),
    field("demand_mw", "{@demand_mw}"),
  ]
  amounts = [
    ("price_cap", @price_cap),
    ("trip_penalty", @trip_penalty),
    ("scarcity_adder", @scarcity_adder),
  ].filter_map(((name, amount)) => field(name, try amount))

  if layout is :lines {
    units = @units.map(unit => "    {unit.json(before_cost: "\n      ")}").join(",\n")
    fields = timing + amounts + [field("units", "[\n{units}\n  ]")]
    return "\{\n  {fields.join(",\n  ")}\n}"
  }

  units = field("units", "[{@units.map(unit => unit.json(before_cost: " ")).join(", ")}]")
  fields = if layout is :amounts_last {
    timing + [units] + amounts
  } else {
    timing + amounts + [units]
  }

  line = "\{{fields.join(", ")}}"
  if layout is :compact { line.replace(" ", "") } else { line }
}

fn TestUnit.json(self, before_cost: Str) -> Text {
  words = @command.words().map(word => "\"{word}\"").join(", ")
  start = "\{\"number\": {@number}, \"capacity_mw\": {@capacity_mw}, \"command\": [{words}]"
  cost = @cost else return "{start}}"
  blocks = cost.words().map(block => "\{\"mw\": {block.replace("@", `, "price": `)}}")
  "{start},{before_cost}\"cost\": [{blocks.join(", ")}]}"
}

fn field(name: Str, value: Str) -> Text { "\"{name}\": {value}" }

// Units with no costs, numbered from 1.
pub fn plain_units(count: Size, capacity_mw: Int = 100) -> List<TestUnit> {
  List.filled_by(count, i => TestUnit { number: i + 1, capacity_mw })
}

// Returns the message with which a game file is refused.
pub fn problem_with(file: Str) -> Text {
  _ = game.parse(file) catch e { return "{e}" }
  "nothing"
}

// The usual game. `with_game` installs its agents.
pub const coal_and_gas = TestGame {
  demand_mw: [80, 120],
  units: [TestUnit { number: 1, command: "coal" }, TestUnit { number: 2, command: "gas --team b" }],
}

pub const coal_and_gas_with_costs = TestGame {
  bid_window_ms: 1000,
  demand_mw: [40, 40],
  price_cap: "300.00",
  trip_penalty: "100.00",
  units: [
    TestUnit { number: 1, capacity_mw: 50, command: "coal", cost: "20@42.50 30@28.00" },
    TestUnit { number: 2, capacity_mw: 60, command: "gas", cost: "60@35.00" },
  ],
}

pub const coal_alone = TestGame {
  bid_window_ms: 1000,
  demand_mw: [40, 45, 50],
  units: [TestUnit { number: 1, capacity_mw: 50, command: "coal" }],
}

pub const two_sleepers = TestGame {
  bid_window_ms: 200,
  demand_mw: [60],
  price_cap: "300",
  trip_penalty: "250.50",
  units: [
    TestUnit { number: 1, capacity_mw: 50, command: "sleep 5", cost: "50@20" },
    TestUnit { number: 2, capacity_mw: 50, command: "sleep 5", cost: "30@32 20@45" },
  ],
}

pub const seven_and_three = TestGame {
  demand_mw: [60, 80],
  trip_penalty: "100",
  units: [TestUnit { number: 7, cost: "100@20" }, TestUnit { number: 3, cost: "100@30" }],
}

// Tests of reading a game file spoil these two, by replacing a part of their text.
pub const valid = TestGame {
  demand_mw: [120, 0],
  units: [
    TestUnit { number: 4, command: "python3 coal.py" },
    TestUnit { number: 2, capacity_mw: 50, command: "./gas" },
  ],
}.file(:lines)

pub const with_costs = TestGame {
  demand_mw: [120, 0],
  price_cap: "300",
  trip_penalty: "250.50",
  units: [
    TestUnit { number: 4, command: "./coal", cost: "40@300 0@7 60@-2.5" },
    TestUnit { number: 2, capacity_mw: 50, command: "./gas", cost: "50@28" },
  ],
}.file(:lines)
