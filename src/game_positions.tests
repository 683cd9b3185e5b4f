// Every line and column in a message about a game file is that of the mistake, in the file as it
// was written.
import json
import sim
import server/scenarios { CommandResult, read_file, run_command }
import ./dispatch { Price }
import ./game
import ./helpers/commands { with_game }
import ./helpers/game_files { problem_with, two_sleepers }

test "a mistyped name in the game file is reported where it was written" with scenarios {
  plain = two_sleepers.file(:lines)
  with_quotes = plain.replace("300", `"3e2"`).replace("32", `"+32"`)
  (file, complaint) = each<(Text, Text)>(
    (plain.replace("trip_penalty", "fine"), "line 5: the name at column 3 isn't allowed here"),
    (plain.replace("trip_penalty", `fi\"ne`), "line 5: the name at column 3 isn't allowed here"),
    (
      plain.replace(`"number": 2,`, `"number": 2, "team": "blue",`),
      `"units[1]": line 9: the name at column 19 isn't allowed here`,
    ),
    (
      plain.replace(`"price": 45`, `"prize": 45`),
      `"units[1].cost[1]": line 10: prize isn't allowed here. Did you mean price?`,
    ),
    (
      with_quotes.replace(`"price": 45`, `"dollars": 45`),
      `"units[1].cost[1]": line 10: the name at column 55 isn't allowed here`,
    ),
    (
      `{"bid_window_ms": 200, "demand_mw": [60], "price_cap": "1e2", "scarcity_adder": ".5", `
        + `"fine": 7, "units": []}`,
      "line 1: the name at column 87 isn't allowed here",
    ),
    (
      [
        `{"bid_window_ms": 500, "demand_mw": [60],`,
        `  "price\u005fcap": "1e15", "trip_penalty": null, "fi\"ne": 7,`,
        `  "units": []}`,
        "",
      ].join("\n"),
      "line 2: the name at column 51 isn't allowed here",
    ),
  )
  with_game(file, () => {
    expect run_command("run game.json --record r.jsonl")
      == CommandResult { exit_code: 2, stderr: "coordinator: game.json: {complaint}\n" }
    expect read_file("r.jsonl") is none and Exec.calls.is_empty()
  })
}

// The tests below lay these tokens out themselves, so they know where each one is. $ stands for an
// amount. The commands hold text that could be taken for names, amounts or the end of a string.
const template = `{ "units" : [ `
  + `{ "number" : 1 , "command" : [ "é😀" , "\u00e9\/" , "price" , "+5" ] , "capacity_mw" : 50 , `
  + `"cost" : [ { "price" : $ , "mw" : 30 } , { "mw" : 20 , "pr\u0069ce" : $ } ] } , `
  + `{ "command" : [ "\"price\":\"+5\"" , "\\" ] , "cost" : [ { "mw" : 0 , "price" : $ } ] , `
  + `"number" : 2 , "capacity_mw" : 0 } ] , `
  + `"trip_penalty" : $ , "price\u005fcap" : "1e16" , "scarcity_adder" : $ , `
  + `"bid_window_ms" : 500 , "demand_mw" : [ 120 , 0 ] }`

table Gap     | text: Str {
  nothing     | ""
  spaces      | "  "
  tab         | "\t"
  line        | "\n"
  blank_lines | "\n\n \n\t"
  crlf        | "\r\n  "
}

// The plain form of some is longer than what's written, and of others it's shorter.
table Spelling | text: Str {
  number       | "250.50"
  exponent     | "3.000e2"
  quoted       | `"5"`
  fraction     | `".5"`
  large        | `"1e15"`
  padded       | `"+000032.0000"`
  escaped      | `"\u002b5"`
}

// Each token has its own gap before it, and each amount its own spelling.
data Layout { gaps: [Gap; 32], spellings: [Spelling; 7], has_byte_order_mark: Bool }

// A game file, and where its mistake begins.
data Spoiled { file: Text, line: Int, column: Int }

// Lays the game out with `mistake` in place of one of its tokens.
fn Layout.spoil(self, replaced: Int, mistake: Str) -> Spoiled {
  var before = "", after = ""
  for index, token in template.words().list() {
    gap = @gaps[index % @gaps.size].text
    written = if token == "$" { @spellings[index % @spellings.size].text } else { token }
    if index <= replaced { before.add(gap) } else { after.add(gap) }
    if index < replaced { before.add(written) } else if index > replaced { after.add(written) }
  }

  lines = before.split('\n').list()
  Spoiled {
    file: "{if @has_byte_order_mark { "\u{feff}" } else { "" }}{before}{mistake}{after}",
    line: lines.size,
    column: lines[lines.size - 1].char_count() + 1,
  }
}

const unknown_names: List<Text> = [
  `"zzzz"`,
  `""`,
  `"zz:zz"`,
  `"zzzé"`,
  `"zz\u007a\/"`,
  `"zz\"zz"`,
  `"zzzz\""`,
  `"zzzz\\"`,
  `"zz\\\"zz"`,
  `"zz\u0022zz"`,
  `"zz\nzz"`,
]

test "any name that isn't allowed is placed at its opening quote, in any layout" (layout: Layout) {
  tokens = template.words().list()
  for index, token in tokens {
    if tokens.get(index + 1) != ":" { continue }

    spoiled = layout.spoil(index, sim.one_of(unknown_names))
    expect problem_with(spoiled.file)
      .contains("line {spoiled.line}: the name at column {spoiled.column} isn't allowed here")

    // A name that's nearly right is given, in place of its column.
    name = json.unquote(token) else panic("a name is a string")
    misspelled = layout.spoil(index, token.trim_suffix(`"`) + `z"`)
    expect problem_with(misspelled.file)
      .ends_with("line {misspelled.line}: {name}z isn't allowed here. Did you mean {name}?")
  }
}

test "an escape in a name changes neither the path nor the suggestion" {
  (file, problem) = each(
    (`{"price\u005fcap": true}`, `"price_cap": must be a number`),
    (`{"pr\u0069ze_cap": 1}`, "line 1: prize_cap isn't allowed here. Did you mean price_cap?"),
    (
      `{"\"price_cap": 1}`,
      "line 1: the name at column 2 isn't allowed here. Did you mean price_cap?",
    ),
  )
  expect problem_with(file) == problem
}

test "a syntax error is placed where it is, in any layout" (layout: Layout) {
  spoiled = layout.spoil(Sim.below(template.words().count()), "?")
  problem = problem_with(spoiled.file)

  // On the first line, the message counts the bytes before the error.
  if spoiled.line == 1 {
    expect problem.ends_with("at byte {spoiled.file.trim_prefix("\u{feff}").cut('?').0.size}")
  } else {
    expect problem.ends_with("at line {spoiled.line}, column {spoiled.column}")
  }
}

// Checks that a price in quotes keeps its value, and doesn't move the name that follows it.
fn check_spelling(spelling: Str) {
  price = Price.read(spelling) else return
  before = `{"bid_window_ms":1,"demand_mw":[],"units":[{"number":1,"capacity_mw":0,`
    + "\"command\":[\"a\"],\"cost\":[\{\"mw\":0,\"price\":\"{spelling}\"}]}]"
  expect game.parse(before + "}").units[0].cost is some([block]) and block.price == price
  expect problem_with(before + `,"zzzz":1}`)
    == "line 1: the name at column {before.size + 2} isn't allowed here"
}

// The shortest spellings are those that are most likely to grow.
test "no short spelling of an amount moves the name after it" {
  var spellings: List<Text> = [""]
  for _ in 0..6 {
    spellings = spellings.flat_map(start => "+-.019e".char_list().map(next => "{start}{next}"))
    for spelling in spellings { check_spelling(spelling) }
  }
}

test "no amount moves the name after it" (amount: Price) {
  check_spelling("{amount}")
  check_spelling("{amount.units}e-2")
}

test "the highest and lowest amounts don't move the name after them" {
  check_spelling(each("92233720368547758.07", "-92233720368547758.08", "9e16", "-9e16"))
}
