test "lines are the same wherever the output is cut" {
  bytes = "bid 1 5@1\n\ncafé\nbid 2".bytes
  cut = each(0..=bytes.size)
  var output = AgentOutput.new()
  actions = output.add(bytes[..cut]) + output.add(bytes[cut..])
  expect actions == [:wrote("bid 1 5@1"), :wrote(""), :wrote("café")]
  expect output.leftovers() == [:unfinished("bid 2")]
}

test "a line may end in a later interval, and needn't be UTF-8" {
  var output = AgentOutput.new()
  expect output.add("bid 1 ").is_empty()
  output.start_interval()
  expect output.add([0xff, '\n']) == [:wrote("bid 1 \u{fffd}")]
  expect output.leftovers().is_empty()
}

// Writes `text` in chunks of `chunk_size` bytes, with a deadline at each `|`.
fn AgentOutput.play(edit self, text: Str, chunk_size: Int = 1 << 20) -> List<Action> {
  var actions = List<Action>()
  for index, written in text.split('|').list() {
    if index > 0 {
      if @end_interval().has(:flooded) { actions.push(:flooded) }
      @start_interval()
    }

    for chunk in written.bytes.chunks(chunk_size) { actions.append(@add(chunk)) }
  }

  actions
}

// A line runs to its line feed, from the last deadline in it that's followed by the word `bid`.
fn model_lines(text: Str) -> List<Action> {
  lines = text.split('\n').list()
  lines[..lines.size - 1].map(line => {
    parts = line.split('|').list()
    endings = List.filled_by(parts.size, at => parts[at..].join(""))
    Action.wrote(endings.last_where(ending => ending.words().first() == "bid") else endings[0])
  })
}

test "lines match a plain model, wherever the deadlines and the writes fall" {
  tokens = ["b", "id", "bid", " ", "\n", "|"]
  (start, chunk_size) = (each("", "x|"), each(1, 100))
  for choice in 0..tokens.size.pow(6) {
    middle = List.filled_by(6, at => tokens[choice / tokens.size.pow(at) % tokens.size]).join("")
    text = "{start}{middle}\n"
    var output = AgentOutput.new()
    expect (text, output.play(text, chunk_size)) == (text, model_lines(text))
  }
}

table Scrap | text: Str {
  letter    | "b"
  letters   | "bi"
  word      | "bid"
  old_bid   | "bid 1 50@10"
  space     | " "
  chatter   | "café"
  line_feed | "\n"
  deadline  | "|"
}

type ChunkSize = Int where 1 <= it <= 12

test "whatever was left unfinished, a good bid that comes next is read as it was written" (
  scraps: List<Scrap>,
  chunk_size: ChunkSize,
) {
  var output = AgentOutput.new()
  _ = output.play(scraps.map(scrap => scrap.text).join(""))
  bid = each("bid 9 50@10", "bid 9", " \tbid\t9 50@10\r")
  expect output.play("|{bid}\n", chunk_size) == [:wrote(bid)]
  expect output.leftovers().is_empty()
}

test "text that a bid replaces doesn't count toward the limit" {
  old_text = each("x", " ").repeat(65_536)
  (start, cut) = (" bid 2", each(0..=6))
  padding = " ".repeat(65_536 - start.size)
  var output = AgentOutput.new()
  expect output.play("{old_text}{each("|", "||", "|b|")}{start[..cut]}").is_empty()
  expect output.add(start[cut..] + padding).is_empty()

  var over = copy output
  expect over.add(" \n") == [:flooded]
  expect output.add("\n") == [:wrote(start + padding)]
}

test "each interval allows 1,000 lines" {
  var output = AgentOutput.new()
  expect not output.add("\n".repeat(1000)).has(:flooded)
  output.start_interval()
  expect not output.add("\n".repeat(1000)).has(:flooded)
  expect output.add("\n") == [:flooded]
}

test "each interval allows 64 KiB, and so does a line that never ends" {
  var output = AgentOutput.new()
  expect output.add("x".repeat(65_536) + "\n") is [:wrote(_)]
  output.start_interval()
  expect output.add("x".repeat(65_536)).is_empty()
  output.start_interval()
  expect output.add("x") == [:flooded]
}

test "a line counts in full once it's continued, or if only spaces follow it until a deadline" {
  (next, actions) = each<(Str, List<Action>)>(
    ("|\n", [:wrote("x".repeat(65_536))]),
    ("|bi|d 2\n", [:wrote("bid 2")]),
    ("|bi||d|\t2\n", [:wrote("bid\t2")]),
    ("|bidder", [:flooded]),
    ("|bi\n", [:flooded]),
    ("| 0", [:flooded]),
    ("| |", [:flooded]),
    ("|b|b|", [:flooded]),
  )
  var output = AgentOutput.new()
  expect output.play("x".repeat(65_536) + next, each(1000, 1 << 20)) == actions
}

test "no line grows without limit, whatever is added to it in each interval" {
  (padding, ending) = (" ".repeat(each(1, 30_000, 65_533)), each("", "b", "bi", "bid", "x"))
  var output = AgentOutput.new()
  for _ in 0..10 {
    _ = output.play("{padding}{ending}|")
    expect output.line.size <= 2 * 65_536  // It may hold an old line, and the start of a new one.
    expect output.deadlines.size <= 2      // Each costs a scan, which the other agents wait for.
  }
}

test "nothing after a flood is kept but standard error" {
  var output = AgentOutput.new()
  expect output.add("x").is_empty()
  expect output.add("x".repeat(65_536)) == [:flooded]
  expect output.add("\nbid 1\n").is_empty()
  output.add_errors("why")
  expect output.leftovers() == [:stderr("why")]
}

test "the end of each interval's standard error is kept" {
  var output = AgentOutput.new()
  output.add_errors("x".repeat(70_000))
  output.add_errors("end")
  expect output.leftovers() == [:stderr("x".repeat(1997) + "end")]
  output.start_interval()
  expect output.leftovers().is_empty()
}
