test "lines are the same wherever the output is cut" {
  bytes = "bid 1 5@1\n\ncafé\nbid 2".bytes
  cut = each(0..=bytes.size)
  var output = AgentOutput.new()
  actions = output.add(bytes[..cut]) + output.add(bytes[cut..])
  expect actions == [:wrote("bid 1 5@1"), :wrote(""), :wrote("café")]
  expect output.leftovers() == [:unfinished("bid 2")]
}

test "a line may end in a later interval, and needn't be UTF-8" {
  var output = AgentOutput.new()
  expect output.add("bid 1 ").is_empty()
  output.start_interval()
  expect output.add([0xff, '\n']) == [:wrote("bid 1 \u{fffd}")]
  expect output.leftovers().is_empty()
}

test "each interval allows 1,000 lines" {
  var output = AgentOutput.new()
  expect not output.add("\n".repeat(1000)).has(:flooded)
  output.start_interval()
  expect not output.add("\n".repeat(1000)).has(:flooded)
  expect output.add("\n") == [:flooded]
}

test "each interval allows 64 KiB, and so does a line that never ends" {
  var output = AgentOutput.new()
  expect output.add("x".repeat(65_536) + "\n") is [:wrote(_)]
  output.start_interval()
  expect output.add("x".repeat(65_536)).is_empty()
  output.start_interval()
  expect output.add("x") == [:flooded]
}

test "nothing after a flood is kept but standard error" {
  var output = AgentOutput.new()
  expect output.add("x").is_empty()
  expect output.add("x".repeat(65_536)) == [:flooded]
  expect output.add("\nbid 1\n").is_empty()
  output.add_errors("why")
  expect output.leftovers() == [:stderr("why")]
}

test "the end of each interval's standard error is kept" {
  var output = AgentOutput.new()
  output.add_errors("x".repeat(70_000))
  output.add_errors("end")
  expect output.leftovers() == [:stderr("x".repeat(1997) + "end")]
  output.start_interval()
  expect output.leftovers().is_empty()
}
