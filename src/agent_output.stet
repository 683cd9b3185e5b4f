// Splits one agent's output into lines, and keeps a runaway agent from filling memory or the disk.
import ./bidding { Action }

// What an agent may write in one interval, not counting line feeds.
const max_bytes = 64 << 10
const max_lines = 1000

// It may write any amount to standard error, but only the end is kept.
const kept_error_bytes = 2000

pub type AgentOutput {
  line: List<u8> = [],
  deadlines: List<Size> = [],  // where each fell in `line`, if the word `bid` may yet follow it
  bytes: Size = 0,             // in this interval's finished lines
  lines: Size = 0,
  errors: List<u8> = [],
  pub readonly has_flooded: Bool = false,
}

pub fn AgentOutput.new() -> AgentOutput { AgentOutput {} }

pub fn AgentOutput.start_interval(edit self) {
  @bytes = 0
  @lines = 0
  @errors.clear()
}

// Returns the lines that this chunk finishes, followed by `:flooded` if it passes a limit.
// Anything after that is ignored.
pub fn AgentOutput.add(edit self, chunk: [u8]) -> List<Action> {
  var actions = List<Action>(), rest = chunk
  while not rest.is_empty() and not @has_flooded {
    (piece, after) = rest.cut('\n')
    @line.extend(piece)
    @drop_replaced_text(is_finished: after is not none)

    // Text that may yet be dropped isn't counted.
    if @lines == max_lines or @bytes + @line.size - (@deadlines.last() else 0) > max_bytes {
      actions.push(@flood())
      break
    }

    rest = after else break
    actions.push(:wrote(@line.utf8_lossy()))
    @bytes += @line.size
    @line.clear()
    @lines += 1
  }

  actions
}

// The word `bid` after a deadline starts a new line. Anything else continues the old one.
fn AgentOutput.drop_replaced_text(edit self, is_finished: Bool) {
  start = @deadlines.last_where(at => opening(@line[at..], is_finished) is :bid) else 0
  @deadlines = @deadlines
    .filter(at => at > start and opening(@line[at..], is_finished) is :unclear)
    .map(at => at - start)
  @line.remove_range(0, start)
}

type Opening = bid | other | unclear

// Says whether the first word of a line, or of as much of it as has come, is `bid`.
fn opening(text: [u8], is_finished: Bool) -> Opening {
  if not is_finished and "bid".bytes.starts_with(text.trim_start()) { return :unclear }
  if text.words().first() == "bid".bytes { :bid } else { :other }
}

fn AgentOutput.flood(edit self) -> Action {
  @has_flooded = true
  @line.clear()
  @deadlines.clear()
  :flooded
}

pub fn AgentOutput.add_errors(edit self, chunk: [u8]) {
  @errors.extend(chunk.last_items(kept_error_bytes))
  if @errors.size > kept_error_bytes { @errors.remove_range(0, @errors.size - kept_error_bytes) }
}

// Returns the leftovers. An unfinished line carries over, until it's clear whether a bid replaces
// it. If it's too long for that, `:flooded` comes first, so that spaces can't pile up for a game.
pub fn AgentOutput.end_interval(edit self) -> List<Action> {
  // An earlier deadline only still matters if the first letters of `bid` have followed it.
  @deadlines = @deadlines.filter(at => not @line[at..].trim_start().is_empty())
  @deadlines.push(@line.size)
  if @deadlines[0] > max_bytes { [@flood()] + @leftovers() } else { @leftovers() }
}

// Returns what `add` hasn't reported, for when the interval or the agent ends.
pub fn AgentOutput.leftovers(self) -> List<Action> {
  var actions = List<Action>()
  if not @line.is_empty() { actions.push(:unfinished(@line.utf8_lossy())) }
  if not @errors.is_empty() { actions.push(:stderr(@errors.utf8_lossy())) }
  actions
}
