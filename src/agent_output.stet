// Splits one agent's output into lines, and keeps a runaway agent from filling memory or the disk.
import ./bidding { Action }

// What an agent may write in one interval, not counting line feeds.
const max_bytes = 64 << 10
const max_lines = 1000

// It may write any amount to standard error, but only the end is kept.
const kept_error_bytes = 2000

pub type AgentOutput {
  line: List<u8> = [],
  bytes: Size = 0,
  lines: Size = 0,
  errors: List<u8> = [],
  pub readonly has_flooded: Bool = false,
}

pub fn AgentOutput.new() -> AgentOutput { AgentOutput {} }

// A line that's still unfinished carries over, and counts against the new interval.
pub fn AgentOutput.start_interval(edit self) {
  @bytes = @line.size
  @lines = 0
  @errors.clear()
}

// Returns the lines that this chunk finishes, followed by `:flooded` if it passes a limit.
// Anything after that is ignored.
pub fn AgentOutput.add(edit self, chunk: [u8]) -> List<Action> {
  var actions = List<Action>(), rest = chunk
  while not rest.is_empty() and not @has_flooded {
    (piece, after) = rest.cut('\n')
    if @lines == max_lines or @bytes + piece.size > max_bytes {
      actions.push(:flooded)
      @has_flooded = true
      @line.clear()
      break
    }

    @bytes += piece.size
    @line.extend(piece)
    rest = after else break
    actions.push(:wrote(@line.utf8_lossy()))
    @line.clear()
    @lines += 1
  }

  actions
}

pub fn AgentOutput.add_errors(edit self, chunk: [u8]) {
  @errors.extend(chunk.last_items(kept_error_bytes))
  if @errors.size > kept_error_bytes { @errors.remove_range(0, @errors.size - kept_error_bytes) }
}

// Returns what `add` hasn't reported, for when the interval or the agent ends.
pub fn AgentOutput.leftovers(self) -> List<Action> {
  var actions = List<Action>()
  if not @line.is_empty() { actions.push(:unfinished(@line.utf8_lossy())) }
  if not @errors.is_empty() { actions.push(:stderr(@errors.utf8_lossy())) }
  actions
}
