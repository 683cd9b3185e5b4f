// Runs the agents' programs side by side, and exchanges each interval's messages with them.
import children { Children }
import exec
import system
import tasks
import ./agent_output { AgentOutput }
import ./bidding { Action, Event }
import ./dispatch { Price, UnitNumber }
import ./game { Player, WindowMs }
import ./protocol { Forecast, Instruction }

pub port Agents {
  // Sends every agent the forecast, and returns what they did until the window closed.
  collect_bids(forecast: Forecast, window_ms: WindowMs) within forever -> List<Event>
  instruct(instruction: Instruction)
}

// Each start of a program gets a new id, so that the end of a process that was stopped is never
// blamed on the one that replaced it.
type ProcessId = Int

type Agent { unit: UnitNumber, output: AgentOutput }

pub type AgentProcesses {
  players: List<Player>,
  price_cap: Price?,
  children: Children<ProcessId>,
  running: Map<ProcessId, Agent> = Map(),
  next_id: ProcessId = 0,
}

pub fn AgentProcesses.new(take players: List<Player>, price_cap: Price?) -> AgentProcesses {
  // An agent that never reads is only ever owed two short lines for each interval.
  AgentProcesses { players, price_cap, children: Children.new(max_queued_bytes: system.no_limit) }
}

pub AgentProcesses is Agents {
  fn collect_bids(edit self, forecast: Forecast, window_ms: WindowMs) -> Agents.collect_bids {
    @start_missing()
    for id, edit agent in @running {
      agent.output.start_interval()
      send(edit @children, id, forecast.line())
    }

    events = @listen(Duration.from_ms(window_ms))
    if tasks.is_canceled() { :canceled } else { :ok(events) }
  }

  fn instruct(edit self, instruction: Instruction) {
    for id, agent in @running {
      if agent.unit == instruction.unit { send(edit @children, id, instruction.line()) }
    }
  }
}

// Delivers the last instructions and ends each agent's input. Any agent that's still running after
// `grace` is killed.
pub fn AgentProcesses.finish(edit self, grace: Duration) {
  for id, _ in @running {
    @children.close(id)
    @children.set_time_limit(id, grace)
  }

  while not @children.is_empty() and not tasks.is_canceled() {
    @children.wait()
    while @children.next() is not none {}
  }
}

// Starts every agent that isn't running. A start that fails shows up later as that agent's exit.
fn AgentProcesses.start_missing(edit self) {
  missing = @players.filter(player => not @running.any((_, agent) => agent.unit == player.number))
  results = tasks.map(missing, player => start(player))

  // An exit counts at once, even if something outside the agent still holds its pipes open.
  stop = exec.StopOptions { read_after: 0s }
  for index, result in take results {
    id = @next_id
    @next_id += 1
    if not @children.add(id, result, stop: stop) { panic("a process id is never reused") }
    @running[id] = Agent { unit: missing[index].number, output: AgentOutput.new() }
    send(edit @children, id, protocol.greeting(missing[index], @price_cap))
  }
}

fn start(player: Player) -> exec.StartResult {
  options = exec.Start {
    input: :pipe,
    output: :pipe,
    error: :pipe,      // If agents shared a stream, one could fill it and hold up the others.
    group: :tree(0s),  // Whatever an agent starts ends with it.
  }

  exec.start(exec.any_program(player.command[0], player.command[1..]), options)
}

// An agent whose input has closed misses the line. That shows up as its silence or its exit.
fn send(edit processes: Children<ProcessId>, id: ProcessId, line: Str) {
  if processes.send(id, line) is :full { panic("the queue has no limit") }
}

fn AgentProcesses.listen(edit self, window: Duration) -> List<Event> {
  opened = Clock.monotonic()
  var events = List<Event>(), elapsed = 0s
  while elapsed < window and not tasks.is_canceled() {
    tasks.limit_waits(window - elapsed, () => @children.wait())

    // All that was read together gets the same time, so no agent is late for being handled last.
    elapsed = Clock.monotonic() - opened
    while @children.next() is some(news) { events.append(@handle(news, elapsed.ms())) }
  }

  for id, edit agent in @running {
    actions = agent.output.end_interval()
    if actions.has(:flooded) { @children.stop(id) }
    events.append(agent.events(actions, elapsed.ms()))
  }

  // An agent that flooded was stopped then, but was kept until now for its standard error.
  @running.retain((_, agent) => not agent.output.has_flooded)
  events
}

fn AgentProcesses.handle(edit self, news: children.Event<ProcessId>, after_ms: Int) -> List<Event> {
  match news {
    :output(id, chunk) => {
      edit agent = @running.get(id) else return []
      events = agent.events(agent.output.add(chunk), after_ms)
      if events.any(event => event.action is :flooded) { @children.stop(id) }
      events
    }
    :exited(id, result) => {
      agent = @running.swap_remove(id) else return []
      var actions = agent.output.leftovers()
      if not agent.output.has_flooded { actions.push(:ended(describe(result.status))) }
      agent.events(actions, after_ms)
    }
    :error(id, chunk) => {
      if edit @running.get(id) is some(agent) { agent.output.add_errors(chunk) }
      []
    }
    :writable(_) => []
  }
}

fn Agent.events(self, actions: [Action], after_ms: Int) -> List<Event> {
  actions.map(action => Event { unit: @unit, after_ms, action })
}

fn describe(status: exec.ExitStatus) -> Text {
  match status {
    :exited(code) => "it exited with code {code}"
    :killed(signal) => "it was killed by signal {signal}"
    :not_runnable => "its program is missing or can't be run"
    :failed(cause) => "it couldn't be started: {cause}"
    :needs_terminal => "it tried to use the terminal"
    :timed_out | :too_large | :canceled => "it was stopped"
  }
}
