import cli
import io
import json
import system
import ./agents { AgentProcesses, Agents }
import ./coordinator
import ./dispatch { UnitNumber }
import ./game
import ./market { Outcome }
import ./recording { Header, ReadError, Reader, Recorder }
import ./replay
import ./report { PrintedReport, Report }
import ./score { Scoresheet }

// Runs a market game in which agent programs bid for generating units.
data Options { command: Subcommand }

type Subcommand =
  | run(game: cli.File, RunOptions)           // play a game, and print its log
  | replay(recording: cli.File)               // rerun a recorded game, and print its log
  | score(recording: cli.File, ScoreOptions)  // rerun a recorded game, and print the teams' scores

data RunOptions {
  record: cli.File,  // a new file in which to record the agents' outputs
}

data ScoreOptions {
  unit: UnitNumber?,  // print this team's statement instead, with a row for each interval
}

Options is cli.Cli { command as "COMMAND" }
RunOptions is cli.Cli { record as "--record FILE" }
ScoreOptions is cli.Cli { unit as "--unit NUMBER" }

// Waiting for the log's reader never uses up an agent's time. A wait first writes out whatever is
// buffered, so nothing may be when the clock is read. All printing is by `Console.line`.
claim before Clock.monotonic() {
  after Console.line(_) returned _ { Stdout.flush called }
}

claim never uses Console.print except [Console.line]

fn main() -> u8 {
  options = cli.read<Options>("coordinator") catch e { return cli.report(e) }
  with Report = PrintedReport {} {
    match options.command {
      :run(game_file, run_options) => run_game(game_file.path(), run_options.record.path())
      :replay(recording_file) => run_replay(recording_file.path())
      :score(recording_file, score_options) => run_score(recording_file.path(), score_options.unit)
    }
  }
}

fn run_game(game_file: Path, recording_file: Path) -> u8 {
  rules = game.parse(io.read(game_file)) catch e {
    return match e {
      io.Error(problem) => io.report(2, "coordinator: {problem}")
      json.Error(problem) => io.report(2, "coordinator: {game_file}: {problem}")
    }
  }

  var recorder = Recorder.create(recording_file, rules) catch e {
    return io.report(2, "coordinator: {e}")
  }

  var processes = AgentProcesses.new(rules.units, rules.price_cap)
  with Agents = edit processes {
    coordinator.play(rules, edit recorder) catch e { return io.report(1, "coordinator: {e}") }
  }

  processes.finish(grace: Duration.from_ms(rules.bid_window_ms))
  0
}

// The game that's replayed or scored is the one in the recording's first line.
claim before replay.rerun(game, _, _) {
  any recording.decode<Header> returned header { game == header.game }
}

fn run_replay(recording_file: Path) -> u8 {
  claim never uses programs
  claim if result == 0 { replay_all returned 0 }

  // Each interval that's rerun is logged once, as it was worked out again.
  claim report.declare.calls.size == replay.rerun.calls.size
  claim before report.declare(declared) {
    last market.clear returned outcome
      and declared == outcome
      and report.declare.calls.size + 1 == market.clear.calls.size
  }

  var reader = Reader.open(recording_file) catch e { return report_read_error(recording_file, e) }
  replay_all(recording_file, edit reader, outcome => report.declare(outcome))
}

fn run_score(recording_file: Path, unit: UnitNumber?) -> u8 {
  claim never uses programs

  // Only a recording that was replayed without a fault is scored.
  claim before Scoresheet.lines(_) { replay_all(recording_file) returned 0 }
  claim every replay_all returned code { code == 0 or result == code }
  claim every report_read_error returned code { result == code }

  // Each interval that's rerun is added to the score once, as it was worked out again.
  claim Scoresheet.add.calls.size == replay.rerun.calls.size
  claim before Scoresheet.add(_, added) {
    last market.clear returned outcome
      and added == outcome
      and Scoresheet.add.calls.size + 1 == market.clear.calls.size
  }

  var reader = Reader.open(recording_file) catch e { return report_read_error(recording_file, e) }
  var sheet = Scoresheet.new(reader.game, statement_for: unit)
  code = replay_all(recording_file, edit reader, outcome => sheet.add(outcome))
  if code != 0 { return code }

  lines = sheet.lines() catch e {
    return io.report(2, "coordinator: unit {e.number} isn't in the game")
  }

  for line in lines { Console.line(system.unquoted_line(line)) }
  0
}

// Replays a recording that has just been opened, prints any notices and returns the exit code.
fn replay_all(recording_file: Path, edit reader: Reader, handle: fn(Outcome)) -> u8 {
  proved require reader.intervals == 0 and reader.cut_line is none

  // However a replay ends, it has reported every interval that it found to differ, and no other.
  claim after replay.rerun(_, round) returned false {
    replay.report_mismatch(round.interval) called
  }

  claim before replay.report_mismatch(interval) {
    any replay.rerun(_, round) returned false { round.interval == interval }
  }

  // It exits with 0 only if it read the whole recording, and nothing differed.
  claim if result == 0 {
    replay.replay returned _ and replay.rerun never returned false
  }

  mismatches = replay.replay(edit reader, handle) catch e {
    return report_read_error(recording_file, e)
  }

  if reader.cut_line is some(line) {
    Log.line("coordinator: line {line} was cut short, and is ignored")
  }

  (recorded, planned) = (reader.intervals, reader.game.demand_mw.size)
  if recorded < planned {
    Log.line("coordinator: only {recorded} of {planned} intervals were recorded")
  }

  if mismatches.is_empty() { 0 } else { 1 }
}

fn report_read_error(recording_file: Path, problem: ReadError) -> u8 {
  match problem {
    :unreadable(cause) => io.report(2, "coordinator: {cause}")
    :damaged(damage) => io.report(1, "coordinator: {recording_file}: {damage}")
  }
}
