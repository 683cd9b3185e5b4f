import cli
import io
import json
import ./agents { AgentProcesses, Agents }
import ./coordinator
import ./game
import ./recording { Recorder }
import ./report { PrintedReport, Report }

// Runs a market game in which agent programs bid for generating units.
data Options { command: Subcommand }

type Subcommand =
  | run(game: cli.File, RunOptions)  // play a game, and print its log

data RunOptions {
  record: cli.File,  // a new file in which to record the agents' outputs
}

Options is cli.Cli { command as "COMMAND" }
RunOptions is cli.Cli { record as "--record FILE" }

fn main() -> u8 {
  options = cli.read<Options>("coordinator") catch e { return cli.report(e) }
  with Report = PrintedReport {} {
    match options.command {
      :run(game_file, run_options) => run(game_file.path(), run_options.record.path())
    }
  }
}

fn run(game_file: Path, recording_file: Path) -> u8 {
  rules = game.parse(io.read(game_file)) catch e {
    return match e {
      io.Error(problem) => io.report(2, "coordinator: {problem}")
      json.Error(problem) => io.report(2, "coordinator: {game_file}: {problem}")
    }
  }

  recorder = Recorder.create(recording_file, rules) catch e {
    return io.report(2, "coordinator: {e}")
  }

  var processes = AgentProcesses.new(rules.units)
  with Agents = edit processes {
    coordinator.play(rules, recorder) catch e { return io.report(1, "coordinator: {e}") }
  }

  processes.finish(grace: Duration.from_ms(rules.bid_window_ms))
  0
}
