import cli
import io
import json
import ./agents { AgentProcesses, Agents }
import ./coordinator
import ./game
import ./report { PrintedReport, Report }

// Runs a market game in which agent programs bid for generating units.
data Options { command: Subcommand }

type Subcommand =
  | run(game: cli.File)  // play a game, and print its log

Options is cli.Cli { command as "COMMAND" }

fn main() -> u8 {
  options = cli.read<Options>("coordinator") catch e { return cli.report(e) }
  with Report = PrintedReport {} {
    match options.command {
      :run(game_file) => run(game_file.path())
    }
  }
}

fn run(game_file: Path) -> u8 {
  rules = game.parse(io.read(game_file)) catch e {
    return match e {
      io.Error(problem) => io.report(2, "coordinator: {problem}")
      json.Error(problem) => io.report(2, "coordinator: {game_file}: {problem}")
    }
  }

  var processes = AgentProcesses.new(rules.units)
  with Agents = edit processes {
    coordinator.play(rules) catch e { return io.report(1, "coordinator: {e}") }
  }

  processes.finish(grace: Duration.from_ms(rules.bid_window_ms))
  0
}
