// Reruns a recorded game. It starts no agent, and doesn't wait for any deadline.
import io
import json { Json }
import ./game { Game, Interval }
import ./market
import ./protocol { Forecast }
import ./recording { Header, Round }
import ./report

pub data Findings {
  recorded_intervals: Int,
  planned_intervals: Int,
  mismatches: List<Interval>,  // those whose recorded instructions don't follow from their events
}

pub data Damaged { line: Int, why: LogLine }

pub Damaged is Shown {
  fn text(self) -> LogLine { "line {@line} is damaged: {@why}" }
}

// Declares each interval as the game did, up to the end of the recording or its first damaged line.
pub fn replay(path: Path) -> Findings {
  var input = io.reader(path)
  first_line = input.read_until('\n') else fail Damaged { line: 1, why: "it's missing" }
  game = decode<Header>(first_line, 1).game

  var findings = Findings {
    recorded_intervals: 0,
    planned_intervals: game.demand_mw.size,
    mismatches: [],
  }

  while input.read_until('\n') is some(line) {
    interval = findings.recorded_intervals + 1
    round = decode<Round>(line, interval + 1)
    if round.interval != interval or interval > game.demand_mw.size {
      fail Damaged { line: interval + 1, why: "interval {round.interval} doesn't belong there" }
    }

    if not rerun(game, round) { findings.mismatches.push(interval) }
    findings.recorded_intervals = interval
  }

  findings
}

// Returns whether the round's events lead to the instructions that were recorded.
fn rerun(game: Game, round: Round) -> Bool {
  forecast = Forecast { interval: round.interval, demand: game.demand_mw[round.interval - 1] }
  outcome = market.clear(game, forecast, round.events)
  report.declare(outcome)
  outcome.instructions == round.instructions
}

fn decode<T: Json + Owned>(text: [u8], line: Int) -> T {
  json.decode_strict<T>(text) catch e { fail Damaged { line, why: "{e}" } }
}
