// Reruns a recorded game. It starts no agent, and doesn't wait for any deadline.
import io
import json { Json }
import ./game { Game, Interval }
import ./json_syntax
import ./market
import ./protocol { Forecast }
import ./recording { Header, Round }
import ./report { Report }

pub data Findings {
  recorded_intervals: Int,
  planned_intervals: Int,
  mismatches: List<Interval>,  // those whose recorded instructions don't follow from their events
  cut_line: Int? = none,       // the number of a last line that was cut short, and so is ignored
}

pub data Damaged { line: Int, why: LogLine }

pub Damaged is Shown {
  fn text(self) -> LogLine { "line {@line} is damaged: {@why}" }
}

// Declares each interval as the game did, up to the end of the recording or its first damaged line.
// An interval that differs is reported at once, since a later line may fail.
pub fn replay(path: Path) -> Findings {
  // It reads to the end of the file, and reruns every interval as read, in the header's game.
  claim if succeeds {
    ignored = if result.cut_line is none { 0 } else { 1 }
    last io.Reader.read_until returned none
      and io.Reader.read_until.calls.size == rerun.calls.size + ignored + 2
  }

  // Only the line after those intervals can be ignored, and only if another interval was due.
  claim if succeeds and result.cut_line is some(line) {
    line == result.recorded_intervals + 2 and result.recorded_intervals < result.planned_intervals
  }

  claim before rerun(game, round) {
    any decode<Header> returned header { game == header.game }
      and last decode<Round> returned decoded
      and round == decoded
  }

  // The findings list an interval exactly if it differs.
  claim if succeeds { rerun.calls.size == result.recorded_intervals }
  claim if succeeds {
    every rerun(_, round) returned agrees { result.mismatches.has(round.interval) == not agrees }
  }

  var input = io.reader(path)
  first_line = input.read_until('\n') else fail Damaged { line: 1, why: "it's missing" }
  game = decode<Header>(first_line, 1).game
  Report.replaying(game)

  var findings = Findings {
    recorded_intervals: 0,
    planned_intervals: game.demand_mw.size,
    mismatches: [],
  }

  loop {
    invariant every interval in findings.mismatches { interval <= findings.recorded_intervals }
    invariant every rerun(_, earlier) returned agrees {
      earlier.interval <= findings.recorded_intervals
        and findings.mismatches.has(earlier.interval) == not agrees
    }

    start = input.position()
    line = input.read_until('\n') else break
    has_line_feed = input.position() - start > line.size
    interval = findings.recorded_intervals + 1
    is_due = interval <= game.demand_mw.size

    // Nobody was told the result of an interval whose line wasn't finished.
    if is_due and not has_line_feed and json_syntax.has_error(line) {
      // At a terminal, more can follow the end of the input.
      if input.read_until('\n') is not none {
        fail Damaged { line: interval + 1, why: "it's cut short, but isn't the last" }
      }

      findings.cut_line = interval + 1
      break
    }

    round = decode<Round>(line, interval + 1)
    if round.interval != interval or not is_due {
      fail Damaged { line: interval + 1, why: "interval {round.interval} doesn't belong there" }
    }

    if not rerun(game, round) {
      report_mismatch(interval)
      findings.mismatches.push(interval)
    }

    findings.recorded_intervals = interval
  }

  findings
}

// Returns whether the round's events lead to the instructions that were recorded.
fn rerun(game: Game, round: Round) -> Bool {
  proved require round.interval <= game.demand_mw.size

  // Every part of every instruction counts, including its price and its trip.
  claim any market.clear(cleared, forecast, events) returned outcome {
    cleared == game
      and forecast.interval == round.interval
      and forecast.demand == game.demand_mw[round.interval - 1]
      and events == round.events
      and result == (outcome.instructions == round.instructions)
  }

  // What's logged is what was worked out again.
  claim report.declare.calls.size == 1
  claim before report.declare(declared) {
    any market.clear returned outcome { declared == outcome }
  }

  forecast = Forecast { interval: round.interval, demand: game.demand_mw[round.interval - 1] }
  outcome = market.clear(game, forecast, round.events)
  report.declare(outcome)
  outcome.instructions == round.instructions
}

fn report_mismatch(interval: Interval) {
  Log.line("coordinator: interval {interval}: the recorded instructions differ from the replay's")
}

fn decode<T: Json + Owned>(text: [u8], line: Int) -> T {
  json.decode_strict<T>(text) catch e { fail Damaged { line, why: "{e}" } }
}
