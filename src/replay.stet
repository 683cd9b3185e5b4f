// Reruns a recorded game. It starts no agent, and doesn't wait for any deadline.
import io
import ./game { Game, Interval }
import ./market { Outcome }
import ./protocol { Forecast }
import ./recording { Reader, Round }

// Passes each interval's outcome to `handle`, up to the end of the recording or its first damaged
// line. Returns the intervals whose recorded instructions don't follow from their events. Each of
// those is also reported at once, since a later line may fail.
pub fn replay(edit reader: Reader, handle: fn(Outcome)) -> List<Interval> {
  proved require reader.intervals == 0 and reader.cut_line is none

  // It reads to the end of the file, and reruns every interval as read, in the recording's game.
  claim if succeeds {
    ignored = if reader.cut_line is none { 0 } else { 1 }
    last io.Reader.read_until returned none
      and io.Reader.read_until.calls.size == rerun.calls.size + ignored + 1
  }

  // Only the line after those intervals can be ignored, and only if another interval was due.
  claim if succeeds and reader.cut_line is some(line) {
    line == reader.intervals + 2 and reader.intervals < reader.game.demand_mw.size
  }

  claim before rerun(game, round) {
    game == old reader.game and last recording.decode<Round> returned decoded and round == decoded
  }

  // The result lists an interval exactly if it differs.
  claim if succeeds { rerun.calls.size == reader.intervals }
  claim if succeeds {
    every rerun(_, round) returned agrees { result.has(round.interval) == not agrees }
  }

  var mismatches = List<Interval>()
  while reader.next() is some(round) {
    invariant every interval in mismatches { interval <= reader.intervals }
    invariant every rerun(_, earlier) returned agrees {
      earlier.interval <= reader.intervals and mismatches.has(earlier.interval) == not agrees
    }

    if not rerun(reader.game, round, handle) {
      report_mismatch(round.interval)
      mismatches.push(round.interval)
    }
  }

  mismatches
}

// Returns whether the round's events lead to the instructions that were recorded.
fn rerun(game: Game, round: Round, handle: fn(Outcome)) -> Bool {
  proved require round.interval <= game.demand_mw.size

  // Every part of every instruction counts, including its price and its trip.
  claim any market.clear(cleared, forecast, events) returned outcome {
    cleared == game
      and forecast.interval == round.interval
      and forecast.demand == game.demand_mw[round.interval - 1]
      and events == round.events
      and result == (outcome.instructions == round.instructions)
  }

  forecast = Forecast { interval: round.interval, demand: game.demand_mw[round.interval - 1] }
  outcome = market.clear(game, forecast, round.events)
  handle(outcome)
  outcome.instructions == round.instructions
}

fn report_mismatch(interval: Interval) {
  Log.line("coordinator: interval {interval}: the recorded instructions differ from the replay's")
}
