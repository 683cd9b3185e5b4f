// Plays a game, one interval after another.
import error
import ./agents { Agents }
import ./game { Game }
import ./market
import ./protocol { Forecast }
import ./recording { Recorder, Round }
import ./report { Report }

pub fn play(game: Game, recorder: Recorder) {
  for index, demand in game.demand_mw {
    play_interval(game, Forecast { interval: index + 1, demand }, recorder)
  }
}

fn play_interval(game: Game, forecast: Forecast, recorder: Recorder) {
  // No instruction goes out until every unit's bid or trip has been declared.
  claim before Agents.instruct(_) {
    every player in game.units {
      Report.bid(forecast.interval, player.number) called
        or Report.trip(forecast.interval, player.number) called
    }
  }

  // Nor does one go out that a replay couldn't account for.
  claim before Agents.instruct(_) { Recorder.add returned _ }

  :ok(events) = Agents.collect_bids(forecast, game.bid_window_ms)
    else fail error.other("interval {forecast.interval} was interrupted")
  outcome = market.clear(game, forecast, events)
  recorder.add(Round { interval: forecast.interval, events, instructions: outcome.instructions })
  report.declare(outcome)
  for instruction in outcome.instructions { Agents.instruct(instruction) }
}
