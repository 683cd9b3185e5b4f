// Plays a game, one interval after another.
import error
import ./agents { Agents }
import ./game { Game }
import ./market
import ./protocol { Forecast }
import ./recording { Recorder, Round }
import ./report { Report }

pub fn play(game: Game, edit recorder: Recorder) {
  // Every interval is played, once, with its own demand.
  claim before play_interval(played, forecast, _) {
    played == game
      and forecast.interval == play_interval.calls.size + 1
      and game.demand_mw.get(forecast.interval - 1) == forecast.demand
  }

  claim if succeeds {
    play_interval.calls.size == game.demand_mw.size and play_interval never failed
  }

  // Nothing gets around the claims of these two.
  claim never uses Agents except [play_interval]
  claim never uses Report except [report.declare]

  for index, demand in game.demand_mw {
    play_interval(game, Forecast { interval: index + 1, demand }, edit recorder)
  }
}

fn play_interval(game: Game, forecast: Forecast, edit recorder: Recorder) {
  // No instruction goes out until every unit's bid or trip has been declared.
  claim before Agents.instruct(_) {
    every player in game.units {
      Report.bid(forecast.interval, player.number) called
        or Report.trip(forecast.interval, player.number) called
    }
  }

  // Nor does one go out that a replay couldn't account for.
  claim before Agents.instruct(_) { Recorder.add returned _ }

  // The agents get this forecast and the game's window, and all that they did is cleared.
  claim Agents.collect_bids.calls.size == 1, market.clear.calls.size <= 1
  claim before Agents.collect_bids(sent, window_ms) {
    sent == forecast and window_ms == game.bid_window_ms
  }

  claim before market.clear(cleared, cleared_forecast, events) {
    cleared == game
      and cleared_forecast == forecast
      and last Agents.collect_bids returned :ok(seen)
      and seen == events
  }

  // What's recorded and logged is just what was cleared.
  claim before Recorder.add(_, round) {
    any market.clear(_, _, events) returned outcome {
      round == Round { interval: forecast.interval, events, instructions: outcome.instructions }
    }
  }

  claim before report.declare(declared) {
    any market.clear returned outcome { declared == outcome }
  }

  claim before Report.result(logged) {
    any market.clear returned outcome { logged == outcome }
  }

  // Every unit is sent its own instruction, once, and nothing else is sent.
  claim before Agents.instruct(instruction) {
    any market.clear returned outcome {
      outcome.instructions.get(Agents.instruct.calls.size) == instruction
    }
  }

  claim if succeeds {
    Agents.instruct.calls.size == game.units.size and Report.result called
  }

  :ok(events) = Agents.collect_bids(forecast, game.bid_window_ms)
    else fail error.other("interval {forecast.interval} was interrupted")
  outcome = market.clear(game, forecast, events)
  recorder.add(Round { interval: forecast.interval, events, instructions: outcome.instructions })
  report.declare(outcome)
  for instruction in outcome.instructions { Agents.instruct(instruction) }
}
