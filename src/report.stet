// The instructor's log of each interval.
import logging
import system { unquoted_line }
import ./bidding { Bid, Trip }
import ./dispatch { UnitNumber }
import ./game { Interval }
import ./market { Outcome }
import ./protocol { price_text }

pub port Report {
  bid(interval: Interval, unit: UnitNumber, bid: Bid)
  trip(interval: Interval, unit: UnitNumber, trip: Trip)
  result(outcome: Outcome)
}

// Declares each unit's bid or trip, and then the interval's result.
pub fn declare(outcome: Outcome) {
  claim before Report.bid(_, unit, bid) { outcome.standings.has((unit, :bid(bid))) }
  claim before Report.trip(_, unit, trip) { outcome.standings.has((unit, :tripped(trip))) }

  for (unit, standing) in outcome.standings {
    match standing {
      :bid(bid) => Report.bid(outcome.forecast.interval, unit, bid)
      :tripped(trip) => Report.trip(outcome.forecast.interval, unit, trip)
    }
  }

  Report.result(outcome)
}

// Writes the log to standard output.
pub data PrintedReport {}

pub PrintedReport is Report {
  fn bid(self, interval: Interval, unit: UnitNumber, bid: Bid) {
    log(:info, "bid", interval, [
      ("unit", "{unit}"),
      ("offered_mw", "{bid.blocks.sum(block => block.mw)}"),
      ("after_ms", "{bid.after_ms}"),
    ])
  }

  fn trip(self, interval: Interval, unit: UnitNumber, trip: Trip) {
    log(:warn, "trip", interval, [
      ("unit", "{unit}"),
      ("reason", unquoted_line(trip.reason.name)),
      ("detail", "{trip.detail}"),
    ])
  }

  fn result(self, outcome: Outcome) {
    log_late_bids(outcome)
    log_stderr(outcome)
    log_dispatch(outcome)
    log_summary(outcome)

    // Any wait for a slow reader happens here, between windows. If the log is lost, the game goes
    // on, and the runtime says so at the end.
    _ = Stdout.flush()
  }
}

fn log_late_bids(outcome: Outcome) {
  for late in outcome.late_bids {
    log(:warn, "late", outcome.forecast.interval, [
      ("unit", "{late.unit}"),
      ("for_interval", "{late.for_interval}"),
      ("after_ms", "{late.after_ms}"),
    ])
  }
}

fn log_stderr(outcome: Outcome) {
  for (unit, text) in outcome.stderr {
    for line in text.lines() {
      log(:info, "stderr", outcome.forecast.interval, [("unit", "{unit}"), ("text", "{line}")])
    }
  }
}

fn log_dispatch(outcome: Outcome) {
  for award in outcome.dispatch.awards {
    log(:info, "block", outcome.forecast.interval, [
      ("unit", "{award.offer.unit}"),
      ("price", unquoted_line(award.offer.price.text())),
      ("offered_mw", "{award.offer.mw}"),
      ("used_mw", "{award.used}"),
    ])
  }

  for instruction in outcome.instructions {
    log(:info, "dispatch", outcome.forecast.interval, [
      ("unit", "{instruction.unit}"),
      ("mw", "{instruction.mw}"),
    ])
  }
}

fn log_summary(outcome: Outcome) {
  plan = outcome.dispatch
  level: logging.Level = if plan.is_short_of_reserve() { :warn } else { :info }
  reserve: LogLine = if plan.is_short_of_reserve() { "short" } else { "ok" }
  log(level, "cleared", outcome.forecast.interval, [
    ("demand_mw", "{outcome.forecast.demand}"),
    ("shortfall_mw", "{plan.shortfall}"),
    ("price", unquoted_line(price_text(outcome.clearing_price))),
    ("spare_mw", "{plan.reserve.spare}"),
    ("largest_unit_mw", "{plan.reserve.largest_unit}"),
    ("reserve", reserve),
  ])
}

fn log(level: logging.Level, message: LogLine, interval: Interval, fields: [(LogLine, LogLine)]) {
  var all_fields: List<(LogLine, LogLine)> = [("interval", "{interval}")]
  all_fields.extend(fields)
  with Log = StdoutLog {} { logging.log(level, message, all_fields) }
}

data StdoutLog {}

StdoutLog is Log {
  forward is_enabled
  fn line(self, line: LogLine) { Console.line(line) }
  fn record(self, record: system.LogRecord) { Console.line(record.text()) }
}
