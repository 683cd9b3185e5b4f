// Decides whether an agent has bid or tripped, from what it did during one interval.
import json { Json }
import ./dispatch { Block, Price, UnitNumber }
import ./game { Interval, Player, WindowMs }
import ./protocol { TripReason }

// Something that an agent did, and how long after the forecast the coordinator saw it.
pub data Event is Json { unit: UnitNumber, after_ms: Int, action: Action }

pub type Action =
  | wrote(Text)       // a whole line
  | unfinished(Text)  // the start of a line that hadn't ended when bidding closed
  | flooded           // wrote more than an interval allows, and was stopped
  | ended(Text)       // stopped running or never started, and how
  | stderr(Text)      // the end of what it wrote to standard error, which is only logged

// The interval that's open for bids.
pub data Window { interval: Interval, length_ms: WindowMs, price_cap: Price? }

pub data Bid { blocks: List<Block>, after_ms: Int }
pub data Trip { reason: TripReason, detail: Text }
pub type Standing = bid(Bid) | tripped(Trip)

type Meaning = bid(Bid) | fault(Trip) | nothing

// These define the rules for the claims below. Keep them apart from the code in `meaning`, so that
// one slip can't change both.
pub spec fn is_answer(window: Window, player: Player, event: Event) -> Bool {
  event.unit == player.number
    and event.after_ms <= window.length_ms
    and event.action is :wrote(line)
    and protocol.bid_interval(line) == window.interval
}

spec fn is_garbled(window: Window, player: Player, event: Event) -> Bool {
  if event.unit != player.number { return false }
  :wrote(line) = event.action else return event.action is :flooded
  interval = protocol.bid_interval(line) else return not line.is_blank()
  if not is_answer(window, player, event) { return interval > window.interval }
  blocks = protocol.bid_blocks(line) else return true
  blocks.sum(block => block.mw) > player.capacity_mw
    or (window.price_cap is some(cap) and any block in blocks { block.price > cap })
}

spec fn is_crash(player: Player, event: Event) -> Bool {
  event.unit == player.number and event.action is :ended(_)
}

spec fn carries(event: Event, bid: Bid) -> Bool {
  event.action is :wrote(line)
    and protocol.bid_blocks(line) == bid.blocks
    and event.after_ms == bid.after_ms
}

pub fn standing(window: Window, player: Player, events: [Event]) -> Standing {
  // A unit is online only on a bid that its own agent made in time, for this interval and within
  // its capacity. The exact claims below imply this and the next. These two stay because they use
  // none of the spec functions, so they would catch a slip that those shared with the code.
  claim if result is :bid(bid) {
    bid.blocks.sum(block => block.mw) <= player.capacity_mw and any event in events {
      event.unit == player.number
        and event.after_ms <= window.length_ms
        and event.action is :wrote(line)
        and protocol.bid_interval(line) == window.interval
    }
  }

  // None of its blocks is above the cap, not even one of 0 MW.
  claim if result is :bid(bid) and window.price_cap is some(cap) {
    every block in bid.blocks { block.price <= cap }
  }

  // The blocks that are accepted are those in its answer.
  claim every event in events {
    if result is :bid(bid) and is_answer(window, player, event) { carries(event, bid) }
  }

  // It's online exactly when it made one good bid, whatever the other agents do. So a crash or
  // anything garbled trips it, even if it has bid.
  spec answers = events.count(event => is_answer(window, player, event))
  spec has_garbled = events.any(event => is_garbled(window, player, event))
  spec has_crashed = events.any(event => is_crash(player, event))
  claim (result is :bid(_)) == (answers == 1 and not has_garbled and not has_crashed)

  // A trip's reason is something that its own agent did.
  claim if result is :tripped(trip) {
    match trip.reason {
      :silent => answers == 0 and not has_garbled and not has_crashed
      :garbled => has_garbled or answers > 1
      :crashed => has_crashed
    }
  }

  var accepted: Bid? = none
  for at, event in events {
    invariant events[..at].count(seen => is_answer(window, player, seen))
      == Int(accepted is not none)
    invariant every seen in events[..at] {
      not is_garbled(window, player, seen) and not is_crash(player, seen)
    }

    invariant every seen in events[..at] {
      if is_answer(window, player, seen) { accepted is some(bid) and carries(seen, bid) }
    }

    if event.unit != player.number { continue }
    match meaning(window, player, event) {
      :bid(_) if accepted is not none => return :tripped(garbled("it bid twice"))
      :bid(bid) => accepted = bid
      :fault(trip) => return :tripped(trip)
      :nothing => {}
    }
  }

  bid = accepted else return :tripped(silent(window, player, events))
  :bid(bid)
}

// Returns the interval that the event was a bid for, if it came after that interval's deadline.
pub fn late_for(window: Window, event: Event) -> Interval? {
  :wrote(line) = event.action else return none
  interval = try protocol.bid_interval(line)
  is_past_deadline = interval == window.interval and event.after_ms > window.length_ms
  if interval < window.interval or is_past_deadline { interval } else { none }
}

// A late bid is ignored, so that one slow answer doesn't cost the agent the next interval too.
fn meaning(window: Window, player: Player, event: Event) -> Meaning {
  proved require event.unit == player.number
  claim (result is :fault(_)) == (is_garbled(window, player, event) or is_crash(player, event))
  claim match result {
    :bid(bid) => is_answer(window, player, event) and carries(event, bid)
    :fault(trip) => trip.reason == if is_crash(player, event) { :crashed } else { :garbled }
    :nothing => not is_answer(window, player, event)
  }

  match event.action {
    :wrote(line) if line.is_blank() or late_for(window, event) is not none => :nothing
    :wrote(line) => read_bid(window, player, line, event.after_ms)
    :unfinished(_) | :stderr(_) => :nothing
    :flooded => :fault(garbled("it wrote too much, and was stopped"))
    :ended(how) => :fault(Trip { reason: :crashed, detail: how })
  }
}

fn read_bid(window: Window, player: Player, line: Str, after_ms: Int) -> Meaning {
  excerpt = line.first_bytes(100)
  if protocol.bid_interval(line) != window.interval {
    return :fault(garbled("not a bid for this interval: {excerpt}"))
  }

  blocks = protocol.bid_blocks(line) else return :fault(garbled("unreadable block: {excerpt}"))
  total = blocks.sum(block => block.mw)
  if total > player.capacity_mw {
    return :fault(garbled("it bid {total} MW, but its capacity is {player.capacity_mw} MW"))
  }

  if window.price_cap is some(cap)
      and blocks.max_by(block => block.price) is some(dearest)
      and dearest.price > cap {
    return :fault(garbled("it bid {dearest.price}, but the price cap is {cap}"))
  }

  :bid(Bid { blocks, after_ms })
}

fn silent(window: Window, player: Player, events: [Event]) -> Trip {
  lacks_line_feed = events.any(event => {
    event.unit == player.number and event.action is :unfinished(text) and not text.is_blank()
  })

  hint = if lacks_line_feed { ", and its last output has no line feed" } else { "" }
  Trip { reason: :silent, detail: "no bid within {window.length_ms} ms{hint}" }
}

fn garbled(detail: Str) -> Trip { Trip { reason: :garbled, detail } }
