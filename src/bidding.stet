// Decides whether an agent has bid or tripped, from what it did during one interval.
import json { Json }
import ./dispatch { Block, UnitNumber }
import ./game { Interval, Player, WindowMs }
import ./protocol { TripReason }

// Something that an agent did, and how long after the forecast the coordinator saw it.
pub data Event is Json { unit: UnitNumber, after_ms: Int, action: Action }

pub type Action =
  | wrote(Text)       // a whole line
  | unfinished(Text)  // the start of a line that hadn't ended when bidding closed
  | flooded           // wrote more than an interval allows, and was stopped
  | ended(Text)       // stopped running or never started, and how
  | stderr(Text)      // the end of what it wrote to standard error, which is only logged

// The interval that's open for bids.
pub data Window { interval: Interval, length_ms: WindowMs }

pub data Bid { blocks: List<Block>, after_ms: Int }
pub data Trip { reason: TripReason, detail: Text }
pub type Standing = bid(Bid) | tripped(Trip)

type Meaning = bid(Bid) | fault(Trip) | nothing

pub fn standing(window: Window, player: Player, events: [Event]) -> Standing {
  // A unit is online only on a bid that its own agent made in time, for this interval.
  claim if result is :bid(bid) {
    bid.blocks.sum(block => block.mw) <= player.capacity_mw and any event in events {
      event.unit == player.number
        and event.after_ms <= window.length_ms
        and event.action is :wrote(line)
        and protocol.bid_interval(line) == window.interval
    }
  }

  // A crash trips it even if it has bid.
  claim every event in events {
    if event.unit == player.number and event.action is :ended(_) { result is :tripped(_) }
  }

  var accepted: Bid? = none
  for event in events {
    if event.unit != player.number { continue }
    match meaning(window, player, event) {
      :bid(_) if accepted is not none => return :tripped(garbled("it bid twice"))
      :bid(bid) => accepted = bid
      :fault(trip) => return :tripped(trip)
      :nothing => {}
    }
  }

  bid = accepted
    else return :tripped(Trip { reason: :silent, detail: "no bid within {window.length_ms} ms" })

  :bid(bid)
}

// Returns the interval that the event was a bid for, if it came after that interval's deadline.
pub fn late_for(window: Window, event: Event) -> Interval? {
  :wrote(line) = event.action else return none
  interval = try protocol.bid_interval(line)
  is_past_deadline = interval == window.interval and event.after_ms > window.length_ms
  if interval < window.interval or is_past_deadline { interval } else { none }
}

// A late bid is ignored, so that one slow answer doesn't cost the agent the next interval too.
fn meaning(window: Window, player: Player, event: Event) -> Meaning {
  match event.action {
    :wrote(line) if line.is_blank() or late_for(window, event) is not none => :nothing
    :wrote(line) => read_bid(window, player, line, event.after_ms)
    :unfinished(_) | :stderr(_) => :nothing
    :flooded => :fault(garbled("it wrote too much, and was stopped"))
    :ended(how) => :fault(Trip { reason: :crashed, detail: how })
  }
}

fn read_bid(window: Window, player: Player, line: Str, after_ms: Int) -> Meaning {
  excerpt = line.first_bytes(100)
  if protocol.bid_interval(line) != window.interval {
    return :fault(garbled("not a bid for this interval: {excerpt}"))
  }

  blocks = protocol.bid_blocks(line) else return :fault(garbled("unreadable block: {excerpt}"))
  total = blocks.sum(block => block.mw)
  if total > player.capacity_mw {
    return :fault(garbled("it bid {total} MW, but its capacity is {player.capacity_mw} MW"))
  }

  :bid(Bid { blocks, after_ms })
}

fn garbled(detail: Str) -> Trip { Trip { reason: :garbled, detail } }
