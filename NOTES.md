# Notes

## Rules that must always hold
1. The instructions add up to the demand exactly, in whole megawatts, or else the rest is declared
   as a shortfall.
2. No block is used while a cheaper one is left unused, and ties go to the lower unit number.
3. An agent that is silent, late, garbled or crashed is tripped for that interval, and a tripped
   unit is dispatched zero. No agent's output or exit trips another's unit or stops the game.
4. An interval's reserve is `ok` exactly when the offers meet the demand, and still would without
   those of any one online unit. Megawatts that weren't offered aren't reserve.
5. No instruction goes out until every agent has bid or been declared tripped.
6. A replay reaches the same result as the game that it recorded, and prints the same log. If the
   recording is cut at any byte after its first line, it replays and scores just as its whole
   intervals alone would.
7. Text left unfinished in an earlier interval never trips a unit whose next output is one good bid,
   made in time.
8. In every interval, the revenues add up to the clearing price times the megawatts served, to the
   cent, and a tripped unit earns nothing.
9. No accepted block or clearing price is above the cap.
10. If every team bids just its costs and none trips, every gain is 0.00.
11. For the same bids, the scarcity adder never changes any unit's megawatts, any trip or the
    reserve, and it changes the price only if the reserve is short.
12. No instruction goes out for an interval that was added to a recording which had been shortened
    or lengthened.
13. No bid window makes the coordinator crash.
14. A line or column in a message about the game file points to the mistake in that file.
15. A price in a bid, and an amount in quotes in the game file, may both be spelled in any way that
    comes to whole cents, such as `+5`, `.5`, `5.000` or `1e2`.

## Other rules

### The game file
- A demand, a capacity or a block is at most 1,000,000,000 MW.
- One price, cap, penalty or adder is within about 92 quadrillion of zero. A score may be far
  larger. In a game with no cap, the adder stops at the highest price, 92233720368547758.07.
- The adder may be larger than the cap.
- A `price_cap`, `trip_penalty`, `scarcity_adder` or `cost` that's `null` counts as left out.
- A cost block may be of 0 MW, and its price still can't be above the cap. A unit with no capacity
  may have the cost `[]`, and is then sent the line `cost` alone.
- For rule 14, lines and columns count from 1, and only a line feed ends a line. A column counts
  characters, with a tab as one, and leaves out a byte-order mark. A name's column is that of its
  opening quote. A syntax error on the first line is placed by its byte instead, counted from 0, as
  in `at byte 8`.

### Bids and trips
- A block may be used in part. A block of 0 MW is allowed, and never sets the price.
- The bid window always runs in full, even if every agent has answered.
- A bid is timed when the coordinator reads its line feed, in whole milliseconds. An agent's
  start-up counts against its first window.
- A late agent's trip says `silent`, as that's all that is known at the deadline. A bid for an
  earlier interval is logged as `late` when it arrives, even a second one or one above the cap, and
  only counts toward the limits on output.
- Any exit is a crash, even with code 0 or after a good bid, and so is a program that can't be
  started. The agent is started again for the next interval. A silent or garbled one keeps running.
- A crash or a stray line counts against the interval in which it's seen. So an agent that crashes
  on its instruction is tripped in the next interval.
- If an agent goes wrong in several ways in one interval, the first is the reason for its trip.
- The trip for a bid above the cap names its highest price, unless the bid is also over capacity.
  A silent unit's trip says if its last output has no line feed, unless that output is blank.

### An agent's output
- An agent that goes over the limits on output is tripped as garbled, killed, and started again for
  the next interval. Line feeds don't count toward the 64 KiB, and a line that's continued from an
  earlier interval does.
- After a deadline, the word `bid` replaces an unfinished line, however it's split between writes.
  The old text isn't logged as late, and doesn't count toward the limits on output. Anything else
  continues the old line, so `bid 1 50@1` before the deadline and `0` after it make a late bid.
- Only a deadline lets `bid` start a new line. Two bids in one window with no line feed between them
  are one line, even if the first is a late one.
- Spaces may come before the `bid` that replaces an unfinished line, as before any bid, but a line
  feed ends the old line. A longer word, such as `bidder`, continues it.
- While only spaces or the first letters of `bid` have followed an unfinished line, it doesn't count
  toward the 64 KiB. If there are still only spaces at the next deadline, it counts then.

### The log, and the end of a game
- The log cuts a line of an agent's standard error at 1,000 bytes. The recording has the rest.
- If the log's reader falls behind, as under `| less`, the game waits for it between intervals,
  before the instructions go out. That costs the agents none of their time.
- The game stops if its recording can't be written. If only the log can't be, as on a full disk, the
  game goes on and exits with 101, and a replay prints the log. But closing the log's pipe, as
  `| head` does, ends the game with 141.
- After the last interval, agents get one more bid window in which to exit, and are then killed.
  Whatever an agent started ends with it.
- Stopping the coordinator kills the agents. The intervals that had closed can still be replayed.

### Recordings and scores
- A recording holds each amount in the form `100.00`, however the game file spelled it.
- A recording holds lines as they were split in its game. So if an older version joined a bid to an
  unfinished line, the replay upholds that trip. An older recording is still logged by today's rule
  for the reserve, and is scored with no costs or penalty if it has none.
- An interval is recorded just before its instructions go out. So if a game stops at that moment,
  its replay has one interval that the agents were never told about.
- For rule 12, the recording's length is checked just before and just after each interval is added.
  So a change that's made after the last interval has been recorded isn't noticed.
- A last line is taken as cut short whatever it holds, even spaces alone, if it has no line feed,
  isn't JSON and an interval was due. It's ignored with a notice on standard error, and the file is
  left as it is. A whole line that lacks just its line feed counts.
- Any other bad line is damage. That includes a cut first line, JSON that repeats a name, text after
  the final interval, and a game that would be refused as a game file.
- `score` gives the replay's messages and exit code before it looks for `--unit`. So a damaged
  recording gives exit 1, even for a unit that isn't in the game.
- The benchmark covers only the intervals that were recorded. A recording with none is scored as
  all zeros, with every unit ranked 1.
