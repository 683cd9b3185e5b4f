# Reviews

## 2027-01-07, at c359680
One small bug. No wrong dispatch, price or score was found, and no panic or hang.

### Bug: the game file refuses quoted amounts that NOTES.md allows
**Input:** `run game.json --record new.jsonl`, with this game file:

    {"bid_window_ms": 1, "demand_mw": [], "scarcity_adder": "1e2", "units": []}

**Right answer:** exit 0, with an adder of 100.00 in the recording. NOTES.md says that a price may
be spelled "in any way that comes to whole cents, such as `+5`, `.5`, `5.000` or `1e2`. So may an
amount in the game file, as a JSON number or in quotes."

**What it did:** exit 2, with `"scarcity_adder": isn't valid`. `"+5"` and `".5"` get
`must be a number`, and as JSON has no such numbers, those two can't be written at all. `price_cap`,
`trip_penalty` and a cost block's `price` refuse the same three. `"5.000"` and an unquoted `1e2` are
accepted, and an agent may bid all of them. The harm is slight, since no game starts.

### For the owner to decide
README.md or NOTES.md gives the rule behind each of these. Each was seen, and could hurt a team.
1. **An edited recording can change the winner, with exit 0.** In the demo's recording, changing
   unit 3's cost from 32.00 to 1.00 puts unit 2 first in place of unit 3, with no message. Changing
   the trip penalty passes too. Agents run with the instructor's rights, so they can do this. One
   that replaced the file in mid-game also stopped the game, with exit 1.
2. **Teams are fined for the coordinator's trouble.** Suspending it for a second tripped two agents
   that had bid in time. With 160 agents under a limit of 1,024 open files, the last 16 were tripped
   in interval 1. Both games exited with 0, and `score` charged the penalties.
3. **A recording that fails midway can't be scored.** With a limit on file size, the game stopped
   after five whole intervals and left part of a sixth. `score` calls that damaged, and gives no
   table for the five. The instructor has to know to delete the last line.
4. **Unfinished text can still cost a team its next good bid,** if it's written after the deadline.
   An agent that sent `bid 1 5@1` late and with no line feed, and then a good bid 2 in time, was
   `silent` in both intervals, though README.md tells students that "a forgotten line feed costs you
   only one interval". One that printed `ok` with no line feed on each instruction was `garbled`
   from interval 2 on, as in `okbid 2 5@1`.
5. **The adder stops at the cap,** which is the open question in NOTES.md. With a cap of 300 and an
   adder of 25.50, a block at 290.00 clears at 300.00, where the ticket's words give 315.50.

### What was tried
- 3,000 generated recordings against a separate model of the merit order, price, reserve, ranking
  and statements, with ties, trips, caps, adders, negative prices and the largest amounts. All
  agreed, once the quoted spellings above were left out.
- Real agents that flood either stream, write a byte at a time, write any bytes, leave lines
  unfinished, fork 400 children, kill their own group, use the terminal or can't be started. None
  tripped a rival. Where a replay was compared with its log, they matched.
- 300 agents at the limits on bytes and lines, which made a recording of 234 MB. Also no units, no
  intervals, and a window of 1 ms.
- The demo's recording cut at every byte, doubled, reordered, piped in, and with CRLF or a
  byte-order mark. Recording onto a link or the game file. A closed or full log. SIGINT, SIGTERM
  and SIGHUP.

## 2027-01-07, second review, at b82dc20
No new bug. The code hasn't changed since the review above, and `"1e2"` is still refused.

### For the owner to decide
Each was seen, and could hurt a team. None breaks a rule in README.md or NOTES.md.
1. **A team can trip a rival by keeping the processors busy.** With a window of 1,000 ms on four
   cores, an agent that computes for 300 ms always bid in time. Once its rival started 32 busy
   loops, it was `silent` in all three intervals and was fined 750.00, and the rival won. The log
   shows nothing against the rival. README.md warns that agents can kill each other, but not that
   they share the processors, which a team could overuse by accident.
2. **One fault can be fined twice,** since a crash or a stray line counts where it's seen. With a
   window of 500 ms, an agent that exited 600 ms after forecast 1 was `silent` in interval 1 and
   `crashed` in interval 2, and paid two penalties. One that wrote `oops` at that moment paid two as
   well. A late bid, or the same fault made at once, cost one. An agent holding 3 GB also tripped
   twice when it raised an error 100 ms *before* the deadline, as its exit was seen after it.
3. **A recording that's emptied in mid-game is lost without a warning.** After `: > game.jsonl` in
   interval 2, the game played on and exited with 0. `replay` and `score` then said that line 1 is
   damaged, so no interval can be scored. A blank line added in mid-game also made it damaged, with
   exit 0 from the game. Removing or replacing the file does stop the game, with exit 1.
4. **A late bid in the last interval leaves no trace.** An agent that bid 50 ms after the last
   deadline got no `late` line, and its standard error from then wasn't logged. So in a dispute it
   looks like an agent that never answered.

### What was tried
- Recordings made by four earlier versions of the program, replayed and scored by this one. The logs
  differed only by the later rules on reserve and on a missing line feed.
- 2,700 answers from real agents, with text split at random between writes and deadlines. Each
  unit's status matched a separate model, and what it was told matched the recording. Also exactly
  1,000 lines and 64 KiB, and one more of each.
- Games of 8,760 intervals with 30 agents, in 4 MB of memory and scored in 0.2 s. A window of 10 ms
  tripped prompt agents in a few intervals, about as often as the machine itself paused. One of 60 ms
  tripped none in 4,000.
- 12,000 restarts under a limit of 128 open files, with no leak. README.md's figures of 140 and 580
  agents both fit.
- Output that imitates the log, with quotes and terminal codes. A traceback or a stray line just
  before an exit. Agents that ignore SIGTERM, hold a lock, stop their group or leave a daemon behind.
- About 50 odd game files, with repeated or misspelled fields, fractions of a cent and the largest
  numbers. Odd commands and paths, a game file from a pipe, closed standard streams, a log on a
  terminal, stray signals, and the recording or its folder renamed in mid-game.
