# Reviews

## 2027-01-07, at c359680
One small bug. No wrong dispatch, price or score was found, and no panic or hang.

### Bug: the game file refuses quoted amounts that NOTES.md allows
**Input:** `run game.json --record new.jsonl`, with this game file:

    {"bid_window_ms": 1, "demand_mw": [], "scarcity_adder": "1e2", "units": []}

**Right answer:** exit 0, with an adder of 100.00 in the recording. NOTES.md says that a price may
be spelled "in any way that comes to whole cents, such as `+5`, `.5`, `5.000` or `1e2`. So may an
amount in the game file, as a JSON number or in quotes."

**What it did:** exit 2, with `"scarcity_adder": isn't valid`. `"+5"` and `".5"` get
`must be a number`, and as JSON has no such numbers, those two can't be written at all. `price_cap`,
`trip_penalty` and a cost block's `price` refuse the same three. `"5.000"` and an unquoted `1e2` are
accepted, and an agent may bid all of them. The harm is slight, since no game starts.

### For the owner to decide
README.md or NOTES.md gives the rule behind each of these. Each was seen, and could hurt a team.
1. **An edited recording can change the winner, with exit 0.** In the demo's recording, changing
   unit 3's cost from 32.00 to 1.00 puts unit 2 first in place of unit 3, with no message. Changing
   the trip penalty passes too. Agents run with the instructor's rights, so they can do this. One
   that replaced the file in mid-game also stopped the game, with exit 1.
2. **Teams are fined for the coordinator's trouble.** Suspending it for a second tripped two agents
   that had bid in time. With 160 agents under a limit of 1,024 open files, the last 16 were tripped
   in interval 1. Both games exited with 0, and `score` charged the penalties.
3. **A recording that fails midway can't be scored.** With a limit on file size, the game stopped
   after five whole intervals and left part of a sixth. `score` calls that damaged, and gives no
   table for the five. The instructor has to know to delete the last line.
4. **Unfinished text can still cost a team its next good bid,** if it's written after the deadline.
   An agent that sent `bid 1 5@1` late and with no line feed, and then a good bid 2 in time, was
   `silent` in both intervals, though README.md tells students that "a forgotten line feed costs you
   only one interval". One that printed `ok` with no line feed on each instruction was `garbled`
   from interval 2 on, as in `okbid 2 5@1`.
5. **The adder stops at the cap,** which is the open question in NOTES.md. With a cap of 300 and an
   adder of 25.50, a block at 290.00 clears at 300.00, where the ticket's words give 315.50.

### What was tried
- 3,000 generated recordings against a separate model of the merit order, price, reserve, ranking
  and statements, with ties, trips, caps, adders, negative prices and the largest amounts. All
  agreed, once the quoted spellings above were left out.
- Real agents that flood either stream, write a byte at a time, write any bytes, leave lines
  unfinished, fork 400 children, kill their own group, use the terminal or can't be started. None
  tripped a rival. Where a replay was compared with its log, they matched.
- 300 agents at the limits on bytes and lines, which made a recording of 234 MB. Also no units, no
  intervals, and a window of 1 ms.
- The demo's recording cut at every byte, doubled, reordered, piped in, and with CRLF or a
  byte-order mark. Recording onto a link or the game file. A closed or full log. SIGINT, SIGTERM
  and SIGHUP.
