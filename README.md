# Generator bid dispatch coordinator

This program runs a market game for a power-systems course. Each team writes an agent program that
plays one generating unit. In every interval, the coordinator sends out the demand forecast, waits a
fixed time for bids, dispatches the cheapest blocks and tells each agent what to produce. An agent
that is silent, late, garbled or crashed is *tripped*, and produces nothing in that interval. The
game is recorded, so that the instructor can replay it to settle a dispute, and can score the teams.

## Play, replay and score a game
A game file gives the time allowed for bids, each interval's demand and the units. This one is
[demo/game.json](demo/game.json), in which three of the four agents go wrong once on purpose.

    {
      "bid_window_ms": 1000,
      "demand_mw": [250, 300, 380, 420, 480, 300],
      "price_cap": 300,
      "trip_penalty": 250.50,
      "units": [
        {"number": 1, "capacity_mw": 200, "command": ["python3", "demo/agent.py", "20", "crash", "5"],
          "cost": [{"mw": 120, "price": 20}, {"mw": 80, "price": 30}]},
        {"number": 2, "capacity_mw": 150, "command": ["python3", "demo/agent.py", "28", "late", "2"],
          "cost": [{"mw": 90, "price": 28}, {"mw": 60, "price": 42}]},
        {"number": 3, "capacity_mw": 150, "command": ["python3", "demo/agent.py", "35"],
          "cost": [{"mw": 90, "price": 32}, {"mw": 60, "price": 45}]},
        {"number": 4, "capacity_mw": 100, "command": ["python3", "demo/agent.py", "60", "garbled", "4"],
          "cost": [{"mw": 60, "price": 60}, {"mw": 40, "price": 90}]}
      ]
    }

**Play it** from the project's folder. It takes six seconds, and needs Python 3. The recording has
to be a new file, so remove it before you play again.

    stet build
    tmp/main run demo/game.json --record tmp/demo.jsonl

That prints the log. These lines of it show that unit 2 missed the second deadline, and that unit 3
made up for it at a higher price.

    warn: trip interval=2 unit=2 reason=silent detail="no bid within 1000 ms"
    info: block interval=2 unit=3 price=52.50 offered_mw=60 used_mw=10
    info: dispatch interval=2 unit=3 mw=100
    warn: cleared interval=2 demand_mw=300 shortfall_mw=0 price=52.50 spare_mw=150 largest_unit_mw=200 reserve=short

**Replay it** to work the game out again from what the agents wrote, without starting any of them.
A replay prints the same log, and reports any interval whose recorded instructions don't follow.

    tmp/main replay tmp/demo.jsonl

**Score it** to rank the teams by their *gain*, which is their profit less what they would have made
had every unit been online and bid just its costs.

    tmp/main score tmp/demo.jsonl

That prints comma-separated values. Add `--unit 2` to get that team's statement instead, with its
status, the price and its results in each interval.

    rank,unit,trips,mwh,revenue,cost,penalty,profit,benchmark,gain
    1,3,0,440,26030.00,14990.00,0.00,11040.00,2070.00,8970.00
    2,2,1,550,27960.00,16800.00,250.50,10909.50,4230.00,6679.50
    3,4,1,100,9000.00,7200.00,250.50,1549.50,0.00,1549.50
    4,1,1,960,37700.00,22800.00,250.50,14649.50,13800.00,849.50
    total,,3,2050,100690.00,61790.00,751.50,38148.50,20100.00,18048.50

## What is proved, and what is only tested
The proofs cover what the coordinator decides, given the game's settings and what it saw each agent
do.

- **Trips.** A unit is online exactly when its own agent made one readable bid, in time and within
  its capacity and the price cap, wrote nothing garbled and didn't crash. Its blocks are just those
  that it wrote, and a trip's reason is true of that agent.
- **Dispatch.** The instructions add up to the demand, or the shortfall is just what nobody offered.
  No block is used while a cheaper one has room, and ties go to the lower unit number. A tripped
  unit gets zero, and none gets more than its capacity.
- **Price and reserve.** Both follow [the rules below](#the-reserve-and-the-price). Every unit gets
  the same price, which is never less than it asked for what it sells, nor above the cap. The
  scarcity adder changes nothing but the price.
- **The game.** A game that reaches its end has played every interval once, in order, with one
  instruction for each unit. None goes out until the interval has gone to the recording without an
  error, and every bid or trip has gone to the log. The log is flushed before the agents' time
  starts.
- **A replay.** It reports an interval exactly when the recorded instructions differ from its own in
  any part. It exits with 0 only if it reran and logged every interval in the file and found no
  difference. It can ignore only the last line, and only where an interval was due.
- **The score.** In each interval, a unit earns its dispatch times the price, pays for its cheapest
  cost blocks, and is fined exactly when it trips. The revenues add up to the price times the
  megawatts served. If every team bids just its costs and none trips, every gain is 0.00. Given the
  teams' total gains, the ranking is right. No table is made unless a replay would exit with 0, and
  neither command starts a program.

The rules for a game file are checked each time that one is read. Everything else is only tested:

- Reading the game's settings, passing them on, and saying where a mistake in them is.
- Starting, timing and stopping the agents, splitting their output into lines, and matching each
  line, exit and message with the right unit.
- Which of several faults is given for a trip, and the text of the log, the tables and the messages.
- Saving a recording and reading it back, even after a crash, noticing that its length has changed,
  and telling whether its last line was cut short.
- The benchmark's own amount, and the arithmetic that gives profits, gains and totals.
- The other exit codes, and that no agent or bid window makes the coordinator crash or hang.

The tests compare generated games with a plain model, simulate crashes and disk failures, and run
real processes that hang, flood and crash.

## For instructors
### The game file
The `bid_window_ms` is from 1 to 1,000,000,000. Each unit needs its own `number`, a `capacity_mw`
and a `command`, which runs in the current folder. An unknown field is an error. The four fields
below are optional. Their amounts are in whole cents, and may be in quotes.

| Field | Meaning |
|-|-|
| `price_cap` | This is the highest price that may be bid. It can't be negative. |
| `trip_penalty` | Each trip costs a team this much. It can't be negative, and defaults to 0. |
| `scarcity_adder` | This is added to the price when the reserve is short. It can't be negative, and defaults to 0. Agents aren't told it. |
| each unit's `cost` | These blocks, in any order, add up to exactly its capacity. A price may be negative, but not above the cap. Either every unit has a `cost`, or none does and all output costs 0.00. |

### The reserve and the price
Only offered megawatts count as reserve. The log's `spare_mw` is all that the online units offered
less what was dispatched, and `largest_unit_mw` is the most that one of them offered, or 0. The
reserve is `short` if the first is less than the second, or if there's any shortfall.

The clearing price is that of the dearest block in use, or `none` if nothing is dispatched. If the
reserve is short, the scarcity adder is added, but it stops at the cap. So with a cap of 300, an
adder of 25.50 takes 42.00 to 67.50, and 290.00 only to 300.00. A block that was bid below that
raised price may still go unused.

### The log
Trips and late bids are warnings, and so is a `cleared` line if the reserve is short.

| Kind | There is one line for each |
|-|-|
| `bid`, `trip` | unit, with what it offered or why it tripped |
| `late` | bid that came after its interval's deadline, and was ignored |
| `stderr` | line in the last 2,000 bytes that an agent wrote to standard error in the interval |
| `block` | block, in merit order, with the price that was bid and how much of it was used |
| `dispatch` | unit, with its megawatts |
| `cleared` | interval, with its shortfall, clearing price and reserve |

### The score
Each interval counts as one hour, and money is exact to the cent. A unit's `revenue` is its dispatch
times the clearing price, even a negative one. Its `cost` comes from its cheapest cost blocks,
whatever it bid, and its `profit` is revenue less cost and penalty. Its `benchmark` is its profit
had every unit been online and bid just its costs, with the adder if the reserve would be short even
then.

Teams are ranked by gain, since a cheap plant makes a profit whoever plays it. Equal gains share a
rank, as in 1, 2, 2, 4, with the lower unit number first. A team's gain depends on its rivals too,
since the price may rise when one of them trips or withholds.

### Running a fair game
**Agents run with your rights,** so they could read each other's files and costs, change the
recording, or kill a rival or the coordinator. If that matters, begin each command with a sandbox of
your choice. A replay shows only that a recording agrees with itself, so an edit to its costs or its
penalty can change the score unnoticed.

The coordinator's own trouble trips units, and a replay upholds those trips.
- Don't suspend it, as with Ctrl-Z. If a deadline passes meanwhile, the bids that it hadn't read are
  late.
- Allow about 7 open files for each agent, under the hard limit that `ulimit -Hn` shows. A limit of
  1,024 fits about 140 agents, and 4,096 about 580. The rest are tripped as crashed, with
  `too many files are open`. An administrator can raise it, as with `nofile` in limits.conf.

Tell the teams about [the game's limits](#the-games-limits) too.

### When something goes wrong
If the recording is removed, replaced, shortened or lengthened during a game, the game stops before
it logs or instructs another interval. An edit that keeps the length isn't noticed.

A recording that ends early, even in mid-line as after a full disk, is replayed and scored as far as
its whole intervals go, with a notice. One that's damaged or disagrees with its replay isn't scored.

| Exit code | Meaning |
|-|-|
| 0 | The game was played to its end, whatever tripped, or the replay found nothing wrong. |
| 1 | The recording failed midway, is damaged or disagrees with its replay. |
| 2 | An argument is wrong, a file can't be used, or the `--unit` isn't in the game. |
| 101, 141 | The log couldn't be written, or its pipe was closed. |

## For agents' authors
An agent keeps running, reads lines from standard input and writes lines to standard output. It
should exit when its input ends. You can start from [demo/agent.py](demo/agent.py).

| Line | From | Meaning |
|-|-|-|
| `unit 2 150` | coordinator | You are unit 2, with a capacity of 150 MW. This comes first, each time that your agent is started. |
| `cap 300.00` | coordinator | You may not bid above 300.00. This comes next, if the game has a cap. |
| `cost 90@28.00 60@42.50` | coordinator | These are your own cost blocks, in the game file's order. This comes next, if the game has costs. |
| `forecast 3 380` | coordinator | Interval 3 is open for bids, and its demand is 380 MW. |
| `bid 3 90@28 60@42.50` | agent | For interval 3, I offer 90 MW at 28.00 and 60 MW at 42.50. |
| `dispatch 3 90 35.00 online` | coordinator | Produce 90 MW in interval 3. The clearing price is 35.00. |

- Answer each forecast with one `bid` line. End it with a line feed, and flush it, since a line that
  hasn't ended by the deadline isn't a bid.
- Megawatts are whole, and add up to at most your capacity. A price has up to two decimal places,
  and may be negative. `bid 3` alone offers nothing, and keeps you online.
- A bid with any block above the cap, even one of 0 MW, is garbled. So is a second bid, and any
  other output but a blank line. Debug on standard error.
- You may write 64 KiB and 1,000 lines to standard output in an interval.
- If you tripped, `silent` or `garbled` takes the place of `online`. An agent that has crashed or
  been killed gets no instruction for that interval.

### The game's limits
- A forgotten line feed costs only one interval if the text came before the deadline, since the word
  `bid` then starts a new line. Unfinished text that comes after the deadline joins your next bid,
  and costs that interval too.
- Agents share the processors, so a busy one can make a rival late.
- An agent that overruns its window, and then crashes or writes a stray line, is tripped and fined
  in both intervals.
- Nothing that comes after the last deadline is logged or recorded, even a late bid.

[NOTES.md](NOTES.md) has the finer rules.
