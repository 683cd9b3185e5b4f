# Generator bid dispatch coordinator

Runs a market game for a power-systems course. Each team's agent program plays one generating unit.
In every interval the coordinator sends out the demand forecast, waits a fixed time for bids,
dispatches them in merit order and tells each agent what to produce. An agent that is silent, late,
garbled or crashed is tripped for that interval. Afterwards, it scores the teams from the recording.

## Running a game
Build it with `stet build`, which writes tmp/main. The demo takes six seconds, and needs Python 3.

    tmp/main run demo/game.json --record tmp/demo.jsonl
    tmp/main replay tmp/demo.jsonl
    tmp/main score tmp/demo.jsonl

`run` prints the log, and records what each agent wrote, when it was read and what the agent was
told. The recording has to be a new file. `replay` starts no agent. It works the game out again from
the recorded outputs, prints the same log, and reports any interval whose recorded instructions
don't follow from them.

Leave the recording alone while the game runs. If it has been removed, replaced, shortened or
lengthened when an interval is to be recorded, the game stops with exit 1. That interval isn't
logged, and its instructions don't go out. An edit that keeps the length isn't noticed.

A game file such as [demo/game.json](demo/game.json) gives `bid_window_ms`, the `demand_mw` of each
interval, and the `units`, each with a `number`, a `capacity_mw` and its agent's `command`. Commands
run in the current folder. **Agents run with your rights,** so they could read each other's files,
change the recording, or kill a rival or the coordinator. If that matters, begin each command with a
sandbox of your choice.

The bid window is from 1 to 1,000,000,000 ms. A game file with any other is refused, and a recording
with one counts as damaged.

A game file with a name that isn't allowed is refused too, as in
`line 5: the name at column 3 isn't allowed here`. Lines and columns are those of the file as it was
written, and count from 1. A name's column is that of its opening quote.

Four more fields are optional. Their amounts must come to whole cents. An amount is a JSON number, or
in quotes it may be spelled in any way that an agent may bid it, such as `"+5"`, `".5"` or `"1e2"`.

| Field | Example | Rule |
|-|-|-|
| `price_cap` | `300` | The highest price that may be bid. It isn't negative. |
| `trip_penalty` | `250.50` | What each trip costs a team. It isn't negative, and defaults to 0. |
| `scarcity_adder` | `25.50` | What's added to [the price](#the-price) when the reserve is short. It isn't negative, and defaults to 0. |
| each unit's `cost` | `[{"mw": 90, "price": 28}, {"mw": 60, "price": 42.5}]` | What its output costs, in blocks that add up to exactly its capacity, in any order. A price may be negative, but not above the cap. |

Either every unit has a `cost` or none does, and then all capacity costs 0.00. An agent is told only
its own costs, but the game file and the recording hold everyone's.

**The coordinator's own trouble trips units,** and a replay upholds those trips.
- Don't suspend it, as with Ctrl-Z. If a deadline passes meanwhile, the bids that it hadn't read are
  late, and their units are tripped as silent.
- Allow about 7 open files for each agent. About 140 agents fit under a hard limit of 1,024, and the
  rest are tripped as crashed, with `too many files are open`. `ulimit -Hn` shows that limit, and
  the soft one doesn't matter. To allow more, have an administrator raise it, as with `nofile` in
  limits.conf on Linux, and log in again. 4,096 is enough for about 580 agents.

**The game has these limits too,** which teams should be told.
- A forgotten line feed costs only one interval if the text came before the deadline. Unfinished
  text that comes after the deadline joins the next bid, and costs that interval too.
- Agents share the processors, so a busy one can make a rival late.
- An agent that overruns its window, and then crashes or writes a stray line, is tripped and fined
  in both intervals.
- Nothing that comes after the last deadline is logged or recorded, even a late bid.

The exit code is 0 for a game that was played to its end, whatever tripped. It's 1 if the recording
fails midway, is damaged or disagrees with its replay, and 2 for a wrong argument or unusable file.
It's 101 if the log couldn't be written, and 141 if its pipe was closed.

A recording that ends early is replayed as far as its whole intervals go, with a notice such as
`only 5 of 6 intervals were recorded`, and doesn't count as damaged. If it ends partway through an
interval's line, as after a full disk, that line is ignored, since nobody was told its result, and
standard error also says `line 7 was cut short, and is ignored`. The file is left as it is. That
only goes for a last line that has no line feed and isn't valid JSON. A whole line that lacks just
its line feed counts. A cut first line, any other bad line, or text after the final interval is
damage.

## The log
Each line has a level, a kind and `name=value` fields, as in:

    warn: trip interval=2 unit=2 reason=silent detail="no bid within 1000 ms"
    info: block interval=2 unit=3 price=52.50 offered_mw=60 used_mw=10
    warn: cleared interval=2 demand_mw=300 shortfall_mw=0 price=52.50 spare_mw=150 largest_unit_mw=200 reserve=short

| Kind | One line for each |
|-|-|
| `bid`, `trip` | unit, with what it offered or why it tripped |
| `late` | bid that came after its interval's deadline, and was ignored |
| `stderr` | line in the last 2,000 bytes that an agent wrote to standard error in the interval |
| `block` | block, in merit order, with how much of it was used |
| `dispatch` | unit, with its megawatts |
| `cleared` | interval, with its shortfall, clearing price and reserve |

Only offered megawatts count as reserve. `spare_mw` is all that the online units offered, at any
price, less what was dispatched. `largest_unit_mw` is the most that one of them offered over all of
its blocks, or 0 if none is online. The reserve is `short` if `spare_mw` is less than that, or if
there's any shortfall. A replay logs an older recording by this rule too.

`trip` and `late` are warnings, and so is `cleared` if the reserve is short.

## The price
The *marginal price* is that of the dearest block in use. If the reserve is `ok`, it's the clearing
price. If the reserve is `short`, with a shortfall or without, the game's `scarcity_adder` is added
to it. With an adder of 25.50, a block at 42.00 gives 67.50, and one at -5.00 gives 20.50. If
nothing is dispatched, the price is `none`.

**The adder stops at the cap.** With a cap of 300, that adder takes a block at 290.00 only to 300.00.

The clearing price is the one in the `cleared` line, the agents' instructions and the recording, and
the one that `score` shows and pays. The `block` lines show the prices that were bid. The adder
changes nobody's megawatts, so a block that was bid below the clearing price may still go unused.
Agents aren't told the adder.

## The score
`score RECORDING` works the game out again as a replay does, and prints only a table of
comma-separated values. This is the demo's:

    rank,unit,trips,mwh,revenue,cost,penalty,profit,benchmark,gain
    1,3,0,440,26030.00,14990.00,0.00,11040.00,2070.00,8970.00
    2,2,1,550,27960.00,16800.00,250.50,10909.50,4230.00,6679.50
    3,4,1,100,9000.00,7200.00,250.50,1549.50,0.00,1549.50
    4,1,1,960,37700.00,22800.00,250.50,14649.50,13800.00,849.50
    total,,3,2050,100690.00,61790.00,751.50,38148.50,20100.00,18048.50

Each row adds up a unit's intervals, which count as one hour each. Money is exact, to the cent.

| Column | In one interval |
|-|-|
| `mwh` | Its dispatch |
| `revenue` | That times the clearing price, even a negative one, or 0.00 with no price |
| `cost` | The cost of that output, from its cheapest cost blocks first, whatever it bid |
| `penalty` | The trip penalty if it tripped, for any reason |
| `profit` | Revenue less cost and penalty |
| `benchmark` | Its profit had every unit been online and bid just its costs |
| `gain` | Profit less benchmark |

Teams are ranked by gain, since a cheap plant makes a profit whoever plays it. Equal gains share a
rank, as in 1, 2, 2, 4, with the lower unit number listed first. A team's gain depends on its rivals
too: when one of them trips or withholds, the price may rise for everyone.

The benchmark's price has the scarcity adder if the reserve would be short even with every unit
online and offering its whole capacity. So teams gain from the scarcity that trips and withholding
cause, and not from a demand that's high whatever they do.

`score RECORDING --unit 2` instead prints that team's statement, with a row for each interval and
then the totals. The status is `online`, `silent`, `garbled` or `crashed`, and the price may be
`none`. A unit that isn't in the game gives exit 2.

    interval,status,price,mwh,revenue,cost,penalty,profit,benchmark,gain
    1,online,30.00,90,2700.00,2520.00,0.00,180.00,180.00,0.00
    2,silent,52.50,0,0.00,0.00,250.50,-250.50,360.00,-610.50
    ...
    total,,,550,27960.00,16800.00,250.50,10909.50,4230.00,6679.50

A recording that's unusable, damaged or disagrees with its replay gets no table, only the replay's
messages and exit code. One that ends early is scored on its whole intervals, benchmark included,
with the replay's notices and exit 0. Older recordings can be scored too, with no costs or penalty.

## Writing an agent
An agent keeps running, reads lines from standard input and writes lines to standard output.
[demo/agent.py](demo/agent.py) is one to start from.

| Line | From | Meaning |
|-|-|-|
| `unit 2 150` | coordinator | You are unit 2, with a capacity of 150 MW. This comes first. |
| `cap 300.00` | coordinator | You may not bid above 300.00. This comes next, if the game has a cap. |
| `cost 90@28.00 60@42.50` | coordinator | 90 MW of your capacity costs 28.00 and 60 MW costs 42.50, in the game file's order. This comes next, if the game has costs. |
| `forecast 3 380` | coordinator | Interval 3 is open for bids, and its demand is 380 MW. |
| `bid 3 90@28 60@42.50` | agent | For interval 3, I offer 90 MW at 28.00 and 60 MW at 42.50. |
| `dispatch 3 90 35.00 online` | coordinator | Produce 90 MW in interval 3. The clearing price is 35.00. |

- The `unit`, `cap` and `cost` lines are sent again each time that your agent is started.
- Answer each forecast with one `bid` line. End it with a line feed, and flush it.
- A line with no line feed by the deadline isn't a bid. If that leaves you silent, and the line
  isn't blank, the log says `no bid within 500 ms, and its last output has no line feed`, with the
  game's own window.
- If what you write after that deadline begins with the word `bid`, it starts a new line, however
  it's split between writes. The unfinished text is dropped, so it isn't logged as late and doesn't
  count toward the 64 KiB and 1,000 lines that you may write in an interval. So a forgotten line
  feed costs you only one interval, if the text came before the deadline. Unfinished text that you
  write after it joins your next bid, and costs you that interval too.
- Anything else continues the old line. So `bid 1 50@1` before the deadline, and `0` with a line
  feed after it, is a late bid, which also costs only interval 1.
- Megawatts are whole, and add up to at most your capacity. A price has up to two decimal places,
  and may be negative. `bid 3` alone offers nothing, and keeps you online.
- A bid with any block above the cap, even one of 0 MW, is garbled. The log names its highest price,
  as in `it bid 300.01, but the price cap is 300.00`, unless the bid is also over your capacity.
- Any other output but a blank line is garbled, and so is a second bid. Debug on standard error.
- If you tripped, `silent` or `garbled` takes the place of `online`. The price is `none` if nothing
  was dispatched. An agent that has crashed or been killed gets no instruction for that interval.
- Exit when your input ends.

## What's proved
The proofs cover what the coordinator decides, given the game's settings and what it saw each agent
do. Gathering those, and then sending, saving, printing and adding up the results, is only tested.
So "handed on" below means passed to the code that sends, records or logs it.

**Bids and trips**
- A unit is online exactly when its own agent made one readable bid for that interval, in time and
  within its capacity and the cap, wrote nothing garbled and didn't crash. No other agent's lines or
  exit can change that.
- Its accepted blocks are those in its line, with none dropped, added or changed.
- A trip's reason is true of that agent.

**Instructions,** from those blocks and the game file's capacities
- They add up to the demand exactly, or the shortfall is just the part that nobody offered.
- A tripped unit gets zero, and no unit gets more than its capacity.
- A unit sells all that it offered below the marginal price, and nothing that it offered above it.
  It sells at that price only if every lower unit number has sold all that it offered there.
- Every unit's instruction has the same price: that of the dearest block in use, plus the adder if
  the reserve is short. The adder stops at the cap, or with no cap at the highest price that can be
  bid. No unit is paid less than it asked.
- For the same bids, the adder changes no unit's megawatts, no trip and no reserve. If the reserve
  is `ok`, or the adder is 0, the price and the instructions are just those without it.
- No accepted block or clearing price is above the cap.
- The reserve is `ok` exactly when the offers meet the demand, and still would without those of any
  one online unit. The spare megawatts and the largest unit are as "The log" defines them.

**The game and its replay**
- A game that reaches its end has played every interval once, in order, with that interval's demand.
  In each, every unit's own instruction was handed on once, and no other.
- Before any instruction is handed on, the interval has gone to the recording without an error, and
  every unit's bid or trip has gone to the log. Both are given just what was cleared.
- The log is flushed before the agents' time starts, so writing it takes none of their time.
- A replay reports that an interval differs exactly when the instructions that it works out aren't
  the recorded ones in every part, including the price and the trip. That holds even if a later line
  is damaged.
- A replay exits with 0 only if it read to the end of the file, reran and logged every interval in
  it, and found no difference. It may ignore one line, the last, and only where an interval was due.
  Telling whether that line was cut short is only tested. It starts no program.

A replay shows only that a recording agrees with itself. An edit that still agrees with the recorded
instructions goes unnoticed, and one to the costs or the penalty can change the score.

**The score,** in each interval
- A unit's revenue is its dispatch times the clearing price. The revenues add up to that price times
  the megawatts served, to the cent, and a tripped unit earns nothing.
- Its cost is that of its cheapest cost blocks, and it pays the penalty exactly when it has tripped.
- If every team bids just its costs and none trips, every gain is 0.00, whatever the adder, and
  however the teams order or split their blocks.

Given each team's total gain, it's also proved that every team is listed once, in order, with the
right rank. No table is made unless the replay would exit with 0, and `score` starts no program.

**Checked when a file is read:** that unit numbers are distinct, the window, quantities and amounts
are in range, and the costs keep to the rules above.

**Only tested**
- Reading the game's settings, and passing them unchanged to the game, the recording and the score.
- That a line or column in a message about the game file is that of the mistake.
- Starting, timing and stopping the agents, and that one agent's flood of output doesn't make
  another late.
- Splitting their output into lines, and its limits. That includes the rule that text left
  unfinished at a deadline never trips the next good bid.
- Crediting each line and exit to the right unit, and writing each forecast, instruction, cap and
  cost to the right process.
- Which of several faults is given as a trip's reason, and a trip's detail.
- The log's text and levels, and its `late`, `stderr` and `block` lines.
- Printing the message for an interval that differs.
- The benchmark's own amount, the subtractions that give profit and gain, adding up the intervals
  and the teams, and the text of the tables.
- That the game stops if its recording's length has been changed.
- That a recording that's cut at any byte after its first line replays and scores as its whole
  intervals do.
- That a recording survives a crash and reads back as it was written, so that a replay matches its
  game.
- The other exit codes, that no agent's output or exit can make the coordinator crash or hang,
  and that no bid window can make it crash.

The tests compare generated games with a plain model, simulate crashes and disk failures, and run
real processes that hang, flood and crash.
