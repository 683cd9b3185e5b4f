#!/bin/sh
# Plays real processes that leave a line unfinished at the first deadline, and replays the game.
set -eu

# Answers the first forecast with $1. It answers the second with its other arguments, a write each.
cat > agent.sh <<'END'
read -r _ && read -r _
printf '%s' "$1"
shift
read -r _ && read -r _
for piece; do printf '%s' "$piece"; sleep 0.05; done
cat > /dev/null
END

# Unit 3 fills the limit on output in both intervals.
full=$(printf '%65536s' x)
padded=$(printf '%-65535s' 'id 2 50@10')
cat > game.json <<END
{"bid_window_ms": 2000, "demand_mw": [40, 40], "units": [
  {"number": 1, "capacity_mw": 50, "command": ["sh", "agent.sh", "bid 1 50@10", "bid 2 50@10\n"]},
  {"number": 2, "capacity_mw": 50, "command": ["sh", "agent.sh", "bid 1 50@1", "0\n", "bid 2 9@1\n"]},
  {"number": 3, "capacity_mw": 50, "command": ["sh", "agent.sh", "$full", "b", "$padded\n"]}
]}
END

"$PROGRAM" run game.json --record game.jsonl > game.log

grep -E '^[a-z]+: (bid|trip|late) ' game.log | sed 's/ after_ms=.*//' > standings
diff - standings <<'END'
warn: trip interval=1 unit=1 reason=silent detail="no bid within 2000 ms, and its last output has no line feed"
warn: trip interval=1 unit=2 reason=silent detail="no bid within 2000 ms, and its last output has no line feed"
warn: trip interval=1 unit=3 reason=silent detail="no bid within 2000 ms, and its last output has no line feed"
info: bid interval=2 unit=1 offered_mw=50
info: bid interval=2 unit=2 offered_mw=9
info: bid interval=2 unit=3 offered_mw=50
warn: late interval=2 unit=2 for_interval=1
END

"$PROGRAM" replay game.jsonl | cmp - game.log
