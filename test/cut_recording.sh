#!/bin/sh
# Plays a game until its recording reaches a limit on file size, and scores what was saved.
set -eu

cat > game.json <<END
{"bid_window_ms": 20, "demand_mw": [$(seq -s , 40)], "trip_penalty": 1, "units": [
  {"number": 1, "capacity_mw": 100, "command": ["sleep", "60"]}
]}
END

# The log goes to a pipe, which the limit doesn't cover.
(
  trap '' XFSZ
  ulimit -f 2
  "$PROGRAM" run game.json --record r.jsonl 2> errors || echo "$?" > code
) | cat > game.log
test "$(cat code)" -eq 1
played=$(grep -c ' cleared ' game.log)

"$PROGRAM" replay r.jsonl > replay.log 2> notices
cmp game.log replay.log
diff - notices <<END
coordinator: line $((played + 2)) was cut short, and is ignored
coordinator: only $played of 40 intervals were recorded
END

cat r.jsonl | "$PROGRAM" score /dev/stdin > table
grep -q "^1,1,$played,0,0.00,0.00,$played.00," table
