#!/bin/sh
# Plays real processes that misbehave in many ways beside one that doesn't, and replays the game.
set -eu

# Bids 100 MW at the price $1 in each interval, and keeps what it's told in told.$1.
cat > steady.sh <<'END'
while read -r kind interval rest; do
  echo "$kind $interval $rest" >> "told.$1"
  if [ "$kind" = forecast ]; then echo "bid $interval 100@$1"; fi
done
END

cat > game.json <<'END'
{"bid_window_ms": 2000, "demand_mw": [60, 250], "units": [
  {"number": 1, "capacity_mw": 100, "command": ["sh", "steady.sh", "50"]},
  {"number": 2, "capacity_mw": 100, "command": ["sleep", "60"]},
  {"number": 3, "capacity_mw": 100, "command": ["sh", "-c", "echo looping >&2; exec yes ''"]},
  {"number": 4, "capacity_mw": 100, "command": ["cat", "/dev/urandom"]},
  {"number": 5, "capacity_mw": 100, "command": ["sh", "-c", "yes >&2"]},
  {"number": 6, "capacity_mw": 100, "command": ["./missing"]},
  {"number": 7, "capacity_mw": 100, "command": ["sh", "-c", "exec <&- >&- 2>&-; sleep 60"]},
  {"number": 8, "capacity_mw": 100, "command": ["sh", "-c", "kill -STOP $$"]},
  {"number": 9, "capacity_mw": 100, "command": ["sh", "-c",
    "sleep 60 & echo $! >> strays; read -r _; read -r _ n _; echo bid $n 100@1; kill -KILL $$"]},
  {"number": 10, "capacity_mw": 100, "command": ["sh", "-c",
    "if [ -e crashed ]; then exec sh steady.sh 10; fi; touch crashed; exit 3"]},
  {"number": 11, "capacity_mw": 100, "command": ["sh", "-c", "sleep 2.5; exec sh steady.sh 20"]}
]}
END

"$PROGRAM" run game.json --record game.jsonl > game.log

sed -n 's/^warn: trip interval=\([0-9]*\) unit=\([0-9]*\) reason=\([a-z]*\).*/\1 \2 \3/p' game.log > trips
diff - trips <<'END'
1 2 silent
1 3 garbled
1 4 garbled
1 5 silent
1 6 crashed
1 7 silent
1 8 silent
1 9 crashed
1 10 crashed
1 11 silent
2 2 silent
2 3 garbled
2 4 garbled
2 5 silent
2 6 crashed
2 7 silent
2 8 silent
2 9 crashed
END
grep -q '^warn: late interval=2 unit=11 for_interval=1 ' game.log
grep -q '^info: stderr interval=1 unit=3 text="looping"$' game.log

diff - told.50 <<'END'
unit 1 100
forecast 1 60
dispatch 1 60 50.00 online
forecast 2 250
dispatch 2 50 50.00 online
END

"$PROGRAM" replay game.jsonl > replay.log
cmp game.log replay.log

# A killed process may stay a zombie for a while, which isn't running.
is_running() { grep -qs '^State:[[:space:]]*[^Z[:space:]]' "/proc/$1/status"; }

# Retries a command for up to 10 seconds.
eventually() {
  for _ in $(seq 100); do
    if "$@"; then return; fi
    sleep 0.1
  done
  echo "never true: $*"
  exit 1
}

has_no_strays() {
  for pid in $(cat strays); do
    if is_running "$pid"; then return 1; fi
  done
}

test "$(wc -l < strays)" -eq 2
has_no_strays

# Killing the coordinator ends its agents too, and leaves a recording that can be replayed.
cat > long.json <<'END'
{"bid_window_ms": 60000, "demand_mw": [60], "units": [{"number": 1, "capacity_mw": 100,
  "command": ["sh", "-c", "sleep 60 & echo $$ $! > strays; wait"]}]}
END
rm strays
"$PROGRAM" run long.json --record long.jsonl &
coordinator=$!
eventually test -s strays
is_running "$(cut -d ' ' -f 2 strays)"
kill -KILL "$coordinator"
eventually has_no_strays
"$PROGRAM" replay long.jsonl 2> notice
grep -q 'only 0 of 1 intervals were recorded' notice
