#!/bin/sh
# Has a real agent empty the recording in interval 2, or add a blank line to it.
set -eu

cat > agent.sh <<'END'
while read -r line; do
  echo "$line" >> heard
  if [ "$line" = "forecast 2 45" ]; then eval "$1"; fi
done
END

for spoil in ': > r.jsonl' 'echo >> r.jsonl'; do
  rm -f r.jsonl heard
  cat > game.json <<END
{"bid_window_ms": 1000, "demand_mw": [40, 45, 50], "units": [
  {"number": 1, "capacity_mw": 50, "command": ["sh", "agent.sh", "$spoil"]}
]}
END

  code=0
  "$PROGRAM" run game.json --record r.jsonl > game.log 2> errors || code=$?
  test "$code" -eq 1
  grep -q r.jsonl errors
  test "$(grep -c ' interval=1 ' game.log)" -eq 3
  test "$(wc -l < game.log)" -eq 3
  test "$(tail -n 1 heard)" = "forecast 2 45"
done
