#!/bin/sh
# Plays a game whose log can't be written, and gets the log back from its recording.
set -eu

if [ ! -w /dev/full ]; then
  echo "there's no /dev/full" > "$SKIP_FILE"
  exit 0
fi

cat > game.json <<'JSON'
{"bid_window_ms": 100, "demand_mw": [60, 70, 80], "units": [
  {"number": 1, "capacity_mw": 100, "command": ["sleep", "60"]}
]}
JSON

code=0
"$PROGRAM" run game.json --record game.jsonl > /dev/full || code=$?
test "$code" -eq 101

"$PROGRAM" replay game.jsonl > replay.log
test "$(grep -c ' cleared ' replay.log)" -eq 3
