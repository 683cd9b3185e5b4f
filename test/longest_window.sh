#!/bin/sh
# Starts a game with the longest bid window. Once its only agent has exited, there's nothing to wait
# for but the deadline, which the real timer has to hold.
set -eu

cat > game.json <<'JSON'
{"bid_window_ms": 1000000000, "demand_mw": [5], "units": [
  {"number": 1, "capacity_mw": 10, "command": ["true"]}
]}
JSON

# 124 means that it was still waiting.
code=0
timeout 2 "$PROGRAM" run game.json --record game.jsonl > game.log || code=$?
test "$code" -eq 124
