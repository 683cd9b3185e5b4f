#!/bin/sh
# Plays games whose log is left unread for a while, as under `| less`. That mustn't use up any of
# the agents' time, either to bid or to exit.
set -eu

# Takes a moment over each line, and keeps what it's told. Its 70 blocks make over 4 KiB of log.
cat > agent.sh <<'END'
blocks=$(seq -f '1@%g' -s ' ' 70)
while read -r kind interval rest; do
  sleep 0.05
  echo "$kind $interval $rest" >> "$1"
  if [ "$kind" = forecast ]; then echo "bid $interval $blocks"; fi
done
END

# Plays the game named $1, with the demands $2. The log's pipe has room for only 4 KiB, and isn't
# read until two windows after the first interval has closed.
play() {
  cat > "$1.json" <<END
{"bid_window_ms": 1000, "demand_mw": [$2], "units": [
  {"number": 1, "capacity_mw": 100, "command": ["sh", "agent.sh", "$1.told"]}
]}
END
  { head -c $((65536 - 4096)) /dev/zero; "$PROGRAM" run "$1.json" --record "$1.jsonl"; } |
    { sleep 3; tr -d '\0' > "$1.log"; }
}

play one 60 &
play two '60, 70'
wait

diff - two.told <<'END'
unit 1 100
forecast 1 60
dispatch 1 60 60.00 online
forecast 2 70
dispatch 2 70 70.00 online
END
head -n 3 two.told | diff - one.told

for game in one two; do
  "$PROGRAM" replay "$game.jsonl" | cmp - "$game.log"
done
