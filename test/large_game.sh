#!/bin/sh
# Plays 100 agents at once, each of which bids 4,000 blocks, and replays the game.
set -eu

cat > agent.sh <<'END'
blocks=$(seq -f '1@%g' -s ' ' 4000)
while read -r kind interval _; do
  if [ "$kind" = forecast ]; then echo "bid $interval $blocks"; fi
done
END

units=$(seq -f '{"number": %g, "capacity_mw": 4000, "command": ["sh", "agent.sh"]}' -s , 100)
echo "{\"bid_window_ms\": 5000, \"demand_mw\": [200030], \"units\": [$units]}" > game.json

"$PROGRAM" run game.json --record game.jsonl > game.log

# Each unit sells its 2,000 cheapest blocks, and the tie for the last 30 MW goes to units 1 to 30.
grep -q '^info: dispatch interval=1 unit=30 mw=2001$' game.log
grep -q '^info: dispatch interval=1 unit=31 mw=2000$' game.log
grep -q ' shortfall_mw=0 price=2001.00 spare_mw=199970 largest_unit_mw=4000 reserve=ok$' game.log

"$PROGRAM" replay game.jsonl > replay.log
cmp game.log replay.log
