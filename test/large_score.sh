#!/bin/sh
# Plays and scores 20 real agents that bid the costs that they're told, and one whose costs are too
# long for a pipe to hold. Then scores a long recording whose sums are far beyond 64 bits.
set -eu

cat > agent.sh <<'END'
while read -r kind rest; do
  case $kind in
    cost) blocks=$rest ;;
    forecast) echo "bid ${rest%% *} ${1:-$blocks}" ;;
  esac
done
END

cost=$(seq -f '{"mw": 1, "price": %g}' -s , 4000 -1 1)
units=$(for number in $(seq 20); do
  echo "{\"number\": $number, \"capacity_mw\": 4000, \"command\": [\"sh\", \"agent.sh\"],"
  echo "\"cost\": [$cost]},"
done)
long_cost=$(yes '{"mw": 1, "price": 5000}' | head -n 10000 | paste -s -d , -)
cat > game.json <<END
{"bid_window_ms": 5000, "demand_mw": [40010], "price_cap": 5000, "trip_penalty": 1, "units": [$units
  {"number": 21, "capacity_mw": 10000, "command": ["sh", "agent.sh", "10000@5000"],
    "cost": [$long_cost]}]}
END

"$PROGRAM" run game.json --record game.jsonl > game.log
"$PROGRAM" score game.jsonl > score.csv

# Units 1 to 20 sell their 2,000 cheapest blocks, and the tie for the last 10 MW goes to 1 to 10.
grep -qx '1,10,0,2001,4004001.00,2003001.00,0.00,2001000.00,2001000.00,0.00' score.csv
grep -qx '1,11,0,2000,4002000.00,2001000.00,0.00,2001000.00,2001000.00,0.00' score.csv
test "$(grep -c '^1,[0-9]*,0,.*,0\.00$' score.csv)" -eq 21

# 100,000 intervals, each with the greatest demand at the highest price.
price=92233720368547758.07
{
  demands=$(yes 1000000000 | head -n 100000 | paste -s -d , -)
  printf '{"game": {"bid_window_ms": 1, "demand_mw": [%s], ' "$demands"
  echo '"units": [{"number": 1, "capacity_mw": 1000000000, "command": ["agent"]}]}}'
  event="{\"unit\": 1, \"after_ms\": 0, \"action\": {\"wrote\": \"bid & 1000000000@$price\"}}"
  told="{\"interval\": &, \"unit\": 1, \"mw\": 1000000000, \"clearing_price\": $price}"
  seq 100000 | sed "s/.*/{\"interval\": &, \"events\": [$event], \"instructions\": [$told]}/"
} > long.jsonl

sum=9223372036854775807000000000000.00
"$PROGRAM" score long.jsonl --unit 1 > statement.csv
test "$(wc -l < statement.csv)" -eq 100002
test "$(tail -n 1 statement.csv)" = "total,,,100000000000000,$sum,0.00,0.00,$sum,0.00,$sum"

# The same, with the highest adder too, which can't raise that price any further. It does raise
# the benchmark's, from 0.00 to the same price.
sed "1s/\"units\"/\"scarcity_adder\": $price, &/" long.jsonl > scarce.jsonl
"$PROGRAM" score scarce.jsonl --unit 1 > scarce.csv
test "$(tail -n 1 scarce.csv)" = "total,,,100000000000000,$sum,0.00,0.00,$sum,$sum,0.00"
