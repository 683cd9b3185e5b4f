# Notes

## Open questions about the spec
- **What do "spare capacity" and "the largest unit" measure?** Both are taken from the rated
  capacities in the game file. So megawatts that an online unit chose not to offer still count as
  spare, and an interval in which teams withhold can have a shortfall without being short of
  reserve. If only offered megawatts should count, more intervals would be flagged.
- **Is an interval with no unit online short of reserve?** Here it isn't, since there's no unit to
  cover. Its whole demand is declared as a shortfall.
- **Should bidding close early once everyone has answered?** The spec says "a fixed time", so the
  window always runs in full. Whether an agent that bids and then crashes is tripped therefore
  doesn't depend on how fast its rivals are.

## Rules that must always hold
1. The instructions add up to the demand exactly, in whole megawatts, or else the rest is declared
   as a shortfall.
2. No block is used while a cheaper one is left unused, and ties go to the lower unit number.
3. An agent that is silent, late, garbled or crashed is tripped for that interval, and a tripped
   unit is dispatched zero. One team's agent never trips another's unit or stops the game.
4. An interval is flagged short of reserve unless the spare capacity on online units covers the
   largest unit still online.
5. No instruction goes out until every agent has bid or been declared tripped.
6. A replay reaches the same result as the game that it recorded.
