"""A starting point for a team's agent. Run as: python3 agent.py COST [FAULT INTERVAL]

It bids 60% of its capacity at COST, and the rest at half as much again. To show a trip, FAULT makes
it go wrong in that one interval, and is silent, late, garbled or crash.
"""
import sys
import time

cost = float(sys.argv[1])
fault, faulty_interval = sys.argv[2:] or (None, None)

for line in sys.stdin:
    kind, *values = line.split()
    if kind == "unit":
        capacity = int(values[1])
    elif kind == "forecast":
        interval = values[0]
        base = capacity * 6 // 10
        bid = f"bid {interval} {base}@{cost:.2f} {capacity - base}@{cost * 1.5:.2f}"
        if interval == faulty_interval:
            if fault == "silent":
                continue
            elif fault == "late":
                time.sleep(1.2)
            elif fault == "garbled":
                bid = "plenty, and cheap"
            elif fault == "crash":
                sys.exit(1)
        print(bid, flush=True)  # Without the flush, the bid would stay in Python's buffer.
