"""A starting point for a team's agent. Run as: python3 agent.py PRICE [FAULT INTERVAL]

It bids 60% of its capacity at PRICE, and the rest at half as much again, but never above the cap.
It ignores its `cost` line. To show a trip, FAULT makes it go wrong in that one interval, and is
silent, late, garbled or crash.
"""
import sys
import time

price = float(sys.argv[1])
cap = float("inf")
fault, faulty_interval = sys.argv[2:] or (None, None)

for line in sys.stdin:
    kind, *values = line.split()
    if kind == "unit":
        capacity = int(values[1])
    elif kind == "cap":
        cap = float(values[0])
    elif kind == "forecast":
        interval = values[0]
        base = capacity * 6 // 10
        low, high = min(price, cap), min(price * 1.5, cap)
        bid = f"bid {interval} {base}@{low:.2f} {capacity - base}@{high:.2f}"
        if interval == faulty_interval:
            if fault == "silent":
                continue
            elif fault == "late":
                time.sleep(1.2)
            elif fault == "garbled":
                bid = "plenty, and cheap"
            elif fault == "crash":
                sys.exit(1)
        print(bid, flush=True)  # Without the flush, the bid would stay in Python's buffer.
