{
  "bid_window_ms": 1000,
  "demand_mw": [250, 300, 380, 420, 480, 300],
  "units": [
    {"number": 1, "capacity_mw": 200, "command": ["python3", "demo/agent.py", "20", "crash", "5"]},
    {"number": 2, "capacity_mw": 150, "command": ["python3", "demo/agent.py", "28", "late", "2"]},
    {"number": 3, "capacity_mw": 150, "command": ["python3", "demo/agent.py", "35"]},
    {"number": 4, "capacity_mw": 100, "command": ["python3", "demo/agent.py", "60", "garbled", "4"]}
  ]
}
