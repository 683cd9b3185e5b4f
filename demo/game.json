{
  "bid_window_ms": 1000,
  "demand_mw": [250, 300, 380, 420, 480, 300],
  "price_cap": 300,
  "trip_penalty": 250.50,
  "units": [
    {"number": 1, "capacity_mw": 200, "command": ["python3", "demo/agent.py", "20", "crash", "5"],
      "cost": [{"mw": 120, "price": 20}, {"mw": 80, "price": 30}]},
    {"number": 2, "capacity_mw": 150, "command": ["python3", "demo/agent.py", "28", "late", "2"],
      "cost": [{"mw": 90, "price": 28}, {"mw": 60, "price": 42}]},
    {"number": 3, "capacity_mw": 150, "command": ["python3", "demo/agent.py", "35"],
      "cost": [{"mw": 90, "price": 32}, {"mw": 60, "price": 45}]},
    {"number": 4, "capacity_mw": 100, "command": ["python3", "demo/agent.py", "60", "garbled", "4"],
      "cost": [{"mw": 60, "price": 60}, {"mw": 40, "price": 90}]}
  ]
}
