{
  "gauges": {"22AWG": 150, "16AWG": 400},
  "pegs": [
    {"name": "A1", "x": 0, "y": 0},
    {"name": "B1", "x": 50.8, "y": 0},
    {"name": "A2", "x": 0, "y": 25.4},
    {"name": "B2", "x": 50.8, "y": 25.4}
  ],
  "channels": [
    {"from": "A1", "to": "B1", "capacity": 300},
    {"from": "A1", "to": "A2", "capacity": 500},
    {"from": "A2", "to": "B2", "capacity": 500},
    {"from": "B1", "to": "B2", "capacity": 500}
  ]
}
