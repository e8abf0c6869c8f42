{
  "start": "2027-03-02T09:00",
  "end": "2027-03-02T15:00",
  "machines": [
    {"name": "Power", "machine": "Generator", "at": {"x": 5, "y": -10, "z": 1}},
    {"name": "Dig", "machine": "Excavator", "at": {"x": -10, "y": 0, "z": 1.5}},
    {"name": "Cut", "machine": "Circular saw", "at": {"x": 0, "y": 5, "z": 1}},
    {"name": "Break slab", "machine": "Breaker", "at": {"x": 0, "y": 0, "z": 0.5}}
  ]
}
