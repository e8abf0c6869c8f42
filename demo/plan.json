{
  "name": "Monday's groundworks",
  "activities": [
    {"name": "Power", "machine": "Generator", "at": {"x": 5, "y": -10, "z": 1},
      "start": "2027-03-01T08:00", "end": "2027-03-01T18:00"},
    {"name": "Dig", "machine": "Excavator", "at": {"x": -10, "y": 0, "z": 1.5},
      "start": "2027-03-01T09:00", "end": "2027-03-01T17:00"},
    {"name": "Break slab", "machine": "Breaker", "at": {"x": 0, "y": 0, "z": 0.5},
      "start": "2027-03-01T10:00", "end": "2027-03-01T12:00"}
  ]
}
