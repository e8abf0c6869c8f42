{
  "name": "Kai Tak, lot 4",
  "permit": {
    "neighbors": [
      {"name": "Harbour Court, 2/F", "at": {"x": 80, "y": 0, "z": 6}, "limits": [
        {"from": "07:00", "limit_db": 75}, {"from": "19:00", "limit_db": 65}, {"from": "23:00", "limit_db": 50}
      ]},
      {"name": "Harbour Court, 25/F", "at": {"x": 80, "y": 0, "z": 75}, "limits": [
        {"from": "07:00", "limit_db": 75}, {"from": "19:00", "limit_db": 65}, {"from": "23:00", "limit_db": 50}
      ]},
      {"name": "Primary school", "at": {"x": 0, "y": 120, "z": 8}, "limits": [
        {"from": "08:00", "limit_db": 70}, {"from": "16:00", "limit_db": 85}
      ], "calendar": [
        {"name": "Closed", "days": ["sat", "sun", "holiday"], "limits": [{"from": "00:00", "limit_db": 85}]},
        {"name": "Exams", "first": "2027-03-22", "last": "2027-03-31", "limits": [
          {"from": "08:00", "limit_db": 65}, {"from": "16:00", "limit_db": 85}
        ]}
      ]}
    ],
    "holidays": ["2027-03-26", "2027-03-29"],
    "barriers": [
      {"name": "East hoarding", "loss_db": 10,
        "wall": {"from": {"x": 15, "y": -40}, "to": {"x": 15, "y": 40}, "top": 5}}
    ],
    "machines": [
      {"name": "Breaker", "kind": "breaker", "sound_power_db": 117},
      {"name": "Muffled breaker", "kind": "breaker", "sound_power_db": 110},
      {"name": "Excavator", "kind": "excavator", "sound_power_db": 112},
      {"name": "Circular saw", "kind": "saw", "sound_power_db": 114},
      {"name": "Generator", "kind": "generator", "sound_power_db": 108},
      {"name": "Silenced generator", "kind": "generator", "sound_power_db": 100}
    ],
    "formulas": {
      "distance": {"type": "logarithmic", "db_at_1_m": 8, "db_per_tenfold": 20},
      "screening": {"type": "path_difference", "frequency_hz": 500},
      "facade_db": 3
    }
  }
}
