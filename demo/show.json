{"maps": [
  {"name": "rain", "from": "2027-01-05T18:00:00Z", "to": "2027-01-06T18:00:00Z",
    "step_minutes": 30, "min_frames": 4, "slot_ms": 12000},
  {"name": "wind", "from": "2027-01-05T18:00:00Z", "to": "2027-01-06T18:00:00Z",
    "step_minutes": 60, "min_frames": 4, "slot_ms": 8000},
  {"name": "temperature", "from": "2027-01-06T06:00:00Z", "to": "2027-01-06T18:00:00Z",
    "step_minutes": 60, "min_frames": 3, "slot_ms": 5000}
]}
