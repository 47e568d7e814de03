{
  "start": "2027-01-08 22:30",
  "end": "2027-01-09 01:00",
  "servers": [
    {"name": "seoul", "disk_mb": 50, "transfer_kb_per_second": 1000, "readers_per_second": 100},
    {"name": "busan", "disk_mb": 50, "transfer_kb_per_second": 1000, "readers_per_second": 100},
    {"name": "daegu", "disk_mb": 50, "transfer_kb_per_second": 1000, "readers_per_second": 100}
  ],
  "episodes": [
    {"title": "Moon Bakery 2", "release": "2027-01-08 23:00", "panels": 40, "panel_kb": 500,
     "past_readers": [280000, 320000], "actual_readers": 360000},
    {"title": "Moon Bakery 1", "release": "2027-01-01 23:00", "panels": 40, "panel_kb": 500,
     "past_readers": [280000], "stored_on": ["seoul"]}
  ]
}
