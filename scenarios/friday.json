{
  "start": "2027-01-08 22:00",
  "end": "2027-01-09 02:00",
  "rush_minutes": 30,
  "margin_minutes": 5,
  "servers": [
    {"name": "seoul-1", "disk_mb": 160, "transfer_kb_per_second": 2000, "readers_per_second": 200},
    {"name": "seoul-2", "disk_mb": 160, "transfer_kb_per_second": 2000, "readers_per_second": 200},
    {"name": "pangyo-1", "disk_mb": 160, "transfer_kb_per_second": 2000, "readers_per_second": 200},
    {"name": "pangyo-2", "disk_mb": 160, "transfer_kb_per_second": 2000, "readers_per_second": 200},
    {"name": "busan-1", "disk_mb": 120, "transfer_kb_per_second": 1500, "readers_per_second": 150},
    {"name": "busan-2", "disk_mb": 120, "transfer_kb_per_second": 1500, "readers_per_second": 150},
    {"name": "daejeon", "disk_mb": 120, "transfer_kb_per_second": 1000, "readers_per_second": 150},
    {"name": "gwangju", "disk_mb": 120, "transfer_kb_per_second": 1000, "readers_per_second": 150}
  ],
  "episodes": [
    {"title": "Sword of Hanyang 88", "release": "2027-01-08 23:00", "panels": 90, "panel_kb": 600,
     "past_readers": [610000, 640000, 670000], "actual_readers": 700000},
    {"title": "Moon Bakery 31", "release": "2027-01-08 23:00", "panels": 60, "panel_kb": 500,
     "past_readers": [210000, 190000], "actual_readers": 190000},
    {"title": "Rooftop Goblin 12", "release": "2027-01-08 23:30", "panels": 70, "panel_kb": 500,
     "past_readers": [30000, 50000], "actual_readers": 750000},
    {"title": "Level 1 Landlord 54", "release": "2027-01-09 00:30", "panels": 80, "panel_kb": 550,
     "past_readers": [520000, 480000], "actual_readers": 90000},
    {"title": "Sword of Hanyang 87", "release": "2027-01-01 23:00", "panels": 90, "panel_kb": 600,
     "past_readers": [610000, 640000], "actual_readers": 670000},
    {"title": "Sword of Hanyang 86", "release": "2026-12-25 23:00", "panels": 85, "panel_kb": 600,
     "past_readers": [610000], "actual_readers": 640000},
    {"title": "Moon Bakery 30", "release": "2027-01-01 23:00", "panels": 60, "panel_kb": 500,
     "past_readers": [210000], "actual_readers": 190000},
    {"title": "Rooftop Goblin 11", "release": "2027-01-01 23:30", "panels": 70, "panel_kb": 500,
     "past_readers": [30000], "actual_readers": 50000},
    {"title": "Level 1 Landlord 53", "release": "2027-01-02 00:30", "panels": 80, "panel_kb": 550,
     "past_readers": [520000], "actual_readers": 480000},
    {"title": "Night Bus 207", "release": "2027-01-08 21:30", "panels": 75, "panel_kb": 600,
     "past_readers": [400000, 420000], "actual_readers": 430000,
     "stored_on": ["seoul-1", "pangyo-1", "busan-1", "gwangju"]}
  ],
  "network": {"max_delay_seconds": 3, "report_delay_seconds": 60,
              "loss_percent": 10, "duplicate_percent": 5},
  "outages": [
    {"server": "busan-2", "kind": "cut_off", "from": "2027-01-08 22:40", "until": "2027-01-08 22:52"},
    {"server": "seoul-2", "kind": "crash", "from": "2027-01-08 23:10", "until": "2027-01-08 23:20"}
  ]
}
