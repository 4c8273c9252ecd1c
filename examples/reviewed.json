{
  "branches": ["Harbor", "Market"],
  "return_windows": {"cut": 60, "color": 90},
  "evidence_months": 3,
  "review_days": 90,
  "levels": [
    {"name": "Junior", "price": 28, "min_clients": 3, "min_return_percent": 0},
    {"name": "Senior", "price": 38, "min_clients": 3, "min_return_percent": 50},
    {"name": "Master", "price": 52, "min_clients": 4, "min_return_percent": 75}
  ],
  "old_price": {"min_visits": 3, "min_days": 120, "keep_days": 180},
  "stylists": [
    {"name": "Ana", "branch": "Harbor", "level": "Junior", "since": "2026-01-01",
     "transfers": [{"date": "2026-03-01", "branch": "Market"}]},
    {"name": "Ben", "branch": "Harbor", "level": "Senior", "since": "2026-01-01",
     "decisions": [{"date": "2026-07-01", "level": "Junior"}]},
    {"name": "Cleo", "branch": "Market", "level": "Senior", "since": "2026-01-01",
     "leave": [{"from": "2026-03-01", "to": "2026-04-30"}]}
  ]
}
