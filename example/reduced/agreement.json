{
  "operators": [{"name": "Autobuses"}, {"name": "Metro"}, {"name": "Teleférico"}],
  "opening_reserve": 0.00,
  "subsidy_limit": 5.01,
  "boarding_percent": 40,
  "transfer_minutes": 90,
  "max_transfers": 2,
  "max_ride_minutes": 120,
  "repeat_seconds": 60
}
