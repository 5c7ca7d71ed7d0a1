{
  "operators": [
    {"name": "Autobuses", "minimum": 50.00},
    {"name": "Metro", "minimum": 80.00},
    {"name": "Teleférico", "minimum": 60.00}
  ],
  "opening_reserve": 10.00,
  "boarding_percent": 40,
  "transfer_minutes": 90,
  "max_transfers": 2,
  "max_ride_minutes": 120,
  "repeat_seconds": 60
}
