{
  "weekly_liters": 4000,
  "hours": { "from": "22:00", "until": "06:00" }
}
