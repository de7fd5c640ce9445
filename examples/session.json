{
  "time_zone": "Europe/Amsterdam",
  "readings": [
    { "at": "2027-01-08 17:00", "kwh": 1200, "state": "charging", "amps": 48 },
    { "at": "2027-01-08 19:00", "kwh": 1222, "state": "parking" },
    { "at": "2027-01-08 20:00", "kwh": 1222, "state": "ended" }
  ]
}
