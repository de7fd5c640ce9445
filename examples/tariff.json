{
  "country_code": "NL",
  "party_id": "EXA",
  "id": "evening-saver",
  "currency": "EUR",
  "elements": [
    {
      "price_components": [{ "type": "ENERGY", "price": 0.45, "vat": 21, "step_size": 1 }],
      "restrictions": { "start_time": "07:00", "end_time": "18:00" }
    },
    {
      "price_components": [{ "type": "ENERGY", "price": 0.25, "vat": 21, "step_size": 1 }],
      "restrictions": { "min_kwh": 16.5 }
    },
    {
      "price_components": [
        { "type": "ENERGY", "price": 0.30, "vat": 21, "step_size": 1 },
        { "type": "FLAT", "price": 0.50, "vat": 21, "step_size": 1 }
      ]
    },
    {
      "price_components": [{ "type": "PARKING_TIME", "price": 2.00, "vat": 21, "step_size": 300 }],
      "restrictions": { "min_duration": 9000, "day_of_week": ["FRIDAY", "SATURDAY"] }
    }
  ],
  "last_updated": "2027-01-01T00:00:00Z"
}
