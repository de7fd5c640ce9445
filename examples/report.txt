Session: Fri 2027-01-08 17:00:00 to 20:00:00 (3h, 22 kWh)

Energy
  Fri 2027-01-08 17:00:00 to 18:00:00 (charging for 1h, 0 to 11 kWh)
    0.45 EUR per kWh, from element 1
      - element 1 applies: the time is within 07:00-18:00
      - element 3 matches for some or all of this stretch, but comes later in the list
  Fri 2027-01-08 18:00:00 to 18:30:00 (charging for 30m, 11 to 16.5 kWh)
    0.30 EUR per kWh, from element 3
      - element 1 doesn't apply: the time is outside 07:00-18:00
      - element 2 doesn't apply: the energy used is under 16.5 kWh
      - element 3 applies: it has no restrictions
  Fri 2027-01-08 18:30:00 to 19:00:00 (charging for 30m, 16.5 to 22 kWh)
    0.25 EUR per kWh, from element 2
      - element 1 doesn't apply: the time is outside 07:00-18:00
      - element 2 applies: the energy used is at least 16.5 kWh
      - element 3 matches for some or all of this stretch, but comes later in the list
  Fri 2027-01-08 19:00:00 to 20:00:00 (parking for 1h, at 22 kWh)
    0.25 EUR per kWh, from element 2 (not billed while parking)
      - element 1 doesn't apply: the time is outside 07:00-18:00
      - element 2 applies: the energy used is at least 16.5 kWh
      - element 3 matches for some or all of this stretch, but comes later in the list

Charging time
  Fri 2027-01-08 17:00:00 to 19:00:00 (charging for 2h, 0 to 22 kWh)
    Unpriced
      - no element has a price of type TIME
  Fri 2027-01-08 19:00:00 to 20:00:00 (parking for 1h, at 22 kWh)
    Unpriced (not billed while parking)
      - no element has a price of type TIME

Parking time
  Fri 2027-01-08 17:00:00 to 19:00:00 (charging for 2h, 0 to 22 kWh)
    Unpriced (not billed while charging)
      - element 4 doesn't apply: the session has lasted under 2h 30m
  Fri 2027-01-08 19:00:00 to 19:30:00 (parking for 30m, at 22 kWh)
    Unpriced
      - element 4 doesn't apply: the session has lasted under 2h 30m
  Fri 2027-01-08 19:30:00 to 20:00:00 (parking for 30m, at 22 kWh)
    2.00 EUR per hour, from element 4
      - element 4 applies: the session has lasted at least 2h 30m, and the day is Friday or Saturday

Flat fee
  Fri 2027-01-08 17:00:00 to 20:00:00 (3h, 0 to 22 kWh)
    0.50 EUR per session, from element 3
      - element 3 applies: it has no restrictions

Notes
  For each dimension, the first element that prices it and whose restrictions all hold wins.
  Between readings, energy is taken to flow steadily, so amounts and times there are estimates.
  Power is the average between two readings, unless the timeline gives it.
  A flat fee is billed once for a session, and not once for each stretch.
  Prices exclude VAT. Taxes, reservations, step_size rounding and totals are left out.
