Session: Fri 2027-01-08 17:00:00 to 20:00:00 (3h, 22 kWh)

Bill
  Energy: 11 kWh at 0.45 EUR per kWh, from element 1: 4.95 (5.99 with 21% VAT)
  Energy: 5.5 kWh at 0.30 EUR per kWh, from element 3: 1.65 (2.00 with 21% VAT)
  Energy: 5.5 kWh at 0.25 EUR per kWh, from element 2: 1.38 (1.66 with 21% VAT)
  Charging time: 2h unpriced
  Parking time: 30m unpriced
  Parking time: 30m at 2.00 EUR per hour, from element 4: 1.00 (1.21 with 21% VAT)
  Flat fee: 0.50 EUR per session, from element 3: 0.50 (0.60 with 21% VAT)
  Total: 9.48 EUR (11.46 with VAT)

Notes
  For each dimension, the first element that prices it and whose restrictions all hold wins.
  Between readings, energy is taken to flow steadily, so amounts and times there are estimates.
  Power is the average between two readings, unless the timeline gives it.
  A flat fee is billed once for a session, and not once for each stretch.
