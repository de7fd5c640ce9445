# Reviews

## 2027-01-06, of 04b5d9e

**No bug found.**

### What was tried
- 6,000 drawn tariffs and sessions, through the built program, against a new model in exact
  fractions. It compared the stretches, the choices and the bill, and checked the totals, sums and
  bounds of `--cents`. It didn't compare the reasons. The sessions were in ten zones, mostly around
  a change of clocks, including changes at midnight, by half an hour and by a whole day.
- Odd numbers, times, dates, zones and names; duplicate keys; files that are empty, cut short,
  doubled, swapped, wrapped in an OCPI response, linked or piped; and output that can't be written.
- The longest session with the most energy, and up to a year of quarter-hour prices.

### For the owner to decide
Each of these was seen, and follows README.md or NOTES.md, but could mislead a user. Unless it says
otherwise, the session is 10 kWh in an hour.

1. **With `--cents`, a line often isn't at its nearest cent, and the bill doesn't say so.** That
   happened on 854 of 1,500 ordinary bills with energy, parking and a flat fee at 21% VAT, so the
   open question in NOTES.md is about an everyday case. A cost can move by almost a whole cent. With
   energy at 0.10247 and 21% VAT, and a flat fee of 0.725 without VAT, 1.2399 is shown as 1.23.
2. **A misplaced or misspelled field changes the bill with no warning,** if it's in a component or in
   the tariff itself. With `restrictions` of 22:00 to 06:00 inside a component, the night rate wins
   at 17:00 and "has no restrictions". With `"VAT": 21` and `maxPrice` of 1, energy at 0.30 gives
   `Total: 3.0000 EUR (3.0000 with VAT)`.
3. **Parking counts as 0 kW, for every dimension.** A flat fee of 5 with `max_power` 5, meant for slow
   charging, is billed on a 10 kW session if it ends with one second of parking. A parking price with
   `min_power` 50 doesn't apply after charging at 100 kW.
4. **`kw` isn't compared with the meter.** `"kw": 11000`, written in watts, on 11 kWh in an hour,
   fails `max_power` 22. The next element's price is billed, with no warning.
5. **A free flat fee hides a later one.** With 0 under `max_duration` 1800, and otherwise 5, the hour's
   session is billed 0.
6. **An `end_time` of 23:59 leaves a minute unpriced.** With hours of 00:00 to 23:59, 100 kWh from
   23:00 to 01:00 has 0.8334 kWh that costs nothing.
7. **`+00:00` is taken as UTC in any zone.** In London in July, `17:00+00:00` becomes 18:00 with no
   warning. And in New York's repeated hour, the message suggests `+01:00`, which is then refused.
8. **Limits can give odd totals.** A `max_price` of 2 without VAT and 1 with it gives
   `Total: 2.0000 EUR (1.0000 with VAT)`. With `--cents`, one of 16.5289 gives a total of 16.53.
9. **Time grows with elements times readings.** A year of quarter-hour prices (35,040 elements) with
   12 hours of readings a second apart takes 109 s with `--bill`. Cut down to the two days that
   matter, it gives the same total in 0.5 s. A year of prices with a reading each minute takes 3 s.

## 2027-01-06, of cabd9f9

**No bug found.** This looked where the review above didn't.

### What was tried
- **The reasons.** 20,000 drawn reports, with and without `--brief`, matched a new model in exact
  fractions word for word, apart from the warnings and the closing notes, which weren't compared.
  They had every kind of reason, breaks under a second apart, and currents given for only a part.
- **Which costs give way with `--cents`.** 10,000 drawn bills of 2 to 14 lines, with refunds and
  ties, matched a model of the turns in NOTES.md.
- **Every time zone.** A night rate was billed over all of 2024, 2027 and 2040, and compared with
  Python's zones. Only Cuba and some Canadian zones differed, and not in 2024. The program's zone
  data (2026f) is newer than Python's (2025b), so that's the likely cause, but it wasn't confirmed.
- Huge exponents, values of the wrong type, other encodings, deep nesting, and the edges of
  `start_date_time` and `end_date_time`.
- The time and memory of full reports on quarter-hour prices, and of mistyped years. None took 7 s.
  The most memory was 1.7 GB, for a session that ends in 9999. A month's session on a month of such
  prices prints 440 MB of reasons.

### For the owner to decide
Each of these was seen, and follows README.md or NOTES.md, but could mislead a user. Unless it says
otherwise, the session is 10 kWh in an hour.

1. **A coarse meter can put all the energy in the wrong power tier.** Take 0.30 under `max_power` 22,
   and otherwise 0.60. An hour at a steady 11 kW, read to 0.1 kWh every 10 seconds without `kw`, is
   billed 6.6000 with no warning. Read every minute, it's billed 3.3000. README.md only warns of
   readings "near a power limit", and this is at half of it.
2. **An element that can never apply gets no warning,** unless it's for equal times. With 0.20 from
   `start_date` 2027-01-08 to `end_date` 2027-01-08, and otherwise 0.40, that day's bill is 4.0000.
   The same goes for `min_power` 22 with `max_power` 11, and for unused limits that are written as 0.
3. **A Friday night rate stops at midnight.** With 0.20 for Friday 22:00 to 06:00, and otherwise
   0.40, 80 kWh over just that night is billed 28.0000. Its author may have meant 16.0000.
4. **A second of free parking takes away the charging step.** At 3 per hour with `step_size` 3600,
   and parking at 0, ten minutes of charging is billed 3.0000. With a second of parking after it,
   it's billed 0.5000.
5. **The bill never says that reservations are left out.** With a reservation fee of 2, it has
   `Flat fee: unpriced` and a plain total, and no warning or note mentions the fee.
6. **The total is undecided even if every choice costs the same,** as with 0.30 under `max_current`
   32, and otherwise 0.30. An empty unknown restriction, such as `"note": ""`, also leaves no total.
