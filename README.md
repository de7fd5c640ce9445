# explain-tariff

Explains an electric car's charging bill. It reads an OCPI 2.2.1 tariff and a session's timeline,
and shows which price applies to energy, charging time, parking time and the flat fee over each
stretch of the session, and why.

    stet build
    tmp/main examples/tariff.json examples/session.json

The report begins like this, and all of it is in [examples/report.txt](examples/report.txt).

    Session: Fri 2027-01-08 17:00:00 to 20:00:00 (3h, 22 kWh)

    Energy
      Fri 2027-01-08 17:00:00 to 18:00:00 (charging for 1h, 0 to 11 kWh)
        0.45 EUR per kWh, from element 1
          - element 1 applies: the time is within 07:00-18:00
          - element 3 matches for some or all of this stretch, but comes later in the list
      Fri 2027-01-08 18:00:00 to 18:30:00 (charging for 30m, 11 to 16.5 kWh)
        0.30 EUR per kWh, from element 3
          - element 1 doesn't apply: the time is outside 07:00-18:00
          - element 2 doesn't apply: the energy used is under 16.5 kWh
          - element 3 applies: it has no restrictions

For each dimension, the first element that prices it and whose restrictions all hold wins. A stretch
is **Unpriced** if none does, and **Undecided** if the answer depends on a restriction that can't be
tested. An undecided stretch lists each price that could be on the bill, in order, and breaks where
that list changes:

    Undecided: 0.20 EUR per kWh if element 1 applies, or else 0.50 EUR per kWh, from element 2

A choice that no current leads to is left out, so tiers that cover every current don't end in "or
else unpriced".

`--brief` leaves out the reasons and the closing notes.

It exits with 1 for a mistake in a file, 2 for a wrong command line or a file that can't be read,
and 3 if the report can't be written.

## The timeline

    {
      "time_zone": "Europe/Amsterdam",
      "readings": [
        { "at": "2027-01-08 17:00", "kwh": 1200, "state": "charging", "amps": 48 },
        { "at": "2027-01-08 19:00", "kwh": 1222, "state": "parking" },
        { "at": "2027-01-08 20:00", "kwh": 1222, "state": "ended" }
      ]
    }

| Field | Meaning |
|-|-|
| `time_zone` | The charger's zone, so that a night when the clocks change comes out right. |
| `at` | Local time, with or without seconds, and later than the reading before. It may end in `Z`, an offset of zero or the offset that the zone has at that moment, such as `+01:00`, and needs one of them in the hour that the clocks repeat. Any other offset is refused. |
| `kwh` | What the meter shows. It needn't start at 0. It can't fall, or rise while parking. |
| `state` | `charging` or `parking` (plugged in, but not charging) until the next reading. The last reading's is `ended`. |
| `kw` | Optional: the power until the next reading. The default is the average between the two. |
| `amps` | Optional: the current until the next reading, summed over all phases. The default is 0 while parking, and unknown while charging. |

Between two readings, energy is taken to flow at a steady rate. So the time at which a kWh limit is
reached is an estimate, and so is the energy at a time between readings.

Without `kw`, the average power decides, and that has a limit: close readings near a power limit can
make the price flip back and forth. A steady 11 kW, read to the Wh every 10 seconds, crosses a limit
of 11 kW some 320 times in an hour. Giving `kw` cures that.

## What's supported

The restrictions are `start_time`, `end_time`, `day_of_week`, `start_date`, `end_date`, and the
`min_` and `max_` of `kwh`, `duration`, `power` and `current`. A start or a minimum includes its
value, and an end or a maximum doesn't. Hours may wrap past midnight.

These are left out:
- **Reservations.** An element with a `reservation` restriction never applies.
- **Taxes.** Prices are shown as the tariff gives them, without VAT.
- **The total,** and with it `step_size` rounding, `min_price` and `max_price`.
- **Choosing a tariff.** Its `type` is ignored. If the session isn't within its `start_date_time`
  and `end_date_time`, the report has a warning and uses it anyway.

[NOTES.md](NOTES.md) says how OCPI is read where it's unclear.

## What's proved and what's tested

Proved, for any tariff and list of readings, once they've been read from the files:
- **The price.** At every moment of a stretch, even between readings, its winner is the first element
  that prices the dimension and whose restrictions all hold. An element is a choice just if it could
  be that one, at the current that's given or else at some current of 0 A or more, with each
  unsupported restriction free to hold or not. The same goes for being unpriced. A stretch is
  undecided just if there are two choices or more. A missing current hides no change of winner,
  unless the current itself changes. Elements that price other dimensions never hide a price. Of an
  element's two prices for one dimension, the first is used.
- **The stretches.** For each dimension they run from the first reading to the last, in order, with
  no gap or overlap, however often the clocks change. Except for the flat fee's, each is all charging
  or all parking, as the readings say. Two in a row differ in that, or in who wins or may win.
- **The facts at each moment.** The duration and the energy are those of a steady flow between the
  readings on either side, rounded down. The clock has the offset that the zone has then. The power
  and the current are as the timeline's table says, and rounding never carries an average power
  across a limit.
- **The restrictions.** Each means what's said above. Only one that's unsupported can't be tested,
  or one whose answer depends on a current that isn't given. Two tiers that share a limit, or a day
  and a night rate that share their times, leave no gap and don't overlap.
- **The reasons.** Each is true of its stretch and agrees with its winner. They mention each element
  that prices the dimension, up to the last choice, and each later one that matches at any moment.
  An element that's ruled out at every moment has just the restrictions listed that fail throughout,
  or if there are none, just those that fail at some moment. Any other that's passed over "can't win
  at any current", which is true even at a moment whose current is given.

The proofs begin after the JSON is read, and end before any text is written. They trust Stet's
libraries for the calendar and the zones' offsets. They don't show that the program finishes, or
that it never panics: ranges and indexes that aren't proved are checked as it runs.

Only tested:
- **Reading both files,** with every time of day and weekday, generated limits, right and wrong
  offsets as the clocks change, and long tariffs and timelines.
- **The printed text.** For 3,000 drawn sessions in four time zones, a third of them with tiers of
  current, the report is read back, and its times, energies, prices and reasons are compared with a
  separate model that looks at one moment at a time. The model fills in what the timeline leaves out
  in every way that matters, and the prices that it then finds have to be just those shown.
- **The warnings, the refusals and the exit codes,** by examples, and by drawn elements with unknown
  fields.

The claims and the model share one reading of OCPI. It hasn't been compared with another
implementation.
