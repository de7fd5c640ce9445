# explain-tariff

Explains an electric car's charging bill. It reads an OCPI 2.2.1 tariff and a session's timeline,
and shows which price applies to energy, charging time, parking time and the flat fee over each
stretch of the session, and why. With `--bill`, it adds up [the bill](#the-bill).

    stet build
    tmp/main examples/tariff.json examples/session.json

The report begins like this, and all of it is in [examples/report.txt](examples/report.txt).

    Session: Fri 2027-01-08 17:00:00 to 20:00:00 (3h, 22 kWh)

    Energy
      Fri 2027-01-08 17:00:00 to 18:00:00 (charging for 1h, 0 to 11 kWh)
        0.45 EUR per kWh, from element 1
          - element 1 applies: the time is within 07:00-18:00
          - element 3 matches for some or all of this stretch, but comes later in the list
      Fri 2027-01-08 18:00:00 to 18:30:00 (charging for 30m, 11 to 16.5 kWh)
        0.30 EUR per kWh, from element 3
          - element 1 doesn't apply: the time is outside 07:00-18:00
          - element 2 doesn't apply: the energy used is under 16.5 kWh
          - element 3 applies: it has no restrictions

For each dimension, the first element that prices it and whose restrictions all hold wins. A stretch
is **Unpriced** if none does, and **Undecided** if the answer depends on a restriction that can't be
tested. An undecided stretch lists each price that could be on the bill, in order, and breaks where
that list changes:

    Undecided: 0.20 EUR per kWh if element 1 applies, or else 0.50 EUR per kWh, from element 2

A choice that no current leads to is left out, so tiers that cover every current don't end in "or
else unpriced".

`--brief` leaves out the reasons and the closing notes.

It exits with 1 for a mistake in a file, 2 for a wrong command line or a file that can't be read,
and 3 if the report can't be written.

## The bill

    tmp/main --bill examples/tariff.json examples/session.json

This prints a bill in place of the four dimensions, and then the notes, unless `--brief` is given.

    Session: Fri 2027-01-08 17:00:00 to 20:00:00 (3h, 22 kWh)

    Bill
      Energy: 11 kWh at 0.45 EUR per kWh, from element 1: 4.9500 (5.9895 with 21% VAT)
      Energy: 5.5 kWh at 0.30 EUR per kWh, from element 3: 1.6500 (1.9965 with 21% VAT)
      Energy: 5.5 kWh at 0.25 EUR per kWh, from element 2: 1.3750 (1.6638 with 21% VAT)
      Charging time: 2h unpriced
      Parking time: 30m unpriced
      Parking time: 30m at 2.00 EUR per hour, from element 4: 1.0000 (1.2100 with 21% VAT)
      Flat fee: 0.50 EUR per session, from element 3: 0.5000 (0.6050 with 21% VAT)
      Total: 9.4750 EUR (11.4648 with VAT)

The bill has a limit: an operator that rounds to cents, or has more meter readings, may bill a
different amount.

Each line adds up the report's billed stretches for one element, and its cost is rounded to four
decimals. The flat fee is billed once, by its first stretch that isn't Unpriced. What `step_size`
adds has a line of its own, and a `min_price` or `max_price` that changes a total adds a `Before`
line. If the limit changes the first total and has no `incl_vat`, the second is `(VAT unknown)`. If
any line is undecided, the bill ends in `Total: undecided`, and the exit code is still 0.

With `--bill`, a tariff is also refused for a bad `step_size`, `vat`, `min_price` or `max_price`, or
a price that's too large or too fine. [NOTES.md](NOTES.md) has the exact rules.

### In cents

    tmp/main --bill --cents examples/tariff.json examples/session.json

`--cents` shows every cost and total with two decimals, whatever the currency. It needs `--bill`.
The bill above becomes:

    Bill
      Energy: 11 kWh at 0.45 EUR per kWh, from element 1: 4.95 (5.99 with 21% VAT)
      Energy: 5.5 kWh at 0.30 EUR per kWh, from element 3: 1.65 (2.00 with 21% VAT)
      Energy: 5.5 kWh at 0.25 EUR per kWh, from element 2: 1.38 (1.66 with 21% VAT)
      Charging time: 2h unpriced
      Parking time: 30m unpriced
      Parking time: 30m at 2.00 EUR per hour, from element 4: 1.00 (1.21 with 21% VAT)
      Flat fee: 0.50 EUR per session, from element 3: 0.50 (0.60 with 21% VAT)
      Total: 9.48 EUR (11.46 with VAT)

Each total is the four-decimal total to the nearest cent, with halves away from zero. VAT and the
limits are still worked out at four decimals, and quantities, prices and VAT rates keep their digits.

The lines still add up to the totals before any limit. Each cost gets its nearest cent if those add
up, and otherwise some go to the cent on their other side. Here the flat fee's 0.6050 is shown as
0.60, since 0.61 would make the lines come to 11.47. So a line may differ by a cent from the same
line of an invoice.

If the two totals have opposite signs and both end in exactly half a cent, there may be a cent that
no line can take. It then gets a line of its own, such as `Rounding: 0.00 (0.01 with VAT)`.

## The timeline

    {
      "time_zone": "Europe/Amsterdam",
      "readings": [
        { "at": "2027-01-08 17:00", "kwh": 1200, "state": "charging", "amps": 48 },
        { "at": "2027-01-08 19:00", "kwh": 1222, "state": "parking" },
        { "at": "2027-01-08 20:00", "kwh": 1222, "state": "ended" }
      ]
    }

| Field | Meaning |
|-|-|
| `time_zone` | The charger's zone, so that a night when the clocks change comes out right. |
| `at` | Local time, with or without seconds, and later than the reading before. It may end in `Z`, an offset of zero or the offset that the zone has at that moment, such as `+01:00`, and needs one of them in the hour that the clocks repeat. Any other offset is refused. Brackets may follow the `Z` or the offset, but only with `UTC` in them, or the `time_zone` as written. |
| `kwh` | What the meter shows. It needn't start at 0. It can't fall, or rise while parking. |
| `state` | `charging` or `parking` (plugged in, but not charging) until the next reading. The last reading's is `ended`. |
| `kw` | Optional: the power until the next reading. The default is the average between the two. |
| `amps` | Optional: the current until the next reading, summed over all phases. The default is 0 while parking, and unknown while charging. |

Between two readings, energy is taken to flow at a steady rate. So the time at which a kWh limit is
reached is an estimate, and so is the energy at a time between readings.

## When the bill can't be trusted

In these cases the files can't settle the right amount. So there's a warning under the `Session`
line, also with `--brief`, and every price and total stays as it is.

**A coarse meter.** Without `kw`, the average power between two readings decides, and close readings
can put it far from the real power. A steady 11 kW, read to 0.1 kWh every 10 seconds, averages 0 or
36 kW, so all of its energy is billed as if it were above 22 kW. Even a meter that shows each Wh makes
the price flip back and forth near a limit. Giving `kw` cures both.

    Warning: the average power keeps crossing 22 kW, so the meter may be too coarse: give kw

A crossing is two intervals in a row, both charging and without `kw`, of which just one has an average
under the limit. Each `min_power` or `max_power` amount that's crossed three times or more gets one
warning. A power that really varies gets it too, and one or two crossings can change a bill without it.

**A misplaced or misspelled field.** It's ignored, so a night rate whose `restrictions` are inside its
component applies all day. Each unknown field gets a warning, whatever its value.

    Warning: element 1 has an unknown field "VAT" in its ENERGY price, which is ignored

| Object | The fields that it knows |
|-|-|
| The tariff | `country_code`, `party_id`, `id`, `currency`, `type`, `tariff_alt_text`, `tariff_alt_url`, `min_price`, `max_price`, `elements`, `start_date_time`, `end_date_time`, `energy_mix`, `last_updated` |
| `min_price` and `max_price`, only checked with `--bill` | `excl_vat`, `incl_vat` |
| An element | `price_components`, `restrictions` |
| A component, used or not | `type`, `price`, `vat`, `step_size` |

An unknown name inside an element's `restrictions` gets no warning. It's a restriction that can't be
tested, so a price that depends on it is undecided.

**Parking.** A parked car draws 0 kW and 0 A, unless the timeline gives `kw` or `amps`. So a 50 kW
session that begins with 20 seconds of parking is billed the flat fee for slow charging, and a parking
price with a `min_power` doesn't apply after fast charging.

    Warning: element 1 limits power or current, which are 0 while parking unless the timeline gives them

If the session has any parking, each element gets this if it prices parking time or the flat fee, and
has a minimum or a maximum of power or current. It does so even if the bill doesn't depend on it, or
the timeline gives both.

**A reservation.** The timeline has none, so its fee is never on the bill. With `--bill`, each element
that has a `reservation` restriction gets this:

    Warning: element 1 prices a reservation, which the bill leaves out

## What's supported

The restrictions are `start_time`, `end_time`, `day_of_week`, `start_date`, `end_date`, and the
`min_` and `max_` of `kwh`, `duration`, `power` and `current`. A start or a minimum includes its
value, and an end or a maximum doesn't. Hours may wrap past midnight.

These are left out:
- **Reservations.** An element with a `reservation` restriction never applies, and a bill warns
  of it.
- **Without `--bill`, taxes and the total,** and with it `step_size` rounding, `min_price` and
  `max_price`. Prices are shown as the tariff gives them, without VAT.
- **Choosing a tariff.** Its `type` is ignored. If the session isn't within its `start_date_time`
  and `end_date_time`, the report has a warning and uses it anyway.

[NOTES.md](NOTES.md) says how OCPI is read where it's unclear.

## What's proved and what's tested

Proved, for any tariff and list of readings, once they've been read from the files:
- **The price.** At every moment of a stretch, even between readings, its winner is the first element
  that prices the dimension and whose restrictions all hold. Elements that price other dimensions
  never hide a price. Of an element's two prices for one dimension, the first is used.
- **The choices.** An element, or being unpriced, is a choice just if it could be the real answer. A
  current that isn't given could be any of 0 A or more, and each unsupported restriction could hold
  or not. A stretch is undecided just if it has two choices or more. If the current isn't given but
  stays the same, no change of winner is hidden inside a stretch.
- **The stretches.** For each dimension they run from the first reading to the last, in order, with
  no gap or overlap, however often the clocks change. Except for the flat fee's, each is all charging
  or all parking, as the readings say. Two in a row differ in that, or in who wins or may win.
- **The facts at each moment.** The duration and the energy are those of a steady flow between the
  readings on either side, rounded down. The clock has the offset that the zone has then. The power
  and the current are as the timeline's table says, and rounding never carries an average power
  across a limit.
- **The restrictions.** Each means what's said above. All can be tested, except one that's
  unsupported or whose answer depends on a current that isn't given. Two tiers that share a limit, or
  a day and a night rate that share their times, leave no gap and don't overlap.
- **The reasons.** Each is true of its stretch and agrees with its winner. They mention each element
  that prices the dimension, up to the last choice, and each later one that matches at any moment.
  For an element that doesn't apply, they list just the restrictions that fail throughout the
  stretch, or if there are none, just those that fail at some moment. "Can't win at any current" is
  true even at a moment whose current is given.
- **The bill's quantities.** The billed energy or time of each stretch is on exactly one line, which
  has that stretch's winner, or is unpriced or undecided as the stretch is. Apart from `step_size`,
  the lines hold nothing else, are in order of first appearance, and for no dimension come to more
  than the session's energy or length. The flat fee is its first stretch that isn't Unpriced.
- **The steps.** `step_size` adds less than one step, at the last priced stretch's price, and makes
  the priced quantity a whole number of steps. It applies to energy, and to one kind of time: parking
  if any is priced, and otherwise charging. It never applies on an undecided bill.
- **The money, at four decimals.** Each cost is the quantity times the winner's price, rounded once,
  with halves away from zero. VAT is added to that, and rounded likewise. Before any limit, the
  totals are the exact sums of the lines. The total is undecided just if a line is.
- **The limits, at four decimals.** `min_price` and then `max_price` bound each of the two totals
  separately. So each final total that's known is the sum or a limit's amount, and isn't above
  `max_price`'s. The VAT is unknown just if a limit without `incl_vat` changes the total without VAT.
- **The totals in cents.** Each, also on a `Before` line, is the four-decimal one to the nearest
  cent. That can be just past a limit: a `max_price` of 16.5289 gives 16.53. What's undecided or
  unknown stays so.
- **The lines in cents.** Nothing on a line changes but its costs. None moves by a cent or more, so
  one in whole cents doesn't move, and a line's two costs stay equal if they were. Before any limit,
  the lines add up exactly to the totals, counting any `Rounding` line. That line is one cent, and
  needs sums of opposite signs that both end in half a cent. Every cost has its nearest cent if those
  add up, or if the total is undecided. Otherwise a cost may move by almost a cent, as from 1.2399 to
  1.23, and which ones move is only tested.

The proofs begin after the JSON is read, and end before any text is written. They trust Stet's
libraries for the calendar and the zones' offsets. They
don't show that the program finishes, or that it never panics: ranges and indexes that aren't proved
are checked as it runs.

Only tested:
- **Reading both files,** with every time of day and weekday, generated limits, right and wrong
  offsets as the clocks change, and long tariffs and timelines. That includes a price's exact value
  being the one that's written.
- **The printed text.** For 3,000 drawn sessions in four time zones, a third of them with tiers of
  current, the report is read back, and its times, energies, prices and reasons are compared with a
  separate model that looks at one moment at a time. The model fills in what the timeline leaves out
  in every way that matters, and the prices that it then finds have to be just those shown.
- **The printed bill.** For those sessions, with drawn prices, VAT, steps and limits, it's compared
  with one that a second model works out from the printed report. That the largest amounts
  don't overflow is tested by an example.
- **The printed bill in cents.** Each of those bills is read back with and without `--cents`, to check
  its words, its two decimals and its sums. For 4,000 drawn lists of up to five lines, a search of
  every rounding checks which costs miss their nearest cent, and that a `Rounding` line appears only
  if nothing else adds up.
- **The warnings.** For 3,000 drawn sessions of up to twelve intervals, they're compared with the
  model's, in order, and a bill that depends on the power or the current while parking has to have
  one. So does a steady hour, at 1 to 40 kW, whose bill a coarse meter changes. For 300 drawn tariffs
  with unknown fields at every level, each field gets its warning and changes nothing else. All
  that's proved is that crossings are looked for at just the tariff's power limits, once each and
  lowest first.
- **A refusal's advice,** by following it each time that any zone's clocks go back from 1800 to 2039.
- **The options, the other refusals and the exit codes,** by examples, and with every zone's name in
  brackets.

The claims and the models share one reading of OCPI. It hasn't been compared with another
implementation.
