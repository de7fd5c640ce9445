# explain-tariff

This command helps support staff explain an electric car's charging bill. It reads a tariff in
OCPI 2.2.1, the JSON format that charging networks exchange, and a timeline of the session's meter
readings. It shows which price applied over each stretch of the session and why, and it can add up
the bill.

## Explaining a session

Build the program, and give it a tariff and a timeline. This example runs from the project's folder.

    stet build
    tmp/main examples/tariff.json examples/session.json

The report begins like this, and all of it is in [examples/report.txt](examples/report.txt).

    Session: Fri 2027-01-08 17:00:00 to 20:00:00 (3h, 22 kWh)

    Energy
      Fri 2027-01-08 17:00:00 to 18:00:00 (charging for 1h, 0 to 11 kWh)
        0.45 EUR per kWh, from element 1
          - element 1 applies: the time is within 07:00-18:00
          - element 3 matches for some or all of this stretch, but comes later in the list
      Fri 2027-01-08 18:00:00 to 18:30:00 (charging for 30m, 11 to 16.5 kWh)
        0.30 EUR per kWh, from element 3
          - element 1 doesn't apply: the time is outside 07:00-18:00
          - element 2 doesn't apply: the energy used is under 16.5 kWh
          - element 3 applies: it has no restrictions

A tariff is an ordered list of *elements*, as in [examples/tariff.json](examples/tariff.json). Each
has prices, called *components*, and may have *restrictions*, such as a time of day. A price is for
one of four *dimensions*: energy, charging time, parking time or the flat fee. For each dimension,
the first element that prices it and whose restrictions all hold wins. The report has a section for
each dimension, and begins a new *stretch* wherever the winner changes.

| Option | What it does |
|-|-|
| `--brief` | It leaves out the reasons and the closing notes. |
| `--bill` | It prints [the bill](#adding-up-the-bill) in place of the four dimensions. |
| `--cents` | It shows the bill [in cents](#in-cents), and needs `--bill`. |

The command exits with 1 for a mistake in a file, 2 for a wrong command line or a file that can't be
read, and 3 if the report can't be written.

## Writing a timeline

You write the timeline yourself, from the charger's meter readings. In this one, which is
[examples/session.json](examples/session.json), the car takes 22 kWh in two hours, and then stays
plugged in for another hour.

    {
      "time_zone": "Europe/Amsterdam",
      "readings": [
        { "at": "2027-01-08 17:00", "kwh": 1200, "state": "charging", "amps": 48 },
        { "at": "2027-01-08 19:00", "kwh": 1222, "state": "parking" },
        { "at": "2027-01-08 20:00", "kwh": 1222, "state": "ended" }
      ]
    }

| Field | Meaning |
|-|-|
| `time_zone` | This is the charger's zone, so that a night when the clocks change comes out right. |
| `at` | This is the local time, with or without seconds. It has to be later than the reading before. |
| `kwh` | This is what the meter shows. It needn't start at 0. It can't fall, or rise while parking. |
| `state` | The car is `charging` or `parking` (plugged in, but not charging) until the next reading. The last reading's state is `ended`. |
| `kw` | You may give the power until the next reading. Otherwise the average between the two readings decides. |
| `amps` | You may give the current until the next reading, summed over all phases. Otherwise it's 0 while parking, and unknown while charging. |

Between two readings, energy is taken to flow at a steady rate. So the time at which a kWh limit is
reached is an estimate, and so is the energy at a time between readings.

A time may end in `Z`, an offset of zero or the offset that the zone has at that moment, such as
`+01:00`, and it needs one of them in the hour that the clocks repeat. Any other offset is refused.
Brackets may only follow the `Z` or the offset, and only with `UTC` in them, or the `time_zone` as
written.

## Adding up the bill

    tmp/main --bill --brief examples/tariff.json examples/session.json

This prints the bill. Without `--brief`, some notes follow it.

    Session: Fri 2027-01-08 17:00:00 to 20:00:00 (3h, 22 kWh)

    Bill
      Energy: 11 kWh at 0.45 EUR per kWh, from element 1: 4.9500 (5.9895 with 21% VAT)
      Energy: 5.5 kWh at 0.30 EUR per kWh, from element 3: 1.6500 (1.9965 with 21% VAT)
      Energy: 5.5 kWh at 0.25 EUR per kWh, from element 2: 1.3750 (1.6638 with 21% VAT)
      Charging time: 2h unpriced
      Parking time: 30m unpriced
      Parking time: 30m at 2.00 EUR per hour, from element 4: 1.0000 (1.2100 with 21% VAT)
      Flat fee: 0.50 EUR per session, from element 3: 0.5000 (0.6050 with 21% VAT)
      Total: 9.4750 EUR (11.4648 with VAT)

An operator that rounds to cents, or has more meter readings, may bill a different amount.

Each line adds up the report's billed stretches for one element, and its cost is rounded to four
decimals. The flat fee is billed once, by its first stretch that isn't Unpriced, and is unpriced if
there's none. What `step_size` adds has a line of its own. Each `min_price` or `max_price` that
changes a total adds a `Before` line. If it changes the total without VAT and has no `incl_vat`, the
other total is `(VAT unknown)`.

With `--bill`, a tariff is also refused for a bad `step_size`, `vat`, `min_price` or `max_price`, or
a price that's too large or too fine. [NOTES.md](NOTES.md) has the exact rules.

### In cents

    tmp/main --bill --cents --brief examples/tariff.json examples/session.json

`--cents` shows every cost and total with two decimals, whatever the currency. The bill above becomes:

    Bill
      Energy: 11 kWh at 0.45 EUR per kWh, from element 1: 4.95 (5.99 with 21% VAT)
      Energy: 5.5 kWh at 0.30 EUR per kWh, from element 3: 1.65 (2.00 with 21% VAT)
      Energy: 5.5 kWh at 0.25 EUR per kWh, from element 2: 1.38 (1.66 with 21% VAT)
      Charging time: 2h unpriced
      Parking time: 30m unpriced
      Parking time: 30m at 2.00 EUR per hour, from element 4: 1.00 (1.21 with 21% VAT)
      Flat fee: 0.50 EUR per session, from element 3: 0.50 (0.60 with 21% VAT)
      Total: 9.48 EUR (11.46 with VAT)

Each total is the four-decimal total to the nearest cent, with halves away from zero. VAT and the
limits are still worked out at four decimals, and quantities, prices and VAT rates keep their digits.
A total can end up just past a limit, as when a `max_price` of 16.5289 gives 16.53.

The lines still add up to the totals before any limit. Each cost gets its nearest cent if those add
up, and otherwise some go to the cent on their other side. Here the flat fee's 0.6050 is shown as
0.60, since 0.61 would make the lines come to 11.47. So a line may differ by a cent from the same
line of an invoice.

If the two totals have opposite signs and both end in exactly half a cent, there may be a cent that
no line can take. It then gets a line of its own, such as `Rounding: 0.00 (0.01 with VAT)`.

## When there's no single price

A stretch is **Unpriced** if no element wins it. It's **Undecided** if the answer depends on a
restriction that can't be tested, such as `max_current` when the timeline gives no `amps`. An
undecided stretch lists each price that could be on the bill, in order, and breaks where that list
changes:

    Undecided: 0.20 EUR per kWh if element 1 applies, or else 0.50 EUR per kWh, from element 2

A choice that no current leads to is left out, so tiers that cover every current don't end in "or
else unpriced". If any line of a bill is undecided, the bill ends in `Total: undecided`, and the exit
code is still 0.

## When the bill can't be trusted

In these cases the files can't settle the right amount. So there's a warning under the `Session`
line, also with `--brief`, and every price and total stays as it is.

**A coarse meter.** Without `kw`, the average power between two readings decides, and close readings
can put it far from the real power. A steady 11 kW, read to 0.1 kWh every 10 seconds, averages 0 or
36 kW, so all of its energy is billed as if it were above 22 kW. Even a meter that shows each Wh makes
the price flip back and forth near a limit. Giving `kw` cures both.

    Warning: the average power keeps crossing 22 kW, so the meter may be too coarse: give kw

A crossing is two intervals in a row, both charging and without `kw`, of which just one has an average
under the limit. Each `min_power` or `max_power` amount that's crossed three times or more gets one
warning. A power that really varies gets it too, and one or two crossings can change a bill without it.

**A misplaced or misspelled field.** It's ignored, so a night rate whose `restrictions` are inside its
component applies all day. Each unknown field gets a warning, whatever its value.

    Warning: element 1 has an unknown field "VAT" in its ENERGY price, which is ignored

| Object | The fields that it knows |
|-|-|
| The tariff | `country_code`, `party_id`, `id`, `currency`, `type`, `tariff_alt_text`, `tariff_alt_url`, `min_price`, `max_price`, `elements`, `start_date_time`, `end_date_time`, `energy_mix`, `last_updated` |
| `min_price` and `max_price`, only checked with `--bill` | `excl_vat`, `incl_vat` |
| An element | `price_components`, `restrictions` |
| A component, used or not | `type`, `price`, `vat`, `step_size` |

An unknown name inside an element's `restrictions` gets no warning. It's a restriction that can't be
tested, so a price that depends on it is undecided.

**Parking.** A parked car draws 0 kW and 0 A, unless the timeline gives `kw` or `amps`. So a 50 kW
session that begins with 20 seconds of parking is billed the flat fee for slow charging, and a parking
price with a `min_power` doesn't apply after fast charging.

    Warning: element 1 limits power or current, which are 0 while parking unless the timeline gives them

If the session has any parking, each element gets this if it prices parking time or the flat fee, and
has a minimum or a maximum of power or current. It does so even if the bill doesn't depend on it, or
the timeline gives both.

**A reservation.** The timeline has none, so its fee is never on the bill. With `--bill`, each element
that has a `reservation` restriction gets this:

    Warning: element 1 prices a reservation, which the bill leaves out

## What's supported

The restrictions are `start_time`, `end_time`, `day_of_week`, `start_date`, `end_date`, and the
`min_` and `max_` of `kwh`, `duration`, `power` and `current`. A start or a minimum includes its
value, and an end or a maximum doesn't. Hours may wrap past midnight.

These are left out:
- **Reservations.** An element with a `reservation` restriction never applies, and a bill warns
  of it.
- **Taxes and totals, unless you ask for the bill.** The report shows prices as the tariff writes
  them, without VAT, and doesn't apply `step_size`, `min_price` or `max_price`.
- **Choosing a tariff.** Its `type` is ignored. If the session isn't within its `start_date_time`
  and `end_date_time`, the report has a warning and uses it anyway.

[NOTES.md](NOTES.md) says how OCPI is read where it's unclear.

## What's proved and what's only tested

Stet's prover has checked the following for every tariff and timeline, from when the two files have
been read until the text is written.

- **The right price wins.** At every moment of a stretch, even between readings, the winner is the
  first element that prices the dimension and whose restrictions all hold. Each restriction means
  what this page says, at the local time, energy, power and current that the timeline gives.
- **Nothing is guessed.** An undecided stretch lists just the choices that could be the real one.
- **The stretches cover the session.** They have no gap, overlap or needless break, however often
  the clocks change.
- **The reasons are true.** They mention each element that prices the dimension, up to the last one
  that could win, and each later one that matches.
- **The bill agrees with the report.** Each billed kWh and second is on exactly one line, at its
  stretch's price, and the flat fee is billed once. Only `step_size` adds more, by less than one step.
- **The money adds up.** Each cost is its quantity times its price, rounded to four decimals, and VAT
  is added to that. The totals are the sums of the lines, bounded by `min_price` and then by
  `max_price`. They're undecided just if a line is.
- **The cents add up too.** Each total goes to its nearest cent, and no cost moves by a cent or more.
  Before any limit, the lines still add up to the totals, counting any `Rounding` line. Every cost
  has its nearest cent if those add up.

The proofs trust Stet's libraries for the calendar and the time zones. They don't show that the
program finishes, or that it never panics. `stet prove --list-claims` lists exactly what they say.

The rest is only tested.

- **Reading the two files** is tested with examples and generated values. That includes a bill's
  exact price being the one that the tariff writes, and what's refused.
- **The printed report and bill** are read back for 3,000 drawn sessions, and compared with two
  separate models, which call none of the program's code. The bill in cents is compared with the one
  at four decimals.
- **Which costs miss their nearest cent** is compared with a search of every rounding, for 4,000
  drawn lists of costs. One may move by almost a cent, as from 1.2399 to 1.23.
- **The warnings** are compared with a model's for 3,000 drawn sessions. Those for unknown fields are
  checked on 300 drawn tariffs, and those for the tariff's dates by examples.
- **A refusal's advice** is followed each time that any zone's clocks go back from 1800 to 2039.
- **The options, the exit codes and the largest amounts** are tested by examples.

The proofs and the models share one reading of OCPI, which hasn't been compared with another
implementation. To check it all, run `stet prove --thorough` and `stet test --thorough --scripts`.
