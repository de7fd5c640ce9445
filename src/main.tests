// These tests run the real main on a simulated machine.
import server/scenarios { CommandResult, run_command }
import ./samples { component, element, element_of, evening, friday, reading }

// Runs the command on a machine that has just these two files, named "tariff" and "session".
fn explain(
  tariff: Str,
  session: Str,
  options: Str = "",
  operands: Str = "tariff session",
) -> CommandResult {
  files: [(Str, [u8])] = [("tariff", tariff), ("session", session)]
  var ran = CommandResult { exit_code: 0 }
  scenarios.run(main, autostart: false, files: files, () => {
    ran = run_command("{options} {operands}")
  })

  ran
}

const bill_notes = """

  Notes
    For each dimension, the first element that prices it and whose restrictions all hold wins.
    Between readings, energy is taken to flow steadily, so amounts and times there are estimates.
    Power is the average between two readings, unless the timeline gives it.
    A flat fee is billed once for a session, and not once for each stretch.

  """

const report_notes = bill_notes
  + "  Prices exclude VAT. Taxes, reservations, step_size rounding and totals are left out.\n"

// It has most kinds of restriction.
fn good_tariff() -> Text {
  samples.tariff([
    element(
      "ENERGY",
      "0.45",
      `"start_time": "07:00", "end_time": "18:00", "day_of_week": ["FRIDAY"]`,
    ),
    element("ENERGY", "0.30", `"max_kwh": 20, "start_date": "2027-01-01", "min_power": 3.7`),
    element("PARKING_TIME", "2.00", `"min_duration": 9000, "max_current": 32`),
  ])
}

fn bad_tariff() -> Text {
  samples.tariff([element("ENERGY", "1", `"end_time": "6pm"`)])
}

// The command line

test "a missing file or operand exits with 2" with scenarios {
  expect explain(good_tariff(), evening(), operands: "tariff none")
    == CommandResult { exit_code: 2, stderr: "explain-tariff: none: no such file or folder\n" }
  expect explain(good_tariff(), evening(), operands: "tariff").exit_code == 2
  expect explain(good_tariff(), evening(), "--help", operands: "").stdout.contains("TARIFF SESSION")
}

test "--cents without --bill is a wrong command line, whatever the files hold" with scenarios {
  ran = match each(0..3) {
    0 => explain(good_tariff(), evening(), "--cents")
    1 => explain(good_tariff(), evening(), "--brief --cents")
    else => explain(bad_tariff(), evening(), operands: "tariff session --cents")
  }

  expect (ran.exit_code, ran.stdout) == (2, "")
  expect ran.stderr.contains("--cents needs --bill")
}

// The report

test "it prints the report" with scenarios {
  ran = explain(good_tariff(), evening())
  expect (ran.exit_code, ran.stderr) == (0, "")
  expect ran.stdout.contains(
    "18:00:00 to 18:49:05 (charging for 49m 5s, 11 to 20 kWh)\n    0.30 EUR"
  )
}

test "--brief leaves out the reasons and the notes" with scenarios {
  full = explain(good_tariff(), evening()).stdout
  expect full.contains("      - element 1 applies")
  (sections, notes) = full.cut_text("\nNotes\n")
  expect notes is some(text) and text.contains("Taxes, reservations")
  expect explain(good_tariff(), evening(), "--brief").stdout.lines()
    == sections.lines().filter(line => not line.starts_with("      - "))
}

test "a reading may have the zone's offset, or be in UTC" with scenarios {
  session = samples.timeline([
    reading("2027-10-31 02:30+02:00", "0", "charging"),
    reading("2027-10-31 02:30+01:00", "11", "parking"),
    reading("2027-10-31T02:00:00Z", "11", "charging"),
    reading("2027-10-31T03:00:00+00:00", "22", "ended"),
  ])

  ran = explain(samples.tariff([element("ENERGY", "0.25")]), session, "--brief")
  expect (ran.exit_code, ran.stderr) == (0, "")
  expect ran.stdout.lines()[..9].join("\n") == """
    Session: Sun 2027-10-31 02:30:00+02:00 to 04:00:00+01:00 (2h 30m, 22 kWh)

    Energy
      Sun 2027-10-31 02:30:00+02:00 to 02:30:00+01:00 (charging for 1h, 0 to 11 kWh)
        0.25 EUR per kWh, from element 1
      Sun 2027-10-31 02:30:00+01:00 to 03:00:00+01:00 (parking for 30m, at 11 kWh)
        0.25 EUR per kWh, from element 1 (not billed while parking)
      Sun 2027-10-31 03:00:00+01:00 to 04:00:00+01:00 (charging for 1h, 11 to 22 kWh)
        0.25 EUR per kWh, from element 1
    """
}

test "stretches break at midnight, and where the clocks skip a start_time" with scenarios {
  tariff = samples.tariff([
    element(
      "ENERGY",
      "0.10",
      `"start_date": "2027-03-28", "start_time": "02:00", "end_time": "03:30"`,
    ),
    element("ENERGY", "0.20", `"day_of_week": ["SATURDAY"], "start_time": "22:00"`),
    element("ENERGY", "0.40"),
    element("PARKING_TIME", "2.00", `"min_duration": 18000`),
  ])

  session = samples.timeline([
    reading("2027-03-27 23:00", "0", "charging"),
    reading("2027-03-28 04:00", "20", "parking"),
    reading("2027-03-28 06:00", "20", "ended"),
  ])

  report = """
    Session: Sat 2027-03-27 23:00:00+01:00 to Sun 2027-03-28 06:00:00+02:00 (6h, 20 kWh)

    Energy
      Sat 2027-03-27 23:00:00+01:00 to Sun 2027-03-28 00:00:00+01:00 (charging for 1h, 0 to 5 kWh)
        0.20 EUR per kWh, from element 2
          - element 1 doesn't apply: the time is outside 02:00-03:30, and the date is before 2027-03-28
          - element 2 applies: the time is within 22:00-24:00, and the day is Saturday
          - element 3 matches for some or all of this stretch, but comes later in the list
      Sun 2027-03-28 00:00:00+01:00 to 03:00:00+02:00 (charging for 2h, 5 to 15 kWh)
        0.40 EUR per kWh, from element 3
          - element 1 doesn't apply: the time is outside 02:00-03:30
          - element 2 doesn't apply: the time is outside 22:00-24:00, and the day isn't Saturday
          - element 3 applies: it has no restrictions
      Sun 2027-03-28 03:00:00+02:00 to 03:30:00+02:00 (charging for 30m, 15 to 17.5 kWh)
        0.10 EUR per kWh, from element 1
          - element 1 applies: the time is within 02:00-03:30, and the date is on or after 2027-03-28
          - element 3 matches for some or all of this stretch, but comes later in the list
      Sun 2027-03-28 03:30:00+02:00 to 04:00:00+02:00 (charging for 30m, 17.5 to 20 kWh)
        0.40 EUR per kWh, from element 3
          - element 1 doesn't apply: the time is outside 02:00-03:30
          - element 2 doesn't apply: the time is outside 22:00-24:00, and the day isn't Saturday
          - element 3 applies: it has no restrictions
      Sun 2027-03-28 04:00:00+02:00 to 06:00:00+02:00 (parking for 2h, at 20 kWh)
        0.40 EUR per kWh, from element 3 (not billed while parking)
          - element 1 doesn't apply: the time is outside 02:00-03:30
          - element 2 doesn't apply: the time is outside 22:00-24:00, and the day isn't Saturday
          - element 3 applies: it has no restrictions

    Charging time
      Sat 2027-03-27 23:00:00+01:00 to Sun 2027-03-28 04:00:00+02:00 (charging for 4h, 0 to 20 kWh)
        Unpriced
          - no element has a price of type TIME
      Sun 2027-03-28 04:00:00+02:00 to 06:00:00+02:00 (parking for 2h, at 20 kWh)
        Unpriced (not billed while parking)
          - no element has a price of type TIME

    Parking time
      Sat 2027-03-27 23:00:00+01:00 to Sun 2027-03-28 04:00:00+02:00 (charging for 4h, 0 to 20 kWh)
        Unpriced (not billed while charging)
          - element 4 doesn't apply: the session has lasted under 5h
      Sun 2027-03-28 04:00:00+02:00 to 05:00:00+02:00 (parking for 1h, at 20 kWh)
        Unpriced
          - element 4 doesn't apply: the session has lasted under 5h
      Sun 2027-03-28 05:00:00+02:00 to 06:00:00+02:00 (parking for 1h, at 20 kWh)
        2.00 EUR per hour, from element 4
          - element 4 applies: the session has lasted at least 5h

    Flat fee
      Sat 2027-03-27 23:00:00+01:00 to Sun 2027-03-28 06:00:00+02:00 (6h, 0 to 20 kWh)
        Unpriced
          - no element has a price of type FLAT

    """
  expect explain(tariff, session) == CommandResult { exit_code: 0, stdout: report + report_notes }
}

test "it explains restrictions that fail in turn, a stretch under a second and a reservation"
    with scenarios {
  tariff = samples.tariff([
    element("ENERGY", "0.10", `"max_kwh": 5, "min_duration": 2700`),
    element("FLAT", "2.50", `"reservation": "RESERVATION"`),
    element_of(
      [component("TIME", "9", `"step_size": 1`), component("TIME", "8", `"step_size": 1`)],
      `"min_kwh": 5.001, "max_kwh": 5.002`,
    ),
  ])

  session = friday([("17:00", "0", "charging"), ("18:00", "10", "ended")])
  report = """
    Session: Fri 2027-01-08 17:00:00 to 18:00:00 (1h, 10 kWh)
    Warning: element 3 has more than one TIME price, and only the first is used

    Energy
      Fri 2027-01-08 17:00:00 to 18:00:00 (charging for 1h, 0 to 10 kWh)
        Unpriced
          - element 1 doesn't apply: at each moment, either the energy used is at least 5 kWh, or the session has lasted under 45m

    Charging time
      Fri 2027-01-08 17:00:00 to 17:30:00 (charging for 30m, 0 to 5.001 kWh)
        Unpriced
          - element 3 doesn't apply: the energy used is under 5.001 kWh
      Fri 2027-01-08 17:30:00 to 17:30:00 (charging for under 1s, 5.001 to 5.002 kWh)
        9 EUR per hour, from element 3
          - element 3 applies: the energy used is at least 5.001 kWh, and the energy used is under 5.002 kWh
      Fri 2027-01-08 17:30:00 to 18:00:00 (charging for 30m, 5.002 to 10 kWh)
        Unpriced
          - element 3 doesn't apply: the energy used is at least 5.002 kWh

    Parking time
      Fri 2027-01-08 17:00:00 to 18:00:00 (charging for 1h, 0 to 10 kWh)
        Unpriced (not billed while charging)
          - no element has a price of type PARKING_TIME

    Flat fee
      Fri 2027-01-08 17:00:00 to 18:00:00 (1h, 0 to 10 kWh)
        Unpriced
          - element 2 doesn't apply: it prices a reservation

    """
  expect explain(tariff, session) == CommandResult { exit_code: 0, stdout: report + report_notes }
}

// The bill

test "--bill prints a bill in place of the dimensions, and drops the last note" with scenarios {
  terms = `"vat": 21, "step_size": 1`
  tariff = samples.tariff([
    element_of([component("ENERGY", "0.45", terms)], `"start_time": "07:00", "end_time": "18:00"`),
    element_of([component("ENERGY", "0.25", terms)], `"min_kwh": 16.5`),
    element_of([component("ENERGY", "0.30", terms), component("FLAT", "0.50", terms)]),
    element_of(
      [component("PARKING_TIME", "2.00", `"vat": 21, "step_size": 300`)],
      `"min_duration": 9000, "day_of_week": ["FRIDAY", "SATURDAY"]`,
    ),
  ])

  readings = [
    ("17:00", "1200", "charging"),
    ("19:00", "1222", "parking"),
    ("20:00", "1222", "ended"),
  ]
  bill = """
    Session: Fri 2027-01-08 17:00:00 to 20:00:00 (3h, 22 kWh)

    Bill
      Energy: 11 kWh at 0.45 EUR per kWh, from element 1: 4.9500 (5.9895 with 21% VAT)
      Energy: 5.5 kWh at 0.30 EUR per kWh, from element 3: 1.6500 (1.9965 with 21% VAT)
      Energy: 5.5 kWh at 0.25 EUR per kWh, from element 2: 1.3750 (1.6638 with 21% VAT)
      Charging time: 2h unpriced
      Parking time: 30m unpriced
      Parking time: 30m at 2.00 EUR per hour, from element 4: 1.0000 (1.2100 with 21% VAT)
      Flat fee: 0.50 EUR per session, from element 3: 0.5000 (0.6050 with 21% VAT)
      Total: 9.4750 EUR (11.4648 with VAT)

    """
  (options, stdout) = each(("--bill", bill + bill_notes), ("--bill --brief", bill + ""))
  expect explain(tariff, friday(readings), options) == CommandResult { exit_code: 0, stdout }
}

test "a bill applies min_price in place of warning of it, and keeps the other warnings"
    with scenarios {
  tariff = samples.tariff(
    [
      `{"price_components": [{"type": "ENERGY", "price": 0.25, "vat": 10, "step_size": 1}], "id": "a"}`,
    ],
    `, "min_price": {"excl_vat": 0.50}`,
  )

  stdout = """
    Session: Fri 2027-01-08 09:00:00 to 09:05:00 (5m, 1 kWh)
    Warning: element 1 has an unknown field "id", which is ignored

    Bill
      Energy: 1 kWh at 0.25 EUR per kWh, from element 1: 0.2500 (0.2750 with 10% VAT)
      Charging time: 5m unpriced
      Flat fee: unpriced
      Before min_price: 0.2500 EUR (0.2750 with VAT)
      Total: 0.5000 EUR (VAT unknown)

    """
  readings = [("09:00", "0", "charging"), ("09:05", "1", "ended")]
  expect explain(tariff, friday(readings), "--bill --brief")
    == CommandResult { exit_code: 0, stdout }
}

test "a bill shows its totals before each limit that changes them" with scenarios {
  tariff = samples.tariff(
    [element_of([component("ENERGY", "1.00", `"vat": 20, "step_size": 1`)])],
    `, "min_price": {"excl_vat": 1, "incl_vat": 13}, "max_price": {"excl_vat": 9}`,
  )

  session = friday([("17:00", "0", "charging"), ("18:00", "10", "ended")])
  stdout = """
    Session: Fri 2027-01-08 17:00:00 to 18:00:00 (1h, 10 kWh)

    Bill
      Energy: 10 kWh at 1.00 EUR per kWh, from element 1: 10.0000 (12.0000 with 20% VAT)
      Charging time: 1h unpriced
      Flat fee: unpriced
      Before min_price: 10.0000 EUR (12.0000 with VAT)
      Before max_price: 10.0000 EUR (13.0000 with VAT)
      Total: 9.0000 EUR (VAT unknown)

    """
  expect explain(tariff, session, "--bill --brief") == CommandResult { exit_code: 0, stdout }
}

test "--cents shows the bill in cents, wherever it comes among the options" with scenarios {
  terms = `"vat": 21, "step_size": 1`
  tariff = samples.tariff([
    element_of([component("FLAT", "0.35", terms)]),
    element_of(
      [component("ENERGY", "0.2893", terms)],
      `"start_time": "23:00", "end_time": "07:00"`,
    ),
    element_of([component("ENERGY", "0.4132", terms)]),
    element_of(
      [component("PARKING_TIME", "2.4793", `"vat": 21, "step_size": 300`)],
      `"start_time": "08:00", "end_time": "22:00", "min_duration": 14400`,
    ),
  ])

  session = samples.timeline([
    reading("2027-01-08 18:12:41", "15234.112", "charging"),
    reading("2027-01-08 23:47:10", "15277.700", "parking"),
    reading("2027-01-09 09:21:33", "15277.700", "ended"),
  ])

  bill = """
    Session: Fri 2027-01-08 18:12:41 to Sat 2027-01-09 09:21:33 (15h 8m 52s, 43.588 kWh)

    Bill
      Energy: 37.4415 kWh at 0.4132 EUR per kWh, from element 3: 15.47 (18.72 with 21% VAT)
      Energy: 6.1465 kWh at 0.2893 EUR per kWh, from element 2: 1.78 (2.15 with 21% VAT)
      Charging time: 5h 34m 29s unpriced
      Parking time: 8h 12m 50s unpriced
      Parking time: 1h 21m 33s at 2.4793 EUR per hour, from element 4: 3.37 (4.08 with 21% VAT)
      Parking time: 3m 27s for step_size at 2.4793 EUR per hour, from element 4: 0.14 (0.17 with 21% VAT)
      Flat fee: 0.35 EUR per session, from element 1: 0.35 (0.42 with 21% VAT)
      Total: 21.11 EUR (25.54 with VAT)

    """
  (options, stdout) = each(
    ("--bill --cents", bill + bill_notes),
    ("--bill --cents --brief", bill + ""),
    ("--cents --brief --bill", bill + ""),
  )

  expect explain(tariff, session, options) == CommandResult { exit_code: 0, stdout }
}

test "with --cents, a cost gives way so that the lines add up" with scenarios {
  terms = `"vat": 21, "step_size": 1`
  tariff = samples.tariff([
    element_of([
      component("ENERGY", "0.25", terms),
      component("TIME", "0.507", terms),
      component("FLAT", "0.356", terms),
    ]),
  ])

  session = friday([("17:00", "0", "charging"), ("18:00", "10.1", "ended")])
  stdout = """
    Session: Fri 2027-01-08 17:00:00 to 18:00:00 (1h, 10.1 kWh)

    Bill
      Energy: 10.1 kWh at 0.25 EUR per kWh, from element 1: 2.52 (3.06 with 21% VAT)
      Charging time: 1h at 0.507 EUR per hour, from element 1: 0.51 (0.61 with 21% VAT)
      Flat fee: 0.356 EUR per session, from element 1: 0.36 (0.43 with 21% VAT)
      Total: 3.39 EUR (4.10 with VAT)

    """
  expect explain(tariff, session, "--bill --cents --brief")
    == CommandResult { exit_code: 0, stdout }
}

test "with --cents, a cent that no cost can take is shown as Rounding" with scenarios {
  tariff = samples.tariff([
    element_of([
      component("ENERGY", "0.30", `"vat": 21, "step_size": 1`),
      component("FLAT", "-3.205", `"step_size": 1`),
    ]),
  ])

  session = friday([("17:00", "0", "charging"), ("18:00", "10", "ended")])
  stdout = """
    Session: Fri 2027-01-08 17:00:00 to 18:00:00 (1h, 10 kWh)

    Bill
      Energy: 10 kWh at 0.30 EUR per kWh, from element 1: 3.00 (3.63 with 21% VAT)
      Charging time: 1h unpriced
      Flat fee: -3.205 EUR per session, from element 1: -3.21 (no VAT)
      Rounding: 0.00 (0.01 with VAT)
      Total: -0.21 EUR (0.43 with VAT)

    """
  expect explain(tariff, session, "--bill --cents --brief")
    == CommandResult { exit_code: 0, stdout }
}

// Warnings

test "a session outside the tariff's dates gets warnings, whatever is in their brackets"
    with scenarios {
  tariff = samples.tariff(
    [element("ENERGY", "0.30")],
    `, "start_date_time": "2027-01-08T17:00:01+01:00[Asia/Tokyo]", "end_date_time": "2027-01-08T16:59:59Z"`,
  )

  session = friday([("17:00", "0", "charging"), ("18:00", "10", "ended")])
  stdout = """
    Session: Fri 2027-01-08 17:00:00 to 18:00:00 (1h, 10 kWh)
    Warning: the session begins before the tariff's start_date_time, so another tariff may apply
    Warning: the session ends after the tariff's end_date_time, so another tariff may apply

    Bill
      Energy: 10 kWh at 0.30 EUR per kWh, from element 1: 3.0000 (no VAT)
      Charging time: 1h unpriced
      Flat fee: unpriced
      Total: 3.0000 EUR (3.0000 with VAT)

    """
  expect explain(tariff, session, "--bill --brief") == CommandResult { exit_code: 0, stdout }
}

test "a tariff's and an element's unknown fields are ignored, with a warning" with scenarios {
  elements: List<Text> = [
    `{"name": null, "price_components": [{"type": "ENERGY", "price": 0.40}],`
      + `"restrictions": {"start_time": "09:00", "end_time": "09:00"}, "max_kwh": 5}`,
    `{"price_components": [{"type": "ENERGY", "price": 0.45}],`
      + `"restriction": {"start_time": "07:00", "end_time": "18:00"}}`,
    element("ENERGY", "0.25"),
  ]

  session = samples.timeline([
    reading("2027-01-08 23:00", "0", "charging"),
    reading("2027-01-09 01:00", "22", "ended"),
  ])

  tariff = samples.tariff(elements, `, "id": "night", "operator_note": "new"`)
  ran = explain(tariff, session, each("--brief", ""))
  expect (ran.exit_code, ran.stderr) == (0, "")
  expect ran.stdout.lines()[..10].join("\n") == """
    Session: Fri 2027-01-08 23:00:00 to Sat 2027-01-09 01:00:00 (2h, 22 kWh)
    Warning: the tariff has an unknown field "operator_note", which is ignored
    Warning: element 1 has the same start_time and end_time, which is read as never
    Warning: element 1 has an unknown field "name", which is ignored
    Warning: element 1 has an unknown field "max_kwh", which is ignored
    Warning: element 2 has an unknown field "restriction", which is ignored

    Energy
      Fri 2027-01-08 23:00:00 to Sat 2027-01-09 01:00:00 (charging for 2h, 0 to 22 kWh)
        0.45 EUR per kWh, from element 2
    """
}

test "a misplaced or misspelled field gets a warning, a limit's only on a bill" with scenarios {
  tariff = """
    \{"currency": "EUR", "country_code": "NL", "party_id": "EXA", "id": "7", "type": "REGULAR",
     "tariff_alt_text": [\{"language": "en", "text": "Night saver"}],
     "tariff_alt_url": "https://example.com/7",
     "max_price": \{"excl_vat": 50, "inclVat": 60.5}, "minPrice": \{"excl_vat": 5},
     "energy_mix": \{"is_green_energy": true}, "last_updated": "2027-01-01T00:00:00Z",
     "elements": [
      \{"price_components": [
        \{"type": "ENERGY", "price": 0.20, "restrictions": \{"start_time": "22:00", "end_time": "06:00"},
         "VAT": 21, "step_size": 1}], "name": "night"},
      \{"price_components": [
        \{"type": "ENERGY", "price": 0.40, "vat": 21, "step_size": 1},
        \{"type": "FLAT", "price": 1, "stepSize": null, "step_size": 1}]}]}
    """
  bill = """
    Session: Fri 2027-01-08 17:00:00 to 18:00:00 (1h, 10 kWh)
    Warning: the tariff has an unknown field "minPrice", which is ignored
    Warning: the tariff's max_price has an unknown field "inclVat", which is ignored
    Warning: element 1 has an unknown field "name", which is ignored
    Warning: element 1 has an unknown field "restrictions" in its ENERGY price, which is ignored
    Warning: element 1 has an unknown field "VAT" in its ENERGY price, which is ignored
    Warning: element 2 has an unknown field "stepSize" in its FLAT price, which is ignored

    Bill
      Energy: 10 kWh at 0.20 EUR per kWh, from element 1: 2.0000 (no VAT)
      Charging time: 1h unpriced
      Flat fee: 1 EUR per session, from element 2: 1.0000 (no VAT)
      Total: 3.0000 EUR (3.0000 with VAT)

    """
  report = """
    Session: Fri 2027-01-08 17:00:00 to 18:00:00 (1h, 10 kWh)
    Warning: the tariff's min_price or max_price may change the total, and is left out
    Warning: the tariff has an unknown field "minPrice", which is ignored
    Warning: element 1 has an unknown field "name", which is ignored
    Warning: element 1 has an unknown field "restrictions" in its ENERGY price, which is ignored
    Warning: element 1 has an unknown field "VAT" in its ENERGY price, which is ignored
    Warning: element 2 has an unknown field "stepSize" in its FLAT price, which is ignored

    Energy
      Fri 2027-01-08 17:00:00 to 18:00:00 (charging for 1h, 0 to 10 kWh)
        0.20 EUR per kWh, from element 1

    Charging time
      Fri 2027-01-08 17:00:00 to 18:00:00 (charging for 1h, 0 to 10 kWh)
        Unpriced

    Parking time
      Fri 2027-01-08 17:00:00 to 18:00:00 (charging for 1h, 0 to 10 kWh)
        Unpriced (not billed while charging)

    Flat fee
      Fri 2027-01-08 17:00:00 to 18:00:00 (1h, 0 to 10 kWh)
        1 EUR per session, from element 2

    """
  (options, stdout) = each(("--bill --brief", bill), ("--brief", report))
  expect explain(tariff, friday([("17:00", "0", "charging"), ("18:00", "10", "ended")]), options)
    == CommandResult { exit_code: 0, stdout }
}

test "a coarse meter that doubles the bill gets a warning" with scenarios {
  elements = [element("ENERGY", "0.30", `"max_power": 22`), element("ENERGY", "0.60")]
  stdout = """
    Session: Fri 2027-01-08 17:00:00 to 18:00:00 (1h, 11 kWh)
    Warning: the average power keeps crossing 22 kW, so the meter may be too coarse: give kw

    Bill
      Energy: 11 kWh at 0.60 EUR per kWh, from element 2: 6.6000 (no VAT)
      Charging time: 1h unpriced
      Flat fee: unpriced
      Total: 6.6000 EUR (6.6000 with VAT)

    """
  session = samples.steady_hour(kw: 11, seconds_apart: 10)
  expect explain(samples.tariff(elements), session, "--bill --brief")
    == CommandResult { exit_code: 0, stdout }
}

test "each power limit that's crossed three times gets one warning, lowest first" with scenarios {
  tariff = samples.tariff([
    element("ENERGY", "0.60", `"min_power": 22`),
    element("ENERGY", "0.40", `"min_power": 11.0`),
    element("ENERGY", "0.35", `"min_power": 7.40, "max_power": 11`),
    element("ENERGY", "0.30"),
  ])

  // The averages are 4, 12, 4, 11, 30, 11 and 20 kW. Then comes the given 60, and 20 again.
  session = samples.timeline([
    reading("2027-01-08 17:00", "0", "charging"),
    reading("2027-01-08 17:30", "2", "charging"),
    reading("2027-01-08 18:00", "8", "charging"),
    reading("2027-01-08 18:30", "10", "charging"),
    reading("2027-01-08 19:00", "15.5", "charging"),
    reading("2027-01-08 19:30", "30.5", "charging"),
    reading("2027-01-08 20:00", "36", "charging"),
    reading("2027-01-08 20:30", "46", "charging", `, "kw": 60`),
    reading("2027-01-08 21:00", "76", "charging"),
    reading("2027-01-08 21:30", "86", "ended"),
  ])

  stdout = """
    Session: Fri 2027-01-08 17:00:00 to 21:30:00 (4h 30m, 86 kWh)
    Warning: the average power keeps crossing 7.4 kW, so the meter may be too coarse: give kw
    Warning: the average power keeps crossing 11 kW, so the meter may be too coarse: give kw

    Bill
      Energy: 4 kWh at 0.30 EUR per kWh, from element 4: 1.2000 (no VAT)
      Energy: 37 kWh at 0.40 EUR per kWh, from element 2: 14.8000 (no VAT)
      Energy: 45 kWh at 0.60 EUR per kWh, from element 1: 27.0000 (no VAT)
      Charging time: 4h 30m unpriced
      Flat fee: unpriced
      Total: 43.0000 EUR (43.0000 with VAT)

    """
  expect explain(tariff, session, "--bill --brief") == CommandResult { exit_code: 0, stdout }
}

// A reservation fee, and fees and prices that depend on the power.
fn by_power() -> Text {
  samples.tariff([
    element("FLAT", "2.50", `"reservation": "RESERVATION"`),
    element("FLAT", "1", `"max_power": 22`),
    element("PARKING_TIME", "6", `"min_power": 50`),
    element("ENERGY", "0.50", `"min_power": 22`),
    element("FLAT", "2"),
  ])
}

test "a bill warns of a reservation, and of prices that parking may decide" with scenarios {
  readings = [
    ("17:00", "0", "parking"),
    ("17:00:20", "0", "charging"),
    ("18:00", "50", "parking"),
    ("18:30", "50", "ended"),
  ]

  bill = """
    Session: Fri 2027-01-08 17:00:00 to 18:30:00 (1h 30m, 50 kWh)
    Warning: element 1 prices a reservation, which the bill leaves out
    Warning: element 2 limits power or current, which are 0 while parking unless the timeline gives them
    Warning: element 3 limits power or current, which are 0 while parking unless the timeline gives them

    Bill
      Energy: 50 kWh at 0.50 EUR per kWh, from element 4: 25.0000 (no VAT)
      Charging time: 59m 40s unpriced
      Parking time: 30m 20s unpriced
      Flat fee: 1 EUR per session, from element 2: 1.0000 (no VAT)
      Total: 26.0000 EUR (26.0000 with VAT)

    """
  expect explain(by_power(), friday(readings), "--bill")
    == CommandResult { exit_code: 0, stdout: bill + bill_notes }
}

test "a report on a session without parking warns of neither" with scenarios {
  session = samples.timeline([
    reading("2027-01-08 17:00+01:00[Europe/Amsterdam]", "0", "charging"),
    reading("2027-01-08T17:00:00Z[UTC]", "50", "ended"),
  ])

  stdout = """
    Session: Fri 2027-01-08 17:00:00 to 18:00:00 (1h, 50 kWh)

    Energy
      Fri 2027-01-08 17:00:00 to 18:00:00 (charging for 1h, 0 to 50 kWh)
        0.50 EUR per kWh, from element 4

    Charging time
      Fri 2027-01-08 17:00:00 to 18:00:00 (charging for 1h, 0 to 50 kWh)
        Unpriced

    Parking time
      Fri 2027-01-08 17:00:00 to 18:00:00 (charging for 1h, 0 to 50 kWh)
        6 EUR per hour, from element 3 (not billed while charging)

    Flat fee
      Fri 2027-01-08 17:00:00 to 18:00:00 (1h, 0 to 50 kWh)
        2 EUR per session, from element 5

    """
  expect explain(by_power(), session, "--brief") == CommandResult { exit_code: 0, stdout }
}

// Refusals

test "a mistake in a file is reported with its place" with scenarios {
  expect explain(bad_tariff(), evening()) == CommandResult {
    exit_code: 1,
    stderr: "explain-tariff: tariff: elements[0].restrictions.end_time: must be a time from 00:00 to 23:59\n",
  }

  expect explain(good_tariff(), "") == CommandResult {
    exit_code: 1,
    stderr: "explain-tariff: session: must be JSON, but is empty\n",
  }
}

test "a bad VAT rate is refused with --bill, and only then" with scenarios {
  tariff = samples.tariff(
    [
      element("ENERGY", "0.40", `"max_kwh": 50`),
      element_of([component("ENERGY", "0.30", `"vat": "21%", "step_size": 1`)]),
    ],
    `, "max_price": {"excl_vat": 30}`,
  )

  refusal = "explain-tariff: tariff: elements[1].price_components[0].vat: must be a number\n"
  stdout = """
    Session: Fri 2027-01-08 09:00:00 to 10:00:00 (1h, 11 kWh)
    Warning: the tariff's min_price or max_price may change the total, and is left out

    Energy
      Fri 2027-01-08 09:00:00 to 10:00:00 (charging for 1h, 0 to 11 kWh)
        0.40 EUR per kWh, from element 1

    Charging time
      Fri 2027-01-08 09:00:00 to 10:00:00 (charging for 1h, 0 to 11 kWh)
        Unpriced

    Parking time
      Fri 2027-01-08 09:00:00 to 10:00:00 (charging for 1h, 0 to 11 kWh)
        Unpriced (not billed while charging)

    Flat fee
      Fri 2027-01-08 09:00:00 to 10:00:00 (1h, 0 to 11 kWh)
        Unpriced

    """
  (options, expected) = each(
    ("--bill", CommandResult { exit_code: 1, stderr: refusal }),
    ("--bill --cents", CommandResult { exit_code: 1, stderr: refusal }),
    ("--brief", CommandResult { exit_code: 0, stdout }),
  )

  readings = [("09:00", "0", "charging"), ("10:00", "11", "ended")]
  expect explain(tariff, friday(readings), options) == expected
}

test "a reading with an offset that isn't the zone's is refused" with scenarios {
  (from, to, wrong) = each(
    ("2027-07-08 17:00+01:00", "2027-07-08 19:00", 0),
    ("2027-01-08 16:00", "2027-01-08 17:00-18:00", 1),
  )

  session = samples.timeline([reading(from, "0", "charging"), reading(to, "22", "ended")])
  expect explain(samples.tariff([element("ENERGY", "0.25")]), session) == CommandResult {
    exit_code: 1,
    stderr: "explain-tariff: session: readings[{wrong}].at: has an offset that the time zone doesn't have at that moment\n",
  }
}

test "a time that happens twice is refused with its two offsets" with scenarios {
  session = samples.timeline(
    [reading("2027-11-07 01:30", "0", "charging"), reading("2027-11-07 03:00", "10", "ended")],
    "America/New_York",
  )

  expect explain(samples.tariff([element("ENERGY", "0.30")]), session) == CommandResult {
    exit_code: 1,
    stderr: "explain-tariff: session: readings[0].at: happens twice as the clocks go back, so add its offset, -04:00 or -05:00\n",
  }
}

test "a time that the clocks skip is refused" with scenarios {
  session = samples.timeline([
    reading("2027-03-28 01:00", "0", "charging"),
    reading("2027-03-28 02:30", "10", "ended"),
  ])

  expect explain(samples.tariff([element("ENERGY", "0.30")]), session) == CommandResult {
    exit_code: 1,
    stderr: "explain-tariff: session: readings[1].at: doesn't exist, because the clocks skip it\n",
  }
}

test "if an offset has seconds, a time that happens twice is refused with both in UTC"
    with scenarios {
  session = samples.timeline(
    [reading("1883-11-18 12:01", "0", "charging"), reading("1883-11-18 14:00", "10", "ended")],
    "America/New_York",
  )

  expect explain(samples.tariff([element("ENERGY", "0.30")]), session) == CommandResult {
    exit_code: 1,
    stderr: "explain-tariff: session: readings[0].at: happens twice as the clocks go back, so write it in UTC, 1883-11-18T16:57:02.000Z or 1883-11-18T17:01:00.000Z\n",
  }
}

test "a time that names another zone in brackets is refused" with scenarios {
  session = samples.timeline([
    reading("2027-01-08 17:00+01:00[Asia/Tokyo]", "0", "charging"),
    reading("2027-01-08 18:00", "10", "ended"),
  ])

  expect explain(samples.tariff([element("ENERGY", "0.30")]), session) == CommandResult {
    exit_code: 1,
    stderr: "explain-tariff: session: readings[0].at: can only have UTC or the time_zone in brackets\n",
  }
}
