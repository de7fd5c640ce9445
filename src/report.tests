// Examples of how the report is laid out. report_checks compares it with the model.
import ./printed { read_section, report_of }
import ./samples { element, evening, reading, timeline }

fn report_for(elements: [Text], session: Text, is_brief: Bool = true) -> Text {
  report_of(samples.tariff(elements), session, is_brief)
}

fn charging(from: Str, to: Str, kwh: Str) -> Text {
  timeline([reading(from, "0", "charging"), reading(to, kwh, "ended")])
}

test "each dimension has its own stretches" {
  elements = [
    element("ENERGY", "0.45", `"end_time": "18:00"`),
    element("PARKING_TIME", "2.00"),
    element("TIME", "1", `"min_current": 32`),
    element("FLAT", "0.50"),
  ]

  expect report_for(elements, evening()) == """
    Session: Fri 2027-01-08 17:00:00 to 20:00:00 (3h, 22 kWh)

    Energy
      Fri 2027-01-08 17:00:00 to 18:00:00 (charging for 1h, 0 to 11 kWh)
        0.45 EUR per kWh, from element 1
      Fri 2027-01-08 18:00:00 to 19:00:00 (charging for 1h, 11 to 22 kWh)
        Unpriced
      Fri 2027-01-08 19:00:00 to 20:00:00 (parking for 1h, at 22 kWh)
        Unpriced (not billed while parking)

    Charging time
      Fri 2027-01-08 17:00:00 to 19:00:00 (charging for 2h, 0 to 22 kWh)
        Undecided: 1 EUR per hour if element 3 applies, or else unpriced
      Fri 2027-01-08 19:00:00 to 20:00:00 (parking for 1h, at 22 kWh)
        Unpriced (not billed while parking)

    Parking time
      Fri 2027-01-08 17:00:00 to 19:00:00 (charging for 2h, 0 to 22 kWh)
        2.00 EUR per hour, from element 2 (not billed while charging)
      Fri 2027-01-08 19:00:00 to 20:00:00 (parking for 1h, at 22 kWh)
        2.00 EUR per hour, from element 2

    Flat fee
      Fri 2027-01-08 17:00:00 to 20:00:00 (3h, 0 to 22 kWh)
        0.50 EUR per session, from element 4

    """
}

test "times have their offsets if the clocks change, and an end on another day has its date" {
  report =
    report_for([element("FLAT", "1")], charging("2027-10-30 23:00", "2027-10-31 02:00+01:00", "8"))
  expect report.lines()[0]
    == "Session: Sat 2027-10-30 23:00:00+02:00 to Sun 2027-10-31 02:00:00+01:00 (4h, 8 kWh)"
}

test "times have no offsets if the zone only changes its name" {
  // That night, Turkey's summer time became its standard time.
  session = charging("2016-09-06 22:00", "2016-09-07 04:00", "8")
    .replace("Europe/Amsterdam", "Europe/Istanbul")
  expect report_for([element("FLAT", "1")], session).lines()[0]
    == "Session: Tue 2016-09-06 22:00:00 to Wed 2016-09-07 04:00:00 (6h, 8 kWh)"
}

test "a local time is shown as it is, even if UTC is outside the years 0 to 9999" {
  elements = [element("FLAT", "1")]
  east =
    charging("0000-01-01 00:00", "0000-01-01 12:00", "1").replace("Europe/Amsterdam", "Asia/Tokyo")
  expect report_for(elements, east).lines()[0]
    == "Session: Sat 0000-01-01 00:00:00 to 12:00:00 (12h, 1 kWh)"

  west = charging("9999-12-31 12:00", "9999-12-31 23:59", "1")
    .replace("Europe/Amsterdam", "America/Los_Angeles")
  expect report_for(elements, west).lines()[0]
    == "Session: Fri 9999-12-31 12:00:00 to 23:59:00 (11h 59m, 1 kWh)"
}

test "a stretch that's shorter than a second is still shown" {
  elements = [element("ENERGY", "9", `"min_kwh": 5.001, "max_kwh": 5.002`)]
  expect report_for(elements, charging("2027-01-08 17:00", "2027-01-08 18:00", "10"))
    .contains("17:30:00 to 17:30:00 (charging for under 1s, 5.001 to 5.002 kWh)\n    9 EUR per kWh")
}

test "the smallest session is shown exactly, in the tariff's currency" {
  tariff = samples.tariff([element("ENERGY", "3.10")]).replace("EUR", "NOK")
  session = charging("2027-01-08 17:00:00", "2027-01-08 17:00:01", "0.0001")
  expect report_of(tariff, session).lines()[..5].join("\n") == """
    Session: Fri 2027-01-08 17:00:00 to 17:00:01 (1s, 0.0001 kWh)

    Energy
      Fri 2027-01-08 17:00:00 to 17:00:01 (charging for 1s, 0 to 0.0001 kWh)
        3.10 NOK per kWh, from element 1
    """
}

test "the reasons come under each price" {
  elements = [element("ENERGY", "0.45", `"end_time": "17:00"`), element("ENERGY", "0.30")]
  report =
    report_for(elements, charging("2027-01-08 17:00", "2027-01-08 18:00", "10"), is_brief: false)
  expect report.lines()[2..12].join("\n") == """
    Energy
      Fri 2027-01-08 17:00:00 to 18:00:00 (charging for 1h, 0 to 10 kWh)
        0.30 EUR per kWh, from element 2
          - element 1 doesn't apply: the time is outside 00:00-17:00
          - element 2 applies: it has no restrictions

    Charging time
      Fri 2027-01-08 17:00:00 to 18:00:00 (charging for 1h, 0 to 10 kWh)
        Unpriced
          - no element has a price of type TIME
    """
}

test "of two prices for one dimension, the first is shown" {
  components =
    `{"type": "TIME", "price": 1}, {"type": "FLAT", "price": 2}, {"type": "FLAT", "price": 3}`
  expect report_for([`{"price_components": [` + components + "]}"], evening())
    .ends_with("    2 EUR per session, from element 1\n")
}

test "even a brief report has its warnings, at the top" {
  elements = [element("TIME", "1", `"start_time": "10:00", "end_time": "10:00"`)]
  expect report_for(elements, evening()).lines()[1]
    == "Warning: element 1 has the same start_time and end_time, which is read as never"
}

test "an undecided stretch shows each price that may apply" {
  elements = [
    element("ENERGY", "0.20", `"max_current": 16`),
    element("ENERGY", "0.35", `"max_current": 32`),
    element("ENERGY", "0.50"),
  ]

  report =
    report_for(elements, charging("2027-01-08 17:00", "2027-01-08 19:00", "22"), is_brief: false)
  expect read_section(report, "Energy")[0].lines.join("\n") == """
    Undecided: 0.20 EUR per kWh if element 1 applies, or else 0.35 EUR per kWh if element 2 applies, or else 0.50 EUR per kWh, from element 3
    - element 1 may apply, but the timeline doesn't give the current that max_current needs
    - element 2 may apply, but the timeline doesn't give the current that max_current needs
    - element 3 applies otherwise: it has no restrictions
    """
}

test "an undecided stretch breaks where the price behind the doubt changes" {
  elements = [
    element("ENERGY", "0.10", `"max_current": 6`),
    element("ENERGY", "0.45", `"end_time": "18:00"`),
    element("ENERGY", "0.30"),
  ]

  report = report_for(elements, charging("2027-01-08 17:00", "2027-01-08 19:00", "22"))
  expect read_section(report, "Energy").map(stretch => stretch.end) == [3600, 7200]
}

test "a limit of 0 A leaves no doubt, even if the timeline gives no current" {
  (limit, expected) = each(
    (`"min_current": 0`, "0.20 EUR per kWh, from element 1"),
    (`"max_current": 0`, "0.50 EUR per kWh, from element 2"),
  )

  report = report_for([element("ENERGY", "0.20", limit), element("ENERGY", "0.50")], evening())
  expect read_section(report, "Energy")[0].lines == [expected]
}

// The car charges from 17:00 to 19:00, and the timeline gives no current.
fn report_without_amps(elements: [Text], is_brief: Bool = false) -> Text {
  report_for(elements, charging("2027-01-08 17:00", "2027-01-08 19:00", "22"), is_brief)
}

// A section of the report, with the minute at which each stretch ends in place of its heading.
fn outline(report: Str, title: Str) -> Text {
  read_section(report, title)
    .map(stretch => "until {stretch.end / 60}\n{stretch.lines.join("\n")}")
    .join("\n")
}

test "tiers that cover every current don't end in unpriced" {
  elements = [
    element("ENERGY", "0.25", `"max_current": 32`),
    element("ENERGY", "0.35", `"min_current": 32`),
  ]
  expect outline(report_without_amps(elements, is_brief: true), "Energy") == """
    until 120
    Undecided: 0.25 EUR per kWh if element 1 applies, or else 0.35 EUR per kWh if element 2 applies
    """
}

test "a choice that no current leads to isn't listed, and makes no break" {
  report = report_without_amps([
    element("ENERGY", "0.25", `"max_current": 32`),
    element("ENERGY", "0.20", `"max_current": 16`),
    element("ENERGY", "0.35", `"min_current": 32`),
    element("ENERGY", "0.45", `"start_time": "07:00", "end_time": "18:00"`),
    element("ENERGY", "0.30"),
  ])

  expect outline(report, "Energy") == """
    until 120
    Undecided: 0.25 EUR per kWh if element 1 applies, or else 0.35 EUR per kWh if element 3 applies
    - element 1 may apply, but the timeline doesn't give the current that max_current needs
    - element 2 can't win at any current
    - element 3 may apply, but the timeline doesn't give the current that min_current needs
    - element 4 matches for some or all of this stretch, but comes later in the list
    - element 5 matches for some or all of this stretch, but comes later in the list
    """
}

test "a gap between tiers leads to a later element, or to no price" {
  elements = [
    element("ENERGY", "0.25", `"max_current": 32`),
    element("ENERGY", "0.35", `"min_current": 32, "start_time": "07:00", "end_time": "18:00"`),
    element("ENERGY", "0.30"),
    element("TIME", "1.00", `"max_current": 16`),
    element("TIME", "2.00", `"min_current": 32`),
  ]

  report = report_without_amps(elements, is_brief: true)
  expect outline(report, "Energy") == """
    until 60
    Undecided: 0.25 EUR per kWh if element 1 applies, or else 0.35 EUR per kWh if element 2 applies
    until 120
    Undecided: 0.25 EUR per kWh if element 1 applies, or else 0.30 EUR per kWh, from element 3
    """
  expect outline(report, "Charging time") == """
    until 120
    Undecided: 1.00 EUR per hour if element 4 applies, or else 2.00 EUR per hour if element 5 applies, or else unpriced
    """
}

test "a single choice isn't a doubt, and an unsupported restriction shuts out no later choice" {
  report = report_without_amps([
    element("ENERGY", "0.20", `"min_current": 32, "max_current": 16`),
    element("ENERGY", "0.30"),
    element("TIME", "1.00", `"max_current": 32, "members_only": true`),
    element("TIME", "2.00", `"min_current": 32`),
    element("FLAT", "0.50", `"min_current": 16, "max_current": 16`),
  ])

  expect outline(report, "Energy") == """
    until 120
    0.30 EUR per kWh, from element 2
    - element 1 can't win at any current
    - element 2 applies: it has no restrictions
    """
  expect outline(report, "Charging time") == """
    until 120
    Undecided: 1.00 EUR per hour if element 3 applies, or else 2.00 EUR per hour if element 4 applies, or else unpriced
    - element 3 may apply, but the timeline doesn't give the current that max_current needs, and its restriction "members_only" isn't supported
    - element 4 may apply, but the timeline doesn't give the current that min_current needs
    """
  expect outline(report, "Flat fee") == "until 120\nUnpriced\n- element 5 can't win at any current"
}
