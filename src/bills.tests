// These tests read the bill as it's printed.
import ./printed { bill_of, bill_section }
import ./samples { component, element, element_of, evening, friday, reading, timeline }

// All that follows the session's line and the warnings.
fn bill_lines(
  elements: [Text],
  session: Text = evening(),
  more: Str = "",
  is_in_cents: Bool = false,
) -> Text {
  bill_section(bill_of(samples.tariff(elements, more), session, is_in_cents: is_in_cents))
    .join("\n")
}

test "a line is rounded once, and not for each of its stretches" {
  elements = [element("ENERGY", "0", `"min_kwh": 1, "max_kwh": 2`), element("ENERGY", "0.00005")]
  expect bill_lines(elements, friday([("17:00", "0", "charging"), ("18:00", "3", "ended")])) == """
    Energy: 2 kWh at 0.00005 EUR per kWh, from element 2: 0.0001 (no VAT)
    Energy: 1 kWh at 0 EUR per kWh, from element 1: 0.0000 (no VAT)
    Charging time: 1h unpriced
    Flat fee: unpriced
    Total: 0.0001 EUR (0.0001 with VAT)
    """
}

test "a refund that rounds to nothing has no sign" {
  expect bill_lines([element_of([component("FLAT", "-4e-5", `"vat": 21.0`)])]).ends_with("""
    Flat fee: -4e-5 EUR per session, from element 1: 0.0000 (0.0000 with 21.0% VAT)
    Total: 0.0000 EUR (0.0000 with VAT)
    """)
}

test "of two prices for one dimension, the first is billed with its own VAT" {
  components = [component("FLAT", "1", `"vat": 9`), component("FLAT", "2", `"vat": 21`)]
  expect bill_lines([element_of(components)]).ends_with("Total: 1.0000 EUR (1.0900 with VAT)")
}

test "an undecided flat fee leaves the total undecided" {
  expect bill_lines([element("FLAT", "1", `"max_current": 16`), element("ENERGY", "0.50")]) == """
    Energy: 22 kWh at 0.50 EUR per kWh, from element 2: 11.0000 (no VAT)
    Charging time: 2h unpriced
    Parking time: 1h unpriced
    Flat fee: undecided
    Total: undecided
    """
}

test "step_size rounds all priced energy together, and parking time in place of charging time" {
  elements = [
    element_of(
      [component("ENERGY", "0.20", `"vat": 21, "step_size": 1000`)],
      `"end_time": "17:00"`,
    ),
    element_of([
      component("ENERGY", "0.27", `"vat": 21, "step_size": 500`),
      component("TIME", "1.00", `"vat": 5.5, "step_size": 600`),
    ]),
    element_of([component("PARKING_TIME", "2.00", `"step_size": 900`)], `"end_time": "17:30"`),
  ]

  session = friday([
    ("16:30", "100", "charging"),
    ("17:00", "104.3", "charging"),
    ("17:22", "105.4", "parking"),
    ("17:41", "105.4", "ended"),
  ])

  expect bill_lines(elements, session) == """
    Energy: 4.3 kWh at 0.20 EUR per kWh, from element 1: 0.8600 (1.0406 with 21% VAT)
    Energy: 1.1 kWh at 0.27 EUR per kWh, from element 2: 0.2970 (0.3594 with 21% VAT)
    Energy: 0.1 kWh for step_size at 0.27 EUR per kWh, from element 2: 0.0270 (0.0327 with 21% VAT)
    Charging time: 52m at 1.00 EUR per hour, from element 2: 0.8667 (0.9144 with 5.5% VAT)
    Parking time: 8m at 2.00 EUR per hour, from element 3: 0.2667 (no VAT)
    Parking time: 11m unpriced
    Parking time: 7m for step_size at 2.00 EUR per hour, from element 3: 0.2333 (no VAT)
    Flat fee: unpriced
    Total: 2.5507 EUR (2.8471 with VAT)
    """
}

test "the step is that of the last priced stretch, which needn't be the last line's" {
  elements = [
    element_of(
      [
        component("ENERGY", "-0.01235", `"vat": 0, "step_size": 0`),
        component("TIME", "0.60", `"vat": 0, "step_size": 60`),
      ],
      `"start_time": "13:00", "end_time": "14:00"`,
    ),
    element_of([component("FLAT", "2.00", `"vat": 21, "step_size": 0`)], `"min_duration": 7200`),
    element_of([component("FLAT", "0.75", `"vat": 21, "step_size": 0`)], `"min_kwh": 0.1`),
    element_of([
      component("ENERGY", "0.30", `"vat": 21, "step_size": 1`),
      component("TIME", "1.20", `"vat": 21, "step_size": 900`),
    ]),
  ]

  session = friday([
    ("12:30", "0", "charging"),
    ("13:00", "3.5", "charging"),
    ("14:00", "10.5", "charging"),
    ("14:40", "15.0004", "parking"),
    ("15:00", "15.0004", "ended"),
  ])

  expect bill_lines(elements, session) == """
    Energy: 8.0004 kWh at 0.30 EUR per kWh, from element 4: 2.4001 (2.9041 with 21% VAT)
    Energy: 7 kWh at -0.01235 EUR per kWh, from element 1: -0.0865 (-0.0865 with 0% VAT)
    Energy: 0.0006 kWh for step_size at 0.30 EUR per kWh, from element 4: 0.0002 (0.0002 with 21% VAT)
    Charging time: 1h 10m at 1.20 EUR per hour, from element 4: 1.4000 (1.6940 with 21% VAT)
    Charging time: 1h at 0.60 EUR per hour, from element 1: 0.6000 (0.6000 with 0% VAT)
    Charging time: 5m for step_size at 1.20 EUR per hour, from element 4: 0.1000 (0.1210 with 21% VAT)
    Parking time: 20m unpriced
    Flat fee: 0.75 EUR per session, from element 3: 0.7500 (0.9075 with 21% VAT)
    Total: 5.1638 EUR (6.1403 with VAT)
    """
}

test "priced parking stops charging time being stepped, even if it's free or has no step" {
  time = element_of([component("TIME", "1", `"step_size": 7000`)])
  parking = element_of([component("PARKING_TIME", "0", `"step_size": null`)])
  expect not bill_lines([time, parking]).contains("step_size")

  // Here the price of parking is never billed.
  expect bill_lines([time, parking], friday([("17:00", "0", "charging"), ("18:00", "3", "ended")]))
    .contains("Charging time: 56m 40s for step_size at 1 EUR per hour")
}

test "a flat fee is never stepped" {
  expect bill_lines([element_of([component("FLAT", "2", `"step_size": 5`)])]).ends_with("""
    Flat fee: 2 EUR per session, from element 1: 2.0000 (no VAT)
    Total: 2.0000 EUR (2.0000 with VAT)
    """)
}

fn tiers_and_parking() -> List<Text> {
  [
    element_of([component("ENERGY", "0.25", `"vat": 21, "step_size": 1000`)], `"max_current": 32`),
    element_of([component("ENERGY", "0.35", `"vat": 21, "step_size": 1000`)], `"min_current": 32`),
    element_of([component("PARKING_TIME", "3.00", `"vat": 21, "step_size": 900`)]),
  ]
}

test "an undecided bill has no step and no limit" {
  session = timeline([
    reading("2027-01-08 09:00", "0", "charging", `, "amps": 16`),
    reading("2027-01-08 10:00", "3.7", "charging"),
    reading("2027-01-08 11:00", "11", "parking"),
    reading("2027-01-08 11:10", "11", "ended"),
  ])

  limit = `, "min_price": {"excl_vat": 20.00, "incl_vat": 24.20}`
  expect bill_lines(tiers_and_parking(), session, limit) == """
    Energy: 3.7 kWh at 0.25 EUR per kWh, from element 1: 0.9250 (1.1193 with 21% VAT)
    Energy: 7.3 kWh undecided
    Charging time: 2h unpriced
    Parking time: 10m at 3.00 EUR per hour, from element 3: 0.5000 (0.6050 with 21% VAT)
    Flat fee: unpriced
    Total: undecided
    """
}

test "a limit bounds each total by itself" {
  session = timeline([
    reading("2027-01-08 09:00", "0", "charging", `, "amps": 48`),
    reading("2027-01-08 11:30", "27.2", "charging"),
    reading("2027-01-08 11:35", "27.2", "ended"),
  ])

  limit = `, "max_price": {"excl_vat": 10.00, "incl_vat": 11.00}`
  expect bill_lines(tiers_and_parking(), session, limit) == """
    Energy: 27.2 kWh at 0.35 EUR per kWh, from element 2: 9.5200 (11.5192 with 21% VAT)
    Energy: 0.8 kWh for step_size at 0.35 EUR per kWh, from element 2: 0.2800 (0.3388 with 21% VAT)
    Charging time: 2h 35m unpriced
    Flat fee: unpriced
    Before max_price: 9.8000 EUR (11.8580 with VAT)
    Total: 9.8000 EUR (11.0000 with VAT)
    """
}

// What follows a flat fee of 10 EUR, which is 12 with VAT.
fn totals_with(min_price: Str, max_price: Str) -> Text {
  fee = element_of([component("FLAT", "10", `"vat": 20`)])
  bill = bill_lines([fee], more: ", \"min_price\": {min_price}, \"max_price\": {max_price}")
  bill.lines()[4..].join("\n")
}

test "a limit that changes nothing adds no line, and leaves the VAT known" {
  limit = each("null", `{"excl_vat": 10}`, `{"excl_vat": 10, "incl_vat": 12}`)
  expect totals_with(limit, limit) == "Total: 10.0000 EUR (12.0000 with VAT)"
}

test "both limits may change a total, min_price first" {
  expect totals_with(`{"excl_vat": 1, "incl_vat": 13}`, `{"excl_vat": 9}`) == """
    Before min_price: 10.0000 EUR (12.0000 with VAT)
    Before max_price: 10.0000 EUR (13.0000 with VAT)
    Total: 9.0000 EUR (VAT unknown)
    """
}

test "unknown VAT stays unknown" {
  expect totals_with(`{"excl_vat": 11}`, `{"excl_vat": 11, "incl_vat": 11}`) == """
    Before min_price: 10.0000 EUR (12.0000 with VAT)
    Total: 11.0000 EUR (VAT unknown)
    """
}

// The bill for an hour of charging.
fn lines_in_cents(elements: [Text], kwh: Str, more: Str = "") -> Text {
  session = friday([("17:00", "0", "charging"), ("18:00", kwh, "ended")])
  bill_lines(elements, session, more, is_in_cents: true)
}

test "in cents, a half goes away from zero, and nothing has no sign" {
  expect lines_in_cents([element_of([component("ENERGY", "0.25", `"vat": 21`)])], "0.5") == """
    Energy: 0.5 kWh at 0.25 EUR per kWh, from element 1: 0.13 (0.15 with 21% VAT)
    Charging time: 1h unpriced
    Flat fee: unpriced
    Total: 0.13 EUR (0.15 with VAT)
    """

  refunds = [
    component("ENERGY", "-0.05", `"step_size": 1`),
    component("TIME", "-0.004", `"step_size": 1`),
  ]
  expect lines_in_cents([element_of(refunds)], "2.5") == """
    Energy: 2.5 kWh at -0.05 EUR per kWh, from element 1: -0.13 (no VAT)
    Charging time: 1h at -0.004 EUR per hour, from element 1: 0.00 (no VAT)
    Flat fee: unpriced
    Total: -0.13 EUR (-0.13 with VAT)
    """

  expect lines_in_cents([element("FLAT", "-0.0049")], "1")
    .ends_with("Total: 0.00 EUR (0.00 with VAT)")
}

test "in cents, VAT isn't worked out again" {
  components = [
    component("ENERGY", "0.333", `"vat": 5.5`),
    component("FLAT", "9", `"step_size": 1`),
  ]
  expect lines_in_cents([element_of(components)], "3") == """
    Energy: 3 kWh at 0.333 EUR per kWh, from element 1: 1.00 (1.05 with 5.5% VAT)
    Charging time: 1h unpriced
    Flat fee: 9 EUR per session, from element 1: 9.00 (no VAT)
    Total: 10.00 EUR (10.05 with VAT)
    """
}

test "in cents, unknown VAT stays unknown" {
  energy = element_of([component("ENERGY", "0.27", `"vat": 21`)])
  expect lines_in_cents([energy], "1.1", `, "min_price": {"excl_vat": 0.8264}`) == """
    Energy: 1.1 kWh at 0.27 EUR per kWh, from element 1: 0.30 (0.36 with 21% VAT)
    Charging time: 1h unpriced
    Flat fee: unpriced
    Before min_price: 0.30 EUR (0.36 with VAT)
    Total: 0.83 EUR (VAT unknown)
    """
}

test "in cents, a Before line stays though it reads the same as the total" {
  energy = element_of([component("ENERGY", "0.50", `"vat": 20`)])
  expect lines_in_cents([energy], "20.004", `, "max_price": {"excl_vat": 10, "incl_vat": 12}`)
    == """
      Energy: 20.004 kWh at 0.50 EUR per kWh, from element 1: 10.00 (12.00 with 20% VAT)
      Charging time: 1h unpriced
      Flat fee: unpriced
      Before max_price: 10.00 EUR (12.00 with VAT)
      Total: 10.00 EUR (12.00 with VAT)
      """
}

test "in cents, an undecided bill has each cost's nearest cent" {
  elements = [
    element_of([component("ENERGY", "0.4132", `"vat": 21`)]),
    element_of([component("TIME", "1.00", `"vat": 21`)], `"max_current": 32`),
  ]

  expect lines_in_cents(elements, "11") == """
    Energy: 11 kWh at 0.4132 EUR per kWh, from element 1: 4.55 (5.50 with 21% VAT)
    Charging time: 1h undecided
    Flat fee: unpriced
    Total: undecided
    """

  // With a total to meet, one of 4.5452 and 0.005 would be rounded down.
  bill = lines_in_cents(elements + [element("FLAT", "0.005")], "11")
  expect bill.contains(": 4.55 (5.50 with 21% VAT)") and bill.contains(": 0.01 (no VAT)")
}

test "in cents, the lines add up to the totals before any limit" {
  components = [
    component("ENERGY", "0.25", `"vat": 21`),
    component("TIME", "0.126", `"vat": 21`),
    component("FLAT", "0.507", `"vat": null`),
  ]

  // The costs are 0.1250 (0.1513), 0.1260 (0.1525) and 0.5070.
  expect lines_in_cents([element_of(components)], "0.5", `, "min_price": {"excl_vat": 1}`) == """
    Energy: 0.5 kWh at 0.25 EUR per kWh, from element 1: 0.12 (0.15 with 21% VAT)
    Charging time: 1h at 0.126 EUR per hour, from element 1: 0.13 (0.15 with 21% VAT)
    Flat fee: 0.507 EUR per session, from element 1: 0.51 (no VAT)
    Before min_price: 0.76 EUR (0.81 with VAT)
    Total: 1.00 EUR (VAT unknown)
    """
}

test "in cents, a cent that no line can take has a line of its own" {
  elements = [element_of([component("ENERGY", "1", `"vat": 21`)]), element("FLAT", "-1.105")]
  expect lines_in_cents(elements, "1") == """
    Energy: 1 kWh at 1 EUR per kWh, from element 1: 1.00 (1.21 with 21% VAT)
    Charging time: 1h unpriced
    Flat fee: -1.105 EUR per session, from element 2: -1.11 (no VAT)
    Rounding: 0.00 (0.01 with VAT)
    Total: -0.11 EUR (0.11 with VAT)
    """
}
