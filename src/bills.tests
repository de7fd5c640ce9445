// These tests read the bill as it's printed.
import ./report
import ./samples { component, element, element_of, evening, reading, timeline }
import ./session_json
import ./tariff_json

// All that follows the session's line and the warnings.
fn bill_of(elements: [Text], session: Text = evening(), more: Str = "") -> Text {
  tariff = tariff_json.parse(samples.tariff(elements, more), is_for_bill: true)
  printed = report.write_bill(tariff, session_json.parse(session), is_brief: true)
  lines = (printed.cut_text("\nBill\n").1 else panic("there's a bill")).lines()
  lines.map(line => line.trim()).join("\n")
}

// Readings of Friday 2027-01-08, each with its time, its kWh and its state.
fn friday(readings: [(Str, Str, Str)]) -> Text {
  timeline(readings.map(((at, kwh, state)) => reading("2027-01-08 {at}", kwh, state)))
}

test "a line is rounded once, and not for each of its stretches" {
  elements = [element("ENERGY", "0", `"min_kwh": 1, "max_kwh": 2`), element("ENERGY", "0.00005")]
  expect bill_of(elements, friday([("17:00", "0", "charging"), ("18:00", "3", "ended")])) == """
    Energy: 2 kWh at 0.00005 EUR per kWh, from element 2: 0.0001 (no VAT)
    Energy: 1 kWh at 0 EUR per kWh, from element 1: 0.0000 (no VAT)
    Charging time: 1h unpriced
    Flat fee: unpriced
    Total: 0.0001 EUR (0.0001 with VAT)
    """
}

test "a refund that rounds to nothing has no sign" {
  expect bill_of([element_of([component("FLAT", "-4e-5", `"vat": 21.0`)])]).ends_with("""
    Flat fee: -4e-5 EUR per session, from element 1: 0.0000 (0.0000 with 21.0% VAT)
    Total: 0.0000 EUR (0.0000 with VAT)
    """)
}

test "of two prices for one dimension, the first is billed with its own VAT" {
  components = [component("FLAT", "1", `"vat": 9`), component("FLAT", "2", `"vat": 21`)]
  expect bill_of([element_of(components)]).ends_with("Total: 1.0000 EUR (1.0900 with VAT)")
}

test "an undecided flat fee leaves the total undecided" {
  expect bill_of([element("FLAT", "1", `"max_current": 16`), element("ENERGY", "0.50")]) == """
    Energy: 22 kWh at 0.50 EUR per kWh, from element 2: 11.0000 (no VAT)
    Charging time: 2h unpriced
    Parking time: 1h unpriced
    Flat fee: undecided
    Total: undecided
    """
}
