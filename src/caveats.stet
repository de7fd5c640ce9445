// What a reader should know before comparing the report with a bill.

import ./restrictions { Restriction }
import ./sessions { Session }
import ./tariffs { Dimension, Element, Tariff }
import ./wording

// These are true of every report.
pub const general: List<Text> = [
  "For each dimension, the first element that prices it and whose restrictions all hold wins.",
  "Between readings, energy is taken to flow steadily, so amounts and times there are estimates.",
  "Power is the average between two readings, unless the timeline gives it.",
  "A flat fee is billed once for a session, and not once for each stretch.",
]

// This follows them, except under a bill.
pub const left_out =
  "Prices exclude VAT. Taxes, reservations, step_size rounding and totals are left out."

pub fn warnings(tariff: Tariff, session: Session, is_for_bill: Bool = false) -> List<Text> {
  var found = List<Text>()
  if tariff.valid_from is some(from) and session.began < from {
    found.push(
      "the session begins before the tariff's start_date_time, so another tariff may apply"
    )
  }

  if tariff.valid_until is some(until) and session.moment_at(session.end().second) > until {
    found.push("the session ends after the tariff's end_date_time, so another tariff may apply")
  }

  if tariff.has_price_limits and not is_for_bill {
    found.push("the tariff's min_price or max_price may change the total, and is left out")
  }

  for position, element in tariff.elements {
    for oddity in oddities(element) { found.push("{wording.element(position)} {oddity}") }
  }

  found
}

// What the tariff's author may not have meant, and other programs may read differently.
fn oddities(element: Element) -> List<Text> {
  var found = List<Text>()
  for dimension in Dimension.all {
    if element.components.count(component => component.dimension == dimension) > 1 {
      found.push("has more than one {dimension.ocpi_name} price, and only the first is used")
    }
  }

  if element.restrictions.any(restriction => is_empty_hours(restriction)) {
    found.push("has the same start_time and end_time, which is read as never")
  }

  for name in element.unknown_fields {
    found.push("has an unknown field {wording.quoted(name)}, which is ignored")
  }

  found
}

fn is_empty_hours(restriction: Restriction) -> Bool {
  restriction is :hours(start, end) and start == end and end != 0
}
