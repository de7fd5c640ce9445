// What a reader should know before comparing the report with a bill.

import ./rates { PriceLimit, RatedTariff }
import ./restrictions { Restriction }
import ./sessions { Interval, Session }
import ./tariffs { Dimension, Element, Tariff, UnknownFields }
import ./wording

// These are true of every report.
pub const general: List<Text> = [
  "For each dimension, the first element that prices it and whose restrictions all hold wins.",
  "Between readings, energy is taken to flow steadily, so amounts and times there are estimates.",
  "Power is the average between two readings, unless the timeline gives it.",
  "A flat fee is billed once for a session, and not once for each stretch.",
]

// This follows them, except under a bill.
pub const left_out =
  "Prices exclude VAT. Taxes, reservations, step_size rounding and totals are left out."

pub fn report_warnings(tariff: Tariff, session: Session) -> List<Text> {
  has_parking = session.has_parking()
  about_validity(tariff, session)
    + about_limits_left_out(tariff)
    + about_unknown_fields("the tariff", tariff.unknown_fields)
    + about_each_element(tariff, element => oddities(element, has_parking))
    + about_crossings(tariff, session)
}

// A bill applies the price limits, so it points out their unknown fields, where a report only says
// that they're left out. It has no reasons, so it also warns of reservations.
pub fn bill_warnings(rated: RatedTariff, session: Session) -> List<Text> {
  tariff = rated.tariff
  has_parking = session.has_parking()
  about_validity(tariff, session)
    + about_unknown_fields("the tariff", tariff.unknown_fields)
    + about_limit("min_price", rated.min_price)
    + about_limit("max_price", rated.max_price)
    + about_each_element(tariff, element => oddities(element, has_parking) + reservation(element))
    + about_crossings(tariff, session)
}

fn about_validity(tariff: Tariff, session: Session) -> List<Text> {
  var found = List<Text>()
  if tariff.valid_from is some(from) and session.began < from {
    found.push(
      "the session begins before the tariff's start_date_time, so another tariff may apply"
    )
  }

  if tariff.valid_until is some(until) and session.moment_at(session.end().second) > until {
    found.push("the session ends after the tariff's end_date_time, so another tariff may apply")
  }

  found
}

fn about_limits_left_out(tariff: Tariff) -> List<Text> {
  if not tariff.has_price_limits { return [] }
  ["the tariff's min_price or max_price may change the total, and is left out"]
}

fn about_limit(name: Str, given: PriceLimit?) -> List<Text> {
  limit = given else return []
  about_unknown_fields("the tariff's {name}", limit.unknown_fields)
}

fn about_unknown_fields(owner: Str, names: UnknownFields) -> List<Text> {
  names.map(name => "{owner} {unknown_field(name)}")
}

// Each remark is put after its element's name.
fn about_each_element(tariff: Tariff, remarks: fn(Element) -> List<Text>) -> List<Text> {
  var found = List<Text>()
  for position, element in tariff.elements {
    name = wording.element(position)
    for remark in remarks(element) { found.push("{name} {remark}") }
  }

  found
}

fn about_crossings(tariff: Tariff, session: Session) -> List<Text> {
  often_crossed(tariff, session).map(limit => {
    "the average power keeps crossing {wording.amount(limit)} kW, so the meter may be too coarse: give kw"
  })
}

// What the tariff's author may not have meant, and other programs may read differently.
fn oddities(element: Element, has_parking: Bool) -> List<Text> {
  var found = List<Text>()
  for dimension in Dimension.all {
    if element.components.count(component => component.dimension == dimension) > 1 {
      found.push("has more than one {dimension.ocpi_name} price, and only the first is used")
    }
  }

  if element.restrictions.any(restriction => is_empty_hours(restriction)) {
    found.push("has the same start_time and end_time, which is read as never")
  }

  for name in element.unknown_fields { found.push(unknown_field(name)) }
  for component in element.components {
    for name in component.unknown_fields {
      found.push(unknown_field(name, " in its {component.dimension.ocpi_name} price"))
    }
  }

  if has_parking and is_swayed_by_parking(element) {
    found.push("limits power or current, which are 0 while parking unless the timeline gives them")
  }

  found
}

fn reservation(element: Element) -> List<Text> {
  if not element.restrictions.has(:reservation) { return [] }
  ["prices a reservation, which the bill leaves out"]
}

fn unknown_field(name: Str, place: Str = "") -> Text {
  "has an unknown field {wording.quoted(name)}{place}, which is ignored"
}

fn is_empty_hours(restriction: Restriction) -> Bool {
  restriction is :hours(start, end) and start == end and end != 0
}

// Only these two dimensions are billed while parking.
fn is_swayed_by_parking(element: Element) -> Bool {
  element.components.any(component => component.dimension is :parking_time | :flat_fee)
    and element.restrictions.any(restriction => {
      restriction is :at_least(:power | :current, _) | :below(:power | :current, _)
    })
}

// A car that speeds up and then slows down crosses a limit twice, so it takes more to raise a
// doubt.
const suspect_crossings = 3

// The tariff's limits on power that the average keeps crossing, lowest first.
fn often_crossed(tariff: Tariff, session: Session) -> List<Int> {
  changes = changes_of_average(session)
  power_limits(tariff).filter(limit => {
    changes.count(((before, after)) => (before < limit) != (after < limit)) >= suspect_crossings
  })
}

fn power_limits(tariff: Tariff) -> List<Int> {
  claim every limit: Int { result.has(limit) == has_power_limit(tariff, limit) }
  claim every i in 1..result.size { result[i - 1] < result[i] }

  var limits =
    tariff.elements.flat_map(element => element.restrictions.filter_map(each => power_limit(each)))
  limits.sort()
  limits.dedup()
  limits
}

fn power_limit(restriction: Restriction) -> Int? {
  if restriction is :at_least(:power, limit) | :below(:power, limit) { limit } else { none }
}

spec fn has_power_limit(tariff: Tariff, limit: Int) -> Bool {
  any element in tariff.elements {
    element.restrictions.has(:at_least(:power, limit))
      or element.restrictions.has(:below(:power, limit))
  }
}

// The average before and after each reading at which it changes. The legs of one interval have the
// same power, so a change of clocks adds nothing.
fn changes_of_average(session: Session) -> List<(Int, Int)> {
  var changes = List<(Int, Int)>()
  for i in 1..session.legs.size {
    before = charging_average(session.legs[i - 1].interval) else continue
    after = charging_average(session.legs[i].interval) else continue
    if before != after { changes.push((before, after)) }
  }

  changes
}

// Returns none while parking, or if the timeline gives the power.
fn charging_average(interval: Interval) -> Int? {
  if interval.activity == :charging and not interval.is_power_given { interval.power } else { none }
}
