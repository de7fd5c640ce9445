// Reads an OCPI 2.2.1 Tariff object. Only the fields that bear on the explanation are required.

import decimal
import json { Node }
import time
import zone { Zone }
import ./money { Price, Vat, price_places }
import ./restrictions {
  Amount, Quantity, Restriction, SecondOfDay, Weekday, amount_places, max_amount,
}
import ./tariffs {
  Component, Dimension, Element, PriceLimit, Rate, StepSize, Tariff, UnknownFields,
}

const tariff_fields: [Str] = [
  "country_code", "party_id", "id", "currency", "type", "tariff_alt_text", "tariff_alt_url",
  "min_price", "max_price", "elements", "start_date_time", "end_date_time", "energy_mix",
  "last_updated",
]

// What only a bill needs is read, and may be refused, only if `is_for_bill`.
pub fn parse(source: [u8], is_for_bill: Bool = false) -> Tariff {
  document = json.parse(source)
  elements =
    document.at("elements").list(min_items: 1, f: element => read_element(element, is_for_bill))
  (min_price, max_price) = if is_for_bill {
    read_price_limits(document.root())
  } else {
    (none, none)
  }

  Tariff {
    currency: document.at("currency").text(3, 3),
    elements,
    valid_from: read_date_time(document.at("start_date_time")),
    valid_until: read_date_time(document.at("end_date_time")),
    has_price_limits: document.at("min_price").has_value() or document.at("max_price").has_value(),
    min_price,
    max_price,
    unknown_fields: fields_other_than(tariff_fields, document.root()),
  }
}

fn fields_other_than(known: [Str], node: Node) -> UnknownFields {
  node.entries().filter_map(member => if known.has(member.name) { none } else { copy member.name })
}

fn read_price_limits(tariff: Node) -> (PriceLimit?, PriceLimit?) {
  min_price = read_price_limit(tariff.at("min_price"))
  max_price = read_price_limit(tariff.at("max_price"))
  if min_price is some(low) and max_price is some(high) {
    if low.excl_vat > high.excl_vat {
      fail tariff.at("min_price").error("has an excl_vat above that of max_price")
    }

    if low.incl_vat is some(least) and high.incl_vat is some(most) and least > most {
      fail tariff.at("min_price").error("has an incl_vat above that of max_price")
    }
  }

  (min_price, max_price)
}

fn read_price_limit(node: Node) -> PriceLimit? {
  if not node.has_value() { return none }
  PriceLimit {
    excl_vat: read_amount(node.at("excl_vat")),
    incl_vat: if node.at("incl_vat").has_value() { read_amount(node.at("incl_vat")) } else { none },
    unknown_fields: fields_other_than(["excl_vat", "incl_vat"], node),
  }
}

// OCPI's timestamps are in UTC, with or without the Z.
fn read_date_time(node: Node) -> Moment? {
  if not node.has_value() { return none }
  some(:unique(moment)) = zone.parse_iso8601(node.text())
      .map(parsed => parsed.moment_in(Zone.new_utc()))
    else fail node.error("must be a timestamp, such as 2027-01-08T16:30:00Z")
  moment
}

fn read_element(node: Node, is_for_bill: Bool) -> Element {
  Element {
    components: node.at("price_components")
      .list(min_items: 1, f: each => read_component(each, is_for_bill)),
    restrictions: read_restrictions(node.at("restrictions")),
    unknown_fields: fields_other_than(["price_components", "restrictions"], node),
  }
}

fn read_component(node: Node, is_for_bill: Bool) -> Component {
  name = node.at("type").text()
  dimension = Dimension.all.first_where(each => each.ocpi_name == name)
    else fail node.at("type").error("must be ENERGY, TIME, PARKING_TIME or FLAT")
  :number(price) = node.at("price").value() else fail node.at("price").error("must be a number")
  Component {
    dimension,
    price,
    rate: if is_for_bill { read_rate(node, price) } else { none },
    unknown_fields: fields_other_than(["type", "price", "vat", "step_size"], node),
  }
}

fn read_rate(component: Node, written_price: Str) -> Rate {
  price = exact_price(written_price) else fail component.at("price")
    .error("must be from -100000000000 to 100000000000, with at most 20 decimal places")

  Rate {
    price,
    vat: read_vat(component.at("vat")),
    step_size: read_step_size(component.at("step_size")),
  }
}

// Node.decimal stops at 18 digits, and a price may have 32.
fn exact_price(written: Str) -> Price? {
  number = try decimal.split(written)
  (digits, exponent) = number.significant()
  zeros = exponent + price_places
  if zeros < 0 { return none }

  var units: i128 = 0
  for digit in digits.bytes {
    units = try (try units.checked_mul(10)).checked_add(digit - '0')
  }

  for _ in 0..zeros { units = try units.checked_mul(10) }
  Price.of(if number.is_negative { -units } else { units })
}

fn read_vat(node: Node) -> Vat? {
  if not node.has_value() { return none }
  percent = read_amount(node)

  // As with a kWh limit, a number of many digits may be in quotes.
  Vat { percent, written: node.as_text() else node.as_written() }
}

fn read_step_size(node: Node) -> StepSize {
  if not node.has_value() { return 0 }
  if node.as_text() is not none { fail node.error("must be a number") }
  node.decimal(0, tariffs.max_step_size, 0)
}

fn read_amount(node: Node) -> Amount { node.decimal(0, max_amount, amount_places) }

fn read_restrictions(node: Node) -> List<Restriction> {
  var found = List<Restriction>()
  if not node.has_value() { return found }

  start = node.at("start_time")
  end = node.at("end_time")
  if start.has_value() or end.has_value() {
    found.push(:hours(read_time_of_day(start), read_time_of_day(end)))
  }

  for member in node.entries() {
    if not member.value.has_value() { continue }
    if read_restriction(member.name, member.value) is some(restriction) { found.push(restriction) }
  }

  found
}

// Returns none for a member that isn't a restriction by itself.
fn read_restriction(name: Str, node: Node) -> Restriction? {
  for quantity in Quantity.all {
    if name == quantity.lower_name { return :at_least(quantity, read_limit(quantity, node)) }
    if name == quantity.upper_name { return :below(quantity, read_limit(quantity, node)) }
  }

  match name {
    "start_time" | "end_time" => none
    "day_of_week" => {
      days = node.list(f: day => read_weekday(day))
      if days.is_empty() { none } else { :weekdays(days) }
    }
    "reservation" => match node.as_text() {
      some("RESERVATION" | "RESERVATION_EXPIRES") => :reservation
      else => fail node.error("must be RESERVATION or RESERVATION_EXPIRES")
    }
    else => :unsupported(name)
  }
}

// A missing start is the start of the day, and a missing end is its end. Both are 00:00.
fn read_time_of_day(node: Node) -> SecondOfDay {
  if not node.has_value() { return 0 }
  text = node.text()
  parsed = if text.size == "HH:MM".size { time.TimeOfDay.parse(text) } else { none }
  clock = parsed else fail node.error("must be a time from 00:00 to 23:59")
  clock.hour * 3600 + clock.minute * 60
}

fn read_weekday(node: Node) -> Weekday {
  name = node.text()
  Weekday.all.first_where(day => day.name.upper_ascii() == name)
    else fail node.error("must be a day in capitals, such as MONDAY")
}

fn read_limit(quantity: Quantity, node: Node) -> Int {
  match quantity {
    :date => {
      date = time.Date.parse(node.text()) else fail node.error("must be a date, such as 2027-01-08")
      date.day_number()
    }
    :duration => node.decimal(0, Int.max_value(), 0)
    :energy | :power | :current => read_amount(node)
  }
}
