// Reads an OCPI 2.2.1 Tariff object. Only the fields that bear on the explanation are required.

import decimal
import json { Node }
import time
import zone { Zone }
import ./amount_json { read_amount, read_optional_amount }
import ./money { Price, Vat, price_places }
import ./rates { PriceLimit, Rate, RatedTariff, StepSize }
import ./restrictions { Quantity, Restriction, SecondOfDay, Weekday }
import ./tariffs { Component, Dimension, Element, Tariff, UnknownFields }

const tariff_fields: [Str] = [
  "country_code", "party_id", "id", "currency", "type", "tariff_alt_text", "tariff_alt_url",
  "min_price", "max_price", "elements", "start_date_time", "end_date_time", "energy_mix",
  "last_updated",
]

pub fn parse(source: [u8]) -> Tariff {
  document = json.parse(source)
  elements = one_or_more(document.at("elements"), element => {
    read_element(element, one_or_more(element.at("price_components"), each => read_component(each)))
  })

  read_tariff(document.root(), elements)
}

// Also reads, and may refuse, what only a bill needs. Each rate is read with its component, so that
// a mistake in an earlier component is the one that's reported.
pub fn parse_for_bill(source: [u8]) -> RatedTariff {
  document = json.parse(source)
  var all_rates = List<List<Rate>>()
  elements = one_or_more(document.at("elements"), element => {
    var own_rates = List<Rate>()
    components = one_or_more(element.at("price_components"), each => {
      component = read_component(each)
      own_rates.push(read_rate(each, component.price))
      component
    })

    all_rates.push(own_rates)
    read_element(element, components)
  })

  (min_price, max_price) = read_price_limits(document.root())
  tariff = read_tariff(document.root(), elements)
  RatedTariff { tariff, rates: all_rates, min_price, max_price }
}

fn one_or_more<T: Owned>(node: Node, read_item: fn(Node) -> T fails json.Error) -> List<T> {
  node.list(min_items: 1, f: read_item)
}

fn read_tariff(node: Node, take elements: List<Element>) -> Tariff {
  Tariff {
    currency: node.at("currency").text(3, 3),
    elements,
    valid_from: read_date_time(node.at("start_date_time")),
    valid_until: read_date_time(node.at("end_date_time")),
    has_price_limits: node.at("min_price").has_value() or node.at("max_price").has_value(),
    unknown_fields: fields_other_than(tariff_fields, node),
  }
}

fn fields_other_than(known: [Str], node: Node) -> UnknownFields {
  node.entries().filter_map(member => if known.has(member.name) { none } else { copy member.name })
}

fn read_price_limits(tariff: Node) -> (PriceLimit?, PriceLimit?) {
  min_price = read_price_limit(tariff.at("min_price"))
  max_price = read_price_limit(tariff.at("max_price"))
  if min_price is some(low) and max_price is some(high) {
    if low.excl_vat > high.excl_vat {
      fail tariff.at("min_price").error("has an excl_vat above that of max_price")
    }

    if low.incl_vat is some(least) and high.incl_vat is some(most) and least > most {
      fail tariff.at("min_price").error("has an incl_vat above that of max_price")
    }
  }

  (min_price, max_price)
}

fn read_price_limit(node: Node) -> PriceLimit? {
  if not node.has_value() { return none }
  PriceLimit {
    excl_vat: read_amount(node.at("excl_vat")),
    incl_vat: read_optional_amount(node.at("incl_vat")),
    unknown_fields: fields_other_than(["excl_vat", "incl_vat"], node),
  }
}

// OCPI's timestamps are in UTC, with or without the Z.
fn read_date_time(node: Node) -> Moment? {
  if not node.has_value() { return none }
  some(:unique(moment)) = zone.parse_iso8601(node.text())
      .map(parsed => parsed.moment_in(Zone.new_utc()))
    else fail node.error("must be a timestamp, such as 2027-01-08T16:30:00Z")
  moment
}

fn read_element(node: Node, take components: List<Component>) -> Element {
  Element {
    components,
    restrictions: read_restrictions(node.at("restrictions")),
    unknown_fields: fields_other_than(["price_components", "restrictions"], node),
  }
}

fn read_component(node: Node) -> Component {
  name = node.at("type").text()
  dimension = Dimension.all.first_where(each => each.ocpi_name == name)
    else fail node.at("type").error("must be ENERGY, TIME, PARKING_TIME or FLAT")
  :number(price) = node.at("price").value() else fail node.at("price").error("must be a number")
  Component {
    dimension,
    price,
    unknown_fields: fields_other_than(["type", "price", "vat", "step_size"], node),
  }
}

fn read_rate(component: Node, written_price: Str) -> Rate {
  price = exact_price(written_price) else fail component.at("price")
    .error("must be from -100000000000 to 100000000000, with at most 20 decimal places")

  Rate {
    price,
    vat: read_vat(component.at("vat")),
    step_size: read_step_size(component.at("step_size")),
  }
}

// Node.decimal stops at 18 digits, and a price may have 32.
fn exact_price(written: Str) -> Price? {
  number = try decimal.split(written)
  (digits, exponent) = number.significant()
  zeros = exponent + price_places
  if zeros < 0 { return none }

  var units: i128 = 0
  for digit in digits.bytes {
    units = try (try units.checked_mul(10)).checked_add(digit - '0')
  }

  for _ in 0..zeros { units = try units.checked_mul(10) }
  Price.of(if number.is_negative { -units } else { units })
}

fn read_vat(node: Node) -> Vat? {
  percent = try read_optional_amount(node)

  // As with a kWh limit, a number of many digits may be in quotes.
  Vat { percent, written: node.as_text() else node.as_written() }
}

fn read_step_size(node: Node) -> StepSize {
  if not node.has_value() { return 0 }
  if node.as_text() is not none { fail node.error("must be a number") }
  node.decimal(0, rates.max_step_size, 0)
}

fn read_restrictions(node: Node) -> List<Restriction> {
  var found = List<Restriction>()
  if not node.has_value() { return found }

  start = node.at("start_time")
  end = node.at("end_time")
  if start.has_value() or end.has_value() {
    found.push(:hours(read_time_of_day(start), read_time_of_day(end)))
  }

  for member in node.entries() {
    if not member.value.has_value() { continue }
    if read_restriction(member.name, member.value) is some(restriction) { found.push(restriction) }
  }

  found
}

// Returns none for a member that isn't a restriction by itself.
fn read_restriction(name: Str, node: Node) -> Restriction? {
  for quantity in Quantity.all {
    if name == quantity.lower_name { return :at_least(quantity, read_limit(quantity, node)) }
    if name == quantity.upper_name { return :below(quantity, read_limit(quantity, node)) }
  }

  match name {
    "start_time" | "end_time" => none
    "day_of_week" => {
      days = node.list(f: day => read_weekday(day))
      if days.is_empty() { none } else { :weekdays(days) }
    }
    "reservation" => match node.as_text() {
      some("RESERVATION" | "RESERVATION_EXPIRES") => :reservation
      else => fail node.error("must be RESERVATION or RESERVATION_EXPIRES")
    }
    else => :unsupported(name)
  }
}

// A missing start is the start of the day, and a missing end is its end. Both are 00:00.
fn read_time_of_day(node: Node) -> SecondOfDay {
  if not node.has_value() { return 0 }
  text = node.text()
  parsed = if text.size == "HH:MM".size { time.TimeOfDay.parse(text) } else { none }
  clock = parsed else fail node.error("must be a time from 00:00 to 23:59")
  clock.hour * 3600 + clock.minute * 60
}

fn read_weekday(node: Node) -> Weekday {
  name = node.text()
  Weekday.all.first_where(day => day.name.upper_ascii() == name)
    else fail node.error("must be a day in capitals, such as MONDAY")
}

fn read_limit(quantity: Quantity, node: Node) -> Int {
  match quantity {
    :date => {
      date = time.Date.parse(node.text()) else fail node.error("must be a date, such as 2027-01-08")
      date.day_number()
    }
    :duration => node.decimal(0, Int.max_value(), 0)
    :energy | :power | :current => read_amount(node)
  }
}
