// Short ways for tests to write a tariff and a session, and to see why one is refused.

import json

// An element with one component, such as `element("ENERGY", "0.30", `"max_kwh": 10`)`.
pub fn element(dimension: Str, price: Str, restrictions: Str = "") -> Text {
  component = "\{\"type\": \"{dimension}\", \"price\": {price}, \"step_size\": 1}"
  "\{\"price_components\": [{component}], \"restrictions\": \{{restrictions}}}"
}

// `more` is other members of the tariff, each after a comma.
pub fn tariff(elements: [Text], more: Str = "") -> Text {
  "\{\"currency\": \"EUR\", \"elements\": [{elements.join(", ")}]{more}}"
}

pub fn reading(at: Str, kwh: Str, state: Str, more: Str = "") -> Text {
  "\{\"at\": \"{at}\", \"kwh\": {kwh}, \"state\": \"{state}\"{more}}"
}

pub fn timeline(readings: [Text], time_zone: Str = "Europe/Amsterdam") -> Text {
  "\{\"time_zone\": \"{time_zone}\", \"readings\": [{readings.join(", ")}]}"
}

// Readings of Friday 2027-01-08, each with its time, its kWh and its state.
pub fn friday(readings: [(Str, Str, Str)]) -> Text {
  timeline(readings.map(((at, kwh, state)) => reading("2027-01-08 {at}", kwh, state)))
}

// On a Friday, the car takes 22 kWh from 17:00 to 19:00, and then stays for an hour.
pub fn evening() -> Text {
  timeline([
    reading("2027-01-08 17:00", "100", "charging"),
    reading("2027-01-08 19:00", "122", "parking"),
    reading("2027-01-08 20:00", "122", "ended"),
  ])
}

// A component with any other members, such as `component("TIME", "2", `"vat": 21`)`.
pub fn component(dimension: Str, price: Str, more: Str) -> Text {
  "\{\"type\": \"{dimension}\", \"price\": {price}, {more}}"
}

pub fn element_of(components: [Text], restrictions: Str = "") -> Text {
  "\{\"price_components\": [{components.join(", ")}], \"restrictions\": \{{restrictions}}}"
}

// From 17:00 to 18:00, the car charges at a steady power, and its meter only shows tenths of a kWh.
// `more` is other members of each reading.
pub fn steady_hour(kw: Int, seconds_apart: Int, more: Str = "") -> Text {
  timeline(List.filled_by(3600 / seconds_apart + 1, n => {
    second = n * seconds_apart
    clock = [17 + second / 3600, second / 60 % 60, second % 60].map(each => each.zero_pad(2))
    tenths = kw * second / 360
    state = if second < 3600 { "charging" } else { "ended" }
    reading("2027-01-08 {clock.join(":")}", "{tenths / 10}.{tenths % 10}", state, more)
  }))
}

// The place of the mistake that a reader refuses, and its reason.
pub fn refusal<T: Owned>(parse: fn([u8]) -> T fails json.Error, source: Str) -> Text {
  _ = parse(source) catch e { return "{e.path}: {e.reason}" }
  "accepted"
}
