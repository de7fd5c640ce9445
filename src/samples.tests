// Short ways for tests to write a tariff and a session.

// An element with one component, such as `element("ENERGY", "0.30", `"max_kwh": 10`)`.
pub fn element(dimension: Str, price: Str, restrictions: Str = "") -> Text {
  component = "\{\"type\": \"{dimension}\", \"price\": {price}, \"step_size\": 1}"
  "\{\"price_components\": [{component}], \"restrictions\": \{{restrictions}}}"
}

// `more` is other members of the tariff, each after a comma.
pub fn tariff(elements: [Text], more: Str = "") -> Text {
  "\{\"currency\": \"EUR\", \"elements\": [{elements.join(", ")}]{more}}"
}

pub fn reading(at: Str, kwh: Str, state: Str, more: Str = "") -> Text {
  "\{\"at\": \"{at}\", \"kwh\": {kwh}, \"state\": \"{state}\"{more}}"
}

pub fn timeline(readings: [Text], time_zone: Str = "Europe/Amsterdam") -> Text {
  "\{\"time_zone\": \"{time_zone}\", \"readings\": [{readings.join(", ")}]}"
}

// On a Friday, the car takes 22 kWh from 17:00 to 19:00, and then stays for an hour.
pub fn evening() -> Text {
  timeline([
    reading("2027-01-08 17:00", "100", "charging"),
    reading("2027-01-08 19:00", "122", "parking"),
    reading("2027-01-08 20:00", "122", "ended"),
  ])
}

// A component with any other members, such as `component("TIME", "2", `"vat": 21`)`.
pub fn component(dimension: Str, price: Str, more: Str) -> Text {
  "\{\"type\": \"{dimension}\", \"price\": {price}, {more}}"
}

pub fn element_of(components: [Text], restrictions: Str = "") -> Text {
  "\{\"price_components\": [{components.join(", ")}], \"restrictions\": \{{restrictions}}}"
}
