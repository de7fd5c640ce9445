import ./amounts { Amount, max_amount }
import ./samples { element, element_of, refusal }

fn with_components(components: [Text]) -> Text { samples.tariff([element_of(components)]) }

fn with_restrictions(members: Str) -> Text {
  samples.tariff([
    `{"price_components": [{"type": "FLAT", "price": 1}], "restrictions": ` + members + "}",
  ])
}

fn restrictions_of(members: Str) -> List<Restriction> {
  parse(with_restrictions(members)).elements[0].restrictions
}

test "each dimension is read, and its price keeps its digits" {
  components: List<Text> = [
    `{"type": "ENERGY", "price": 0.20661157, "vat": 21, "step_size": 1}`,
    `{"type": "TIME", "price": 2.50}`,
    `{"type": "PARKING_TIME", "price": 0}`,
    `{"type": "FLAT", "price": -1}`,
  ]

  tariff = parse(with_components(components))
  expect tariff.currency == "EUR"
  expect tariff.elements[0].components.map(each => (each.dimension, each.price))
    == [(:energy, "0.20661157"), (:charging_time, "2.50"), (:parking_time, "0"), (:flat_fee, "-1")]
}

test "each restriction is read" {
  expect restrictions_of(`{"end_time": "06:00", "start_time": "22:30"}`) == [:hours(81_000, 21_600)]
  expect restrictions_of(`{"start_time": "01:00"}`) == [:hours(3600, 0)]
  expect restrictions_of(`{"end_time": "01:00"}`) == [:hours(0, 3600)]
  expect restrictions_of(`{"day_of_week": ["SUNDAY", "MONDAY"]}`) == [:weekdays([:sunday, :monday])]
  expect restrictions_of(`{"start_date": "1970-01-02", "end_date": "1970-02-01"}`)
    == [:at_least(:date, 1), :below(:date, 31)]
  expect restrictions_of(`{"min_kwh": 0.0001, "max_kwh": 2e1}`)
    == [:at_least(:energy, 1), :below(:energy, 200_000)]
  expect restrictions_of(`{"min_duration": 0, "max_duration": 1800.0}`)
    == [:at_least(:duration, 0), :below(:duration, 1800)]
  expect restrictions_of(`{"min_power": 3.7, "max_power": 22}`)
    == [:at_least(:power, 37_000), :below(:power, 220_000)]
  expect restrictions_of(`{"min_current": 6, "max_current": 32.00}`)
    == [:at_least(:current, 60_000), :below(:current, 320_000)]
  expect restrictions_of(`{"reservation": "RESERVATION_EXPIRES"}`) == [:reservation]
}

test "every time of day is read to the minute, and no other HH:MM is accepted" {
  var second = 0
  for hour in 0..100 {
    for minute in 0..100 {
      written = "\"{hour.zero_pad(2)}:{minute.zero_pad(2)}\""
      start = "\{\"start_time\": {written}}"
      end = "\{\"end_time\": {written}}"
      if hour < 24 and minute < 60 {
        expect restrictions_of(start) == [:hours(second, 0)]
        expect restrictions_of(end) == [:hours(0, second)]
        second += 60
      } else {
        expect restrictions_of(start) fails json.Error { .. }
        expect restrictions_of(end) fails json.Error { .. }
      }
    }
  }
}

test "every day of the week is read" {
  expect restrictions_of(
    `{"day_of_week": ["MONDAY", "TUESDAY", "WEDNESDAY", "THURSDAY", "FRIDAY", "SATURDAY", "SUNDAY"]}`
  ) == [:weekdays([:monday, :tuesday, :wednesday, :thursday, :friday, :saturday, :sunday])]
}

test "a limit is read with all of its digits" (units: Amount, seconds: Size, date: time.Date) {
  number = "{units / 10_000}.{(units % 10_000).zero_pad(4)}"
  for (lower, upper, written, quantity, limit) in [
    ("start_date", "end_date", "\"{date}\"", Quantity.date, Int(date.day_number())),
    ("min_kwh", "max_kwh", number, Quantity.energy, units),
    ("min_duration", "max_duration", "{seconds}", Quantity.duration, seconds),
    ("min_power", "max_power", number, Quantity.power, units),
    ("min_current", "max_current", number, Quantity.current, units),
  ] {
    expect restrictions_of("\{\"{lower}\": {written}, \"{upper}\": {written}}")
      == [:at_least(quantity, limit), :below(quantity, limit)]
  }
}

test "an element may have every restriction at once" {
  expect restrictions_of(
    `{"start_time": "00:01", "end_time": "00:02", "start_date": "1970-01-04", "end_date": "1970-01-05",`
      + `"min_kwh": 5, "max_kwh": 6, "min_current": 7, "max_current": 8, "min_power": 9, "max_power": 10,`
      + `"min_duration": 11, "max_duration": 12, "day_of_week": ["MONDAY"], "reservation": "RESERVATION", "min_soc": 80}`
  )
    == [
      :hours(60, 120),
      :at_least(:date, 3),
      :below(:date, 4),
      :at_least(:energy, 50_000),
      :below(:energy, 60_000),
      :at_least(:current, 70_000),
      :below(:current, 80_000),
      :at_least(:power, 90_000),
      :below(:power, 100_000),
      :at_least(:duration, 11),
      :below(:duration, 12),
      :weekdays([:monday]),
      :reservation,
      :unsupported("min_soc"),
    ]
}

test "a long tariff keeps all of its elements and prices, in order" {
  prices = List.filled_by(700, i => List.filled_by(1 + i % 7, j => "{700 - i}.{j}"))
  elements = prices.map(row => {
    components = row.map(price => `{"type": "TIME", "price": ` + price + "}")
    `{"price_components": [` + components.join(", ") + "]}"
  })

  tariff = parse(samples.tariff(elements))
  expect tariff.elements.map(each => each.components.map(component => component.price)) == prices
}

test "a member that restricts nothing doesn't hide those after it" {
  nothing = each(`"min_kwh": null`, `"day_of_week": []`, `"end_time": null`)
  expect restrictions_of("\{{nothing}, \"max_kwh\": 1}") == [:below(:energy, 10_000)]
}

test "a restriction that OCPI 2.2.1 doesn't have is kept by its name" {
  expect restrictions_of(`{"min_soc": 80}`) == [:unsupported("min_soc")]
}

test "null and an empty list of days restrict nothing" {
  members = each("null", `{}`, `{"day_of_week": []}`, `{"start_time": null, "reservation": null}`)
  expect restrictions_of(members).is_empty()
}

test "a bad restriction is refused, with its place" {
  bad_amount = "must be a number from 0.0000 to 100000000000.0000, with at most 4 decimal places"
  (members, reason) = each(
    (`{"start_time": "9:00"}`, ".start_time: must be a time from 00:00 to 23:59"),
    (`{"end_time": "24:00"}`, ".end_time: must be a time from 00:00 to 23:59"),
    (`{"end_time": "10:00:30"}`, ".end_time: must be a time from 00:00 to 23:59"),
    (`{"end_date": "2027-02-30"}`, ".end_date: must be a date, such as 2027-01-08"),
    (`{"day_of_week": ["Mon"]}`, ".day_of_week[0]: must be a day in capitals, such as MONDAY"),
    (`{"max_kwh": -1}`, ".max_kwh: {bad_amount}"),
    (`{"max_kwh": 1.00001}`, ".max_kwh: {bad_amount}"),
    (`{"max_duration": 1.5}`, ".max_duration: must be a whole number, 0 or more"),
    (`{"reservation": false}`, ".reservation: must be RESERVATION or RESERVATION_EXPIRES"),
    (`{"reservation": "NONE"}`, ".reservation: must be RESERVATION or RESERVATION_EXPIRES"),
    (`[]`, ": must be an object"),
  )

  expect refusal(parse, with_restrictions(members)) == "elements[0].restrictions{reason}"
}

test "each of OCPI's restrictions takes values of its own type, and no others" {
  times = [`"07:30"`]
  dates = [`"2027-01-08"`]
  days = [`[]`, `["MONDAY"]`]
  seconds = ["0", "16"]
  amounts = ["0", "16", "3.7"]
  reservations = [`"RESERVATION"`, `"RESERVATION_EXPIRES"`]
  others = ["true", "false", "-1", `""`, `"NONE"`, `"reservation"`, `"16"`, `["NONE"]`, `{}`]
  types: [([Str], [Str])] = [
    (["start_time", "end_time"], times),
    (["start_date", "end_date"], dates),
    (["day_of_week"], days),
    (["min_duration", "max_duration"], seconds),
    (["min_kwh", "max_kwh", "min_power", "max_power", "min_current", "max_current"], amounts),
    (["reservation"], reservations),
  ]

  for (names, allowed) in types {
    for name in names {
      for value in types.flat_map(each => copy each.1) + copy others[..] {
        members = "\{\"{name}\": {value}}"
        answer = refusal(parse, with_restrictions(members))
        if allowed.has(value) {
          expect (members, answer) == (members, "accepted")
        } else {
          expect "{members} {answer}".starts_with("{members} elements[0].restrictions.{name}")
        }
      }
    }
  }
}

test "a bad tariff is refused, with its place" {
  expect refusal(parse, `{"currency": "EUR"}`) == "elements: is needed"
  expect refusal(parse, samples.tariff([])) == "elements: must have 1 or more items"
  expect refusal(parse, samples.tariff([element("IDLE", "1")]))
    == "elements[0].price_components[0].type: must be ENERGY, TIME, PARKING_TIME or FLAT"
  expect refusal(parse, samples.tariff([element("TIME", `"1"`)]))
    == "elements[0].price_components[0].price: must be a number"
}

fn rate_of(members: Str) -> Rate {
  parse_for_bill(with_components([`{"type": "ENERGY", ` + members + "}"])).rates[0][0]
}

test "for a bill, a price is read to its 20th decimal" (price: Price) {
  sign = if price < 0 { "-" } else { "" }
  digits = "{price.abs()}".pad_start(21, '0')
  (whole, fraction) = (digits[..digits.size - 20], digits[digits.size - 20..])
  for written in ["{whole}.{fraction}", "{whole}.{fraction}000", "{price.abs()}e-20"] {
    expect rate_of("\"price\": {sign}{written}").price == price
  }
}

test "a price may be at its limits, and be written in any way that JSON allows" {
  expect rate_of(`"price": 100000000000`).price == money.max_unit_price
  expect rate_of(`"price": -1E+11`).price == -money.max_unit_price
  expect rate_of(`"price": 99999999999.99999999999999999999`).price == money.max_unit_price - 1
  expect rate_of(`"price": 0.00000000000000000001`).price == 1
  for zero in ["0", "-0.0", "0e99999999999999999999", "0e-99999999999999999999"] {
    expect rate_of("\"price\": {zero}").price == 0
  }
}

test "a VAT rate is kept as it's written" {
  for (written, percent) in [
    ("0", 0),
    ("5.50", 55_000),
    ("2.1e1", 210_000),
    ("100000000000", max_amount),
    (`"21.0000000000000000"`, 210_000),
  ] {
    expect rate_of("\"price\": 1, \"vat\": {written}").vat
      == Vat { percent, written: written.replace("\"", "") }
  }
}

test "a step is a whole number, and null counts as missing" {
  for (written, size) in [("0", 0), ("300.0", 300), ("1e11", 100_000_000_000), ("null", 0)] {
    expect rate_of("\"price\": 1, \"step_size\": {written}").step_size == size
  }

  expect rate_of(each(`"price": 0`, `"price": 0, "vat": null`))
    == Rate { price: 0, vat: none, step_size: 0 }
}

test "a bad price, VAT rate or step is refused for a bill alone, even if it's never used" {
  others = ["-1", "100000000001", `"21"`, `"21%"`, "true", "[]", `{}`]
  bad: [(Str, [Str])] = [
    ("price", ["1e-21", "0.100000000000000000001", "1e-99999999999999999999"]),
    ("price", ["100000000000.00000000000000000001", "-100000000001", "1e99999999999999999999"]),
    ("price", ["1234567890123456789012345678901234567890123456789"]),
    ("vat", ["21.00001", "100000000000.0001"]),
    ("vat", others),
    ("step_size", ["0.5", `"300.0000000000000000"`]),
    ("step_size", others),
  ]

  for (name, values) in bad {
    for value in values {
      price = if name == "price" { "" } else { `"price": 1, ` }
      fee: Text = `{"type": "FLAT", "price": 1}`
      unused = "\{\"type\": \"FLAT\", {price}\"{name}\": {value}}"
      tariff = samples.tariff([element_of([fee]), element_of([fee, unused])])
      expect (value, refusal(parse, tariff)) == (value, "accepted")
      expect "{value} {refusal(parse_for_bill, tariff)}".starts_with(
        "{value} elements[1].price_components[1].{name}: must be "
      )
    }
  }
}

fn with_limits(members: Str) -> Text { samples.tariff([element("FLAT", "1")], ", {members}") }

test "a limit's amounts are only compared with the same amounts of the other" {
  rated = parse_for_bill(
    with_limits(
      `"min_price": {"excl_vat": 1.5, "incl_vat": 9}, "max_price": {"excl_vat": 1.50, "incl_vat": null}`
    )
  )

  expect rated.min_price == PriceLimit { excl_vat: 15_000, incl_vat: 90_000 }
  expect rated.max_price == PriceLimit { excl_vat: 15_000, incl_vat: none }
}

test "a bad limit is refused for a bill alone, with its place" {
  bad_amount = "must be a number from 0.0000 to 100000000000.0000, with at most 4 decimal places"
  (members, reason) = each(
    (`"min_price": 5`, "min_price: must be an object"),
    (`"min_price": {"incl_vat": 5}`, "min_price.excl_vat: is needed"),
    (`"max_price": {"excl_vat": null}`, "max_price.excl_vat: is needed"),
    (`"max_price": {"excl_vat": "5"}`, "max_price.excl_vat: must be a number"),
    (`"min_price": {"excl_vat": -1}`, "min_price.excl_vat: {bad_amount}"),
    (`"max_price": {"excl_vat": 1, "incl_vat": 1.00001}`, "max_price.incl_vat: {bad_amount}"),
    (
      `"min_price": {"excl_vat": 1.0001}, "max_price": {"excl_vat": 1}`,
      "min_price: has an excl_vat above that of max_price",
    ),
    (
      `"min_price": {"excl_vat": 1, "incl_vat": 3}, "max_price": {"excl_vat": 2, "incl_vat": 2.9999}`,
      "min_price: has an incl_vat above that of max_price",
    ),
  )

  expect refusal(parse, with_limits(members)) == "accepted"
  expect refusal(parse_for_bill, with_limits(members)) == reason
}

test "of several mistakes, the one that's read first is refused" {
  // Each value is written as a mark, which is replaced by a bad value or a good one.
  marked = `{"end_date_time": <j>, "start_date_time": <i>, "currency": <h>, "max_price": <g>,`
    + `"min_price": <f>, "elements": [{"restrictions": <d>, "price_components": [`
    + `{"step_size": <b>, "vat": <a>, "type": "TIME", "price": 1}, {"type": <c>, "price": 1}]},`
    + `{"price_components": [{"type": "TIME", "price": 1, "vat": <e>}]}]}`
  mistakes = [
    ("<a>", "21", "elements[0].price_components[0].vat"),
    ("<b>", "1", "elements[0].price_components[0].step_size"),
    ("<c>", `"FLAT"`, "elements[0].price_components[1].type"),
    ("<d>", "null", "elements[0].restrictions"),
    ("<e>", "21", "elements[1].price_components[0].vat"),
    ("<f>", "null", "min_price"),
    ("<g>", "null", "max_price"),
    ("<h>", `"EUR"`, "currency"),
    ("<i>", "null", "start_date_time"),
    ("<j>", "null", "end_date_time"),
  ]

  first = each(0..mistakes.size)
  var source = marked
  for at, (mark, good, _) in mistakes {
    source = source.replace(mark, if at < first { good } else { "false" })
  }

  expect refusal(parse_for_bill, source).cut(':').0 == mistakes[first].2
}
