// A slow model of the bill, which works from the printed report as a member of staff would. It
// calls none of the program's code.

import big { Integer }
import random { Rng }
import ./model { Case, Kind }

// Its value is `digits` divided by ten to the power `places`.
data Number { digits: Integer, places: Size }

fn number(digits: Int, places: Size) -> Number {
  Number { digits: Integer.from_int(digits), places }
}

fn ten_to(power: Size) -> Integer { Integer.from_int(10).pow(power) }

fn Number.written(self) -> Text {
  digits = "{@digits.abs()}".pad_start(@places + 1, '0')
  point = digits.size - @places
  sign = if @digits.negative { "-" } else { "" }
  if @places == 0 { "{sign}{digits}" } else { "{sign}{digits[..point]}.{digits[point..]}" }
}

// Both have to have four decimals.
fn Number.plus(self, other: Number) -> Number {
  Number { digits: @digits.add(other.digits), places: 4 }
}

// Multiplies by `top / bottom` and rounds to four decimals, by looking at the fifth.
fn Number.times(self, top: Integer, bottom: Integer) -> Number {
  fifths = @digits.abs().mul(top).mul(ten_to(5)).div_rem_floor(bottom.mul(ten_to(@places)))
    else panic("that's not 0")
  rounded = fifths.quotient.add_int(5).div_rem_floor(ten_to(1)) else panic("that's not 0")
  Number { digits: rounded.quotient.mul_int(@digits.sign()), places: 4 }
}

data Component { price: Number, vat: Number?, step_size: Int? }
data Limit { excl_vat: Number, incl_vat: Number? }

// What a case's tariff charges. It has two components for each element.
pub type Terms { components: List<Component>, min_price: Limit?, max_price: Limit? }

// Most numbers are everyday ones, but a few are as large or as fine as a tariff's may be.
pub fn Terms.drawn(seed: u64, case: Case) -> Terms {
  var rng = random.new(~seed)
  components = List.filled_by(2 * case.elements.size, _ => Component {
    price: draw_price(edit rng),
    vat: match rng.below(8) {
      0 | 1 => none
      2 => number(rng.below(1_000_000_000_000_001), 4)
      else => number(rng.below(300), rng.below(3))
    },
    step_size: match rng.below(8) {
      0 => none
      1 => rng.below(100_000_000_001)
      else => [0, 1, 60, 500, 900, 1000, 7][rng.below(7)]
    },
  })

  excl_vat = rng.below(100_000)
  incl_vat = rng.below(150_000)
  min_price = draw_limit(edit rng, excl_vat, incl_vat)
  max_price =
    draw_limit(edit rng, excl_vat + rng.below(3) * 20_000, incl_vat + rng.below(3) * 20_000)
  Terms { components, min_price, max_price }
}

fn draw_price(edit rng: Rng) -> Number {
  size = match rng.below(8) {
    0 => Number {
      digits: Integer.from_int(rng.below(1 << 43)).mul_int(rng.below(1 << 60)),
      places: 20,
    }
    1 | 2 => number(5 * rng.below(20), 5)
    else => number(rng.below(300), 2)
  }

  if rng.below(5) == 0 { Number { ..size, digits: size.digits.neg() } } else { size }
}

fn draw_limit(edit rng: Rng, excl_vat: Int, incl_vat: Int) -> Limit? {
  match rng.below(4) {
    0 => Limit { excl_vat: number(excl_vat, 4), incl_vat: none }
    1 => Limit { excl_vat: number(excl_vat, 4), incl_vat: number(incl_vat, 4) }
    else => none
  }
}

fn member(name: Str, value: Number?) -> Text {
  if value is some(given) { ", \"{name}\": {given.written()}" } else { "" }
}

pub fn Terms.tariff(self, case: Case) -> Text {
  prices = @components.map(each => {
    each.price.written()
      + member("vat", each.vat)
      + member("step_size", each.step_size.map(size => number(size, 0)))
  })

  var limits = ""
  for (name, given) in [("min_price", @min_price), ("max_price", @max_price)] {
    limit = given else continue
    limits.add(
      ", \"{name}\": \{\"excl_vat\": {limit.excl_vat.written()}{member("incl_vat", limit.incl_vat)}}"
    )
  }

  case.tariff_with(prices, limits)
}

// A stretch of the report, with the line under its heading. The energy is in tenths of a Wh.
pub data Shown { kind: Kind, seconds: Int, energy: Int, price_line: Text }

fn Shown.quantity(self) -> Int {
  if @kind == :energy { @energy } else { @seconds }
}

// This is "undecided", "unpriced", or a price and its element.
fn Shown.label(self) -> Text {
  if @price_line.starts_with("Undecided") { return "undecided" }
  if @price_line == "Unpriced" { "unpriced" } else { copy @price_line }
}

data Row { kind: Kind, label: Text, quantity: Int, is_for_step: Bool = false }

fn Terms.component(self, case: Case, kind: Kind, label: Str) -> Component? {
  position = (try (try label.cut_text("from element ").1).to_int()) - 1
  @components[2 * position + if case.elements[position].kinds.0 == kind { 0 } else { 1 }]
}

fn rows_of(kind: Kind, billed: [Shown]) -> List<Row> {
  if kind == :flat {
    label = billed.map(each => each.label()).first_where(each => each != "unpriced") else "unpriced"
    return [Row { kind, label, quantity: 1 }]
  }

  var labels = List<Text>()
  for stretch in billed { labels.push_unique(stretch.label()) }
  labels.map(label => Row {
    kind,
    label,
    quantity: billed.filter(each => each.label() == label).sum(each => each.quantity()),
  })
}

fn Terms.step_row(self, case: Case, priced: [Shown]) -> Row? {
  last = try priced.last()
  step_size = try (try @component(case, last.kind, last.label())).step_size
  step = if last.kind == :energy { 10 * step_size } else { step_size }
  if step == 0 { return none }
  over = priced.sum(each => each.quantity()) % step
  if over == 0 { return none }
  Row { kind: last.kind, label: last.label(), quantity: step - over, is_for_step: true }
}

fn Terms.rows(self, case: Case, report: [Shown]) -> List<Row> {
  billed = report.filter(each => {
    not each.price_line.contains("not billed") and (each.kind == :flat or each.quantity() != 0)
  })

  plain = Kind.all.flat_map(kind => rows_of(kind, billed.filter(each => each.kind == kind)))
  if plain.any(row => row.label == "undecided") { return plain }

  priced = billed.filter(each => each.label().contains("from element"))
  time: Kind = if priced.any(each => each.kind == :parking_time) { :parking_time } else { :time }
  steps = [Kind.energy, time].filter_map(
    kind => @step_row(case, priced.filter(each => each.kind == kind))
  )
  (plain + steps).sorted_by(row => Int(row.kind))
}

fn Row.opening(self) -> Text {
  if @kind == :flat { return "Flat fee: " }
  quantity = if @kind == :energy {
    "{number(@quantity, 4).written().without_trailing_zeros()} kWh"
  } else {
    parts = ["{@quantity / 3600}h", "{@quantity % 3600 / 60}m", "{@quantity % 60}s"]
    parts.filter(part => not part.starts_with("0")).join(" ")
  }

  "{@kind.title}: {quantity} {if @is_for_step { "for step_size " } else { "" }}"
}

// The lines of the Bill section.
pub fn Terms.bill(self, case: Case, report: [Shown]) -> List<Text> {
  var lines = List<Text>(), excl_vat = number(0, 4), incl_vat = number(0, 4)
  rows = @rows(case, report)
  for row in rows {
    component = @component(case, row.kind, row.label) else {
      lines.push(row.opening() + row.label)
      continue
    }

    per = match row.kind {
      :energy => 10_000
      :time | :parking_time => 3600
      :flat => 1
    }

    cost = component.price.times(Integer.from_int(row.quantity), Integer.from_int(per))
    var taxed = copy cost, ending = "no VAT"
    if component.vat is some(vat) {
      taxed = cost.plus(cost.times(vat.digits, ten_to(vat.places + 2)))
      ending = "{taxed.written()} with {vat.written()}% VAT"
    }

    at = if row.kind == :flat { "" } else { "at " }
    lines.push("{row.opening()}{at}{row.label}: {cost.written()} ({ending})")
    excl_vat = excl_vat.plus(cost)
    incl_vat = incl_vat.plus(taxed)
  }

  if rows.any(row => row.label == "undecided") { return lines + ["Total: undecided"] }
  lines + @closing(excl_vat, incl_vat)
}

fn Terms.closing(self, excl_vat: Number, incl_vat: Number) -> List<Text> {
  var lines = List<Text>(), first = copy excl_vat, second: Number? = copy incl_vat
  for (name, given, wrong_side) in [("min_price", @min_price, -1), ("max_price", @max_price, 1)] {
    limit = given else continue
    before = totals(first, second)
    if first.digits.compare(limit.excl_vat.digits) == wrong_side {
      first = limit.excl_vat
      if limit.incl_vat is none { second = none }
    }

    if limit.incl_vat is some(bound) and second?.digits.compare(bound.digits) == wrong_side {
      second = bound
    }

    if totals(first, second) != before { lines.push("Before {name}: {before}") }
  }

  lines + ["Total: {totals(first, second)}"]
}

fn totals(first: Number, second: Number?) -> Text {
  vat = if second is some(total) { "{total.written()} with VAT" } else { "VAT unknown" }
  "{first.written()} EUR ({vat})"
}

// A printed line, and the same with a # for each of its costs or totals.
data Printed { shape: Text, amounts: List<Integer> }

// The amounts have to have that many decimals, and are given in ten-thousandths.
fn read_line(line: Str, places: Size) -> Printed {
  (opening, some(ending)) = line.cut_last(':') else return Printed { shape: line, amounts: [] }
  if not ending.contains("(") { return Printed { shape: line, amounts: [] } }

  var words = List<Text>(), amounts = List<Integer>()
  for word in ending.words() {
    written = word.trim_prefix("(")
    if written.ends_with("%") or not written.contains(".") {
      words.push(word)
      continue
    }

    digits = i128.parse(written.replace(".", ""))
    amount = Integer.from_i128(digits)
    expect written == Number { digits: amount, places }.written()
    words.push(word.replace(written, "#"))
    amounts.push(amount.mul(ten_to(4 - places)))
  }

  Printed { shape: "{opening}: {words.join(" ")}", amounts }
}

fn Printed.is_total(self) -> Bool { @shape.starts_with("Before") or @shape.starts_with("Total") }

fn Printed.to_the_cent(self) -> List<Integer> {
  @amounts.map(digits => {
    Number { digits, places: 4 }.times(ten_to(0), ten_to(2)).digits.mul(ten_to(2))
  })
}

// A line with one cost counts in both sums.
fn sums_of(lines: [List<Integer>]) -> List<Integer> {
  var first = Integer.from_int(0), second = Integer.from_int(0)
  for amounts in lines {
    if amounts.is_empty() { continue }
    first = first.add(amounts[0])
    second = second.add(amounts[amounts.size - 1])
  }

  [first, second]
}

// Checks a bill's lines in cents against those at four decimals, as a driver could.
pub fn check_cents(at_four_decimals: [Text], in_cents: [Text]) {
  exact = at_four_decimals.map(line => read_line(line, 4))
  shown = in_cents.map(line => read_line(line, 2))
  expect shown.map(line => line.shape) == exact.map(line => line.shape)

  end = exact.find_where(line => line.is_total()) else panic("a bill has a total")
  for at in end..exact.size { expect shown[at].amounts == exact[at].to_the_cent() }
  for at in 0..end {
    for column, amount in exact[at].amounts {
      expect shown[at].amounts[column].sub(amount).abs().compare(ten_to(2)) == -1
    }
  }

  costs = shown[..end].map(line => line.amounts)
  nearest = exact[..end].map(line => line.to_the_cent())
  first_totals = shown[end].amounts
  if first_totals.is_empty() or sums_of(nearest) == first_totals {
    expect costs == nearest
  } else {
    expect sums_of(costs) == first_totals
  }
}
