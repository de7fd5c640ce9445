import ./bill_model { Shown, Terms }
import ./model
import ./samples { element, evening, reading, timeline }
import ./session_json
import ./tariff_json

fn report_of(elements: [Text], session: Text, is_brief: Bool = true) -> Text {
  write(tariff_json.parse(samples.tariff(elements)), session_json.parse(session), is_brief)
}

fn charging(from: Str, to: Str, kwh: Str) -> Text {
  timeline([reading(from, "0", "charging"), reading(to, kwh, "ended")])
}

test "each dimension has its own stretches" {
  elements = [
    element("ENERGY", "0.45", `"end_time": "18:00"`),
    element("PARKING_TIME", "2.00"),
    element("TIME", "1", `"min_current": 32`),
    element("FLAT", "0.50"),
  ]

  expect report_of(elements, evening()) == """
    Session: Fri 2027-01-08 17:00:00 to 20:00:00 (3h, 22 kWh)

    Energy
      Fri 2027-01-08 17:00:00 to 18:00:00 (charging for 1h, 0 to 11 kWh)
        0.45 EUR per kWh, from element 1
      Fri 2027-01-08 18:00:00 to 19:00:00 (charging for 1h, 11 to 22 kWh)
        Unpriced
      Fri 2027-01-08 19:00:00 to 20:00:00 (parking for 1h, at 22 kWh)
        Unpriced (not billed while parking)

    Charging time
      Fri 2027-01-08 17:00:00 to 19:00:00 (charging for 2h, 0 to 22 kWh)
        Undecided: 1 EUR per hour if element 3 applies, or else unpriced
      Fri 2027-01-08 19:00:00 to 20:00:00 (parking for 1h, at 22 kWh)
        Unpriced (not billed while parking)

    Parking time
      Fri 2027-01-08 17:00:00 to 19:00:00 (charging for 2h, 0 to 22 kWh)
        2.00 EUR per hour, from element 2 (not billed while charging)
      Fri 2027-01-08 19:00:00 to 20:00:00 (parking for 1h, at 22 kWh)
        2.00 EUR per hour, from element 2

    Flat fee
      Fri 2027-01-08 17:00:00 to 20:00:00 (3h, 0 to 22 kWh)
        0.50 EUR per session, from element 4

    """
}

test "times have their offsets if the clocks change, and an end on another day has its date" {
  report =
    report_of([element("FLAT", "1")], charging("2027-10-30 23:00", "2027-10-31 02:00+01:00", "8"))
  expect report.lines()[0]
    == "Session: Sat 2027-10-30 23:00:00+02:00 to Sun 2027-10-31 02:00:00+01:00 (4h, 8 kWh)"
}

test "times have no offsets if the zone only changes its name" {
  // That night, Turkey's summer time became its standard time.
  session = charging("2016-09-06 22:00", "2016-09-07 04:00", "8")
    .replace("Europe/Amsterdam", "Europe/Istanbul")
  expect report_of([element("FLAT", "1")], session).lines()[0]
    == "Session: Tue 2016-09-06 22:00:00 to Wed 2016-09-07 04:00:00 (6h, 8 kWh)"
}

test "a local time is shown as it is, even if UTC is outside the years 0 to 9999" {
  elements = [element("FLAT", "1")]
  east =
    charging("0000-01-01 00:00", "0000-01-01 12:00", "1").replace("Europe/Amsterdam", "Asia/Tokyo")
  expect report_of(elements, east).lines()[0]
    == "Session: Sat 0000-01-01 00:00:00 to 12:00:00 (12h, 1 kWh)"

  west = charging("9999-12-31 12:00", "9999-12-31 23:59", "1")
    .replace("Europe/Amsterdam", "America/Los_Angeles")
  expect report_of(elements, west).lines()[0]
    == "Session: Fri 9999-12-31 12:00:00 to 23:59:00 (11h 59m, 1 kWh)"
}

test "a stretch that's shorter than a second is still shown" {
  elements = [element("ENERGY", "9", `"min_kwh": 5.001, "max_kwh": 5.002`)]
  expect report_of(elements, charging("2027-01-08 17:00", "2027-01-08 18:00", "10"))
    .contains("17:30:00 to 17:30:00 (charging for under 1s, 5.001 to 5.002 kWh)\n    9 EUR per kWh")
}

test "the smallest session is shown exactly, in the tariff's currency" {
  tariff = tariff_json.parse(samples.tariff([element("ENERGY", "3.10")]).replace("EUR", "NOK"))
  session = session_json.parse(charging("2027-01-08 17:00:00", "2027-01-08 17:00:01", "0.0001"))
  expect write(tariff, session, is_brief: true).lines()[..5].join("\n") == """
    Session: Fri 2027-01-08 17:00:00 to 17:00:01 (1s, 0.0001 kWh)

    Energy
      Fri 2027-01-08 17:00:00 to 17:00:01 (charging for 1s, 0 to 0.0001 kWh)
        3.10 NOK per kWh, from element 1
    """
}

test "the reasons come under each price" {
  elements = [element("ENERGY", "0.45", `"end_time": "17:00"`), element("ENERGY", "0.30")]
  report =
    report_of(elements, charging("2027-01-08 17:00", "2027-01-08 18:00", "10"), is_brief: false)
  expect report.lines()[2..12].join("\n") == """
    Energy
      Fri 2027-01-08 17:00:00 to 18:00:00 (charging for 1h, 0 to 10 kWh)
        0.30 EUR per kWh, from element 2
          - element 1 doesn't apply: the time is outside 00:00-17:00
          - element 2 applies: it has no restrictions

    Charging time
      Fri 2027-01-08 17:00:00 to 18:00:00 (charging for 1h, 0 to 10 kWh)
        Unpriced
          - no element has a price of type TIME
    """
}

test "of two prices for one dimension, the first is shown" {
  components =
    `{"type": "TIME", "price": 1}, {"type": "FLAT", "price": 2}, {"type": "FLAT", "price": 3}`
  expect report_of([`{"price_components": [` + components + "]}"], evening())
    .ends_with("    2 EUR per session, from element 1\n")
}

test "even a brief report has its warnings, at the top" {
  elements = [element("TIME", "1", `"start_time": "10:00", "end_time": "10:00"`)]
  expect report_of(elements, evening()).lines()[1]
    == "Warning: element 1 has the same start_time and end_time, which is read as never"
}

test "an undecided stretch shows each price that may apply" {
  elements = [
    element("ENERGY", "0.20", `"max_current": 16`),
    element("ENERGY", "0.35", `"max_current": 32`),
    element("ENERGY", "0.50"),
  ]

  report =
    report_of(elements, charging("2027-01-08 17:00", "2027-01-08 19:00", "22"), is_brief: false)
  expect read_section(report, "Energy")[0].lines.join("\n") == """
    Undecided: 0.20 EUR per kWh if element 1 applies, or else 0.35 EUR per kWh if element 2 applies, or else 0.50 EUR per kWh, from element 3
    - element 1 may apply, but the timeline doesn't give the current that max_current needs
    - element 2 may apply, but the timeline doesn't give the current that max_current needs
    - element 3 applies otherwise: it has no restrictions
    """
}

test "an undecided stretch breaks where the price behind the doubt changes" {
  elements = [
    element("ENERGY", "0.10", `"max_current": 6`),
    element("ENERGY", "0.45", `"end_time": "18:00"`),
    element("ENERGY", "0.30"),
  ]

  report = report_of(elements, charging("2027-01-08 17:00", "2027-01-08 19:00", "22"))
  expect read_section(report, "Energy").map(stretch => stretch.end) == [3600, 7200]
}

test "a limit of 0 A leaves no doubt, even if the timeline gives no current" {
  (limit, expected) = each(
    (`"min_current": 0`, "0.20 EUR per kWh, from element 1"),
    (`"max_current": 0`, "0.50 EUR per kWh, from element 2"),
  )

  report = report_of([element("ENERGY", "0.20", limit), element("ENERGY", "0.50")], evening())
  expect read_section(report, "Energy")[0].lines == [expected]
}

// The car charges from 17:00 to 19:00, and the timeline gives no current.
fn report_without_amps(elements: [Text], is_brief: Bool = false) -> Text {
  report_of(elements, charging("2027-01-08 17:00", "2027-01-08 19:00", "22"), is_brief)
}

// A section of the report, with the minute at which each stretch ends in place of its heading.
fn outline(report: Str, title: Str) -> Text {
  read_section(report, title)
    .map(stretch => "until {stretch.end / 60}\n{stretch.lines.join("\n")}")
    .join("\n")
}

test "tiers that cover every current don't end in unpriced" {
  elements = [
    element("ENERGY", "0.25", `"max_current": 32`),
    element("ENERGY", "0.35", `"min_current": 32`),
  ]
  expect outline(report_without_amps(elements, is_brief: true), "Energy") == """
    until 120
    Undecided: 0.25 EUR per kWh if element 1 applies, or else 0.35 EUR per kWh if element 2 applies
    """
}

test "a choice that no current leads to isn't listed, and makes no break" {
  report = report_without_amps([
    element("ENERGY", "0.25", `"max_current": 32`),
    element("ENERGY", "0.20", `"max_current": 16`),
    element("ENERGY", "0.35", `"min_current": 32`),
    element("ENERGY", "0.45", `"start_time": "07:00", "end_time": "18:00"`),
    element("ENERGY", "0.30"),
  ])

  expect outline(report, "Energy") == """
    until 120
    Undecided: 0.25 EUR per kWh if element 1 applies, or else 0.35 EUR per kWh if element 3 applies
    - element 1 may apply, but the timeline doesn't give the current that max_current needs
    - element 2 can't win at any current
    - element 3 may apply, but the timeline doesn't give the current that min_current needs
    - element 4 matches for some or all of this stretch, but comes later in the list
    - element 5 matches for some or all of this stretch, but comes later in the list
    """
}

test "a gap between tiers leads to a later element, or to no price" {
  elements = [
    element("ENERGY", "0.25", `"max_current": 32`),
    element("ENERGY", "0.35", `"min_current": 32, "start_time": "07:00", "end_time": "18:00"`),
    element("ENERGY", "0.30"),
    element("TIME", "1.00", `"max_current": 16`),
    element("TIME", "2.00", `"min_current": 32`),
  ]

  report = report_without_amps(elements, is_brief: true)
  expect outline(report, "Energy") == """
    until 60
    Undecided: 0.25 EUR per kWh if element 1 applies, or else 0.35 EUR per kWh if element 2 applies
    until 120
    Undecided: 0.25 EUR per kWh if element 1 applies, or else 0.30 EUR per kWh, from element 3
    """
  expect outline(report, "Charging time") == """
    until 120
    Undecided: 1.00 EUR per hour if element 4 applies, or else 2.00 EUR per hour if element 5 applies, or else unpriced
    """
}

test "a single choice isn't a doubt, and an unsupported restriction shuts out no later choice" {
  report = report_without_amps([
    element("ENERGY", "0.20", `"min_current": 32, "max_current": 16`),
    element("ENERGY", "0.30"),
    element("TIME", "1.00", `"max_current": 32, "members_only": true`),
    element("TIME", "2.00", `"min_current": 32`),
    element("FLAT", "0.50", `"min_current": 16, "max_current": 16`),
  ])

  expect outline(report, "Energy") == """
    until 120
    0.30 EUR per kWh, from element 2
    - element 1 can't win at any current
    - element 2 applies: it has no restrictions
    """
  expect outline(report, "Charging time") == """
    until 120
    Undecided: 1.00 EUR per hour if element 3 applies, or else 2.00 EUR per hour if element 4 applies, or else unpriced
    - element 3 may apply, but the timeline doesn't give the current that max_current needs, and its restriction "members_only" isn't supported
    - element 4 may apply, but the timeline doesn't give the current that min_current needs
    """
  expect outline(report, "Flat fee") == "until 120\nUnpriced\n- element 5 can't win at any current"
}

// A stretch, as it's read back from the report. Its seconds come from adding up the lengths shown.
data Printed { heading: Text, start: Int, end: Int, lines: List<Text> }

fn read_section(report: Str, title: Str) -> List<Printed> {
  section = report.split_text("\n\n").first_where(part => part.starts_with("{title}\n"))
    else panic("each dimension has a section")
  var found = List<Printed>(), now = 0
  for line in section.lines()[1..] {
    if line.starts_with("    ") {
      found[found.size - 1].lines.push(line.trim())
    } else {
      end = now + seconds_in(line)
      found.push(Printed { heading: line.trim(), start: now, end, lines: [] })
      now = end
    }
  }

  found
}

// Reads the length in a heading such as "… (charging for 1h 5s, 0 to 11 kWh)".
fn seconds_in(heading: Str) -> Int {
  length = (heading.cut('(').1 else panic("a heading has a length")).cut(',').0
  if length.ends_with("under 1s") { return 0 }
  var seconds = 0
  for word in length.words() {
    for (unit, size) in [("h", 3600), ("m", 60), ("s", 1)] {
      if word.strip_suffix(unit)?.to_int() is some(count) { seconds += count * size }
    }
  }

  seconds
}

// Reads the energy at each end of a stretch, in tenths of a Wh.
fn energies_in(heading: Str) -> (Int, Int) {
  numbers = (heading.cut(',').1 else panic("a heading has an energy")).words().filter_map(word => {
    (whole, fraction) = word.cut('.')
    (whole + (fraction else "").pad_end(4, '0')).to_int()
  })

  (numbers[0], numbers[numbers.size - 1])
}

// The times shown are rounded down, so these are the first, middle and last seconds that are sure
// to be in the stretch.
fn Printed.inner_seconds(self) -> List<Int> {
  [@start + 1, (@start + @end) / 2, @end - 1].filter(second => @start < second < @end)
}

test "the printed times, energies and prices agree with the model" {
  case = model.Case.drawn(u64(each(0..model.drawn_cases)))
  report =
    write(tariff_json.parse(case.tariff()), session_json.parse(case.timeline()), is_brief: true)
  for kind in model.Kind.all {
    var energy = 0
    printed = read_section(report, kind.title)
    for stretch in printed {
      [(day, from), (end_day, to)] =
        case.clock_times([stretch.start, stretch.end]) else panic("there are two")
      until = if end_day == day { to } else { "{end_day} {to}" }
      expect stretch.heading.starts_with("{day} {from} to {until} (")

      (first, last) = energies_in(stretch.heading)
      expect first == energy
      energy = last

      for at in case.instants(stretch.inner_seconds()) {
        expect first <= at.energy() <= last
        expect stretch.lines == [case.price_line(kind, at)]
        expect stretch.heading.contains("(charging for ")
          == (kind != :flat and at.step.charge is not none)
        expect stretch.heading.contains("(parking for ")
          == (kind != :flat and at.step.charge is none)
      }
    }

    for i in 1..printed.size { expect printed[i - 1].lines != printed[i].lines }
    expect printed[printed.size - 1].end == case.seconds()
    expect energy == case.steps.sum(step => Int(step.charge else 0)) * 10_000
  }
}

// Whether what follows "element N" is true of that element at this instant.
fn is_true(reason: Str, element: model.Element, at: model.Instant, follows_doubt: Bool) -> Bool {
  met = element.statements(true, at)
  unmet = element.statements(false, at)
  unknown = element.statements(none, at)
  if reason.strip_prefix("doesn't apply: at each moment, either ") is some(clauses) {
    return clauses.split_text(", or ").any(clause => unmet.has(clause))
  }

  if reason.strip_prefix("doesn't apply: ") is some(clauses) { return all_among(clauses, unmet) }
  applies = if follows_doubt { "applies otherwise: " } else { "applies: " }
  if reason.strip_prefix(applies) is some(clauses) {
    listed = if clauses == "it has no restrictions" {
      []
    } else {
      clauses.split_text(", and ").list()
    }

    return unmet.is_empty()
      and unknown.is_empty()
      and listed.sorted().join("\n") == met.sorted().join("\n")
  }

  (start, some(doubts)) = reason.cut_text(", but ") else return false
  unmet.is_empty()
    and all_among(doubts, unknown)
    and (start == "may apply" or all_among(start.trim_prefix("may apply: "), met))
}

fn all_among(clauses: Str, statements: [Text]) -> Bool {
  clauses.split_text(", and ").all(clause => statements.has(clause))
}

fn check_reasons(lines: [Text], case: model.Case, kind: model.Kind, at: model.Instant) {
  choices = case.choices(kind, at)
  var expected = List<Text>(), is_settled = false
  for position, element in case.elements {
    if element.kinds.0 != kind and element.kinds.1 != kind { continue }
    name = "- element {position + 1} "
    does_match =
      element.statements(false, at).is_empty() and element.statements(none, at).is_empty()
    if is_settled {
      outranked = "{name}matches for some or all of this stretch, but comes later in the list"

      // It may also match at another moment of the stretch.
      if does_match or lines.has(outranked) { expected.push(outranked) }
    } else {
      line = lines.first_where(each => each.starts_with(name)) else panic("{name}isn't mentioned")
      reason = line.trim_prefix(name)
      choice =
        choices.find_where(each => each == :if_it_applies(position) or each == :from(position))
      if reason == "can't win at any current" {
        expect choice is none and not case.wins_at_some_current(kind, at, position)
      } else {
        expect is_true(reason, element, at, follows_doubt: choices.size > 1)
        expect reason.starts_with("doesn't apply") == (choice is none)
      }

      expected.push(line)
      is_settled = choice == choices.size - 1
    }
  }

  if expected.is_empty() {
    expected.push("- no element has a price of type {kind.name.upper_ascii()}")
  }

  expect lines == expected
}

test "each printed reason is true in the model, and none is missing" {
  case = model.Case.drawn(u64(each(0..model.drawn_cases)))
  report =
    write(tariff_json.parse(case.tariff()), session_json.parse(case.timeline()), is_brief: false)
  for kind in model.Kind.all {
    for stretch in read_section(report, kind.title) {
      for at in case.instants(stretch.inner_seconds()) {
        expect stretch.lines[0] == case.price_line(kind, at)
        check_reasons(stretch.lines[1..], case, kind, at)
      }
    }
  }
}

test "just the prices that could be billed are shown, and a change of the billed one is a break" {
  case = model.Case.drawn(u64(each(0..model.drawn_cases)))
  possibilities = case.possibilities()
  report =
    write(tariff_json.parse(case.tariff()), session_json.parse(case.timeline()), is_brief: false)
  for kind in model.Kind.all {
    for stretch in read_section(report, kind.title) {
      instants = case.instants(stretch.inner_seconds())
      for at in instants {
        billed = case.billed(kind, at, possibilities)
        expect stretch.lines[0].lower_ascii().contains("unpriced") == billed.has(none)
        for position in 0..case.elements.size {
          expect stretch.lines[0].contains("{case.price_of(kind, position)} EUR")
            == billed.has(position)
          if billed.has(position) {
            expect stretch.lines.any(line => line.starts_with("- element {position + 1} "))
          }
        }

        // The current may change at a reading, so this only compares moments between the same two.
        for other in instants {
          if other.second - other.into_step == at.second - at.into_step {
            expect case.billed(kind, other, possibilities) == billed
          }
        }
      }
    }
  }
}

test "the bill is the one that the model works out from the printed report" {
  seed = u64(each(0..model.drawn_cases))
  case = model.Case.drawn(seed)
  terms = Terms.drawn(seed, case)
  session = session_json.parse(case.timeline())
  report = write(tariff_json.parse(terms.tariff(case)), session, is_brief: true)
  shown = model.Kind.all.flat_map(kind => read_section(report, kind.title).map(stretch => {
    (first, last) = energies_in(stretch.heading)
    Shown {
      kind,
      seconds: stretch.end - stretch.start,
      energy: last - first,
      price_line: stretch.lines[0],
    }
  }))

  bill = write_bill(tariff_json.parse_for_bill(terms.tariff(case)), session, is_brief: true)
  expect bill.cut_text("\nBill\n").1 == terms.bill(case, shown).map(line => "  {line}\n").join("")
}

test "the bill in cents agrees with the one at four decimals, and adds up" {
  seed = u64(each(0..model.drawn_cases))
  case = model.Case.drawn(seed)
  tariff = tariff_json.parse_for_bill(Terms.drawn(seed, case).tariff(case))
  session = session_json.parse(case.timeline())
  exact = write_bill(tariff, session, is_brief: true)
  in_cents = write_bill(tariff, session, is_brief: true, is_in_cents: true)
  expect in_cents.cut_text("\nBill\n").0 == exact.cut_text("\nBill\n").0
  bill_model.check_cents(bill_section(exact), bill_section(in_cents))
}

fn bill_section(report: Str) -> List<Text> {
  lines = (report.cut_text("\nBill\n").1 else panic("there's a bill")).lines()
  lines.map(line => copy line.trim())
}

fn bill_of(tariff: Str, session: Str) -> Text {
  write_bill(tariff_json.parse_for_bill(tariff), session_json.parse(session), is_brief: true)
}

fn warnings_in(report: Str) -> List<Text> {
  report.lines().filter_map(line => copy (try line.strip_prefix("Warning: ")))
}

test "the printed warnings are just those of the model, in its order" {
  case = model.Case.drawn_with_limits(u64(each(0..model.drawn_cases)))
  report =
    write(tariff_json.parse(case.tariff()), session_json.parse(case.timeline()), is_brief: true)
  expect warnings_in(report) == case.warnings(is_for_bill: false)
  expect warnings_in(bill_of(case.tariff(), case.timeline())) == case.warnings(is_for_bill: true)
}

test "if a coarse meter changes the bill of a steady hour, there's a warning that kw takes away" {
  kw = each(1..=40)
  seconds_apart = each(10, 30, 60)
  limit = each(`"max_power": 22`, `"min_power": 11`, `"min_power": 3.7, "max_power": 7.4`)
  tariff = samples.tariff([element("ENERGY", "0.30", limit), element("ENERGY", "0.60")])
  by_averages = bill_of(tariff, samples.steady_hour(kw, seconds_apart))
  real = bill_of(tariff, samples.steady_hour(kw, seconds_apart, ", \"kw\": {kw}"))
  expect warnings_in(real).is_empty()
  if warnings_in(by_averages).is_empty() { expect by_averages == real }
}

test "if a bill depends on the power or the current while parking, there's a warning" {
  case = model.Case.drawn_with_limits(u64(each(0..model.drawn_cases)))
  steps = case.steps.map(step => {
    if step.charge is none { model.Step { ..step, kw: 12, amps: 12 } } else { step }
  })

  bill = bill_of(case.tariff(), case.timeline())
  if not warnings_in(bill).any(warning => warning.contains("while parking")) {
    expect bill == bill_of(case.tariff(), model.Case { ..case, steps }.timeline())
  }
}
