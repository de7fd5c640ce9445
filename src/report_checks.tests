// Compares the printed report with the model, on drawn tariffs and sessions.
import ./model
import ./printed { energies_in, read_section, report_of }

test "the printed times, energies and prices agree with the model" {
  case = model.Case.drawn(u64(each(0..model.drawn_cases)))
  report = report_of(case.tariff(), case.timeline())
  for kind in model.Kind.all {
    var energy = 0
    found = read_section(report, kind.title)
    for stretch in found {
      [(day, from), (end_day, to)] =
        case.clock_times([stretch.start, stretch.end]) else panic("there are two")
      until = if end_day == day { to } else { "{end_day} {to}" }
      expect stretch.heading.starts_with("{day} {from} to {until} (")

      (first, last) = energies_in(stretch.heading)
      expect first == energy
      energy = last

      for at in case.instants(stretch.inner_seconds()) {
        expect first <= at.energy() <= last
        expect stretch.lines == [case.price_line(kind, at)]
        expect stretch.heading.contains("(charging for ")
          == (kind != :flat and at.step.charge is not none)
        expect stretch.heading.contains("(parking for ")
          == (kind != :flat and at.step.charge is none)
      }
    }

    for i in 1..found.size { expect found[i - 1].lines != found[i].lines }
    expect found[found.size - 1].end == case.seconds()
    expect energy == case.steps.sum(step => Int(step.charge else 0)) * 10_000
  }
}

// Whether what follows "element N" is true of that element at this instant.
fn is_true(reason: Str, element: model.Element, at: model.Instant, follows_doubt: Bool) -> Bool {
  met = element.statements(true, at)
  unmet = element.statements(false, at)
  unknown = element.statements(none, at)
  if reason.strip_prefix("doesn't apply: at each moment, either ") is some(clauses) {
    return clauses.split_text(", or ").any(clause => unmet.has(clause))
  }

  if reason.strip_prefix("doesn't apply: ") is some(clauses) { return all_among(clauses, unmet) }
  applies = if follows_doubt { "applies otherwise: " } else { "applies: " }
  if reason.strip_prefix(applies) is some(clauses) {
    listed = if clauses == "it has no restrictions" {
      []
    } else {
      clauses.split_text(", and ").list()
    }

    return unmet.is_empty()
      and unknown.is_empty()
      and listed.sorted().join("\n") == met.sorted().join("\n")
  }

  (start, some(doubts)) = reason.cut_text(", but ") else return false
  unmet.is_empty()
    and all_among(doubts, unknown)
    and (start == "may apply" or all_among(start.trim_prefix("may apply: "), met))
}

fn all_among(clauses: Str, statements: [Text]) -> Bool {
  clauses.split_text(", and ").all(clause => statements.has(clause))
}

fn check_reasons(lines: [Text], case: model.Case, kind: model.Kind, at: model.Instant) {
  choices = case.choices(kind, at)
  var expected = List<Text>(), is_settled = false
  for position, element in case.elements {
    if element.kinds.0 != kind and element.kinds.1 != kind { continue }
    name = "- element {position + 1} "
    does_match =
      element.statements(false, at).is_empty() and element.statements(none, at).is_empty()
    if is_settled {
      outranked = "{name}matches for some or all of this stretch, but comes later in the list"

      // It may also match at another moment of the stretch.
      if does_match or lines.has(outranked) { expected.push(outranked) }
    } else {
      line = lines.first_where(each => each.starts_with(name)) else panic("{name}isn't mentioned")
      reason = line.trim_prefix(name)
      choice =
        choices.find_where(each => each == :if_it_applies(position) or each == :from(position))
      if reason == "can't win at any current" {
        expect choice is none and not case.wins_at_some_current(kind, at, position)
      } else {
        expect is_true(reason, element, at, follows_doubt: choices.size > 1)
        expect reason.starts_with("doesn't apply") == (choice is none)
      }

      expected.push(line)
      is_settled = choice == choices.size - 1
    }
  }

  if expected.is_empty() {
    expected.push("- no element has a price of type {kind.name.upper_ascii()}")
  }

  expect lines == expected
}

test "each printed reason is true in the model, and none is missing" {
  case = model.Case.drawn(u64(each(0..model.drawn_cases)))
  report = report_of(case.tariff(), case.timeline(), is_brief: false)
  for kind in model.Kind.all {
    for stretch in read_section(report, kind.title) {
      for at in case.instants(stretch.inner_seconds()) {
        expect stretch.lines[0] == case.price_line(kind, at)
        check_reasons(stretch.lines[1..], case, kind, at)
      }
    }
  }
}

test "just the prices that could be billed are shown, and a change of the billed one is a break" {
  case = model.Case.drawn(u64(each(0..model.drawn_cases)))
  possibilities = case.possibilities()
  report = report_of(case.tariff(), case.timeline(), is_brief: false)
  for kind in model.Kind.all {
    for stretch in read_section(report, kind.title) {
      instants = case.instants(stretch.inner_seconds())
      for at in instants {
        billed = case.billed(kind, at, possibilities)
        expect stretch.lines[0].lower_ascii().contains("unpriced") == billed.has(none)
        for position in 0..case.elements.size {
          expect stretch.lines[0].contains("{case.price_of(kind, position)} EUR")
            == billed.has(position)
          if billed.has(position) {
            expect stretch.lines.any(line => line.starts_with("- element {position + 1} "))
          }
        }

        // The current may change at a reading, so this only compares moments between the same two.
        for other in instants {
          if other.second - other.into_step == at.second - at.into_step {
            expect case.billed(kind, other, possibilities) == billed
          }
        }
      }
    }
  }
}
