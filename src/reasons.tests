import ./model
import ./restrictions { Facts }
import ./samples { element, evening }
import ./session_json
import ./tariff_json

// The findings for the energy price while the car charges, from 17:00 to 19:00.
fn findings(elements: [Text]) -> List<(Int, Reason)> {
  tariff = tariff_json.parse(samples.tariff(elements))
  stretch = stretches.find(tariff, session_json.parse(evening()), :energy)[0]
  find(tariff, :energy, stretch).map(finding => (Int(finding.position), finding.reason))
}

test "an earlier element is ruled out by what fails for the whole stretch" {
  expect findings([
    element("ENERGY", "1", `"max_kwh": 5, "day_of_week": ["SUNDAY"]`),
    element("FLAT", "1"),
    element("ENERGY", "1", `"min_power": 11`),
  ]) == [(0, :ruled_out([:weekdays([:sunday])])), (2, :applies([:at_least(:power, 110_000)]))]
}

test "or by restrictions that fail one after the other" {
  expect findings([element("ENERGY", "1", `"max_kwh": 5, "min_duration": 3600, "min_power": 1`)])
    == [(0, :ruled_out_in_turn([:below(:energy, 50_000), :at_least(:duration, 3600)]))]
}

test "a restriction that can't be tested isn't among those that fail in turn" {
  untestable = each(`"max_current": 16`, `"min_soc": 80`)
  expect findings([element("ENERGY", "1", `"max_kwh": 5, "min_duration": 3600, ` + untestable)])
    == [(0, :ruled_out_in_turn([:below(:energy, 50_000), :at_least(:duration, 3600)]))]
}

test "a later element is mentioned if it matches at the start, in the middle or at the end" {
  limits = each(`"max_kwh": 5`, `"min_kwh": 5, "max_kwh": 6`, `"min_kwh": 6`)
  expect findings([element("ENERGY", "1"), element("ENERGY", "1", limits)])
    == [(0, :applies([])), (1, :outranked)]
}

test "a later element is only mentioned if it would have matched" {
  expect findings([
    element("ENERGY", "1"),
    element("ENERGY", "1", `"min_kwh": 99`),
    element("ENERGY", "1", `"min_kwh": 5`),
  ]) == [(0, :applies([])), (2, :outranked)]
}

test "an undecided stretch says what can't be tested" {
  expect findings([element("ENERGY", "1", `"max_kwh": 50, "max_current": 16`)])
    == [(0, :may_apply([:below(:energy, 500_000)], [:below(:current, 160_000)]))]
}

test "an element that can't win is only said not to apply if it's ruled out throughout" {
  low = element("ENERGY", "1", `"max_current": 32`)
  (limits, reason) = each(
    (`"max_kwh": 5`, Reason.cannot_win),
    (`"min_kwh": 5`, :cannot_win),
    (`"min_kwh": 99`, :ruled_out([:at_least(:energy, 990_000)])),
  )

  expect findings([low, element("ENERGY", "1", `"max_current": 16, ` + limits)])[1] == (1, reason)
}

test "a doubtful element after the last choice isn't mentioned" {
  tiers = [`"max_current": 32`, `"min_current": 32`, `"max_current": 16`, `"min_soc": 80`]
  expect findings(tiers.map(limit => element("ENERGY", "1", limit))).map(each => each.0) == [0, 1]
}

fn all_are(listed: [Restriction], verdict: Verdict, facts: Facts) -> Bool {
  listed.all(restriction => restriction.verdict(facts) == verdict)
}

fn is_true(reason: Reason, element: Element, moments: [Facts]) -> Bool {
  match reason {
    :ruled_out(unmet) =>
      not unmet.is_empty() and moments.all(facts => all_are(unmet, :unmet, facts))
    :ruled_out_in_turn(unmet) =>
      moments.all(facts => unmet.any(each => each.verdict(facts) == :unmet))
    :cannot_win => moments.any(facts => element.verdict(facts) == :unknown)
    :applies(met) | :applies_otherwise(met) =>
      met == element.restrictions and moments.all(facts => all_are(met, :met, facts))
    :may_apply(met, unknown) => not unknown.is_empty()
      and moments.all(facts => all_are(met, :met, facts) and all_are(unknown, :unknown, facts))
    :outranked => moments.any(facts => all_are(element.restrictions, :met, facts))
  }
}

test "each reason is true at the start, the middle and the end of each slice" {
  case = model.Case.drawn(u64(each(0..model.drawn_cases)))
  tariff = tariff_json.parse(case.tariff())
  session = session_json.parse(case.timeline())
  for dimension in Dimension.all {
    for stretch in stretches.find(tariff, session, dimension) {
      moments = stretch.slices.flat_map(slice => {
        [slice.from, (slice.from + slice.to) / 2, slice.to - 1].map(
          tick => slice.leg.facts_at(tick)
        )
      })

      for finding in find(tariff, dimension, stretch) {
        expect is_true(finding.reason, tariff.elements[finding.position], moments)
      }
    }
  }
}
