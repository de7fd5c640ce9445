// Works out why a stretch has its outcome, element by element.

import ./restrictions { Facts, Restriction, Verdict }
import ./sessions { Tick }
import ./stretches { Stretch }
import ./tariffs { Dimension, Element, Outcome, Tariff, all_hold, is_ruled_out, prices }

// Other restrictions may change during a stretch, so a list only has those that it's true of
// throughout, except in `ruled_out_in_turn`.
pub type Reason =
  | ruled_out(unmet: List<Restriction>)
  | ruled_out_in_turn(unmet: List<Restriction>)  // At each moment, at least one of these is unmet.
  | cannot_win  // It isn't always ruled out, but at each current it fails or an earlier one wins.
  | applies(met: List<Restriction>)
  | may_apply(met: List<Restriction>, unknown: List<Restriction>)
  | applies_otherwise(met: List<Restriction>)  // It wins unless an earlier one that may apply does.
  | outranked                                  // It matches at some moment, but isn't the first.

pub data Finding { position: Size, reason: Reason }

// Covers each element that prices the dimension, except a later one that never matches.
pub fn find(tariff: Tariff, dimension: Dimension, stretch: Stretch) -> List<Finding> {
  proved require stretches.is_sound(tariff, dimension, stretch)
  claim every finding in result {
    finding.position < tariff.elements.size
      and prices(tariff.elements[finding.position], dimension)
      and suits(finding, stretch.outcome)
      and is_exact(finding.reason, tariff.elements[finding.position], stretch)
  }

  // "Can't win at any current" is true at every moment, even one whose current is given.
  claim every finding in result {
    if finding.reason == :cannot_win { never_wins(tariff, dimension, stretch, finding.position) }
  }

  // No element that bears on the price goes unmentioned, and each is mentioned once, in order.
  claim every position, element in tariff.elements {
    if prices(element, dimension)
        and (not stretch.outcome.is_settled_before(position) or ever_matches(element, stretch)) {
      any finding in result { finding.position == position }
    }
  }

  claim every i in 1..result.size { result[i - 1].position < result[i].position }

  // The report says that no element has this price if there are no findings.
  claim result.is_empty() == every element in tariff.elements { not prices(element, dimension) }

  proof choices_agree_throughout(tariff, dimension, stretch)
  var findings = List<Finding>()
  for position, element in tariff.elements {
    if element.find_component(dimension) is none { continue }
    if stretch.outcome.last_choice() is some(last) and last < position {
      if matches_somewhere(element, stretch) {
        findings.push(Finding { position, reason: :outranked })
      }

      continue
    }

    // A listed element's verdict is the same throughout the stretch.
    reason = if not stretch.outcome.lists(position) {
      why_passed_over(element, stretch)
    } else if element.verdict(stretch.slices[0].facts()) == :met {
      why_chosen(element, stretch)
    } else {
      why_doubtful(element, stretch)
    }

    prove if reason == :cannot_win { never_wins(tariff, dimension, stretch, position) } by {
      passed_over_never_wins(tariff, dimension, stretch, position)
    }

    findings.push(Finding { position, reason })
  }

  findings
}

fn why_passed_over(element: Element, stretch: Stretch) -> Reason {
  proved require is_steady(element, stretch)
  claim result is :ruled_out(_) | :ruled_out_in_turn(_) | :cannot_win
  claim is_exact(result, element, stretch)

  unmet = throughout(element, stretch, :unmet)
  if not unmet.is_empty() { return :ruled_out(unmet) }
  if stretch.slices.any(slice => element.verdict(slice.facts()) != :unmet) { return :cannot_win }

  in_turn = ever_unmet(element, stretch)
  prove every slice in stretch.slices {
    any each in in_turn { each.verdict(slice.facts()) == :unmet }
  }

  :ruled_out_in_turn(in_turn)
}

fn why_doubtful(element: Element, stretch: Stretch) -> Reason {
  proved require is_steady(element, stretch)
  proved require every slice in stretch.slices {
    not is_ruled_out(element, slice.facts()) and not all_hold(element, slice.facts())
  }

  claim result is :may_apply(_, _)
  claim is_exact(result, element, stretch)

  proof one_stays_unknown(element, stretch)
  :may_apply(throughout(element, stretch, :met), throughout(element, stretch, :unknown))
}

fn why_chosen(element: Element, stretch: Stretch) -> Reason {
  proved require is_steady(element, stretch)
  proved require every slice in stretch.slices { all_hold(element, slice.facts()) }
  claim if stretch.outcome is :priced(_) {
    result is :applies(_)
  } else {
    result is :applies_otherwise(_)
  }

  claim is_exact(result, element, stretch)

  met = element.restrictions
  if stretch.outcome is :priced(_) { :applies(met) } else { :applies_otherwise(met) }
}

fn matches_somewhere(element: Element, stretch: Stretch) -> Bool {
  proved require is_steady(element, stretch)
  claim result == ever_matches(element, stretch)

  stretch.slices.any(slice => element.verdict(slice.facts()) == :met)
}

// The element's restrictions that have this verdict for the whole stretch.
fn throughout(element: Element, stretch: Stretch, verdict: Verdict) -> List<Restriction> {
  proved require is_steady(element, stretch)
  claim result == those_always(element, stretch, verdict)

  element.restrictions.filter(restriction => {
    stretch.slices.all(slice => restriction.verdict(slice.facts()) == verdict)
  })
}

fn ever_unmet(element: Element, stretch: Stretch) -> List<Restriction> {
  proved require is_steady(element, stretch)
  claim result == those_ever_unmet(element, stretch)
  claim every slice in stretch.slices {
    every each in element.restrictions {
      if each.verdict(slice.facts()) == :unmet { result.has(each) }
    }
  }

  element.restrictions.filter(restriction => {
    stretch.slices.any(slice => restriction.verdict(slice.facts()) == :unmet)
  })
}

// The reason is true at every moment of the stretch, and its lists have no more and no fewer
// restrictions than they should.
spec fn is_exact(reason: Reason, element: Element, stretch: Stretch) -> Bool {
  match reason {
    :ruled_out(unmet) => unmet.size > 0 and unmet == those_always(element, stretch, :unmet)
    :ruled_out_in_turn(unmet) => those_always(element, stretch, :unmet).size == 0
      and unmet == those_ever_unmet(element, stretch)
      and at_every_moment(stretch, facts => any each in unmet { each.verdict(facts) == :unmet })
    :cannot_win => not at_every_moment(stretch, facts => is_ruled_out(element, facts))
    :applies(met) | :applies_otherwise(met) =>
      met == element.restrictions and at_every_moment(stretch, facts => all_hold(element, facts))
    :may_apply(met, unknown) => at_every_moment(stretch, facts => not is_ruled_out(element, facts))
      and met == those_always(element, stretch, :met)
      and unknown == those_always(element, stretch, :unknown)
      and unknown.size > 0
    :outranked => ever_matches(element, stretch)
  }
}

// The reason agrees with the price that it's shown under.
spec fn suits(finding: Finding, outcome: Outcome) -> Bool {
  match finding.reason {
    :ruled_out(_) | :ruled_out_in_turn(_) | :cannot_win => not outcome.doubts(finding.position)
      and if outcome.last_choice() is some(last) { finding.position < last }
    :applies(_) => outcome == :priced(finding.position)
    :may_apply(_, _) => outcome.doubts(finding.position)
    :applies_otherwise(_) => outcome is :undecided(_, :element(last)) and last == finding.position
    :outranked => outcome.is_settled_before(finding.position)
  }
}

spec fn at_every_moment(stretch: Stretch, holds: fn(Facts) -> Bool) -> Bool {
  every slice in stretch.slices {
    every tick: Tick {
      if slice.from <= tick < slice.to { holds(slice.leg.facts_at(tick)) }
    }
  }
}

spec fn those_always(element: Element, stretch: Stretch, verdict: Verdict) -> [Restriction] {
  element.restrictions.filter(
    each => at_every_moment(stretch, facts => each.verdict(facts) == verdict)
  )
}

spec fn those_ever_unmet(element: Element, stretch: Stretch) -> [Restriction] {
  element.restrictions.filter(
    each => not at_every_moment(stretch, facts => each.verdict(facts) != :unmet)
  )
}

spec fn ever_matches(element: Element, stretch: Stretch) -> Bool {
  not at_every_moment(stretch, facts => not all_hold(element, facts))
}

spec fn never_wins(tariff: Tariff, dimension: Dimension, stretch: Stretch, position: Int) -> Bool {
  opaque
  at_every_moment(
    stretch,
    facts => not tariffs.could_win(tariff, dimension, Facts { ..facts, current: none }, position),
  )
}

// The code only looks at the start of each slice, and this is why that's enough.
spec fn is_steady(element: Element, stretch: Stretch) -> Bool {
  every slice in stretch.slices {
    every tick: Tick {
      if slice.from <= tick < slice.to {
        every each in element.restrictions {
          each.verdict(slice.leg.facts_at(tick)) == each.verdict(slice.facts())
        }
      }
    }
  }
}

// An undecided stretch always has a restriction to blame. Either one is unsupported, or the current
// is missing throughout.
proof fn one_stays_unknown(element: Element, stretch: Stretch) {
  require is_steady(element, stretch)
  require every slice in stretch.slices {
    any each in element.restrictions { each.verdict(slice.facts()) == :unknown }
  }

  claim those_always(element, stretch, :unknown).size > 0
}

proof fn choices_agree_throughout(tariff: Tariff, dimension: Dimension, stretch: Stretch) {
  require stretches.is_sound(tariff, dimension, stretch)

  spec outcome = stretch.outcome
  claim outcome.is_in_order()
  claim if outcome.last_choice() is some(last) {
    last < tariff.elements.size and prices(tariff.elements[last], dimension)
  }

  claim every slice in stretch.slices {
    every position, element in tariff.elements {
      tariffs.agrees(outcome, position, element, dimension, slice.facts())
    }
  } by {
    tariffs.choices_agree(tariff, dimension, slice.facts(), outcome)
  }
}

proof fn passed_over_never_wins(
  tariff: Tariff,
  dimension: Dimension,
  stretch: Stretch,
  position: Size,
) {
  require stretches.is_sound(tariff, dimension, stretch), position < tariff.elements.size
  require suits(Finding { position, reason: :cannot_win }, stretch.outcome)
  require is_exact(:cannot_win, tariff.elements[position], stretch)
  claim never_wins(tariff, dimension, stretch, position)

  element = tariff.elements[position]
  if stretch.slices.find_where(slice => not is_ruled_out(element, slice.facts())) is some(open) {
    prove every slice in stretch.slices {
      every tick: Tick {
        if slice.from <= tick < slice.to {
          not tariffs.could_win(
            tariff,
            dimension,
            Facts { ..slice.leg.facts_at(tick), current: none },
            position,
          )
        }
      }
    } by {
      if slice.from <= tick < slice.to {
        tariffs.no_current_helps(
          tariff,
          dimension,
          stretch.slices[open].facts(),
          slice.leg.facts_at(tick),
          stretch.outcome,
          position,
        )
      }
    }
  }
}
