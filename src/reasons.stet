// Works out why a stretch has its outcome, element by element.

import ./restrictions { Restriction, Verdict }
import ./stretches { Stretch }
import ./tariffs { Dimension, Element, Tariff }

// Other restrictions may change during a stretch, so a list only has those that it's true of
// throughout, except in `ruled_out_in_turn`.
pub type Reason =
  | ruled_out(unmet: List<Restriction>)
  | ruled_out_in_turn(unmet: List<Restriction>)  // At each moment, at least one of these is unmet.
  | applies(met: List<Restriction>)
  | may_apply(met: List<Restriction>, unknown: List<Restriction>)
  | outranked  // It matches at some moment, but isn't the first.

pub data Finding { position: Size, reason: Reason }

// Covers each element that prices the dimension, except a later one that never matches.
pub fn find(tariff: Tariff, dimension: Dimension, stretch: Stretch) -> List<Finding> {
  winner = match stretch.outcome {
    :priced(position) | :undecided(position) => position
    :unpriced => tariff.elements.size
  }

  var findings = List<Finding>()
  for position, element in tariff.elements {
    if element.component(dimension) is none { continue }
    if position < winner {
      findings.push(Finding { position, reason: why_passed_over(element, stretch) })
    } else if position == winner {
      findings.push(Finding { position, reason: why_chosen(element, stretch) })
    } else if stretch.slices.any(slice => element.verdict(slice.facts()) == :met) {
      findings.push(Finding { position, reason: :outranked })
    }
  }

  findings
}

fn why_passed_over(element: Element, stretch: Stretch) -> Reason {
  unmet = throughout(element, stretch, :unmet)
  if not unmet.is_empty() { return :ruled_out(unmet) }

  :ruled_out_in_turn(element.restrictions.filter(restriction => {
    stretch.slices.any(slice => restriction.verdict(slice.facts()) == :unmet)
  }))
}

fn why_chosen(element: Element, stretch: Stretch) -> Reason {
  met = throughout(element, stretch, :met)
  if stretch.outcome is :priced(_) { return :applies(met) }
  :may_apply(met, throughout(element, stretch, :unknown))
}

// The element's restrictions that have this verdict for the whole stretch.
fn throughout(element: Element, stretch: Stretch, verdict: Verdict) -> List<Restriction> {
  element.restrictions.filter(restriction => {
    stretch.slices.all(slice => restriction.verdict(slice.facts()) == verdict)
  })
}
