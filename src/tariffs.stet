// A tariff, and the rule that chooses its price for one dimension at one moment.

part tariff_proofs

import ./amounts { Amount }
import ./currents { Current, Currents, Span }
import ./restrictions { Facts, Restriction, Verdict }

// Quantities are in ten-thousandths of a kWh, seconds or sessions. A price is for `per_price` of
// them.
pub table Dimension | ocpi_name: Str | title: Str      | unit: Str     | per_price: Int {
  energy            | "ENERGY"       | "Energy"        | "per kWh"     | 10_000
  charging_time     | "TIME"         | "Charging time" | "per hour"    | 3600
  parking_time      | "PARKING_TIME" | "Parking time"  | "per hour"    | 3600
  flat_fee          | "FLAT"         | "Flat fee"      | "per session" | 1
}

// The names of an object's fields that OCPI doesn't give it, as written. They only serve a warning.
pub type UnknownFields = List<Text>

// `price` is shown, so it's kept as the tariff wrote it, with all of its digits.
pub data Component { dimension: Dimension, price: Text, unknown_fields: UnknownFields = [] }

pub data Element {
  components: List<Component>,
  restrictions: List<Restriction> = [],
  unknown_fields: UnknownFields = [],
}

pub data Tariff {
  currency: Text,
  elements: List<Element>,
  valid_from: Moment? = none,
  valid_until: Moment? = none,
  has_price_limits: Bool = false,  // whether it gives a min_price or a max_price, even a bad one
  unknown_fields: UnknownFields = [],
}

// The numbers are positions in the tariff's list of elements, from 0.
pub type Outcome =
  | priced(element: Size)
  // Each doubtful element has a restriction that can't be tested. The first of them that really
  // applies wins, and if none does, the fallback wins.
  | undecided(doubtful: List<Size>, fallback: Fallback)
  | unpriced

pub type Fallback =
  | element(Size)
  | unpriced
  | not_needed  // At every current, one of the doubtful elements applies.

// The choice that's known to match, if there is one.
pub spec fn Outcome.sure_choice(self) -> Size? {
  match self {
    :priced(position) | :undecided(_, :element(position)) => position
    else => none
  }
}

// No element after this one can win. It's none if the last choice is to be unpriced.
pub fn Outcome.last_choice(self) -> Size? {
  claim if @is_in_order() and result is some(last) {
    (@doubts(last) or @sure_choice() == last) and every later: Size {
      if later > last { not @doubts(later) and @sure_choice() != later }
    }
  }

  match self {
    :priced(position) | :undecided(_, :element(position)) => position
    :undecided(doubtful, :not_needed) => doubtful.last()
    :undecided(_, :unpriced) | :unpriced => none
  }
}

pub spec fn Outcome.doubts(self, position: Int) -> Bool {
  self is :undecided(doubtful, _) and any each in doubtful { each == position }
}

pub fn Outcome.lists(self, position: Size) -> Bool {
  proved require @is_in_order()
  claim result == (@doubts(position) or @sure_choice() == position)

  if @last_choice() == position { return true }
  :undecided(doubtful, _) = self else return false
  doubtful.get(doubtful.partition_point(each => each < position)) == position
}

pub spec fn Outcome.is_in_order(self) -> Bool {
  if self is :undecided(doubtful, fallback) {
    doubtful.size > 0
      and (every i, each in doubtful {
        every earlier in 0..i { doubtful[earlier] < each }
      })
      and if fallback is :element(last) {
        every each in doubtful { each < last }
      }
  }
}

pub spec fn Outcome.is_settled_before(self, position: Int) -> Bool {
  @last_choice() is some(last) and last < position
}

// Returns the position of the component that prices the dimension.
pub fn Element.find_component(self, dimension: Dimension) -> Size? {
  claim (result is not none) == prices(self, dimension)
  claim if result is some(at) {
    at < @components.size and @components[at].dimension == dimension
  }

  // Of two prices for one dimension, the first is used.
  claim every i, component in @components {
    if component.dimension == dimension
        and every earlier in 0..i { @components[earlier].dimension != dimension } {
      result == i
    }
  }

  @components.find_where(component => component.dimension == dimension)
}

// The same, for an element that an Outcome names.
pub fn Tariff.find_winning_component(self, dimension: Dimension, winner: Size) -> Size {
  @elements[winner].find_component(dimension) else panic("a winner prices its dimension")
}

// One unmet restriction rules an element out, even if another can't be tested.
pub fn Element.verdict(self, facts: Facts) -> Verdict {
  claim (result == :met) == all_hold(self, facts)
  claim (result == :unmet) == is_ruled_out(self, facts)

  if @restrictions.any(each => each.verdict(facts) == :unmet) { return :unmet }
  if @restrictions.any(each => each.verdict(facts) == :unknown) { :unknown } else { :met }
}

// The currents at which the limits that can't be tested would hold.
fn Element.currents(self, facts: Facts) -> Span {
  proved require not is_ruled_out(self, facts)
  claim every current: Current {
    result.has(current) == not is_ruled_out(self, facts.supposing(current))
  }

  var span = currents.every_current
  for restriction in @restrictions {
    if restriction.verdict(facts) != :unknown { continue }
    if restriction is :at_least(:current, limit) { span.low = max(span.low, limit) }
    if restriction is :below(:current, limit) { span.high = min(span.high, limit - 1) }
  }

  span
}

fn Element.is_supported(self) -> Bool { @restrictions.all(each => each is not :unsupported(_)) }

pub fn Tariff.winner(self, dimension: Dimension, facts: Facts) -> Outcome {
  claim is_right(self, dimension, facts, result)

  var doubtful = List<Size>()
  var unmatched = Currents.all()  // At these, no element so far is sure to apply.
  for position, element in @elements {
    invariant every current: Current {
      unmatched.has(current) == has_no_match(self, dimension, facts.supposing(current), position)
    }

    invariant not unmatched.is_empty()
    invariant are_doubtful(self, dimension, facts, doubtful, position)

    proof supposing_only_settles(element, facts)
    if element.find_component(dimension) is none { continue }
    match element.verdict(facts) {
      :met => {
        proof nothing_is_left(self, dimension, facts, position + 1)
        prove could_win(self, dimension, facts, position)
        return if doubtful.is_empty() {
          :priced(position)
        } else {
          :undecided(doubtful, :element(position))
        }
      }
      :unknown => {
        span = element.currents(facts)
        prove unmatched.overlaps(span) == could_win(self, dimension, facts, position)
        if not unmatched.overlaps(span) { continue }
        doubtful.push(position)
        if element.is_supported() { unmatched.remove(span) }
        if unmatched.is_empty() {
          proof nothing_is_left(self, dimension, facts, position + 1)
          return :undecided(doubtful, :not_needed)
        }
      }
      :unmet => {}
    }
  }

  if doubtful.is_empty() { :unpriced } else { :undecided(doubtful, :unpriced) }
}

pub spec fn prices(element: Element, dimension: Dimension) -> Bool {
  any component in element.components { component.dimension == dimension }
}

pub spec fn all_hold(element: Element, facts: Facts) -> Bool {
  every restriction in element.restrictions { restriction.verdict(facts) == :met }
}

pub spec fn is_ruled_out(element: Element, facts: Facts) -> Bool {
  any restriction in element.restrictions { restriction.verdict(facts) == :unmet }
}

spec fn is_candidate(element: Element, dimension: Dimension, facts: Facts) -> Bool {
  prices(element, dimension) and not is_ruled_out(element, facts)
}

spec fn is_match(element: Element, dimension: Dimension, facts: Facts) -> Bool {
  prices(element, dimension) and all_hold(element, facts)
}

spec fn has_no_match(tariff: Tariff, dimension: Dimension, facts: Facts, end: Int) -> Bool {
  opaque
  every position, element in tariff.elements {
    if position < end { not is_match(element, dimension, facts) }
  }
}

// Once the current is known, only unsupported restrictions are left in doubt. They may all hold in
// this element, and fail in each earlier one.
pub spec fn could_win(tariff: Tariff, dimension: Dimension, facts: Facts, position: Int) -> Bool {
  opaque
  0 <= position < tariff.elements.size and any current: Current {
    is_candidate(tariff.elements[position], dimension, facts.supposing(current))
      and has_no_match(tariff, dimension, facts.supposing(current), position)
  }
}

spec fn could_be_unpriced(tariff: Tariff, dimension: Dimension, facts: Facts) -> Bool {
  any current: Current {
    has_no_match(tariff, dimension, facts.supposing(current), tariff.elements.size)
  }
}

// The spec's rule is that the first element that prices the dimension and whose restrictions all
// hold wins. Every choice could be that one, and the real one is always among them.
pub spec fn is_right(tariff: Tariff, dimension: Dimension, facts: Facts, outcome: Outcome) -> Bool {
  opaque
  elements = tariff.elements
  outcome.is_in_order()
    and (outcome.last_choice() is none) == could_be_unpriced(tariff, dimension, facts)
    and (if outcome.last_choice() is some(last) { last < elements.size })
    and (if outcome is :undecided(doubtful, _) {
      every each in doubtful { each < elements.size }
    })
    and every position, element in elements {
      is_choice = could_win(tariff, dimension, facts, position)
      (outcome.sure_choice() == position) == (is_choice and all_hold(element, facts))
        and outcome.doubts(position) == (is_choice and not all_hold(element, facts))
    }
}

// Of the elements before `end`, these are the ones that could win, in order, and none is sure to.
spec fn are_doubtful(
  tariff: Tariff,
  dimension: Dimension,
  facts: Facts,
  doubtful: [Size],
  end: Int,
) -> Bool {
  (every i, each in doubtful {
    each < end and every earlier in 0..i { doubtful[earlier] < each }
  })
    and every position, element in tariff.elements {
      if position < end {
        is_choice = could_win(tariff, dimension, facts, position)
        (any each in doubtful { each == position }) == is_choice
          and not (is_choice and all_hold(element, facts))
      }
    }
}

pub spec fn same_verdicts(tariff: Tariff, a: Facts, b: Facts) -> Bool {
  every element in tariff.elements {
    every restriction in element.restrictions { restriction.verdict(a) == restriction.verdict(b) }
  }
}
