// A tariff, and the rule that chooses its price for one dimension at one moment.

import ./currents { Current }
import ./restrictions { Amount, Facts, Restriction, Verdict }

pub table Dimension | ocpi_name: Str | title: Str      | unit: Str {
  energy            | "ENERGY"       | "Energy"        | "per kWh"
  charging_time     | "TIME"         | "Charging time" | "per hour"
  parking_time      | "PARKING_TIME" | "Parking time"  | "per hour"
  flat_fee          | "FLAT"         | "Flat fee"      | "per session"
}

// A price is only ever shown, so it's kept as the tariff wrote it, with all of its digits.
pub data Component { dimension: Dimension, price: Text }

pub data Element {
  components: List<Component>,
  restrictions: List<Restriction> = [],
  unknown_fields: List<Text> = [],  // These names only serve a warning.
}

pub data Tariff {
  currency: Text,
  elements: List<Element>,
  valid_from: Moment? = none,
  valid_until: Moment? = none,
  has_price_limits: Bool = false,  // on the session's total
}

// The numbers are positions in the tariff's list of elements, from 0.
pub type Outcome =
  | priced(element: Size)
  // Each doubtful element has a restriction that can't be tested. The first of them that really
  // applies wins, and if none does, the fallback wins.
  | undecided(doubtful: List<Size>, fallback: Size?)
  | unpriced

// The first element that's known to match. No later one can win.
pub fn Outcome.first_match(self) -> Size? {
  match self {
    :priced(position) => position
    :undecided(_, fallback) => fallback
    :unpriced => none
  }
}

pub spec fn Outcome.doubts(self, position: Int) -> Bool {
  self is :undecided(doubtful, _) and any each in doubtful { each == position }
}

pub spec fn Outcome.lists(self, position: Int) -> Bool {
  @doubts(position) or @first_match() == position
}

pub spec fn Outcome.lists_unpriced(self) -> Bool { @first_match() is none }

pub spec fn Outcome.is_settled_before(self, position: Int) -> Bool {
  @first_match() is some(first) and first < position
}

pub fn Element.component(self, dimension: Dimension) -> read Component? {
  claim (result is not none) == prices(self, dimension)
  claim if result is some(found) { found.dimension == dimension and @components.has(found) }

  // Of two prices for one dimension, the first is used.
  claim every i, component in @components {
    if component.dimension == dimension
        and every earlier in 0..i { @components[earlier].dimension != dimension } {
      result is some(found) and found == component
    }
  }

  @components.first_where(component => component.dimension == dimension)
}

// One unmet restriction rules an element out, even if another can't be tested.
pub fn Element.verdict(self, facts: Facts) -> Verdict {
  claim (result == :met) == all_hold(self, facts)
  claim (result == :unmet) == is_ruled_out(self, facts)

  if @restrictions.any(each => each.verdict(facts) == :unmet) { return :unmet }
  if @restrictions.any(each => each.verdict(facts) == :unknown) { :unknown } else { :met }
}

pub fn Tariff.winner(self, dimension: Dimension, facts: Facts) -> Outcome {
  claim is_right(self, dimension, facts, result)
  claim lists_what_could_be_billed(self, dimension, facts, result)

  var doubtful = List<Size>()
  for position, element in @elements {
    if element.component(dimension) is none { continue }
    match element.verdict(facts) {
      :met => return if doubtful.is_empty() {
        :priced(position)
      } else {
        :undecided(doubtful, position)
      }
      :unknown => doubtful.push(position)
      :unmet => {}
    }
  }

  if doubtful.is_empty() { :unpriced } else { :undecided(doubtful, none) }
}

pub spec fn prices(element: Element, dimension: Dimension) -> Bool {
  any component in element.components { component.dimension == dimension }
}

pub spec fn all_hold(element: Element, facts: Facts) -> Bool {
  every restriction in element.restrictions { restriction.verdict(facts) == :met }
}

pub spec fn is_ruled_out(element: Element, facts: Facts) -> Bool {
  any restriction in element.restrictions { restriction.verdict(facts) == :unmet }
}

spec fn is_candidate(element: Element, dimension: Dimension, facts: Facts) -> Bool {
  prices(element, dimension) and not is_ruled_out(element, facts)
}

spec fn is_match(element: Element, dimension: Dimension, facts: Facts) -> Bool {
  prices(element, dimension) and all_hold(element, facts)
}

spec fn has_no_match(tariff: Tariff, dimension: Dimension, facts: Facts, end: Int) -> Bool {
  every position, element in tariff.elements {
    if position < end { not is_match(element, dimension, facts) }
  }
}

// Once the current is known, only unsupported restrictions are left in doubt. They may all hold in
// this element, and fail in each earlier one.
spec fn could_win(tariff: Tariff, dimension: Dimension, facts: Facts, position: Int) -> Bool {
  0 <= position < tariff.elements.size and any current: Current {
    is_candidate(tariff.elements[position], dimension, facts.supposing(current))
      and has_no_match(tariff, dimension, facts.supposing(current), position)
  }
}

spec fn could_be_unpriced(tariff: Tariff, dimension: Dimension, facts: Facts) -> Bool {
  any current: Current {
    has_no_match(tariff, dimension, facts.supposing(current), tariff.elements.size)
  }
}

// Every choice could be the real one, and the real one is always among them.
spec fn lists_what_could_be_billed(
  tariff: Tariff,
  dimension: Dimension,
  facts: Facts,
  outcome: Outcome,
) -> Bool {
  outcome.lists_unpriced() == could_be_unpriced(tariff, dimension, facts)
    and every position in 0..tariff.elements.size {
      outcome.lists(position) == could_win(tariff, dimension, facts, position)
    }
}

// The spec's rule: the first element that prices the dimension and whose restrictions all hold
// wins. The doubtful ones are just those before it that aren't ruled out, in order.
pub spec fn is_right(tariff: Tariff, dimension: Dimension, facts: Facts, outcome: Outcome) -> Bool {
  elements = tariff.elements
  end = outcome.first_match() else elements.size
  (if outcome.first_match() is some(first) {
    first < elements.size
      and prices(elements[first], dimension)
      and all_hold(elements[first], facts)
  })
    and (every earlier in 0..end {
      is_candidate(elements[earlier], dimension, facts) == outcome.doubts(earlier)
        and not (prices(elements[earlier], dimension) and all_hold(elements[earlier], facts))
    })
    and if outcome is :undecided(doubtful, _) {
      doubtful.size > 0
        and (every each in doubtful { each < end })
        and every i in 1..doubtful.size { doubtful[i - 1] < doubtful[i] }
    }
}

// A price is given without a doubt just if its element matches and no earlier one might.
proof fn wins_just_if_first(tariff: Tariff, dimension: Dimension, facts: Facts, position: Size) {
  spec elements = tariff.elements
  claim (tariff.winner(dimension, facts) == :priced(position))
    == (position < elements.size
      and prices(elements[position], dimension)
      and all_hold(elements[position], facts)
      and every earlier in 0..position { not is_candidate(elements[earlier], dimension, facts) })

  outcome = tariff.winner(dimension, facts)
  prove if outcome is :undecided(doubtful, _) {
    outcome.doubts(doubtful[0]) and is_candidate(elements[doubtful[0]], dimension, facts)
  }
}

// Whatever the earlier elements say about other dimensions, they can't hide this one's price.
pub proof fn other_dimensions_hide_nothing(
  tariff: Tariff,
  dimension: Dimension,
  facts: Facts,
  position: Size,
) {
  require position < tariff.elements.size
  require prices(tariff.elements[position], dimension), all_hold(tariff.elements[position], facts)
  require every earlier in 0..position { not prices(tariff.elements[earlier], dimension) }

  claim tariff.winner(dimension, facts) == :priced(position)

  wins_just_if_first(tariff, dimension, facts, position)
}

// A missing current hides no change of winner. If two moments have the same outcome without it,
// then at any current that the car may really have drawn, an element wins at both or at neither.
pub proof fn doubt_hides_no_change(
  tariff: Tariff,
  dimension: Dimension,
  a: Facts,
  b: Facts,
  current: Amount,
  position: Size,
) {
  require a.current is none, b.current is none
  claim if tariff.winner(dimension, a) == tariff.winner(dimension, b) {
    (tariff.winner(dimension, Facts { ..a, current }) == :priced(position))
      == (tariff.winner(dimension, Facts { ..b, current }) == :priced(position))
  }

  wins_just_if_first(tariff, dimension, Facts { ..a, current }, position)
  wins_just_if_first(tariff, dimension, Facts { ..b, current }, position)
}
