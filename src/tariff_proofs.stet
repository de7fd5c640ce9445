// What follows from the rule that chooses a price, and the lemmas that its proofs use.

part of tariffs

// Learning the current overturns no verdict, and settles all but the unsupported restrictions.
proof fn supposing_only_settles(element: Element, facts: Facts) {
  claim every current: Current {
    supposed = facts.supposing(current)
    (if all_hold(element, facts) { all_hold(element, supposed) })
      and (if is_ruled_out(element, facts) { is_ruled_out(element, supposed) })
      and all_hold(element, supposed)
        == (element.is_supported() and not is_ruled_out(element, supposed))
  }
}

// Once every current has a match, nothing later could be on the bill.
proof fn nothing_is_left(tariff: Tariff, dimension: Dimension, facts: Facts, end: Size) {
  require end <= tariff.elements.size
  require every current: Current {
    not has_no_match(tariff, dimension, facts.supposing(current), end)
  }

  claim not could_be_unpriced(tariff, dimension, facts)
  claim every later in end..tariff.elements.size { not could_win(tariff, dimension, facts, later) }
}

// A price is given without a doubt just if its element matches and no earlier one might.
proof fn wins_just_if_first(tariff: Tariff, dimension: Dimension, facts: Facts, position: Size) {
  spec elements = tariff.elements
  claim (tariff.winner(dimension, facts) == :priced(position))
    == (position < elements.size
      and prices(elements[position], dimension)
      and all_hold(elements[position], facts)
      and every earlier in 0..position {
        every current: Current {
          not is_candidate(elements[earlier], dimension, facts.supposing(current))
        }
      })

  outcome = tariff.winner(dimension, facts)
  if position < elements.size and is_match(elements[position], dimension, facts) {
    first_candidate_could_win(tariff, dimension, facts, 0, position)
  }

  prove if outcome is :undecided(doubtful, _) {
    outcome.doubts(doubtful[0]) and could_win(tariff, dimension, facts, doubtful[0])
  }
}

// At any current, an element that isn't ruled out either could win, or loses to a match that could.
proof fn first_candidate_could_win(
  tariff: Tariff,
  dimension: Dimension,
  facts: Facts,
  current: Current,
  position: Size,
) {
  require position < tariff.elements.size
  decreases position

  spec supposed = facts.supposing(current)
  claim if is_candidate(tariff.elements[position], dimension, supposed) {
    any first in 0..position + 1 {
      (first == position or is_match(tariff.elements[first], dimension, supposed))
        and could_win(tariff, dimension, facts, first)
    }
  }

  if tariff.elements[..position].find_where(each => is_match(each, dimension, supposed))
      is some(earlier) {
    first_candidate_could_win(tariff, dimension, facts, current, earlier)
  }
}

// Whatever the earlier elements say about other dimensions, they can't hide this one's price.
pub proof fn other_dimensions_hide_nothing(
  tariff: Tariff,
  dimension: Dimension,
  facts: Facts,
  position: Size,
) {
  require position < tariff.elements.size
  require prices(tariff.elements[position], dimension), all_hold(tariff.elements[position], facts)
  require every earlier in 0..position { not prices(tariff.elements[earlier], dimension) }

  claim tariff.winner(dimension, facts) == :priced(position)

  wins_just_if_first(tariff, dimension, facts, position)
}

// A missing current hides no change of winner. If two moments have the same outcome without it,
// then at any current that the car may really have drawn, an element wins at both or at neither.
pub proof fn doubt_hides_no_change(
  tariff: Tariff,
  dimension: Dimension,
  a: Facts,
  b: Facts,
  current: Amount,
  position: Size,
) {
  require a.current is none, b.current is none
  claim if tariff.winner(dimension, a) == tariff.winner(dimension, b) {
    (tariff.winner(dimension, Facts { ..a, current }) == :priced(position))
      == (tariff.winner(dimension, Facts { ..b, current }) == :priced(position))
  }

  if tariff.winner(dimension, a) == tariff.winner(dimension, b) {
    winner_carries_over(tariff, dimension, a, b, current, position)
    winner_carries_over(tariff, dimension, b, a, current, position)
  }
}

proof fn winner_carries_over(
  tariff: Tariff,
  dimension: Dimension,
  a: Facts,
  b: Facts,
  current: Current,
  position: Size,
) {
  spec elements = tariff.elements

  require a.current is none, b.current is none
  require every each in 0..elements.size {
    could_win(tariff, dimension, a, each) == could_win(tariff, dimension, b, each)
  }

  claim if tariff.winner(dimension, Facts { ..a, current }) == :priced(position) {
    tariff.winner(dimension, Facts { ..b, current }) == :priced(position)
  }

  wins_just_if_first(tariff, dimension, a.supposing(current), position)
  wins_just_if_first(tariff, dimension, b.supposing(current), position)
  if tariff.winner(dimension, a.supposing(current)) == :priced(position) {
    prove every each, element in elements {
      if could_win(tariff, dimension, a, each) {
        is_ruled_out(element, a.supposing(current)) == is_ruled_out(element, b.supposing(current))
          and all_hold(element, a.supposing(current)) == all_hold(element, b.supposing(current))
      }
    } by {
      supposing_only_settles(element, a)
      supposing_only_settles(element, b)
    }

    prove every earlier in 0..position {
      not is_candidate(elements[earlier], dimension, a.supposing(current))
    }

    prove has_no_match(tariff, dimension, a.supposing(current), position)
    prove could_win(tariff, dimension, a, position)
    prove every earlier in 0..position {
      not is_candidate(elements[earlier], dimension, b.supposing(current))
    } by {
      first_candidate_could_win(tariff, dimension, b, current, earlier)
    }
  }
}

// A stretch is only undecided if there's more than one choice.
pub proof fn doubt_has_two_choices(tariff: Tariff, dimension: Dimension, facts: Facts) {
  claim if tariff.winner(dimension, facts) is :undecided(doubtful, fallback) {
    doubtful.size >= if fallback == :not_needed { 2 } else { 1 }
  }

  outcome = tariff.winner(dimension, facts)
  if outcome is :undecided(doubtful, :not_needed) {
    only = tariff.elements[doubtful[0]]
    prove outcome.doubts(doubtful[0]) and not all_hold(only, facts)
    escape_exists(only, facts)
    prove every current: Current {
      not has_no_match(tariff, dimension, facts.supposing(current), tariff.elements.size)
    }

    prove every current: Current {
      every position, element in tariff.elements {
        if is_match(element, dimension, facts.supposing(current)) {
          any first in 0..position + 1 {
            is_match(tariff.elements[first], dimension, facts.supposing(current))
              and could_win(tariff, dimension, facts, first)
          }
        }
      }
    } by {
      first_candidate_could_win(tariff, dimension, facts, current, position)
    }
  }
}

// An element that's in doubt may fail, at the lowest current or at the highest.
proof fn escape_exists(element: Element, facts: Facts) {
  require not all_hold(element, facts)
  claim not (all_hold(element, facts.supposing(0))
    and all_hold(element, facts.supposing(Int.max_value())))
}

// An outcome stays right for as long as no verdict changes, and nor does the current.
pub proof fn stays_right(
  tariff: Tariff,
  dimension: Dimension,
  a: Facts,
  b: Facts,
  outcome: Outcome,
) {
  require same_verdicts(tariff, b, a), a.current == b.current
  require is_right(tariff, dimension, a, outcome)
  claim is_right(tariff, dimension, b, outcome)

  prove every current: Current {
    same_verdicts(tariff, a.supposing(current), b.supposing(current))
  }

  prove every current: Current {
    every end in 0..tariff.elements.size + 1 {
      has_no_match(tariff, dimension, a.supposing(current), end)
        == has_no_match(tariff, dimension, b.supposing(current), end)
    }
  }

  prove every position in 0..tariff.elements.size {
    could_win(tariff, dimension, a, position) == could_win(tariff, dimension, b, position)
  }
}

// What a right outcome says about one element's own restrictions.
pub spec fn agrees(
  outcome: Outcome,
  position: Int,
  element: Element,
  dimension: Dimension,
  facts: Facts,
) -> Bool {
  (if outcome.sure_choice() == position { is_match(element, dimension, facts) })
    and if outcome.doubts(position) {
      is_candidate(element, dimension, facts) and not all_hold(element, facts)
    }
}

pub proof fn choices_agree(tariff: Tariff, dimension: Dimension, facts: Facts, outcome: Outcome) {
  require is_right(tariff, dimension, facts, outcome)
  claim outcome.is_in_order()
  claim every position, element in tariff.elements {
    agrees(outcome, position, element, dimension, facts)
  }

  claim if outcome.last_choice() is some(last) { last < tariff.elements.size }
}

// A stretch may have a current for just some of its moments. If an element is passed over at `a`
// without being ruled out, then at `b` it couldn't win even with another current than the one
// given.
pub proof fn no_current_helps(
  tariff: Tariff,
  dimension: Dimension,
  a: Facts,
  b: Facts,
  outcome: Outcome,
  position: Size,
) {
  require position < tariff.elements.size
  require is_right(tariff, dimension, a, outcome), is_right(tariff, dimension, b, outcome)
  require not outcome.doubts(position), if outcome.last_choice() is some(last) { position < last }
  require not is_ruled_out(tariff.elements[position], a)
  claim not could_win(tariff, dimension, Facts { ..b, current: none }, position)

  element = tariff.elements[position]
  if b.current is not none {
    // With a current given, only an unsupported restriction leaves a doubt. So no earlier choice is
    // sure to beat this element, and it's the element's own limits that no current meets.
    prove every first in 0..position {
      if could_win(tariff, dimension, a, first) { not tariff.elements[first].is_supported() }
    }

    prove every current: Current { not is_candidate(element, dimension, a.supposing(current)) } by {
      first_candidate_could_win(tariff, dimension, a, current, position)
    }
  }
}
