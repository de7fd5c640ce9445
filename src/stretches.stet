// Joins a session's slices into the stretches that the report shows for one dimension.

import ./sessions { Activity, Point, Session, Tick, origin }
import ./slices { Slice }
import ./tariffs { Dimension, Outcome, Tariff }

// A longest run of slices with one outcome and one activity. A flat fee's stretch has no activity,
// since a break for that would look like a second fee.
pub data Stretch { outcome: Outcome, activity: Activity?, slices: List<Slice> }
  where slices.size > 0

pub fn Stretch.start(self) -> Point { @slices[0].start() }

pub fn Stretch.end(self) -> Point { @slices[@slices.size - 1].end() }

pub fn find(tariff: Tariff, session: Session, dimension: Dimension) -> List<Stretch> {
  claim every stretch in result { is_sound(tariff, dimension, stretch) }

  // No part of the session is lost, repeated or moved, and no break is needless.
  claim result.flat_map(stretch => stretch.slices)
    == session.legs.flat_map(leg => slices.cut(tariff, leg))
  claim every i in 1..result.size { differ(result[i - 1], result[i]) }

  claim result.size > 0 and reaches(result, session.end())
  claim every stretch in result { has_right_activity(stretch, dimension) }

  all_slices = slices.cut_session(tariff, session)
  var found = List<Stretch>()
  for done, slice in all_slices {
    invariant reaches(found, if done == 0 { origin } else { all_slices[done - 1].end() })

    // A slice only joins a stretch that has its activity.
    invariant every stretch in found { has_right_activity(stretch, dimension) }

    // It only begins a stretch if it differs from the last one.
    invariant every i in 1..found.size { differ(found[i - 1], found[i]) }

    activity: Activity? = if dimension == :flat_fee { none } else { slice.leg.interval.activity }
    add_slice(edit found, slice, winner_throughout(tariff, dimension, slice), activity)
  }

  found
}

fn add_slice(edit found: List<Stretch>, slice: Slice, outcome: Outcome, activity: Activity?) {
  proved require reaches(found, slice.start())
  claim reaches(found, slice.end())
  claim found.flat_map(stretch => stretch.slices)
    == (old found).flat_map(stretch => stretch.slices) + [slice]

  proof slices.never_goes_back(slice)
  if edit found.last() is some(last) and last.outcome == outcome and last.activity == activity {
    last.slices.push(slice)
  } else {
    found.push(Stretch { outcome, activity, slices: [slice] })
  }
}

fn winner_throughout(tariff: Tariff, dimension: Dimension, slice: Slice) -> Outcome {
  proved require slices.is_steady(tariff, slice)
  claim is_right_throughout(tariff, dimension, slice, result)

  outcome = tariff.winner(dimension, slice.facts())
  prove every tick: Tick {
    if slice.from <= tick < slice.to {
      tariffs.is_right(tariff, dimension, slice.leg.facts_at(tick), outcome)
    }
  } by {
    if slice.from <= tick < slice.to {
      tariffs.stays_right(tariff, dimension, slice.facts(), slice.leg.facts_at(tick), outcome)
    }
  }

  outcome
}

pub spec fn is_sound(tariff: Tariff, dimension: Dimension, stretch: Stretch) -> Bool {
  every slice in stretch.slices {
    slices.is_steady(tariff, slice)
      and is_right_throughout(tariff, dimension, slice, stretch.outcome)
  }
}

// The outcome follows the spec's rule at every moment of the slice, and not just at its start.
spec fn is_right_throughout(
  tariff: Tariff,
  dimension: Dimension,
  slice: Slice,
  outcome: Outcome,
) -> Bool {
  every tick: Tick {
    if slice.from <= tick < slice.to {
      tariffs.is_right(tariff, dimension, slice.leg.facts_at(tick), outcome)
    }
  }
}

// The stretches run forward from the first reading to `end`, each from where the one before ends.
pub spec fn reaches(stretches: [Stretch], end: Point) -> Bool {
  if stretches.size == 0 { return end == origin }
  stretches[0].start() == origin
    and stretches[stretches.size - 1].end() == end
    and (every i in 1..stretches.size { stretches[i - 1].end() == stretches[i].start() })
    and every stretch in stretches { stretch.start().is_no_later_than(stretch.end()) }
}

spec fn has_right_activity(stretch: Stretch, dimension: Dimension) -> Bool {
  if dimension == :flat_fee { return stretch.activity is none }
  every slice in stretch.slices { stretch.activity == slice.leg.interval.activity }
}

spec fn differ(a: Stretch, b: Stretch) -> Bool {
  a.outcome != b.outcome or a.activity != b.activity
}
