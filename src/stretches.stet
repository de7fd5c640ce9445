// Joins a session's slices into the stretches that the report shows for one dimension.

import ./sessions { Activity, Point, Session, Tick }
import ./slices { Slice }
import ./tariffs { Dimension, Outcome, Tariff }

// A longest run of slices with one outcome and one activity. A flat fee's stretch has no activity,
// since a break for that would look like a second fee.
pub data Stretch { outcome: Outcome, activity: Activity?, slices: List<Slice> }
  where slices.size > 0

pub fn Stretch.start(self) -> Point { @slices[0].start() }

pub fn Stretch.end(self) -> Point { @slices[@slices.size - 1].end() }

pub fn find(tariff: Tariff, session: Session, dimension: Dimension) -> List<Stretch> {
  claim every stretch in result {
    every slice in stretch.slices {
      is_right_throughout(tariff, dimension, slice, stretch.outcome)
    }
  }

  // No part of the session is lost, repeated or moved, and no break is needless.
  claim result.flat_map(stretch => stretch.slices)
    == session.legs.flat_map(leg => slices.cut(tariff, leg))
  claim every i in 1..result.size { differ(result[i - 1], result[i]) }

  all_slices = session.legs.flat_map(leg => slices.cut(tariff, leg))
  var found = List<Stretch>()
  for slice in all_slices {
    activity: Activity? = if dimension == :flat_fee { none } else { slice.leg.interval.activity }
    add_slice(edit found, slice, winner_throughout(tariff, dimension, slice), activity)
  }

  found
}

fn add_slice(edit found: List<Stretch>, slice: Slice, outcome: Outcome, activity: Activity?) {
  claim found.flat_map(stretch => stretch.slices)
    == (old found).flat_map(stretch => stretch.slices) + [slice]

  if edit found.last() is some(last) and last.outcome == outcome and last.activity == activity {
    last.slices.push(slice)
  } else {
    found.push(Stretch { outcome, activity, slices: [slice] })
  }
}

fn winner_throughout(tariff: Tariff, dimension: Dimension, slice: Slice) -> Outcome {
  proved require slices.is_steady(tariff, slice)
  claim is_right_throughout(tariff, dimension, slice, result)

  tariff.winner(dimension, slice.facts())
}

// The outcome follows the spec's rule at every moment of the slice, and not just at its start.
spec fn is_right_throughout(
  tariff: Tariff,
  dimension: Dimension,
  slice: Slice,
  outcome: Outcome,
) -> Bool {
  every tick: Tick {
    if slice.from <= tick < slice.to {
      tariffs.is_right(tariff, dimension, slice.leg.facts_at(tick), outcome)
    }
  }
}

spec fn differ(a: Stretch, b: Stretch) -> Bool {
  a.outcome != b.outcome or a.activity != b.activity
}
