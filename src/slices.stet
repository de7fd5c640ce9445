// Cuts a session at each moment when one of a tariff's restrictions may begin or cease to hold.

import ./restrictions { Facts, Headroom, is_within }
import ./sessions { Leg, Point, Session, Tick }
import ./tariffs { Tariff, same_verdicts }

// The ticks of a leg from `from` up to, but not including, `to`.
pub data Slice { leg: Leg, from: Tick, to: Tick } where from < to <= leg.end_tick()

pub fn Slice.facts(self) -> Facts { @leg.facts_at(@from) }

pub fn Slice.start(self) -> Point { @leg.point_at(@from) }

pub fn Slice.end(self) -> Point { @leg.point_at(@to) }

pub proof fn never_goes_back(slice: Slice) { claim slice.start().is_no_later_than(slice.end()) }

// What holds at the start of the slice holds at every moment of it.
pub spec fn is_steady(tariff: Tariff, slice: Slice) -> Bool {
  every tick: Tick {
    if slice.from <= tick < slice.to {
      same_verdicts(tariff, slice.leg.facts_at(tick), slice.facts())
    }
  }
}

// Each slice begins at the second and the energy at which the one before it ends.
pub spec fn run_between(slices: [Slice], from: Point, to: Point) -> Bool {
  slices.size > 0
    and slices[0].start() == from
    and slices[slices.size - 1].end() == to
    and every i in 1..slices.size { slices[i - 1].end() == slices[i].start() }
}

pub fn cut_session(tariff: Tariff, session: Session) -> List<Slice> {
  claim result == session.legs.flat_map(leg => cut(tariff, leg))
  claim every slice in result { is_steady(tariff, slice) }
  claim run_between(result, sessions.origin, session.end())

  proof sessions.legs_meet(session)
  var slices = List<Slice>()
  for done, leg in session.legs {
    invariant slices == session.legs[..done].flat_map(each => cut(tariff, each))
    invariant if done == 0 {
      slices.size == 0
    } else {
      run_between(slices, sessions.origin, session.legs[done - 1].end_point())
    }

    slices.append(cut(tariff, leg))
  }

  slices
}

pub fn cut(tariff: Tariff, leg: Leg) -> List<Slice> {
  claim every slice in result { slice.leg == leg and is_steady(tariff, slice) }

  // The slices cover the leg, with no gap and no overlap.
  claim result.size > 0
  claim result[0].from == leg.first_tick() and result[result.size - 1].to == leg.end_tick()
  claim every i in 1..result.size { result[i - 1].to == result[i].from }
  claim run_between(result, leg.first_point(), leg.end_point())

  var slices = List<Slice>(), from = leg.first_tick()
  while from < leg.end_tick() {
    slice = slice_from(tariff, leg, from)
    slices.push(slice)
    from = slice.to
  }

  slices
}

fn slice_from(tariff: Tariff, leg: Leg, from: Tick) -> Slice {
  require from < leg.end_tick()
  claim result.leg == leg and result.from == from
  claim is_steady(tariff, result)

  room = headroom(tariff, leg.facts_at(from))
  Slice { leg, from, to: leg.tick_after(from, room) }
}

fn headroom(tariff: Tariff, facts: Facts) -> Headroom {
  claim every later: Facts {
    if is_within(facts, result, later) { same_verdicts(tariff, later, facts) }
  }

  var room = restrictions.unlimited
  for element in tariff.elements {
    for restriction in element.restrictions { room = restriction.narrow(facts, room) }
  }

  room
}
