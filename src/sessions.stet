// A charging session, and what is true at each moment between its meter readings.

import zone { Zone }
import ./amounts { Amount }
import ./restrictions { Facts, Headroom, is_within }

// Seconds since the session began. The range is wider than the years 0 to 9999.
pub type Elapsed = Int where 0 <= it <= 1 << 40

type ClockSeconds = Int where -(1 << 40) <= it <= 1 << 40

pub type Activity = charging | parking

// A point on the energy curve. Both numbers are counted from the start of the session.
pub data Point { second: Elapsed, energy: Amount }

pub spec fn Point.is_no_later_than(self, other: Point) -> Bool {
  @second <= other.second and @energy <= other.energy
}

// The time from one meter reading to the next. Energy is taken to flow at a steady rate.
pub data Interval {
  from: Point,
  to: Point,
  activity: Activity,
  power: Int,
  is_power_given: Bool = false,  // If it isn't, `power` is the average.
  current: Int?,
} where from.second < to.second, from.energy <= to.energy

// A part of an interval in which the clocks don't change. Most intervals are one leg.
pub data Leg {
  interval: Interval,
  start: Elapsed,
  end: Elapsed,
  clock_origin: ClockSeconds,  // The local clock shows this plus the seconds that have elapsed.
} where interval.from.second <= start < end <= interval.to.second

pub type Session {
  pub readonly zone: Zone,
  pub readonly began: Moment,
  pub readonly legs: List<Leg>,
} where legs.size > 0
  // The legs run from the first reading to the last, with no gap and no overlap.
  claim covers(@legs, origin, @legs[@legs.size - 1].interval.to)
  claim every leg in @legs { keeps_local_time(leg, @zone, @began) }

pub const origin = Point { second: 0, energy: 0 }

pub spec fn covers(legs: [Leg], from: Point, to: Point) -> Bool {
  legs.size > 0
    and opens_at(legs[0], from)
    and closes_at(legs[legs.size - 1], to)
    and every i in 1..legs.size { follows(legs[i - 1], legs[i]) }
}

spec fn opens_at(leg: Leg, reading: Point) -> Bool {
  leg.interval.from == reading and leg.start == reading.second
}

spec fn closes_at(leg: Leg, reading: Point) -> Bool {
  leg.interval.to == reading and leg.end == reading.second
}

// Two legs meet inside one interval, or at the reading between two.
spec fn follows(before: Leg, after: Leg) -> Bool {
  reading = before.interval.to
  (before.interval == after.interval and before.end == after.start)
    or (closes_at(before, reading) and opens_at(after, reading))
}

// At each second of the leg, its clock has the offset that the zone has then.
spec fn keeps_local_time(leg: Leg, zone: Zone, began: Moment) -> Bool {
  every second: Elapsed {
    if leg.start <= second < leg.end {
      offset = zone.offset_at(began + Duration.from_seconds(second))
      leg.clock_origin == began.seconds() + offset.seconds
    }
  }
}

// An energy limit is usually reached partway through a second, so a moment is counted in ticks from
// the start of its interval. An interval of S seconds and E units of energy has S * E ticks. Each
// second and each unit then begins on a tick, and no break is rounded, however close it is to
// another.
pub type Tick = i128 where 0 <= it <= 1 << 100

fn Interval.ticks_per_second(self) -> i128 { max(@to.energy - @from.energy, 1) }

fn Interval.ticks_per_energy_unit(self) -> i128 { @to.second - @from.second }

pub fn Leg.first_tick(self) -> Tick {
  i128(@start - @interval.from.second) * @interval.ticks_per_second()
}

pub fn Leg.end_tick(self) -> Tick {
  i128(@end - @interval.from.second) * @interval.ticks_per_second()
}

spec fn Interval.seconds(self) -> Int { @to.second - @from.second }

spec fn Interval.energy(self) -> Int { @to.energy - @from.energy }

spec fn Interval.ticks(self) -> Int { @seconds() * max(@energy(), 1) }

// Steady flow: when `part / whole` of the interval's time has passed, so has that share of its
// energy. Both are rounded down.
spec fn is_partway(point: Point, interval: Interval, part: Int, whole: Int) -> Bool {
  whole > 0
    and point.second == interval.from.second + interval.seconds() * part / whole
    and point.energy == interval.from.energy + interval.energy() * part / whole
}

// The last whole second and the last whole unit of energy that have been reached at this tick.
pub fn Leg.point_at(self, tick: Tick) -> Point {
  require tick <= @end_tick()
  claim @interval.from.second <= result.second <= @interval.to.second
  claim @interval.from.energy <= result.energy <= @interval.to.energy
  claim is_partway(result, @interval, tick, @interval.ticks()) by {
    factor_cancels(tick, @interval.seconds(), max(@interval.energy(), 1))
    factor_cancels(tick, max(@interval.energy(), 1), @interval.seconds())
  }

  // A tick belongs to the leg just if its second does.
  claim (@first_tick() <= tick < @end_tick()) == (@start <= result.second < @end)

  from = @interval.from
  is_flowing = from.energy < @interval.to.energy
  gained = if is_flowing { Int(tick / @interval.ticks_per_energy_unit()) } else { 0 }
  Point {
    second: from.second + Int(tick / @interval.ticks_per_second()),
    energy: from.energy + gained,
  }
}

// Counting in ticks skips no moment. However finely the interval is divided, each moment of the
// leg falls in a tick that has that moment's second and energy.
pub proof fn every_moment_has_a_tick(leg: Leg, part: Int, whole: Int) {
  require whole > 0, part >= 0
  require leg.start <= leg.interval.from.second + leg.interval.seconds() * part / whole < leg.end
  claim any tick: Tick {
    leg.first_tick() <= tick < leg.end_tick()
      and is_partway(leg.point_at(tick), leg.interval, part, whole)
  }

  seconds = leg.interval.seconds()
  units = max(leg.interval.energy(), 1)
  rounds_once(seconds * part, whole, units)
  rounds_once(units * part, whole, seconds)
  tick: Tick = seconds * units * part / whole

  // Rounding this tick down to a second, or to a unit of energy, is the same as rounding the
  // moment.
  prove tick / units == seconds * part / whole and tick / seconds == units * part / whole
  prove is_partway(leg.point_at(tick), leg.interval, part, whole)
}

proof fn factor_cancels(top: Int, bottom: Int, factor: Int) {
  require top >= 0, bottom > 0, factor > 0
  claim factor * top / (bottom * factor) == top / bottom
}

// Rounding down to a finer unit first changes nothing.
proof fn rounds_once(top: Int, bottom: Int, finer: Int) {
  require top >= 0, bottom > 0, finer > 0
  claim top * finer / bottom / finer == top / bottom
}

pub fn Leg.facts_at(self, tick: Tick) -> Facts {
  require tick <= @end_tick()
  claim result.duration == @point_at(tick).second and result.energy == @point_at(tick).energy
  claim result.clock == @clock_origin + result.duration
  claim result.power == @interval.power and result.current == @interval.current

  point = @point_at(tick)
  Facts {
    clock: @clock_origin + point.second,
    duration: point.second,
    energy: point.energy,
    power: @interval.power,
    current: @interval.current,
  }
}

// Where one leg follows another, neither the time nor the energy jumps.
pub proof fn legs_meet(session: Session) {
  spec legs = session.legs
  claim legs[0].first_point() == origin and legs[legs.size - 1].end_point() == session.end()
  claim every i in 1..legs.size { legs[i - 1].end_point() == legs[i].first_point() }
}

pub spec fn Leg.first_point(self) -> Point { @point_at(@first_tick()) }

pub spec fn Leg.end_point(self) -> Point { @point_at(@end_tick()) }

// The first tick at which the headroom is used up, or the leg ends.
pub fn Leg.tick_after(self, from: Tick, room: Headroom) -> Tick {
  require from < @end_tick()
  claim from < result <= @end_tick()
  claim every tick: Tick {
    if from <= tick < result { is_within(@facts_at(from), room, @facts_at(tick)) }
  } by {
    // The same argument covers the time and the energy.
    units_between(from, tick, @interval.ticks_per_second(), room.seconds)
    units_between(from, tick, @interval.ticks_per_energy_unit(), room.energy)
  }

  per_second = @interval.ticks_per_second()
  per_unit = @interval.ticks_per_energy_unit()
  out_of_time = (from / per_second + room.seconds) * per_second
  out_of_energy = (from / per_unit + room.energy) * per_unit
  min(min(out_of_time, out_of_energy), @end_tick())
}

// Before the tick that begins the `count`th unit after `from`, fewer than `count` units have
// passed.
proof fn units_between(from: Tick, tick: Tick, per_unit: i128, count: Int) {
  require per_unit > 0
  claim if from <= tick < (from / per_unit + count) * per_unit {
    0 <= tick / per_unit - from / per_unit < count
  }
}

pub fn average_power(from: Point, to: Point) -> Int {
  require from.second < to.second, from.energy <= to.energy

  // Rounding never carries the power across a limit. It reaches one just if charging at that limit
  // would have taken no more energy than the meter shows.
  claim every limit: Int {
    (result >= limit) == (limit * (to.second - from.second) <= (to.energy - from.energy) * 3600)
  }

  (to.energy - from.energy) * 3600 / (to.second - from.second)
}

pub fn Session.new(take zone: Zone, began: Moment, intervals: [Interval]) -> Session {
  require intervals.size > 0
  proved require intervals[0].from == origin
  proved require every i in 1..intervals.size { intervals[i - 1].to == intervals[i].from }
  claim identical(result.zone, old zone) and result.began == began
  claim result.end() == intervals[intervals.size - 1].to
  claim every leg in result.legs { intervals.has(leg.interval) }

  var legs = List<Leg>()
  for done, interval in intervals {
    invariant if done == 0 { legs.size == 0 } else { covers(legs, origin, intervals[done - 1].to) }

    legs.append(split_at_clock_changes(interval, zone, began))
  }

  Session { zone, began, legs }
}

pub fn Session.end(self) -> Point { @legs[@legs.size - 1].interval.to }

pub fn Session.has_parking(self) -> Bool { @legs.any(leg => leg.interval.activity == :parking) }

pub fn Session.moment_at(self, second: Elapsed) -> Moment { @began + Duration.from_seconds(second) }

fn split_at_clock_changes(interval: Interval, zone: Zone, began: Moment) -> List<Leg> {
  claim covers(result, interval.from, interval.to)
  claim every leg in result {
    leg.interval == interval and keeps_local_time(leg, zone, began)
  }

  var legs = List<Leg>(), start = interval.from.second
  while start < interval.to.second {
    invariant start == if legs.last() is some(last) { last.end } else { interval.from.second }
    invariant if legs.size > 0 { legs[0].start == interval.from.second }
    invariant every leg in legs {
      leg.interval == interval and keeps_local_time(leg, zone, began)
    }

    now = began + Duration.from_seconds(start)
    end = match zone.next_change(now) {
      some(change) => min(change.seconds() - began.seconds(), interval.to.second)
      none => interval.to.second
    }

    legs.push(Leg {
      interval,
      start,
      end,
      clock_origin: began.seconds() + zone.offset_at(now).seconds,
    })

    start = end
  }

  legs
}
