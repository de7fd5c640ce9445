// The restrictions of OCPI 2.2.1, and whether each holds at one moment of a session.

import time
import ./currents { Current }

pub const seconds_per_day = 86_400

pub type SecondOfDay = Int where 0 <= it < seconds_per_day

pub table Weekday | title: Str {
  monday          | "Monday"
  tuesday         | "Tuesday"
  wednesday       | "Wednesday"
  thursday        | "Thursday"
  friday          | "Friday"
  saturday        | "Saturday"
  sunday          | "Sunday"
}

// What a tariff can put a lower or an upper limit on, with OCPI's names for the two limits.
pub table Quantity | lower_name: Str | upper_name: Str {
  date             | "start_date"    | "end_date"
  energy           | "min_kwh"       | "max_kwh"
  duration         | "min_duration"  | "max_duration"
  power            | "min_power"     | "max_power"
  current          | "min_current"   | "max_current"
}

pub type Restriction =
  | hours(start: SecondOfDay, end: SecondOfDay)  // An end of 00:00 is the end of the day.
  | weekdays(List<Weekday>)
  | at_least(Quantity, limit: Int)
  | below(Quantity, limit: Int)
  | reservation  // The element prices a reservation.
  | unsupported(name: Text)

// All that a restriction can ask about one moment. Each number is rounded down to a whole unit,
// which changes no comparison, since the limits are whole units too.
pub data Facts {
  clock: Int,     // seconds since 1970-01-01 00:00, as the local clock shows them
  duration: Int,  // seconds since the session began
  energy: Int,    // used since the session began
  power: Int,
  current: Int?,  // none if the timeline doesn't say
}

// What was really so, if the timeline gives no current and the car drew this one.
pub spec fn Facts.supposing(self, current: Current) -> Facts {
  Facts { ..self, current: @current else current }
}

pub type Verdict = met | unmet | unknown

fn Facts.day(self) -> Int { @clock.floor_div(seconds_per_day) }

fn Facts.second_of_day(self) -> SecondOfDay { @clock.floor_mod(seconds_per_day) }

// 1970-01-01 was a Thursday.
fn Facts.weekday(self) -> Weekday { Weekday.all[(@day() + 3).floor_mod(7)] }

fn Facts.value(self, quantity: Quantity) -> Int? {
  match quantity {
    :date => @day()
    :energy => @energy
    :duration => @duration
    :power => @power
    :current => @current
  }
}

fn is_within_hours(now: SecondOfDay, start: SecondOfDay, end: SecondOfDay) -> Bool {
  // Going forward on the clock from the start, we reach `now` before we reach the end.
  claim if start != end {
    result == ((now - start).floor_mod(seconds_per_day) < (end - start).floor_mod(seconds_per_day))
  }

  claim if start == end { result == (end == 0) }

  if end == 0 { return start <= now }
  if end < start { start <= now or now < end } else { start <= now < end }
}

pub fn Restriction.verdict(self, facts: Facts) -> Verdict {
  // What can't be tested is never guessed, and all else gets an answer.
  claim (result == :unknown) == match self {
    :unsupported(_) => true
    :at_least(:current, limit) | :below(:current, limit) => facts.current is none and limit > 0
    else => false
  }

  is_met = match self {
    :hours(start, end) => is_within_hours(facts.second_of_day(), start, end)
    :weekdays(days) => days.has(facts.weekday())
    // No current is negative, so a limit of 0 can be tested without knowing it.
    :at_least(:current, limit) if facts.current is none and limit <= 0 => true
    :below(:current, limit) if facts.current is none and limit <= 0 => false
    :at_least(quantity, limit) => (facts.value(quantity) else return :unknown) >= limit
    :below(quantity, limit) => (facts.value(quantity) else return :unknown) < limit
    :reservation => false  // A reservation is over by the time that a session begins.
    :unsupported(_) => return :unknown
  }

  if is_met { :met } else { :unmet }
}

// How far a session can go on before a verdict may change. It's reached when either one is used up.
pub data Headroom { seconds: Int, energy: Int } where seconds > 0, energy > 0

// More than any session can use up.
pub const unlimited = Headroom { seconds: Int.max_value(), energy: Int.max_value() }

// Whether `later` comes after `facts`, within the headroom, at the same power and current.
pub spec fn is_within(facts: Facts, room: Headroom, later: Facts) -> Bool {
  0 <= later.duration - facts.duration < room.seconds
    and later.clock - facts.clock == later.duration - facts.duration
    and 0 <= later.energy - facts.energy < room.energy
    and later.power == facts.power
    and later.current == facts.current
}

// If the clock shows that time now, this is a whole day.
fn Facts.seconds_until(self, then: SecondOfDay) -> Int {
  now = @second_of_day()
  if now < then { then - now } else { then - now + seconds_per_day }
}

// Returns as much of `room` as this restriction's verdict is sure to last for.
pub fn Restriction.narrow(self, facts: Facts, room: Headroom) -> Headroom {
  claim result.seconds <= room.seconds and result.energy <= room.energy
  claim every later: Facts {
    if is_within(facts, result, later) { @verdict(later) == @verdict(facts) }
  }

  var seconds = room.seconds, energy = room.energy
  match self {
    :hours(start, end) => seconds = min(facts.seconds_until(start), facts.seconds_until(end))
    :weekdays(_) => seconds = facts.seconds_until(0)
    :at_least(quantity, limit) | :below(quantity, limit) => match quantity {
      :date => seconds = facts.seconds_until(0)
      :duration => if facts.duration < limit { seconds = limit - facts.duration }
      :energy => if facts.energy < limit { energy = limit - facts.energy }
      :power | :current => {}
    }
    :reservation | :unsupported(_) => {}
  }

  Headroom { seconds: min(seconds, room.seconds), energy: min(energy, room.energy) }
}

// What each restriction means, when the local calendar shows `today` and the clock shows `now`.
pub proof fn verdicts_follow_ocpi(
  restriction: Restriction,
  facts: Facts,
  today: time.Date,
  now: SecondOfDay,
) {
  require facts.clock == today.day_number() * 24 * 3600 + now
  claim (restriction.verdict(facts) == :met) == match restriction {
    :hours(start, 0) => start <= now
    :hours(start, end) if start <= end => start <= now < end
    :hours(start, end) => not (end <= now < start)
    :weekdays(days) => any day in days { Int(day) + 1 == today.weekday() }
    :at_least(:date, first_day) => today.day_number() >= first_day
    :below(:date, end_day) => today.day_number() < end_day
    :at_least(:energy, limit) => facts.energy >= limit
    :below(:energy, limit) => facts.energy < limit
    :at_least(:duration, limit) => facts.duration >= limit
    :below(:duration, limit) => facts.duration < limit
    :at_least(:power, limit) => facts.power >= limit
    :below(:power, limit) => facts.power < limit
    :at_least(:current, limit) => (facts.current else 0) >= limit
    :below(:current, limit) => facts.current is some(current) and current < limit
    :reservation | :unsupported(_) => false
  }
}

// Two tiers that share a limit leave no gap and don't overlap.
pub proof fn tiers_meet(quantity: Quantity, limit: Int, facts: Facts) {
  claim (Restriction.below(quantity, limit).verdict(facts) == :met)
    == (Restriction.at_least(quantity, limit).verdict(facts) == :unmet)
}

// Nor do a day rate and a night rate that share their times.
pub proof fn day_and_night_meet(morning: SecondOfDay, evening: SecondOfDay, facts: Facts) {
  require morning != evening
  claim Restriction.hours(morning, evening).verdict(facts)
    != Restriction.hours(evening, morning).verdict(facts)
}

// A missing current only leaves a doubt where the current matters. A restriction is met, or unmet,
// just if it would be so at every current.
pub proof fn doubt_is_needed(restriction: Restriction, facts: Facts, verdict: Verdict) {
  require facts.current is none, verdict != :unknown
  claim (restriction.verdict(facts) == verdict) == every current: Int {
    if current >= 0 { restriction.verdict(Facts { ..facts, current }) == verdict }
  }

  // Where there's a doubt, 0 A and the limit itself give different answers.
  spec other = match restriction {
    :at_least(:current, limit) | :below(:current, limit) => max(limit, 0)
    else => 0
  }

  prove (restriction.verdict(facts) == verdict)
    == (restriction.verdict(Facts { ..facts, current: 0 }) == verdict
      and restriction.verdict(Facts { ..facts, current: other }) == verdict)
}
