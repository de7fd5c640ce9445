import time
import tzdata

fn interval(seconds: Elapsed, energy: Amount) -> Interval {
  from = Point { second: 0, energy: 0 }
  Interval {
    from,
    to: Point { second: seconds, energy },
    activity: :charging,
    power: 0,
    current: none,
  }
}

fn in_amsterdam(began: Str, interval: Interval) -> Session {
  zone = tzdata.load("Europe/Amsterdam") else panic("that's a zone")
  Session(zone, time.parse(began) else panic("the test has a bad time"), [interval])
}

fn clock_at(leg: Leg, tick: Tick) -> Text {
  time.format(Moment.from_seconds(leg.facts_at(tick).clock)).trim_suffix(".000Z")
}

test "energy grows steadily from one reading to the next" {
  leg = in_amsterdam("2027-01-08T17:00:00+01:00", interval(3, 7)).legs[0]
  expect (leg.first_tick(), leg.end_tick()) == (0, 21)
  expect leg.point_at(6) == Point { second: 0, energy: 2 }
  expect leg.point_at(7) == Point { second: 1, energy: 2 }
  expect leg.point_at(9) == Point { second: 1, energy: 3 }
  expect leg.point_at(21) == Point { second: 3, energy: 7 }
}

test "time passes while no energy flows" {
  leg = in_amsterdam("2027-01-08T17:00:00+01:00", interval(60, 0)).legs[0]
  expect leg.point_at(leg.end_tick()) == Point { second: 60, energy: 0 }
}

test "the clock jumps when summer time begins, and the duration doesn't" {
  [winter, summer] = in_amsterdam("2027-03-28T01:00:00+01:00", interval(7200, 10)).legs
    else panic("expected two legs")
  expect clock_at(winter, winter.end_tick() - 1) == "2027-03-28T01:59:59"
  expect clock_at(summer, summer.first_tick()) == "2027-03-28T03:00:00"
  expect summer.point_at(summer.first_tick()) == Point { second: 3600, energy: 5 }
}

test "the clock repeats an hour when summer time ends" {
  legs = in_amsterdam("2027-10-31T02:00:00+02:00", interval(7200, 10)).legs
  expect legs.map(leg => clock_at(leg, leg.first_tick()))
    == ["2027-10-31T02:00:00", "2027-10-31T02:00:00"]
}

test "an interval has a leg for each offset, however often the clocks change" {
  day = 86_400
  session = in_amsterdam("2027-01-01T02:00:00+01:00", interval(730 * day, 10))
  expect session.legs.map(leg => (Int(leg.start), Int(leg.end), clock_at(leg, leg.first_tick())))
    == [
      (0, 86 * day, "2027-01-01T02:00:00"),
      (86 * day, 303 * day, "2027-03-28T03:00:00"),
      (303 * day, 450 * day, "2027-10-31T02:00:00"),
      (450 * day, 667 * day, "2028-03-26T03:00:00"),
      (667 * day, 730 * day, "2028-10-29T02:00:00"),
    ]
}

// 5.5 kWh in half an hour is 11 kW.
expect average_power(Point { second: 60, energy: 10_000 }, Point { second: 1860, energy: 65_000 })
  == 110_000
