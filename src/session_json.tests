import random { Rng }
import ./samples { reading, refusal, timeline }

// The refusal of a session that begins at 17:00 with 5 kWh on the meter, and then has this reading.
fn refusal_after(state: Str, next: Text) -> Text {
  refusal(parse, timeline([reading("2027-01-08 17:00", "5", state), next]))
}

test "time and energy are counted from the first reading" {
  session = parse(timeline([
    reading("2027-01-08 17:00", "1200.5", "charging"),
    reading("2027-01-08T17:30:00", "1206", "charging", `, "kw": 7.4, "amps": 32`),
    reading("2027-01-08 17:00:05Z", "1209", "parking"),
    reading("2027-01-08 19:00", "1209", "ended"),
  ]))

  expect session.began == time.parse("2027-01-08T16:00:00Z")
  intervals = session.legs.map(leg => leg.interval)
  expect intervals.map(each => (each.to.second, each.to.energy))
    == [(1800, 55_000), (3605, 85_000), (7200, 85_000)]
  expect intervals.map(each => each.activity) == [:charging, :charging, :parking]
  expect intervals.map(each => each.power) == [110_000, 74_000, 0]
  expect intervals.map(each => each.current) == [none, 320_000, 0]
}

// Small and large amounts are both common, and all of their digits are used.
fn draw_amount(edit rng: Rng) -> Int { rng.below(10.pow(rng.below(14))) }

fn written(units: Int) -> Text { "{units / 10_000}.{(units % 10_000).zero_pad(4)}" }

test "each reading of a long timeline is kept, to the second and to its last digit" {
  var rng = random.new(u64(each(0..100)))
  began = time.parse("2027-01-08T00:00:00Z") else panic("that's a time")
  first_meter = draw_amount(edit rng)
  var readings = List<Text>(), expected = List<Interval>(), from = Point { second: 0, energy: 0 }

  // The times are local, and Amsterdam is an hour ahead all winter.
  for _ in 0..1 + rng.below(60) {
    activity = Activity.all[rng.below(2)]
    power = draw_amount(edit rng)
    current = draw_amount(edit rng)
    readings.push(
      reading(
        zone.format("%F %T", began + 1h + 1s * from.second),
        written(first_meter + from.energy),
        activity.name,
        ", \"kw\": {written(power)}, \"amps\": {written(current)}",
      )
    )

    gained = if activity == :charging { draw_amount(edit rng) } else { 0 }
    to = Point {
      second: from.second + 1 + rng.below(10.pow(rng.below(6))),
      energy: from.energy + gained,
    }

    expected.push(Interval { from, to, activity, power, is_power_given: true, current })
    from = to
  }

  ended = zone.format("%F %T", began + 1h + 1s * from.second)
  session =
    parse(timeline(readings + [reading(ended, written(first_meter + from.energy), "ended")]))
  expect session.began == began
  expect session.legs.map(leg => leg.interval) == expected
}

test "a power or a current that's given is used, even if it's 0 or the car is parked" {
  session = parse(timeline([
    reading("2027-01-08 17:00", "0", "charging", `, "kw": 0, "amps": 0`),
    reading("2027-01-08 18:00", "9", "parking", `, "kw": 0.0001, "amps": 0.0002`),
    reading("2027-01-08 19:00", "9", "charging", `, "kw": null, "amps": null`),
    reading("2027-01-08 20:00", "10", "ended", `, "kw": 50, "amps": 50`),
  ]))

  expect session.legs.map(leg => leg.interval.power) == [0, 1, 10_000]
  expect session.legs.map(leg => leg.interval.current) == [0, 2, none]
}

test "an offset tells the two times apart when the clocks go back" {
  session = parse(timeline([
    reading("2027-10-31 02:30+02:00", "0", "charging"),
    reading("2027-10-31 02:15+01:00", "1", "ended"),
  ]))

  expect session.legs.map(leg => (leg.start, leg.end)) == [(0, 1800), (1800, 2700)]
}

test "a time that doesn't name one moment is refused" {
  (at, reason) = each(
    ("2027-01-09", "must be a date and a time, such as 2027-01-08 17:30"),
    ("18:00", "must be a date and a time, such as 2027-01-08 17:30"),
    ("2027-01-08 18:00:00.5", "can't have a fraction of a second"),
    ("2027-01-08 18:00:00.000000001", "can't have a fraction of a second"),
    ("2027-03-28 02:30", "doesn't exist, because the clocks skip it"),
    (
      "2027-10-31 02:30",
      "happens twice as the clocks go back, so add its offset, +02:00 or +01:00",
    ),
    ("9999-12-31 23:30Z", "must be in the years 0 to 9999"),
  )

  expect refusal_after("charging", reading(at, "6", "ended")) == "readings[1].at: {reason}"
}

test "readings that contradict each other are refused" {
  expect refusal_after("charging", reading("2027-01-08 {each("16:59", "17:00")}", "6", "ended"))
    == "readings[1].at: must be after the previous reading"
  expect refusal_after("charging", reading("2027-01-08 18:00", "4.9999", "ended"))
    == "readings[1].kwh: can't be less than the previous reading"
  expect refusal_after("parking", reading("2027-01-08 18:00", each("5.0001", "6"), "ended"))
    == "readings[1].kwh: can't rise while the state is parking"
  expect refusal_after("ended", reading("2027-01-08 18:00", "5", "ended"))
    == "readings[1]: comes after the session has ended"
}

test "a session needs a start and an end" {
  unfinished = "readings: must have two or more, and the last one's state is ended"
  expect refusal(parse, timeline([])) == unfinished
  expect refusal(parse, timeline([reading("2027-01-08 17:00", "5", "ended")])) == unfinished
  expect refusal_after("charging", reading("2027-01-08 18:00", "6", "parking")) == unfinished
}

test "a misspelled word is refused" {
  expect refusal(parse, `{"time_zone": "Amsterdam", "readings": []}`)
    == "time_zone: must name a time zone, such as Europe/Amsterdam"
  expect refusal(parse, `{"time_zone": "UTC", "readings": [], "kw": 11}`).starts_with("kw: ")
  expect refusal_after("idle", reading("2027-01-08 18:00", "5", "ended"))
    == "readings[0].state: must be charging, parking or ended"
  expect refusal_after("charging", reading("2027-01-08 18:00", "5", "ended", `, "amp": 1`))
    .starts_with("readings[1].amp: ")
}

test "an accepted reading is at the local time that it shows, unless it's in UTC" {
  (name, clocks_change) = each(
    ("Europe/Amsterdam", "2027-03-28T01:00:00Z"),
    ("Europe/Amsterdam", "2027-10-31T01:00:00Z"),
    ("Europe/London", "2027-10-31T01:00:00Z"),
    ("America/St_Johns", "2025-03-09T05:30:00Z"),
    ("Australia/Lord_Howe", "2025-10-04T15:30:00Z"),
    ("Pacific/Apia", "2011-12-30T10:00:00Z"),
  )

  local_zone = tzdata.load(name) else panic("that's a zone")
  moment = (time.parse(clocks_change) else panic("that's a time")) + each(-2h, -1s, 0s, 30m, 2h)

  // This writes the same moment with each offset, by quarters of an hour.
  for quarters in 0..=95 {
    for (sign, direction) in [("+", 1), ("-", -1)] {
      shown = zone.format("%F %T", moment + 15m * quarters * direction)
      at = "{shown}{sign}{(quarters / 4).zero_pad(2)}:{(quarters % 4 * 15).zero_pad(2)}"
      source =
        timeline([reading(at, "0", "charging"), reading("2028-01-01 12:00", "1", "ended")], name)
      if quarters == 0 or shown == local_zone.format("%F %T", moment) {
        expect parse(source).began == moment
      } else {
        expect "{at} {refusal(parse, source)}".starts_with("{at} readings[0].at: ")
      }
    }
  }
}

test "an offset of zero is advised like any other, and UTC in place of one with seconds" {
  (time_zone, at, advised) = each(
    ("Europe/London", "2027-10-31 01:30", "add its offset, +01:00 or +00:00"),
    ("America/St_Johns", "2025-11-02 01:30", "add its offset, -02:30 or -03:30"),
    ("America/Havana", "2025-11-01 24:00", "add its offset, -04:00 or -05:00"),
    (
      "America/New_York",
      "1883-11-18 12:01",
      "write it in UTC, 1883-11-18T16:57:02.000Z or 1883-11-18T17:01:00.000Z",
    ),
  )

  expect refusal(parse, beginning(at, time_zone))
    == "readings[0].at: happens twice as the clocks go back, so {advised}"
}

// A timeline that begins at this time.
fn beginning(at: Str, time_zone: Str) -> Text {
  timeline([reading(at, "0", "charging"), reading("2051-01-01 12:00", "1", "ended")], time_zone)
}

// Follows the advice for a time that the clocks show at both of these moments.
fn check_advice(name: Str, local_zone: Zone, moments: [Moment]) {
  at = local_zone.format("%F %T", moments[0])
  can_write = moments.all(moment => local_zone.offset_at(moment).seconds % 60 == 0)
  opening = "readings[0].at: happens twice as the clocks go back, so "
    + if can_write { "add its offset, " } else { "write it in UTC, " }
  answer = refusal(parse, beginning(at, name))
  expect answer.starts_with(opening)

  advice = answer.trim_prefix(opening).split_text(" or ").list()
  times = advice.map(each => if can_write { at + each } else { copy each })
  expect times.map(each => parse(beginning(each, name)).began) == moments
}

test "each time that a zone's clocks go back, the advice is accepted and gives both moments" {
  name = each(tzdata.names())
  local_zone = tzdata.load(name) else panic("that's a zone")
  var now = time.parse("1800-01-01T00:00:00Z") else panic("that's a time")
  while local_zone.next_change(now) is some(change) and time.date(change).year < 2040 {
    back = 1s * (local_zone.offset_at(now).seconds - local_zone.offset_at(change).seconds)
    if back > 0s {
      // These are the first and the last of the seconds that repeat.
      check_advice(name, local_zone, [change - back, change])
      check_advice(name, local_zone, [change - 1s, change + back - 1s])
    }

    now = change
  }
}

test "a time is accepted with brackets just if they're [UTC], or the time_zone as written" {
  (name, offset) =
    each(("Europe/Amsterdam", "+01:00"), ("Asia/Calcutta", "+05:30"), ("UTC", "+00:00"))
  bare = "2027-01-08 17:00{each(offset, "Z")}"
  others: List<Text> = ["utc", name.lower_ascii(), "!{name}", "{name}/x", offset, "u-ca=hebrew", ""]
  tags = (tzdata.names() + others).map(inside => "[{inside}]")
  for first in ["", "[UTC]", "[{name}]", "[u-ca=hebrew]"] {
    for tag in tags {
      brackets = first + tag
      source = beginning(bare + brackets, name)
      if brackets == "[UTC]" or brackets == "[{name}]" {
        expect parse(source).began == parse(beginning(bare, name)).began
      } else {
        expect "{brackets} {refusal(parse, source)}".starts_with("{brackets} readings[0].at: ")
      }
    }
  }
}
