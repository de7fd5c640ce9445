// Reads a session's timeline. README.md describes the format.

import error { Sentence }
import json { Node }
import time
import tzdata
import zone { ParsedTime, Zone }
import ./amount_json { read_amount, read_optional_amount }
import ./amounts { Amount }
import ./sessions { Activity, Interval, Point, Session }

// The activity, the power and the current last until the next reading.
data Reading {
  at: Moment,
  meter: Amount,
  activity: Activity?,  // none once the session has ended
  power: Amount?,
  current: Amount?,
}

pub fn parse(source: [u8]) -> Session {
  document = json.parse(source)
  document.root().deny_unknown_names(["time_zone", "readings"])
  local_zone = tzdata.load(document.at("time_zone").text())
    else fail document.at("time_zone").error("must name a time zone, such as Europe/Amsterdam")

  var readings = List<Reading>()
  for node in document.at("readings").items() {
    reading = read_reading(node, local_zone)
    if readings.last() is some(previous) { check_order(previous, reading, node) }
    readings.push(reading)
  }

  if readings.size < 2 or readings[readings.size - 1].activity is not none {
    fail document.at("readings").error("must have two or more, and the last one's state is ended")
  }

  session_of(local_zone, readings)
}

fn session_of(take local_zone: Zone, readings: [Reading]) -> Session {
  require readings.size >= 2
  claim identical(result.zone, old local_zone) and result.began == readings[0].at
  claim is_reading(result.end(), readings[0], readings[readings.size - 1])
  claim every leg in result.legs {
    any i in 1..readings.size {
      is_between(leg.interval, readings[0], readings[i - 1], readings[i])
    }
  }

  first = readings[0]
  intervals = List.filled_by(readings.size - 1, i => interval(first, readings[i], readings[i + 1]))
  Session(local_zone, first.at, intervals)
}

spec fn is_reading(point: Point, first: Reading, reading: Reading) -> Bool {
  first.at.seconds() + point.second == reading.at.seconds()
    and first.meter + point.energy == reading.meter
}

// This follows README.md's table of a timeline's fields.
spec fn is_between(interval: Interval, first: Reading, opening: Reading, closing: Reading) -> Bool {
  is_reading(interval.from, first, opening)
    and is_reading(interval.to, first, closing)
    and opening.activity == interval.activity
    and interval.power == (opening.power else sessions.average_power(interval.from, interval.to))
    and interval.is_power_given == (opening.power is not none)
    and match (opening.current, interval.activity) {
      (some(given), _) => interval.current == given
      (none, :parking) => interval.current == 0
      (none, :charging) => interval.current is none
    }
}

fn read_reading(node: Node, local_zone: Zone) -> Reading {
  node.deny_unknown_names(["at", "kwh", "state", "kw", "amps"])
  Reading {
    at: read_moment(node.at("at"), local_zone),
    meter: read_amount(node.at("kwh")),
    activity: read_state(node.at("state")),
    power: read_optional_amount(node.at("kw")),
    current: read_optional_amount(node.at("amps")),
  }
}

fn read_state(node: Node) -> Activity? {
  state = node.text()
  if state == "ended" { return none }
  Activity.from_name(state) else fail node.error("must be charging, parking or ended")
}

fn read_moment(node: Node, local_zone: Zone) -> Moment {
  written = read_written_time(node)
  moment = only_moment(written.time, local_zone, node)
  local_offset = local_zone.offset_at(moment).seconds
  if not has_four_digit_year(moment, local_offset) {
    fail node.error("must be in the years 0 to 9999")
  }

  if not written.allows_offset(local_offset) {
    fail node.error("has an offset that the time zone doesn't have at that moment")
  }

  if not written.allows_zone(local_zone) {
    fail node.error("can only have UTC or the time_zone in brackets")
  }

  moment
}

// A reading's time as the file has it, before it's compared with the time zone.
data WrittenTime { time: ParsedTime, in_brackets: Text? }

fn read_written_time(node: Node) -> WrittenTime {
  text = node.text()

  // The parser would take a date by itself for midnight.
  parsed = (if text.has(':') { zone.parse_iso8601(text) } else { none })
    else fail node.error("must be a date and a time, such as 2027-01-08 17:30")
  if parsed.local_time().time.ms != 0 or parsed.extra_nanos != 0 {
    fail node.error("can't have a fraction of a second")
  }

  // The parser skips what's in brackets.
  WrittenTime { time: parsed, in_brackets: text.cut('[').1.map(rest => copy rest.trim_suffix("]")) }
}

// A time in UTC suits any zone.
fn WrittenTime.allows_offset(self, local_offset: Int) -> Bool {
  offset = @time.offset else return true
  offset == 0 or offset == local_offset
}

fn WrittenTime.allows_zone(self, local_zone: Zone) -> Bool {
  name = @in_brackets else return true
  name == "UTC" or local_zone.name() == name
}

fn has_four_digit_year(moment: Moment, local_offset: Int) -> Bool {
  time.min_millis <= moment.ms() + local_offset * 1000 <= time.max_millis
}

// Refuses a time that the clocks show twice, or never. `node` is where it came from.
fn only_moment(parsed: ParsedTime, local_zone: Zone, node: Node) -> Moment {
  match parsed.moment_in(local_zone) {
    :unique(only) => only
    :ambiguous(earlier, later) => fail node.error(
      "happens twice as the clocks go back, so {advice(local_zone, earlier, later)}"
    )
    :skipped(_, _) => fail node.error("doesn't exist, because the clocks skip it")
  }
}

// How to tell apart two moments that have the same local time.
fn advice(local_zone: Zone, earlier: Moment, later: Moment) -> Sentence {
  if written_offset(local_zone, earlier) is some(first)
      and written_offset(local_zone, later) is some(second) {
    return "add its offset, {first} or {second}"
  }

  "write it in UTC, {earlier} or {later}"
}

// Returns none for an offset with seconds, as some old ones have, since a timeline can't write it.
fn written_offset(local_zone: Zone, moment: Moment) -> Sentence? {
  seconds = local_zone.offset_at(moment).seconds
  if seconds % 60 != 0 { return none }
  (hours, minutes) = (seconds.abs() / 3600, seconds.abs() / 60 % 60)

  // A Sentence can hold numbers, but not the text that zero_pad makes.
  sign: Sentence = if seconds < 0 { "-" } else { "+" }
  "{sign}{hours / 10}{hours % 10}:{minutes / 10}{minutes % 10}"
}

// `node` is where `reading` came from.
fn check_order(previous: Reading, reading: Reading, node: Node) {
  if previous.activity is none { fail node.error("comes after the session has ended") }
  if reading.at <= previous.at {
    fail node.at("at").error("must be after the previous reading")
  }

  if reading.meter < previous.meter {
    fail node.at("kwh").error("can't be less than the previous reading")
  }

  if previous.activity == :parking and reading.meter > previous.meter {
    fail node.at("kwh").error("can't rise while the state is parking")
  }
}

fn Reading.since(self, first: Reading) -> Point {
  Point { second: @at.seconds() - first.at.seconds(), energy: @meter - first.meter }
}

fn interval(first: Reading, opening: Reading, closing: Reading) -> Interval {
  claim is_between(result, first, opening, closing)

  from = opening.since(first)
  to = closing.since(first)
  activity = opening.activity else panic("only the last reading ends the session")
  power = opening.power else sessions.average_power(from, to)
  current = if opening.current is none and activity == :parking { 0 } else { opening.current }
  Interval { from, to, activity, power, is_power_given: opening.power is not none, current }
}
