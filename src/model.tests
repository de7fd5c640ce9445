// A slow model of the spec, which works out one moment at a time and calls none of the program's
// code. Most of its limits are round, so that they often tie with each other and with the readings.

import random { Rng }
import time
import tzdata
import ./samples

type Hour = Int where 0 <= it <= 23
type Minute = Int where 0 <= it <= 59
type Small = Int where 0 <= it <= 12
type DayOfWeek = Int where 1 <= it <= 7

pub data ClockTime { hour: Hour, minute: Minute }

fn ClockTime.written(self) -> Text { "{@hour.zero_pad(2)}:{@minute.zero_pad(2)}" }

fn ClockTime.minutes(self) -> Int { @hour * 60 + @minute }

pub type Rule =
  | hours(start: ClockTime, end: ClockTime)
  | days(DayOfWeek, DayOfWeek)
  | start_date(Night)
  | end_date(Night)
  | min_kwh(Small)
  | max_kwh(Small)
  | min_half_hours(Small)
  | max_half_hours(Small)
  | min_kw(Small)
  | max_kw(Small)
  | min_amps(Small)
  | max_amps(Small)
  | reservation
  | vendor_extension

pub table Night        | zone: Str             | date: Str    | latest_start: Str {
  ordinary             | "Europe/Amsterdam"    | "2027-01-09" | "2027-01-09T03:00:00Z"
  clocks_skip          | "Europe/Amsterdam"    | "2027-03-28" | "2027-03-28T03:00:00Z"
  clocks_repeat        | "Europe/Amsterdam"    | "2027-10-31" | "2027-10-31T03:00:00Z"
  half_hour_skips      | "Australia/Lord_Howe" | "2025-10-05" | "2025-10-04T16:00:00Z"
  midnight_is_put_back | "America/Sao_Paulo"   | "2018-02-18" | "2018-02-18T03:00:00Z"
  whole_day_skips      | "Pacific/Apia"        | "2011-12-30" | "2011-12-30T11:00:00Z"
}

pub table Kind | title: Str      | unit: Str {
  energy       | "Energy"        | "kWh"
  time         | "Charging time" | "hour"
  parking_time | "Parking time"  | "hour"
  flat         | "Flat fee"      | "session"
}

pub data Element { kinds: (Kind, Kind), rules: List<Rule> } where rules.size <= 4

type Minutes = Int where 1 <= it <= 150

// With no charge, the car is parked.
pub data Step { minutes: Minutes, charge: Small?, kw: Small?, amps: Small? }

// The session begins some hours before that night's latest start.
pub data Case { elements: List<Element>, night: Night, hours_early: Small, steps: List<Step> }
  where 1 <= elements.size <= 6, 1 <= steps.size <= 12

pub const drawn_cases = 3000

// Generated values lean small, so they seldom reach midnight or a clock change. These are even.
// A test should try each seed under `drawn_cases`. Those from 2,000 on have tiers of current.
pub fn Case.drawn(seed: u64) -> Case {
  var rng = random.new(seed)
  night = Night.all[rng.below(Night.all.size)]
  elements = List.filled_by(1 + rng.below(6), _ => Element {
    kinds: (Kind.all[rng.below(4)], Kind.all[rng.below(4)]),
    rules: List.filled_by(rng.below(3), _ => draw_rule(edit rng, night)),
  })

  steps = List.filled_by(1 + rng.below(4), _ => draw_step(edit rng))
  case = Case { elements, night, hours_early: rng.below(8), steps }
  if seed < 2000 {
    case
  } else {
    Case { ..case, elements: elements.map(each => as_tier(edit rng, each)) }
  }
}

// These have more readings, and a limit on power or current in most elements. Half of the steps
// take a whole number of kWh in an hour, so that the average often ties with a limit.
pub fn Case.drawn_with_limits(seed: u64) -> Case {
  var rng = random.new(~seed), case = Case.drawn(seed)
  for edit element in case.elements {
    n = rng.below(13)
    limits: List<Rule> = [:min_kw(n), :max_kw(n), :min_amps(n), :max_amps(n), :reservation]
    element = Element { ..element, rules: element.rules.first_items(3) + [limits[rng.below(5)]] }
  }

  steps = List.filled_by(1 + rng.below(12), _ => {
    step = draw_step(edit rng)
    if rng.below(2) == 0 {
      step
    } else {
      Step { minutes: 60, charge: rng.below(13), kw: none, amps: none }
    }
  })

  Case { ..case, steps }
}

fn draw_step(edit rng: Rng) -> Step {
  Step {
    minutes: 1 + rng.below(150),
    charge: if rng.below(4) > 0 { rng.below(13) } else { none },
    kw: if rng.below(4) == 0 { rng.below(13) } else { none },
    amps: if rng.below(2) > 0 { rng.below(13) } else { none },
  }
}

// Tiers compete for one dimension, and have so few limits that they often meet, nest or are empty.
fn as_tier(edit rng: Rng, element: Element) -> Element {
  var rules = copy element.rules.first_items(1)
  if rng.below(2) == 0 { rules.push(:min_amps(4 * rng.below(4))) }
  if rng.below(2) == 0 { rules.push(:max_amps(4 * rng.below(4))) }
  if rng.below(5) == 0 { rules.push(:vendor_extension) }
  Element { kinds: (:energy, element.kinds.1), rules }
}

fn draw_rule(edit rng: Rng, tonight: Night) -> Rule {
  n = rng.below(13)
  night = if rng.below(2) == 0 { tonight } else { Night.all[n % Night.all.size] }
  match rng.below(16) {
    0 => :days(1 + rng.below(7), 5 + rng.below(3))
    1 => :start_date(night)
    2 => :end_date(night)
    3 => :min_kwh(n)
    4 => :max_kwh(n)
    5 => :min_half_hours(n)
    6 => :max_half_hours(n)
    7 => :min_kw(n)
    8 => :max_kw(n)
    9 => :min_amps(n)
    10 => :max_amps(n)
    11 => :reservation
    12 => :vendor_extension
    else => :hours(draw_time(edit rng), draw_time(edit rng))
  }
}

fn draw_time(edit rng: Rng) -> ClockTime {
  ClockTime {
    hour: (20 + rng.below(13)) % 24,
    minute: if rng.below(2) == 0 { 0 } else { rng.below(60) },
  }
}

const day_names = ["MONDAY", "TUESDAY", "WEDNESDAY", "THURSDAY", "FRIDAY", "SATURDAY", "SUNDAY"]

fn Rule.members(self) -> Text {
  match self {
    :hours(start, end) => "\"start_time\": \"{start.written()}\", \"end_time\": \"{end.written()}\""
    :days(a, b) => "\"day_of_week\": [\"{day_names[a - 1]}\", \"{day_names[b - 1]}\"]"
    :start_date(night) => "\"start_date\": \"{night.date}\""
    :end_date(night) => "\"end_date\": \"{night.date}\""
    :min_kwh(n) => "\"min_kwh\": {n}"
    :max_kwh(n) => "\"max_kwh\": {n}"
    :min_half_hours(n) => "\"min_duration\": {n * 1800}"
    :max_half_hours(n) => "\"max_duration\": {n * 1800}"
    :min_kw(n) => "\"min_power\": {n}"
    :max_kw(n) => "\"max_power\": {n}"
    :min_amps(n) => "\"min_current\": {n}"
    :max_amps(n) => "\"max_current\": {n}"
    :reservation => `"reservation": "RESERVATION"`
    :vendor_extension => `"min_soc": 80`
  }
}

// JSON can't repeat a name, so only the first rule of each kind counts.
fn Element.distinct_rules(self) -> List<Rule> {
  var names = Set<Text>()
  var rules = List<Rule>()
  for rule in @rules {
    members = rule.members()
    if names.add(members.cut(':').0) { rules.push(rule) }
  }

  rules
}

// No two components of a tariff have the same price. `slot` is 0 or 1.
fn price(position: Int, slot: Int) -> Text { "{position}.{slot}0" }

fn Element.json(self, prices: [Text]) -> Text {
  components = [(@kinds.0, 0), (@kinds.1, 1)].map(((kind, slot)) => {
    "\{\"type\": \"{kind.name.upper_ascii()}\", \"price\": {prices[slot]}}"
  })

  members = @distinct_rules().map(rule => rule.members()).join(", ")
  "\{\"price_components\": [{components.join(", ")}], \"restrictions\": \{{members}}}"
}

pub fn Case.tariff(self) -> Text {
  @tariff_with(List.filled_by(2 * @elements.size, i => price(i / 2, i % 2)), "")
}

// Each element takes two of `prices`, which may go on with other members, as `more` does.
pub fn Case.tariff_with(self, prices: [Text], more: Str) -> Text {
  samples.tariff(List.filled_by(@elements.size, i => @elements[i].json(prices[2 * i..])), more)
}

fn Case.began(self) -> Moment {
  (time.parse(@night.latest_start) else panic("that's a time")) - 1h * @hours_early
}

pub fn Case.seconds(self) -> Int { @steps.sum(step => step.minutes * 60) }

pub fn Case.timeline(self) -> Text {
  var readings = List<Text>(), now = @began(), meter = 500
  for step in @steps {
    state = if step.charge is none { "parking" } else { "charging" }
    kw = if step.kw is some(n) { ", \"kw\": {n}" } else { "" }
    amps = if step.amps is some(n) { ", \"amps\": {n}" } else { "" }
    readings.push(samples.reading("{now}", "{meter}", state, kw + amps))
    now += 1m * step.minutes
    meter += step.charge else 0
  }

  samples.timeline(readings + [samples.reading("{now}", "{meter}", "ended")], @night.zone)
}

// One whole second of a session, and the step that it's in.
pub data Instant {
  second: Int,
  date: Text,
  weekday: Int,
  minute_of_day: Int,
  step: Step,
  kwh_before: Int,
  into_step: Int,
}

pub fn Case.instants(self, seconds: [Int]) -> List<Instant> {
  local_zone = tzdata.load(@night.zone) else panic("that's a zone")
  seconds.map(second => {
    var into_step = second, kwh_before = 0, index = 0
    while into_step >= @steps[index].minutes * 60 {
      into_step -= @steps[index].minutes * 60
      kwh_before += @steps[index].charge else 0
      index += 1
    }

    local = local_zone.to_local(@began() + 1s * second)
    Instant {
      second,
      date: "{local.date}",
      weekday: local.date.weekday(),
      minute_of_day: local.time.hour * 60 + local.time.minute,
      step: @steps[index],
      kwh_before,
      into_step,
    }
  })
}

// The energy used so far is this many kWh, divided by the seconds in the step.
fn Instant.scaled_kwh(self) -> Int {
  @kwh_before * @step.minutes * 60 + (@step.charge else 0) * @into_step
}

// The energy used so far, in tenths of a Wh, rounded down.
pub fn Instant.energy(self) -> Int { @scaled_kwh() * 10_000 / (@step.minutes * 60) }

fn is_in_hours(minute: Int, start: Int, end: Int) -> Bool {
  if start == 0 and end == 0 { return true }
  var each = start
  while each != end {
    if each == minute { return true }
    each = (each + 1) % (24 * 60)
  }

  false
}

// Returns none if there's no telling.
fn Rule.holds(self, at: Instant) -> Bool? {
  amps: Int? = if at.step.charge is none { at.step.amps else 0 } else { at.step.amps }
  kw_minutes = if at.step.kw is some(kw) {
    kw * at.step.minutes
  } else {
    (at.step.charge else 0) * 60
  }

  match self {
    :hours(start, end) => is_in_hours(at.minute_of_day, start.minutes(), end.minutes())
    :days(a, b) => at.weekday == a or at.weekday == b
    :start_date(night) => at.date >= night.date
    :end_date(night) => at.date < night.date
    :min_kwh(n) => at.scaled_kwh() >= n * at.step.minutes * 60
    :max_kwh(n) => at.scaled_kwh() < n * at.step.minutes * 60
    :min_half_hours(n) => at.second >= n * 1800
    :max_half_hours(n) => at.second < n * 1800
    :min_kw(n) => kw_minutes >= n * at.step.minutes
    :max_kw(n) => kw_minutes < n * at.step.minutes
    :min_amps(n) => n == 0 or (try amps) >= n
    :max_amps(n) => n > 0 and (try amps) < n
    :reservation => false
    :vendor_extension => none
  }
}

pub fn Case.price_of(self, kind: Kind, position: Int) -> Text {
  price(position, if @elements[position].kinds.0 == kind { 0 } else { 1 })
}

// What a timeline may leave out, and the charger's operator knows. No limit is above 12 A, so that
// stands for every higher current too.
pub data Hidden {
  amps: Small,
  extension_holds: List<Int>,  // in the elements at these positions
}

// Every way to fill in what's hidden, as far as this tariff can tell them apart.
pub fn Case.possibilities(self) -> List<Hidden> {
  var subsets: List<List<Int>> = [[]]
  for position, element in @elements {
    if element.rules.has(:vendor_extension) {
      subsets.append(subsets.map(each => each + [position]))
    }
  }

  asks_for_amps =
    @elements.any(element => element.rules.any(rule => rule is :min_amps(_) | :max_amps(_)))
  List
    .filled_by(if asks_for_amps { 13 } else { 1 }, amps => {
      subsets.map(extension_holds => Hidden { amps, extension_holds })
    })
    .flatten()
}

// The element on the bill in each case, as someone who knows what's hidden would find it.
pub fn Case.billed(self, kind: Kind, at: Instant, possibilities: [Hidden]) -> List<Int?> {
  rules = @elements.map(element => element.distinct_rules())
  possibilities.map(hidden => {
    amps = at.step.amps else if at.step.charge is none { 0 } else { hidden.amps }
    informed = Instant { ..at, step: Step { ..at.step, amps } }
    for position, element in @elements {
      if element.kinds.0 != kind and element.kinds.1 != kind { continue }
      if rules[position].all(
        rule => rule.holds(informed) else hidden.extension_holds.has(position)
      ) {
        return position
      }
    }

    none
  })
}

pub type Choice = if_it_applies(Int) | from(Int) | unpriced

// All that could be on the bill at this instant, in the tariff's order.
pub fn Case.choices(self, kind: Kind, at: Instant) -> List<Choice> {
  winners = @billed(kind, at, @possibilities())
  var found = List<Choice>()
  for position, element in @elements {
    if not winners.has(position) { continue }
    is_sure = element.distinct_rules().all(rule => rule.holds(at) == true)
    found.push(if is_sure { :from(position) } else { :if_it_applies(position) })
  }

  if winners.has(none) { found.push(:unpriced) }
  found
}

// Whether the element could win at this instant at any current, even one that the timeline rules
// out.
pub fn Case.wins_at_some_current(self, kind: Kind, at: Instant, position: Int) -> Bool {
  charging_without_amps = Step { ..at.step, charge: at.step.charge else 0, amps: none }
  @billed(kind, Instant { ..at, step: charging_without_amps }, @possibilities()).has(position)
}

// The line under the heading of the stretch that has this instant.
pub fn Case.price_line(self, kind: Kind, at: Instant) -> Text {
  remark = match (kind, at.step.charge) {
    (:energy | :time, none) => " (not billed while parking)"
    (:parking_time, some(_)) => " (not billed while charging)"
    else => ""
  }

  choices = @choices(kind, at)
  if choices == [:unpriced] { return "Unpriced{remark}" }
  texts = choices.map(choice => match choice {
    :if_it_applies(position) =>
      "{@price_of(kind, position)} EUR per {kind.unit} if element {position + 1} applies"
    :from(position) =>
      "{@price_of(kind, position)} EUR per {kind.unit}, from element {position + 1}"
    :unpriced => "unpriced"
  })

  "{if choices.size > 1 { "Undecided: " } else { "" }}{texts.join(", or else ")}{remark}"
}

// The local day and time, as in ("Sun 2027-10-31", "02:30:00+01:00"), for any second up to the end.
pub fn Case.clock_times(self, seconds: [Int]) -> List<(Text, Text)> {
  local_zone = tzdata.load(@night.zone) else panic("that's a zone")
  offsets = [0, @seconds()].map(second => local_zone.offset_at(@began() + 1s * second).seconds)
  seconds.map(second => {
    moment = @began() + 1s * second
    local = local_zone.to_local(moment)
    minutes = local_zone.offset_at(moment).seconds / 60
    sign = if minutes < 0 { "-" } else { "+" }
    offset = "{sign}{(minutes.abs() / 60).zero_pad(2)}:{(minutes.abs() % 60).zero_pad(2)}"
    clock =
      [Int(local.time.hour), local.time.minute, local.time.second].map(n => n.zero_pad(2)).join(":")
    (
      "{day_title(local.date.weekday())[..3]} {local.date}",
      if offsets[0] == offsets[1] { clock } else { clock + offset },
    )
  })
}

fn day_title(day: Int) -> Text {
  day_names[day - 1][..1] + day_names[day - 1][1..].lower_ascii()
}

// What the report may say of this rule, given whether it holds.
fn Rule.statement(self, holds: Bool?) -> Text {
  is_met = holds else return match self {
    :min_amps(_) => "the timeline doesn't give the current that min_current needs"
    :max_amps(_) => "the timeline doesn't give the current that max_current needs"
    else => "its restriction \"min_soc\" isn't supported"
  }

  (minimum, maximum) = if is_met { ("at least", "under") } else { ("under", "at least") }
  (start_date, end_date) = if is_met {
    ("on or after", "before")
  } else {
    ("before", "on or after")
  }

  match self {
    :hours(start, end) => {
      until = if end.minutes() == 0 { "24:00" } else { end.written() }
      "the time is {if is_met { "within" } else { "outside" }} {start.written()}-{until}"
    }
    :days(a, b) => "the day {if is_met { "is" } else { "isn't" }} {day_title(a)} or {day_title(b)}"
    :start_date(night) => "the date is {start_date} {night.date}"
    :end_date(night) => "the date is {end_date} {night.date}"
    :min_kwh(n) => "the energy used is {minimum} {n} kWh"
    :max_kwh(n) => "the energy used is {maximum} {n} kWh"
    :min_half_hours(n) => "the session has lasted {minimum} {half_hours(n)}"
    :max_half_hours(n) => "the session has lasted {maximum} {half_hours(n)}"
    :min_kw(n) => "the power is {minimum} {n} kW"
    :max_kw(n) => "the power is {maximum} {n} kW"
    :min_amps(n) => "the current is {minimum} {n} A"
    :max_amps(n) => "the current is {maximum} {n} A"
    :reservation => "it prices a reservation"
    :vendor_extension => panic("that can't be tested")
  }
}

fn half_hours(n: Small) -> Text {
  match n {
    0 => "0s"
    1 => "30m"
    else => if n % 2 == 0 { "{n / 2}h" } else { "{n / 2}h 30m" }
  }
}

// The statements for the rules that hold, don't hold or can't be tested at this instant.
pub fn Element.statements(self, holds: Bool?, at: Instant) -> List<Text> {
  @distinct_rules().filter(rule => rule.holds(at) == holds).map(rule => rule.statement(holds))
}

// Returns none unless the car is charging, and the timeline leaves the power to the average.
fn Step.averages_under(self, limit: Int) -> Bool? {
  if @kw is not none { return none }
  (try @charge) * 60 < limit * @minutes
}

fn Case.crossings(self, limit: Int) -> Int {
  var count = 0
  for i in 1..@steps.size {
    sides = [@steps[i - 1].averages_under(limit), @steps[i].averages_under(limit)]
    if sides.has(true) and sides.has(false) { count += 1 }
  }

  count
}

// What follows each "Warning: ", in order.
pub fn Case.warnings(self, is_for_bill: Bool) -> List<Text> {
  var found = List<Text>()
  for position, element in @elements {
    name = "element {position + 1}"
    rules = element.distinct_rules()
    if element.kinds.0 == element.kinds.1 {
      kind = element.kinds.0.name.upper_ascii()
      found.push("{name} has more than one {kind} price, and only the first is used")
    }

    if rules.any(rule => rule is :hours(start, end) and start == end and end.minutes() > 0) {
      found.push("{name} has the same start_time and end_time, which is read as never")
    }

    if @steps.any(step => step.charge is none)
        and [element.kinds.0, element.kinds.1].any(kind => kind is :parking_time | :flat)
        and rules.any(rule => rule is :min_kw(_) | :max_kw(_) | :min_amps(_) | :max_amps(_)) {
      found.push(
        "{name} limits power or current, which are 0 while parking unless the timeline gives them"
      )
    }

    if is_for_bill and rules.has(:reservation) {
      found.push("{name} prices a reservation, which the bill leaves out")
    }
  }

  all_rules = @elements.flat_map(element => element.distinct_rules())
  for kw in 0..=12 {
    if (all_rules.has(:min_kw(kw)) or all_rules.has(:max_kw(kw))) and @crossings(kw) >= 3 {
      found.push(
        "the average power keeps crossing {kw} kW, so the meter may be too coarse: give kw"
      )
    }
  }

  found
}
