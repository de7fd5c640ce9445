// Lays out the report, which has a section for each dimension, or else one for the bill.

part bill_text

import decimal { Places }
import printf
import zone
import ./bills { Bill, Line }
import ./caveats
import ./rates { RatedTariff }
import ./reasons
import ./sessions { Elapsed, Session }
import ./stretches { Stretch }
import ./tariffs { Dimension, Outcome, Tariff }
import ./totals { Totals }
import ./usage
import ./wording

// Writes a session's times as the local clock showed them.
type Calendar { session: read Session, shows_offset: Bool }

fn Calendar.new(session: Session) -> Calendar {
  // Once the clocks have changed, a time may be ambiguous without its offset.
  claim result.shows_offset == any moment: Moment {
    session.began <= moment <= session.moment_at(session.end().second)
      and session.zone.offset_at(moment).seconds != session.zone.offset_at(session.began).seconds
  }

  offset = session.zone.offset_at(session.began).seconds
  ended = session.moment_at(session.end().second)

  // A zone's next change may only be to its name.
  var now = session.began
  while session.zone.next_change(now) is some(change) and change <= ended {
    invariant session.began <= now and every moment: Moment {
      if session.began <= moment <= now { session.zone.offset_at(moment).seconds == offset }
    }

    if session.zone.offset_at(change).seconds != offset {
      return Calendar { session, shows_offset: true }
    }

    now = change
  }

  Calendar { session, shows_offset: false }
}

// Zone.format would clamp the moment to the years 0 to 9999 in UTC, before it adds the offset.
fn Calendar.format(self, pattern: Str, second: Elapsed) -> Text {
  moment = @session.moment_at(second)
  zone.format(pattern, moment + Duration.from_seconds(@session.zone.offset_at(moment).seconds))
}

fn Calendar.day(self, second: Elapsed) -> Text { @format("%a %Y-%m-%d", second) }

fn Calendar.time(self, second: Elapsed) -> Text {
  clock = @format("%H:%M:%S", second)
  if @shows_offset {
    clock + @session.zone.format("%:z", @session.moment_at(second))
  } else {
    clock
  }
}

fn Calendar.span(self, from: Elapsed, to: Elapsed) -> Text {
  end = if @day(from) == @day(to) { @time(to) } else { "{@day(to)} {@time(to)}" }
  "{@day(from)} {@time(from)} to {end}"
}

pub fn write(tariff: Tariff, session: Session, is_brief: Bool) -> Text {
  calendar = Calendar(session)
  var report = opening(calendar, caveats.report_warnings(tariff, session))
  for dimension in Dimension.all {
    report.add("\n{dimension.title}\n")
    for stretch in stretches.find(tariff, session, dimension) {
      report.add("  {heading(calendar, stretch)}\n")
      report.add("    {outcome_text(tariff, dimension, stretch.outcome)}")
      if stretch.activity is some(activity) and not usage.is_billed(dimension, activity) {
        report.add(" (not billed while {activity})")
      }

      report.add("\n")
      if not is_brief {
        for line in explanation(tariff, dimension, stretch) { report.add("      - {line}\n") }
      }
    }
  }

  if not is_brief {
    report.add(titled("Notes", caveats.general + [caveats.left_out]))
  }

  report
}

pub fn write_bill(
  rated: RatedTariff,
  session: Session,
  is_brief: Bool,
  is_in_cents: Bool = false,
) -> Text {
  var report = opening(Calendar(session), caveats.bill_warnings(rated, session))
  exact = bills.make(rated, session)
  bill = if is_in_cents { exact.in_cents() } else { exact }
  report.add(titled("Bill", bill_lines(rated, bill)))
  if not is_brief { report.add(titled("Notes", caveats.general)) }
  report
}

fn opening(calendar: Calendar, warnings: [Text]) -> Text {
  end = calendar.session.end()
  var text = "Session: {calendar.span(0, end.second)}"
  text.add(" ({wording.duration(end.second)}, {wording.amount(end.energy)} kWh)\n")
  for warning in warnings { text.add("Warning: {warning}\n") }
  text
}

fn titled(title: Str, lines: [Text]) -> Text {
  var text = "\n{title}\n"
  for line in lines { text.add("  {line}\n") }
  text
}

fn heading(calendar: Calendar, stretch: Stretch) -> Text {
  start = stretch.start()
  end = stretch.end()
  length = if start.second == end.second {
    "under 1s"
  } else {
    wording.duration(end.second - start.second)
  }

  energy = if start.energy == end.energy {
    "at {wording.amount(end.energy)}"
  } else {
    "{wording.amount(start.energy)} to {wording.amount(end.energy)}"
  }

  doing = if stretch.activity is some(activity) { "{activity} for " } else { "" }
  "{calendar.span(start.second, end.second)} ({doing}{length}, {energy} kWh)"
}

fn outcome_text(tariff: Tariff, dimension: Dimension, outcome: Outcome) -> Text {
  match outcome {
    :priced(position) => price_from(tariff, dimension, position)
    :undecided(doubtful, fallback) => {
      var choices = doubtful.map(position => {
        "{price(tariff, dimension, position)} if {wording.element(position)} applies"
      })

      match fallback {
        :element(position) => choices.push(price_from(tariff, dimension, position))
        :unpriced => choices.push("unpriced")
        :not_needed => {}
      }

      "Undecided: {choices.join(", or else ")}"
    }
    :unpriced => "Unpriced"
  }
}

fn price_from(tariff: Tariff, dimension: Dimension, position: Size) -> Text {
  "{price(tariff, dimension, position)}, from {wording.element(position)}"
}

fn explanation(tariff: Tariff, dimension: Dimension, stretch: Stretch) -> List<Text> {
  proved require stretches.is_sound(tariff, dimension, stretch)

  findings = reasons.find(tariff, dimension, stretch)
  if findings.is_empty() {
    return ["no element has a price of type {dimension.ocpi_name}"]
  }

  findings.map(finding => wording.finding(finding))
}

fn price(tariff: Tariff, dimension: Dimension, position: Size) -> Text {
  component =
    tariff.elements[position].components[tariff.find_winning_component(dimension, position)]
  "{component.price} {currency(tariff)} {dimension.unit}"
}

fn currency(tariff: Tariff) -> Text { printf.replace_control_chars(tariff.currency) }
