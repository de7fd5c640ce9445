// Lays out the report, which has a section for each dimension.

import ./calendars { Calendar }
import ./caveats
import ./layout
import ./reasons
import ./sessions { Session }
import ./stretches { Stretch }
import ./tariffs { Dimension, Tariff }
import ./usage
import ./wording

pub fn write(tariff: Tariff, session: Session, is_brief: Bool) -> Text {
  calendar = Calendar(session)
  var report = layout.opening(calendar, caveats.report_warnings(tariff, session))
  for dimension in Dimension.all {
    report.add("\n{dimension.title}\n")
    for stretch in stretches.find(tariff, session, dimension) {
      report.add("  {heading(calendar, stretch)}\n")
      report.add("    {wording.outcome(tariff, dimension, stretch.outcome)}")
      if stretch.activity is some(activity) and not usage.is_billed(dimension, activity) {
        report.add(" (not billed while {activity})")
      }

      report.add("\n")
      if not is_brief {
        for line in explanation(tariff, dimension, stretch) { report.add("      - {line}\n") }
      }
    }
  }

  if not is_brief {
    report.add(layout.titled("Notes", caveats.general + [caveats.left_out]))
  }

  report
}

fn heading(calendar: Calendar, stretch: Stretch) -> Text {
  start = stretch.start()
  end = stretch.end()
  length = if start.second == end.second {
    "under 1s"
  } else {
    wording.duration(end.second - start.second)
  }

  energy = if start.energy == end.energy {
    "at {wording.amount(end.energy)}"
  } else {
    "{wording.amount(start.energy)} to {wording.amount(end.energy)}"
  }

  doing = if stretch.activity is some(activity) { "{activity} for " } else { "" }
  "{calendar.span(start.second, end.second)} ({doing}{length}, {energy} kWh)"
}

fn explanation(tariff: Tariff, dimension: Dimension, stretch: Stretch) -> List<Text> {
  proved require stretches.is_sound(tariff, dimension, stretch)

  findings = reasons.find(tariff, dimension, stretch)
  if findings.is_empty() {
    return ["no element has a price of type {dimension.ocpi_name}"]
  }

  findings.map(finding => wording.finding(finding))
}
