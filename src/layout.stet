// The parts that a report and a bill lay out alike.

import ./calendars { Calendar }
import ./wording

pub fn opening(calendar: Calendar, warnings: [Text]) -> Text {
  end = calendar.session.end()
  var text = "Session: {calendar.span(0, end.second)}"
  text.add(" ({wording.duration(end.second)}, {wording.amount(end.energy)} kWh)\n")
  for warning in warnings { text.add("Warning: {warning}\n") }
  text
}

pub fn titled(title: Str, lines: [Text]) -> Text {
  var text = "\n{title}\n"
  for line in lines { text.add("  {line}\n") }
  text
}
