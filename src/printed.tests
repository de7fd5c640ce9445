// Runs the program's code from the text of its two files to what it prints, and reads that back.
import ./bill_text
import ./report
import ./session_json
import ./tariff_json

pub fn report_of(tariff: Str, session: Str, is_brief: Bool = true) -> Text {
  report.write(tariff_json.parse(tariff), session_json.parse(session), is_brief)
}

pub fn bill_of(
  tariff: Str,
  session: Str,
  is_brief: Bool = true,
  is_in_cents: Bool = false,
) -> Text {
  rated = tariff_json.parse_for_bill(tariff)
  bill_text.write(rated, session_json.parse(session), is_brief, is_in_cents)
}

pub fn warnings_in(output: Str) -> List<Text> {
  output.lines().filter_map(line => copy (try line.strip_prefix("Warning: ")))
}

// The lines that follow a brief bill's title.
pub fn bill_section(output: Str) -> List<Text> {
  lines = (output.cut_text("\nBill\n").1 else panic("there's a bill")).lines()
  lines.map(line => copy line.trim())
}

// A stretch, as it's read back from the report. Its seconds come from adding up the lengths shown.
pub data Printed { heading: Text, start: Int, end: Int, lines: List<Text> }

pub fn read_section(report: Str, title: Str) -> List<Printed> {
  section = report.split_text("\n\n").first_where(part => part.starts_with("{title}\n"))
    else panic("each dimension has a section")
  var found = List<Printed>(), now = 0
  for line in section.lines()[1..] {
    if line.starts_with("    ") {
      found[found.size - 1].lines.push(line.trim())
    } else {
      end = now + seconds_in(line)
      found.push(Printed { heading: line.trim(), start: now, end, lines: [] })
      now = end
    }
  }

  found
}

// Reads the length in a heading such as "… (charging for 1h 5s, 0 to 11 kWh)".
fn seconds_in(heading: Str) -> Int {
  length = (heading.cut('(').1 else panic("a heading has a length")).cut(',').0
  if length.ends_with("under 1s") { return 0 }
  var seconds = 0
  for word in length.words() {
    for (unit, size) in [("h", 3600), ("m", 60), ("s", 1)] {
      if word.strip_suffix(unit)?.to_int() is some(count) { seconds += count * size }
    }
  }

  seconds
}

// Reads the energy at each end of a stretch, in tenths of a Wh.
pub fn energies_in(heading: Str) -> (Int, Int) {
  numbers = (heading.cut(',').1 else panic("a heading has an energy")).words().filter_map(word => {
    (whole, fraction) = word.cut('.')
    (whole + (fraction else "").pad_end(4, '0')).to_int()
  })

  (numbers[0], numbers[numbers.size - 1])
}

// The times shown are rounded down, so these are the first, middle and last seconds that are sure
// to be in the stretch.
pub fn Printed.inner_seconds(self) -> List<Int> {
  [@start + 1, (@start + @end) / 2, @end - 1].filter(second => @start < second < @end)
}
