// explain-tariff [--bill [--cents]] [--brief] TARIFF SESSION

import cli
import io
import json
import printf
import ./bill_text
import ./report
import ./session_json
import ./sessions { Session }
import ./tariff_json

// Explains which price of an OCPI 2.2.1 tariff applies at each moment of a charging session.
data Options {
  tariff: cli.File,   // an OCPI 2.2.1 Tariff object, as JSON
  session: cli.File,  // the session's time zone and meter readings, as JSON
  bill: Bool,         // add up the bill, in place of the stretches
  cents: Bool,        // with --bill, show the costs and the totals with two decimals
  brief: Bool,        // leave out the reasons and the notes
} where bill or not cents, "--cents needs --bill"

Options is cli.Cli { tariff as "TARIFF", session as "SESSION" }

data Failure { exit_code: u8, message: Text }

const invalid_input = 1
const unreadable_input = 2
const lost_output = 3

fn load<T: Owned>(file: cli.File, parse: fn([u8]) -> T fails json.Error) -> T {
  source = io.read(file.path()) catch e {
    fail Failure { exit_code: unreadable_input, message: "{file.text()}: {e.reason}" }
  }

  parse(source) catch e {
    place = if e.path.is_empty() { "{file.text()}" } else { "{file.text()}: {e.path}" }
    fail Failure { exit_code: invalid_input, message: "{place}: {e.reason}" }
  }
}

fn load_session(file: cli.File) -> Session { load(file, source => session_json.parse(source)) }

fn run(options: Options) {
  text = if options.bill {
    rated = load(options.tariff, source => tariff_json.parse_for_bill(source))
    bill_text.write(rated, load_session(options.session), options.brief, options.cents)
  } else {
    tariff = load(options.tariff, source => tariff_json.parse(source))
    report.write(tariff, load_session(options.session), options.brief)
  }

  io.write_stdout(text) catch e {
    fail Failure { exit_code: lost_output, message: "the report is incomplete: {e.reason}" }
  }
}

fn main() -> u8 {
  options = cli.read<Options>("explain-tariff") catch e { return cli.report(e) }
  run(options) catch failure {
    io.print_error("explain-tariff: {printf.replace_control_chars(failure.message)}")
    return failure.exit_code
  }

  0
}
