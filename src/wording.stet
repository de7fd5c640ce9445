// How the report and the bill write numbers, names, prices and reasons.

import decimal
import printf
import time
import ./amounts { amount_places }
import ./reasons { Finding }
import ./restrictions { Quantity, Restriction, SecondOfDay, Verdict }
import ./tariffs { Dimension, Outcome, Tariff }

pub fn amount(units: Int) -> Text { decimal.text(units, amount_places).without_trailing_zeros() }

pub fn duration(seconds: Int) -> Text {
  parts = [(seconds / 3600, "h"), (seconds / 60 % 60, "m"), (seconds % 60, "s")]
  shown = parts.filter(part => part.0 > 0).map(((count, unit)) => "{count}{unit}")
  if shown.is_empty() { "0s" } else { shown.join(" ") }
}

// People count elements from 1.
pub fn element(position: Size) -> Text { "element {position + 1}" }

// A name from the tariff, which may have any characters.
pub fn quoted(name: Str) -> Text { "\"{printf.replace_control_chars(name)}\"" }

pub fn outcome(tariff: Tariff, dimension: Dimension, found: Outcome) -> Text {
  match found {
    :priced(position) => price_from(tariff, dimension, position)
    :undecided(doubtful, fallback) => {
      var choices = doubtful.map(position => {
        "{price(tariff, dimension, position)} if {element(position)} applies"
      })

      match fallback {
        :element(position) => choices.push(price_from(tariff, dimension, position))
        :unpriced => choices.push("unpriced")
        :not_needed => {}
      }

      "Undecided: {choices.join(", or else ")}"
    }
    :unpriced => "Unpriced"
  }
}

pub fn price_from(tariff: Tariff, dimension: Dimension, position: Size) -> Text {
  "{price(tariff, dimension, position)}, from {element(position)}"
}

fn price(tariff: Tariff, dimension: Dimension, position: Size) -> Text {
  component =
    tariff.elements[position].components[tariff.find_winning_component(dimension, position)]
  "{component.price} {currency(tariff)} {dimension.unit}"
}

pub fn currency(tariff: Tariff) -> Text { printf.replace_control_chars(tariff.currency) }

pub fn finding(found: Finding) -> Text {
  why = match found.reason {
    :ruled_out(unmet) => "doesn't apply: {clauses(unmet, :unmet, ", and ")}"
    :ruled_out_in_turn(unmet) =>
      "doesn't apply: at each moment, either {clauses(unmet, :unmet, ", or ")}"
    :cannot_win => "can't win at any current"
    :applies([]) => "applies: it has no restrictions"
    :applies(met) => "applies: {clauses(met, :met, ", and ")}"
    :may_apply([], unknown) => "may apply, but {clauses(unknown, :unknown, ", and ")}"
    :may_apply(met, unknown) =>
      "may apply: {clauses(met, :met, ", and ")}, but {clauses(unknown, :unknown, ", and ")}"
    :applies_otherwise([]) => "applies otherwise: it has no restrictions"
    :applies_otherwise(met) => "applies otherwise: {clauses(met, :met, ", and ")}"
    :outranked => "matches for some or all of this stretch, but comes later in the list"
  }

  "{element(found.position)} {why}"
}

fn clauses(listed: [Restriction], verdict: Verdict, separator: Str) -> Text {
  listed.map(restriction => clause(restriction, verdict)).join(separator)
}

// Says what is so of the session when the restriction has this verdict.
fn clause(restriction: Restriction, verdict: Verdict) -> Text {
  is_met = verdict == :met
  match restriction {
    :hours(start, end) =>
      "the time is {if is_met { "within" } else { "outside" }} {hours(start, end)}"
    :weekdays(days) =>
      "the day {if is_met { "is" } else { "isn't" }} {alternatives(days.map(day => day.title))}"
    :at_least(quantity, _) if verdict == :unknown => not_given(quantity, quantity.lower_name)
    :below(quantity, _) if verdict == :unknown => not_given(quantity, quantity.upper_name)
    :at_least(quantity, limit) => comparison(quantity, limit, is_below: not is_met)
    :below(quantity, limit) => comparison(quantity, limit, is_below: is_met)
    :reservation => "it prices a reservation"
    :unsupported(name) => "its restriction {quoted(name)} isn't supported"
  }
}

fn not_given(quantity: Quantity, field: Str) -> Text {
  "the timeline doesn't give the {quantity} that {field} needs"
}

fn comparison(quantity: Quantity, limit: Int, is_below: Bool) -> Text {
  side = if is_below { "under" } else { "at least" }
  match quantity {
    :date => "the date is {if is_below { "before" } else { "on or after" }} {time.Date.from_day_number(limit)}"
    :energy => "the energy used is {side} {amount(limit)} kWh"
    :duration => "the session has lasted {side} {duration(limit)}"
    :power => "the power is {side} {amount(limit)} kW"
    :current => "the current is {side} {amount(limit)} A"
  }
}

fn hours(start: SecondOfDay, end: SecondOfDay) -> Text {
  "{clock(start)}-{if end == 0 { "24:00" } else { clock(end) }}"
}

fn clock(second: SecondOfDay) -> Text {
  "{(second / 3600).zero_pad(2)}:{(second / 60 % 60).zero_pad(2)}"
}

// As in "Friday, Saturday or Sunday".
fn alternatives(words: [Str]) -> Text {
  if words.size < 2 { return words.join("") }
  "{words[..words.size - 1].join(", ")} or {words[words.size - 1]}"
}
