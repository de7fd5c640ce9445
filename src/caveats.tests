import json
import random { Rng }
import ./printed { bill_of, report_of, warnings_in }
import ./samples { element }
import ./session_json
import ./tariff_json

// The session lasts from 16:00 to 19:00 UTC.
fn warnings_for(elements: [Text], more: Str = "") -> List<Text> {
  report_warnings(
    tariff_json.parse(samples.tariff(elements, more)),
    session_json.parse(samples.evening()),
  )
}

fn warnings_with(members: Str) -> List<Text> { warnings_for([element("FLAT", "1")], ", {members}") }

test "a session has to lie within the tariff's validity, which is in UTC" {
  expect warnings_with(
    `"start_date_time": "2027-01-08T16:00:00Z", "end_date_time": "2027-01-08T19:00:00"`
  ).is_empty()
  expect warnings_with(`"start_date_time": "2027-01-08T16:00:01"`)
    == ["the session begins before the tariff's start_date_time, so another tariff may apply"]
  expect warnings_with(`"end_date_time": "2027-01-08T18:59:59.5Z"`)
    == ["the session ends after the tariff's end_date_time, so another tariff may apply"]
  expect warnings_with(`"end_date_time": "soon"`) fails json.Error { path: "end_date_time", .. }
}

test "a limit on the total is pointed out" {
  expect warnings_with(each(`"min_price": {"excl_vat": 1}`, `"max_price": {"excl_vat": 9}`))
    == ["the tariff's min_price or max_price may change the total, and is left out"]
}

test "so are two prices for one dimension, and empty hours" {
  expect warnings_for([
    element("TIME", "1", `"start_time": "00:00", "end_time": "00:00"`),
    element("TIME", "1", `"start_time": "10:00", "end_time": "10:00"`),
    `{"price_components": [{"type": "TIME", "price": 1}, {"type": "TIME", "price": 2}]}`,
  ])
    == [
      "element 2 has the same start_time and end_time, which is read as never",
      "element 3 has more than one TIME price, and only the first is used",
    ]
}

// Names that are misspelled, or only right in some places, as they're written in JSON and as a
// warning shows them.
const stray_names: [(Str, Str)] = [
  ("restriction", "restriction"),
  ("Restrictions", "Restrictions"),
  ("restrictions ", "restrictions "),
  ("price_component", "price_component"),
  ("max_kwh", "max_kwh"),
  ("currency", "currency"),
  ("restrictions", "restrictions"),
  ("type", "type"),
  ("vat", "vat"),
  ("VAT", "VAT"),
  ("incl_vat", "incl_vat"),
  ("maxPrice", "maxPrice"),
  ("", ""),
  (`pri\u00e9`, "prié"),
  (`a\nb\u001b[0m\u202e`, "a\u{FFFD}b\u{FFFD}[0m\u{FFFD}"),
]

const stray_values: [Str] = ["null", "false", "0", `""`, "[]", `{}`, `{"max_kwh": 5}`]

// Some JSON with stray fields, the same without them, and the warnings that they should get.
data Written { json: Text, clean: Text, warnings: List<Text> = [] }

fn plain(value: Str) -> Written { Written { json: value, clean: value } }

fn or_null(edit rng: Rng, take value: Written) -> Written {
  if rng.below(3) == 0 { plain("null") } else { value }
}

fn array(items: [Written]) -> Written {
  Written {
    json: "[{items.map(item => item.json).join(", ")}]",
    clean: "[{items.map(item => item.clean).join(", ")}]",
    warnings: items.flat_map(item => item.warnings),
  }
}

// An object with all of the fields that it knows and some others, in any order. Its warnings are
// only for its own fields.
fn object(edit rng: Rng, known: [(Str, Written)], owner: Str, place: Str = "") -> Written {
  // Each member comes with its warning, if it should have one.
  var members = List<(Text, Text?)>()
  for (name, value) in known { members.push(("\"{name}\": {value.json}", none)) }
  for (written, shown) in stray_names {
    if known.any(member => member.0 == written) or rng.below(4) > 0 { continue }
    members.push(
      (
        "\"{written}\": {stray_values[rng.below(stray_values.size)]}",
        "{owner} has an unknown field \"{shown}\"{place}, which is ignored",
      )
    )
  }

  rng.shuffle(edit members)
  Written {
    json: "\{{members.map(member => member.0).join(", ")}}",
    clean: "\{{known.map(((name, value)) => "\"{name}\": {value.clean}").join(", ")}}",
    warnings: members.filter_map(member => member.1),
  }
}

fn draw_component(edit rng: Rng, owner: Str, kind: Str) -> Written {
  known = [
    ("type", plain("\"{kind}\"")),
    ("price", plain("{rng.below(9)}")),
    ("vat", or_null(edit rng, plain("21"))),
    ("step_size", or_null(edit rng, plain("7000"))),
  ]

  object(edit rng, known, owner, " in its {kind} price")
}

fn draw_element(edit rng: Rng, owner: Str) -> Written {
  all_kinds = ["ENERGY", "TIME", "PARKING_TIME", "FLAT"]
  kinds = List.filled_by(1 + rng.below(2), _ => all_kinds[rng.below(4)])
  components = array(kinds.map(kind => draw_component(edit rng, owner, kind)))
  var first = List<Text>(), hours = "null"
  if kinds.size == 2 and kinds[0] == kinds[1] {
    first.push("{owner} has more than one {kinds[0]} price, and only the first is used")
  }

  if rng.below(2) == 0 {
    hours = `{"start_time": "10:00", "end_time": "10:00"}`
    first.push("{owner} has the same start_time and end_time, which is read as never")
  }

  own = object(edit rng, [("price_components", components), ("restrictions", plain(hours))], owner)
  Written { ..own, warnings: first + own.warnings + components.warnings }
}

fn draw_limit(edit rng: Rng, name: Str, amount: Str) -> Written {
  known = [("excl_vat", plain(amount)), ("incl_vat", or_null(edit rng, plain(amount)))]
  limit = object(edit rng, known, "the tariff's {name}")
  or_null(edit rng, limit)
}

fn draw_tariff(edit rng: Rng, is_for_bill: Bool) -> Written {
  elements = array(List.filled_by(1 + rng.below(4), i => draw_element(edit rng, "element {i + 1}")))
  low = draw_limit(edit rng, "min_price", "20")
  high = draw_limit(edit rng, "max_price", "90")
  known = [
    ("country_code", plain(`"NL"`)),
    ("party_id", plain(`"EXA"`)),
    ("id", plain(`"7"`)),
    ("currency", plain(`"EUR"`)),
    ("type", plain(`"REGULAR"`)),
    ("tariff_alt_text", plain(`[{"language": "en", "text": "Night saver"}]`)),
    ("tariff_alt_url", plain("null")),
    ("min_price", low),
    ("max_price", high),
    ("elements", elements),
    ("start_date_time", plain(`"2027-01-01T00:00:00Z"`)),
    ("end_date_time", plain(`"2027-01-02T00:00:00Z"`)),
    ("energy_mix", plain(`{"is_green_energy": true}`)),
    ("last_updated", plain(`"2027-01-01T00:00:00Z"`)),
  ]

  own = object(edit rng, known, "the tariff")
  var expected: List<Text> = [
    "the session ends after the tariff's end_date_time, so another tariff may apply",
  ]
  if not is_for_bill and (low.json != "null" or high.json != "null") {
    expected.push("the tariff's min_price or max_price may change the total, and is left out")
  }

  expected.extend(own.warnings)
  if is_for_bill { expected.extend(low.warnings + high.warnings) }
  Written { ..own, warnings: expected + elements.warnings }
}

// The warnings, and the report or the bill from the blank line that follows them.
fn explained(tariff: Str, is_for_bill: Bool) -> (List<Text>, Text) {
  output = if is_for_bill {
    bill_of(tariff, samples.evening(), is_brief: false)
  } else {
    report_of(tariff, samples.evening(), is_brief: false)
  }

  (warnings_in(output), copy (output.cut_text("\n\n").1 else panic("there's a section")))
}

test "each field, at any level, is either known or warned of and ignored, in the order written" {
  var rng = random.new(u64(each(0..300)))
  is_for_bill = each(false, true)
  written = draw_tariff(edit rng, is_for_bill)
  (warnings, rest) = explained(written.json, is_for_bill)
  expect warnings == written.warnings
  expect rest == explained(written.clean, is_for_bill).1
}
