import json
import random
import ./samples { element }
import ./session_json
import ./tariff_json

// The session lasts from 16:00 to 19:00 UTC.
fn warnings_for(elements: [Text], more: Str = "") -> List<Text> {
  warnings(tariff_json.parse(samples.tariff(elements, more)), session_json.parse(samples.evening()))
}

fn warnings_with(members: Str) -> List<Text> { warnings_for([element("FLAT", "1")], ", {members}") }

test "a session has to lie within the tariff's validity, which is in UTC" {
  expect warnings_with(
    `"start_date_time": "2027-01-08T16:00:00Z", "end_date_time": "2027-01-08T19:00:00"`
  ).is_empty()
  expect warnings_with(`"start_date_time": "2027-01-08T16:00:01"`)
    == ["the session begins before the tariff's start_date_time, so another tariff may apply"]
  expect warnings_with(`"end_date_time": "2027-01-08T18:59:59.5Z"`)
    == ["the session ends after the tariff's end_date_time, so another tariff may apply"]
  expect warnings_with(`"end_date_time": "soon"`) fails json.Error { path: "end_date_time", .. }
}

test "a limit on the total is pointed out" {
  expect warnings_with(each(`"min_price": {"excl_vat": 1}`, `"max_price": {"excl_vat": 9}`))
    == ["the tariff's min_price or max_price may change the total, and is left out"]
}

test "so are two prices for one dimension, and empty hours" {
  expect warnings_for([
    element("TIME", "1", `"start_time": "00:00", "end_time": "00:00"`),
    element("TIME", "1", `"start_time": "10:00", "end_time": "10:00"`),
    `{"price_components": [{"type": "TIME", "price": 1}, {"type": "TIME", "price": 2}]}`,
  ])
    == [
      "element 2 has the same start_time and end_time, which is read as never",
      "element 3 has more than one TIME price, and only the first is used",
    ]
}

// Names that OCPI doesn't give an element, as they're written in JSON and as a warning shows them.
const stray_names: [(Str, Str)] = [
  ("restriction", "restriction"),
  ("Restrictions", "Restrictions"),
  ("restrictions ", "restrictions "),
  ("price_component", "price_component"),
  ("max_kwh", "max_kwh"),
  ("currency", "currency"),
  ("", ""),
  (`pri\u00e9`, "prié"),
  (`a\nb\u001b[0m\u202e`, "a\u{FFFD}b\u{FFFD}[0m\u{FFFD}"),
]

const stray_values: [Str] = ["null", "false", "0", `""`, "[]", `{}`, `{"max_kwh": 5}`]

test "each field of an element is either used or warned of, in the order written" {
  var rng = random.new(u64(each(0..300)))
  var elements = List<Text>(), expected = List<Text>()
  for number in 1..=1 + rng.below(4) {
    // Each member comes with its warning, if it should have one.
    var members: List<(Text, Text?)> = [
      (`"price_components": [{"type": "TIME", "price": 1, "colour": "red"}]`, none),
    ]
    if rng.below(2) == 0 {
      members.push((`"restrictions": {"start_time": "10:00", "end_time": "10:00"}`, none))
      expected.push("element {number} has the same start_time and end_time, which is read as never")
    } else if rng.below(2) == 0 {
      members.push((`"restrictions": null`, none))
    }

    for (written, shown) in stray_names {
      if rng.below(3) > 0 { continue }
      members.push(
        (
          "\"{written}\": {stray_values[rng.below(stray_values.size)]}",
          "element {number} has an unknown field \"{shown}\", which is ignored",
        )
      )
    }

    rng.shuffle(edit members)
    elements.push("\{{members.map(member => member.0).join(", ")}}")
    expected.extend(members.filter_map(member => member.1))
  }

  expect warnings_for(elements, `, "operator_note": "new"`) == expected
}
