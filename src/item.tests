import ./question { Choices, Mapping, Question }
import ./samples { Sample, listed, mapping_rule, outcome_xml, text_box }

// Returns the findings, and then "read" if there's an item.
fn outcome(text: Str) -> List<Text> {
  var found = Findings {}
  item = parse(text, edit found)
  if item is none { listed(found) } else { listed(found) + ["read"] }
}

test "reads a whole question" {
  var found = Findings {}
  item = parse(Sample {}.xml(), edit found) else panic("the sample is sound")
  expect found.all == []
  [only] = item.parts else panic("a template scores one part")
  expect only.labels["C"] == "Option C"
  expect item.maximums == [Maximum { source: "normalMaximum", points: 3 * one_point, line: 6 }]
  expect only.question == Question {
    cardinality: :multiple,
    input: :choices(Choices { ids: ["A", "B", "C"], fewest: 0, most: 2 }),
    correct: ["A", "B"],
    scoring: :map_response(Mapping {
      by_key: Map.of_pairs([("A", one_point), ("B", 2 * one_point)]),
    }),
  }
}

test "bad XML is a mistake, and a DOCTYPE is unchecked" {
  expect outcome("\n<a>") == ["2 error: malformed XML: <a> is never closed"]
  expect outcome("<!DOCTYPE a>" + Sample {}.xml()) is [only] and only.starts_with("1 unchecked")
}

test "each template needs its own part of the declaration" {
  expect outcome(Sample { entries: [] }.xml())
    == ["2 error: the map_response template needs a <mapping>"]
  expect outcome(Sample { correct: [] }.xml()) == ["read"]
  expect outcome(Sample { correct: [], template: "match_correct" }.xml()) == [
    "2 error: the match_correct template needs a <correctResponse>",
    "4 warning: the match_correct template ignores this mapping",
    "read",
  ]
}

test "mistakes in different parts are reported together" {
  text =
    Sample { correct: ["Z"], bounds: "lowerBound='x'", outcomes: "" }.xml().replace("title='Q'", "")
  expect outcome(text).map(finding => finding.first_bytes(7))
    == ["1 error", "4 error", "3 error", "1 error"]
}

test "nothing is read from a question that's partly unsupported" {
  sound = Sample {}
  text = each(
    sound.xml().replace("title=", "adaptive='true' title="),
    sound.xml().replace(
      "<correctResponse>",
      "<defaultValue><value>A</value></defaultValue><correctResponse>",
    ),
    sound.xml().replace("identifier='B'", "identifier='B' templateIdentifier='T'"),
    sound.xml().replace("Option A", text_box),
    Sample { body: sound.body + text_box }.xml(),
    Sample { body: "<p>Nothing to do.</p>" }.xml(),
    Sample { outcomes: sound.outcomes + "<templateProcessing/>" }.xml(),
    Sample { outcomes: sound.outcomes + outcome_xml("BONUS") }.xml(),
    Sample {
      outcomes: sound.outcomes.replace("float", "integer"),
      bounds: "upperBound='2.5'",
    }.xml(),
    Sample { template: "custom" }.xml(),
  )
  expect outcome(text) is [only] and only.contains(" unchecked: ")
}

test "rules beside a template are unchecked, and then only their form is checked" {
  named = each("template", "templateLocation")
  text = Sample { correct: ["Z"] }.xml()
    .replace("template=", "{named}=")
    .replace(
      "map_response'/>",
      "map_response'>{mapping_rule("RESPONSE")}\n<responseCondition/></responseProcessing>",
    )
  expect outcome(text) == [
    "8 unchecked: a template beside response rules is outside the supported subset",
    "9 unchecked: this response rule is outside the supported subset",
  ]
}
