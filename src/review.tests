import ./samples { Sample, choices_xml, listed, outcome_xml, text_box }

// Returns the verdict, and then the findings.
fn judged(sample: Sample) -> List<Text> {
  review = check(sample.xml())
  [Text(review.verdict().name)] + listed(review.found)
}

fn out_of_reach(declared: Str, top: Str) -> Text {
  "6 error: the declared maximum is out of reach: {declared}, but the best possible score is {top}"
}

test "a maximum that can be earned is sound" { expect judged(Sample {}) == ["sound"] }

test "a bound, a limit or a forced penalty puts the maximum out of reach" {
  expect judged(Sample { bounds: "upperBound='2.5'" })
    == ["faulty", out_of_reach("normalMaximum is 3", "2.5")]
  expect judged(Sample { correct: [], body: choices_xml("choiceInteraction", "") })
    == ["faulty", out_of_reach("normalMaximum is 3", "2")]
  all_three = choices_xml("choiceInteraction", "minChoices='3' maxChoices='3'")
  expect judged(Sample { correct: [], bounds: "defaultValue='-4'", body: all_three })
    == ["faulty", out_of_reach("normalMaximum is 3", "-1")]
}

test "match_correct awards one point, whatever is declared" {
  expect judged(Sample { entries: [], template: "match_correct" })
    == ["faulty", out_of_reach("normalMaximum is 3", "1")]
}

test "a template replaces SCORE's default" {
  expect judged(Sample { outcomes: outcome_xml("SCORE", "normalMaximum='3'", "-9") }) == ["sound"]
}

test "each declared maximum is checked" {
  outcomes = Sample {}.outcomes + outcome_xml("MAXSCORE", default: "3.000000001")
  expect judged(Sample { outcomes }) == ["faulty", out_of_reach("MAXSCORE is 3.000000001", "3")]
}

test "a text box holds one answer, so its keys don't add up" {
  sample = Sample { cardinality: "single", base_type: "string", correct: ["B"], body: text_box }
  expect judged(sample) == ["faulty", out_of_reach("normalMaximum is 3", "2")]
}

test "a key with a line separator can't be typed, so its points are out of reach" {
  key = "New{each("\u{2028}", "\u{2029}")}York"
  sample = Sample {
    cardinality: "single",
    base_type: "string",
    correct: [],
    entries: ["mapKey='{key}' mappedValue='3'"],
    body: text_box,
  }

  expect judged(sample) == [
    "faulty",
    "4 error: the key \"{key}\" has a line break or another control character, which can't be typed",
    out_of_reach("normalMaximum is 3", "0"),
  ]
}

test "a correct answer has to fit the limits" {
  expect judged(Sample { correct: ["A", "B", "C"] })
    == ["faulty", "3 error: the correct answer has 3 values, but a student can give at most 2"]
  ordering = Sample {
    cardinality: "ordered",
    correct: ["A"],
    body: choices_xml("orderInteraction", ""),
  }

  expect judged(ordering) == [
    "faulty",
    "3 error: the correct answer has 1 value, but a student has to give at least 3",
    "4 warning: this mapping gives the same points for any order",
  ]
}

test "what's odd but valid is a warning" {
  expect judged(Sample { correct: ["A"] })
    == ["sound", "3 warning: the correct answer earns 1 point, but another earns 3"]
  expect judged(Sample { outcomes: outcome_xml("SCORE", "normalMaximum='2'") }) == [
    "sound",
    "6 warning: a student can pass the declared maximum: normalMaximum is 2, but the best possible score is 3",
  ]
  expect judged(Sample { outcomes: outcome_xml("SCORE"), bounds: "upperBound='4'" })
    == ["sound", "4 warning: upperBound is 4, but the best possible score is 3"]
  expect judged(Sample { outcomes: outcome_xml("SCORE"), bounds: "upperBound='0'" })
    == ["sound", "4 warning: no answer gains any points: the best possible score is 0"]
}

test "a giveaway gets its warning only in a file with a key" {
  sample = each(
    Sample { body: choices_xml("choiceInteraction", "maxChoices='3'") },
    Sample { cardinality: "ordered", correct: [], body: choices_xml("orderInteraction", "") },
  )
  expect judged(sample) is ["sound", only] and only.starts_with("4 warning: ")
  expect judged(Sample { ..sample, outcomes: sample.outcomes + outcome_xml("BONUS") })
    == ["unchecked", "6 unchecked: the outcome BONUS is outside the supported subset"]
}

test "a maximum that can be passed, but never earned exactly, is only a warning" {
  entries: List<Text> = ["mapKey='A' mappedValue='3'"]
  expect judged(Sample { entries, outcomes: outcome_xml("SCORE", "normalMaximum='2'") }) == [
    "sound",
    "6 warning: a student can pass the declared maximum: normalMaximum is 2, but the best possible score is 3",
  ]
}

test "an integer SCORE or MAXSCORE isn't held to 32 bits" {
  outcomes = outcome_xml("SCORE") + outcome_xml("MAXSCORE", default: "5000000000")
  entries: List<Text> = ["mapKey='A' mappedValue='5000000000'"]
  expect judged(Sample { entries, outcomes: outcomes.replace("float", "integer") }) == ["sound"]
}

test "a mistake outranks what's unchecked" {
  expect judged(Sample { template: "custom" })[0] == "unchecked"
  expect judged(Sample { template: "custom", correct: ["Z"] })[0] == "faulty"
}

// The reader gives up silently on these, and relies on the structure check to have said why.
test "a part that's missing, repeated or unreadable is reported at its line" {
  (written, damaged, line) = each(
    ("<responseDeclaration identifier='RESPONSE'", "<responseDeclaration", 2),
    (" cardinality='multiple'", "", 2),
    ("'multiple'", "'many'", 2),
    (" baseType='identifier'", "", 2),
    ("</mapping>", "</mapping><mapping><mapEntry mapKey='C' mappedValue='9'/></mapping>", 4),
    ("mapKey='B'", "", 4),
    ("mappedValue='2'", "", 4),
    ("<mapping ", "<mapping upperBound=''", 4),
    (" identifier='SCORE'", "", 6),
    (" baseType='float'", "", 6),
    (" responseIdentifier='RESPONSE'", "", 7),
    ("maxChoices='2'", "maxChoices='-1'", 7),
    (" identifier='C'", "", 7),
    ("</itemBody>", "</itemBody><responseProcessing/>", 8),
  )
  review = check(Sample {}.xml().replace(written, damaged))
  expect review.key is none and review.verdict() == :faulty
  expect review.found.all.map(finding => finding.line) == [line]
}

test "so is one that the scoring doesn't read, but the key stays" {
  (written, damaged, line) = each(
    ("<value>A</value><value>B</value>", "", 3),
    (
      "</correctResponse>",
      "</correctResponse><correctResponse><value>C</value></correctResponse>",
      3,
    ),
    ("mappedValue='2'", "mappedValue='2' caseSensitive='no'", 4),
    ("normalMaximum='3'", "normalMaximum='three'", 6),
    ("</outcomeDeclaration>", "<defaultValue/></outcomeDeclaration>", 6),
  )
  review = check(Sample {}.xml().replace(written, damaged))
  expect review.key?.total == 3 * points.one_point and review.verdict() == :faulty
  expect review.found.all.map(finding => finding.line) == [line]
}

test "a default that's too precise is unchecked, even where the scoring doesn't read it" {
  outcomes = each(
    outcome_xml("SCORE", default: "1e-10"),
    outcome_xml("SCORE") + outcome_xml("MAXSCORE", default: "1e-10"),
  )
  review = check(Sample { outcomes }.xml())
  expect review.key is none and review.verdict() == :unchecked
}

test "markup inside a value is unchecked, and not read as its text" {
  expect judged(Sample { correct: ["<b>A</b>"] })
    == ["unchecked", "3 unchecked: <b> inside <value> is outside the supported subset"]
}

test "the total adds up each part's best score, however large" {
  sample = Sample { correct: [], entries: ["mapKey='B' mappedValue='9e9'"] }
  large = check(sample.xml()).key?.item else panic("the sample has a key")
  small = check(Sample {}.xml()).key?.item else panic("the sample has a key")
  key = Key.new(Item { ..small, has_rules: true, parts: large.parts + small.parts + large.parts })
  expect key.bests.map(top => top.answer.join(" ")) == ["B", "A B", "B"]
  expect points.show(key.total) == "18000000003"
}
