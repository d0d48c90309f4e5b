import ./review
import ./samples {
  Multipart, choices_xml, findings_and_total, gap, gap_response, mapping_rule, match_rule,
  outcome_xml, outside, replaced,
}

fn judged(sample: Multipart) -> List<Text> { findings_and_total(sample.xml()) }

// The sample, without a maximum for a change to fall short of.
fn open_ended() -> Multipart { Multipart { outcomes: outcome_xml("SCORE") } }

fn changed(written: Str, replacement: Str) -> List<Text> {
  findings_and_total(replaced(open_ended().xml(), written, replacement))
}

test "the parts are in the body's order, whatever the order of responses and rules" {
  var sample = Multipart { body: [gap("G2"), gap("G1")] }
  if each(false, true) { sample.responses.reverse() }
  if each(false, true) { sample.rules.reverse() }
  expect judged(sample) == ["total 3"]
  key = review.check(sample.xml()).key else panic("it's sound")
  expect key.item.parts.map(read => read.response) == ["G2", "G1"]
}

test "rules start from SCORE's default" {
  outcomes = outcome_xml("SCORE", "normalMinimum='0'", default: "-3.5")
  expect judged(Multipart { outcomes }) == [
    "4 error: the declared minimum is out of reach: normalMinimum is 0, but the best possible score is -0.5",
    "total -0.5",
  ]
}

test "a part that no rule scores earns nothing, and needs no correct answer" {
  responses: List<Text> = [gap_response("G1"), gap_response("G2", "", "2")]
  expect judged(Multipart { ..open_ended(), responses, rules: [match_rule("G1")] })
    == ["6 warning: no rule scores the response G2", "total 1"]
}

test "an unchecked rule hides that warning, but not a part's mistake" {
  second = each(match_rule("G2", "0"), match_rule("G1"), match_rule("G2", gap("G9")))
  responses: List<Text> = [gap_response("G1", "a&#10;b"), gap_response("G2")]
  expect judged(Multipart { responses, rules: [match_rule("G1"), second] }) == [
    "2 error: the correct value \"a\nb\" has a line break or another control character, which can't be typed",
    outside(8, "this response rule"),
  ]
}

test "another kind of rule is unchecked, and a bad condition beside it still gets its finding" {
  expect judged(Multipart { rules: ["<exitResponse/>", match_rule("G1", "0")] })
    == [outside(7, "<exitResponse> inside <responseProcessing>"), outside(8, "this response rule")]
}

test "a rule needs what its template does" {
  expect changed(gap_response("G1"), gap_response("G1", ""))
    == ["2 error: the rule for G1 needs a <correctResponse>", "total 2"]
  expect changed(match_rule("G1"), mapping_rule("G1"))
    == ["2 error: the rule for G1 needs a <mapping>"]
  expect changed(mapping_rule("G2"), match_rule("G2"))
    == ["3 warning: the rule for G2 ignores this mapping", "total 2"]
}

test "with no maximum, a mapping is judged by its own part's best score" {
  expect changed("<mapping ", "<mapping upperBound='3'")
    == ["3 warning: upperBound is 3, but the best possible score is 2", "total 3"]
  expect changed("mappedValue='2'", "mappedValue='0'")
    == ["3 warning: no answer gains any points: the best possible score is 0", "total 1"]
}

test "an integer SCORE can't take a fraction from a rule, or from a mapping that's used" {
  whole = Multipart { outcomes: outcome_xml("SCORE").replace("float", "integer") }
  fraction = "a fraction of a point with an integer SCORE"
  expect judged(Multipart { ..whole, rules: [match_rule("G1", "2.0"), mapping_rule("G2")] })
    == ["total 4"]
  expect judged(Multipart { ..whole, rules: [match_rule("G1", "0.5")] })
    == ["6 warning: no rule scores the response G2", outside(7, fraction)]

  halves = Multipart { ..whole, responses: [gap_response("G1"), gap_response("G2", worth: "0.5")] }
  expect judged(halves) == [outside(3, fraction)]
  expect judged(Multipart { ..halves, rules: [match_rule("G1"), match_rule("G2")] })
    == ["3 warning: the rule for G2 ignores this mapping", "total 2"]
}

test "one part's trouble takes the whole key, but hides no other's" {
  responses: List<Text> = [
    gap_response("G1").replace("string", "float"),
    gap_response("G2").replace("single", "multiple"),
  ]
  expect judged(Multipart { responses, outcomes: "" }) == [
    "1 error: the rules set an outcome named SCORE, but none is declared",
    outside(2, "text entry of a float"),
    "3 error: cardinality is multiple, but <textEntryInteraction> needs single",
  ]
}

test "what leaves the scoring unknown gets one finding, and no key" {
  nested = choices_xml("choiceInteraction", "").replace("Option B", "\n{gap("G2")}")
  expect judged(Multipart { body: [nested] }) == [outside(6, "an interaction inside another")]
  expect judged(Multipart { body: [] }) == [outside(1, "a question with no interaction")]
  expect changed("title=", "adaptive='true' title=") == [outside(1, "an adaptive question")]
  expect changed("</responseProcessing>", "</responseProcessing><responseProcessing/>")
    == ["8 error: <assessmentItem> can have only one <responseProcessing>"]
  expect changed(" responseIdentifier='G2'", "")
    == ["6 error: <textEntryInteraction> needs the attribute responseIdentifier"]
  expect judged(Multipart {
    outcomes: outcome_xml("SCORE") + outcome_xml("MAXSCORE", "masteryValue='1'"),
  }) == [outside(4, "masteryValue on MAXSCORE")]
}

// Two choice interactions, on lines 5 and 6, whose correct answers are A and B.
fn with_choices(first: [Text], second: [Text]) -> Multipart {
  Multipart {
    ..open_ended(),
    responses: [gap_response("G1", "A"), gap_response("G2", "B")].map(
      declaration => declaration.replace("string", "identifier")
    ),
    body: [
      choices_xml("choiceInteraction", "", first).replace_first("RESPONSE", "G1"),
      choices_xml("choiceInteraction", "", second).replace_first("RESPONSE", "G2"),
    ],
    rules: [match_rule("G1"), match_rule("G2")],
  }
}

test "a choice can't be named like any variable, but the key stays" {
  name = each("G1", "G2", "SCORE", "MAXSCORE")
  expect judged(with_choices(["A", name], ["B"]))
    == ["5 error: {name} names a variable, so it can't also name a choice", "total 2"]
}

test "a built-in variable's name is refused only for a response, and only as QTI spells it" {
  name = each("duration", "numAttempts", "completionStatus")
  expect changed("G1", name)
    == ["2 error: {name} is a built-in variable, so it can't also name a response"]
  expect changed("G1", each(name.upper_ascii(), "completion_status")) == ["total 3"]
  expect judged(with_choices(["A", name], ["B"])) == ["total 2"]
}

test "RESPONSE can name a choice if it names no response" {
  expect judged(with_choices(["A", "RESPONSE"], ["B"])) == ["total 2"]
}

test "a choice can't be named like an earlier one, and the key stays unless they share a part" {
  repeated = "6 error: another choice already has the identifier C"
  expect judged(with_choices(["A", " C "], ["B", "C"])) == [repeated, "total 2"]
  expect judged(with_choices(["A"], ["B", "C", "C"])) == [repeated]

  unreadable = with_choices(["A", "C"], ["B", "C"]).xml().replace_first("single", "record")
  expect findings_and_total(unreadable) == [outside(2, "record cardinality"), repeated]
}
