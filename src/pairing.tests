// Tests how interactions, declarations and rules are matched up by their response's name.
import ./samples {
  Multipart, Sample, body_xml, capital_report, correct_xml, findings_and_total, gap, gap_response,
  match_rule, on_lines, outcome_xml, outside, processing_xml, replaced, report_without_key,
  response_xml, score_xml, worked_report,
}

test "under a template, the names have to match up" {
  sound = Sample {}.xml()
  expect findings_and_total(sound.replace("RESPONSE", "R1"))
    == ["2 error: the template only scores a response named RESPONSE, and not R1"]
  expect findings_and_total(
    sound.replace("responseIdentifier='RESPONSE'", "responseIdentifier='R1'")
  )
    == [
      "2 unchecked: the response RESPONSE, which no interaction uses, is outside the supported subset",
      "7 error: the response R1 isn't declared",
    ]
  second = "<responseDeclaration identifier='RESPONSE' cardinality='single'/>"
  expect findings_and_total(Sample { outcomes: second + outcome_xml("SCORE") }.xml())
    == ["6 error: the response RESPONSE is declared twice"]
}

test "with rules, the names have to match up" {
  sound = Multipart { outcomes: outcome_xml("SCORE") }.xml()
  expect findings_and_total(replaced(sound, "responseIdentifier='G2'", "responseIdentifier='G1'"))
    == [
      outside(3, "the response G2, which no interaction uses,"),
      "6 error: another interaction already uses the response G1",
    ]
  expect findings_and_total(replaced(sound, gap_response("G1"), ""))
    == ["5 error: the response G1 isn't declared", "7 error: the response G1 isn't declared"]
  expect findings_and_total(
    replaced(sound, gap_response("G1"), gap_response("G1") + gap_response("G1"))
  ) == ["2 error: the response G1 is declared twice"]
  expect findings_and_total(replaced(sound, gap("G2"), ""))
    == [outside(3, "the response G2, which no interaction uses,")]
  expect findings_and_total(replaced(sound, "G1", "RESPONSE")) == ["total 3"]

  name = each("SCORE", "MAXSCORE")
  expect findings_and_total(replaced(sound, "G1", name))
    == ["2 error: {name} names an outcome, so it can't also name a response"]
}

test "a response can't be named like a built-in variable" {
  expect worked_report("Flight", [
    gap_response("duration", "90").replace("string", "integer"),
    score_xml(1),
    body_xml(on_lines([gap("duration")])),
    processing_xml(match_rule("duration", "1", "integer")),
  ])
    == report_without_key("FAULTY", [
      "2: error: duration is a built-in variable, so it can't also name a response",
    ])
}

// Returns the report of a question whose first part has lost one of its two names.
fn france(without: Str) -> Text {
  lines: List<Text> = [
    gap_response("CITY", "Paris"),
    gap_response("YEAR", "17x9").replace("string", "integer"),
    score_xml(2),
    body_xml(on_lines([gap("CITY"), gap("YEAR")])),
  ]
  worked_report(
    "France",
    lines.map(line => line.replace(without, ""))
      + [processing_xml(match_rule("CITY", "1", "integer") + match_rule("YEAR", "1", "integer"))],
  )
}

test "a missing name doesn't hide another part's mistake" {
  wrong_year = "3: error: the correct value \"17x9\" isn't a 32-bit integer"
  expect france(without: " responseIdentifier='CITY'") == report_without_key("FAULTY", [
    wrong_year,
    "6: error: <textEntryInteraction> needs the attribute responseIdentifier",
  ])
  expect france(without: " identifier='CITY'") == report_without_key("FAULTY", [
    "2: error: <responseDeclaration> needs the attribute identifier",
    wrong_year,
  ])
}

// A part whose correct value is a mistake.
data Unsound { is_declaration_named: Bool, is_box_named: Bool, has_rule: Bool }

test "whichever names are missing, each part that has both of its own is checked" (
  parts: [Unsound; 3],
) {
  var sample = Multipart { outcomes: outcome_xml("SCORE"), responses: [], body: [], rules: [] }
  var in_responses = List<Text>(), in_body = List<Text>()
  has_all_names = parts.all(drawn => drawn.is_declaration_named and drawn.is_box_named)
  for at, drawn in parts {
    name = "G{at}"
    var declaration = gap_response(name).replace("string", "integer"), box = gap(name)
    if not drawn.is_declaration_named {
      declaration = declaration.replace(" identifier='{name}'", "")
      in_responses.push("{2 + at} error: <responseDeclaration> needs the attribute identifier")
    } else if drawn.is_box_named {
      in_responses.push("{2 + at} error: the correct value \"x\" isn't a 32-bit integer")
    }

    if not drawn.is_box_named {
      box = box.replace(" responseIdentifier='{name}'", "")
      in_body.push("{6 + at} error: <textEntryInteraction> needs the attribute responseIdentifier")
    }

    if at == 0 or drawn.has_rule {
      sample.rules.push(match_rule(name))
    } else if has_all_names {
      in_body.push("{6 + at} warning: no rule scores the response {name}")
    }

    sample.responses.push(declaration)
    sample.body.push(box)
  }

  expect findings_and_total(sample.xml())
    == in_responses + in_body + if has_all_names { ["total 0"] } else { List<Text>() }
}

test "a missing name doesn't hide a mistake in the names that are there" {
  unnamed = "<p><textEntryInteraction/></p>"
  sample = Multipart {
    responses: [gap_response("duration"), gap_response("G2"), gap_response("G2")],
    body: [unnamed, gap("G2"), gap("G2")],
  }

  expect findings_and_total(sample.xml()) == [
    "2 error: duration is a built-in variable, so it can't also name a response",
    "3 error: the rule for G2 needs a <mapping>",
    "4 error: the response G2 is declared twice",
    "6 error: <textEntryInteraction> needs the attribute responseIdentifier",
    "8 error: another interaction already uses the response G2",
  ]
}

test "a declaration with no name loses the key, but hides nothing in the template's response" {
  spare = each("", "<responseDeclaration identifier='SPARE' cardinality='single'/>")
  (beside, line) = each(("<responseDeclaration", 2), ("<outcomeDeclaration", 6))
  text = Sample { correct: ["Z"] }.xml()
    .replace(beside, "{spare}<responseDeclaration cardinality='single'/>{beside}")
  unnamed = "error: <responseDeclaration> needs the attribute identifier"
  wrong = "error: the correct value \"Z\" isn't one of the choices"
  expect findings_and_total(text) == ["{line} {unnamed}", "3 {wrong}"].sorted()
}

test "nor does it hide a bad integer, or get a response beside it called unused" {
  expect capital_report([
    response_xml("RESPONSE", "single", "integer", correct_xml(["17x9"])),
    gap_response("SPARE", ""),
    "<responseDeclaration cardinality='single' baseType='string'/>",
    outcome_xml("SCORE"),
  ])
    == report_without_key("FAULTY", [
      "2: error: the correct value \"17x9\" isn't a 32-bit integer",
      "4: error: <responseDeclaration> needs the attribute identifier",
    ])
}

test "under a template, each spare declaration is unused, until the response is declared twice" {
  declarations = ["SPARE", "RESPONSE", "SPARE", "RESPONSE", "LATE"].map(name => gap_response(name))
  unused = "the response SPARE, which no interaction uses, is outside the supported subset"
  expect capital_report(declarations + [outcome_xml("SCORE")]) == report_without_key("FAULTY", [
    "2: unchecked: {unused}",
    "4: unchecked: {unused}",
    "5: error: the response RESPONSE is declared twice",
  ])
}

test "on one line, the findings about a part's names come between the other parts' findings" {
  sample = Multipart {
    responses: [gap_response("SPARE"), gap_response("G1", ""), gap_response("SCORE", "")],
    body: [gap("G1"), gap("G2"), gap("G1"), gap("SCORE")],
    rules: [match_rule("G3"), match_rule("G1"), match_rule("SCORE")],
  }

  expect findings_and_total(sample.xml().replace("\n", "")) == [
    "1 error: the rule for G1 needs a <correctResponse>",
    "1 warning: no rule scores the response G2",
    "1 error: the response G2 isn't declared",
    "1 error: another interaction already uses the response G1",
    "1 error: the rule for SCORE needs a <correctResponse>",
    outside(1, "the response SPARE, which no interaction uses,"),
    "1 error: SCORE names an outcome, so it can't also name a response",
    "1 error: the response G3 isn't declared",
  ]
}
