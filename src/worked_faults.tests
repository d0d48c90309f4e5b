// The owner's worked examples of questions with a mistake or a giveaway, each with its whole
// report.
import ./samples {
  body_xml, correct_xml, entry_xml, gap, gap_response, mapping_xml, match_rule, on_lines,
  outcome_xml, processing_xml, report_without_key, response_xml, score_xml, template_xml, text_box,
  worded_choices_xml, worked_report,
}

test "an outcome's view may be empty, but lists only readers" {
  readers = "author, candidate, proctor, scorer, testConstructor, tutor"
  (view, headlines) = each(
    (
      "marker",
      "FAULTY\nq.xml:3: error: view is \"marker\", but has to be one or more of {readers}",
    ),
    ("scorer tutor", "SOUND"),
    ("", "SOUND"),
  )
  expect worked_report("Capital", [
    gap_response("RESPONSE", "Oslo"),
    outcome_xml("SCORE", "normalMaximum='1' view='{view}'"),
    body_xml(on_lines([text_box])),
    template_xml("match_correct"),
  ]) == """
    q.xml: {headlines}
      Question: q, "Capital"
      Task:     Text entry, type a string
      Scoring:  1 point for the correct answer, and 0 for any other
      Correct:  "Oslo" (1 point)
      Best:     "Oslo" (1 point)
      Maximum:  1 (normalMaximum)

    """
}

fn noble_gases(penalty: Str, choices: [Text]) -> Text {
  worked_report("Gases", [
    response_xml("RESPONSE", "multiple", "identifier", on_lines([
      correct_xml(["He", "Ne", "Ar"]),
      mapping_xml(
        on_lines([entry_xml("He", "1"), entry_xml("Ne", "1"), entry_xml("Ar", "1")]),
        penalty,
      ),
    ])),
    score_xml(3),
    body_xml(on_lines([worded_choices_xml("choiceInteraction", "maxChoices='0'", choices)])),
    template_xml("map_response"),
  ])
}

test "ticking every choice gets a warning, unless it costs points or is the correct answer" {
  gases: List<Text> = ["He Helium", "N Nitrogen", "Ne Neon", "Ar Argon"]
  ending = """
      Correct:  He, Ne, Ar (3 points)
      Best:     He, Ne, Ar (3 points)
      Maximum:  3 (normalMaximum)

    """
  expect noble_gases("", gases) == """
    q.xml: SOUND
    q.xml:4: warning: ticking every choice earns the best score, 3 points
      Question: q, "Gases"
      Task:     Choice, pick up to 4 of 4
      Scoring:  the points below added up
        He  1  Helium
        N   0  Nitrogen
        Ne  1  Neon
        Ar  1  Argon
    {ending}
    """
  expect noble_gases("defaultValue='-1'", gases) == """
    q.xml: SOUND
      Question: q, "Gases"
      Task:     Choice, pick up to 4 of 4
      Scoring:  the points below added up
        He   1  Helium
        N   -1  Nitrogen
        Ne   1  Neon
        Ar   1  Argon
    {ending}
    """
  expect noble_gases("", ["He Helium", "Ne Neon", "Ar Argon"]) == """
    q.xml: SOUND
      Question: q, "Gases"
      Task:     Choice, pick up to 3 of 3
      Scoring:  the points below added up
        He  1  Helium
        Ne  1  Neon
        Ar  1  Argon
    {ending}
    """
}

test "an ordering that a mapping scores gets a warning" {
  expect worked_report("Planets", [
    response_xml("RESPONSE", "ordered", "identifier", on_lines([
      correct_xml(["M", "V", "E"]),
      mapping_xml(on_lines([entry_xml("M", "1"), entry_xml("V", "1"), entry_xml("E", "1")])),
    ])),
    score_xml(3),
    body_xml(on_lines([
      worded_choices_xml("orderInteraction", "", ["E Earth", "M Mercury", "V Venus"]),
    ])),
    template_xml("map_response"),
  ]) == """
    q.xml: SOUND
    q.xml:4: warning: this mapping gives the same points for any order
      Question: q, "Planets"
      Task:     Ordering, arrange 3 of 3
      Scoring:  the points below added up in any order
        E  1  Earth
        M  1  Mercury
        V  1  Venus
      Correct:  M then V then E (3 points)
      Best:     M then V then E (3 points)
      Maximum:  3 (normalMaximum)

    """
}

fn mapped_twice(scorer: Str) -> Text {
  worked_report("Capital", [
    response_xml("RESPONSE", "single", "string", on_lines([
      correct_xml(["Oslo"]),
      mapping_xml(on_lines([entry_xml("Oslo", "2"), entry_xml("Oslo", "1")])),
    ])),
    score_xml(2),
    body_xml(on_lines([text_box])),
    template_xml(scorer),
  ])
}

test "a key that's mapped twice loses the marking key only if the mapping is used" {
  expect mapped_twice("map_response")
    == report_without_key("FAULTY", ["6: error: the key \"Oslo\" is mapped twice"])
  expect mapped_twice("match_correct") == """
    q.xml: FAULTY
    q.xml:4: warning: the match_correct template ignores this mapping
    q.xml:6: error: the key "Oslo" is mapped twice
    q.xml:9: error: the declared maximum is out of reach: normalMaximum is 2, but the best possible score is 1
      Question: q, "Capital"
      Task:     Text entry, type a string
      Scoring:  1 point for the correct answer, and 0 for any other
      Correct:  "Oslo" (1 point)
      Best:     "Oslo" (1 point)
      Maximum:  2 (normalMaximum, OUT OF REACH)

    """
}

test "three mistakes that map_response never reads leave the key" {
  expect worked_report("Gases", [
    response_xml("RESPONSE", "multiple", "identifier", on_lines([
      "<correctResponse/>",
      mapping_xml(
        on_lines([entry_xml("He", "1", "caseSensitive='False'"), entry_xml("Ne", "1")]),
        "defaultValue='-1'",
      ),
    ])),
    score_xml(3, default: "0,0"),
    body_xml(on_lines([
      worded_choices_xml("choiceInteraction", "maxChoices='2'", [
        "He Helium", "N Nitrogen", "Ne Neon",
      ]),
    ])),
    template_xml("map_response"),
  ]) == """
    q.xml: FAULTY
    q.xml:3: error: <correctResponse> needs at least one <value>
    q.xml:5: error: caseSensitive is "False", but has to be true or false
    q.xml:9: error: the declared maximum is out of reach: normalMaximum is 3, but the best possible score is 2
    q.xml:10: error: SCORE's default is "0,0", but has to be a number
      Question: q, "Gases"
      Task:     Choice, pick up to 2 of 3
      Scoring:  the points below added up
        He   1  Helium
        N   -1  Nitrogen
        Ne   1  Neon
      Correct:  none declared
      Best:     He, Ne (2 points)
      Maximum:  3 (normalMaximum, OUT OF REACH)

    """
}

fn bastille(mappings: [Text], start: Str) -> Text {
  worked_report("Bastille", [
    response_xml("YEAR", "single", "integer", on_lines([correct_xml(["1789"])] + mappings)),
    score_xml(2, start),
    body_xml(on_lines([gap("YEAR")])),
    processing_xml(match_rule("YEAR", "1", "integer")),
  ])
}

test "a rule for the correct answer reads SCORE's default, but not the mapping" {
  expect bastille([], start: "0,5") == report_without_key("FAULTY", [
    "6: error: SCORE's default is \"0,5\", but has to be a number",
  ])
  expect bastille([mapping_xml(on_lines([entry_xml("1789", "0,5")]))], start: "") == """
    q.xml: FAULTY
    q.xml:4: warning: the rule for YEAR ignores this mapping
    q.xml:5: error: mappedValue is "0,5", but has to be a number
    q.xml:8: error: the declared maximum is out of reach: normalMaximum is 2, but the best possible score is 1
      Question: q, "Bastille"
      Part 1:   YEAR
        Task:     Text entry, type an integer
        Scoring:  1 point for the correct answer, and 0 for any other
        Correct:  1789 (1 point)
        Best:     1789 (1 point)
      Total:    1 point
      Maximum:  2 (normalMaximum, OUT OF REACH)

    """
}
