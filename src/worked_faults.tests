// The owner's worked examples of questions with a mistake or a giveaway, each with its whole
// report.
import ./report
import ./review
import ./samples { gap, gap_response, match_rule, outcome_xml, text_box }
import ./subset

// `lines` begin on line 2.
fn printed(title: Str, lines: [Text]) -> Text {
  attributes = "identifier='q' title='{title}' adaptive='false' timeDependent='false'"
  start = "<assessmentItem xmlns='{subset.namespace}' {attributes}>"
  report.for_file("q.xml", review.check("{start}\n{lines.join("\n")}\n</assessmentItem>\n"))
}

fn body(lines: [Text]) -> Text { "<itemBody>\n{lines.join("\n")}\n</itemBody>" }

fn template(name: Str) -> Text {
  "<responseProcessing template='http://www.imsglobal.org/question/qti_v2p1/rptemplates/{name}'/>"
}

fn rules(responses: [Text]) -> Text {
  written = responses.map(name => match_rule(name).replace("float", "integer"))
  "<responseProcessing>\n{written.join("\n")}\n</responseProcessing>"
}

fn score(maximum: Int, default: Str = "") -> Text {
  outcome_xml("SCORE", "normalMaximum='{maximum}'", default).replace("<default", "\n<default")
}

fn faulty_with_no_key(findings: [Text]) -> Text {
  lines = findings.map(finding => "q.xml:{finding}\n").join("")
  "q.xml: FAULTY\n{lines}  No marking key, because of the findings above.\n"
}

test "an outcome's view may be empty, but lists only readers" {
  readers = "author, candidate, proctor, scorer, testConstructor, tutor"
  (view, headlines) = each(
    (
      "marker",
      "FAULTY\nq.xml:3: error: view is \"marker\", but has to be one or more of {readers}",
    ),
    ("scorer tutor", "SOUND"),
    ("", "SOUND"),
  )
  expect printed("Capital", [
    gap_response("RESPONSE", "Oslo"),
    outcome_xml("SCORE", "normalMaximum='1' view='{view}'"),
    body([text_box]),
    template("match_correct"),
  ]) == """
    q.xml: {headlines}
      Question: q, "Capital"
      Task:     Text entry, type a string
      Scoring:  1 point for the correct answer, and 0 for any other
      Correct:  "Oslo" (1 point)
      Best:     "Oslo" (1 point)
      Maximum:  1 (normalMaximum)

    """
}

test "a response can't be named like a built-in variable" {
  expect printed("Flight", [
    gap_response("duration", "90").replace("string", "integer"),
    score(1),
    body([gap("duration")]),
    rules(["duration"]),
  ])
    == faulty_with_no_key([
      "2: error: duration is a built-in variable, so it can't also name a response",
    ])
}

// The start tag takes one line, and each of these another.
fn response(name: Str, cardinality: Str, base_type: Str, lines: [Text]) -> Text {
  attributes = "identifier='{name}' cardinality='{cardinality}' baseType='{base_type}'"
  "<responseDeclaration {attributes}>\n{lines.join("\n")}\n</responseDeclaration>"
}

fn correct(values: [Text]) -> Text {
  "<correctResponse>{values.map(value => "<value>{value}</value>").join("")}</correctResponse>"
}

fn entry(key: Str, worth: Str, more: Str = "") -> Text {
  "<mapEntry mapKey='{key}' mappedValue='{worth}' {more}/>"
}

fn mapping(entries: [Text], attributes: Str = "") -> Text {
  "<mapping {attributes}>\n{entries.join("\n")}\n</mapping>"
}

// Each choice is written as its identifier, a space and its wording.
fn choosing(tag: Str, attributes: Str, choices: [Text]) -> Text {
  lines = choices.map(choice => {
    (id, wording) = choice.cut(' ')
    "<simpleChoice identifier='{id}'>{wording else ""}</simpleChoice>\n"
  })

  "<{tag} responseIdentifier='RESPONSE' shuffle='false' {attributes}>\n{lines.join("")}</{tag}>"
}

fn noble_gases(penalty: Str, choices: [Text]) -> Text {
  printed("Gases", [
    response("RESPONSE", "multiple", "identifier", [
      correct(["He", "Ne", "Ar"]),
      mapping([entry("He", "1"), entry("Ne", "1"), entry("Ar", "1")], penalty),
    ]),
    score(3),
    body([choosing("choiceInteraction", "maxChoices='0'", choices)]),
    template("map_response"),
  ])
}

test "ticking every choice gets a warning, unless it costs points or is the correct answer" {
  gases: List<Text> = ["He Helium", "N Nitrogen", "Ne Neon", "Ar Argon"]
  ending = """
      Correct:  He, Ne, Ar (3 points)
      Best:     He, Ne, Ar (3 points)
      Maximum:  3 (normalMaximum)

    """
  expect noble_gases("", gases) == """
    q.xml: SOUND
    q.xml:4: warning: ticking every choice earns the best score, 3 points
      Question: q, "Gases"
      Task:     Choice, pick up to 4 of 4
      Scoring:  the points below added up
        He  1  Helium
        N   0  Nitrogen
        Ne  1  Neon
        Ar  1  Argon
    {ending}
    """
  expect noble_gases("defaultValue='-1'", gases) == """
    q.xml: SOUND
      Question: q, "Gases"
      Task:     Choice, pick up to 4 of 4
      Scoring:  the points below added up
        He   1  Helium
        N   -1  Nitrogen
        Ne   1  Neon
        Ar   1  Argon
    {ending}
    """
  expect noble_gases("", ["He Helium", "Ne Neon", "Ar Argon"]) == """
    q.xml: SOUND
      Question: q, "Gases"
      Task:     Choice, pick up to 3 of 3
      Scoring:  the points below added up
        He  1  Helium
        Ne  1  Neon
        Ar  1  Argon
    {ending}
    """
}

test "an ordering that a mapping scores gets a warning" {
  expect printed("Planets", [
    response("RESPONSE", "ordered", "identifier", [
      correct(["M", "V", "E"]),
      mapping([entry("M", "1"), entry("V", "1"), entry("E", "1")]),
    ]),
    score(3),
    body([choosing("orderInteraction", "", ["E Earth", "M Mercury", "V Venus"])]),
    template("map_response"),
  ]) == """
    q.xml: SOUND
    q.xml:4: warning: this mapping gives the same points for any order
      Question: q, "Planets"
      Task:     Ordering, arrange 3 of 3
      Scoring:  the points below added up in any order
        E  1  Earth
        M  1  Mercury
        V  1  Venus
      Correct:  M then V then E (3 points)
      Best:     M then V then E (3 points)
      Maximum:  3 (normalMaximum)

    """
}
