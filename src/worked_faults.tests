// The owner's worked examples of questions with a mistake or a giveaway, each with its whole
// report.
import ./report
import ./review
import ./samples { gap, gap_response, match_rule, outcome_xml, text_box }
import ./subset

// `lines` begin on line 2.
fn printed(title: Str, lines: [Text]) -> Text {
  attributes = "identifier='q' title='{title}' adaptive='false' timeDependent='false'"
  start = "<assessmentItem xmlns='{subset.namespace}' {attributes}>"
  report.for_file("q.xml", review.check("{start}\n{lines.join("\n")}\n</assessmentItem>\n"))
}

fn body(lines: [Text]) -> Text { "<itemBody>\n{lines.join("\n")}\n</itemBody>" }

fn template(name: Str) -> Text {
  "<responseProcessing template='http://www.imsglobal.org/question/qti_v2p1/rptemplates/{name}'/>"
}

fn rules(responses: [Text]) -> Text {
  written = responses.map(name => match_rule(name).replace("float", "integer"))
  "<responseProcessing>\n{written.join("\n")}\n</responseProcessing>"
}

fn score(maximum: Int, default: Str = "") -> Text {
  outcome_xml("SCORE", "normalMaximum='{maximum}'", default).replace("<default", "\n<default")
}

fn faulty_with_no_key(findings: [Text]) -> Text {
  lines = findings.map(finding => "q.xml:{finding}\n").join("")
  "q.xml: FAULTY\n{lines}  No marking key, because of the findings above.\n"
}

test "an outcome's view may be empty, but lists only readers" {
  readers = "author, candidate, proctor, scorer, testConstructor, tutor"
  (view, headlines) = each(
    (
      "marker",
      "FAULTY\nq.xml:3: error: view is \"marker\", but has to be one or more of {readers}",
    ),
    ("scorer tutor", "SOUND"),
    ("", "SOUND"),
  )
  expect printed("Capital", [
    gap_response("RESPONSE", "Oslo"),
    outcome_xml("SCORE", "normalMaximum='1' view='{view}'"),
    body([text_box]),
    template("match_correct"),
  ]) == """
    q.xml: {headlines}
      Question: q, "Capital"
      Task:     Text entry, type a string
      Scoring:  1 point for the correct answer, and 0 for any other
      Correct:  "Oslo" (1 point)
      Best:     "Oslo" (1 point)
      Maximum:  1 (normalMaximum)

    """
}

test "a response can't be named like a built-in variable" {
  expect printed("Flight", [
    gap_response("duration", "90").replace("string", "integer"),
    score(1),
    body([gap("duration")]),
    rules(["duration"]),
  ])
    == faulty_with_no_key([
      "2: error: duration is a built-in variable, so it can't also name a response",
    ])
}
