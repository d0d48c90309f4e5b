import ./samples {
  Sample, capital_report, gap_response, headlines, item_xml, listed, one_pointer, outcome_xml,
  report_of,
}

// Returns the findings, and then each maximum.
fn read_outcomes(lines: [Text]) -> List<Text> {
  var found = Findings {}
  read = parse(xml.parse(item_xml(lines)), edit found) catch Unusable(_) { return listed(found) }
  listed(found) + read.maximums.map(each => "{each.line} {each.source} {points.show(each.points)}")
}

fn read_template(processing: Str) -> List<Text> {
  var found = Findings {}
  read = template(xml.parse(item_xml([processing])), edit found) catch Unusable(_) {
    return listed(found)
  }

  [read.name]
}

test "the two standard templates are known by their full address" {
  name = each("match_correct", "map_response")
  expect read_template(
    "<responseProcessing template='{templates_folder}{name}{each("", ".xml")}'/>"
  ) == [name]
}

test "any other scoring is unchecked" {
  processing = each(
    "",
    "<responseProcessing/>",
    "<responseProcessing templateLocation='map_response.xml'/>",
    "<responseProcessing template='http://example.com/rptemplates/map_response'/>",
    "<responseProcessing template='{templates_folder}map_response_point'/>",
  )
  expect read_template(processing) is [only] and only.contains(" unchecked: ")
}

test "a maximum is declared by normalMaximum or by MAXSCORE" {
  expect read_outcomes([outcome_xml("SCORE", default: "5")]) == []
  expect read_outcomes([
    outcome_xml("SCORE", "normalMaximum='2.5'"),
    outcome_xml("MAXSCORE", default: " 3 "),
  ]) == ["2 normalMaximum 2.5", "3 MAXSCORE 3"]
}

test "mistakes in the outcomes" {
  score = outcome_xml("SCORE")
  expect read_outcomes([])
    == ["1 error: the template sets an outcome named SCORE, but none is declared"]
  expect read_outcomes([score, score]) == ["3 error: the outcome SCORE is declared twice"]
  expect read_outcomes([score.replace("float", "string")])
    == ["2 error: SCORE has to be a single float or integer"]
  expect read_outcomes([outcome_xml("SCORE", "normalMaximum='0'")])[0]
    == "2 error: normalMaximum has to be above 0"
  expect read_outcomes([score, outcome_xml("MAXSCORE", default: "ten")])
    == ["3 error: MAXSCORE's default is \"ten\", but has to be a number"]
  expect read_outcomes([outcome_xml("SCORE", default: "0.5").replace("float", "integer")])
    == ["2 error: SCORE's default is \"0.5\", but has to be an integer"]
  expect read_outcomes([outcome_xml("SCORE", default: "1</value><value>2")])
    == ["2 error: SCORE holds only one value"]
}

test "another outcome is unchecked, since it might be meant as the maximum" {
  expect read_outcomes([outcome_xml("SCORE"), outcome_xml("MAX_SCORE", default: "9")])
    == ["3 unchecked: the outcome MAX_SCORE is outside the supported subset"]
}

test "a normalMaximum on MAXSCORE is unchecked, and there's no key" {
  outcomes = outcome_xml("SCORE") + outcome_xml("MAXSCORE", "normalMaximum='5'")
  expect report_of(one_pointer(outcomes).xml()) == """
    q.xml: UNCHECKED
    q.xml:6: unchecked: normalMaximum on MAXSCORE is outside the supported subset
      No marking key, because of the findings above.

    """
}

fn on_maxscore(line: Int, attribute: Str) -> Text {
  "q.xml:{line}: unchecked: {attribute} on MAXSCORE is outside the supported subset"
}

test "each number on MAXSCORE is reported at its own line, and in a set order on one line" {
  score = outcome_xml("SCORE", "normalMaximum='1'")
  default = each("", "1")
  two = outcome_xml("MAXSCORE", "\nnormalMinimum='0' masteryValue='1'", default)
  expect headlines(one_pointer(score + two))
    == ["q.xml: UNCHECKED", on_maxscore(7, "masteryValue"), on_maxscore(7, "normalMinimum")]

  three = outcome_xml("MAXSCORE", "normalMinimum='0'\nmasteryValue='1' normalMaximum='1'", default)
  expect headlines(one_pointer(three + score)) == [
    "q.xml: UNCHECKED",
    on_maxscore(6, "normalMinimum"),
    on_maxscore(7, "normalMaximum"),
    on_maxscore(7, "masteryValue"),
  ]
}

test "a number on MAXSCORE is reported beside another finding" {
  score = outcome_xml("SCORE")
  maxscore = outcome_xml("MAXSCORE", "masteryValue='1'")
  (sample, verdict) = each(
    (Sample { outcomes: score + maxscore, correct: ["Z"] }, "FAULTY"),
    (Sample { outcomes: score + maxscore.replace("'1'", "'one'") }, "FAULTY"),
    (Sample { outcomes: score + maxscore.replace("float", "string") }, "FAULTY"),
    (Sample { outcomes: score.replace("float", "string") + maxscore }, "FAULTY"),
    (Sample { outcomes: score + maxscore, template: "custom" }, "UNCHECKED"),
  )
  lines = headlines(sample)
  expect lines.size == 3 and lines[0] == "q.xml: {verdict}"
  expect lines.has(on_maxscore(6, "masteryValue"))
}

// Returns the report of a question whose best score is 1. The outcomes begin on line 3.
fn oslo(outcomes: [Text]) -> Text {
  capital_report([gap_response("RESPONSE", "Oslo")] + outcomes)
}

// That question's key, without its last line.
const oslo_key = """
    Question: q, "Capital"
    Task:     Text entry, type a string
    Scoring:  1 point for the correct answer, and 0 for any other
    Correct:  "Oslo" (1 point)
    Best:     "Oslo" (1 point)
  """

test "an outcome's view may be empty, but lists only readers" {
  readers = "author, candidate, proctor, scorer, testConstructor, tutor"
  (view, heading) = each(
    (
      "marker",
      "FAULTY\nq.xml:3: error: view is \"marker\", but has to be one or more of {readers}",
    ),
    ("scorer tutor", "SOUND"),
    ("", "SOUND"),
  )
  expect oslo([outcome_xml("SCORE", "normalMaximum='1' view='{view}'")]) == """
    q.xml: {heading}
    {oslo_key}
      Maximum:  1 (normalMaximum)

    """
}

test "a maximum that isn't a number is left out of the key" {
  score = outcome_xml("SCORE", "normalMaximum='1,5'")
  expect oslo([score]) == """
    q.xml: FAULTY
    q.xml:3: error: normalMaximum is "1,5", but has to be a number
    {oslo_key}
      Maximum:  none declared

    """
  expect oslo([score, outcome_xml("MAXSCORE", default: "2")]) == """
    q.xml: FAULTY
    q.xml:3: error: normalMaximum is "1,5", but has to be a number
    q.xml:4: error: the declared maximum is out of reach: MAXSCORE is 2, but the best possible score is 1
    {oslo_key}
      Maximum:  2 (MAXSCORE, OUT OF REACH)

    """
}

test "the first value of each MAXSCORE is a maximum, despite their mistakes" {
  expect oslo([
    outcome_xml("SCORE"),
    outcome_xml("MAXSCORE", default: "3</value><value>1"),
    outcome_xml("MAXSCORE", default: "1"),
  ]) == """
    q.xml: FAULTY
    q.xml:4: error: MAXSCORE holds only one value
    q.xml:4: error: the declared maximum is out of reach: MAXSCORE is 3, but the best possible score is 1
    q.xml:5: error: the outcome MAXSCORE is declared twice
    {oslo_key}
      Maximum:  3 (MAXSCORE, OUT OF REACH), 1 (MAXSCORE)

    """
}

test "under a template, the key has no start" {
  expect oslo([outcome_xml("SCORE", "normalMaximum='1'", default: "5")])
    == "q.xml: SOUND\n{oslo_key}\n  Maximum:  1 (normalMaximum)\n"
}
