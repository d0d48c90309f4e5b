import ./samples { item_xml, listed, outcome_xml }

// Returns the findings, and then each maximum.
fn read_outcomes(lines: [Text]) -> List<Text> {
  var found = Findings {}
  read = parse(xml.parse(item_xml(lines)), edit found) catch Unusable(_) { return listed(found) }
  listed(found) + read.maximums.map(each => "{each.line} {each.source} {points.show(each.points)}")
}

fn read_template(processing: Str) -> List<Text> {
  var found = Findings {}
  read = template(xml.parse(item_xml([processing])), edit found) catch Unusable(_) {
    return listed(found)
  }

  [read.name]
}

test "the two standard templates are known by their full address" {
  name = each("match_correct", "map_response")
  expect read_template(
    "<responseProcessing template='{templates_folder}{name}{each("", ".xml")}'/>"
  ) == [name]
}

test "any other scoring is unchecked" {
  processing = each(
    "",
    "<responseProcessing/>",
    "<responseProcessing templateLocation='map_response.xml'/>",
    "<responseProcessing template='http://example.com/rptemplates/map_response'/>",
    "<responseProcessing template='{templates_folder}map_response_point'/>",
  )
  expect read_template(processing) is [only] and only.contains(" unchecked: ")
}

test "a maximum is declared by normalMaximum or by MAXSCORE" {
  expect read_outcomes([outcome_xml("SCORE", default: "5")]) == []
  expect read_outcomes([
    outcome_xml("SCORE", "normalMaximum='2.5'"),
    outcome_xml("MAXSCORE", default: " 3 "),
  ]) == ["2 normalMaximum 2.5", "3 MAXSCORE 3"]
}

test "mistakes in the outcomes" {
  score = outcome_xml("SCORE")
  expect read_outcomes([])
    == ["1 error: the template sets an outcome named SCORE, but none is declared"]
  expect read_outcomes([score, score]) == ["3 error: the outcome SCORE is declared twice"]
  expect read_outcomes([score.replace("float", "string")])
    == ["2 error: SCORE has to be a single float or integer"]
  expect read_outcomes([outcome_xml("SCORE", "normalMaximum='0'")])[0]
    == "2 error: normalMaximum has to be above 0"
  expect read_outcomes([score, outcome_xml("MAXSCORE", default: "ten")])
    == ["3 error: MAXSCORE's default is \"ten\", but has to be a number"]
  expect read_outcomes([outcome_xml("SCORE", default: "0.5").replace("float", "integer")])
    == ["2 error: SCORE's default is \"0.5\", but has to be an integer"]
  expect read_outcomes([outcome_xml("SCORE", default: "1</value><value>2")])
    == ["2 error: SCORE holds only one value"]
}

test "another outcome is unchecked, since it might be meant as the maximum" {
  expect read_outcomes([outcome_xml("SCORE"), outcome_xml("MAX_SCORE", default: "9")])
    == ["3 unchecked: the outcome MAX_SCORE is outside the supported subset"]
}
