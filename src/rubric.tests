// Tests rubrics, from the file to the printed report.
import ./samples { Multipart, Sample, gap, match_rule, report_of, report_without_key, rubric_xml }
import ./subset

fn in_rubric(line: Int) -> Text {
  "{line}: unchecked: an interaction inside a rubric is outside the supported subset"
}

test "an interaction inside a rubric is unchecked, whoever the rubric is for" {
  view = subset.views[each(0..subset.views.size)]
  expect report_of(Sample { body: rubric_xml(view, Sample {}.body) }.xml())
    == report_without_key("UNCHECKED", [in_rubric(7)])

  gaps = rubric_xml(view, "<ul><li>{gap("G1")}\n{gap("G2")}</li></ul>")
  expect report_of(Multipart { body: ["", "", "<div>{gaps}</div>"] }.xml())
    == report_without_key("UNCHECKED", [in_rubric(7), in_rubric(8)])
}

test "an interaction inside a rubric stops the reading, but a rule's form is still judged" {
  body: List<Text> = [gap("G1"), rubric_xml("scorer", gap("UNDECLARED"))]
  rules: List<Text> = ["<responseCondition/>"]
  lines = report_of(Multipart { body, rules }.xml()).lines().map(line => Text(line))
  expect lines.size == 4
  expect lines[1] == "q.xml:{in_rubric(6)}"
  expect lines[2].starts_with("q.xml:7: unchecked: ")
}

test "a rubric inside a rule leaves it with its one finding" {
  markup = each("<p/>", gap("G1"))
  rule = match_rule("G1").replace("<responseIf>", "<responseIf>@")
  expect report_of(Multipart { rules: [rule.replace("@", rubric_xml("scorer", markup))] }.xml())
    == report_of(Multipart { rules: [rule.replace("@", "<div/>")] }.xml())
}

// Returns the sample's report, with this markup ahead of its interaction.
fn report_with(markup: Str) -> Text { report_of(Sample { body: markup + Sample {}.body }.xml()) }

// Returns the lines between `Question:` and `Task:`.
fn rubric_lines(markup: Str) -> List<Text> {
  (_, some(rest)) = report_with(markup).cut_text("  Question: q, \"Q\"\n") else panic("no key")
  rest.cut_text("  Task:").0.lines().map(line => Text(line))
}

test "a rubric is printed only if its view is valid and lists the scorer" {
  expect rubric_lines(rubric_xml(each("scorer", "scorer scorer", "&#9;tutor&#10;scorer ")))
    == ["  Rubric:   Note."]
  expect rubric_lines(rubric_xml(each("tutor", "", "Scorer", "scorers", "scorer marker"))) == []
}

test "a rubric is printed whole, and nothing in it can break its line" {
  long = "word ".repeat(1000).trim()
  (markup, expected) = each(
    ("<p>{long}</p>", "{long}"),
    ("<pre>a\n  Best:&#13;&#10;b</pre>", "a Best: b"),
    ("<p>a&#x85;b&#x2028;c&#x2029;d&#x9b;</p>", `a\u{85}b\u{2028}c\u{2029}d\u{9b}`),
    ("<p>&#xa0;</p>", "\u{a0}"),
  )
  expect rubric_lines(rubric_xml("scorer", markup)) == ["  Rubric:   {expected}"]
}

test "a rubric with no wording gets no line" {
  expect rubric_lines(rubric_xml("scorer", each("", "<p> \n</p><hr/>", "<p><b/><br/></p>"))) == []
}

test "a rubric that's misplaced is reported, and still printed" {
  markup = "<p>{rubric_xml("scorer")}</p>"
  expect report_with(markup).starts_with(
    "q.xml: FAULTY\nq.xml:7: error: <rubricBlock> is a block, so it can't be inside <p>\n"
  )
  expect rubric_lines(markup) == ["  Rubric:   Note."]
}

test "a file with no key prints no rubric" {
  body = rubric_xml("scorer") + Sample {}.body
  custom = "http://www.imsglobal.org/question/qti_v2p1/rptemplates/custom"
  expect report_of(Sample { body, template: "custom" }.xml()) == report_without_key("UNCHECKED", [
    "8: unchecked: the template \"{custom}\" is outside the supported subset",
  ])
  expect report_of(Sample { body, entries: [] }.xml())
    == report_without_key("FAULTY", ["2: error: the map_response template needs a <mapping>"])
}

type Reader = author | candidate | proctor | scorer | tutor

table Place | around: Str {
  body      | "@"
  div       | "<div>text @</div>"
  cell      | "<table><tbody><tr><td><blockquote>@</blockquote></td></tr></tbody></table>"
}

data Drawn { first: Reader, others: List<Reader>, place: Place, is_last: Bool }

test "rubrics add the scorer's lines in order, and change nothing else" (drawn: List<Drawn>) {
  plain = each(Sample {}.xml(), Sample { bounds: "upperBound='2'" }.xml(), Multipart {}.xml())
  var ahead = "", behind = "", lines_ahead = "", lines_behind = ""
  for at, rubric in drawn {
    readers = rubric.others + [rubric.first]
    view = readers.map(reader => Text(reader.name)).join(" ")
    markup = rubric.place.around.replace("@", rubric_xml(view, "<p>Note {at}.</p>"))
    line = if readers.has(:scorer) { "  Rubric:   Note {at}.\n" } else { "" }
    if rubric.is_last {
      behind.add(markup)
      lines_behind.add(line)
    } else {
      ahead.add(markup)
      lines_ahead.add(line)
    }
  }

  file =
    plain.replace("<itemBody>", "<itemBody>{ahead}").replace("</itemBody>", "{behind}</itemBody>")
  heading = "  Question: q, \"Q\"\n"
  expect report_of(plain).contains(heading)
  expect report_of(file) == report_of(plain).replace(heading, heading + lines_ahead + lines_behind)
}
