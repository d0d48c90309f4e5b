// Tests rubrics, from the file to the printed report.
import ./samples {
  Multipart, Sample, body_xml, correct_xml, gap, match_rule, on_lines, outcome_xml, report_of,
  report_without_key, response_xml, rubric_xml, template_xml, worked_report,
}
import ./subset

// The body begins on line 5.
fn capital(body: Str, maximum: Int = 1) -> Text {
  worked_report("Capital", [
    response_xml("RESPONSE", "single", "identifier", correct_xml(["A"])),
    outcome_xml("SCORE", "normalMaximum='{maximum}'"),
    body_xml(on_lines([body])),
    template_xml("match_correct"),
  ])
}

const cities = """
  <choiceInteraction responseIdentifier='RESPONSE' shuffle='false'>
  <simpleChoice identifier='A'>Oslo</simpleChoice>
  <simpleChoice identifier='B'>Bergen</simpleChoice>
  </choiceInteraction>
  """

test "a rubric for the student, and one for the scorer" {
  body = """
    <rubricBlock view='candidate'><p>Pick one.</p></rubricBlock>
    {cities}
    <rubricBlock view='scorer'><p>Accept only the modern name.</p></rubricBlock>
    """
  expect capital(body) == """
    q.xml: SOUND
      Question: q, "Capital"
      Rubric:   Accept only the modern name.
      Task:     Choice, pick up to 1 of 2
      Scoring:  1 point for the correct answer, and 0 for any other
        A    Oslo
        B    Bergen
      Correct:  A (1 point)
      Best:     A (1 point)
      Maximum:  1 (normalMaximum)

    """
}

test "rubrics with markup, for several readers, and with no wording" {
  body = """
    <div><rubricBlock view=' tutor  scorer ' id='r1' class='note' label='first'>
    <h2>Notes</h2><p>The city was called <b>Christiania</b> until the 20<sup>th</sup> century,
    and older atlases still use that name.</p>
    <ul><li>No half marks</li><li>See <img src='map.png' alt='the map'/></li></ul>
    </rubricBlock></div>
    <rubricBlock view='author testConstructor proctor'><p>Revised in May.</p></rubricBlock>
    {cities}
    <rubricBlock view='scorer'><p> </p></rubricBlock>
    <rubricBlock view='candidate scorer'><p>One point.</p></rubricBlock>
    """
  expect capital(body) == """
    q.xml: SOUND
      Question: q, "Capital"
      Rubric:   Notes The city was called Christiania until the 20^(th) century, and older atlases still use that name. No half marks See [image: the map]
      Rubric:   One point.
      Task:     Choice, pick up to 1 of 2
      Scoring:  1 point for the correct answer, and 0 for any other
        A    Oslo
        B    Bergen
      Correct:  A (1 point)
      Best:     A (1 point)
      Maximum:  1 (normalMaximum)

    """
}

test "a view that's missing, empty or has another word" {
  body = """
    <rubricBlock><p>One.</p></rubricBlock>
    <rubricBlock view=''><p>Two.</p></rubricBlock>
    <rubricBlock view='scorer marker'><p>Three.</p></rubricBlock>
    <rubricBlock view='scorer'><p>Four.</p></rubricBlock>
    {cities}
    """
  expect capital(body) == """
    q.xml: FAULTY
    q.xml:5: error: <rubricBlock> needs the attribute view
    q.xml:6: error: view is "", but has to be one or more of author, candidate, proctor, scorer, testConstructor, tutor
    q.xml:7: error: view is "scorer marker", but has to be one or more of author, candidate, proctor, scorer, testConstructor, tutor
      Question: q, "Capital"
      Rubric:   Four.
      Task:     Choice, pick up to 1 of 2
      Scoring:  1 point for the correct answer, and 0 for any other
        A    Oslo
        B    Bergen
      Correct:  A (1 point)
      Best:     A (1 point)
      Maximum:  1 (normalMaximum)

    """
}

test "mistakes in a rubric's markup" {
  body = """
    <rubricBlock view='scorer'>Worth two points.</rubricBlock>
    <rubricBlock view='author'><p><img src='a.png'/></p></rubricBlock>
    {cities}
    """
  expect capital(body, maximum: 2) == """
    q.xml: FAULTY
    q.xml:3: error: the declared maximum is out of reach: normalMaximum is 2, but the best possible score is 1
    q.xml:5: error: <rubricBlock> can't hold text directly
    q.xml:6: error: <img> needs the attribute alt
      Question: q, "Capital"
      Rubric:   Worth two points.
      Task:     Choice, pick up to 1 of 2
      Scoring:  1 point for the correct answer, and 0 for any other
        A    Oslo
        B    Bergen
      Correct:  A (1 point)
      Best:     A (1 point)
      Maximum:  2 (normalMaximum, OUT OF REACH)

    """
}

test "a rubric inside another, and one inside a choice" {
  body = """
    <rubricBlock view='scorer'>
    <rubricBlock view='tutor'><p>Inner.</p></rubricBlock>
    </rubricBlock>
    <choiceInteraction responseIdentifier='RESPONSE' shuffle='false'>
    <simpleChoice identifier='A'>Oslo<rubricBlock view='scorer'><p>Right.</p></rubricBlock></simpleChoice>
    <simpleChoice identifier='B'>Bergen</simpleChoice>
    </choiceInteraction>
    """
  expect capital(body) == """
    q.xml: UNCHECKED
    q.xml:6: unchecked: <rubricBlock> inside <rubricBlock> is outside the supported subset
    q.xml:9: unchecked: <rubricBlock> inside <simpleChoice> is outside the supported subset
      No marking key, because of the findings above.

    """
}

test "a rubric in a question with rules" {
  inside = """
    <responseDeclaration identifier='YEAR' cardinality='single' baseType='integer'><correctResponse><value>1789</value></correctResponse></responseDeclaration>
    <outcomeDeclaration identifier='SCORE' cardinality='single' baseType='float' normalMaximum='2'/>
    <itemBody>
    <p>The Bastille fell in <textEntryInteraction responseIdentifier='YEAR'/>.</p>
    <rubricBlock view='scorer'><table><tbody><tr><td>1789</td><td>2 points</td></tr></tbody></table></rubricBlock>
    </itemBody>
    <responseProcessing>
    <responseCondition><responseIf>
    <match><variable identifier='YEAR'/><correct identifier='YEAR'/></match>
    <setOutcomeValue identifier='SCORE'><sum><variable identifier='SCORE'/><baseValue baseType='integer'>2</baseValue></sum></setOutcomeValue>
    </responseIf></responseCondition>
    </responseProcessing>
    """
  expect worked_report("Bastille", [inside]) == """
    q.xml: SOUND
      Question: q, "Bastille"
      Rubric:   1789 2 points
      Part 1:   YEAR
        Task:     Text entry, type an integer
        Scoring:  2 points for the correct answer, and 0 for any other
        Correct:  1789 (2 points)
        Best:     1789 (2 points)
      Total:    2 points
      Maximum:  2 (normalMaximum)

    """
}

test "feedback beside a rubric" {
  body = """
    <rubricBlock view='scorer'><p>Accept only the modern name.</p></rubricBlock>
    {cities}
    <feedbackBlock outcomeIdentifier='SCORE' identifier='A' showHide='show'><p>Well done.</p></feedbackBlock>
    """
  expect capital(body) == """
    q.xml: UNCHECKED
    q.xml:10: unchecked: <feedbackBlock> inside <itemBody> is outside the supported subset
      No marking key, because of the findings above.

    """
}

fn in_rubric(line: Int) -> Text {
  "{line}: unchecked: an interaction inside a rubric is outside the supported subset"
}

test "an interaction inside a rubric is unchecked, whoever the rubric is for" {
  view = subset.views[each(0..subset.views.size)]
  expect report_of(Sample { body: rubric_xml(view, Sample {}.body) }.xml())
    == report_without_key("UNCHECKED", [in_rubric(7)])

  gaps = rubric_xml(view, "<ul><li>{gap("G1")}\n{gap("G2")}</li></ul>")
  expect report_of(Multipart { body: ["", "", "<div>{gaps}</div>"] }.xml())
    == report_without_key("UNCHECKED", [in_rubric(7), in_rubric(8)])
}

test "an interaction inside a rubric stops the reading, but a rule's form is still judged" {
  body: List<Text> = [gap("G1"), rubric_xml("scorer", gap("UNDECLARED"))]
  rules: List<Text> = ["<responseCondition/>"]
  lines = report_of(Multipart { body, rules }.xml()).lines().map(line => Text(line))
  expect lines.size == 4
  expect lines[1] == "q.xml:{in_rubric(6)}"
  expect lines[2].starts_with("q.xml:7: unchecked: ")
}

test "a rubric inside a rule leaves it with its one finding" {
  markup = each("<p/>", gap("G1"))
  rule = match_rule("G1").replace("<responseIf>", "<responseIf>@")
  expect report_of(Multipart { rules: [rule.replace("@", rubric_xml("scorer", markup))] }.xml())
    == report_of(Multipart { rules: [rule.replace("@", "<div/>")] }.xml())
}

// Returns the sample's report, with this markup ahead of its interaction.
fn report_with(markup: Str) -> Text { report_of(Sample { body: markup + Sample {}.body }.xml()) }

// Returns the lines between `Question:` and `Task:`.
fn rubric_lines(markup: Str) -> List<Text> {
  (_, some(rest)) = report_with(markup).cut_text("  Question: q, \"Q\"\n") else panic("no key")
  rest.cut_text("  Task:").0.lines().map(line => Text(line))
}

test "a rubric is printed only if its view is valid and lists the scorer" {
  expect rubric_lines(rubric_xml(each("scorer", "scorer scorer", "&#9;tutor&#10;scorer ")))
    == ["  Rubric:   Note."]
  expect rubric_lines(rubric_xml(each("tutor", "", "Scorer", "scorers", "scorer marker"))) == []
}

test "a rubric is printed whole, and nothing in it can break its line" {
  long = "word ".repeat(1000).trim()
  (markup, expected) = each(
    ("<p>{long}</p>", "{long}"),
    ("<pre>a\n  Best:&#13;&#10;b</pre>", "a Best: b"),
    ("<p>a&#x85;b&#x2028;c&#x2029;d&#x9b;</p>", `a\u{85}b\u{2028}c\u{2029}d\u{9b}`),
    ("<p>&#xa0;</p>", "\u{a0}"),
  )
  expect rubric_lines(rubric_xml("scorer", markup)) == ["  Rubric:   {expected}"]
}

test "a rubric with no wording gets no line" {
  expect rubric_lines(rubric_xml("scorer", each("", "<p> \n</p><hr/>", "<p><b/><br/></p>"))) == []
}

test "a rubric that's misplaced is reported, and still printed" {
  markup = "<p>{rubric_xml("scorer")}</p>"
  expect report_with(markup).starts_with(
    "q.xml: FAULTY\nq.xml:7: error: <rubricBlock> is a block, so it can't be inside <p>\n"
  )
  expect rubric_lines(markup) == ["  Rubric:   Note."]
}

test "a file with no key prints no rubric" {
  body = rubric_xml("scorer") + Sample {}.body
  custom = "http://www.imsglobal.org/question/qti_v2p1/rptemplates/custom"
  expect report_of(Sample { body, template: "custom" }.xml()) == report_without_key("UNCHECKED", [
    "8: unchecked: the template \"{custom}\" is outside the supported subset",
  ])
  expect report_of(Sample { body, entries: [] }.xml())
    == report_without_key("FAULTY", ["2: error: the map_response template needs a <mapping>"])
}

type Reader = author | candidate | proctor | scorer | tutor

table Place | around: Str {
  body      | "@"
  div       | "<div>text @</div>"
  cell      | "<table><tbody><tr><td><blockquote>@</blockquote></td></tr></tbody></table>"
}

data Drawn { first: Reader, others: List<Reader>, place: Place, is_last: Bool }

test "rubrics add the scorer's lines in order, and change nothing else" (drawn: List<Drawn>) {
  plain = each(Sample {}.xml(), Sample { bounds: "upperBound='2'" }.xml(), Multipart {}.xml())
  var ahead = "", behind = "", lines_ahead = "", lines_behind = ""
  for at, rubric in drawn {
    readers = rubric.others + [rubric.first]
    view = readers.map(reader => Text(reader.name)).join(" ")
    markup = rubric.place.around.replace("@", rubric_xml(view, "<p>Note {at}.</p>"))
    line = if readers.has(:scorer) { "  Rubric:   Note {at}.\n" } else { "" }
    if rubric.is_last {
      behind.add(markup)
      lines_behind.add(line)
    } else {
      ahead.add(markup)
      lines_ahead.add(line)
    }
  }

  file =
    plain.replace("<itemBody>", "<itemBody>{ahead}").replace("</itemBody>", "{behind}</itemBody>")
  heading = "  Question: q, \"Q\"\n"
  expect report_of(plain).contains(heading)
  expect report_of(file) == report_of(plain).replace(heading, heading + lines_ahead + lines_behind)
}
