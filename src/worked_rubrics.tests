// The owner's worked examples of questions with rubrics, each with its whole report.
import ./samples {
  body_xml, correct_xml, on_lines, outcome_xml, response_xml, template_xml, worked_report,
}

// The body begins on line 5.
fn capital(body: Str, maximum: Int = 1) -> Text {
  worked_report("Capital", [
    response_xml("RESPONSE", "single", "identifier", correct_xml(["A"])),
    outcome_xml("SCORE", "normalMaximum='{maximum}'"),
    body_xml(on_lines([body])),
    template_xml("match_correct"),
  ])
}

const cities = """
  <choiceInteraction responseIdentifier='RESPONSE' shuffle='false'>
  <simpleChoice identifier='A'>Oslo</simpleChoice>
  <simpleChoice identifier='B'>Bergen</simpleChoice>
  </choiceInteraction>
  """

test "a rubric for the student, and one for the scorer" {
  body = """
    <rubricBlock view='candidate'><p>Pick one.</p></rubricBlock>
    {cities}
    <rubricBlock view='scorer'><p>Accept only the modern name.</p></rubricBlock>
    """
  expect capital(body) == """
    q.xml: SOUND
      Question: q, "Capital"
      Rubric:   Accept only the modern name.
      Task:     Choice, pick up to 1 of 2
      Scoring:  1 point for the correct answer, and 0 for any other
        A    Oslo
        B    Bergen
      Correct:  A (1 point)
      Best:     A (1 point)
      Maximum:  1 (normalMaximum)

    """
}

test "rubrics with markup, for several readers, and with no wording" {
  body = """
    <div><rubricBlock view=' tutor  scorer ' id='r1' class='note' label='first'>
    <h2>Notes</h2><p>The city was called <b>Christiania</b> until the 20<sup>th</sup> century,
    and older atlases still use that name.</p>
    <ul><li>No half marks</li><li>See <img src='map.png' alt='the map'/></li></ul>
    </rubricBlock></div>
    <rubricBlock view='author testConstructor proctor'><p>Revised in May.</p></rubricBlock>
    {cities}
    <rubricBlock view='scorer'><p> </p></rubricBlock>
    <rubricBlock view='candidate scorer'><p>One point.</p></rubricBlock>
    """
  expect capital(body) == """
    q.xml: SOUND
      Question: q, "Capital"
      Rubric:   Notes The city was called Christiania until the 20^(th) century, and older atlases still use that name. No half marks See [image: the map]
      Rubric:   One point.
      Task:     Choice, pick up to 1 of 2
      Scoring:  1 point for the correct answer, and 0 for any other
        A    Oslo
        B    Bergen
      Correct:  A (1 point)
      Best:     A (1 point)
      Maximum:  1 (normalMaximum)

    """
}

test "a view that's missing, empty or has another word" {
  body = """
    <rubricBlock><p>One.</p></rubricBlock>
    <rubricBlock view=''><p>Two.</p></rubricBlock>
    <rubricBlock view='scorer marker'><p>Three.</p></rubricBlock>
    <rubricBlock view='scorer'><p>Four.</p></rubricBlock>
    {cities}
    """
  expect capital(body) == """
    q.xml: FAULTY
    q.xml:5: error: <rubricBlock> needs the attribute view
    q.xml:6: error: view is "", but has to be one or more of author, candidate, proctor, scorer, testConstructor, tutor
    q.xml:7: error: view is "scorer marker", but has to be one or more of author, candidate, proctor, scorer, testConstructor, tutor
      Question: q, "Capital"
      Rubric:   Four.
      Task:     Choice, pick up to 1 of 2
      Scoring:  1 point for the correct answer, and 0 for any other
        A    Oslo
        B    Bergen
      Correct:  A (1 point)
      Best:     A (1 point)
      Maximum:  1 (normalMaximum)

    """
}

test "mistakes in a rubric's markup" {
  body = """
    <rubricBlock view='scorer'>Worth two points.</rubricBlock>
    <rubricBlock view='author'><p><img src='a.png'/></p></rubricBlock>
    {cities}
    """
  expect capital(body, maximum: 2) == """
    q.xml: FAULTY
    q.xml:3: error: the declared maximum is out of reach: normalMaximum is 2, but the best possible score is 1
    q.xml:5: error: <rubricBlock> can't hold text directly
    q.xml:6: error: <img> needs the attribute alt
      Question: q, "Capital"
      Rubric:   Worth two points.
      Task:     Choice, pick up to 1 of 2
      Scoring:  1 point for the correct answer, and 0 for any other
        A    Oslo
        B    Bergen
      Correct:  A (1 point)
      Best:     A (1 point)
      Maximum:  2 (normalMaximum, OUT OF REACH)

    """
}

test "a rubric inside another, and one inside a choice" {
  body = """
    <rubricBlock view='scorer'>
    <rubricBlock view='tutor'><p>Inner.</p></rubricBlock>
    </rubricBlock>
    <choiceInteraction responseIdentifier='RESPONSE' shuffle='false'>
    <simpleChoice identifier='A'>Oslo<rubricBlock view='scorer'><p>Right.</p></rubricBlock></simpleChoice>
    <simpleChoice identifier='B'>Bergen</simpleChoice>
    </choiceInteraction>
    """
  expect capital(body) == """
    q.xml: UNCHECKED
    q.xml:6: unchecked: <rubricBlock> inside <rubricBlock> is outside the supported subset
    q.xml:9: unchecked: <rubricBlock> inside <simpleChoice> is outside the supported subset
      No marking key, because of the findings above.

    """
}

test "a rubric in a question with rules" {
  inside = """
    <responseDeclaration identifier='YEAR' cardinality='single' baseType='integer'><correctResponse><value>1789</value></correctResponse></responseDeclaration>
    <outcomeDeclaration identifier='SCORE' cardinality='single' baseType='float' normalMaximum='2'/>
    <itemBody>
    <p>The Bastille fell in <textEntryInteraction responseIdentifier='YEAR'/>.</p>
    <rubricBlock view='scorer'><table><tbody><tr><td>1789</td><td>2 points</td></tr></tbody></table></rubricBlock>
    </itemBody>
    <responseProcessing>
    <responseCondition><responseIf>
    <match><variable identifier='YEAR'/><correct identifier='YEAR'/></match>
    <setOutcomeValue identifier='SCORE'><sum><variable identifier='SCORE'/><baseValue baseType='integer'>2</baseValue></sum></setOutcomeValue>
    </responseIf></responseCondition>
    </responseProcessing>
    """
  expect worked_report("Bastille", [inside]) == """
    q.xml: SOUND
      Question: q, "Bastille"
      Rubric:   1789 2 points
      Part 1:   YEAR
        Task:     Text entry, type an integer
        Scoring:  2 points for the correct answer, and 0 for any other
        Correct:  1789 (2 points)
        Best:     1789 (2 points)
      Total:    2 points
      Maximum:  2 (normalMaximum)

    """
}

test "feedback beside a rubric" {
  body = """
    <rubricBlock view='scorer'><p>Accept only the modern name.</p></rubricBlock>
    {cities}
    <feedbackBlock outcomeIdentifier='SCORE' identifier='A' showHide='show'><p>Well done.</p></feedbackBlock>
    """
  expect capital(body) == """
    q.xml: UNCHECKED
    q.xml:10: unchecked: <feedbackBlock> inside <itemBody> is outside the supported subset
      No marking key, because of the findings above.

    """
}
