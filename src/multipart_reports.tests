// The owner's worked examples of questions with rules, each with its whole report.
import ./samples {
  answered_xml, correct_xml, mapping_rule, match_rule, match_xml, on_lines, report_without_key,
  response_xml, rule_xml, score_variable, worked_report,
}

test "three gaps of three kinds, with operands in either order" {
  city_points = """
    <mapping><mapEntry mapKey='Paris' mappedValue='2'/><mapEntry mapKey='paris' mappedValue='1'/></mapping>
    """
  swapped = rule_xml(
    "<match><correct identifier='YEAR'/><variable identifier='YEAR'/></match>",
    "<sum><baseValue baseType='float'>0.5</baseValue>{score_variable}</sum>",
  )
  inside = """
    {response_xml("YEAR", "single", "integer", on_lines([correct_xml(["1789"])]))}
    {response_xml("CITY", "single", "string", on_lines([correct_xml(["Paris"]), city_points]))}
    {response_xml("RIVER", "single", "identifier", on_lines([correct_xml(["S"])]))}
    <outcomeDeclaration identifier='SCORE' cardinality='single' baseType='float' normalMaximum='3.5'/>
    <itemBody>
    <p>The capital is <textEntryInteraction responseIdentifier='CITY'/>.</p>
    <p>It lies on the <inlineChoiceInteraction responseIdentifier='RIVER' shuffle='false'>
    <inlineChoice identifier='S'>Seine</inlineChoice>
    <inlineChoice identifier='L'>Loire</inlineChoice>
    </inlineChoiceInteraction>.</p>
    <p>The Bastille fell in <textEntryInteraction responseIdentifier='YEAR'/>.</p>
    </itemBody>
    <responseProcessing>
    {match_rule("RIVER", "1", "integer")}
    {swapped}
    {mapping_rule("CITY")}
    </responseProcessing>
    """
  expect worked_report("France", [inside]) == """
    q.xml: SOUND
      Question: q, "France"
      Part 1:   CITY
        Task:     Text entry, type a string
        Scoring:  the points below
          "Paris"        2
          "paris"        1
          anything else  0
        Correct:  "Paris" (2 points)
        Best:     "Paris" (2 points)
      Part 2:   RIVER
        Task:     Drop-down choice, pick up to 1 of 2
        Scoring:  1 point for the correct answer, and 0 for any other
          S    Seine
          L    Loire
        Correct:  S (1 point)
        Best:     S (1 point)
      Part 3:   YEAR
        Task:     Text entry, type an integer
        Scoring:  0.5 points for the correct answer, and 0 for any other
        Correct:  1789 (0.5 points)
        Best:     1789 (0.5 points)
      Total:    3.5 points
      Maximum:  3.5 (normalMaximum)

    """
}

test "each part keeps its own limits and bounds" {
  gases_points = """
    <mapping defaultValue='-1'><mapEntry mapKey='He' mappedValue='2'/><mapEntry mapKey='Ne' mappedValue='1'/><mapEntry mapKey='Ar' mappedValue='1'/></mapping>
    """
  metals_points = """
    <mapping upperBound='1.5'><mapEntry mapKey='Fe' mappedValue='1'/><mapEntry mapKey='Cu' mappedValue='1'/></mapping>
    """
  swapped = rule_xml(
    answered_xml("METALS"),
    "<sum><mapResponse identifier='METALS'/>{score_variable}</sum>",
  )
  inside = """
    {response_xml("GASES", "multiple", "identifier", on_lines([correct_xml(["He", "Ne"]), gases_points]))}
    {response_xml("METALS", "multiple", "identifier", on_lines([correct_xml(["Fe", "Cu"]), metals_points]))}
    <outcomeDeclaration identifier='SCORE' cardinality='single' baseType='float' masteryValue='4.5'/>
    <outcomeDeclaration identifier='MAXSCORE' cardinality='single' baseType='float'><defaultValue><value>6</value></defaultValue></outcomeDeclaration>
    <itemBody>
    <choiceInteraction responseIdentifier='GASES' shuffle='false' maxChoices='2'>
    <simpleChoice identifier='He'>Helium</simpleChoice>
    <simpleChoice identifier='N'>Nitrogen</simpleChoice>
    <simpleChoice identifier='Ne'>Neon</simpleChoice>
    <simpleChoice identifier='Ar'>Argon</simpleChoice>
    </choiceInteraction>
    <choiceInteraction responseIdentifier='METALS' shuffle='false' maxChoices='0'>
    <simpleChoice identifier='Fe'>Iron</simpleChoice>
    <simpleChoice identifier='Cu'>Copper</simpleChoice>
    <simpleChoice identifier='S'>Sulfur</simpleChoice>
    </choiceInteraction>
    </itemBody>
    <responseProcessing>
    {mapping_rule("GASES")}
    {swapped}
    </responseProcessing>
    """
  expect worked_report("Elements", [inside]) == """
    q.xml: FAULTY
    q.xml:8: warning: ticking every choice earns the best score, 1.5 points
    q.xml:11: error: the declared maximum is out of reach: MAXSCORE is 6, but the best possible score is 4.5
      Question: q, "Elements"
      Part 1:   GASES
        Task:     Choice, pick up to 2 of 4
        Scoring:  the points below added up
          He   2  Helium
          N   -1  Nitrogen
          Ne   1  Neon
          Ar   1  Argon
        Correct:  He, Ne (3 points)
        Best:     He, Ne (3 points)
      Part 2:   METALS
        Task:     Choice, pick up to 3 of 3
        Scoring:  the points below added up, at most 1.5
          Fe  1  Iron
          Cu  1  Copper
          S   0  Sulfur
        Correct:  Fe, Cu (1.5 points)
        Best:     Fe, Cu (1.5 points)
      Total:    4.5 points
      Maximum:  6 (MAXSCORE, OUT OF REACH)

    """
}

test "a gap that no rule scores puts the maximum out of reach" {
  inside = """
    {response_xml("GAP1", "single", "string", on_lines([correct_xml(["go"])]))}
    {response_xml("GAP2", "single", "string", on_lines([correct_xml(["went"])]))}
    {response_xml("GAP3", "single", "string", on_lines([correct_xml(["gone"])]))}
    <outcomeDeclaration identifier='SCORE' cardinality='single' baseType='float' normalMaximum='3' masteryValue='2.5'/>
    <itemBody>
    <p>Today I <textEntryInteraction responseIdentifier='GAP1'/>.</p>
    <p>Yesterday I <textEntryInteraction responseIdentifier='GAP2'/>.</p>
    <p>I have <textEntryInteraction responseIdentifier='GAP3'/>.</p>
    </itemBody>
    <responseProcessing>
    {match_rule("GAP1", "1", "integer")}
    {match_rule("GAP2", "1", "integer")}
    </responseProcessing>
    """
  expect worked_report("Verbs", [inside]) == """
    q.xml: FAULTY
    q.xml:11: error: the declared maximum is out of reach: normalMaximum is 3, but the best possible score is 2
    q.xml:11: error: the pass mark is out of reach: masteryValue is 2.5, but the best possible score is 2
    q.xml:15: warning: no rule scores the response GAP3
      Question: q, "Verbs"
      Part 1:   GAP1
        Task:     Text entry, type a string
        Scoring:  1 point for the correct answer, and 0 for any other
        Correct:  "go" (1 point)
        Best:     "go" (1 point)
      Part 2:   GAP2
        Task:     Text entry, type a string
        Scoring:  1 point for the correct answer, and 0 for any other
        Correct:  "went" (1 point)
        Best:     "went" (1 point)
      Part 3:   GAP3
        Task:     Text entry, type a string
        Scoring:  none, since no rule scores it
        Correct:  "gone" (0 points)
        Best:     "gone" (0 points)
      Total:    2 points
      Maximum:  3 (normalMaximum, OUT OF REACH)

    """
}

test "parts that can only lose points come off the start" {
  hint_points = """
    <mapping><mapEntry mapKey='H1' mappedValue='-1'/><mapEntry mapKey='H2' mappedValue='-2'/></mapping>
    """
  tool_points = """
    <mapping><mapEntry mapKey='T1' mappedValue='-3'/><mapEntry mapKey='T2' mappedValue='-0.5'/></mapping>
    """
  inside = """
    {response_xml("HINT", "single", "identifier", on_lines([hint_points]))}
    {response_xml("TOOL", "single", "identifier", on_lines([tool_points]))}
    <outcomeDeclaration identifier='SCORE' cardinality='single' baseType='float' normalMaximum='4.5'><defaultValue><value>5</value></defaultValue></outcomeDeclaration>
    <itemBody>
    <choiceInteraction responseIdentifier='HINT' shuffle='false'>
    <simpleChoice identifier='H1'>A small hint</simpleChoice>
    <simpleChoice identifier='H2'>A large hint</simpleChoice>
    </choiceInteraction>
    <p>Measure it with a <inlineChoiceInteraction responseIdentifier='TOOL' shuffle='false' required='true'>
    <inlineChoice identifier='T1'>laser</inlineChoice>
    <inlineChoice identifier='T2'>ruler</inlineChoice>
    </inlineChoiceInteraction>.</p>
    </itemBody>
    <responseProcessing>
    {mapping_rule("HINT")}
    {mapping_rule("TOOL")}
    </responseProcessing>
    """
  expect worked_report("Costs", [inside]) == """
    q.xml: SOUND
      Question: q, "Costs"
      Part 1:   HINT
        Task:     Choice, pick up to 1 of 2
        Scoring:  the points below
          H1  -1  A small hint
          H2  -2  A large hint
        Correct:  none declared
        Best:     leave it blank (0 points)
      Part 2:   TOOL
        Task:     Drop-down choice, pick 1 of 2
        Scoring:  the points below
          T1    -3  laser
          T2  -0.5  ruler
        Correct:  none declared
        Best:     T2 (-0.5 points)
      Start:    5 points
      Total:    4.5 points
      Maximum:  4.5 (normalMaximum)

    """
}

test "one part with a rule is laid out as a part, and a start of 0 isn't shown" {
  inside = """
    {response_xml("ORDER", "ordered", "identifier", on_lines([correct_xml(["Me", "V", "E"])]))}
    <outcomeDeclaration identifier='SCORE' cardinality='single' baseType='float' normalMaximum='2'><defaultValue><value>0</value></defaultValue></outcomeDeclaration>
    <itemBody>
    <orderInteraction responseIdentifier='ORDER' shuffle='false'>
    <simpleChoice identifier='E'>Earth</simpleChoice>
    <simpleChoice identifier='Me'>Mercury</simpleChoice>
    <simpleChoice identifier='V'>Venus</simpleChoice>
    </orderInteraction>
    </itemBody>
    <responseProcessing>
    {match_rule("ORDER", "2", "integer")}
    </responseProcessing>
    """
  expect worked_report("Planets", [inside]) == """
    q.xml: SOUND
      Question: q, "Planets"
      Part 1:   ORDER
        Task:     Ordering, arrange 3 of 3
        Scoring:  2 points for the correct answer, and 0 for any other
          E     Earth
          Me    Mercury
          V     Venus
        Correct:  Me then V then E (2 points)
        Best:     Me then V then E (2 points)
      Total:    2 points
      Maximum:  2 (normalMaximum)

    """
}

test "two parts share a choice's name" {
  gap2_points = """
    <mapping><mapEntry mapKey='A' mappedValue='1'/><mapEntry mapKey='C' mappedValue='2'/></mapping>
    """
  inside = """
    {response_xml("GAP1", "single", "identifier", on_lines([correct_xml(["A"])]))}
    {response_xml("GAP2", "single", "identifier", on_lines([correct_xml(["A"]), gap2_points]))}
    <outcomeDeclaration identifier='SCORE' cardinality='single' baseType='float' normalMaximum='3'/>
    <itemBody>
    <p>Before cat comes <inlineChoiceInteraction responseIdentifier='GAP1' shuffle='false'>
    <inlineChoice identifier='A'>a</inlineChoice>
    <inlineChoice identifier='B'>an</inlineChoice>
    </inlineChoiceInteraction>.</p>
    <p>Before sun comes <inlineChoiceInteraction responseIdentifier='GAP2' shuffle='false'>
    <inlineChoice identifier='A'>a</inlineChoice>
    <inlineChoice identifier='C'>the</inlineChoice>
    </inlineChoiceInteraction>.</p>
    </itemBody>
    <responseProcessing>
    {match_rule("GAP1", "1", "integer")}
    {mapping_rule("GAP2")}
    </responseProcessing>
    """
  expect worked_report("Articles", [inside]) == """
    q.xml: FAULTY
    q.xml:6: warning: the correct answer earns 1 point, but another earns 2
    q.xml:16: error: another choice already has the identifier A
      Question: q, "Articles"
      Part 1:   GAP1
        Task:     Drop-down choice, pick up to 1 of 2
        Scoring:  1 point for the correct answer, and 0 for any other
          A    a
          B    an
        Correct:  A (1 point)
        Best:     A (1 point)
      Part 2:   GAP2
        Task:     Drop-down choice, pick up to 1 of 2
        Scoring:  the points below
          A  1  a
          C  2  the
        Correct:  A (1 point)
        Best:     C (2 points)
      Total:    3 points
      Maximum:  3 (normalMaximum)

    """
}

fn on_six_lines(rule: Str) -> Text {
  rule
    .replace("<responseIf>", "\n<responseIf>\n")
    .replace("<setOutcomeValue", "\n<setOutcomeValue")
    .replace("</responseIf>", "\n</responseIf>\n")
}

// Two gaps, with the rules from line 14 on if both are declared.
fn verbs(declared: Size, second_gap: Str, written: [Text]) -> Text {
  responses = [
    response_xml("GAP1", "single", "string", on_lines([correct_xml(["go"])])),
    response_xml("GAP2", "single", "string", on_lines([correct_xml(["went"])])),
  ]
  """
    {responses[..declared].join("\n")}
    <outcomeDeclaration identifier='SCORE' cardinality='single' baseType='float' normalMaximum='{declared}'/>
    <itemBody>
    <p>Today I <textEntryInteraction responseIdentifier='GAP1'/>.</p>
    <p>Yesterday I <textEntryInteraction responseIdentifier='{second_gap}'/>.</p>
    </itemBody>
    <responseProcessing>
    {written.map(rule => on_six_lines(rule)).join("\n")}
    </responseProcessing>
    """
}

test "a rule that overwrites, has an else, mixes two responses or comes second is unchecked" {
  first = match_rule("GAP1", "1", "integer")
  second = match_rule("GAP2", "1", "integer")
  one = "<baseValue baseType='integer'>1</baseValue>"
  zero = "<setOutcomeValue identifier='SCORE'>{one.replace("1", "0")}</setOutcomeValue>"
  with_else = first.replace("</responseIf>", "</responseIf>\n<responseElse>{zero}</responseElse>")
  case: (List<Text>, Int) = each(
    ([first, rule_xml(match_xml("GAP2", "GAP2"), one)], 20),
    ([with_else, second], 14),
    ([first, rule_xml(match_xml("GAP2", "GAP1"), "<sum>{score_variable}{one}</sum>")], 20),
    ([first, second, first], 26),
  )
  finding = "{case.1}: unchecked: this response rule is outside the supported subset"
  expect worked_report("Verbs", [verbs(2, "GAP2", case.0)])
    == report_without_key("UNCHECKED", [finding])
}

test "a shared response and a rule for an undeclared one are mistakes, with no key" {
  expect worked_report("Verbs", [verbs(1, "GAP1", [match_rule("GAP1", "1", "integer")])])
    == report_without_key("FAULTY", [
      "8: error: another interaction already uses the response GAP1",
    ])
  three = [
    match_rule("GAP1", "1", "integer"),
    match_rule("GAP2", "1", "integer"),
    match_rule("GAP3", "1", "integer"),
  ]
  expect worked_report("Verbs", [verbs(2, "GAP2", three)])
    == report_without_key("FAULTY", ["26: error: the response GAP3 isn't declared"])
}
