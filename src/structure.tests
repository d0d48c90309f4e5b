import ./samples { choices_xml, item_xml, listed, outcome_xml, rubric_xml }

fn in_file(text: Str) -> List<Text> {
  var found = Findings {}
  check(xml.parse(text), edit found)
  listed(found)
}

fn in_item(lines: [Text]) -> List<Text> { in_file(item_xml(lines)) }
fn in_body(markup: Str) -> List<Text> { in_item(["<itemBody>{markup}</itemBody>"]) }

fn in_mapping(attributes: Str) -> List<Text> {
  in_item([
    "<responseDeclaration identifier='R' cardinality='single'>",
    "<mapping><mapEntry mapKey='A' {attributes}/></mapping></responseDeclaration>",
  ])
}

test "ordinary markup passes" {
  expect in_body("<p xml:lang='en'>a <b>b</b><br/><img src='x' alt=''/></p><ul><li>c</li></ul>")
    == []
  expect in_body("<table><tbody><tr><td>a</td><th><p>b</p></th></tr></tbody></table>") == []
}

test "a prefix on QTI's own elements makes no difference" {
  start =
    "<q:assessmentItem xmlns:q='{subset.namespace}' identifier='q' title='Q' timeDependent='0'>"
  expect in_file("{start}<q:itemBody/></q:assessmentItem>") == []
}

test "other kinds of file are unchecked" {
  text = each(
    item_xml([]).replace("v2p1", "v2p2"),
    item_xml([]).replace("assessmentItem", "assessmentTest"),
    "<assessmentItem/>",
  )
  expect in_file(text) is [only] and only.starts_with("1 unchecked: ")
}

test "an element or an attribute that isn't listed is unchecked, however deep" {
  expect in_body("<div><p><b><hottext/></b></p></div>")
    == ["2 unchecked: <hottext> inside <b> is outside the supported subset"]
  expect in_body("<p xmlns='urn:x'/>")
    == ["2 unchecked: <p> of the namespace \"urn:x\" is outside the supported subset"]
  expect in_body("<p><textEntryInteraction responseIdentifier='R'\npatternMask='a'/></p>") == [
    "3 unchecked: the attribute patternMask of <textEntryInteraction> is outside the supported subset",
  ]
  expect in_body("<p xmlns:x='urn:x' x:id='a'/>")
    == ["2 unchecked: the attribute id (from urn:x) of <p> is outside the supported subset"]
  expect in_item(["<responseProcessing><exitResponse/></responseProcessing>"])
    == ["2 unchecked: <exitResponse> inside <responseProcessing> is outside the supported subset"]
  expect in_body("<div><responseCondition/></div>")
    == ["2 unchecked: <responseCondition> inside <div> is outside the supported subset"]
}

test "a long namespace is cut short in a finding" {
  start = "n".repeat(100)
  (namespace, shown) =
    each((start, start), ("{start}é", "{start}…"), (start.repeat(10), "{start}…"))
  expect in_body("<p xmlns:x='{namespace}' x:id='a'><x:b/></p>") == [
    "2 unchecked: the attribute id (from {shown}) of <p> is outside the supported subset",
    "2 unchecked: <b> of the namespace \"{shown}\" is outside the supported subset",
  ]
}

test "an attribute has to be there, and to fit its type" {
  expect in_mapping("mappedValue=' 1e0 ' caseSensitive='1'") == []
  expect in_mapping("") == ["3 error: <mapEntry> needs the attribute mappedValue"]
  expect in_mapping("mappedValue='1,5' caseSensitive='yes'") == [
    "3 error: mappedValue is \"1,5\", but has to be a number",
    "3 error: caseSensitive is \"yes\", but has to be true or false",
  ]
  expect in_mapping("mappedValue='0.3333333333'") is [only] and only.starts_with("3 unchecked: ")
  expect in_item(["<outcomeDeclaration identifier='1st' cardinality='many'/>"]) == [
    "2 error: identifier is \"1st\", but has to be an identifier, such as choice_1",
    "2 error: cardinality is \"many\", but has to be one of single, multiple, ordered, record",
  ]
  expect in_body("<p><textEntryInteraction responseIdentifier='R' base='-2'/></p>")
    == ["2 error: base is \"-2\", but has to be a whole number from 0 to 2147483647"]
  expect parse_count(each("-1", "1.0", "", "2147483648")) is none
}

test "children have an order, a number and a level" {
  expect in_item(["<responseProcessing/>", "<itemBody/>", "<itemBody/>"]) == [
    "3 error: <itemBody> has to come before <responseProcessing>",
    "4 error: <assessmentItem> can have only one <itemBody>",
  ]
  expect in_body("<choiceInteraction responseIdentifier='R'/>")
    == ["2 error: <choiceInteraction> needs at least one <simpleChoice>"]
  expect in_body("loose <b/><p><div/></p>") == [
    "2 error: <itemBody> can't hold text directly",
    "2 error: <b> has to be inside a block, such as <p>",
    "2 error: <div> is a block, so it can't be inside <p>",
  ]
}

test "only XML's own white space may stand between children" {
  expect in_body(" \t\n&#13;<p/> ") == []
  space = each("&#xa0;", "\u{a0}", "\u{200b}", "\u{3000}", "\u{feff}")
  expect in_body("{space}<p/>") == ["2 error: <itemBody> can't hold text directly"]
  expect in_item([space]) == ["2 error: <assessmentItem> can't hold text directly"]
}

test "stray text is reported where it is, each time" {
  expect in_item(["<itemBody>", "<p/>", "", "\u{a0}", "<p/>", "oops", "</itemBody>"]) == [
    "5 error: <itemBody> can't hold text directly",
    "7 error: <itemBody> can't hold text directly",
  ]
}

test "a rubric may stand wherever a div may, and gets a div's finding elsewhere" {
  (place, findings) = each(
    ("@", 0),
    ("<div>a @ b</div>", 0),
    ("<blockquote>@</blockquote>", 0),
    ("<ul><li>@</li></ul>", 0),
    ("<dl><dd>@</dd></dl>", 0),
    ("<table><tbody><tr><td>@</td></tr></tbody></table>", 0),
    ("{choices_xml("choiceInteraction", "")}@", 0),
    ("{rubric_xml("tutor")}@", 0),
    ("<p>@</p>", 1),
    ("<div><b>@</b></div>", 1),
    ("<ul>@</ul>", 1),
    ("<p><object data='a' type='b'>@</object></p>", 1),
    ("</itemBody>@<itemBody>", 1),
  )
  for_div = in_body(place.replace("@", "<div/>"))
  expect for_div.size == findings
  expect in_body(place.replace("@", rubric_xml("scorer")))
    == for_div.map(finding => finding.replace("<div>", "<rubricBlock>"))
}

test "a rubric holds what a blockquote does, and its mistakes are in the same words" {
  (markup, findings) = each(
    ("", 0),
    ("<h1>a</h1><p>b</p><ol><li>c</li></ol><hr/><div>d</div>", 0),
    ("bare", 1),
    ("<b>a</b>", 1),
    ("<p><img src='a'/></p>", 1),
    ("<li/>", 1),
    ("<feedbackBlock/><p><feedbackInline/></p>", 2),
  )
  for_quote = in_body("<blockquote>{markup}</blockquote>")
  expect for_quote.size == findings
  expect in_body(rubric_xml("tutor", markup))
    == for_quote.map(finding => finding.replace("<blockquote>", "<rubricBlock>"))
}

test "a rubric inside an interaction or another rubric is unchecked, however deep" {
  outer = each(
    rubric_xml("scorer", "@"),
    choices_xml("choiceInteraction", "").replace("Option A", "@"),
    choices_xml("orderInteraction", "").replace("Option C", "@"),
    "<orderInteraction responseIdentifier='R'><prompt>@</prompt></orderInteraction>".replace(
      "</prompt>",
      "</prompt><simpleChoice identifier='A'/>",
    ),
  )
  (between, parent) = each(("<div>@</div>", "div"), ("<ul><li><p>@</p></li></ul>", "p"))

  // The inner one's own mistakes aren't looked for.
  inner = "<rubricBlock>bare</rubricBlock>"
  expect in_body(outer.replace("@", between).replace("@", inner))
    == ["2 unchecked: <rubricBlock> inside <{parent}> is outside the supported subset"]
}

test "a rubric takes id, class and label, and needs a view" {
  expect in_body("<rubricBlock id='a' class='b' label='c' view='tutor'/>") == []
  expect in_body("<rubricBlock/>") == ["2 error: <rubricBlock> needs the attribute view"]
  expect in_body("<rubricBlock view='tutor' use='x'/>")
    == ["2 unchecked: the attribute use of <rubricBlock> is outside the supported subset"]
}

test "a view lists one or more readers, and any other is one error" {
  readers = "author, candidate, proctor, scorer, testConstructor, tutor"
  for view in [readers.replace(",", ""), "scorer scorer", " tutor&#9;&#10;&#13;author\n"] {
    expect in_body(rubric_xml(view)) == []
  }

  view = each("", "Scorer", "score", "scorer,tutor", "scorer\u{a0}tutor", "marker tutor judge")
  expect in_body(rubric_xml(" {view} "))
    == ["2 error: view is \"{view}\", but has to be one or more of {readers}"]
}

type ViewWord = author | candidate | proctor | scorer | tutor | marker | score

test "an outcome's view gets the finding that a rubric's does, unless it's empty" (
  listed_words: List<ViewWord>,
) {
  view = " " + listed_words.map(word => Text(word.name)).join(each(" ", "&#9;", ","))
  found = in_item([outcome_xml(each("SCORE", "MAXSCORE"), "view='{view}'")])
  expect found == if listed_words.is_empty() { List<Text>() } else { in_body(rubric_xml(view)) }
}
