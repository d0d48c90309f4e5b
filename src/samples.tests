// Builds question files for tests, and gets their reports.
import ./findings { Findings }
import ./points
import ./report
import ./review
import ./subset

// Returns an item whose start tag is line 1, with each of these on a line of its own after it.
pub fn item_xml(lines: [Text]) -> Text {
  start =
    "<assessmentItem xmlns='{subset.namespace}' identifier='q' title='Q' timeDependent='false'>"
  "{start}\n{lines.join("\n")}\n</assessmentItem>\n"
}

pub fn report_of(file: Str) -> Text { report.for_file("q.xml", review.check(file)) }

// Returns the verdict and the findings, as they're printed.
pub fn headlines(sample: Sample) -> List<Text> {
  report_of(sample.xml()).lines().filter(line => line.starts_with("q.xml")).map(line => Text(line))
}

// The owner's worked examples each have a title, and say that they aren't adaptive.
pub fn worked_report(title: Str, lines: [Text]) -> Text {
  report_of(item_xml(lines).replace_first("title='Q'", "title='{title}' adaptive='false'"))
}

// Returns the report that's due for a file with no key. Each finding begins with its line.
pub fn report_without_key(verdict: Str, findings: [Text]) -> Text {
  lines = findings.map(finding => "q.xml:{finding}\n").join("")
  "q.xml: {verdict}\n{lines}  No marking key, because of the findings above.\n"
}

pub fn listed(found: Findings) -> List<Text> {
  found.all.map(finding => "{finding.line} {finding.severity.name}: {finding.message}")
}

// Returns the findings in the order of their lines, and then the total if there's a key.
pub fn findings_and_total(text: Str) -> List<Text> {
  checked = review.check(text)
  lines = listed(Findings { all: checked.found.all.sorted_by(finding => finding.line) })
  if checked.key is some(key) { lines + ["total {points.show(key.total)}"] } else { lines }
}

pub fn outside(line: Int, what: Str) -> Text {
  "{line} unchecked: {what} is outside the supported subset"
}

// Fails the test if there's nothing to replace.
pub fn replaced(file: Str, written: Str, replacement: Str) -> Text {
  expect file.contains(written)
  file.replace(written, replacement)
}

// Lays out what's inside an element, so that each piece and each of the two tags has its own line.
pub fn on_lines(pieces: [Text]) -> Text { "\n{pieces.join("\n")}\n" }

pub fn response_xml(name: Str, cardinality: Str, base_type: Str, inside: Str) -> Text {
  attributes = "identifier='{name}' cardinality='{cardinality}' baseType='{base_type}'"
  "<responseDeclaration {attributes}>{inside}</responseDeclaration>"
}

pub fn correct_xml(values: [Text]) -> Text {
  "<correctResponse>{values.map(value => "<value>{value}</value>").join("")}</correctResponse>"
}

pub fn mapping_xml(entries: Str, attributes: Str = "") -> Text {
  "<mapping {attributes}>{entries}</mapping>"
}

pub fn entry_xml(key: Str, worth: Str, attributes: Str = "") -> Text {
  "<mapEntry mapKey='{key}' mappedValue='{worth}' {attributes}/>"
}

pub fn body_xml(inside: Str) -> Text { "<itemBody>{inside}</itemBody>" }

pub fn template_xml(name: Str) -> Text {
  "<responseProcessing template='http://www.imsglobal.org/question/qti_v2p1/rptemplates/{name}'/>"
}

pub fn processing_xml(rules: Str) -> Text { "<responseProcessing>{rules}</responseProcessing>" }

pub fn outcome_xml(name: Str, attributes: Str = "", default: Str = "") -> Text {
  inside = if default.is_empty() {
    ""
  } else {
    "<defaultValue><value>{default}</value></defaultValue>"
  }

  start = "<outcomeDeclaration identifier='{name}' cardinality='single' baseType='float'"
  "{start} {attributes}>{inside}</outcomeDeclaration>"
}

// Declares SCORE with a normalMaximum, and with any default on the next line.
pub fn score_xml(maximum: Int, default: Str = "") -> Text {
  outcome_xml("SCORE", "normalMaximum='{maximum}'", default).replace("<default", "\n<default")
}

// The parts of a sound question. Each is on the line that its comment gives.
pub data Sample {
  cardinality: Text = "multiple",                                                      // 2
  base_type: Text = "identifier",                                                      // 2
  correct: List<Text> = ["A", "B"],                                                    // 3
  bounds: Text = "",                                                                   // 4
  entries: List<Text> = ["mapKey='A' mappedValue='1'", "mapKey='B' mappedValue='2'"],  // 4
  outcomes: Text = outcome_xml("SCORE", "normalMaximum='3'"),                          // 6
  body: Text = choices_xml("choiceInteraction", "maxChoices='2'"),                     // 7
  template: Text = "map_response",                                                     // 8
}

pub fn choices_xml(interaction: Str, attributes: Str, ids: [Text] = ["A", "B", "C"]) -> Text {
  choices = ids.map(id => "<simpleChoice identifier='{id}'>Option {id}</simpleChoice>").join("")
  "<{interaction} responseIdentifier='RESPONSE' {attributes}>{choices}</{interaction}>"
}

// Each choice is written as its identifier, a space and its wording, and takes a line.
pub fn worded_choices_xml(tag: Str, attributes: Str, choices: [Text]) -> Text {
  lines = choices.map(choice => {
    (id, wording) = choice.cut(' ')
    "<simpleChoice identifier='{id}'>{wording else ""}</simpleChoice>\n"
  })

  "<{tag} responseIdentifier='RESPONSE' shuffle='false' {attributes}>\n{lines.join("")}</{tag}>"
}

pub const text_box = "<p><textEntryInteraction responseIdentifier='RESPONSE'/></p>"

pub fn rubric_xml(view: Str, markup: Str = "<p>Note.</p>") -> Text {
  "<rubricBlock view='{view}'>{markup}</rubricBlock>"
}

// Returns the response's declaration on one line, for a question that has other parts too.
pub fn Sample.declaration(self, name: Str) -> Text {
  response_xml(name, @cardinality, @base_type, @answer_and_mapping().join(""))
}

fn Sample.answer_and_mapping(self) -> List<Text> {
  entries = @entries.map(entry => "<mapEntry {entry}/>").join("")
  [
    if @correct.is_empty() { "" } else { correct_xml(@correct) },
    if entries.is_empty() { "" } else { mapping_xml(entries, @bounds) },
  ]
}

pub fn Sample.xml(self) -> Text {
  item_xml([
    response_xml("RESPONSE", @cardinality, @base_type, on_lines(@answer_and_mapping())),
    @outcomes,
    body_xml(@body),
    template_xml(@template),
  ])
}

// A text box whose only key earns the maximum.
pub fn typing(key: Str) -> Sample {
  Sample {
    cardinality: "single",
    base_type: "string",
    correct: [],
    entries: ["mapKey='{key}' mappedValue='3'"],
    body: text_box,
  }
}

// A question whose best score is 1.
pub fn one_pointer(outcomes: Str) -> Sample {
  Sample {
    cardinality: "single",
    correct: ["A"],
    entries: [],
    outcomes,
    body: choices_xml("choiceInteraction", "maxChoices='1'", ["A", "B"]),
    template: "match_correct",
  }
}

pub const score_variable = "<variable identifier='SCORE'/>"

// Returns a rule that sets SCORE to the value if the condition holds.
pub fn rule_xml(condition: Str, value: Str) -> Text {
  action = "<setOutcomeValue identifier='SCORE'>{value}</setOutcomeValue>"
  "<responseCondition><responseIf>{condition}{action}</responseIf></responseCondition>"
}

pub fn match_xml(given: Str, correct: Str) -> Text {
  "<match><variable identifier='{given}'/><correct identifier='{correct}'/></match>"
}

pub fn answered_xml(response: Str) -> Text {
  "<not><isNull><variable identifier='{response}'/></isNull></not>"
}

pub fn match_rule(response: Str, points: Str = "1", base_type: Str = "float") -> Text {
  added = "<baseValue baseType='{base_type}'>{points}</baseValue>"
  rule_xml(match_xml(response, response), "<sum>{score_variable}{added}</sum>")
}

pub fn mapping_rule(response: Str) -> Text {
  added = "<mapResponse identifier='{response}'/>"
  rule_xml(answered_xml(response), "<sum>{score_variable}{added}</sum>")
}

// Declares a string response, with a correct answer and a mapping of it unless they're left empty.
pub fn gap_response(name: Str, correct: Str = "x", worth: Str = "") -> Text {
  var inside = ""
  if not correct.is_empty() { inside.add(correct_xml([correct])) }
  if not worth.is_empty() { inside.add(mapping_xml(entry_xml("x", worth))) }
  response_xml(name, "single", "string", inside)
}

// Returns the report of a text box that a template scores. The declarations begin on line 2.
pub fn capital_report(declarations: [Text], template: Str = "match_correct") -> Text {
  worked_report("Capital", declarations + [body_xml(text_box), template_xml(template)])
}

pub fn gap(name: Str) -> Text { text_box.replace("RESPONSE", name) }

// A sound question with rules, whose best total is 3. Each comment gives the lines that its field
// takes while it has two items.
pub data Multipart {
  responses: List<Text> = [gap_response("G1"), gap_response("G2", worth: "2")],  // 2 and 3
  outcomes: Text = outcome_xml("SCORE", "normalMaximum='3'"),                    // 4
  body: List<Text> = [gap("G1"), gap("G2")],                                     // 5 and 6
  rules: List<Text> = [match_rule("G1"), mapping_rule("G2")],                    // 7 and 8
}

pub fn Multipart.xml(self) -> Text {
  item_xml(@responses + [@outcomes, body_xml(@body.join("\n")), processing_xml(@rules.join("\n"))])
}
