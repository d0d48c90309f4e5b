// Puts mistakes in a question of each kind, under each way of scoring it. The key has to be left
// out if the scoring reads one of them, and otherwise has to be as good as it was.
import ./review
import ./samples {
  Multipart, Sample, body_xml, capital_report, choices_xml, correct_xml, entry_xml, gap,
  gap_response, mapping_rule, mapping_xml, match_rule, on_lines, outcome_xml, processing_xml,
  report_without_key, response_xml, score_xml, template_xml, text_box, worded_choices_xml,
  worked_report,
}
import ./subset

table Asking | cardinality: Str | base_type: Str | correct: Str {
  choice     | "multiple"       | "identifier"   | "A B"
  ordering   | "ordered"        | "identifier"   | "B A C"
  drop_down  | "single"         | "identifier"   | "B"
  word       | "single"         | "string"       | "B"
  number     | "single"         | "integer"      | "2"
}

table Scorer       | has_rules: Bool | is_matched: Bool | is_mapped: Bool {
  match_correct    | false           | true             | false
  map_response     | false           | false            | true
  rule_for_match   | true            | true             | false
  rule_for_mapping | true            | false            | true
  no_rule          | true            | false            | false
}

data Drawn { asking: Asking, scorer: Scorer }

fn Drawn.body(self) -> Text {
  match @asking {
    :choice => choices_xml("choiceInteraction", "maxChoices='2'")
    :ordering => choices_xml("orderInteraction", "")
    :drop_down =>
      "<p>{choices_xml("inlineChoiceInteraction", "").replace("simpleChoice", "inlineChoice")}</p>"
    :word | :number => text_box
  }
}

fn Drawn.key(self) -> Str {
  if @asking == :number { "2" } else { "B" }
}

// Its only mistakes are its two maximums, which are both out of reach.
fn Drawn.xml(self) -> Text {
  sample = Sample {
    cardinality: @asking.cardinality,
    base_type: @asking.base_type,
    correct: @asking.correct.words().map(value => Text(value)),
    bounds: "defaultValue='1'",
    entries: ["mapKey='{@key()}' mappedValue='3'"],
    outcomes: outcome_xml("SCORE", "normalMaximum='50'", "7") + outcome_xml("MAXSCORE", "", "60"),
    body: @body(),
    template: @scorer.name,
  }

  if not @scorer.has_rules { return sample.xml() }

  var rules: List<Text> = [match_rule("G1")]
  if @scorer.is_matched { rules.push(match_rule("RESPONSE", "2")) }
  if @scorer.is_mapped { rules.push(mapping_rule("RESPONSE")) }
  Multipart {
    responses: [sample.declaration("RESPONSE"), gap_response("G1")],
    outcomes: sample.outcomes,
    body: [sample.body, gap("G1")],
    rules,
  }.xml()
}

// What a mistake is in.
type Place =
  | essential  // Every key depends on it.
  | correct_answer
  | mapping
  | letter_case
  | number_base
  | most_choices
  | start
  | normal_maximum
  | maxscore_default
  | other

fn Drawn.reads(self, place: Place) -> Bool {
  match place {
    :essential => true
    :correct_answer => @scorer.is_matched
    :mapping => @scorer.is_mapped
    :letter_case => @scorer.is_mapped and @asking == :word
    :number_base => @asking == :number
    :most_choices => @asking != :ordering  // It has no minChoices, so every choice is ordered.
    :start => @scorer.has_rules
    :normal_maximum | :maxscore_default | :other => false
  }
}

// It's made by replacing the first `written` in the file.
data Mistake { place: Place, written: Text, damaged: Text }

fn mistake(place: Place, written: Str, damaged: Str) -> Mistake {
  Mistake { place, written, damaged }
}

fn place_of(element: Str, attribute: Str, tag: Str) -> Place {
  match attribute {
    "adaptive" | "minChoices" | "required" => :essential
    "cardinality" | "baseType" => if tag.contains("MAXSCORE") { :other } else { :essential }
    "caseSensitive" => :letter_case
    "base" => :number_base
    "maxChoices" => :most_choices
    "normalMaximum" => :normal_maximum
    else => if element is "mapping" | "mapEntry" { :mapping } else { :other }
  }
}

// Returns a bad value for each attribute that has a type, on each tag of the first part and of the
// outcomes. A name isn't spoiled, since that only makes it another name.
fn bad_values(file: Str) -> List<Mistake> {
  var all = List<Mistake>()
  for piece in file.split('<') {
    tag = piece.cut('>').0.trim_suffix("/")
    element = tag.cut(' ').0
    definition = subset.definitions.get(element) else continue
    if tag.contains("'G1'") or tag.contains("mapKey='x'") or tag == "mapping" { continue }

    for known in definition.attributes.filter(each => each.value is not :text | :identifier) {
      if tag.contains("MAXSCORE") and known.value is :number { continue }  // That's unchecked.
      rest = tag.words().filter(each => not each.starts_with("{known.name}=")).join(" ")
      place = place_of(element, known.name, tag)
      all.push(mistake(place, "<{tag}", "<{rest} {known.name}='0,0'"))
    }
  }

  all
}

// Returns the mistakes in which something is missing, repeated or at odds with something else.
fn Drawn.misfits(self) -> List<Mistake> {
  values = @asking.correct.words().map(value => "<value>{value}</value>").join("")
  answer = "<correctResponse>{values}</correctResponse>"
  entry = "<mapEntry mapKey='{@key()}' mappedValue='9'/>"
  start = "<defaultValue><value>7</value></defaultValue>"
  [
    mistake(:correct_answer, values, ""),
    mistake(:correct_answer, answer, answer + answer),
    mistake(:mapping, "</mapping>", "{entry}</mapping>"),
    mistake(:mapping, "</mapping>", "</mapping><mapping>{entry}</mapping>"),
    mistake(:mapping, "</mapping>", "<mapEntry mappedValue='9'/></mapping>"),
    mistake(:mapping, " mappedValue='3'", ""),
    mistake(:mapping, "<mapping defaultValue='1'", "<mapping lowerBound='2' upperBound='1'"),
    mistake(:other, "</mapping>", "<mapEntry mapKey='' mappedValue='0,0'/></mapping>"),
    mistake(:start, "<value>7</value>", ""),
    mistake(:start, "<value>7</value>", "<value>0,0</value>"),
    mistake(:start, "<value>7</value>", "<value>7</value><value>8</value>"),
    mistake(:start, start, start + start),
    mistake(
      :start,
      "'float' normalMaximum='50'>{start}",
      "'integer' normalMaximum='50'>{start.replace("7", "7.0")}",
    ),
    mistake(:maxscore_default, "<value>60</value>", ""),
    mistake(:maxscore_default, "<value>60</value>", "<value>0,0</value>"),
    mistake(:other, "<value>60</value>", "<value>60</value><value>60</value>"),
    mistake(:other, "'float' >", "'string' >"),
    mistake(:other, "<itemBody>", "{outcome_xml("MAXSCORE")}<itemBody>"),
    mistake(:essential, "<itemBody>", "{outcome_xml("SCORE")}<itemBody>"),
  ]
}

fn Drawn.mistakes(self) -> List<Mistake> { bad_values(@xml()) + @misfits() }

fn Drawn.expect_key_unless_read(self, made: [Mistake]) {
  var file = @xml()
  before = review.check(file)
  for each in made {
    expect file.contains(each.written)
    file = file.replace_first(each.written, each.damaged)
  }

  after = review.check(file)
  expect after.verdict() == :faulty and not after.found.has(:unchecked)
  expect (after.key is none) == made.any(each => @reads(each.place))
  key = after.key else return
  expect key.total == before.key?.total

  // The mistake is still reported, and so is each maximum that's still a number.
  errors = after.found.all.filter(finding => finding.severity == :error)
  expect errors.any(finding => not finding.message.contains("out of reach"))
  expect errors.any(finding => finding.message.contains("out of reach: normalMaximum is 50"))
    == made.all(each => each.place != :normal_maximum)
  expect errors.any(finding => finding.message.contains("out of reach: MAXSCORE is 60"))
    == made.all(each => each.place != :maxscore_default)
}

test "a mistake loses the key exactly when the scoring reads it" {
  drawn = Drawn { asking: each(Asking.all), scorer: each(Scorer.all) }
  for made in drawn.mistakes() { drawn.expect_key_unless_read([made]) }
}

test "so do several together" (drawn: Drawn, picks: [u8; 3]) {
  // Each is in a place of its own, and is made only if those before it have left its text.
  all = drawn.mistakes()
  var made = List<Mistake>(), file = drawn.xml()
  for pick in picks {
    next = all[Int(pick) % all.size]
    if made.any(each => each.place == next.place) or not file.contains(next.written) { continue }
    file = file.replace_first(next.written, next.damaged)
    made.push(next)
  }

  drawn.expect_key_unless_read(made)
}

test "what's unchecked loses the key, even behind a mistake that the scoring doesn't read" {
  drawn = Drawn { asking: :word, scorer: each(Scorer.all) }
  overlapping = "<mapEntry mapKey='york' mappedValue='1' caseSensitive='false'/>"
    + "<mapEntry mapKey='York' mappedValue='2'/></mapping>"
  for made in drawn.mistakes().filter(each => not drawn.reads(each.place)) {
    file = drawn.xml().replace_first(made.written, made.damaged)
    checked = review.check(file.replace_first("</mapping>", overlapping))
    expect checked.found.has(:unchecked) and checked.key is none
  }
}

fn mapped_twice(scorer: Str) -> Text {
  worked_report("Capital", [
    response_xml("RESPONSE", "single", "string", on_lines([
      correct_xml(["Oslo"]),
      mapping_xml(on_lines([entry_xml("Oslo", "2"), entry_xml("Oslo", "1")])),
    ])),
    score_xml(2),
    body_xml(on_lines([text_box])),
    template_xml(scorer),
  ])
}

test "a key that's mapped twice loses the marking key only if the mapping is used" {
  expect mapped_twice("map_response")
    == report_without_key("FAULTY", ["6: error: the key \"Oslo\" is mapped twice"])
  expect mapped_twice("match_correct") == """
    q.xml: FAULTY
    q.xml:4: warning: the match_correct template ignores this mapping
    q.xml:6: error: the key "Oslo" is mapped twice
    q.xml:9: error: the declared maximum is out of reach: normalMaximum is 2, but the best possible score is 1
      Question: q, "Capital"
      Task:     Text entry, type a string
      Scoring:  1 point for the correct answer, and 0 for any other
      Correct:  "Oslo" (1 point)
      Best:     "Oslo" (1 point)
      Maximum:  2 (normalMaximum, OUT OF REACH)

    """
}

test "three mistakes that map_response never reads leave the key" {
  expect worked_report("Gases", [
    response_xml("RESPONSE", "multiple", "identifier", on_lines([
      "<correctResponse/>",
      mapping_xml(
        on_lines([entry_xml("He", "1", "caseSensitive='False'"), entry_xml("Ne", "1")]),
        "defaultValue='-1'",
      ),
    ])),
    score_xml(3, default: "0,0"),
    body_xml(on_lines([
      worded_choices_xml("choiceInteraction", "maxChoices='2'", [
        "He Helium", "N Nitrogen", "Ne Neon",
      ]),
    ])),
    template_xml("map_response"),
  ]) == """
    q.xml: FAULTY
    q.xml:3: error: <correctResponse> needs at least one <value>
    q.xml:5: error: caseSensitive is "False", but has to be true or false
    q.xml:9: error: the declared maximum is out of reach: normalMaximum is 3, but the best possible score is 2
    q.xml:10: error: SCORE's default is "0,0", but has to be a number
      Question: q, "Gases"
      Task:     Choice, pick up to 2 of 3
      Scoring:  the points below added up
        He   1  Helium
        N   -1  Nitrogen
        Ne   1  Neon
      Correct:  none declared
      Best:     He, Ne (2 points)
      Maximum:  3 (normalMaximum, OUT OF REACH)

    """
}

fn bastille(mappings: [Text], start: Str) -> Text {
  worked_report("Bastille", [
    response_xml("YEAR", "single", "integer", on_lines([correct_xml(["1789"])] + mappings)),
    score_xml(2, start),
    body_xml(on_lines([gap("YEAR")])),
    processing_xml(match_rule("YEAR", "1", "integer")),
  ])
}

test "a rule for the correct answer reads SCORE's default, but not the mapping" {
  expect bastille([], start: "0,5") == report_without_key("FAULTY", [
    "6: error: SCORE's default is \"0,5\", but has to be a number",
  ])
  expect bastille([mapping_xml(on_lines([entry_xml("1789", "0,5")]))], start: "") == """
    q.xml: FAULTY
    q.xml:4: warning: the rule for YEAR ignores this mapping
    q.xml:5: error: mappedValue is "0,5", but has to be a number
    q.xml:8: error: the declared maximum is out of reach: normalMaximum is 2, but the best possible score is 1
      Question: q, "Bastille"
      Part 1:   YEAR
        Task:     Text entry, type an integer
        Scoring:  1 point for the correct answer, and 0 for any other
        Correct:  1789 (1 point)
        Best:     1789 (1 point)
      Total:    1 point
      Maximum:  2 (normalMaximum, OUT OF REACH)

    """
}

// Returns the report of a text box whose response, on line 2, has this inside it.
fn box_report(template: Str, inside: Str) -> Text {
  capital_report(
    [response_xml("RESPONSE", "single", "string", inside), outcome_xml("SCORE")],
    template,
  )
}

test "a correct answer that's missing leaves the key, but one that's unreadable doesn't" {
  expect box_report("match_correct", "") == """
    q.xml: FAULTY
    q.xml:2: error: the match_correct template needs a <correctResponse>
      Question: q, "Capital"
      Task:     Text entry, type a string
      Scoring:  1 point for the correct answer, and 0 for any other
      Correct:  none declared
      Best:     leave it blank (0 points)
      Maximum:  none declared

    """
  expect box_report("match_correct", "<correctResponse/>")
    == report_without_key("FAULTY", ["2: error: <correctResponse> needs at least one <value>"])
}

test "a mapping that's unreadable isn't also called missing" {
  expect box_report("map_response", "")
    == report_without_key("FAULTY", ["2: error: the map_response template needs a <mapping>"])
  crossed = mapping_xml(entry_xml("Oslo", "1"), "lowerBound='2' upperBound='1'")
  expect box_report("map_response", "\n{crossed}")
    == report_without_key("FAULTY", ["3: error: lowerBound is 2, which is above upperBound, 1"])
}

test "an overlap past a mistake in an ignored mapping is reported at its line" {
  entries = on_lines([
    entry_xml("Bergen", "none"),
    entry_xml("oslo", "1", "caseSensitive='false'"),
    entry_xml("Oslo", "2"),
  ])
  expect box_report("match_correct", "{correct_xml(["Oslo"])}\n{mapping_xml(entries)}")
    == report_without_key("FAULTY", [
      "3: warning: the match_correct template ignores this mapping",
      `4: error: mappedValue is "none", but has to be a number`,
      `6: unchecked: the key "Oslo" also matches "oslo", which ignores case and has different points`,
    ])
}

test "past an entry that can't be read, or in a repeated mapping, only overlaps are looked for" {
  // These have an empty key, a key that ends with a space, a key that's mapped twice and an
  // overlap.
  entries = entry_xml("", "1")
    + entry_xml("a ", "1", "caseSensitive='false'")
    + entry_xml("a ", "2")
    + entry_xml("A ", "2")
  crossed = "lowerBound='2' upperBound='1'"
  (inside, error) = each(
    (
      mapping_xml("<mapEntry mappedValue='1'/>{entries}", crossed),
      "<mapEntry> needs the attribute mapKey",
    ),
    (
      mapping_xml(entries, crossed) + mapping_xml(entry_xml("b", "1")),
      "<responseDeclaration> can have only one <mapping>",
    ),
  )
  expect box_report("map_response", inside) == report_without_key("FAULTY", [
    "2: error: {error}",
    `2: unchecked: the key "A " also matches "a ", which ignores case and has different points`,
  ])
}
