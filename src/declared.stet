// What a file's tree declares, by QTI's rules and those in README.md and NOTES.md. Only claims use
// this, and it calls nothing of the code that reads a question, so that one slip can't change both.
import decimal
import unicode
import ./points
import ./question { Cardinality, Input, Mapping, Question, worth }
import ./wording
import ./xml { Attribute, Element, Node }

pub spec fn attribute(element: Element, name: Str) -> Attribute? {
  element.attributes.first_where(each => each.namespace == "" and each.name == name)
}

// Returns an attribute's value without the spaces around it.
pub spec fn word(element: Element, name: Str) -> [u8]? {
  (try attribute(element, name)).value.trim()
}

// Returns a number in billionths.
pub spec fn number(element: Element, name: Str) -> Int? {
  decimal.read((try attribute(element, name)).value.trim(), 9)
}

pub spec fn count(element: Element, name: Str) -> Int? { parsed_int(try word(element, name)) }

pub spec fn is_count(element: Element, name: Str) -> Bool {
  count(element, name) is some(n) and 0 <= n < 1 << 31
}

pub spec fn flag(element: Element, name: Str) -> Bool? {
  written = try word(element, name)
  written == "true" or written == "1"
}

pub spec fn children(parent: Element, name: Str) -> List<Element> {
  parent.content.filter_map(node => if node is :element(child) and child.name == name {
    child
  } else {
    none
  })
}

// Returns the maximum that an <outcomeDeclaration> declares, if it declares one.
pub spec fn maximum(outcome: Element) -> Int? {
  if word(outcome, "identifier") == "SCORE" { return number(outcome, "normalMaximum") }
  if word(outcome, "identifier") == "MAXSCORE" { default_number(outcome) } else { none }
}

pub spec fn default_number(outcome: Element) -> Int? {
  default = try children(outcome, "defaultValue").first()
  value = try children(default, "value").first()
  decimal.read(value.text().trim(), 9)
}

pub spec fn maximums(root: Element) -> List<Int> {
  children(root, "outcomeDeclaration").filter_map(outcome => maximum(outcome))
}

// Whether SCORE is declared, and has this default, which is 0 if it's left out.
pub spec fn starts_at(root: Element, start: Int) -> Bool {
  declarations = children(root, "outcomeDeclaration")
  (any outcome in declarations { word(outcome, "identifier") == "SCORE" })
    and every outcome in declarations {
      if word(outcome, "identifier") == "SCORE" { has_default(outcome, start) }
    }
}

pub spec fn has_default(outcome: Element, amount: Int) -> Bool {
  has_readable_default(outcome) and (default_number(outcome) else 0) == amount
}

// Whether the outcome's default is left out, or is just one number.
pub spec fn has_readable_default(outcome: Element) -> Bool {
  match children(outcome, "defaultValue") {
    [] => true
    [default] => children(default, "value").size == 1 and default_number(outcome) is not none
    else => false
  }
}

// Returns the scores that an <outcomeDeclaration> expects a student to be able to reach, apart from
// its maximum.
pub spec fn own_thresholds(outcome: Element) -> List<Int> {
  if word(outcome, "identifier") != "SCORE" { return [] }
  [number(outcome, "masteryValue"), number(outcome, "normalMinimum")].filter_map(each => each)
}

pub spec fn thresholds(root: Element) -> List<Int> {
  children(root, "outcomeDeclaration").flat_map(outcome => own_thresholds(outcome))
}

// Returns the elements that have any of these names, at any depth. It leaves out what's inside a
// rule, since a supported rule has no interaction and no rubric.
pub spec fn descendants(parent: Element, names: [Text]) -> List<Element> {
  parent.content.flat_map(node => descendants_at(node, names))
}

pub spec fn descendants_at(node: Node, names: [Text]) -> List<Element> {
  :element(child) = node else return []
  if child.name == "responseCondition" { return [] }
  (if names.has(child.name) { [child] } else { [] }) + descendants(child, names)
}

const interaction_names: List<Text> = [
  "choiceInteraction",
  "orderInteraction",
  "inlineChoiceInteraction",
  "textEntryInteraction",
]

pub spec fn interactions(parent: Element) -> List<Element> {
  descendants(parent, interaction_names)
}

pub spec fn rubrics(parent: Element) -> List<Element> { descendants(parent, ["rubricBlock"]) }

pub spec fn has_interaction_in_rubric(root: Element) -> Bool {
  any rubric in rubrics(root) { interactions(rubric).size > 0 }
}

// Whether the rubric's view lists the scorer, and has no word that isn't a reader.
pub spec fn is_for_scorer(rubric: Element) -> Bool {
  view = attribute(rubric, "view") else return false
  readers = view.value.words().remaining()
  (any reader in readers { reader == "scorer" }) and every reader in readers {
    reader is "author" | "candidate" | "proctor" | "scorer" | "testConstructor" | "tutor"
  }
}

// Returns a rubric's whole wording, if it has any and is for the scorer.
pub spec fn for_scorer(rubric: Element) -> Text? {
  if is_for_scorer(rubric) and wording.of(rubric) != "" { wording.of(rubric) } else { none }
}

pub spec fn scorer_rubrics(root: Element) -> List<Text> {
  rubrics(root).filter_map(rubric => for_scorer(rubric))
}

pub spec fn choices(interaction: Element) -> List<Element> {
  children(
    interaction,
    if interaction.name == "inlineChoiceInteraction" { "inlineChoice" } else { "simpleChoice" },
  )
}

// Returns the fewest and the most choices that a student can pick.
pub spec fn limits(interaction: Element) -> (Int, Int) {
  offered = choices(interaction).size
  fewest = count(interaction, "minChoices")
  most = count(interaction, "maxChoices")
  match interaction.name {
    "choiceInteraction" =>
      (fewest else 0, if most == 0 { offered } else { min(most else 1, offered) })
    "orderInteraction" => if fewest is some(least) {
      (least, most else offered)
    } else {
      (offered, offered)
    }
    else => (if flag(interaction, "required") == true { 1 } else { 0 }, 1)
  }
}

pub spec fn is_cardinality(cardinality: Cardinality, response: Element) -> Bool {
  word(response, "cardinality") == cardinality.name
}

// Whether this is what a student can enter in the interaction, which is bound to the response.
pub spec fn is_input(input: Input, interaction: Element, response: Element) -> Bool {
  match input {
    :box(box) => interaction.name == "textEntryInteraction"
      and word(response, "baseType") == box.name
      and ((count(interaction, "base") else 10) == 10
        or (box == :string and not is_count(interaction, "base")))
    :choices(offered) => interaction.name != "textEntryInteraction"
      and word(response, "baseType") == "identifier"
      and are_ids(offered.ids, choices(interaction))
      and (offered.fewest, offered.most) == limits(interaction)
  }
}

pub spec fn are_ids(ids: [Text], elements: [Element]) -> Bool {
  ids.size == elements.size and every at, id in ids { word(elements[at], "identifier") == id }
}

// Returns a written value as an answer spells it.
pub spec fn spelled(written: Str, input: Input) -> Text {
  match input {
    :choices(_) => written.trim()
    :box(:string) => written
    :box(:integer) => if parsed_int(written.trim()) is some(n) and -(1 << 31) <= n < 1 << 31 {
      signed_decimal(n)
    } else {
      written
    }
  }
}

pub spec fn can_enter(input: Input, value: Str) -> Bool {
  match input {
    :choices(offered) => offered.ids.has(value)
    :box(box) => box.accepts(value)
  }
}

pub spec fn can_enter_all(input: Input, values: [Text]) -> Bool {
  values.all_distinct(value => value) and every value in values { can_enter(input, value) }
}

// Returns the key of a <mapEntry>, unless no student could give it.
pub spec fn key(entry: Element, input: Input) -> Text? {
  value = spelled((try attribute(entry, "mapKey")).value, input)
  if can_enter(input, value) { value } else { none }
}

pub spec fn ignores_case(entry: Element, input: Input) -> Bool {
  input is :box(:string) and flag(entry, "caseSensitive") == false
}

pub spec fn covers(entry: Element, input: Input, value: Str) -> Bool {
  own = key(entry, input) else return false
  own == value or (ignores_case(entry, input) and unicode.folded(own) == unicode.folded(value))
}

// Whether a value is worth the points of every entry that covers it, or else the default.
pub spec fn is_worth(mapping: Mapping, entries: [Element], input: Input, value: Str) -> Bool {
  (every entry in entries {
    if covers(entry, input, value) { number(entry, "mappedValue") == worth(mapping, value) }
  })
    and (worth(mapping, value) == mapping.default
      or any entry in entries { covers(entry, input, value) })
}

pub spec fn is_mapping(mapping: Mapping, element: Element, input: Input) -> Bool {
  mapping.default == (number(element, "defaultValue") else 0)
    and mapping.lower == number(element, "lowerBound")
    and mapping.upper == number(element, "upperBound")
    and every value: Text {
      is_worth(mapping, children(element, "mapEntry"), input, value)
    }
}

pub spec fn has_mapping(response: Element, mapping: Mapping, input: Input) -> Bool {
  opaque
  children(response, "mapping") is [element] and is_mapping(mapping, element, input)
}

pub spec fn are_values(values: [Text], elements: [Element], input: Input) -> Bool {
  values.size == elements.size
    and every at, value in values { value == spelled(elements[at].text(), input) }
}

// A response that has several correct answers counts as having none.
pub spec fn has_correct_answer(response: Element, correct: [Text], input: Input) -> Bool {
  match children(response, "correctResponse") {
    [element] => are_values(correct, children(element, "value"), input)
    else => correct.is_empty()
  }
}

// Whether the correct answer is repeated, or has no value.
pub spec fn has_unreadable_answer(response: Element) -> Bool {
  match children(response, "correctResponse") {
    [] => false
    [element] => children(element, "value").is_empty()
    else => true
  }
}

// Whether the item is scored by the standard template that has this name.
pub spec fn has_template(root: Element, name: Str) -> Bool {
  address = "http://www.imsglobal.org/question/qti_v2p1/rptemplates/{name}"
  children(root, "responseProcessing") is [processing]
    and word(processing, "template") is some(written)
    and (written == address or written == address + ".xml")
}

pub spec fn elements(parent: Element) -> List<Element> {
  parent.content.filter_map(node => if node is :element(child) { child } else { none })
}

const qti = "http://www.imsglobal.org/xsd/imsqti_v2p1"

// Returns the item's <responseCondition> elements.
pub spec fn rules(root: Element) -> List<Element> {
  elements(root).flat_map(child => rules_in(child))
}

pub spec fn rules_in(parent: Element) -> List<Element> {
  if parent.name != "responseProcessing" { return [] }
  elements(parent).filter(child => child.name == "responseCondition" and child.namespace == qti)
}

// Whether it's this element of QTI's, with this many attributes and no text of its own.
spec fn is_piece(piece: Element, name: Str, attributes: Int) -> Bool {
  piece.namespace == qti
    and piece.name == name
    and piece.attributes.size == attributes
    and every node in piece.content {
      if node is :text(text, _) { text.trim() == "" } else { true }
    }
}

spec fn is_reference(piece: Element, name: Str, identifier: [u8]) -> Bool {
  is_piece(piece, name, 1)
    and elements(piece).is_empty()
    and word(piece, "identifier") == identifier
}

// Returns a rule's test and what it adds, if all that it does is to add one thing to SCORE.
spec fn test_and_addend(rule: Element) -> (Element, Element)? {
  [branch] = elements(rule) else return none
  [asked, action] = elements(branch) else return none
  [sum] = elements(action) else return none
  [left, right] = elements(sum) else return none
  is_sum = is_piece(rule, "responseCondition", 0)
    and is_piece(branch, "responseIf", 0)
    and is_piece(action, "setOutcomeValue", 1)
    and word(action, "identifier") == "SCORE"
    and is_piece(sum, "sum", 0)
  if is_sum and is_reference(left, "variable", "SCORE") { return (asked, right) }
  if is_sum and is_reference(right, "variable", "SCORE") { (asked, left) } else { none }
}

// Returns the response that a rule in one of the two forms is for.
pub spec fn subject(rule: Element) -> [u8]? {
  (asked, added) = try test_and_addend(rule)
  word(if added.name == "mapResponse" { added } else { try elements(asked).first() }, "identifier")
}

// The first form adds these points if a response matches its correct answer.
pub spec fn adds_if_correct(rule: Element, award: Int) -> Bool {
  (asked, added) = test_and_addend(rule) else return false
  response = subject(rule) else return false
  [left, right] = elements(asked) else return false
  is_piece(asked, "match", 0)
    and ((is_reference(left, "variable", response) and is_reference(right, "correct", response))
      or (is_reference(left, "correct", response) and is_reference(right, "variable", response)))
    and added.namespace == qti
    and added.name == "baseValue"
    and added.attributes.size == 1
    and elements(added).is_empty()
    and (word(added, "baseType") == "float"
      or (word(added, "baseType") == "integer" and points.is_integer(added.text().trim())))
    and decimal.read(added.text().trim(), 9) == award
    and award > 0
}

// The second form adds what a response's mapping gives it, unless it's blank.
pub spec fn adds_mapped(rule: Element) -> Bool {
  (asked, added) = test_and_addend(rule) else return false
  response = subject(rule) else return false
  [is_null] = elements(asked) else return false
  [variable] = elements(is_null) else return false
  is_piece(asked, "not", 0)
    and is_piece(is_null, "isNull", 0)
    and is_reference(variable, "variable", response)
    and is_reference(added, "mapResponse", response)
}

// Whether each rule is in one of the two forms, and no two are for the same response.
pub spec fn are_supported_rules(conditions: [Element]) -> Bool {
  conditions.all_distinct(rule => subject(rule)) and every rule in conditions {
    adds_mapped(rule) or any award: Int { adds_if_correct(rule, award) }
  }
}

// Whether the item names a template, or says where to find one.
pub spec fn names_template(root: Element) -> Bool {
  any child in elements(root) { is_processing_with_template(child) }
}

pub spec fn is_processing_with_template(element: Element) -> Bool {
  element.name == "responseProcessing"
    and (attribute(element, "template") is not none
      or attribute(element, "templateLocation") is not none)
}

pub spec fn has_supported_rules(root: Element) -> Bool {
  are_supported_rules(rules(root)) and (rules(root).is_empty() or not names_template(root))
}

// Another outcome might be meant as the maximum.
pub spec fn is_known_outcome(outcome: Element) -> Bool {
  word(outcome, "identifier") == "SCORE" or word(outcome, "identifier") == "MAXSCORE"
}

// The file can't settle what one of these numbers means for the question.
pub spec fn is_maxscore_with_number(outcome: Element) -> Bool {
  word(outcome, "identifier") == "MAXSCORE"
    and (attribute(outcome, "normalMaximum") is not none
      or attribute(outcome, "masteryValue") is not none
      or attribute(outcome, "normalMinimum") is not none)
}

pub spec fn has_number_on_maxscore(root: Element) -> Bool {
  any outcome in children(root, "outcomeDeclaration") { is_maxscore_with_number(outcome) }
}

// Whether the question has the input and the correct answer of this interaction and this response.
pub spec fn asks(question: Question, interaction: Element, response: Element) -> Bool {
  is_cardinality(question.cardinality, response)
    and is_input(question.input, interaction, response)
    and has_correct_answer(response, question.correct, question.input)
    and not (question.scoring is :match_correct(_) and has_unreadable_answer(response))
}

// Whether this is the file's only question, with the file's input, correct answer and scoring.
pub spec fn is_question(question: Question, root: Element) -> Bool {
  [interaction] = interactions(root) else return false
  [response] = children(root, "responseDeclaration") else return false
  is_scored_as_declared = match question.scoring {
    :match_correct(award) => has_template(root, "match_correct") and award == 1_000_000_000
    :map_response(mapping) =>
      has_template(root, "map_response") and has_mapping(response, mapping, question.input)
    :unscored => false
  }

  word(interaction, "responseIdentifier") == "RESPONSE"
    and word(response, "identifier") == "RESPONSE"
    and asks(question, interaction, response)
    and is_scored_as_declared
}

// Whether this is the interaction's question, and is scored as its response's rule says, if any.
pub spec fn is_part(
  question: Question,
  interaction: Element,
  response: Element,
  conditions: [Element],
) -> Bool {
  name = word(response, "identifier") else return false
  is_scored_as_declared = match question.scoring {
    :match_correct(award) => any rule in conditions {
      subject(rule) == name and adds_if_correct(rule, award)
    }
    :map_response(mapping) => has_mapping(response, mapping, question.input)
      and any rule in conditions { subject(rule) == name and adds_mapped(rule) }
    :unscored => every rule in conditions { subject(rule) != name }
  }

  word(interaction, "responseIdentifier") == name
    and asks(question, interaction, response)
    and is_scored_as_declared
}

// Whether each interaction stands apart and has a response of its own, so that a student can answer
// each one freely, and there's no other response, nor a rule for one.
pub spec fn has_separate_parts(root: Element) -> Bool {
  asked = interactions(root)
  responses = children(root, "responseDeclaration")
  asked.size > 0
    and (every each in asked { interactions(each).is_empty() })
    and asked.all_distinct(each => word(each, "responseIdentifier"))
    and responses.all_distinct(each => word(each, "identifier"))
    and (every response in responses {
      word(response, "identifier") is some(name)
        and is_free_name(name)
        and is_asked_for(name, asked)
    })
    and every rule in rules(root) {
      any response in responses { word(response, "identifier") == subject(rule) }
    }
}

// Whether the name is neither an outcome's, nor that of one of QTI's built-in variables.
pub spec fn is_free_name(name: [u8]) -> Bool {
  name is not "SCORE" | "MAXSCORE" | "duration" | "numAttempts" | "completionStatus"
}

pub spec fn is_asked_for(name: [u8], asked: [Element]) -> Bool {
  any each in asked { word(each, "responseIdentifier") == name }
}

// Whether a student could give each key of the response's mapping, even if it's ignored. It says
// nothing of one that isn't complete, but a sound file has none of those.
pub spec fn has_usable_keys(response: Element, input: Input) -> Bool {
  not has_complete_mapping(response) or every mapping in children(response, "mapping") {
    every entry in children(mapping, "mapEntry") { key(entry, input) is not none }
  }
}

// Whether the response has at most one mapping, and each of its entries can be read.
pub spec fn has_complete_mapping(response: Element) -> Bool {
  mappings = children(response, "mapping")
  mappings.size <= 1 and every mapping in mappings { has_complete_entries(mapping) }
}

pub spec fn has_complete_entries(mapping: Element) -> Bool {
  every entry in children(mapping, "mapEntry") { is_complete_entry(entry) }
}

pub spec fn is_complete_entry(entry: Element) -> Bool {
  attribute(entry, "mapKey") is not none
    and number(entry, "mappedValue") is not none
    and (word(entry, "caseSensitive") else "true") is "true" | "false" | "1" | "0"
}
