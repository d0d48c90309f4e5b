// Reads written-out response rules. `structure` doesn't look inside a rule, so all of it is judged
// here, and one that isn't exactly in one of the two forms gets a single finding.
import ./declared
import ./fields { elements }
import ./findings { Findings }
import ./outcomes
import ./points
import ./question { Award }
import ./subset
import ./xml { Element }

// What a rule adds to SCORE.
pub type Gain =
  | if_correct(points: Award, line: Int)  // This is the line of its <baseValue>.
  | mapped

pub data Rule { response: Text, gain: Gain, line: Int }

// `by_response` has the rules that are supported, and `has_unchecked` says if there are others.
pub data Rules { by_response: Map<Text, Rule> = Map(), has_unchecked: Bool = false }

pub spec fn Rule.is_read_from(self, condition: Element) -> Bool {
  declared.subject(condition) == @response and match @gain {
    :if_correct(amount, _) => declared.adds_if_correct(condition, amount)
    :mapped => declared.adds_mapped(condition)
  }
}

// Whether there's a rule for each of these elements, and no other.
pub spec fn are_read_from(by_response: Map<Text, Rule>, conditions: [Element]) -> Bool {
  by_response.size == conditions.size and every at, entry in by_response.entry_list() {
    entry.key == entry.value.response and entry.value.is_read_from(conditions[at])
  }
}

// Returns the item's <responseCondition> elements.
pub fn conditions_of(item: Element) -> List<read Element> {
  claim result == declared.rules(item)

  var all = List<read Element>()
  for child in elements(item) { all.append(conditions_in(child)) }

  all
}

fn conditions_in(parent: Element) -> List<read Element> {
  claim result == declared.rules_in(parent)

  if parent.name != "responseProcessing" { return [] }
  elements(parent).filter(child => is_named(child, "responseCondition"))
}

pub fn parse(conditions: [read Element], edit found: Findings) -> Rules {
  claim found.keeps(old found)
  claim if not found.has(:unchecked) {
    are_read_from(result.by_response, conditions) and declared.are_supported_rules(conditions)
  }

  var read = Rules {}
  for at, condition in conditions {
    invariant found.has(:unchecked) or are_read_from(read.by_response, conditions[..at])

    if read_rule(condition) is some(rule) and not read.by_response.has(rule.response) {
      read.by_response[rule.response] = rule
    } else {
      found.unsupported(condition.line, "this response rule")
      read.has_unchecked = true
    }
  }

  read
}

// Reports any template beside an item's rules, since QTI lets a player follow either.
pub fn check_no_template(item: Element, edit found: Findings) {
  claim found.keeps(old found)
  claim if declared.names_template(item) { found.has(:unchecked) }

  for child in elements(item) {
    if child.name != "responseProcessing" { continue }
    written = child.attribute("template") else child.attribute("templateLocation") else continue
    found.unsupported(written.line, "a template beside response rules")
  }
}

// Reports each rule whose points an integer SCORE couldn't hold.
pub fn Rules.check_whole_points(self, edit found: Findings) {
  for _, rule in @by_response {
    if rule.gain is :if_correct(amount, line) {
      outcomes.check_fits_integer([amount], line, edit found)
    }
  }
}

fn read_rule(condition: Element) -> Rule? {
  claim if result is some(rule) { rule.is_read_from(condition) }

  branch = try sole_piece(condition, "responseCondition")
  [asked, action] = try pieces(branch, "responseIf") else return none
  added = try added_to_score(action)
  if matched_response(asked) is some(response) {
    return Rule { response, gain: :if_correct(try award(added), added.line), line: condition.line }
  }

  answered = try reference(try sole_piece(try sole_piece(asked, "not"), "isNull"), "variable")
  if reference(added, "mapResponse") != answered { return none }
  Rule { response: answered, gain: :mapped, line: condition.line }
}

// Returns the other operand, if the action sets SCORE to the sum of SCORE and one other thing.
fn added_to_score(action: Element) -> read Element? {
  if sole_attribute(action, "identifier") != "SCORE" { return none }
  [sum] = try operands(action, "setOutcomeValue") else return none
  [left, right] = try pieces(sum, "sum") else return none
  if reference(left, "variable") == "SCORE" { return right }
  if reference(right, "variable") == "SCORE" { left } else { none }
}

// Returns the response, if the test compares one with its own correct answer.
fn matched_response(asked: Element) -> Text? {
  [left, right] = try pieces(asked, "match") else return none
  given = try (reference(left, "variable") else reference(right, "variable"))
  correct = try (reference(left, "correct") else reference(right, "correct"))
  if given == correct { given } else { none }
}

// Returns the points of a <baseValue>, if it's an integer or a float above 0.
fn award(value: Element) -> Award? {
  if not is_named(value, "baseValue") or not elements(value).is_empty() { return none }
  base_type = try sole_attribute(value, "baseType")
  written = value.text()
  text = written.trim()
  if base_type != "float" and not (base_type == "integer" and points.is_integer(text)) {
    return none
  }

  Award.of(points.parse(text) catch _ { return none })
}

// Returns what an empty element with this name refers to.
fn reference(piece: Element, name: Str) -> Text? {
  if (try operands(piece, name)).is_empty() { sole_attribute(piece, "identifier") } else { none }
}

fn sole_attribute(piece: Element, name: Str) -> Text? {
  if piece.attributes.size == 1 { (try piece.attribute(name)).value.trim() } else { none }
}

fn sole_piece(piece: Element, name: Str) -> read Element? {
  from piece

  [only] = try pieces(piece, name) else return none
  only
}

// Returns the operands of an element that takes no attribute.
fn pieces(piece: Element, name: Str) -> List<read Element>? {
  from piece

  if piece.attributes.is_empty() { operands(piece, name) } else { none }
}

// Returns the element's children, if it has this name and holds no text.
fn operands(piece: Element, name: Str) -> List<read Element>? {
  from piece

  has_text = piece.content.any(node => node is :text(text, _) and not text.trim().is_empty())
  if is_named(piece, name) and not has_text { elements(piece) } else { none }
}

fn is_named(piece: Element, name: Str) -> Bool {
  piece.name == name and piece.namespace.value == subset.namespace
}
