// Reads a whole question file, and checks that its parts fit together.
import ./declared
import ./encoding
import ./fields { Unusable }
import ./findings { Findings }
import ./interaction { Kind }
import ./outcomes { Maximum, Template, Threshold }
import ./part { Part, Response }
import ./points { Points, one_point }
import ./question { Scoring }
import ./rules
import ./structure
import ./valid { is_supported, is_valid }
import ./xml { Element }

pub data Item {
  identifier: Text,
  title: Text,
  has_rules: Bool,  // If not, a template scores its only part.
  parts: List<Part>,
  start: Points,  // This is what the parts' points are added to.
  maximums: List<Maximum>,
  thresholds: List<Threshold>,
} where has_rules or parts.size == 1

// Whether a student could submit these answers together, one for each part.
pub spec fn Item.can_give(self, answers: [List<Text>]) -> Bool {
  answers.size == @parts.size
    and every at, each in @parts { question.can_give(each.question, answers[at]) }
}

// What those answers earn in all.
pub spec fn Item.earned(self, answers: [List<Text>]) -> Int {
  @start + range_list(0, min(@parts.size, answers.size))
    .sum(at => question.earned(@parts[at].question, answers[at]))
}

// Whether the item has the question, the maximums and the thresholds that the file declares.
pub spec fn Item.is_read_from(self, root: Element) -> Bool {
  not @has_rules
    and @start == 0
    and @parts is [only]
    and declared.is_question(only.question, root)
    and @maximums.map(maximum => maximum.points) == declared.maximums(root)
    and @thresholds.map(threshold => threshold.points) == declared.thresholds(root)
}

// Whether a student could give each correct value and each key, and there's a way to score.
pub spec fn Item.has_usable_values(self, root: Element) -> Bool {
  every each in @parts {
    every declaration in declared.children(root, "responseDeclaration") {
      if declared.word(declaration, "identifier") == each.response {
        each.has_usable_values(declaration)
      }
    }
  }
}

// Returns the file's root element. The claims about what a file says start from this.
pub fn read_xml(bytes: [u8]) -> Element { xml.parse(encoding.decode(bytes)) }

// Returns none if the file's scoring isn't certain, and then the findings say why.
pub fn parse(bytes: [u8], edit found: Findings) -> Item? {
  claim found.keeps(old found)
  claim if result is some(read) and found.is_clean() {
    read_xml(bytes) returns root and read.has_usable_values(root)
  }

  claim if result is some(read) {
    read_xml(bytes) returns root and is_supported(root) and read.is_read_from(root)
  }

  claim if found.is_clean() { read_xml(bytes) returns root and is_valid(root) }
  claim if read_xml(bytes) returns root and not is_supported(root) { found.has(:unchecked) }
  claim if read_xml(bytes) returns root and declared.has_number_on_maxscore(root) {
    found.has(:unchecked) and result is none
  }

  claim if read_xml(bytes) returns root and not declared.has_supported_rules(root) {
    found.has(:unchecked) and result is none
  }

  root = read_xml(bytes) catch e {
    match e.kind {
      :malformed => found.error(e.line, "malformed XML: {e.message}")
      :unsupported => found.unchecked(e.line, e.message)
    }

    return none
  }

  // What's unsupported could change the meaning of the rest, so any more findings might be false.
  structure.check(root, edit found)
  conditions = rules.conditions_of(root)
  if not conditions.is_empty() { rules.check_no_template(root, edit found) }
  is_readable = not found.has(:unchecked)

  // A rule's form doesn't depend on the rest of the file, so it's judged either way.
  _ = rules.parse(conditions, edit found)
  if not is_readable { return none }

  item = read_item(root, edit found) catch Unusable(_) { return none }
  if found.has(:unchecked) { none } else { item }
}

fn read_item(root: Element, edit found: Findings) -> Item {
  claim found.keeps(old found)
  claim if succeeds and found.is_clean() { result.has_usable_values(root) }
  claim if succeeds and not found.has(:unchecked) { result.is_read_from(root) }
  claim if declared.has_number_on_maxscore(root) { found.has(:unchecked) }

  // A mistake in the response shouldn't hide one in the outcomes, so both are read before failing.
  maybe_response: Response? = read_response(root, edit found) catch Unusable(_) { none }
  outcomes.check_maxscore(root, edit found)
  template = outcomes.template(root, edit found)
  scored = outcomes.parse(root, edit found)
  bound = maybe_response else fail Unusable {}

  scoring = read_scoring(template, bound, edit found)
  only = Part.new(bound, scoring)
  if scored.is_integer { only.check_whole_points(edit found) }

  Item {
    // A missing identifier or title has been reported, and the key is still of use without it.
    identifier: root.attribute("identifier")?.value else "",
    title: root.attribute("title")?.value else "",
    has_rules: false,
    parts: [only],
    start: 0,
    maximums: scored.maximums,
    thresholds: scored.thresholds,
  }
}

fn read_response(root: Element, edit found: Findings) -> Response {
  claim found.keeps(old found)
  claim if succeeds { result.is_consistent() }
  claim if succeeds and found.is_clean() {
    declared.children(root, "responseDeclaration") is [declaration]
      and result.has_usable_values(declaration)
  }

  claim if succeeds and not found.has(:unchecked) {
    declared.flag(root, "adaptive") != true
      and declared.interactions(root) is [asking]
      and declared.children(root, "responseDeclaration") is [declaration]
      and declared.word(asking, "responseIdentifier") == result.identifier
      and result.is_read_from(asking, declaration)
  }

  if fields.boolean(root, "adaptive") == true {
    found.unsupported(fields.line_of(root, "adaptive"), "an adaptive question")
    fail Unusable {}
  }

  (kind, element) = only_interaction(root, edit found)
  identifier = fields.word(element, "responseIdentifier")
  declaration = only_declaration(root, identifier, element.line, edit found)
  part.bind(kind, element, declaration, edit found)
}

fn only_interaction(root: Element, edit found: Findings) -> (Kind, Element) {
  claim if succeeds {
    declared.interactions(root) == [result.1] and result.1.name == result.0.element
  }

  var all = List<(Kind, Element)>()
  interaction.collect(root, edit all)
  if all.size == 1 { return all.remove(0) }

  if all.is_empty() {
    found.unsupported(root.line, "a question with no interaction")
  } else {
    found.unsupported(all[1].1.line, "a second interaction")
  }

  fail Unusable {}
}

fn only_declaration(root: Element, identifier: Str, used_at: Int, edit found: Findings) -> Element {
  claim found.keeps(old found)
  claim if succeeds { declared.word(result, "identifier") == identifier }
  claim if succeeds and not found.has(:unchecked) {
    declared.children(root, "responseDeclaration") == [result]
  }

  var wanted: Element? = none
  declarations = fields.children(root, "responseDeclaration")
  for at, declaration in declarations {
    invariant if not found.has(:unchecked) {
      if wanted is some(first) { at == 1 and first == declarations[0] } else { at == 0 }
    }

    name = fields.word(declaration, "identifier")
    if name != identifier {
      found.unsupported(declaration.line, "the response {name}, which no interaction uses,")
    } else if wanted is none {
      wanted = declaration
    } else {
      found.error(declaration.line, "the response {name} is declared twice")
      fail Unusable {}
    }
  }

  if wanted is some(declaration) { return declaration }
  found.error(used_at, "the response {identifier} isn't declared")
  fail Unusable {}
}

fn read_scoring(template: Template, bound: Response, edit found: Findings) -> Scoring {
  if bound.identifier != "RESPONSE" {
    found.error(
      bound.line,
      "the template only scores a response named RESPONSE, and not {bound.identifier}",
    )
    fail Unusable {}
  }

  match template {
    :match_correct => {
      if bound.correct.is_empty() {
        found.error(bound.line, "the match_correct template needs a <correctResponse>")
      }

      if bound.mapping is not none {
        found.warning(bound.mapping_line, "the match_correct template ignores this mapping")
      }

      :match_correct(one_point)
    }
    :map_response => {
      if bound.mapping is some(mapping) { return :map_response(mapping) }
      found.error(bound.line, "the map_response template needs a <mapping>")
      fail Unusable {}
    }
  }
}
