// Reads a whole question file, and checks that its parts fit together.
import ./declared
import ./encoding
import ./fields { Unusable }
import ./findings { Findings }
import ./interaction { Interaction, Kind }
import ./outcomes { Maximum, Template, Threshold }
import ./points { one_point }
import ./question { Mapping, Question, Scoring }
import ./response
import ./structure
import ./valid { is_supported, is_valid }
import ./xml { Element }

pub data Item {
  identifier: Text,
  title: Text,
  kind: Kind,
  labels: Map<Text, Text>,
  question: Question,
  maximums: List<Maximum>,
  thresholds: List<Threshold>,
  correct_line: Int,
  mapping_line: Int,
}

// Whether the item has the question, the maximums and the thresholds that the file declares.
pub spec fn Item.is_read_from(self, root: Element) -> Bool {
  declared.is_question(@question, root)
    and @maximums.map(maximum => maximum.points) == declared.maximums(root)
    and @thresholds.map(threshold => threshold.points) == declared.thresholds(root)
}

// Whether a student could give each correct value and each key, and there's a way to score.
pub spec fn Item.has_usable_values(self, root: Element) -> Bool {
  declared.can_enter_all(@question.input, @question.correct)
    and declared.has_usable_keys(root, @question.input)
    and (@question.correct.size > 0 or @question.scoring is :map_response(_))
}

// Returns the file's root element. The claims about what a file says start from this.
pub fn read_xml(bytes: [u8]) -> Element { xml.parse(encoding.decode(bytes)) }

// Returns none if the file's scoring isn't certain, and then the findings say why.
pub fn parse(bytes: [u8], edit found: Findings) -> Item? {
  claim found.keeps(old found)
  claim if result is some(read) and found.is_clean() {
    read_xml(bytes) returns root and read.has_usable_values(root)
  }

  claim if result is some(read) {
    read_xml(bytes) returns root and is_supported(root) and read.is_read_from(root)
  }

  claim if found.is_clean() { read_xml(bytes) returns root and is_valid(root) }
  claim if read_xml(bytes) returns root and not is_supported(root) { found.has(:unchecked) }
  claim if read_xml(bytes) returns root and declared.has_number_on_maxscore(root) {
    found.has(:unchecked) and result is none
  }

  root = read_xml(bytes) catch e {
    match e.kind {
      :malformed => found.error(e.line, "malformed XML: {e.message}")
      :unsupported => found.unchecked(e.line, e.message)
    }

    return none
  }

  // What's unsupported could change the meaning of the rest, so any more findings might be false.
  structure.check(root, edit found)
  if found.has(:unchecked) { return none }

  item = read_item(root, edit found) catch Unusable(_) { return none }
  if found.has(:unchecked) { none } else { item }
}

// An interaction, and the response that it's bound to.
type Response {
  line: Int,
  identifier: Text,
  interaction: Interaction,
  correct: List<Text>,
  correct_line: Int,
  mapping: Mapping?,
  mapping_line: Int,
}

spec fn Response.is_read_from(self, root: Element) -> Bool {
  [asking] = declared.interactions(root) else return false
  [declaration] = declared.children(root, "responseDeclaration") else return false
  declared.flag(root, "adaptive") != true
    and declared.word(asking, "responseIdentifier") == @identifier
    and declared.word(declaration, "identifier") == @identifier
    and declared.is_cardinality(@interaction.cardinality, declaration)
    and declared.is_input(@interaction.input, asking, declaration)
    and declared.has_correct_answer(declaration, @correct, @interaction.input)
    and if @mapping is some(mapping) {
      declared.has_mapping(declaration, mapping, @interaction.input)
    } else {
      true
    }
}

fn read_item(root: Element, edit found: Findings) -> Item {
  claim found.keeps(old found)
  claim if succeeds and found.is_clean() { result.has_usable_values(root) }
  claim if succeeds and not found.has(:unchecked) { result.is_read_from(root) }
  claim if declared.has_number_on_maxscore(root) { found.has(:unchecked) }

  // A mistake in the response shouldn't hide one in the outcomes, so both are read before failing.
  maybe_response: Response? = read_response(root, edit found) catch Unusable(_) { none }
  outcomes.check_maxscore(root, edit found)
  template = outcomes.template(root, edit found)
  scored = outcomes.parse(root, edit found)
  bound = maybe_response else fail Unusable {}

  scoring = read_scoring(template, bound, edit found)
  if scored.is_integer and scoring is :map_response(mapping) and has_fractions(mapping) {
    found.unsupported(bound.mapping_line, "a fraction of a point with an integer SCORE")
  }

  Item {
    // A missing identifier or title has been reported, and the key is still of use without it.
    identifier: root.attribute("identifier")?.value else "",
    title: root.attribute("title")?.value else "",
    kind: bound.interaction.kind,
    labels: bound.interaction.labels,
    // allow(slow-guard): it runs once for a file, and the proofs about the best answer rely on it.
    question: Question {
      cardinality: bound.interaction.cardinality,
      input: bound.interaction.input,
      correct: bound.correct,
      scoring,
    },
    maximums: scored.maximums,
    thresholds: scored.thresholds,
    correct_line: bound.correct_line,
    mapping_line: bound.mapping_line,
  }
}

fn read_response(root: Element, edit found: Findings) -> Response {
  claim found.keeps(old found)
  claim if succeeds and found.is_clean() {
    declared.can_enter_all(result.interaction.input, result.correct)
      and declared.has_usable_keys(root, result.interaction.input)
  }

  claim if succeeds {
    question.can_be_answered(result.interaction.cardinality, result.interaction.input)
  }

  claim if succeeds and result.mapping is some(mapping) {
    every key, _ in mapping.by_key { declared.can_enter(result.interaction.input, key) }
  }

  claim if succeeds and not found.has(:unchecked) { result.is_read_from(root) }

  if fields.boolean(root, "adaptive") == true {
    found.unsupported(fields.line_of(root, "adaptive"), "an adaptive question")
    fail Unusable {}
  }

  (kind, element) = only_interaction(root, edit found)
  identifier = fields.word(element, "responseIdentifier")
  declaration = only_declaration(root, identifier, element.line, edit found)
  asked = interaction.parse(kind, element, declaration, edit found)

  var bound = Response {
    line: declaration.line,
    identifier,
    interaction: asked,
    correct: [],
    correct_line: declaration.line,
    mapping: none,
    mapping_line: declaration.line,
  }

  if fields.child(declaration, "correctResponse") is some(correct) {
    bound.correct = response.correct_values(correct, asked.input, edit found)
    bound.correct_line = correct.line
  }

  if fields.child(declaration, "mapping") is some(mapping) {
    bound.mapping = response.mapping(mapping, asked.input, edit found)
    bound.mapping_line = mapping.line
  }

  bound
}

fn only_interaction(root: Element, edit found: Findings) -> (Kind, Element) {
  claim if succeeds {
    declared.interactions(root) == [result.1] and result.1.name == result.0.element
  }

  var all = List<(Kind, Element)>()
  interaction.collect(root, edit all)
  if all.size == 1 { return all.remove(0) }

  if all.is_empty() {
    found.unsupported(root.line, "a question with no interaction")
  } else {
    found.unsupported(all[1].1.line, "a second interaction")
  }

  fail Unusable {}
}

fn only_declaration(root: Element, identifier: Str, used_at: Int, edit found: Findings) -> Element {
  claim found.keeps(old found)
  claim if succeeds { declared.word(result, "identifier") == identifier }
  claim if succeeds and not found.has(:unchecked) {
    declared.children(root, "responseDeclaration") == [result]
  }

  var wanted: Element? = none
  declarations = fields.children(root, "responseDeclaration")
  for at, declaration in declarations {
    invariant if not found.has(:unchecked) {
      if wanted is some(first) { at == 1 and first == declarations[0] } else { at == 0 }
    }

    name = fields.word(declaration, "identifier")
    if name != identifier {
      found.unsupported(declaration.line, "the response {name}, which no interaction uses,")
    } else if wanted is none {
      wanted = declaration
    } else {
      found.error(declaration.line, "the response {name} is declared twice")
      fail Unusable {}
    }
  }

  if wanted is some(declaration) { return declaration }
  found.error(used_at, "the response {identifier} isn't declared")
  fail Unusable {}
}

fn read_scoring(template: Template, bound: Response, edit found: Findings) -> Scoring {
  if bound.identifier != "RESPONSE" {
    found.error(
      bound.line,
      "the template only scores a response named RESPONSE, and not {bound.identifier}",
    )
    fail Unusable {}
  }

  match template {
    :match_correct => {
      if bound.correct.is_empty() {
        found.error(bound.line, "the match_correct template needs a <correctResponse>")
      }

      if bound.mapping is not none {
        found.warning(bound.mapping_line, "the match_correct template ignores this mapping")
      }

      :match_correct(one_point)
    }
    :map_response => {
      if bound.mapping is some(mapping) { return :map_response(mapping) }
      found.error(bound.line, "the map_response template needs a <mapping>")
      fail Unusable {}
    }
  }
}

fn has_fractions(mapping: Mapping) -> Bool {
  numbers = mapping.by_key.values()
    + [mapping.default]
    + [mapping.lower, mapping.upper].filter_map(bound => bound)
  numbers.any(number => number % one_point != 0)
}
