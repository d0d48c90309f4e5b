// Reads a whole question file, and checks that its parts fit together.
import ./declared
import ./encoding
import ./fields { Unusable }
import ./findings { Findings }
import ./interaction
import ./multipart
import ./outcomes { Maximum, Outcomes, Template, Threshold }
import ./pairing { Pairing }
import ./part { Part, Response }
import ./points { Points, one_point }
import ./question { Scoring }
import ./rubric
import ./rules { Rules }
import ./structure
import ./valid { is_supported, is_valid }
import ./xml { Element }

pub data Item {
  identifier: Text,
  title: Text,
  rubrics: List<Text>,  // These are just the scorer's, as the key words them.
  has_rules: Bool,      // If not, a template scores its only part.
  parts: List<Part>,
  start: Points,  // This is what the parts' points are added to.
  maximums: List<Maximum>,
  thresholds: List<Threshold>,
} where has_rules or parts.size == 1

// Whether a student could submit these answers together, one for each part.
pub spec fn Item.can_give(self, answers: [List<Text>]) -> Bool {
  answers.size == @parts.size
    and every at, each in @parts { question.can_give(each.question, answers[at]) }
}

// What those answers earn in all.
pub spec fn Item.earned(self, answers: [List<Text>]) -> Int {
  @start + earned_by_parts(@parts, answers)
}

pub spec fn earned_by_parts(parts: [Part], answers: [List<Text>]) -> Int {
  range_list(0, min(parts.size, answers.size))
    .sum(at => question.earned(parts[at].question, answers[at]))
}

// Whether the item has the rubrics, the parts, the start, the maximums and the thresholds that the
// file declares.
pub spec fn Item.is_read_from(self, root: Element) -> Bool {
  has_declared_parts = if @has_rules {
    multipart.are_read_from(@parts, root) and declared.starts_at(root, @start)
  } else {
    @parts is [only] and declared.is_question(only.question, root) and @start == 0
  }

  has_declared_parts
    and @rubrics == declared.scorer_rubrics(root)
    and @has_rules == (declared.rules(root).size > 0)
    and declared.flag(root, "adaptive") != true
    and (every outcome in declared.children(root, "outcomeDeclaration") {
      declared.is_known_outcome(outcome)
    })
    and @maximums.map(maximum => maximum.points) == declared.maximums(root)
    and @thresholds.map(threshold => threshold.points) == declared.thresholds(root)
}

// Returns the file's root element. The claims about what a file says start from this.
pub fn read_xml(bytes: [u8]) -> Element { xml.parse(encoding.decode(bytes)) }

// Returns none if the file's scoring isn't certain, and then the findings say why.
pub fn parse(bytes: [u8], edit found: Findings) -> Item? {
  claim found.keeps(old found)
  claim if result is some(read) { read.parts.size < 1 << 32 }
  claim if result is some(read) and found.is_clean() {
    read_xml(bytes) returns root and part.have_usable_values(read.parts, root)
  }

  claim if result is some(read) {
    read_xml(bytes) returns root and is_supported(root) and read.is_read_from(root)
  }

  claim if found.is_clean() { read_xml(bytes) returns root and is_valid(root) }
  claim if read_xml(bytes) returns root and not is_supported(root) { found.has(:unchecked) }
  claim if read_xml(bytes) returns root and declared.has_number_on_maxscore(root) {
    found.has(:unchecked) and result is none
  }

  claim if read_xml(bytes) returns root and not declared.has_supported_rules(root) {
    found.has(:unchecked) and result is none
  }

  claim if read_xml(bytes) returns root and declared.has_interaction_in_rubric(root) {
    found.has(:unchecked) and result is none
  }

  root = read_xml(bytes) catch e {
    match e.kind {
      :malformed => found.error(e.line, "malformed XML: {e.message}")
      :unsupported => found.unchecked(e.line, e.message)
    }

    return none
  }

  // What's unsupported could change the meaning of the rest, so any more findings might be false.
  structure.check(root, edit found)
  if not found.has(:unchecked) { rubric.check_no_interactions(root, edit found) }
  conditions = rules.conditions_of(root)
  if not conditions.is_empty() { rules.check_no_template(root, edit found) }
  is_readable = not found.has(:unchecked)

  // A rule's form doesn't depend on the rest of the file, so it's judged either way.
  written = rules.parse(conditions, edit found)
  if not is_readable { return none }

  item = {
    if conditions.is_empty() {
      read_with_template(root, edit found)
    } else {
      read_with_rules(root, written, edit found)
    }
  } catch Unusable(_) {
    return none
  }

  if found.has(:unchecked) { none } else { item }
}

fn read_with_template(root: Element, edit found: Findings) -> Item {
  proved require declared.rules(root).is_empty()
  claim found.keeps(old found)
  claim if succeeds { result.parts.size < 1 << 32 }
  claim if succeeds and found.is_clean() { part.have_usable_values(result.parts, root) }
  claim if succeeds and not found.has(:unchecked) { result.is_read_from(root) }
  claim if declared.has_number_on_maxscore(root) { found.has(:unchecked) }

  paired = Pairing.new(root)

  // A mistake in the response shouldn't hide one in the outcomes, so both are read before failing.
  maybe_response: Response? = read_response(root, paired, edit found) catch Unusable(_) { none }
  outcomes.check_maxscore(root, edit found)
  template = outcomes.template(root, edit found)
  scored = outcomes.parse(root, edit found)
  bound = maybe_response else fail Unusable {}

  scoring = read_scoring(template, bound, edit found)
  paired.check_all_named()
  only = Part.new(bound, scoring)
  if scored.is_integer { only.check_whole_points(edit found) }

  Item.new(root, false, [only], scored)
}

fn read_with_rules(root: Element, written: Rules, edit found: Findings) -> Item {
  proved require declared.rules(root).size > 0
  proved require found.has(:unchecked)
    or rules.are_read_from(written.by_response, declared.rules(root))
  claim found.keeps(old found)
  claim if succeeds { result.parts.size < 1 << 32 }
  claim if succeeds and found.is_clean() { part.have_usable_values(result.parts, root) }
  claim if succeeds and not found.has(:unchecked) { result.is_read_from(root) }
  claim if declared.has_number_on_maxscore(root) { found.has(:unchecked) }

  maybe_parts: List<Part>? = {
    check_not_adaptive(root, edit found)
    multipart.parts(root, written, edit found)
  } catch Unusable(_) {
    none
  }

  outcomes.check_maxscore(root, edit found)
  scored = outcomes.parse(root, edit found, has_rules: true)
  parts = maybe_parts else fail Unusable {}

  // `structure` has reported a second one, whose rules a player might not run.
  if fields.elements(root).count(child => child.name == "responseProcessing") > 1 {
    fail Unusable {}
  }

  if scored.is_integer {
    for each in parts { each.check_whole_points(edit found) }
    written.check_whole_points(edit found)
  }

  Item.new(root, true, parts, scored)
}

fn Item.new(root: Element, has_rules: Bool, take parts: List<Part>, take scored: Outcomes) -> Item {
  Item {
    // A missing identifier or title has been reported, and the key is still of use without it.
    identifier: root.attribute("identifier")?.value else "",
    title: root.attribute("title")?.value else "",
    rubrics: rubric.for_scorer(root),
    has_rules,
    parts,
    start: scored.start,
    maximums: scored.maximums,
    thresholds: scored.thresholds,
  }
}

fn check_not_adaptive(root: Element, edit found: Findings) {
  if fields.boolean(root, "adaptive") == true {
    found.unsupported(fields.line_of(root, "adaptive"), "an adaptive question")
    fail Unusable {}
  }
}

fn read_response(root: Element, paired: Pairing, edit found: Findings) -> Response {
  proved require paired.is_read_from(root)
  claim found.keeps(old found)
  claim if succeeds { result.is_consistent() }
  claim if succeeds and paired.has_all_names and found.is_clean() {
    declared.children(root, "responseDeclaration") is [declaration]
      and result.has_usable_values(declaration)
  }

  claim if succeeds and paired.has_all_names and not found.has(:unchecked) {
    declared.flag(root, "adaptive") != true
      and declared.interactions(root) is [asking]
      and declared.children(root, "responseDeclaration") is [declaration]
      and declared.word(asking, "responseIdentifier") == result.identifier
      and result.is_read_from(asking, declaration)
  }

  check_not_adaptive(root, edit found)
  interaction.check_some(paired.interactions, root, edit found)
  if paired.interactions.get(1) is some((_, second)) {
    found.unsupported(second.line, "a second interaction")
    fail Unusable {}
  }

  (kind, asking) = paired.interactions[0]
  name = paired.response_at(0, edit found) else fail Unusable {}
  paired.check_only_response(edit found)
  declaration = paired.declaration_of(name, asking.line, edit found) else fail Unusable {}
  part.bind(kind, asking, declaration, interaction.taken_by_template, edit found)
}

fn read_scoring(template: Template, bound: Response, edit found: Findings) -> Scoring {
  if bound.identifier != "RESPONSE" {
    found.error(
      bound.line,
      "the template only scores a response named RESPONSE, and not {bound.identifier}",
    )
    fail Unusable {}
  }

  scorer = "the {template.name} template"
  match template {
    :match_correct => bound.matched(one_point, scorer, edit found)
    :map_response => bound.mapped(scorer, edit found)
  }
}
