// Reads one part of a question, which is an interaction and the response that it's bound to.
import ./declared
import ./fields { Reading, Unusable }
import ./findings { Findings }
import ./interaction { Interaction, Kind, TakenNames }
import ./outcomes
import ./question { Award, Mapping, Question, Scoring }
import ./response
import ./xml { Element }

pub data Part {
  response: Text,
  kind: Kind,
  labels: Map<Text, Text>,
  question: Question,
  correct_line: Int,
  mapping_line: Int,
}

// Whether a student could give each correct value and each key, and there's a way to score.
pub spec fn Part.has_usable_values(self, declaration: Element) -> Bool {
  declared.can_enter_all(@question.input, @question.correct)
    and declared.has_usable_keys(declaration, @question.input)
    and (@question.correct.size > 0 or @question.scoring is not :match_correct(_))
}

pub spec fn have_usable_values(parts: [Part], root: Element) -> Bool {
  every each in parts {
    any declaration in declared.children(root, "responseDeclaration") {
      declared.word(declaration, "identifier") == each.response
        and each.has_usable_values(declaration)
    }
  }
}

// A part whose scoring isn't known yet. So a mistake in its correct answer or its mapping doesn't
// make it unusable, until the scoring asks for that one.
pub data Response {
  line: Int,
  identifier: Text,
  interaction: Interaction,
  correct: Reading<List<Text>>,
  correct_line: Int,
  mapping: Reading<Mapping>,
  mapping_line: Int,
}

pub spec fn Response.is_read_from(self, asking: Element, declaration: Element) -> Bool {
  declared.word(declaration, "identifier") == @identifier
    and declared.is_cardinality(@interaction.cardinality, declaration)
    and declared.is_input(@interaction.input, asking, declaration)
    and declared.has_correct_answer(declaration, response.values_of(@correct), @interaction.input)
    and (@correct is :unreadable or not declared.has_unreadable_answer(declaration))
    and if @mapping is :read(mapping) {
      declared.has_mapping(declaration, mapping, @interaction.input)
    } else {
      true
    }
}

pub spec fn Response.has_usable_values(self, declaration: Element) -> Bool {
  declared.can_enter_all(@interaction.input, response.values_of(@correct))
    and @correct is not :read([])
    and declared.has_usable_keys(declaration, @interaction.input)
}

// Whether it meets the conditions on a Question.
pub spec fn Response.is_consistent(self) -> Bool {
  question.can_be_answered(@interaction.cardinality, @interaction.input)
    and if @mapping is :read(mapping) {
      every key, _ in mapping.by_key { declared.can_enter(@interaction.input, key) }
    } else {
      true
    }
}

pub fn bind(
  kind: Kind,
  asking: Element,
  declaration: Element,
  taken: TakenNames,
  edit found: Findings,
) -> Response {
  claim found.keeps(old found)
  claim if succeeds { result.is_consistent() }
  claim if succeeds and found.is_clean() { result.has_usable_values(declaration) }
  claim if succeeds and asking.name == kind.element and not found.has(:unchecked) {
    result.is_read_from(asking, declaration)
  }

  asked = interaction.parse(kind, asking, declaration, taken, edit found)
  Response {
    line: declaration.line,
    identifier: fields.word(declaration, "identifier"),
    interaction: asked,
    correct: response.correct_answer(declaration, asked.input, edit found),
    correct_line: fields.child_line(declaration, "correctResponse") else declaration.line,
    mapping: response.mapping(declaration, asked.input, edit found),
    mapping_line: fields.child_line(declaration, "mapping") else declaration.line,
  }
}

// Returns the scoring by the correct answer. `scorer` names the template or the rule.
pub fn Response.matched(self, award: Award, scorer: Str, edit found: Findings) -> Scoring {
  if @correct is :unreadable { fail Unusable {} }
  if @correct is :missing { found.error(@line, "{scorer} needs a <correctResponse>") }
  if @mapping is not :missing {
    found.warning(@mapping_line, "{scorer} ignores this mapping")
  }

  :match_correct(award)
}

// Returns the scoring by the mapping.
pub fn Response.mapped(self, scorer: Str, edit found: Findings) -> Scoring {
  if @mapping is :read(mapping) { return :map_response(mapping) }
  if @mapping is :missing { found.error(@line, "{scorer} needs a <mapping>") }
  fail Unusable {}
}

pub fn Part.new(take bound: Response, take scoring: Scoring) -> Part {
  Part {
    response: bound.identifier,
    kind: bound.interaction.kind,
    labels: bound.interaction.labels,
    // allow(slow-guard): it runs once for a part, and the proofs about the best answer rely on it.
    question: Question {
      cardinality: bound.interaction.cardinality,
      input: bound.interaction.input,
      correct: response.values_of(bound.correct),
      scoring,
    },
    correct_line: bound.correct_line,
    mapping_line: bound.mapping_line,
  }
}

// Reports a mapping whose points an integer SCORE couldn't hold.
pub fn Part.check_whole_points(self, edit found: Findings) {
  :map_response(mapping) = @question.scoring else return
  amounts = mapping.by_key.values()
    + [mapping.default]
    + [mapping.lower, mapping.upper].filter_map(bound => bound)
  outcomes.check_fits_integer(amounts, @mapping_line, edit found)
}
