// Reads the parts of a question that has rules, by matching up its interactions, its responses and
// its rules. Each is found by its name, since there may be thousands.
import ./declared
import ./fields { Unusable }
import ./findings { Findings }
import ./interaction { Kind, TakenNames }
import ./part { Part }
import ./question { Scoring }
import ./rules { Rules }
import ./xml { Element }

// Returns the parts in the body's order. It reads them all before it fails, so that a mistake in
// one doesn't hide another's.
pub fn parts(root: Element, written: Rules, edit found: Findings) -> List<Part> {
  claim found.keeps(old found)
  claim if succeeds { result.size < 1 << 32 }
  claim if succeeds and found.is_clean() { part.have_usable_values(result, root) }
  claim if succeeds
      and not found.has(:unchecked)
      and rules.are_read_from(written.by_response, declared.rules(root)) {
    are_read_from(result, root)
  }

  asked = side_by_side(root, edit found)
  elements = fields.children(root, "responseDeclaration")
  declarations = by_name(elements, edit found)
  has_all_names = part.has_all_names(root)

  var all = List<Part>(), used = Set<Text>()
  var taken = TakenNames { responses: Set.of(declarations.keys()) }
  for at, (kind, asking) in asked {
    invariant all.size <= at and used.size <= at and all.size <= used.size
    invariant if found.is_clean() {
      every each in all { is_usable(each, declarations) }
    }

    invariant if all.size == at {
      used.size == at and every i, each in all {
        used.items()[i].key == each.response
          and declared.word(asked[i].1, "responseIdentifier") == each.response
      }
    }

    invariant if all.size == at and not found.has(:unchecked) {
      every i, each in all { is_made_from(each, asked[i].1, declarations, written) }
    }

    if fields.word_if_there(asking, "responseIdentifier") is some(name) {
      if used.has(name) {
        found.error(asking.line, "another interaction already uses the response {name}")
      } else {
        if has_all_names {
          check_partners(name, asking.line, declarations, written, edit found)
        }

        if read_part(kind, asking, declarations, written, taken, edit found) is some(read) {
          all.push(read)
        }
      }

      used.add(name)
    }

    taken.add_choices(asking)
  }

  check_names(declarations, used, written, has_all_names, edit found)
  if all.size < asked.size or declarations.size < elements.size { fail Unusable {} }

  spec is_known =
    not found.has(:unchecked) and rules.are_read_from(written.by_response, declared.rules(root))
  prove if is_known { declared.has_separate_parts(root) } by {
    are_separate(root, declarations, used, written)
  }

  prove every at, each in all {
    if is_known { is_read_from(each, declared.interactions(root)[at], root) }
  } by {
    follows_its_rule(each, declared.interactions(root)[at], root, declarations, written)
  }

  all
}

pub spec fn are_read_from(all: [Part], root: Element) -> Bool {
  opaque
  asked = declared.interactions(root)
  declared.has_separate_parts(root)
    and all.size == asked.size
    and every at, each in all { is_read_from(each, asked[at], root) }
}

spec fn is_read_from(read: Part, asking: Element, root: Element) -> Bool {
  opaque
  declared.word(asking, "responseIdentifier") == read.response
    and any declaration in declared.children(root, "responseDeclaration") {
      declared.is_part(read.question, asking, declaration, declared.rules(root))
    }
}

// Returns the interactions, if there are some and none is inside another.
fn side_by_side(root: Element, edit found: Findings) -> List<(Kind, read Element)> {
  from root
  claim found.keeps(old found)
  claim if succeeds {
    result.size > 0
      and interaction.are_interactions(result, root)
      and every each in declared.interactions(root) { declared.interactions(each).is_empty() }
  }

  all = interaction.all_in(root, edit found)
  for (_, outer) in all {
    if interaction.inside(outer).first() is some((_, inner)) {
      found.unsupported(inner.line, "an interaction inside another")
      fail Unusable {}
    }
  }

  all
}

// Returns the first declaration of each response.
fn by_name(elements: [Element], edit found: Findings) -> Map<Text, read Element> {
  from elements
  claim found.keeps(old found)
  claim if succeeds { is_keyed_by_name(result) }
  claim if succeeds and result.size >= elements.size { is_index_of(result, elements) }

  var declarations = Map<Text, read Element>()
  for at, declaration in elements {
    invariant declarations.size <= at and is_keyed_by_name(declarations)
    invariant if declarations.size == at { is_index_of(declarations, elements[..at]) }

    name = fields.word_if_there(declaration, "identifier") else continue
    if declarations.has(name) {
      part.report_declared_twice(name, declaration.line, edit found)
    } else {
      declarations[name] = declaration
    }
  }

  declarations
}

// Reports each response that no interaction uses, and fails if a name leaves the scoring in doubt.
fn check_names(
  declarations: Map<Text, read Element>,
  used: Set<Text>,
  written: Rules,
  has_all_names: Bool,
  edit found: Findings,
) {
  claim found.keeps(old found)
  claim if succeeds and not found.has(:unchecked) {
    have_matching_names(declarations, used, written)
  }

  var is_in_doubt = not has_all_names
  for name, declaration in declarations {
    invariant is_in_doubt or has_all_names
    invariant is_in_doubt or found.has(:unchecked) or every seen, _ in declarations {
      _rest.has(seen) or (used.has(seen) and declared.is_free_name(seen))
    }

    if name is "SCORE" | "MAXSCORE" {
      found.error(declaration.line, "{name} names an outcome, so it can't also name a response")
      is_in_doubt = true
    } else if name is "duration" | "numAttempts" | "completionStatus" {
      found.error(
        declaration.line,
        "{name} is a built-in variable, so it can't also name a response",
      )
      is_in_doubt = true
    }

    if has_all_names and not used.has(name) {
      part.report_unused(name, declaration.line, edit found)
    }
  }

  spec was_in_doubt = is_in_doubt
  spec was_unchecked = found.has(:unchecked)
  for name, rule in written.by_response {
    invariant (is_in_doubt or not was_in_doubt) and (found.has(:unchecked) or not was_unchecked)
    invariant is_in_doubt
      or every seen, _ in written.by_response { _rest.has(seen) or declarations.has(seen) }

    if has_all_names and not declarations.has(name) {
      part.report_undeclared(name, rule.line, edit found)
      is_in_doubt = true
    }
  }

  if is_in_doubt { fail Unusable {} }
}

// Reports an interaction's response if it has no rule, or no declaration.
fn check_partners(
  name: Str,
  used_at: Int,
  declarations: Map<Text, read Element>,
  written: Rules,
  edit found: Findings,
) {
  if not written.by_response.has(name) and not written.has_unchecked {
    found.warning(used_at, "no rule scores the response {name}")
  }

  if not declarations.has(name) { part.report_undeclared(name, used_at, edit found) }
}

// Returns none if the part's scoring isn't certain.
fn read_part(
  kind: Kind,
  asking: Element,
  declarations: Map<Text, read Element>,
  written: Rules,
  taken: TakenNames,
  edit found: Findings,
) -> Part? {
  proved require is_keyed_by_name(declarations)
  claim found.keeps(old found)
  claim if succeeds and result is some(read) {
    declared.word(asking, "responseIdentifier") == read.response
  }

  claim if succeeds and result is some(read) and found.is_clean() { is_usable(read, declarations) }
  claim if succeeds
      and result is some(read)
      and asking.name == kind.element
      and not found.has(:unchecked) {
    is_made_from(read, asking, declarations, written)
  }

  name = fields.word(asking, "responseIdentifier")
  declaration = try declarations.get(name)
  bound = part.bind(kind, asking, declaration, taken, edit found) catch Unusable(_) { return none }
  scorer = "the rule for {name}"
  scoring: Scoring = match written.by_response.get(name)?.gain {
    some(:if_correct(award, _)) => bound.matched(award, scorer, edit found) catch Unusable(_) {
      return none
    }
    some(:mapped) => bound.mapped(scorer, edit found) catch Unusable(_) { return none }
    none => :unscored
  }

  Part.new(bound, scoring)
}

spec fn is_keyed_by_name(declarations: Map<Text, read Element>) -> Bool {
  every name, declaration in declarations { declared.word(declaration, "identifier") == name }
}

spec fn is_index_of(declarations: Map<Text, read Element>, elements: [Element]) -> Bool {
  declarations.size == elements.size
    and every at, entry in declarations.entry_list() { identical(entry.value, elements[at]) }
}

spec fn have_matching_names(
  declarations: Map<Text, read Element>,
  used: Set<Text>,
  written: Rules,
) -> Bool {
  (every name, _ in declarations { used.has(name) and declared.is_free_name(name) })
    and every name, _ in written.by_response { declarations.has(name) }
}

spec fn is_usable(read: Part, declarations: Map<Text, read Element>) -> Bool {
  declarations.get(read.response) is some(declaration) and read.has_usable_values(declaration)
}

// Whether the part agrees with the declaration and the rule that are under its name.
spec fn is_made_from(
  read: Part,
  asking: Element,
  declarations: Map<Text, read Element>,
  written: Rules,
) -> Bool {
  declaration = declarations.get(read.response) else return false
  gain = written.by_response.get(read.response)?.gain
  declared.asks(read.question, asking, declaration) and match read.question.scoring {
    :match_correct(award) => gain is some(:if_correct(amount, _)) and amount == award
    :map_response(mapping) =>
      gain is some(:mapped) and declared.has_mapping(declaration, mapping, read.question.input)
    :unscored => gain is none
  }
}

proof fn follows_its_rule(
  read: Part,
  asking: Element,
  root: Element,
  declarations: Map<Text, read Element>,
  written: Rules,
) {
  require is_keyed_by_name(declarations)
  require is_index_of(declarations, declared.children(root, "responseDeclaration"))
  require rules.are_read_from(written.by_response, declared.rules(root))
  require declared.word(asking, "responseIdentifier") == read.response
  require is_made_from(read, asking, declarations, written)
  claim is_read_from(read, asking, root)

  elements = declared.children(root, "responseDeclaration")
  if declarations.entry_list().find_where(entry => entry.key == read.response) is some(at) {
    prove declared.is_part(read.question, asking, elements[at], declared.rules(root)) by {
      cases read.question.scoring
    }
  }
}

proof fn are_separate(
  root: Element,
  declarations: Map<Text, read Element>,
  used: Set<Text>,
  written: Rules,
) {
  spec asked = declared.interactions(root)

  require asked.size > 0 and every each in asked { declared.interactions(each).is_empty() }
  require used.size == asked.size
  require every at, each in asked {
    declared.word(each, "responseIdentifier") == used.items()[at].key
  }

  require is_keyed_by_name(declarations)
  require is_index_of(declarations, declared.children(root, "responseDeclaration"))
  require rules.are_read_from(written.by_response, declared.rules(root))
  require have_matching_names(declarations, used, written)

  claim declared.has_separate_parts(root)
}
