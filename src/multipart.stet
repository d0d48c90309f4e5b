// Reads the parts of a question that has rules, by matching up its interactions, its responses and
// its rules. Each is found by its name, since there may be thousands.
import ./declared
import ./fields { Unusable }
import ./findings { Findings }
import ./interaction { Kind, TakenNames }
import ./part { Part }
import ./question { Scoring }
import ./rules { Rules }
import ./xml { Element }

// Returns the parts in the body's order. It reads them all before it fails, so that a mistake in
// one doesn't hide another's.
pub fn parts(root: Element, written: Rules, edit found: Findings) -> List<Part> {
  claim found.keeps(old found)
  claim if succeeds and found.is_clean() { part.have_usable_values(result, root) }
  claim if succeeds
      and not found.has(:unchecked)
      and rules.are_read_from(written.by_response, declared.rules(root)) {
    are_read_from(result, root)
  }

  asked = side_by_side(root, edit found)
  elements = fields.children(root, "responseDeclaration")
  declarations = by_name(elements, edit found)

  var all = List<Part>(), used = Set<Text>()
  var taken = TakenNames { responses: Set.of(declarations.keys()) }
  for (kind, asking) in asked {
    name = fields.word(asking, "responseIdentifier")
    if used.has(name) {
      found.error(asking.line, "another interaction already uses the response {name}")
    } else if read_part(kind, asking, declarations, written, taken, edit found) is some(read) {
      all.push(read)
    }

    used.add(name)
    taken.add_choices(asking)
  }

  check_names(declarations, used, written, edit found)
  if all.size < asked.size or declarations.size < elements.size { fail Unusable {} }
  all
}

pub spec fn are_read_from(all: [Part], root: Element) -> Bool {
  asked = declared.interactions(root)
  declared.has_separate_parts(root)
    and all.size == asked.size
    and every at, each in all { is_read_from(each, asked[at], root) }
}

spec fn is_read_from(read: Part, asking: Element, root: Element) -> Bool {
  declared.word(asking, "responseIdentifier") == read.response
    and any declaration in declared.children(root, "responseDeclaration") {
      declared.is_part(read.question, asking, declaration, declared.rules(root))
    }
}

// Returns the interactions, if there are some and none is inside another.
fn side_by_side(root: Element, edit found: Findings) -> List<(Kind, read Element)> {
  from root

  all = interaction.all_in(root, edit found)
  for (_, outer) in all {
    if interaction.inside(outer).first() is some((_, inner)) {
      found.unsupported(inner.line, "an interaction inside another")
      fail Unusable {}
    }
  }

  all
}

// Returns the first declaration of each response.
fn by_name(elements: [Element], edit found: Findings) -> Map<Text, read Element> {
  from elements

  var declarations = Map<Text, read Element>()
  for declaration in elements {
    name = fields.word(declaration, "identifier")
    if declarations.has(name) {
      part.report_declared_twice(name, declaration.line, edit found)
    } else {
      declarations[name] = declaration
    }
  }

  declarations
}

// Reports each response that no interaction uses, and fails if a name leaves the scoring in doubt.
fn check_names(
  declarations: Map<Text, read Element>,
  used: Set<Text>,
  written: Rules,
  edit found: Findings,
) {
  var is_in_doubt = false
  for name, declaration in declarations {
    if name is "SCORE" | "MAXSCORE" {
      found.error(declaration.line, "{name} names an outcome, so it can't also name a response")
      is_in_doubt = true
    }

    if not used.has(name) { part.report_unused(name, declaration.line, edit found) }
  }

  for name, rule in written.by_response {
    if not declarations.has(name) {
      part.report_undeclared(name, rule.line, edit found)
      is_in_doubt = true
    }
  }

  if is_in_doubt { fail Unusable {} }
}

// Returns none if the part's scoring isn't certain.
fn read_part(
  kind: Kind,
  asking: Element,
  declarations: Map<Text, read Element>,
  written: Rules,
  taken: TakenNames,
  edit found: Findings,
) -> Part? {
  name = fields.word(asking, "responseIdentifier")
  rule = written.by_response.get(name)
  if rule is none and not written.has_unchecked {
    found.warning(asking.line, "no rule scores the response {name}")
  }

  declaration = declarations.get(name) else {
    part.report_undeclared(name, asking.line, edit found)
    return none
  }

  bound = part.bind(kind, asking, declaration, taken, edit found) catch Unusable(_) { return none }
  scorer = "the rule for {name}"
  scoring: Scoring = match rule?.gain {
    some(:if_correct(award, _)) => bound.matched(award, scorer, edit found)
    some(:mapped) => bound.mapped(scorer, edit found) catch Unusable(_) { return none }
    none => :unscored
  }

  Part.new(bound, scoring)
}
