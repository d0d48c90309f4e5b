// Reads the parts of a question that has rules. Each is an interaction, its response and its rule.
import ./declared
import ./fields { Unusable }
import ./findings { Findings }
import ./interaction { Kind, TakenNames }
import ./pairing { Pairing }
import ./part { Part }
import ./question { Scoring }
import ./rules { Rules }
import ./xml { Element }

// Returns the parts in the body's order. It reads them all before it fails, so that a mistake in
// one doesn't hide another's.
pub fn parts(root: Element, written: Rules, edit found: Findings) -> List<Part> {
  claim found.keeps(old found)
  claim if succeeds { result.size < 1 << 32 }
  claim if succeeds and found.is_clean() { part.have_usable_values(result, root) }
  claim if succeeds
      and not found.has(:unchecked)
      and rules.are_read_from(written.by_response, declared.rules(root)) {
    are_read_from(result, root)
  }

  paired = Pairing.new(root)
  check_side_by_side(paired.interactions, root, edit found)

  are_declared_once = paired.check_declared_once(edit found)
  all = read_parts(paired, written, edit found)
  are_names_free = paired.check_responses(edit found)
  are_rules_declared = check_rules_declared(paired, written, edit found)

  paired.check_all_named()
  if not (are_declared_once and are_names_free and are_rules_declared) { fail Unusable {} }
  if all.size < paired.interactions.size { fail Unusable {} }

  spec is_known =
    not found.has(:unchecked) and rules.are_read_from(written.by_response, declared.rules(root))
  prove if is_known { declared.has_separate_parts(root) } by { are_separate(root, paired, written) }
  prove every at, each in all {
    if is_known { is_read_from(each, declared.interactions(root)[at], root) }
  } by {
    follows_its_rule(each, declared.interactions(root)[at], root, paired, written)
  }

  all
}

pub spec fn are_read_from(all: [Part], root: Element) -> Bool {
  opaque
  asked = declared.interactions(root)
  declared.has_separate_parts(root)
    and all.size == asked.size
    and every at, each in all { is_read_from(each, asked[at], root) }
}

spec fn is_read_from(read: Part, asking: Element, root: Element) -> Bool {
  opaque
  declared.word(asking, "responseIdentifier") == read.response
    and any declaration in declared.children(root, "responseDeclaration") {
      declared.is_part(read.question, asking, declaration, declared.rules(root))
    }
}

// Fails unless the item has some interactions, and none is inside another.
fn check_side_by_side(all: [(Kind, read Element)], root: Element, edit found: Findings) {
  claim found.keeps(old found)
  claim if succeeds {
    all.size > 0 and every (_, each) in all { declared.interactions(each).is_empty() }
  }

  interaction.check_some(all, root, edit found)
  for (_, outer) in all {
    if interaction.inside(outer).first() is some((_, inner)) {
      found.unsupported(inner.line, "an interaction inside another")
      fail Unusable {}
    }
  }
}

// Returns the parts whose scoring is certain.
fn read_parts(paired: Pairing, written: Rules, edit found: Findings) -> List<Part> {
  proved require every (kind, asking) in paired.interactions { kind.element == asking.name }
  claim found.keeps(old found)
  claim result.size <= paired.interactions.size
  claim if found.is_clean() {
    every each in result { is_usable(each, paired) }
  }

  claim if result.size == paired.interactions.size {
    every at in 0..result.size { paired.has_own_response(at) }
  }

  claim if result.size == paired.interactions.size and not found.has(:unchecked) {
    every at, each in result { is_paired(each, paired.interactions[at].1, paired, written) }
  }

  var all = List<Part>(), taken = TakenNames { responses: paired.responses() }
  for at, (kind, asking) in paired.interactions {
    invariant all.size <= at
    invariant if all.size == at {
      every i in 0..at { paired.has_own_response(i) }
    }

    invariant if all.size == at and not found.has(:unchecked) {
      every i, each in all { is_paired(each, paired.interactions[i].1, paired, written) }
    }

    if declaration_at(at, paired, written, edit found) is some(declaration)
        and read_part(kind, asking, declaration, written, taken, edit found) is some(read) {
      all.push(read)
    }

    taken.add_choices(asking)
  }

  all
}

// Returns the declaration for the interaction at this position, and reports any partner it lacks.
fn declaration_at(
  at: Size,
  paired: Pairing,
  written: Rules,
  edit found: Findings,
) -> read Element? {
  from paired
  proved require at < paired.interactions.size

  name = try paired.response_at(at, edit found)
  line = paired.interactions[at].1.line
  if not written.by_response.has(name) and not written.has_unchecked {
    paired.report_lack(:rule, name, line, edit found)
  }

  paired.declaration_of(name, line, edit found)
}

// Returns none if the part's scoring isn't certain.
fn read_part(
  kind: Kind,
  asking: Element,
  declaration: Element,
  written: Rules,
  taken: TakenNames,
  edit found: Findings,
) -> Part? {
  claim found.keeps(old found)
  claim if result is some(read) { declared.word(declaration, "identifier") == read.response }
  claim if result is some(read) and found.is_clean() { read.has_usable_values(declaration) }
  claim if result is some(read) and asking.name == kind.element and not found.has(:unchecked) {
    is_made_from(read, asking, declaration, written)
  }

  {
    bound = part.bind(kind, asking, declaration, taken, edit found)
    scorer = "the rule for {bound.identifier}"
    scoring: Scoring = match written.by_response.get(bound.identifier)?.gain {
      some(:if_correct(award, _)) => bound.matched(award, scorer, edit found)
      some(:mapped) => bound.mapped(scorer, edit found)
      none => :unscored
    }

    Part.new(bound, scoring)
  } catch Unusable(_) {
    none
  }
}

// Reports each rule whose response isn't declared, and returns false if there is one.
fn check_rules_declared(paired: Pairing, written: Rules, edit found: Findings) -> Bool {
  claim found.keeps(old found)
  claim if result {
    every name, _ in written.by_response { paired.declares(name) }
  }

  var has_undeclared = false
  for name, rule in written.by_response {
    if paired.declaration_of(name, rule.line, edit found) is none { has_undeclared = true }
  }

  not has_undeclared
}

spec fn is_usable(read: Part, paired: Pairing) -> Bool {
  any declaration in paired.declarations {
    declared.word(declaration, "identifier") == read.response
      and read.has_usable_values(declaration)
  }
}

// Whether the part is made from the interaction, and a declaration of the response that it names.
spec fn is_paired(read: Part, asking: Element, paired: Pairing, written: Rules) -> Bool {
  declared.word(asking, "responseIdentifier") == read.response
    and any declaration in paired.declarations {
      declared.word(declaration, "identifier") == read.response
        and is_made_from(read, asking, declaration, written)
    }
}

// Whether the part agrees with the two elements, and with the rule that's under its name.
spec fn is_made_from(read: Part, asking: Element, declaration: Element, written: Rules) -> Bool {
  gain = written.by_response.get(read.response)?.gain
  declared.asks(read.question, asking, declaration) and match read.question.scoring {
    :match_correct(award) => gain is some(:if_correct(amount, _)) and amount == award
    :map_response(mapping) =>
      gain is some(:mapped) and declared.has_mapping(declaration, mapping, read.question.input)
    :unscored => gain is none
  }
}

proof fn follows_its_rule(
  read: Part,
  asking: Element,
  root: Element,
  paired: Pairing,
  written: Rules,
) {
  require paired.is_read_from(root) and is_paired(read, asking, paired, written)
  require rules.are_read_from(written.by_response, declared.rules(root))
  claim is_read_from(read, asking, root)

  prove every declaration in paired.declarations {
    if declared.word(declaration, "identifier") == read.response
        and is_made_from(read, asking, declaration, written) {
      declared.is_part(read.question, asking, declaration, declared.rules(root))
    }
  } by {
    cases read.question.scoring
  }
}

proof fn are_separate(root: Element, paired: Pairing, written: Rules) {
  require paired.is_read_from(root) and paired.has_all_names and paired.has_free_and_used_names()
  require paired.declarations.all_distinct(each => declared.word(each, "identifier"))
  require paired.interactions.size > 0
  require every (_, each) in paired.interactions { declared.interactions(each).is_empty() }
  require every at in 0..paired.interactions.size { paired.has_own_response(at) }
  require rules.are_read_from(written.by_response, declared.rules(root))
  require every name, _ in written.by_response { paired.declares(name) }
  claim declared.has_separate_parts(root)

  pairing.is_one_to_one(paired, root)
}
