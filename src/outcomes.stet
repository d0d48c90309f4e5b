// Reads how an item is scored: its template, its SCORE outcome and the scores it declares.
import ./declared
import ./fields { Reading, Unusable }
import ./findings { Findings, quoted }
import ./points { Points, one_point }
import ./structure
import ./xml { Element }

pub type Template = match_correct | map_response

// `source` is what declares it: normalMaximum or MAXSCORE.
pub data Maximum { source: Text, points: Points, line: Int }

// A score other than the maximum that some student has to be able to reach.
pub data Threshold { kind: ThresholdKind, points: Points, line: Int }

pub table ThresholdKind | attribute: Str  | title: Str {
  pass_mark             | "masteryValue"  | "the pass mark"
  minimum               | "normalMinimum" | "the declared minimum"
}

pub data Outcomes {
  is_integer: Bool = false,
  start: Points = 0,  // This is what the parts' points are added to.
  maximums: List<Maximum> = [],
  thresholds: List<Threshold> = [],
}

const templates_folder = "http://www.imsglobal.org/question/qti_v2p1/rptemplates/"

pub fn template(item: Element, edit found: Findings) -> Template {
  claim if succeeds { declared.has_template(item, result.name) }

  processing = fields.child(item, "responseProcessing") else {
    found.unsupported(item.line, "a question without <responseProcessing>")
    fail Unusable {}
  }

  written = processing.attribute("template") else {
    found.unsupported(processing.line, "<responseProcessing> without a template")
    fail Unusable {}
  }

  address = written.value.trim()
  if address.trim_suffix(".xml").strip_prefix(templates_folder) is some(name)
      and Template.from_name(name) is some(known) {
    return known
  }

  found.unsupported(written.line, "the template {quoted(address)}")
  fail Unusable {}
}

// The file can't settle what these numbers mean on MAXSCORE, however the item is scored.
pub fn check_maxscore(item: Element, edit found: Findings) {
  claim found.keeps(old found)
  claim found.has(:unchecked)
    == ((old found).has(:unchecked) or declared.has_number_on_maxscore(item))

  declarations = fields.children(item, "outcomeDeclaration")
  for at, declaration in declarations {
    invariant found.has(:unchecked)
      == ((old found).has(:unchecked)
        or any seen in declarations[..at] { declared.is_maxscore_with_number(seen) })

    if declaration.attribute("identifier")?.value.trim() != "MAXSCORE" { continue }
    report_on_maxscore(declaration, "normalMaximum", edit found)
    report_on_maxscore(declaration, "masteryValue", edit found)
    report_on_maxscore(declaration, "normalMinimum", edit found)
  }
}

fn report_on_maxscore(maxscore: Element, name: Str, edit found: Findings) {
  written = maxscore.attribute(name) else return
  found.unsupported(written.line, "{name} on MAXSCORE")
}

// Reports the line if an integer SCORE couldn't hold each of its amounts.
pub fn check_fits_integer(amounts: [Points], line: Int, edit found: Findings) {
  if amounts.any(amount => amount % one_point != 0) {
    found.unsupported(line, "a fraction of a point with an integer SCORE")
  }
}

// Reads the outcomes of an item that uses one of the standard templates, or else has rules.
pub fn parse(item: Element, edit found: Findings, has_rules: Bool = false) -> Outcomes {
  claim found.keeps(old found)
  claim if succeeds and has_rules { declared.starts_at(item, result.start) }
  claim if succeeds and not has_rules { result.start == 0 }
  claim if succeeds and not found.has(:unchecked) {
    every outcome in declared.children(item, "outcomeDeclaration") {
      declared.is_known_outcome(outcome)
    }
  }

  claim if succeeds {
    result.maximums.map(each => each.points) == declared.maximums(item)
  }

  claim if succeeds {
    result.thresholds.map(each => each.points) == declared.thresholds(item)
  }

  var outcomes = Outcomes {}, seen = Set<Text>()
  declarations = fields.children(item, "outcomeDeclaration")
  for at, declaration in declarations {
    invariant outcomes.maximums.map(each => each.points)
      == declarations[..at].filter_map(outcome => declared.maximum(outcome))
    invariant outcomes.thresholds.map(each => each.points)
      == declarations[..at].flat_map(outcome => declared.own_thresholds(outcome))
    invariant seen.has("SCORE")
      == any outcome in declarations[..at] { declared.word(outcome, "identifier") == "SCORE" }
    invariant every outcome in declarations[..at] {
      if has_rules and declared.word(outcome, "identifier") == "SCORE" {
        declared.has_default(outcome, outcomes.start)
      }
    }

    invariant found.has(:unchecked)
      or every outcome in declarations[..at] { declared.is_known_outcome(outcome) }

    name = fields.word(declaration, "identifier")
    is_repeat = seen.has(name)
    if is_repeat {
      found.error(declaration.line, "the outcome {name} is declared twice")
    }

    spec before = outcomes
    match name {
      "MAXSCORE" => outcomes.add_maxscore(declaration, edit found)
      _ if is_repeat => fail Unusable {}
      "SCORE" => outcomes.add_score(declaration, has_rules, edit found)
      else => found.unsupported(declaration.line, "the outcome {name}")
    }

    // Without these steps, the first two invariants take a long search.
    prove outcomes.adds_maximum(before, declared.maximum(declaration))
    prove outcomes.thresholds.map(each => each.points)
      == before.thresholds.map(each => each.points) + declared.own_thresholds(declaration)

    seen.add(name)
  }

  if not seen.has("SCORE") {
    sets = if has_rules { "the rules set" } else { "the template sets" }
    found.error(item.line, "{sets} an outcome named SCORE, but none is declared")
    fail Unusable {}
  }

  outcomes
}

// Whether the maximums are those from before, and then this one if there is one.
spec fn Outcomes.adds_maximum(self, before: Outcomes, added: Int?) -> Bool {
  @maximums.map(each => each.points)
    == before.maximums.map(each => each.points) + if added is some(amount) { [amount] } else { [] }
}

fn Outcomes.add_score(edit self, score: Element, has_rules: Bool, edit found: Findings) {
  claim if succeeds {
    @adds_maximum(old self, declared.number(score, "normalMaximum"))
  }

  @is_integer = read_is_integer(score, "SCORE", edit found)
  default = read_default(score, "SCORE", @is_integer, edit found)

  // Rules add to SCORE's default, but both templates replace it.
  @start = if has_rules { start_from(default) } else { 0 }
  @thresholds.append(read_thresholds(score))
  if read_normal_maximum(score, edit found) is some(maximum) { @maximums.push(maximum) }
}

fn start_from(default: Reading<DefaultValue>) -> Points {
  match default {
    :missing => 0
    :read(value) if value.is_valid => value.points
    :read(_) | :unreadable => fail Unusable {}
  }
}

// No scoring reads MAXSCORE, so its first value is a maximum despite any mistake.
fn Outcomes.add_maxscore(edit self, maxscore: Element, edit found: Findings) {
  claim if succeeds { @adds_maximum(old self, declared.default_number(maxscore)) }

  is_integer = read_is_integer(maxscore, "MAXSCORE", edit found) catch Unusable(_) { false }
  if read_default(maxscore, "MAXSCORE", is_integer, edit found) is :read(value) {
    @maximums.push(Maximum { source: "MAXSCORE", points: value.points, line: value.line })
  }
}

fn read_is_integer(declaration: Element, name: Str, edit found: Findings) -> Bool {
  base_type = declaration.attribute("baseType")?.value.trim() else ""
  if fields.word(declaration, "cardinality") == "single" and base_type is "float" | "integer" {
    return base_type == "integer"
  }

  found.error(declaration.line, "{name} has to be a single float or integer")
  fail Unusable {}
}

// One that isn't a number has been reported, and no score depends on it.
fn read_normal_maximum(score: Element, edit found: Findings) -> Maximum? {
  amount = try (fields.number(score, "normalMaximum") catch Unusable(_) { return none })
  line = fields.line_of(score, "normalMaximum")
  if amount <= 0 { found.error(line, "normalMaximum has to be above 0") }
  Maximum { source: "normalMaximum", points: amount, line }
}

fn read_thresholds(score: Element) -> List<Threshold> {
  [read_threshold(score, :pass_mark), read_threshold(score, :minimum)].filter_map(each => each)
}

// One that isn't a number has been reported. The key doesn't depend on it, so reading goes on.
fn read_threshold(score: Element, kind: ThresholdKind) -> Threshold? {
  claim result?.points == declared.number(score, kind.attribute)

  written = try score.attribute(kind.attribute)
  amount = points.parse(written.value.trim()) catch _ { return none }
  Threshold { kind, points: amount, line: written.line }
}

// The first value of an outcome's default. It's valid if it's the only one, and fits its type.
type DefaultValue { points: Points, line: Int, is_valid: Bool }

// Fails if the value is outside the subset. Only a default's first mistake is reported.
fn read_default(
  declaration: Element,
  name: Str,
  is_integer: Bool,
  edit found: Findings,
) -> Reading<DefaultValue> {
  claim found.keeps(old found)
  claim if succeeds {
    match result {
      :missing => declared.children(declaration, "defaultValue").is_empty()
      :unreadable => declared.default_number(declaration) is none
      :read(value) => declared.default_number(declaration) == value.points
        and (not value.is_valid or declared.has_readable_default(declaration))
    }
  }

  // `structure` has reported a default that's empty or repeated.
  defaults = fields.children(declaration, "defaultValue")
  default = defaults.first() else return :missing
  values = fields.children(default, "value")
  value = values.first() else return :unreadable
  written = value.text()
  text = written.trim()

  is_valid = if defaults.size > 1 {
    false
  } else if values.size > 1 {
    found.error(values[1].line, "{name} holds only one value")
    false
  } else if is_integer and not points.is_integer(text) {
    found.error(value.line, "{name}'s default is {quoted(text)}, but has to be an integer")
    false
  } else {
    true
  }

  amount = points.parse(text) catch problem {
    if is_valid {
      structure.report_bad_number("{name}'s default", text, problem, value.line, edit found)
      if problem == :not_exact { fail Unusable {} }
    }

    return :unreadable
  }

  :read(DefaultValue { points: amount, line: value.line, is_valid })
}
