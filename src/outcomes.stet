// Reads how an item is scored: its template, its SCORE outcome and the scores it declares.
import ./declared
import ./fields { Unusable }
import ./findings { Findings, quoted }
import ./points { Points, one_point }
import ./structure
import ./xml { Element }

pub type Template = match_correct | map_response

// `source` is what declares it: normalMaximum or MAXSCORE.
pub data Maximum { source: Text, points: Points, line: Int }

// A score other than the maximum that some student has to be able to reach.
pub data Threshold { kind: ThresholdKind, points: Points, line: Int }

pub table ThresholdKind | attribute: Str  | title: Str {
  pass_mark             | "masteryValue"  | "the pass mark"
  minimum               | "normalMinimum" | "the declared minimum"
}

pub data Outcomes {
  is_integer: Bool = false,
  start: Points = 0,  // This is SCORE's default. Rules add to it, but both templates replace it.
  maximums: List<Maximum> = [],
  thresholds: List<Threshold> = [],
}

const templates_folder = "http://www.imsglobal.org/question/qti_v2p1/rptemplates/"

pub fn template(item: Element, edit found: Findings) -> Template {
  claim if succeeds { declared.has_template(item, result.name) }

  processing = fields.child(item, "responseProcessing") else {
    found.unsupported(item.line, "a question without <responseProcessing>")
    fail Unusable {}
  }

  written = processing.attribute("template") else {
    found.unsupported(processing.line, "<responseProcessing> without a template")
    fail Unusable {}
  }

  address = written.value.trim()
  if address.trim_suffix(".xml").strip_prefix(templates_folder) is some(name)
      and Template.from_name(name) is some(known) {
    return known
  }

  found.unsupported(written.line, "the template {quoted(address)}")
  fail Unusable {}
}

// The file can't settle what these numbers mean on MAXSCORE, however the item is scored.
pub fn check_maxscore(item: Element, edit found: Findings) {
  claim found.keeps(old found)
  claim found.has(:unchecked)
    == ((old found).has(:unchecked) or declared.has_number_on_maxscore(item))

  declarations = fields.children(item, "outcomeDeclaration")
  for at, declaration in declarations {
    invariant found.has(:unchecked)
      == ((old found).has(:unchecked)
        or any seen in declarations[..at] { declared.is_maxscore_with_number(seen) })

    if declaration.attribute("identifier")?.value.trim() != "MAXSCORE" { continue }
    report_on_maxscore(declaration, "normalMaximum", edit found)
    report_on_maxscore(declaration, "masteryValue", edit found)
    report_on_maxscore(declaration, "normalMinimum", edit found)
  }
}

fn report_on_maxscore(maxscore: Element, name: Str, edit found: Findings) {
  written = maxscore.attribute(name) else return
  found.unsupported(written.line, "{name} on MAXSCORE")
}

// Reports the line if an integer SCORE couldn't hold each of its amounts.
pub fn check_fits_integer(amounts: [Points], line: Int, edit found: Findings) {
  if amounts.any(amount => amount % one_point != 0) {
    found.unsupported(line, "a fraction of a point with an integer SCORE")
  }
}

// Reads the outcomes of an item that uses one of the standard templates, or else has rules.
pub fn parse(item: Element, edit found: Findings, has_rules: Bool = false) -> Outcomes {
  claim found.keeps(old found)
  claim if succeeds and has_rules { declared.starts_at(item, result.start) }
  claim if succeeds and not found.has(:unchecked) {
    every outcome in declared.children(item, "outcomeDeclaration") {
      declared.is_known_outcome(outcome)
    }
  }

  claim if succeeds {
    result.maximums.map(each => each.points) == declared.maximums(item)
  }

  claim if succeeds {
    result.thresholds.map(each => each.points) == declared.thresholds(item)
  }

  var outcomes = Outcomes {}, seen = Set<Text>()
  declarations = fields.children(item, "outcomeDeclaration")
  for at, declaration in declarations {
    invariant outcomes.maximums.map(each => each.points)
      == declarations[..at].filter_map(outcome => declared.maximum(outcome))
    invariant outcomes.thresholds.map(each => each.points)
      == declarations[..at].flat_map(outcome => declared.own_thresholds(outcome))
    invariant seen.has("SCORE")
      == any outcome in declarations[..at] { declared.word(outcome, "identifier") == "SCORE" }
    invariant every outcome in declarations[..at] {
      if has_rules and declared.word(outcome, "identifier") == "SCORE" {
        declared.has_default(outcome, outcomes.start)
      }
    }

    invariant found.has(:unchecked)
      or every outcome in declarations[..at] { declared.is_known_outcome(outcome) }

    name = fields.word(declaration, "identifier")
    if seen.has(name) {
      found.error(declaration.line, "the outcome {name} is declared twice")
      if name != "MAXSCORE" { fail Unusable {} }
    }

    seen.add(name)

    if name is not "SCORE" | "MAXSCORE" {
      found.unsupported(declaration.line, "the outcome {name}")
      continue
    }

    // No scoring reads MAXSCORE, and only rules read SCORE's default.
    is_integer = read_is_integer(declaration, name, edit found) catch Unusable(unusable) {
      if name == "SCORE" { fail unusable }
      false
    }

    is_readable = check_default(declaration, name, is_integer, edit found)
    if not is_readable and name == "SCORE" and has_rules { fail Unusable {} }

    default = read_default(declaration, name)
    if name == "SCORE" {
      outcomes.is_integer = is_integer
      outcomes.start = default?.points else 0
      outcomes.thresholds.append(read_thresholds(declaration))
    }

    maximum = if name == "SCORE" { read_normal_maximum(declaration, edit found) } else { default }
    prove maximum?.points == declared.maximum(declaration)
    if maximum is some(known) { outcomes.maximums.push(known) }
  }

  if not seen.has("SCORE") {
    sets = if has_rules { "the rules set" } else { "the template sets" }
    found.error(item.line, "{sets} an outcome named SCORE, but none is declared")
    fail Unusable {}
  }

  outcomes
}

fn read_is_integer(declaration: Element, name: Str, edit found: Findings) -> Bool {
  base_type = declaration.attribute("baseType")?.value.trim() else ""
  if fields.word(declaration, "cardinality") == "single" and base_type is "float" | "integer" {
    return base_type == "integer"
  }

  found.error(declaration.line, "{name} has to be a single float or integer")
  fail Unusable {}
}

// One that isn't a number has been reported, and no score depends on it.
fn read_normal_maximum(score: Element, edit found: Findings) -> Maximum? {
  amount = try (fields.number(score, "normalMaximum") catch Unusable(_) { return none })
  line = fields.line_of(score, "normalMaximum")
  if amount <= 0 { found.error(line, "normalMaximum has to be above 0") }
  Maximum { source: "normalMaximum", points: amount, line }
}

fn read_thresholds(score: Element) -> List<Threshold> {
  [read_threshold(score, :pass_mark), read_threshold(score, :minimum)].filter_map(each => each)
}

// One that isn't a number has been reported. The key doesn't depend on it, so reading goes on.
fn read_threshold(score: Element, kind: ThresholdKind) -> Threshold? {
  claim result?.points == declared.number(score, kind.attribute)

  written = try score.attribute(kind.attribute)
  amount = points.parse(written.value.trim()) catch _ { return none }
  Threshold { kind, points: amount, line: written.line }
}

// Returns false if the default has a mistake, and fails if it's outside the subset.
fn check_default(declaration: Element, name: Str, is_integer: Bool, edit found: Findings) -> Bool {
  claim found.keeps(old found)
  claim if succeeds and result { declared.has_readable_default(declaration) }

  defaults = fields.children(declaration, "defaultValue")
  [default] = defaults else return defaults.is_empty()
  values = fields.children(default, "value")
  if values.size > 1 { found.error(values[1].line, "{name} holds only one value") }
  [value] = values else return false

  written = value.text()
  text = written.trim()
  if is_integer and not points.is_integer(text) {
    found.error(value.line, "{name}'s default is {quoted(text)}, but has to be an integer")
    return false
  }

  structure.check_number("{name}'s default", text, value.line, edit found)
  _ = points.parse(text) catch problem {
    if problem == :not_exact { fail Unusable {} }
    return false
  }

  true
}

// Returns the default's first value, if that's a number. MAXSCORE's is a maximum, and of SCORE's,
// only the points are used.
fn read_default(declaration: Element, name: Str) -> Maximum? {
  claim result?.points == declared.default_number(declaration)

  default = try fields.children(declaration, "defaultValue").first()
  value = try fields.children(default, "value").first()
  amount = points.parse(value.text().trim()) catch _ { return none }
  Maximum { source: name, points: amount, line: value.line }
}
