import ./samples {
  item_xml, listed, mapping_rule, match_rule, on_lines, processing_xml, score_variable,
}

// Returns the findings, and then what each supported rule adds. The first rule is on line 3.
fn outcome(written: [Text]) -> List<Text> {
  var found = Findings {}
  text = item_xml([processing_xml(on_lines(written))])
  root = xml.parse(text)
  read = parse(conditions_of(root), edit found)
  expect read.has_unchecked == found.has(:unchecked)
  listed(found) + read.by_response.values().map(rule => match rule.gain {
    :if_correct(amount, _) => "{rule.response} earns {points.show(amount)}"
    :mapped => "{rule.response} is mapped"
  })
}

fn outside(line: Int) -> Text {
  "{line} unchecked: this response rule is outside the supported subset"
}

fn swapped(rule: Str, left: Str, right: Str) -> Text {
  expect rule.contains(left + right)
  rule.replace(left + right, right + left)
}

test "both forms are read, with their operands in either order" {
  var first = match_rule("A", "2.5"), second = mapping_rule("B")
  if each(false, true) {
    first = swapped(first, "<variable identifier='A'/>", "<correct identifier='A'/>")
  }

  if each(false, true) {
    first = swapped(first, score_variable, "<baseValue baseType='float'>2.5</baseValue>")
    second = swapped(second, score_variable, "<mapResponse identifier='B'/>")
  }

  expect outcome([first, second]) == ["A earns 2.5", "B is mapped"]
}

test "white space and comments make no difference" {
  rule = match_rule(" A ", "\n+3 ").replace("float", " integer ").replace("><", "> <!-- -->\n<")
  expect outcome([rule]) == ["A earns 3"]
}

test "the points have to be an integer or a float above 0, which can be held exactly" {
  rule = each(
    match_rule("A", each("0", "-1", "", "one", "INF", "0.3333333333", "1e10", "<b>1</b>")),
    match_rule("A", each("1.5", "1.0", "1e0")).replace("float", "integer"),
    match_rule("A").replace("float", each("string", "duration", "")),
  )
  expect outcome([rule]) == [outside(3)]
}

test "a second rule for a response is unchecked, unless the first one was" {
  expect outcome([match_rule("A"), each(match_rule("A"), mapping_rule("A"))])
    == [outside(4), "A earns 1"]
  expect outcome([match_rule("A", "0"), mapping_rule("A")]) == [outside(3), "A is mapped"]
}

test "the two forms can't be mixed" {
  value = "<baseValue baseType='float'>1</baseValue>"
  mapped = "<mapResponse identifier='A'/>"
  rule = each(
    match_rule("A").replace(value, each(mapped, score_variable)),
    match_rule("A").replace(score_variable, value),
    match_rule("A").replace("<correct ", "<variable "),
    match_rule("A").replace("<variable identifier='A'", "<correct identifier='A'"),
    mapping_rule("A").replace(mapped, value),
    mapping_rule("A").replace(score_variable, mapped),
  )
  expect outcome([rule]) == [outside(3)]
}

// Returns the rule with each of several changes, to the element whose start tag is this line.
fn changed(lines: [Text], at: Int) -> List<Text> {
  tag = lines[at]
  name = tag[1..].cut_in(ascii_set(" />")).0
  end = if tag.ends_with("/>") or name == "baseValue" {
    at
  } else {
    lines.find("</{name}>") else panic("it's closed")
  }

  whole = lines[at..end + 1].join("\n")
  open = if tag.ends_with("/>") { tag.replace("/>", "></{name}>") } else { whole }
  var changes: List<Text> = [
    whole.replace_first("<{name}", "<{name} weightIdentifier='W'"),
    whole.replace_first("<{name}", "<{name} xml:lang='en'"),
    open.replace_first(">", ">text"),
    open.replace_first(">", ">\u{a0}"),
    open.replace_first(">", "><null/>"),
    open.replace("</{name}>", "<responseElse/></{name}>"),
  ]
  if at > 0 {
    changes.append(["", whole + whole, "<not>{whole}</not>", whole.replace(name, "other")])
    changes.push(whole.replace_first("<{name}", "<{name} xmlns='urn:x'"))
  }

  if at > 0 and end > at { changes.push(lines[at + 1..end].join("\n")) }
  if tag.cut('\'') is (start, some(_)) {
    changes.push(whole.replace_first("='", "='Z"))
    changes.push(whole.replace_first(start, "<{name} other="))
    changes.push(whole.replace_first(start, "<{name} xmlns:x='urn:x' x:{start.cut(' ').1 else ""}"))
  }

  changes.map(change => (lines[..at] + [change] + lines[end + 1..]).join("\n"))
}

test "a change to any piece of a rule gets one finding, at the rule's first line" {
  rule = each(match_rule("A"), mapping_rule("A"))
  lines = rule.replace("><", ">\n<").lines().map(line => Text(line))
  for at, line in lines {
    if line.starts_with("</") { continue }
    for damaged in changed(lines, at) { expect outcome([damaged]) == [outside(3)] }
  }
}
