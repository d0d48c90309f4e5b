// Reads the correct answer and the mapping of a response declaration.
import unicode
import ./fields { Unusable }
import ./findings { Findings, quoted }
import ./points { Points }
import ./question { Input, Mapping }
import ./xml { Element }

// Returns the values as they're declared, even those that no student could give.
pub fn correct_values(correct: Element, input: Input, edit found: Findings) -> List<Text> {
  claim found.keeps(old found)

  elements = fields.children(correct, "value")
  if elements.is_empty() { fail Unusable {} }

  offered = offered_ids(input)
  var values = List<Text>(), seen = Set<Text>()
  for element in elements {
    value = spelled_as_answer(element.text(), input)
    if obstacle(value, input, offered) is some(reason) {
      found.error(element.line, "the correct value {quoted(value)} {reason}")
    } else if seen.has(value) {
      found.error(element.line, "the correct answer has {quoted(value)} twice")
    } else {
      check_spaces(value, element.line, edit found)
    }

    seen.add(value)
    values.push(value)
  }

  values
}

type Entry { key: Text, points: Points, ignores_case: Bool, line: Int }

// Returns the mapping without the keys that no student could give.
pub fn mapping(element: Element, input: Input, edit found: Findings) -> Mapping {
  claim found.keeps(old found)

  entries = read_entries(element, input, edit found)
  var result = Mapping {
    default: fields.number(element, "defaultValue") else 0,
    lower: fields.number(element, "lowerBound"),
    upper: fields.number(element, "upperBound"),
  }

  var is_ambiguous = false
  if result.lower is some(lower) and result.upper is some(upper) and lower > upper {
    found.error(
      fields.line_of(element, "lowerBound"),
      "lowerBound is {points.show(lower)}, which is above upperBound, {points.show(upper)}",
    )
    is_ambiguous = true
  }

  for entry in entries {
    if result.by_key.has(entry.key) {
      found.error(entry.line, "the key {quoted(entry.key)} is mapped twice")
      is_ambiguous = true
    }

    result.by_key[entry.key] = entry.points
    if entry.ignores_case {
      _ = result.any_case.get_or_insert(unicode.fold_simple(entry.key), entry.key)
    }
  }

  if is_ambiguous { fail Unusable {} }

  check_overlaps(entries, result, edit found)
  result
}

fn read_entries(mapping: Element, input: Input, edit found: Findings) -> List<Entry> {
  offered = offered_ids(input)
  var entries = List<Entry>()
  for element in fields.children(mapping, "mapEntry") {
    written = element.attribute("mapKey") else fail Unusable {}
    key = spelled_as_answer(written.value, input)
    worth = fields.number(element, "mappedValue") else fail Unusable {}
    ignores_case = fields.boolean(element, "caseSensitive") == false and input is :box(:string)
    if obstacle(key, input, offered) is some(reason) {
      found.error(written.line, "the key {quoted(key)} {reason}")
    } else {
      check_spaces(key, written.line, edit found)
      entries.push(Entry { key, points: worth, ignores_case, line: written.line })
    }
  }

  entries
}

// QTI doesn't say which entry wins when two match one answer.
fn check_overlaps(entries: [Entry], mapping: Mapping, edit found: Findings) {
  for entry in entries {
    other = mapping.any_case.get(unicode.fold_simple(entry.key)) else continue
    if mapping.by_key[other] != entry.points {
      found.unchecked(
        entry.line,
        "the key {quoted(entry.key)} also matches {quoted(other)}, which ignores case and has different points",
      )
    }
  }
}

// A string is taken exactly as it's written, but an identifier or an integer has other spellings.
fn spelled_as_answer(written: Str, input: Input) -> Text {
  match input {
    :box(:string) => written
    :box(:integer) => question.canonical_integer(written.trim()) else written
    :choices(_) => written.trim()
  }
}

fn offered_ids(input: Input) -> Set<Text> {
  if input is :choices(choices) { Set.of(choices.ids) } else { Set() }
}

// Says why no student could give this value, if none could.
fn obstacle(value: Str, input: Input, offered: Set<Text>) -> Text? {
  match input {
    :choices(_) => if offered.has(value) { none } else { "isn't one of the choices" }
    :box(box) if box.accepts(value) => none
    :box(:integer) => "isn't a 32-bit integer"
    :box(:string) if value.is_empty() => "is empty, and an empty box counts as no answer"
    :box(:string) => "has a line break or another control character, which can't be typed"
  }
}

fn check_spaces(value: Str, line: Int, edit found: Findings) {
  if value != unicode.trim(value) {
    found.warning(
      line,
      "{quoted(value)} begins or ends with a space, which a student has to type too",
    )
  }
}
