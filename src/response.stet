// Reads the correct answer and the mapping of a response declaration.
import unicode
import ./declared
import ./fields { Unusable }
import ./findings { Findings, is_hidden, quoted }
import ./points { Points }
import ./question { BoxType, Input, Mapping }
import ./xml { Element }

// Returns the values as they're declared, even those that no student could give.
pub fn correct_values(correct: Element, input: Input, edit found: Findings) -> List<Text> {
  claim found.keeps(old found)
  claim if succeeds and found.is_clean() {
    result.size > 0 and declared.can_enter_all(input, result)
  }

  claim if succeeds {
    declared.are_values(result, declared.children(correct, "value"), input)
  }

  claim fails == declared.children(correct, "value").is_empty()

  elements = fields.children(correct, "value")
  if elements.is_empty() { fail Unusable {} }

  offered = offered_ids(input)
  var values = List<Text>(), seen = Set<Text>()
  for element in elements {
    invariant every value in values { seen.has(value) }

    value = spelled_as_answer(element.text(), input)
    if obstacle(value, input, offered) is some(reason) {
      found.error(element.line, "the correct value {quoted(value)} {reason}")
    } else if seen.has(value) {
      found.error(element.line, "the correct answer has {quoted(value)} twice")
    } else {
      check_looks(value, input, element.line, edit found)
    }

    seen.add(value)
    values.push(value)
  }

  values
}

type Entry { key: Text, points: Points, ignores_case: Bool, line: Int }

fn Entry.add_to(self, edit built: Mapping) {
  built.by_key[@key] = @points
  if @ignores_case {
    _ = built.any_case.get_or_insert(unicode.fold_simple(@key), @key)
  }
}

spec fn Entry.is_read_from(self, element: Element, input: Input) -> Bool {
  declared.key(element, input) == @key
    and declared.number(element, "mappedValue") == @points
    and declared.ignores_case(element, input) == @ignores_case
}

// Whether there's an entry for each element whose key a student could give, and for no other.
spec fn are_read_from(entries: [Entry], elements: [Element], input: Input) -> Bool {
  (every entry in entries {
    any element in elements { entry.is_read_from(element, input) }
  })
    and every element in elements {
      declared.key(element, input) is none
        or any entry in entries { entry.is_read_from(element, input) }
    }
}

// Whether the mapping's two tables have these entries, and no others.
spec fn has_entries(built: Mapping, entries: [Entry]) -> Bool {
  (every entry in entries {
    built.by_key.get(entry.key) == entry.points
      and (not entry.ignores_case
        or any folded, _ in built.any_case { folded == unicode.folded(entry.key) })
  })
    and (every key, _ in built.by_key {
      any entry in entries { entry.key == key }
    })
    and every folded, key in built.any_case {
      folded == unicode.folded(key)
        and any entry in entries { entry.key == key and entry.ignores_case }
    }
}

// Whether the entry has the same points as a key that ignores case and matches it too.
spec fn Entry.agrees_with(self, built: Mapping) -> Bool {
  every folded, key in built.any_case {
    if folded == unicode.folded(@key) { built.by_key.get(key) == @points }
  }
}

proof fn entries_give_worth(
  built: Mapping,
  entries: [Entry],
  elements: [Element],
  input: Input,
  value: Text,
) {
  require are_read_from(entries, elements, input) and has_entries(built, entries)
  require every entry in entries { entry.agrees_with(built) }
  claim declared.is_worth(built, elements, input, value)
}

// Returns the mapping without the keys that no student could give.
pub fn mapping(element: Element, input: Input, edit found: Findings) -> Mapping {
  claim found.keeps(old found)
  claim if declared.has_complete_entries(element) and found.is_clean() {
    every entry in declared.children(element, "mapEntry") { declared.key(entry, input) is not none }
  }

  claim if succeeds {
    every key, _ in result.by_key { declared.can_enter(input, key) }
  }

  claim if succeeds and not found.has(:unchecked) { declared.is_mapping(result, element, input) }

  entries = read_entries(element, input, edit found)
  var built = Mapping {
    default: fields.number(element, "defaultValue") else 0,
    lower: fields.number(element, "lowerBound"),
    upper: fields.number(element, "upperBound"),
  }

  var is_ambiguous = false
  if built.lower is some(lower) and built.upper is some(upper) and lower > upper {
    found.error(
      fields.line_of(element, "lowerBound"),
      "lowerBound is {points.show(lower)}, which is above upperBound, {points.show(upper)}",
    )
    is_ambiguous = true
  }

  for at, entry in entries {
    invariant is_ambiguous or has_entries(built, entries[..at])

    if built.by_key.has(entry.key) {
      found.error(entry.line, "the key {quoted(entry.key)} is mapped twice")
      is_ambiguous = true
    }

    entry.add_to(edit built)
  }

  if is_ambiguous { fail Unusable {} }

  check_overlaps(entries, built, edit found)
  spec elements = declared.children(element, "mapEntry")
  prove every value: Text {
    if not found.has(:unchecked) { declared.is_worth(built, elements, input, value) }
  } by {
    entries_give_worth(built, entries, elements, input, value)
  }

  built
}

fn read_entries(mapping: Element, input: Input, edit found: Findings) -> List<Entry> {
  claim found.keeps(old found)
  claim if declared.has_complete_entries(mapping) { succeeds }
  claim if succeeds and found.is_clean() {
    every entry in declared.children(mapping, "mapEntry") { declared.key(entry, input) is not none }
  }

  claim if succeeds {
    are_read_from(result, declared.children(mapping, "mapEntry"), input)
  }

  offered = offered_ids(input)
  var entries = List<Entry>()
  elements = fields.children(mapping, "mapEntry")
  for at, element in elements {
    invariant are_read_from(entries, elements[..at], input)
    invariant if found.is_clean() {
      every seen in elements[..at] { declared.key(seen, input) is not none }
    }

    written = element.attribute("mapKey") else fail Unusable {}
    key = spelled_as_answer(written.value, input)
    if obstacle(key, input, offered) is some(reason) {
      found.error(written.line, "the key {quoted(key)} {reason}")
    } else {
      entries.push(read_entry(element, key, input))
      check_looks(key, input, written.line, edit found)
    }
  }

  entries
}

// Reads the rest of an entry whose key a student could give.
fn read_entry(element: Element, key: Str, input: Input) -> Entry {
  claim if declared.is_complete_entry(element) { succeeds }

  Entry {
    key,
    points: fields.number(element, "mappedValue") else fail Unusable {},
    ignores_case: input is :box(:string) and fields.boolean(element, "caseSensitive") == false,
    line: fields.line_of(element, "mapKey"),
  }
}

// Looks for overlaps among the good entries of a mapping that can't be read. Its mistake may leave
// the file with a marking key, but an overlap is unchecked, and so mustn't.
pub fn check_overlaps_past_mistakes(element: Element, input: Input, edit found: Findings) {
  claim found.keeps(old found)

  if input is not :box(:string) { return }

  var built = Mapping {}, entries = List<Entry>()
  for each in fields.children(element, "mapEntry") {
    invariant every _, key in built.any_case { built.by_key.has(key) }

    written = each.attribute("mapKey") else continue
    if not BoxType.string.accepts(written.value) or built.by_key.has(written.value) { continue }
    entry = read_entry(each, written.value, input) catch Unusable(_) { continue }
    entry.add_to(edit built)
    entries.push(entry)
  }

  check_overlaps(entries, built, edit found)
}

// QTI doesn't say which entry wins when two match one answer.
fn check_overlaps(entries: [Entry], mapping: Mapping, edit found: Findings) {
  claim found.keeps(old found)
  claim if not found.has(:unchecked) {
    every entry in entries { entry.agrees_with(mapping) }
  }

  for entry in entries {
    other = mapping.any_case.get(unicode.fold_simple(entry.key)) else continue
    if mapping.by_key[other] != entry.points {
      found.unchecked(
        entry.line,
        "the key {quoted(entry.key)} also matches {quoted(other)}, which ignores case and has different points",
      )
    }
  }
}

// A string is taken exactly as it's written, but an identifier or an integer has other spellings.
fn spelled_as_answer(written: Str, input: Input) -> Text {
  claim result == declared.spelled(written, input)

  match input {
    :box(:string) => written
    :box(:integer) => question.canonical_integer(written.trim()) else written
    :choices(_) => written.trim()
  }
}

fn offered_ids(input: Input) -> Set<Text> {
  if input is :choices(choices) { Set.of(choices.ids) } else { Set() }
}

// Says why no student could give this value, if none could.
fn obstacle(value: Str, input: Input, offered: Set<Text>) -> Text? {
  match input {
    :choices(_) => if offered.has(value) { none } else { "isn't one of the choices" }
    :box(box) if box.accepts(value) => none
    :box(:integer) => "isn't a 32-bit integer"
    :box(:string) if value.is_empty() => "is empty, and an empty box counts as no answer"
    :box(:string) => "has a line break or another control character, which can't be typed"
  }
}

// A string is compared exactly, so warn if typing what it looks like wouldn't match it.
fn check_looks(value: Str, input: Input, line: Int, edit found: Findings) {
  if input is not :box(:string) { return }

  problem: Str = if value != unicode.trim(value) {
    "begins or ends with a space, which a student has to type too"
  } else if value.chars.any(char => is_hidden(char)) {
    "has an invisible character or an unusual space, which a student has to type too"
  } else if value != unicode.nfc(value) {
    "isn't in Unicode's usual form, NFC, so the same letters may not match when they're typed"
  } else {
    return
  }

  found.warning(line, "{quoted(value)} {problem}")
}
