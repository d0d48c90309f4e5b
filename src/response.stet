// Reads the correct answer and the mapping of a response declaration.
import unicode
import ./declared
import ./fields { Reading, Unusable }
import ./findings { Findings, is_hidden, quoted }
import ./points { Points }
import ./question { Input, Mapping }
import ./xml { Element }

// Returns the values as they're declared, even those that no student could give.
pub fn correct_answer(
  declaration: Element,
  input: Input,
  edit found: Findings,
) -> Reading<List<Text>> {
  claim found.keeps(old found)
  claim declared.has_correct_answer(declaration, values_of(result), input)
  claim (result is :unreadable) == declared.has_unreadable_answer(declaration)
  claim if result is :read(values) { values.size > 0 }
  claim if found.is_clean() { declared.can_enter_all(input, values_of(result)) }

  answers = fields.children(declaration, "correctResponse")
  if answers.is_empty() { return :missing }
  [correct] = answers else return :unreadable
  elements = fields.children(correct, "value")
  if elements.is_empty() { return :unreadable }

  offered = offered_ids(input)
  var values = List<Text>(), seen = Set<Text>()
  for element in elements {
    invariant every value in values { seen.has(value) }

    value = spelled_as_answer(element.text(), input)
    if obstacle(value, input, offered) is some(reason) {
      found.error(element.line, "the correct value {quoted(value)} {reason}")
    } else if seen.has(value) {
      found.error(element.line, "the correct answer has {quoted(value)} twice")
    } else {
      check_looks(value, input, element.line, edit found)
    }

    seen.add(value)
    values.push(value)
  }

  :read(values)
}

// A correct answer that's missing or unreadable has no values.
pub fn values_of(take correct: Reading<List<Text>>) -> List<Text> {
  match take correct {
    :read(values) => values
    :missing | :unreadable => []
  }
}

// What one <mapEntry> says.
type MapEntry =
  | usable(Entry)
  | impossible(key: Text, reason: Text, line: Int)  // No student could give its key.
  | incomplete  // An attribute is missing or invalid, which `structure` has reported.

type Entry { key: Text, points: Points, ignores_case: Bool, line: Int }

// A mapping's usable entries. `firsts` has the first for each key, and `lookup` has their points,
// with no default and no bounds.
type Keys {
  firsts: List<read Entry> = [],
  repeats: List<read Entry> = [],
  lookup: Mapping = Mapping {},
}

spec fn Entry.is_read_from(self, element: Element, input: Input) -> Bool {
  declared.key(element, input) == @key
    and declared.number(element, "mappedValue") == @points
    and declared.ignores_case(element, input) == @ignores_case
}

spec fn MapEntry.is_read_from(self, element: Element, input: Input) -> Bool {
  match self {
    :usable(entry) => entry.is_read_from(element, input)
    :impossible(_, _, _) => declared.key(element, input) is none
    :incomplete => not declared.is_complete_entry(element)
  }
}

// Whether there's an entry for each element whose key a student could give, and for no other.
spec fn are_read_from(entries: [Entry], elements: [Element], input: Input) -> Bool {
  (every entry in entries {
    any element in elements { entry.is_read_from(element, input) }
  })
    and every element in elements {
      declared.key(element, input) is none
        or any entry in entries { entry.is_read_from(element, input) }
    }
}

// Whether the mapping's two tables have these entries, and no others.
spec fn has_entries(built: Mapping, entries: [Entry]) -> Bool {
  (every entry in entries {
    built.by_key.get(entry.key) == entry.points
      and (not entry.ignores_case
        or any folded, _ in built.any_case { folded == unicode.folded(entry.key) })
  })
    and (every key, _ in built.by_key {
      any entry in entries { entry.key == key }
    })
    and every folded, key in built.any_case {
      folded == unicode.folded(key)
        and any entry in entries { entry.key == key and entry.ignores_case }
    }
}

// Whether the entry has the same points as a key that ignores case and matches it too.
spec fn Entry.agrees_with(self, built: Mapping) -> Bool {
  every folded, key in built.any_case {
    if folded == unicode.folded(@key) { built.by_key.get(key) == @points }
  }
}

proof fn entries_give_worth(
  built: Mapping,
  entries: [Entry],
  elements: [Element],
  input: Input,
  value: Text,
) {
  require are_read_from(entries, elements, input) and has_entries(built, entries)
  require every entry in entries { entry.agrees_with(built) }
  claim declared.is_worth(built, elements, input, value)
}

// Returns the mapping without the keys that no student could give.
pub fn mapping(declaration: Element, input: Input, edit found: Findings) -> Reading<Mapping> {
  claim found.keeps(old found)
  claim if found.is_clean() { declared.has_usable_keys(declaration, input) }
  claim if result is :read(built) {
    (every key, _ in built.by_key { declared.can_enter(input, key) })
      and (found.has(:unchecked) or declared.has_mapping(declaration, built, input))
  }

  elements = fields.children(declaration, "mapping")
  if elements.is_empty() { return :missing }
  if elements is [only] { return read_mapping(only, input, edit found) }

  // Only strings can overlap, and it would be slow to gather the choices again for each mapping.
  if input is :box(:string) {
    for each in elements {
      entries = read_entries(each, input)
      Keys.new(entries).check_overlaps(edit found)
    }
  }

  :unreadable
}

fn read_mapping(element: Element, input: Input, edit found: Findings) -> Reading<Mapping> {
  claim found.keeps(old found)
  claim if declared.has_complete_entries(element) and found.is_clean() {
    every entry in declared.children(element, "mapEntry") { declared.key(entry, input) is not none }
  }

  claim if result is :read(built) {
    every key, _ in built.by_key { declared.can_enter(input, key) }
  }

  claim if result is :read(built) and not found.has(:unchecked) {
    declared.is_mapping(built, element, input)
  }

  entries = read_entries(element, input)
  keys = Keys.new(entries)
  maybe_numbers: Mapping? = {
    check_entries(entries, input, edit found)
    read = read_numbers(element)
    check_consistent(read, keys.repeats, element, edit found)
    read
  } catch Unusable(_) {
    none
  }

  keys.check_overlaps(edit found)
  numbers = maybe_numbers else return :unreadable
  spec firsts = keys.firsts
  built = Mapping { ..numbers, by_key: keys.lookup.by_key, any_case: keys.lookup.any_case }

  spec elements = declared.children(element, "mapEntry")
  prove every value: Text {
    if not found.has(:unchecked) { declared.is_worth(built, elements, input, value) }
  } by {
    entries_give_worth(built, firsts, elements, input, value)
  }

  :read(built)
}

fn read_entries(mapping: Element, input: Input) -> List<MapEntry> {
  spec elements = declared.children(mapping, "mapEntry")

  claim result.size == elements.size
  claim every at, each in result { each.is_read_from(elements[at], input) }

  offered = offered_ids(input)
  fields.children(mapping, "mapEntry").map(element => read_entry(element, input, offered))
}

fn read_entry(element: Element, input: Input, offered: Set<Text>) -> MapEntry {
  written = element.attribute("mapKey") else return :incomplete
  key = spelled_as_answer(written.value, input)
  if obstacle(key, input, offered) is some(reason) { return :impossible(key, reason, written.line) }

  {
    worth = fields.number(element, "mappedValue") else return :incomplete
    ignores_case = input is :box(:string) and fields.boolean(element, "caseSensitive") == false
    :usable(Entry { key, points: worth, ignores_case, line: written.line })
  } catch Unusable(_) {
    :incomplete
  }
}

fn Keys.new(entries: [MapEntry]) -> Keys {
  claim has_entries(result.lookup, result.firsts)
  claim every entry in result.firsts { entries.has(:usable(entry)) }
  claim if result.repeats.is_empty() {
    every each in entries {
      if each is :usable(entry) { result.firsts.has(entry) }
    }
  }

  var keys = Keys {}
  for each in entries {
    :usable(entry) = each else continue
    if keys.lookup.by_key.has(entry.key) {
      keys.repeats.push(entry)
      continue
    }

    keys.firsts.push(entry)
    keys.lookup.by_key[entry.key] = entry.points
    if entry.ignores_case {
      _ = keys.lookup.any_case.get_or_insert(unicode.fold_simple(entry.key), entry.key)
    }
  }

  keys
}

// Reports what's wrong with each key by itself, and fails at the first entry that's incomplete.
fn check_entries(entries: [MapEntry], input: Input, edit found: Findings) {
  claim found.keeps(old found)
  claim fails == any each in entries { each is :incomplete }
  claim if succeeds and found.is_clean() {
    every each in entries { each is :usable(_) }
  }

  for each in entries {
    match each {
      :usable(entry) => check_looks(entry.key, input, entry.line, edit found)
      :impossible(key, reason, line) => found.error(line, "the key {quoted(key)} {reason}")
      :incomplete => fail Unusable {}
    }
  }
}

// Returns the mapping's default and bounds, with no keys.
fn read_numbers(mapping: Element) -> Mapping {
  Mapping {
    default: fields.number(mapping, "defaultValue") else 0,
    lower: fields.number(mapping, "lowerBound"),
    upper: fields.number(mapping, "upperBound"),
  }
}

// Fails if the bounds cross, or a key is mapped twice.
fn check_consistent(
  numbers: Mapping,
  repeats: [read Entry],
  mapping: Element,
  edit found: Findings,
) {
  claim found.keeps(old found)
  claim if succeeds { repeats.is_empty() }

  var are_crossed = false
  if numbers.lower is some(lower) and numbers.upper is some(upper) and lower > upper {
    found.error(
      fields.line_of(mapping, "lowerBound"),
      "lowerBound is {points.show(lower)}, which is above upperBound, {points.show(upper)}",
    )
    are_crossed = true
  }

  for entry in repeats {
    found.error(entry.line, "the key {quoted(entry.key)} is mapped twice")
  }

  if are_crossed or not repeats.is_empty() { fail Unusable {} }
}

// QTI doesn't say which entry wins when two match one answer. That's unchecked even in a mapping
// that's unreadable, since its mistake alone might leave the file with a marking key.
fn Keys.check_overlaps(self, edit found: Findings) {
  claim found.keeps(old found)
  claim if not found.has(:unchecked) {
    every entry in @firsts { entry.agrees_with(@lookup) }
  }

  for entry in @firsts {
    other = @lookup.any_case.get(unicode.fold_simple(entry.key)) else continue
    if @lookup.by_key[other] != entry.points {
      found.unchecked(
        entry.line,
        "the key {quoted(entry.key)} also matches {quoted(other)}, which ignores case and has different points",
      )
    }
  }
}

// A string is taken exactly as it's written, but an identifier or an integer has other spellings.
fn spelled_as_answer(written: Str, input: Input) -> Text {
  claim result == declared.spelled(written, input)

  match input {
    :box(:string) => written
    :box(:integer) => question.canonical_integer(written.trim()) else written
    :choices(_) => written.trim()
  }
}

fn offered_ids(input: Input) -> Set<Text> {
  if input is :choices(choices) { Set.of(choices.ids) } else { Set() }
}

// Says why no student could give this value, if none could.
fn obstacle(value: Str, input: Input, offered: Set<Text>) -> Text? {
  match input {
    :choices(_) => if offered.has(value) { none } else { "isn't one of the choices" }
    :box(box) if box.accepts(value) => none
    :box(:integer) => "isn't a 32-bit integer"
    :box(:string) if value.is_empty() => "is empty, and an empty box counts as no answer"
    :box(:string) => "has a line break or another control character, which can't be typed"
  }
}

// A string is compared exactly, so warn if typing what it looks like wouldn't match it.
fn check_looks(value: Str, input: Input, line: Int, edit found: Findings) {
  if input is not :box(:string) { return }

  problem: Str = if value != unicode.trim(value) {
    "begins or ends with a space, which a student has to type too"
  } else if value.chars.any(char => is_hidden(char)) {
    "has an invisible character or an unusual space, which a student has to type too"
  } else if value != unicode.nfc(value) {
    "isn't in Unicode's usual form, NFC, so the same letters may not match when they're typed"
  } else {
    return
  }

  found.warning(line, "{quoted(value)} {problem}")
}
