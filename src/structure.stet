// Checks each element, attribute and child of a file against the supported subset.
import ./findings { Findings, quoted }
import ./points { NumberError }
import ./valid { is_allowed_in, is_in_subset, is_listed, is_supported }
import ./subset { Content, Definition, Slot, ValueType }
import ./xml { Attribute, Element, Node }

const schema_instance = "http://www.w3.org/2001/XMLSchema-instance"

pub fn check(root: Element, edit found: Findings) {
  claim found.keeps(old found)
  claim found.has(:unchecked) == ((old found).has(:unchecked) or not is_supported(root))
  claim if found.is_clean() { valid.is_valid(root) }

  if root.name != "assessmentItem" {
    found.unchecked(
      root.line,
      "the root element is <{root.name}>, and only a QTI 2.1 <assessmentItem> is supported",
    )
  } else if root.namespace.value != subset.namespace {
    found.unchecked(
      root.line,
      "the namespace is {quoted(root.namespace)}, and only QTI 2.1's is supported: {subset.namespace}",
    )
  } else {
    check_element(root, subset.definitions[root.name], false, edit found)
  }
}

pub fn parse_boolean(text: Str) -> Bool? {
  match text.trim() {
    "true" | "1" => true
    "false" | "0" => false
    else => none
  }
}

pub fn parse_count(text: Str) -> Size? { Size.of(try i32.of(try text.trim().to_int())) }

// Whether the text lists one or more of these words, and no other.
pub fn lists_some_of(text: Str, words: [Text]) -> Bool {
  claim result == valid.is_some_of(text, words)

  text.words().count() > 0 and text.words().all(word => words.has(word))
}

// `under_bar` says whether any element around this one bars rubrics.
fn check_element(element: Element, definition: Definition, under_bar: Bool, edit found: Findings) {
  claim found.keeps(old found)
  claim found.has(:unchecked)
    == ((old found).has(:unchecked) or not is_in_subset(element, definition, under_bar))
  claim if found.is_clean() { valid.is_well_made(element, definition) }

  if definition.content is :logic { return }

  for at, attribute in element.attributes {
    invariant found.has(:unchecked)
      == ((old found).has(:unchecked)
        or any seen in element.attributes[..at] { not is_listed(seen, definition) })
    invariant if found.is_clean() {
      every seen in element.attributes[..at] { valid.has_valid_value(seen, definition) }
    }

    check_attribute(element, attribute, definition, edit found)
  }

  spec was_unchecked = found.has(:unchecked)
  for at, wanted in definition.attributes {
    invariant if found.is_clean() {
      every seen in definition.attributes[..at] { valid.is_there_if_required(element, seen) }
    }

    if wanted.is_required and element.attribute(wanted.name) is none {
      found.error(element.line, "<{element.name}> needs the attribute {wanted.name}")
    }
  }

  if definition.content is :sequence(_) | :block { check_no_text(element, edit found) }

  bars_rubrics = under_bar or definition.bars_rubrics
  var has_unsupported = false
  for at, node in element.content {
    invariant found.has(:unchecked)
      == (was_unchecked or any seen in element.content[..at] {
        not is_allowed_in(seen, definition.content, bars_rubrics)
      })

    invariant if definition.content is :sequence(slots) and not has_unsupported {
      every seen in element.content[..at] { has_slot(seen, slots) }
    }

    invariant if found.is_clean() {
      not has_unsupported
        and every seen in element.content[..at] { valid.is_well_placed(seen, definition.content) }
    }

    :element(child) = node else continue
    if child.namespace.value != subset.namespace {
      found.unsupported(
        child.line,
        "<{child.name}> of the namespace {quoted(shortened(child.namespace))}",
      )
      has_unsupported = true
    } else if subset.definitions.get(child.name) is some(child_definition)
        and has_place(definition.content, child.name, child_definition)
        and not (bars_rubrics and child.name == "rubricBlock") {
      check_level(element, definition.content, child, child_definition, edit found)
      check_element(child, child_definition, bars_rubrics, edit found)
    } else {
      found.unsupported(child.line, "<{child.name}> inside <{element.name}>")
      has_unsupported = true
    }
  }

  // An unsupported child, such as an XInclude, may stand for one that seems to be missing.
  if definition.content is :sequence(slots) and not has_unsupported {
    check_sequence(element, slots, edit found)
  }
}

fn check_no_text(element: Element, edit found: Findings) {
  claim found.keeps(old found)
  claim found.has(:unchecked) == (old found).has(:unchecked)
  claim if found.is_clean() {
    every node in element.content {
      if node is :text(text, _) { text.trim() == "" } else { true }
    }
  }

  for node in element.content {
    // To XML, a no-break or a zero-width space is text, so is_blank would let too much through.
    if node is :text(text, line) and not text.trim().is_empty() {
      found.error(line, "<{element.name}> can't hold text directly")
    }
  }
}

// A namespace is written once, but is named in a finding for each of its uses.
fn shortened(namespace: Str) -> Text {
  if namespace.size <= 100 { namespace } else { "{namespace.first_bytes(100)}…" }
}

fn has_place(content: Content, name: Str, definition: Definition) -> Bool {
  match content {
    :sequence(slots) => slots.any(slot => slot.names.has(name))
    :text | :logic => false
    :inline | :block | :flow => definition.level is not none
  }
}

fn check_level(
  parent: Element,
  content: Content,
  child: Element,
  definition: Definition,
  edit found: Findings,
) {
  if content is :inline and definition.level == :block {
    found.error(child.line, "<{child.name}> is a block, so it can't be inside <{parent.name}>")
  } else if content is :block and definition.level == :inline {
    found.error(child.line, "<{child.name}> has to be inside a block, such as <p>")
  }
}

spec fn has_slot(node: Node, slots: [Slot]) -> Bool {
  :element(child) = node else return true
  any slot in slots { slot.names.has(child.name) }
}

// Checks the order and the number of an element's children, which all have a slot.
fn check_sequence(parent: Element, slots: [Slot], edit found: Findings) {
  proved require every node in parent.content { has_slot(node, slots) }
  claim found.keeps(old found)
  claim found.has(:unchecked) == (old found).has(:unchecked)
  claim if found.is_clean() { valid.fills(parent.content, slots) }

  var is_filled = List.filled(slots.size, false), furthest = 0
  for done, node in parent.content {
    spec taken = valid.places(parent.content[..done], slots)

    invariant is_filled.size == slots.size
    invariant furthest == 0 or (furthest < slots.size and slots[furthest].names.size > 0)
    invariant every place, filled in is_filled { filled == taken.has(place) }
    invariant every place in taken { place <= furthest }
    invariant if found.is_clean() { valid.is_in_order(taken, slots) }

    :element(child) = node else continue
    at = slots.find_where(slot => slot.names.has(child.name)) else panic("the child has a slot")
    if is_filled[at] and not slots[at].occurs.repeats {
      found.error(child.line, "<{parent.name}> can have only one <{child.name}>")
    } else if at < furthest {
      found.error(child.line, "<{child.name}> has to come before <{slots[furthest].names[0]}>")
    }

    is_filled[at] = true
    furthest = max(furthest, at)
  }

  spec after_order = found
  for at, slot in slots {
    invariant found.keeps(after_order)
    invariant if found.is_clean() {
      every place in 0..at { is_filled[place] or not slots[place].occurs.is_required }
    }

    if slot.occurs.is_required and not is_filled[at] {
      found.error(parent.line, "<{parent.name}> needs at least one <{slot.names.join("> or <")}>")
    }
  }
}

fn check_attribute(
  element: Element,
  attribute: Attribute,
  definition: Definition,
  edit found: Findings,
) {
  claim found.has(:unchecked)
    == ((old found).has(:unchecked) or not is_listed(attribute, definition))
  claim if found.is_clean() { valid.has_valid_value(attribute, definition) }
  claim found.keeps(old found)

  name = attribute.name
  if attribute.namespace.value == xml.xml_namespace and name is "lang" | "base" { return }
  if attribute.namespace.value == schema_instance and name == "schemaLocation" { return }

  if attribute.namespace.is_empty()
      and definition.attributes.first_where(known => known.name == name) is some(known) {
    check_value(attribute, known.value, edit found)
  } else {
    origin = if attribute.namespace.is_empty() {
      ""
    } else {
      " (from {shortened(attribute.namespace)})"
    }

    found.unsupported(attribute.line, "the attribute {name}{origin} of <{element.name}>")
  }
}

fn check_value(attribute: Attribute, wanted: ValueType, edit found: Findings) {
  value = attribute.value.trim()
  expected: Text = match wanted {
    :text => return
    :number => return check_number(attribute.name, value, attribute.line, edit found)
    :identifier => if xml.is_plain_name(value) { return } else { "an identifier, such as choice_1" }
    :boolean => if parse_boolean(value) is not none { return } else { "true or false" }
    :count => if parse_count(value) is not none {
      return
    } else {
      "a whole number from 0 to 2147483647"
    }
    :one_of(words) => if words.has(value) { return } else { "one of {words.join(", ")}" }
    :any_of(_) if value.is_empty() => return
    :some_of(words) | :any_of(words) => if lists_some_of(value, words) {
      return
    } else {
      "one or more of {words.join(", ")}"
    }
  }

  found.error(attribute.line, "{attribute.name} is {quoted(value)}, but has to be {expected}")
}

fn check_number(name: Str, value: Str, line: Int, edit found: Findings) {
  _ = points.parse(value) catch problem {
    report_bad_number(name, value, problem, line, edit found)
  }
}

pub fn report_bad_number(
  name: Str,
  value: Str,
  problem: NumberError,
  line: Int,
  edit found: Findings,
) {
  match problem {
    :not_a_number => found.error(line, "{name} is {quoted(value)}, but has to be a number")
    :not_exact => found.unchecked(
      line,
      "{name} is {value}, and only numbers up to 9 billion with up to 9 decimal places are supported",
    )
  }
}
