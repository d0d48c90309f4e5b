// Reads the attributes and children of elements that `structure` has checked. It has reported any
// that are missing or invalid, so these just fail.
import ./declared
import ./points { Points }
import ./structure
import ./xml { Element }

// This part of the file can't be given a meaning, and a finding already says why.
pub data Unusable {}

// What came of reading an element that may be left out.
pub type Reading<T> =
  | missing
  | unreadable  // A finding already says why.
  | read(T)

// Returns a required attribute, without the spaces around it.
pub fn word(element: Element, name: Str) -> Text {
  claim if succeeds { declared.word(element, name) == result }

  attribute = element.attribute(name) else fail Unusable {}
  attribute.value.trim()
}

// The same, for a caller that reads on without it.
pub fn word_if_there(element: Element, name: Str) -> Text? {
  claim result == declared.word(element, name)

  (try element.attribute(name)).value.trim()
}

pub fn number(element: Element, name: Str) -> Points? {
  claim if succeeds { result == declared.number(element, name) }

  attribute = try element.attribute(name)
  points.parse(attribute.value.trim()) catch _ { fail Unusable {} }
}

pub fn count(element: Element, name: Str) -> Size? {
  claim if succeeds { result == declared.count(element, name) }

  attribute = try element.attribute(name)
  structure.parse_count(attribute.value) else fail Unusable {}
}

pub fn boolean(element: Element, name: Str) -> Bool? {
  claim if succeeds { result == declared.flag(element, name) }

  attribute = try element.attribute(name)
  structure.parse_boolean(attribute.value) else fail Unusable {}
}

// Returns the line of an attribute, or of its element if it's left out.
pub fn line_of(element: Element, name: Str) -> Int {
  element.attribute(name)?.line else element.line
}

// Returns the line of the first child that has this name.
pub fn child_line(parent: Element, name: Str) -> Int? {
  elements(parent).first_where(each => each.name == name)?.line
}

// Returns all the children. They're borrowed, since a copy at each level could use up the memory.
pub fn elements(parent: Element) -> List<read Element> {
  claim result == declared.elements(parent)

  var all = List<read Element>()
  for node in parent.content {
    if node is :element(child) { all.push(child) }
  }

  all
}

pub fn children(parent: Element, name: Str) -> List<Element> {
  claim result == declared.children(parent, name)

  parent.content.filter_map(node => if node is :element(child) and child.name == name {
    child
  } else {
    none
  })
}

// The same, for a caller that keeps them while it reads the rest of the file.
pub fn borrowed_children(parent: Element, name: Str) -> List<read Element> {
  from parent
  claim result == declared.children(parent, name)

  var all = List<read Element>()
  for node in parent.content {
    if node is :element(child) and child.name == name { all.push(child) }
  }

  all
}

// Returns the elements that have any of these names, at any depth, in the file's order.
pub fn descendants(parent: Element, names: [Text]) -> List<read Element> {
  from parent
  claim result == declared.descendants(parent, names)
  claim every each in result { names.has(each.name) }

  var all = List<read Element>()
  collect(parent, names, edit all)
  all
}

fn collect(parent: Element, names: [Text], edit all: List<read Element>) {
  from parent
  claim all == old all + declared.descendants(parent, names)
  claim every each in all[(old all).size..] { names.has(each.name) }

  for node in parent.content {
    :element(child) = node else continue

    // Whatever is out of place inside a rule, the rule has its one finding already.
    if child.name == "responseCondition" { continue }
    if names.has(child.name) { all.push(child) }
    collect(child, names, edit all)
  }
}

// Returns a child that may be left out, but not repeated.
pub fn child(parent: Element, name: Str) -> Element? {
  claim if succeeds { result == declared.children(parent, name).first() }
  claim succeeds == (declared.children(parent, name).size <= 1)

  var all = children(parent, name)
  if all.size > 1 { fail Unusable {} }
  all.pop()
}
