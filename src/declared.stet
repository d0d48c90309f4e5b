// What a file's tree declares, by QTI's rules and those in README.md. Only claims use this, and it
// calls nothing of the code that reads a question, so that one slip can't change both.
import decimal
import ./xml { Attribute, Element }

pub spec fn attribute(element: Element, name: Str) -> Attribute? {
  element.attributes.first_where(each => each.namespace == "" and each.name == name)
}

// Returns an attribute's value without the spaces around it.
pub spec fn word(element: Element, name: Str) -> [u8]? {
  (try attribute(element, name)).value.trim()
}

// Returns a number in billionths.
pub spec fn number(element: Element, name: Str) -> Int? {
  decimal.read((try attribute(element, name)).value.trim(), 9)
}

pub spec fn count(element: Element, name: Str) -> Int? { parsed_int(try word(element, name)) }

pub spec fn flag(element: Element, name: Str) -> Bool? {
  written = try word(element, name)
  written == "true" or written == "1"
}

pub spec fn children(parent: Element, name: Str) -> List<Element> {
  parent.content.filter_map(node => if node is :element(child) and child.name == name {
    child
  } else {
    none
  })
}

// Returns the maximum that an <outcomeDeclaration> declares, if it declares one.
pub spec fn maximum(outcome: Element) -> Int? {
  if word(outcome, "identifier") == "SCORE" { return number(outcome, "normalMaximum") }
  if word(outcome, "identifier") == "MAXSCORE" { default_number(outcome) } else { none }
}

pub spec fn default_number(outcome: Element) -> Int? {
  default = try children(outcome, "defaultValue").first()
  value = try children(default, "value").first()
  decimal.read(value.text().trim(), 9)
}

pub spec fn maximums(root: Element) -> List<Int> {
  children(root, "outcomeDeclaration").filter_map(outcome => maximum(outcome))
}
