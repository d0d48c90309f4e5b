// Puts what a reader sees of a choice or a rubric on one line of plain text, for the marking key.
// It can't fail or add a finding, so wording has no say in a verdict or a score.
import ./subset
import ./xml { Element }

pub fn of(element: Element) -> Text {
  var line = ""
  add_content(element, edit line)
  line.words().list().join(" ")
}

fn add_content(parent: Element, edit line: Text) {
  for node in parent.content {
    match node {
      :text(text, _) => line.add(text)
      :element(child) => add_element(child, edit line)
    }
  }
}

fn add_element(element: Element, edit line: Text) {
  match element.name {
    "img" => line.add("[image: {description(element, attribute_text(element, "alt"), "src")}]")
    "object" => line.add("[object: {description(element, element.text(), "data")}]")
    else => {
      (before, after) = marks(element.name)
      line.add(before)
      add_content(element, edit line)
      line.add(after)
    }
  }
}

// Returns what goes before and after an element's content. List items and table cells have no
// level in the subset, so whatever isn't inline is set apart.
fn marks(name: Str) -> (Str, Str) {
  match name {
    "sup" => ("^(", ")")
    "sub" => ("_(", ")")
    "br" => (" ", " ")
    else => if subset.definitions.get(name)?.level == :inline { ("", "") } else { (" ", " ") }
  }
}

// Returns an element's own words, or the attribute that names its file if they're blank.
fn description(element: Element, words: Str, file_attribute: Str) -> Text {
  if words.is_blank() { attribute_text(element, file_attribute) } else { words }
}

// A missing attribute has been reported, and the key is still of use without it.
fn attribute_text(element: Element, name: Str) -> Text { element.attribute(name)?.value else "" }
