// What a file's tree declares, by QTI's rules and those in README.md. Only claims use this, and it
// calls nothing of the code that reads a question, so that one slip can't change both.
import decimal
import ./question { Cardinality, Input }
import ./xml { Attribute, Element, Node }

pub spec fn attribute(element: Element, name: Str) -> Attribute? {
  element.attributes.first_where(each => each.namespace == "" and each.name == name)
}

// Returns an attribute's value without the spaces around it.
pub spec fn word(element: Element, name: Str) -> [u8]? {
  (try attribute(element, name)).value.trim()
}

// Returns a number in billionths.
pub spec fn number(element: Element, name: Str) -> Int? {
  decimal.read((try attribute(element, name)).value.trim(), 9)
}

pub spec fn count(element: Element, name: Str) -> Int? { parsed_int(try word(element, name)) }

pub spec fn flag(element: Element, name: Str) -> Bool? {
  written = try word(element, name)
  written == "true" or written == "1"
}

pub spec fn children(parent: Element, name: Str) -> List<Element> {
  parent.content.filter_map(node => if node is :element(child) and child.name == name {
    child
  } else {
    none
  })
}

// Returns the maximum that an <outcomeDeclaration> declares, if it declares one.
pub spec fn maximum(outcome: Element) -> Int? {
  if word(outcome, "identifier") == "SCORE" { return number(outcome, "normalMaximum") }
  if word(outcome, "identifier") == "MAXSCORE" { default_number(outcome) } else { none }
}

pub spec fn default_number(outcome: Element) -> Int? {
  default = try children(outcome, "defaultValue").first()
  value = try children(default, "value").first()
  decimal.read(value.text().trim(), 9)
}

pub spec fn maximums(root: Element) -> List<Int> {
  children(root, "outcomeDeclaration").filter_map(outcome => maximum(outcome))
}

const interaction_names: List<Text> = [
  "choiceInteraction",
  "orderInteraction",
  "inlineChoiceInteraction",
  "textEntryInteraction",
]

// Returns the interactions inside an element, at any depth.
pub spec fn interactions(parent: Element) -> List<Element> {
  parent.content.flat_map(node => interactions_at(node))
}

pub spec fn interactions_at(node: Node) -> List<Element> {
  :element(child) = node else return []
  (if interaction_names.has(child.name) { [child] } else { [] }) + interactions(child)
}

pub spec fn choices(interaction: Element) -> List<Element> {
  children(
    interaction,
    if interaction.name == "inlineChoiceInteraction" { "inlineChoice" } else { "simpleChoice" },
  )
}

// Returns the fewest and the most choices that a student can pick.
pub spec fn limits(interaction: Element) -> (Int, Int) {
  offered = choices(interaction).size
  fewest = count(interaction, "minChoices")
  most = count(interaction, "maxChoices")
  match interaction.name {
    "choiceInteraction" =>
      (fewest else 0, if most == 0 { offered } else { min(most else 1, offered) })
    "orderInteraction" => if fewest is some(least) {
      (least, most else offered)
    } else {
      (offered, offered)
    }
    else => (if flag(interaction, "required") == true { 1 } else { 0 }, 1)
  }
}

pub spec fn is_cardinality(cardinality: Cardinality, response: Element) -> Bool {
  word(response, "cardinality") == cardinality.name
}

// Whether this is what a student can enter in the interaction, which is bound to the response.
pub spec fn is_input(input: Input, interaction: Element, response: Element) -> Bool {
  match input {
    :box(box) => interaction.name == "textEntryInteraction"
      and word(response, "baseType") == box.name
      and (count(interaction, "base") else 10) == 10
    :choices(offered) => interaction.name != "textEntryInteraction"
      and word(response, "baseType") == "identifier"
      and are_ids(offered.ids, choices(interaction))
      and (offered.fewest, offered.most) == limits(interaction)
  }
}

pub spec fn are_ids(ids: [Text], elements: [Element]) -> Bool {
  ids.size == elements.size and every at, id in ids { word(elements[at], "identifier") == id }
}
