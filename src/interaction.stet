// Works out what a student can enter, from an interaction and the response that it's bound to.
import ./declared
import ./fields { Unusable }
import ./findings { Findings }
import ./question { Cardinality, Choices, Input }
import ./wording
import ./xml { Element }

pub table Kind  | element: Str              | title: Str {
  choice        | "choiceInteraction"       | "Choice"
  order         | "orderInteraction"        | "Ordering"
  inline_choice | "inlineChoiceInteraction" | "Drop-down choice"
  text_entry    | "textEntryInteraction"    | "Text entry"
}

const element_names: List<Text> = Kind.all.map(kind => Text(kind.element))

table can_bind(kind: Kind, cardinality: Cardinality) -> Bool {
  :choice                       | :single or :multiple => true
  :order                        | :ordered             => true
  :inline_choice or :text_entry | :single              => true
  _                             | _                    => false
}

// `labels` has each choice's wording, under its id.
pub data Interaction { kind: Kind, cardinality: Cardinality, input: Input, labels: Map<Text, Text> }

// The names that a choice can't have, beside SCORE, MAXSCORE and those of its own interaction.
pub data TakenNames { responses: Set<Text>, choices: Set<Text> = Set() }

pub const taken_by_template = TakenNames { responses: Set.of([Text("RESPONSE")]) }

// Takes the names of an interaction's choices, even if the rest of it can't be read.
pub fn TakenNames.add_choices(edit self, element: Element) {
  for child in fields.elements(element) {
    if child.attribute("identifier") is some(id) { @choices.add(id.value.trim()) }
  }
}

// An item has to have at least one interaction.
pub fn check_some(all: [(Kind, read Element)], item: Element, edit found: Findings) {
  if not all.is_empty() { return }
  found.unsupported(item.line, "a question with no interaction")
  fail Unusable {}
}

// Returns the interactions inside an element, at any depth.
pub fn inside(parent: Element) -> List<(Kind, read Element)> {
  claim are_interactions(result, parent)

  var all = List<(Kind, read Element)>()
  for element in fields.descendants(parent, element_names) {
    kind =
      Kind.all.first_where(each => each.element == element.name) else panic("it's an interaction")
    all.push((kind, element))
  }

  all
}

pub spec fn are_interactions(all: [(Kind, read Element)], parent: Element) -> Bool {
  all.map(pair => pair.1) == declared.interactions(parent)
    and every (kind, element) in all { kind.element == element.name }
}

pub fn parse(
  kind: Kind,
  element: Element,
  response: Element,
  taken: TakenNames,
  edit found: Findings,
) -> Interaction {
  claim found.keeps(old found)
  claim if succeeds { question.can_be_answered(result.cardinality, result.input) }
  claim if succeeds and element.name == kind.element {
    declared.is_cardinality(result.cardinality, response)
      and declared.is_input(result.input, element, response)
  }

  cardinality = read_cardinality(kind, response, edit found)
  base_type = read_base_type(kind, response, edit found)
  if kind == :text_entry {
    // A string has no base, so one that isn't a number leaves only an integer in doubt.
    written_base: Size? = fields.count(element, "base") catch Unusable(unusable) {
      if base_type == "integer" { fail unusable }
      none
    }

    if written_base is some(base) and base != 10 {
      found.unsupported(fields.line_of(element, "base"), "a number base other than 10")
      fail Unusable {}
    }

    input = Input.box(if base_type == "integer" { :integer } else { :string })
    return Interaction { kind, cardinality, input, labels: Map() }
  }

  labels = read_labels(kind, element, taken, edit found)
  (fewest, most) = match kind {
    :order => order_limits(element, labels.size, edit found)
    :choice => choice_limits(element, cardinality, labels.size, edit found)
    else => (if fields.boolean(element, "required") == true { 1 } else { 0 }, 1)
  }

  // allow(slow-guard): it runs once for a part, and the proofs about the best answer rely on it.
  input = Input.choices(Choices { ids: labels.keys(), fewest, most })
  if not question.can_be_answered(cardinality, input) { fail Unusable {} }
  Interaction { kind, cardinality, input, labels }
}

fn read_cardinality(kind: Kind, response: Element, edit found: Findings) -> Cardinality {
  name = fields.word(response, "cardinality")
  line = fields.line_of(response, "cardinality")
  if name == "record" { found.unsupported(line, "record cardinality") }
  cardinality = Cardinality.from_name(name) else fail Unusable {}
  if can_bind(kind, cardinality) { return cardinality }

  wanted = Cardinality.all.filter(each => can_bind(kind, each)).map(each => Text(each.name))
  found.error(line, "cardinality is {name}, but <{kind.element}> needs {wanted.join(" or ")}")
  fail Unusable {}
}

fn read_base_type(kind: Kind, response: Element, edit found: Findings) -> Text {
  name = response.attribute("baseType")?.value.trim() else "missing"
  line = fields.line_of(response, "baseType")
  if kind != :text_entry {
    if name == "identifier" { return name }
    found.error(line, "baseType is {name}, but <{kind.element}> needs identifier")
  } else if name is "string" | "integer" {
    return name
  } else if name == "float" {
    found.unsupported(line, "text entry of a float")
  } else {
    found.error(line, "baseType is {name}, but <{kind.element}> needs string, integer or float")
  }

  fail Unusable {}
}

fn read_labels(
  kind: Kind,
  element: Element,
  taken: TakenNames,
  edit found: Findings,
) -> Map<Text, Text> {
  claim found.keeps(old found)
  claim if succeeds and element.name == kind.element {
    declared.are_ids(result.keys(), declared.choices(element))
  }

  choices =
    fields.children(element, if kind == :inline_choice { "inlineChoice" } else { "simpleChoice" })
  var labels = Map<Text, Text>()
  for at, choice in choices {
    invariant labels.size <= at
    invariant if labels.size == at { declared.are_ids(labels.keys(), choices[..at]) }

    id = fields.word(choice, "identifier")
    if labels.has(id) or taken.choices.has(id) {
      found.error(choice.line, "another choice already has the identifier {id}")
    }

    if id is "SCORE" | "MAXSCORE" or taken.responses.has(id) {
      found.error(choice.line, "{id} names a variable, so it can't also name a choice")
    }

    labels[id] = wording.of(choice)
  }

  if choices.is_empty() or labels.size < choices.size { fail Unusable {} }
  labels
}

// Returns the fewest and the most of the `offered` choices that a student can pick.
fn choice_limits(
  element: Element,
  cardinality: Cardinality,
  offered: Size,
  edit found: Findings,
) -> (Size, Size) {
  fewest = fields.count(element, "minChoices") else 0
  limit = fields.count(element, "maxChoices") else 1  // 0 means that there's no limit.
  if cardinality == :single and limit != 1 {
    found.error(
      fields.line_of(element, "maxChoices"),
      "maxChoices is {limit}, but a response with single cardinality holds only one value",
    )
  }

  check_minimum(element, fewest, if limit == 0 { offered } else { limit }, offered, edit found)
  (fewest, if limit == 0 { offered } else { min(limit, offered) })
}

fn order_limits(element: Element, offered: Size, edit found: Findings) -> (Size, Size) {
  most_line = fields.line_of(element, "maxChoices")
  fewest = fields.count(element, "minChoices") else {
    ignored: Size? = fields.count(element, "maxChoices") catch Unusable(_) { none }
    if ignored is some(limit) and limit != offered {
      found.warning(
        most_line,
        "maxChoices is ignored without minChoices, so every choice has to be ordered",
      )
    }

    return (offered, offered)
  }

  most = fields.count(element, "maxChoices") else offered
  check_minimum(element, fewest, most, offered, edit found)
  if fewest == 0 {
    found.error(
      fields.line_of(element, "minChoices"),
      "minChoices has to be at least 1 in an ordering",
    )
  } else if most > offered {
    found.error(most_line, "maxChoices is {most}, but there are only {offered} choices")
  } else {
    return (fewest, most)
  }

  fail Unusable {}
}

fn check_minimum(element: Element, fewest: Size, most: Size, offered: Size, edit found: Findings) {
  if fewest <= min(most, offered) { return }
  reason = if fewest > offered {
    "the number of choices is {offered}"
  } else {
    "maxChoices is {most}"
  }

  found.error(fields.line_of(element, "minChoices"), "minChoices is {fewest}, but {reason}")
  fail Unusable {}
}
