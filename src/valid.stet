// What it means for a file's tree to keep to the definitions in subset.stet. Only claims use this,
// and it calls nothing of structure.stet's, so that one slip can't change both.
import decimal
import ./declared
import ./points
import ./subset { AttributeDefinition, Content, Definition, Slot }
import ./xml { Attribute, Element, Node }

// Whether the whole file, at every depth, has only what the subset lists. What's inside a response
// rule is left to `declared.are_supported_rules`.
pub spec fn is_supported(root: Element) -> Bool {
  root.namespace == subset.namespace
    and root.name == "assessmentItem"
    and subset.definitions.get(root.name) is some(definition)
    and is_in_subset(root, definition, false)
}

// `under_bar` says whether any element around this one bars rubrics.
pub spec fn is_in_subset(element: Element, definition: Definition, under_bar: Bool) -> Bool {
  if definition.content is :logic { return true }
  (every attribute in element.attributes { is_listed(attribute, definition) })
    and every node in element.content {
      is_allowed_in(node, definition.content, under_bar or definition.bars_rubrics)
    }
}

pub spec fn is_allowed_in(node: Node, content: Content, under_bar: Bool) -> Bool {
  :element(child) = node else return true
  child.namespace == subset.namespace
    and subset.definitions.get(child.name) is some(own)
    and may_hold(content, child.name, own)
    and not (under_bar and child.name == "rubricBlock")
    and is_in_subset(child, own, under_bar)
}

// A number that can't be added exactly is outside the subset too.
pub spec fn is_listed(attribute: Attribute, definition: Definition) -> Bool {
  match attribute.namespace {
    "" => definition.attributes.first_where(known => known.name == attribute.name) is some(known)
      and not (known.value is :number and points.parse(attribute.value.trim()) fails :not_exact)
    "http://www.w3.org/XML/1998/namespace" => attribute.name is "lang" | "base"
    "http://www.w3.org/2001/XMLSchema-instance" => attribute.name == "schemaLocation"
    else => false
  }
}

spec fn may_hold(content: Content, name: Str, own: Definition) -> Bool {
  match content {
    :sequence(slots) => any slot in slots { slot.names.has(name) }
    :text | :logic => false
    :inline | :block | :flow => own.level is not none
  }
}

// Whether an element and all that's inside it have the attributes and the children that their
// definitions ask for. It says nothing of what's outside the subset.
pub spec fn is_well_made(element: Element, definition: Definition) -> Bool {
  if definition.content is :logic { return true }
  (every attribute in element.attributes { has_valid_value(attribute, definition) })
    and (every wanted in definition.attributes { is_there_if_required(element, wanted) })
    and (every node in element.content { is_well_placed(node, definition.content) })
    and if definition.content is :sequence(slots) { fills(element.content, slots) } else { true }
}

pub spec fn is_there_if_required(element: Element, wanted: AttributeDefinition) -> Bool {
  not wanted.is_required or declared.attribute(element, wanted.name) is not none
}

pub spec fn has_valid_value(attribute: Attribute, definition: Definition) -> Bool {
  if attribute.namespace != "" { return true }
  known = definition.attributes.first_where(each => each.name == attribute.name) else return true
  value = attribute.value.trim()
  match known.value {
    :text => true
    :number => decimal.read(value, 9) is not none
    :identifier => xml.is_plain_name(value)
    :boolean => value is "true" | "false" | "1" | "0"
    :count => parsed_int(value) is some(count) and 0 <= count <= 2_147_483_647
    :one_of(words) => any word in words { word == value }
    :some_of(words) => is_some_of(value, words)
    :any_of(words) => value == "" or is_some_of(value, words)
  }
}

pub spec fn is_some_of(value: Str, words: [Text]) -> Bool {
  listed = value.words().remaining()
  listed.size > 0 and every each in listed {
    any word in words { word == each }
  }
}

pub spec fn is_well_placed(node: Node, content: Content) -> Bool {
  match node {
    :text(text, _) => content is :text | :inline | :flow or text.trim() == ""
    :element(child) => {
      own = subset.definitions.get(child.name) else return true
      not (content is :inline and own.level == :block)
        and not (content is :block and own.level == :inline)
        and is_well_made(child, own)
    }
  }
}

// Returns the place in the sequence of each child that's an element.
pub spec fn places(nodes: [Node], slots: [Slot]) -> List<Int> {
  nodes.filter_map(node => if node is :element(child) {
    slots.find_where(slot => slot.names.has(child.name))
  } else {
    none
  })
}

// Whether the children are in their slots' order, with as many in each as it takes.
pub spec fn fills(nodes: [Node], slots: [Slot]) -> Bool {
  taken = places(nodes, slots)
  is_in_order(taken, slots)
    and every at, slot in slots { taken.has(at) or not slot.occurs.is_required }
}

pub spec fn is_in_order(taken: [Int], slots: [Slot]) -> Bool {
  every j in 0..taken.size {
    every i in 0..j {
      taken[i] < taken[j] or (taken[i] == taken[j] and slots.get(taken[j])?.occurs.repeats == true)
    }
  }
}

pub spec fn is_valid(root: Element) -> Bool {
  // So it's only in a faulty file that the code passes over a mapping that isn't complete.
  claim if result {
    every response in declared.children(root, "responseDeclaration") {
      declared.has_complete_mapping(response)
    }
  } by {
    mappings_are_complete(root)
  }

  is_supported(root)
    and subset.definitions.get(root.name) is some(definition)
    and is_well_made(root, definition)
}

proof fn mappings_are_complete(root: Element) {
  require is_well_made(root, subset.definitions["assessmentItem"])
  claim every response in declared.children(root, "responseDeclaration") {
    declared.has_complete_mapping(response)
  } by {
    mapping_is_complete(response)
  }
}

proof fn child_is_well_made(parent: Element, definition: Definition, child: Element) {
  require definition.content is not :logic and is_well_made(parent, definition)
  require declared.children(parent, child.name).has(child)
  claim if subset.definitions.get(child.name) is some(own) { is_well_made(child, own) }
}

proof fn mapping_is_complete(response: Element) {
  require is_well_made(response, subset.definitions["responseDeclaration"])
  claim declared.children(response, "mapping").size <= 1 by {
    if subset.definitions["responseDeclaration"].content is :sequence(slots) {
      each_takes_its_place(response, slots, "mapping", 1)
      is_taken_once(places(response.content, slots), slots, 1)
    }
  }

  claim every mapping in declared.children(response, "mapping") {
    declared.has_complete_entries(mapping)
  } by {
    child_is_well_made(response, subset.definitions["responseDeclaration"], mapping)
    entries_are_complete(mapping)
  }
}

proof fn entries_are_complete(mapping: Element) {
  require is_well_made(mapping, subset.definitions["mapping"])
  claim every entry in declared.children(mapping, "mapEntry") {
    declared.is_complete_entry(entry)
  } by {
    entry_is_complete(entry)
  }
}

proof fn entry_is_complete(entry: Element) {
  require is_well_made(entry, subset.definitions["mapEntry"])
  claim declared.is_complete_entry(entry)
}

proof fn each_takes_its_place(parent: Element, slots: [Slot], name: Str, place: Int) {
  require slots.find_where(slot => slot.names.has(name)) == place
  claim declared.children(parent, name).size
    <= places(parent.content, slots).count(each => each == place)
  decreases parent.content.size

  if parent.content.size > 0 {
    rest = Element { ..parent, content: parent.content[..parent.content.size - 1] }
    each_takes_its_place(rest, slots, name, place)
  }
}

proof fn is_taken_once(taken: [Int], slots: [Slot], place: Int) {
  require is_in_order(taken, slots) and slots.get(place)?.occurs.repeats == false
  claim taken.count(each => each == place) <= 1
}
