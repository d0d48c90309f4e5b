// What it means for a file's tree to keep to the rules in subset.stet. Only claims use this, and
// it calls nothing of structure.stet's, so that one slip can't change both.
import ./points
import ./subset { Content, Rule }
import ./xml { Attribute, Element, Node }

// Whether the whole file, at every depth, has only what the subset lists.
pub spec fn is_supported(root: Element) -> Bool {
  root.namespace == subset.namespace
    and root.name == "assessmentItem"
    and subset.rules.get(root.name) is some(rule)
    and is_in_subset(root, rule)
}

pub spec fn is_in_subset(element: Element, rule: Rule) -> Bool {
  (every attribute in element.attributes { is_listed(attribute, rule) })
    and every node in element.content { is_allowed_in(node, rule.content) }
}

pub spec fn is_allowed_in(node: Node, content: Content) -> Bool {
  :element(child) = node else return true
  child.namespace == subset.namespace
    and subset.rules.get(child.name) is some(own)
    and may_hold(content, child.name, own)
    and is_in_subset(child, own)
}

// A number that can't be added exactly is outside the subset too.
pub spec fn is_listed(attribute: Attribute, rule: Rule) -> Bool {
  match attribute.namespace {
    "" => rule.attributes.first_where(known => known.name == attribute.name) is some(known)
      and not (known.value is :number and points.parse(attribute.value.trim()) fails :not_exact)
    "http://www.w3.org/XML/1998/namespace" => attribute.name is "lang" | "base"
    "http://www.w3.org/2001/XMLSchema-instance" => attribute.name == "schemaLocation"
    else => false
  }
}

spec fn may_hold(content: Content, name: Str, own: Rule) -> Bool {
  match content {
    :sequence(slots) => any slot in slots { slot.names.has(name) }
    :text => false
    :inline | :block | :flow => own.level is not none
  }
}
