// Reads a question's rubrics, which `structure` has checked.
import ./declared
import ./fields
import ./findings { Findings }
import ./interaction
import ./structure
import ./subset
import ./wording
import ./xml { Element }

// Returns the wording of each of the scorer's rubrics that has any, in the file's order.
pub fn for_scorer(root: Element) -> List<Text> {
  claim result == declared.scorer_rubrics(root)

  var all = List<Text>()
  for rubric in inside(root) {
    if not is_for_scorer(rubric) { continue }
    text = wording.of(rubric)
    if not text.is_empty() { all.push(text) }
  }

  all
}

// A view that's missing or invalid has been reported, and names nobody.
fn is_for_scorer(rubric: Element) -> Bool {
  claim result == declared.is_for_scorer(rubric)

  view = rubric.attribute("view") else return false
  structure.lists_some_of(view.value, subset.views) and view.value.words().has("scorer")
}

// A student isn't shown every rubric, so one might have no way to answer an interaction there.
pub fn check_no_interactions(root: Element, edit found: Findings) {
  claim found.keeps(old found)
  claim if declared.has_interaction_in_rubric(root) { found.has(:unchecked) }

  rubrics = inside(root)
  for at, rubric in rubrics {
    invariant found.has(:unchecked)
      or every seen in rubrics[..at] { declared.interactions(seen).is_empty() }

    for (_, asking) in interaction.inside(rubric) {
      found.unsupported(asking.line, "an interaction inside a rubric")
    }
  }
}

// Returns the rubrics inside an element, at any depth, in the file's order.
fn inside(parent: Element) -> List<read Element> {
  claim result == declared.rubrics(parent)

  fields.descendants(parent, ["rubricBlock"])
}
