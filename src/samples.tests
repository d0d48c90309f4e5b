// Builds question files for tests.
import ./findings { Findings }
import ./subset

// Returns an item whose start tag is line 1, with each of these on a line of its own after it.
pub fn item_xml(lines: [Text]) -> Text {
  start =
    "<assessmentItem xmlns='{subset.namespace}' identifier='q' title='Q' timeDependent='false'>"
  "{start}\n{lines.join("\n")}\n</assessmentItem>\n"
}

pub fn listed(found: Findings) -> List<Text> {
  found.all.map(finding => "{finding.line} {finding.severity.name}: {finding.message}")
}

pub fn outcome_xml(name: Str, attributes: Str = "", default: Str = "") -> Text {
  inside = if default.is_empty() {
    ""
  } else {
    "<defaultValue><value>{default}</value></defaultValue>"
  }

  start = "<outcomeDeclaration identifier='{name}' cardinality='single' baseType='float'"
  "{start} {attributes}>{inside}</outcomeDeclaration>"
}
