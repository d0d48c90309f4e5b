// Tests rubrics, from the file to the printed report.
import ./report
import ./review
import ./samples { Multipart, Sample, gap, match_rule, rubric_xml }
import ./subset

fn printed(file: Str) -> Text { report.for_file("q", review.check(file)) }

const no_key = "  No marking key, because of the findings above.\n"

fn in_rubric(line: Int) -> Text {
  "q:{line}: unchecked: an interaction inside a rubric is outside the supported subset\n"
}

test "an interaction inside a rubric is unchecked, whoever the rubric is for" {
  view = subset.views[each(0..subset.views.size)]
  expect printed(Sample { body: rubric_xml(view, Sample {}.body) }.xml())
    == "q: UNCHECKED\n" + in_rubric(7) + no_key

  gaps = rubric_xml(view, "<ul><li>{gap("G1")}\n{gap("G2")}</li></ul>")
  expect printed(Multipart { body: ["", "", "<div>{gaps}</div>"] }.xml())
    == "q: UNCHECKED\n" + in_rubric(7) + in_rubric(8) + no_key
}

test "an interaction inside a rubric stops the reading, but a rule's form is still judged" {
  body: List<Text> = [gap("G1"), rubric_xml("scorer", gap("UNDECLARED"))]
  rules: List<Text> = ["<responseCondition/>"]
  lines = printed(Multipart { body, rules }.xml()).lines().map(line => Text(line))
  expect lines.size == 4
  expect "{lines[1]}\n" == in_rubric(6)
  expect lines[2].starts_with("q:7: unchecked: ")
}

test "a rubric inside a rule leaves it with its one finding" {
  markup = each("<p/>", gap("G1"))
  rule = match_rule("G1").replace("<responseIf>", "<responseIf>@")
  expect printed(Multipart { rules: [rule.replace("@", rubric_xml("scorer", markup))] }.xml())
    == printed(Multipart { rules: [rule.replace("@", "<div/>")] }.xml())
}
