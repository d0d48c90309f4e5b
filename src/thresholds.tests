// Tests the pass mark and the declared minimum, from the file to the printed report.
import ./samples { Sample, choices_xml, headlines, one_pointer, outcome_xml, report_of }

test "a pass mark or a minimum that nobody can reach is a mistake, and the key is still printed" {
  (numbers, finding, maximum) = each(
    (
      "normalMaximum='1' masteryValue='5'",
      "the pass mark is out of reach: masteryValue is 5",
      "1 (normalMaximum)",
    ),
    (
      "normalMinimum='5'",
      "the declared minimum is out of reach: normalMinimum is 5",
      "none declared",
    ),
  )
  expect report_of(one_pointer(outcome_xml("SCORE", numbers)).xml()) == """
    q.xml: FAULTY
    q.xml:6: error: {finding}, but the best possible score is 1
      Question: q, "Q"
      Task:     Choice, pick up to 1 of 2
      Scoring:  1 point for the correct answer, and 0 for any other
        A    Option A
        B    Option B
      Correct:  A (1 point)
      Best:     A (1 point)
      Maximum:  {maximum}

    """
}

// A question whose choices A, B and C are worth these points.
fn mapped(worth: [Text], most: Int, bounds: Str, outcomes: Str) -> Sample {
  Sample {
    correct: [],
    bounds,
    entries: List.filled_by(3, at => "mapKey='{"ABC"[at..at + 1]}' mappedValue='{worth[at]}'"),
    outcomes,
    body: choices_xml("choiceInteraction", "maxChoices='{most}'"),
  }
}

test "a pass mark and a minimum that equal the best score are sound, and aren't maximums" {
  score = outcome_xml("SCORE", "normalMinimum='0.8' masteryValue='0.80'")
  expect headlines(mapped(["0.7", "0.1", "-1"], 0, "upperBound='3'", score))
    == ["q.xml: SOUND", "q.xml:4: warning: upperBound is 3, but the best possible score is 0.8"]
}

test "a pass mark is reported at its own line" {
  score = outcome_xml("SCORE", "\nnormalMaximum='5'\nnormalMinimum='-1'\nmasteryValue='5.50'")
  expect headlines(mapped(["3", "2", "1"], 2, "", score)) == [
    "q.xml: FAULTY",
    "q.xml:9: error: the pass mark is out of reach: masteryValue is 5.5, but the best possible score is 5",
  ]
}

test "on one line, a maximum comes first, then the pass mark, and then the minimum" {
  numbers = "normalMinimum='2.5' masteryValue='3'"
  (outcomes, maximum) = each(
    (
      outcome_xml("SCORE", "{numbers} normalMaximum='6'"),
      "error: the declared maximum is out of reach: normalMaximum is 6",
    ),
    (
      outcome_xml("SCORE", numbers) + outcome_xml("MAXSCORE", default: "1"),
      "warning: a student can pass the declared maximum: MAXSCORE is 1",
    ),
  )
  expect headlines(mapped(["1", "-1", "1.5"], 0, "upperBound='2'", outcomes)) == [
    "q.xml: FAULTY",
    "q.xml:6: {maximum}, but the best possible score is 2",
    "q.xml:6: error: the pass mark is out of reach: masteryValue is 3, but the best possible score is 2",
    "q.xml:6: error: the declared minimum is out of reach: normalMinimum is 2.5, but the best possible score is 2",
  ]
}

test "a pass mark that isn't a number hides neither the key nor the minimum" {
  sample = one_pointer(outcome_xml("SCORE", "masteryValue='half' normalMinimum='1.000000001'"))
  expect report_of(sample.xml()).contains("  Best:     A (1 point)")
  expect headlines(sample) == [
    "q.xml: FAULTY",
    "q.xml:6: error: masteryValue is \"half\", but has to be a number",
    "q.xml:6: error: the declared minimum is out of reach: normalMinimum is 1.000000001, but the best possible score is 1",
  ]
}
