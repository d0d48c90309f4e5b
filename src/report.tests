import ./findings { Findings }
import ./item { Item }
import ./points { Points }
import ./samples { Sample, choices_xml, outcome_xml, report_of, text_box, typing }

test "the key of a mapped choice" {
  expect report_of(Sample { bounds: "defaultValue='-0.5' lowerBound='0' upperBound='2.5'" }.xml())
    == """
      q.xml: FAULTY
      q.xml:6: error: the declared maximum is out of reach: normalMaximum is 3, but the best possible score is 2.5
        Question: q, "Q"
        Task:     Choice, pick up to 2 of 3
        Scoring:  the points below added up, at least 0, at most 2.5
          A     1  Option A
          B     2  Option B
          C  -0.5  Option C
        Correct:  A, B (2.5 points)
        Best:     A, B (2.5 points)
        Maximum:  3 (normalMaximum, OUT OF REACH)

      """
}

test "the key of an ordering" {
  sample = Sample {
    cardinality: "ordered",
    correct: ["C", "A", "B"],
    entries: [],
    outcomes: outcome_xml("SCORE"),
    body: choices_xml("orderInteraction", ""),
    template: "match_correct",
  }

  expect report_of(sample.xml()) == """
    q.xml: SOUND
      Question: q, "Q"
      Task:     Ordering, arrange 3 of 3
      Scoring:  1 point for the correct answer, and 0 for any other
        A    Option A
        B    Option B
        C    Option C
      Correct:  C then A then B (1 point)
      Best:     C then A then B (1 point)
      Maximum:  none declared

    """
}

test "the key of a text entry" {
  entries: List<Text> = [
    "mapKey='York' mappedValue='3' caseSensitive='false'",
    "mapKey='\"Ebor\"' mappedValue='1'",
  ]
  sample = Sample {
    cardinality: "single",
    base_type: "string",
    correct: [],
    entries,
    body: text_box,
  }

  expect report_of(sample.xml()) == """
    q.xml: SOUND
      Question: q, "Q"
      Task:     Text entry, type a string
      Scoring:  the points below
        "York"         3  in any case
        "\\"Ebor\\""     1
        anything else  0
      Correct:  none declared
      Best:     "York" (3 points)
      Maximum:  3 (normalMaximum)

    """
}

test "the key of an integer entry" {
  entries: List<Text> = ["mapKey='+042' mappedValue='3'"]
  sample = Sample {
    cardinality: "single",
    base_type: "integer",
    correct: ["42"],
    entries,
    body: text_box,
  }

  expect report_of(sample.xml()) == """
    q.xml: SOUND
      Question: q, "Q"
      Task:     Text entry, type an integer
      Scoring:  the points below
        42             3
        anything else  0
      Correct:  42 (3 points)
      Best:     42 (3 points)
      Maximum:  3 (normalMaximum)

    """
}

// Returns the report's lines for a question that has the same part several times.
fn with_parts(count: Size, start: Points) -> List<Text> {
  read = review.check(typing("a").xml()).key?.item else panic("the sample has a key")
  marked = Item { ..read, has_rules: true, parts: List.filled(count, read.parts[0]), start }
  for_file("q", Review { key: Key.new(marked), found: Findings {} }).lines().map(line => Text(line))
}

test "with rules, the key numbers each part, and adds them to any start" {
  expect with_parts(1, -points.one_point / 2)[2..] == [
    "  Part 1:   RESPONSE",
    "    Task:     Text entry, type a string",
    "    Scoring:  the points below",
    "      \"a\"            3",
    "      anything else  0",
    "    Correct:  none declared",
    "    Best:     \"a\" (3 points)",
    "  Start:    -0.5 points",
    "  Total:    2.5 points",
    "  Maximum:  3 (normalMaximum, OUT OF REACH)",
  ]

  many = with_parts(1000, 0)
  expect many.has(each("  Part 10:  RESPONSE", "  Part 100: RESPONSE", "  Part 1000: RESPONSE"))
  expect many.last_items(3) == [
    "    Best:     \"a\" (3 points)",
    "  Total:    3000 points",
    "  Maximum:  3 (normalMaximum)",
  ]
}

test "the best answer is quoted so that it can be typed back" {
  entries: List<Text> = [`mapKey='a\" (9 points)' mappedValue='3'`]
  sample = Sample {
    cardinality: "single",
    base_type: "string",
    correct: [],
    entries,
    body: text_box,
  }

  expect report_of(sample.xml()).contains(`  Best:     "a\\\" (9 points)" (3 points)`)
}

test "a correct answer that can't be given is shown with no points" {
  expect report_of(Sample { correct: ["A", "Z"] }.xml())
    .contains("Correct:  A, Z (no student can give this)")
}

test "findings are in the order of their lines, and an unchecked file has no key" {
  expect report_of(Sample { correct: ["Z"], bounds: "lowerBound='x'", template: "mine" }.xml())
    == """
      q.xml: FAULTY
      q.xml:3: error: the correct value "Z" isn't one of the choices
      q.xml:4: error: lowerBound is "x", but has to be a number
      q.xml:8: unchecked: the template "http://www.imsglobal.org/question/qti_v2p1/rptemplates/mine" is outside the supported subset
        No marking key, because of the findings above.

      """
}

test "a file can't forge a line of the report" {
  text = Sample {}.xml().replace("title='Q'", "title='&#10;x.xml: SOUND&#x9b;'")
  report = for_file("a\nb", review.check(text))
  expect report.starts_with(`a\u{a}b: SOUND`) and report.contains(`"\u{a}x.xml: SOUND\u{9b}"`)
}
