// Compares the printed report with a model that tries every answer. The model works from the
// question as its author would describe it, and calls nothing of the checker's.
import ./report
import ./review
import ./samples { Sample, choices_xml, outcome_xml, text_box }

type Halves = Int where -6 <= it <= 6  // The model counts in half points.
type Limit = Int where 0 <= it <= 4
type Maximum = Int where 1 <= it <= 12
type Threshold = Int where -12 <= it <= 12

fn decimal(halves: Int) -> Text { "{F64(halves) / 2.0}" }

data Marking {
  default: Halves,
  lower: Halves?,
  headroom: Limit?,
  maximum: Maximum,
  pass_mark: Threshold?,
  minimum: Threshold?,
}

// This is never below the lower bound, which would be a mistake.
fn Marking.upper(self) -> Int? { @headroom.map(room => (@lower else 1) + room) }

fn Marking.bound(self, total: Int) -> Int {
  if @lower is some(lower) and total < lower { return lower }
  if @upper() is some(upper) and total > upper { upper } else { total }
}

// Returns SCORE's attributes for the pass mark and the minimum.
fn Marking.thresholds(self) -> Text {
  var written = ""
  if @minimum is some(halves) { written.add(" normalMinimum='{decimal(halves)}'") }
  if @pass_mark is some(halves) { written.add(" masteryValue='{decimal(halves)}'") }
  written
}

fn Marking.sample(self) -> Sample {
  var bounds = "defaultValue='{decimal(@default)}'"
  if @lower is some(lower) { bounds.add(" lowerBound='{decimal(lower)}'") }
  if @upper() is some(upper) { bounds.add(" upperBound='{decimal(upper)}'") }
  Sample {
    bounds,
    correct: [],
    entries: [],
    outcomes: outcome_xml("SCORE", "normalMaximum='{decimal(@maximum)}'"),
  }
}

// `scores` has every answer that can be given, written as the report would write it.
fn expect_agreement(sample: Sample, scores: Map<Text, Int>, marking: Marking) {
  text = sample.xml().replace("identifier='SCORE'", "identifier='SCORE'{marking.thresholds()}")
  printed = report.for_file("q", review.check(text))
  top = scores.values().max() else {
    expect printed.starts_with("q: FAULTY") and not printed.contains("Best:")
    return
  }

  line =
    printed.lines().first_where(each => each.starts_with("  Best:")) else panic("there's a key")
  (answer, score) = line.trim_prefix("  Best:").trim().cut_text(" (")
  expect (score else "").cut(' ').0 == decimal(top)
  expect scores.get(answer) == top
  expect printed.contains("error: the declared maximum is out of reach") == (top < marking.maximum)
  if top < marking.maximum { expect printed.starts_with("q: FAULTY") }

  nobody_passes = marking.pass_mark is some(mark) and top < mark
  all_fall_short = marking.minimum is some(least) and top < least
  expect printed.contains("error: the pass mark is out of reach") == nobody_passes
  expect printed.contains("error: the declared minimum is out of reach") == all_fall_short

  // Apart from those findings and the verdict, the two numbers change nothing.
  without = report.for_file("q", review.check(sample.xml())).lines()
  rest = printed.lines()
    .filter(each => not each.contains("masteryValue") and not each.contains("normalMinimum"))
  expect rest[0] == if nobody_passes or all_fall_short { "q: FAULTY" } else { without[0] }
  expect rest[1..] == without[1..]
}

type Id = a | b | c | d
type Shape = single | multiple | ordered

// Returns every list of different ids.
fn arrangements() -> List<List<Id>> {
  var all: List<List<Id>> = [[]], at = 0
  while at < all.size {
    start = all[at]
    for id in Id.all {
      if not start.has(id) { all.push(start + [id]) }
    }

    at += 1
  }

  all
}

fn is_valid(shape: Shape, fewest: Int?, most: Int?, size: Int) -> Bool {
  if shape == :ordered {
    least = fewest else return size == 4
    return 1 <= least <= size <= (most else 4)
  }

  limit = most else 1
  size >= (fewest else 0) and (limit == 0 or size <= limit) and (shape == :multiple or size <= 1)
}

test "choices and orderings agree with trying every answer" (
  shape: Shape,
  fewest: Limit?,
  most: Limit?,
  worth: [Halves?; 4],
  marking: Marking,
  correct: List<Id>,
  is_mapped: Bool,
) {
  var limits = "", sample = marking.sample()
  if fewest is some(count) { limits.add(" minChoices='{count}'") }
  if most is some(count) { limits.add(" maxChoices='{count}'") }
  tag = if shape == :ordered { "orderInteraction" } else { "choiceInteraction" }
  right = correct.first_items(4)
  sample.cardinality = shape.name
  sample.body = choices_xml(tag, limits, ["a", "b", "c", "d"])
  sample.correct = right.map(id => Text(id.name))
  sample.template = if is_mapped { "map_response" } else { "match_correct" }
  sample.entries.push("mapKey='stray' mappedValue='50'")
  for id in Id.all {
    if worth[Int(id)] is some(halves) {
      sample.entries.push("mapKey='{id.name}' mappedValue='{decimal(halves)}'")
    }
  }

  var scores = Map<Text, Int>()
  for answer in arrangements() {
    if not is_valid(shape, fewest, most, answer.size) { continue }
    if answer.is_empty() {
      scores["leave it blank"] = 0
      continue
    }

    is_right = if shape == :ordered {
      answer == right
    } else {
      answer.size == right.size and answer.all(id => right.has(id))
    }

    total = answer.sum(id => Int(worth[Int(id)] else marking.default))
    written = answer.map(id => Text(id.name)).join(if shape == :ordered { " then " } else { ", " })
    scores[written] = if is_mapped { marking.bound(total) } else if is_right { 2 } else { 0 }
  }

  expect_agreement(sample, scores, marking)
}

const keys: List<Text> = ["York", "leeds", "0", ""]

test "text entry agrees with trying every answer" (
  worth: [Halves?; 4],
  ignores_case: [Bool; 4],
  marking: Marking,
) {
  var sample = Sample {
    ..marking.sample(),
    cardinality: "single",
    base_type: "string",
    body: text_box,
  }

  sample.entries.push("mapKey='two&#10;lines' mappedValue='50'")
  for at, key in keys {
    halves = worth[at] else continue
    sample.entries.push(
      "mapKey='{key}' mappedValue='{decimal(halves)}' caseSensitive='{not ignores_case[at]}'"
    )
  }

  var scores = Map<Text, Int>()
  scores["leave it blank"] = 0
  for typed in ["York", "YORK", "leeds", "Leeds", "0", "1", "Hull"] {
    var total = Int(marking.default)
    for at, key in keys {
      is_match = typed == key or (ignores_case[at] and typed.lower_ascii() == key.lower_ascii())
      if is_match and worth[at] is some(halves) { total = halves }
    }

    scores["\"{typed}\""] = marking.bound(total)
  }

  expect_agreement(sample, scores, marking)
}

test "an integer box agrees with trying every answer" (worth: [Halves?; 3], marking: Marking) {
  var sample = Sample {
    ..marking.sample(),
    cardinality: "single",
    base_type: "integer",
    body: text_box,
  }

  sample.entries.push("mapKey='2147483648' mappedValue='50'")
  var scores =
    Map<Text, Int>.of_pairs([("leave it blank", 0), ("2", marking.bound(marking.default))])
  for at, (key, typed) in [("-0", "0"), (" +01", "1"), ("-2147483648", "-2147483648")] {
    scores[typed] = marking.bound(worth[at] else marking.default)
    if worth[at] is some(halves) {
      sample.entries.push("mapKey='{key}' mappedValue='{decimal(halves)}'")
    }
  }

  expect_agreement(sample, scores, marking)
}

test "a drop-down agrees with trying every answer, and MAXSCORE is its maximum" (
  worth: [Halves; 2],
  is_required: Bool,
  marking: Marking,
) {
  choices = "<inlineChoice identifier='a'/><inlineChoice identifier='b'/>"
  sample = Sample {
    ..marking.sample(),
    cardinality: "single",
    entries: [
      "mapKey='a' mappedValue='{decimal(worth[0])}'",
      "mapKey='b' mappedValue='{decimal(worth[1])}'",
    ],
    outcomes: outcome_xml("SCORE") + outcome_xml("MAXSCORE", default: decimal(marking.maximum)),
    body: "<p><inlineChoiceInteraction responseIdentifier='RESPONSE' required='{is_required}'>{choices}</inlineChoiceInteraction></p>",
  }

  var scores =
    Map<Text, Int>.of_pairs([("a", marking.bound(worth[0])), ("b", marking.bound(worth[1]))])
  if not is_required { scores["leave it blank"] = 0 }
  expect_agreement(sample, scores, marking)
}

test "a typed correct answer earns its point only if it can be typed" (marking: Marking) {
  (base_type, correct, typed, earns) = each(
    ("string", "York", `"York"`, 2),
    ("string", "", `"0"`, 0),
    ("string", "two\nlines", `"0"`, 0),
    ("integer", "+07", "7", 2),
    ("integer", "1.5", "0", 0),
  )
  sample = Sample {
    ..marking.sample(),
    cardinality: "single",
    base_type,
    correct: [correct],
    body: text_box,
    template: "match_correct",
  }

  expect_agreement(
    sample,
    Map<Text, Int>.of_pairs([("leave it blank", 0), (typed, earns)]),
    marking,
  )
}
