// Compares the printed report with a model that tries every answer. The model works from the
// question as its author would describe it, and calls nothing of the checker's.
import ./samples {
  Multipart, Sample, choices_xml, gap, mapping_rule, match_rule, outcome_xml, report_of, text_box,
}

type Halves = Int where -6 <= it <= 6  // The model counts in half points.
type Limit = Int where 0 <= it <= 4
type Maximum = Int where 1 <= it <= 12
type Threshold = Int where -12 <= it <= 12

fn decimal(halves: Int) -> Text { "{F64(halves) / 2.0}" }

data Marking {
  default: Halves,
  lower: Halves?,
  headroom: Limit?,
  maximum: Maximum,
  pass_mark: Threshold?,
  minimum: Threshold?,
}

// This is never below the lower bound, which would be a mistake.
fn Marking.upper(self) -> Int? { @headroom.map(room => (@lower else 1) + room) }

fn Marking.bound(self, total: Int) -> Int {
  if @lower is some(lower) and total < lower { return lower }
  if @upper() is some(upper) and total > upper { upper } else { total }
}

// Returns SCORE's attributes for the pass mark and the minimum.
fn Marking.thresholds(self) -> Text {
  var written = ""
  if @minimum is some(halves) { written.add(" normalMinimum='{decimal(halves)}'") }
  if @pass_mark is some(halves) { written.add(" masteryValue='{decimal(halves)}'") }
  written
}

fn Marking.sample(self) -> Sample {
  var bounds = "defaultValue='{decimal(@default)}'"
  if @lower is some(lower) { bounds.add(" lowerBound='{decimal(lower)}'") }
  if @upper() is some(upper) { bounds.add(" upperBound='{decimal(upper)}'") }
  Sample {
    bounds,
    correct: [],
    entries: [],
    outcomes: outcome_xml("SCORE", "normalMaximum='{decimal(@maximum)}'"),
  }
}

// `scores` has every answer that can be given, written as the report would write it.
fn expect_agreement(sample: Sample, scores: Map<Text, Int>, marking: Marking) {
  text = sample.xml().replace("identifier='SCORE'", "identifier='SCORE'{marking.thresholds()}")
  printed = report_of(text)
  top = scores.values().max() else {
    expect printed.starts_with("q.xml: FAULTY") and not printed.contains("Best:")
    return
  }

  line =
    printed.lines().first_where(each => each.starts_with("  Best:")) else panic("there's a key")
  (answer, score) = line.trim_prefix("  Best:").trim().cut_text(" (")
  expect (score else "").cut(' ').0 == decimal(top)
  expect scores.get(answer) == top
  expect printed.contains("error: the declared maximum is out of reach") == (top < marking.maximum)
  if top < marking.maximum { expect printed.starts_with("q.xml: FAULTY") }

  nobody_passes = marking.pass_mark is some(mark) and top < mark
  all_fall_short = marking.minimum is some(least) and top < least
  expect printed.contains("error: the pass mark is out of reach") == nobody_passes
  expect printed.contains("error: the declared minimum is out of reach") == all_fall_short

  // Apart from those findings and the verdict, the two numbers change nothing.
  without = report_of(sample.xml()).lines()
  rest = printed.lines()
    .filter(each => not each.contains("masteryValue") and not each.contains("normalMinimum"))
  expect rest[0] == if nobody_passes or all_fall_short { "q.xml: FAULTY" } else { without[0] }
  expect rest[1..] == without[1..]
}

type Id = a | b | c | d
type Shape = single | multiple | ordered

// Returns every list of different ids.
fn arrangements() -> List<List<Id>> {
  var all: List<List<Id>> = [[]], at = 0
  while at < all.size {
    start = all[at]
    for id in Id.all {
      if not start.has(id) { all.push(start + [id]) }
    }

    at += 1
  }

  all
}

fn is_valid(shape: Shape, fewest: Int?, most: Int?, size: Int) -> Bool {
  if shape == :ordered {
    least = fewest else return size == 4
    return 1 <= least <= size <= (most else 4)
  }

  limit = most else 1
  size >= (fewest else 0) and (limit == 0 or size <= limit) and (shape == :multiple or size <= 1)
}

type Scorer = by_match(Maximum) | by_mapping | nothing

// match_correct gives one point, which is two halves.
fn template_scorer(is_mapped: Bool) -> Scorer {
  if is_mapped { :by_mapping } else { :by_match(2) }
}

// All that decides what an answer earns. `worth` has the mapping's points for each Id that it
// lists.
data Scheme {
  shape: Shape,
  scorer: Scorer,
  correct: List<Id>,
  worth: List<Halves?>,
  marking: Marking,
}

fn Scheme.earned(self, answer: [Id]) -> Int {
  if answer.is_empty() { return 0 }

  is_right = if @shape == :ordered {
    answer == @correct
  } else {
    answer.size == @correct.size and answer.all(id => @correct.has(id))
  }

  match @scorer {
    :by_match(halves) => if is_right { halves } else { 0 }
    :by_mapping => @marking.bound(answer.sum(id => Int(@worth[Int(id)] else @marking.default)))
    :nothing => 0
  }
}

// Writes an answer as the report would, if each choice's name is its Id after this prefix.
fn answer_text(shape: Shape, answer: [Id], prefix: Str = "") -> Text {
  if answer.is_empty() { return "leave it blank" }
  answer.map(id => "{prefix}{id.name}").join(if shape == :ordered { " then " } else { ", " })
}

test "choices and orderings agree with trying every answer" (
  shape: Shape,
  fewest: Limit?,
  most: Limit?,
  worth: [Halves?; 4],
  marking: Marking,
  correct: List<Id>,
  is_mapped: Bool,
) {
  var limits = "", sample = marking.sample()
  if fewest is some(count) { limits.add(" minChoices='{count}'") }
  if most is some(count) { limits.add(" maxChoices='{count}'") }
  tag = if shape == :ordered { "orderInteraction" } else { "choiceInteraction" }
  right = correct.first_items(4)
  sample.cardinality = shape.name
  sample.body = choices_xml(tag, limits, ["a", "b", "c", "d"])
  sample.correct = right.map(id => Text(id.name))
  sample.template = if is_mapped { "map_response" } else { "match_correct" }
  sample.entries.push("mapKey='stray' mappedValue='50'")
  for id in Id.all {
    if worth[Int(id)] is some(halves) {
      sample.entries.push("mapKey='{id.name}' mappedValue='{decimal(halves)}'")
    }
  }

  scheme = Scheme { shape, scorer: template_scorer(is_mapped), correct: right, worth, marking }
  var scores = Map<Text, Int>()
  for answer in arrangements().filter(each => is_valid(shape, fewest, most, each.size)) {
    scores[answer_text(shape, answer)] = scheme.earned(answer)
  }

  expect_agreement(sample, scores, marking)
}

type Offered = Int where 1 <= it <= 4

test "a question gets a warning exactly when it gives its marks away" (
  offered: Offered,
  worth: [Halves; 4],
  marking: Marking,
  correct: List<Id>,
) {
  shape = each(Shape.all)
  most = each(0, 1, 3)
  is_mapped = each(true, false)
  ids = Id.all.first_items(offered)
  limits = if shape == :ordered { "" } else { "maxChoices='{most}'" }
  tag = if shape == :ordered { "orderInteraction" } else { "choiceInteraction" }
  sample = Sample {
    ..marking.sample(),
    cardinality: shape.name,
    correct: correct.map(id => Text(id.name)),
    entries: ids.map(id => "mapKey='{id.name}' mappedValue='{decimal(worth[Int(id)])}'"),
    body: choices_xml(tag, limits, ids.map(id => Text(id.name))),
    template: if is_mapped { "map_response" } else { "match_correct" },
  }

  scorer = template_scorer(is_mapped)
  scheme = Scheme { shape, scorer, correct, worth: worth.map(halves => some(halves)), marking }
  var top = 0, for_ticking_all: Int? = none
  for answer in arrangements().filter(each => each.size > 0 and each.all(id => ids.has(id))) {
    if shape == :ordered or not is_valid(shape, none, most, answer.size) { continue }
    score = scheme.earned(answer)
    top = max(top, score)
    if answer.size == offered { for_ticking_all = score }
  }

  printed = report_of(sample.xml())
  expect printed.contains("Best:")
  expect printed.contains(
    "q.xml:4: warning: ticking every choice earns the best score, {decimal(top)} p"
  ) == (offered >= 2 and for_ticking_all == top and top > 0 and ids.any(id => not correct.has(id)))
  expect printed.contains("q.xml:4: warning: this mapping gives the same points for any order")
    == (offered >= 2 and shape == :ordered and is_mapped)
  expect printed.count("ticking every choice") == printed.count("the best score, {decimal(top)} p")
}

const keys: List<Text> = ["York", "leeds", "0", ""]

test "text entry agrees with trying every answer" (
  worth: [Halves?; 4],
  ignores_case: [Bool; 4],
  marking: Marking,
) {
  var sample = Sample {
    ..marking.sample(),
    cardinality: "single",
    base_type: "string",
    body: text_box,
  }

  sample.entries.push("mapKey='two&#10;lines' mappedValue='50'")
  for at, key in keys {
    halves = worth[at] else continue
    sample.entries.push(
      "mapKey='{key}' mappedValue='{decimal(halves)}' caseSensitive='{not ignores_case[at]}'"
    )
  }

  var scores = Map<Text, Int>()
  scores["leave it blank"] = 0
  for typed in ["York", "YORK", "leeds", "Leeds", "0", "1", "Hull"] {
    var total = Int(marking.default)
    for at, key in keys {
      is_match = typed == key or (ignores_case[at] and typed.lower_ascii() == key.lower_ascii())
      if is_match and worth[at] is some(halves) { total = halves }
    }

    scores["\"{typed}\""] = marking.bound(total)
  }

  expect_agreement(sample, scores, marking)
}

test "an integer box agrees with trying every answer" (worth: [Halves?; 3], marking: Marking) {
  var sample = Sample {
    ..marking.sample(),
    cardinality: "single",
    base_type: "integer",
    body: text_box,
  }

  sample.entries.push("mapKey='2147483648' mappedValue='50'")
  var scores =
    Map<Text, Int>.of_pairs([("leave it blank", 0), ("2", marking.bound(marking.default))])
  for at, (key, typed) in [("-0", "0"), (" +01", "1"), ("-2147483648", "-2147483648")] {
    scores[typed] = marking.bound(worth[at] else marking.default)
    if worth[at] is some(halves) {
      sample.entries.push("mapKey='{key}' mappedValue='{decimal(halves)}'")
    }
  }

  expect_agreement(sample, scores, marking)
}

test "a drop-down agrees with trying every answer, and MAXSCORE is its maximum" (
  worth: [Halves; 2],
  is_required: Bool,
  marking: Marking,
) {
  choices = "<inlineChoice identifier='a'/><inlineChoice identifier='b'/>"
  sample = Sample {
    ..marking.sample(),
    cardinality: "single",
    entries: [
      "mapKey='a' mappedValue='{decimal(worth[0])}'",
      "mapKey='b' mappedValue='{decimal(worth[1])}'",
    ],
    outcomes: outcome_xml("SCORE") + outcome_xml("MAXSCORE", default: decimal(marking.maximum)),
    body: "<p><inlineChoiceInteraction responseIdentifier='RESPONSE' required='{is_required}'>{choices}</inlineChoiceInteraction></p>",
  }

  var scores =
    Map<Text, Int>.of_pairs([("a", marking.bound(worth[0])), ("b", marking.bound(worth[1]))])
  if not is_required { scores["leave it blank"] = 0 }
  expect_agreement(sample, scores, marking)
}

test "a typed correct answer earns its point only if it can be typed" (marking: Marking) {
  (base_type, correct, typed, earns) = each(
    ("string", "York", `"York"`, 2),
    ("string", "", `"0"`, 0),
    ("string", "two\nlines", `"0"`, 0),
    ("integer", "+07", "7", 2),
    ("integer", "1.5", "0", 0),
  )
  sample = Sample {
    ..marking.sample(),
    cardinality: "single",
    base_type,
    correct: [correct],
    body: text_box,
    template: "match_correct",
  }

  expect_agreement(
    sample,
    Map<Text, Int>.of_pairs([("leave it blank", 0), (typed, earns)]),
    marking,
  )
}

type Asking = choose(Shape, fewest: Limit?, most: Limit?) | drop_down(is_required: Bool) | box

// A part whose choices, or whose listed answers, are its name with each Id after it.
data DrawnPart {
  asking: Asking,
  scorer: Scorer,
  worth: [Halves; 4],
  marking: Marking,
  correct: List<Id>,
}

type DrawnParts = List<DrawnPart> where 1 <= it.size <= 3

fn DrawnPart.shape(self) -> Shape {
  if @asking is :choose(shape, _, _) { shape } else { :single }
}

fn DrawnPart.right(self) -> [Id] {
  @correct.first_items(if @shape() == :single { 1 } else { 4 })
}

fn DrawnPart.scheme(self) -> Scheme {
  worth = @worth.map(halves => some(halves))
  Scheme { shape: @shape(), scorer: @scorer, correct: @right(), worth, marking: @marking }
}

fn DrawnPart.declaration(self, name: Str) -> Text {
  Sample {
    ..@marking.sample(),
    cardinality: @shape().name,
    base_type: if @asking is :box { "string" } else { "identifier" },
    correct: @right().map(id => "{name}{id.name}"),
    entries: Id.all.map(id => "mapKey='{name}{id.name}' mappedValue='{decimal(@worth[Int(id)])}'"),
  }.declaration(name)
}

fn DrawnPart.interaction(self, name: Str) -> Text {
  ids = Id.all.map(id => "{name}{id.name}")
  written = match @asking {
    :box => gap(name)
    :drop_down(is_required) => {
      choices = choices_xml("inlineChoiceInteraction", "required='{is_required}'", ids)
      "<p>{choices.replace("simpleChoice", "inlineChoice")}</p>"
    }
    :choose(shape, fewest, most) => {
      var limits = ""
      if fewest is some(count) { limits.add(" minChoices='{count}'") }
      if most is some(count) { limits.add(" maxChoices='{count}'") }
      choices_xml(
        if shape == :ordered { "orderInteraction" } else { "choiceInteraction" },
        limits,
        ids,
      )
    }
  }

  written.replace("RESPONSE", name)
}

// Returns what the part's rule adds for each answer, which is written as the report would write it.
fn DrawnPart.gains(self, name: Str) -> Map<Text, Int> {
  (fewest, most): (Int?, Int?) = match @asking {
    :choose(_, least, limit) => (least, limit)
    :drop_down(is_required) => (if is_required { 1 } else { 0 }, 1)
    :box => (0, 1)
  }

  var gains = Map<Text, Int>()
  if @asking is :box {
    gains[`"0"`] = if @scorer is :by_mapping { @marking.bound(@marking.default) } else { 0 }
  }

  scheme = @scheme()
  for answer in arrangements().filter(each => is_valid(@shape(), fewest, most, each.size)) {
    written = answer_text(@shape(), answer, name)
    is_typed = @asking is :box and not answer.is_empty()
    gains[if is_typed { "\"{written}\"" } else { written }] = scheme.earned(answer)
  }

  gains
}

test "a question with rules agrees with trying its parts' answers in every combination" (
  parts: DrawnParts,
  start: Halves?,
  marking: Marking,
) {
  numbers = "normalMaximum='{decimal(marking.maximum)}'{marking.thresholds()}"
  outcomes = outcome_xml("SCORE", numbers, start.map(halves => decimal(halves)) else "")
  var sample = Multipart { responses: [], outcomes, body: [], rules: [] }
  var gains = List<Map<Text, Int>>(), totals = Set.of([Int(start else 0)])
  for at, drawn in parts {
    name = "P{at}"
    sample.responses.insert(0, drawn.declaration(name))
    sample.body.push(drawn.interaction(name))
    match drawn.scorer {
      :by_match(halves) =>
        sample.rules.insert(at % 2 * sample.rules.size, match_rule(name, decimal(halves)))
      :by_mapping => sample.rules.push(mapping_rule(name))
      :nothing => {}
    }

    gains.push(drawn.gains(name))
    totals = Set.of(totals.keys().flat_map(total => gains[at].values().map(gain => total + gain)))
  }

  printed = report_of(sample.xml())
  if sample.rules.is_empty() or totals.is_empty() {
    expect not printed.starts_with("q.xml: SOUND") and not printed.contains("Best:")
    return
  }

  // The answers that are printed can be given, and earn the highest total.
  top = totals.keys().max() else panic("there are totals")
  answers = printed.lines().filter_map(line => line.strip_prefix("    Best:     "))
  expect answers.size == parts.size
  var earned = Int(start else 0)
  for at, line in answers {
    (answer, score) = line.cut_text(" (")
    gain = gains[at].get(answer) else panic("a student can give {answer}")
    expect (score else "").cut(' ').0 == decimal(gain)
    earned += gain
  }

  expect earned == top and printed.contains("  Total:    {decimal(top)} point")
  expect printed.contains("error: the declared maximum is out") == (top < marking.maximum)
  expect printed.contains("error: the pass mark is out")
    == (marking.pass_mark is some(mark) and top < mark)
  expect printed.contains("error: the declared minimum is out")
    == (marking.minimum is some(least) and top < least)
  expect printed.count("warning: no rule scores") == parts.count(drawn => drawn.scorer is :nothing)

  // Each part is judged as a giveaway by its own scores. The last one is declared on line 2.
  for at, drawn in parts {
    warning = "q.xml:{1 + parts.size - at}: warning:"
    own_top = gains[at].values().max() else panic("there are totals")
    ticking_all = gains[at].get(Id.all.map(id => "P{at}{id.name}").join(", "))
    expect printed.contains("{warning} ticking every choice")
      == (ticking_all == own_top and own_top > 0 and Id.all.any(id => not drawn.right().has(id)))
    expect printed.contains("{warning} this mapping gives the same points for any order")
      == (drawn.shape() == :ordered and drawn.scorer is :by_mapping)
  }
}
