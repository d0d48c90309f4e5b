// What a question means once its XML is out of the way: which answers a student can give, and what
// each one earns. An answer is a list of values, and is empty if the question is left blank.
import unicode
import ./points { Points, Score }

pub type Cardinality = single | multiple | ordered

// What a text box accepts.
pub type BoxType = string | integer

// A student picks from `fewest` to `most` different ids.
pub data Choices { ids: List<Text>, fewest: Size, most: Size }
  where fewest <= most and 1 <= most <= ids.size and are_distinct(ids)

pub type Input = choices(Choices) | box(BoxType)

pub data Mapping {
  by_key: Map<Text, Points> = Map(),
  // The keys that ignore case, each under its case-folded spelling.
  any_case: Map<Text, Text> = Map(),
  default: Points = 0,
  lower: Points? = none,
  upper: Points? = none,
}

// The points for a correct answer.
pub type Award = Points where it > 0

// How a response is scored. The first two are named for QTI's standard templates.
pub type Scoring = match_correct(Award) | map_response(Mapping) | unscored

pub data Question {
  cardinality: Cardinality,
  input: Input,
  correct: List<Text>,  // This is empty if the file declares no correct answer.
  scoring: Scoring,
} where can_be_answered(cardinality, input) and has_typable_keys(input, scoring)

// Whether the cardinality has room for as many choices as a student must make.
pub fn can_be_answered(cardinality: Cardinality, input: Input) -> Bool {
  not (cardinality == :single and input is :choices(choices) and choices.fewest > 1)
}

// A key that can't be typed earns nothing, so a text box's mapping leaves it out.
fn has_typable_keys(input: Input, scoring: Scoring) -> Bool {
  :box(box) = input else return true
  :map_response(mapping) = scoring else return true
  mapping.by_key.all((key, _) => box.accepts(key))
}

pub fn are_distinct(values: [Text]) -> Bool {
  claim result == values.all_distinct(value => value)

  Set.of(values).size == values.size
}

// Returns the one spelling of an integer that answers use, or none if it isn't in QTI's 32 bits.
pub fn canonical_integer(text: Str) -> Text? {
  number = try i32.of(try text.to_int())
  "{number}"
}

// QTI reads an empty box as no answer at all, and a box holds a single line.
pub fn BoxType.accepts(self, value: Str) -> Bool {
  // No answer runs over two lines, by any of the characters that Unicode says must end one.
  claim if self == :string and result {
    every char in value.chars.remaining() { Int(char) is not 0x0A..=0x0D | 0x85 | 0x2028 | 0x2029 }
  }

  // Any other text can be typed, unless it's empty or has a control character.
  claim if self == :string {
    result
      == (value.size > 0 and every char in value.chars.remaining() {
        Int(char) is not 0..=0x1F | 0x7F..=0x9F | 0x2028 | 0x2029
      })
  }

  match self {
    :string => not value.is_empty() and value.chars.all(char => can_type(char))
    :integer => canonical_integer(value) is some(canonical) and canonical == value
  }
}

// Whether it's neither a control character, nor the line or the paragraph separator.
fn can_type(char: Char) -> Bool { Int(char) is 0x20..=0x7E | 0xA0..=0x2027 | 0x202A..=0x10FFFF }

// Returns the points of the entry that covers the value, if one does.
pub fn Mapping.listed_points(self, value: Str) -> Points? {
  claim (result else @default) == worth(self, value)

  if @by_key.get(value) is some(points) { return points }
  key = try @any_case.get(unicode.fold_simple(value))
  try @by_key.get(key)
}

pub fn Mapping.points_for(self, value: Str) -> Points {
  claim result == worth(self, value)

  @listed_points(value) else @default
}

// What one value adds to the total.
pub spec fn worth(mapping: Mapping, value: Str) -> Int {
  if mapping.by_key.get(value) is some(points) { return points }
  folded = unicode.folded(value)
  entry = mapping.any_case.entry_list().first_where(entry => entry.key.bytes == folded)
    else return mapping.default
  mapping.by_key.get(entry.value) else mapping.default
}

// Whether a student could submit this answer.
pub spec fn can_give(question: Question, answer: [Text]) -> Bool {
  if question.cardinality == :single and answer.size > 1 { return false }

  match question.input {
    :choices(choices) => choices.fewest <= answer.size <= choices.most
      and answer.all_distinct(value => value)
      and every value in answer { choices.ids.has(value) }
    :box(box) => answer.size <= 1 and every value in answer { box.accepts(value) }
  }
}

// What's awarded for an answer that a student could submit.
pub spec fn earned(question: Question, answer: [Text]) -> Int {
  if answer.size == 0 { return 0 }

  match question.scoring {
    :match_correct(points) => {
      is_right = if question.cardinality == :ordered {
        answer == question.correct
      } else {
        is_permutation(answer, question.correct)
      }

      if is_right { points } else { 0 }
    }
    :map_response(mapping) => bounded(mapping, answer.sum(value => worth(mapping, value)))
    :unscored => 0
  }
}

pub spec fn bounded(mapping: Mapping, total: Int) -> Int {
  raised = if mapping.lower is some(lower) { max(total, lower) } else { total }
  if mapping.upper is some(upper) { min(raised, upper) } else { raised }
}

// Returns the fewest and the most values that an answer can have.
pub fn Question.size_limits(self) -> (Size, Size) {
  :choices(choices) = @input else return (0, 1)
  (choices.fewest, if @cardinality == :single { 1 } else { choices.most })
}

pub fn Question.allows(self, answer: [Text]) -> Bool {
  claim result == can_give(self, answer)

  if @cardinality == :single and answer.size > 1 { return false }

  match @input {
    :choices(choices) => {
      offered = Set.of(choices.ids)
      choices.fewest <= answer.size <= choices.most
        and are_distinct(answer)
        and answer.all(value => offered.has(value))
    }
    :box(box) => answer.size <= 1 and answer.all(value => box.accepts(value))
  }
}

// Scores an answer that the question allows, and so one in which no value is repeated.
pub fn Question.score(self, answer: [Text]) -> Score {
  claim result == earned(self, answer)

  if answer.is_empty() { return 0 }

  match @scoring {
    :match_correct(points) => if @is_correct(answer) { points } else { 0 }
    :map_response(mapping) => {
      var total: Score = 0
      for value in answer { total += mapping.points_for(value) }
      if mapping.lower is some(lower) and total < lower { total = lower }
      if mapping.upper is some(upper) and total > upper { total = upper }
      total
    }
    :unscored => 0
  }
}

fn Question.is_correct(self, answer: [Text]) -> Bool {
  if @cardinality == :ordered { answer == @correct } else { answer.sorted() == @correct.sorted() }
}
