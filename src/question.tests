import ./points { one_point }

fn pick(cardinality: Cardinality, fewest: Size, most: Size, take scoring: Scoring) -> Question {
  choices = Choices { ids: ["A", "B", "C"], fewest, most }
  Question { cardinality, input: :choices(choices), correct: ["A", "B"], scoring }
}

test "an answer has to keep to the choices and their limits" {
  question = pick(:multiple, 1, 2, :match_correct(one_point))
  expect question.allows(["C"]) and question.allows(["B", "A"])
  expect not question.allows([])
  expect not question.allows(["A", "B", "C"])
  expect not question.allows(["A", "A"])
  expect not question.allows(["D"])
}

test "single cardinality holds one value, whatever the limit on choices" {
  question = pick(:single, 0, 3, :match_correct(one_point))
  expect question.allows([]) and question.allows(["A"])
  expect not question.allows(["A", "B"])
}

test "a box takes one line of text, or a 32-bit integer" {
  expect BoxType.string.accepts(each("York", " ", "Łódź"))
  expect not BoxType.string.accepts(each("", "two\nlines"))
  expect BoxType.integer.accepts(each("0", "-7", "2147483647"))
  expect not BoxType.integer.accepts(each("", "07", "1.0", "2147483648"))
  expect canonical_integer("+007") == "7"
}

test "order matters only to an ordered response" {
  expect pick(:multiple, 0, 3, :match_correct(one_point)).score(["B", "A"]) == one_point
  expect pick(:ordered, 0, 3, :match_correct(one_point)).score(["B", "A"]) == 0
  expect pick(:ordered, 0, 3, :match_correct(one_point)).score(["A", "B"]) == one_point
  expect pick(:multiple, 0, 3, :match_correct(one_point)).score(["A"]) == 0
}

test "a correct answer earns the points that it's given, or none if it's unscored" {
  expect pick(:multiple, 0, 3, :match_correct(25)).score(["B", "A"]) == 25
  expect pick(:multiple, 0, 3, :match_correct(25)).score(["B"]) == 0
  expect pick(:multiple, 0, 3, :unscored).score(["B", "A"]) == 0
}

test "a mapping adds up points and defaults, and then applies its bounds" {
  by_key = Map<Text, Points>.of_pairs([("A", 5), ("B", 3)])
  question =
    pick(:multiple, 0, 3, :map_response(Mapping { by_key, default: -2, lower: 1, upper: 7 }))
  expect question.score(["A", "C"]) == 3
  expect question.score(["A", "B"]) == 7
  expect question.score(["A", "B", "C"]) == 6
  expect question.score(["C"]) == 1
  expect question.score([]) == 0  // A blank answer isn't raised to the lower bound.
}

test "only the keys that say so ignore case" {
  mapping = Mapping {
    by_key: Map.of_pairs([("Évora", 2), ("York", 1)]),
    any_case: Map.of_pairs([("évora", "Évora")]),
    default: -1,
  }

  expect mapping.points_for(each("Évora", "évora", "ÉVORA")) == 2
  expect mapping.points_for("York") == 1
  expect mapping.points_for(each("york", "Evora")) == -1
}
