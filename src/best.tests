import ./points { Points, one_point }
import ./question { Cardinality, Scoring }

fn mapped(entries: [(Text, Points)]) -> Mapping { Mapping { by_key: Map.of_pairs(entries) } }

fn pick(cardinality: Cardinality, fewest: Size, most: Size, take mapping: Mapping) -> Question {
  choices = Choices { ids: ["A", "B", "C", "D"], fewest, most }
  Question { cardinality, input: :choices(choices), correct: [], scoring: :map_response(mapping) }
}

fn typed(take mapping: Mapping) -> Question {
  Question {
    cardinality: :single,
    input: :box(:string),
    correct: [],
    scoring: :map_response(mapping),
  }
}

test "takes the best choices that the limits allow" {
  mapping = mapped([("A", 1), ("B", 3), ("C", 2), ("D", -4)])
  expect find(pick(:multiple, 0, 4, mapping)) == Best { answer: ["B", "C", "A"], score: 6 }
  expect find(pick(:multiple, 0, 2, mapping)) == Best { answer: ["B", "C"], score: 5 }
  expect find(pick(:single, 0, 4, mapping)) == Best { answer: ["B"], score: 3 }
  expect find(pick(:ordered, 4, 4, mapping)) == Best { answer: ["B", "C", "A", "D"], score: 2 }
  expect find(pick(:multiple, 0, 4, Mapping { ..mapping, upper: 4 })).score == 4
}

test "when every choice loses points" {
  losing = Mapping { default: -1 }
  expect find(pick(:multiple, 0, 4, losing)) == Best { answer: [], score: 0 }
  expect find(pick(:multiple, 2, 4, losing)) == Best { answer: ["A", "B"], score: -2 }
  expect find(pick(:multiple, 0, 4, Mapping { ..losing, lower: 1 }))
    == Best { answer: ["A"], score: 1 }
}

test "a key that names no choice earns nothing" {
  expect find(pick(:multiple, 0, 4, mapped([("A", 1), ("Z", 9)]))).score == 1
}

test "a text box earns its best key, or the default for anything else" {
  mapping = mapped([("0", 1), ("1", 2)])
  expect find(typed(mapping)) == Best { answer: ["1"], score: 2 }
  expect find(typed(Mapping { ..mapping, default: 3 })) == Best { answer: ["2"], score: 3 }
}

test "a correct answer that can't be given earns nothing" {
  question = Question { ..pick(:multiple, 0, 2, Mapping {}), scoring: :match_correct(one_point) }
  expect find(Question { ..question, correct: ["D", "B"] })
    == Best { answer: ["D", "B"], score: one_point }
  expect find(Question { ..question, correct: ["A", "B", "C"] }).score == 0
  expect find(Question { ..question, correct: ["A", "A"] }).score == 0
  expect find(Question { ..question, correct: ["Z"] }).score == 0
}

test "the author's answer wins a tie" {
  question = pick(:single, 0, 1, mapped([("A", 1), ("C", 1)]))
  expect find(Question { ..question, correct: ["C"] }).answer == ["C"]
}

test "an unscored question's best answer is its correct one, if that can be given" {
  question = Question { ..pick(:single, 1, 1, Mapping {}), scoring: :unscored }
  expect find(Question { ..question, correct: ["C"] }) == Best { answer: ["C"], score: 0 }
  expect find(Question { ..question, correct: ["Z"] }) == Best { answer: ["A"], score: 0 }
}

test "the largest points don't overflow" {
  extreme = each(Int.max_value(), Int.min_value())
  expect find(pick(:ordered, 4, 4, Mapping { default: extreme })).score == 4 * Score(extreme)
}
