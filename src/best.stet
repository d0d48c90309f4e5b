// Finds the best answer that a student could really give, without trying them all.
import ./points { Score }
import ./question { BoxType, Choices, Mapping, Question, can_give, earned, worth }

pub data Best { answer: List<Text>, score: Score }

// No score is further from 0 than this, since a set of choices has fewer than 2^32.
pub const largest_score: Score = ((1 << 32) - 1) * (1 << 63)

pub fn find(question: Question) -> Best {
  claim can_give(question, result.answer)
  claim result.score == earned(question, result.answer)
  claim -largest_score <= result.score <= largest_score
  claim every other: List<Text> {
    if can_give(question, other) { earned(question, other) <= result.score }
  }

  var answer = best_attempt(question)

  // A blank scores 0 whatever the bounds, so it beats an attempt that loses points.
  if question.score(answer) < 0 and question.allows([]) { answer = [] }

  // The author's own answer is the clearest one to print, if nothing beats it.
  if question.allows(question.correct)
      and not question.correct.is_empty()
      and question.score(question.correct) >= question.score(answer) {
    answer = question.correct
  }

  score = question.score(answer)
  Best { answer, score }
}

// Returns the best answer that isn't blank.
fn best_attempt(question: Question) -> List<Text> {
  claim can_give(question, result)
  claim every other: List<Text> {
    if other.size > 0 and can_give(question, other) {
      earned(question, other) <= earned(question, result)
    }
  }

  match question.scoring {
    :match_correct(_) | :unscored => {
      if question.allows(question.correct) { question.correct } else { any_attempt(question) }
    }
    // Bounds never turn a larger total into a smaller score, so the largest total is the best.
    :map_response(mapping) => match question.input {
      :choices(choices) => {
        (fewest, most) = question.size_limits()
        best_choices(mapping, choices.ids, max(fewest, 1), most)
      }
      :box(box) => [best_text(mapping, box)]
    }
  }
}

fn any_attempt(question: Question) -> List<Text> {
  claim can_give(question, result)

  match question.input {
    :choices(choices) => copy choices.ids[..max(choices.fewest, 1)]
    :box(box) => [unlisted_text(Mapping {}, box)]
  }
}

spec fn total(mapping: Mapping, values: [Text]) -> Int {
  values.sum(value => worth(mapping, value))
}

spec fn is_selection(values: [Text], ids: [Text]) -> Bool {
  values.all_distinct(value => value) and every value in values { ids.has(value) }
}

// Takes the choices from the most valuable down: as many as it must, and then any that gain points.
fn best_choices(mapping: Mapping, ids: [Text], fewest: Size, most: Size) -> List<Text> {
  proved require 1 <= fewest <= most <= ids.size and ids.all_distinct(id => id)
  claim fewest <= result.size <= most and is_selection(result, ids)
  claim every other: List<Text> {
    if fewest <= other.size <= most and is_selection(other, ids) {
      total(mapping, other) <= total(mapping, result)
    }
  }

  ranked = ids.sorted_by(id => -Score(mapping.points_for(id)))
  var count = fewest
  while count < most and mapping.points_for(ranked[count]) > 0 {
    invariant fewest <= count <= most
    invariant count == fewest or worth(mapping, ranked[count - 1]) > 0

    count += 1
  }

  prove every other: List<Text> {
    if fewest <= other.size <= most and is_selection(other, ids) {
      total(mapping, other) <= total(mapping, ranked[..count])
    }
  } by {
    top_is_best(mapping, ranked, count, other)
  }

  copy ranked[..count]
}

// Whatever is typed earns the points of some key, or else the default.
fn best_text(mapping: Mapping, box: BoxType) -> Text {
  proved require every key, _ in mapping.by_key { box.accepts(key) }
  claim box.accepts(result)
  claim every other: Text { worth(mapping, other) <= worth(mapping, result) }

  // Looking up the best key's points each time would take too long if that key is huge.
  var best = unlisted_text(mapping, box), top = mapping.default
  for key, points in mapping.by_key {
    invariant box.accepts(best) and worth(mapping, best) == top and top >= mapping.default
    invariant every seen, earns in mapping.by_key {
      _rest.has(seen) or earns <= worth(mapping, best)
    }

    if points > top {
      best = key
      top = points
    }
  }

  best
}

// Returns something to type that earns the default. Either kind of box takes a number, and a
// mapping can't list them all.
fn unlisted_text(mapping: Mapping, box: BoxType) -> Text {
  claim box.accepts(result) and mapping.listed_points(result) is none

  var number = 0
  loop {
    text = "{number}"
    if box.accepts(text) and mapping.listed_points(text) is none { return text }
    number += 1
  }
}

// The first `count` of the ranked choices can't be beaten by a selection of the same size, by a
// smaller one if they all gain points, or by a larger one if none of the rest do.
proof fn top_is_best(mapping: Mapping, ranked: [Text], count: Int, other: [Text]) {
  require 1 <= count <= ranked.size and is_selection(other, ranked)
  require every i in 0..ranked.size {
    every j in 0..i { worth(mapping, ranked[j]) >= worth(mapping, ranked[i]) }
  }

  require other.size >= count or worth(mapping, ranked[count - 1]) > 0
  require other.size <= count or (count < ranked.size and worth(mapping, ranked[count]) <= 0)
  claim total(mapping, other) <= total(mapping, ranked[..count])

  cutoff = worth(mapping, ranked[if other.size > count { count } else { count - 1 }])
  exchange(mapping, ranked[..count], other, cutoff)
}

// If `top` has only values that are worth at least the cutoff, and `other` has none worth more
// outside it, then `top` is at least as far above the cutoff in all.
proof fn exchange(mapping: Mapping, top: [Text], other: [Text], cutoff: Int) {
  require other.all_distinct(value => value)
  require every value in top { worth(mapping, value) >= cutoff }
  require every value in other { top.has(value) or worth(mapping, value) <= cutoff }
  claim total(mapping, other) - cutoff * other.size <= total(mapping, top) - cutoff * top.size
  decreases other.size

  if other.last() is some(last) {
    rest = other[..other.size - 1]
    if top.find(last) is some(at) {
      exchange(mapping, top.without(at), rest, cutoff)
    } else {
      exchange(mapping, top, rest, cutoff)
    }
  }
}
