// Judges one file: works out its marking key, and compares that with what the file declares.
import ./best { Best }
import ./declared
import ./findings { Findings }
import ./item { Item }
import ./outcomes { Maximum }
import ./points
import ./question { Question, can_give, earned }
import ./valid { is_supported, is_valid }

// The report prints a best answer only from one of these.
pub type Key { pub readonly item: Item, pub readonly best: Best }
  claim can_give(@item.question, @best.answer)
  claim @best.score == earned(@item.question, @best.answer)
  claim every other: List<Text> {
    if can_give(@item.question, other) { earned(@item.question, other) <= @best.score }
  }

pub fn Key.new(take marked: Item) -> Key {
  top = best.find(marked.question)
  Key { item: marked, best: top }
}

pub fn Key.is_out_of_reach(self, maximum: Maximum) -> Bool {
  claim result == every answer: List<Text> {
    if can_give(@item.question, answer) { earned(@item.question, answer) < maximum.points }
  }

  @best.score < maximum.points
}

pub type Verdict = sound | faulty | unchecked

pub data Review { key: Key?, found: Findings }

pub fn Review.verdict(self) -> Verdict {
  claim (result == :faulty) == any finding in @found.all { finding.severity == :error }
  claim (result == :sound)
    == (@key is not none and every finding in @found.all { finding.severity == :warning })

  if @found.has(:error) { return :faulty }
  if @found.has(:unchecked) or @key is none { :unchecked } else { :sound }
}

pub fn check(bytes: [u8]) -> Review {
  // No file crashes the run, apart from these two ways that are only tested. Nesting is limited to
  // 1,000 deep, and the search for an unlisted number can only overflow if a file lists them all.
  claim never panics except ["deep recursion", best.unlisted_text]

  // Students are never set a question, passed as sound, on which they can't get full marks.
  claim if result.verdict() == :sound {
    result.key is some(key) and every maximum in key.item.maximums {
      can_give(key.item.question, key.best.answer)
        and earned(key.item.question, key.best.answer) >= maximum.points
    }
  }

  // The key is for the question that the file declares.
  claim if result.key is some(key) {
    item.read_xml(bytes) returns root and key.item.is_read_from(root)
  }

  // A file is faulty if it declares a maximum that no answer earns.
  claim if result.key is some(key) and item.read_xml(bytes) returns root {
    every maximum in declared.maximums(root) {
      if key.best.score < maximum { result.verdict() == :faulty }
    }
  }

  // Students are never set a question, passed as sound, that all of them must fail.
  claim if result.verdict() == :sound {
    result.key is some(key)
      and item.read_xml(bytes) returns root
      and can_give(key.item.question, key.best.answer)
      and every threshold in declared.thresholds(root) {
        earned(key.item.question, key.best.answer) >= threshold
      }
  }

  // A file is faulty if it declares a pass mark or a minimum that no answer earns.
  claim if result.key is some(key) and item.read_xml(bytes) returns root {
    every threshold in declared.thresholds(root) {
      if key.best.score < threshold { result.verdict() == :faulty }
    }
  }

  // A sound file has no mistake in its elements, their attributes or their nesting.
  claim if result.verdict() == :sound { item.read_xml(bytes) returns root and is_valid(root) }

  // In a sound file, a student can give the correct answer, and each key of the mapping.
  claim if result.verdict() == :sound {
    result.key is some(key)
      and (key.item.question.correct.is_empty()
        or can_give(key.item.question, key.item.question.correct))
      and item.read_xml(bytes) returns root
      and key.item.has_usable_values(root)
  }

  // Whatever is outside the subset is reported as unchecked, and gets no key and no pass.
  claim if result.key is not none { item.read_xml(bytes) returns root and is_supported(root) }
  claim if item.read_xml(bytes) returns root and not is_supported(root) {
    result.found.has(:unchecked) and result.verdict() != :sound
  }

  // So is a maximum, a pass mark or a minimum on MAXSCORE.
  claim if item.read_xml(bytes) returns root and declared.has_number_on_maxscore(root) {
    result.found.has(:unchecked) and result.key is none and result.verdict() != :sound
  }

  var found = Findings {}
  parsed = item.parse(bytes, edit found) else return Review { key: none, found }
  key = Key.new(parsed)
  check_correct_answer(key, edit found)
  check_range(key, edit found)
  check_maximums(key, edit found)
  check_thresholds(key, edit found)
  Review { key, found }
}

fn check_maximums(key: Key, edit found: Findings) {
  claim found.keeps(old found)

  // An error is added for each maximum that's out of reach, and for no other.
  claim found.all.count(finding => finding.severity == :error)
    == (old found).all.count(finding => finding.severity == :error)
      + key.item.maximums.count(maximum => key.best.score < maximum.points)
  claim every maximum in key.item.maximums {
    if key.best.score < maximum.points { found.has(:error) }
  }

  top = points.show(key.best.score)
  for maximum in key.item.maximums {
    stated = "{maximum.source} is {points.show(maximum.points)}"
    if key.is_out_of_reach(maximum) {
      found.error(
        maximum.line,
        "the declared maximum is out of reach: {stated}, but the best possible score is {top}",
      )
    } else if key.best.score > maximum.points {
      found.warning(
        maximum.line,
        "a student can pass the declared maximum: {stated}, but the best possible score is {top}",
      )
    }
  }
}

fn check_thresholds(key: Key, edit found: Findings) {
  claim found.keeps(old found)

  // An error is added for each threshold that's out of reach, and for no other.
  claim found.all.count(finding => finding.severity == :error)
    == (old found).all.count(finding => finding.severity == :error)
      + key.item.thresholds.count(threshold => key.best.score < threshold.points)
  claim every threshold in key.item.thresholds {
    if key.best.score < threshold.points { found.has(:error) }
  }

  top = points.show(key.best.score)
  for threshold in key.item.thresholds {
    if key.best.score < threshold.points {
      stated = "{threshold.kind.attribute} is {points.show(threshold.points)}"
      found.error(
        threshold.line,
        "{threshold.kind.title} is out of reach: {stated}, but the best possible score is {top}",
      )
    }
  }
}

// Each value has been checked by itself already, which leaves their number and their score.
fn check_correct_answer(key: Key, edit found: Findings) {
  claim found.keeps(old found)
  claim if not found.has(:error) and not key.item.question.correct.is_empty() {
    (fewest, most) = key.item.question.size_limits()
    fewest <= key.item.question.correct.size <= most
  }

  asked = key.item.question
  size = asked.correct.size
  if size == 0 { return }

  (fewest, most) = asked.size_limits()
  has = "the correct answer has {size.with_noun("value", "values")}"
  if size > most {
    found.error(key.item.correct_line, "{has}, but a student can give at most {most}")
  } else if size < fewest {
    found.error(key.item.correct_line, "{has}, but a student has to give at least {fewest}")
  } else if asked.allows(asked.correct) and asked.score(asked.correct) < key.best.score {
    earns = points.show_with_unit(asked.score(asked.correct))
    found.warning(
      key.item.correct_line,
      "the correct answer earns {earns}, but another earns {points.show(key.best.score)}",
    )
  }
}

// With no declared maximum, a mapping's own numbers are the only hint of what was meant.
fn check_range(key: Key, edit found: Findings) {
  claim found.keeps(old found)

  if not key.item.maximums.is_empty() { return }
  :map_response(mapping) = key.item.question.scoring else return

  top = points.show(key.best.score)
  if key.best.score <= 0 {
    found.warning(
      key.item.mapping_line,
      "no answer gains any points: the best possible score is {top}",
    )
  } else if mapping.upper is some(upper) and key.best.score < upper {
    found.warning(
      key.item.mapping_line,
      "upperBound is {points.show(upper)}, but the best possible score is {top}",
    )
  }
}
