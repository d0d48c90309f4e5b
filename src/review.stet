// Judges one file: works out its marking key, and compares that with what the file declares.
import ./best { Best }
import ./declared
import ./findings { Findings }
import ./item { Item }
import ./outcomes { Maximum }
import ./part { Part }
import ./points { Score }
import ./question { Question, can_give, earned }
import ./valid { is_supported, is_valid }

// The report prints best answers only from one of these. `bests` has one for each part.
pub type Key { pub readonly item: Item, pub readonly bests: List<Best>, pub readonly total: Score }
  claim @bests.size == @item.parts.size
  claim every at, each in @item.parts { is_best(@bests[at], each.question) }
  claim @item.can_give(answers_of(@bests))
  claim @total == @item.earned(answers_of(@bests))
  claim every other: List<List<Text>> {
    if @item.can_give(other) { @item.earned(other) <= @total }
  }

spec fn is_best(top: Best, asked: Question) -> Bool {
  can_give(asked, top.answer)
    and top.score == earned(asked, top.answer)
    and every other: List<Text> {
      if can_give(asked, other) { earned(asked, other) <= top.score }
    }
}

spec fn answers_of(bests: [Best]) -> List<List<Text>> { bests.map(top => top.answer) }

// No answer limits another part's, so the best total comes from each part's own best.
pub fn Key.new(take marked: Item) -> Key {
  proved require marked.parts.size < 1 << 32  // So the total can't overflow.
  claim never panics except [best.unlisted_text]
  claim identical(result.item, marked)

  var bests = List<Best>(), total: Score = marked.start
  for at, each in marked.parts {
    invariant total == marked.start + bests.sum(top => top.score)
    invariant -at * best.largest_score <= total - marked.start <= at * best.largest_score

    top = best.find(each.question)
    total += top.score
    bests.push(top)
  }

  proof bests_add_up(marked.parts, bests)
  prove every other: List<List<Text>> {
    if marked.can_give(other) { marked.earned(other) <= total }
  } by {
    bests_are_unbeaten(marked.parts, bests, other)
  }

  Key { item: marked, bests, total }
}

proof fn bests_add_up(parts: [Part], bests: [Best]) {
  require bests.size == parts.size and every at, top in bests { is_best(top, parts[at].question) }
  claim item.earned_by_parts(parts, answers_of(bests)) == bests.sum(top => top.score)
}

proof fn bests_are_unbeaten(parts: [Part], bests: [Best], other: [List<Text>]) {
  require bests.size == parts.size and every at, top in bests { is_best(top, parts[at].question) }
  require other.size == parts.size
    and every at, each in parts { can_give(each.question, other[at]) }
  claim item.earned_by_parts(parts, other) <= bests.sum(top => top.score)
}

pub fn Key.is_out_of_reach(self, maximum: Maximum) -> Bool {
  claim result == every answers: List<List<Text>> {
    if @item.can_give(answers) { @item.earned(answers) < maximum.points }
  }

  @total < maximum.points
}

pub type Verdict = sound | faulty | unchecked

pub data Review { key: Key?, found: Findings }

pub fn Review.verdict(self) -> Verdict {
  claim (result == :faulty) == any finding in @found.all { finding.severity == :error }
  claim (result == :sound)
    == (@key is not none and every finding in @found.all { finding.severity == :warning })

  if @found.has(:error) { return :faulty }
  if @found.has(:unchecked) or @key is none { :unchecked } else { :sound }
}

pub fn check(bytes: [u8]) -> Review {
  // No file crashes the run, apart from these two ways that are only tested. Nesting is limited to
  // 1,000 deep, and the search for an unlisted number can only overflow if a file lists them all.
  claim never panics except ["deep recursion", best.unlisted_text]

  // Students are never set a question, passed as sound, on which they can't get full marks.
  claim if result.verdict() == :sound {
    result.key is some(key) and every maximum in key.item.maximums {
      key.item.can_give(answers_of(key.bests))
        and key.item.earned(answers_of(key.bests)) >= maximum.points
    }
  }

  // The key is for the question that the file declares.
  claim if result.key is some(key) {
    item.read_xml(bytes) returns root and key.item.is_read_from(root)
  }

  // A file is faulty if it declares a maximum that no answer earns.
  claim if result.key is some(key) and item.read_xml(bytes) returns root {
    every maximum in declared.maximums(root) {
      if key.total < maximum { result.verdict() == :faulty }
    }
  }

  // Students are never set a question, passed as sound, that all of them must fail.
  claim if result.verdict() == :sound {
    result.key is some(key)
      and item.read_xml(bytes) returns root
      and key.item.can_give(answers_of(key.bests))
      and every threshold in declared.thresholds(root) {
        key.item.earned(answers_of(key.bests)) >= threshold
      }
  }

  // A file is faulty if it declares a pass mark or a minimum that no answer earns.
  claim if result.key is some(key) and item.read_xml(bytes) returns root {
    every threshold in declared.thresholds(root) {
      if key.total < threshold { result.verdict() == :faulty }
    }
  }

  // A sound file has no mistake in its elements, their attributes or their nesting.
  claim if result.verdict() == :sound { item.read_xml(bytes) returns root and is_valid(root) }

  // In a sound file, a student can give each correct answer, and each key of each mapping.
  claim if result.verdict() == :sound {
    result.key is some(key)
      and (every each in key.item.parts {
        each.question.correct.is_empty() or can_give(each.question, each.question.correct)
      })
      and item.read_xml(bytes) returns root
      and part.have_usable_values(key.item.parts, root)
  }

  // That leaves out no mapping, since each of a sound file's is complete.
  claim if result.verdict() == :sound and item.read_xml(bytes) returns root {
    every response in declared.children(root, "responseDeclaration") {
      declared.has_complete_mapping(response)
    }
  }

  // Whatever is outside the subset is reported as unchecked, and gets no key and no pass.
  claim if result.key is not none { item.read_xml(bytes) returns root and is_supported(root) }
  claim if item.read_xml(bytes) returns root and not is_supported(root) {
    result.found.has(:unchecked) and result.verdict() != :sound
  }

  // So is a maximum, a pass mark or a minimum on MAXSCORE.
  claim if item.read_xml(bytes) returns root and declared.has_number_on_maxscore(root) {
    result.found.has(:unchecked) and result.key is none and result.verdict() != :sound
  }

  // So is a rule outside the two forms, a second rule for a response, or a rule beside a template.
  claim if item.read_xml(bytes) returns root and not declared.has_supported_rules(root) {
    result.found.has(:unchecked) and result.key is none and result.verdict() != :sound
  }

  // So is an interaction inside a rubric, which a student may never be shown.
  claim if item.read_xml(bytes) returns root and declared.has_interaction_in_rubric(root) {
    result.found.has(:unchecked) and result.key is none and result.verdict() != :sound
  }

  var found = Findings {}
  parsed = item.parse(bytes, edit found) else return Review { key: none, found }
  key = Key.new(parsed)
  check_parts(key, edit found)
  check_maximums(key, edit found)
  check_thresholds(key, edit found)
  Review { key, found }
}

fn check_maximums(key: Key, edit found: Findings) {
  claim found.keeps(old found)

  // An error is added for each maximum that's out of reach, and for no other.
  claim found.all.count(finding => finding.severity == :error)
    == (old found).all.count(finding => finding.severity == :error)
      + key.item.maximums.count(maximum => key.total < maximum.points)
  claim every maximum in key.item.maximums {
    if key.total < maximum.points { found.has(:error) }
  }

  top = points.show(key.total)
  for maximum in key.item.maximums {
    stated = "{maximum.source} is {points.show(maximum.points)}"
    if key.is_out_of_reach(maximum) {
      found.error(
        maximum.line,
        "the declared maximum is out of reach: {stated}, but the best possible score is {top}",
      )
    } else if key.total > maximum.points {
      found.warning(
        maximum.line,
        "a student can pass the declared maximum: {stated}, but the best possible score is {top}",
      )
    }
  }
}

fn check_thresholds(key: Key, edit found: Findings) {
  claim found.keeps(old found)

  // An error is added for each threshold that's out of reach, and for no other.
  claim found.all.count(finding => finding.severity == :error)
    == (old found).all.count(finding => finding.severity == :error)
      + key.item.thresholds.count(threshold => key.total < threshold.points)
  claim every threshold in key.item.thresholds {
    if key.total < threshold.points { found.has(:error) }
  }

  top = points.show(key.total)
  for threshold in key.item.thresholds {
    if key.total < threshold.points {
      stated = "{threshold.kind.attribute} is {points.show(threshold.points)}"
      found.error(
        threshold.line,
        "{threshold.kind.title} is out of reach: {stated}, but the best possible score is {top}",
      )
    }
  }
}

fn check_parts(key: Key, edit found: Findings) {
  claim found.keeps(old found)
  claim if not found.has(:error) {
    every each in key.item.parts { fits_limits(each.question) }
  }

  for at, each in key.item.parts {
    check_correct_answer(each, key.bests[at].score, edit found)
    if key.item.maximums.is_empty() { check_range(each, key.bests[at].score, edit found) }
    check_order_matters(each, edit found)
    check_ticking_all(each, key.bests[at], edit found)
  }
}

// Whether any correct answer has as many values as a student can give.
spec fn fits_limits(asked: Question) -> Bool {
  (fewest, most) = asked.size_limits()
  asked.correct.is_empty() or fewest <= asked.correct.size <= most
}

// Each value has been checked by itself already, which leaves their number and their score.
fn check_correct_answer(checked: Part, best_score: Score, edit found: Findings) {
  claim found.keeps(old found)
  claim if not found.has(:error) { fits_limits(checked.question) }

  asked = checked.question
  size = asked.correct.size
  if size == 0 { return }

  (fewest, most) = asked.size_limits()
  has = "the correct answer has {size.with_noun("value", "values")}"
  if size > most {
    found.error(checked.correct_line, "{has}, but a student can give at most {most}")
  } else if size < fewest {
    found.error(checked.correct_line, "{has}, but a student has to give at least {fewest}")
  } else if asked.allows(asked.correct) and asked.score(asked.correct) < best_score {
    earns = points.show_with_unit(asked.score(asked.correct))
    found.warning(
      checked.correct_line,
      "the correct answer earns {earns}, but another earns {points.show(best_score)}",
    )
  }
}

// With no declared maximum, a mapping's own numbers are the only hint of what was meant.
fn check_range(checked: Part, best_score: Score, edit found: Findings) {
  claim found.keeps(old found)

  :map_response(mapping) = checked.question.scoring else return

  top = points.show(best_score)
  if best_score <= 0 {
    found.warning(
      checked.mapping_line,
      "no answer gains any points: the best possible score is {top}",
    )
  } else if mapping.upper is some(upper) and best_score < upper {
    found.warning(
      checked.mapping_line,
      "upperBound is {points.show(upper)}, but the best possible score is {top}",
    )
  }
}

fn check_order_matters(checked: Part, edit found: Findings) {
  asked = checked.question
  :choices(choices) = asked.input else return
  if asked.cardinality == :ordered and asked.scoring is :map_response(_) and choices.ids.size >= 2 {
    found.warning(checked.mapping_line, "this mapping gives the same points for any order")
  }
}

// Whether a student may tick all of two or more choices, which gains points and can't be beaten,
// although the correct answer leaves one out.
spec fn rewards_ticking_all(asked: Question) -> Bool {
  :choices(choices) = asked.input else return false
  asked.cardinality != :ordered
    and choices.ids.size >= 2
    and can_give(asked, choices.ids)
    and earned(asked, choices.ids) > 0
    and (every other: List<Text> {
      if can_give(asked, other) { earned(asked, other) <= earned(asked, choices.ids) }
    })
    and any id in choices.ids { not asked.correct.has(id) }
}

fn check_ticking_all(checked: Part, top: Best, edit found: Findings) {
  proved require is_best(top, checked.question)
  claim found.keeps(old found)
  claim (found.all.size > (old found).all.size) == rewards_ticking_all(checked.question)

  asked = checked.question
  :choices(choices) = asked.input else return
  if asked.cardinality == :ordered or choices.ids.size < 2 or top.score <= 0 { return }
  if not asked.allows(choices.ids) or asked.score(choices.ids) < top.score { return }

  // That leaves only a mapping, since no other scoring rewards an answer that isn't correct.
  right = Set.of(asked.correct)
  if choices.ids.all(id => right.has(id)) { return }
  found.warning(
    checked.mapping_line,
    "ticking every choice earns the best score, {points.show_with_unit(top.score)}",
  )
}
