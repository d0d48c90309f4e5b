// Writes what was found in a file, and its marking key, for a person to read.
import unicode
import ./best { Best }
import ./findings { Finding, is_hidden, quoted }
import ./outcomes { Maximum }
import ./part { Part }
import ./points { in_decimal, with_unit }
import ./question { Cardinality, Mapping, Question }
import ./review { Key, Review }

const column_width = 48

// Which characters are spelled out. Those that are unsafe to print always are.
type Spelling =
  | prose  // A title or a choice's wording may need joiners and no-break spaces to read well.
  | exact  // In a value or a finding, a hidden character would mislead.

// A value as the key writes it. Only a typed string is quoted, since only it can have spaces.
spec fn written_value(asked: Question, value: Str) -> [u8] {
  spelled_out(if asked.input is :box(:string) { quoted(value) } else { value }, :exact)
}

spec fn written_answer(asked: Question, answer: [Text]) -> [u8] {
  if answer.size == 0 { return "leave it blank" }
  answer
    .map(value => written_value(asked, value))
    .join(if asked.cardinality == :ordered { " then " } else { ", " })
}

spec fn best_line(marked: Part, top: Best) -> [u8] {
  opaque
  "Best:     " + written_answer(marked.question, top.answer) + " (" + with_unit(top.score) + ")"
}

spec fn rubric_line(wording: Str) -> [u8] {
  opaque
  "Rubric:   " + wording
}

spec fn total_line(key: Key) -> [u8] {
  opaque
  "Total:    " + with_unit(key.total)
}

spec fn written_maximum(maximum: Maximum, best: Int) -> [u8] {
  in_decimal(maximum.points)
    + " ("
    + maximum.source
    + if best < maximum.points { ", OUT OF REACH)" } else { ")" }
}

spec fn maximum_line(key: Key) -> [u8] {
  written = key.item.maximums.map(maximum => written_maximum(maximum, key.total))
  "Maximum:  " + if written.size == 0 { "none declared" } else { written.join(", ") }
}

spec fn finding_line(name: Str, finding: Finding) -> [u8] {
  "{name}:{finding.line}: {finding.severity.name}: " + spelled_out(finding.message, :exact)
}

spec fn spelled_out(line: Str, spelling: Spelling) -> [u8] {
  line.chars.remaining().flat_map(char => written_char(char, spelling))
}

spec fn written_char(char: Char, spelling: Spelling) -> [u8] {
  is_plain = not char.is_unsafe_to_print() and (spelling == :prose or not is_hidden(char))
  if is_plain { "{char}" } else { "\\u\{{Int(char).hex(1)}}" }
}

pub fn for_file(name: Str, checked: Review) -> Text {
  claim never panics
  claim result == all_lines(name, checked).map(line => spelled_out(line, :prose) + "\n").join("")

  all_lines(name, checked).map(line => printable(line, :prose) + "\n").join("")
}

// Each line about the file begins with its name, and those of the key are indented under them.
fn all_lines(name: Str, checked: Review) -> List<Text> {
  // It begins with the verdict, and has each finding with its file and line.
  claim result.first()
    == name + match checked.verdict() {
      :sound => ": SOUND"
      :faulty => ": FAULTY"
      :unchecked => ": UNCHECKED"
    }

  claim every finding in checked.found.all {
    any line in result { line == finding_line(name, finding) }
  }

  // The key's second line is its first rubric, and the rest follow, each of them whole.
  claim if checked.key is some(key) {
    every at, wording in key.item.rubrics {
      result.get(checked.found.all.size + 2 + at) == "  " + rubric_line(wording)
    }
  }

  // It ends with the maximums, marked if out of reach.
  claim if checked.key is some(key) { result.last() == "  " + maximum_line(key) }

  // With a template, the proved best answer and score come just before them.
  claim if checked.key is some(key) and not key.item.has_rules and key.item.parts is [only] {
    result.size >= 2 and result[result.size - 2] == "  " + best_line(only, key.bests[0])
  }

  // With rules, the proved total does, and each part has its best answer and score.
  claim if checked.key is some(key) and key.item.has_rules {
    result.size >= 2
      and result[result.size - 2] == "  " + total_line(key)
      and every at, each in key.item.parts {
        any line in result { line == "    " + best_line(each, key.bests[at]) }
      }
  }

  var lines: List<Text> = ["{name}: {checked.verdict().name.upper_ascii()}"]
  for finding in checked.found.all.sorted_by(finding => finding.line) {
    message = printable(finding.message, :exact)
    lines.push("{name}:{finding.line}: {finding.severity.name}: {message}")
  }

  if checked.key is some(key) {
    lines.append(indented(key_lines(key)))
  } else {
    lines.push("  No marking key, because of the findings above.")
  }

  lines
}

fn indented(lines: [Text]) -> List<Text> {
  claim result.size == lines.size and every at, line in lines { result[at] == "  " + line }

  lines.map(line => "  {line}")
}

// Spells out control characters, so that a file can't forge a line or send codes to a terminal.
fn printable(line: Str, spelling: Spelling) -> Text {
  claim result == spelled_out(line, spelling)
  claim every byte in result.bytes { byte != '\n' and byte != '\r' }

  var safe = ""
  for char in line.chars {
    invariant safe + spelled_out(_rest, spelling) == spelled_out(line, spelling)

    if char.is_unsafe_to_print() or (spelling == :exact and is_hidden(char)) {
      safe.add("\\u\{{Int(char).hex(1)}}")
    } else {
      safe.push_char(char)
    }
  }

  safe
}

fn key_lines(key: Key) -> List<Text> {
  claim every at, wording in key.item.rubrics { result.get(1 + at) == rubric_line(wording) }
  claim result.last() == maximum_line(key)
  claim if not key.item.has_rules and key.item.parts is [only] {
    result.size >= 2 and result[result.size - 2] == best_line(only, key.bests[0])
  }

  claim if key.item.has_rules {
    result.size >= 2
      and result[result.size - 2] == total_line(key)
      and every at, each in key.item.parts {
        any line in result { line == "  " + best_line(each, key.bests[at]) }
      }
  }

  var lines: List<Text> = ["Question: {key.item.identifier}, {quoted(key.item.title)}"]
  lines.append(key.item.rubrics.map(wording => "Rubric:   {wording}"))
  if key.item.has_rules {
    for at, each in key.item.parts {
      lines.push("{"Part {at + 1}:".pad_end(9)} {printable(each.response, :exact)}")
      lines.append(indented(part_lines(each, key.bests[at])))
    }

    if key.item.start != 0 {
      lines.push("Start:    {points.show_with_unit(key.item.start)}")
    }

    lines.push("Total:    {points.show_with_unit(key.total)}")
  } else {
    lines.append(part_lines(key.item.parts[0], key.bests[0]))
  }

  maximums = key.item.maximums.map(maximum => {
    reach = if key.is_out_of_reach(maximum) { ", OUT OF REACH" } else { "" }
    "{points.show(maximum.points)} ({maximum.source}{reach})"
  })

  lines.push("Maximum:  {if maximums.is_empty() { "none declared" } else { maximums.join(", ") }}")
  lines
}

fn part_lines(marked: Part, top: Best) -> List<Text> {
  claim result.last() == best_line(marked, top)

  asked = marked.question
  var lines: List<Text> = ["Task:     {task(marked)}", "Scoring:  {scoring(marked)}"]
  lines.append(aligned(rows(marked)))

  correct: Text = if asked.correct.is_empty() {
    "none declared"
  } else if asked.allows(asked.correct) {
    "{answer_text(marked, asked.correct)} ({points.show_with_unit(asked.score(asked.correct))})"
  } else {
    "{answer_text(marked, asked.correct)} (no student can give this)"
  }

  lines.push("Correct:  {correct}")
  lines.push("Best:     {answer_text(marked, top.answer)} ({points.show_with_unit(top.score)})")
  lines
}

fn task(marked: Part) -> Text {
  match marked.question.input {
    :box(:string) => "{marked.kind.title}, type a string"
    :box(:integer) => "{marked.kind.title}, type an integer"
    :choices(choices) => {
      (fewest, most) = marked.question.size_limits()
      how_many = if fewest == most {
        "{most}"
      } else if fewest == 0 {
        "up to {most}"
      } else {
        "{fewest} to {most}"
      }

      verb = if marked.kind == :order { "arrange" } else { "pick" }
      "{marked.kind.title}, {verb} {how_many} of {choices.ids.size}"
    }
  }
}

fn scoring(marked: Part) -> Text {
  match marked.question.scoring {
    :match_correct(award) =>
      "{points.show_with_unit(award)} for the correct answer, and 0 for any other"
    :map_response(mapping) => mapped_scoring(marked.question.cardinality, mapping)
    :unscored => "none, since no rule scores it"
  }
}

fn mapped_scoring(cardinality: Cardinality, mapping: Mapping) -> Text {
  var text = "the points below"
  if cardinality == :multiple { text.add(" added up") }
  if cardinality == :ordered { text.add(" added up in any order") }
  if mapping.lower is some(lower) { text.add(", at least {points.show(lower)}") }
  if mapping.upper is some(upper) { text.add(", at most {points.show(upper)}") }
  text
}

// A choice or a listed answer. `worth` is empty unless it has points of its own.
type Row { value: Text, worth: Text, note: Text }

fn rows(marked: Part) -> List<Row> {
  var all = List<Row>()
  for id, wording in marked.labels {
    worth: Text = match marked.question.scoring {
      :match_correct(_) | :unscored => ""
      :map_response(mapping) => points.show(mapping.points_for(id))
    }

    all.push(Row {
      value: value_text(marked, id),
      worth,
      note: unicode.truncate(wording, column_width),
    })
  }

  if marked.question.input is :box(_) and marked.question.scoring is :map_response(mapping) {
    for key, worth in mapping.by_key {
      note = if mapping.any_case.has(unicode.fold_simple(key)) { "in any case" } else { "" }
      all.push(Row { value: value_text(marked, key), worth: points.show(worth), note })
    }

    all.push(Row { value: "anything else", worth: points.show(mapping.default), note: "" })
  }

  all
}

// A long value is printed whole, but sticks out, so that it doesn't widen every other row.
fn aligned(all: [Row]) -> List<Text> {
  value_widths = all.map(row => unicode.display_width(row.value))
  value_width = value_widths.filter(width => width <= column_width).max() else 0
  worth_width = all.map(row => row.worth.size).max() else 0
  all.map(row => {
    line =
      "  {unicode.pad_end(row.value, value_width)}  {row.worth.pad_start(worth_width)}  {row.note}"
    Text(line.trim_end())
  })
}

fn answer_text(marked: Part, answer: [Text]) -> Text {
  claim result == written_answer(marked.question, answer)

  if answer.is_empty() { return "leave it blank" }
  separator = if marked.question.cardinality == :ordered { " then " } else { ", " }
  answer.map(value => value_text(marked, value)).join(separator)
}

fn value_text(marked: Part, value: Str) -> Text {
  printable(if marked.question.input is :box(:string) { quoted(value) } else { value }, :exact)
}
