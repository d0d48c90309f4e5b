// Tests the characters that a reader would miss, or take for an ordinary space.
import unicode
import ./findings { is_hidden }
import ./review
import ./samples {
  Sample, body_xml, choices_xml, correct_xml, entry_xml, gap_response, mapping_xml, on_lines,
  report_of, response_xml, score_xml, template_xml, text_box, typing, worded_choices_xml,
  worked_report,
}
import ./xml

test "a character that can't be seen is spelled out in an answer" {
  expect report_of(typing("York\u{200b}").xml()).contains(`Best:     "York\u{200b}" (3 points)`)
  expect report_of(typing("10\u{a0}km").xml()).contains(`Best:     "10\u{a0}km" (3 points)`)
  expect report_of(Sample { correct: ["A\u{ad}"] }.xml())
    .contains(`the correct value "A\u{ad}" isn't one of the choices`)
}

test "a typed answer that isn't what it looks like gets a warning" {
  expect report_of(typing("York\u{200b}").xml())
    .contains(`q.xml:4: warning: "York\u{200b}" has an invisible character or an unusual space`)
  expect report_of(typing("Bogota\u{301}").xml())
    .contains("q.xml:4: warning: \"Bogota\u{301}\" isn't in")
}

test "a title and a choice's wording keep the characters that they need to read well" {
  prose = "a\u{200c}b\u{a0}?"
  text = Sample {}.xml().replace("Option A", prose).replace("title='Q'", "title='{prose}'")
  expect report_of(text).count(prose) == 2
}

test "a blank Braille cell in a typed answer is spelled out, and gets a warning" {
  expect worked_report("Bolivia", [
    gap_response("RESPONSE", "La&#x2800;Paz"),
    score_xml(1),
    body_xml(on_lines([text_box])),
    template_xml("match_correct"),
  ]) == """
    q.xml: SOUND
    q.xml:2: warning: "La\\u\{2800}Paz" has an invisible character or an unusual space, which a student has to type too
      Question: q, "Bolivia"
      Task:     Text entry, type a string
      Scoring:  1 point for the correct answer, and 0 for any other
      Correct:  "La\\u\{2800}Paz" (1 point)
      Best:     "La\\u\{2800}Paz" (1 point)
      Maximum:  1 (normalMaximum)

    """
}

test "an invisible character in a choice's name is spelled out in its row" {
  expect worked_report("Gases", [
    response_xml("RESPONSE", "multiple", "identifier", on_lines([
      correct_xml(["He"]),
      mapping_xml(on_lines([entry_xml("He", "3")]), "defaultValue='-1'"),
    ])),
    score_xml(3),
    body_xml(on_lines([
      worded_choices_xml("choiceInteraction", "maxChoices='1'", [
        "He Helium",
        "He&#x200d; Nitrogen",
      ]),
    ])),
    template_xml("map_response"),
  ]) == """
    q.xml: SOUND
      Question: q, "Gases"
      Task:     Choice, pick up to 1 of 2
      Scoring:  the points below added up
        He           3  Helium
        He\\u\{200d}  -1  Nitrogen
      Correct:  He (3 points)
      Best:     He (3 points)
      Maximum:  3 (normalMaximum)

    """
}

fn chars_that_are(property: Str) -> List<Char> {
  var chars = List<Char>()
  for range in (unicode.property_ranges(property) else panic("it's a property")).chunks(2) {
    for code in range[0]..=range[1] { chars.push(Char.of(u32(code)) else panic("it's a Char")) }
  }

  chars
}

// NOTES.md's list of the characters that don't show.
fn is_invisible(char: Char) -> Bool {
  Int(char) is 0xAD | 0x34F | 0x61C | 0x115F..=0x1160 | 0x17B4..=0x17B5 | 0x180B..=0x180F
    or Int(char) is 0x200B..=0x200F | 0x202A..=0x202E | 0x2060..=0x206F | 0x2800 | 0x3164
    or Int(char) is 0xFE00..=0xFE0F | 0xFEFF | 0xFFA0 | 0xFFF0..=0xFFFC | 0x1BCA0..=0x1BCA3
    or Int(char) is 0x1D173..=0x1D17A | 0xE0000..=0xE0FFF
}

fn is_unusual_space(char: Char) -> Bool {
  Int(char) is 0xA0 | 0x1680 | 0x2000..=0x200A | 0x202F | 0x205F | 0x3000
}

test "of all that can be typed, just the characters that NOTES.md lists count as hidden" {
  var misjudged = List<Text>()
  for code in 0..=0x10FFFF {
    char = Char.of(u32(code)) else continue
    if code is 0..=0x1F | 0x7F..=0x9F | 0x2028 | 0x2029 { continue }
    if is_hidden(char) != (is_invisible(char) or is_unusual_space(char)) {
      misjudged.push(code.hex(4))
    }
  }

  expect misjudged == []
}

// These don't show either, but Unicode doesn't call them ignorable.
const blanks = "\u{2800}\u{fff9}\u{fffa}\u{fffb}\u{fffc}"

// What a reader sees of some text: any space looks like any other, and some characters don't show.
fn as_seen(text: Str) -> Text {
  var seen = ""
  for char in text.chars {
    if unicode.category(char).label == "Zs" {
      seen.push(' ')
    } else if not is_invisible(char) {
      seen.push_char(char)
    }
  }

  seen
}

// Returns the value that a reader takes from the key's Best line.
fn read_off(report: Str) -> Text {
  seen = as_seen(report)
  (_, some(line)) = seen.cut_text("Best:     ") else panic("there's a key")
  var rest = line.cut_text(" (3 points)").0.trim_chars("\""), value = ""
  while rest.cut_text(`\u{`) is (before, some(escape)) {
    (hex, some(after)) = escape.cut('}') else panic("the escape ends")
    code = hex.parse_digits(16) else panic("it's a number")
    value.add("{before}{Char.of(u32(code)) else panic("it's a Char")}")
    rest = after
  }

  value + rest
}

test "the best answer earns its score as a reader sees it, whatever is hidden in it" {
  for char in chars_that_are(each("Default_Ignorable_Code_Point", "Zs", "Cf"))
      + blanks.char_list() {
    value = "B{char}b"
    expect read_off(report_of(typing(value).xml())) == value
    if not xml.is_plain_name(value) { continue }

    body = choices_xml("choiceInteraction", "", ["Bb", value])
    picking = Sample { ..typing(value), base_type: "identifier", body }
    expect read_off(report_of(picking.xml())) == value
  }
}

test "each row spells its value as Best does, and the columns line up as a reader sees them" {
  for char in chars_that_are(each("Default_Ignorable_Code_Point", "Cf")) + blanks.char_list() {
    value = "B{char}b"
    body = choices_xml("choiceInteraction", "", ["Bb", value]).replace("Option {value}", "Other")
    for sample in [typing(value), Sample { ..typing(value), base_type: "identifier", body }] {
      seen = as_seen(report_of(sample.xml()))
      (_, some(ending)) = seen.cut_text("Best:     ") else panic("there's a key")
      best = ending.cut_text(" (3 points)").0
      [first, second] = seen.lines().filter(line => line.starts_with("    ")) else panic("two rows")
      (worth_3, worth_0) = if sample.base_type == "string" {
        (first, second)
      } else {
        (second, first)
      }

      expect worth_3.trim_start().starts_with("{best} ")
      expect unicode.display_width(worth_3.cut_text("  3").0)
        == unicode.display_width(worth_0.cut_text("  0").0)
    }
  }
}

test "a typed answer gets a warning exactly when typing what it looks like wouldn't match" {
  for char in chars_that_are(each("Default_Ignorable_Code_Point", "Zs", "Mn", "Greek", "Sc"))
      + blanks.char_list() {
    value = "e{char}e"
    is_as_it_looks = unicode.nfc(as_seen(value)) == value
    as_correct = Sample { ..typing(value), correct: [value] }
    warned = review.check(as_correct.xml()).found.all.map(finding => finding.line)
    expect warned == if is_as_it_looks { List<Int>() } else { [3, 4] }
  }
}
