// Tests how the marking key words a choice or a rubric, from the file to the printed report.
import unicode
import ./findings { Findings }
import ./interaction
import ./review
import ./samples { Sample, report_of, rubric_xml }
import ./subset
import ./xml

const row_start = "    A  1"

// Returns the sample's report, with this markup in place of the wording of choice A.
fn report_with(markup: Str, sample: Sample = Sample {}) -> Text {
  report_of(sample.xml().replace("Option A", markup))
}

// Returns the wording that the key prints for a choice.
fn choice_wording(markup: Str) -> Text {
  lines = report_with(markup).lines().map(line => Text(line))
  row = lines.first_where(line => line.starts_with(row_start)) else panic("there's a key")
  row.trim_prefix(row_start).trim_prefix("  ")
}

test "raised and lowered text is marked, at any depth" {
  expect choice_wording("10<sup>3</sup>") == "10^(3)"
  expect choice_wording("103") == "103"
  expect choice_wording("10<sup>-3</sup>") == "10^(-3)"
  expect choice_wording("H<sub>2</sub>O") == "H_(2)O"
  expect choice_wording("e<sup>x<sub><i>n</i></sub>+1</sup>") == "e^(x_(n)+1)"
}

test "other inline markup adds nothing" {
  expect choice_wording("<b>un</b>even <a href='n.html'>note</a>s") == "uneven notes"
}

test "lines, blocks and cells are kept apart" {
  expect choice_wording("<p>one</p><p>two</p>") == "one two"
  expect choice_wording("1<br/>2<hr/>3") == "1 2 3"
  expect choice_wording("Mix<ul><li>salt</li><li> water </li></ul>well") == "Mix salt water well"
  rows = "<tr><th>1</th><td>2</td></tr><tr><td>3</td><td>4</td></tr>"
  expect choice_wording("<table><caption>T</caption><tbody>{rows}</tbody></table>") == "T 1 2 3 4"
}

test "an image or an object is described, or else its file is named" {
  expect choice_wording("<img src='cat.png' alt='A  cat'/>") == "[image: A cat]"
  expect choice_wording("See <img src='dog.png' alt=''/>.") == "See [image: dog.png]."
  expect choice_wording("<object data='owl.mp3' type='audio/mpeg'>An owl</object>")
    == "[object: An owl]"
  expect choice_wording("<object data='wren.mp3' type='audio/mpeg'/>") == "[object: wren.mp3]"
}

test "white space is tidied last, and any kind of it leaves a description blank" {
  expect choice_wording("10<sup> 3\n </sup>m") == "10^( 3 )m"
  expect choice_wording("<img src='dog.png' alt='&#xa0;&#x200b;'/>") == "[image: dog.png]"
}

test "faulty markup is reported, and still worded" {
  (markup, expected) = each(
    ("<img src='dog.png'/>", "[image: dog.png]"),
    ("<img/>", "[image: ]"),
    ("<object/>", "[object: ]"),
    ("<b>1<p>2</p>3</b>", "1 2 3"),
    ("1<br>2</br>3", "1 2 3"),
  )
  expect report_with(markup).starts_with("q.xml: FAULTY\nq.xml:7: error: <")
  expect choice_wording(markup) == expected
}

test "the marks count toward the 48 columns, and control characters are spelled out" {
  expect choice_wording("The area of the square, which we measured as 9 m<sup>2</sup>")
    == "The area of the square, which we measured as 9 …"
  expect choice_wording("<img src='x' alt='a&#10;b&#x9b;'/>") == `[image: a b\u{9b}]`
}

// Markup that's valid in a choice, in any nesting.
type Flow =
  | phrase(Phrase)
  | horizontal_rule
  | paragraph(Paragraph, List<Phrase>)
  | container(Container, List<Flow>)

type Phrase =
  | text(Word)
  | line_break
  | raised(List<Phrase>)
  | lowered(List<Phrase>)
  | styled(Style, List<Phrase>)
  | image(Word)
  | object(Word)

type Paragraph = p | pre | address | h1 | h2 | h3 | h4 | h5 | h6

// The markup that leaves text on the same line, and at the same height.
type Style =
  | a
  | abbr
  | acronym
  | b
  | big
  | cite
  | code
  | dfn
  | em
  | i
  | kbd
  | q
  | samp
  | small
  | span
  | strong
  | tt

table Word | text: Str | is_blank: Bool {
  one      | "1"       | false
  two      | "2"       | false
  padded   | " x\n y " | false
  empty    | ""        | true
  spaces   | " \t"     | true
}

table Container | start: Str               | end: Str {
  div           | "<div>"                  | "</div>"
  quote         | "<blockquote><div>"      | "</div></blockquote>"
  item          | "<ol><li>"               | "</li></ol>"
  definition    | "<dl><dd>"               | "</dd></dl>"
  cell          | "<table><tbody><tr><td>" | "</td></tr></tbody></table>"
}

// Some markup, and what a marker should read for it before its white space is tidied.
data Quote { xml: Text, reads: Text }

fn around(parts: [Quote], tags: (Str, Str), marks: (Str, Str)) -> Quote {
  Quote {
    xml: "{tags.0}{parts.map(part => part.xml).join("")}{tags.1}",
    reads: "{marks.0}{parts.map(part => part.reads).join("")}{marks.1}",
  }
}

fn Phrase.quote(self) -> Quote {
  match self {
    :text(word) => Quote { xml: word.text, reads: word.text }
    :line_break => Quote { xml: "<br/>", reads: " " }
    :raised(parts) => around(parts.map(part => part.quote()), ("<sup>", "</sup>"), ("^(", ")"))
    :lowered(parts) => around(parts.map(part => part.quote()), ("<sub>", "</sub>"), ("_(", ")"))
    :styled(style, parts) => {
      start = if style == :a { "<a href='n.html'>" } else { "<{style.name}>" }
      around(parts.map(part => part.quote()), (start, "</{style.name}>"), ("", ""))
    }
    :image(alt) => Quote {
      xml: "<img src='f.png' alt='{alt.text}'/>",
      reads: "[image: {if alt.is_blank { "f.png" } else { alt.text }}]",
    }
    :object(own) => Quote {
      xml: "<object data='f.mp3' type='audio/mpeg'>{own.text}</object>",
      reads: "[object: {if own.is_blank { "f.mp3" } else { own.text }}]",
    }
  }
}

fn Flow.quote(self) -> Quote {
  match self {
    :phrase(phrase) => phrase.quote()
    :horizontal_rule => Quote { xml: "<hr/>", reads: " " }
    :paragraph(tag, parts) =>
      around(parts.map(part => part.quote()), ("<{tag.name}>", "</{tag.name}>"), (" ", " "))
    :container(kind, parts) =>
      around(parts.map(part => part.quote()), (kind.start, kind.end), (" ", " "))
  }
}

fn quote(choice: [Flow]) -> Quote { around(choice.map(part => part.quote()), ("", ""), ("", "")) }

test "any markup is printed as a marker should read it" (choice: List<Flow>) {
  drawn = quote(choice)
  expected = drawn.reads.words().list().join(" ")
  expect choice_wording(drawn.xml) == unicode.truncate(expected, 48)
  expect review.check(Sample {}.xml().replace("Option A", drawn.xml)).key?.item.parts[0].labels["A"]
    == expected
}

test "a rubric is worded as a choice is, but never cut" (blocks: List<Flow>) {
  drawn = quote(blocks)
  expected = drawn.reads.words().list().join(" ")
  body = rubric_xml("scorer", "<div>{drawn.xml}</div>") + Sample {}.body
  line = if expected.is_empty() { "" } else { "  Rubric:   {expected}\n" }
  expect report_with("Option A", Sample { body })
    == report_with("Option A").replace("  Task:", "{line}  Task:")
}

test "wording changes nothing in the report but its own row" (choice: List<Flow>, is_capped: Bool) {
  sample = Sample { bounds: if is_capped { "upperBound='2'" } else { "" } }
  before = report_with("Option A", sample)
  after = report_with(quote(choice).xml, sample)
  expect before.starts_with(if is_capped { "q.xml: FAULTY" } else { "q.xml: SOUND" })
  expect after.lines().filter(line => not line.starts_with(row_start))
    == before.lines().filter(line => not line.starts_with(row_start))
}

fn runs_together(name: Str) -> Bool {
  choices = xml.parse("<i><simpleChoice identifier='A'>1<{name}>2</{name}>3</simpleChoice></i>")
  response = xml.parse("<r cardinality='single' baseType='identifier'/>")
  var found = Findings {}
  label = interaction.parse(
    :choice,
    choices,
    response,
    interaction.taken_by_template,
    edit found,
  ).labels["A"]
  ["12", "23", "13"].any(pair => label.contains(pair))
}

// This goes through the subset itself, so it covers an element that's added later, too.
test "only markup that stays on the line lets text run together" {
  // A choice that holds an interaction is unchecked, and has no key.
  names =
    subset.definitions.keys().filter(name => interaction.Kind.all.all(kind => kind.element != name))
  on_the_line = Style.all.map(style => Text(style.name)) + ["var"]  // var is a reserved word.
  expect names.filter(name => runs_together(name)).sorted() == on_the_line.sorted()
}
