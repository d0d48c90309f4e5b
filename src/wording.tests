// Tests how the marking key words a choice, from the file to the printed report.
import ./report
import ./review
import ./samples { Sample }

// Returns the sample's report, with this markup in place of the wording of choice A.
fn report_with(markup: Str, sample: Sample = Sample {}) -> Text {
  report.for_file("q", review.check(sample.xml().replace("Option A", markup)))
}

// Returns the wording that the key prints for a choice.
fn printed(markup: Str) -> Text {
  start = "    A  1"
  lines = report_with(markup).lines().map(line => Text(line))
  row = lines.first_where(line => line.starts_with(start)) else panic("there's a key")
  row.trim_prefix(start).trim_prefix("  ")
}

test "raised and lowered text is marked, at any depth" {
  expect printed("10<sup>3</sup>") == "10^(3)"
  expect printed("103") == "103"
  expect printed("10<sup>-3</sup>") == "10^(-3)"
  expect printed("H<sub>2</sub>O") == "H_(2)O"
  expect printed("e<sup>x<sub><i>n</i></sub>+1</sup>") == "e^(x_(n)+1)"
}

test "other inline markup adds nothing" {
  expect printed("<b>un</b>even <a href='n.html'>note</a>s") == "uneven notes"
}

test "lines, blocks and cells are kept apart" {
  expect printed("<p>one</p><p>two</p>") == "one two"
  expect printed("1<br/>2<hr/>3") == "1 2 3"
  expect printed("Mix<ul><li>salt</li><li> water </li></ul>well") == "Mix salt water well"
  rows = "<tr><th>1</th><td>2</td></tr><tr><td>3</td><td>4</td></tr>"
  expect printed("<table><caption>T</caption><tbody>{rows}</tbody></table>") == "T 1 2 3 4"
}

test "an image or an object is described, or else its file is named" {
  expect printed("<img src='cat.png' alt='A  cat'/>") == "[image: A cat]"
  expect printed("See <img src='dog.png' alt=''/>.") == "See [image: dog.png]."
  expect printed("<object data='owl.mp3' type='audio/mpeg'>An owl</object>") == "[object: An owl]"
  expect printed("<object data='wren.mp3' type='audio/mpeg'/>") == "[object: wren.mp3]"
}

test "faulty markup is reported, and still worded" {
  (markup, expected) = each(
    ("<img src='dog.png'/>", "[image: dog.png]"),
    ("<img/>", "[image: ]"),
    ("<object/>", "[object: ]"),
    ("<b>1<p>2</p>3</b>", "1 2 3"),
    ("1<br>2</br>3", "1 2 3"),
  )
  expect report_with(markup).starts_with("q: FAULTY\nq:7: error: <")
  expect printed(markup) == expected
}

test "the marks count toward the 48 columns, and control characters are spelled out" {
  expect printed("The area of the square, which we measured as 9 m<sup>2</sup>")
    == "The area of the square, which we measured as 9 …"
  expect printed("<img src='x' alt='a&#10;b&#x9b;'/>") == `[image: a b\u{9b}]`
}
