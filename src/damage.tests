// Tests that a damaged file, or one with a slip in its XML, gets a report that says what's wrong.
import tasks
import ./report
import ./review
import ./samples { Sample }

const examples: [(Str, [u8])] = embed "../examples/"

type Damage = change(u16, u8) | remove(u16, u8) | repeat(u16, u8) | truncate(u16)

test "a damaged file gets a report that says why it isn't sound" (pick: u8, damage: List<Damage>) {
  var bytes = copy examples[Int(pick) % examples.size].1
  for step in damage.first_items(3) {
    if bytes.is_empty() { break }
    size = bytes.size
    match step {
      :change(at, byte) => bytes[Int(at) % size] = byte
      :remove(at, count) => bytes.remove_range(Int(at) % size, min(Int(at) % size + count, size))
      :repeat(at, count) =>
        bytes = concat([bytes[..min(Int(at) % size + count, size)], bytes[Int(at) % size..]])
      :truncate(at) => bytes.truncate(Int(at) % size)
    }
  }

  checked = tasks.isolated(
    limits: tasks.Limits { cpu: :total(5s), memory: 1 << 28 },
    () => review.check(bytes),
  )
  expect report.for_file("q", checked).starts_with("q: ")
  if checked.key is none {
    expect checked.found.has(:error) or checked.found.has(:unchecked)
  }

  last_line = bytes.count(byte => byte is '\n' | '\r') + 1
  expect checked.found.all.all(finding => 1 <= finding.line <= last_line)
}

// Each of these is wrong wherever it stands between the tags of a question.
table Slip     | written: Str {
  text         | "oops"
  space        | "\u{a0}"
  reference    | "&#xa0;"
  cdata        | "<![CDATA[oops]]>"
  element      | "<unknown/>"
  foreign      | "<p xmlns='urn:x'/>"
  prefix       | "<x:p/>"
  end_tag      | "</unknown>"
  ampersand    | "R & D"
  entity       | "&nbsp;"
  cdata_end    | "]]>"
  control      | "\u{1b}"
  open_comment | "<!--"
  open_cdata   | "<![CDATA["
}

test "a slip on any line is reported at that line, whatever comes before it" {
  encoding = each("UTF-8", "US-ASCII")
  line_end = each("\n", "\r\n", "\r")
  lead = each("", "\n\n  ", "<!--\n-->\n", "&#10;&#10;", "<![CDATA[\n]]>", "<?pi\n?>")
  lines = Sample {}.xml().replace("><", ">\n<").lines().map(line => Text(line))
  for at in 1..lines.size {
    before = "<?xml version='1.0' encoding='{encoding}'?>\n{lines[..at].join("\n")}\n{lead}"
    for slip in Slip.all {
      text = "{before}{slip.written}\n{lines[at..].join("\n")}".replace("\n", line_end)
      expect review.check(text).found.all.map(finding => finding.line) == [before.count("\n") + 1]
    }
  }
}
