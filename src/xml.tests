fn child(parent: Element, index: Int) -> Element {
  :element(element) = parent.content[index] else panic("expected an element")
  element
}

// Returns the line and message of the error, or "ok".
fn problem(text: Str) -> Text {
  _ = parse(text) catch e { return "{e.line} {e.kind.name}: {e.message}" }
  "ok"
}

test "elements and attributes know their lines, whatever ends a line" {
  end = each("\n", "\r\n", "\r")
  root = parse(
    ["<?xml version='1.0'?>", "<!-- c -->", "<a", " x = '1'><b/>", "<c></c ></a>", ""].join(end)
  )
  expect root.name == "a" and root.line == 3
  expect root.attributes == [Attribute { namespace: Frozen.of(""), name: "x", value: "1", line: 4 }]
  expect child(root, 0).line == 4 and child(root, 2).line == 5
}

test "text joins references and CDATA, and leaves out comments and instructions" {
  root = parse("<a>&lt;&#233;&#x1F600;<!-- <b> --><![CDATA[<&]]><?pi x?>z<b>&amp;</b></a>")
  expect root.text() == "<é😀<&z&"
  expect root.content.size == 2
}

test "an attribute's own line breaks become spaces" {
  expect parse("<a x='1\n\t2&#10;\"&apos;>'/>").attribute("x")?.value == "1  2\n\"'>"
}

test "a prefix lasts as long as its element" {
  root = parse(`<a xmlns="d" xmlns:p="1"><p:b xmlns:p="2" p:x="" x=""/><p:b/><c xmlns=""/></a>`)
  expect root.namespace.value == "d" and root.attributes.is_empty()
  expect child(root, 0).attributes.map(attribute => attribute.namespace.value) == ["2", ""]
  expect [0, 1, 2].map(index => child(root, index).namespace.value) == ["2", "1", ""]
  expect problem(`<a><b xmlns:p="1"/><p:c/></a>`) == "1 malformed: the prefix p isn't declared"
}

test "a mistake is reported at the line that needs mending" {
  expect problem("<a>\n<b>\n</a>") == "3 malformed: found </a>, but <b> from line 2 is still open"
  expect problem("<a>\n<b>\n\n") == "2 malformed: <b> is never closed"
  expect problem("<a>\n<!--\n</a>") == "2 malformed: a comment is never closed"
  expect problem("<a>\nR & D</a>") == "2 malformed: an & has to be written as &amp;"
  expect problem("<a x='1'\nx='2'/>") == "2 malformed: <a> has the attribute x twice"
  expect problem("<a>\n\u{1b}</a>") == "2 malformed: the character U+001B isn't allowed"
  expect problem("<a/>\n<b/>") == "2 malformed: there's more after the root element"
  expect problem("") == "1 malformed: expected the root element"
}

test "refuses what isn't well formed" {
  text = each(
    "text",
    "<",
    "<a",
    "<a x>",
    "<a x=1/>",
    "<a x='<'/>",
    "<a x='1'y='2'/>",
    "<1/>",
    "<a:b:c/>",
    "<a>&nbsp;</a>",
    "<a>&#0;</a>",
    "<a>&#xD800;</a>",
    "<a>&#99999999999999999999;</a>",
    "<a>]]></a>",
    "<a><![CDATA[</a>",
    "<a><!-- -- --></a>",
    "<a></A>",
    "<a xmlns:p=''/>",
    " <?xml version='1.0'?><a/>",
    "<?xml encoding='UTF-8'?><a/>",
    "<?xml version='2.0'?><a/>",
    "<a xmlns:p='n' xmlns:q='n' p:x='' q:x=''/>",
  )
  expect parse(text) fails Error { kind: :malformed, .. }
}

test "what this reader can't judge isn't called malformed" {
  text = each("<!DOCTYPE a []><a/>", "<?xml version='1.1'?><a/>", "<a>".repeat(5000))
  expect parse(text) fails Error { kind: :unsupported, .. }
  expect problem("<a>".repeat(1000) + "</a>".repeat(1000)) == "ok"
}

test "the declaration and end tags are read strictly" {
  expect problem("<?xml version='1.0' standalone='{each("yes", "no")}'?><a/>") == "ok"
  expect problem("<?xml version='1.0' standalone='maybe'?><a/>")
    == "1 malformed: standalone has to be yes or no"
  expect problem("<a></a x>") == "1 malformed: expected > to end the tag </a>"
}

test "a namespace's name may have 1,000 bytes" {
  expect problem("<a xmlns='{"n".repeat(1000)}'/>") == "ok"
  expect problem("<a xmlns='{"n".repeat(1001)}'/>").starts_with("1 unsupported")
}

// The claims about a file start from its tree, so they wouldn't notice if this reader dropped or
// changed a part. So draw a tree, write it in any of XML's spellings, and read it back.
table Piece | written: Str   | in_text: Str | in_value: Str {
  letter    | "é"            | "é"          | "é"
  number    | "-1.5"         | "-1.5"       | "-1.5"
  space     | " "            | " "          | " "
  tab       | "\t"           | "\t"         | " "
  line_feed | "\n"           | "\n"         | " "
  line_end  | "\r\n"         | "\n"         | " "
  brackets  | "&lt;&gt;"     | "<>"         | "<>"
  quotes    | "&quot;&apos;" | "\"'"        | "\"'"
  ampersand | "&amp;lt;"     | "&lt;"       | "&lt;"
  numbered  | "&#10;&#x41;"  | "\nA"        | "\nA"
}

// The outer element binds p, and a tag may bind it again, or bind the default namespace.
table Tag   | name: Str | binding: Str {
  plain     | "a"       | ""
  prefixed  | "p:a"     | ""
  rebound   | "p:a"     | " xmlns:p='inner'"
  defaulted | "a"       | " xmlns='default'"
}

data Setting { value: List<Piece>, is_prefixed: Bool, is_on_new_line: Bool, is_double_quoted: Bool }

type Drawn = tag(Tag, List<Setting>, List<Drawn>) | text(Piece) | cdata(Piece) | comment

// A file as it's written, and an outline of the tree that it should be read as.
data Draft { xml: Text = "", outline: Text = "" }

fn Draft.line(self) -> Int { @xml.count("\n") + 1 }

fn Draft.add(edit self, drawn: Drawn, default: Str, bound: Str) {
  match drawn {
    :text(piece) => @write(piece.written, piece.in_text)
    :cdata(piece) => @write("<![CDATA[<{piece.written}]]>", "<" + piece.written.replace("\r", ""))
    :comment => @write("<!-- <a x='1'>\n--><?pi <a/>?>", "")
    :tag(tag, settings, inside) => {
      own_default = if tag == :defaulted { "default" } else { default }
      own_bound = if tag == :rebound { "inner" } else { bound }
      namespace = if tag is :prefixed | :rebound { own_bound } else { own_default }
      @write("<{tag.name}{tag.binding}", "({@line()} {namespace}:a")
      for at, setting in settings { @add_setting("x{at}", setting, own_bound) }
      @write(if inside.is_empty() { "/>" } else { ">" }, ";")
      for part in inside { @add(part, own_default, own_bound) }
      @write(if inside.is_empty() { "" } else { "</{tag.name}>" }, ")")
    }
  }
}

fn Draft.add_setting(edit self, name: Str, setting: Setting, bound: Str) {
  @write(if setting.is_on_new_line { "\n" } else { " " }, " ")
  (prefix, namespace) = if setting.is_prefixed { ("p:", bound) } else { ("", "") }
  quote = if setting.is_double_quoted { "\"" } else { "'" }
  @write("{prefix}{name}={quote}", "{@line()} {namespace}:{name}=[")
  for piece in setting.value { @write(piece.written, piece.in_value) }
  @write(quote, "]")
}

fn Draft.write(edit self, written: Str, read: Str) {
  @xml.add(written)
  @outline.add(read)
}

fn outline(element: Element) -> Text {
  settings =
    element.attributes.map(each => " {each.line} {each.namespace.value}:{each.name}=[{each.value}]")
  inside = element.content.map(node => match node {
    :text(text, _) => Text(text)
    :element(inner) => outline(inner)
  })

  "({element.line} {element.namespace.value}:{element.name}{settings.join("")};{inside.join("")})"
}

test "any tree reads back with all its parts and their lines" (parts: List<Drawn>) {
  var draft = Draft { xml: "<r xmlns:p='outer'>", outline: "(1 :r;" }
  for part in parts { draft.add(part, "", "outer") }
  draft.write("</r>", ")")
  expect outline(parse(draft.xml)) == draft.outline
}
