fn child(parent: Element, index: Int) -> Element {
  :element(element) = parent.content[index] else panic("expected an element")
  element
}

// Returns the line and message of the error, or "ok".
fn problem(text: Str) -> Text {
  _ = parse(text) catch e { return "{e.line} {e.kind.name}: {e.message}" }
  "ok"
}

test "elements and attributes know their lines, whatever ends a line" {
  end = each("\n", "\r\n", "\r")
  root = parse(
    ["<?xml version='1.0'?>", "<!-- c -->", "<a", " x = '1'><b/>", "<c></c ></a>", ""].join(end)
  )
  expect root.name == "a" and root.line == 3
  expect root.attributes == [Attribute { namespace: Frozen.of(""), name: "x", value: "1", line: 4 }]
  expect child(root, 0).line == 4 and child(root, 2).line == 5
}

test "text joins references and CDATA, and leaves out comments and instructions" {
  root = parse("<a>&lt;&#233;&#x1F600;<!-- <b> --><![CDATA[<&]]><?pi x?>z<b>&amp;</b></a>")
  expect root.text() == "<é😀<&z&"
  expect root.content.size == 2
}

test "an attribute's own line breaks become spaces" {
  expect parse("<a x='1\n\t2&#10;\"&apos;>'/>").attribute("x")?.value == "1  2\n\"'>"
}

test "a prefix lasts as long as its element" {
  root = parse(`<a xmlns="d" xmlns:p="1"><p:b xmlns:p="2" p:x="" x=""/><p:b/><c xmlns=""/></a>`)
  expect root.namespace.value == "d" and root.attributes.is_empty()
  expect child(root, 0).attributes.map(attribute => attribute.namespace.value) == ["2", ""]
  expect [0, 1, 2].map(index => child(root, index).namespace.value) == ["2", "1", ""]
  expect problem(`<a><b xmlns:p="1"/><p:c/></a>`) == "1 malformed: the prefix p isn't declared"
}

test "a mistake is reported at the line that needs mending" {
  expect problem("<a>\n<b>\n</a>") == "3 malformed: found </a>, but <b> from line 2 is still open"
  expect problem("<a>\n<b>\n\n") == "2 malformed: <b> is never closed"
  expect problem("<a>\n<!--\n</a>") == "2 malformed: a comment is never closed"
  expect problem("<a>\nR & D</a>") == "2 malformed: an & has to be written as &amp;"
  expect problem("<a x='1'\nx='2'/>") == "2 malformed: <a> has the attribute x twice"
  expect problem("<a>\n\u{1b}</a>") == "2 malformed: the character U+001B isn't allowed"
  expect problem("<a/>\n<b/>") == "2 malformed: there's more after the root element"
  expect problem("") == "1 malformed: expected the root element"
}

test "refuses what isn't well formed" {
  text = each(
    "text",
    "<",
    "<a",
    "<a x>",
    "<a x=1/>",
    "<a x='<'/>",
    "<a x='1'y='2'/>",
    "<1/>",
    "<a:b:c/>",
    "<a>&nbsp;</a>",
    "<a>&#0;</a>",
    "<a>&#xD800;</a>",
    "<a>&#99999999999999999999;</a>",
    "<a>]]></a>",
    "<a><![CDATA[</a>",
    "<a><!-- -- --></a>",
    "<a></A>",
    "<a xmlns:p=''/>",
    " <?xml version='1.0'?><a/>",
    "<?xml encoding='UTF-8'?><a/>",
    "<?xml version='2.0'?><a/>",
    "<a xmlns:p='n' xmlns:q='n' p:x='' q:x=''/>",
  )
  expect parse(text) fails Error { kind: :malformed, .. }
}

test "what this reader can't judge isn't called malformed" {
  text = each("<!DOCTYPE a []><a/>", "<?xml version='1.1'?><a/>", "<a>".repeat(5000))
  expect parse(text) fails Error { kind: :unsupported, .. }
  expect problem("<a>".repeat(1000) + "</a>".repeat(1000)) == "ok"
}
