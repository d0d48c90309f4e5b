fn declaring(encoding: Str) -> Text { "<?xml version='1.0' encoding='{encoding}'?>\n" }

fn utf16(text: Str, is_big_endian: Bool) -> List<u8> {
  var bytes = List<u8>()
  for unit in "\u{feff}{text}".to_utf16() {
    if is_big_endian { bytes.put_be16(unit) } else { bytes.put_le16(unit) }
  }

  bytes
}

test "reads UTF-8, with or without its mark" {
  text = each("<a>é</a>", "{declaring("utf-8")}<a>é</a>")
  expect decode(text) == text
  expect decode("\u{feff}{text}") == text
}

test "reads UTF-16 in both byte orders" {
  text = "{each(declaring("UTF-16"), "")}<a>é😀\u{fffd}</a>"
  expect decode(utf16(text, each(true, false))) == text
}

test "reads Latin-1 and ASCII when they're declared" {
  expect decode(concat([declaring("ISO-8859-1"), [0xE9]])) == "{declaring("ISO-8859-1")}é"
  expect decode(declaring("US-ASCII")) == declaring("US-ASCII")
}

test "a bad byte is reported at its line" {
  expect decode(concat(["<a>\r\n\r", [0xE9]])) fails xml.Error { kind: :malformed, line: 3, .. }
  expect decode(concat([utf16("<a>\n", true), [0xD8, 0]])) fails xml.Error { line: 2, .. }
  expect decode("{declaring("US-ASCII")}<a>\r\né") fails xml.Error { line: 3, .. }
  expect decode(concat([utf16("<a>\n", true), [0]])) fails xml.Error { line: 2, .. }
}

test "a declaration has to tell the truth" {
  expect decode(declaring("UTF-16")) fails xml.Error { kind: :malformed, .. }
  expect decode("{declaring("US-ASCII")}é") fails xml.Error { kind: :malformed, .. }
  expect decode("\u{feff}{declaring("ISO-8859-1")}") fails xml.Error { kind: :malformed, .. }
  expect decode(utf16(declaring("UTF-8"), false)) fails xml.Error { kind: :malformed, .. }
}

test "other encodings are unsupported" {
  expect decode(declaring("Shift_JIS")) fails xml.Error { kind: :unsupported, .. }
  expect decode(['<', 0, 'a', 0]) fails xml.Error { kind: :unsupported, .. }
  expect decode([0xFF, 0xFE, 0, 0, '<', 0, 0, 0]) fails xml.Error { kind: :unsupported, .. }
}

test "another name for a file's true encoding isn't called a mistake" {
  expect decode(utf16(declaring("ISO-10646-UCS-2"), true)) fails xml.Error {
    kind: :unsupported,
    ..,
  }

  expect decode("\u{feff}{declaring("UTF8")}") fails xml.Error { kind: :unsupported, .. }
}

// How a file's bytes are written, and the supported names that are true of them.
table Form  | names: Str {
  plain     | "UTF-8 ISO-8859-1 US-ASCII"
  marked    | "UTF-8"
  big_end   | "UTF-16 UTF-16BE"
  small_end | "UTF-16 UTF-16LE"
}

test "in any form, a true name is read, a false one is a mistake, and any other is unsupported" {
  form = each(Form.all)
  name = each(
    Form.all.flat_map(any_form => any_form.names.words().map(word => Text(word)))
      + ["UTF8", "UCS-2", "unicode", "latin1", "windows-1252", "UTF-32"]
  )
  text = declaring(each(name, name.lower_ascii()))
  bytes = match form {
    :plain => copy text.bytes
    :marked => copy "\u{feff}{text}".bytes
    :big_end | :small_end => utf16(text, form == :big_end)
  }

  if form.names.words().has(name) {
    expect decode(bytes) == text
  } else if Form.all.any(other => other.names.words().has(name)) {
    expect decode(bytes) fails xml.Error { kind: :malformed, .. }
  } else {
    expect decode(bytes) fails xml.Error { kind: :unsupported, .. }
  }
}
