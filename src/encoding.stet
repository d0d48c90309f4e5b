// Turns an XML file's bytes into text, going by its byte-order mark and its declaration.
import ./xml

pub fn decode(bytes: [u8]) -> Text {
  if bytes.strip_prefix([0xFF, 0xFE]) is some(rest) {
    return from_utf16(rest, is_big_endian: false)
  }

  if bytes.strip_prefix([0xFE, 0xFF]) is some(rest) { return from_utf16(rest, is_big_endian: true) }
  if bytes.first_items(2).has(0) {
    fail unsupported("UTF-16 without a byte-order mark, or UTF-32,")
  }

  unmarked = bytes.strip_prefix([0xEF, 0xBB, 0xBF])
  body = unmarked else bytes

  // The declaration is ASCII, so it reads the same in each encoding that's left.
  declared = xml.declared_encoding(body.utf8_lossy()) else "UTF-8"
  match declared.upper_ascii() {
    "UTF-8" => from_utf8(body)
    _ if unmarked is not none => fail refusal(declared)
    "ISO-8859-1" => Text.from_latin1(body)
    "US-ASCII" => from_ascii(body)
    else => fail refusal(declared)
  }
}

fn from_utf8(bytes: [u8]) -> Text {
  if bytes.utf8() is some(text) { return text }
  at = bytes.find_invalid_utf8() else panic("the bytes aren't UTF-8")
  fail xml.malformed(last_line(bytes[..at].utf8_lossy()), "this line isn't valid UTF-8")
}

fn from_ascii(bytes: [u8]) -> Text {
  at = bytes.find_where(byte => byte > 0x7F) else return from_utf8(bytes)
  fail xml.malformed(
    last_line(bytes[..at].utf8_lossy()),
    "the file says that it's in US-ASCII, but this line isn't",
  )
}

fn from_utf16(bytes: [u8], is_big_endian: Bool) -> Text {
  var units = List<u16>()
  for at in 0..bytes.size by 2 {
    unit = if is_big_endian { bytes.be16(at) } else { bytes.le16(at) }
    units.push(unit else fail invalid_utf16(units))
  }

  if units.first() == 0 { fail unsupported("UTF-32") }

  // Decoding replaces half of a surrogate pair, so that's where the two differ.
  text = Text.from_utf16(units)
  valid = units.common_prefix(text.to_utf16())
  if valid.size < units.size { fail invalid_utf16(valid) }

  own_name = if is_big_endian { "UTF-16BE" } else { "UTF-16LE" }
  declared = xml.declared_encoding(text) else return text
  if not ["UTF-16", own_name].has(declared.upper_ascii()) { fail refusal(declared) }
  text
}

fn invalid_utf16(before: [u16]) -> xml.Error {
  xml.malformed(last_line(Text.from_utf16(before)), "this line isn't valid UTF-16")
}

fn last_line(text: Str) -> Int { xml.normalize_line_ends(text).count("\n") + 1 }

// Says why a file can't be read as it's declared. An unknown name might be true of it.
fn refusal(declared: Str) -> xml.Error {
  match declared.upper_ascii() {
    "UTF-8" | "UTF-16" | "UTF-16BE" | "UTF-16LE" | "ISO-8859-1" | "US-ASCII" =>
      xml.malformed(1, "the file says that it's in {declared}, but it isn't")
    else => unsupported("the encoding {declared}")
  }
}

fn unsupported(encoding: Str) -> xml.Error {
  xml.Error { kind: :unsupported, line: 1, message: "{encoding} isn't supported" }
}
