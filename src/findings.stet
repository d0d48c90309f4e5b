// What the checker has to say about one file.
import unicode

pub type Severity =
  | error      // The file has a mistake.
  | unchecked  // The file uses something that the checker can't judge.
  | warning    // The file is valid, but may not be what its author meant.

pub data Finding { line: Int, severity: Severity, message: Text }

pub data Findings { all: List<Finding> = [] }

pub fn Findings.error(edit self, line: Int, take message: Text) {
  @all.push(Finding { line, severity: :error, message })
}

pub fn Findings.unchecked(edit self, line: Int, take message: Text) {
  @all.push(Finding { line, severity: :unchecked, message })
}

pub fn Findings.warning(edit self, line: Int, take message: Text) {
  @all.push(Finding { line, severity: :warning, message })
}

// Reports something as unchecked, in the usual words.
pub fn Findings.unsupported(edit self, line: Int, what: Str) {
  @unchecked(line, "{what} is outside the supported subset")
}

pub fn Findings.has(self, severity: Severity) -> Bool {
  @all.any(finding => finding.severity == severity)
}

// Whether nothing that had been found before has been lost or changed.
pub spec fn Findings.keeps(self, before: Findings) -> Bool { before.all.is_prefix_of(@all) }

// Whether there's nothing but warnings.
pub spec fn Findings.is_clean(self) -> Bool { not @has(:error) and not @has(:unchecked) }

// Whether a reader would miss the character, or take it for an ordinary space. NOTES.md lists
// them.
pub fn is_hidden(char: Char) -> Bool {
  unicode.is_default_ignorable(char)
    or Int(char) is 0x2800 | 0xFFF9..=0xFFFC  // These are blank too, but Unicode leaves them out.
    or (char.is_space() and char != ' ')
}

pub spec fn in_quotes(text: [u8]) -> [u8] {
  "\"" + text.flat_map(byte => if byte is '"' | '\\' { ['\\', byte] } else { [byte] }) + "\""
}

// Quotes text from a file, so that its spaces show and it's clear where it ends.
pub fn quoted(text: Str) -> Text {
  claim result == in_quotes(text) by {
    replaces_each(text, '\\')
    replaces_each(text.replace("\\", "\\\\"), '"')
    escapes_both(text)
  }

  "\"" + text.replace("\\", "\\\\").replace("\"", "\\\"") + "\""
}

spec fn escaped(text: [u8], mark: u8) -> [u8] {
  text.flat_map(byte => if byte == mark { ['\\', byte] } else { [byte] })
}

proof fn replaces_each(text: [u8], mark: u8) {
  claim text.replace([mark], ['\\', mark]) == escaped(text, mark)
  decreases text.size

  if text.find_bytes([mark]) is some(at) {
    replaces_each(text[at + 1..], mark)
    nothing_to_escape(text[..at], mark)
  }
}

proof fn nothing_to_escape(text: [u8], mark: u8) {
  require not text.has(mark)
  claim escaped(text, mark) == text
}

proof fn escapes_both(text: [u8]) {
  claim escaped(escaped(text, '\\'), '"')
    == text.flat_map(byte => if byte is '"' | '\\' { ['\\', byte] } else { [byte] })
}

expect quoted(` a"\`) == `" a\"\\"`
