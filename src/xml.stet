// Reads XML 1.0 with namespaces into a tree that remembers its lines. It doesn't read DTDs.
import scan

pub const xml_namespace = "http://www.w3.org/XML/1998/namespace"

// Shared, since a copy in each element would let a small file use up the memory.
pub type Namespace = Frozen<Text>

// `name` has no prefix, and `namespace` is empty if there's none.
pub data Element {
  namespace: Namespace,
  name: Text,
  line: Int,
  attributes: List<Attribute>,
  content: List<Node>,
}

pub data Attribute { namespace: Namespace, name: Text, value: Text, line: Int }

pub type Node =
  | element(Element)
  | text(text: Text, line: Int)  // This is the line of its first character that isn't white space.

pub type ErrorKind =
  | malformed
  | unsupported  // The file may be good XML, but this reader can't tell.

pub data Error { kind: ErrorKind, line: Int, message: Text }

// Returns the root element.
pub fn parse(source: Str) -> Element {
  text = normalize_line_ends(source)
  check_characters(text)
  var parser = Parser.new(text)
  _ = parser.read_declaration()
  parser.skip_misc()
  if parser.input.rest.starts_with("<!DOCTYPE") {
    fail parser.unsupported("a DOCTYPE isn't supported, and it could change what the file means")
  }

  if not parser.input.eat("<") { fail parser.error("expected the root element") }

  root = parser.read_element() catch TooDeep(_) {
    fail parser.unsupported("elements are nested more than 1,000 deep")
  }

  parser.skip_misc()
  if not parser.input.is_at_end() { fail parser.error("there's more after the root element") }
  root
}

// Returns the encoding that the XML declaration names, if there is one.
pub fn declared_encoding(source: Str) -> Text? {
  text = normalize_line_ends(source)
  var parser = Parser.new(text)
  parser.read_declaration()
}

pub fn normalize_line_ends(text: Str) -> Text { text.replace("\r\n", "\n").replace("\r", "\n") }

// Whether the text is a name with no colon, which XML calls an NCName.
pub fn is_plain_name(text: Str) -> Bool {
  var rest = text
  first = rest.next_char() else return false
  for char in rest.chars {
    if not is_name_char(char) { return false }
  }

  is_name_start(first)
}

// Returns the value of an attribute that's in no namespace.
pub fn Element.attribute(self, name: Str) -> read Attribute? {
  @attributes.first_where(attribute => attribute.namespace.is_empty() and attribute.name == name)
}

// Returns all the text inside the element, at any depth, with nothing to show where its tags were.
pub fn Element.text(self) -> Text {
  var all = ""
  for node in @content {
    match node {
      :text(text, _) => all.add(text)
      :element(child) => all.add(child.text())
    }
  }

  all
}

fn is_name_start(char: Char) -> Bool {
  char is 'a'..='z' | 'A'..='Z' | '_'
    or Int(char) is 0xC0..=0xD6 | 0xD8..=0xF6 | 0xF8..=0x2FF | 0x370..=0x37D | 0x37F..=0x1FFF
    or Int(char) is 0x200C..=0x200D | 0x2070..=0x218F | 0x2C00..=0x2FEF | 0x3001..=0xD7FF
    or Int(char) is 0xF900..=0xFDCF | 0xFDF0..=0xFFFD | 0x10000..=0xEFFFF
}

fn is_name_char(char: Char) -> Bool {
  is_name_start(char)
    or char is '0'..='9' | '-' | '.'
    or Int(char) is 0xB7 | 0x300..=0x36F | 0x203F..=0x2040
}

fn is_allowed(char: Char) -> Bool {
  char is '\t' | '\n' | '\r' or Int(char) is 0x20..=0xFFFD | 0x10000..=0x10FFFF
}

fn check_characters(text: Str) {
  var line = 1
  for char in text.chars {
    if char == '\n' { line += 1 }
    if not is_allowed(char) {
      fail malformed(line, "the character U+{Int(char).hex(4).upper_ascii()} isn't allowed")
    }
  }
}

pub fn malformed(line: Int, take message: Text) -> Error {
  Error { kind: :malformed, line, message }
}

const spaces = ascii_set(" \t\n")
const text_ends = ascii_set("<&")
const value_ends = ascii_set("<&\"'\t\n")

type Parser {
  input: scan.Scanner,
  lines: scan.LineIndex,
  // Each prefix's namespaces, with the innermost last. The default namespace's prefix is empty.
  bindings: Map<Text, List<Namespace>>,
  no_namespace: Namespace,
}

// An attribute as it's written, with its prefix still in its name.
type RawAttribute { name: Text, value: Text, line: Int }

fn Parser.new(text: Str) -> Parser {
  no_namespace = Frozen.of(Text(""))
  var bindings = Map<Text, List<Namespace>>()
  bindings[""] = [no_namespace]
  bindings["xml"] = [Frozen.of(Text(xml_namespace))]
  Parser { input: scan.new(text), lines: scan.LineIndex.new(text), bindings, no_namespace }
}

fn Parser.line(self) -> Int { @lines.line_at(@input.offset()) }
fn Parser.error(self, take message: Text) -> Error { malformed(@line(), message) }

fn Parser.unsupported(self, take message: Text) -> Error {
  Error { kind: :unsupported, line: @line(), message }
}

// Returns whether there were any.
fn Parser.skip_spaces(edit self) -> Bool { not @input.eat_while(spaces).is_empty() }

// Reads the XML declaration, if there is one, and returns the encoding that it names.
fn Parser.read_declaration(edit self) -> Text? {
  rest = try @input.rest.strip_prefix("<?xml")
  if not spaces.has(try rest.get(0)) { return none }
  _ = @input.eat("<?xml")

  version = @read_setting("version") else fail @error("the XML declaration needs a version")
  if version == "1.1" { fail @unsupported("XML 1.1 isn't supported") }
  if version != "1.0" { fail @error("the XML version has to be 1.0") }
  encoding = @read_setting("encoding")
  if @read_setting("standalone") is some(standalone) and standalone is not "yes" | "no" {
    fail @error("standalone has to be yes or no")
  }

  _ = @skip_spaces()
  if not @input.eat("?>") { fail @error("expected ?> to end the XML declaration") }
  encoding
}

fn Parser.read_setting(edit self, name: Str) -> Text? {
  var ahead = @input
  if ahead.eat_while(spaces).is_empty() or not ahead.eat(name) { return none }
  @input = ahead
  quote = @read_opening_quote(name)
  @read_until(quote, "the value of {name}")
}

// Skips the spaces, comments and processing instructions that may surround the root element.
fn Parser.skip_misc(edit self) {
  while @skip_spaces() or @skip_comment_or_instruction() {}
}

fn Parser.skip_comment_or_instruction(edit self) -> Bool {
  if @input.eat("<!--") {
    _ = @read_until("--", "a comment")
    if not @input.eat(">") { fail @error("a comment can't contain --") }
    return true
  }

  if not @input.eat("<?") { return false }
  target = @read_name()
  if target.lower_ascii() == "xml" {
    fail @error(
      "the XML declaration has to be the very first thing in the file, as <?xml version=\"1.0\"?>"
    )
  }

  if target.has(':') or not (@skip_spaces() or @input.rest.starts_with("?>")) {
    fail @error("a processing instruction has to begin with a plain name")
  }

  _ = @read_until("?>", "a processing instruction")
  true
}

// Returns the text before `end`, and moves past both.
fn Parser.read_until(edit self, end: Str, what: Str) -> Text {
  line = @line()
  text = Text(@input.eat_until_text(end))
  if not @input.eat(end) { fail malformed(line, "{what} is never closed") }
  text
}

fn Parser.read_name(edit self) -> Text {
  name = @input.eat_chars_while(char => is_name_char(char) or char == ':')
  if name.is_empty() { fail @error("expected a name") }
  (first, second) = name.cut(':')
  if not is_plain_name(first) or (second is some(local) and not is_plain_name(local)) {
    fail @error("{name} isn't a valid name")
  }

  name
}

// Reads an element whose < has just been read.
fn Parser.read_element(edit self) -> Element {
  claim every prefix, _ in old @bindings { @bindings.has(prefix) }
  max_depth 1000  // This keeps every walk of the tree well within the stack.

  line = @line()
  tag = @read_name()
  written = @read_attributes(tag)
  prefixes = @bind_prefixes(written)
  (namespace, name) = @resolve(tag, line)
  attributes = @resolve_attributes(written)

  var content = List<Node>()
  if not @input.eat("/>") {
    if not @input.eat(">") { fail @error("expected > to end the tag <{tag}>") }
    loop {
      invariant every prefix in prefixes { @bindings.has(prefix) }

      if @read_text() is some(text) { content.push(text) }
      if @input.eat("</") { break }
      if not @input.eat("<") { fail malformed(line, "<{tag}> is never closed") }
      content.push(:element(@read_element()))
    }

    closing = @read_name()
    if closing != tag {
      fail @error("found </{closing}>, but <{tag}> from line {line} is still open")
    }

    _ = @skip_spaces()
    if not @input.eat(">") { fail @error("expected > to end the tag </{tag}>") }
  }

  for prefix in prefixes {
    invariant every bound in prefixes { @bindings.has(bound) }

    _ = @bindings[prefix].pop()
  }

  Element { namespace, name, line, attributes, content }
}

fn Parser.read_attributes(edit self, tag: Str) -> List<RawAttribute> {
  var attributes = List<RawAttribute>(), names = Set<Text>()
  while @skip_spaces() and @input.peek() is some(next) and is_name_start(next) {
    line = @line()
    name = @read_name()
    if names.has(name) { fail @error("<{tag}> has the attribute {name} twice") }
    names.add(name)
    value = @read_value(name)
    attributes.push(RawAttribute { name, value, line })
  }

  attributes
}

// Reads the = after a name and the quote after that, and returns the quote.
fn Parser.read_opening_quote(edit self, name: Str) -> Text {
  _ = @skip_spaces()
  if not @input.eat("=") { fail @error("expected = after {name}") }
  _ = @skip_spaces()
  for quote in ["\"", "'"] {
    if @input.eat(quote) { return quote }
  }

  fail @error("the value of {name} has to be in quotes")
}

fn Parser.read_value(edit self, name: Str) -> Text {
  quote = @read_opening_quote(name)
  line = @line()
  var value = ""
  loop {
    value.add(@input.eat_until_one_of(value_ends))
    if @input.eat(quote) { return value }
    match @input.next() {
      none | some('<') =>
        fail malformed(line, "the value of {name} isn't closed, or has a < that should be &lt;")
      some('&') => value.push_char(@read_reference())
      some('\t') | some('\n') => value.push(' ')
      some(other_quote) => value.push_char(other_quote)
    }
  }
}

// Reads any text up to the next tag, or to the end of the file.
fn Parser.read_text(edit self) -> Node? {
  var text = "", line: Int? = none
  loop {
    start = @input.offset()
    piece = @read_piece() else break
    if line is none and not piece.trim().is_empty() {
      indent = piece[..piece.size - piece.trim_start().size]
      line = @lines.line_at(start) + indent.count("\n")
    }

    text.add(piece)
  }

  if text.is_empty() { none } else { :text(text, line else @line()) }
}

// Reads some plain text, a reference, a CDATA section, or something that adds no text.
fn Parser.read_piece(edit self) -> Text? {
  if @input.eat("&") { return "{@read_reference()}" }
  if @input.eat("<![CDATA[") { return @read_until("]]>", "a CDATA section") }
  if @skip_comment_or_instruction() { return "" }

  start = @input.offset()
  run = @input.eat_until_one_of(text_ends)
  if run.find_bytes("]]>") is some(at) {
    fail malformed(@lines.line_at(start + at), "]]> has to be written as ]]&gt;")
  }

  if run.is_empty() { none } else { run }
}

// Reads a reference whose & has just been read.
fn Parser.read_reference(edit self) -> Char {
  name = @input.eat_chars_while(char => is_name_char(char) or char == '#')
  if not @input.eat(";") { fail @error("an & has to be written as &amp;") }
  referenced_char(name) else fail @error("&{name}; isn't a character that XML knows or allows")
}

fn referenced_char(name: Str) -> Char? {
  match name {
    "lt" => '<'
    "gt" => '>'
    "amp" => '&'
    "quot" => '"'
    "apos" => '\''
    else => {
      digits = try name.strip_prefix("#")
      code = if digits.strip_prefix("x") is some(hex) {
        hex.parse_digits(16)
      } else {
        digits.parse_digits(10)
      }

      char = try Char.of(try u32.of(try code))
      if is_allowed(char) { char } else { none }
    }
  }
}

// Returns the prefix that an attribute such as xmlns:m declares, which is empty for plain xmlns.
fn RawAttribute.declared_prefix(self) -> Str? {
  if @name == "xmlns" { "" } else { @name.strip_prefix("xmlns:") }
}

// Brings a tag's namespace declarations into scope, and returns their prefixes.
fn Parser.bind_prefixes(edit self, attributes: [RawAttribute]) -> List<Text> {
  claim every prefix, _ in old @bindings { @bindings.has(prefix) }
  claim if succeeds {
    every prefix in result { @bindings.has(prefix) }
  }

  var prefixes = List<Text>()
  for attribute in attributes {
    prefix = attribute.declared_prefix() else continue
    is_reserved = prefix == "xmlns"
      or attribute.value == "http://www.w3.org/2000/xmlns/"
      or (prefix == "xml") != (attribute.value == xml_namespace)
    if is_reserved or (attribute.value.is_empty() and not prefix.is_empty()) {
      fail malformed(attribute.line, "{attribute.name} can't be \"{attribute.value}\"")
    }

    // It's compared for each attribute that uses it, so a huge one would make a small file slow.
    if attribute.value.size > 1000 {
      fail @unsupported("a namespace's name is longer than 1,000 bytes")
    }

    @bindings.get_or_insert(prefix, []).push(Frozen.of(attribute.value))
    prefixes.push(prefix)
  }

  prefixes
}

// Returns an element's or a prefixed attribute's namespace, and its name without the prefix.
fn Parser.resolve(self, written: Str, line: Int) -> (Namespace, Text) {
  (prefix, name) = if written.cut(':') is (before, some(after)) {
    (before, after)
  } else {
    ("", written)
  }

  if @bindings.get(prefix) is some(scopes) and scopes.last() is some(namespace) {
    return (namespace, name)
  }

  fail malformed(line, "the prefix {prefix} isn't declared")
}

fn Parser.resolve_attributes(self, written: [RawAttribute]) -> List<Attribute> {
  var attributes = List<Attribute>(), qualified = Set<(Text, Text)>()
  for raw in written {
    if raw.declared_prefix() is not none { continue }
    var attribute = Attribute {
      namespace: @no_namespace,
      name: raw.name,
      value: raw.value,
      line: raw.line,
    }

    if raw.name.has(':') {
      resolved = @resolve(raw.name, raw.line)
      expanded = (resolved.0.value, resolved.1)
      if qualified.has(expanded) {
        fail malformed(raw.line, "{raw.name} repeats another attribute")
      }

      qualified.add(expanded)
      attribute.namespace = resolved.0
      attribute.name = resolved.1
    }

    attributes.push(attribute)
  }

  attributes
}
