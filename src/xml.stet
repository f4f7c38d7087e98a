// Reads the elements of an XML document, and checks that all of it is well-formed.
//
// Unlike XML itself, this accepts control characters and ]]> wherever text may be, since test
// runners write them. It also accepts bytes that aren't UTF-8 in text, CDATA sections, comments and
// attributes' values. A DOCTYPE is skipped, so the only entities are XML's own five.
import scan { Scanner }

// An element's attributes have their references replaced. An empty element has an end too.
pub type Event = start(name: Str, attributes: Attributes) | end
pub type Attributes = Map<Str, Text>

const spaces = ascii_set(" \t\r\n")
const text_ends = ascii_set("<&")
const value_ends = ascii_set("<&\"'\t\r\n")
const doctype_marks = ascii_set("<>\"'")

// Stands for a byte that isn't UTF-8. XML can't hold this character, so it means nothing else.
const bad_byte = "\u{ffff}"
const not_utf8 = "it isn't UTF-8"

// Passes each element's start and end to `handle`, in order. It has no recursion, so elements can
// nest to any depth. `needs_utf8` says, from an element's name and an attribute's, whether to
// refuse a value that isn't UTF-8. Any other value has U+FFFF for each such byte.
pub fn each_event<E>(document: [u8], needs_utf8: fn(Str, Str) -> Bool, handle: fn(Event) fails E) {
  for forbidden in ["\u{fffe}", "\u{ffff}"] {
    if document.find_bytes(forbidden) is some(at) {
      before = mark_bad_bytes(document[..at])
      fail scan.new(before).error_at(before.size, "XML can't hold U+FFFE or U+FFFF")
    }
  }

  if document.utf8() is some(text) {
    read_document(text, needs_utf8, handle)
  } else {
    read_document(mark_bad_bytes(document), needs_utf8, handle)
  }
}

fn mark_bad_bytes(bytes: [u8]) -> Text {
  var text = "", rest = bytes
  loop {
    good_size = rest.find_invalid_utf8() else rest.size
    text.add(rest[..good_size].utf8() else panic("it ends before the first bad byte"))
    if good_size == rest.size { return text }
    text.add(bad_byte)
    rest = rest[good_size + 1..]
  }
}

// Fails if there's a bad byte in what's been read since `start`.
fn refuse_bad_bytes(input: Scanner, start: Size) {
  if input.text_since(start).find_bytes(bad_byte) is some(at) {
    fail input.error_at(start + at, not_utf8)
  }
}

fn read_document<E>(document: Str, needs_utf8: fn(Str, Str) -> Bool, handle: fn(Event) fails E) {
  var input = scan.new(document.trim_prefix("\u{feff}")), open = List<Str>()
  skip_prolog(edit input)
  loop {
    consume(edit input, "<")
    if open.last() is some(innermost) and input.eat("/") {
      if read_name(edit input) != innermost { fail expected(input, "</{innermost}>") }
      input.skip_while(spaces)
      consume(edit input, ">")
      _ = open.pop()
      handle(:end)
    } else {
      name = read_name(edit input)
      attributes = read_attributes(edit input, attribute => needs_utf8(name, attribute))
      is_empty = input.eat("/")
      consume(edit input, ">")
      handle(:start(name, attributes))
      if is_empty { handle(:end) } else { open.push(name) }
    }

    if open.is_empty() { break }
    skip_to_tag(edit input)
  }

  skip_spaces_and_asides(edit input)
  if not input.is_at_end() { fail input.error("there's more after the root element") }
}

fn expected(input: Scanner, what: Str) -> scan.ParseError {
  if input.rest.starts_with(bad_byte) { return input.error(not_utf8) }
  input.error(if input.is_at_end() { "it's cut short" } else { "expected {what}" })
}

fn consume(edit input: Scanner, mark: Str) {
  if not input.eat(mark) { fail expected(input, mark) }
}

fn consume_spaces(edit input: Scanner) {
  if input.eat_while(spaces).is_empty() { fail expected(input, "a space") }
}

fn skip_past(edit input: Scanner, mark: Str) {
  _ = input.eat_until_text(mark)
  consume(edit input, mark)
}

fn skip_utf8_past(edit input: Scanner, mark: Str) {
  start = input.offset()
  skip_past(edit input, mark)
  refuse_bad_bytes(input, start)
}

// Skips all that comes before the root element.
fn skip_prolog(edit input: Scanner) {
  var declaration = copy input
  if declaration.eat("<?") and read_name(edit declaration) == "xml" {
    input = declaration
    if not read_attributes(edit input, _ => true).has("version") {
      fail expected(input, "XML's version")
    }

    consume(edit input, "?>")
  }

  skip_spaces_and_asides(edit input)
  if input.eat("<!DOCTYPE") {
    skip_doctype(edit input)
    skip_spaces_and_asides(edit input)
  }
}

fn skip_doctype(edit input: Scanner) {
  consume_spaces(edit input)
  _ = read_name(edit input)
  var depth = 1
  while depth > 0 {
    start = input.offset()
    _ = input.eat_until_one_of(doctype_marks)
    refuse_bad_bytes(input, start)
    if skip_aside(edit input) { continue }
    match input.next() else fail expected(input, ">") {
      '<' => depth += 1
      '>' => depth -= 1
      quote => skip_utf8_past(edit input, "{quote}")
    }
  }
}

fn skip_spaces_and_asides(edit input: Scanner) {
  input.skip_while(spaces)
  while skip_aside(edit input) { input.skip_while(spaces) }
}

// Skips a comment or a processing instruction, and returns false if neither comes next.
fn skip_aside(edit input: Scanner) -> Bool {
  if input.eat("<!--") {
    skip_past(edit input, "--")
    consume(edit input, ">")
  } else if input.eat("<?") {
    if read_name(edit input).equals_no_case_ascii("xml") {
      fail input.error("<?xml has to be at the very start, in lower case")
    }

    if not input.rest.starts_with("?>") { consume_spaces(edit input) }
    skip_utf8_past(edit input, "?>")
  } else {
    return false
  }

  true
}

// Skips an element's content, up to the next start tag or end tag.
fn skip_to_tag(edit input: Scanner) {
  loop {
    _ = input.eat_until_one_of(text_ends)
    if input.eat("&") {
      _ = read_reference(edit input)
    } else if input.eat("<![CDATA[") {
      skip_past(edit input, "]]>")
    } else if not skip_aside(edit input) {
      return
    }
  }
}

fn read_name(edit input: Scanner) -> Str {
  from input

  if not (input.peek() is some(first) and begins_name(first)) { fail expected(input, "a name") }
  input.eat_chars_while(c => begins_name(c) or continues_name(c))
}

fn begins_name(c: Char) -> Bool {
  c is 'a'..='z' | 'A'..='Z' | '_' | ':'
    or Int(c) is 0xc0..=0xd6 | 0xd8..=0xf6 | 0xf8..=0x2ff | 0x370..=0x37d | 0x37f..=0x1fff
    or Int(c) is 0x200c..=0x200d | 0x2070..=0x218f | 0x2c00..=0x2fef | 0x3001..=0xd7ff
    or Int(c) is 0xf900..=0xfdcf | 0xfdf0..=0xfffd | 0x10000..=0xeffff
}

fn continues_name(c: Char) -> Bool {
  c is '0'..='9' | '-' | '.' or Int(c) is 0xb7 | 0x300..=0x36f | 0x203f..=0x2040
}

// Also skips any spaces after them.
fn read_attributes(edit input: Scanner, needs_utf8: fn(Str) -> Bool) -> Attributes {
  from input

  var attributes = Attributes()
  while not input.eat_while(spaces).is_empty() and input.peek() is some(c) and begins_name(c) {
    name = read_name(edit input)
    if attributes.has(name) { fail input.error("the attribute {name} is repeated") }
    input.skip_while(spaces)
    consume(edit input, "=")
    input.skip_while(spaces)
    start = input.offset()
    attributes[name] = read_value(edit input)
    if needs_utf8(name) { refuse_bad_bytes(input, start) }
  }

  attributes
}

// As XML has it, a raw tab or line ending is read as a space.
fn read_value(edit input: Scanner) -> Text {
  quote = input.next() else fail expected(input, "a quote")
  if quote is not '"' | '\'' { fail input.error("an attribute's value has to be in quotes") }
  var value = ""
  loop {
    value.add(input.eat_until_one_of(value_ends))
    c = input.next() else fail expected(input, "a quote")
    if c == quote { return value }
    match c {
      '<' => fail input.error("an attribute's value can't hold <")
      '&' => value.push_char(read_reference(edit input))
      '\r' => if not input.rest.starts_with("\n") { value.push(' ') }
      '\n' | '\t' => value.push(' ')
      else => value.push_char(c)
    }
  }
}

// Reads what follows an &.
fn read_reference(edit input: Scanner) -> Char {
  name = input.eat_chars_while(c => c is '#' | '0'..='9' | 'a'..='z' | 'A'..='Z')
  if not input.eat(";") { fail expected(input, "a reference after &") }
  character_named(name) else fail input.error("&{name}; isn't one of XML's references")
}

fn character_named(name: Str) -> Char? {
  match name {
    "lt" => '<'
    "gt" => '>'
    "amp" => '&'
    "quot" => '"'
    "apos" => '\''
    else => {
      number = try name.strip_prefix("#")
      code = try if number.strip_prefix("x") is some(hex) {
        hex.parse_digits(16)
      } else {
        number.parse_digits(10)
      }

      if code is 0xfffe | 0xffff { none } else { Char.of(try u32.of(code)) }
    }
  }
}
