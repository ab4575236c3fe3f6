// The characters and names that XML 1.0 (fifth edition) allows, and how text is escaped.

import ./standard

pub const whitespace = ascii_set(" \t\n\r")

// Returns the first character that XML has no way to write, even as a reference.
pub fn first_forbidden(text: Str) -> Char? {
  claim (result is not none) == standard.has_forbidden(text)

  for c in text.chars {
    if not is_allowed(c) { return c }
  }

  none
}

pub fn is_allowed(c: Char) -> Bool {
  claim result == standard.is_char(Int(c))

  if c < ' ' { c is '\t' | '\n' | '\r' } else { Int(c) is not 0xFFFE | 0xFFFF }
}

pub fn is_whitespace(text: Str) -> Bool { text.skip(0, whitespace) == text.size }

// Whether this is a name without a colon, as a prefix or a local name has to be.
pub fn is_ncname(text: Str) -> Bool {
  claim result == standard.is_ncname(text)

  var is_first = true
  for c in text.chars {
    if not can_start_name(c) and (is_first or not can_only_continue_name(c)) { return false }
    is_first = false
  }

  not is_first
}

// Production 4, without the colon.
fn can_start_name(c: Char) -> Bool {
  c is 'a'..='z' | 'A'..='Z' | '_'
    or Int(c) is 0xC0..=0xD6 | 0xD8..=0xF6 | 0xF8..=0x2FF | 0x370..=0x37D | 0x37F..=0x1FFF
    or Int(c) is 0x200C..=0x200D | 0x2070..=0x218F | 0x2C00..=0x2FEF | 0x3001..=0xD7FF
    or Int(c) is 0xF900..=0xFDCF | 0xFDF0..=0xFFFD | 0x10000..=0xEFFFF
}

// What production 4a adds.
fn can_only_continue_name(c: Char) -> Bool {
  c is '0'..='9' | '-' | '.' or Int(c) is 0xB7 | 0x300..=0x36F | 0x203F..=0x2040
}

// Every > is escaped, since the "]]" that would make it an error may have come in an earlier call.
// A parser would turn a bare carriage return into a line feed.
const special_in_text = ascii_set("&<>\r")

// A parser would turn a bare tab or line break in a value into a space.
const special_in_value = ascii_set("&<>\"\t\n\r")

pub fn add_text(edit out: Text, text: Str) {
  claim out == old out + escaped(text, false)

  add_escaped(edit out, text, false)
}

// Adds all or part of a value that's between double quotes.
pub fn add_value(edit out: Text, value: Str) {
  claim out == old out + escaped(value, true)

  add_escaped(edit out, value, true)
}

pub fn add_attribute(edit out: Text, spelling: Str, value: Str) {
  claim out == old out + " " + spelling + "=\"" + escaped(value, true) + "\""

  out.add(" {spelling}=\"")
  add_value(edit out, value)
  out.push('"')
}

pub fn add_declaration(edit out: Text, prefix: Str, uri: Str) {
  claim out == old out + declaration(prefix, uri)

  add_attribute(edit out, if prefix == "" { "xmlns" } else { "xmlns:{prefix}" }, uri)
}

fn add_escaped(edit out: Text, text: Str, is_value: Bool) {
  claim out == old out + escaped(text, is_value)

  special = if is_value { special_in_value } else { special_in_text }
  var rest = text
  while rest.find_in(special) is some(at) {
    invariant out + escaped(rest, is_value) == old out + escaped(text, is_value)

    proof plain_run_is_kept(rest, at, is_value)

    out.add(rest[..at])
    match rest[at] {
      '&' => out.add("&amp;")
      '<' => out.add("&lt;")
      '>' => out.add("&gt;")
      '"' => out.add("&quot;")
      else => out.add("&#{rest[at]};")
    }

    rest = rest[at + 1..]
  }

  proof plain_run_is_kept(rest, rest.size, is_value)
  out.add(rest)
}

pub spec fn declaration(prefix: [u8], uri: [u8]) -> [u8] {
  " xmlns" + (if prefix == "" { "" } else { ":" + prefix }) + "=\"" + escaped(uri, true) + "\""
}

pub spec fn escaped(text: [u8], is_value: Bool) -> [u8] {
  first = text.first() else return []
  escaped_byte(first, is_value) + escaped(text[1..], is_value)
}

spec fn escaped_byte(byte: u8, is_value: Bool) -> [u8] {
  match byte {
    '&' => "&amp;"
    '<' => "&lt;"
    '>' => "&gt;"
    '\r' => "&#13;"
    '"' if is_value => "&quot;"
    '\t' if is_value => "&#9;"
    '\n' if is_value => "&#10;"
    else => [byte]
  }
}

// Escaped text reads back exactly, and has no effect on how the text after it is read.
pub proof fn escaped_reads_back(text: [u8], after: [u8], is_value: Bool) {
  require standard.unescaped(after, is_value) is not none

  claim standard.unescaped(escaped(text, is_value) + after, is_value)
    == text + (standard.unescaped(after, is_value) else [])

  if text.first() is some(first) {
    escaped_reads_back(text[1..], after, is_value)
    escaped_byte_reads_back(first, escaped(text[1..], is_value) + after, is_value)
  }
}

proof fn escaped_byte_reads_back(byte: u8, after: [u8], is_value: Bool) {
  claim if standard.unescaped(after, is_value) is some(rest) {
    standard.unescaped(escaped_byte(byte, is_value) + after, is_value) == [byte] + rest
  }
}

pub proof fn plain_run_is_kept(text: [u8], size: Int, is_value: Bool) {
  require 0 <= size <= text.size
  require every at in 0..size { escaped_byte(text[at], is_value) == [text[at]] }

  claim escaped(text, is_value) == text[..size] + escaped(text[size..], is_value)
}
