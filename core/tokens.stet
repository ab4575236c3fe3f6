// Splits a fragment's text into tokens. Whether the tags nest, and what their prefixes mean, is
// left to the caller.

import ./refusal { Flaw, Refusal, check_characters }
import ./standard
import ./syntax { is_ncname, whitespace }

// A name as it's written. The prefix is "" if it has none.
pub data RawName { spelling: Str, prefix: Str, local: Str }
pub data RawAttribute { name: RawName, value: Text }
pub data RawTag { name: RawName, attributes: List<RawAttribute>, is_empty: Bool }

// Text and values are decoded, and a CDATA section is just text.
pub type Token =
  | start(RawTag)
  | end(Str)
  | text(Text)
  // Whitespace that's written as itself, which is the only kind allowed beside a root.
  | space(Text)
  | comment_or_instruction(Text)

pub type Reader {
  size: Size,
  rest: Str,
  pub readonly token_start: Int = 0,
  pub readonly has_xml_declaration: Bool = false,
  pub readonly is_xml_1_1: Bool = false,
}

const name_end = ascii_set(" \t\n\r/>=")

// Skips a byte order mark and an XML declaration, so that a whole document can be a fragment.
pub fn Reader.new(xml: Str) -> Reader fails Refusal {
  claim if succeeds {
    result.has_xml_declaration == standard.has_xml_declaration(xml)
  }

  check_characters(xml)
  rest = xml.trim_prefix("\u{feff}")
  var reader = Reader { size: xml.size, rest, token_start: xml.size - rest.size }
  if reader.rest.get("<?xml".size) is some(next) and whitespace.has(next) and reader.eat("<?xml") {
    attributes = reader.attributes() catch _ { fail reader.malformed(:bad_instruction) }
    if not reader.eat("?>") { fail reader.malformed(:bad_instruction) }
    reader.has_xml_declaration = true
    reader.is_xml_1_1 =
      attributes.any(each => each.name.spelling == "version" and each.value == "1.1")
  }

  reader
}

pub fn Reader.next(edit self) -> Token? fails Refusal {
  claim if succeeds and result is not none { @unread_size() < (old self).unread_size() }

  @token_start = @size - @rest.size
  if @rest.is_empty() { return none }
  if not @rest.starts_with("<") { return @text() }
  if @eat("<!--") { return :comment_or_instruction(@comment()) }
  if @eat("<?") { return :comment_or_instruction(@instruction()) }
  if @eat("<![CDATA[") { return :text(with_line_feeds(@through("]]>", :bad_cdata))) }

  // A DOCTYPE can define entities and default attributes, so dropping it could change the meaning.
  if @rest.starts_with("<!DOCTYPE") { fail @malformed(:doctype) }
  if @eat("</") { :end(@end_tag()) } else { :start(@start_tag()) }
}

pub spec fn Reader.unread_size(self) -> Int { @rest.size }

// Blames the token that was read last.
pub fn Reader.malformed(self, flaw: Flaw) -> Refusal { :malformed_fragment(flaw, @token_start) }

fn Reader.text(edit self) -> Token fails Refusal {
  raw = @until("<")
  if raw.contains("]]>") { fail @malformed(:bad_cdata) }
  if syntax.is_whitespace(raw) { return :space(with_line_feeds(raw)) }
  :text(decoded(with_line_feeds(raw)) else fail @malformed(:bad_reference))
}

fn Reader.comment(edit self) -> Text fails Refusal {
  body = @through("--", :bad_comment)
  @consume(">", :bad_comment)
  "<!--{body}-->"
}

fn Reader.instruction(edit self) -> Text fails Refusal {
  body = @through("?>", :bad_instruction)
  (target, _) = body.cut_in(whitespace)
  if not is_ncname(target) or target.equals_no_case_ascii("xml") {
    fail @malformed(:bad_instruction)
  }

  "<?{body}?>"
}

fn Reader.start_tag(edit self) -> RawTag fails Refusal {
  claim if succeeds { @unread_size() < (old self).unread_size() }

  @consume("<", :bad_tag)
  tag = RawTag { name: @name(), attributes: @attributes(), is_empty: @eat("/") }
  @consume(">", :bad_tag)
  tag
}

fn Reader.end_tag(edit self) -> Str fails Refusal {
  name = @name()
  _ = @eat_whitespace()
  @consume(">", :bad_tag)
  name.spelling
}

fn Reader.attributes(edit self) -> List<RawAttribute> fails Refusal {
  claim @unread_size() <= (old self).unread_size()

  var attributes = List<RawAttribute>()
  while @eat_whitespace() and @rest.get(0) is not some('/' | '>' | '?') {
    decreases @rest.size

    name = @name()
    _ = @eat_whitespace()
    @consume("=", :bad_tag)
    _ = @eat_whitespace()
    attributes.push(RawAttribute { name, value: @value() })
  }

  attributes
}

fn Reader.value(edit self) -> Text fails Refusal {
  quote = if @rest.starts_with("'") { "'" } else { "\"" }
  @consume(quote, :bad_tag)
  raw = @through(quote, :bad_tag)
  if raw.has('<') { fail @malformed(:bad_tag) }
  spaced = with_line_feeds(raw).replace("\n", " ").replace("\t", " ")
  decoded(spaced) else fail @malformed(:bad_reference)
}

fn Reader.name(edit self) -> RawName fails Refusal {
  spelling = @until(name_end)
  match spelling.cut(':') {
    (local, none) if is_ncname(local) => RawName { spelling, prefix: "", local }
    (prefix, some(local)) if is_ncname(prefix) and is_ncname(local) => RawName {
      spelling,
      prefix,
      local,
    }
    else => fail @malformed(:bad_tag)
  }
}

fn Reader.eat(edit self, expected: Str) -> Bool {
  @rest = @rest.strip_prefix(expected) else return false
  true
}

fn Reader.consume(edit self, expected: Str, flaw: Flaw) fails Refusal {
  if not @eat(expected) { fail @malformed(flaw) }
}

fn Reader.eat_whitespace(edit self) -> Bool {
  size = @rest.size
  @rest = @rest.trim_start_chars(whitespace)
  @rest.size < size
}

// Reads up to one of these characters, or to the end.
fn Reader.until(edit self, stops: AsciiSet) -> Str {
  at = @rest.find_in(stops) else @rest.size
  found = @rest[..at]
  @rest = @rest[at..]
  found
}

// Reads past the next `closer`, and returns what came before it.
fn Reader.through(edit self, closer: Str, flaw: Flaw) -> Str fails Refusal {
  from self

  (found, after) = @rest.cut_text(closer)
  @rest = after else fail @malformed(flaw)
  found
}

fn with_line_feeds(raw: Str) -> Text {
  if raw.has('\r') { raw.replace("\r\n", "\n").replace("\r", "\n") } else { raw }
}

// Replaces each reference by its character.
fn decoded(raw: Str) -> Text? {
  var text = "", rest = raw
  while rest.cut('&') is (before, some(tail)) {
    (reference, after) = tail.cut(';')
    text.add(before)
    text.push_char(try referenced(reference))
    rest = try after
  }

  text + rest
}

fn referenced(reference: Str) -> Char? {
  // A reference can't bring in a character that XML forbids.
  claim if result is some(c) { standard.is_char(Int(c)) }

  match reference {
    "amp" => '&'
    "lt" => '<'
    "gt" => '>'
    "quot" => '"'
    "apos" => '\''
    else => {
      number = try reference.strip_prefix("#")
      code = if number.strip_prefix("x") is some(hex) {
        hex.parse_digits(16)
      } else {
        number.parse_digits(10)
      }

      c = try Char.of(try u32.of(try code))
      if syntax.is_allowed(c) { c } else { none }
    }
  }
}
