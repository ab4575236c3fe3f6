// What XML 1.0 (fifth edition) and Namespaces 1.0 say, in the terms that the claims use.
//
// Nothing here may call the code or use its constants, or one slip would change both.

// Production 2.
pub spec fn is_char(code: Int) -> Bool {
  code is 0x9 | 0xA | 0xD | 0x20..=0xD7FF | 0xE000..=0xFFFD | 0x10000..=0x10FFFF
}

pub spec fn has_forbidden(text: [u8]) -> Bool {
  any code in utf8_chars(text) { not is_char(code) }
}

// Production 3, or nothing at all.
pub spec fn is_blank(text: [u8]) -> Bool {
  every byte in text { byte is 0x20 | 0x9 | 0xD | 0xA }
}

// Production 4.
pub spec fn is_name_start_char(code: Int) -> Bool {
  code is 0x3A | 0x41..=0x5A | 0x5F | 0x61..=0x7A
    or code is 0xC0..=0xD6 | 0xD8..=0xF6 | 0xF8..=0x2FF | 0x370..=0x37D | 0x37F..=0x1FFF
    or code is 0x200C..=0x200D | 0x2070..=0x218F | 0x2C00..=0x2FEF | 0x3001..=0xD7FF
    or code is 0xF900..=0xFDCF | 0xFDF0..=0xFFFD | 0x10000..=0xEFFFF
}

// Production 4a.
pub spec fn is_name_char(code: Int) -> Bool {
  is_name_start_char(code)
    or code is 0x2D | 0x2E | 0x30..=0x39 | 0xB7 | 0x300..=0x36F | 0x203F..=0x2040
}

// Whether this begins as production 23 does, after any byte order mark.
pub spec fn has_xml_declaration(xml: [u8]) -> Bool {
  rest = if xml.starts_with("\u{feff}") { xml[3..] } else { xml }
  rest.starts_with("<?xml") and rest.get(5) is some(0x20 | 0x9 | 0xD | 0xA)
}

// Production 4 of Namespaces: a name without a colon.
pub spec fn is_ncname(text: [u8]) -> Bool {
  codes = utf8_chars(text)
  codes.size > 0
    and is_name_start_char(codes[0])
    and every code in codes { is_name_char(code) and code != 0x3A }
}

// Productions 7 to 11 of Namespaces.
pub spec fn prefix_and_local(written: [u8]) -> ([u8]?, [u8]) {
  colon = written.find(':') else return (none, written)
  (written[..colon], written[colon + 1..])
}

// Whether an element or an attribute can be in this namespace (Namespaces, section 3).
pub spec fn is_usable_uri(uri: [u8]) -> Bool {
  not has_forbidden(uri) and uri != "http://www.w3.org/2000/xmlns/"
}

// Whether a document may bind this prefix, or "" for the default, to this namespace (section 3).
pub spec fn may_declare(prefix: [u8], uri: [u8]) -> Bool {
  is_usable_uri(uri)
    and (prefix == "xml") == (uri == "http://www.w3.org/XML/1998/namespace")
    and (prefix == "" or (is_ncname(prefix) and prefix != "xmlns" and uri != ""))
}

// What a parser makes of an element's text, or of a value between double quotes (sections 2.4,
// 2.11, 3.3.3 and 4.1). This is none for markup, and for whatever a parser might change or refuse,
// such as a bare carriage return or the > of ]]>.
pub spec fn unescaped(written: [u8], is_value: Bool) -> [u8]? {
  decreases written.size

  first = written.first() else return []
  if first is '<' | '>' | '\r' or (is_value and first is '"' | '\t' | '\n') { return none }
  if first != '&' { return [first] + try unescaped(written[1..], is_value) }
  (byte, size) = try reference_at_start(written)
  [byte] + try unescaped(written[size..], is_value)
}

// The character that a reference stands for, and the reference's size. XML has more than these.
spec fn reference_at_start(written: [u8]) -> (u8, Int)? {
  claim if result is some((_, size)) { 0 < size <= written.size }

  if appears_at(written, "&amp;", 0) { return ('&', 5) }
  if appears_at(written, "&lt;", 0) { return ('<', 4) }
  if appears_at(written, "&gt;", 0) { return ('>', 4) }
  if appears_at(written, "&quot;", 0) { return ('"', 6) }
  if appears_at(written, "&#9;", 0) { return (9, 4) }
  if appears_at(written, "&#10;", 0) { return (10, 5) }
  if appears_at(written, "&#13;", 0) { return (13, 5) }
  none
}

// A name can't end a tag or a value, begin a reference, or pass for a prefix and a local name.
pub proof fn name_holds_no_markup(name: Str) {
  require is_ncname(name)

  claim name.size > 0 and not has_forbidden(name)
  claim every byte in name.bytes {
    byte > ' ' and byte is not '<' | '>' | '/' | '=' | '"' | '\'' | '&' | ':' | '?' | '!'
  }

  ascii_bytes_are_characters(name)
}

proof fn ascii_bytes_are_characters(text: Str) {
  claim every byte in text.bytes { byte >= 128 or utf8_chars(text).has(Int(byte)) }
}

pub proof fn printable_ascii_is_allowed(text: [u8]) {
  require every byte in text { byte is 0x20..=0x7E }

  claim not has_forbidden(text)

  // Each byte is a whole character.
  if not text.is_empty() { printable_ascii_is_allowed(text[1..]) }
}
