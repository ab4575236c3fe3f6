// Why a call is refused, and the checks that don't depend on where the writer is.

import ./names { Name, Namespace, xmlns_uri }
import ./syntax

pub type Refusal =
  | forbidden_character(Char)
  | invalid_name(Text)
  | reserved_name
  | duplicate_attribute(Name)
  | no_start_tag
  | no_open_element
  | text_outside_root
  | second_root
  | unfinished
  // The number is the byte at which the faulty tag, text or line end begins, or where an end tag or
  // the root is missing.
  | malformed_fragment(Flaw, Int)
  | text_in_laid_out_element
  | namespace_not_in_scope(Name)

pub table Flaw        | description: Str {
  bad_tag             | "a broken tag"
  bad_reference       | "an & that doesn't begin a known entity or an allowed character"
  bad_comment         | "a comment that isn't closed at its first --"
  bad_instruction     | "a broken processing instruction or XML declaration"
  bad_cdata           | "only one end of a CDATA section"
  doctype             | "a DOCTYPE"
  mismatched_end      | "an end tag that doesn't match"
  unclosed_element    | "an element that's still open"
  undeclared_prefix   | "a prefix that it doesn't declare"
  bad_declaration     | "a namespace declaration that XML forbids"
  duplicate_attribute | "a duplicate attribute"
  no_root             | "an XML declaration, but ends with no root element"
  second_root         | "an XML declaration, but a second root element"
  text_outside_root   | "an XML declaration, but text outside the root element"
  xml_1_1_line_end    | "a line end that only XML 1.1 has (U+0085 or U+2028)"
}

pub Refusal is Shown {
  fn text(self) -> Text {
    match self {
      :forbidden_character(c) => "XML forbids the character U+{Int(c).hex(4).upper_ascii()}"
      :invalid_name(name) => "\"{name}\" can't be a local name or a prefix"
      :reserved_name => "xmlns and its namespace are reserved for declarations"
      :duplicate_attribute(name) => "the element already has the attribute {name}"
      :no_start_tag => "no start tag is open for attributes"
      :no_open_element => "there's no open element to end"
      :text_outside_root => "only whitespace is allowed outside the root element"
      :second_root => "the document already has a root element"
      :unfinished => "the document has no root element, or hasn't ended it"
      :malformed_fragment(flaw, at) => "the fragment has {flaw.description} at byte {at}"
      :text_in_laid_out_element =>
        "the element's children are already indented, so it can't take text: "
          + "call keep_inline() just after starting it, or begin it with text"
      :namespace_not_in_scope(name) =>
        "the start tag is already written, without what the name {name} needs: "
          + "call declare() with its namespace just after starting the element"
    }
  }
}

pub fn check_characters(text: Str) fails Refusal {
  if syntax.first_forbidden(text) is some(c) { fail :forbidden_character(c) }
}

pub fn check_ncname(text: Str) fails Refusal {
  if not syntax.is_ncname(text) { fail :invalid_name(text) }
}

pub fn check_namespace(namespace: Namespace) fails Refusal {
  check_characters(namespace.uri)
  if namespace.uri == xmlns_uri { fail :reserved_name }
  if namespace.prefix is some(prefix) and prefix != "" { check_ncname(prefix) }
}

pub fn check_name(name: Name) fails Refusal {
  check_namespace(name.namespace)
  check_ncname(name.local)
}

pub fn check_attribute_name(name: Name) fails Refusal {
  check_name(name)

  // This would change the default namespace behind the writer's back.
  if name.local == "xmlns" and name.namespace.uri == "" { fail :reserved_name }
}
