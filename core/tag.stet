// A start tag that's still taking attributes. Its prefixes are only chosen once it's complete,
// since a later name can change how an earlier one has to be spelled.

import ./names { Name }
import ./refusal { Refusal, check_attribute_name, check_characters, check_name }
import ./scope { Frame, Scope, Use }
import ./syntax

data Attribute { name: Name, value: Text }

// An attribute's key is its namespace and its local name, since its prefix makes no difference.
pub type Tag { name: Name, attributes: Map<(Text, Text), Attribute> = Map() }

// An element whose start tag has been written.
pub data Element { spelling: Text, frame: Frame }

pub fn Tag.new(take name: Name) -> Tag fails Refusal {
  check_name(name)
  Tag { name }
}

pub fn Tag.add_attribute(edit self, take name: Name, value: Str) fails Refusal {
  check_attribute_name(name)
  check_characters(value)
  key: (Text, Text) = (name.namespace.uri, name.local)
  if @attributes.has(key) { fail :duplicate_attribute(name) }
  @attributes.put(key, Attribute { name, value })
}

// Enters the element's scope, and writes all of the tag but its closing > or />.
pub fn Tag.write(self, edit scope: Scope, edit out: Text) -> Element {
  frame = scope.enter(@used())
  var spelling = ""
  add_name(edit spelling, scope, @name, true)
  out.add("<{spelling}")
  for binding in frame.declared { add_declaration(edit out, binding.prefix, binding.uri) }

  for _, attribute in @attributes {
    out.push(' ')
    add_name(edit out, scope, attribute.name, false)
    out.add("=\"")
    syntax.add_value(edit out, attribute.value)
    out.push('"')
  }

  Element { spelling, frame }
}

fn Tag.used(self) -> List<Use> {
  var used: List<Use> = [Use { namespace: @name.namespace, follows_default: true }]
  for _, attribute in @attributes {
    used.push(Use { namespace: attribute.name.namespace, follows_default: false })
  }

  used
}

fn add_name(edit out: Text, scope: Scope, name: Name, follows_default: Bool) {
  prefix = scope.prefix_for(name.namespace.uri, follows_default)
    else panic("a tag's namespaces are in scope once it's entered")

  if prefix != "" { out.add("{prefix}:") }
  out.add(name.local)
}

fn add_declaration(edit out: Text, prefix: Str, uri: Str) {
  if prefix == "" { out.add(" xmlns=\"") } else { out.add(" xmlns:{prefix}=\"") }
  syntax.add_value(edit out, uri)
  out.push('"')
}
