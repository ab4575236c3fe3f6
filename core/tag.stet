// A start tag that's still taking attributes. Its prefixes are only chosen once it's complete,
// since a later name can change how an earlier one has to be spelled.

part tag_terms

import ./names { Name, Namespace, Part, is_valid, is_valid_namespace, is_valid_value, xml_uri }
import ./refusal { Refusal, check_attribute_name, check_characters, check_name, check_namespace }
import ./scope { Binding, Frame, Scope, Use }
import ./standard
import ./syntax

data Attribute { name: Name, value: List<Part> }

// A namespace that's given to `declare` is only a request, since the tag may declare it under
// another prefix, or not at all if it's already in scope. What it does declare is in its element's
// Frame.
//
// An attribute's key is its namespace and its local name, since its prefix makes no difference.
pub type Tag {
  name: Name,
  requested: List<Namespace> = [],
  attributes: Map<(Text, Text), Attribute> = Map(),
}
  // Nothing gets into a tag without being checked.
  claim is_valid(@name)
  claim every namespace in @requested { is_valid_namespace(namespace) }
  claim every key, attribute in @attributes {
    key == (attribute.name.namespace.uri, attribute.name.local)
      and key != ("", "xmlns")
      and is_valid(attribute.name)
      and is_valid_value(attribute.value)
  }

// An element whose start tag has been written.
pub data Element { spelling: Text, frame: Frame }

pub fn Tag.new(take name: Name) -> Tag fails Refusal {
  check_name(name)
  Tag { name }
}

pub fn Tag.declare(edit self, take namespace: Namespace) fails Refusal {
  check_namespace(namespace)
  @requested.push(namespace)
}

pub fn Tag.add_attribute(edit self, take name: Name, take value: List<Part>) fails Refusal {
  check_attribute_name(name)
  for part in value {
    match part {
      :text(text) => check_characters(text)
      :name(inner) | :path_name(inner) => check_name(inner)
    }
  }

  key: (Text, Text) = (name.namespace.uri, name.local)
  if @attributes.has(key) { fail :duplicate_attribute(name) }
  @attributes.put(key, Attribute { name, value })
}

pub spec fn Tag.has_attribute(self, name: Name) -> Bool {
  @attributes.has((name.namespace.uri, name.local))
}

// Enters the element's scope, and writes all of the tag but its closing > or />. If the element's
// text begins with a name, the tag declares what that needs too.
pub fn Tag.write(self, edit scope: Scope, edit out: Text, text_name: read Name? = none) -> Element {
  proved require if text_name is some(name) { is_valid(name) }

  claim identical(Entered { frame: result.frame, scope }, @entered(old scope, text_name))
  claim out == old out + @markup(result.frame.declared, scope)
  claim result.spelling == @spelling(scope)
  claim @reads_back(scope)
  claim @can_spell_requested(scope)
  claim if text_name is some(name) { is_in_scope(scope, name, follows_default: true) }
  claim every prefix: Text {
    scope.resolve(prefix) == result.frame.inside(prefix, (old scope).resolve(prefix))
      and result.frame.outside(prefix, scope.resolve(prefix)) == (old scope).resolve(prefix)
  }

  frame = scope.enter(@used(text_name))
  proof tag_reads_back(self, scope)  // Each of the tag's namespaces is now in scope.
  var spelling = ""
  add_name(edit spelling, scope, @name, follows_default: true)
  out.add("<{spelling}")
  spec before_declarations = out
  for at, binding in frame.declared {
    invariant out == before_declarations + declarations(frame.declared[..at])

    syntax.add_declaration(edit out, binding.prefix, binding.uri)
  }

  for _, attribute in @attributes {
    invariant out + attributes_markup(scope, _rest.entry_list())
      == old out + @markup(frame.declared, scope)

    add_attribute(edit out, scope, attribute)
  }

  Element { spelling, frame }
}

// Whether the tag is written with xml:space="preserve". This needs the scope inside its element,
// since the value may hold a name, which is only spelled that way if it gets no prefix.
pub fn Tag.preserves_space(self, scope: Scope) -> Bool {
  claim result == @has_space_preserve(scope)

  attribute = @attributes.get((xml_uri, "space")) else return false
  var value = ""
  for at, part in attribute.value {
    invariant value == value_text(scope, attribute.value[..at])

    match part {
      :text(text) => value.add(text)
      :name(name) | :path_name(name) => add_name(edit value, scope, name, part.follows_default())
    }
  }

  value == "preserve"
}

pub data Entered { frame: Frame, scope: Scope }

// Returns what `write` would make of a scope. Only claims call this, since they can't call `write`.
pub fn Tag.entered(self, outer: Scope, text_name: read Name? = none) -> Entered {
  proved require if text_name is some(name) { is_valid(name) }

  claim @reads_back(result.scope)
  claim every prefix: Text {
    result.scope.resolve(prefix) == result.frame.inside(prefix, outer.resolve(prefix))
  }

  var scope = copy outer
  frame = scope.enter(@used(text_name))
  proof tag_reads_back(self, scope)
  Entered { frame, scope }
}

// Names inside values and text come last, so the tag's own get their preferred prefixes first.
fn Tag.used(self, text_name: read Name?) -> List<Use> {
  proved require if text_name is some(name) { is_valid(name) }

  claim every use in result { is_valid_namespace(use.namespace) }
  claim is_used(result, @name, follows_default: true)
  claim every namespace in @requested { serves_text(result, namespace.uri) }
  claim every _, attribute in @attributes {
    is_used(result, attribute.name, follows_default: false)
  }

  claim every _, attribute in @attributes { is_value_used(result, attribute.value) }
  claim if text_name is some(name) { is_used(result, name, follows_default: true) }

  var used: List<Use> = [Use { namespace: @name.namespace, follows_default: true }]
  for namespace in @requested {
    // A caller who names a prefix may want it for attributes, which the default wouldn't serve.
    // But no prefix can stand for no namespace.
    follows_default = namespace.prefix is none | some("") or namespace.uri == ""
    used.push(Use { namespace, follows_default })
  }

  for _, attribute in @attributes {
    used.push(Use { namespace: attribute.name.namespace, follows_default: false })
  }

  for _, attribute in @attributes {
    for part in attribute.value {
      if part is :name(name) | :path_name(name) {
        used.push(Use { namespace: name.namespace, follows_default: part.follows_default() })
      }
    }
  }

  if text_name is some(name) {
    used.push(Use { namespace: name.namespace, follows_default: true })
  }

  used
}

fn add_attribute(edit out: Text, scope: Scope, attribute: Attribute) {
  claim out == old out + attribute_markup(scope, attribute)

  out.push(' ')
  add_name(edit out, scope, attribute.name, follows_default: false)
  out.add("=\"")
  for part in attribute.value {
    match part {
      :text(text) => syntax.add_value(edit out, text)
      :name(name) | :path_name(name) => add_name(edit out, scope, name, part.follows_default())
    }
  }

  out.push('"')
}

pub fn add_name(edit out: Text, scope: Scope, name: Name, follows_default: Bool) {
  claim out == old out + spelled(scope, name, follows_default)

  prefix = scope.prefix_for(name.namespace.uri, follows_default)
    else panic("a tag's namespaces are in scope once it's entered")

  if prefix != "" { out.add("{prefix}:") }
  out.add(name.local)
}
