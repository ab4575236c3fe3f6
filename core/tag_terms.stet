// The terms that a tag's claims are written in. None of this runs.

part of tag

pub spec fn Tag.has_only(self, name: Name) -> Bool {
  @name == name and @requested.is_empty() and @attributes.is_empty()
}

pub spec fn Tag.adds_attribute(self, before: Tag, name: Name, value: [Part]) -> Bool {
  added = @attributes.entry_list().last() else return false
  @name == before.name
    and @requested == before.requested
    and @attributes.entry_list() == before.attributes.entry_list() + [added]
    and added.value.name == name
    and added.value.value == value
}

pub spec fn Tag.adds_request(self, before: Tag, namespace: Namespace) -> Bool {
  @name == before.name
    and @requested == before.requested + [namespace]
    and identical(@attributes, before.attributes)
}

pub spec fn Tag.was_asked_to_declare(self, uri: Str) -> Bool {
  any namespace in @requested { namespace.uri == uri }
}

// Whether a name as text can be spelled in each namespace that was given to `declare`.
pub spec fn Tag.can_spell_requested(self, scope: Scope) -> Bool {
  every namespace in @requested {
    scope.prefix_for(namespace.uri, follows_default: true) is not none
  }
}

pub spec fn Tag.spelling(self, scope: Scope) -> [u8] {
  spelled(scope, @name, follows_default: true)
}

// The text of a start tag, but for its closing > or />, given the scope inside its element.
pub spec fn Tag.markup(self, declared: [Binding], scope: Scope) -> [u8] {
  "<"
    + @spelling(scope)
    + declarations(declared)
    + attributes_markup(scope, @attributes.entry_list())
}

spec fn declarations(declared: [Binding]) -> [u8] {
  declared.flat_map(binding => syntax.declaration(binding.prefix, binding.uri))
}

spec fn attributes_markup(scope: Scope, entries: [MapEntry<(Text, Text), Attribute>]) -> [u8] {
  entries.flat_map(entry => attribute_markup(scope, entry.value))
}

spec fn attribute_markup(scope: Scope, attribute: Attribute) -> [u8] {
  " " + attribute_spelling(scope, attribute) + "=\"" + value_markup(scope, attribute.value) + "\""
}

spec fn attribute_spelling(scope: Scope, attribute: Attribute) -> [u8] {
  spelled(scope, attribute.name, follows_default: false)
}

spec fn value_markup(scope: Scope, value: [Part]) -> [u8] {
  value.flat_map(part => part_markup(scope, part))
}

spec fn part_markup(scope: Scope, part: Part) -> [u8] {
  match part {
    :text(text) => syntax.escaped(text, is_value: true)
    :name(name) => spelled(scope, name, follows_default: true)
    :path_name(name) => spelled(scope, name, follows_default: false)
  }
}

// XML Schema reads a name without a prefix in the default namespace, and XPath 1.0 doesn't. The
// code has its own `Part.follows_default`, so that one slip can't change both.
spec fn is_schema_name(part: Part) -> Bool { part is :name(_) }

pub spec fn spelled(scope: Scope, name: Name, follows_default: Bool) -> [u8] {
  prefix = scope.prefix_for(name.namespace.uri, follows_default) else ""
  if prefix == "" { name.local } else { prefix + ":" + name.local }
}

// Whether a parser that's given the tag's markup, in this scope, finds what the caller asked for.
pub spec fn Tag.reads_back(self, scope: Scope) -> Bool {
  name_reads_back(scope, @name, follows_default: true) and every key, attribute in @attributes {
    attribute_reads_back(scope, attribute) and every other_key, other in @attributes {
      other_key == key or attribute_spelling(scope, other) != attribute_spelling(scope, attribute)
    }
  }
}

spec fn attribute_reads_back(scope: Scope, attribute: Attribute) -> Bool {
  spelling = attribute_spelling(scope, attribute)
  name_reads_back(scope, attribute.name, follows_default: false)
    and spelling != "xmlns"
    and standard.prefix_and_local(spelling).0 != "xmlns"
    and standard.unescaped(value_markup(scope, attribute.value), is_value: true)
      == value_text(scope, attribute.value)
    and every part in attribute.value {
      if part is :name(name) | :path_name(name) {
        name_reads_back(scope, name, follows_default: is_schema_name(part))
      }
    }
}

// A parser cuts the name at its colon, and looks the prefix up.
spec fn name_reads_back(scope: Scope, name: Name, follows_default: Bool) -> Bool {
  (before_colon, local) = standard.prefix_and_local(spelled(scope, name, follows_default))
  local == name.local and standard.is_ncname(local) and match before_colon {
    none => name.namespace.uri == if follows_default { scope.resolve("") else "" } else { "" }
    some(prefix) =>
      standard.is_ncname(prefix) and is_utf8(prefix) and scope.resolve(prefix) == name.namespace.uri
  }
}

// Whether a parser finds this name, and no markup, where it's spelled in an element's text.
pub spec fn reads_back_as_text(scope: Scope, name: Name) -> Bool {
  spelling = spelled(scope, name, follows_default: true)
  standard.unescaped(spelling, is_value: false) == spelling
    and name_reads_back(scope, name, follows_default: true)
}

// A value's parts, with nothing escaped and nothing between them.
spec fn value_text(scope: Scope, value: [Part]) -> [u8] {
  value.flat_map(part => if part is :text(text) { text.bytes } else { part_markup(scope, part) })
}

// Whether a parser finds xml:space="preserve" in the tag's markup (XML 1.0, section 2.10).
pub spec fn Tag.has_space_preserve(self, scope: Scope) -> Bool {
  opaque

  any _, attribute in @attributes {
    attribute.name.namespace.uri == "http://www.w3.org/XML/1998/namespace"
      and attribute.name.local == "space"
      and value_text(scope, attribute.value) == "preserve"
  }
}

spec fn is_used(used: [Use], name: Name, follows_default: Bool) -> Bool {
  any use in used {
    use.namespace.uri == name.namespace.uri and use.follows_default == follows_default
  }
}

// Text can use any prefix, but no prefix can stand for no namespace.
spec fn serves_text(used: [Use], uri: Str) -> Bool {
  any use in used {
    use.namespace.uri == uri and (use.follows_default or uri != "")
  }
}

spec fn is_value_used(used: [Use], value: [Part]) -> Bool {
  every part in value {
    if part is :name(name) | :path_name(name) {
      is_used(used, name, follows_default: is_schema_name(part))
    }
  }
}

spec fn is_in_scope(scope: Scope, name: Name, follows_default: Bool) -> Bool {
  scope.prefix_for(name.namespace.uri, follows_default) is not none
}

spec fn is_value_in_scope(scope: Scope, value: [Part]) -> Bool {
  every part in value {
    if part is :name(name) | :path_name(name) {
      is_in_scope(scope, name, follows_default: is_schema_name(part))
    }
  }
}

proof fn tag_reads_back(tag: Tag, scope: Scope) {
  require is_in_scope(scope, tag.name, follows_default: true)
  require every _, attribute in tag.attributes {
    is_in_scope(scope, attribute.name, follows_default: false)
      and is_value_in_scope(scope, attribute.value)
  }

  claim tag.reads_back(scope)

  // The element's name, and then each attribute. Names that resolve differently can't look alike.
  spelled_name_resolves(scope, tag.name, follows_default: true)
  prove every _, attribute in tag.attributes { attribute_reads_back(scope, attribute) } by {
    spelled_name_resolves(scope, attribute.name, follows_default: false)
    value_reads_back(scope, attribute.value)
  }
}

proof fn spelled_name_resolves(scope: Scope, name: Name, follows_default: Bool) {
  require is_valid(name), is_in_scope(scope, name, follows_default)

  claim name_reads_back(scope, name, follows_default)

  standard.name_holds_no_markup(name.local)
  if scope.prefix_for(name.namespace.uri, follows_default) is some(prefix) and prefix != "" {
    standard.name_holds_no_markup(prefix)
  }
}

pub proof fn text_name_reads_back(scope: Scope, name: Name) {
  require is_valid(name), is_in_scope(scope, name, follows_default: true)

  claim reads_back_as_text(scope, name)

  spelled_name_resolves(scope, name, follows_default: true)
  name_needs_no_escape(scope, name, follows_default: true, is_value: false)
  syntax.escaped_reads_back(spelled(scope, name, follows_default: true), [], is_value: false)
}

proof fn value_reads_back(scope: Scope, value: [Part]) {
  require is_valid_value(value)

  claim standard.unescaped(value_markup(scope, value), is_value: true) == value_text(scope, value)

  if value.first() is some(part) {
    value_reads_back(scope, value[1..])
    after = value_markup(scope, value[1..])
    match part {
      :text(text) => syntax.escaped_reads_back(text, after, is_value: true)
      :name(name) | :path_name(name) => {
        follows_default = is_schema_name(part)
        name_needs_no_escape(scope, name, follows_default, is_value: true)
        syntax.escaped_reads_back(spelled(scope, name, follows_default), after, is_value: true)
      }
    }
  }
}

proof fn name_needs_no_escape(scope: Scope, name: Name, follows_default: Bool, is_value: Bool) {
  require is_valid(name)

  spec spelling = spelled(scope, name, follows_default)
  claim syntax.escaped(spelling, is_value) == spelling

  standard.name_holds_no_markup(name.local)
  if scope.prefix_for(name.namespace.uri, follows_default) is some(prefix) and prefix != "" {
    standard.name_holds_no_markup(prefix)
  }

  syntax.plain_run_is_kept(spelling, spelling.size, is_value)
}
