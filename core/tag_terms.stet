// The terms that a tag's claims are written in. None of this runs.

part of tag

// The text of a start tag, but for its closing > or />, given the scope inside its element.
pub spec fn Tag.markup(self, declared: [Binding], scope: Scope) -> [u8] {
  "<"
    + spelled(scope, @name, true)
    + declarations(declared)
    + attributes_markup(scope, @attributes.entry_list())
}

spec fn declarations(declared: [Binding]) -> [u8] {
  declared.flat_map(binding => syntax.declaration(binding.prefix, binding.uri))
}

spec fn attributes_markup(scope: Scope, entries: [MapEntry<(Text, Text), Attribute>]) -> [u8] {
  entries.flat_map(entry => attribute_markup(scope, entry.value))
}

spec fn attribute_markup(scope: Scope, attribute: Attribute) -> [u8] {
  " " + spelled(scope, attribute.name, false) + "=\"" + value_markup(scope, attribute.value) + "\""
}

spec fn value_markup(scope: Scope, value: [Part]) -> [u8] {
  value.flat_map(part => part_markup(scope, part))
}

spec fn part_markup(scope: Scope, part: Part) -> [u8] {
  match part {
    :text(text) => syntax.escaped(text, true)
    :name(name) => spelled(scope, name, true)
    :path_name(name) => spelled(scope, name, false)
  }
}

spec fn spelled(scope: Scope, name: Name, follows_default: Bool) -> [u8] {
  prefix = scope.prefix_for(name.namespace.uri, follows_default) else ""
  if prefix == "" { name.local } else { prefix + ":" + name.local }
}
