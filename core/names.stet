// Full names, as callers give them.

import ./standard

// XML binds these two to the prefixes xml and xmlns, and no document may bind them to another.
pub const xml_uri = "http://www.w3.org/XML/1998/namespace"
pub const xmlns_uri = "http://www.w3.org/2000/xmlns/"

// A vocabulary, and the prefix that you'd like for it. The prefix "" asks for it to be the default
// namespace, and none leaves the choice to the writer. The uri "" means no namespace.
pub data Namespace { uri: Text, prefix: Text? }

pub fn Namespace.new(uri: Str, prefix: Str? = none) -> Namespace { Namespace { uri, prefix } }

// Returns the name `local` in this namespace.
pub fn Namespace.name(self, local: Str) -> Name { Name { namespace: self, local } }

pub data Name { namespace: Namespace, local: Text }

// Returns a name in no namespace, as most attributes have.
pub fn Name.new(local: Str) -> Name { Name { namespace: Namespace(""), local } }

// A name is shown as {uri}local, or as local if it's in no namespace.
pub Name is Shown {
  fn text(self) -> Text {
    if @namespace.uri == "" { @local } else { "\{{@namespace.uri}}{@local}" }
  }
}

// A piece of an attribute's value.
pub type Part =
  | text(Text)
  | name(Name)  // Read as XML Schema reads a QName, where no prefix means the default namespace.
  | path_name(Name)  // Read as XPath 1.0 reads a name, where no prefix means no namespace.

// Whether a name in this part is in the default namespace if it has no prefix.
internal fn Part.follows_default(self) -> Bool { self is :name(_) }

// What the claims say that a caller may give.

pub spec fn is_valid(name: Name) -> Bool {
  standard.is_ncname(name.local) and is_valid_namespace(name.namespace)
}

pub spec fn is_valid_namespace(namespace: Namespace) -> Bool {
  standard.is_usable_uri(namespace.uri)
    and if namespace.prefix is some(prefix) { prefix == "" or standard.is_ncname(prefix) }
}

pub spec fn is_valid_value(value: [Part]) -> Bool {
  every part in value {
    match part {
      :text(text) => not standard.has_forbidden(text)
      :name(name) | :path_name(name) => is_valid(name)
    }
  }
}
