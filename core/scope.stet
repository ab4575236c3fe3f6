// Tracks the namespace bindings of the open elements, and chooses those that a new one declares.
//
// A prefix that's in scope is never bound again, so a namespace has at most one, and a later choice
// can't spoil an earlier one. Only the default namespace is ever replaced.

import ./names { Namespace, is_valid_namespace, xml_uri }
import ./numbering { Numbering }
import ./standard { is_ncname, may_declare }

// The prefix "" stands for the default namespace.
pub data Binding { prefix: Text, uri: Text }

// A namespace that an element needs in scope: for its own name, an attribute's, a name in a value
// or in its text, or because it was given to `declare`.
//
// `follows_default` says that such a name is in the default namespace if it has no prefix. That's
// true of an element, a name as text and a value's `:name`. An attribute or a `:path_name` without
// a prefix is in no namespace, so the default is no use to it.
pub data Use { namespace: read Namespace, follows_default: Bool }

pub type Scope {
  default_uri: Text = "",
  uri_by_prefix: Map<Text, Text>,
  prefix_by_uri: Map<Text, Text>,
  numbering: Numbering = Numbering(),
}
  // Prefixes and namespaces are paired one to one.
  claim every uri, prefix in @prefix_by_uri { @uri_by_prefix.get(prefix) == uri }
  claim every prefix, uri in @uri_by_prefix { @prefix_by_uri.get(uri) == prefix }
  claim not @uri_by_prefix.has("") and not @prefix_by_uri.has("")

  // Every binding is one that XML allows, and xml is always bound.
  claim every prefix, uri in @uri_by_prefix { may_declare(prefix, uri) }
  claim @uri_by_prefix.get("xml") == "http://www.w3.org/XML/1998/namespace"

// What `leave` needs to undo an `enter`.
pub type Frame { pub readonly declared: List<Binding>, outer_default: Text?, numbered_count: Size }
  // A tag declares only what XML allows, and no prefix twice.
  claim are_well_formed(@declared)

pub fn Scope.new() -> Scope {
  // Keep this step. The prover can do without it here, but not in a user's release.
  proof standard.printable_ascii_is_allowed(xml_uri)

  var uri_by_prefix = Map<Text, Text>(), prefix_by_uri = Map<Text, Text>()
  uri_by_prefix["xml"] = xml_uri
  prefix_by_uri[xml_uri] = "xml"
  Scope { uri_by_prefix, prefix_by_uri }
}

// Returns the namespace that a parser would find for a prefix.
pub fn Scope.resolve(self, prefix: Str) -> Str? {
  from self

  if prefix == "" { @default_uri } else { try @uri_by_prefix.get(prefix) }
}

// Returns the prefix to write, which may be "", or none if one has to be declared first.
pub fn Scope.prefix_for(self, uri: Str, follows_default: Bool) -> Str? {
  from self

  // A parser finds the namespace that was asked for.
  claim if result is some(prefix) {
    if prefix == "" and not follows_default { uri == "" } else { @resolve(prefix) == uri }
  }

  is_bare = if follows_default { uri == @default_uri } else { uri == "" }
  if is_bare { "" } else { try @prefix_by_uri.get(uri) }
}

// Declares what a start tag lacks. Where preferences clash, the earlier use wins.
pub fn Scope.enter(edit self, used: [Use]) -> Frame {
  proved require every use in used { is_valid_namespace(use.namespace) }

  // Every name can then be written, whatever was preferred.
  claim every use in used { not @lacks(use) }

  // A prefix that's free goes to the first use that wants it, whatever the later ones prefer.
  claim every at in 0..used.size { is_granted_if_first(used, at, old self, self) }

  // What's declared wasn't in scope before, and is now.
  claim every binding in result.declared { is_new(binding, old self, self) }

  // The new scope is what a parser makes of the declarations, so nothing changes without being
  // declared. Leaving will undo them.
  claim every prefix: Text {
    @resolve(prefix) == result.inside(prefix, (old self).resolve(prefix))
      and result.outside(prefix, @resolve(prefix)) == (old self).resolve(prefix)
  }

  numbered_count = @numbering.taken_count()
  var declared = List<Binding>(), outer_default: Text? = none

  // No prefix can stand for no namespace, so such a name can only be written with no default.
  if @default_uri != "" and relies_on_default(used, "") {
    outer_default = replace(edit @default_uri, "")
  }

  // Preferences go first, so that an invented prefix can't take the place of one.
  var is_default_free = not relies_on_default(used, @default_uri)
  for at, use in used {
    invariant binds_only(declared, old self, self)
    invariant are_well_formed(declared)
    invariant outer_default
      == if @default_uri == old @default_uri { none } else { some(old @default_uri) }
    invariant if outer_default is not none { not is_default_free and may_declare("", @default_uri) }
    invariant if relies_on_default(used, "") { @default_uri == "" and not is_default_free }
    invariant grants_only(used[..at], old self, self)
    invariant every earlier in 0..at { is_granted_if_first(used, earlier, old self, self) }

    if not @lacks(use) { continue }
    prefix = use.namespace.prefix else continue
    if @is_free(prefix) {
      declared.push(@bind(prefix, use.namespace.uri))
    } else if prefix == "" and use.follows_default and is_default_free {
      outer_default = replace(edit @default_uri, use.namespace.uri)
      is_default_free = false
    }
  }

  for at, use in used {
    invariant binds_only(declared, old self, self)
    invariant are_well_formed(declared)
    invariant every each in 0..used.size { is_granted_if_first(used, each, old self, self) }
    invariant every earlier in used[..at] { not @lacks(earlier) }

    if @lacks(use) {
      prefix = @invent_prefix()
      declared.push(@bind(prefix, use.namespace.uri))
    }
  }

  if outer_default is not none {
    declared.insert(0, Binding { prefix: "", uri: @default_uri })
  }

  Frame { declared, outer_default, numbered_count }
}

// Frames have to be left in the reverse of the order that they were entered in.
pub fn Scope.leave(edit self, take frame: Frame) {
  claim every prefix: Text {
    @resolve(prefix) == (old frame).outside(prefix, (old self).resolve(prefix))
  }

  for at, binding in frame.declared {
    invariant @default_uri == old @default_uri
    invariant every prefix: Text {
      is_left = frame.declared[..at].any(each => each.prefix == prefix)
      @uri_by_prefix.get(prefix) == if is_left { none } else { (old @uri_by_prefix).get(prefix) }
    }

    if @uri_by_prefix.swap_remove(binding.prefix) is some(uri) { @prefix_by_uri.swap_remove(uri) }
  }

  if frame.outer_default is some(uri) { @default_uri = uri }
  @numbering.truncate(frame.numbered_count)
}

fn relies_on_default(used: [Use], uri: Str) -> Bool {
  used.any(use => use.follows_default and use.namespace.uri == uri)
}

fn Scope.lacks(self, use: Use) -> Bool {
  @prefix_for(use.namespace.uri, use.follows_default) is none
}

fn Scope.is_free(self, prefix: Str) -> Bool {
  prefix != "" and prefix != "xmlns" and not @uri_by_prefix.has(prefix)
}

fn Scope.invent_prefix(self) -> Text {
  claim is_ncname(result)

  number = @numbering.first_free()
  proof invented_prefix_is_a_name(number)
  prefix = "ns{number}"
  if not @is_free(prefix) { panic("the numbering is told of each prefix that's bound") }
  prefix
}

fn Scope.bind(edit self, prefix: Str, uri: Str) -> Binding {
  proved require @is_free(prefix) and uri != "" and not @prefix_by_uri.has(uri)
  proved require may_declare(prefix, uri)

  @uri_by_prefix[prefix] = uri
  @prefix_by_uri[uri] = prefix
  @numbering.add(prefix)
  Binding { prefix, uri }
}

// What a prefix means inside an element, given what it means outside (Namespaces, section 6).
pub spec fn Frame.inside(self, prefix: Str, outside: Str?) -> Str? {
  if @declared.first_where(each => each.prefix == prefix) is some(binding) { return binding.uri }
  outside
}

// What a prefix will mean once the element has been left.
pub spec fn Frame.outside(self, prefix: Str, inside: Str?) -> Str? {
  if prefix == "" {
    if @outer_default is some(uri) { uri } else { inside }
  } else {
    if @declared.any(each => each.prefix == prefix) { none } else { inside }
  }
}

spec fn is_new(binding: Binding, before: Scope, after: Scope) -> Bool {
  before.resolve(binding.prefix) != binding.uri and after.resolve(binding.prefix) == binding.uri
}

spec fn is_granted_if_first(used: [Use], at: Int, before: Scope, after: Scope) -> Bool {
  use = used.get(at) else return true
  prefix = use.namespace.prefix else return true
  is_first = every earlier in used[..at] {
    earlier.namespace.uri != use.namespace.uri and earlier.namespace.prefix != prefix
  }

  // XML lets no prefix stand for no namespace.
  if is_first and use.namespace.uri != "" and before.lacks(use) and before.is_free(prefix) {
    after.prefix_for(use.namespace.uri, use.follows_default) == prefix
  }
}

// Whether these are exactly the prefixes that have been bound, apart from the default namespace.
spec fn binds_only(declared: [Binding], before: Scope, after: Scope) -> Bool {
  declared.all(binding => before.is_free(binding.prefix) and is_new(binding, before, after))
    and every prefix: Text {
      after.uri_by_prefix.get(prefix) == before.uri_by_prefix.get(prefix)
        or any binding in declared { binding.prefix == prefix }
    }
}

// Whether each namespace that has come into scope has a prefix that one of these uses preferred.
spec fn grants_only(used: [Use], before: Scope, after: Scope) -> Bool {
  every prefix: Text {
    after.resolve(prefix) == before.resolve(prefix)
      or after.resolve(prefix) == ""
      or any use in used {
        use.namespace.prefix == prefix and after.resolve(prefix) == use.namespace.uri
      }
  }
}

spec fn are_well_formed(declared: [Binding]) -> Bool {
  every at, binding in declared {
    may_declare(binding.prefix, binding.uri)
      and binding.prefix != "xml"
      and every earlier in declared[..at] { earlier.prefix != binding.prefix }
  }
}

proof fn invented_prefix_is_a_name(number: Size) { claim is_ncname("ns" + signed_decimal(number)) }
