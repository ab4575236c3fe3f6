// Streams an XML document from start, attribute and text calls. You give full names, and the writer
// chooses and declares their prefixes.
//
// A call that fails with a Refusal changes nothing, so the writer can still be used.

pub module

import ./core/fragment as fragments
import ./core/names { is_valid, is_valid_namespace, is_valid_value }
import ./core/refusal { check_characters }
import ./core/scope { Scope }
import ./core/standard { has_forbidden, is_blank }
import ./core/syntax
import ./core/tag { Element, Tag }

pub type Flaw = refusal.Flaw

pub type Fragment = fragments.Fragment
pub type Name = names.Name
pub type Namespace = names.Namespace
pub type Part = names.Part
pub type Refusal = refusal.Refusal

// The namespace of xml:lang and xml:space, which is always in scope.
pub const xml_namespace: Namespace = Namespace(names.xml_uri, "xml")

pub type Writer {
  output: Text,  // What's finished, and hasn't been drained.
  pending: Tag? = none,
  open: List<Element> = [],
  scope: Scope = Scope(),
  has_root: Bool = false,
}
  // The writer's scope is always a parser's: just what the open elements have declared.
  claim every prefix: Text { @scope.resolve(prefix) == declared_uri(@open, prefix) }
  claim can_unwind(@open)

  // An element's declarations stay as they are until it ends, so ending a child restores its scope.
  claim every pub method {
    every at in 0..min(@open.size, old @open.size) { identical(@open[at], (old @open)[at]) }
  }

  // A refused call changes nothing.
  claim every pub method {
    if fails { identical(self, old self) }
  }

  // A root is never forgotten, even once it has been drained.
  claim every pub method {
    if old @has_root { @has_root }
  }

// The output is UTF-8, which doesn't need an <?xml … ?> declaration, though some readers want one.
pub fn Writer.new(xml_declaration: Bool = false) -> Writer {
  Writer {
    output: if xml_declaration { "<?xml version=\"1.0\" encoding=\"UTF-8\"?>\n" } else { "" },
  }
}

// Returns how many elements have been started and not ended.
pub fn Writer.depth(self) -> Int { @open.size + Int(@pending is not none) }

// Starts the root, or a child of the innermost open element.
pub fn Writer.start(edit self, take name: Name) fails Refusal {
  claim fails == ((old self).is_complete() or not is_valid(old name))
  claim if succeeds { @has_root and @depth() == (old self).depth() + 1 }

  if @has_root and @depth() == 0 { fail :second_root }
  started = Tag(name)
  @close_start_tag()
  @pending = started
  @has_root = true
}

// Adds an attribute to the element that was just started, before any of its content.
pub fn Writer.attribute(edit self, take name: Name, value: Str) fails Refusal {
  claim succeeds == ((old self).can_take_attribute(old name) and not has_forbidden(value))
  claim if succeeds { @has_attribute(old name) }

  @mixed_attribute(name, [:text(value)])
}

// Adds an attribute whose value is a name, such as xsi:type="xs:date".
pub fn Writer.name_attribute(edit self, take name: Name, take value: Name) fails Refusal {
  claim succeeds == ((old self).can_take_attribute(old name) and is_valid(old value))
  claim if succeeds { @has_attribute(old name) }

  @mixed_attribute(name, [:name(value)])
}

// Adds an attribute whose value mixes text and names, such as a list of types or a path. Nothing is
// put between the parts, so give any separators as text.
pub fn Writer.mixed_attribute(edit self, take name: Name, take value: List<Part>) fails Refusal {
  claim succeeds == ((old self).can_take_attribute(old name) and is_valid_value(old value))
  claim if succeeds { @has_attribute(old name) }
  claim every other: Name {
    if (old self).has_attribute(other) { @has_attribute(other) }
  }

  edit pending = @pending else fail :no_start_tag
  pending.add_attribute(name, value)
}

// Brings a namespace into scope on the element that was just started, so that its descendants don't
// each have to declare it. This only makes the output shorter, and is never needed.
pub fn Writer.declare(edit self, take namespace: Namespace) fails Refusal {
  claim succeeds == (old @pending is not none and is_valid_namespace(old namespace))

  edit pending = @pending else fail :no_start_tag
  pending.declare(namespace)
}

// Writes a whole element that holds only text.
pub fn Writer.element(edit self, take name: Name, text: Str) fails Refusal {
  claim fails == ((old self).is_complete() or not is_valid(old name) or has_forbidden(text))
  claim if succeeds { @has_root and @depth() == (old self).depth() }

  check_characters(text)  // Once the element has been started, it's too late to refuse.
  @start(name)
  @text(text)
  @end()
}

// Writes text, escaped. Outside the root it can only be whitespace.
pub fn Writer.text(edit self, text: Str) fails Refusal {
  claim succeeds == if (old self).depth() > 0 { not has_forbidden(text) } else { is_blank(text) }
  claim if has_forbidden(text) { fails }
  claim @depth() == (old self).depth()

  check_characters(text)
  if @depth() > 0 {
    @close_start_tag()
    syntax.add_text(edit @output, text)
  } else {
    if not syntax.is_whitespace(text) { fail :text_outside_root }
    @output.add(text)  // XML allows no references here, so a carriage return isn't escaped.
  }
}

// Writes a fragment, leaving out the declarations that are already in scope. It may be the root.
pub fn Writer.splice(edit self, fragment: Fragment) fails Refusal {
  spec has_second_root = Int(old @has_root) + fragment.root_count > 1

  claim fails == ((old self).depth() == 0 and (has_second_root or fragment.has_outer_text))
  claim if succeeds { @has_root == (old @has_root or fragment.root_count > 0) }
  claim @depth() == (old self).depth()

  if @depth() == 0 {
    if fragment.root_count > 1 or (fragment.root_count == 1 and @has_root) { fail :second_root }
    if fragment.has_outer_text { fail :text_outside_root }
  }

  @close_start_tag()
  fragments.add_fragment(edit @output, fragment, @scope)
  if fragment.root_count > 0 { @has_root = true }
}

// Ends the innermost open element.
pub fn Writer.end(edit self) fails Refusal {
  claim fails == ((old self).depth() == 0)
  claim if succeeds { @depth() == (old self).depth() - 1 and @pending is none }

  if @pending.take() is some(pending) {
    element = pending.write(edit @scope, edit @output)
    @output.add("/>")
    @scope.leave(element.frame)
  } else {
    element = @open.pop() else fail :no_open_element
    @output.add("</{element.spelling}>")
    @scope.leave(element.frame)
  }
}

// Removes and returns what's been written so far, apart from a start tag that can still take
// attributes.
pub fn Writer.drain(edit self) -> Text {
  claim result == old @output and identical(self, Writer { ..old self, output: "" })

  replace(edit @output, "")
}

// Drains the rest of the document, and fails unless its root has been ended.
pub fn Writer.finish(edit self) -> Text fails Refusal {
  claim succeeds == (old self).is_complete()

  if not @has_root or @depth() > 0 { fail :unfinished }
  @drain()
}

fn Writer.close_start_tag(edit self) {
  pending = @pending.take() else return
  @open.push(pending.write(edit @scope, edit @output))
  @output.push('>')
}

// The terms that the claims above are written in.

spec fn Writer.is_complete(self) -> Bool { @has_root and @pending is none and @open.is_empty() }

spec fn Writer.has_attribute(self, name: Name) -> Bool {
  @pending is some(pending) and pending.has_attribute(name)
}

spec fn Writer.can_take_attribute(self, name: Name) -> Bool {
  is_declaration = name.namespace.uri == "" and name.local == "xmlns"
  @pending is not none and not @has_attribute(name) and is_valid(name) and not is_declaration
}

// The namespace that a parser finds for a prefix, inside these elements.
spec fn declared_uri(open: [Element], prefix: Str) -> Str? {
  if open.last() is some(innermost) {
    return innermost.frame.inside(prefix, declared_uri(open[..open.size - 1], prefix))
  }

  if prefix == "xml" { return "http://www.w3.org/XML/1998/namespace" }
  if prefix == "" { "" } else { none }
}

// Whether leaving each of these elements in turn gives the scope that it was started in.
spec fn can_unwind(open: [Element]) -> Bool {
  innermost = open.last() else return true
  outer = open[..open.size - 1]
  can_unwind(outer) and every prefix: Text {
    innermost.frame.outside(prefix, declared_uri(open, prefix)) == declared_uri(outer, prefix)
  }
}
