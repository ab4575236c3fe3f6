// Streams an XML document from start, attribute and text calls. You give full names, and the writer
// chooses and declares their prefixes.
//
// A call that fails with a Refusal changes nothing, so the writer can still be used.

pub module

part core/writer_terms

import ./core/fragment as fragments
import ./core/layout { Layout, line }
import ./core/names { is_valid, is_valid_namespace, is_valid_value }
import ./core/refusal { check_characters, check_name }
import ./core/scope { Scope }
import ./core/standard { has_forbidden, is_blank }
import ./core/syntax
import ./core/tag { Element, Tag, add_name, reads_back_as_text, spelled, text_name_reads_back }

pub type Flaw = refusal.Flaw

pub type Fragment = fragments.Fragment
pub type Indent = layout.Indent
pub type Name = names.Name
pub type Namespace = names.Namespace
pub type Part = names.Part
pub type Refusal = refusal.Refusal

// The namespace of xml:lang and xml:space, which is always in scope.
pub const xml_namespace: Namespace = Namespace(names.xml_uri, "xml")

pub type Writer {
  output: Text,  // What's finished, and hasn't been drained.
  layout: Layout,
  pending: Tag? = none,
  open: List<Element> = [],
  scope: Scope = Scope(),
  has_root: Bool = false,
}
  // The writer's scope is always a parser's: just what the open elements have declared.
  claim every prefix: Text { @scope.resolve(prefix) == declared_uri(@open, prefix) }
  claim can_unwind(@open)

  // An element's declarations stay as they are until it ends, so ending a child restores its scope.
  claim every pub method {
    every at in 0..min(@open.size, old @open.size) { identical(@open[at], (old @open)[at]) }
  }

  // An element is opened with the name and the declarations that its start tag was written with.
  // `name_text` claims this for itself, since its name has a say in them.
  claim every pub method except [name_text] {
    if @open.size > old @open.size { @has_opened(old self, text_name: none) }
  }

  // Each namespace that was given to `declare` is then in scope, so `name_text` won't refuse it.
  claim every pub method {
    if @open.size > old @open.size { @has_brought_into_scope(old self) }
  }

  // A refused call changes nothing.
  claim every pub method {
    if fails { identical(self, old self) }
  }

  // A root is never forgotten, even once it has been drained.
  claim every pub method {
    if old @has_root { @has_root }
  }

  // The layout describes the elements that are open, and one with no content isn't laid out.
  claim @layout.is_inline() == @layout.is_inline_at(@depth())
  claim @pending is none or not @layout.is_laid_out()

  // An element that's inline or laid out stays so. Text makes it the one, and a line break is only
  // added to the other, so the layout never becomes part of any text.
  claim every pub method {
    @layout.indent == old @layout.indent and every depth in 1..=min(@depth(), (old self).depth()) {
      (if (old self).is_inline_at(depth) { @is_inline_at(depth) })
        and (if (old self).is_laid_out_at(depth) { @is_laid_out_at(depth) })
    }
  }

// The output is UTF-8, which doesn't need an <?xml … ?> declaration, though some readers want one.
//
// With an indent, each child of an element gets its own line, unless the element is inline, as it
// is if it begins with text. `Indent.of(text)` checks an indent that comes from outside.
pub fn Writer.new(xml_declaration: Bool = false, indent: Indent? = none) -> Writer {
  claim result.depth() == 0 and not result.has_root
  claim result.layout.indent == (indent else "") and result.has_indent() == (indent is not none)

  Writer {
    output: if xml_declaration { "<?xml version=\"1.0\" encoding=\"UTF-8\"?>\n" } else { "" },
    layout: Layout(indent),
  }
}

// Returns how many elements have been started and not ended.
pub fn Writer.depth(self) -> Int { @open.size + Int(@pending is not none) }

// Starts the root, or a child of the innermost open element.
pub fn Writer.start(edit self, take name: Name) fails Refusal {
  claim fails == ((old self).is_complete() or not is_valid(old name))
  claim if succeeds { @has_root and @depth() == (old self).depth() + 1 }
  claim if succeeds {
    @output == (old self).output_before_content(text_name: none) + (old self).line_before_child()
  }

  claim if succeeds {
    @has_taken_child(old self) and @is_inline_at(@depth()) == (old self).is_inline()
  }

  claim if succeeds { @pending is some(tag) and tag.has_only(old name) }

  if @has_root and @depth() == 0 { fail :second_root }
  started = Tag(name)
  @close_start_tag()
  @layout.before_child(edit @output, @open.size)
  @pending = started
  @has_root = true
}

// Adds an attribute to the element that was just started, before any of its content.
pub fn Writer.attribute(edit self, take name: Name, value: Str) fails Refusal {
  claim succeeds == ((old self).can_take_attribute(old name) and not has_forbidden(value))
  claim if succeeds { @adds_attribute(old self, old name, [:text(value)]) }

  @mixed_attribute(name, [:text(value)])
}

// Adds an attribute whose value is a name, such as xsi:type="xs:date".
pub fn Writer.name_attribute(edit self, take name: Name, take value: Name) fails Refusal {
  claim succeeds == ((old self).can_take_attribute(old name) and is_valid(old value))
  claim if succeeds { @adds_attribute(old self, old name, [:name(old value)]) }

  @mixed_attribute(name, [:name(value)])
}

// Adds an attribute whose value mixes text and names, such as a list of types or a path. Nothing is
// put between the parts, so give any separators as text.
pub fn Writer.mixed_attribute(edit self, take name: Name, take value: List<Part>) fails Refusal {
  claim succeeds == ((old self).can_take_attribute(old name) and is_valid_value(old value))
  claim if succeeds { @adds_attribute(old self, old name, old value) }

  edit pending = @pending else fail :no_start_tag
  pending.add_attribute(name, value)
}

// Brings a namespace into scope on the element that was just started, so that its descendants don't
// each have to declare it. This is only needed for a `name_text` that follows other content.
pub fn Writer.declare(edit self, take namespace: Namespace) fails Refusal {
  claim succeeds == (old @pending is not none and is_valid_namespace(old namespace))
  claim identical(self, Writer { ..old self, pending: @pending })
  claim if succeeds {
    @pending is some(tag)
      and old @pending is some(before)
      and tag.adds_request(before, old namespace)
  }

  edit pending = @pending else fail :no_start_tag
  pending.declare(namespace)
}

// Has the element that was just started written as it would be without an indent, along with all
// that's inside it. Use this for prose that begins with markup, and for content to be signed.
pub fn Writer.keep_inline(edit self) fails Refusal {
  claim succeeds == (old @pending is not none)
  claim identical(self, Writer { ..old self, layout: @layout })
  claim if succeeds { @is_inline_at(@depth()) }

  if @pending is none { fail :no_start_tag }
  @layout.keep_inline(@depth())
}

// Writes a whole element that holds only text.
pub fn Writer.element(edit self, take name: Name, text: Str) fails Refusal {
  claim fails == ((old self).is_complete() or not is_valid(old name) or has_forbidden(text))
  claim if succeeds {
    @has_root and @depth() == (old self).depth() and @pending is none
  }

  claim if succeeds {
    markup = element_markup(Tag(old name), text, (old self).content_scope())
    @output
      == (old self).output_before_content(text_name: none)
        + (old self).line_before_child()
        + markup
        + @line_after_root()
  }

  claim if succeeds { @has_taken_child(old self) }

  check_characters(text)  // Once the element has been started, it's too late to refuse.
  @start(name)

  // The steps follow the new tag through its text to its end, in the scope that it was started in.
  spec started = self
  spec tag = Tag(old name)
  prove identical(@pending, some(tag))
  @text(text)
  prove @output
    == started.output
      + start_tag(tag, started.scope, text_name: none)
      + ">"
      + syntax.escaped(text, is_value: false)
  @end()
  prove identical(started.scope, (old self).content_scope())
}

// Writes text, escaped. Outside the root it can only be whitespace, and an element that's already
// laid out can't take any.
pub fn Writer.text(edit self, text: Str) fails Refusal {
  spec can_take_text = not (old self).is_laid_out()

  claim succeeds
    == if (old self).depth() > 0 {
      can_take_text and not has_forbidden(text)
    } else {
      is_blank(text)
    }

  claim if succeeds and @depth() > 0 { @is_inline_at(@depth()) }
  claim if has_forbidden(text) { fails }  // The spec's own rule, which the first claim implies.
  claim @has_root == old @has_root
  claim if succeeds {
    @output
      == (old self).output_before_content(text_name: none)
        + if @depth() > 0 { syntax.escaped(text, is_value: false) } else { text.bytes }
  }

  claim if succeeds { @depth() == (old self).depth() and @pending is none }

  check_characters(text)
  if @depth() > 0 {
    @begin_text()
    syntax.add_text(edit @output, text)
  } else {
    if not syntax.is_whitespace(text) { fail :text_outside_root }
    @output.add(text)  // XML allows no references here, so a carriage return isn't escaped.
  }
}

// Writes a name as text, as in <faultcode>s:Server</faultcode>, with nothing around it.
//
// If it's the element's first content, the start tag declares what it needs. Any later name is
// refused unless its namespace is in scope, so `declare` those while the start tag is open.
pub fn Writer.name_text(edit self, name: Name) fails Refusal {
  spec can_take_text = (old self).depth() > 0 and not (old self).is_laid_out()
  spec can_be_spelled = old @pending is not none or (old self).has_in_scope(name.namespace.uri)

  claim succeeds == (is_valid(name) and can_take_text and can_be_spelled)
  claim if succeeds {
    @output == (old self).output_before_content(name) + spelled(@scope, name, follows_default: true)
  }

  claim if succeeds { reads_back_as_text(@scope, name) }
  claim if @open.size > old @open.size { @has_opened(old self, name) }
  claim if succeeds { @is_inline_at(@depth()) }
  claim @has_root == old @has_root
  claim if succeeds { @depth() == (old self).depth() and @pending is none }

  check_name(name)
  if @depth() == 0 { fail :text_outside_root }
  @begin_text(name)
  proof text_name_reads_back(@scope, name)
  add_name(edit @output, @scope, name, follows_default: true)
}

// Writes a fragment, leaving out the declarations that are already in scope. It may be the root.
//
// With an indent, a fragment that has only whitespace beside its top-level children counts as those
// children. Any other counts as text, unless it's empty.
pub fn Writer.splice(edit self, fragment: Fragment) fails Refusal {
  spec has_second_root = Int(old @has_root) + fragment.root_count > 1

  claim fails
    == if (old self).depth() == 0 {
      has_second_root or fragment.has_outer_text
    } else {
      fragments.kind_of(fragment) is :text and (old self).is_laid_out()
    }

  claim if succeeds { @has_root == (old @has_root or fragment.root_count > 0) }
  claim if succeeds {
    @output
      == (old self).output_before_content(text_name: none)
        + if fragments.kind_of(fragment) is :children and not (old self).is_inline() {
          fragments.lines_of(fragment, @scope, @layout.indent, @depth())
        } else {
          fragments.markup_of(fragment, @scope)
        }
  }

  claim if succeeds and @depth() > 0 {
    match fragments.kind_of(fragment) {
      :empty =>
        @is_inline() == (old self).is_inline() and @is_laid_out() == (old self).is_laid_out()
      :children => @has_taken_child(old self)
      :text => @is_inline_at(@depth())
    }
  }

  claim if succeeds { @depth() == (old self).depth() and @pending is none }

  kind = fragments.kind_of(fragment)
  if @depth() == 0 {
    if fragment.root_count > 1 or (fragment.root_count == 1 and @has_root) { fail :second_root }
    if fragment.has_outer_text { fail :text_outside_root }
  }

  if kind is :text and @depth() > 0 { @begin_text() } else { @close_start_tag() }
  if kind is :children and not @layout.is_inline() {
    fragments.add_children(edit @output, fragment, @scope, edit @layout, @open.size)
  } else {
    fragments.add_fragment(edit @output, fragment, @scope)
  }

  if fragment.root_count > 0 { @has_root = true }
}

// Ends the innermost open element.
pub fn Writer.end(edit self) fails Refusal {
  claim fails == ((old self).depth() == 0)
  claim @has_root == old @has_root
  claim if succeeds { @depth() == (old self).depth() - 1 and @pending is none }
  claim if succeeds {
    markup = match old @pending {
      some(tag) => start_tag(tag, old @scope, text_name: none) + "/>"
      none => "</" + (old @open)[@open.size].spelling + ">"
    }

    @output == old @output + (old self).line_before_end_tag() + markup + @line_after_root()
  }

  if @pending is some(pending) {
    element = pending.write(edit @scope, edit @output)
    @output.add("/>")
    @scope.leave(element.frame)
    @pending = none
  } else {
    element = @open.pop() else fail :no_open_element
    @layout.before_end_tag(edit @output, @open.size + 1)
    @output.add("</{element.spelling}>")
    @scope.leave(element.frame)
  }

  @layout.after_child(edit @output, @open.size)
}

// Removes and returns what's been written so far, apart from a start tag that can still take
// attributes.
pub fn Writer.drain(edit self) -> Text {
  claim result == old @output and identical(self, Writer { ..old self, output: "" })

  replace(edit @output, "")
}

// Drains the rest of the document, and fails unless its root has been ended.
pub fn Writer.finish(edit self) -> Text fails Refusal {
  claim succeeds == (old self).is_complete()
  claim if succeeds {
    result == old @output and identical(self, Writer { ..old self, output: "" })
  }

  if not @has_root or @depth() > 0 { fail :unfinished }
  @drain()
}

// Readies the innermost element for text, which makes it inline. If the text is a name, its
// namespace is then in scope. Without `inline`, `name_text` takes about 5% more instructions.
inline fn Writer.begin_text(edit self, text_name: read Name? = none) fails Refusal {
  proved require @depth() > 0
  proved require if text_name is some(name) { is_valid(name) }

  if @layout.is_laid_out() { fail :text_in_laid_out_element }

  // A closed start tag is never changed, or the document would depend on whether it was drained.
  if text_name is some(name)
      and @pending is none
      and @scope.prefix_for(name.namespace.uri, follows_default: true) is none {
    fail :namespace_not_in_scope(name)
  }

  @layout.keep_inline(@depth())
  @close_start_tag(text_name)
}

fn Writer.close_start_tag(edit self, text_name: read Name? = none) {
  proved require if text_name is some(name) { is_valid(name) }

  pending = @pending else return  // A tag is large, so it's written from where it is.
  @open.push(pending.write(edit @scope, edit @output, text_name))
  @output.push('>')
  if not @layout.is_inline() and pending.preserves_space(@scope) { @layout.keep_inline(@open.size) }
  @pending = none
}
