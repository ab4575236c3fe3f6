// The terms that the Writer's claims are written in. None of this runs.

part of xmlwriter

spec fn Writer.is_complete(self) -> Bool { @has_root and @pending is none and @open.is_empty() }

spec fn Writer.has_attribute(self, name: Name) -> Bool {
  @pending is some(pending) and pending.has_attribute(name)
}

spec fn Writer.can_take_attribute(self, name: Name) -> Bool {
  is_declaration = name.namespace.uri == "" and name.local == "xmlns"
  @pending is not none and not @has_attribute(name) and is_valid(name) and not is_declaration
}

// The namespace that a parser finds for a prefix, inside these elements.
spec fn declared_uri(open: [Element], prefix: Str) -> Str? {
  if open.last() is some(innermost) {
    return innermost.frame.inside(prefix, declared_uri(open[..open.size - 1], prefix))
  }

  if prefix == "xml" { return "http://www.w3.org/XML/1998/namespace" }
  if prefix == "" { "" } else { none }
}

// Whether leaving each of these elements in turn gives the scope that it was started in.
spec fn can_unwind(open: [Element]) -> Bool {
  innermost = open.last() else return true
  outer = open[..open.size - 1]
  can_unwind(outer) and every prefix: Text {
    innermost.frame.outside(prefix, declared_uri(open, prefix)) == declared_uri(outer, prefix)
  }
}

// Whether a parser finds this namespace for some prefix, or for none, inside the open elements.
spec fn Writer.has_in_scope(self, uri: Str) -> Bool {
  any prefix: Text { declared_uri(@open, prefix) == uri }
}

spec fn start_tag(tag: Tag, outer: Scope, text_name: read Name?) -> [u8] {
  if text_name is some(name) and not is_valid(name) { return [] }  // It would have been refused.
  entered = tag.entered(outer, text_name)
  tag.markup(entered.frame.declared, entered.scope)
}

spec fn Writer.content_scope(self) -> Scope {
  if @pending is some(tag) { tag.entered(@scope).scope } else { @scope }
}

// Content closes a start tag that's still taking attributes. If it's a name, the tag also declares
// what that needs.
spec fn Writer.output_before_content(self, text_name: read Name?) -> [u8] {
  if @pending is some(tag) {
    @output + start_tag(tag, @scope, text_name) + ">"
  } else {
    @output.bytes
  }
}

spec fn element_markup(tag: Tag, text: Str, outer: Scope) -> [u8] {
  end_tag = "</" + tag.spelling(tag.entered(outer).scope) + ">"
  start_tag(tag, outer, text_name: none) + ">" + syntax.escaped(text, is_value: false) + end_tag
}

spec fn Writer.has_opened(self, before: Writer, text_name: read Name?) -> Bool {
  if text_name is some(name) and not is_valid(name) { return false }
  tag = before.pending else return false
  element = @open.last() else return false
  entered = tag.entered(before.scope, text_name)
  @open.size == before.open.size + 1
    and identical(element.frame, entered.frame)
    and element.spelling == tag.spelling(entered.scope)
}

// Whether each namespace that was given to `declare`, on the tag that was open, is now in scope.
spec fn Writer.has_brought_into_scope(self, before: Writer) -> Bool {
  opaque  // The laws in proved.stet don't need this, and looking inside it slows their proofs.

  tag = before.pending else return false
  every uri: Text {
    if tag.was_asked_to_declare(uri) { @has_in_scope(uri) }
  }
}

spec fn Writer.adds_attribute(self, before: Writer, name: Name, value: [Part]) -> Bool {
  identical(self, Writer { ..before, pending: @pending })
    and @pending is some(tag)
    and before.pending is some(earlier)
    and tag.adds_attribute(earlier, name, value)
}

spec fn Writer.has_indent(self) -> Bool { not @layout.indent.is_empty() }

// Whether the open element at this depth is inline. The root's depth is 1.
internal spec fn Writer.is_inline_at(self, depth: Int) -> Bool { @layout.is_inline_at(depth) }

// Any element but the innermost has a child, so it's laid out unless it's inline.
spec fn Writer.is_laid_out_at(self, depth: Int) -> Bool {
  depth > 0 and not @is_inline_at(depth) and (depth < @depth() or @layout.is_laid_out())
}

// Whether the innermost element has been laid out, so that it can't take text.
internal spec fn Writer.is_laid_out(self) -> Bool { @is_laid_out_at(@depth()) }

// Whether a child that came now would be inline. A start tag's xml:space counts once it's closed.
spec fn Writer.is_inline(self) -> Bool {
  @is_inline_at(@depth()) or (@pending is some(tag) and tag.has_space_preserve(@content_scope()))
}

spec fn Writer.line_before_child(self) -> [u8] {
  if @depth() == 0 or @is_inline() { "" } else { line(@layout.indent, @depth()) }
}

spec fn Writer.line_before_end_tag(self) -> [u8] {
  if @is_laid_out() { line(@layout.indent, @depth() - 1) } else { "" }
}

spec fn Writer.line_after_root(self) -> [u8] {
  if @depth() == 0 and @has_indent() { "\n" } else { "" }
}

// Whether the element that was the innermost is now inline or laid out, as a child should make it.
spec fn Writer.has_taken_child(self, before: Writer) -> Bool {
  depth = before.depth()
  depth == 0 or if before.is_inline() { @is_inline_at(depth) } else { @is_laid_out_at(depth) }
}

// Whether the other writer has no indent, and is at the same place in the same document.
internal spec fn Writer.is_twin_of(self, plain: Writer) -> Bool {
  not plain.has_indent()
    and identical(plain, Writer { ..self, output: plain.output, layout: plain.layout })
}

internal spec fn Writer.has_output_of(self, other: Writer) -> Bool { @output == other.output }
