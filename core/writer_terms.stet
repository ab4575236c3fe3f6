// The terms that the Writer's claims are written in. None of this runs.

part of xmlwriter

spec fn Writer.is_complete(self) -> Bool { @has_root and @pending is none and @open.is_empty() }

spec fn Writer.has_attribute(self, name: Name) -> Bool {
  @pending is some(pending) and pending.has_attribute(name)
}

spec fn Writer.can_take_attribute(self, name: Name) -> Bool {
  is_declaration = name.namespace.uri == "" and name.local == "xmlns"
  @pending is not none and not @has_attribute(name) and is_valid(name) and not is_declaration
}

// The namespace that a parser finds for a prefix, inside these elements.
spec fn declared_uri(open: [Element], prefix: Str) -> Str? {
  if open.last() is some(innermost) {
    return innermost.frame.inside(prefix, declared_uri(open[..open.size - 1], prefix))
  }

  if prefix == "xml" { return "http://www.w3.org/XML/1998/namespace" }
  if prefix == "" { "" } else { none }
}

// Whether leaving each of these elements in turn gives the scope that it was started in.
spec fn can_unwind(open: [Element]) -> Bool {
  innermost = open.last() else return true
  outer = open[..open.size - 1]
  can_unwind(outer) and every prefix: Text {
    innermost.frame.outside(prefix, declared_uri(open, prefix)) == declared_uri(outer, prefix)
  }
}

spec fn start_tag(tag: Tag, outer: Scope) -> [u8] {
  entered = tag.entered(outer)
  tag.markup(entered.frame.declared, entered.scope)
}

spec fn Writer.content_scope(self) -> Scope {
  if @pending is some(tag) { tag.entered(@scope).scope } else { @scope }
}

// Content closes a start tag that's still taking attributes.
spec fn Writer.output_before_content(self) -> [u8] {
  if @pending is some(tag) { @output + start_tag(tag, @scope) + ">" } else { @output.bytes }
}

spec fn element_markup(tag: Tag, text: Str, outer: Scope) -> [u8] {
  end_tag = "</" + tag.spelling(tag.entered(outer).scope) + ">"
  start_tag(tag, outer) + ">" + syntax.escaped(text, false) + end_tag
}

spec fn Writer.has_opened(self, before: Writer) -> Bool {
  tag = before.pending else return false
  element = @open.last() else return false
  entered = tag.entered(before.scope)
  @open.size == before.open.size + 1
    and identical(element.frame, entered.frame)
    and element.spelling == tag.spelling(entered.scope)
}

spec fn Writer.adds_attribute(self, before: Writer, name: Name, value: [Part]) -> Bool {
  identical(self, Writer { ..before, pending: @pending })
    and @pending is some(tag)
    and before.pending is some(earlier)
    and tag.adds_attribute(earlier, name, value)
}
