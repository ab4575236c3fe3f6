// Decides where an indented document's line breaks go. They're written as soon as they're due, so
// nothing is held back, and an element that has been given one can't take text.
//
// A depth counts the open elements, so it's 1 directly inside the root, and 0 outside it.

import ./standard { is_blank }

// One or more spaces or tabs.
pub type Indent = Text where not it.is_empty() and it.bytes.all(byte => byte is ' ' | '\t')

type Content =
  | undecided  // It has had neither text nor a child.
  | laid_out
  | inline_from(Int)  // The depth of the outermost element that's inline.

// Only the innermost element's content is kept. Those around it have a child, so they're laid out
// down to where inline content begins.
pub type Layout { pub readonly indent: Text, content: Content }
  claim every byte in @indent.bytes { byte is 0x20 | 0x9 }
  claim @indent.is_empty() == (@content is :inline_from(0))

// Without an indent, the whole document is inline.
pub fn Layout.new(indent: Indent?) -> Layout {
  claim result.indent == (indent else "") and result.indent.is_empty() == (indent is none)

  match indent {
    some(unit) => Layout { indent: unit, content: :laid_out }
    none => Layout { indent: "", content: :inline_from(0) }
  }
}

pub fn Layout.is_inline(self) -> Bool { @content is :inline_from(_) }

pub fn Layout.is_laid_out(self) -> Bool { @content is :laid_out }

// Makes the innermost element inline, unless its layout is already decided.
pub fn Layout.keep_inline(edit self, depth: Int) {
  proved require depth > 0

  if @content is :undecided { @content = :inline_from(depth) }
}

// Begins the line of an element, a comment or a processing instruction that comes at this depth.
pub fn Layout.before_child(edit self, edit out: Text, depth: Int) {
  if @is_inline() { return }
  if depth > 0 { @add_line(edit out, depth) }
  @content = :undecided
}

// Begins the line of the innermost element's end tag, if that gets one.
pub fn Layout.before_end_tag(self, edit out: Text, depth: Int) {
  if @is_laid_out() { @add_line(edit out, depth - 1) }
}

// Returns to the content at this depth, once a child in it is complete.
pub fn Layout.after_child(edit self, edit out: Text, depth: Int) {
  proved require depth >= 0

  if @content is :inline_from(outermost) and outermost <= depth { return }
  if depth == 0 { out.push('\n') }
  @content = :laid_out
}

fn Layout.add_line(self, edit out: Text, depth: Int) {
  claim out == old out + line(@indent, depth)

  out.push('\n')
  for level in 0..depth {
    invariant out == old out + line(@indent, level)

    out.add(@indent)
  }
}

// A line feed, and an indent for each level.
pub spec fn line(indent: [u8], depth: Int) -> [u8] {
  claim if is_blank(indent) { is_blank(result) }

  if depth <= 0 { "\n" } else { line(indent, depth - 1) + indent }
}

// Whether the element at this depth is inline, or at 0, whether the whole document is.
pub spec fn Layout.is_inline_at(self, depth: Int) -> Bool {
  @content is :inline_from(outermost) and 0 <= outermost <= depth
}
