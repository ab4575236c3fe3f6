// XML that was built elsewhere, checked and ready to be spliced into any document.
//
// A fragment keeps its own prefixes, and hides the document's where they clash. Renaming them isn't
// safe, since only its schema could say which values hold names.

part fragment_parser, fragment_terms

import ./layout { Layout, line }
import ./names { xml_uri, xmlns_uri }
import ./refusal { Flaw, Refusal }
import ./scope { Binding, Scope }
import ./standard
import ./syntax { add_attribute, add_declaration }
import ./tokens { RawName, RawTag, Reader }

// A declaration that's only written if the document lacks it, and the markup that leads up to it.
data Piece { markup: Text, binding: Binding }

// A byte in a piece's markup, or in the tail if it's past the last piece.
data Place { piece: Size, at: Size }

// An element, a comment or a processing instruction at the top level.
data Child { start: Place, end: Place }

// What a fragment counts as in an indented document.
pub type Kind = empty | children | text

pub type Fragment {
  pieces: List<Piece> = [],
  tail: Text = "",  // The markup after the last piece.
  children: List<Child> = [],
  pub readonly root_count: Size = 0,          // How many elements are at its top level.
  pub readonly has_outer_text: Bool = false,  // Whether more than plain whitespace is beside them.
}

pub fn kind_of(fragment: Fragment) -> Kind {
  if fragment.has_outer_text { return :text }
  if not fragment.children.is_empty() { return :children }
  if fragment.tail.is_empty() { :empty } else { :text }
}

pub fn add_fragment(edit out: Text, fragment: Fragment, scope: Scope) {
  claim out == old out + markup_of(fragment, scope)

  for Piece { markup, binding } in fragment.pieces {
    out.add(markup)
    add_if_lacking(edit out, binding, scope)
  }

  out.add(fragment.tail)
}

// Gives each top-level child its own line, and leaves out whatever is beside them.
pub fn add_children(
  edit out: Text,
  fragment: Fragment,
  scope: Scope,
  edit layout: Layout,
  depth: Int,
) {
  proved require depth >= 0 and not layout.is_inline() and kind_of(fragment) is :children

  claim out == old out + lines_of(fragment, scope, layout.indent, depth)
  claim layout.is_laid_out() and layout.indent == old layout.indent

  for child in fragment.children {
    invariant not layout.is_inline() and layout.indent == old layout.indent

    layout.before_child(edit out, depth)
    add_child(edit out, fragment, child, scope)
    layout.after_child(edit out, depth)
  }
}

fn add_child(edit out: Text, fragment: Fragment, child: Child, scope: Scope) {
  claim out == old out + child_markup(fragment, child, scope)

  spec before = markup_before(fragment, child.start, scope)
  var skipped = child.start.at
  for at, Piece { markup, binding } in fragment.pieces[child.start.piece..child.end.piece] {
    invariant out.bytes.starts_with(old out)
    invariant before + out.bytes[(old out).size..]
      == markup_before(fragment, Place { piece: child.start.piece + at, at: skipped }, scope)

    out.add(markup[skipped..])
    add_if_lacking(edit out, binding, scope)
    skipped = 0
  }

  out.add(markup_at(fragment, child.end.piece)[skipped..child.end.at])
}

fn markup_at(fragment: Fragment, piece: Size) -> Str {
  if piece < fragment.pieces.size { fragment.pieces[piece].markup } else { fragment.tail }
}

fn add_if_lacking(edit out: Text, binding: Binding, scope: Scope) {
  if scope.resolve(binding.prefix) != binding.uri {
    add_declaration(edit out, binding.prefix, binding.uri)
  }
}
