// The terms that the claims about splicing are written in. None of this runs.

part of fragment

// A piece's declaration is left out exactly when its binding is already in scope.
pub spec fn markup_of(fragment: Fragment, scope: Scope) -> [u8] {
  fragment.pieces.flat_map(piece => piece_markup(piece, scope)) + fragment.tail
}

spec fn piece_markup(piece: Piece, scope: Scope) -> [u8] {
  Binding { prefix, uri } = piece.binding
  piece.markup + if scope.resolve(prefix) == uri { "" } else { syntax.declaration(prefix, uri) }
}

// Inside the root a child's line begins before it, and outside, it ends after it.
pub spec fn lines_of(fragment: Fragment, scope: Scope, indent: [u8], depth: Int) -> [u8] {
  fragment.children.flat_map(child => child_line(fragment, child, scope, indent, depth))
}

spec fn child_line(
  fragment: Fragment,
  child: Child,
  scope: Scope,
  indent: [u8],
  depth: Int,
) -> [u8] {
  markup = child_markup(fragment, child, scope)
  if depth > 0 { line(indent, depth) + markup } else { markup + "\n" }
}

// A child is a stretch of what's written without an indent.
spec fn child_markup(fragment: Fragment, child: Child, scope: Scope) -> [u8] {
  before = markup_before(fragment, child.start, scope)
  through = markup_before(fragment, child.end, scope)
  through[min(before.size, through.size)..]
}

spec fn markup_before(fragment: Fragment, place: Place, scope: Scope) -> [u8] {
  fragment.pieces.first_items(place.piece).flat_map(piece => piece_markup(piece, scope))
    + markup_at(fragment, place.piece).bytes.first_items(place.at)
}
