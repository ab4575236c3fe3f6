// Checks a fragment's tokens, and rewrites them as the markup that's spliced.

part of fragment

data OpenElement { spelling: Text, declared: List<Text> }

// A namespace's id is its position in `uris`. Comparing ids keeps a hostile fragment from having a
// huge name hashed again for each of its attributes.
type Parser {
  reader: Reader,
  fragment: Fragment = Fragment {},
  open: List<OpenElement> = [],
  uris: Set<Text> = Set(),
  ids_by_prefix: Map<Text, List<Int>> = Map(),  // The innermost binding is last.
}

// Reads any mix of elements, text, comments and processing instructions. It has to be well-formed,
// and to declare the prefixes that it uses, since a document may not have given out those that its
// caller preferred.
//
// One that begins with an XML declaration has to be a whole document. It loses the whitespace
// around its root, which is only layout there, and would become text inside an element.
pub fn Fragment.parse(xml: Str) -> Fragment fails Refusal {
  claim terminates
  claim if standard.has_forbidden(xml) { fails }
  claim if succeeds and standard.has_xml_declaration(xml) {
    result.root_count == 1 and not result.has_outer_text
  }

  var parser = Parser { reader: Reader(xml) }
  parser.bind("xml", xml_uri)
  is_document = parser.reader.has_xml_declaration
  var stray: Refusal? = none  // Blames the first item that a document can't have beside its root.
  var start = next_place(parser.fragment)  // Where the top-level item that's being read began.
  while parser.reader.next() is some(token) {
    decreases parser.reader.unread_size()
    invariant if is_document and stray is none {
      parser.fragment.root_count <= 1 and not parser.fragment.has_outer_text
    }

    if parser.open.is_empty() {
      start = next_place(parser.fragment)
      if is_document and stray is none { stray = parser.refusal_beside_root(token) }
    }

    is_markup = token is not :text(_) | :space(_)
    match token {
      :start(tag) => parser.start(tag)
      :end(spelling) => parser.end(spelling)
      :text(text) => parser.text(text)
      :space(space) => if not is_document or not parser.open.is_empty() {
        parser.fragment.tail.add(space)
      }
      :comment_or_instruction(markup) => parser.fragment.tail.add(markup)
    }

    if is_markup and parser.open.is_empty() {
      parser.fragment.children.push(Child { start, end: next_place(parser.fragment) })
    }
  }

  if not parser.open.is_empty() { fail parser.reader.malformed(:unclosed_element) }
  if parser.reader.is_xml_1_1 { check_line_ends(xml) }
  if stray is some(refusal) { fail refusal }
  if is_document and parser.fragment.root_count == 0 { fail parser.reader.malformed(:no_root) }
  parser.fragment
}

// XML 1.1 reads these two as a line feed (section 2.11), so reading them as 1.0 would change them.
fn check_line_ends(xml: Str) fails Refusal {
  places = ["\u{85}", "\u{2028}"].filter_map(line_end => xml.find_bytes(line_end))
  if places.min() is some(at) { fail :malformed_fragment(:xml_1_1_line_end, at) }
}

fn next_place(fragment: Fragment) -> Place {
  Place { piece: fragment.pieces.size, at: fragment.tail.size }
}

fn Parser.start(edit self, tag: RawTag) fails Refusal {
  @fragment.tail.add("<{tag.name.spelling}")
  var declared = List<Text>()
  for attribute in tag.attributes {
    prefix = declared_prefix(attribute.name) else continue
    @declare(prefix, attribute.value)
    declared.push(prefix)
  }

  // The document's default namespace mustn't capture the fragment's names, even those in values.
  if @id_of("") is none {
    @declare("", "")
    declared.push("")
  }

  @check_names(tag)
  for attribute in tag.attributes {
    if declared_prefix(attribute.name) is none {
      add_attribute(edit @fragment.tail, attribute.name.spelling, attribute.value)
    }
  }

  if @open.is_empty() { @fragment.root_count += 1 }
  if tag.is_empty {
    @fragment.tail.add("/>")
    @unbind(declared)
  } else {
    @fragment.tail.push('>')
    @open.push(OpenElement { spelling: tag.name.spelling, declared })
  }
}

fn Parser.end(edit self, spelling: Str) fails Refusal {
  element = @open.pop() else fail @reader.malformed(:mismatched_end)
  if element.spelling != spelling { fail @reader.malformed(:mismatched_end) }
  @fragment.tail.add("</{spelling}>")
  @unbind(element.declared)
}

fn Parser.text(edit self, text: Str) {
  if @open.is_empty() { @fragment.has_outer_text = true }
  syntax.add_text(edit @fragment.tail, text)
}

// Returns why a document can't have this token next at its top level, if it can't.
fn Parser.refusal_beside_root(self, token: Token) -> Refusal? {
  match token {
    :text(_) => @reader.malformed(:text_outside_root)
    :start(_) if @fragment.root_count > 0 => @reader.malformed(:second_root)
    else => none
  }
}

// Checks that every prefix is declared, and that no two attributes have the same full name.
fn Parser.check_names(self, tag: RawTag) fails Refusal {
  if @id_of(tag.name.prefix) is none { fail @reader.malformed(:undeclared_prefix) }
  var seen = Set<(Int?, Str)>()
  for attribute in tag.attributes {
    name = attribute.name
    key: (Int?, Str) = if name.prefix is "" | "xmlns" {
      (none, name.spelling)
    } else {
      id = @id_of(name.prefix) else fail @reader.malformed(:undeclared_prefix)
      (id, name.local)
    }

    if not seen.put(key) { fail @reader.malformed(:duplicate_attribute) }
  }
}

fn Parser.declare(edit self, prefix: Str, uri: Str) fails Refusal {
  if not may_bind(prefix, uri) { fail @reader.malformed(:bad_declaration) }
  if @id_of(prefix) is some(id) {
    if @uris.key_at(id) != uri { add_declaration(edit @fragment.tail, prefix, uri) }
  } else {
    markup = replace(edit @fragment.tail, "")
    @fragment.pieces.push(Piece { markup, binding: Binding { prefix, uri } })
  }

  @bind(prefix, uri)
}

fn Parser.id_of(self, prefix: Str) -> Int? { (try @ids_by_prefix.get(prefix)).last() }

fn Parser.bind(edit self, prefix: Str, uri: Str) {
  @uris.add(uri)
  id = @uris.position(uri) else panic("the namespace has just been added")
  @ids_by_prefix.get_or_insert(prefix, []).push(id)
}

fn Parser.unbind(edit self, prefixes: [Text]) {
  for prefix in prefixes { _ = @ids_by_prefix[prefix].pop() }
}

// Returns the prefix that an attribute declares, or none if it's an ordinary one.
fn declared_prefix(name: RawName) -> Str? {
  if name.spelling == "xmlns" { "" } else if name.prefix == "xmlns" { name.local } else { none }
}

// Namespaces in XML 1.0, sections 3 and 5.
fn may_bind(prefix: Str, uri: Str) -> Bool {
  claim if (prefix == "" or standard.is_ncname(prefix)) and not standard.has_forbidden(uri) {
    result == standard.may_declare(prefix, uri)
  }

  prefix != "xmlns"
    and uri != xmlns_uri
    and (prefix == "xml") == (uri == xml_uri)
    and (prefix == "" or uri != "")
}
