// Checks a fragment's tokens, and rewrites them as the markup that's spliced.

part of fragment

data OpenElement { spelling: Text, declared: List<Text> }

// A namespace's id is its position in `uris`. Comparing ids keeps a hostile fragment from having a
// huge name hashed again for each of its attributes.
type Parser {
  reader: Reader,
  fragment: Fragment = Fragment {},
  open: List<OpenElement> = [],
  uris: Set<Text> = Set(),
  ids_by_prefix: Map<Text, List<Int>> = Map(),     // The innermost binding is last.
  child_start: Place = Place { piece: 0, at: 0 },  // Where the latest top-level child began.

  // Blames the first text or second root at the top level, which a whole document can't have. It's
  // held back until the end, because any other flaw is reported first, even a later one.
  first_stray: Refusal? = none,
}

// Reads any mix of elements, text, comments and processing instructions. It has to be well-formed,
// and to declare the prefixes that it uses, since a document may not have given out those that its
// caller preferred.
//
// One that begins with an XML declaration has to be a whole document. It loses the whitespace
// around its root, which is only layout there, and would become text inside an element.
pub fn Fragment.parse(xml: Str) -> Fragment fails Refusal {
  claim terminates
  claim if standard.has_forbidden(xml) { fails }
  claim if succeeds and standard.has_xml_declaration(xml) {
    result.root_count == 1 and not result.has_outer_text
  }

  var parser = Parser { reader: Reader(xml) }
  parser.bind("xml", xml_uri)
  while parser.reader.next() is some(token) {
    decreases parser.reader.unread_size()
    invariant if parser.first_stray is none {
      parser.fragment.root_count <= 1 and not parser.fragment.has_outer_text
    }

    match token {
      :start(tag) => parser.start(tag)
      :end(spelling) => parser.end(spelling)
      :text(text) => parser.text(text)
      :space(space) => parser.space(space)
      :comment_or_instruction(markup) => parser.comment_or_instruction(markup)
    }
  }

  // The order of these checks is a rule in NOTES.md, since it decides which fault is reported.
  if not parser.open.is_empty() { fail parser.reader.malformed(:unclosed_element) }
  if parser.reader.is_xml_1_1 { check_line_ends(xml) }
  if parser.reader.has_xml_declaration {
    if parser.first_stray is some(refusal) { fail refusal }
    if parser.fragment.root_count == 0 { fail parser.reader.malformed(:no_root) }
  }

  parser.fragment
}

// XML 1.1 reads these two as a line feed (section 2.11), so reading them as 1.0 would change them.
fn check_line_ends(xml: Str) fails Refusal {
  places = ["\u{85}", "\u{2028}"].filter_map(line_end => xml.find_bytes(line_end))
  if places.min() is some(at) { fail :malformed_fragment(:xml_1_1_line_end, at) }
}

fn Parser.start(edit self, tag: RawTag) fails Refusal {
  @begin_child()
  @fragment.tail.add("<{tag.name.spelling}")
  var declared = List<Text>()
  for attribute in tag.attributes {
    prefix = declared_prefix(attribute.name) else continue
    @declare(prefix, attribute.value)
    declared.push(prefix)
  }

  // The document's default namespace mustn't capture the fragment's names, even those in values.
  if @id_of("") is none {
    @declare("", "")
    declared.push("")
  }

  @check_names(tag)
  for attribute in tag.attributes {
    if declared_prefix(attribute.name) is none {
      add_attribute(edit @fragment.tail, attribute.name.spelling, attribute.value)
    }
  }

  if @open.is_empty() {
    if @fragment.root_count > 0 { @note_stray(:second_root) }
    @fragment.root_count += 1
  }

  if tag.is_empty {
    @fragment.tail.add("/>")
    @unbind(declared)
    @end_child()
  } else {
    @fragment.tail.push('>')
    @open.push(OpenElement { spelling: tag.name.spelling, declared })
  }
}

fn Parser.end(edit self, spelling: Str) fails Refusal {
  element = @open.pop() else fail @reader.malformed(:mismatched_end)
  if element.spelling != spelling { fail @reader.malformed(:mismatched_end) }
  @fragment.tail.add("</{spelling}>")
  @unbind(element.declared)
  @end_child()
}

fn Parser.text(edit self, text: Str) {
  if @open.is_empty() {
    @note_stray(:text_outside_root)
    @fragment.has_outer_text = true
  }

  syntax.add_text(edit @fragment.tail, text)
}

fn Parser.space(edit self, space: Str) {
  is_around_root = @reader.has_xml_declaration and @open.is_empty()
  if not is_around_root { @fragment.tail.add(space) }
}

fn Parser.comment_or_instruction(edit self, markup: Str) {
  @begin_child()
  @fragment.tail.add(markup)
  @end_child()
}

fn Parser.note_stray(edit self, flaw: Flaw) {
  if @first_stray is none { @first_stray = @reader.malformed(flaw) }
}

// Only the children at the top level are recorded, since no others are ever laid out.
fn Parser.begin_child(edit self) {
  if @open.is_empty() { @child_start = @next_place() }
}

fn Parser.end_child(edit self) {
  if @open.is_empty() {
    @fragment.children.push(Child { start: @child_start, end: @next_place() })
  }
}

fn Parser.next_place(self) -> Place {
  Place { piece: @fragment.pieces.size, at: @fragment.tail.size }
}

// Checks that every prefix is declared, and that no two attributes have the same full name.
fn Parser.check_names(self, tag: RawTag) fails Refusal {
  if @id_of(tag.name.prefix) is none { fail @reader.malformed(:undeclared_prefix) }
  var seen = Set<(Int?, Str)>()
  for attribute in tag.attributes {
    name = attribute.name
    key: (Int?, Str) = if name.prefix is "" | "xmlns" {
      (none, name.spelling)
    } else {
      id = @id_of(name.prefix) else fail @reader.malformed(:undeclared_prefix)
      (id, name.local)
    }

    if not seen.put(key) { fail @reader.malformed(:duplicate_attribute) }
  }
}

fn Parser.declare(edit self, prefix: Str, uri: Str) fails Refusal {
  if not may_bind(prefix, uri) { fail @reader.malformed(:bad_declaration) }
  if @id_of(prefix) is some(id) {
    if @uris.key_at(id) != uri { add_declaration(edit @fragment.tail, prefix, uri) }
  } else {
    markup = replace(edit @fragment.tail, "")
    @fragment.pieces.push(Piece { markup, binding: Binding { prefix, uri } })
  }

  @bind(prefix, uri)
}

fn Parser.id_of(self, prefix: Str) -> Int? { (try @ids_by_prefix.get(prefix)).last() }

fn Parser.bind(edit self, prefix: Str, uri: Str) {
  @uris.add(uri)
  id = @uris.position(uri) else panic("the namespace has just been added")
  @ids_by_prefix.get_or_insert(prefix, []).push(id)
}

fn Parser.unbind(edit self, prefixes: [Text]) {
  for prefix in prefixes { _ = @ids_by_prefix[prefix].pop() }
}

// Returns the prefix that an attribute declares, or none if it's an ordinary one.
fn declared_prefix(name: RawName) -> Str? {
  if name.spelling == "xmlns" { "" } else if name.prefix == "xmlns" { name.local } else { none }
}

// Namespaces in XML 1.0, sections 3 and 5.
fn may_bind(prefix: Str, uri: Str) -> Bool {
  claim if (prefix == "" or standard.is_ncname(prefix)) and not standard.has_forbidden(uri) {
    result == standard.may_declare(prefix, uri)
  }

  prefix != "xmlns"
    and uri != xmlns_uri
    and (prefix == "xml") == (uri == xml_uri)
    and (prefix == "" or uri != "")
}
