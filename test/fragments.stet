// Gives random fragments, some damaged and some whole documents, to both this package and Expat.
// They have to agree on which are well-formed, and those have to read the same in a document as
// they do alone.

import random { Rng }
import xmlwriter { Fragment, Namespace, Writer }
import ./support/content { any_content, pick, uris }
import ./support/expat

const damage: List<Text> = [
  "",
  "<",
  ">",
  "/",
  "&",
  ";",
  "'",
  "\"",
  "=",
  ":",
  " ",
  "-",
  "?",
  "!",
  "xml",
  "\u{c}",
]

fn any_fragment(edit rng: Rng) -> Text {
  xml = any_content(edit rng)
  if rng.below(2) == 0 { return xml }
  chars = xml.char_list()
  at = rng.below(chars.size)
  removed = rng.below(2)
  Text.from_chars(chars[..at]) + pick(edit rng, damage) + Text.from_chars(chars[at + removed..])
}

const xml_declarations: List<Text> = [
  `<?xml version="1.0"?>`,
  "\u{feff}<?xml version='1.0' encoding='UTF-8' standalone='yes' ?>",
]

const beside_root: List<Text> = [" ", "\t", "\n", "\r\n", "<!-- c -->", "<?t d ?>"]

fn any_document(edit rng: Rng) -> Text {
  var xml = pick(edit rng, xml_declarations)
  for _ in 0..rng.below(4) { xml.add(pick(edit rng, beside_root)) }
  xml.add("<root>{any_content(edit rng)}</root>")
  for _ in 0..rng.below(4) { xml.add(pick(edit rng, beside_root)) }
  xml
}

const only_in_root: List<Text> = [
  "x",
  "\u{a0}",
  "\u{feff}",
  "&#32;",
  "&amp;",
  "<![CDATA[]]>",
  "<![CDATA[ ]]>",
]

// Returns a declaration and content that may have any number of roots, or text, or be cut short.
fn any_declared_content(edit rng: Rng) -> Text {
  var content = ""
  for _ in 0..rng.below(6) {
    content.add(match rng.below(7) {
      0 => pick(edit rng, only_in_root)
      1 => any_content(edit rng)
      2 | 3 => pick(edit rng, ["<a/>", "<a> <b/>c</a>"])
      else => pick(edit rng, beside_root)
    })
  }

  size = if rng.below(4) == 0 { rng.below(content.size + 1) } else { content.size }
  pick(edit rng, xml_declarations) + content.first_bytes(size)
}

// Returns a document whose root has random bindings and holds the fragment.
fn hosted(edit rng: Rng, fragment: Fragment) -> Text {
  var writer = Writer()
  writer.start(Namespace(pick(edit rng, uris), pick(edit rng, ["", "p"])).name("host"))
  writer.declare(Namespace(pick(edit rng, uris), pick(edit rng, ["", "p", "q"])))
  writer.splice(fragment)
  writer.end()
  writer.finish()
}

fn reads_the_same(alone: [Text], spliced: [Text]) -> Bool {
  expected = expat.without_redeclarations(alone)
  if expected.size != spliced.size { return false }
  for at in 0..expected.size {
    // A value whose prefix the fragment never declared has no meaning to keep.
    if spliced[at] != expected[at] and not expat.has_unbound_prefix(expected[at]) { return false }
  }

  true
}

// `alone` has what Expat reads in each fragment before it's spliced.
fn compare(edit rng: Rng, fragments: [Text], alone: [List<Text>?]) {
  var documents = List<Text>(), expected = List<List<Text>>()
  for at, events in alone {
    fragment = Fragment.parse(fragments[at]) catch e {
      if events is not none { panic("{fragments[at]} is well-formed, but: {e}") }
      continue
    }

    expected.push(events else panic("{fragments[at]} is malformed, but was accepted"))
    documents.push(hosted(edit rng, fragment))
  }

  for at, events in expat.parse_all(documents) {
    spliced = expat.inside_root(events else panic("{documents[at]} is malformed"))
    if not reads_the_same(expected[at], spliced) { panic("{documents[at]} isn't {expected[at]}") }
  }

  Console.print(
    "{documents.size} of {fragments.size} fragments were well-formed, and read the same"
  )
}

fn main() {
  var rng = random.new(1)
  fragments = List.filled_by(40_000, _ => any_fragment(edit rng))
  compare(edit rng, fragments, expat.parse_fragments(fragments))

  documents = List.filled_by(5000, _ => any_document(edit rng))
  compare(edit rng, documents, expat.parse_all(documents))

  declared = List.filled_by(10_000, _ => any_declared_content(edit rng))
  compare(edit rng, declared, expat.parse_all(declared))
}
