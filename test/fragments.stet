// Gives random fragments, some of them damaged, to both this package and Expat. They have to agree
// on which are well-formed, and those have to read the same in a document as they do alone.

import random { Rng }
import xmlwriter { Fragment, Namespace, Writer }
import ./support/expat

const names: List<Text> = ["a", "é", "b", "p:a", "q:a", "xml:a"]
const declarations: List<Text> = ["xmlns", "xmlns:p", "xmlns:q"]
const uris: List<Text> = ["A", "B", "&#65;", "A", "B", ""]
const values: List<Text> = ["name(x)", "name(p:x)", "path(q:x)", "\r\n\t&#9;&#13;", "\">&lt;"]

const leaves: List<Text> = [
  "]]", ">", "\r", "\n", "&#xD;&amp;", "<![CDATA[<\r\n]]>", "<!--c-\r-d-->", "<?t d?>",
]

const damage: List<Text> = [
  "",
  "<",
  ">",
  "/",
  "&",
  ";",
  "'",
  "\"",
  "=",
  ":",
  " ",
  "-",
  "?",
  "!",
  "xml",
  "\u{c}",
]

fn pick(edit rng: Rng, choices: [Text]) -> Text { choices[rng.below(choices.size)] }

fn add_content(edit xml: Text, edit rng: Rng, depth: Size) {
  decreases depth

  for _ in 0..=rng.below(2) {
    if depth == 0 or rng.below(3) == 0 {
      xml.add(pick(edit rng, leaves))
      continue
    }

    name = pick(edit rng, names)
    xml.add("<{name}")
    for _ in 0..rng.below(3) {
      xml.add(" {pick(edit rng, names)}='{pick(edit rng, values)}'")
    }

    for declaration in declarations {
      if rng.below(3) > 0 { xml.add("\n{declaration} = \"{pick(edit rng, uris)}\"") }
    }

    if rng.below(3) == 0 {
      xml.add("/>")
    } else {
      xml.add(">")

      // allow(deep-input): the depth starts at 3.
      add_content(edit xml, edit rng, depth - 1)
      xml.add("</{name}>")
    }
  }
}

fn any_fragment(edit rng: Rng) -> Text {
  var xml = ""
  add_content(edit xml, edit rng, 3)
  if rng.below(2) == 0 { return xml }
  chars = xml.char_list()
  at = rng.below(chars.size)
  removed = rng.below(2)
  Text.from_chars(chars[..at]) + pick(edit rng, damage) + Text.from_chars(chars[at + removed..])
}

// Returns a document whose root has random bindings and holds the fragment.
fn hosted(edit rng: Rng, fragment: Fragment) -> Text {
  var writer = Writer()
  writer.start(Namespace(pick(edit rng, uris), pick(edit rng, ["", "p"])).name("host"))
  writer.declare(Namespace(pick(edit rng, uris), pick(edit rng, ["", "p", "q"])))
  writer.splice(fragment)
  writer.end()
  writer.finish()
}

// Compares what's inside two roots.
fn reads_the_same(alone: [Text], spliced: [Text]) -> Bool {
  expected = alone.filter(event => not event.starts_with("redeclared"))
  if expected.size != spliced.size { return false }
  for at in 1..expected.size {
    // A value whose prefix the fragment never declared has no meaning to keep.
    if spliced[at] != expected[at] and not expected[at].contains(`{unbound}`) { return false }
  }

  true
}

fn main() {
  var rng = random.new(1), fragments = List<Text>()
  for _ in 0..40_000 { fragments.push(any_fragment(edit rng)) }

  var documents = List<Text>(), expected = List<List<Text>>()
  for at, events in expat.parse_all(fragments.map(xml => "<alone>{xml}</alone>")) {
    fragment = Fragment.parse(fragments[at]) catch e {
      if events is not none { panic("{fragments[at]} is well-formed, but: {e}") }
      continue
    }

    expected.push(events else panic("{fragments[at]} is malformed, but was accepted"))
    documents.push(hosted(edit rng, fragment))
  }

  for at, events in expat.parse_all(documents) {
    spliced = events else panic("{documents[at]} is malformed")
    if not reads_the_same(expected[at], spliced) { panic("{documents[at]} isn't {expected[at]}") }
  }

  Console.print(
    "{documents.size} of {fragments.size} fragments were well-formed, and read the same"
  )
}
