// Which fragments are accepted, and why the others are refused. The syntax of each kind of token is
// in core/tokens.tests.

import ../core/names { xml_uri, xmlns_uri }
import ../xmlwriter { Flaw, Fragment, Name, Refusal }
import ./helpers { end_all, spliced, started }

const declaration = `<?xml version="1.0"?>`

const declarations_of_1_1: List<Text> = [
  `<?xml version="1.1"?>`,
  "\u{feff}<?xml\tversion = '1.1' encoding='UTF-8' ?>",
  "<?xml encoding='UTF-8' version='1.1'?>",
]

const other_beginnings: List<Text> = [
  "",
  `<?xml version="1.0"?>`,
  "<?xml version='1.10'?>",
  "<?xml version='1.2' encoding='1.1'?>",
  "<?xml-model version='1.1'?>",
]

// A document with every kind of token, and the flaws that each could be refused with. A comment
// or a CDATA section whose opening is damaged can only be read as a tag.
const sample: List<(Text, List<Flaw>)> = [
  (`<?xml version="1.0" encoding='UTF-8'?>`, [:bad_instruction]),
  (`<?xml-stylesheet href="feed.xsl"?>`, [:bad_instruction]),
  ("<!-- An Atom feed -->", [:bad_tag, :bad_comment]),
  (`<feed xmlns="http://www.w3.org/2005/Atom" xmlns:p="P">`, [:bad_tag, :bad_reference]),
  (`<link href="?a&amp;b" xml:lang="fr"/>`, [:bad_tag, :bad_reference]),
  ("Caf&#xE9;\r\n&#38; thé", [:bad_reference]),
  ("<![CDATA[<b>]]>", [:bad_tag, :bad_cdata]),
  ("</feed>", [:bad_tag]),
]

fn sample_from(first: Int) -> Text { sample[first..].map(((token, _)) => token).join("") }

fn refusal_of(xml: Str) -> Refusal? {
  _ = Fragment.parse(xml) catch e { return e }
  none
}

// Any fragment

test "tags have to nest" {
  expect Fragment.parse("<a></b>") fails :malformed_fragment(:mismatched_end, 3)
  expect Fragment.parse("</root><root>") fails :malformed_fragment(:mismatched_end, 0)
  expect Fragment.parse("<a><b/>") fails :malformed_fragment(:unclosed_element, 7)
}

test "a fragment can't borrow the document's prefixes" {
  expect spliced(
    each("<p:a/>", "<a p:b=''/>", "<a xmlns:p='P'/><p:a/>", "<xmlns:a/>")
  ) fails :malformed_fragment(:undeclared_prefix, _)
}

test "reserved and empty bindings are refused" {
  binding = each(
    "xmlns:p=''",
    "xmlns:xml='P'",
    "xmlns:xmlns='P'",
    "xmlns='{xml_uri}'",
    "xmlns:p='{xmlns_uri}'",
  )
  expect Fragment.parse("<a {binding}/>") fails :malformed_fragment(:bad_declaration, 0)
}

test "duplicate attributes are refused, however they're spelled" {
  pair = each("b='' b=''", "xmlns='D' xmlns='D'", "p:b='' q:b='' xmlns:p='P' xmlns:q='&#80;'")
  expect Fragment.parse("<a {pair}/>") fails :malformed_fragment(:duplicate_attribute, 0)
}

test "a document with every kind of token is spliced" {
  expect spliced(sample_from(0))
    == `<?xml-stylesheet href="feed.xsl"?><!-- An Atom feed -->`
      + `<feed xmlns="http://www.w3.org/2005/Atom"><link href="?a&amp;b" xml:lang="fr"/>`
      + "Café\n&amp; thé&lt;b&gt;</feed>"
}

test "a refusal gives the kind and the place of the token that's damaged" {
  var before: Text = each("", "\u{feff}")
  stray = each("&", "=", "\"", "'")
  for index, (token, flaws) in sample {
    after = sample_from(index + 1)
    for size in 2..token.size {
      head = token.first_bytes(size)
      if refusal_of("{before}{head}{stray}{token[head.size..]}{after}") is some(refusal) {
        expect refusal is :malformed_fragment(flaw, at) and flaws.has(flaw) and at == before.size
      }
    }

    before += token
  }
}

// A fragment with an XML declaration

test "a fragment with an XML declaration has to be a whole document" {
  broken: List<(Text, Flaw, Int)> = [
    ("", :no_root, 21),
    (" ", :no_root, 22),
    ("<!--c-->", :no_root, 29),
    ("<a/>Warning: oops", :text_outside_root, 25),
    ("<a/>\nWarning: oops", :text_outside_root, 25),
    ("<a/>&#32;", :text_outside_root, 25),
    ("<a/><![CDATA[]]>", :text_outside_root, 25),
    ("Bad Gateway", :text_outside_root, 21),
    ("x<a/><b/>", :text_outside_root, 21),
    ("<a/><b/>", :second_root, 25),
    ("<é/> <b></b>x", :second_root, 27),
  ]

  (rest, flaw, at) = each(broken)
  mark = each("", "\u{feff}")
  expect refusal_of("{mark}{declaration}{rest}") == Refusal.malformed_fragment(flaw, mark.size + at)
}

test "an XML declaration needs no version, and its encoding is ignored, but it has to come first" {
  var writer = started(Name("r"))
  writer.splice(Fragment.parse("<?xml ?><a/>"))
  writer.splice(Fragment.parse(`<?xml version="1.0" encoding="ISO-8859-1"?><é/>`))
  expect Fragment.parse(" {declaration}<a/>") fails :malformed_fragment(:bad_instruction, 1)
  expect end_all(edit writer) == "<r><a/><é/></r>"
}

test "a document that's malformed even as content is refused for that" {
  expect Fragment.parse("{declaration}<a/><b>") fails :malformed_fragment(:unclosed_element, 28)
  expect Fragment.parse("{declaration}x<a></b>") fails :malformed_fragment(:mismatched_end, 25)
}

test "README.md's check for a whole document agrees with what a declaration demands" {
  items = ["", " ", "<a/>", "<!--c-->", "<?p?>", "Bad Gateway", "&#32;", "<![CDATA[]]>"]
  xml = "{each(items)}{each(items)}"
  fragment = Fragment.parse(xml)
  expect (fragment.root_count == 1 and not fragment.has_outer_text)
    == (refusal_of("{declaration}{xml}") is none)
}

// XML 1.1

test "an XML 1.1 fragment is refused for a line end that 1.0 lacks" {
  line_end = each("\u{85}", "\u{2028}")
  expect refusal_of(`<?xml version="1.1"?><b>x` + line_end + "y</b>")
    == Refusal.malformed_fragment(:xml_1_1_line_end, 25)
  expect refusal_of(`<?xml version='1.1'?><b k="x` + line_end + `y"/>`)
    == Refusal.malformed_fragment(:xml_1_1_line_end, 28)
}

test "XML 1.1's line ends are refused wherever they are in a 1.1 fragment" {
  beginning = each(declarations_of_1_1)
  line_end = each("\u{85}", "\u{2028}")
  xml = beginning + sample_from(1)
  for size in beginning.size..=xml.size {
    head = xml.first_bytes(size)
    damaged = "{head}{line_end}{xml[head.size..]}"

    // Where the character breaks a token, that's still what is blamed.
    expected: Refusal = match refusal_of(damaged[beginning.size..]) {
      some(:malformed_fragment(flaw, at)) => :malformed_fragment(flaw, beginning.size + at)
      else => :malformed_fragment(:xml_1_1_line_end, head.size)
    }

    expect refusal_of(damaged) == expected
  }
}

test "the first of XML 1.1's line ends is blamed, even inside the declaration" {
  both = each("\u{85}\u{2028}", "\u{2028}\u{85}")
  expect refusal_of("<?xml version='1.1' a='{both}'?><b/>")
    == Refusal.malformed_fragment(:xml_1_1_line_end, 23)
}

test "XML 1.1's line end is blamed before an earlier second root, but after a later broken tag" {
  expect refusal_of("<?xml version=\"1.1\"?><a/><b>\u{85}</b>")
    == Refusal.malformed_fragment(:xml_1_1_line_end, 28)
  expect refusal_of("<?xml version=\"1.0\"?><a/><b>\u{85}</b>")
    == Refusal.malformed_fragment(:second_root, 25)
  expect refusal_of("<?xml version=\"1.1\"?><a/><b>\u{85}</c>")
    == Refusal.malformed_fragment(:mismatched_end, 30)
}

test "U+0085 is kept if it's a reference in XML 1.1, or written as itself in XML 1.0" {
  var writer = started(Name("r"))
  writer.splice(Fragment.parse(`<?xml version="1.1"?><b>x&#x85;y</b>`))
  writer.splice(Fragment.parse("{declaration}<c>x\u{85}y</c>"))
  expect end_all(edit writer) == "<r><b>x\u{85}y</b><c>x\u{85}y</c></r>"
}

test "a 1.1 fragment keeps references to its line ends, and characters that share their bytes" {
  alike = "Å…¨\u{a0}\u{2029}\u{1028}"
  expect spliced("{each(declarations_of_1_1)}<a xmlns='D' b='&#133;'>&#x2028;{alike}</a>")
    == "<a b=\"\u{85}\">\u{2028}{alike}</a>"
}

test "a fragment that isn't XML 1.1 keeps U+0085 and U+2028 as they are" {
  content = "version=\"1.1\" b=\"\u{2028}\">\u{85}\u{2028}</a>"
  expect spliced("{each(other_beginnings)}<a {content}").ends_with(content)
}
