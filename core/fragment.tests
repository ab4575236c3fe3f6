import ../tests/helpers { spliced }

test "tags have to nest" {
  expect spliced("<a></b>") fails :malformed_fragment(:mismatched_end, 3)
  expect spliced("</root><root>") fails :malformed_fragment(:mismatched_end, 0)
  expect spliced("<a><b/>") fails :malformed_fragment(:unclosed_element, 7)
}

test "a fragment can't borrow the document's prefixes" {
  expect spliced(
    each("<p:a/>", "<a p:b=''/>", "<a xmlns:p='P'/><p:a/>", "<xmlns:a/>")
  ) fails :malformed_fragment(:undeclared_prefix, _)
}

test "reserved and empty bindings are refused" {
  binding = each(
    "xmlns:p=''",
    "xmlns:xml='P'",
    "xmlns:xmlns='P'",
    "xmlns='{xml_uri}'",
    "xmlns:p='{xmlns_uri}'",
  )
  expect spliced("<a {binding}/>") fails :malformed_fragment(:bad_declaration, 0)
}

test "duplicate attributes are refused, however they're spelled" {
  pair = each("b='' b=''", "xmlns='D' xmlns='D'", "p:b='' q:b='' xmlns:p='P' xmlns:q='&#80;'")
  expect spliced("<a {pair}/>") fails :malformed_fragment(:duplicate_attribute, 0)
}

// A document with every kind of token, and the flaws that each could be refused with. A comment
// or a CDATA section whose opening is damaged can only be read as a tag.
const sample: List<(Text, List<refusal.Flaw>)> = [
  (`<?xml version="1.0" encoding='UTF-8'?>`, [:bad_instruction]),
  (`<?xml-stylesheet href="feed.xsl"?>`, [:bad_instruction]),
  ("<!-- An Atom feed -->", [:bad_tag, :bad_comment]),
  (`<feed xmlns="http://www.w3.org/2005/Atom" xmlns:p="P">`, [:bad_tag, :bad_reference]),
  (`<link href="?a&amp;b" xml:lang="fr"/>`, [:bad_tag, :bad_reference]),
  ("Caf&#xE9;\r\n&#38; thé", [:bad_reference]),
  ("<![CDATA[<b>]]>", [:bad_tag, :bad_cdata]),
  ("</feed>", [:bad_tag]),
]

test "a document with every kind of token is spliced" {
  expect spliced(sample.map(((token, _)) => token).join(""))
    == `<?xml-stylesheet href="feed.xsl"?><!-- An Atom feed -->`
      + `<feed xmlns="http://www.w3.org/2005/Atom"><link href="?a&amp;b" xml:lang="fr"/>`
      + "Café\n&amp; thé&lt;b&gt;</feed>"
}

test "a refusal gives the kind and the place of the token that's damaged" {
  var before: Text = each("", "\u{feff}")
  stray = each("&", "=", "\"", "'")
  for index, (token, flaws) in sample {
    after = sample[index + 1..].map(((later, _)) => later).join("")
    for size in 2..token.size {
      head = token.first_bytes(size)
      _ = Fragment.parse("{before}{head}{stray}{token[head.size..]}{after}") catch e {
        expect e is :malformed_fragment(flaw, at) and flaws.has(flaw) and at == before.size
      }
    }

    before += token
  }
}

const declarations_of_1_1: List<Text> = [
  `<?xml version="1.1"?>`,
  "\u{feff}<?xml\tversion = '1.1' encoding='UTF-8' ?>",
  "<?xml encoding='UTF-8' version='1.1'?>",
]

const other_beginnings: List<Text> = [
  "",
  `<?xml version="1.0"?>`,
  "<?xml version='1.10'?>",
  "<?xml version='1.2' encoding='1.1'?>",
  "<?xml-model version='1.1'?>",
]

fn undeclared_sample() -> Text { sample[1..].map(((token, _)) => token).join("") }

test "XML 1.1's line ends are refused wherever they are in a 1.1 fragment" {
  declaration = each(declarations_of_1_1)
  line_end = each("\u{85}", "\u{2028}")
  xml = declaration + undeclared_sample()
  for size in declaration.size..=xml.size {
    head = xml.first_bytes(size)
    damaged = "{head}{line_end}{xml[head.size..]}"

    // Where the character breaks a token, that's still what is blamed.
    var expected = Refusal.malformed_fragment(:xml_1_1_line_end, head.size)
    _ = Fragment.parse(damaged[declaration.size..]) catch :malformed_fragment(flaw, at) {
      expected = :malformed_fragment(flaw, declaration.size + at)
    }

    var refused: Refusal? = none
    _ = Fragment.parse(damaged) catch e { refused = e }
    expect refused == expected
  }
}

test "the first of XML 1.1's line ends is blamed, even inside the declaration" {
  both = each("\u{85}\u{2028}", "\u{2028}\u{85}")
  expect spliced("<?xml version='1.1' a='{both}'?><b/>") fails :malformed_fragment(
    :xml_1_1_line_end,
    23,
  )
}

test "a 1.1 fragment keeps references to them, and characters that share their bytes" {
  alike = "Å…¨\u{a0}\u{2029}\u{1028}"
  expect spliced("{each(declarations_of_1_1)}<a xmlns='D' b='&#133;'>&#x2028;{alike}</a>")
    == "<a b=\"\u{85}\">\u{2028}{alike}</a>"
}

test "any other fragment keeps them as they are" {
  content = "version=\"1.1\" b=\"\u{2028}\">\u{85}\u{2028}</a>"
  expect spliced("{each(other_beginnings)}<a {content}").ends_with(content)
}
