import ./tests/helpers { end_all, indented, offers, orders, page, started }

test "a document has a declaration, attributes, text and empty elements" {
  var writer = Writer(xml_declaration: true)
  writer.start(Name("note"))
  writer.attribute(Name("to"), "\"Ann\"\n")
  writer.attribute(xml_namespace.name("lang"), "en")
  writer.text("1 < 2")
  writer.start(Name("br"))
  expect end_all(edit writer) == """
    <?xml version="1.0" encoding="UTF-8"?>
    <note to="&quot;Ann&quot;&#10;" xml:lang="en">1 &lt; 2<br/></note>
    """
}

test "clashing prefixes are kept apart, and a binding ends with its element" {
  var writer = started(orders.name("list"))
  writer.start(offers.name("offer"))
  writer.attribute(orders.name("id"), "1")
  writer.attribute(offers.name("id"), "2")
  writer.end()
  writer.start(offers.name("offer"))
  expect end_all(edit writer)
    == `<o:list xmlns:o="urn:orders">`
      + `<ns1:offer xmlns:ns1="urn:offers" o:id="1" ns1:id="2"/>`
      + `<ns1:offer xmlns:ns1="urn:offers"/></o:list>`
}

test "an element in no namespace doesn't fall into the default one" {
  var writer = started(page.name("a"))
  writer.start(Name("b"))
  writer.end()
  writer.start(page.name("c"))
  expect end_all(edit writer) == `<a xmlns="urn:page"><b xmlns=""/><c/></a>`
}

test "a namespace name is escaped" {
  var writer = started(Namespace(`urn:?a&"b"`, "").name("a"))
  expect end_all(edit writer) == `<a xmlns="urn:?a&amp;&quot;b&quot;"/>`
}

test "a drain holds back only the start tag that can still take attributes" {
  var writer = started(Name("a"))
  expect writer.drain() == ""
  writer.start(Name("b"))
  expect writer.drain() == "<a>"
  writer.attribute(Name("c"), "d")
  writer.text("e")
  expect writer.drain() == `<b c="d">e`
  expect end_all(edit writer) == "</b></a>"
}

test "forbidden characters and bad names are refused, and leave the tag open" {
  var writer = started(Name("a"))
  expect writer.text("fine\u{0}") fails :forbidden_character('\u{0}')
  expect writer.attribute(orders.name("b"), "\u{ffff}") fails :forbidden_character('\u{ffff}')
  expect writer.start(Namespace("urn:\u{1}").name("b")) fails :forbidden_character('\u{1}')
  expect writer.start(Name("o:b")) fails :invalid_name("o:b")
  expect writer.attribute(Namespace("urn:x", "1").name("b"), "") fails :invalid_name("1")
  writer.attribute(Name("b"), "c")
  expect end_all(edit writer) == `<a b="c"/>`
}

test "a bad namespace is refused wherever it's given" {
  (bad, refusal) = each(
    (Namespace("urn:\u{0}", "p"), Refusal.forbidden_character('\u{0}')),
    (Namespace("http://www.w3.org/2000/xmlns/", "p"), Refusal.reserved_name),
    (Namespace("urn:x", "p:q"), Refusal.invalid_name("p:q")),
    (Namespace("", "1"), Refusal.invalid_name("1")),
  )

  var writer = started(Name("a")), refused: Refusal? = none
  {
    match each(0..7) {
      0 => writer.declare(bad)
      1 => writer.start(bad.name("b"))
      2 => writer.element(bad.name("b"), "")
      3 => writer.attribute(bad.name("b"), "")
      4 => writer.name_attribute(Name("b"), bad.name("c"))
      5 => writer.name_text(bad.name("c"))
      else => writer.mixed_attribute(Name("b"), [:text("/"), :path_name(bad.name("c"))])
    }
  } catch e {
    refused = e
  }

  expect refused == refusal
  expect end_all(edit writer) == "<a/>"
}

test "a declaration can't be passed off as an attribute" {
  var writer = started(Name("a"))
  expect writer.attribute(Name("xmlns"), "urn:x") fails :reserved_name
  expect writer.attribute(
    Namespace(names.xmlns_uri, "xmlns").name("x"),
    "urn:x",
  ) fails :reserved_name
  expect end_all(edit writer) == "<a/>"
}

test "an attribute is a duplicate even under another prefix" {
  var writer = started(Name("a"))
  writer.attribute(orders.name("id"), "1")
  expect writer.attribute(Namespace(orders.uri, "p").name("id"), "2") fails :duplicate_attribute(_)
  expect end_all(edit writer) == `<a xmlns:o="urn:orders" o:id="1"/>`
}

test "calls that are out of order are refused" {
  var writer = Writer()
  expect writer.finish() fails :unfinished
  expect writer.end() fails :no_open_element
  expect writer.text("a") fails :text_outside_root
  writer.start(Name("a"))
  writer.text("")
  expect writer.attribute(Name("b"), "") fails :no_start_tag
  expect writer.finish() fails :unfinished
  writer.end()
  writer.text("\r\n")
  expect writer.finish() == "<a></a>\r\n"
  expect writer.start(Name("a")) fails :second_root
  expect writer.element(Name("a"), "") fails :second_root
  expect writer.name_attribute(Name("b"), Name("c")) fails :no_start_tag
  expect writer.finish() == ""
}

test "a refusal says what was wrong" {
  expect "{Refusal.malformed_fragment(:doctype, 7)}" == "the fragment has a DOCTYPE at byte 7"
  expect "{Refusal.malformed_fragment(:second_root, 25)}"
    == "the fragment has an XML declaration, but a second root element at byte 25"
  expect "{Refusal.forbidden_character('\u{1b}')}" == "XML forbids the character U+001B"
  expect "{Refusal.duplicate_attribute(orders.name("id"))}"
    == `the element already has the attribute {urn:orders}id`
}

test "a name in a value gets a prefix, and gives way to an attribute's" {
  var writer = started(Name("a"))
  writer.name_attribute(Name("type"), offers.name("Sale"))
  writer.attribute(orders.name("id"), "1")
  expect end_all(edit writer)
    == `<a xmlns:o="urn:orders" xmlns:ns1="urn:offers" type="ns1:Sale" o:id="1"/>`
}

test "a prefix goes to the element, then a declaration, then an attribute, then a value" {
  // Those before `winner` have no preference, and the calls come in the opposite order.
  winner = each(0..7)
  wanting = List.filled_by(7, at => Namespace("u{at}", if at < winner { none } else { "p" }))
  var writer = started(wanting[0].name("a"))
  writer.mixed_attribute(Name("b"), [:name(wanting[5].name("c")), :name(wanting[6].name("c"))])
  for namespace in wanting[3..5] { writer.attribute(namespace.name("d"), "") }
  for namespace in wanting[1..3] { writer.declare(namespace) }
  expect end_all(edit writer).contains(" xmlns:p=\"u{winner}\"")
}

test "the element's wish for the default namespace wins" {
  var writer = started(page.name("a"))
  writer.declare(Namespace("urn:other", ""))
  expect end_all(edit writer) == `<a xmlns="urn:page" xmlns:ns1="urn:other"/>`
}

test "the element's prefix wins over a later wish to make its namespace the default" {
  unprefixed = Namespace(orders.uri, "")
  var writer = started(orders.name("a"))
  if each(true, false) { writer.declare(unprefixed) }
  writer.name_attribute(Name("type"), unprefixed.name("Sale"))
  expect end_all(edit writer) == `<o:a xmlns:o="urn:orders" type="o:Sale"/>`
}

test "namespace names are compared exactly" {
  var writer = started(Name("a"))
  for uri in ["urn:a", "URN:a", "urn:%61", " urn:a"] {
    writer.attribute(Namespace(uri).name("b"), "")
  }

  expect end_all(edit writer).ends_with(` ns1:b="" ns2:b="" ns3:b="" ns4:b=""/>`)
}

test "a value in no namespace moves its own element out of the default one" {
  var writer = started(page.name("a"))
  writer.start(page.name("b"))
  writer.name_attribute(Name("type"), Name("Plain"))
  expect end_all(edit writer)
    == `<a xmlns="urn:page"><ns1:b xmlns="" xmlns:ns1="urn:page" type="Plain"/></a>`
}

test "the default namespace is kept while a value relies on it" {
  var writer = started(page.name("a"))
  writer.start(Namespace("urn:other", "").name("b"))
  writer.name_attribute(Name("type"), page.name("Cover"))
  expect end_all(edit writer)
    == `<a xmlns="urn:page"><ns1:b xmlns:ns1="urn:other" type="Cover"/></a>`
}

test "a name in a path never relies on the default namespace" {
  var writer = started(page.name("a"))
  writer.mixed_attribute(Name("select"), [
    :path_name(page.name("b")),
    :text("/@"),
    :path_name(Name("c")),
    :text("<1"),
  ])
  expect end_all(edit writer) == `<a xmlns="urn:page" xmlns:ns1="urn:page" select="ns1:b/@c&lt;1"/>`
}

test "a refused value declares nothing" {
  var writer = started(Name("a"))
  expect writer.name_attribute(orders.name("b"), Name("xs:int")) fails :invalid_name("xs:int")
  expect writer.mixed_attribute(Name("b"), [
    :name(offers.name("c")),
    :text("\u{8}"),
  ]) fails :forbidden_character(_)
  expect end_all(edit writer) == "<a/>"
}

test "an element with forbidden text isn't started" {
  var writer = Writer()
  expect writer.element(Name("a"), "\u{0}") fails :forbidden_character(_)
  writer.element(Name("b"), "c")
  expect writer.finish() == "<b>c</b>"
}

test "another writer's document can be spliced in, more than once" {
  var other = Writer()
  other.start(offers.name("b"))
  other.name_attribute(Name("type"), offers.name("Sale"))
  offer = Fragment.parse(end_all(edit other))

  var clashing = started(orders.name("a")), matching = started(offers.name("a"))
  clashing.splice(offer)
  clashing.start(orders.name("c"))
  matching.splice(offer)
  expect end_all(edit clashing)
    == `<o:a xmlns:o="urn:orders"><o:b xmlns:o="urn:offers" type="o:Sale"/><o:c/></o:a>`
  expect end_all(edit matching) == `<o:a xmlns:o="urn:offers"><o:b type="o:Sale"/></o:a>`
}

test "a fragment may be the root, but not a second one" {
  var writer = Writer()
  expect writer.splice(Fragment.parse("<a/><b/>")) fails :second_root
  expect writer.splice(
    Fragment.parse(each("<a/>b", "&#13;", "<a/>&#32;", "<![CDATA[ ]]>"))
  ) fails :text_outside_root
  writer.splice(Fragment.parse("<!--a-->\n"))
  writer.splice(Fragment.parse("<b/>"))
  expect writer.splice(Fragment.parse("<c/>")) fails :second_root
  expect writer.start(Name("c")) fails :second_root
  expect writer.finish() == "<!--a-->\n<b/>"
}

test "an empty fragment is content" {
  var writer = started(Name("a"))
  writer.splice(Fragment.parse(""))
  expect writer.attribute(Name("b"), "") fails :no_start_tag
  expect end_all(edit writer) == "<a></a>"
}

test "a fragment's edges don't combine with the text beside it" {
  var writer = started(Name("a"))
  writer.text("]]")
  writer.splice(Fragment.parse(">\r"))
  writer.text("\n")
  expect end_all(edit writer) == "<a>]]&gt;\n\n</a>"
}

test "the line break after another writer's XML declaration doesn't become text" {
  var other = Writer(xml_declaration: true)
  other.element(Name("b"), "break")

  var writer = started(Name("a"))
  writer.text("un")
  writer.splice(Fragment.parse(other.finish()))
  writer.text("able")
  expect end_all(edit writer) == "<a>un<b>break</b>able</a>"
}

fn refusal_of(xml: Str) -> Refusal? {
  _ = Fragment.parse(xml) catch e { return e }
  none
}

const declaration = `<?xml version="1.0"?>`

test "a fragment with an XML declaration has to be a whole document" {
  broken: List<(Text, Flaw, Int)> = [
    ("", :no_root, 21),
    (" ", :no_root, 22),
    ("<!--c-->", :no_root, 29),
    ("<a/>Warning: oops", :text_outside_root, 25),
    ("<a/>\nWarning: oops", :text_outside_root, 25),
    ("<a/>&#32;", :text_outside_root, 25),
    ("<a/><![CDATA[]]>", :text_outside_root, 25),
    ("Bad Gateway", :text_outside_root, 21),
    ("x<a/><b/>", :text_outside_root, 21),
    ("<a/><b/>", :second_root, 25),
    ("<é/> <b></b>x", :second_root, 27),
  ]

  (rest, flaw, at) = each(broken)
  mark = each("", "\u{feff}")
  expect refusal_of("{mark}{declaration}{rest}") == Refusal.malformed_fragment(flaw, mark.size + at)
}

test "a document that's malformed even as content is refused for that" {
  expect Fragment.parse("{declaration}<a/><b>") fails :malformed_fragment(:unclosed_element, 28)
  expect Fragment.parse("{declaration}x<a></b>") fails :malformed_fragment(:mismatched_end, 25)
}

test "a fragment without an XML declaration needn't be a document" {
  var writer = started(Name("r"))
  writer.splice(Fragment.parse("{declaration}\n<!--c-->\n<a/>\n"))
  writer.splice(Fragment.parse("\u{feff}"))
  writer.splice(Fragment.parse(`<?xml-stylesheet href="s"?>x<b/><b/>`))
  expect end_all(edit writer) == `<r><!--c--><a/><?xml-stylesheet href="s"?>x<b/><b/></r>`
}

test "README.md's check for a whole document agrees with what a declaration demands" {
  items = ["", " ", "<a/>", "<!--c-->", "<?p?>", "Bad Gateway", "&#32;", "<![CDATA[]]>"]
  xml = "{each(items)}{each(items)}"
  fragment = Fragment.parse(xml)
  expect (fragment.root_count == 1 and not fragment.has_outer_text)
    == (refusal_of("{declaration}{xml}") is none)
}

test "an XML 1.1 fragment is refused for a line end that 1.0 lacks" {
  line_end = each("\u{85}", "\u{2028}")
  expect refusal_of(`<?xml version="1.1"?><b>x` + line_end + "y</b>")
    == Refusal.malformed_fragment(:xml_1_1_line_end, 25)
  expect refusal_of(`<?xml version='1.1'?><b k="x` + line_end + `y"/>`)
    == Refusal.malformed_fragment(:xml_1_1_line_end, 28)
}

test "such a character is kept if it's a reference, or if the fragment is XML 1.0" {
  var writer = started(Name("r"))
  writer.splice(Fragment.parse(`<?xml version="1.1"?><b>x&#x85;y</b>`))
  writer.splice(Fragment.parse("{declaration}<c>x\u{85}y</c>"))
  expect end_all(edit writer) == "<r><b>x\u{85}y</b><c>x\u{85}y</c></r>"
}

test "an indented document has a line for each child, whenever it's drained" {
  drains = each(true, false)
  var writer = Writer(xml_declaration: true, indent: "  "), xml = ""
  for call in 0..9 {
    match call {
      0 => writer.start(orders.name("order"))
      1 => writer.attribute(Name("id"), "7")
      2 => writer.start(orders.name("lines"))
      3 => writer.element(orders.name("item"), "Fish & chips")
      4 => writer.start(orders.name("gift"))
      7 => writer.element(orders.name("note"), "")
      else => writer.end()
    }

    if drains { xml += writer.drain() }
    if drains and call == 3 { expect xml.ends_with("</o:item>") }
  }

  expect xml + writer.finish() == """
    <?xml version="1.0" encoding="UTF-8"?>
    <o:order xmlns:o="urn:orders" id="7">
      <o:lines>
        <o:item>Fish &amp; chips</o:item>
        <o:gift/>
      </o:lines>
      <o:note></o:note>
    </o:order>

    """
}

test "an indented drain holds back only the start tag that can still take attributes" {
  var writer = indented(Name("a"))
  writer.start(Name("b"))
  expect writer.drain() == "<a>\n  "
  writer.end()
  expect writer.drain() == "<b/>"
  writer.end()
  expect writer.drain() == "\n</a>\n"
  expect writer.finish() == ""
}

test "an element that begins with any text is inline, and so is all that's inside it" {
  first = each("a ", " ", "")
  var writer = indented(Name("doc"))
  writer.start(Name("p"))
  writer.text(first)
  writer.start(Name("b"))
  writer.element(Name("i"), "c")
  writer.end()
  writer.text("d")
  writer.end()
  writer.start(Name("z"))
  writer.start(Name("y"))
  expect end_all(edit writer)
    == "<doc>\n  <p>{first}<b><i>c</i></b>d</p>\n  <z>\n    <y/>\n  </z>\n</doc>\n"
}

test "text is refused in an element that's laid out, and changes nothing" {
  var writer = indented(Name("a"))
  writer.element(Name("b"), "1")
  expect writer.text(each("x", " ", "")) fails :text_in_laid_out_element
  expect writer.text("\u{0}") fails :forbidden_character(_)
  writer.element(Name("c"), "2")
  expect end_all(edit writer) == "<a>\n  <b>1</b>\n  <c>2</c>\n</a>\n"
}

test "a child that's refused doesn't lay its parent out" {
  var writer = indented(Name("a"))
  expect writer.start(Name("1x")) fails :invalid_name(_)
  expect writer.element(Name("b"), "\u{0}") fails :forbidden_character(_)
  expect writer.drain() == ""
  writer.text("t")
  expect end_all(edit writer) == "<a>t</a>\n"
}

test "a line break follows an indented root, and text beside it is written as it's given" {
  var writer = Writer(indent: "\t")
  writer.text(" ")
  writer.start(Name("a"))
  writer.end()
  expect writer.text("x") fails :text_outside_root
  writer.text("\r")
  expect writer.finish() == " <a/>\n\r"
}

test "an indent is one or more spaces or tabs" {
  expect Indent.of(each("", "x", "\n", "\r", "\u{a0}", " x", " \n")) is none

  unit: Text = each(" ", "\t", " \t ")
  var writer = Writer(indent: Indent.of(unit))
  for _ in 0..3 { writer.start(Name("a")) }
  expect end_all(edit writer) == "<a>\n{unit}<a>\n{unit}{unit}<a/>\n{unit}</a>\n</a>\n"
}

test "prose that begins with markup can be kept inline, which changes nothing without an indent" {
  (indent, expected) = each(
    (
      Indent.of("  "),
      "<doc>\n  <p>a <b><i>c</i></b></p>\n  <p n=\"2\"><b>x</b> y</p>\n  <z>1</z>\n</doc>\n",
    ),
    (none, `<doc><p>a <b><i>c</i></b></p><p n="2"><b>x</b> y</p><z>1</z></doc>`),
  )

  var writer = Writer(indent: indent)
  writer.start(Name("doc"))
  writer.start(Name("p"))
  writer.text("a ")
  writer.start(Name("b"))
  writer.element(Name("i"), "c")
  writer.end()
  writer.end()
  writer.start(Name("p"))
  writer.keep_inline()
  writer.attribute(Name("n"), "2")
  writer.element(Name("b"), "x")
  writer.text(" y")
  writer.end()
  writer.element(Name("z"), "1")
  expect end_all(edit writer) == expected
}

test "keeping an element inline needs its start tag to be open" {
  var writer = Writer(indent: each(Indent.of("  "), none))
  expect writer.keep_inline() fails :no_start_tag
  writer.start(Name("a"))
  writer.element(Name("b"), "1")
  expect writer.keep_inline() fails :no_start_tag
  writer.start(Name("c"))
  writer.text("")
  expect writer.keep_inline() fails :no_start_tag
}

test "being kept inline ends with the outermost element that asked for it" {
  var writer = indented(Name("a"))
  writer.start(Name("b"))
  writer.keep_inline()
  writer.end()
  writer.start(Name("c"))
  writer.keep_inline()
  writer.start(Name("d"))
  writer.keep_inline()
  writer.end()
  writer.start(Name("e"))
  writer.end()
  writer.end()
  writer.start(Name("f"))
  expect end_all(edit writer) == "<a>\n  <b/>\n  <c><d/><e/></c>\n  <f/>\n</a>\n"
}

test "the refusal of text in a laid-out element says how to avoid it" {
  expect "{Refusal.text_in_laid_out_element}".contains("call keep_inline() just after starting it")
}

test "xml:space keeps an element inline, and can't be undone inside it" {
  var writer = indented(Name("doc"))
  writer.start(Name("pre"))
  writer.mixed_attribute(xml_namespace.name("space"), [:text("pre"), :text("serve")])
  writer.start(Name("a"))
  writer.attribute(xml_namespace.name("space"), "default")
  writer.element(Name("b"), "1")
  writer.end()
  writer.end()
  writer.start(Name("c"))
  writer.attribute(Name("space"), "preserve")
  writer.element(Name("d"), "2")
  expect end_all(edit writer) == """
    <doc>
      <pre xml:space="preserve"><a xml:space="default"><b>1</b></a></pre>
      <c space="preserve">
        <d>2</d>
      </c>
    </doc>

    """
}

test "what counts for xml:space is the value that's written" {
  values: List<(List<Part>, Text)> = [
    ([:text("preserve")], "preserve"),
    ([:name(Name("preserve"))], "preserve"),
    ([:name(page.name("preserve"))], "preserve"),
    ([:text("pre"), :path_name(Name("serve")), :text("")], "preserve"),
    ([:path_name(page.name("preserve"))], "ns1:preserve"),
    ([:name(orders.name("preserve"))], "o:preserve"),
    ([:text("preserve"), :text(" ")], "preserve "),
    ([:text("default")], "default"),
    ([], ""),
  ]

  (parts, written) = each(values)
  var writer = indented(page.name("a"))
  writer.mixed_attribute(Namespace(xml_namespace.uri, "other").name("space"), parts)
  writer.start(page.name("b"))
  xml = end_all(edit writer)
  expect xml.contains(" xml:space=\"{written}\">")
  expect xml.lines().size == if written == "preserve" { 1 } else { 3 }
}

test "a fragment's children each get a line, unless they're in inline content" {
  fragment = Fragment.parse("<!--c--> <o:a xmlns:o=\"urn:orders\"><o:b/> </o:a>\n<?p d?>\n")
  var laid_out = indented(orders.name("order")), kept = indented(orders.name("order"))
  laid_out.splice(fragment)
  expect laid_out.text("") fails :text_in_laid_out_element
  expect end_all(edit laid_out) == """
    <o:order xmlns:o="urn:orders">
      <!--c-->
      <o:a><o:b/> </o:a>
      <?p d?>
    </o:order>

    """

  kept.keep_inline()
  kept.splice(fragment)
  expect end_all(edit kept)
    == "<o:order xmlns:o=\"urn:orders\"><!--c--> <o:a><o:b/> </o:a>\n<?p d?>\n</o:order>\n"
}

test "a laid-out fragment gets the declarations that it would without an indent" {
  var writer = indented(page.name("a"))
  writer.splice(
    Fragment.parse(` <é><p:c xmlns:p="P">ü</p:c></é><!--é--><d xmlns="urn:page" xmlns:q="Q"/> `)
  )
  expect end_all(edit writer) == """
    <a xmlns="urn:page">
      <é xmlns=""><p:c xmlns:p="P">ü</p:c></é>
      <!--é-->
      <d xmlns:q="Q"/>
    </a>

    """
}

test "a fragment with text at its top level, or only whitespace, counts as text" {
  (xml, written) = each(
    ("x<c/>", "x<c/>"),
    ("<c/>x", "<c/>x"),
    ("<c/>&#32;", "<c/> "),
    (" ", " "),
    ("<![CDATA[]]>", ""),
  )

  var laid_out = indented(Name("a")), fresh = indented(Name("a"))
  laid_out.element(Name("b"), "1")
  expect laid_out.splice(Fragment.parse(xml)) fails :text_in_laid_out_element
  expect laid_out.keep_inline() fails :no_start_tag
  laid_out.element(Name("c"), "2")
  expect end_all(edit laid_out) == "<a>\n  <b>1</b>\n  <c>2</c>\n</a>\n"

  fresh.splice(Fragment.parse(xml))
  fresh.element(Name("b"), "1")
  expect end_all(edit fresh) == "<a>{written}<b>1</b></a>\n"
}

test "an empty fragment closes the start tag, but is neither text nor a child" {
  empty = Fragment.parse(each("", "\u{feff}"))
  var ended = indented(Name("a"))
  ended.splice(empty)
  expect ended.start(Name("1x")) fails :invalid_name(_)
  expect ended.keep_inline() fails :no_start_tag

  var with_text = copy ended, with_child = copy ended
  expect end_all(edit ended) == "<a></a>\n"

  with_text.text("t")
  with_text.element(Name("b"), "1")
  expect end_all(edit with_text) == "<a>t<b>1</b></a>\n"

  with_child.element(Name("b"), "1")
  with_child.splice(empty)
  expect end_all(edit with_child) == "<a>\n  <b>1</b>\n</a>\n"
}

test "xml:space holds when a fragment closes the start tag" {
  xml = each("", "<b/> <c/>")
  var writer = indented(Name("a"))
  writer.attribute(xml_namespace.name("space"), "preserve")
  writer.splice(Fragment.parse(xml))
  writer.start(Name("d"))
  expect end_all(edit writer) == "<a xml:space=\"preserve\">{xml}<d/></a>\n"
}

test "outside the root, a line break follows each comment and processing instruction" {
  var writer = Writer(indent: "\t")
  writer.splice(Fragment.parse("<!--c--> <?p d?>"))
  writer.start(Name("a"))
  writer.element(Name("b"), "1")
  writer.end()
  writer.text("\n")
  writer.splice(Fragment.parse("<!--e-->"))
  expect writer.finish() == "<!--c-->\n<?p d?>\n<a>\n\t<b>1</b>\n</a>\n\n<!--e-->\n"
}

test "a fragment that's the root is followed by a line break, and is unchanged inside" {
  var writer = Writer(indent: "  ")
  writer.splice(Fragment.parse("\t"))
  writer.splice(Fragment.parse(" <a><b/> </a> <!--c--> "))
  expect writer.splice(Fragment.parse("<d/>")) fails :second_root
  expect writer.splice(Fragment.parse("&#32;")) fails :text_outside_root
  expect writer.finish() == "\t<a><b/> </a>\n<!--c-->\n"
}
