// Where an indent puts its line breaks, and where it mustn't.

import ../xmlwriter { Fragment, Indent, Name, Namespace, Part, Refusal, Writer, xml_namespace }
import ./helpers { end_all, indented, orders, page }

// Elements that are laid out

test "an indent is one or more spaces or tabs" {
  expect Indent.of(each("", "x", "\n", "\r", "\u{a0}", " x", " \n")) is none

  unit: Text = each(" ", "\t", " \t ")
  var writer = Writer(indent: Indent.of(unit))
  for _ in 0..3 { writer.start(Name("a")) }
  expect end_all(edit writer) == "<a>\n{unit}<a>\n{unit}{unit}<a/>\n{unit}</a>\n</a>\n"
}

test "an indented document has a line for each child, whenever it's drained" {
  drains = each(true, false)
  var writer = Writer(xml_declaration: true, indent: "  "), xml = ""
  for call in 0..9 {
    match call {
      0 => writer.start(orders.name("order"))
      1 => writer.attribute(Name("id"), "7")
      2 => writer.start(orders.name("lines"))
      3 => writer.element(orders.name("item"), "Fish & chips")
      4 => writer.start(orders.name("gift"))
      7 => writer.element(orders.name("note"), "")
      else => writer.end()
    }

    if drains { xml += writer.drain() }
    if drains and call == 3 { expect xml.ends_with("</o:item>") }
  }

  expect xml + writer.finish() == """
    <?xml version="1.0" encoding="UTF-8"?>
    <o:order xmlns:o="urn:orders" id="7">
      <o:lines>
        <o:item>Fish &amp; chips</o:item>
        <o:gift/>
      </o:lines>
      <o:note></o:note>
    </o:order>

    """
}

test "an indented drain holds back only the start tag that can still take attributes" {
  var writer = indented(Name("a"))
  writer.start(Name("b"))
  expect writer.drain() == "<a>\n  "
  writer.end()
  expect writer.drain() == "<b/>"
  writer.end()
  expect writer.drain() == "\n</a>\n"
  expect writer.finish() == ""
}

test "text is refused in an element that's laid out, and changes nothing" {
  var writer = indented(Name("a"))
  writer.element(Name("b"), "1")
  expect writer.text(each("x", " ", "")) fails :text_in_laid_out_element
  expect writer.text("\u{0}") fails :forbidden_character(_)
  writer.element(Name("c"), "2")
  expect end_all(edit writer) == "<a>\n  <b>1</b>\n  <c>2</c>\n</a>\n"
}

test "the refusal of text in a laid-out element says how to avoid it" {
  expect "{Refusal.text_in_laid_out_element}".contains("call keep_inline() just after starting it")
}

test "a child that's refused doesn't lay its parent out" {
  var writer = indented(Name("a"))
  expect writer.start(Name("1x")) fails :invalid_name(_)
  expect writer.element(Name("b"), "\u{0}") fails :forbidden_character(_)
  expect writer.drain() == ""
  writer.text("t")
  expect end_all(edit writer) == "<a>t</a>\n"
}

// Elements that are inline

test "an element that begins with any text is inline, and so is all that's inside it" {
  first = each("a ", " ", "")
  var writer = indented(Name("doc"))
  writer.start(Name("p"))
  writer.text(first)
  writer.start(Name("b"))
  writer.element(Name("i"), "c")
  writer.end()
  writer.text("d")
  writer.end()
  writer.start(Name("z"))
  writer.start(Name("y"))
  expect end_all(edit writer)
    == "<doc>\n  <p>{first}<b><i>c</i></b>d</p>\n  <z>\n    <y/>\n  </z>\n</doc>\n"
}

test "prose that begins with markup can be kept inline, which changes nothing without an indent" {
  (indent, expected) = each(
    (
      Indent.of("  "),
      "<doc>\n  <p>a <b><i>c</i></b></p>\n  <p n=\"2\"><b>x</b> y</p>\n  <z>1</z>\n</doc>\n",
    ),
    (none, `<doc><p>a <b><i>c</i></b></p><p n="2"><b>x</b> y</p><z>1</z></doc>`),
  )

  var writer = Writer(indent: indent)
  writer.start(Name("doc"))
  writer.start(Name("p"))
  writer.text("a ")
  writer.start(Name("b"))
  writer.element(Name("i"), "c")
  writer.end()
  writer.end()
  writer.start(Name("p"))
  writer.keep_inline()
  writer.attribute(Name("n"), "2")
  writer.element(Name("b"), "x")
  writer.text(" y")
  writer.end()
  writer.element(Name("z"), "1")
  expect end_all(edit writer) == expected
}

test "keeping an element inline needs its start tag to be open" {
  var writer = Writer(indent: each(Indent.of("  "), none))
  expect writer.keep_inline() fails :no_start_tag
  writer.start(Name("a"))
  writer.element(Name("b"), "1")
  expect writer.keep_inline() fails :no_start_tag
  writer.start(Name("c"))
  writer.text("")
  expect writer.keep_inline() fails :no_start_tag
}

test "being kept inline ends with the outermost element that asked for it" {
  var writer = indented(Name("a"))
  writer.start(Name("b"))
  writer.keep_inline()
  writer.end()
  writer.start(Name("c"))
  writer.keep_inline()
  writer.start(Name("d"))
  writer.keep_inline()
  writer.end()
  writer.start(Name("e"))
  writer.end()
  writer.end()
  writer.start(Name("f"))
  expect end_all(edit writer) == "<a>\n  <b/>\n  <c><d/><e/></c>\n  <f/>\n</a>\n"
}

test "xml:space keeps an element inline, and can't be undone inside it" {
  var writer = indented(Name("doc"))
  writer.start(Name("pre"))
  writer.mixed_attribute(xml_namespace.name("space"), [:text("pre"), :text("serve")])
  writer.start(Name("a"))
  writer.attribute(xml_namespace.name("space"), "default")
  writer.element(Name("b"), "1")
  writer.end()
  writer.end()
  writer.start(Name("c"))
  writer.attribute(Name("space"), "preserve")
  writer.element(Name("d"), "2")
  expect end_all(edit writer) == """
    <doc>
      <pre xml:space="preserve"><a xml:space="default"><b>1</b></a></pre>
      <c space="preserve">
        <d>2</d>
      </c>
    </doc>

    """
}

test "what counts for xml:space is the value that's written" {
  values: List<(List<Part>, Text)> = [
    ([:text("preserve")], "preserve"),
    ([:name(Name("preserve"))], "preserve"),
    ([:name(page.name("preserve"))], "preserve"),
    ([:text("pre"), :path_name(Name("serve")), :text("")], "preserve"),
    ([:path_name(page.name("preserve"))], "ns1:preserve"),
    ([:name(orders.name("preserve"))], "o:preserve"),
    ([:text("preserve"), :text(" ")], "preserve "),
    ([:text("default")], "default"),
    ([], ""),
  ]

  (parts, written) = each(values)
  var writer = indented(page.name("a"))
  writer.mixed_attribute(Namespace(xml_namespace.uri, "other").name("space"), parts)
  writer.start(page.name("b"))
  xml = end_all(edit writer)
  expect xml.contains(" xml:space=\"{written}\">")
  expect xml.lines().size == if written == "preserve" { 1 } else { 3 }
}

test "xml:space holds when a fragment closes the start tag" {
  xml = each("", "<b/> <c/>")
  var writer = indented(Name("a"))
  writer.attribute(xml_namespace.name("space"), "preserve")
  writer.splice(Fragment.parse(xml))
  writer.start(Name("d"))
  expect end_all(edit writer) == "<a xml:space=\"preserve\">{xml}<d/></a>\n"
}

// Fragments inside an element

test "a fragment's children each get a line, unless they're in inline content" {
  fragment = Fragment.parse("<!--c--> <o:a xmlns:o=\"urn:orders\"><o:b/> </o:a>\n<?p d?>\n")
  var laid_out = indented(orders.name("order")), kept = indented(orders.name("order"))
  laid_out.splice(fragment)
  expect laid_out.text("") fails :text_in_laid_out_element
  expect end_all(edit laid_out) == """
    <o:order xmlns:o="urn:orders">
      <!--c-->
      <o:a><o:b/> </o:a>
      <?p d?>
    </o:order>

    """

  kept.keep_inline()
  kept.splice(fragment)
  expect end_all(edit kept)
    == "<o:order xmlns:o=\"urn:orders\"><!--c--> <o:a><o:b/> </o:a>\n<?p d?>\n</o:order>\n"
}

test "an element that holds only a comment is laid out, unless it's kept inline" {
  comment = Fragment.parse("<!--c-->")
  var writer = indented(Name("r"))
  writer.start(Name("a"))
  writer.splice(comment)
  writer.end()
  writer.start(Name("b"))
  writer.keep_inline()
  writer.splice(comment)
  expect end_all(edit writer) == """
    <r>
      <a>
        <!--c-->
      </a>
      <b><!--c--></b>
    </r>

    """
}

test "a laid-out fragment gets the declarations that it would without an indent" {
  var writer = indented(page.name("a"))
  writer.splice(
    Fragment.parse(` <é><p:c xmlns:p="P">ü</p:c></é><!--é--><d xmlns="urn:page" xmlns:q="Q"/> `)
  )
  expect end_all(edit writer) == """
    <a xmlns="urn:page">
      <é xmlns=""><p:c xmlns:p="P">ü</p:c></é>
      <!--é-->
      <d xmlns:q="Q"/>
    </a>

    """
}

test "a fragment with text at its top level, or only whitespace, counts as text" {
  (xml, written) = each(
    ("x<c/>", "x<c/>"),
    ("<c/>x", "<c/>x"),
    ("<c/>&#32;", "<c/> "),
    (" ", " "),
    ("<![CDATA[]]>", ""),
  )

  var laid_out = indented(Name("a")), fresh = indented(Name("a"))
  laid_out.element(Name("b"), "1")
  expect laid_out.splice(Fragment.parse(xml)) fails :text_in_laid_out_element
  expect laid_out.keep_inline() fails :no_start_tag
  laid_out.element(Name("c"), "2")
  expect end_all(edit laid_out) == "<a>\n  <b>1</b>\n  <c>2</c>\n</a>\n"

  fresh.splice(Fragment.parse(xml))
  fresh.element(Name("b"), "1")
  expect end_all(edit fresh) == "<a>{written}<b>1</b></a>\n"
}

test "an empty fragment closes the start tag, but is neither text nor a child" {
  empty = Fragment.parse(each("", "\u{feff}"))
  var ended = indented(Name("a"))
  ended.splice(empty)
  expect ended.start(Name("1x")) fails :invalid_name(_)
  expect ended.keep_inline() fails :no_start_tag

  var with_text = copy ended, with_child = copy ended
  expect end_all(edit ended) == "<a></a>\n"

  with_text.text("t")
  with_text.element(Name("b"), "1")
  expect end_all(edit with_text) == "<a>t<b>1</b></a>\n"

  with_child.element(Name("b"), "1")
  with_child.splice(empty)
  expect end_all(edit with_child) == "<a>\n  <b>1</b>\n</a>\n"
}

// Outside the root

test "a line break follows an indented root, and text beside it is written as it's given" {
  var writer = Writer(indent: "\t")
  writer.text(" ")
  writer.start(Name("a"))
  writer.end()
  expect writer.text("x") fails :text_outside_root
  writer.text("\r")
  expect writer.finish() == " <a/>\n\r"
}

test "outside the root, a line break follows each comment and processing instruction" {
  var writer = Writer(indent: "\t")
  writer.splice(Fragment.parse("<!--c--> <?p d?>"))
  writer.start(Name("a"))
  writer.element(Name("b"), "1")
  writer.end()
  writer.text("\n")
  writer.splice(Fragment.parse("<!--e-->"))
  expect writer.finish() == "<!--c-->\n<?p d?>\n<a>\n\t<b>1</b>\n</a>\n\n<!--e-->\n"
}

test "a fragment that's the root is followed by a line break, and is unchanged inside" {
  var writer = Writer(indent: "  ")
  writer.splice(Fragment.parse("\t"))
  writer.splice(Fragment.parse(" <a><b/> </a> <!--c--> "))
  expect writer.splice(Fragment.parse("<d/>")) fails :second_root
  expect writer.splice(Fragment.parse("&#32;")) fails :text_outside_root
  expect writer.finish() == "\t<a><b/> </a>\n<!--c-->\n"
}
