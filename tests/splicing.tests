// What a fragment becomes in a document. Which ones are accepted is in parsing.tests, and how
// they're laid out is in indenting.tests.

import ../core/names { xml_uri }
import ../xmlwriter { Fragment, Name, Namespace, Writer, xml_namespace }
import ./helpers { end_all, offers, orders, spliced, started }

// Prefixes

test "another writer's document can be spliced in, more than once" {
  var other = Writer()
  other.start(offers.name("b"))
  other.name_attribute(Name("type"), offers.name("Sale"))
  offer = Fragment.parse(end_all(edit other))

  var clashing = started(orders.name("a")), matching = started(offers.name("a"))
  clashing.splice(offer)
  clashing.start(orders.name("c"))
  matching.splice(offer)
  expect end_all(edit clashing)
    == `<o:a xmlns:o="urn:orders"><o:b xmlns:o="urn:offers" type="o:Sale"/><o:c/></o:a>`
  expect end_all(edit matching) == `<o:a xmlns:o="urn:offers"><o:b type="o:Sale"/></o:a>`
}

test "bindings that are in scope are left out" {
  expect spliced(`<a xmlns="D" xmlns:p="P"><p:b xmlns:p="P"/></a>`) == "<a><p:b/></a>"
  expect spliced("<a xmlns='D' xmlns:xml='{xml_uri}' xml:lang='en'/>") == `<a xml:lang="en"/>`
}

test "a fragment keeps the prefixes that its values may use" {
  expect spliced(`<a t="q:T" xmlns="D" xmlns:q="P"/>`) == `<a xmlns:q="P" t="q:T"/>`
}

test "a binding that the fragment has hidden is declared again" {
  expect spliced(`<a xmlns="D" xmlns:p="Q"><p:b xmlns:p="P"/></a>`)
    == `<a xmlns:p="Q"><p:b xmlns:p="P"/></a>`
}

test "the document's default namespace doesn't leak in" {
  expect spliced(`<a><b/></a>c<p:d xmlns:p="P" t="T"/>`)
    == `<a xmlns=""><b/></a>c<p:d xmlns="" t="T"/>`
}

test "a fragment inherits the language, and a prefix that only its values use" {
  var writer = started(Namespace("urn:host").name("a"))
  writer.attribute(xml_namespace.name("lang"), "fr")
  writer.splice(Fragment.parse(`<v type="ns1:T"/>`))
  expect end_all(edit writer)
    == `<ns1:a xmlns:ns1="urn:host" xml:lang="fr"><v type="ns1:T"/></ns1:a>`
}

// Text and whitespace

test "an empty fragment is content" {
  var writer = started(Name("a"))
  writer.splice(Fragment.parse(""))
  expect writer.attribute(Name("b"), "") fails :no_start_tag
  expect end_all(edit writer) == "<a></a>"
}

test "a fragment's edges don't combine with the text beside it" {
  var writer = started(Name("a"))
  writer.text("]]")
  writer.splice(Fragment.parse(">\r"))
  writer.text("\n")
  expect end_all(edit writer) == "<a>]]&gt;\n\n</a>"
}

test "whitespace is kept, but for that around the root of a declared document" {
  declaration = "<?xml version='1.0'?>"
  root = "<a xmlns='D'> </a>"
  expect spliced("{declaration}\n<!--b-->\r\n{root}\n") == "<!--b--><a> </a>"
  expect spliced(" {root}\r\n") == " <a> </a>\n"
  expect spliced(" ") == " "
  expect spliced("{root} {root}") == "<a> </a> <a> </a>"
  expect spliced(" {root}b") == " <a> </a>b"
  expect spliced(" {root}{each("&#32;", "<![CDATA[ ]]>")}") == " <a> </a> "
}

test "the line break after another writer's XML declaration doesn't become text" {
  var other = Writer(xml_declaration: true)
  other.element(Name("b"), "break")

  var writer = started(Name("a"))
  writer.text("un")
  writer.splice(Fragment.parse(other.finish()))
  writer.text("able")
  expect end_all(edit writer) == "<a>un<b>break</b>able</a>"
}

// Whole documents

test "a fragment may be the root, but not a second one" {
  var writer = Writer()
  expect writer.splice(Fragment.parse("<a/><b/>")) fails :second_root
  expect writer.splice(
    Fragment.parse(each("<a/>b", "&#13;", "<a/>&#32;", "<![CDATA[ ]]>"))
  ) fails :text_outside_root
  writer.splice(Fragment.parse("<!--a-->\n"))
  writer.splice(Fragment.parse("<b/>"))
  expect writer.splice(Fragment.parse("<c/>")) fails :second_root
  expect writer.start(Name("c")) fails :second_root
  expect writer.finish() == "<!--a-->\n<b/>"
}

test "a whole document loses its XML declaration, and the whitespace around its root" {
  var writer = started(Name("r"))
  writer.splice(Fragment.parse("<?xml version=\"1.0\"?>\n<!--c-->\n<a/>\n"))
  expect end_all(edit writer) == "<r><!--c--><a/></r>"
}

test "a fragment without an XML declaration needn't be a document" {
  var writer = started(Name("r"))
  writer.splice(Fragment.parse("\u{feff}"))
  writer.splice(Fragment.parse(`<?xml-stylesheet href="s"?>x<b/><b/>`))
  expect end_all(edit writer) == `<r><?xml-stylesheet href="s"?>x<b/><b/></r>`
}
