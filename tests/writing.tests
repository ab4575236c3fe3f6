// Writing and draining a plain document, and the calls that are refused on the way.

import ../core/names { xmlns_uri }
import ../xmlwriter { Fragment, Name, Namespace, Refusal, Writer, xml_namespace }
import ./helpers { end_all, offers, orders, started }

fn refusal_in_words(call: fn() fails Refusal) -> Text? {
  call() catch refusal { return "{refusal}" }
  none
}

test "a document has a declaration, attributes, text and empty elements" {
  var writer = Writer(xml_declaration: true)
  writer.start(Name("note"))
  writer.attribute(Name("to"), "\"Ann\"\n")
  writer.attribute(xml_namespace.name("lang"), "en")
  writer.text("1 < 2")
  writer.start(Name("br"))
  expect end_all(edit writer) == """
    <?xml version="1.0" encoding="UTF-8"?>
    <note to="&quot;Ann&quot;&#10;" xml:lang="en">1 &lt; 2<br/></note>
    """
}

test "a namespace name is escaped" {
  var writer = started(Namespace(`urn:?a&"b"`, "").name("a"))
  expect end_all(edit writer) == `<a xmlns="urn:?a&amp;&quot;b&quot;"/>`
}

test "a drain holds back only the start tag that can still take attributes" {
  var writer = started(Name("a"))
  expect writer.drain() == ""
  writer.start(Name("b"))
  expect writer.drain() == "<a>"
  writer.attribute(Name("c"), "d")
  writer.text("e")
  expect writer.drain() == `<b c="d">e`
  expect end_all(edit writer) == "</b></a>"
}

test "a finished document can still take a comment, which the next finish returns" {
  var writer = started(Name("a"))
  writer.end()
  expect writer.finish() == "<a/>"
  writer.splice(Fragment.parse("<!--z-->"))
  expect writer.finish() == "<!--z-->"
  expect writer.finish() == ""
}

// Refusals

test "calls that are out of order are refused" {
  var writer = Writer()
  expect writer.finish() fails :unfinished
  expect writer.end() fails :no_open_element
  expect writer.text("a") fails :text_outside_root
  writer.start(Name("a"))
  writer.text("")
  expect writer.attribute(Name("b"), "") fails :no_start_tag
  expect writer.finish() fails :unfinished
  writer.end()
  writer.text("\r\n")
  expect writer.finish() == "<a></a>\r\n"
  expect writer.start(Name("a")) fails :second_root
  expect writer.element(Name("a"), "") fails :second_root
  expect writer.name_attribute(Name("b"), Name("c")) fails :no_start_tag
  expect writer.finish() == ""
}

test "forbidden characters and bad names are refused, and leave the tag open" {
  var writer = started(Name("a"))
  expect writer.text("fine\u{0}") fails :forbidden_character('\u{0}')
  expect writer.attribute(orders.name("b"), "\u{ffff}") fails :forbidden_character('\u{ffff}')
  expect writer.start(Namespace("urn:\u{1}").name("b")) fails :forbidden_character('\u{1}')
  expect writer.start(Name("o:b")) fails :invalid_name("o:b")
  expect writer.attribute(Namespace("urn:x", "1").name("b"), "") fails :invalid_name("1")
  writer.attribute(Name("b"), "c")
  expect end_all(edit writer) == `<a b="c"/>`
}

test "an element with forbidden text isn't started" {
  var writer = Writer()
  expect writer.element(Name("a"), "\u{0}") fails :forbidden_character(_)
  writer.element(Name("b"), "c")
  expect writer.finish() == "<b>c</b>"
}

test "a bad namespace is refused wherever it's given" {
  (bad, refusal) = each(
    (Namespace("urn:\u{0}", "p"), Refusal.forbidden_character('\u{0}')),
    (Namespace("http://www.w3.org/2000/xmlns/", "p"), Refusal.reserved_name),
    (Namespace("urn:x", "p:q"), Refusal.invalid_name("p:q")),
    (Namespace("", "1"), Refusal.invalid_name("1")),
  )

  var writer = started(Name("a")), refused: Refusal? = none
  {
    match each(0..7) {
      0 => writer.declare(bad)
      1 => writer.start(bad.name("b"))
      2 => writer.element(bad.name("b"), "")
      3 => writer.attribute(bad.name("b"), "")
      4 => writer.name_attribute(Name("b"), bad.name("c"))
      5 => writer.name_text(bad.name("c"))
      else => writer.mixed_attribute(Name("b"), [:text("/"), :path_name(bad.name("c"))])
    }
  } catch e {
    refused = e
  }

  expect refused == refusal
  expect end_all(edit writer) == "<a/>"
}

test "a declaration can't be passed off as an attribute" {
  var writer = started(Name("a"))
  expect writer.attribute(Name("xmlns"), "urn:x") fails :reserved_name
  expect writer.attribute(Namespace(xmlns_uri, "xmlns").name("x"), "urn:x") fails :reserved_name
  expect end_all(edit writer) == "<a/>"
}

test "an attribute is a duplicate even under another prefix" {
  var writer = started(Name("a"))
  writer.attribute(orders.name("id"), "1")
  expect writer.attribute(Namespace(orders.uri, "p").name("id"), "2") fails :duplicate_attribute(_)
  expect end_all(edit writer) == `<a xmlns:o="urn:orders" o:id="1"/>`
}

test "a refused value declares nothing" {
  var writer = started(Name("a"))
  expect writer.name_attribute(orders.name("b"), Name("xs:int")) fails :invalid_name("xs:int")
  expect writer.mixed_attribute(Name("b"), [
    :name(offers.name("c")),
    :text("\u{8}"),
  ]) fails :forbidden_character(_)
  expect end_all(edit writer) == "<a/>"
}

test "a refusal says what was wrong" {
  expect "{Refusal.malformed_fragment(:doctype, 7)}" == "the fragment has a DOCTYPE at byte 7"
  expect "{Refusal.malformed_fragment(:second_root, 25)}"
    == "the fragment has an XML declaration, but a second root element at byte 25"
  expect "{Refusal.forbidden_character('\u{1b}')}" == "XML forbids the character U+001B"
  expect "{Refusal.duplicate_attribute(orders.name("id"))}"
    == `the element already has the attribute {urn:orders}id`
}

test "a call that's out of order or badly named is refused in plain words" {
  var writer = Writer()
  expect refusal_in_words(() => writer.text("x"))
    == "only whitespace is allowed outside the root element"
  expect refusal_in_words(() => writer.attribute(Name("k"), "1"))
    == "no start tag is open for attributes"
  expect refusal_in_words(() => { _ = writer.finish() })
    == "the document has no root element, or hasn't ended it"
  expect refusal_in_words(() => writer.start(Name("a:b")))
    == `"a:b" can't be a local name or a prefix`

  writer.start(Name("a"))
  expect refusal_in_words(() => writer.attribute(Name("xmlns"), "u"))
    == "xmlns and its namespace are reserved for declarations"

  writer.end()
  expect refusal_in_words(() => writer.start(Name("b")))
    == "the document already has a root element"
}
