// Which prefix a name gets. The finer points of choosing one are in core/scope.tests.

import ../xmlwriter { Name, Namespace }
import ./helpers { end_all, offers, orders, page, started }

// Elements and attributes

test "clashing prefixes are kept apart, and a binding ends with its element" {
  var writer = started(orders.name("list"))
  writer.start(offers.name("offer"))
  writer.attribute(orders.name("id"), "1")
  writer.attribute(offers.name("id"), "2")
  writer.end()
  writer.start(offers.name("offer"))
  expect end_all(edit writer)
    == `<o:list xmlns:o="urn:orders">`
      + `<ns1:offer xmlns:ns1="urn:offers" o:id="1" ns1:id="2"/>`
      + `<ns1:offer xmlns:ns1="urn:offers"/></o:list>`
}

test "an element in no namespace doesn't fall into the default one" {
  var writer = started(page.name("a"))
  writer.start(Name("b"))
  writer.end()
  writer.start(page.name("c"))
  expect end_all(edit writer) == `<a xmlns="urn:page"><b xmlns=""/><c/></a>`
}

test "namespace names are compared exactly" {
  var writer = started(Name("a"))
  for uri in ["urn:a", "URN:a", "urn:%61", " urn:a"] {
    writer.attribute(Namespace(uri).name("b"), "")
  }

  expect end_all(edit writer).ends_with(` ns1:b="" ns2:b="" ns3:b="" ns4:b=""/>`)
}

// Names inside values

test "a name in a value gets a prefix, and gives way to an attribute's" {
  var writer = started(Name("a"))
  writer.name_attribute(Name("type"), offers.name("Sale"))
  writer.attribute(orders.name("id"), "1")
  expect end_all(edit writer)
    == `<a xmlns:o="urn:orders" xmlns:ns1="urn:offers" type="ns1:Sale" o:id="1"/>`
}

test "a value in no namespace moves its own element out of the default one" {
  var writer = started(page.name("a"))
  writer.start(page.name("b"))
  writer.name_attribute(Name("type"), Name("Plain"))
  expect end_all(edit writer)
    == `<a xmlns="urn:page"><ns1:b xmlns="" xmlns:ns1="urn:page" type="Plain"/></a>`
}

test "the default namespace is kept while a value relies on it" {
  var writer = started(page.name("a"))
  writer.start(Namespace("urn:other", "").name("b"))
  writer.name_attribute(Name("type"), page.name("Cover"))
  expect end_all(edit writer)
    == `<a xmlns="urn:page"><ns1:b xmlns:ns1="urn:other" type="Cover"/></a>`
}

test "a name in a path never relies on the default namespace" {
  var writer = started(page.name("a"))
  writer.mixed_attribute(Name("select"), [
    :path_name(page.name("b")),
    :text("/@"),
    :path_name(Name("c")),
    :text("<1"),
  ])
  expect end_all(edit writer) == `<a xmlns="urn:page" xmlns:ns1="urn:page" select="ns1:b/@c&lt;1"/>`
}

// Whose preference wins

test "a prefix goes to the element, then a declaration, then an attribute, then a value" {
  // Those before `winner` have no preference, and the calls come in the opposite order.
  winner = each(0..7)
  wanting = List.filled_by(7, at => Namespace("u{at}", if at < winner { none } else { "p" }))
  var writer = started(wanting[0].name("a"))
  writer.mixed_attribute(Name("b"), [:name(wanting[5].name("c")), :name(wanting[6].name("c"))])
  for namespace in wanting[3..5] { writer.attribute(namespace.name("d"), "") }
  for namespace in wanting[1..3] { writer.declare(namespace) }
  expect end_all(edit writer).contains(" xmlns:p=\"u{winner}\"")
}

test "the element's wish for the default namespace wins" {
  var writer = started(page.name("a"))
  writer.declare(Namespace("urn:other", ""))
  expect end_all(edit writer) == `<a xmlns="urn:page" xmlns:ns1="urn:other"/>`
}

test "the element's prefix wins over a later wish to make its namespace the default" {
  unprefixed = Namespace(orders.uri, "")
  var writer = started(orders.name("a"))
  if each(true, false) { writer.declare(unprefixed) }
  writer.name_attribute(Name("type"), unprefixed.name("Sale"))
  expect end_all(edit writer) == `<o:a xmlns:o="urn:orders" type="o:Sale"/>`
}

test "a namespace gets no second prefix on request, and a path can't have a bare one" {
  as_b = Namespace("urn:x", "b")
  var writer = started(Namespace("urn:x", "a").name("r"))
  writer.declare(as_b)
  expect writer.mixed_attribute(Name("select"), [:path_name(as_b.name("*"))]) fails :invalid_name(
    "*"
  )
  writer.attribute(as_b.name("k"), "1")
  expect end_all(edit writer) == `<a:r xmlns:a="urn:x" a:k="1"/>`
}
