// What the tests in this folder share.

import ../xmlwriter { Fragment, Name, Namespace, Writer }

// These two prefer the same prefix.
pub const orders: Namespace = Namespace("urn:orders", "o")
pub const offers: Namespace = Namespace("urn:offers", "o")

// This prefers to be the default namespace.
pub const page: Namespace = Namespace("urn:page", "")

pub const soap: Namespace = Namespace("urn:soap", "s")
pub const net: Namespace = Namespace("urn:net", "n")

// Three namespaces, each with every kind of preference.
pub const clashing_namespaces: List<Namespace> = ["", "urn:page", "A"].flat_map(uri => [
  Namespace(uri),
  Namespace(uri, ""),
  Namespace(uri, "p"),
  Namespace(uri, "ns1"),
])

pub fn started(root: Name) -> Writer {
  var writer = Writer()
  writer.start(root)
  writer
}

pub fn indented(root: Name) -> Writer {
  var writer = Writer(indent: "  ")
  writer.start(root)
  writer
}

pub fn end_all(edit writer: Writer) -> Text {
  while writer.depth() > 0 { writer.end() }
  writer.finish()
}

// Returns what's written for a fragment where the default namespace is D, and p stands for P.
pub fn spliced(xml: Str) -> Text {
  var writer = started(Namespace("D", "").name("host"))
  writer.declare(Namespace("P", "p"))
  writer.text("")
  _ = writer.drain()
  writer.splice(Fragment.parse(xml))
  writer.drain()
}
