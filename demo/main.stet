// Streams a price list that mixes several vocabularies, two of which want the prefix p.

import xmlwriter { Fragment, Name, Namespace, Writer }

const prices: Namespace = Namespace("urn:example:prices", "p")
const parts: Namespace = Namespace("urn:example:parts", "p")
const xsi: Namespace = Namespace("http://www.w3.org/2001/XMLSchema-instance", "xsi")

// This could have come from a file or another service.
const terms = `<p:terms xmlns:p="urn:example:prices">Net 30 days</p:terms>`

fn main() {
  var writer = Writer(xml_declaration: true)
  writer.start(prices.name("list"))
  writer.declare(parts)  // Otherwise each item would declare these for itself.
  writer.declare(xsi)
  writer.splice(Fragment.parse(terms))
  Console.print(writer.drain())

  for (kind, title, cents) in [("Fastener", "Nuts & bolts", 450), ("Tool", "Spanner", 1299)] {
    writer.start(prices.name("item"))
    writer.name_attribute(xsi.name("type"), parts.name(kind))
    writer.attribute(Name("cents"), "{cents}")
    writer.element(parts.name("title"), title)
    writer.end()
    Console.print(writer.drain())
  }

  writer.end()
  Console.print(writer.finish())
}
