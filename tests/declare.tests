// Declaring a namespace before any name needs it. Its rank in a clash is in prefixes.tests.

import ../xmlwriter { Name, Namespace }
import ./helpers { clashing_namespaces, end_all, net, offers, orders, page, started }

test "a namespace that's declared early serves every child" {
  var writer = started(Name("a"))
  writer.declare(orders)
  writer.declare(orders)
  writer.element(orders.name("b"), "1")
  expect writer.declare(offers) fails :no_start_tag
  writer.start(orders.name("b"))
  writer.declare(orders)
  expect end_all(edit writer) == `<a xmlns:o="urn:orders"><o:b>1</o:b><o:b/></a>`
}

test "declaring the default namespace with no preference adds nothing" {
  var writer = started(page.name("a"))
  writer.declare(Namespace(page.uri))
  expect end_all(edit writer) == `<a xmlns="urn:page"/>`
}

test "the default namespace can be given a prefix too" {
  var writer = started(page.name("a"))
  writer.declare(page)
  writer.declare(Namespace(page.uri, "p"))
  writer.start(page.name("b"))
  writer.attribute(page.name("c"), "")
  expect end_all(edit writer) == `<a xmlns="urn:page" xmlns:p="urn:page"><b p:c=""/></a>`
}

// Declaring for a name as text

test "a list can mix namespaces that are declared first, and no namespace too" {
  types = [net.name("Camera"), Namespace("urn:device", "n").name("Device"), Name("Plain")]
  var writer = started(page.name("a"))
  writer.start(page.name("Types"))
  for name in types { writer.declare(name.namespace) }
  for at, name in types {
    if at > 0 { writer.text(" ") }
    writer.name_text(name)
  }

  expect end_all(edit writer)
    == `<a xmlns="urn:page">`
      + `<ns1:Types xmlns="" xmlns:n="urn:net" xmlns:ns1="urn:page" xmlns:ns2="urn:device">`
      + `n:Camera ns2:Device Plain</ns1:Types></a>`
}

test "a declared namespace serves its element's text, whatever is preferred" {
  for outer in clashing_namespaces {
    for element in clashing_namespaces {
      for first in clashing_namespaces {
        for second in clashing_namespaces {
          var writer = started(outer.name("a"))
          writer.start(element.name("b"))
          writer.declare(first)
          writer.declare(second)
          writer.element(Namespace("urn:child", "").name("c"), "")
          for wanted in clashing_namespaces {
            if wanted.uri == first.uri or wanted.uri == second.uri {
              writer.name_text(wanted.name("d"))
            }
          }

          expect writer.drain().ends_with("d")
        }
      }
    }
  }
}

// Declaring no namespace

test "declaring no namespace clears the default, even if it prefers a prefix" {
  var writer = started(Namespace("urn:x", "").name("r"))
  writer.start(Namespace("urn:x", "").name("T"))
  writer.declare(Namespace("", "p"))
  writer.text(" ")
  writer.name_text(Namespace("", "p").name("A"))
  expect end_all(edit writer) == `<r xmlns="urn:x"><ns1:T xmlns="" xmlns:ns1="urn:x"> A</ns1:T></r>`
}

test "declaring no namespace leaves its prefix free, but that has to be valid" {
  var writer = started(Namespace("urn:x", "").name("Types"))
  expect writer.declare(Namespace("", "1")) fails :invalid_name("1")
  writer.declare(Namespace("", "n"))
  writer.declare(net)
  writer.name_text(net.name("Camera"))
  writer.text(" ")
  writer.name_text(Namespace("", "n").name("Local"))
  expect end_all(edit writer)
    == `<ns1:Types xmlns:n="urn:net" xmlns:ns1="urn:x">n:Camera Local</ns1:Types>`
}

test "declaring no namespace does the same, whatever it prefers" {
  prefix = each("", "p", "ns1", "xml", "xmlns")
  for outer in clashing_namespaces {
    for element in clashing_namespaces {
      for other in clashing_namespaces {
        documents = [Namespace(""), Namespace("", prefix)].map(declared => {
          var writer = started(outer.name("a"))
          writer.start(element.name("b"))
          writer.declare(declared)
          writer.declare(other)
          end_all(edit writer)
        })

        expect documents[0] == documents[1]
      }
    }
  }
}
