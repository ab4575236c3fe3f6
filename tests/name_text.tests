// A name as an element's text. Declaring its namespace beforehand is in declare.tests.

import ../core/names { xmlns_uri }
import ../xmlwriter { Fragment, Name, Namespace, Refusal, Writer, xml_namespace }
import ./helpers { clashing_namespaces, end_all, indented, net, page, soap, started }

// How it's spelled

test "a name as text uses the prefix that's in scope" {
  var writer = started(soap.name("Fault"))
  writer.start(Name("faultcode"))
  writer.name_text(soap.name("Server"))
  expect end_all(edit writer)
    == `<s:Fault xmlns:s="urn:soap"><faultcode>s:Server</faultcode></s:Fault>`
}

test "a name as text is declared on its element, and has no prefix in the default namespace" {
  units = Namespace("urn:x", "")
  var writer = started(units.name("unit"))
  for measure in [Namespace("urn:iso", "iso").name("EUR"), Namespace("urn:x", "x").name("pure")] {
    writer.start(units.name("measure"))
    writer.name_text(measure)
    writer.end()
  }

  expect end_all(edit writer)
    == `<unit xmlns="urn:x"><measure xmlns:iso="urn:iso">iso:EUR</measure>`
      + `<measure>pure</measure></unit>`
}

test "a name as text doesn't rebind a prefix" {
  var writer = started(soap.name("Fault"))
  writer.start(Name("faultcode"))
  writer.name_text(Namespace("urn:security", "s").name("Denied"))
  expect end_all(edit writer)
    == `<s:Fault xmlns:s="urn:soap">`
      + `<faultcode xmlns:ns1="urn:security">ns1:Denied</faultcode></s:Fault>`
}

test "a name as text gives way to one in a value" {
  var writer = started(Name("a"))
  writer.name_attribute(Name("v"), Namespace("urn:two", "q").name("T"))
  writer.name_text(Namespace("urn:three", "q").name("U"))
  expect end_all(edit writer) == `<a xmlns:q="urn:two" xmlns:ns1="urn:three" v="q:T">ns1:U</a>`
}

test "a name as text is declared and spelled just as a last value would be" {
  for element in clashing_namespaces {
    for other in clashing_namespaces {
      for wanted in clashing_namespaces {
        var in_value = started(page.name("a"))
        in_value.start(element.name("b"))
        in_value.name_attribute(Name("c"), other.name("d"))

        var in_text = copy in_value
        in_value.name_attribute(Name("last"), wanted.name("e"))
        in_text.name_text(wanted.name("e"))
        (before, after) = end_all(edit in_value).cut_text(` last="`)
        expect after?.strip_suffix(`"/></a>`) is some(spelling)
          and end_all(edit in_text).starts_with("{before}>{spelling}</")
      }
    }
  }
}

// It counts as text

test "a list is names with text between them" {
  var writer = started(Name("Types"))
  writer.name_text(net.name("Camera"))
  writer.text(" ")
  writer.name_text(net.name("Recorder"))
  expect end_all(edit writer) == `<Types xmlns:n="urn:net">n:Camera n:Recorder</Types>`
}

test "names mix with text and children, and a drain doesn't hold them back" {
  var writer = indented(Name("a"))
  writer.name_text(net.name("b"))
  expect writer.drain() == `<a xmlns:n="urn:net">n:b`
  writer.element(net.name("c"), "")
  writer.name_text(Name("xmlns"))
  writer.text("&")
  writer.name_text(xml_namespace.name("lang"))
  writer.name_text(Namespace(net.uri, "other").name("d"))
  expect end_all(edit writer) == "<n:c></n:c>xmlns&amp;xml:langn:d</a>\n"
}

test "a name as text makes its element inline, and is refused in one that's laid out" {
  var writer = indented(soap.name("Fault"))
  writer.start(Name("faultcode"))
  writer.name_text(soap.name("Server"))
  writer.end()
  expect writer.name_text(each(soap, net).name("Client")) fails :text_in_laid_out_element
  writer.element(Name("faultstring"), "Try later")
  expect end_all(edit writer) == """
    <s:Fault xmlns:s="urn:soap">
      <faultcode>s:Server</faultcode>
      <faultstring>Try later</faultstring>
    </s:Fault>

    """
}

test "a name as text is refused outside the root, and closes the start tag unless it's refused" {
  var writer = Writer()
  expect writer.name_text(soap.name("Server")) fails :text_outside_root
  writer.start(Name("a"))
  expect writer.name_text(net.name("1x")) fails :invalid_name("1x")
  writer.attribute(Name("k"), "1")
  writer.name_text(Name("b"))
  expect writer.attribute(Name("m"), "2") fails :no_start_tag
  writer.end()
  expect writer.name_text(Name("b")) fails :text_outside_root
  expect writer.finish() == `<a k="1">b</a>`
}

// Names that are bad, or come too late

test "a bad name as text is refused for that, wherever the call is made" {
  var writer = Writer(indent: "  ")
  for step in 0..6 {
    expect writer.name_text(net.name("")) fails :invalid_name("")
    expect writer.name_text(Namespace(xmlns_uri).name("b")) fails :reserved_name
    expect writer.name_text(Namespace("\u{0}").name("b")) fails :forbidden_character('\u{0}')
    match step {
      0 | 1 => writer.start(Name("a"))
      2 => writer.text("t")
      3 | 4 => writer.end()
      else => expect writer.finish() == "<a>\n  <a>t</a>\n</a>\n"
    }
  }
}

test "after any content, a name whose namespace isn't in scope is refused, drained or not" {
  var writer = started(page.name("a"))
  match each(0..5) {
    0 => writer.name_text(soap.name("b"))
    1 => writer.text("")
    2 => writer.splice(Fragment.parse(""))
    3 => writer.element(net.name("b"), "")
    else => writer.splice(Fragment.parse(`<n:b xmlns:n="urn:net"/>`))
  }

  if each(true, false) { _ = writer.drain() }
  before = copy writer
  late = each(net.name("c"), Name("c"))
  expect writer.name_text(late) fails :namespace_not_in_scope(_)
  expect writer == before
  writer.name_text(page.name("d"))
  expect end_all(edit writer).ends_with("d</a>")
}

test "a name that's refused for its namespace doesn't make its element inline" {
  var writer = indented(Name("a"))
  writer.splice(Fragment.parse(""))
  expect writer.name_text(net.name("b")) fails :namespace_not_in_scope(_)
  writer.start(Name("c"))
  expect end_all(edit writer) == "<a>\n  <c/>\n</a>\n"
}

test "the refusal of a name that comes too late says how to avoid it" {
  expect "{Refusal.namespace_not_in_scope(net.name("b"))}"
    == `the start tag is already written, without what the name {urn:net}b needs: `
      + "call declare() with its namespace just after starting the element"
}
