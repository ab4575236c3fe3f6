// Writes documents that are large in each direction. Work that grew with the square of a size would
// take minutes here.

import xmlwriter { Fragment, Name, Namespace, Writer }

const count = 200_000

fn long() {
  rows = Namespace("http://example.com/schemas/rows", "r")
  var writer = Writer()
  writer.start(rows.name("table"))
  writer.text("\n")
  _ = writer.drain()
  for n in 0..count {
    writer.start(rows.name("row"))
    writer.attribute(Name("id"), "{n}")
    writer.name_attribute(Name("type"), rows.name("Plain"))
    writer.text("fish & chips")
    writer.end()
    chunk = writer.drain()
    if chunk != "<r:row id=\"{n}\" type=\"r:Plain\">fish &amp; chips</r:row>" {
      panic("wrote {chunk}")
    }
  }
}

fn deep() {
  var writer = Writer()
  for n in 0..count { writer.start(Namespace("urn:{n}", "p").name("a")) }
  for _ in 0..count { writer.end() }
  check_splice(writer.finish())
}

fn wide() {
  var writer = Writer()
  writer.start(Name("a"))
  for n in 0..count { writer.attribute(Namespace("urn:{n}", "p").name("b"), "") }
  writer.end()
  check_splice(writer.finish())
}

fn many_names() {
  names = List.filled_by(count, n => Namespace("urn:{n}", "p{n}").name("b"))
  var writer = Writer()
  writer.start(Name("a"))
  for name in names { writer.declare(name.namespace) }
  writer.text("")
  _ = writer.drain()
  for n, name in names {
    writer.name_text(name)
    writer.start(Name("c"))
    writer.name_text(Namespace("urn:other").name("d"))
    writer.end()
    chunk = writer.drain()
    if chunk != "p{n}:b<c xmlns:ns1=\"urn:other\">ns1:d</c>" { panic("wrote {chunk}") }
  }
}

fn much_text() {
  var writer = Writer()
  writer.element(Name("a"), "größer > kleiner\r\n".repeat(10 * count))
  check_splice(writer.finish())
}

fn huge_namespace() {
  check_splice("<a xmlns:p=\"{"u".repeat(10 * count)}\">{`<b p:c=""/>`.repeat(count)}</a>")
}

// Each fault comes at the very end.
fn declared() {
  root = "<a>{"<b>Å…</b>".repeat(count)}</a>"
  xml = "<?xml version=\"1.1\"?>{"<!--c-->\n".repeat(count)}{root}"
  var writer = Writer()
  writer.splice(Fragment.parse(xml))
  if writer.finish() != "<!--c-->".repeat(count) + root { panic("splicing changed the document") }

  for fault in ["x", "<a/>", "\u{85}"] {
    _ = Fragment.parse("{xml}{fault}") catch :malformed_fragment(_, at) {
      if at == xml.size { continue }
    }

    panic("{fault} wasn't refused at byte {xml.size}")
  }
}

// Each line is as long as its depth, so this writes 800 MB.
fn deep_and_laid_out() {
  depth = count / 10
  var writer = Writer(indent: "  "), size = 0
  for at in 0..2 * depth {
    if at < depth { writer.start(Name("a")) } else { writer.end() }
    size += writer.drain().size
  }

  // The innermost element is <a/>, and each of the others has two lines.
  expected = 2 * (depth - 1) * (depth - 1) + 9 * (depth - 1) + 5
  if size != expected { panic("wrote {size} bytes, and not {expected}") }
}

fn deep_and_inline() {
  var writer = Writer(indent: "  ")
  for _ in 0..count {
    writer.start(Name("a"))
    writer.keep_inline()
  }

  writer.text("")
  for _ in 0..count { writer.end() }
  if writer.finish() != "{"<a>".repeat(count)}{"</a>".repeat(count)}\n" { panic("it was laid out") }
}

fn long_and_laid_out() {
  var writer = Writer(indent: "\t")
  writer.start(Name("a"))
  for _ in 0..count { writer.element(Name("b"), "c") }
  writer.splice(Fragment.parse("<d/> ".repeat(count) + "<!--e-->".repeat(count)))
  writer.end()
  lines = ["<b>c</b>", "<d/>", "<!--e-->"].map(child => "\n\t{child}".repeat(count))
  if writer.finish() != "<a>{lines.join("")}\n</a>\n" { panic("a child is out of line") }
}

// A document that's spliced in as the root has to come out as it went in.
fn check_splice(xml: Str) {
  var writer = Writer()
  writer.splice(Fragment.parse(xml))
  if writer.finish() != xml { panic("splicing changed a document of {xml.size} bytes") }
}

fn timed<E>(label: Str, work: fn() fails E) fails E {
  start = Clock.monotonic()
  work()
  Console.print("{label}: {Clock.monotonic() - start}")
}

fn main() {
  timed("long", () => long())
  timed("deep", () => deep())
  timed("wide", () => wide())
  timed("many names", () => many_names())
  timed("much text", () => much_text())
  timed("huge namespace", () => huge_namespace())
  timed("declared", () => declared())
  timed("deep and laid out", () => deep_and_laid_out())
  timed("deep and inline", () => deep_and_inline())
  timed("long and laid out", () => long_and_laid_out())
}
