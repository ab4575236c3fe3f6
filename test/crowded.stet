// Checks that no kind of child takes longer to write for having many bindings in scope, whatever
// their prefixes and wherever they were declared.

import xmlwriter { Fragment, Name, Namespace, Writer }

const count = 20_000

type Crowd = unnumbered | invented | ascending | descending | without_ns1 | odds_then_evens
type Child = plain | reusing | inventing_one | inventing_two | preferring_ns1 | spliced

fn prefix_in(crowd: Crowd, at: Int) -> Text? {
  match crowd {
    :unnumbered => "p{at}"
    :invented => none
    :ascending => "ns{at + 1}"
    :descending => "ns{count - at}"
    :without_ns1 => "ns{at + 2}"
    :odds_then_evens => "ns{2 * at % count + 1 + 2 * at / count}"
  }
}

fn crowded_writer(crowd: Crowd, is_nested: Bool) -> Writer {
  var writer = empty_root()
  for at in 0..count {
    if is_nested { writer.start(Name("a")) }
    writer.declare(Namespace("urn:{at}", prefix_in(crowd, at)))
  }

  writer
}

fn empty_root() -> Writer {
  var writer = Writer()
  writer.start(Name("a"))
  writer
}

fn write_child(edit writer: Writer, child: Child) {
  writer.start(Name("b"))
  match child {
    :plain => writer.text("c")
    :reusing => writer.attribute(Namespace("urn:{count - 1}").name("c"), "")
    :inventing_one => writer.attribute(Namespace("X").name("c"), "")
    :inventing_two => writer.name_attribute(Namespace("X").name("c"), Namespace("Y").name("d"))
    :preferring_ns1 =>
      writer.name_attribute(Namespace("X", "ns1").name("c"), Namespace("Y").name("d"))
    :spliced => writer.splice(Fragment.parse(`<ns1:c xmlns:ns1="X"/>`))
  }

  writer.end()
}

fn time_children(take writer: Writer, child: Child) -> Duration {
  writer.text("")  // This writes the parent's start tag, which isn't timed.
  start = Clock.monotonic()
  for _ in 0..count { write_child(edit writer, child) }
  Clock.monotonic() - start
}

fn main() {
  for child in Child.all {
    // This allows for a busy machine. Looking at each binding takes hundreds of times as long.
    limit = time_children(empty_root(), child) * 20 + 2s
    for crowd in Crowd.all {
      for is_nested in [false, true] {
        taken = time_children(crowded_writer(crowd, is_nested), child)
        if taken > limit {
          panic("{child} among {crowd} took {taken}, and the limit is {limit}")
        }
      }
    }
  }
}
