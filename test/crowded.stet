// Checks that an element takes no longer to write for having many bindings in scope.

import xmlwriter { Name, Namespace, Writer }

const count = 20_000

fn time_children(bindings: Int) -> Duration {
  var writer = Writer()
  writer.start(Name("a"))
  for n in 1..=bindings { writer.declare(Namespace("urn:{n}", "ns{n}")) }
  writer.text("")

  start = Clock.monotonic()
  for _ in 0..count { writer.element(Namespace("urn:x").name("b"), "") }
  Clock.monotonic() - start
}

fn main() {
  // This allows for a busy machine. Looking at each binding would take a thousand times as long.
  limit = time_children(0) * 20 + 2s
  taken = time_children(count)
  if taken > limit { panic("the children took {taken}, and the limit is {limit}") }
}
