// Expat, by way of Python, is a parser that shares none of this package's code or beliefs.

import exec
import json

// Returns each document's events, or none if it isn't well-formed. They are "start NAME",
// "attribute NAME VALUE", "text C" for each character, "end", "comment TEXT", "pi TARGET TEXT", and
// "redeclared PREFIX" for a binding that was already in scope. A NAME is {uri}local, and so is the
// x in any name(x) or path(x) in a value. In text, Ω and any prefix before it are one "text NAME".
pub fn parse_all(documents: List<Text>) -> List<List<Text>?> {
  reply = exec.output(
    "python3 test/support/expat.py",
    exec.Start { input_permit: exec.any_input() },
    timeout: 5m,
    input: json.encode(documents),
  )

  json.decode<List<List<Text>?>>(reply)
}

// The same for fragments, each of which is read alone, in a root that declares nothing.
pub fn parse_fragments(fragments: [Text]) -> List<List<Text>?> {
  wrapped = parse_all(fragments.map(xml => "<alone>{xml}</alone>"))
  wrapped.map(parsed => parsed.map(events => inside_root(events)))
}

pub fn inside_root(events: [Text]) -> List<Text> { copy events[1..events.size - 1] }

// Splicing a fragment leaves these out.
pub fn without_redeclarations(events: [Text]) -> List<Text> {
  events.filter(event => not event.starts_with("redeclared"))
}

// Whether a name in this value or text has a prefix that was never declared.
pub fn has_unbound_prefix(event: Str) -> Bool { event.contains(`{unbound}`) }
