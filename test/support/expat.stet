// Expat, by way of Python, is a parser that shares none of this package's code or beliefs.

import exec
import json

// Returns each document's events, or none if it isn't well-formed. They are "start NAME",
// "attribute NAME VALUE", "text C" for each character, "end", "comment TEXT", "pi TARGET TEXT", and
// "redeclared PREFIX" for a binding that was already in scope. A NAME is {uri}local, and so is the
// x in any name(x) or path(x) in a value. In text, Ω and any prefix before it are one "text NAME".
pub fn parse_all(documents: List<Text>) -> List<List<Text>?> {
  reply = exec.output(
    "python3 test/support/expat.py",
    exec.Start { input_permit: exec.any_input() },
    timeout: 5m,
    input: json.encode(documents),
  )

  json.decode<List<List<Text>?>>(reply)
}
