#!/usr/bin/env python3
"""Checks that a program that uses the package can be released."""
from support.user import check_release

PROGRAM = """\
import local/xmlwriter { Name, Writer }

fn main() {
  var writer = Writer()
  writer.element(Name("a"), "b")
  Console.print(writer.finish())
}
"""

check_release(PROGRAM, "<a>b</a>")
