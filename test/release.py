#!/usr/bin/env python3
"""Releases a user's smallest program, one that makes every call, and each of README.md's."""
import re

from support.user import CALLS, PACKAGE, check_release, program_of

smallest = ['writer.element(Name("a"), "b")', "Console.print(writer.finish())"]
check_release(program_of(smallest), "<a>b</a>")

source = (PACKAGE / "xmlwriter.stet").read_text(encoding="utf-8")
for method in re.findall(r"^pub fn Writer\.(\w+)\((?:\w+ )?self", source, re.MULTILINE):
    assert any(f"writer.{method}(" in call for call in CALLS), f"CALLS leaves out {method}"

check_release(
    program_of(CALLS),
    """\
<?xml version="1.0" encoding="UTF-8"?>
<p:a xmlns:p="urn:x" xmlns:ns1="urn:y" xml:lang="en" b="c" d="e/f">g1<h>i</h><j/>
</p:a>

there's no open element to end
0 true""",
)

readme = (PACKAGE / "README.md").read_text(encoding="utf-8")
examples = re.findall(r"```stet\n(import .*?)```\n.*?```xml\n(.*?)\n```", readme, re.DOTALL)
assert len(examples) == readme.count("fn main()") > 0, "an example's output isn't shown"
for program, shown in examples:
    check_release(program, shown)
