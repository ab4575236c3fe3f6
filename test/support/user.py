"""Releases a program that uses this package, in a project of its own, as README.md says to.

Its release proves some of the package's claims again, without what's saved in proofs/, and with
only the code that the program reaches. So a proof that's found here may not be found there.
"""
import re
import subprocess
import sys
import tempfile
from pathlib import Path

PACKAGE = Path(__file__).resolve().parents[2]


def check_release(program, expected=None, flags=()):
    """Exits unless the program can be released, and then prints any output that's expected."""

    def run(folder, *command):
        done = subprocess.run(command, cwd=folder, capture_output=True, encoding="utf-8")
        if done.returncode != 0:
            sys.exit(f"{program}\n{done.stdout}{done.stderr}")
        return done.stdout

    with tempfile.TemporaryDirectory() as folder:
        user = Path(folder, "user")
        user.mkdir()
        run(user, "stet", "new", ".", "tool", "empty")
        run(user, "stet", "add", PACKAGE, "local/xmlwriter")
        (user / "src/main.stet").write_text(program, encoding="utf-8")
        run(user, "stet", "release", *flags)
        if expected is not None:
            printed = run(user, user / "out/main").rstrip("\n")
            if printed != expected:
                sys.exit(f"{program}\nprinted {printed!r}, and not {expected!r}")


# Every call that the package offers, in an order that writes a document.
CALLS = [
    'writer = Writer(xml_declaration: true, indent: Indent.of(" "))',
    'writer.start(Namespace("urn:x", "p").name("a"))',
    'writer.attribute(xml_namespace.name("lang"), "en")',
    'writer.name_attribute(Name("b"), Name("c"))',
    'writer.mixed_attribute(Name("d"), [:name(Name("e")), :text("/"), :path_name(Name("f"))])',
    'writer.declare(Namespace("urn:y"))',
    "writer.keep_inline()",
    'writer.name_text(Name("g"))',
    'writer.text("{writer.depth()}")',
    'writer.element(Name("h"), "i")',
    'writer.splice(Fragment.parse("<j/>"))',
    "Console.print(writer.drain())",
    "writer.end()",
    "Console.print(writer.finish())",
    'writer.end() catch refusal { Console.print("{refusal}") }',
    'Console.print("{Fragment.parse("k").root_count} {Fragment.parse("k").has_outer_text}")',
]


def program_of(calls):
    """Returns a program that makes these calls on a new writer."""
    body = "".join(f"  {line}\n" for line in ["var writer = Writer()", *calls])
    names = ["Fragment", "Indent", "Name", "Namespace", "Writer", "xml_namespace"]
    used = ", ".join(name for name in names if re.search(rf"\b{name}\b", body))
    return f"import local/xmlwriter {{ {used} }}\n\nfn main() {{\n{body}}}\n"
