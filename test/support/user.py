"""Releases a program that uses this package, in a project of its own, as a user would.

Its release proves some of the package's claims again, without what's saved in proofs/, and with
only the code that the program reaches. So a proof that's found here may not be found there.
"""
import subprocess
import sys
import tempfile
from pathlib import Path

PACKAGE = Path(__file__).resolve().parents[2]


def check_release(program, expected):
    """Exits unless the program can be released, and then prints what's expected."""

    def run(folder, *command):
        done = subprocess.run(command, cwd=folder, capture_output=True, encoding="utf-8")
        if done.returncode != 0:
            sys.exit(f"{program}\n{done.stdout}{done.stderr}")
        return done.stdout

    with tempfile.TemporaryDirectory() as folder:
        user = Path(folder, "user")
        run(folder, "stet", "new", "user", "tool")
        run(user, "stet", "add", PACKAGE, "local/xmlwriter")
        for name in ["src/rules.stet", "src/main.tests", "test/run.sh"]:
            (user / name).unlink()
        (user / "src/main.stet").write_text(program, encoding="utf-8")
        run(user, "stet", "release")
        printed = run(user, user / "out/main")

    if printed.rstrip("\n") != expected:
        sys.exit(f"{program}\nprinted {printed!r}, and not {expected!r}")
