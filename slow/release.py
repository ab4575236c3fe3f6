#!/usr/bin/env python3
"""Releases a user's program for each call alone, and one for them all. It takes some minutes.

None of them uses this machine's cache, which could hold a proof that a user's search would miss.
"""
import sys
from pathlib import Path

sys.path.insert(0, str(Path(__file__).resolve().parents[1] / "test"))
from support.user import CALLS, check_release, program_of

for calls in [[call] for call in CALLS] + [CALLS]:
    check_release(program_of(calls), flags=["--fresh"])
    print("released", *calls, flush=True)
