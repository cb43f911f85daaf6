#!/usr/bin/env python3
"""A program that limits its number of offers by a claim releases, whichever call its test makes.

So does one whose claim rests on its tests, if it's written in either way that README.md gives. Each
proves much of the package again, so this takes several minutes.
"""
import sys
from functools import partial
from pathlib import Path

sys.path.append(str(Path(__file__).resolve().parent.parent / "test"))

from callers import check_all, expect_output
from nested import CALLS, SEARCHES, program

programs = {
    f"{name} inside {search}": program(call, search)
    for name, call in CALLS.items()
    for search in SEARCHES
}
programs["a rung's own test"] = program("budget.rungs[0].matches(shoe)", rests_on_tests=True)
programs["another type"] = program(CALLS["suggest"], is_wrapped=True, rests_on_tests=True)

check_all(
    (name, partial(expect_output, source, "1\n", has_claims=True))
    for name, source in programs.items()
)
