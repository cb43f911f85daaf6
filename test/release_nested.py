#!/usr/bin/env python3
"""Releases a program that has a claim, and a test that calls the package on the same shoe.

slow/release_nested_calls.py tries the other calls.
"""
from callers import expect_output
from nested import CALLS, program

expect_output(program(CALLS["rungs_needed"]), "1\n", has_claims=True)
