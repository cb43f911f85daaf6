#!/usr/bin/env python3
"""A program with no claims of its own releases without proving any of the package's.

If it had to prove even one, its own records and tests could decide whether it ships.
"""
from functools import partial

from callers import check_all, expect_output
from shops import every_mix_of_rungs, shop

check_all((str(mix), partial(expect_output, *shop(*mix))) for mix in every_mix_of_rungs())
