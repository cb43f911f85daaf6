#!/usr/bin/env python3
"""A program whose claims rest on the package's releases, whatever its records and tests are.

Each proves most of the package again, so this takes over a minute.
"""
import sys
from functools import partial
from pathlib import Path

sys.path.append(str(Path(__file__).resolve().parent.parent / "test"))

from callers import check_all, expect_output
from shops import every_mix_of_rungs, shop

check_all(
    (str(mix), partial(expect_output, *shop(*mix, has_claims=True), has_claims=True))
    for mix in every_mix_of_rungs()
)
