#!/usr/bin/env python3
"""Measures the peak memory of programs that look their records up in a table."""
import os
import subprocess
from functools import partial

from callers import check_all, released

PROGRAM = """\
import shop/rescue { Cost }
import shop/rescue/%(module)s

%(lookup)s

fn main() {
  [count, wider] = Env.args().map(each => Size(each.to_int() else panic("not a number")))
    else panic("give the records and the wider rungs")
  records = List.filled_by(count, number => Int(number))
%(build)s
  :offers(offers) = rescue.suggest(records, [condition]) else panic("no offers")
  Console.print("{offers.map(offer => (offer.cost, offer.count, offer.near_misses))}")
}
"""

# There's one for each module that builds a ladder. Record n needs rung n + 1.
BUILDERS = [
    {
        "module": "ranges",
        "lookup": "fn price(record: Int, prices: Map<Int, Int>) -> Int? { prices.get(record) }",
        "build": """\
  prices = Map.of(records, number => (number, number + 101))
  rungs = List.filled_by(wider, at => (ranges.Range<Int>.at_most(101 + at), Cost(1 + at)))
  condition = ranges.within("price", price(_, prices), :at_most(100), rungs)""",
    },
    {
        "module": "categories",
        "lookup": "fn kind(record: Int, kinds: Map<Int, Text>) -> Str? { kinds.get(record) }",
        "build": """\
  kinds = Map.of(records, number => (number, "kind {number + 1}"))
  var taxonomy = categories.Taxonomy([])
  for at in 0..wider { taxonomy.add("kind {at}", "kind {at + 1}") }
  costs = List.filled_by(wider, at => Cost(1 + at))
  condition = categories.under("kind", kind(_, kinds), taxonomy, "kind 0", costs)""",
    },
]


def peak_kb(program, records, wider):
    """The peak is never less than this script's own, since the program starts as a copy of it."""
    child = subprocess.Popen([program, str(records), str(wider)], stdout=subprocess.PIPE, text=True)
    output = child.stdout.read()
    _, status, usage = os.wait4(child.pid, 0)
    assert (status, output) == (0, "[(1, 1, [0])]\n"), f"it printed {output!r}, with status {status}"
    return usage.ru_maxrss


def check(builder):
    with released(PROGRAM % builder) as program:
        long = peak_kb(program, 10_000, 1000)
        assert long < 20_000, f"1,000 wider rungs took {long} KB"
        one = peak_kb(program, 1_000_000, 1)
        for wider in [2, 3, 10]:
            more = peak_kb(program, 1_000_000, wider)
            assert more <= one * 1.1, f"one wider rung took {one} KB, and {wider} took {more}"


check_all((builder["module"], partial(check, builder)) for builder in BUILDERS)
