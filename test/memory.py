#!/usr/bin/env python3
"""Measures the peak memory of programs that look their records up in a table."""
import os
import subprocess

from callers import check_all, released

PROGRAM = """\
import shop/rescue { Cost }
import shop/rescue/ranges { Range }

fn price(record: Int, prices: Map<Int, Int>) -> Int? { prices.get(record) }

fn main() {
  [count, wider] = Env.args().map(each => Size(each.to_int() else panic("not a number")))
    else panic("give the records and the wider rungs")
  records = List.filled_by(count, number => Int(number))
  prices = Map.of(records, number => (number, number + 101))
  rungs = List.filled_by(wider, at => (Range<Int>.at_most(101 + at), Cost(1 + at)))
  condition = ranges.within("price", price(_, prices), :at_most(100), rungs)
  :offers(offers) = rescue.suggest(records, [condition]) else panic("no offers")
  Console.print("{offers.map(offer => (offer.cost, offer.count, offer.near_misses))}")
}
"""


def peak_kb(program, records, wider):
    """The peak is never less than this script's own, since the program starts as a copy of it."""
    child = subprocess.Popen([program, str(records), str(wider)], stdout=subprocess.PIPE, text=True)
    output = child.stdout.read()
    _, status, usage = os.wait4(child.pid, 0)
    assert (status, output) == (0, "[(1, 1, [0])]\n"), f"it printed {output!r}, with status {status}"
    return usage.ru_maxrss


def range_of_prices():
    with released(PROGRAM) as program:
        long = peak_kb(program, 10_000, 1000)
        one, ten = peak_kb(program, 1_000_000, 1), peak_kb(program, 1_000_000, 10)
    assert long < 20_000, f"1,000 wider rungs took {long} KB"
    assert ten <= one * 1.1, f"one wider rung took {one} KB, and ten took {ten}"


check_all((check.__name__, check) for check in [range_of_prices])
