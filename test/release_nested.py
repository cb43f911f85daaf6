#!/usr/bin/env python3
"""Releases programs that have a claim, and a test that calls the package on the same shoe."""
from functools import partial

from callers import check_all, expect_output

PROGRAM = """\
import shop/rescue { Condition }
import shop/rescue/ranges

data Shoe { dollars: Int, on_sale: Bool }

fn price(shoe: Shoe) -> Int? { shoe.dollars }

fn is_on_sale_or(shoe: Shoe, budget: Condition<Shoe>) -> Bool {
  shoe.on_sale or %s
}

fn buttons(shoes: [Shoe], conditions: [Condition<Shoe>]) -> Size {
  claim if succeeds { result <= 3 }

  if rescue.suggest(shoes, conditions) is :offers(offers) { offers.size } else { 0 }
}

fn main() {
  budget = ranges.within("price", price, :at_most(80), [])
  deal = Condition<Shoe>.new("deal", "cheap or on sale", is_on_sale_or(_, budget)).or_drop(cost: 2)
  Console.print("{buttons([Shoe { dollars: 95, on_sale: false }], [deal])}")
}
"""

CALLS = {
    "rungs_needed": "(rescue.rungs_needed(shoe, [budget]) catch _ { none }) is not none",
    "results": "rescue.results([shoe], [budget], [0]).size > 0",
    "suggest": "(rescue.suggest([shoe], [budget]) catch _ { return false }) is :enough(_)",
}

check_all(
    (name, partial(expect_output, PROGRAM % call, "1\n", has_claims=True))
    for name, call in CALLS.items()
)
