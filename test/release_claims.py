#!/usr/bin/env python3
"""Releases a program whose own claim leads to the package, so that it proves some of ours again.

Its one test could overflow, and it never drops a condition.
"""
from callers import expect_output

SOURCE = """\
import shop/rescue { Condition }

fn is_at_most(dollars: Int, most: Int) -> Bool { dollars * 108 / 100 <= most }

fn buttons_needed(prices: [Int], conditions: [Condition<Int>]) -> Size {
  claim if succeeds { result <= 3 }

  if rescue.suggest(prices, conditions, max_offers: 3) is :offers(offers) { offers.size } else { 0 }
}

fn main() {
  price = Condition<Int>.new("price", "at most 80", is_at_most(_, 80))
    .or_else("at most 100", is_at_most(_, 100), cost: 2)
  Console.print("{buttons_needed([90, 140], [price])}")
}
"""

expect_output(SOURCE, "1\n", has_claims=True)
