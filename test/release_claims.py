#!/usr/bin/env python3
"""Releases a program whose own claims lead to the package, so that it proves some of ours again.

Its one test could overflow, and it never drops a condition.
"""
from callers import expect_output

SOURCE = """\
import shop/rescue { Condition }

fn is_at_most(dollars: Int, most: Int) -> Bool { dollars * 108 / 100 <= most }

fn buttons_needed(prices: [Int], conditions: [Condition<Int>]) -> Size {
  claim if succeeds { result <= 3 }

  if rescue.suggest(prices, conditions, max_offers: 3) is :offers(offers) { offers.size } else { 0 }
}

// This rests on the order of the offers when nothing is featured.
fn extra_cost(prices: [Int], conditions: [Condition<Int>]) -> Int {
  claim if succeeds { result >= 0 }

  :offers(offers) = rescue.suggest(prices, conditions) else return 0
  offers[offers.size - 1].cost - offers[0].cost
}

// And this on the order of partial offers.
fn has_fullest_first(prices: [Int], conditions: [Condition<Int>]) -> Bool {
  claim if succeeds { result }

  outcome = rescue.suggest_within(prices, conditions, rescue.Limits {}, wanted: 3)
  :partial_offers(offers, _) = outcome else return true
  offers.all(offer => offer.count <= offers[0].count)
}

fn main() {
  price = Condition<Int>.new("price", "at most 80", is_at_most(_, 80))
    .or_else("at most 100", is_at_most(_, 100), cost: 2)
  Console.print("{buttons_needed([90, 140], [price])}")
  Console.print("{extra_cost([90, 140], [price])} {has_fullest_first([90, 140], [price])}")
}
"""

expect_output(SOURCE, "1\n0 true\n", has_claims=True)
