#!/usr/bin/env python3
"""Releases programs that say `must only panic explicitly`, and so have to prove each call safe."""
from callers import check_all, expect_output

PROGRAM = """\
must only panic explicitly

import shop/rescue { Condition }

fn is_at_most(price: Int, most: Int) -> Bool { price <= most }

fn main() {
  prices = [95, 140]
  conditions = [
    Condition<Int>.new("price", "at most 80", is_at_most(_, 80))
      .or_else("at most 100", is_at_most(_, 100), cost: 2),
  ]

%s}
"""

TAKE_EACH = """\
  for offer in offers { Console.print("{rescue.results(prices, conditions, offer.rungs)}") }
"""


def expect_taken(pattern, call):
    source = PROGRAM % f'  {pattern} = rescue.{call} else panic("no offers")\n{TAKE_EACH}'
    expect_output(source, "[0]\n")


def offer_taken():
    expect_taken(":offers(offers)", "suggest(prices, conditions)")


def full_offer_taken():
    call = "suggest_within(prices, conditions, rescue.Limits { max_cost: 2 })"
    expect_taken(":full_offers(offers)", call)


def partial_offer_taken():
    call = "suggest_within(prices, conditions, rescue.Limits { max_cost: 2 }, wanted: 2)"
    expect_taken(":partial_offers(offers, _)", call)


check_all(
    (check.__name__, check)
    for check in [
        offer_taken,
        full_offer_taken,
        partial_offer_taken,
    ]
)
