#!/usr/bin/env python3
"""Releases programs that say `must only panic explicitly`, and so have to prove each call safe."""
import re

from callers import PACKAGE, check_all, expect_output, release_and_run, stet
from shops import SMALLEST_SHOP

PROGRAM = "must only panic explicitly\n\n" + SMALLEST_SHOP

TAKE_EACH = """\
  for offer in offers { Console.print("{rescue.results(prices, conditions, offer.rungs)}") }
"""

TAKE_BAD = """\
  both = [conditions[0], conditions[0].mandatory()]
  Console.print("{rescue.results(prices, both, %s)}")
"""

PAST_THE_TOP = """\
import shop/rescue { Condition }

data Shoe { dollars: Int, colors: List<Text> }

fn is_priced(shoe: Shoe, low: Int, high: Int) -> Bool { low <= shoe.dollars <= high }
fn has_a_color(shoe: Shoe) -> Bool { shoe.colors.size > 0 }
fn is_red(shoe: Shoe) -> Bool { shoe.colors[0] == "red" }

fn main() {
  shoes = [
    Shoe { dollars: 50, colors: [] },
    Shoe { dollars: 50, colors: ["blue"] },
    Shoe { dollars: 95, colors: ["red"] },
  ]

  conditions = [
    Condition<Shoe>.new("price", "at most 80", is_priced(_, 0, 80))
      .or_else("90 to 100", is_priced(_, 90, 100), cost: 2),
    Condition<Shoe>.new("colors", "some", has_a_color).mandatory(),
    Condition<Shoe>.new("color", "red", is_red).mandatory(),
  ]

  Console.print("{rescue.results(shoes, conditions, [2, 0, 0])}")
}
"""

# Nothing is known of what's in an Anything but its types, so a `require` on any call is refused.
EVERY_CALL = """\
must only panic explicitly

import shop/rescue { Condition, Cost, Limits, Offer }
import shop/rescue/categories { Taxonomy }
import shop/rescue/ranges { Range }

pub data Anything {
  records: List<Int>,
  record: Int,
  conditions: List<Condition<Int>>,
  condition: Condition<Int>,
  positions: List<Size>,
  wanted: Size,
  max_offers: rescue.OfferLimit,
  limits: Limits,
  offer: Offer,
  name: Text,
  label: Text,
  cost: Cost,
  costs: List<Cost>,
  asked: Range<Int>,
  wider: List<(Range<Int>, Cost)>,
}

fn is_even(record: Int) -> Bool { record % 2 == 0 }
fn itself(record: Int) -> Int? { record }
fn kind(_record: Int) -> Str? { "kind" }

fn call_all(it: Anything, pairs: [(Str, Str)]) {
  _ = rescue.suggest(it.records, it.conditions, it.wanted, it.max_offers, it.positions)
  _ = rescue.suggest_within(it.records, it.conditions, it.limits, it.wanted, it.max_offers)
  _ = rescue.results(it.records, it.conditions, it.positions)
  _ = rescue.rungs_needed(it.record, it.conditions)
  _ = it.offer.featured_near_misses(it.positions)
  _ = Condition<Int>.new(it.name, it.label, is_even)
  _ = it.condition.or_else(it.label, is_even, it.cost).or_drop(it.cost).mandatory().top_rung()
  _ = it.condition.rung_needed(it.record)
  _ = ranges.within(it.name, itself, it.asked, it.wider)
  var taxonomy = Taxonomy.new(pairs)
  taxonomy.add(it.name, it.label)
  _ = categories.under(it.name, kind, taxonomy, it.label, it.costs)
}

fn main() {
  for anything in List<Anything>() { call_all(anything, []) }
}
"""


def expect_taken(pattern, call):
    source = PROGRAM % f'  {pattern} = rescue.{call} else panic("no offers")\n{TAKE_EACH}'
    expect_output(source, "[0]\n")


def offer_taken():
    expect_taken(":offers(offers)", "suggest(prices, conditions)")


def full_offer_taken():
    call = "suggest_within(prices, conditions, rescue.Limits { max_cost: 2 })"
    expect_taken(":full_offers(offers)", call)


def partial_offer_taken():
    call = "suggest_within(prices, conditions, rescue.Limits { max_cost: 2 }, wanted: 2)"
    expect_taken(":partial_offers(offers, _)", call)


def any_arguments_for_any_call():
    listing = stet(PACKAGE, "doc", "rescue.stet", "ranges.stet", "categories.stet", "--quiet")
    for name in re.findall(r"^pub fn (?:\w+\.)?(\w+)", listing, re.M):
        assert f".{name}(" in EVERY_CALL, f"add a call of {name}"
    expect_output(EVERY_CALL, "")


def expect_refused(source):
    ran = release_and_run(source)
    assert (ran.returncode, ran.stdout) == (101, ""), f"{source}gave {ran}"
    reason = "each condition needs a rung on its ladder, and a mandatory one needs rung 0"
    assert reason in ran.stderr, f"{source}gave {ran}"


def bad_rungs_taken():
    for rungs in ["[2, 0]", "[0, 1]", "[0]", "[0, 0, 0]"]:
        expect_refused(PROGRAM % (TAKE_BAD % rungs))


def bad_rung_before_mandatory_ones():
    expect_refused(PAST_THE_TOP)


check_all(
    (check.__name__, check)
    for check in [
        offer_taken,
        full_offer_taken,
        partial_offer_taken,
        any_arguments_for_any_call,
        bad_rungs_taken,
        bad_rung_before_mandatory_ones,
    ]
)
