#!/usr/bin/env python3
"""Releases the examples in README.md and EXAMPLES.md, as they are and with everyday changes."""
from callers import check_all, code_blocks, expect_output, release_and_run
from shops import SMALLEST_SHOP

[FIRST] = code_blocks("README.md", "stet")
[FIRST_OUTPUT] = code_blocks("README.md", "text")
WITH_LIMITS, WITH_FEATURED = code_blocks("EXAMPLES.md", "stet")
WITH_LIMITS_OUTPUT, WITH_FEATURED_OUTPUT = code_blocks("EXAMPLES.md", "text")

TAX = ("{ shoe.dollars }", "{ shoe.dollars * 108 / 100 }")


def edited(source, *edits):
    for old, new in edits:
        assert old in source, f"the example no longer has {old!r}"
        source = source.replace(old, new)
    return source


def first_example():
    expect_output(FIRST, FIRST_OUTPUT)


def example_with_limits():
    expect_output(WITH_LIMITS, WITH_LIMITS_OUTPUT)


def example_with_featured():
    expect_output(WITH_FEATURED, WITH_FEATURED_OUTPUT)


def price_with_tax():
    expect_output(
        edited(FIRST, TAX),
        "With color any you'd get 1, adding Brook.\n"
        "With price at most 150 you'd get 1, adding Ridge.\n",
    )


def price_with_tax_and_limits():
    expect_output(
        edited(WITH_LIMITS, TAX),
        "With color any you'd get 1, adding Brook.\n"
        "You have 0 now. With no limits, the most is 3.\n",
    )


def rung_that_subtracts():
    source = edited(FIRST, (".mandatory()", '.or_else("7 to 11", is_near_9, cost: 1)'))
    expect_output(
        source + "fn is_near_9(shoe: Shoe) -> Bool { -2 <= shoe.size - 9 <= 2 }\n",
        "With size 7 to 11 you'd get 1, adding Cairn.\n"
        "With price at most 100 you'd get 1, adding Ridge.\n"
        "With color any you'd get 1, adding Brook.\n",
    )


def first_of_a_list():
    source = edited(
        FIRST,
        ("color: Text", "colors: List<Text>"),
        ("shoe.color ==", "shoe.colors[0] =="),
        ('color: "red"', 'colors: ["red"]'),
        ('color: "blue"', 'colors: ["blue", "red"]'),
    )
    expect_output(source, FIRST_OUTPUT)


def plain_tests_and_no_drop():
    source = SMALLEST_SHOP % """\
  :offers(offers) = rescue.suggest(prices, conditions, wanted: 1) else panic("no offers")
  for offer in offers {
    taken = rescue.results(prices, conditions, offer.rungs)
    Console.print("Cost {offer.cost} and count {offer.count}, at {taken}.")
  }

  for price in prices {
    match rescue.rungs_needed(price, conditions) {
      some(rungs) => Console.print("{price} needs {rungs}.")
      none => Console.print("No loosening returns {price}.")
    }
  }
"""
    expect_output(source, "Cost 2 and count 1, at [0].\n95 needs [1].\nNo loosening returns 140.\n")


def offer_taken_apart():
    """This pattern names every field, so a new one would stop it from building."""
    pattern = "Offer { rungs: _, concessions, cost: _, count, near_misses } = offer\n    changes = "
    source = edited(
        WITH_LIMITS,
        ("changes = ", pattern),
        ("offer.concessions", "concessions"),
        ("offer.count", "count"),
        ("offer.near_misses", "near_misses"),
    )
    expect_output(source, WITH_LIMITS_OUTPUT)


def price_that_divides_by_zero():
    source = edited(FIRST, ("{ shoe.dollars }", "{ shoe.dollars / (11 - shoe.size) }"))
    line = source[: source.index("(11 - shoe.size)")].count("\n") + 1
    ran = release_and_run(source)
    assert (ran.returncode, ran.stdout) == (101, ""), ran
    assert ran.stderr.startswith(f"stopped: DivZero at src/main.stet:{line}\n"), ran


check_all(
    (check.__name__, check)
    for check in [
        first_example,
        example_with_limits,
        example_with_featured,
        price_with_tax,
        price_with_tax_and_limits,
        rung_that_subtracts,
        first_of_a_list,
        plain_tests_and_no_drop,
        offer_taken_apart,
        price_that_divides_by_zero,
    ]
)
