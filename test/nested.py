"""Makes up programs that have a claim, and a test that consults a second condition on its shoe."""

PROGRAM = """\
import shop/rescue { Condition }
import shop/rescue/ranges

data Shoe { dollars: Int, on_sale: Bool }
data Inner { shoe: Shoe }

fn price(record: %(record)s) -> Int? { %(shoe)s.dollars }

fn is_on_sale_or(shoe: Shoe, budget: Condition<%(record)s>) -> Bool {
  shoe.on_sale or %(call)s
}

fn buttons(shoes: [Shoe], conditions: [Condition<Shoe>]) -> Size {
  claim if succeeds { %(claim)s }

  if rescue.%(search)s { offers.size } else { %(otherwise)s }
}

fn main() {
  budget = ranges.within("price", price, :at_most(80), [])
  deal = Condition<Shoe>.new("deal", "cheap or on sale", is_on_sale_or(_, budget)).or_drop(cost: 2)
  Console.print("{buttons([Shoe { dollars: 95, on_sale: false }], [deal])}")
}
"""

# These are all the calls of the package that run a test.
CALLS = {
    "rungs_needed": "(rescue.rungs_needed(shoe, [budget]) catch _ { none }) is not none",
    "rung_needed": "(budget.rung_needed(shoe) catch _ { none }) is not none",
    "results": "rescue.results([shoe], [budget], [0]).size > 0",
    "suggest": "(rescue.suggest([shoe], [budget]) catch _ { return false }) is :enough(_)",
    "suggest_within": "(rescue.suggest_within([shoe], [budget], rescue.Limits {})"
    " catch _ { return false }) is :enough(_)",
}

SEARCHES = {
    "suggest": "suggest(shoes, conditions) is :offers(offers)",
    "suggest_within": "suggest_within(shoes, conditions, rescue.Limits { max_cost: 2 })"
    " is :full_offers(offers) | :partial_offers(offers, _)",
}


def program(call, search="suggest", is_wrapped=False, rests_on_tests=False):
    """Returns a program that prints 1. That a list of offers isn't empty rests on its tests."""
    return PROGRAM % {
        "record": "Inner" if is_wrapped else "Shoe",
        "shoe": "record.shoe" if is_wrapped else "record",
        "call": call.replace("shoe", "Inner { shoe }") if is_wrapped else call,
        "search": SEARCHES[search],
        "claim": "1 <= result <= 3" if rests_on_tests else "result <= 3",
        "otherwise": 2 if rests_on_tests else 0,
    }
