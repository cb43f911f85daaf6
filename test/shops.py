"""Makes up programs that use the whole package, with various records, tests and kinds of rung.

Each has the prices 95 and 140, and conditions whose rung 0 accepts neither. Rung 1 costs 2, and
accepts 95. It only accepts 140 if it drops the condition.
"""
from itertools import combinations, cycle

# It has one condition, made of two plain tests. The rest of main goes in place of the %s.
SMALLEST_SHOP = """\
import shop/rescue { Condition }

fn is_at_most(price: Int, most: Int) -> Bool { price <= most }

fn main() {
  prices = [95, 140]
  conditions = [
    Condition<Int>.new("price", "at most 80", is_at_most(_, 80))
      .or_else("at most 100", is_at_most(_, 100), cost: 2),
  ]

%s}
"""

# Each declares Record, and says how to make one from `price` and get the price back from `record`.
RECORDS = {
    "numbers": ("type Record = Int", "price", "record"),
    "texts": ("type Record = Text", '"{price}"', 'record.to_int() else panic("not a price")'),
    "floats": ("type Record = F64", "F64(price)", "record.to_int_clamped(0, 999)"),
    "lists": ("type Record = List<Int>", "[price]", "record[0]"),
    "private records": (
        "type Record { prices: Map<Text, Int>, weight: F64? } where prices.size > 0",
        'Record { prices: Map.of_pairs([("list", price)]), weight: none }',
        'record.prices["list"]',
    ),
}

# Each returns n for these prices, and either can't be proved to return or doesn't for other numbers.
COMPUTATIONS = {
    "nothing": "n",
    "a product": "n * 108 / 108",
    "a quotient": "n / (n / n)",
    "an index": "[n, 0][n / 1000]",
    "a panic": 'if n < 0 { panic("a negative price") } else { n }',
    "a require": "require n > 0\n  n",
    "a loop": "var count = 0\n  while count != n { count +%= 5 }\n  count",
    "a recursion": "if n == 0 { 0 } else { compute(n - 5) + 5 }",
}

# Each has the condition, its import and the functions that it stores.
RUNGS = {
    "plain": (
        'Condition<Record>.new("plain", "80", is_at_most(_, 80))'
        '.or_else("100", is_at_most(_, 100), cost: 2)',
        "",
        "fn is_at_most(record: Record, most: Int) -> Bool { price_of(record) <= most }\n",
    ),
    "drop": (
        'Condition<Record>.new("drop", "free", is_free).or_drop(cost: 2)',
        "",
        "fn is_free(record: Record) -> Bool { price_of(record) == 0 }\n",
    ),
    "range": (
        'ranges.within("range", value_of, :at_most(80), [(:at_most(100), 2)])',
        "import shop/rescue/ranges\n",
        "fn value_of(record: Record) -> Int? { price_of(record) }\n",
    ),
    "category": (
        'categories.under("category", band_of, categories.Taxonomy([("free", "low")]), "free", [2])',
        "import shop/rescue/categories\n",
        'fn band_of(record: Record) -> Str? { if price_of(record) < 100 { "low" } else { "high" } }\n',
    ),
}

PROGRAM = """\
import shop/rescue { Condition, Limits, Offer }
%(imports)s
%(declaration)s

fn record_of(price: Int) -> Record { %(make)s }
fn price_of(record: Record) -> Int { compute(%(read)s) }
fn is_priced(record: Record) -> Bool { price_of(record) > 0 }
%(functions)s
fn compute(n: Int) -> Int {
  %(computation)s
}

fn offers_for(records: [Record], conditions: [Condition<Record>]) -> List<Offer> {%(claims)s
  :offers(full) = rescue.suggest(records, conditions) else panic("no full offers")
  outcome = rescue.suggest_within(records, conditions, Limits { max_cost: 8 }, wanted: 3)
  :partial_offers(partial, _) = outcome else panic("no partial offers")
  full + partial
}

fn main() {
  records = [record_of(95), record_of(140)]
  conditions = [
    Condition<Record>.new("priced", "yes", is_priced).mandatory(),
    %(conditions)s,
  ]

  for offer in offers_for(records, conditions) {
    Console.print("{offer.cost} for {rescue.results(records, conditions, offer.rungs)}")
  }

  for record in records { Console.print("needs {rescue.rungs_needed(record, conditions) else []}") }
}
"""

# These can only be proved from the package's claims.
CLAIMS = """
  claim if succeeds { 2 <= result.size <= 6 }
  claim if succeeds {
    every offer in result { every at in offer.near_misses { at < records.size } }
  }
"""


def shop(records, computation, kinds, has_claims=False):
    """Returns a program, and what it should print."""
    declaration, make, read = RECORDS[records]
    conditions, imports, functions = zip(*(RUNGS[kind] for kind in kinds))
    source = PROGRAM % {
        "imports": "".join(imports),
        "declaration": declaration,
        "make": make,
        "read": read,
        "functions": "".join(functions),
        "computation": COMPUTATIONS[computation],
        "claims": CLAIMS if has_claims else "",
        "conditions": ",\n    ".join(conditions),
    }

    needs = [0] + [1] * len(kinds)
    found, dearer_needs = ([0, 1], needs) if kinds == ("drop",) else ([0], [])
    return source, f"{2 * len(kinds)} for {found}\n" * 2 + f"needs {needs}\nneeds {dearer_needs}\n"


def every_mix_of_rungs():
    """Gives `shop` every set of kinds of rung, with the records and computations in turn."""
    mixes = [mix for size in range(1, len(RUNGS) + 1) for mix in combinations(RUNGS, size)]
    return zip(cycle(RECORDS), cycle(COMPUTATIONS), mixes)
