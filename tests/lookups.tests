// Searches by a category that's read from a stored table, and by one that a plain function gives.

import rescue { Condition, Limits, Offer, Shortfall }
import rescue/categories { Taxonomy }

const records = [0, 1, 2, 3, 4]

fn kind_in(record: Int, kinds: Map<Int, Text>) -> Str? { kinds.get(record) }

table kind_of(record: Int) -> Str? {
  0      => "trail"
  1 or 2 => "road"
  3      => "boots"
  else   => none
}

fn trail(take category_of: fn(Int) -> Str?, costs: [rescue.Cost] = [3, 8]) -> Condition<Int> {
  {
    footwear = Taxonomy([
      ("trail", "running"),
      ("road", "running"),
      ("running", "footwear"),
      ("boots", "footwear"),
    ])

    categories.under("kind", category_of, footwear, "trail", costs).or_drop(cost: 9)
  } catch _ {
    panic("a bad ladder")
  }
}

fn from_table() -> fn(Int) -> Str? {
  kind_in(_, Map<Int, Text>.of_pairs([(0, "trail"), (1, "road"), (2, "road"), (3, "boots")]))
}

fn terms(offers: [Offer]) -> List<Text> {
  offers.map(each => "{each.concessions[0].offered}, cost {each.cost}, count {each.count}")
}

fn offered(conditions: [Condition<Int>], wanted: Size) -> List<Text> {
  :offers(offers) = rescue.suggest(records, conditions, wanted) else panic("expected offers")
  terms(offers)
}

fn expect_each_rung_offered(conditions: [Condition<Int>]) {
  expect offered(conditions, wanted: 2) == ["running, cost 3, count 3"]
  expect offered(conditions, wanted: 4) == ["footwear, cost 8, count 4"]
  expect offered(conditions, wanted: 5) == ["any, cost 9, count 5"]
}

test "a category from a stored table is generalized as far as it has to be" {
  expect_each_rung_offered([trail(from_table())])
}

test "it stops short at a limit, and at once if it's mandatory" {
  outcome = rescue.suggest_within(records, [trail(from_table())], Limits { max_cost: 8 }, wanted: 5)
  :partial_offers(offers, shortfall) = outcome else panic("expected partial offers")
  expect terms(offers) == ["footwear, cost 8, count 4"]
  expect shortfall == Shortfall { count: 1, most: 5 }
  expect rescue.suggest(records, [trail(from_table()).mandatory()], wanted: 2) == :out_of_reach(1)
}

const plain = trail(kind_of)
const one_broader = trail(from_table(), costs: [3])

test "a constant can hold a category that has no table, or only one broader rung" {
  expect_each_rung_offered([plain])
  expect offered([one_broader], wanted: 2) == ["running, cost 3, count 3"]
}
