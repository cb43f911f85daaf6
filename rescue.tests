import ./shop { Shoe, costs_at_most, shoes, wishes }

fn offers_of(outcome: Outcome) -> List<Offer> {
  :offers(offers) = outcome else panic("expected offers")
  offers
}

test "a search with too few results gets offers, cheapest first" {
  offers = offers_of(suggest(shoes(), wishes(), wanted: 2))
  expect offers.map(each => each.rungs) == [[1, 0, 0], [0, 1, 0]]
  expect offers.map(each => (each.cost, each.count)) == [(2, 3), (3, 2)]
  expect offers.map(each => each.near_misses) == [[0, 5], [1]]
}

test "taking an offer returns what was found before, and its near misses" {
  best = offers_of(suggest(shoes(), wishes(), wanted: 4, max_offers: 1))[0]
  expect best.near_misses == [0, 1, 5, 6]
  expect results(shoes(), wishes(), best.rungs) == [0, 1, 3, 5, 6]
  expect rungs_needed(shoes()[5], wishes()) is some(rungs) and rungs == [1, 0, 0]
}

test "a search that has enough is left alone" {
  expect suggest(shoes(), wishes()) == :enough(1)
  expect suggest(List<Shoe>(), wishes(), wanted: 0) == :enough(0)
  expect suggest(shoes(), [], wanted: 8) == :enough(8)
}

test "a mandatory condition isn't loosened, even when it's free and nothing else would do" {
  expect suggest(shoes(), wishes(), wanted: 7) == :out_of_reach(6)
}

test "nothing can be offered without records, or without conditions" {
  expect suggest(List<Shoe>(), wishes()) == :out_of_reach(0)
  expect suggest(shoes(), [], wanted: 9) == :out_of_reach(8)
}

test "a ladder that would lose a record is refused, unless the search is left alone" {
  conditions = [
    Condition<Shoe>.new("price", "up to 80", costs_at_most(_, 80))
      .or_else("up to 70", costs_at_most(_, 70), cost: 1)
      .or_drop(cost: 2),
  ]

  expect suggest(shoes(), conditions, wanted: 4) fails NotLooser {
    condition: "price",
    label: "up to 70",
  }

  expect suggest(shoes(), conditions, wanted: 3) == :enough(3)
}

fn free_or_any_price(cost: Cost) -> Condition<Shoe> {
  Condition<Shoe>.new("price", "free", costs_at_most(_, 0)).or_drop(cost)
}

test "an offer may cost more than any one rung can" {
  conditions = List.filled(3, free_or_any_price(cost: 4_294_967_295))
  expect offers_of(suggest(shoes(), conditions)).map(each => each.cost) == [12_884_901_885]
}

test "a limit on cost may be more than any one rung can cost" {
  conditions = List.filled(3, free_or_any_price(cost: 4_294_967_295))
  most = each(12_884_901_885, Int.max_value())
  expect suggest_within(shoes(), conditions, Limits { max_cost: most, max_loosened: most })
    == :full_offers(offers_of(suggest(shoes(), conditions)))
  expect suggest_within(shoes(), conditions, Limits { max_cost: 12_884_901_884 })
    == :nothing_to_offer(Shortfall { count: 0, most: 8 })
}

test "there's nothing to offer without records, or without conditions" {
  expect suggest_within(List<Shoe>(), wishes(), Limits {})
    == :nothing_to_offer(Shortfall { count: 0, most: 0 })
  expect suggest_within(shoes(), [], Limits {}, wanted: 9)
    == :nothing_to_offer(Shortfall { count: 8, most: 8 })
}

fn has_a_color(colors: List<Text>) -> Bool { colors.size > 0 }
fn is_red_first(colors: List<Text>) -> Bool { colors[0] == "red" }

test "a test isn't given a record that an earlier mandatory condition rejects" {
  records: List<List<Text>> = [["red"], ["blue"], []]
  conditions = [
    Condition<List<Text>>.new("colors", "some", has_a_color).mandatory(),
    Condition<List<Text>>.new("color", "red", is_red_first).or_drop(cost: 3),
  ]

  expect suggest(records, conditions) == :enough(1)
  offers = offers_of(suggest(records, conditions, wanted: 2))
  expect offers.map(each => (each.cost, each.count)) == [(3, 2)] and offers[0].near_misses == [1]
  expect results(records, conditions, offers[0].rungs) == [0, 1]
  expect suggest(records, conditions, wanted: 3) == :out_of_reach(2)
  expect suggest_within(records, conditions, Limits {}, wanted: 3)
    == :partial_offers(offers, Shortfall { count: 1, most: 2 })
  expect rungs_needed(records[2], conditions) is none
}

fn is_between(number: Int, low: Int, high: Int) -> Bool { low <= number <= high }

test "a ladder may lose a record that a mandatory condition rejects, but no other" {
  minimum = Condition<Int>.new("minimum", "at least 10", is_between(_, 10, 999)).mandatory()
  price = Condition<Int>.new("price", "at most 80", is_between(_, 0, 80))
    .or_else("90 to 100", is_between(_, 90, 100), cost: 2)
  conditions = if each(true, false) { [minimum, price] } else { [price, minimum] }
  offers = offers_of(suggest([5, 95], conditions))
  expect offers.map(each => (each.cost, each.count)) == [(2, 1)] and offers[0].near_misses == [1]
  expect rungs_needed(5, conditions) is none
  expect suggest([5, 95, 50], conditions, wanted: 2) fails NotLooser {
    condition: "price",
    label: "90 to 100",
  }
}

data Colored { dollars: Int, colors: List<Text> }

fn is_priced(shoe: Colored, low: Int, high: Int) -> Bool { is_between(shoe.dollars, low, high) }
fn is_colored(shoe: Colored) -> Bool { has_a_color(shoe.colors) }
fn is_red(shoe: Colored) -> Bool { is_red_first(shoe.colors) }

test "a record that a ladder loses meets the later mandatory conditions in their order" {
  records = [
    Colored { dollars: 50, colors: [] },
    Colored { dollars: 50, colors: ["blue"] },
    Colored { dollars: 95, colors: ["red"] },
  ]

  conditions = [
    Condition<Colored>.new("price", "at most 80", is_priced(_, 0, 80))
      .or_else("90 to 100", is_priced(_, 90, 100), cost: 2),
    Condition<Colored>.new("colors", "some", is_colored).mandatory(),
    Condition<Colored>.new("color", "red", is_red).mandatory(),
  ]

  offers = offers_of(suggest(records, conditions))
  expect offers.map(each => (each.cost, each.count)) == [(2, 1)] and offers[0].near_misses == [2]
  expect rungs_needed(records[0], conditions) is none
  expect rungs_needed(records[1], conditions) is none
  expect rungs_needed(records[2], conditions) is some(rungs) and rungs == [1, 0, 0]
}
