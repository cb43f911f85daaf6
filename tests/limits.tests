// Searches the demo's shoes within limits.

import rescue { Condition, Limits, NotLooser, Offer }
import ../demo/shoe_shop { Shoe, catalog, has_color, shoe, wishes }
import ./summaries { summary }

fn with_near_misses(offers: [Offer], shoes: [Shoe]) -> List<Text> {
  offers.map(offer => summary(offer, shoes, offer.near_misses))
}

// The first line says which answer it is, and there's one more for each offer.
fn answer(
  limits: Limits,
  wanted: Size,
  max_offers: rescue.OfferLimit = 3,
  shoes: [Shoe] = catalog(),
  conditions: [Condition<Shoe>] = wishes(),
) -> List<Text> {
  match rescue.suggest_within(shoes, conditions, limits, wanted, max_offers) {
    :enough(count) => ["enough, with {count}"]
    :full_offers(offers) => ["full"] + with_near_misses(offers, shoes)
    :partial_offers(offers, short) =>
      ["partial, has {short.count}, most {short.most}"] + with_near_misses(offers, shoes)
    :nothing_to_offer(short) => ["nothing, has {short.count}, most {short.most}"]
  }
}

fn with_dale() -> List<Shoe> { catalog() + [shoe("Dale", "trail shoes", 78, 9, "red", 4.7)] }
fn red() -> Condition<Shoe> { Condition<Shoe>.new("color", "red", has_color(_, "red")) }

fn wishes_with(take color: Condition<Shoe>) -> List<Condition<Shoe>> {
  var conditions = wishes()
  conditions[3] = color
  conditions
}

test "with no limits, the full offers are those of suggest" {
  :offers(offers) = rescue.suggest(catalog(), wishes(), wanted: 3) else panic("expected offers")
  expect offers.map(each => each.cost) == [5, 5, 6]
  expect rescue.suggest_within(catalog(), wishes(), Limits {}, wanted: 3) == :full_offers(offers)
}

test "an offer that's over a limit doesn't use up a place" {
  expect answer(Limits { max_loosened: 1 }, wanted: 3, max_offers: 1)
    == ["full", "price at most 150 (cost 6, count 3) [Ridge, Scree, Summit]"]
}

test "an offer may cost just as much as the limit, and isn't joined by partial ones" {
  expect answer(Limits { max_cost: 5 }, wanted: 4)
    == ["full", "price at most 100 and color any (cost 5, count 4) [Ridge, Scree, Brook, Fern]"]
}

test "partial offers of the same count go by cost, and stop at the number asked for" {
  expected: List<Text> = [
    "partial, has 0, most 8",
    "price at most 100 (cost 2, count 2) [Ridge, Scree]",
    "color any (cost 3, count 2) [Brook, Fern]",
    "kind running shoes and stars at least 4 (cost 4, count 2) [Tempo, Stride]",
  ]

  expect answer(Limits { max_cost: 4 }, wanted: 4) == expected
  expect answer(Limits { max_cost: 4 }, wanted: 4, max_offers: 2) == expected[..3]
}

test "partial offers keep within both limits" {
  expect answer(Limits { max_cost: 5, max_loosened: 1 }, wanted: 3) == [
    "partial, has 0, most 8",
    "price at most 100 (cost 2, count 2) [Ridge, Scree]",
    "color any (cost 3, count 2) [Brook, Fern]",
    "kind running shoes (cost 3, count 1) [Tempo]",
  ]
}

test "a partial offer is left out if those before it show all of its shoes between them" {
  expect answer(Limits { max_loosened: 2 }, wanted: 8, max_offers: 5) == [
    "partial, has 0, most 8",
    "price at most 150 and color any (cost 9, count 5) [Ridge, Scree, Summit, Brook, Fern]",
    "kind running shoes and price at most 150 (cost 9, count 4) [Ridge, Scree, Summit, Tempo]",
    "kind footwear and stars any (cost 13, count 3) [Tempo, Stride, Bog]",
  ]
}

test "a count that's out of reach gets a partial offer, though suggest only says the most" {
  expect answer(Limits {}, wanted: 9) == [
    "partial, has 0, most 8",
    "kind footwear and price at most 150 and stars any and color any (cost 22, count 8) "
      + "[Ridge, Scree, Summit, Brook, Fern, Tempo, Stride, Bog]",
  ]

  expect rescue.suggest(catalog(), wishes(), wanted: 9) == :out_of_reach(8)
}

test "there's nothing to offer if no loosening within the limits adds a shoe" {
  expect answer(Limits { max_cost: 1 }, wanted: 1) == ["nothing, has 0, most 8"]
}

test "a free rung costs nothing, but still loosens a condition" {
  conditions = wishes_with(red().or_drop(cost: 0))
  expect answer(Limits { max_cost: 0 }, wanted: 2, conditions: conditions)
    == ["full", "color any (cost 0, count 2) [Brook, Fern]"]
  expect answer(Limits { max_cost: 0, max_loosened: 0 }, wanted: 2, conditions: conditions)
    == ["nothing, has 0, most 8"]
}

test "a shoe that was already found is counted, but isn't something new" {
  shoes = with_dale()
  expect answer(Limits { max_cost: 0, max_loosened: 0 }, wanted: 1, shoes: shoes)
    == ["enough, with 1"]
  expect answer(Limits { max_cost: 1 }, wanted: 2, shoes: shoes) == ["nothing, has 1, most 9"]
  expect answer(Limits { max_cost: 2 }, wanted: 4, shoes: shoes)
    == ["partial, has 1, most 9", "price at most 100 (cost 2, count 3) [Ridge, Scree]"]
}

test "a ladder that loses a shoe beyond the limits is refused, unless the search has enough" {
  conditions = wishes_with(red().or_else("blue", has_color(_, "blue"), cost: 3))
  expect answer(Limits { max_cost: 2 }, wanted: 1, conditions: conditions) fails NotLooser {
    condition: "color",
    label: "blue",
  }

  expect answer(Limits { max_cost: 2 }, wanted: 1, shoes: with_dale(), conditions: conditions)
    == ["enough, with 1"]
}
