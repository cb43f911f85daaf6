// Features some of the demo's shoes.

import rescue { Condition, Limits, Offer, Shortfall }
import rescue/ranges
import ../demo/shoe_shop { Shoe, catalog, price, wishes }
import ./summaries { summary }

fn position_of(name: Str) -> Size {
  catalog().find_where(each => each.name == name) else panic("no such shoe")
}

fn with_featured(offers: [Offer], featured: [Size]) -> List<Text> {
  offers.map(offer => summary(offer, catalog(), offer.featured_near_misses(featured)))
}

fn featured_offers(
  featured: [Size],
  wanted: Size,
  max_offers: rescue.OfferLimit = 3,
  conditions: [Condition<Shoe>] = wishes(),
) -> List<Text> {
  :offers(offers) = rescue.suggest(catalog(), conditions, wanted, max_offers, featured)
    else panic("expected offers")
  with_featured(offers, featured)
}

test "a featured offer goes ahead of cheaper ones" {
  expect featured_offers([position_of("Stride")], wanted: 2) == [
    "kind running shoes and stars at least 4 (cost 4, count 2) [Stride]",
    "price at most 100 (cost 2, count 2) []",
    "color any (cost 3, count 2) []",
  ]
}

test "more featured shoes don't put an offer ahead, and nor do repeats or the order of positions" {
  expect featured_offers([7, 6, 4, 7, 99], wanted: 2) == [
    "color any (cost 3, count 2) [Fern]",
    "kind running shoes and stars at least 4 (cost 4, count 2) [Tempo, Stride]",
    "price at most 100 (cost 2, count 2) []",
  ]
}

test "nothing moves if no shoe is featured, or only one that a mandatory condition rules out" {
  featured = each(List<Size>(), [position_of("Cairn")])
  expect featured_offers(featured, wanted: 2) == [
    "price at most 100 (cost 2, count 2) []",
    "color any (cost 3, count 2) []",
    "kind running shoes and stars at least 4 (cost 4, count 2) []",
  ]
}

test "featured offers keep their order, and so do the others" {
  expect featured_offers([position_of("Bog"), position_of("Summit")], wanted: 3, max_offers: 5) == [
    "price at most 150 (cost 6, count 3) [Summit]",
    "kind footwear and stars any (cost 13, count 3) [Bog]",
    "price at most 100 and color any (cost 5, count 4) []",
    "kind running shoes and price at most 100 (cost 5, count 3) []",
    "kind running shoes and color any (cost 6, count 3) []",
  ]
}

test "a featured shoe that the search already returns doesn't make an offer featured" {
  var conditions = wishes()
  conditions[1] = ranges.within("price", price, :at_most(100), [(:at_most(150), 6)])
  featured = [position_of("Ridge"), position_of("Summit")]
  expect featured_offers(featured, wanted: 3, conditions: conditions) == [
    "price at most 150 (cost 6, count 3) [Summit]",
    "color any (cost 3, count 4) []",
    "kind running shoes (cost 3, count 3) []",
  ]

  expect rescue.suggest(catalog(), conditions, wanted: 2, featured: featured) == :enough(2)
}

test "full offers within limits are featured too" {
  featured = [position_of("Fern")]
  limits = Limits { max_cost: 6 }
  :full_offers(offers) = rescue.suggest_within(catalog(), wishes(), limits, 3, 5, featured)
    else panic("expected full offers")
  expect with_featured(offers, featured) == [
    "price at most 100 and color any (cost 5, count 4) [Fern]",
    "kind running shoes and color any (cost 6, count 3) [Fern]",
    "kind running shoes and price at most 100 (cost 5, count 3) []",
    "price at most 150 (cost 6, count 3) []",
  ]
}

test "a featured offer never takes the place of a cheaper one" {
  expect featured_offers([position_of("Stride")], wanted: 2, max_offers: 2)
    == ["price at most 100 (cost 2, count 2) []", "color any (cost 3, count 2) []"]
}

fn featured_partial_offers(names: [Str], limits: Limits, wanted: Size) -> List<Text> {
  featured = names.map(position_of)
  outcome = rescue.suggest_within(catalog(), wishes(), limits, wanted, featured: featured)
  :partial_offers(offers, shortfall) = outcome else panic("expected partial offers")
  expect shortfall == Shortfall { count: 0, most: 8 }
  with_featured(offers, featured)
}

test "a partial offer lists its featured shoes" {
  expect featured_partial_offers(["Summit"], Limits { max_loosened: 1 }, wanted: 5) == [
    "price at most 150 (cost 6, count 3) [Summit]",
    "color any (cost 3, count 2) []",
    "kind running shoes (cost 3, count 1) []",
  ]
}

test "a featured partial offer goes first if it has as many shoes as the limits allow" {
  expect featured_partial_offers(["Stride"], Limits { max_cost: 4 }, wanted: 4) == [
    "kind running shoes and stars at least 4 (cost 4, count 2) [Stride]",
    "price at most 100 (cost 2, count 2) []",
    "color any (cost 3, count 2) []",
  ]
}

test "one with fewer shoes only gets as far as second" {
  expect featured_partial_offers(["Tempo"], Limits { max_loosened: 1 }, wanted: 5) == [
    "price at most 150 (cost 6, count 3) []",
    "kind running shoes (cost 3, count 1) [Tempo]",
    "color any (cost 3, count 2) []",
  ]
}

test "one with fewer shoes passes the old first offer, behind a featured one that's as full" {
  limits = Limits { max_cost: 5, max_loosened: 1 }
  expect featured_partial_offers(["Tempo", "Fern"], limits, wanted: 3) == [
    "color any (cost 3, count 2) [Fern]",
    "kind running shoes (cost 3, count 1) [Tempo]",
    "price at most 100 (cost 2, count 2) []",
  ]
}

// Tempo is the only new shoe of the second offer, and the third has it too.
test "a featured partial offer doesn't pass one that it would leave with nothing new" {
  expect featured_partial_offers(["Bog"], Limits { max_loosened: 2 }, wanted: 8) == [
    "price at most 150 and color any (cost 9, count 5) []",
    "kind running shoes and price at most 150 (cost 9, count 4) []",
    "kind footwear and stars any (cost 13, count 3) [Bog]",
  ]
}
