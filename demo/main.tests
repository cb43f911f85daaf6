import rescue { LimitedOutcome, Limits, NotLooser, Shortfall }
import system { FakeLog, FakeStdout }

test "the shopper is offered three ways to get two results" {
  var stdout = FakeStdout.new()
  code = with Console = edit stdout, Log = FakeLog.new() { main() }
  expect code == 0
  expect stdout.out.utf8_lossy().lines() == [
    "2 results, adding Ridge, Scree (cost 2)",
    "  price: at most 100, instead of at most 80",
    "2 results, adding Brook, Fern (cost 3)",
    "  color: any, instead of red",
    "2 results, adding Tempo, Stride (cost 4)",
    "  kind: running shoes, instead of trail shoes",
    "  stars: at least 4, instead of at least 4.5",
  ]
}

fn summary(offer: Offer, shoes: [Shoe]) -> Text {
  changes = offer.concessions.map(each => "{each.name} {each.offered}").join(" and ")
  names = offer.near_misses.map(at => shoes[at].name).join(", ")
  "{changes} (cost {offer.cost}, count {offer.count}): {names}"
}

// The first line says which answer it is, and there's one more for each offer.
fn answer(
  limits: Limits,
  wanted: Size,
  max_offers: rescue.OfferLimit = 3,
  shoes: [Shoe] = catalog(),
  conditions: [Condition<Shoe>] = wishes(),
) -> List<Text> {
  match rescue.suggest_within(shoes, conditions, limits, wanted, max_offers) {
    :enough(count) => ["enough, with {count}"]
    :full_offers(offers) => ["full"] + offers.map(each => summary(each, shoes))
    :partial_offers(offers, short) =>
      ["partial, has {short.count}, most {short.most}"] + offers.map(each => summary(each, shoes))
    :nothing_to_offer(short) => ["nothing, has {short.count}, most {short.most}"]
  }
}

fn with_dale() -> List<Shoe> { catalog() + [shoe("Dale", "trail shoes", 78, 9, "red", 4.7)] }
fn red() -> Condition<Shoe> { Condition<Shoe>.new("color", "red", has_color(_, "red")) }

fn wishes_with(take color: Condition<Shoe>) -> List<Condition<Shoe>> {
  var conditions = wishes()
  conditions[3] = color
  conditions
}

test "with no limits, the full offers are those of suggest" {
  :offers(offers) = rescue.suggest(catalog(), wishes(), wanted: 3) else panic("expected offers")
  expect offers.map(each => each.cost) == [5, 5, 6]
  expect rescue.suggest_within(catalog(), wishes(), Limits {}, wanted: 3) == :full_offers(offers)
}

test "an offer that's over a limit doesn't use up a place" {
  expect answer(Limits { max_loosened: 1 }, wanted: 3, max_offers: 1)
    == ["full", "price at most 150 (cost 6, count 3): Ridge, Scree, Summit"]
}

test "an offer may cost just as much as the limit, and isn't joined by partial ones" {
  expect answer(Limits { max_cost: 5 }, wanted: 4)
    == ["full", "price at most 100 and color any (cost 5, count 4): Ridge, Scree, Brook, Fern"]
}

test "partial offers of the same count go by cost, and stop at the number asked for" {
  expected: List<Text> = [
    "partial, has 0, most 8",
    "price at most 100 (cost 2, count 2): Ridge, Scree",
    "color any (cost 3, count 2): Brook, Fern",
    "kind running shoes and stars at least 4 (cost 4, count 2): Tempo, Stride",
  ]

  expect answer(Limits { max_cost: 4 }, wanted: 4) == expected
  expect answer(Limits { max_cost: 4 }, wanted: 4, max_offers: 2) == expected[..3]
}

test "partial offers keep within both limits" {
  expect answer(Limits { max_cost: 5, max_loosened: 1 }, wanted: 3) == [
    "partial, has 0, most 8",
    "price at most 100 (cost 2, count 2): Ridge, Scree",
    "color any (cost 3, count 2): Brook, Fern",
    "kind running shoes (cost 3, count 1): Tempo",
  ]
}

test "a partial offer is left out if those before it show all of its shoes between them" {
  expect answer(Limits { max_loosened: 2 }, wanted: 8, max_offers: 5) == [
    "partial, has 0, most 8",
    "price at most 150 and color any (cost 9, count 5): Ridge, Scree, Summit, Brook, Fern",
    "kind running shoes and price at most 150 (cost 9, count 4): Ridge, Scree, Summit, Tempo",
    "kind footwear and stars any (cost 13, count 3): Tempo, Stride, Bog",
  ]
}

test "a count that's out of reach gets a partial offer, though suggest only says the most" {
  expect answer(Limits {}, wanted: 9) == [
    "partial, has 0, most 8",
    "kind footwear and price at most 150 and stars any and color any (cost 22, count 8): "
      + "Ridge, Scree, Summit, Brook, Fern, Tempo, Stride, Bog",
  ]

  expect rescue.suggest(catalog(), wishes(), wanted: 9) == :out_of_reach(8)
}

test "there's nothing to offer if no loosening within the limits adds a shoe" {
  expect answer(Limits { max_cost: 1 }, wanted: 1) == ["nothing, has 0, most 8"]
}

test "a free rung costs nothing, but still loosens a condition" {
  conditions = wishes_with(red().or_drop(cost: 0))
  expect answer(Limits { max_cost: 0 }, wanted: 2, conditions: conditions)
    == ["full", "color any (cost 0, count 2): Brook, Fern"]
  expect answer(Limits { max_cost: 0, max_loosened: 0 }, wanted: 2, conditions: conditions)
    == ["nothing, has 0, most 8"]
}

test "a shoe that was already found is counted, but isn't something new" {
  shoes = with_dale()
  expect answer(Limits { max_cost: 0, max_loosened: 0 }, wanted: 1, shoes: shoes)
    == ["enough, with 1"]
  expect answer(Limits { max_cost: 1 }, wanted: 2, shoes: shoes) == ["nothing, has 1, most 9"]
  expect answer(Limits { max_cost: 2 }, wanted: 4, shoes: shoes)
    == ["partial, has 1, most 9", "price at most 100 (cost 2, count 3): Ridge, Scree"]
}

test "a ladder that loses a shoe beyond the limits is refused, unless the search has enough" {
  conditions = wishes_with(red().or_else("blue", has_color(_, "blue"), cost: 3))
  expect answer(Limits { max_cost: 2 }, wanted: 1, conditions: conditions) fails NotLooser {
    condition: "color",
    label: "blue",
  }

  expect answer(Limits { max_cost: 2 }, wanted: 1, shoes: with_dale(), conditions: conditions)
    == ["enough, with 1"]
}

fn position_of(name: Str) -> Size {
  catalog().find_where(each => each.name == name) else panic("no such shoe")
}

fn buttons(offers: [Offer], featured: [Size]) -> List<Text> {
  shoes = catalog()
  offers.map(offer => {
    changes = offer.concessions.map(each => "{each.name} {each.offered}").join(" and ")
    names = offer.featured_near_misses(featured).map(at => shoes[at].name).join(", ")
    "{changes} (cost {offer.cost}, count {offer.count}) [{names}]"
  })
}

fn featured_offers(
  featured: [Size],
  wanted: Size,
  max_offers: rescue.OfferLimit = 3,
  conditions: [Condition<Shoe>] = wishes(),
) -> List<Text> {
  :offers(offers) = rescue.suggest(catalog(), conditions, wanted, max_offers, featured)
    else panic("expected offers")
  buttons(offers, featured)
}

test "a featured offer goes ahead of cheaper ones" {
  expect featured_offers([position_of("Stride")], wanted: 2) == [
    "kind running shoes and stars at least 4 (cost 4, count 2) [Stride]",
    "price at most 100 (cost 2, count 2) []",
    "color any (cost 3, count 2) []",
  ]
}

test "more featured shoes don't put an offer ahead, and nor do repeats or the order of positions" {
  expect featured_offers([7, 6, 4, 7, 99], wanted: 2) == [
    "color any (cost 3, count 2) [Fern]",
    "kind running shoes and stars at least 4 (cost 4, count 2) [Tempo, Stride]",
    "price at most 100 (cost 2, count 2) []",
  ]
}

test "nothing moves if no shoe is featured, or only one that a mandatory condition rules out" {
  featured = each(List<Size>(), [position_of("Cairn")])
  expect featured_offers(featured, wanted: 2) == [
    "price at most 100 (cost 2, count 2) []",
    "color any (cost 3, count 2) []",
    "kind running shoes and stars at least 4 (cost 4, count 2) []",
  ]
}

test "featured offers keep their order, and so do the others" {
  expect featured_offers([position_of("Bog"), position_of("Summit")], wanted: 3, max_offers: 5) == [
    "price at most 150 (cost 6, count 3) [Summit]",
    "kind footwear and stars any (cost 13, count 3) [Bog]",
    "price at most 100 and color any (cost 5, count 4) []",
    "kind running shoes and price at most 100 (cost 5, count 3) []",
    "kind running shoes and color any (cost 6, count 3) []",
  ]
}

test "a featured shoe that the search already returns doesn't make an offer featured" {
  var conditions = wishes()
  conditions[1] = ranges.within("price", price, :at_most(100), [(:at_most(150), 6)])
  featured = [position_of("Ridge"), position_of("Summit")]
  expect featured_offers(featured, wanted: 3, conditions: conditions) == [
    "price at most 150 (cost 6, count 3) [Summit]",
    "color any (cost 3, count 4) []",
    "kind running shoes (cost 3, count 3) []",
  ]

  expect rescue.suggest(catalog(), conditions, wanted: 2, featured: featured) == :enough(2)
}

test "full offers within limits are featured too" {
  featured = [position_of("Fern")]
  limits = Limits { max_cost: 6 }
  :full_offers(offers) = rescue.suggest_within(catalog(), wishes(), limits, 3, 5, featured)
    else panic("expected full offers")
  expect buttons(offers, featured) == [
    "price at most 100 and color any (cost 5, count 4) [Fern]",
    "kind running shoes and color any (cost 6, count 3) [Fern]",
    "kind running shoes and price at most 100 (cost 5, count 3) []",
    "price at most 150 (cost 6, count 3) []",
  ]
}

test "a featured offer never takes the place of a cheaper one" {
  expect featured_offers([position_of("Stride")], wanted: 2, max_offers: 2)
    == ["price at most 100 (cost 2, count 2) []", "color any (cost 3, count 2) []"]
}

fn featured_partial_offers(names: [Str], limits: Limits, wanted: Size) -> List<Text> {
  featured = names.map(position_of)
  outcome = rescue.suggest_within(catalog(), wishes(), limits, wanted, featured: featured)
  :partial_offers(offers, shortfall) = outcome else panic("expected partial offers")
  expect shortfall == Shortfall { count: 0, most: 8 }
  buttons(offers, featured)
}

test "a partial offer lists its featured shoes" {
  expect featured_partial_offers(["Summit"], Limits { max_loosened: 1 }, wanted: 5) == [
    "price at most 150 (cost 6, count 3) [Summit]",
    "color any (cost 3, count 2) []",
    "kind running shoes (cost 3, count 1) []",
  ]
}

test "a featured partial offer goes first if it has as many shoes as the limits allow" {
  expect featured_partial_offers(["Stride"], Limits { max_cost: 4 }, wanted: 4) == [
    "kind running shoes and stars at least 4 (cost 4, count 2) [Stride]",
    "price at most 100 (cost 2, count 2) []",
    "color any (cost 3, count 2) []",
  ]
}

test "one with fewer shoes only gets as far as second" {
  expect featured_partial_offers(["Tempo"], Limits { max_loosened: 1 }, wanted: 5) == [
    "price at most 150 (cost 6, count 3) []",
    "kind running shoes (cost 3, count 1) [Tempo]",
    "color any (cost 3, count 2) []",
  ]
}

test "one with fewer shoes passes the old first offer, behind a featured one that's as full" {
  limits = Limits { max_cost: 5, max_loosened: 1 }
  expect featured_partial_offers(["Tempo", "Fern"], limits, wanted: 3) == [
    "color any (cost 3, count 2) [Fern]",
    "kind running shoes (cost 3, count 1) [Tempo]",
    "price at most 100 (cost 2, count 2) []",
  ]
}

// Tempo is the only new shoe of the second offer, and the third has it too.
test "a featured partial offer doesn't pass one that it would leave with nothing new" {
  expect featured_partial_offers(["Bog"], Limits { max_loosened: 2 }, wanted: 8) == [
    "price at most 150 and color any (cost 9, count 5) []",
    "kind running shoes and price at most 150 (cost 9, count 4) []",
    "kind footwear and stars any (cost 13, count 3) [Bog]",
  ]
}
