// Compares searches that are built by `ranges`, `categories` and `or_drop` with the model. The
// model is told how far off each record is, which is worked out here by arithmetic.

import random
import rescue { Condition, Cost }
import rescue/categories { Taxonomy }
import rescue/ranges { Range }
import ./model { Item, Ladder, Step, World }

// A kind is a path such as "/aba", and its parent is that path without its last letter.
data Product { price: Int?, stars: F64?, grams: Int?, kind: Text? }

fn price(product: Product) -> Int? { product.price }
fn stars(product: Product) -> F64? { product.stars }
fn grams(product: Product) -> Int? { product.grams }
fn kind(product: Product) -> Str? { product.kind }

// The distance of a record that only a dropped condition returns.
const unknown = 1000

fn kinds(edit rng: random.Rng) -> Taxonomy {
  var pairs = List<(Str, Str)>()
  for leaf in ["/aaa", "/aab", "/aba", "/abb", "/baa", "/bab", "/bba", "/bbb"] {
    for end in 1..leaf.size { pairs.push((leaf[..end + 1], leaf[..end])) }
  }

  rng.shuffle(edit pairs)
  Taxonomy(pairs)
}

fn random_product(edit rng: random.Rng) -> Product {
  var path = if rng.below(8) == 0 { "hats" } else { "/" }
  for _ in 0..rng.below(4) {
    path.add(if rng.below(2) == 0 { "a" } else { "b" })
  }

  Product {
    price: if rng.below(8) > 0 { rng.between(45, 57) } else { none },
    stars: if rng.below(8) > 0 { F64(rng.below(6)) } else { 0.0 / 0.0 },
    grams: if rng.below(8) > 0 { rng.between(9, 14) } else { none },
    kind: if rng.below(8) > 0 { path } else { none },
  }
}

// How far a product is from 50 to 52 dollars, at least 4 stars, at most 10 grams and kind "/ab".
fn item_of(product: Product) -> Item {
  path = product.kind else ""
  Item {
    distances: [
      product.price.map(dollars => max(50 - dollars, dollars - 52)) else unknown,
      product.stars?.to_int().map(count => 4 - count) else unknown,
      product.grams.map(weight => weight - 10) else unknown,
      ["/ab", "/a", "/"].find_where(above => path.starts_with(above)) else unknown,
    ],
  }
}

// There's a looser rung for each cost, and each reaches one further.
fn built_condition(which: Size, costs: [Cost], taxonomy: Taxonomy) -> Condition<Product> {
  match which {
    0 => ranges.within(
      "0",
      price,
      :between(50, 52),
      List.filled_by(costs.size, at => (Range<Int>.between(49 - at, 53 + at), costs[at])),
    )
    1 => ranges.within(
      "1",
      stars,
      :at_least(4.0),
      List.filled_by(costs.size, at => (Range<F64>.at_least(F64(3 - at)), costs[at])),
    )
    2 => ranges.within(
      "2",
      grams,
      :at_most(10),
      List.filled_by(costs.size, at => (Range<Int>.at_most(11 + at), costs[at])),
    )
    else => categories.under("3", kind, taxonomy, "/ab", costs)
  }
}

const labels: List<List<Text>> = [
  ["50 to 52", "49 to 53", "48 to 54", "47 to 55"],
  ["at least 4", "at least 3", "at least 2", "at least 1"],
  ["at most 10", "at most 11", "at most 12", "at most 13"],
  ["/ab", "/a", "/"],
]

test "ranges, categories and drops get the offers that the model finds" (seed: u64) {
  var rng = random.new(seed)
  taxonomy = kinds(edit rng)
  var conditions = List<Condition<Product>>(), ladders = List<Ladder>()
  for which, names in labels {
    costs = List.filled_by(rng.below(4), _ => Cost(rng.below(5))).sorted()
    var condition = built_condition(which, costs, taxonomy)
    var steps = List.filled_by(min(costs.size + 1, names.size), reach => {
      Step { label: names[reach], reach, cost: if reach == 0 { 0 } else { costs[reach - 1] } }
    })

    is_mandatory = rng.below(8) == 0
    if is_mandatory { condition = condition.mandatory() }
    if rng.below(4) > 0 {
      cost = Cost(rng.between(4, 6))
      condition = condition.or_drop(cost)
      steps.push(Step { label: "any", reach: unknown, cost })
    }

    conditions.push(condition)
    ladders.push(Ladder { steps, is_mandatory })
  }

  products = List.filled_by(rng.below(120), _ => random_product(edit rng))
  world = World { items: products.map(item_of), ladders }
  model.compare_requests(edit rng, world, products, conditions)
}
