import random

data Product { kind: Text? }

fn kind(product: Product) -> Str? { product.kind }

fn kinds() -> Taxonomy {
  Taxonomy([
    ("trail", "running"),
    ("running", "footwear"),
    ("boots", "footwear"),
    ("road", "running"),
    ("fell", "trail"),
    ("tents", "camping"),
  ])
}

fn steps(ladder: Condition<Product>) -> List<(Text, Int)> {
  ladder.rungs.map(rung => (rung.label, Int(rung.cost)))
}

test "a record needs the nearest category that it shares with the one asked for" {
  ladder = under("kind", kind, kinds(), "trail", [1, 4])
  expect ["fell", "trail", "road", "running", "boots", "footwear", "tents", "hats"].map(
    name => ladder.rung_needed(Product { kind: name })
  ) == [0, 0, 1, 1, 2, 2, none, none]
}

test "a ladder ends with its costs, or at the top of the taxonomy" {
  expect steps(under("kind", kind, kinds(), "trail", [1])) == [("trail", 0), ("running", 1)]
  expect steps(under("kind", kind, kinds(), "boots", [1, 4, 9])) == [("boots", 0), ("footwear", 1)]
}

test "a category that the taxonomy doesn't know stands alone" {
  ladder = under("kind", kind, kinds(), "hats", [1, 4])
  expect steps(ladder) == [("hats", 0)]
  expect ladder.rung_needed(Product { kind: "hats" }) == 0
}

test "a record with no category only appears once the condition is dropped" {
  ladder = under("kind", kind, kinds(), "trail", [1, 4]).or_drop(cost: 9)
  expect ladder.rung_needed(Product { kind: none }) == 3
}

test "a category can't have two parents, or be inside itself" {
  var taxonomy = kinds()
  expect taxonomy.add("trail", "running") succeeds
  expect taxonomy.add("trail", "camping") fails :two_parents("trail")
  expect taxonomy.add("footwear", "fell") fails :inside_itself("footwear")
  expect taxonomy.add("hats", "hats") fails :inside_itself("hats")
  expect taxonomy == kinds()
}

test "a new taxonomy refuses the same pairs" {
  expect Taxonomy([("a", "b"), ("a", "c")]) fails :two_parents("a")
  expect Taxonomy([("a", "b"), ("b", "a")]) fails :inside_itself("b")
}

test "names are compared exactly" {
  ladder = under("kind", kind, Taxonomy([("boots", "Boots")]), "boots", [1])
  expect ["boots", "Boots", "BOOTS", "boots ", ""].map(name => ladder.rung_needed(Product {
    kind: name,
  })) == [0, 1, none, none, none]
}

test "a refusal names the category" {
  expect "{TaxonomyError.two_parents("trail")}" == `"trail" has two parents`
  expect "{TaxonomyError.inside_itself("trail")}" == `"trail" is inside itself`
}

type Name = a | b | c | d | e

test "whatever pairs were accepted, a category's members are those that lead up to it" (
  pairs: List<(Name, Name)>,
) {
  var taxonomy = Taxonomy([])
  for (category, parent) in pairs {
    taxonomy.add(category.name, parent.name) catch _ {}
  }

  for top in Name.all {
    for name in Name.all {
      expect taxonomy.members(top.name).has(name.name)
        == taxonomy.lineage(name.name).any(above => above == top.name)
    }
  }
}

// Each category is named by its path, as in "/1/4/", so it's inside those that its name starts
// with.
test "a ladder has each broader category and its own cost, at any depth" (seed: u64) {
  var rng = random.new(seed), paths: List<Text> = ["/", "other/"], taxonomy = Taxonomy([])
  for id in 0..30 {
    parent = copy paths[paths.size - 1 - rng.below(min(paths.size, 4))]
    path = "{parent}{id}/"
    taxonomy.add(path, parent)
    paths.push(path)
  }

  asked = paths[rng.below(paths.size)]
  costs = List.filled_by(rng.below(16), _ => Cost(rng.below(100))).sorted()
  ladder = under("kind", kind, taxonomy, asked, costs)
  above = paths.filter(path => asked.starts_with(path)).sorted_by(path => -path.size)
  labels = above.first_items(costs.size + 1)
  expect ladder.rungs.map(rung => rung.label) == labels
  expect ladder.rungs[1..].map(rung => rung.cost) == costs[..labels.size - 1]
  for path in paths {
    expect ladder.rung_needed(Product { kind: path })
      == labels.find_where(label => path.starts_with(label))
  }
}

fn kind_in(product: Product, aliases: Map<Text, Text>) -> Str? { aliases.get(try product.kind) }

test "rungs that share a table accept what those of a plain function do" {
  names: List<Text> = ["fell", "trail", "road", "running", "boots", "footwear", "tents", "hats"]
  aliases = Map.of(names, name => (name, name))
  asked = names[each(0..8)]
  plain = under("kind", kind, kinds(), asked, [1, 4, 9])
  shared = under("kind", kind_in(_, aliases), kinds(), asked, [1, 4, 9])
  expect steps(shared) == steps(plain)
  for product in names.map(name => Product { kind: name }) + [Product { kind: none }] {
    expect shared.rungs.map(rung => rung.matches(product))
      == plain.rungs.map(rung => rung.matches(product))
  }
}
