data Product { kind: Text? }

fn kind(product: Product) -> Str? { product.kind }

fn kinds() -> Taxonomy {
  Taxonomy([
    ("trail", "running"),
    ("running", "footwear"),
    ("boots", "footwear"),
    ("road", "running"),
    ("fell", "trail"),
    ("tents", "camping"),
  ])
}

fn steps(ladder: Condition<Product>) -> List<(Text, Int)> {
  ladder.rungs.map(rung => (rung.label, Int(rung.cost)))
}

test "a record needs the nearest category that it shares with the one asked for" {
  ladder = under("kind", kind, kinds(), "trail", [1, 4])
  expect ["fell", "trail", "road", "running", "boots", "footwear", "tents", "hats"].map(
    name => ladder.rung_needed(Product { kind: name })
  ) == [0, 0, 1, 1, 2, 2, none, none]
}

test "a ladder ends with its costs, or at the top of the taxonomy" {
  expect steps(under("kind", kind, kinds(), "trail", [1])) == [("trail", 0), ("running", 1)]
  expect steps(under("kind", kind, kinds(), "boots", [1, 4, 9])) == [("boots", 0), ("footwear", 1)]
}

test "a category that the taxonomy doesn't know stands alone" {
  ladder = under("kind", kind, kinds(), "hats", [1, 4])
  expect steps(ladder) == [("hats", 0)]
  expect ladder.rung_needed(Product { kind: "hats" }) == 0
}

test "a record with no category only appears once the condition is dropped" {
  ladder = under("kind", kind, kinds(), "trail", [1, 4]).or_drop(cost: 9)
  expect ladder.rung_needed(Product { kind: none }) == 3
}

test "a category can't have two parents, or be inside itself" {
  var taxonomy = kinds()
  expect taxonomy.add("trail", "running") succeeds
  expect taxonomy.add("trail", "camping") fails :two_parents("trail")
  expect taxonomy.add("footwear", "fell") fails :inside_itself("footwear")
  expect taxonomy.add("hats", "hats") fails :inside_itself("hats")
  expect taxonomy == kinds()
}

test "a refusal names the category" {
  expect "{TaxonomyError.two_parents("trail")}" == `"trail" has two parents`
  expect "{TaxonomyError.inside_itself("trail")}" == `"trail" is inside itself`
}

type Name = a | b | c | d | e

test "whatever pairs were accepted, a category's members are those that lead up to it" (
  pairs: List<(Name, Name)>,
) {
  var taxonomy = Taxonomy([])
  for (category, parent) in pairs {
    taxonomy.add(category.name, parent.name) catch _ {}
  }

  for top in Name.all {
    for name in Name.all {
      expect taxonomy.members(top.name).has(name.name)
        == taxonomy.lineage(name.name).any(above => above == top.name)
    }
  }
}
