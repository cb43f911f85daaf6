// The demo's shoes, and what its shopper asks for. The tests in tests/ search them too.

import rescue { Condition }
import rescue/categories { Taxonomy }
import rescue/ranges

pub data Shoe { name: Text, kind: Text, dollars: Int, size: Int, color: Text, stars: F64? }

pub fn shoe(name: Str, kind: Str, dollars: Int, size: Int, color: Str, stars: F64?) -> Shoe {
  Shoe { name, kind, dollars, size, color, stars }
}

pub fn catalog() -> List<Shoe> {
  [
    shoe("Ridge", "trail shoes", 95, 9, "red", 4.6),
    shoe("Scree", "trail shoes", 99, 9, "red", 4.8),
    shoe("Summit", "trail shoes", 140, 9, "red", 4.9),
    shoe("Brook", "trail shoes", 70, 9, "blue", 4.7),
    shoe("Fern", "trail shoes", 75, 9, "green", 4.5),
    shoe("Cairn", "trail shoes", 60, 11, "red", 4.9),
    shoe("Tempo", "road shoes", 65, 9, "red", 4.5),
    shoe("Stride", "road shoes", 79, 9, "red", 4.1),
    shoe("Bog", "boots", 55, 9, "red", none),
  ]
}

fn kind(item: Shoe) -> Str? { item.kind }
pub fn price(item: Shoe) -> Int? { item.dollars }
fn rating(item: Shoe) -> F64? { item.stars }
pub fn has_color(item: Shoe, color: Str) -> Bool { item.color == color }
fn has_size(item: Shoe, size: Int) -> Bool { item.size == size }

// Red trail shoes in size 9, for at most $80, with at least 4.5 stars.
pub fn wishes() -> List<Condition<Shoe>> {
  kinds = Taxonomy([
    ("trail shoes", "running shoes"),
    ("road shoes", "running shoes"),
    ("running shoes", "footwear"),
    ("boots", "footwear"),
  ])

  [
    categories.under("kind", kind, kinds, "trail shoes", costs: [3, 8]),
    ranges.within("price", price, :at_most(80), [(:at_most(100), 2), (:at_most(150), 6)]),
    ranges.within("stars", rating, :at_least(4.5), [(:at_least(4.0), 1)]).or_drop(cost: 5),
    Condition<Shoe>.new("color", "red", has_color(_, "red")).or_drop(cost: 3),
    Condition<Shoe>.new("size", "9", has_size(_, 9)).mandatory(),
  ]
}
