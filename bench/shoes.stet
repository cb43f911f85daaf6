// Times an everyday search of a million shoes, whose conditions are made by `ranges` and
// `categories` from functions with no stored arguments. It shows what it costs to run a rung.
import random
import rescue { Condition }
import rescue/categories { Taxonomy }
import rescue/ranges

data Shoe { kind: Text, price: Int, rating: Int, color: Int, size: Int }

fn kind(shoe: Shoe) -> Str? { shoe.kind }
fn price(shoe: Shoe) -> Int? { shoe.price }
fn rating(shoe: Shoe) -> Int? { shoe.rating }
fn has_color(shoe: Shoe, color: Int) -> Bool { shoe.color == color }
fn has_size(shoe: Shoe, size: Int) -> Bool { shoe.size == size }

fn random_shoe(edit rng: random.Rng) -> Shoe {
  Shoe {
    kind: "kind {rng.below(24)}",
    price: rng.between(40, 200),
    rating: rng.between(20, 50),
    color: rng.below(12),
    size: rng.between(5, 13),
  }
}

fn wishes() -> List<Condition<Shoe>> {
  var kinds = Taxonomy([])
  for at in 0..24 { kinds.add("kind {at}", "group {at / 4}") }
  for at in 0..6 { kinds.add("group {at}", "footwear") }

  [
    categories.under("kind", kind, kinds, "kind 0", costs: [3, 8]),
    ranges.within("price", price, :at_most(50), [
      (:at_most(60), 1),
      (:at_most(80), 2),
      (:at_most(120), 4),
      (:at_most(200), 7),
    ]),
    ranges.within("rating", rating, :at_least(45), [
      (:at_least(40), 1),
      (:at_least(35), 3),
      (:at_least(30), 5),
    ]).or_drop(cost: 8),
    Condition<Shoe>.new("color", "0", has_color(_, 0)).or_drop(cost: 3),
    Condition<Shoe>.new("size", "9", has_size(_, 9)).mandatory(),
  ]
}

fn main() {
  var rng = random.new(1), times = List<Duration>()
  shoes = List.filled_by(1_000_000, _ => random_shoe(edit rng))
  conditions = wishes()
  for _ in 0..9 {
    start = Clock.monotonic()
    :offers(offers) = rescue.suggest(shoes, conditions, wanted: 50) else panic("no offers")
    times.push(Clock.monotonic() - start)
    if times.size == 1 {
      Console.print("{offers.map(offer => (offer.rungs, offer.count))}")
    }
  }

  Log.line("The best of nine searches took {times.sorted()[0].ms()} ms.")
}
