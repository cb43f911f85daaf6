# More examples
README.md has the first example, and gives the rules that these two follow.

## Keeping within limits
This shopper wants three shoes, but will only loosen one condition, at a cost of at most 5. That can't be done, so they get the partial offers that come closest.

```stet
import shop/rescue { Condition, Limits, Offer }
import shop/rescue/ranges

data Shoe { name: Text, dollars: Int, color: Text }

fn price(shoe: Shoe) -> Int? { shoe.dollars }
fn has_color(shoe: Shoe, color: Str) -> Bool { shoe.color == color }

fn show(offers: [Offer], shoes: [Shoe]) {
  for offer in offers {
    changes = offer.concessions.map(each => "{each.name} {each.offered}").join(" and ")
    names = offer.near_misses.map(at => shoes[at].name).join(", ")
    Console.print("With {changes} you'd get {offer.count}, adding {names}.")
  }
}

fn main() {
  shoes = [
    Shoe { name: "Ridge", dollars: 95, color: "red" },
    Shoe { name: "Scree", dollars: 99, color: "red" },
    Shoe { name: "Summit", dollars: 140, color: "red" },
    Shoe { name: "Brook", dollars: 70, color: "blue" },
  ]

  conditions = [
    ranges.within("price", price, :at_most(80), [(:at_most(100), 2), (:at_most(150), 6)]),
    Condition<Shoe>.new("color", "red", has_color(_, "red")).or_drop(cost: 3),
  ]

  limits = Limits { max_cost: 5, max_loosened: 1 }
  match rescue.suggest_within(shoes, conditions, limits, wanted: 3) {
    :enough(count) => Console.print("There are already {count} results.")
    :full_offers(offers) => show(offers, shoes)
    :partial_offers(offers, shortfall) => {
      show(offers, shoes)
      Console.print("You have {shortfall.count} now. With no limits, the most is {shortfall.most}.")
    }
    :nothing_to_offer(shortfall) => Console.print("With no limits, the most is {shortfall.most}.")
  }
}
```
```text
With price at most 100 you'd get 2, adding Ridge, Scree.
With color any you'd get 1, adding Brook.
You have 0 now. With no limits, the most is 4.
```

## Featuring records
Fern is on sale, so the offer that shows it goes ahead of a cheaper one.

```stet
import shop/rescue { Condition }
import shop/rescue/ranges

data Shoe { name: Text, dollars: Int, color: Text }

fn price(shoe: Shoe) -> Int? { shoe.dollars }
fn has_color(shoe: Shoe, color: Str) -> Bool { shoe.color == color }

fn main() {
  shoes = [
    Shoe { name: "Ridge", dollars: 95, color: "red" },
    Shoe { name: "Brook", dollars: 70, color: "blue" },
    Shoe { name: "Fern", dollars: 75, color: "green" },
  ]

  conditions = [
    ranges.within("price", price, :at_most(80), [(:at_most(100), 2)]),
    Condition<Shoe>.new("color", "red", has_color(_, "red")).or_drop(cost: 3),
  ]

  on_sale: List<Size> = [2]
  if rescue.suggest(shoes, conditions, featured: on_sale) is :offers(offers) {
    for offer in offers {
      changes = offer.concessions.map(each => "{each.name} {each.offered}").join(" and ")
      Console.print("With {changes} you'd get {offer.count}.")
      for at in offer.featured_near_misses(on_sale) {
        Console.print("  {shoes[at].name} is on sale!")
      }
    }
  }
}
```
```text
With color any you'd get 2.
  Fern is on sale!
With price at most 100 you'd get 1.
```
