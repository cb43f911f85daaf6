// Makes partial offers on five ladders of a thousand rungs, with a limit on cost that's just too
// low for a full one. That's too large for the model, so they're checked against what `suggest`
// finds.
import random
import rescue { Condition, Cost, Limits }

data Item { distances: List<Int> }

fn is_within(item: Item, ladder: Size, reach: Int) -> Bool {
  item.distances.get(ladder) is some(distance) and distance <= reach
}

fn long_ladder(at: Size) -> Condition<Item> {
  var ladder = Condition<Item>.new("{at}", "0", is_within(_, at, 0))
  for reach in 1..999 {
    ladder = ladder.or_else("{reach}", is_within(_, at, reach), Cost(reach))
  }

  ladder.or_drop(cost: 999)
}

fn gentlest_offer(items: [Item], conditions: [Condition<Item>], wanted: Size) -> rescue.Offer {
  :offers(offers) = rescue.suggest(items, conditions, wanted, max_offers: 1) else panic("no offers")
  offers[0]
}

fn main() {
  var rng = random.new(1)
  items = List.filled_by(10_000, _ => Item { distances: List.filled_by(5, _ => rng.below(1000)) })
  conditions = List.filled_by(5, at => long_ladder(at))
  max_cost = gentlest_offer(items, conditions, wanted: 100).cost - 1
  outcome =
    rescue.suggest_within(items, conditions, Limits { max_cost }, wanted: 100, max_offers: 100)
  :partial_offers(offers, _) = outcome else panic("no partial offers")

  most = offers[0].count
  is_right = offers.size == 100
    and offers[0] == gentlest_offer(items, conditions, most)
    and gentlest_offer(items, conditions, most + 1).cost > max_cost
  if not is_right { panic("wrong offers") }

  var seen = Set<Size>()
  for offer in offers {
    if offer.cost > max_cost { panic("an offer costs too much") }
    if offer.near_misses.all(at => seen.has(at)) { panic("an offer shows nothing new") }
    seen.extend(offer.near_misses)
  }
}
