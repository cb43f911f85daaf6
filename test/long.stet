// Makes partial offers on five ladders of a thousand rungs, with a limit on cost that's just too
// low for a full one. That's too large for the model, so they're checked against what `suggest`
// finds.
import random
import rescue { Condition, Limits, Offer }
import ./distances { Distances, even_costs }

fn gentlest_offer(items: [Distances], conditions: [Condition<Distances>], wanted: Size) -> Offer {
  :offers(offers) = rescue.suggest(items, conditions, wanted, max_offers: 1) else panic("no offers")
  offers[0]
}

fn main() {
  var rng = random.new(1)
  items = distances.scattered(edit rng, records: 10_000, ladders: 5, rungs: 1000)
  conditions = List.filled_by(5, at => distances.ladder(at, even_costs(998)).or_drop(cost: 999))
  max_cost = gentlest_offer(items, conditions, wanted: 100).cost - 1
  outcome =
    rescue.suggest_within(items, conditions, Limits { max_cost }, wanted: 100, max_offers: 100)
  :partial_offers(offers, _) = outcome else panic("no partial offers")

  most = offers[0].count
  is_right = offers.size == 100
    and offers[0] == gentlest_offer(items, conditions, most)
    and gentlest_offer(items, conditions, most + 1).cost > max_cost
  if not is_right { panic("wrong offers") }

  var seen = Set<Size>()
  for offer in offers {
    if offer.cost > max_cost { panic("an offer costs too much") }
    if offer.near_misses.all(at => seen.has(at)) { panic("an offer shows nothing new") }
    seen.extend(offer.near_misses)
  }
}
