// Times `suggest` on made-up catalogs. Every attribute is independent and evenly spread, which is
// the hard case, since few records share their needs and no condition stands out.
import random
import rescue { Condition, Cost }

data Item { distances: List<u16> }

data Load {
  records: Size,
  conditions: Size,
  rungs: Size,
  wanted: Size,
  cost_spread: Int = 9,
  max_offers: rescue.OfferLimit = 3,
}

fn is_within(item: Item, attribute: Size, reach: Size) -> Bool {
  item.distances.get(attribute) is some(distance) and distance <= reach
}

fn time(load: Load) {
  var rng = random.new(1)
  items = List.filled_by(load.records, _ => {
    Item { distances: List.filled_by(load.conditions, _ => u16(rng.below(load.rungs))) }
  })

  conditions = List.filled_by(load.conditions, at => {
    var condition = Condition<Item>.new("{at}", "0", is_within(_, at, 0)), cost: Cost = 0
    for rung in 1..load.rungs {
      cost += Cost(1 + rng.below(load.cost_spread))
      condition = if rung == load.rungs - 1 {
        condition.or_drop(cost)
      } else {
        condition.or_else("{rung}", is_within(_, at, rung), cost)
      }
    }

    condition
  })

  start = Clock.monotonic()
  outcome = rescue.suggest(items, conditions, load.wanted, load.max_offers)
  elapsed = Clock.monotonic() - start
  :offers(offers) = outcome else panic("every load needs loosening, and can be rescued")
  Console.print("{load}: {offers.size} offers from cost {offers[0].cost} in {elapsed.ms()} ms")
  _ = Stdout.flush()
}

fn main() {
  time(Load { records: 10_000, conditions: 10, rungs: 4, wanted: 20, max_offers: 1000 })
  time(Load { records: 10_000, conditions: 5, rungs: 5, wanted: 20 })
  time(Load { records: 1_000_000, conditions: 5, rungs: 5, wanted: 1000 })
  time(Load { records: 100_000, conditions: 10, rungs: 4, wanted: 20 })
  time(Load { records: 1_000_000, conditions: 10, rungs: 4, wanted: 20 })
  time(Load { records: 100_000, conditions: 10, rungs: 4, wanted: 1000 })
  time(Load { records: 100_000, conditions: 3, rungs: 200, wanted: 100 })
  time(Load { records: 100_000, conditions: 5, rungs: 30, wanted: 20 })
  time(Load { records: 10_000, conditions: 5, rungs: 1000, wanted: 100 })
  time(Load { records: 10_000, conditions: 5, rungs: 100, wanted: 1000 })
  time(Load { records: 10_000, conditions: 8, rungs: 30, wanted: 100 })
  time(Load { records: 100_000, conditions: 20, rungs: 2, wanted: 20, cost_spread: 1 })
  time(Load { records: 100_000, conditions: 15, rungs: 4, wanted: 20 })
  time(Load { records: 100_000, conditions: 30, rungs: 4, wanted: 1 })
  time(Load { records: 10_000, conditions: 20, rungs: 4, wanted: 10 })
}
