// Times `suggest` and `suggest_within` on made-up catalogs. Every attribute is independent and
// evenly spread, which is a hard case, since few records share their needs and no condition stands
// out.
import random
import rescue { Condition, Cost, Limits, Offer }
import ../test/distances { Distances }

data Load {
  records: Size,
  conditions: Size,
  rungs: Size,
  wanted: Size,
  cost_spread: Int = 9,
  max_offers: rescue.OfferLimit = 3,
  featured: Size = 0,
}

fn count_featured(offers: [Offer], featured: [Size]) -> Int {
  offers.sum(offer => offer.featured_near_misses(featured).size)
}

// Times the load with `suggest`, and then within each of the limits. That includes listing each
// offer's featured records.
fn time(load: Load, limited: [Limits] = []) {
  var rng = random.new(1)
  items = distances.scattered(edit rng, load.records, load.conditions, load.rungs)
  conditions = List.filled_by(load.conditions, at => {
    var costs = List<Cost>()
    for _ in 1..load.rungs {
      costs.push((costs.last() else 0) + Cost(1 + rng.below(load.cost_spread)))
    }

    dearest = costs.pop() else panic("every load has a looser rung")
    distances.ladder(at, costs).or_drop(dearest)
  })

  featured = List.filled_by(load.featured, _ => Size(rng.below(load.records)))
  start = Clock.monotonic()
  outcome = rescue.suggest(items, conditions, load.wanted, load.max_offers, featured)
  :offers(offers) = outcome else panic("every load needs loosening, and can be rescued")
  listed = count_featured(offers, featured)
  elapsed = Clock.monotonic() - start
  answer = "{offers.size} offers from cost {offers[0].cost}, {listed} featured"
  Console.print("{load}: {answer} in {elapsed.ms()} ms")
  for limits in limited { time_within(load, items, conditions, limits, featured) }
  _ = Stdout.flush()
}

fn time_within(
  load: Load,
  items: [Distances],
  conditions: [Condition<Distances>],
  limits: Limits,
  featured: [Size],
) {
  start = Clock.monotonic()
  outcome = rescue.suggest_within(items, conditions, limits, load.wanted, load.max_offers, featured)
  listed = match outcome {
    :full_offers(offers) | :partial_offers(offers, _) => count_featured(offers, featured)
    :enough(_) | :nothing_to_offer(_) => 0
  }

  elapsed = Clock.monotonic() - start
  answer = match outcome {
    :enough(_) => panic("every load needs loosening")
    :full_offers(offers) => "{offers.size} full offers from cost {offers[0].cost}"
    :partial_offers(offers, _) => "{offers.size} partial offers from count {offers[0].count}"
    :nothing_to_offer(_) => "nothing to offer"
  }

  Console.print("  {limits}: {answer}, {listed} featured in {elapsed.ms()} ms")
}

fn main() {
  time(Load { records: 10_000, conditions: 10, rungs: 4, wanted: 20, max_offers: 1000 })
  time(Load { records: 10_000, conditions: 5, rungs: 5, wanted: 20 })
  time(Load { records: 1_000_000, conditions: 5, rungs: 5, wanted: 1000 })
  time(Load { records: 100_000, conditions: 10, rungs: 4, wanted: 20 })
  time(Load { records: 1_000_000, conditions: 10, rungs: 4, wanted: 20 })
  time(Load { records: 100_000, conditions: 10, rungs: 4, wanted: 1000 })
  time(Load { records: 100_000, conditions: 3, rungs: 200, wanted: 100 })
  time(Load { records: 100_000, conditions: 5, rungs: 30, wanted: 20 })
  time(Load { records: 10_000, conditions: 5, rungs: 100, wanted: 1000 })
  time(Load { records: 10_000, conditions: 8, rungs: 30, wanted: 100 })
  time(Load { records: 100_000, conditions: 20, rungs: 2, wanted: 20, cost_spread: 1 })
  time(Load { records: 100_000, conditions: 15, rungs: 4, wanted: 20 })
  time(Load { records: 100_000, conditions: 30, rungs: 4, wanted: 1 })
  time(Load { records: 10_000, conditions: 20, rungs: 4, wanted: 10 })

  // The first limit on cost is just too low for a full offer, which is the hardest.
  time(Load { records: 1_000_000, conditions: 6, rungs: 5, wanted: 1000 }, [
    Limits { max_cost: 12 },
    Limits { max_loosened: 2 },
  ])
  time(Load { records: 1_000_000, conditions: 6, rungs: 10, wanted: 1000 }, [
    Limits { max_cost: 59 },
    Limits { max_loosened: 3 },
  ])
  time(Load { records: 10_000, conditions: 5, rungs: 1000, wanted: 100 }, [
    Limits { max_cost: 9322 },
    Limits { max_cost: 9400 },
    Limits { max_loosened: 4 },
  ])
  time(Load { records: 10_000, conditions: 5, rungs: 1000, wanted: 100, max_offers: 100 }, [
    Limits { max_cost: 9322 },
  ])

  // These run with and without featured records. `large` has many offers, and each has a large
  // share of the records.
  plain = Load { records: 1_000_000, conditions: 6, rungs: 5, wanted: 1000 }
  large = Load { ..plain, wanted: 500_000, max_offers: 100 }
  for featured in [Size(0), 100_000] {
    time(Load { ..plain, featured }, [Limits { max_cost: 12 }, Limits { max_loosened: 2 }])
    time(Load { ..large, featured }, [Limits { max_cost: 90 }])
  }
}
