// Checks which offers win when a great many tie. test/ties.stet times such searches.

import rescue { Limits, Offer, Shortfall }
import ../test/distances { even_costs, single_misses }

// Each loosened condition, numbered from 1, and its rung.
fn loosened(offer: Offer) -> List<(Int, Int)> {
  offer.concessions.map(each => (each.condition + 1, Int(offer.rungs[each.condition])))
}

test "featuring reorders the winners of a tie, and doesn't choose others" {
  conditions = List.filled_by(30, at => distances.ladder(at, []).or_drop(cost: 1))
  :offers(offers) = rescue.suggest(single_misses(30, 1), conditions, wanted: 10, featured: [19])
    else panic("expected offers")
  expect offers.map(offer => offer.concessions.map(each => each.condition + 1)) == [
    [20, 22, 23, 24, 25, 26, 27, 28, 29, 30],
    [20, 21, 23, 24, 25, 26, 27, 28, 29, 30],
    [21, 22, 23, 24, 25, 26, 27, 28, 29, 30],
  ]

  expect offers.map(offer => offer.featured_near_misses([19])) == [[19], [19], []]
  expect offers.all(offer => offer.cost == 10 and offer.count == 10)
}

fn ten_ladders_within(limits: Limits) -> rescue.LimitedOutcome {
  conditions = List.filled_by(10, at => distances.ladder(at, even_costs(20)))
  rescue.suggest_within(single_misses(10, 20), conditions, limits, wanted: 21)
}

test "tied full offers within a limit keep the earlier conditions tighter" {
  :full_offers(offers) =
    ten_ladders_within(Limits { max_loosened: 2 }) else panic("expected full offers")
  expect offers.map(loosened) == [[(9, 1), (10, 20)], [(9, 2), (10, 19)], [(9, 3), (10, 18)]]
  expect offers.all(offer => offer.cost == 21 and offer.count == 21)
}

test "so do tied partial offers" {
  :partial_offers(offers, shortfall) =
    ten_ladders_within(Limits { max_loosened: 1 }) else panic("expected partial offers")
  expect offers.map(loosened) == [[(10, 20)], [(9, 20)], [(8, 20)]]
  expect offers.all(offer => offer.cost == 20 and offer.count == 20)
  expect shortfall == Shortfall { count: 0, most: 200 }
}
