// Runs the searches over groups, and turns the rungs that they choose into offers.
//
// Several claims here begin with an `if`, where a `proved require` would be more usual. What they
// assume rests on the answers of the caller's tests. A caller's release has to prove each `proved
// require` that it reaches, and couldn't prove these if one of its tests calls this package. It
// only has to prove a claim if it uses it.

part of rescue

import ./featuring
import ./fullest
import ./gentlest
import ./needs
import ./offer { each_adds_a_near_miss, is_just_enough, is_true, is_within }

// Returns the rungs of the full offers. Its claims restate those of `gentlest.find` in terms of the
// records.
fn choose<R>(
  _records: [R],
  conditions: [Condition<R>],
  groups: [needs.Group],
  wanted: Size,
  max_offers: OfferLimit,
  limits: Limits,
) -> List<List<Size>> {
  spec counts_are_true = stand_for(groups, _records, conditions)

  claim result.size <= max_offers
  claim every rungs in result { is_within(limits, conditions, rungs) }
  claim if counts_are_true {
    every rungs in result { is_just_enough(_records, conditions, rungs, wanted) }
  }

  claim if counts_are_true {
    every later in 0..result.size {
      every earlier in 0..later {
        goes_before(_records, conditions, result[earlier], result[later])
      }
    }
  }

  claim if counts_are_true {
    every other: List<Size> {
      if is_within(limits, conditions, other)
          and is_just_enough(_records, conditions, other, wanted) {
        result.has(other)
          or (result.size == max_offers
            and every rungs in result { goes_before(_records, conditions, rungs, other) })
      }
    }
  }

  costs = costs_of(conditions)
  proof costs_agree(conditions, costs, limits)
  gentlest.find(groups, costs, wanted, max_offers, limits)
}

// Returns an offer for each of the chosen loosenings, with the featured ones first.
fn offer_full<R>(
  records: [R],
  conditions: [Condition<R>],
  chosen: [List<Size>],
  featured: [Size],
) -> List<Offer> {
  spec is_gentlest_first = every later in 0..chosen.size {
    every earlier in 0..later {
      goes_before(records, conditions, chosen[earlier], chosen[later])
    }
  }

  claim result.size == chosen.size
  claim every each in result {
    chosen.has(each.rungs) and is_true(each, records, conditions)
  }

  claim every rungs in chosen {
    any each in result { each.rungs == rungs }
  }

  claim if is_gentlest_first { are_in_order(result, records, conditions, featured) }

  featuring.order_full(describe_all(records, conditions, chosen), featured)
}

// Returns the partial offers. Its claims restate those of `fullest.find` in terms of the records.
fn offer_partial<R>(
  records: [R],
  conditions: [Condition<R>],
  groups: [needs.Group],
  max_offers: OfferLimit,
  limits: Limits,
) -> List<Offer> {
  // To tell which records are new, the groups have to be right about more than their counts.
  spec groups_are_true =
    stand_for(groups, records, conditions) and needs.sort_out(groups, records, conditions)

  claim result.size <= max_offers
  claim if groups_are_true {
    are_partial_offers(result, records, conditions, limits, max_offers)
  }

  claim every each in result {
    is_true(each, records, conditions) and is_within(limits, conditions, each.rungs)
  }

  claim if groups_are_true {
    every each in result { is_just_enough(records, conditions, each.rungs, each.count) }
  }

  claim if groups_are_true { each_adds_a_near_miss(result) }
  claim if groups_are_true and result.size > 0 {
    none_has_more(records, conditions, limits, result[0].count)
  }

  costs = costs_of(conditions)
  proof costs_agree(conditions, costs, limits)

  // A grid with a few cells for each record takes less time to fill than the records did to group.
  chosen = fullest.find(groups, costs, max_offers, limits, max_cells: 4 * records.size)
  offers = describe_all(records, conditions, chosen)
  proof if groups_are_true {
    kept_are_partial_offers(groups, records, conditions, costs, limits, max_offers, chosen, offers)
    kept_are_just_enough_and_fullest(groups, records, conditions, costs, limits, chosen)
    new_records_are_near_misses(records, conditions, offers)
  }

  offers
}

fn describe_all<R>(records: [R], conditions: [Condition<R>], chosen: [List<Size>]) -> List<Offer> {
  claim result.size == chosen.size
  claim every at, each in result {
    each.rungs == chosen[at] and is_true(each, records, conditions)
  }

  var offers = List<Offer>()
  for rungs in chosen { offers.push(offer.describe(records, conditions, rungs)) }
  offers
}

// The cost of each rung that an offer may use, on each ladder.
fn costs_of<R>(conditions: [Condition<R>]) -> List<List<Cost>> {
  claim are_costs_of(result, conditions)

  conditions.map(each => each.rungs[..each.top_rung() + 1].map(rung => rung.cost))
}
