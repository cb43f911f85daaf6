// Finds the gentlest ways to loosen a search that returned too little.
//
// Give each Condition a ladder of looser versions, and pass them to `suggest` with the records.

pub module

part proofs/rescue

import ./condition
import ./gentlest
import ./ladders
import ./needs
import ./offer { cost_of, is_just_enough, lists_concessions, lists_near_misses }
import ./search { count_passing, is_allowed, is_exact, is_never_lost, passes }

pub type Condition<R> = condition.Condition<R>
pub type Rung<R> = condition.Rung<R>
pub type Cost = condition.Cost
pub type CheaperRung = condition.CheaperRung
pub type NotLooser = condition.NotLooser
pub type Offer = offer.Offer
pub type Concession = offer.Concession

pub type OfferLimit = Size where it >= 1

pub type Outcome =
  // The search already returns this many records, which is enough.
  | enough(Size)
  // There's at least one offer, and the gentlest is first.
  | offers(List<Offer>)
  // No loosening returns enough records. This is the most that any does.
  | out_of_reach(Size)

// The order of offers: by cost, then fewest rungs, then most records, then earlier conditions.
spec fn goes_before<R>(records: [R], conditions: [Condition<R>], a: [Size], b: [Size]) -> Bool {
  opaque

  claim if result { a != b and cost_of(conditions, a) <= cost_of(conditions, b) }

  saving = cost_of(conditions, b) - cost_of(conditions, a)
  if saving != 0 { return saving > 0 }
  if a.sum() != b.sum() { return a.sum() < b.sum() }
  gain = count_passing(records, conditions, a) - count_passing(records, conditions, b)
  if gain != 0 { gain > 0 } else { ladders.is_tighter_first(a, b) }
}

// Finds the cheapest ways to loosen the conditions so that at least `wanted` records meet them all.
// Offers of equal cost go by fewest rungs climbed, then by most records, and then by keeping the
// earlier conditions tighter.
pub fn suggest<R>(
  records: [R],
  conditions: [Condition<R>],
  wanted: Size = 1,
  max_offers: OfferLimit = 3,
) -> Outcome fails NotLooser {
  spec exact = records.count(record => is_exact(record, conditions))

  // A search is left alone just when it already has enough results.
  claim (succeeds and result is :enough(_)) == (exact >= wanted)
  claim if succeeds and result is :enough(count) { count == exact }

  // An offer returns exactly the number of records that it promises, and names those that are new.
  claim if succeeds and result is :offers(offers) {
    every each in offers {
      each.count == count_passing(records, conditions, each.rungs)
        and lists_near_misses(each, records, conditions)
    }
  }

  // An offer says just what it gives up, and what that costs.
  claim if succeeds and result is :offers(offers) {
    every each in offers {
      lists_concessions(each.concessions, conditions, each.rungs)
        and each.cost == cost_of(conditions, each.rungs)
        and each.cost == each.concessions.sum(concession => Int(concession.cost))
    }
  }

  // An offer never loosens a mandatory condition.
  claim if succeeds and result is :offers(offers) {
    every each in offers {
      every at, kept in conditions { not kept.is_mandatory or each.rungs.get(at) == 0 }
    }
  }

  // An offer has enough records, and wouldn't if it were tightened by one rung.
  claim if succeeds and result is :offers(offers) {
    every each in offers { is_just_enough(records, conditions, each.rungs, wanted) }
  }

  // There's at least one offer and no more than were asked for. They're in order, and none repeats.
  claim if succeeds and result is :offers(offers) {
    1 <= offers.size <= max_offers and every later in 0..offers.size {
      every earlier in 0..later {
        offers[earlier].cost <= offers[later].cost
          and offers[earlier].rungs != offers[later].rungs
          and goes_before(records, conditions, offers[earlier].rungs, offers[later].rungs)
      }
    }
  }

  // A loosening that's just enough is only left out if the list is full of gentler offers.
  claim if succeeds and result is :offers(offers) {
    every other: List<Size> {
      if is_allowed(conditions, other) and is_just_enough(records, conditions, other, wanted) {
        (any each in offers { each.rungs == other })
          or (offers.size == max_offers
            and every each in offers { goes_before(records, conditions, each.rungs, other) })
      }
    }
  }

  // Taking an offer loses no result that the search already had.
  claim if succeeds and result is :offers(offers) {
    every each in offers {
      every record in records {
        if is_exact(record, conditions) { passes(record, conditions, each.rungs) }
      }
    }
  }

  // It gives up only if no loosening has enough, and then says the most that one has.
  claim if succeeds and result is :out_of_reach(most) {
    most < wanted
      and most == count_passing(records, conditions, search.loosest(conditions))
      and every rungs: List<Size> {
        if is_allowed(conditions, rungs) { count_passing(records, conditions, rungs) <= most }
      }
  }

  // It fails only if it has to loosen the search, and a ladder would lose one of the records.
  claim fails
    == (exact < wanted and any record in records { not is_never_lost(record, conditions) })

  found = search.count(records, conditions, search.strictest(conditions))
  if found >= wanted { return :enough(found) }

  groups = needs.groups(records, conditions)
  most = search.count(records, conditions, search.loosest(conditions))
  if most < wanted { return :out_of_reach(most) }

  chosen = choose(records, conditions, groups, wanted, max_offers)
  proof one_is_just_enough(records, conditions, search.loosest(conditions), wanted)
  prove chosen.size > 0
  var offers = List<Offer>()
  for at, rungs in chosen {
    invariant offers.size == at and every i in 0..at { offers[i].rungs == chosen[i] }

    offers.push(offer.describe(records, conditions, rungs))
  }

  :offers(offers)
}

// Returns the rungs to offer. Its claims restate those of `gentlest.find` in terms of the records.
fn choose<R>(
  _records: [R],
  conditions: [Condition<R>],
  groups: [needs.Group],
  wanted: Size,
  limit: OfferLimit,
) -> List<List<Size>> {
  proved require stand_for(groups, _records, conditions)
  claim result.size <= limit
  claim every rungs in result {
    is_allowed(conditions, rungs) and is_just_enough(_records, conditions, rungs, wanted)
  }

  claim every later in 0..result.size {
    every earlier in 0..later {
      goes_before(_records, conditions, result[earlier], result[later])
    }
  }

  claim every other: List<Size> {
    if is_allowed(conditions, other) and is_just_enough(_records, conditions, other, wanted) {
      result.has(other)
        or (result.size == limit
          and every rungs in result { goes_before(_records, conditions, rungs, other) })
    }
  }

  costs = conditions.map(each => each.rungs[..each.top_rung() + 1].map(rung => rung.cost))
  proof groups_agree(groups, _records, conditions, costs, wanted)
  gentlest.find(groups, costs, wanted, limit)
}

// Runs the search with each condition on the given rung, such as those of an offer that was taken,
// and returns the positions of its records in order. It panics unless there's a rung for each
// condition, on its ladder, and every mandatory condition's is 0.
pub fn results<R>(records: [R], conditions: [Condition<R>], rungs: [Size]) -> List<Size> {
  require is_allowed(conditions, rungs)
  claim result.size == count_passing(records, conditions, rungs)
  claim search.is_rising(result)
  claim every at in result { at < records.size }
  claim every at, record in records { result.has(at) == passes(record, conditions, rungs) }

  search.positions(records, conditions, rungs)
}

// Returns the rung that the record needs on each ladder, which says how a near miss falls short. It
// returns none if no loosening would return the record.
pub fn rungs_needed<R>(record: R, conditions: [Condition<R>]) -> List<Size>? fails NotLooser {
  claim succeeds == is_never_lost(record, conditions)
  claim if succeeds { needs.are_needed(result, record, conditions) }

  needs.of_record(record, conditions)
}
