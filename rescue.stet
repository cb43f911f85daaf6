// Finds the gentlest ways to loosen a search that returned too little.
//
// Give each Condition a ladder of looser versions, and pass them to `suggest` with the records.
// `suggest_within` also takes limits on how much may be given up.

pub module

part proofs/rescue

import ./condition
import ./fullest
import ./gentlest
import ./ladders
import ./limits as limiting
import ./needs
import ./offer { cost_of, is_just_enough, lists_concessions, lists_near_misses }
import ./search { count_passing, is_allowed, is_exact, is_never_lost, passes }

pub type Condition<R> = condition.Condition<R>
pub type Rung<R> = condition.Rung<R>
pub type Cost = condition.Cost
pub type CheaperRung = condition.CheaperRung
pub type NotLooser = condition.NotLooser
pub type Offer = offer.Offer
pub type Concession = offer.Concession
pub type Limit = limiting.Limit
pub type Limits = limiting.Limits

pub type OfferLimit = Size where it >= 1

pub type Outcome =
  // The search already returns this many records, which is enough.
  | enough(Size)
  // There's at least one offer, and the gentlest is first.
  | offers(List<Offer>)
  // No loosening returns enough records. This is the most that any does.
  | out_of_reach(Size)

pub type LimitedOutcome =
  // The search already returns this many records, which is enough.
  | enough(Size)
  // There's at least one offer that has enough records, and the gentlest is first.
  | full_offers(List<Offer>)
  // No loosening within the limits has enough. There's at least one offer that adds a record, and
  // the one with the most is first.
  | partial_offers(List<Offer>, Shortfall)
  // No loosening within the limits adds a record.
  | nothing_to_offer(Shortfall)

// How many records the search has now, and the most that any loosening returns with no limits.
pub data Shortfall { count: Size, most: Size }

// The order of full offers: by cost, then fewest rungs, then most records, then earlier conditions.
spec fn goes_before<R>(records: [R], conditions: [Condition<R>], a: [Size], b: [Size]) -> Bool {
  opaque

  claim if result { a != b and cost_of(conditions, a) <= cost_of(conditions, b) }

  saving = cost_of(conditions, b) - cost_of(conditions, a)
  if saving != 0 { return saving > 0 }
  if a.sum() != b.sum() { return a.sum() < b.sum() }
  gain = count_passing(records, conditions, a) - count_passing(records, conditions, b)
  if gain != 0 { gain > 0 } else { ladders.is_tighter_first(a, b) }
}

// Finds the cheapest ways to loosen the conditions so that at least `wanted` records meet them all.
// Offers of equal cost go by fewest rungs climbed, then by most records, and then by keeping the
// earlier conditions tighter.
pub fn suggest<R>(
  records: [R],
  conditions: [Condition<R>],
  wanted: Size = 1,
  max_offers: OfferLimit = 3,
) -> Outcome fails NotLooser {
  spec exact = records.count(record => is_exact(record, conditions))

  // A search is left alone just when it already has enough results.
  claim (succeeds and result is :enough(_)) == (exact >= wanted)
  claim if succeeds and result is :enough(count) { count == exact }

  // An offer returns exactly the number of records that it promises, and names those that are new.
  claim if succeeds and result is :offers(offers) {
    every each in offers {
      each.count == count_passing(records, conditions, each.rungs)
        and lists_near_misses(each, records, conditions)
    }
  }

  // An offer says just what it gives up, and what that costs.
  claim if succeeds and result is :offers(offers) {
    every each in offers {
      lists_concessions(each.concessions, conditions, each.rungs)
        and each.cost == cost_of(conditions, each.rungs)
        and each.cost == each.concessions.sum(concession => Int(concession.cost))
    }
  }

  // An offer never loosens a mandatory condition.
  claim if succeeds and result is :offers(offers) {
    every each in offers {
      every at, kept in conditions { not kept.is_mandatory or each.rungs.get(at) == 0 }
    }
  }

  // An offer has enough records, and wouldn't if it were tightened by one rung.
  claim if succeeds and result is :offers(offers) {
    every each in offers { is_just_enough(records, conditions, each.rungs, wanted) }
  }

  // There's at least one offer and no more than were asked for. They're in order, and none repeats.
  claim if succeeds and result is :offers(offers) {
    1 <= offers.size <= max_offers and every later in 0..offers.size {
      every earlier in 0..later {
        offers[earlier].cost <= offers[later].cost
          and offers[earlier].rungs != offers[later].rungs
          and goes_before(records, conditions, offers[earlier].rungs, offers[later].rungs)
      }
    }
  }

  // A loosening that's just enough is only left out if the list is full of gentler offers.
  claim if succeeds and result is :offers(offers) {
    every other: List<Size> {
      if is_allowed(conditions, other) and is_just_enough(records, conditions, other, wanted) {
        (any each in offers { each.rungs == other })
          or (offers.size == max_offers
            and every each in offers { goes_before(records, conditions, each.rungs, other) })
      }
    }
  }

  // Taking an offer loses no result that the search already had.
  claim if succeeds and result is :offers(offers) {
    every each in offers {
      every record in records {
        if is_exact(record, conditions) { passes(record, conditions, each.rungs) }
      }
    }
  }

  // It gives up only if no loosening has enough, and then says the most that one has.
  claim if succeeds and result is :out_of_reach(most) {
    most < wanted
      and most == count_passing(records, conditions, search.loosest(conditions))
      and every rungs: List<Size> {
        if is_allowed(conditions, rungs) { count_passing(records, conditions, rungs) <= most }
      }
  }

  // It fails only if it has to loosen the search, and a ladder would lose one of the records.
  claim fails
    == (exact < wanted and any record in records { not is_never_lost(record, conditions) })

  found = search.count(records, conditions, search.strictest(conditions))
  if found >= wanted { return :enough(found) }

  groups = needs.groups(records, conditions)
  most = search.count(records, conditions, search.loosest(conditions))
  if most < wanted { return :out_of_reach(most) }

  chosen = choose(records, conditions, groups, wanted, max_offers, Limits {})
  proof one_is_just_enough(records, conditions, search.loosest(conditions), wanted)
  prove chosen.size > 0
  :offers(describe_all(records, conditions, chosen))
}

// Finds the best ways to loosen the conditions within the limits. If any has `wanted` records, the
// offers are chosen as `suggest` chooses them. Otherwise they go by most records, then lowest cost,
// then fewest rungs climbed, and then by keeping the earlier conditions tighter, and each has a
// near miss that none before it has.
pub fn suggest_within<R>(
  records: [R],
  conditions: [Condition<R>],
  limits: Limits,
  wanted: Size = 1,
  max_offers: OfferLimit = 3,
) -> LimitedOutcome fails NotLooser {
  found = search.count(records, conditions, search.strictest(conditions))
  if found >= wanted { return :enough(found) }

  groups = needs.groups(records, conditions)
  most = search.count(records, conditions, search.loosest(conditions))
  if most >= wanted {
    full = choose(records, conditions, groups, wanted, max_offers, limits)
    if full.size > 0 { return :full_offers(describe_all(records, conditions, full)) }
  }

  // A grid with a few cells for each record takes less time to fill than the records did to group.
  partial =
    fullest.find(groups, costs_of(conditions), max_offers, limits, max_cells: 4 * records.size)
  shortfall = Shortfall { count: found, most }
  if partial.is_empty() { return :nothing_to_offer(shortfall) }
  :partial_offers(describe_all(records, conditions, partial), shortfall)
}

fn describe_all<R>(records: [R], conditions: [Condition<R>], chosen: [List<Size>]) -> List<Offer> {
  var offers = List<Offer>()
  for at, rungs in chosen {
    invariant offers.size == at and every i in 0..at { offers[i].rungs == chosen[i] }

    offers.push(offer.describe(records, conditions, rungs))
  }

  offers
}

// The cost of each rung that an offer may use, on each ladder.
fn costs_of<R>(conditions: [Condition<R>]) -> List<List<Cost>> {
  conditions.map(each => each.rungs[..each.top_rung() + 1].map(rung => rung.cost))
}

// Returns the rungs to offer. Its claims restate those of `gentlest.find` in terms of the records.
fn choose<R>(
  _records: [R],
  conditions: [Condition<R>],
  groups: [needs.Group],
  wanted: Size,
  limit: OfferLimit,
  allowance: Limits,
) -> List<List<Size>> {
  proved require stand_for(groups, _records, conditions)
  claim result.size <= limit
  claim every rungs in result {
    is_allowed(conditions, rungs) and is_just_enough(_records, conditions, rungs, wanted)
  }

  claim every later in 0..result.size {
    every earlier in 0..later {
      goes_before(_records, conditions, result[earlier], result[later])
    }
  }

  claim every other: List<Size> {
    if is_allowed(conditions, other) and is_just_enough(_records, conditions, other, wanted) {
      result.has(other)
        or (result.size == limit
          and every rungs in result { goes_before(_records, conditions, rungs, other) })
    }
  }

  costs = costs_of(conditions)
  proof groups_agree(groups, _records, conditions, costs, wanted)
  gentlest.find(groups, costs, wanted, limit, allowance)
}

// Runs the search with each condition on the given rung, such as those of an offer that was taken,
// and returns the positions of its records in order. It panics unless there's a rung for each
// condition, on its ladder, and every mandatory condition's is 0.
pub fn results<R>(records: [R], conditions: [Condition<R>], rungs: [Size]) -> List<Size> {
  require is_allowed(conditions, rungs)
  claim result.size == count_passing(records, conditions, rungs)
  claim search.is_rising(result)
  claim every at in result { at < records.size }
  claim every at, record in records { result.has(at) == passes(record, conditions, rungs) }

  search.positions(records, conditions, rungs)
}

// Returns the rung that the record needs on each ladder, which says how a near miss falls short. It
// returns none if no loosening would return the record.
pub fn rungs_needed<R>(record: R, conditions: [Condition<R>]) -> List<Size>? fails NotLooser {
  claim succeeds == is_never_lost(record, conditions)
  claim if succeeds { needs.are_needed(result, record, conditions) }

  needs.of_record(record, conditions)
}
