// Finds the gentlest ways to loosen a search that returned too little.
//
// Give each Condition a ladder of looser versions, and pass them to `suggest` with the records.
// `suggest_within` also takes limits on how much may be given up.

pub module

part proofs/rescue

import ./condition
import ./featuring { shows_featured }
import ./fullest
import ./gentlest
import ./ladders
import ./limits as limiting
import ./needs
import ./offer {
  cost_of, each_adds_a_near_miss, is_just_enough, is_true, is_within, lists_concessions,
  lists_near_misses,
}
import ./search { count_passing, is_allowed, is_exact, is_never_lost, passes }

pub type Condition<R> = condition.Condition<R>
pub type Rung<R> = condition.Rung<R>
pub type Cost = condition.Cost
pub type CheaperRung = condition.CheaperRung
pub type NotLooser = condition.NotLooser
pub type Offer = offer.Offer
pub type Concession = offer.Concession
pub type Limit = limiting.Limit
pub type Limits = limiting.Limits

pub type OfferLimit = Size where it >= 1

pub type Outcome =
  // The search already returns this many records, which is enough.
  | enough(Size)
  // There's at least one offer. Any featured ones are first, and each kind starts with its
  // gentlest.
  | offers(List<Offer>)
  // No loosening returns enough records. This is the most that any does.
  | out_of_reach(Size)

pub type LimitedOutcome =
  // The search already returns this many records, which is enough.
  | enough(Size)
  // There's at least one offer that has enough records. They're in the order that `suggest` uses.
  | full_offers(List<Offer>)
  // No loosening within the limits has enough. There's at least one offer that adds a record, and
  // the one with the most is first.
  | partial_offers(List<Offer>, Shortfall)
  // No loosening within the limits adds a record.
  | nothing_to_offer(Shortfall)

// How many records the search has now, and the most that any loosening returns with no limits.
pub data Shortfall { count: Size, most: Size }

// The order of full offers: by cost, then fewest rungs, then most records, then earlier conditions.
spec fn goes_before<R>(records: [R], conditions: [Condition<R>], a: [Size], b: [Size]) -> Bool {
  opaque

  claim if result { a != b and cost_of(conditions, a) <= cost_of(conditions, b) }

  saving = cost_of(conditions, b) - cost_of(conditions, a)
  if saving != 0 { return saving > 0 }
  if a.sum() != b.sum() { return a.sum() < b.sum() }
  gain = count_passing(records, conditions, a) - count_passing(records, conditions, b)
  if gain != 0 { gain > 0 } else { ladders.is_tighter_first(a, b) }
}

// The order that full offers are listed in: the featured ones first, and each kind gentlest first.
spec fn is_listed_before<R>(
  records: [R],
  conditions: [Condition<R>],
  featured: [Size],
  a: Offer,
  b: Offer,
) -> Bool {
  if shows_featured(a, featured) != shows_featured(b, featured) {
    shows_featured(a, featured)
  } else {
    a.cost <= b.cost and goes_before(records, conditions, a.rungs, b.rungs)
  }
}

// Finds the cheapest ways to loosen the conditions so that at least `wanted` records meet them all.
// Offers of equal cost go by fewest rungs climbed, then by most records, and then by keeping the
// earlier conditions tighter. Of the offers that are found, those with a near miss at one of the
// `featured` positions are then moved ahead of the others.
pub fn suggest<R>(
  records: [R],
  conditions: [Condition<R>],
  wanted: Size = 1,
  max_offers: OfferLimit = 3,
  featured: [Size] = [],
) -> Outcome fails NotLooser {
  spec exact = records.count(record => is_exact(record, conditions))

  // A search is left alone just when it already has enough results.
  claim (succeeds and result is :enough(_)) == (exact >= wanted)
  claim if succeeds and result is :enough(count) { count == exact }

  // An offer returns exactly the number of records that it promises, and names those that are new.
  claim if succeeds and result is :offers(offers) {
    every each in offers {
      each.count == count_passing(records, conditions, each.rungs)
        and lists_near_misses(each, records, conditions)
    }
  }

  // An offer says just what it gives up, and what that costs.
  claim if succeeds and result is :offers(offers) {
    every each in offers {
      lists_concessions(each.concessions, conditions, each.rungs)
        and each.cost == cost_of(conditions, each.rungs)
        and each.cost == each.concessions.sum(concession => Int(concession.cost))
    }
  }

  // An offer never loosens a mandatory condition.
  claim if succeeds and result is :offers(offers) {
    every each in offers {
      every at, kept in conditions { not kept.is_mandatory or each.rungs.get(at) == 0 }
    }
  }

  // An offer has enough records, and wouldn't if it were tightened by one rung.
  claim if succeeds and result is :offers(offers) {
    every each in offers { is_just_enough(records, conditions, each.rungs, wanted) }
  }

  // There are no more offers than were asked for. This says nothing of the tests, and stands alone
  // so that a caller can use it even if one of those calls this package (AGENTS.md).
  claim if succeeds and result is :offers(offers) { offers.size <= max_offers }

  // There's at least one offer. They're in order, and none repeats.
  claim if succeeds and result is :offers(offers) {
    offers.size >= 1 and every later in 0..offers.size {
      every earlier in 0..later {
        offers[earlier].rungs != offers[later].rungs
          and is_listed_before(records, conditions, featured, offers[earlier], offers[later])
      }
    }
  }

  // A loosening that's just enough is only left out if the list is full of gentler offers.
  claim if succeeds and result is :offers(offers) {
    every other: List<Size> {
      if is_allowed(conditions, other) and is_just_enough(records, conditions, other, wanted) {
        (any each in offers { each.rungs == other })
          or (offers.size == max_offers
            and every each in offers { goes_before(records, conditions, each.rungs, other) })
      }
    }
  }

  // Taking an offer loses no result that the search already had.
  claim if succeeds and result is :offers(offers) {
    every each in offers {
      every record in records {
        if is_exact(record, conditions) { passes(record, conditions, each.rungs) }
      }
    }
  }

  // It gives up only if no loosening has enough, and then says the most that one has.
  claim if succeeds and result is :out_of_reach(most) {
    most < wanted
      and most == count_passing(records, conditions, search.loosest(conditions))
      and every rungs: List<Size> {
        if is_allowed(conditions, rungs) { count_passing(records, conditions, rungs) <= most }
      }
  }

  // It fails only if it has to loosen the search, and a ladder would lose one of the records that
  // the mandatory conditions accept.
  claim fails
    == (exact < wanted and any record in records { not is_never_lost(record, conditions) })

  found = search.count(records, conditions, search.strictest(conditions))
  if found >= wanted { return :enough(found) }

  groups = needs.groups(records, conditions)
  most = search.count(records, conditions, search.loosest(conditions))
  proof loosest_has_most(records, conditions)
  if most < wanted { return :out_of_reach(most) }

  chosen = choose(records, conditions, groups, wanted, max_offers, Limits {})
  proof one_is_just_enough(records, conditions, search.loosest(conditions), wanted, Limits {})
  prove chosen.size > 0
  :offers(offer_full(records, conditions, chosen, featured))
}

// The order of partial offers: by most records, then cost, then fewest rungs, then earlier
// conditions. A loosening is as full as itself.
spec fn is_as_full<R>(records: [R], conditions: [Condition<R>], a: [Size], b: [Size]) -> Bool {
  opaque

  gain = count_passing(records, conditions, a) - count_passing(records, conditions, b)
  if gain != 0 { return gain > 0 }
  saving = cost_of(conditions, b) - cost_of(conditions, a)
  if saving != 0 { return saving > 0 }
  if a.sum() != b.sum() { a.sum() < b.sum() } else { a == b or ladders.is_tighter_first(a, b) }
}

// Whether the loosening adds a record that none of these offers returns.
spec fn shows_new<R>(
  records: [R],
  conditions: [Condition<R>],
  shown: [Offer],
  rungs: [Size],
) -> Bool {
  opaque

  any record in records {
    passes(record, conditions, rungs)
      and not is_exact(record, conditions)
      and every each in shown { not passes(record, conditions, each.rungs) }
  }
}

// Whether each offer is the first loosening within the limits, in the order of partial offers, that
// adds a record which those before it don't. The list only ends early if there's no such loosening.
spec fn are_partial_offers<R>(
  offers: [Offer],
  records: [R],
  conditions: [Condition<R>],
  limits: Limits,
  max_offers: Size,
) -> Bool {
  offers.size <= max_offers
    and (every at, each in offers {
      shows_new(records, conditions, offers[..at], each.rungs) and every other: List<Size> {
        if is_within(limits, conditions, other)
            and shows_new(records, conditions, offers[..at], other) {
          is_as_full(records, conditions, each.rungs, other)
        }
      }
    })
    and (offers.size == max_offers or every other: List<Size> {
      not (is_within(limits, conditions, other) and shows_new(records, conditions, offers, other))
    })
}

spec fn none_has_more<R>(
  records: [R],
  conditions: [Condition<R>],
  limits: Limits,
  most: Int,
) -> Bool {
  every rungs: List<Size> {
    if is_within(limits, conditions, rungs) { count_passing(records, conditions, rungs) <= most }
  }
}

// Finds the best ways to loosen the conditions within the limits. If any has `wanted` records, the
// offers are chosen and ordered as by `suggest`. Otherwise they go by most records, then lowest
// cost, then fewest rungs climbed, and then by keeping the earlier conditions tighter, and each has
// a near miss that none before it has. Featured ones then move up as far as they can while that
// still holds, and the first still has the most records.
pub fn suggest_within<R>(
  records: [R],
  conditions: [Condition<R>],
  limits: Limits,
  wanted: Size = 1,
  max_offers: OfferLimit = 3,
  featured: [Size] = [],
) -> LimitedOutcome fails NotLooser {
  spec exact = records.count(record => is_exact(record, conditions))

  // A search is left alone just when it already has enough results, whatever the limits are.
  claim (succeeds and result is :enough(_)) == (exact >= wanted)
  claim if succeeds and result is :enough(count) { count == exact }

  // There are no more offers than were asked for. This stands alone, as it does for `suggest`.
  claim if succeeds and result is :full_offers(offers) | :partial_offers(offers, _) {
    offers.size <= max_offers
  }

  // There's at least one offer, and each is true to its word.
  claim if succeeds and result is :full_offers(offers) | :partial_offers(offers, _) {
    offers.size >= 1 and every each in offers { is_true(each, records, conditions) }
  }

  // It never asks the shopper for more than they allowed.
  claim if succeeds and result is :full_offers(offers) | :partial_offers(offers, _) {
    every each in offers {
      is_within(limits, conditions, each.rungs)
        and (if limits.max_cost is some(most) { each.cost <= most })
        and (if limits.max_loosened is some(most) { each.concessions.size <= most })
        and every at, kept in conditions { not kept.is_mandatory or each.rungs.get(at) == 0 }
    }
  }

  // Taking it loses no result that the search already had.
  claim if succeeds and result is :full_offers(offers) | :partial_offers(offers, _) {
    every each in offers {
      every record in records {
        if is_exact(record, conditions) { passes(record, conditions, each.rungs) }
      }
    }
  }

  // Full offers are just enough, and are in order.
  claim if succeeds and result is :full_offers(offers) {
    every later, each in offers {
      is_just_enough(records, conditions, each.rungs, wanted) and every earlier in 0..later {
        offers[earlier].rungs != each.rungs
          and is_listed_before(records, conditions, featured, offers[earlier], each)
      }
    }
  }

  // One that's within the limits is only left out if the list is full of gentler offers.
  claim if succeeds and result is :full_offers(offers) {
    every other: List<Size> {
      if is_within(limits, conditions, other)
          and is_just_enough(records, conditions, other, wanted) {
        (any each in offers { each.rungs == other })
          or (offers.size == max_offers
            and every each in offers { goes_before(records, conditions, each.rungs, other) })
      }
    }
  }

  // Partial offers are just those that the rule picks, and in its order if none is featured.
  claim if succeeds and result is :partial_offers(offers, _) {
    if every each in offers { not shows_featured(each, featured) } {
      are_partial_offers(offers, records, conditions, limits, max_offers)
    }
  }

  // Otherwise each kind keeps that order, and the featured ones can't go any further up.
  claim if succeeds and result is :partial_offers(offers, _) {
    featuring.are_as_far_up(offers, featured) and any picked: List<Offer> {
      are_partial_offers(picked, records, conditions, limits, max_offers)
        and featuring.keeps_each_order(offers, picked, featured)
    }
  }

  // They're only made if nothing within the limits has enough, and the first has as many records as
  // anything does. Each shows something new, and would lose a record if it were tightened.
  claim if succeeds and result is :partial_offers(offers, _) {
    offers.size > 0
      and offers[0].count < wanted
      and none_has_more(records, conditions, limits, offers[0].count)
      and each_adds_a_near_miss(offers)
      and every each in offers { is_just_enough(records, conditions, each.rungs, each.count) }
  }

  // There's only nothing to offer if nothing within the limits adds a record.
  claim if succeeds and result is :nothing_to_offer(_) {
    every rungs: List<Size> {
      every record in records {
        if is_within(limits, conditions, rungs) and passes(record, conditions, rungs) {
          is_exact(record, conditions)
        }
      }
    }
  }

  // A shortfall has the count now, and the most that any loosening has with no limits.
  claim if succeeds and result is :partial_offers(_, shortfall) | :nothing_to_offer(shortfall) {
    shortfall.count == exact
      and shortfall.most == count_passing(records, conditions, search.loosest(conditions))
      and none_has_more(records, conditions, Limits {}, shortfall.most)
  }

  // It fails just when `suggest` does.
  claim fails
    == (exact < wanted and any record in records { not is_never_lost(record, conditions) })

  found = search.count(records, conditions, search.strictest(conditions))
  if found >= wanted { return :enough(found) }

  groups = needs.groups(records, conditions)
  most = search.count(records, conditions, search.loosest(conditions))
  proof loosest_has_most(records, conditions)
  if most >= wanted {
    full = choose(records, conditions, groups, wanted, max_offers, limits)
    if full.size > 0 {
      return :full_offers(offer_full(records, conditions, full, featured))
    }

    proof none_has_enough(records, conditions, limits, wanted)
  }

  partial = offer_partial(records, conditions, groups, max_offers, limits)
  shortfall = Shortfall { count: found, most }
  if partial.is_empty() {
    :nothing_to_offer(shortfall)
  } else {
    :partial_offers(featuring.order_partial(partial, featured, records.size), shortfall)
  }
}

// Returns an offer for each of the chosen loosenings, with the featured ones first.
fn offer_full<R>(
  records: [R],
  conditions: [Condition<R>],
  chosen: [List<Size>],
  featured: [Size],
) -> List<Offer> {
  spec is_in_order = every later in 0..chosen.size {
    every earlier in 0..later {
      goes_before(records, conditions, chosen[earlier], chosen[later])
    }
  }

  claim result.size == chosen.size
  claim every each in result {
    chosen.has(each.rungs) and is_true(each, records, conditions)
  }

  claim every rungs in chosen {
    any each in result { each.rungs == rungs }
  }

  claim if is_in_order {
    every later, each in result {
      every earlier in 0..later {
        result[earlier].rungs != each.rungs
          and is_listed_before(records, conditions, featured, result[earlier], each)
      }
    }
  }

  featuring.order_full(describe_all(records, conditions, chosen), featured)
}

// Returns the partial offers. Its claims restate those of `fullest.find` in terms of the records.
fn offer_partial<R>(
  records: [R],
  conditions: [Condition<R>],
  groups: [needs.Group],
  max_offers: OfferLimit,
  limits: Limits,
) -> List<Offer> {
  spec groups_are_true =
    stand_for(groups, records, conditions) and needs.sort_out(groups, records, conditions)

  claim result.size <= max_offers
  claim if groups_are_true {
    are_partial_offers(result, records, conditions, limits, max_offers)
  }

  claim every each in result {
    is_true(each, records, conditions) and is_within(limits, conditions, each.rungs)
  }

  claim if groups_are_true {
    every each in result { is_just_enough(records, conditions, each.rungs, each.count) }
  }

  claim if groups_are_true { each_adds_a_near_miss(result) }
  claim if groups_are_true and result.size > 0 {
    none_has_more(records, conditions, limits, result[0].count)
  }

  costs = costs_of(conditions)
  proof costs_agree(conditions, costs, limits)

  // A grid with a few cells for each record takes less time to fill than the records did to group.
  chosen = fullest.find(groups, costs, max_offers, limits, max_cells: 4 * records.size)
  offers = describe_all(records, conditions, chosen)
  proof if groups_are_true {
    kept_are_partial_offers(groups, records, conditions, costs, limits, max_offers, chosen, offers)
    kept_are_just_enough_and_fullest(groups, records, conditions, costs, limits, chosen)
    new_records_are_near_misses(records, conditions, offers)
  }

  offers
}

fn describe_all<R>(records: [R], conditions: [Condition<R>], chosen: [List<Size>]) -> List<Offer> {
  claim result.size == chosen.size
  claim every at, each in result {
    each.rungs == chosen[at] and is_true(each, records, conditions)
  }

  var offers = List<Offer>()
  for rungs in chosen { offers.push(offer.describe(records, conditions, rungs)) }
  offers
}

// The cost of each rung that an offer may use, on each ladder.
fn costs_of<R>(conditions: [Condition<R>]) -> List<List<Cost>> {
  claim are_costs_of(result, conditions)

  conditions.map(each => each.rungs[..each.top_rung() + 1].map(rung => rung.cost))
}

// Returns the rungs to offer. Its claims restate those of `gentlest.find` in terms of the records.
fn choose<R>(
  _records: [R],
  conditions: [Condition<R>],
  groups: [needs.Group],
  wanted: Size,
  max_offers: OfferLimit,
  limits: Limits,
) -> List<List<Size>> {
  spec groups_are_true = stand_for(groups, _records, conditions)

  claim result.size <= max_offers
  claim every rungs in result { is_within(limits, conditions, rungs) }
  claim if groups_are_true {
    every rungs in result { is_just_enough(_records, conditions, rungs, wanted) }
  }

  claim if groups_are_true {
    every later in 0..result.size {
      every earlier in 0..later {
        goes_before(_records, conditions, result[earlier], result[later])
      }
    }
  }

  claim if groups_are_true {
    every other: List<Size> {
      if is_within(limits, conditions, other)
          and is_just_enough(_records, conditions, other, wanted) {
        result.has(other)
          or (result.size == max_offers
            and every rungs in result { goes_before(_records, conditions, rungs, other) })
      }
    }
  }

  costs = costs_of(conditions)
  proof costs_agree(conditions, costs, limits)
  gentlest.find(groups, costs, wanted, max_offers, limits)
}

// Runs the search with each condition on the given rung, such as those of an offer that was taken,
// and returns the positions of its records in order. It panics unless there's a rung for each
// condition, on its ladder, and every mandatory condition's is 0.
pub fn results<R>(records: [R], conditions: [Condition<R>], rungs: [Size]) -> List<Size> {
  claim is_allowed(conditions, rungs)
  claim result.size == count_passing(records, conditions, rungs)
  claim search.is_rising(result)
  claim every at in result { at < records.size }
  claim every at, record in records { result.has(at) == passes(record, conditions, rungs) }

  // A caller that says `must only panic explicitly` would have to prove a `require`.
  if not is_allowed(conditions, rungs) {
    panic("each condition needs a rung on its ladder, and a mandatory one needs rung 0")
  }

  search.positions(records, conditions, rungs)
}

// Returns the rung that the record needs on each ladder, which says how a near miss falls short. It
// returns none if no loosening would return the record.
pub fn rungs_needed<R>(record: R, conditions: [Condition<R>]) -> List<Size>? fails NotLooser {
  claim succeeds == is_never_lost(record, conditions)
  claim if succeeds { needs.are_needed(result, record, conditions) }

  needs.of_record(record, conditions)
}
