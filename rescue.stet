// Finds the gentlest ways to loosen a search that returned too little.
//
// Give each Condition a ladder of looser versions, and pass them to `suggest` with the records.
// `suggest_within` also takes limits on how much may be given up. The terms that their claims use
// are defined in promises.stet, and choosing.stet picks their offers.

pub module

part choosing, promises, proofs/rescue

import ./condition
import ./featuring { shows_featured }
import ./limits as limiting
import ./needs
import ./offer { each_adds_a_near_miss, is_just_enough, is_within }
import ./search { count_passing, is_allowed, is_exact, is_never_lost, passes }

pub type Condition<R> = condition.Condition<R>
pub type Rung<R> = condition.Rung<R>
pub type Cost = condition.Cost
pub type CheaperRung = condition.CheaperRung
pub type NotLooser = condition.NotLooser
pub type Offer = offer.Offer
pub type Concession = offer.Concession
pub type Limit = limiting.Limit
pub type Limits = limiting.Limits

pub type OfferLimit = Size where it >= 1

pub type Outcome =
  // The search already returns this many records, which is enough.
  | enough(Size)
  // There's at least one offer. Any featured ones are first, and each kind starts with its
  // gentlest.
  | offers(List<Offer>)
  // No loosening returns enough records. This is the most that any does.
  | out_of_reach(Size)

pub type LimitedOutcome =
  // The search already returns this many records, which is enough.
  | enough(Size)
  // There's at least one offer that has enough records. They're in the order that `suggest` uses.
  | full_offers(List<Offer>)
  // No loosening within the limits has enough. There's at least one offer that adds a record, and
  // the one with the most is first.
  | partial_offers(List<Offer>, Shortfall)
  // No loosening within the limits adds a record.
  | nothing_to_offer(Shortfall)

// How many records the search has now, and the most that any loosening returns with no limits.
pub data Shortfall { count: Size, most: Size }

// Finds the cheapest ways to loosen the conditions so that at least `wanted` records meet them all.
// Offers of equal cost go by fewest rungs climbed, then by most records, and then by keeping the
// earlier conditions tighter. Of the offers that are found, those with a near miss at one of the
// `featured` positions are then moved ahead of the others.
pub fn suggest<R>(
  records: [R],
  conditions: [Condition<R>],
  wanted: Size = 1,
  max_offers: OfferLimit = 3,
  featured: [Size] = [],
) -> Outcome fails NotLooser {
  spec exact = records.count(record => is_exact(record, conditions))

  // A search is left alone just when it already has enough results.
  claim (succeeds and result is :enough(_)) == (exact >= wanted)
  claim if succeeds and result is :enough(count) { count == exact }

  // There are no more offers than were asked for. This says nothing of the tests, and stands alone
  // so that a caller can use it even if one of those calls this package (AGENTS.md).
  claim if succeeds and result is :offers(offers) { offers.size <= max_offers }

  // There's at least one offer. Each is true to its word, loosens nothing that's mandatory, and
  // loses no result that the search already had.
  claim if succeeds and result is :offers(offers) { offers.size >= 1 }
  claim if succeeds and result is :offers(offers) { are_true(offers, records, conditions) }
  claim if succeeds and result is :offers(offers) { loosen_nothing_mandatory(offers, conditions) }
  claim if succeeds and result is :offers(offers) { lose_no_result(offers, records, conditions) }

  // They're the gentlest loosenings that are just enough, and are in order.
  claim if succeeds and result is :offers(offers) {
    are_just_enough(offers, records, conditions, wanted)
  }

  claim if succeeds and result is :offers(offers) {
    are_in_order(offers, records, conditions, featured)
  }

  claim if succeeds and result is :offers(offers) {
    leave_out_none_gentler(offers, records, conditions, Limits {}, wanted, max_offers)
  }

  // It gives up only if no loosening has enough, and then says the most that one has.
  claim if succeeds and result is :out_of_reach(most) {
    most < wanted and is_the_most(records, conditions, most)
  }

  // It fails just when it has to loosen the search, and a ladder would lose a record.
  claim fails == (exact < wanted and would_lose_a_record(records, conditions))

  found = search.count(records, conditions, search.strictest(conditions))
  if found >= wanted { return :enough(found) }

  groups = needs.groups(records, conditions)
  most = search.count(records, conditions, search.loosest(conditions))
  proof loosest_has_most(records, conditions)
  if most < wanted { return :out_of_reach(most) }

  chosen = choose(records, conditions, groups, wanted, max_offers, Limits {})
  proof one_is_just_enough(records, conditions, search.loosest(conditions), wanted, Limits {})
  prove chosen.size > 0
  :offers(offer_full(records, conditions, chosen, featured))
}

// Finds the best ways to loosen the conditions within the limits. If any has `wanted` records, the
// offers are chosen and ordered as by `suggest`. Otherwise they go by most records, then lowest
// cost, then fewest rungs climbed, and then by keeping the earlier conditions tighter, and each has
// a near miss that none before it has. Featured ones then move up as far as they can while that
// still holds, and the first still has the most records.
pub fn suggest_within<R>(
  records: [R],
  conditions: [Condition<R>],
  limits: Limits,
  wanted: Size = 1,
  max_offers: OfferLimit = 3,
  featured: [Size] = [],
) -> LimitedOutcome fails NotLooser {
  spec exact = records.count(record => is_exact(record, conditions))

  // A search is left alone just when it already has enough results, whatever the limits are.
  claim (succeeds and result is :enough(_)) == (exact >= wanted)
  claim if succeeds and result is :enough(count) { count == exact }

  // There are no more offers than were asked for. This stands alone, as it does for `suggest`.
  claim if succeeds and result is :full_offers(offers) | :partial_offers(offers, _) {
    offers.size <= max_offers
  }

  // There's at least one offer. Each is true to its word, loosens nothing that's mandatory, and
  // loses no result that the search already had.
  claim if succeeds and result is :full_offers(offers) | :partial_offers(offers, _) {
    offers.size >= 1
  }

  claim if succeeds and result is :full_offers(offers) | :partial_offers(offers, _) {
    are_true(offers, records, conditions)
  }

  claim if succeeds and result is :full_offers(offers) | :partial_offers(offers, _) {
    loosen_nothing_mandatory(offers, conditions)
  }

  claim if succeeds and result is :full_offers(offers) | :partial_offers(offers, _) {
    lose_no_result(offers, records, conditions)
  }

  // It never asks the shopper for more than they allowed.
  claim if succeeds and result is :full_offers(offers) | :partial_offers(offers, _) {
    every each in offers {
      is_within(limits, conditions, each.rungs)
        and (if limits.max_cost is some(most) { each.cost <= most })
        and if limits.max_loosened is some(most) { each.concessions.size <= most }
    }
  }

  // Full offers keep the rules that `suggest`'s do, among the loosenings within the limits.
  claim if succeeds and result is :full_offers(offers) {
    are_just_enough(offers, records, conditions, wanted)
  }

  claim if succeeds and result is :full_offers(offers) {
    are_in_order(offers, records, conditions, featured)
  }

  claim if succeeds and result is :full_offers(offers) {
    leave_out_none_gentler(offers, records, conditions, limits, wanted, max_offers)
  }

  // Partial offers are just those that the rule picks, and in its order if none is featured.
  claim if succeeds and result is :partial_offers(offers, _) {
    if every each in offers { not shows_featured(each, featured) } {
      are_partial_offers(offers, records, conditions, limits, max_offers)
    }
  }

  // Otherwise each kind keeps that order, and the featured ones can't go any further up.
  claim if succeeds and result is :partial_offers(offers, _) {
    featuring.are_as_far_up(offers, featured) and any picked: List<Offer> {
      are_partial_offers(picked, records, conditions, limits, max_offers)
        and featuring.keeps_each_order(offers, picked, featured)
    }
  }

  // They're only made if nothing within the limits has enough, and the first has as many records as
  // anything does. Each shows something new, and would lose a record if it were tightened.
  claim if succeeds and result is :partial_offers(offers, _) {
    offers.size > 0
      and offers[0].count < wanted
      and none_has_more(records, conditions, limits, offers[0].count)
      and each_adds_a_near_miss(offers)
      and every each in offers { is_just_enough(records, conditions, each.rungs, each.count) }
  }

  // There's only nothing to offer if nothing within the limits adds a record.
  claim if succeeds and result is :nothing_to_offer(_) {
    every rungs: List<Size> {
      every record in records {
        if is_within(limits, conditions, rungs) and passes(record, conditions, rungs) {
          is_exact(record, conditions)
        }
      }
    }
  }

  // A shortfall has the count now, and the most that any loosening has with no limits.
  claim if succeeds and result is :partial_offers(_, shortfall) | :nothing_to_offer(shortfall) {
    shortfall.count == exact and is_the_most(records, conditions, shortfall.most)
  }

  // It fails just when `suggest` does.
  claim fails == (exact < wanted and would_lose_a_record(records, conditions))

  found = search.count(records, conditions, search.strictest(conditions))
  if found >= wanted { return :enough(found) }

  groups = needs.groups(records, conditions)
  most = search.count(records, conditions, search.loosest(conditions))
  proof loosest_has_most(records, conditions)
  if most >= wanted {
    full = choose(records, conditions, groups, wanted, max_offers, limits)
    if full.size > 0 {
      return :full_offers(offer_full(records, conditions, full, featured))
    }

    proof none_has_enough(records, conditions, limits, wanted)
  }

  partial = offer_partial(records, conditions, groups, max_offers, limits)
  shortfall = Shortfall { count: found, most }
  if partial.is_empty() {
    :nothing_to_offer(shortfall)
  } else {
    :partial_offers(featuring.order_partial(partial, featured, records.size), shortfall)
  }
}

// Runs the search with each condition on the given rung, such as those of an offer that was taken,
// and returns the positions of its records in order. It panics unless there's a rung for each
// condition, on its ladder, and every mandatory condition's is 0.
pub fn results<R>(records: [R], conditions: [Condition<R>], rungs: [Size]) -> List<Size> {
  claim is_allowed(conditions, rungs)
  claim result.size == count_passing(records, conditions, rungs)
  claim search.is_rising(result)
  claim every at in result { at < records.size }
  claim every at, record in records { result.has(at) == passes(record, conditions, rungs) }

  // A caller that says `must only panic explicitly` would have to prove a `require`.
  if not is_allowed(conditions, rungs) {
    panic("each condition needs a rung on its ladder, and a mandatory one needs rung 0")
  }

  search.positions(records, conditions, rungs)
}

// Returns the rung that the record needs on each ladder, which says how a near miss falls short. It
// returns none if no loosening would return the record.
pub fn rungs_needed<R>(record: R, conditions: [Condition<R>]) -> List<Size>? fails NotLooser {
  claim succeeds == is_never_lost(record, conditions)
  claim if succeeds { needs.are_needed(result, record, conditions) }

  needs.of_record(record, conditions)
}
