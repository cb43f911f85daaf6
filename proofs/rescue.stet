// Carries what's proved of the groups over to the records that they stand for.

part of rescue

import ../fullest
import ../gentlest
import ../ladders
import ../limits as limiting
import ../needs
import ../offer { cost_of, each_adds_a_near_miss, is_just_enough, is_within }
import ../search { count_passing, is_allowed, is_as_tight, is_exact, is_never_lost, passes }

spec fn stand_for<R>(groups: [needs.Group], records: [R], conditions: [Condition<R>]) -> Bool {
  (every group in groups { is_allowed(conditions, group.needs) }) and every rungs: List<Size> {
    if is_allowed(conditions, rungs) {
      needs.count_returned(groups, rungs) == count_passing(records, conditions, rungs)
    }
  }
}

spec fn are_costs_of<R>(costs: [List<Cost>], conditions: [Condition<R>]) -> Bool {
  costs.size == conditions.size and every at, ladder in costs {
    ladder.size == conditions[at].top_rung() + 1
      and every rung, cost in ladder { cost == conditions[at].rungs[rung].cost }
  }
}

proof fn costs_agree<R>(conditions: [Condition<R>], costs: [List<Cost>], limits: Limits) {
  require are_costs_of(costs, conditions)
  claim ladders.are_ladders(costs)
  claim every rungs: List<Size> { ladders.is_on(costs, rungs) == is_allowed(conditions, rungs) }
  claim every rungs: List<Size> {
    if is_allowed(conditions, rungs) {
      ladders.total_cost(costs, rungs) == cost_of(conditions, rungs)
    }
  }

  claim every rungs: List<Size> {
    limiting.is_within(limits, costs, rungs) == is_within(limits, conditions, rungs)
  }
}

proof fn tightening_stays_within<R>(
  limits: Limits,
  conditions: [Condition<R>],
  rungs: [Size],
  at: Int,
) {
  require is_within(limits, conditions, rungs), 0 <= at < rungs.size, rungs[at] > 0

  spec tighter = rungs.with_item_at(at, rungs[at] - 1)
  claim is_within(limits, conditions, tighter)
  claim cost_of(conditions, tighter) <= cost_of(conditions, rungs) and tighter.sum() < rungs.sum()
}

// A loosening that has enough records can be tightened until it's just enough.
proof fn one_is_just_enough<R>(
  records: [R],
  conditions: [Condition<R>],
  rungs: List<Size>,
  wanted: Size,
  limits: Limits,
) {
  require is_within(limits, conditions, rungs), count_passing(records, conditions, rungs) >= wanted
  decreases rungs.sum()
  claim any enough: List<Size> {
    is_within(limits, conditions, enough) and is_just_enough(records, conditions, enough, wanted)
  }

  if range_list(0, rungs.size).first_where(
    i => 0 <= i < rungs.size
      and rungs[i] > 0
      and count_passing(records, conditions, rungs.with_item_at(i, rungs[i] - 1)) >= wanted
  ) is some(at) {
    tightening_stays_within(limits, conditions, rungs, at)
    one_is_just_enough(records, conditions, rungs.with_item_at(at, rungs[at] - 1), wanted, limits)
  }
}

proof fn none_has_enough<R>(
  records: [R],
  conditions: [Condition<R>],
  limits: Limits,
  wanted: Size,
) {
  require every rungs: List<Size> {
    not (is_within(limits, conditions, rungs)
      and is_just_enough(records, conditions, rungs, wanted))
  }

  claim every rungs: List<Size> {
    if is_within(limits, conditions, rungs) { count_passing(records, conditions, rungs) < wanted }
  } by {
    if count_passing(records, conditions, rungs) >= wanted {
      one_is_just_enough(records, conditions, rungs, wanted, limits)
    }
  }
}

proof fn loosest_has_most<R>(records: [R], conditions: [Condition<R>]) {
  require every record in records { is_never_lost(record, conditions) }
  claim none_has_more(
    records,
    conditions,
    Limits {},
    count_passing(records, conditions, search.loosest(conditions)),
  )
}

spec fn have_rungs(offers: [Offer], kept: [List<Size>]) -> Bool {
  offers.size == kept.size and every at, each in offers { each.rungs == kept[at] }
}

// A record is new just when its group is.
proof fn unseen_agrees<R>(
  group: needs.Group,
  record: R,
  conditions: [Condition<R>],
  kept: [List<Size>],
  shown: [Offer],
) {
  require needs.has_needs(record, conditions, group.needs), is_allowed(conditions, group.needs)
  require have_rungs(shown, kept), every rungs in kept { is_allowed(conditions, rungs) }
  claim fullest.is_unseen(group, kept)
    == (not is_exact(record, conditions)
      and every each in shown { not passes(record, conditions, each.rungs) })

  spec asked = search.strictest(conditions)
  prove is_allowed(conditions, asked)
    and is_exact(record, conditions) == passes(record, conditions, asked)
  prove is_exact(record, conditions) == is_as_tight(group.needs, asked)
  prove every at, each in shown {
    passes(record, conditions, each.rungs) == is_as_tight(group.needs, kept[at])
  }
}

proof fn novelty_agrees<R>(
  groups: [needs.Group],
  records: [R],
  conditions: [Condition<R>],
  kept: [List<Size>],
  shown: [Offer],
) {
  require needs.sort_out(groups, records, conditions),
    every group in groups { is_allowed(conditions, group.needs) }
  require have_rungs(shown, kept), every rungs in kept { is_allowed(conditions, rungs) }
  claim every rungs: List<Size> {
    if is_allowed(conditions, rungs) {
      fullest.shows_new(groups, kept, rungs) == shows_new(records, conditions, shown, rungs)
    }
  } by {
    prove every group in groups {
      every record in records {
        if needs.has_needs(record, conditions, group.needs) {
          passes(record, conditions, rungs) == is_as_tight(group.needs, rungs)
            and fullest.is_unseen(group, kept)
              == (not is_exact(record, conditions)
                and every each in shown { not passes(record, conditions, each.rungs) })
        }
      }
    } by {
      unseen_agrees(group, record, conditions, kept, shown)
    }
  }
}

proof fn kept_are_partial_offers<R>(
  groups: [needs.Group],
  records: [R],
  conditions: [Condition<R>],
  costs: [List<Cost>],
  limits: Limits,
  max_offers: Size,
  kept: [List<Size>],
  offers: [Offer],
) {
  require stand_for(groups, records, conditions), needs.sort_out(groups, records, conditions)
  require are_costs_of(costs, conditions), have_rungs(offers, kept)
  require kept.size <= max_offers, fullest.are_kept(groups, costs, limits, kept)
  require kept.size == max_offers or fullest.shows_all(groups, costs, limits, kept)
  claim are_partial_offers(offers, records, conditions, limits, max_offers)

  costs_agree(conditions, costs, limits)

  prove every at, each in offers {
    shows_new(records, conditions, offers[..at], each.rungs) and every other: List<Size> {
      if is_within(limits, conditions, other)
          and shows_new(records, conditions, offers[..at], other) {
        is_as_full(records, conditions, each.rungs, other)
      }
    }
  } by {
    novelty_agrees(groups, records, conditions, kept[..at], offers[..at])
  }

  novelty_agrees(groups, records, conditions, kept, offers)
}

proof fn kept_are_just_enough_and_fullest<R>(
  groups: [needs.Group],
  records: [R],
  conditions: [Condition<R>],
  costs: [List<Cost>],
  limits: Limits,
  kept: [List<Size>],
) {
  require stand_for(groups, records, conditions), are_costs_of(costs, conditions)
  require fullest.is_task(groups, costs), fullest.are_kept(groups, costs, limits, kept)
  claim every rungs in kept {
    every at, rung in rungs {
      rung == 0
        or count_passing(records, conditions, rungs.with_item_at(at, rung - 1))
          < count_passing(records, conditions, rungs)
    }
  }

  claim if kept.size > 0 {
    none_has_more(records, conditions, limits, count_passing(records, conditions, kept[0]))
  }

  costs_agree(conditions, costs, limits)
  prove every i, rungs in kept {
    every at, rung in rungs {
      if rung > 0 {
        count_passing(records, conditions, rungs.with_item_at(at, rung - 1))
          < count_passing(records, conditions, rungs)
      }
    }
  } by {
    fullest.next_is_just_enough(groups, costs, limits, kept[..i], rungs, at)
  }

  if kept.size > 0 {
    prove every other: List<Size> {
      if is_within(limits, conditions, other) {
        count_passing(records, conditions, other) <= count_passing(records, conditions, kept[0])
      }
    } by {
      fullest.first_is_fullest(groups, costs, limits, kept[0], other)
    }
  }
}

proof fn new_records_are_near_misses<R>(records: [R], conditions: [Condition<R>], offers: [Offer]) {
  require every at, each in offers {
    offer.lists_near_misses(each, records, conditions)
      and shows_new(records, conditions, offers[..at], each.rungs)
  }

  claim each_adds_a_near_miss(offers)
}
