// Carries what's proved of the groups over to the records that they stand for.

part of rescue

import ../gentlest
import ../ladders
import ../needs
import ../offer { cost_of, is_just_enough }
import ../search { count_passing, is_allowed }

spec fn stand_for<R>(groups: [needs.Group], records: [R], conditions: [Condition<R>]) -> Bool {
  (every group in groups { is_allowed(conditions, group.needs) }) and every rungs: List<Size> {
    if is_allowed(conditions, rungs) {
      needs.count_returned(groups, rungs) == count_passing(records, conditions, rungs)
    }
  }
}

proof fn groups_agree<R>(
  groups: [needs.Group],
  records: [R],
  conditions: [Condition<R>],
  costs: [List<Cost>],
  wanted: Size,
) {
  require stand_for(groups, records, conditions), costs.size == conditions.size
  require every at, ladder in costs {
    ladder.size == conditions[at].top_rung() + 1
      and every rung, cost in ladder { cost == conditions[at].rungs[rung].cost }
  }

  claim ladders.are_ladders(costs)
  claim every rungs: List<Size> { ladders.is_on(costs, rungs) == is_allowed(conditions, rungs) }

  claim every rungs: List<Size> {
    if is_allowed(conditions, rungs) {
      gentlest.is_tight(groups, rungs, wanted) == is_just_enough(records, conditions, rungs, wanted)
    }
  }

  claim every a: List<Size> {
    every b: List<Size> {
      if is_allowed(conditions, a) and is_allowed(conditions, b) {
        gentlest.goes_before(groups, costs, a, b) == goes_before(records, conditions, a, b)
      }
    }
  }

  prove every rungs: List<Size> {
    if is_allowed(conditions, rungs) {
      ladders.total_cost(costs, rungs) == cost_of(conditions, rungs)
    }
  }
}

// A loosening that has enough records can be tightened until it's just enough.
proof fn one_is_just_enough<R>(
  records: [R],
  conditions: [Condition<R>],
  rungs: List<Size>,
  wanted: Size,
) {
  require is_allowed(conditions, rungs), count_passing(records, conditions, rungs) >= wanted
  decreases rungs.sum()
  claim any tight: List<Size> {
    is_allowed(conditions, tight) and is_just_enough(records, conditions, tight, wanted)
  }

  if range_list(0, rungs.size).first_where(
    i => 0 <= i < rungs.size
      and rungs[i] > 0
      and count_passing(records, conditions, rungs.with_item_at(i, rungs[i] - 1)) >= wanted
  ) is some(at) {
    one_is_just_enough(records, conditions, rungs.with_item_at(at, rungs[at] - 1), wanted)
  }
}
