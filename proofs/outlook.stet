// Why each loosening has a prospect that's at least as good.

part of outlook

import ../condition { Cost }
import ../ladders { cost_at, total_cost }
import ../limits { Limits, count_loosened, is_within }

// A prospect, with numbers of any size.
spec data Totals { cost: Int, climbed: Int, loosened: Int, count: Int, has_sought: Bool }

spec fn Prospect.totals(self) -> Totals {
  Totals {
    cost: @cost,
    climbed: @climbed,
    loosened: @loosened,
    count: @count,
    has_sought: @has_sought,
  }
}

spec fn Totals.plus(self, other: Totals) -> Totals {
  Totals {
    cost: @cost + other.cost,
    climbed: @climbed + other.climbed,
    loosened: @loosened + other.loosened,
    count: @count + other.count,
    has_sought: @has_sought or other.has_sought,
  }
}

spec fn Prospect.is_as_good(self, other: Totals) -> Bool {
  @is_as_gentle(other.cost, other.climbed)
    and @loosened <= other.loosened
    and @count >= other.count
    and (@has_sought or not other.has_sought)
}

spec fn has_as_good(all: [Prospect], other: Totals) -> Bool {
  any each in all { each.is_as_good(other) }
}

spec fn are_rising(costs: [Cost]) -> Bool {
  every rung in 1..costs.size { costs[rung - 1] <= costs[rung] }
}

// How many records need just this rung of the ladder that they're credited to.
spec fn credited_just(misses: [Miss], ladder: Int, rung: Int) -> Int {
  misses.sum(miss => if miss.ladder == ladder and miss.rung == rung { miss.count } else { 0 })
}

// How many need that rung, or an earlier one.
spec fn credited(misses: [Miss], ladder: Int, rung: Int) -> Int {
  misses.sum(miss => if miss.ladder == ladder and miss.rung <= rung { miss.count } else { 0 })
}

// How many a loosening is credited with on the ladders before `end`.
spec fn credited_before(misses: [Miss], rungs: [Size], end: Int) -> Int {
  misses.sum(
    miss => if miss.ladder < end and rungs.get(miss.ladder) is some(rung) and miss.rung <= rung {
      miss.count
    } else {
      0
    }
  )
}

// The totals of one rung of a ladder.
spec fn totals_of(costs: [Cost], misses: [Miss], sought: [Miss], ladder: Int, rung: Int) -> Totals {
  Totals {
    cost: costs.get(rung) else 0,
    climbed: rung,
    loosened: if rung > 0 { 1 } else { 0 },
    count: credited(misses, ladder, rung),
    has_sought: credited(sought, ladder, rung) > 0,
  }
}

// The totals of a loosening's rungs on the ladders before `end`.
spec fn totals_up_to(
  costs: [List<Cost>],
  misses: [Miss],
  sought: [Miss],
  rungs: [Size],
  end: Int,
) -> Totals {
  require 0 <= end <= rungs.size

  Totals {
    cost: range_list(0, end).sum(at => cost_at(costs, rungs, at)),
    climbed: rungs[..end].sum(),
    loosened: count_loosened(rungs[..end]),
    count: credited_before(misses, rungs, end),
    has_sought: credited_before(sought, rungs, end) > 0,
  }
}

spec fn are_best_sums(
  best: [Prospect],
  known: [Prospect],
  steps: [Prospect],
  limits: Limits,
) -> Bool {
  every step in steps {
    every each in known {
      if limits.allow(each.cost + step.cost, each.loosened + step.loosened) {
        has_as_good(best, each.totals().plus(step.totals()))
      }
    }
  }
}

proof fn totals_grow(
  costs: [List<Cost>],
  misses: [Miss],
  sought: [Miss],
  limits: Limits,
  rungs: [Size],
  ladder: Int,
) {
  require is_within(limits, costs, rungs), 0 <= ladder < costs.size

  spec next = totals_up_to(costs, misses, sought, rungs, ladder + 1)
  claim next == totals_up_to(costs, misses, sought, rungs, ladder)
    .plus(totals_of(costs[ladder], misses, sought, ladder, rungs[ladder]))
  claim limits.allow(next.cost, next.loosened)

  // These steps keep the proof short, since each caller with a claim has to find it again.
  credits_grow(misses, rungs, ladder)
  credits_grow(sought, rungs, ladder)
  prove next.cost <= total_cost(costs, rungs)
  prove next.loosened <= count_loosened(rungs)
}

proof fn credits_grow(misses: [Miss], rungs: [Size], ladder: Int) {
  require 0 <= ladder < rungs.size
  claim credited_before(misses, rungs, ladder + 1)
    == credited_before(misses, rungs, ladder) + credited(misses, ladder, rungs[ladder])
  claim credited_before(misses, rungs, ladder) >= 0 and credited(misses, ladder, rungs[ladder]) >= 0
}

proof fn sum_is_matched(
  known: [Prospect],
  steps: [Prospect],
  best: [Prospect],
  limits: Limits,
  a: Totals,
  b: Totals,
) {
  require are_best_sums(best, known, steps, limits), has_as_good(known, a), has_as_good(steps, b)
  require limits.allow(a.cost + b.cost, a.loosened + b.loosened)
  claim has_as_good(best, a.plus(b))
}
