// How much a shopper is willing to give up.

import ./condition { Cost }
import ./ladders { are_ladders, cost_at, is_on, looser_of, total_cost }
import ./search { is_as_tight }

pub type Limit = Int where it >= 0

// An offer may equal a limit. One that's left out allows any amount.
pub data Limits {
  // The most that an offer may cost.
  max_cost: Limit? = none,
  // The most conditions that it may loosen. Each counts once, however far it climbs, and even if
  // its rung is free.
  max_loosened: Limit? = none,
}

pub spec fn Limits.allow(self, cost: Int, loosened: Int) -> Bool {
  (if @max_cost is some(most) { cost <= most })
    and if @max_loosened is some(most) { loosened <= most }
}

pub spec fn count_loosened(rungs: [Size]) -> Int { rungs.count(rung => rung > 0) }

pub spec fn is_within(limits: Limits, costs: [List<Cost>], rungs: [Size]) -> Bool {
  is_on(costs, rungs) and limits.allow(total_cost(costs, rungs), count_loosened(rungs))
}

// Whether the gentlest loosening that's at least as loose as both `needs` and `floor` is within the
// limits. `costs` has the cost of each rung of each ladder.
pub fn can_reach(limits: Limits, costs: [List<Cost>], needs: [Size], floor: [Size]) -> Bool {
  claim if needs.size == costs.size { result == is_within(limits, costs, looser_of(needs, floor)) }

  spec reach = looser_of(needs, floor)
  var cost = 0, loosened = 0
  for at, ladder in costs {
    invariant cost == range_list(0, at).sum(i => cost_at(costs, reach, i))
    invariant at <= reach.size and every i in 0..at { reach[i] < costs[i].size }
    invariant loosened == count_loosened(reach[..at])

    rung = max(needs[at], floor[at])
    cost += ladder[rung]
    loosened += Int(rung > 0)
  }

  (if limits.max_cost is some(most) { cost <= most } else { true })
    and if limits.max_loosened is some(most) { loosened <= most } else { true }
}

// Tightening a loosening never takes it over a limit.
pub proof fn tighter_is_within(
  limits: Limits,
  costs: [List<Cost>],
  tighter: [Size],
  looser: [Size],
) {
  require are_ladders(costs)
  claim if is_within(limits, costs, looser) and is_as_tight(tighter, looser) {
    is_within(limits, costs, tighter)
  }
}

// If a loosening is within the limits, then each group that it returns can be reached from any
// floor below it.
pub proof fn returned_can_be_reached(limits: Limits, costs: [List<Cost>], floor: [Size]) {
  require are_ladders(costs)
  claim every rungs: List<Size> {
    every needs: List<Size> {
      if is_within(limits, costs, rungs)
          and is_as_tight(floor, rungs)
          and is_as_tight(needs, rungs) {
        is_within(limits, costs, looser_of(needs, floor))
      }
    }
  } by {
    tighter_is_within(limits, costs, looser_of(needs, floor), rungs)
  }
}
