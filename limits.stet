// How much a shopper is willing to give up.

import ./condition { Cost }

pub type Limit = Int where it >= 0

// An offer may equal a limit. One that's left out allows any amount.
pub data Limits {
  // The most that an offer may cost.
  max_cost: Limit? = none,
  // The most conditions that it may loosen. Each counts once, however far it climbs, and even if
  // its rung is free.
  max_loosened: Limit? = none,
}

// Whether the gentlest loosening that's at least as loose as both `needs` and `floor` is within the
// limits. `costs` has the cost of each rung of each ladder.
pub fn can_reach(limits: Limits, costs: [List<Cost>], needs: [Size], floor: [Size]) -> Bool {
  var cost = 0, loosened = 0
  for at, ladder in costs {
    rung = max(needs[at], floor[at])
    cost += ladder[rung]
    loosened += Int(rung > 0)
  }

  (if limits.max_cost is some(most) { cost <= most } else { true })
    and if limits.max_loosened is some(most) { loosened <= most } else { true }
}
