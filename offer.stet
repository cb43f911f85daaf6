// Turns a loosening into an offer, by running the search that it stands for.

import ./condition { Condition, Cost }
import ./limits { Limits, count_loosened }
import ./search { count_passing, is_allowed, passes, strictest }

// One thing to give up: the condition at this position goes from the label `asked` to `offered`.
pub data Concession { condition: Size, name: Text, asked: Text, offered: Text, cost: Cost }

// A new field would break each caller that takes an offer apart with a pattern.
pub data Offer {
  // The rung of every condition, in their order. It's 0 for those that stay as they were.
  rungs: List<Size>,
  // What to give up, in the order of the conditions, and the sum of its costs.
  concessions: List<Concession>,
  cost: Int,
  // How many records the loosened search returns, including those that were already found.
  count: Size,
  // The positions of the records that it adds, in order.
  near_misses: List<Size>,
}

// Returns the near misses that are among these positions, in the order of the records.
pub fn Offer.featured_near_misses(self, featured: [Size]) -> List<Size> {
  claim result == @near_misses.filter(at => featured.has(at))

  if featured.is_empty() { return [] }
  last = @near_misses.max() else return []
  var is_featured = List.filled(last + 1, false)
  for done, at in featured {
    invariant every position, mark in is_featured { mark == featured[..done].has(position) }

    if at <= last { is_featured[at] = true }
  }

  @near_misses.filter(at => is_featured[at])
}

pub fn describe<R>(records: [R], conditions: [Condition<R>], rungs: [Size]) -> Offer {
  require is_allowed(conditions, rungs)
  claim result.rungs == rungs
  claim result.count == count_passing(records, conditions, rungs)
  claim lists_near_misses(result, records, conditions)
  claim lists_concessions(result.concessions, conditions, rungs)
  claim result.concessions.size == count_loosened(rungs)
  claim result.cost == cost_of(conditions, rungs)
  claim result.cost == result.concessions.sum(concession => Int(concession.cost))

  found = search.positions(records, conditions, rungs)
  asked = strictest(conditions)
  concessions = concessions_of(conditions, rungs)
  Offer {
    rungs,
    concessions,
    cost: concessions.sum(concession => Int(concession.cost)),
    count: found.size,
    near_misses: found.filter(at => not search.accepts(records[at], conditions, asked)),
  }
}

fn concessions_of<R>(conditions: [Condition<R>], rungs: [Size]) -> List<Concession> {
  require is_allowed(conditions, rungs)
  claim lists_concessions(result, conditions, rungs)
  claim result.size == count_loosened(rungs)
  claim result.sum(concession => Int(concession.cost)) == cost_of(conditions, rungs)

  var concessions = List<Concession>()
  for at, condition in conditions {
    if rungs[at] == 0 { continue }
    offered = condition.rungs[rungs[at]]
    concessions.push(Concession {
      condition: at,
      name: condition.name,
      asked: condition.rungs[0].label,
      offered: offered.label,
      cost: offered.cost,
    })
  }

  concessions
}

// Whether the offer has the right count and near misses, and says just what it gives up and costs.
pub spec fn is_true<R>(offer: Offer, records: [R], conditions: [Condition<R>]) -> Bool {
  offer.count == count_passing(records, conditions, offer.rungs)
    and lists_near_misses(offer, records, conditions)
    and lists_concessions(offer.concessions, conditions, offer.rungs)
    and offer.concessions.size == count_loosened(offer.rungs)
    and offer.cost == cost_of(conditions, offer.rungs)
    and offer.cost == offer.concessions.sum(concession => Int(concession.cost))
}

// Whether the loosening is allowed, and neither costs nor loosens more than the limits do.
pub spec fn is_within<R>(limits: Limits, conditions: [Condition<R>], rungs: [Size]) -> Bool {
  is_allowed(conditions, rungs) and limits.allow(cost_of(conditions, rungs), count_loosened(rungs))
}

// There's one concession for each condition that's loosened, in their order, and no other.
pub spec fn lists_concessions<R>(
  concessions: [Concession],
  conditions: [Condition<R>],
  rungs: [Size],
) -> Bool {
  (every each in concessions { is_given_up(each, conditions, rungs) })
    and (every i in 1..concessions.size { concessions[i - 1].condition < concessions[i].condition })
    and every at, rung in rungs {
      rung == 0 or any each in concessions { each.condition == at }
    }
}

// The concession has the name of a loosened condition, the label of its first rung, and the label
// and cost of the rung that it's loosened to.
spec fn is_given_up<R>(concession: Concession, conditions: [Condition<R>], rungs: [Size]) -> Bool {
  conditions.get(concession.condition) is some(condition)
    and rungs.get(concession.condition) is some(rung)
    and rung > 0
    and condition.rungs.get(rung) is some(offered)
    and concession.name == condition.name
    and concession.asked == condition.rungs[0].label
    and concession.offered == offered.label
    and concession.cost == offered.cost
}

// What a loosening costs: the exact sum over the rungs that it ends on.
pub spec fn cost_of<R>(conditions: [Condition<R>], rungs: [Size]) -> Int {
  range_list(0, conditions.size).sum(at => cost_at(conditions, rungs, at))
}

pub spec fn cost_at<R>(conditions: [Condition<R>], rungs: [Size], at: Int) -> Int {
  if conditions.get(at) is some(condition)
      and rungs.get(at) is some(rung)
      and condition.rungs.get(rung) is some(version) {
    version.cost
  } else {
    0
  }
}

// The near misses are just the records that the offer returns and the original search doesn't, each
// once and in order.
pub spec fn lists_near_misses<R>(offer: Offer, records: [R], conditions: [Condition<R>]) -> Bool {
  search.is_rising(offer.near_misses)
    and (every at in offer.near_misses { at < records.size })
    and every at, record in records {
      offer.near_misses.has(at)
        == (passes(record, conditions, offer.rungs) and not search.is_exact(record, conditions))
    }
}

// Whether each offer has a near miss that none before it has.
pub spec fn each_adds_a_near_miss(offers: [Offer]) -> Bool {
  every at, each in offers {
    any position in each.near_misses {
      every earlier in 0..at { not offers[earlier].near_misses.has(position) }
    }
  }
}

// Whether the search has enough records, and wouldn't if any one condition went back a rung.
pub spec fn is_just_enough<R>(
  records: [R],
  conditions: [Condition<R>],
  rungs: [Size],
  wanted: Size,
) -> Bool {
  count_passing(records, conditions, rungs) >= wanted and every at, rung in rungs {
    rung == 0 or count_passing(records, conditions, rungs.with_item_at(at, rung - 1)) < wanted
  }
}
