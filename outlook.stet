// Works out the best that the loosenings above a floor could do, without trying them.
//
// It acts as if each record only needed the first ladder that keeps it out. What each ladder adds
// is then independent of the others, so they can be combined one at a time, as in a knapsack
// problem. That never counts too few records, and it's exact where each fails just one condition.
// That's where loosenings tie by the million, and a search's other ways to rule them out don't
// help.

part proofs/outlook

import ./condition { Cost }
import ./ladders { are_ladders, is_on, total_cost }
import ./limits { Limits, is_within }
import ./needs { Group }
import ./search { is_as_tight }
import ./tally { returned_from }

// What some rungs would cost, and the most that they could return.
pub data Prospect {
  cost: Int = 0,
  climbed: Size = 0,
  // This stays 0 if there's no limit on it, so that more prospects can stand in for others.
  loosened: Size = 0,
  count: Size = 0,
  // Whether they could return one of the groups that are sought.
  has_sought: Bool = false,
} where climbed < 1 << 56  // No memory could hold more rungs.

// Some records, and the rung that they need on the one ladder that they're credited to.
type Miss { ladder: Size, rung: Size, count: Size }

// Whether the prospect has a lower cost than the loosening, or the same cost and no more rungs.
pub spec fn Prospect.is_as_gentle(self, cost: Int, climbed: Int) -> Bool {
  @cost < cost or (@cost == cost and @climbed <= climbed)
}

// These four only affect speed, and come from timing bench/main.stet and test/ties.stet.

// Prospects are too hopeful to be of use if the average record misses more ladders than this.
const max_mean_misses = 1.0625

// Splitting is quick enough if only this many ladders may be loosened.
const few_loosened = 2

// So it is if the rungs that the candidates need only have this many combinations.
const few_combinations = 4000.0

// A pass has proved slow once it has looked at this many needs for each pair of steps.
const slow_work_per_pair = 200.0

// Whether it looks quicker to find a region's prospects than to go on splitting it. The floor
// doesn't return `not_returned` of the candidates' records, and `kept_out` has how many of those
// each ladder keeps out. `work` is how many needs the pass has looked at so far.
pub fn is_worthwhile(
  limits: Limits,
  floor: [Size],
  demand: [List<Size>],
  kept_out: [Size],
  not_returned: Int,
  work: Int,
) -> Bool {
  if F64(kept_out.sum()) > max_mean_misses * F64(not_returned) { return false }
  if limits.max_loosened is some(most) and most <= few_loosened { return false }

  var steps = 0.0, combinations = 1.0
  for ladder, counts in demand {
    needed = F64(counts[floor[ladder] + 1..].count(count => count > 0))
    steps += needed
    combinations *= needed + 1.0
  }

  // Finding them takes about as long as trying every pair of steps, so there have to be more
  // combinations than that. Even then a pass may end at once, so this waits until it's slow.
  pairs = steps * steps
  combinations > max(pairs, few_combinations) and F64(work) > slow_work_per_pair * pairs
}

// Returns prospects such that each loosening from the floor up, within the limits, has one
// that's at least as good. Only the candidates are counted.
internal fn prospects(
  groups: [Group],
  costs: [List<Cost>],
  limits: Limits,
  floor: [Size],
  candidates: [Size],
  sought: [Size] = [],
) -> List<Prospect> {
  proved require are_ladders(costs), floor.size == costs.size
  claim every rungs: List<Size> {
    if is_within(limits, costs, rungs) and is_as_tight(floor, rungs) {
      any each in result {
        each.is_as_gentle(total_cost(costs, rungs), rungs.sum())
          and each.count >= returned_from(groups, candidates, rungs)
          and (each.has_sought or returned_from(groups, sought, rungs) == 0)
      }
    }
  }

  misses = misses_of(groups, candidates, floor)
  sought_misses = misses_of(groups, sought, floor)
  var all: List<Prospect> = [Prospect {}]
  for ladder, rung_costs in costs {
    invariant every rungs: List<Size> {
      if is_within(limits, costs, rungs) and is_as_tight(floor, rungs) {
        has_as_good(all, totals_up_to(costs, misses, sought_misses, rungs, ladder))
      }
    }

    steps = steps_of(rung_costs, ladder, floor[ladder], misses, sought_misses, limits)
    spec before = all
    all = combine(all, steps, limits)
    prove every rungs: List<Size> {
      if is_within(limits, costs, rungs) and is_as_tight(floor, rungs) {
        has_as_good(all, totals_up_to(costs, misses, sought_misses, rungs, ladder + 1))
      }
    } by {
      totals_grow(costs, misses, sought_misses, limits, rungs, ladder)
      sum_is_matched(
        before,
        steps,
        all,
        limits,
        totals_up_to(costs, misses, sought_misses, rungs, ladder),
        totals_of(rung_costs, misses, sought_misses, ladder, rungs[ladder]),
      )
    }
  }

  all
}

fn misses_of(groups: [Group], candidates: [Size], floor: [Size]) -> List<Miss> {
  claim every rungs: List<Size> {
    returned_from(groups, candidates, rungs) <= credited_before(result, rungs, rungs.size)
  }

  candidates.map(at => miss_of(groups[at], floor))
}

fn miss_of(group: Group, floor: [Size]) -> Miss {
  claim group.needs.get(result.ladder) == result.rung and result.count == group.count

  for ladder, rung in group.needs {
    if rung > floor[ladder] { return Miss { ladder, rung, count: group.count } }
  }

  // The floor returns this group, so any ladder will do.
  Miss { ladder: 0, rung: group.needs[0], count: group.count }
}

// Returns a prospect for the rung `start` of one ladder, and for each later one that adds a record.
fn steps_of(
  costs: [Cost],
  ladder: Size,
  start: Size,
  misses: [Miss],
  sought: [Miss],
  limits: Limits,
) -> List<Prospect> {
  proved require are_rising(costs)
  claim every rung in start..costs.size {
    has_as_good(result, totals_of(costs, misses, sought, ladder, rung))
  }

  counts = credits_on(misses, ladder, costs.size)
  sought_counts = credits_on(sought, ladder, costs.size)
  var steps = List<Prospect>()
  for rung in start..costs.size {
    // A rung that adds nothing is no better than the one before it.
    invariant every tighter in start..rung {
      has_as_good(steps, totals_of(costs, misses, sought, ladder, tighter))
    }

    if rung > start
        and counts[rung] == counts[rung - 1]
        and sought_counts[rung] == sought_counts[rung - 1] {
      continue
    }

    steps.push(Prospect {
      cost: costs[rung],
      climbed: rung,
      loosened: Size(rung > 0 and limits.max_loosened is not none),
      count: counts[rung],
      has_sought: sought_counts[rung] > 0,
    })
  }

  steps
}

// Returns how many of the records that are credited to the ladder each of its rungs admits.
fn credits_on(misses: [Miss], ladder: Size, rungs: Size) -> List<Size> {
  claim result.size == rungs
  claim every rung, count in result { count == credited(misses, ladder, rung) }

  var counts = List.filled(rungs, Size(0))
  for miss in misses {
    if miss.ladder == ladder { counts[miss.rung] += miss.count }
  }

  var admitted: Size = 0
  for rung in 0..rungs {
    invariant counts.size == rungs and admitted == credited(misses, ladder, rung - 1)
    invariant every at, count in counts {
      count
        == if at < rung { credited(misses, ladder, at) } else { credited_just(misses, ladder, at) }
    }

    admitted += counts[rung]
    counts[rung] = admitted
  }

  counts
}

// Adds each step to each prospect, and keeps the best of the sums that are within the limits.
fn combine(known: [Prospect], steps: [Prospect], limits: Limits) -> List<Prospect> {
  claim are_best_sums(result, known, steps, limits)

  var best = List<Prospect>()
  for done, step in steps {
    invariant are_best_sums(best, known, steps[..done], limits)

    sums = known.map(each => each.plus(step)).filter(each => each.is_within(limits))
    best = merge(best, sums)
  }

  best
}

fn Prospect.plus(self, other: Prospect) -> Prospect {
  Prospect {
    cost: @cost + other.cost,
    climbed: @climbed + other.climbed,
    loosened: @loosened + other.loosened,
    count: @count + other.count,
    has_sought: @has_sought or other.has_sought,
  }
}

fn Prospect.is_within(self, limits: Limits) -> Bool {
  @cost <= (limits.max_cost else @cost) and @loosened <= (limits.max_loosened else @loosened)
}

// Merges two lists that are gentlest first, and leaves out each prospect that the last one of its
// kind can stand in for.
fn merge(a: [Prospect], b: [Prospect]) -> List<Prospect> {
  claim every each in a { has_as_good(result, each.totals()) }
  claim every each in b { has_as_good(result, each.totals()) }

  var merged = List<Prospect>(), last_of_kind = List<Size>(), in_a: Size = 0, in_b: Size = 0
  merged.reserve(a.size + b.size)
  while in_a < a.size or in_b < b.size {
    invariant in_a <= a.size and every at in 0..in_a { has_as_good(merged, a[at].totals()) }
    invariant in_b <= b.size and every at in 0..in_b { has_as_good(merged, b[at].totals()) }

    is_from_a = in_b == b.size or (in_a < a.size and a[in_a].rank() <= b[in_b].rank())
    next = if is_from_a { a[in_a] } else { b[in_b] }
    if is_from_a { in_a += 1 } else { in_b += 1 }

    kind = 2 * next.loosened + Int(next.has_sought)
    if kind >= last_of_kind.size { last_of_kind.grow_to(kind + 1, 0) }
    if merged.get(last_of_kind[kind]) is some(last) and last.stands_in_for(next) { continue }
    last_of_kind[kind] = merged.size
    merged.push(next)
  }

  merged
}

// Prospects go by cost, then fewest rungs, then most records.
pub fn Prospect.rank(self) -> (Int, Size, Int) { (@cost, @climbed, -@count) }

fn Prospect.stands_in_for(self, other: Prospect) -> Bool {
  claim result == @is_as_good(other.totals())

  (@cost, @climbed) <= (other.cost, other.climbed)
    and @loosened <= other.loosened
    and @count >= other.count
    and (@has_sought or not other.has_sought)
}
