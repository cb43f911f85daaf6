// What's known of the heap of the best loosenings so far.

part of gentlest

import ../ladders { are_ladders, is_on, is_tighter_first, tighter_first_is_transitive }
import ../limits { is_within }
import ../needs { count_returned }
import ../outlook { Prospect }
import ../search { is_as_tight }

spec fn is_shortlist(best: [Loosening], max_offers: Size) -> Bool {
  best.size <= max_offers and is_heap(best, is_harsher) and best.all_distinct(each => each.rungs)
}

// Whether `best` is what's left of `before` and one more, once any surplus is dropped.
spec fn are_best_of(
  best: [Loosening],
  before: [Loosening],
  added: Loosening,
  max_offers: Size,
) -> Bool {
  best.size == min(before.size + 1, max_offers)
    and (every kept in best { kept == added or before.has(kept) })
    and is_kept_or_beaten(added, best, max_offers)
    and (every known in before { is_kept_or_beaten(known, best, max_offers) })
    and if before.size == max_offers and best.has(added) {
      any known in before { is_gentler(added, known) }
    }
}

spec fn is_kept_or_beaten(loosening: Loosening, best: [Loosening], max_offers: Size) -> Bool {
  best.has(loosening)
    or (best.size == max_offers and every kept in best { is_gentler(kept, loosening) })
}

proof fn is_an_order(loosenings: [Loosening]) {
  claim is_strict_weak_order(loosenings, is_gentler)
  claim is_strict_weak_order(loosenings, is_harsher)
}

proof fn top_is_worst(best: [Loosening]) {
  require is_heap(best, is_harsher)
  claim every at in 0..best.size { best[at].effort <= best[0].effort }
}

// What holds between any two steps of a search.
spec fn Search.is_sound(self) -> Bool {
  @wanted > 0
    and @max_offers > 0
    and @budget >= 0
    and (every ladder in @efforts {
      ladder.size > 0 and every effort in ladder { effort >= 0 }
    })
    and grows_with_rungs(@efforts)
    and adds_up(@efforts, @costs)
    and are_ladders(@costs)
    and @costs.size == @efforts.size
    and (every at, ladder in @efforts { ladder.size == @costs[at].size })
    and (every group in @groups { is_on(@efforts, group.needs) })
    and is_shortlist(@best.items(), @max_offers)
    and every known in @best.items() { @is_measured(known) and known.effort <= @budget }
}

spec fn Search.is_within_limits(self, rungs: [Size]) -> Bool { is_within(@limits, @costs, rungs) }

// Whether the loosening is within the limits and just enough, and has its true effort and count.
spec fn Search.is_measured(self, loosening: Loosening) -> Bool {
  is_on(@efforts, loosening.rungs)
    and @is_within_limits(loosening.rungs)
    and is_just_enough(@groups, loosening.rungs, @wanted)
    and loosening.effort == total_effort(@efforts, loosening.rungs)
    and loosening.count == count_returned(@groups, loosening.rungs)
}

spec fn Search.has_task_of(self, other: Search) -> Bool {
  identical(@groups, other.groups)
    and identical(@costs, other.costs)
    and identical(@limits, other.limits)
    and identical(@efforts, other.efforts)
    and @wanted == other.wanted
    and @max_offers == other.max_offers
}

// Whether this is a later state of the same pass.
spec fn Search.follows(self, before: Search) -> Bool {
  @has_task_of(before) and every rungs: List<Size> {
    if is_on(@efforts, rungs) and before.is_settled(rungs) { @is_settled(rungs) }
  }
}

// Whether this pass has no more need to look at the loosening.
spec fn Search.is_settled(self, rungs: [Size]) -> Bool {
  opaque
  not @is_within_limits(rungs)
    or @is_superseded(rungs)
    or @is_beaten(rungs)
    or (total_effort(@efforts, rungs) > @budget and @least_refused is not none)
}

spec fn Search.is_superseded(self, rungs: [Size]) -> Bool {
  any known in @best.items() { is_as_tight(known.rungs, rungs) }
}

spec fn Search.is_beaten(self, rungs: [Size]) -> Bool {
  @best.size == @max_offers and every known in @best.items() { @prefers(known.rungs, rungs) }
}

spec fn Search.prefers(self, a: [Size], b: [Size]) -> Bool {
  total_effort(@efforts, a) < total_effort(@efforts, b)
    or (total_effort(@efforts, a) == total_effort(@efforts, b) and wins_tie(@groups, a, b))
}

// Whether this pass has yet to find the loosening.
spec fn Search.is_missing(self, rungs: [Size]) -> Bool {
  is_on(@efforts, rungs) and is_just_enough(@groups, rungs, @wanted) and not @is_settled(rungs)
}

spec fn hoped_effort(hope: Prospect) -> Int { hope.cost * effort_per_cost + hope.climbed }

// Whether the loosening does no better than the hope.
spec fn Search.is_bound(self, hope: Prospect, rungs: [Size]) -> Bool {
  hoped_effort(hope) < total_effort(@efforts, rungs)
    or (hoped_effort(hope) == total_effort(@efforts, rungs)
      and hope.count >= count_returned(@groups, rungs))
}

spec fn Loosening.is_before(self, hope: Prospect, floor: [Size]) -> Bool {
  if @effort != hoped_effort(hope) { return @effort < hoped_effort(hope) }
  if @count != hope.count { return @count > hope.count }
  is_tighter_first(@rungs, floor)
}

spec fn Search.may_add(self, added: Loosening) -> Bool {
  is_on(@efforts, added.rungs)
    and @is_within_limits(added.rungs)
    and not @is_superseded(added.rungs)
    and added.effort == total_effort(@efforts, added.rungs)
    and added.effort <= @budget
    and added.count <= count_returned(@groups, added.rungs)
    and (@is_measured(added) or @is_beaten(added.rungs))
}

proof fn adding_settles(before: Search, after: Search, added: Loosening) {
  require before.is_sound(), before.may_add(added), after.has_task_of(before)
  require are_best_of(after.best.items(), before.best.items(), added, before.max_offers)
  require after.budget <= before.budget, after.least_refused == before.least_refused
  claim every kept in after.best.items() { after.is_measured(kept) }
  claim after.follows(before) and after.is_settled(added.rungs)

  prove every kept in after.best.items() { after.is_measured(kept) }
  prove every rungs: List<Size> {
    every known in before.best.items() {
      if before.prefers(added.rungs, known.rungs) and before.prefers(known.rungs, rungs) {
        before.prefers(added.rungs, rungs)
      }
    }
  } by {
    tighter_first_is_transitive(added.rungs, known.rungs, rungs)
  }

  prove every rungs: List<Size> {
    if before.is_beaten(rungs) { after.is_beaten(rungs) }
  }

  prove every rungs: List<Size> {
    every known in before.best.items() {
      if is_on(before.efforts, rungs) and is_as_tight(known.rungs, rungs) {
        after.is_superseded(rungs) or after.is_beaten(rungs)
      }
    }
  }
}

// Once the passes end, each loosening that's within the limits and just enough is either among the
// best, or beaten by them all.
proof fn nothing_is_missed(state: Search) {
  require state.is_sound(), state.is_covered_by([])
  require state.best.size == state.max_offers or state.least_refused is none
  claim every rungs: List<Size> {
    if state.is_within_limits(rungs) and is_just_enough(state.groups, rungs, state.wanted) {
      state.is_beaten(rungs) or any known in state.best.items() { known.rungs == rungs }
    }
  } by {
    prove every known in state.best.items() {
      if is_as_tight(known.rungs, rungs) { known.rungs == rungs }
    }
  }
}
