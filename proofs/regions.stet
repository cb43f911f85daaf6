// Why narrowing and splitting regions never loses a loosening that the search still has to find.

part of gentlest

import ../ladders {
  is_on, looser_of, total_cost, tighter_first_is_total, tighter_first_is_transitive,
  tighter_first_outlasts,
}
import ../limits { returned_can_be_reached, tighter_is_within }
import ../needs { Group, count_returned }
import ../outlook { Prospect }
import ../search { is_as_tight, is_rising }
import ../tally {
  admitted_by, candidates_count_once, demand_adds_up, has_all_returned, needing, records_in,
  returned_from,
}

spec fn Region.has(self, rungs: [Size]) -> Bool {
  is_as_tight(@floor, rungs) and is_as_tight(rungs, @ceiling)
}

// Whether each loosening that this pass has yet to find is in one of the regions.
spec fn Search.is_covered_by(self, regions: [Region]) -> Bool {
  (every region in regions { @is_stocked(region) }) and every rungs: List<Size> {
    if @is_missing(rungs) {
      any region in regions { region.has(rungs) }
    }
  }
}

// Whether the region's candidates include every group that one of its unsettled loosenings returns.
spec fn Search.is_stocked(self, region: Region) -> Bool {
  @is_well_formed(region) and every rungs: List<Size> {
    if region.has(rungs) {
      @is_settled(rungs) or has_all_returned(@groups, region.candidates, rungs)
    }
  }
}

spec fn Search.is_well_formed(self, region: Region) -> Bool {
  is_on(@efforts, region.ceiling)
    and is_as_tight(region.floor, region.ceiling)
    and is_rising(region.candidates)
    and every at in region.candidates {
      at < @groups.size and is_as_tight(@groups[at].needs, region.ceiling)
    }
}

spec fn Search.can_afford(self, at: Size, floor: [Size]) -> Bool {
  at < @groups.size and total_effort(@efforts, looser_of(@groups[at].needs, floor)) <= @budget
}

// Whether the region is `whole` with some candidates dropped.
spec fn Region.is_thinned_from(self, whole: Region) -> Bool {
  @floor == whole.floor
    and @ceiling == whole.ceiling
    and is_rising(@candidates)
    and every at in @candidates { whole.candidates.has(at) }
}

// A region can be replaced by any parts that have all of its missing loosenings.
proof fn narrowing_keeps_cover(
  before: Search,
  after: Search,
  others: [Region],
  whole: Region,
  parts: [Region],
) {
  require before.is_covered_by(others + [whole]), after.follows(before)
  require every each in parts { after.is_stocked(each) }
  require every rungs: List<Size> {
    if whole.has(rungs) and after.is_missing(rungs) {
      any each in parts { each.has(rungs) }
    }
  }

  claim after.is_covered_by(others + parts)
}

proof fn over_limits_is_settled(state: Search, whole: Region, region: Region) {
  require state.is_sound(), state.is_stocked(whole), region.is_thinned_from(whole)
  require every at in whole.candidates {
    region.candidates.has(at)
      == state.is_within_limits(looser_of(state.groups[at].needs, whole.floor))
  }

  claim state.is_stocked(region)
  claim region.candidates.size == 0 or state.is_within_limits(region.floor)

  returned_can_be_reached(state.limits, state.costs, whole.floor)
  prove every rungs: List<Size> {
    every at in whole.candidates {
      if whole.has(rungs) and is_as_tight(state.groups[at].needs, rungs) {
        state.is_settled(rungs) or region.candidates.has(at)
      }
    }
  }

  if region.candidates.first() is some(at) {
    tighter_is_within(
      state.limits,
      state.costs,
      whole.floor,
      looser_of(state.groups[at].needs, whole.floor),
    )
  }
}

proof fn unaffordable_is_settled(before: Search, after: Search, whole: Region, region: Region) {
  require before.is_sound(), before.is_stocked(whole), region.is_thinned_from(whole)
  require identical(after, Search { ..before, least_refused: after.least_refused })
  require before.least_refused is none or after.least_refused is not none
  require every at in whole.candidates {
    region.candidates.has(at) == before.can_afford(at, whole.floor)
  }

  require after.least_refused is not none
    or every at in whole.candidates { before.can_afford(at, whole.floor) }
  claim after.follows(before) and after.is_stocked(region)
  claim region.candidates.size == 0 or total_effort(after.efforts, region.floor) <= after.budget

  prove after.follows(before)
  prove every rungs: List<Size> {
    every at in whole.candidates {
      if whole.has(rungs) and is_as_tight(before.groups[at].needs, rungs) {
        after.is_settled(rungs) or region.candidates.has(at)
      }
    }
  } by {
    prove is_as_tight(looser_of(before.groups[at].needs, whole.floor), rungs)
  }

  if region.candidates.first() is some(at) {
    spec reach = looser_of(before.groups[at].needs, whole.floor)
    prove is_on(before.efforts, reach) and is_as_tight(whole.floor, reach)
  }
}

proof fn superseded_is_settled(state: Search, known: Loosening, whole: Region, region: Region) {
  require state.is_stocked(whole), region.is_thinned_from(whole), state.best.items().has(known)
  require every at in whole.candidates {
    region.candidates.has(at)
      or is_as_tight(known.rungs, looser_of(state.groups[at].needs, whole.floor))
  }

  claim state.is_stocked(region)

  prove every rungs: List<Size> {
    every at in whole.candidates {
      if whole.has(rungs) and is_as_tight(state.groups[at].needs, rungs) {
        is_as_tight(known.rungs, rungs) or region.candidates.has(at)
      }
    }
  }
}

spec fn Search.bounds(self, hope: Prospect, region: Region) -> Bool {
  every rungs: List<Size> {
    if region.has(rungs) and @is_missing(rungs) { @is_bound(hope, rungs) }
  }
}

spec fn Search.is_as_good(self, prospect: Prospect, rungs: [Size]) -> Bool {
  prospect.is_as_gentle(total_cost(@costs, rungs), rungs.sum())
    and prospect.count >= count_returned(@groups, rungs)
}

// If the worst of a full list goes before the hope, then all of them beat the whole region.
proof fn beaten_is_settled(state: Search, region: Region, hope: Prospect) {
  require state.is_sound(), state.bounds(hope, region), state.best.size == state.max_offers
  require state.best.items()[0].is_before(hope, region.floor)
  claim every rungs: List<Size> {
    if region.has(rungs) { not state.is_missing(rungs) }
  } by {
    if state.is_missing(rungs) { bound_is_beaten(state, hope, region.floor, rungs) }
  }
}

proof fn bound_is_beaten(state: Search, hope: Prospect, floor: [Size], rungs: [Size]) {
  require state.is_sound(), state.is_bound(hope, rungs), is_on(state.efforts, rungs)
  require is_as_tight(floor, rungs), state.best.size > 0
  require state.best.items()[0].is_before(hope, floor)
  claim every known in state.best.items() { state.prefers(known.rungs, rungs) }

  // These steps keep the proof short, since each caller with a claim has to find it again.
  spec worst = state.best.items()[0]
  prove state.is_measured(worst) and worst.rungs.size == floor.size
  tighter_first_outlasts(worst.rungs, floor, rungs)
  prove state.prefers(worst.rungs, rungs)
  is_an_order(state.best.items())
  prove every known in state.best.items() { state.prefers(known.rungs, rungs) } by {
    prove state.is_measured(known) and not is_gentler(worst, known)
    tighter_first_is_total(known.rungs, worst.rungs)
    prove known.rungs == worst.rungs or state.prefers(known.rungs, worst.rungs)
  }
}

// Counting just the candidates never gives too many. It's exact for an unsettled loosening in the
// region, and for anything tighter.
proof fn candidates_suffice(state: Search, region: Region, rungs: [Size], tighter: [Size]) {
  require state.is_stocked(region), region.has(rungs), is_as_tight(tighter, rungs)

  spec counted = returned_from(state.groups, region.candidates, tighter)
  claim counted <= count_returned(state.groups, tighter)
  claim state.is_settled(rungs) or counted == count_returned(state.groups, tighter)

  candidates_count_once(state.groups, region.candidates, tighter)
}

proof fn too_few_for_any(state: Search, region: Region) {
  require state.is_stocked(region), records_in(state.groups, region.candidates) < state.wanted
  claim every rungs: List<Size> {
    if region.has(rungs) { not state.is_missing(rungs) }
  } by {
    candidates_suffice(state, region, rungs, rungs)
  }
}

// If a rung admits too few candidates, then every missing loosening in the region is above it.
proof fn too_few_up_to(state: Search, region: Region, counts: [Size], ladder: Int, rung: Int) {
  require state.is_stocked(region), 0 <= ladder < region.floor.size, 0 <= rung < counts.size
  require every each, count in counts {
    count == needing(state.groups, region.candidates, ladder, each)
  }

  require counts[..rung + 1].sum() < state.wanted <= records_in(state.groups, region.candidates)
  claim rung < region.ceiling[ladder]
  claim every rungs: List<Size> {
    if region.has(rungs) and state.is_missing(rungs) { rung < rungs[ladder] }
  }

  demand_adds_up(state.groups, region.candidates, counts, ladder, rung + 1)
  prove every rungs: List<Size> {
    if region.has(rungs) and rungs[ladder] <= rung { not state.is_missing(rungs) }
  } by {
    candidates_suffice(state, region, rungs, rungs)
  }
}

proof fn none_above_ceiling(state: Search, region: Region, ladder: Int, rung: Int) {
  require state.is_well_formed(region), 0 <= ladder < region.floor.size
  claim if rung > region.ceiling[ladder] {
    needing(state.groups, region.candidates, ladder, rung) == 0
  }

  claim if rung >= region.ceiling[ladder] {
    admitted_by(state.groups, region.candidates, ladder, rung)
      == records_in(state.groups, region.candidates)
  }
}

proof fn unneeded_rung_is_loose(state: Search, region: Region, rungs: [Size], ladder: Int) {
  require state.is_stocked(region), region.has(rungs), 0 <= ladder < rungs.size, rungs[ladder] > 0
  require needing(state.groups, region.candidates, ladder, rungs[ladder]) == 0
  claim not state.is_missing(rungs)

  spec tighter = rungs.with_item_at(ladder, rungs[ladder] - 1)
  candidates_suffice(state, region, rungs, tighter)
}

proof fn nothing_tighter_has_enough(groups: [Group], tighter: [Size], rungs: [Size], wanted: Size) {
  require is_just_enough(groups, rungs, wanted), is_as_tight(tighter, rungs)
  claim tighter == rungs or count_returned(groups, tighter) < wanted
}
