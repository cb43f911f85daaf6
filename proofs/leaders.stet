// Why a pass finds each new group's leader, unless that's below the cutoff.

part of fullest

import ../ladders { are_ladders, is_on, is_tighter_first, tighter_first_outlasts, total_cost }
import ../limits { is_within }
import ../needs { Group, count_returned }
import ../outlook { Prospect }
import ../search { is_as_tight, is_rising }
import ../tally {
  candidates_count_once, demand_adds_up, has_all_returned, is_demand_of, records_in, returned_from,
}

spec fn Search.is_within_limits(self, rungs: [Size]) -> Bool { is_within(@limits, @costs, rungs) }

// What holds between any two steps of a pass.
spec fn Search.is_sound(self) -> Bool {
  is_task(@groups, @costs)
    and @is_new.size == @groups.size
    and @leaders.size == @groups.size
    and every at, leader in @leaders {
      if leader is some(known) {
        @is_fair(known) and is_as_tight(@groups[at].needs, known.rungs)
      }
    }
}

// Whether the loosening is within the limits, has its true cost, and isn't counted too high. That a
// leader isn't counted too low either follows once the pass has ended, as it leads its own rungs.
spec fn Search.is_fair(self, loosening: Loosening) -> Bool {
  @is_within_limits(loosening.rungs)
    and loosening.cost == total_cost(@costs, loosening.rungs)
    and loosening.count <= count_returned(@groups, loosening.rungs)
}

spec fn Search.has_task_of(self, other: Search) -> Bool {
  identical(@groups, other.groups)
    and identical(@costs, other.costs)
    and identical(@limits, other.limits)
    and identical(@is_new, other.is_new)
}

// Whether the group's leader is at least as good as this loosening.
spec fn Search.is_led(self, at: Int, rungs: [Size]) -> Bool {
  @leaders.get(at) is some(leader) and leader is some(known) and known.leads(@groups, @costs, rungs)
}

// Whether this pass has yet to find the loosening, or a better one, for some new group.
spec fn Search.is_missing(self, rungs: [Size]) -> Bool {
  @is_within_limits(rungs)
    and count_returned(@groups, rungs) >= @cutoff
    and any at, group in @groups {
      at < @is_new.size
        and @is_new[at]
        and is_as_tight(group.needs, rungs)
        and not @is_led(at, rungs)
    }
}

spec fn Search.is_finished(self) -> Bool {
  every rungs: List<Size> { not @is_missing(rungs) }
}

spec fn Search.is_in(self, region: Region, rungs: [Size]) -> Bool {
  is_as_tight(region.floor, rungs) and has_all_returned(@groups, region.candidates, rungs)
}

spec fn Search.is_well_formed(self, region: Region) -> Bool {
  is_on(@costs, region.floor)
    and is_rising(region.candidates)
    and every at in region.candidates { at < @groups.size }
}

// Whether each loosening that this pass has yet to find is in one of the regions.
spec fn Search.is_covered_by(self, regions: [Region]) -> Bool {
  (every region in regions { @is_well_formed(region) }) and every rungs: List<Size> {
    if @is_missing(rungs) {
      any region in regions { @is_in(region, rungs) }
    }
  }
}

// Whether each missing loosening in the region has at least this many records.
spec fn Search.all_need(self, region: Region, fewest: Size) -> Bool {
  every rungs: List<Size> {
    if @is_in(region, rungs) and @is_missing(rungs) { count_returned(@groups, rungs) >= fewest }
  }
}

proof fn none_has_more(state: Search, region: Region) {
  require state.is_well_formed(region)
  claim every rungs: List<Size> {
    if state.is_in(region, rungs) {
      count_returned(state.groups, rungs) <= records_in(state.groups, region.candidates)
    }
  } by {
    candidates_count_once(state.groups, region.candidates, rungs)
  }
}

// A loosening in the region has no more records than its rung on any one ladder admits.
proof fn rung_admits(
  state: Search,
  region: Region,
  demand: [List<Size>],
  rungs: [Size],
  ladder: Int,
  end: Int,
) {
  require state.is_well_formed(region), state.is_in(region, rungs)
  require is_demand_of(demand, state.groups, state.costs, region.candidates)
  require 0 <= ladder < rungs.size, rungs[ladder] < end <= demand[ladder].size
  claim count_returned(state.groups, rungs) <= demand[ladder][..end].sum()

  candidates_count_once(state.groups, region.candidates, rungs)
  demand_adds_up(state.groups, region.candidates, demand[ladder], ladder, end)
}

// Whether the loosening is in the region and within the limits, and returns a sought group.
spec fn Search.returns_sought(self, region: Region, sought: [Size], rungs: [Size]) -> Bool {
  @is_within_limits(rungs)
    and @is_in(region, rungs)
    and any at in sought { at < @groups.size and is_as_tight(@groups[at].needs, rungs) }
}

// Whether each new group that the region could give a better leader is still sought.
spec fn Search.has_all_unled(self, region: Region, sought: [Size]) -> Bool {
  every rungs: List<Size> {
    every at, group in @groups {
      if @is_within_limits(rungs)
          and @is_in(region, rungs)
          and is_as_tight(group.needs, rungs)
          and at < @is_new.size
          and @is_new[at] {
        @is_led(at, rungs) or any each in sought { each == at }
      }
    }
  }
}

// Whether the loosening does no better than the hope.
spec fn Search.is_bound(self, hope: Prospect, rungs: [Size]) -> Bool {
  hope.count > count_returned(@groups, rungs)
    or (hope.count == count_returned(@groups, rungs)
      and hope.is_as_gentle(total_cost(@costs, rungs), rungs.sum()))
}

spec fn Loosening.is_before(self, hope: Prospect, floor: [Size]) -> Bool {
  if @count != hope.count { return @count > hope.count }
  if @cost != hope.cost { return @cost < hope.cost }
  if @rungs.sum() != hope.climbed { return @rungs.sum() < hope.climbed }
  @rungs == floor or is_tighter_first(@rungs, floor)
}

proof fn sought_is_counted(state: Search, region: Region, sought: [Size], rungs: [Size]) {
  require state.is_sound(),
    state.is_well_formed(region),
    state.returns_sought(region, sought, rungs)
  claim returned_from(state.groups, region.candidates, rungs) == count_returned(state.groups, rungs)
  claim returned_from(state.groups, sought, rungs) > 0

  candidates_count_once(state.groups, region.candidates, rungs)
}

proof fn beaten_are_led(
  state: Search,
  region: Region,
  hope: Prospect,
  before: [Size],
  after: [Size],
) {
  require state.has_all_unled(region, before)
  require every rungs: List<Size> {
    if state.returns_sought(region, before, rungs) { state.is_bound(hope, rungs) }
  }

  require every at in before {
    after.has(at)
      or (state.leaders.get(at) is some(leader)
        and leader is some(known)
        and known.is_before(hope, region.floor))
  }

  claim state.has_all_unled(region, after)

  prove every rungs: List<Size> {
    every at in before {
      if state.returns_sought(region, before, rungs) { after.has(at) or state.is_led(at, rungs) }
    }
  } by {
    if state.leaders.get(at) is some(leader) and leader is some(known) {
      tighter_first_outlasts(known.rungs, region.floor, rungs)
    }
  }
}

spec fn returns_all(groups: [Group], candidates: [Size], rungs: [Size]) -> Bool {
  every at in candidates { at < groups.size and is_as_tight(groups[at].needs, rungs) }
}

spec fn Search.is_top_of(self, region: Region, top: [Size]) -> Bool {
  is_on(@costs, top)
    and is_as_tight(region.floor, top)
    and returns_all(@groups, region.candidates, top)
    and every rungs: List<Size> {
      if is_as_tight(region.floor, rungs) and returns_all(@groups, region.candidates, rungs) {
        is_as_tight(top, rungs)
      }
    }
}

proof fn all_or_fewer(groups: [Group], candidates: [Size], rungs: [Size]) {
  require (every group in groups { group.count > 0 }), every at in candidates { at < groups.size }
  claim returned_from(groups, candidates, rungs) <= records_in(groups, candidates)
  claim (returned_from(groups, candidates, rungs) == records_in(groups, candidates))
    == returns_all(groups, candidates, rungs)

  if candidates.size > 0 {
    all_or_fewer(groups, candidates[..candidates.size - 1], rungs)
  }
}

proof fn top_leads(state: Search, region: Region, top: Loosening) {
  require is_task(state.groups, state.costs),
    state.is_well_formed(region),
    state.is_top_of(region, top.rungs)
  require top.count == records_in(state.groups, region.candidates),
    top.cost == total_cost(state.costs, top.rungs)
  claim top.count <= count_returned(state.groups, top.rungs)
  claim every rungs: List<Size> {
    if state.is_within_limits(rungs) and state.is_in(region, rungs) {
      top.leads(state.groups, state.costs, rungs)
    }
  } by {
    candidates_count_once(state.groups, region.candidates, rungs)
    all_or_fewer(state.groups, region.candidates, rungs)
    tighter_is_gentler(state.costs, top.rungs, rungs)
  }

  candidates_count_once(state.groups, region.candidates, top.rungs)
}

proof fn tighter_is_gentler(costs: [List<Cost>], tighter: [Size], looser: [Size]) {
  require are_ladders(costs), is_on(costs, looser)
  claim if is_as_tight(tighter, looser) {
    total_cost(costs, tighter) <= total_cost(costs, looser)
      and (tighter == looser or tighter.sum() < looser.sum())
  }
}
