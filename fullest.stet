// Finds the loosenings that return the most records within the limits, and that each show something
// new.
//
// A group's leader is the first loosening, in the order of partial offers, that returns it. Going
// down that order keeps just the leaders of near misses, so one branch and bound finds many offers.
// A pass only looks for leaders that are within some slack of the fullest. The slack starts at
// nothing, and grows until enough have been found.
//
// That's slow when each loosening returns a large share of many groups. So if there are few enough
// loosenings, they're all counted on a grid instead.

import ./condition { Cost }
import ./grid { Grid }
import ./limits { Limits, can_reach }
import ./needs { Group }
import ./tally { demand_of, first_with_enough }

type Loosening { rungs: List<Size>, cost: Int, count: Size }

// The loosenings that are at least as loose as `floor`, and only return groups in `candidates`.
type Region { floor: List<Size>, candidates: List<Size> }

type Search {
  groups: [Group],
  costs: [List<Cost>],
  allowance: Limits,
  // Whether each group is a near miss that no offer has shown yet.
  is_new: List<Bool>,
  // The best loosening so far that returns each new group.
  leaders: List<Frozen<Loosening>?> = [],
  slack: Size = 0,
  // This pass ignores loosenings that have fewer records than this.
  cutoff: Size = 0,
}

// Goes down the loosenings within the allowance, by most records, then lowest cost, then fewest
// rungs, then earlier ladders. Returns the rungs of the first `limit` that have a near miss which
// none of those already kept has. `max_cells` only affects the time and memory that this takes.
pub fn find(
  groups: [Group],
  costs: [List<Cost>],
  limit: Size,
  allowance: Limits,
  max_cells: Size,
) -> List<List<Size>> {
  match Grid.of(costs, max_cells) {
    some(grid) => find_on_grid(groups, costs, limit, allowance, grid)
    none => find_by_passes(groups, costs, limit, allowance)
  }
}

fn is_fuller(a: Loosening, b: Loosening) -> Bool {
  (-a.count, a.cost, a.rungs.sum(), a.rungs[..]) < (-b.count, b.cost, b.rungs.sum(), b.rungs[..])
}

fn cost_of(costs: [List<Cost>], rungs: [Size]) -> Int {
  var total = 0
  for at, ladder in costs { total += ladder[rungs[at]] }
  total
}

fn near_misses(groups: [Group]) -> List<Bool> {
  groups.map(group => group.needs.any(need => need > 0))
}

fn mark_shown(edit is_new: List<Bool>, groups: [Group], rungs: [Size]) {
  for at, group in groups {
    if every ladder, need in group.needs { need <= rungs[ladder] } { is_new[at] = false }
  }
}

fn find_on_grid(
  groups: [Group],
  costs: [List<Cost>],
  limit: Size,
  allowance: Limits,
  grid: Grid,
) -> List<List<Size>> {
  all = List.filled_by(groups.size, at => Size(at))
  counts = grid.count_all(groups, all)
  allowed = List.filled_by(grid.cell_count(), cell => Size(cell)).filter(cell => {
    rungs = grid.rungs_at(cell)
    can_reach(allowance, costs, rungs, rungs)
  })

  var is_new = near_misses(groups), kept = List<List<Size>>()
  while kept.size < limit {
    new_counts = grid.count_all(groups, all.filter(at => is_new[at]))
    best = fullest_of(allowed.filter(cell => new_counts[cell] > 0), grid, counts, costs) else break
    mark_shown(edit is_new, groups, best.rungs)
    kept.push(best.rungs)
  }

  kept
}

fn fullest_of(cells: [Size], grid: Grid, counts: [Size], costs: [List<Cost>]) -> Loosening? {
  var best: Loosening? = none
  for cell in reverse cells {
    if best is some(known) and counts[cell] < known.count { continue }
    rungs = grid.rungs_at(cell)
    each = Loosening { rungs, cost: cost_of(costs, rungs), count: counts[cell] }
    if best is some(known) and not is_fuller(each, known) { continue }
    best = each
  }

  best
}

fn find_by_passes(
  groups: [Group],
  costs: [List<Cost>],
  limit: Size,
  allowance: Limits,
) -> List<List<Size>> {
  var state = Search { groups, costs, allowance, is_new: near_misses(groups) }
  var kept = List<List<Size>>()
  state.run_pass()
  while kept.size < limit {
    if state.best_leader() is some(best) {
      mark_shown(edit state.is_new, groups, best.rungs)
      kept.push(best.rungs)
    } else if state.cutoff > 0 {
      state.slack = state.slack * 2 + 1
      state.run_pass()
    } else {
      break
    }
  }

  kept
}

// Returns the best leader of a new group, unless it's below the cutoff, where a better one may have
// been ignored.
fn Search.best_leader(self) -> Frozen<Loosening>? {
  var best: Frozen<Loosening>? = none
  for at, leader in @leaders {
    if @is_new[at] and leader is some(each) and each.count >= @cutoff {
      if best is some(known) and not is_fuller(each, known) { continue }
      best = each
    }
  }

  best
}

// Finds each new group's leader, if that has as many records as the cutoff that this pass ends on.
fn Search.run_pass(edit self) {
  @leaders = @groups.map(_ => none)
  @cutoff = 0
  var pending: List<Region> = [
    Region {
      floor: List.filled(@costs.size, 0),
      candidates: List.filled_by(@groups.size, at => at),
    },
  ]

  while pending.pop() is some(region) { @explore(region, edit pending) }
}

// Rules a region out, takes its best loosening, or adds smaller regions to `pending`.
fn Search.explore(edit self, take region: Region, edit pending: List<Region>) {
  @drop_disallowed(edit region)
  most = Size(region.candidates.sum(at => @groups[at].count))
  wanted = @fewest_to_lead(region) else return
  if most < wanted { return }

  // This climbs past the rungs that would leave too few records whatever the other ladders did.
  demand = demand_of(@groups, @costs, region.candidates)
  floor = List.filled_by(demand.size, at => first_with_enough(demand[at], region.floor[at], wanted))
  if floor != region.floor {
    region.floor = floor
    pending.push(region)
    return
  }

  // If the candidates can all be returned at once, then nothing else in the region is as good.
  top = @top_of(region)
  if can_reach(@allowance, @costs, top, floor) {
    @nominate(region, Loosening { rungs: top, cost: cost_of(@costs, top), count: most })
    return
  }

  // The part that climbs is explored first, since it tends to raise the cutoff sooner.
  stays = @split(edit region, demand, most)
  pending.push(stays)
  pending.push(region)
}

// Drops the groups that no loosening in the region can return within the allowance.
fn Search.drop_disallowed(self, edit region: Region) {
  floor = copy region.floor
  region.candidates.retain(at => can_reach(@allowance, @costs, @groups[at].needs, floor))
}

// Returns the fewest records with which a loosening in the region could become a leader, or none if
// the region has nothing new.
fn Search.fewest_to_lead(self, region: Region) -> Size? {
  var fewest: Size? = none
  for at in region.candidates {
    if not @is_new[at] { continue }
    needed = max(@leaders[at]?.count else 0, @cutoff)
    fewest = min(needed, fewest else needed)
  }

  fewest
}

// Returns the region's tightest loosening that returns all of its candidates.
fn Search.top_of(self, region: Region) -> List<Size> {
  var top = copy region.floor
  for at in region.candidates {
    for ladder, need in @groups[at].needs { top[ladder] = max(top[ladder], need) }
  }

  top
}

// Makes the loosening, which returns all of the region's candidates, the leader of each that has no
// better one.
fn Search.nominate(edit self, region: Region, take loosening: Loosening) {
  @cutoff = Size(max(@cutoff, loosening.count - @slack))
  nominee = Frozen.of(loosening)
  for at in region.candidates {
    if @leaders[at] is some(known) and not is_fuller(nominee, known) { continue }
    @leaders[at] = nominee
  }
}

// Splits on the ladder that keeps the most records out, at the rung that lets half of those in. The
// region climbs to that rung, and the part that stays below it is returned.
fn Search.split(self, edit region: Region, demand: [List<Size>], most: Size) -> Region {
  kept_out = List.filled_by(demand.size, at => demand[at][region.floor[at] + 1..].sum())
  ladder = kept_out.find_max_by(count => count) else panic("only a ladder can keep a record out")
  rung = first_with_enough(demand[ladder], region.floor[ladder], Size(most - kept_out[ladder] / 2))
  stays = Region {
    floor: region.floor,
    candidates: region.candidates.filter(at => @groups[at].needs[ladder] < rung),
  }

  region.floor[ladder] = rung
  stays
}
