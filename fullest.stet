// Finds the loosenings that return the most records within the limits, and that each show something
// new.
//
// A branch and bound does that for any ladders, but it's slow when each loosening returns a large
// share of many groups. So if there are few enough loosenings, they're all counted on a grid
// instead.

part fullest/cells, fullest/passes, proofs/fullest, proofs/leaders

import ./condition { Cost }
import ./grid { Grid }
import ./ladders { are_ladders, is_on, is_tighter_first, total_cost }
import ./limits { Limits, is_within }
import ./needs { Group, count_returned }
import ./search { is_as_tight }

type Loosening { rungs: List<Size>, cost: Int, count: Size }

pub spec fn is_task(groups: [Group], costs: [List<Cost>]) -> Bool {
  are_ladders(costs) and every group in groups { is_on(costs, group.needs) and group.count > 0 }
}

// Whether `a` is `b`, or goes before it: by most records, then lowest cost, then fewest rungs, then
// earlier ladders.
pub spec fn is_as_full(groups: [Group], costs: [List<Cost>], a: [Size], b: [Size]) -> Bool {
  gain = count_returned(groups, a) - count_returned(groups, b)
  if gain != 0 { return gain > 0 }
  saving = total_cost(costs, b) - total_cost(costs, a)
  if saving != 0 { return saving > 0 }
  if a.sum() != b.sum() { a.sum() < b.sum() } else { a == b or is_tighter_first(a, b) }
}

// Whether the group is a near miss that none of those kept returns.
pub spec fn is_unseen(group: Group, kept: [List<Size>]) -> Bool {
  (any need in group.needs { need > 0 })
    and every rungs in kept { not is_as_tight(group.needs, rungs) }
}

pub spec fn shows_new(groups: [Group], kept: [List<Size>], rungs: [Size]) -> Bool {
  any group in groups { is_as_tight(group.needs, rungs) and is_unseen(group, kept) }
}

// Whether this is the first loosening within the limits that shows something new.
pub spec fn is_next(
  groups: [Group],
  costs: [List<Cost>],
  limits: Limits,
  kept: [List<Size>],
  rungs: [Size],
) -> Bool {
  is_within(limits, costs, rungs) and shows_new(groups, kept, rungs) and every other: List<Size> {
    if is_within(limits, costs, other) and shows_new(groups, kept, other) {
      is_as_full(groups, costs, rungs, other)
    }
  }
}

pub spec fn are_kept(
  groups: [Group],
  costs: [List<Cost>],
  limits: Limits,
  kept: [List<Size>],
) -> Bool {
  every at, rungs in kept { is_next(groups, costs, limits, kept[..at], rungs) }
}

pub spec fn shows_all(
  groups: [Group],
  costs: [List<Cost>],
  limits: Limits,
  kept: [List<Size>],
) -> Bool {
  every rungs: List<Size> {
    not (is_within(limits, costs, rungs) and shows_new(groups, kept, rungs))
  }
}

// Goes down the loosenings within the limits, by most records, then lowest cost, then fewest
// rungs, then earlier ladders. Returns the rungs of the first `max_offers` that have a near miss
// which none of those already kept has. `max_cells` only affects the time and memory that this
// takes.
internal fn find(
  groups: [Group],
  costs: [List<Cost>],
  max_offers: Size,
  limits: Limits,
  max_cells: Size,
) -> List<List<Size>> {
  require needs.are_on(groups, costs)
  proved require are_ladders(costs)
  claim result.size <= max_offers and are_kept(groups, costs, limits, result)
  claim result.size == max_offers or shows_all(groups, costs, limits, result)

  match Grid.of(costs, max_cells) {
    some(grid) => find_on_grid(groups, costs, max_offers, limits, grid)
    none => find_by_passes(groups, costs, max_offers, limits)
  }
}

fn is_fuller(a: Loosening, b: Loosening) -> Bool {
  claim if a.rungs.size == b.rungs.size {
    if result { a.outranks(b) } else { b.outranks(a) }
  }

  (-a.count, a.cost, a.rungs.sum(), a.rungs[..]) < (-b.count, b.cost, b.rungs.sum(), b.rungs[..])
}

fn cost_of(costs: [List<Cost>], rungs: [Size]) -> Int {
  claim result == total_cost(costs, rungs)

  var total = 0
  for at, ladder in costs { total += ladder[rungs[at]] }
  total
}

fn near_misses(groups: [Group]) -> List<Bool> {
  claim marks_unseen(result, groups, [])

  groups.map(group => group.needs.any(need => need > 0))
}

fn mark_shown(edit is_new: List<Bool>, groups: [Group], rungs: [Size]) {
  proved require is_new.size == groups.size,
    every group in groups { group.needs.size == rungs.size }
  claim is_new.size == groups.size and every at, group in groups {
    is_new[at] == ((old is_new)[at] and not is_as_tight(group.needs, rungs))
  }

  for at, group in groups {
    if every ladder, need in group.needs { need <= rungs[ladder] } { is_new[at] = false }
  }
}
