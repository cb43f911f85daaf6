// Why the best loosening that returns a new group is the next one to keep.

part of fullest

import ../condition { Cost }
import ../grid { Grid }
import ../ladders { is_tighter_first, total_cost }
import ../limits { Limits, is_within }
import ../needs { Group, count_returned }
import ../search { is_as_tight }

// Whether this goes no later than a loosening with that count, cost and rungs.
spec fn Loosening.is_as_full(self, count: Int, cost: Int, rungs: [Size]) -> Bool {
  if @count != count { return @count > count }
  if @cost != cost { return @cost < cost }
  if @rungs.sum() != rungs.sum() { return @rungs.sum() < rungs.sum() }
  @rungs == rungs or is_tighter_first(@rungs, rungs)
}

spec fn Loosening.leads(self, groups: [Group], costs: [List<Cost>], rungs: [Size]) -> Bool {
  @is_as_full(count_returned(groups, rungs), total_cost(costs, rungs), rungs)
}

spec fn Loosening.outranks(self, other: Loosening) -> Bool {
  @is_as_full(other.count, other.cost, other.rungs)
}

proof fn lead_passes_on(groups: [Group], costs: [List<Cost>], a: Loosening, b: Loosening) {
  claim every rungs: List<Size> {
    if a.outranks(b) and b.leads(groups, costs, rungs) { a.leads(groups, costs, rungs) }
  }
}

spec fn marks_unseen(is_new: [Bool], groups: [Group], kept: [List<Size>]) -> Bool {
  is_new.size == groups.size and every at, group in groups { is_new[at] == is_unseen(group, kept) }
}

spec fn returns_new(groups: [Group], is_new: [Bool], rungs: [Size]) -> Bool {
  any at, group in groups {
    at < is_new.size and is_new[at] and is_as_tight(group.needs, rungs)
  }
}

// Whether this is the first loosening within the limits that returns a new group.
spec fn is_best(
  groups: [Group],
  costs: [List<Cost>],
  limits: Limits,
  is_new: [Bool],
  rungs: [Size],
) -> Bool {
  is_within(limits, costs, rungs)
    and returns_new(groups, is_new, rungs)
    and every other: List<Size> {
      if is_within(limits, costs, other) and returns_new(groups, is_new, other) {
        is_as_full(groups, costs, rungs, other)
      }
    }
}

spec fn none_is_new(groups: [Group], costs: [List<Cost>], limits: Limits, is_new: [Bool]) -> Bool {
  every rungs: List<Size> {
    not (is_within(limits, costs, rungs) and returns_new(groups, is_new, rungs))
  }
}

proof fn best_is_next(
  groups: [Group],
  costs: [List<Cost>],
  limits: Limits,
  is_new: [Bool],
  kept: [List<Size>],
  best: List<Size>,
) {
  require marks_unseen(is_new, groups, kept), are_kept(groups, costs, limits, kept)
  require is_best(groups, costs, limits, is_new, best)
  claim are_kept(groups, costs, limits, kept + [best])
}

spec fn counts_each(counts: [Size], grid: Grid, groups: [Group]) -> Bool {
  counts.size == grid.cell_count() and every rungs: List<Size> {
    if grid.has(rungs) {
      counts.get(grid.cell(rungs)) is some(count) and count == count_returned(groups, rungs)
    }
  }
}

spec fn is_among(cells: [Size], grid: Grid, rungs: [Size]) -> Bool {
  any cell in cells { cell == grid.cell(rungs) }
}

// If a tighter loosening had as many records, it would have the same ones, and would have gone
// first.
pub proof fn next_is_just_enough(
  groups: [Group],
  costs: [List<Cost>],
  limits: Limits,
  kept: [List<Size>],
  rungs: [Size],
  at: Int,
) {
  require is_task(groups, costs), is_next(groups, costs, limits, kept, rungs)
  require 0 <= at < rungs.size, rungs[at] > 0

  spec tighter = rungs.with_item_at(at, rungs[at] - 1)
  claim count_returned(groups, tighter) < count_returned(groups, rungs)

  tighter_is_gentler(costs, tighter, rungs)
}

// A loosening that shows nothing new only returns what any loosening does.
pub proof fn first_is_fullest(
  groups: [Group],
  costs: [List<Cost>],
  limits: Limits,
  first: [Size],
  other: List<Size>,
) {
  require is_next(groups, costs, limits, [], first), is_within(limits, costs, other)
  claim count_returned(groups, other) <= count_returned(groups, first)

  if not shows_new(groups, [], other) {
    prove every group in groups { group.returned_by(other) <= group.returned_by(first) }
  }
}
