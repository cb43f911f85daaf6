// Finds each partial offer by looking at every cell of a grid that is within the limits.

part of fullest

import ../condition { Cost }
import ../grid { Grid, cells_are_distinct }
import ../ladders { total_cost }
import ../limits { Limits, can_reach, is_within }
import ../needs { Group, count_returned }
import ../tally { returned_from }

fn find_on_grid(
  groups: [Group],
  costs: [List<Cost>],
  max_offers: Size,
  limits: Limits,
  grid: Grid,
) -> List<List<Size>> {
  proved require is_task(groups, costs), grid.is_of(costs)
  claim result.size <= max_offers and are_kept(groups, costs, limits, result)
  claim result.size == max_offers or shows_all(groups, costs, limits, result)

  counts = count_on(grid, groups)
  within = cells_within(grid, costs, limits)
  var is_new = near_misses(groups), kept = List<List<Size>>()
  while kept.size < max_offers {
    cells = cells_with_new(within, grid, groups, is_new)
    best = fullest_of(cells, grid, counts, groups, costs) else break

    proof best_is_next(groups, costs, limits, is_new, kept, best.rungs)
    mark_shown(edit is_new, groups, best.rungs)
    kept.push(best.rungs)
  }

  kept
}

fn count_on(grid: Grid, groups: [Group]) -> List<Size> {
  proved require every group in groups { grid.has(group.needs) }
  claim counts_each(result, grid, groups)

  all = List.filled_by(groups.size, at => Size(at))
  grid.count_all(groups, all)
}

fn cells_within(grid: Grid, costs: [List<Cost>], limits: Limits) -> List<Size> {
  proved require grid.is_of(costs)
  claim every cell in result { cell < grid.cell_count() }
  claim every rungs: List<Size> {
    if grid.has(rungs) {
      is_among(result, grid, rungs) == is_within(limits, costs, rungs)
    }
  }

  proof cells_are_distinct(grid)
  var cells = List<Size>()
  for cell in 0..grid.cell_count() {
    invariant every each in cells { each < cell }
    invariant every rungs: List<Size> {
      if grid.has(rungs) and grid.cell(rungs) < cell {
        is_among(cells, grid, rungs) == is_within(limits, costs, rungs)
      }
    }

    here = grid.rungs_at(cell)
    if can_reach(limits, costs, here, here) { cells.push(cell) }
  }

  cells
}

// Returns those of the cells whose loosenings return a new group.
fn cells_with_new(cells: [Size], grid: Grid, groups: [Group], is_new: [Bool]) -> List<Size> {
  proved require is_new.size == groups.size,
    every group in groups { grid.has(group.needs) and group.count > 0 }
  claim every cell in result { cells.has(cell) }
  claim every rungs: List<Size> {
    if grid.has(rungs) {
      is_among(result, grid, rungs)
        == (is_among(cells, grid, rungs) and returns_new(groups, is_new, rungs))
    }
  }

  unseen = List.filled_by(groups.size, at => Size(at)).filter(at => is_new[at])
  prove every rungs: List<Size> {
    (returned_from(groups, unseen, rungs) > 0) == returns_new(groups, is_new, rungs)
  }

  counts = grid.count_all(groups, unseen)
  cells.filter(cell => counts[cell] > 0)
}

fn fullest_of(
  cells: [Size],
  grid: Grid,
  counts: [Size],
  _groups: [Group],
  costs: [List<Cost>],
) -> Loosening? {
  proved require counts_each(counts, grid, _groups),
    every cell in cells { cell < grid.cell_count() }
  claim (result is none) == cells.is_empty()
  claim if result is some(best) {
    grid.has(best.rungs) and is_among(cells, grid, best.rungs) and every rungs: List<Size> {
      if grid.has(rungs) and is_among(cells, grid, rungs) {
        is_as_full(_groups, costs, best.rungs, rungs)
      }
    }
  }

  // Later cells tend to have more records, so starting with those lets more be skipped.
  proof cells_are_distinct(grid)
  var best: Loosening? = none
  for at, cell in reverse cells {
    invariant (best is none) == (at == cells.size)
    invariant if best is some(known) {
      grid.has(known.rungs)
        and is_among(cells, grid, known.rungs)
        and known.count == count_returned(_groups, known.rungs)
        and known.cost == total_cost(costs, known.rungs)
    }

    invariant if best is some(known) {
      every rungs: List<Size> {
        every i in at..cells.size {
          if grid.has(rungs) and grid.cell(rungs) == cells[i] { known.leads(_groups, costs, rungs) }
        }
      }
    }

    if best is some(known) and counts[cell] < known.count { continue }
    rungs = grid.rungs_at(cell)
    each = Loosening { rungs, cost: cost_of(costs, rungs), count: counts[cell] }
    if best is some(known) {
      proof lead_passes_on(_groups, costs, each, known)
      if not is_fuller(each, known) { continue }
    }

    best = each
  }

  best
}
