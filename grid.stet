// Counts the records of every loosening at once, which is quick if there are few loosenings.

part proofs/grid

import ./condition { Cost }
import ./ladders { are_ladders, is_on }
import ./needs { Group }
import ./tally { returned_from }

// Gives each loosening a cell, whose number has the rungs as its digits.
pub type Grid {
  // How many rungs each ladder has.
  sizes: List<Size>,
  // How far apart the cells are for neighboring rungs of each ladder, and then the number of cells.
  strides: List<Size>,
} where strides.size == sizes.size + 1
  claim @strides[0] == 1 and every stride in @strides { stride > 0 }
  claim every at, size in @sizes { size > 0 and @strides[at + 1] == @strides[at] * size }

pub spec fn Grid.has(self, rungs: [Size]) -> Bool {
  rungs.size == @sizes.size and every at, rung in rungs { rung < @sizes[at] }
}

pub spec fn Grid.cell(self, rungs: [Size]) -> Int { @offset(rungs, @sizes.size) }

// Whether the grid has just the loosenings that are on these ladders.
pub spec fn Grid.is_of(self, costs: [List<Cost>]) -> Bool {
  every rungs: List<Size> { @has(rungs) == is_on(costs, rungs) }
}

// Each loosening has a cell, and no two have the same one.
pub proof fn cells_are_distinct(grid: Grid) {
  claim every rungs: List<Size> {
    if grid.has(rungs) { 0 <= grid.cell(rungs) < grid.cell_count() }
  } by {
    offset_is_small(grid, rungs, rungs.size)
  }

  claim every a: List<Size> {
    every b: List<Size> {
      if grid.has(a) and grid.has(b) and grid.cell(a) == grid.cell(b) { a == b }
    }
  } by {
    offsets_differ(grid, a, b, a.size)
  }
}

// Returns none if there are more than `max_cells` loosenings.
internal fn Grid.of(costs: [List<Cost>], max_cells: Size) -> Grid? {
  proved require are_ladders(costs)
  claim if result is some(grid) { grid.is_of(costs) }

  var strides: List<Size> = [1]
  for at, ladder in costs {
    invariant strides.size == at + 1 and strides[0] == 1 and every stride in strides { stride > 0 }

    if strides[at] > max_cells / ladder.size { return none }
    strides.push(strides[at] * ladder.size)
  }

  Grid { sizes: costs.map(ladder => ladder.size), strides }
}

pub fn Grid.cell_count(self) -> Size { @strides[@sizes.size] }

pub fn Grid.rungs_at(self, cell: Size) -> List<Size> {
  claim @has(result) and if cell < @cell_count() { @cell(result) == cell }
  claim every at, rung in result { rung == cell / @strides[at] % @sizes[at] }

  rungs = List.filled_by(@sizes.size, ladder => @rung_at(cell, ladder))
  proof digits_add_up(self, cell, rungs, rungs.size)
  rungs
}

fn Grid.rung_at(self, cell: Size, ladder: Size) -> Size { cell / @strides[ladder] % @sizes[ladder] }

fn Grid.cell_of(self, rungs: [Size]) -> Size {
  proved require @has(rungs)
  claim result == @cell(rungs)

  var cell: Size = 0
  for ladder, rung in rungs { cell += rung * @strides[ladder] }
  cell
}

// Returns how many of the candidates' records each cell's loosening returns.
internal fn Grid.count_all(self, groups: [Group], candidates: [Size]) -> List<Size> {
  proved require every group in groups { @has(group.needs) }
  claim @has_counts(result, groups, candidates)

  proof cells_are_distinct(self)
  var counts = List.filled(@cell_count(), Size(0))
  for done, at in candidates {
    invariant @holds(counts, groups, candidates[..done], 0, 0)

    counts[@cell_of(groups[at].needs)] += groups[at].count
  }

  for ladder in 0..@sizes.size {
    invariant @holds(counts, groups, candidates, ladder, 0)

    @accumulate(edit counts, ladder, groups, candidates)
  }

  prove every rungs: List<Size> {
    if @has(rungs) {
      gathered(groups, candidates, rungs, @sizes.size) == returned_from(groups, candidates, rungs)
    }
  }

  counts
}

pub spec fn Grid.has_counts(self, counts: [Size], groups: [Group], candidates: [Size]) -> Bool {
  counts.size == @cell_count() and every rungs: List<Size> {
    if @has(rungs) {
      counts.get(@cell(rungs)) is some(count) and count == returned_from(groups, candidates, rungs)
    }
  }
}

// Adds to each cell those that only differ from it by being tighter on this ladder.
fn Grid.accumulate(
  self,
  edit counts: List<Size>,
  ladder: Size,
  _groups: [Group],
  _candidates: [Size],
) {
  proved require ladder < @sizes.size, @holds(counts, _groups, _candidates, ladder, 0)
  claim @holds(counts, _groups, _candidates, ladder + 1, 0)

  for cell in 0..counts.size {
    // The cells before this one have been added along the ladder, and the rest haven't.
    invariant @holds(counts, _groups, _candidates, ladder, cell)

    spec before = counts
    if @rung_at(cell, ladder) > 0 { counts[cell] += counts[cell - @strides[ladder]] }
    proof cell_is_gathered(self, before, counts, _groups, _candidates, ladder, cell)
  }
}
