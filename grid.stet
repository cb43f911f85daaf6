// Counts the records of every loosening at once, which is quick if there are few loosenings.

import ./condition { Cost }
import ./needs { Group }

// Gives each loosening a cell, whose number has the rungs as its digits.
pub type Grid {
  // How many rungs each ladder has.
  sizes: List<Size>,
  // How far apart the cells are for neighboring rungs of each ladder, and then the number of cells.
  strides: List<Size>,
}

// Returns none if there are more than `max_cells` loosenings.
pub fn Grid.of(costs: [List<Cost>], max_cells: Size) -> Grid? {
  var strides: List<Size> = [1]
  for at, ladder in costs {
    if strides[at] > max_cells / ladder.size { return none }
    strides.push(strides[at] * ladder.size)
  }

  Grid { sizes: costs.map(ladder => ladder.size), strides }
}

pub fn Grid.cell_count(self) -> Size { @strides[@sizes.size] }

pub fn Grid.rungs_at(self, cell: Size) -> List<Size> {
  List.filled_by(@sizes.size, ladder => @rung_at(cell, ladder))
}

fn Grid.rung_at(self, cell: Size, ladder: Size) -> Size { cell / @strides[ladder] % @sizes[ladder] }

fn Grid.cell_of(self, rungs: [Size]) -> Size {
  var cell: Size = 0
  for ladder, rung in rungs { cell += rung * @strides[ladder] }
  cell
}

// Returns how many of the candidates' records each cell's loosening returns.
pub fn Grid.count_all(self, groups: [Group], candidates: [Size]) -> List<Size> {
  var counts = List.filled(@cell_count(), Size(0))
  for at in candidates { counts[@cell_of(groups[at].needs)] += groups[at].count }
  for ladder in 0..@sizes.size { @accumulate(edit counts, ladder) }
  counts
}

// Adds to each cell those that only differ from it by being tighter on this ladder.
fn Grid.accumulate(self, edit counts: List<Size>, ladder: Size) {
  for cell in 0..counts.size {
    if @rung_at(cell, ladder) > 0 { counts[cell] += counts[cell - @strides[ladder]] }
  }
}
