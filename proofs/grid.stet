// Why each loosening has a cell of its own, and why adding along each ladder in turn counts it.

part of grid

import ../needs { Group }

// What the rungs of the first `end` ladders add to a cell's number.
spec fn Grid.offset(self, rungs: [Size], end: Int) -> Int {
  if end <= 0 or end > rungs.size or end > @sizes.size { return 0 }
  @offset(rungs, end - 1) + rungs[end - 1] * @strides[end - 1]
}

proof fn offset_is_small(grid: Grid, rungs: [Size], end: Int) {
  require grid.has(rungs), 0 <= end <= rungs.size
  claim 0 <= grid.offset(rungs, end) < grid.strides[end]

  if end > 0 { offset_is_small(grid, rungs, end - 1) }
}

proof fn offsets_differ(grid: Grid, a: [Size], b: [Size], end: Int) {
  require grid.has(a), grid.has(b), 0 <= end <= a.size
  require grid.offset(a, end) == grid.offset(b, end)
  claim every at in 0..end { a[at] == b[at] }

  if end > 0 {
    offset_is_small(grid, a, end - 1)
    offsets_differ(grid, a, b, end - 1)
  }
}

proof fn digits_add_up(grid: Grid, cell: Size, rungs: [Size], end: Int) {
  require rungs.size == grid.sizes.size, 0 <= end <= rungs.size
  require every at, rung in rungs { rung == cell / grid.strides[at] % grid.sizes[at] }
  claim grid.offset(rungs, end) == cell % grid.strides[end]

  if end > 0 { digits_add_up(grid, cell, rungs, end - 1) }
}

proof fn one_rung_back(grid: Grid, rungs: [Size], ladder: Int, end: Int) {
  require grid.has(rungs), 0 <= ladder < rungs.size, rungs[ladder] > 0, 0 <= end <= rungs.size
  claim grid.offset(rungs.with_item_at(ladder, rungs[ladder] - 1), end)
    == grid.offset(rungs, end) - if ladder < end { grid.strides[ladder] } else { 0 }

  if end > 0 { one_rung_back(grid, rungs, ladder, end - 1) }
}

// Whether the needs are at most these rungs on the first `done` ladders, and just these on the
// rest.
spec fn is_gathered(needs: [Size], rungs: [Size], done: Int) -> Bool {
  needs.size == rungs.size and every at, need in needs {
    if at < done { need <= rungs[at] } else { need == rungs[at] }
  }
}

// What a cell holds once the first `done` ladders have been added along.
spec fn gathered(groups: [Group], candidates: [Size], rungs: [Size], done: Int) -> Int {
  candidates.sum(at => if at < groups.size and is_gathered(groups[at].needs, rungs, done) {
    groups[at].count
  } else {
    0
  })
}

spec fn Grid.holds(
  self,
  counts: [Size],
  groups: [Group],
  candidates: [Size],
  done: Int,
  end: Int,
) -> Bool {
  counts.size == @cell_count() and every rungs: List<Size> {
    if @has(rungs) {
      counts.get(@cell(rungs)) is some(count)
        and count
          == gathered(groups, candidates, rungs, if @cell(rungs) < end { done + 1 } else { done })
    }
  }
}

proof fn gathers_one_more(groups: [Group], candidates: [Size], rungs: [Size], ladder: Int) {
  require 0 <= ladder < rungs.size
  claim if rungs[ladder] == 0 {
    gathered(groups, candidates, rungs, ladder + 1) == gathered(groups, candidates, rungs, ladder)
  } else {
    gathered(groups, candidates, rungs, ladder + 1)
      == gathered(groups, candidates, rungs, ladder)
        + gathered(groups, candidates, rungs.with_item_at(ladder, rungs[ladder] - 1), ladder + 1)
  }

  if candidates.size > 0 {
    gathers_one_more(groups, candidates[..candidates.size - 1], rungs, ladder)
  }
}

proof fn cell_is_gathered(
  grid: Grid,
  before: [Size],
  after: [Size],
  groups: [Group],
  candidates: [Size],
  ladder: Size,
  cell: Size,
) {
  require ladder < grid.sizes.size, cell < before.size, after.size == before.size
  require grid.holds(before, groups, candidates, ladder, cell)
  require every other in 0..after.size { other == cell or after[other] == before[other] }
  require if cell / grid.strides[ladder] % grid.sizes[ladder] == 0 {
    after[cell] == before[cell]
  } else {
    cell >= grid.strides[ladder]
      and after[cell] == before[cell] + before[cell - grid.strides[ladder]]
  }

  claim grid.holds(after, groups, candidates, ladder, cell + 1)

  prove every rungs: List<Size> {
    if grid.has(rungs) and grid.cell(rungs) == cell {
      after[cell] == gathered(groups, candidates, rungs, ladder + 1)
    }
  } by {
    rung_is_digit(grid, rungs, cell, ladder)
    gathers_one_more(groups, candidates, rungs, ladder)
    if rungs[ladder] > 0 { one_rung_back(grid, rungs, ladder, rungs.size) }
  }
}

proof fn rung_is_digit(grid: Grid, rungs: [Size], cell: Size, ladder: Size) {
  require grid.has(rungs), grid.cell(rungs) == cell, ladder < rungs.size
  claim rungs[ladder] == cell / grid.strides[ladder] % grid.sizes[ladder]

  offset_is_small(grid, rungs, rungs.size)
  spec digits = grid.digits(cell)
  digits_add_up(grid, cell, digits, digits.size)
  offsets_differ(grid, rungs, digits, rungs.size)
}

spec fn Grid.digits(self, cell: Size) -> [Size] {
  opaque

  claim @has(result) and every at, rung in result { rung == cell / @strides[at] % @sizes[at] }

  range_list(0, @sizes.size).map(at => Size(cell / @strides[at] % @sizes[at]))
}
