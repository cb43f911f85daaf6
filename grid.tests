fn free_ladders(sizes: [Size]) -> List<List<Cost>> { sizes.map(size => List.filled(size, Cost(0))) }

test "there's no grid if it would have too many cells" {
  expect Grid.of(free_ladders([2, 1, 3]), max_cells: 6)?.cell_count() == 6
  expect Grid.of(free_ladders([2, 1, 3]), max_cells: 5) is none
  expect Grid.of(free_ladders(List.filled(100, Size(1000))), max_cells: 1 << 56) is none
}

test "each loosening has a cell, which counts the candidates' records that it returns" {
  grid = Grid.of(free_ladders([2, 1, 3]), max_cells: 6) else panic("there are six cells")
  groups = [
    Group { needs: [0, 0, 0], count: 1 },
    Group { needs: [1, 0, 0], count: 10 },
    Group { needs: [0, 0, 1], count: 5000 },
    Group { needs: [0, 0, 2], count: 100 },
    Group { needs: [1, 0, 1], count: 1000 },
  ]

  expect List.filled_by(6, cell => grid.rungs_at(cell))
    == [[0, 0, 0], [1, 0, 0], [0, 0, 1], [1, 0, 1], [0, 0, 2], [1, 0, 2]]
  expect grid.count_all(groups, [0, 1, 3, 4]) == [1, 11, 1, 1011, 101, 1111]
}
