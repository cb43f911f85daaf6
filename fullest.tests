import random
import ./gentlest
import ./groups { group, records_returned }

// Finds them by passes and on a grid, which have to agree.
fn found(
  groups: [Group],
  costs: [List<Cost>],
  max_offers: Size,
  limits: Limits,
) -> List<List<Size>> {
  by_passes = find(groups, costs, max_offers, limits, max_cells: 0)
  expect find(groups, costs, max_offers, limits, max_cells: 100_000) == by_passes
  by_passes
}

test "the fullest loosenings come first, and only as many as were asked for" {
  groups = [group([1, 0, 0], count: 2), group([0, 1, 0]), group([0, 0, 1], count: 3)]
  costs: List<List<Cost>> = [[0, 5], [0, 1], [0, 900]]
  expect found(groups, costs, 9, Limits { max_loosened: 1 }) == [[0, 0, 1], [1, 0, 0], [0, 1, 0]]
  expect found(groups, costs, 2, Limits { max_loosened: 1 }) == [[0, 0, 1], [1, 0, 0]]
}

test "a loosening is left out if those before it show all of its records between them" {
  groups = [group([1, 0, 0], count: 2), group([0, 1, 0]), group([0, 0, 1], count: 3)]
  costs: List<List<Cost>> = [[0, 1], [0, 1], [0, 1]]
  expect found(groups, costs, 9, Limits { max_cost: 2 }) == [[1, 0, 1], [0, 1, 1]]
  expect found(groups, costs, 9, Limits {}) == [[1, 1, 1]]
}

test "a tie goes to the lower cost, then to fewer rungs, then to keeping earlier conditions" {
  groups = [group([2, 0, 0, 0]), group([0, 1, 0, 0]), group([0, 0, 1, 0]), group([0, 0, 0, 3])]
  costs: List<List<Cost>> = [[0, 1, 4], [0, 4], [0, 4], [0, 0, 0, 3]]
  expect found(groups, costs, 9, Limits { max_loosened: 1 })
    == [[0, 0, 0, 3], [0, 0, 1, 0], [0, 1, 0, 0], [2, 0, 0, 0]]
}

test "a rung that adds no record isn't climbed, even if it's free" {
  expect found([group([1, 0])], [[0, 0, 0], [0, 0]], 9, Limits {}) == [[1, 0]]
}

test "the records that were already found aren't something new" {
  groups = [group([0, 0], count: 7), group([1, 1])]
  expect found(groups, [[0, 1], [0, 1]], 9, Limits { max_cost: 1 }).is_empty()
  expect found(groups, [[0, 1], [0, 1]], 9, Limits { max_cost: 2 }) == [[1, 1]]
  expect found([], [[0, 1]], 9, Limits {}).is_empty()
  expect found([group([])], [], 9, Limits {}).is_empty()
}

test "a loosening is found however far it is behind the one before" {
  groups = [group([1, 0], count: 1_000_000_000), group([0, 1])]
  expect found(groups, [[0, 1], [0, 1]], 9, Limits { max_cost: 1 }) == [[1, 0], [0, 1]]
}

test "the passes find what the grid does, however many are asked for" (seed: u64) {
  var rng = random.new(seed)
  costs = List.filled_by(rng.between(2, 4), _ => {
    List.filled_by(rng.between(1, 9), rung => Cost(rng.below(rung * 2 + 1))).sorted()
  })

  groups = List.filled_by(rng.below(200), _ => {
    group(costs.map(ladder => Size(rng.below(ladder.size))), count: 1 << rng.below(4))
  })

  _ = found(groups, costs, 1000, Limits {
    max_cost: rng.below(16),
    max_loosened: rng.between(1, 4),
  })
}

// These are too large for the model, so the search for full offers says what the limits allow. A
// search that's too slow runs into stet's limit on steps.
test "on long ladders, the first is the gentlest that has as many records as any does" (seed: u64) {
  var rng = random.new(seed)
  rungs = Size(100 << rng.below(5))
  groups = List.filled_by(
    2000,
    _ => group(List.filled_by(5, _ => Size(max(rng.between(-rungs / 8, rungs - 1), 0)))),
  )
  costs =
    List.filled_by(5, _ => List.filled_by(rungs, rung => Cost(rng.below(rung * 4 + 1))).sorted())
  limits = Limits { max_cost: rng.between(rungs / 2, rungs), max_loosened: rng.between(3, 5) }
  first = find(groups, costs, 3, limits, max_cells: 0)[0]
  most = records_returned(groups, first)
  expect gentlest.find(groups, costs, most, 1, limits) == [first]
  expect gentlest.find(groups, costs, most + 1, 1, limits).is_empty()
}
