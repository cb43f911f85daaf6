import random
import ./groups { group }

fn summaries(all: [Prospect]) -> List<(Int, Int)> { all.map(each => (each.cost, Int(each.count))) }

test "there's a prospect for the cheapest way to each count" {
  groups = [group([1, 0]), group([2, 0], count: 5), group([0, 1], count: 2), group([0, 0])]
  costs: List<List<Cost>> = [[0, 3, 4], [0, 2]]
  expect summaries(prospects(groups, costs, Limits {}, [0, 0], [0, 1, 2, 3]))
    == [(0, 1), (2, 3), (4, 7), (6, 9)]
  expect summaries(prospects(groups, costs, Limits { max_cost: 5 }, [1, 0], [0, 1, 2]))
    == [(3, 1), (4, 6)]
}

test "a record that two ladders keep out is counted as if the first would do" {
  expect summaries(prospects([group([1, 1])], [[0, 1], [0, 1]], Limits {}, [0, 0], [0]))
    == [(0, 0), (1, 1)]
}

// That they're never too poor is proved. A search is only quick if they aren't too good either.
test "where each record misses one ladder, each prospect is that of a real loosening" (seed: u64) {
  var rng = random.new(seed)
  costs = List.filled_by(3, _ => List.filled_by(4, rung => Cost(rng.below(rung * 2 + 1))).sorted())
  groups = List.filled_by(rng.below(12), _ => {
    missed = rng.below(3)
    group(List.filled_by(3, at => Size(if at == missed { rng.below(4) } else { 0 })))
  })

  all = List.filled_by(groups.size, at => Size(at))
  sought = all.filter(_ => rng.below(4) == 0)
  limits = Limits { max_cost: rng.below(12), max_loosened: rng.below(4) }
  real = List.filled_by(64, cell => {
    rungs = [cell % 4, cell / 4 % 4, cell / 16]
    returned = all.filter(at => every ladder, need in groups[at].needs { need <= rungs[ladder] })
    Prospect {
      cost: Int(costs[0][rungs[0]]) + costs[1][rungs[1]] + costs[2][rungs[2]],
      climbed: Size(rungs.sum()),
      loosened: rungs.count(rung => rung > 0),
      count: returned.size,
      has_sought: returned.any(at => sought.has(at)),
    }
  })

  for each in prospects(groups, costs, limits, [0, 0, 0], all, sought) {
    expect real.has(each) and each.is_within(limits)
  }
}
