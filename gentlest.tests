import random
import ./groups { group, records_returned }

test "the cheapest loosenings come first, and only as many as were asked for" {
  groups = [group([1, 0, 0]), group([0, 1, 0]), group([0, 0, 1])]
  costs: List<List<Cost>> = [[0, 5], [0, 1], [0, 900]]
  expect find(groups, costs, wanted: 1, max_offers: 9) == [[0, 1, 0], [1, 0, 0], [0, 0, 1]]
  expect find(groups, costs, wanted: 1, max_offers: 2) == [[0, 1, 0], [1, 0, 0]]
}

test "the needs of several records are combined when none has enough alone" {
  groups = [group([2, 0]), group([0, 1], count: 2), group([1, 0])]
  expect find(groups, [[0, 1, 2], [0, 1]], wanted: 3, max_offers: 9) == [[1, 1]]
  expect find(groups, [[0, 1, 2], [0, 1]], wanted: 4, max_offers: 9) == [[2, 1]]
  expect find(groups, [[0, 1, 2], [0, 1]], wanted: 5, max_offers: 9).is_empty()
}

test "a rung that isn't needed isn't climbed, even if it's free" {
  groups = [group([1, 0]), group([2, 1], count: 50)]
  expect find(groups, [[0, 0, 0], [0, 0]], wanted: 1, max_offers: 9) == [[1, 0]]
}

test "a tie goes to fewer rungs, then to more records, then to keeping earlier conditions" {
  groups = [
    group([2, 0, 0, 0], count: 9),
    group([0, 1, 0, 0], count: 2),
    group([0, 0, 1, 0]),
    group([0, 0, 0, 1]),
  ]

  expect find(groups, [[0, 1, 4], [0, 4], [0, 4], [0, 4]], wanted: 1, max_offers: 9)
    == [[0, 1, 0, 0], [0, 0, 0, 1], [0, 0, 1, 0], [2, 0, 0, 0]]
}

test "a loosening that's over a limit is left out, and doesn't use up a place" {
  groups = [group([1, 1, 0]), group([2, 0, 0]), group([0, 0, 1])]
  costs: List<List<Cost>> = [[0, 1, 5], [0, 1], [0, 7]]
  expect find(groups, costs, wanted: 1, max_offers: 2) == [[1, 1, 0], [2, 0, 0]]
  expect find(groups, costs, 1, 2, Limits { max_loosened: 1 }) == [[2, 0, 0], [0, 0, 1]]
  expect find(groups, costs, 1, 2, Limits { max_cost: 5, max_loosened: 1 }) == [[2, 0, 0]]
  expect find(groups, costs, 1, 2, Limits { max_cost: 4, max_loosened: 1 }).is_empty()
}

test "records that are each within the limits may not be together" {
  groups = [group([1, 0]), group([0, 1])]
  expect find(groups, [[0, 2], [0, 3]], 2, 3, Limits { max_cost: 5 }) == [[1, 1]]
  expect find(groups, [[0, 2], [0, 3]], 2, 3, Limits { max_cost: 4 }).is_empty()
  expect find(groups, [[0, 2], [0, 3]], 2, 3, Limits { max_loosened: 1 }).is_empty()
}

test "the largest costs are added up exactly" {
  most = u32.max_value()
  groups = [group([1, 1, 0]), group([0, 1, 1])]
  expect find(groups, [[0, most - 1], [0, most], [0, most]], wanted: 1, max_offers: 1)
    == [[1, 1, 0]]
}

test "the cheaper loosening wins, however many more rungs it climbs" {
  top = Size(each(2, 40, 300, 70_000))
  groups = [group([0, 1]), group([top, 0])]
  costs: List<List<Cost>> = [List.filled(top + 1, Cost(0)), [0, 1]]
  expect find(groups, costs, wanted: 1, max_offers: 1) == [[top, 0]]
  expect find(groups, costs, wanted: 1, max_offers: 2) == [[top, 0], [0, 1]]
}

test "forty ladders don't take a trillion tries" {
  groups = List.filled_by(40, own => group(List.filled_by(40, at => Size(at == own))))
  costs = List.filled_by(40, at => List.filled_by(2, rung => Cost(rung * (at + 1))))
  expect find(groups, costs, wanted: 3, max_offers: 1) == [List.filled_by(40, at => Size(at < 3))]
}

// Many records need one of the first two ladders and most of the others, so there are billions of
// loosenings that have enough. All but two could be tightened, and no third fills the list.
test "having fewer offers than were asked for doesn't mean trying everything" {
  var rng = random.new(1)
  var groups = List.filled_by(20_000, at => {
    group(
      List.filled_by(
        40,
        ladder => Size(if ladder < 2 { at % 2 == ladder } else { rng.below(3) > 0 }),
      )
    )
  })

  offers = List.filled_by(2, own => List.filled_by(40, ladder => Size(ladder == own)))
  for needs in offers { groups.push(group(needs, count: 5)) }
  costs = List.filled_by(40, ladder => List.filled_by(2, rung => Cost(rung * (ladder + 1))))
  expect find(groups, costs, wanted: 5, max_offers: 3) == offers
}

// Each record needs any rung of each ladder, so that hardly any two have the same needs.
fn scattered(edit rng: random.Rng, records: Size, ladders: Size, rungs: Size) -> List<Group> {
  List.filled_by(records, _ => group(List.filled_by(ladders, _ => Size(rng.below(rungs)))))
}

test "five ladders of a thousand rungs aren't climbed a rung at a time" {
  var rng = random.new(1)
  groups = scattered(edit rng, records: 10_000, ladders: 5, rungs: 1000)
  costs = List.filled(5, List.filled_by(1000, rung => Cost(rung)))
  expect find(groups, costs, wanted: 100, max_offers: 1) == [[359, 452, 273, 427, 365]]
}

// These are too large for the model. A search that's too slow runs into stet's limit on steps.
test "a few ladders are searched in time, however long they are and whatever they cost" (
  seed: u64,
) {
  var rng = random.new(seed)
  ladders = Size(rng.between(3, 5))
  rungs = Size(100 << rng.below(6))
  groups = scattered(edit rng, records: 4000, ladders, rungs)
  costs = List.filled_by(ladders, _ => {
    steepness = 1 << rng.below(5)
    List.filled_by(rungs, rung => Cost(rng.below(rung * steepness + 1))).sorted()
  })

  wanted = Size(rng.between(20, 80))
  found = find(groups, costs, wanted, max_offers: 3)
  expect found.size == 3
  for offer in found {
    expect records_returned(groups, offer) >= wanted
    for at, rung in offer {
      if rung == 0 { continue }
      var tighter = copy offer
      tighter[at] = rung - 1
      expect records_returned(groups, tighter) < wanted
    }
  }
}
