// Describes loosenings by their ladders alone, which is all that a search over groups sees of the
// conditions.

import ./condition { Cost }
import ./search { is_as_tight }

// Whether there's a rung for each ladder, and it's on that ladder.
pub spec fn is_on<T: Exact>(ladders: [List<T>], rungs: [Size]) -> Bool {
  rungs.size == ladders.size and every at, rung in rungs { rung < ladders[at].size }
}

pub spec fn total_cost(costs: [List<Cost>], rungs: [Size]) -> Int {
  range_list(0, costs.size).sum(at => cost_at(costs, rungs, at))
}

pub spec fn cost_at(costs: [List<Cost>], rungs: [Size], at: Int) -> Int {
  if costs.get(at) is some(ladder) and rungs.get(at) is some(rung) {
    ladder.get(rung) else 0
  } else {
    0
  }
}

// Whether each ladder has a rung, and its costs never fall.
pub spec fn are_ladders(costs: [List<Cost>]) -> Bool {
  every ladder in costs {
    ladder.size > 0 and every looser in 0..ladder.size {
      every tighter in 0..looser { ladder[tighter] <= ladder[looser] }
    }
  }
}

// Whether `a` is the tighter on the first ladder where the two differ.
pub spec fn is_tighter_first(a: [Size], b: [Size]) -> Bool {
  a.size == b.size and any at in 0..a.size {
    a[at] < b[at] and every i in 0..at { a[i] == b[i] }
  }
}

pub proof fn tighter_first_is_transitive(a: [Size], b: [Size], c: [Size]) {
  claim if is_tighter_first(a, b) and is_tighter_first(b, c) { is_tighter_first(a, c) }
}

pub proof fn tighter_first_is_total(a: [Size], b: [Size]) {
  require a.size == b.size
  claim a == b or is_tighter_first(a, b) or is_tighter_first(b, a)

  spec first = range_list(0, a.size).find_where(at => a.get(at) != b.get(at))
  prove if first is some(at) {
    a[at] != b[at] and every i in 0..at { a[i] == b[i] }
  }
}

// What's first in that order stays so if the other is loosened.
pub proof fn tighter_first_outlasts(a: [Size], floor: [Size], rungs: [Size]) {
  require is_as_tight(floor, rungs)
  claim floor == rungs or is_tighter_first(floor, rungs)
  claim if is_tighter_first(a, floor) { is_tighter_first(a, rungs) }

  tighter_first_is_total(floor, rungs)
}

// The later of the two rungs on each ladder.
pub spec fn looser_of(a: [Size], b: [Size]) -> [Size] {
  opaque

  claim result.size == min(a.size, b.size)
  claim every at, rung in result { rung == max(a[at], b[at]) }

  range_list(0, min(a.size, b.size)).map(at => max(a[at], b[at]))
}
