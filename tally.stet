// Counts records among candidates, which are the positions of the groups that a search hasn't yet
// ruled out.

import ./ladders { is_on }
import ./needs { Group, count_returned }
import ./search { is_as_tight, is_rising }

// Counts the candidate records that need each rung of each ladder.
internal fn demand_of<T>(
  groups: [Group],
  ladders: [List<T>],
  candidates: [Size],
) -> List<List<Size>> {
  proved require every group in groups { is_on(ladders, group.needs) }
  claim is_demand_of(result, groups, ladders, candidates)

  var demand = ladders.map(ladder => List.filled(ladder.size, Size(0)))
  for at in candidates {
    group = groups[at]
    for ladder, rung in group.needs { demand[ladder][rung] += group.count }
  }

  demand
}

// Counts the candidate records that a loosening returns.
internal inline fn count_returned_from(groups: [Group], candidates: [Size], rungs: [Size]) -> Size {
  proved require every group in groups { group.needs.size == rungs.size }
  claim result == returned_from(groups, candidates, rungs)

  candidates.sum(at => {
    group = groups[at]
    if every ladder, need in group.needs { need <= rungs[ladder] } { group.count } else { 0 }
  })
}

// Counts the candidate records that each ladder keeps out, while it's on the floor's rung.
pub fn kept_out_by(demand: [List<Size>], floor: [Size]) -> List<Size> {
  claim result.size == demand.size

  List.filled_by(demand.size, ladder => demand[ladder][floor[ladder] + 1..].sum())
}

// Returns the ladder that keeps the most records out. If the region's loosenings may tie, it's the
// first that keeps any out. Ties go to earlier ladders, so that finds the winners before the rest.
pub fn ladder_to_split(kept_out: [Size], may_tie: Bool) -> Size {
  claim result < kept_out.size

  ladder = if may_tie {
    kept_out.find_where(count => count > 0)
  } else {
    kept_out.find_max_by(count => count)
  }

  ladder else panic("only a ladder can keep a record out")
}

// Returns the first rung from `start` on that admits enough records, given how many need each.
pub fn first_with_enough(counts: [Size], start: Size, wanted: Size) -> Size {
  claim start <= result < counts.size
  claim result == start or counts[..result].sum() < wanted

  var rung = start, admitted = counts[..start + 1].sum()
  while admitted < wanted {
    invariant start <= rung < counts.size and admitted == counts[..rung + 1].sum()

    rung += 1
    admitted += counts[rung]
  }

  rung
}

pub spec fn has_all_returned(groups: [Group], candidates: [Size], rungs: [Size]) -> Bool {
  every at, group in groups {
    if is_as_tight(group.needs, rungs) {
      any each in candidates { each == at }
    }
  }
}

// How many records the candidates have.
pub spec fn records_in(groups: [Group], candidates: [Size]) -> Int {
  candidates.sum(at => if at < groups.size { groups[at].count } else { 0 })
}

// How many of them a loosening returns.
pub spec fn returned_from(groups: [Group], candidates: [Size], rungs: [Size]) -> Int {
  candidates.sum(at => if at < groups.size { groups[at].returned_by(rungs) } else { 0 })
}

// How many of them need just this rung of a ladder.
pub spec fn needing(groups: [Group], candidates: [Size], ladder: Int, rung: Int) -> Int {
  candidates.sum(
    at => if at < groups.size and groups[at].needs.get(ladder) is some(need) and need == rung {
      groups[at].count
    } else {
      0
    }
  )
}

// How many of them need this rung of a ladder, or an earlier one.
pub spec fn admitted_by(groups: [Group], candidates: [Size], ladder: Int, rung: Int) -> Int {
  candidates.sum(
    at => if at < groups.size and groups[at].needs.get(ladder) is some(need) and need <= rung {
      groups[at].count
    } else {
      0
    }
  )
}

pub spec fn is_demand_of<T: Exact>(
  demand: [List<Size>],
  groups: [Group],
  ladders: [List<T>],
  candidates: [Size],
) -> Bool {
  demand.size == ladders.size and every ladder, counts in demand {
    counts.size == ladders[ladder].size
      and every rung, count in counts { count == needing(groups, candidates, ladder, rung) }
  }
}

pub proof fn candidates_count_once(groups: [Group], candidates: [Size], rungs: [Size]) {
  require is_rising(candidates), every at in candidates { at < groups.size }
  claim returned_from(groups, candidates, rungs) <= count_returned(groups, rungs)
  claim if has_all_returned(groups, candidates, rungs) {
    returned_from(groups, candidates, rungs) == count_returned(groups, rungs)
  }

  if groups.size > 0 {
    spec last = groups.size - 1
    spec rest = if candidates.last() is some(at) and at == last {
      candidates[..candidates.size - 1]
    } else {
      candidates
    }

    candidates_count_once(groups[..last], rest, rungs)
  }
}

pub proof fn demand_adds_up(
  groups: [Group],
  candidates: [Size],
  counts: [Size],
  ladder: Int,
  end: Int,
) {
  require every rung, count in counts { count == needing(groups, candidates, ladder, rung) }
  require 0 <= end <= counts.size
  claim counts[..end].sum() == admitted_by(groups, candidates, ladder, end - 1)

  if end > 0 { demand_adds_up(groups, candidates, counts, ladder, end - 1) }
}
