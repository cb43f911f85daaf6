// Works out the rung that each record needs on each ladder.

import ./condition { Condition, Cost, NotLooser }
import ./ladders { is_on }
import ./search { count_passing, is_allowed, is_as_tight, is_never_lost, passes }

// Some records that need the same rungs, so that any search returns all of them or none.
pub data Group { needs: List<Size>, count: Size }

// How many of the group's records a search on these rungs returns.
pub spec fn Group.returned_by(self, rungs: [Size]) -> Int {
  if is_as_tight(@needs, rungs) { @count } else { 0 }
}

pub spec fn count_returned(all: [Group], rungs: [Size]) -> Int {
  all.sum(group => group.returned_by(rungs))
}

// Whether each group has a record, and needs a rung of each of these ladders.
pub fn are_on(all: [Group], costs: [List<Cost>]) -> Bool {
  claim result == every group in all { is_on(costs, group.needs) and group.count > 0 }

  all.all(group => {
    group.count > 0
      and group.needs.size == costs.size
      and every at, rung in group.needs { rung < costs[at].size }
  })
}

// The searches that return the record are just those that are at least as loose as `needs`, which
// is itself allowed. If there are no needs, then no search returns it.
pub spec fn are_needed<R>(needs: List<Size>?, record: R, conditions: [Condition<R>]) -> Bool {
  (if needs is some(least) { is_allowed(conditions, least) }) and every rungs: List<Size> {
    if is_allowed(conditions, rungs) {
      passes(record, conditions, rungs) == (needs is some(least) and is_as_tight(least, rungs))
    }
  }
}

// Returns the rung that the record needs on each ladder, or none if no loosening would return it.
pub fn of_record<R>(record: R, conditions: [Condition<R>]) -> List<Size>? fails NotLooser {
  claim succeeds == is_never_lost(record, conditions)
  claim if succeeds { are_needed(result, record, conditions) }

  // This goes on past a ladder that's too short for the record, so that whether a bad ladder is
  // noticed doesn't depend on the order of the conditions.
  var needs = List<Size>()
  needs.reserve(conditions.size)
  for at, condition in conditions {
    invariant if needs.size == at {
      every i in 0..at {
        needs[i] <= conditions[i].top_rung() and every rung in 0..conditions[i].top_rung() + 1 {
          conditions[i].rungs[rung].is_met_by(record) == (needs[i] <= rung)
        }
      }
    }

    needed = condition.rung_needed(record) catch refusal {
      if search.rules_out(record, conditions[at + 1..]) { return none }
      fail refusal
    }

    if needed is some(rung) {
      needs.push(rung)
    } else if condition.is_mandatory {
      // The later tests may rely on this one.
      return none
    }
  }

  if needs.size == conditions.size { needs } else { none }
}

// Whether the record needs just these rungs.
pub spec fn has_needs<R>(record: R, conditions: [Condition<R>], needs: [Size]) -> Bool {
  opaque
  every rungs: List<Size> {
    if is_allowed(conditions, rungs) {
      passes(record, conditions, rungs) == is_as_tight(needs, rungs)
    }
  }
}

pub spec fn can_be_returned<R>(record: R, conditions: [Condition<R>]) -> Bool {
  opaque
  any rungs: List<Size> {
    is_allowed(conditions, rungs) and passes(record, conditions, rungs)
  }
}

// Whether each group has a record, and each record that can be returned has a group.
pub spec fn sort_out<R>(all: [Group], records: [R], conditions: [Condition<R>]) -> Bool {
  (every group in all {
    group.count > 0 and any record in records { has_needs(record, conditions, group.needs) }
  })
    and every record in records {
      if can_be_returned(record, conditions) {
        any group in all { has_needs(record, conditions, group.needs) }
      }
    }
}

// Groups the records by their needs, and leaves out those that no loosening would return.
pub fn groups<R>(records: [R], conditions: [Condition<R>]) -> List<Group> fails NotLooser {
  claim succeeds == every record in records { is_never_lost(record, conditions) }
  claim if succeeds {
    every group in result { is_allowed(conditions, group.needs) }
  }

  // Any search can be counted from the groups alone.
  claim if succeeds {
    every rungs: List<Size> {
      if is_allowed(conditions, rungs) {
        count_returned(result, rungs) == count_passing(records, conditions, rungs)
      }
    }
  }

  claim if succeeds { sort_out(result, records, conditions) }

  var counts = Map<List<Size>, Size>()
  for at, record in records {
    invariant every needs, _ in counts { is_allowed(conditions, needs) }
    invariant every needs, count in counts {
      count > 0 and any each in records { has_needs(each, conditions, needs) }
    }

    invariant every i in 0..at {
      if can_be_returned(records[i], conditions) {
        any needs, _ in counts { has_needs(records[i], conditions, needs) }
      }
    }

    invariant every rungs: List<Size> {
      if is_allowed(conditions, rungs) {
        counts.entry_list()
            .sum(entry => if is_as_tight(entry.key, rungs) { entry.value } else { 0 })
          == count_passing(records[..at], conditions, rungs)
      }
    }

    if of_record(record, conditions) is some(needs) { counts.get_or_insert(needs, 0) += 1 }
  }

  counts.map((needs, count) => Group { needs, count })
}
