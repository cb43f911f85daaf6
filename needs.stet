// Works out the rung that each record needs on each ladder.

import ./condition { Condition, NotLooser }
import ./search { is_never_lost }

// Some records that need the same rungs, so that any search returns all of them or none.
pub data Group { needs: List<Size>, count: Size }

// Returns the rung that the record needs on each ladder, or none if no loosening would return it.
pub fn of_record<R>(record: R, conditions: [Condition<R>]) -> List<Size>? fails NotLooser {
  claim succeeds == is_never_lost(record, conditions)

  // This goes on past a ladder that rules the record out, so that whether a bad ladder is noticed
  // doesn't depend on the order of the conditions.
  var needs = List<Size>()
  needs.reserve(conditions.size)
  for condition in conditions {
    if condition.rung_needed(record) is some(rung) { needs.push(rung) }
  }

  if needs.size == conditions.size { needs } else { none }
}

// Groups the records by their needs, and leaves out those that no loosening would return.
pub fn groups<R>(records: [R], conditions: [Condition<R>]) -> List<Group> fails NotLooser {
  claim succeeds == every record in records { is_never_lost(record, conditions) }

  var counts = Map<List<Size>, Size>()
  for record in records {
    if of_record(record, conditions) is some(needs) { counts.get_or_insert(needs, 0) += 1 }
  }

  counts.map((needs, count) => Group { needs, count })
}
