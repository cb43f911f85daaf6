// Runs a search with each condition on a chosen rung. A list of rungs has one for each condition,
// in the same order.

import ./condition { Condition }

// Whether there's a rung for each condition, and no mandatory one is loosened.
pub fn is_allowed<R>(conditions: [Condition<R>], rungs: [Size]) -> Bool {
  rungs.size == conditions.size and every at, rung in rungs { rung <= conditions[at].top_rung() }
}

// Whether no condition is on a later rung in `tighter` than it is in `looser`.
pub spec fn is_as_tight(tighter: [Size], looser: [Size]) -> Bool {
  tighter.size == looser.size and every at, rung in tighter { rung <= looser[at] }
}

// What it means for a search to return a record, in terms of the caller's own tests.
pub spec fn passes<R>(record: R, conditions: [Condition<R>], rungs: [Size]) -> Bool {
  every at, condition in conditions {
    rungs.get(at) is some(rung)
      and condition.rungs.get(rung) is some(version)
      and version.is_met_by(record)
  }
}

// Whether the search as it was asked for returns the record.
pub spec fn is_exact<R>(record: R, conditions: [Condition<R>]) -> Bool {
  every condition in conditions { condition.rungs[0].is_met_by(record) }
}

// Whether a mandatory condition rejects the record.
pub spec fn is_ruled_out<R>(record: R, conditions: [Condition<R>]) -> Bool {
  any condition in conditions {
    condition.is_mandatory and not condition.rungs[0].is_met_by(record)
  }
}

// Whether the record is never lost by climbing a ladder. One that's ruled out is never found.
pub spec fn is_never_lost<R>(record: R, conditions: [Condition<R>]) -> Bool {
  is_ruled_out(record, conditions)
    or every condition in conditions { condition.never_loses(record) }
}

pub spec fn count_passing<R>(records: [R], conditions: [Condition<R>], rungs: [Size]) -> Int {
  records.count(record => passes(record, conditions, rungs))
}

// Whether the positions are in order, and none is repeated.
pub spec fn is_rising(found: [Size]) -> Bool {
  every later in 0..found.size {
    every earlier in 0..later { found[earlier] < found[later] }
  }
}

pub fn rules_out<R>(record: R, conditions: [Condition<R>]) -> Bool {
  claim result == is_ruled_out(record, conditions)

  conditions.any(condition => condition.is_mandatory and not condition.rungs[0].accepts(record))
}

pub fn accepts<R>(record: R, conditions: [Condition<R>], rungs: [Size]) -> Bool {
  require is_allowed(conditions, rungs)
  claim result == passes(record, conditions, rungs)

  every at, condition in conditions { condition.rungs[rungs[at]].accepts(record) }
}

pub fn count<R>(records: [R], conditions: [Condition<R>], rungs: [Size]) -> Size {
  require is_allowed(conditions, rungs)
  claim result == count_passing(records, conditions, rungs)

  records.count(record => accepts(record, conditions, rungs))
}

// Returns the positions of the records that pass, in order.
pub fn positions<R>(records: [R], conditions: [Condition<R>], rungs: [Size]) -> List<Size> {
  require is_allowed(conditions, rungs)
  claim result.size == count_passing(records, conditions, rungs)
  claim every at in result { at < records.size }
  claim every at, record in records { result.has(at) == passes(record, conditions, rungs) }
  claim is_rising(result)

  var found = List<Size>()
  for at, record in records {
    if accepts(record, conditions, rungs) { found.push(at) }
  }

  found
}

// The rungs of the search as it was asked for.
pub fn strictest<R>(conditions: [Condition<R>]) -> List<Size> { List.filled(conditions.size, 0) }

// The rungs of the search with everything given up that may be.
pub fn loosest<R>(conditions: [Condition<R>]) -> List<Size> {
  conditions.map(condition => condition.top_rung())
}
