// Searches with tests that stop the program if they're given a record that an earlier mandatory
// condition rejects, and with ladders that lose records.

import random
import rescue { Condition, Cost, Limits, NotLooser }
import ./model { Item, Ladder, Step, World }

// A record holds the answer that each rung of each ladder gives for it.
data Record { answers: List<List<Bool>> }

const rung_count = 3

fn is_ruled_out(record: Record, is_mandatory: [Bool]) -> Bool {
  any at, mark in is_mandatory { mark and not record.answers[at][0] }
}

fn answer(record: Record, is_mandatory: [Bool], ladder: Size, rung: Size) -> Bool {
  if is_ruled_out(record, is_mandatory[..ladder]) { panic("an earlier condition rejects this") }
  record.answers[ladder][rung]
}

// The first rung that loses the record, unless no search could return that anyway.
fn refusal(record: Record, is_mandatory: [Bool]) -> NotLooser? {
  if is_ruled_out(record, is_mandatory) { return none }
  for at, answers in record.answers {
    for rung in 1..rung_count {
      if not is_mandatory[at] and answers[rung - 1] and not answers[rung] {
        return NotLooser { condition: "{at}", label: "{rung}" }
      }
    }
  }

  none
}

fn random_record(edit rng: random.Rng, ladders: Size) -> Record {
  Record {
    answers: List.filled_by(ladders, _ => {
      needed = max(rng.between(-2, rung_count), 0)
      is_sound = rng.below(3) > 0
      List.filled_by(rung_count, rung => if is_sound { needed <= rung } else { rng.below(2) == 0 })
    }),
  }
}

fn conditions_of(is_mandatory: [Bool]) -> List<Condition<Record>> {
  List.filled_by(is_mandatory.size, at => {
    var condition = Condition<Record>.new("{at}", "0", answer(_, is_mandatory, at, 0))
    for rung in 1..rung_count {
      condition = condition.or_else("{rung}", answer(_, is_mandatory, at, rung), Cost(rung))
    }

    if is_mandatory[at] { condition.mandatory() } else { condition }
  })
}

// A record's distance on a ladder is the first rung that accepts it.
fn world_of(records: [Record], is_mandatory: [Bool]) -> World {
  steps = List.filled_by(rung_count, reach => Step { label: "{reach}", reach, cost: Cost(reach) })
  World {
    items: records.map(record => {
      Item { distances: record.answers.map(answers => answers.find(true) else rung_count) }
    }),
    ladders: is_mandatory.map(mark => Ladder { steps, is_mandatory: mark }),
  }
}

test "a record that a mandatory condition rejects reaches no later test, and fails no search" (
  seed: u64,
) {
  var rng = random.new(seed)
  is_mandatory = List.filled_by(4, _ => rng.below(3) == 0)
  records = List
    .filled_by(rng.below(40), _ => random_record(edit rng, is_mandatory.size))
    .filter(record => refusal(record, is_mandatory) is none)
  conditions = conditions_of(is_mandatory)
  model.compare_requests(edit rng, world_of(records, is_mandatory), records, conditions)
  for record in records {
    is_in_reach =
      not is_ruled_out(record, is_mandatory) and record.answers.all(answers => answers.has(true))
    expect (rescue.rungs_needed(record, conditions) is not none) == is_in_reach
  }
}

fn failure_of(call: fn() fails NotLooser) -> NotLooser? {
  call() catch failure { return failure }
  none
}

test "the first rung that loses any other record is named in the refusal" (seed: u64) {
  var rng = random.new(seed)
  is_mandatory = List.filled_by(4, _ => rng.below(3) == 0)
  records = List.filled_by(20, _ => random_record(edit rng, is_mandatory.size))
  conditions = conditions_of(is_mandatory)
  refusals = records.filter_map(record => refusal(record, is_mandatory))
  expect failure_of(() => _ = rescue.suggest(records, conditions, wanted: 21)) == refusals.first()
  expect failure_of(() => _ = rescue.suggest_within(records, conditions, Limits {}, wanted: 21))
    == refusals.first()
  for record in records {
    expect failure_of(() => _ = rescue.rungs_needed(record, conditions))
      == refusal(record, is_mandatory)
  }
}
