// Made-up searches for the tests and the benchmark. A record has a distance from the ideal on each
// ladder, and rung n accepts a distance of at most n.

import random
import rescue { Condition, Cost }

pub type Distances = List<u16>

fn is_near(distances: Distances, at: Size, reach: Size) -> Bool {
  distances.get(at) is some(distance) and distance <= reach
}

// Makes the ladder for the distance at one position, with a looser rung for each cost.
pub fn ladder(at: Size, costs: [Cost]) -> Condition<Distances> {
  var condition = Condition<Distances>.new("{at}", "0", is_near(_, at, 0))
  for rung in 1..=costs.size {
    condition = condition.or_else("{rung}", is_near(_, at, rung), costs[rung - 1])
  }

  condition
}

// The costs of rungs 1 to `top`, if each costs `step` more than the last.
pub fn even_costs(top: Size, step: Int = 1) -> List<Cost> {
  List.filled_by(top, at => Cost((at + 1) * step))
}

// Each distance is drawn evenly from a ladder that has this many rungs.
pub fn scattered(
  edit rng: random.Rng,
  records: Size,
  ladders: Size,
  rungs: Size,
) -> List<Distances> {
  List.filled_by(records, _ => List.filled_by(ladders, _ => u16(rng.below(rungs))))
}

// There's a record for each looser rung of each ladder, and it misses just that ladder.
pub fn single_misses(ladders: Size, top: Size) -> List<Distances> {
  var records = List<Distances>()
  for missed in 0..ladders {
    for rung in 1..=top {
      records.push(List.filled_by(ladders, at => u16(if at == missed { rung } else { 0 })))
    }
  }

  records
}
