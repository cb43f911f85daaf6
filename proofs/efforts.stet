// Why one number, the effort, can stand for a loosening's cost and then its rungs.

part of gentlest

import ../condition { Cost }
import ../ladders { are_ladders, cost_at, is_on, total_cost }
import ../search { is_as_tight }

spec fn total_effort(efforts: [List<Effort>], rungs: [Size]) -> Int {
  range_list(0, efforts.size).sum(at => effort_at(efforts, rungs, at))
}

spec fn effort_at(efforts: [List<Effort>], rungs: [Size], at: Int) -> Int {
  if efforts.get(at) is some(ladder) and rungs.get(at) is some(rung) {
    ladder.get(rung) else 0
  } else {
    0
  }
}

spec fn are_efforts_of(efforts: [List<Effort>], costs: [List<Cost>]) -> Bool {
  efforts.size == costs.size and every at, ladder in efforts {
    ladder.size == costs[at].size
      and every rung, effort in ladder { effort == costs[at][rung] * effort_per_cost + rung }
  }
}

// Whether loosening any further always takes more effort.
spec fn grows_with_rungs(efforts: [List<Effort>]) -> Bool {
  every tighter: List<Size> {
    every looser: List<Size> {
      if is_on(efforts, looser) and is_as_tight(tighter, looser) {
        tighter == looser or total_effort(efforts, tighter) < total_effort(efforts, looser)
      }
    }
  }
}

// Whether an effort is a cost and then a count of rungs, which is too small to outweigh any cost.
spec fn adds_up(efforts: [List<Effort>], costs: [List<Cost>]) -> Bool {
  opaque
  every rungs: List<Size> {
    if is_on(costs, rungs) {
      total_effort(efforts, rungs) == total_cost(costs, rungs) * effort_per_cost + rungs.sum()
        and 0 <= rungs.sum() < effort_per_cost
    }
  }
}

proof fn looser_takes_more_effort(efforts: [List<Effort>], costs: [List<Cost>]) {
  require are_efforts_of(efforts, costs), are_ladders(costs)
  claim grows_with_rungs(efforts)
}

proof fn cost_outweighs_rungs(efforts: [List<Effort>], costs: [List<Cost>]) {
  require are_efforts_of(efforts, costs), costs.sum(ladder => ladder.size) < effort_per_cost
  claim adds_up(efforts, costs)

  prove every rungs: List<Size> {
    if is_on(costs, rungs) {
      total_effort(efforts, rungs) == total_cost(costs, rungs) * effort_per_cost + rungs.sum()
        and 0 <= rungs.sum() < effort_per_cost
    }
  } by {
    effort_up_to(efforts, costs, rungs, costs.size)
  }
}

proof fn effort_up_to(efforts: [List<Effort>], costs: [List<Cost>], rungs: [Size], end: Int) {
  require are_efforts_of(efforts, costs), is_on(costs, rungs), 0 <= end <= costs.size
  claim range_list(0, end).sum(at => effort_at(efforts, rungs, at))
    == range_list(0, end).sum(at => cost_at(costs, rungs, at)) * effort_per_cost
      + rungs[..end].sum()
  claim 0 <= rungs[..end].sum() <= costs[..end].sum(ladder => ladder.size)

  if end > 0 { effort_up_to(efforts, costs, rungs, end - 1) }
}
