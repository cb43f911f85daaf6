// Combines the records' needs into the gentlest loosenings that have enough records.
//
// Trying every combination of rungs would take too long, so this is a branch and bound. It splits
// the combinations into regions, and abandons a region once too few records are within its budget.
// The budget starts at nothing, and grows until enough loosenings have been found.

part proofs/efforts

import ./condition { Cost }
import ./needs { Group }

// Orders loosenings by their cost, and then by how many rungs they climb, in one number that can be
// added up. Counting rungs keeps the budget useful when many of them are free.
type Effort = i128

// One unit of cost outweighs any number of rungs.
const effort_per_cost: Effort = 1 << 56

type Loosening { rungs: List<Size>, effort: Effort, count: Size }

// The loosenings that are at least as loose as `floor`, and only return groups in `candidates`.
type Region { floor: List<Size>, candidates: List<Size> }

type Search {
  groups: [Group],
  // The effort of each rung of each ladder.
  efforts: List<List<Effort>>,
  wanted: Size,
  limit: Size,
  budget: Effort = 0,
  // The least effort that this pass has turned down, or none if the budget has hidden nothing.
  least_refused: Effort? = none,
  // The best loosenings so far, with the worst of them on top.
  best: Heap<Loosening> = Heap(),
}

// Whether there's a rung for each ladder, and it's on that ladder.
pub spec fn is_on<T: Exact>(ladders: [List<T>], rungs: [Size]) -> Bool {
  rungs.size == ladders.size and every at, rung in rungs { rung < ladders[at].size }
}

pub spec fn total_cost(costs: [List<Cost>], rungs: [Size]) -> Int {
  range_list(0, costs.size).sum(at => cost_at(costs, rungs, at))
}

pub spec fn cost_at(costs: [List<Cost>], rungs: [Size], at: Int) -> Int {
  if costs.get(at) is some(ladder) and rungs.get(at) is some(rung) {
    ladder.get(rung) else 0
  } else {
    0
  }
}

// Whether each ladder has a rung, and its costs never fall.
pub spec fn are_ladders(costs: [List<Cost>]) -> Bool {
  every ladder in costs {
    ladder.size > 0 and every looser in 0..ladder.size {
      every tighter in 0..looser { ladder[tighter] <= ladder[looser] }
    }
  }
}

// Returns the rungs of up to `limit` loosenings that have `wanted` records and can't be tightened,
// gentlest first. `costs` has the cost of each rung of each ladder, and they mustn't fall.
pub fn find(groups: [Group], costs: [List<Cost>], wanted: Size, limit: Size) -> List<List<Size>> {
  require wanted > 0, limit > 0

  var search = Search { groups, efforts: efforts_of(costs), wanted, limit }
  search.run_pass()
  while search.best.size < limit and search.least_refused is some(refused) {
    // A pass can take exponentially longer as the budget grows, so it only grows a little.
    search.budget = max(refused, search.budget + search.budget / 4)
    search.run_pass()
  }

  var best = copy search.best.unordered()
  best.sort_with(is_gentler)
  best.map(loosening => loosening.rungs)
}

fn efforts_of(costs: [List<Cost>]) -> List<List<Effort>> {
  require costs.sum(ladder => ladder.size) < 1 << 56  // No memory could hold more rungs.
  claim are_efforts_of(result, costs)
  claim orders_by_cost(result, costs)
  claim if are_ladders(costs) { grows_with_rungs(result) }

  efforts = costs.map(ladder => {
    List.filled_by(ladder.size, rung => Effort(ladder[rung]) * effort_per_cost + rung)
  })

  proof cost_outweighs_rungs(efforts, costs)
  prove if are_ladders(costs) { grows_with_rungs(efforts) } by {
    looser_takes_more_effort(efforts, costs)
  }

  efforts
}

fn is_gentler(a: Loosening, b: Loosening) -> Bool {
  (a.effort, -a.count, a.rungs[..]) < (b.effort, -b.count, b.rungs[..])
}

fn is_harsher(a: Loosening, b: Loosening) -> Bool { is_gentler(b, a) }

// Adds the best loosenings that are within the budget, and weren't found by an earlier pass.
fn Search.run_pass(edit self) {
  @least_refused = none
  var pending: List<Region> = [
    Region {
      floor: List.filled(@efforts.size, 0),
      candidates: List.filled_by(@groups.size, at => at),
    },
  ]

  while pending.pop() is some(region) { @explore(region, edit pending) }
}

// Rules a region out, takes its one tight loosening, or adds smaller regions to `pending`.
fn Search.explore(edit self, take region: Region, edit pending: List<Region>) {
  @drop_unaffordable(edit region)
  @drop_superseded(edit region)
  if region.candidates.sum(at => @groups[at].count) < @wanted { return }

  demand = @demand(region)
  if @raise_floor(edit region, demand) {
    pending.push(region)
    return
  }

  // If the floor has enough records, then everything else in the region could be tightened.
  if @count_within(region, region.floor) >= @wanted {
    @consider_floor(region)
    return
  }

  // Split on the ladder that keeps the most records out: it either stays where it is, or climbs.
  ladder = List
      .filled_by(demand.size, at => demand[at][region.floor[at] + 1..].sum())
      .find_max_by(kept_out => kept_out)
    else panic("only a ladder can keep a record out")
  rung = region.floor[ladder]
  stays = Region {
    floor: region.floor,
    candidates: region.candidates.filter(at => @groups[at].needs[ladder] <= rung),
  }

  // A rung that no candidate needs could always be tightened, so those are passed over.
  region.floor[ladder] += 1
  while demand[ladder][region.floor[ladder]] == 0 { region.floor[ladder] += 1 }
  pending.push(region)
  pending.push(stays)
}

// Drops the groups that no loosening in the region can return within the budget.
fn Search.drop_unaffordable(edit self, edit region: Region) {
  floor = copy region.floor
  region.candidates.retain(at => {
    effort = @effort_to_reach(@groups[at].needs, floor)
    if effort > @budget { @least_refused = min(effort, @least_refused else effort) }
    effort <= @budget
  })
}

// Drops the groups that can only be returned by giving up all that a known loosening does. Any
// loosening that returns one is that known one, or could be tightened to it.
fn Search.drop_superseded(self, edit region: Region) {
  floor = copy region.floor
  for known in @best.unordered() {
    region.candidates.retain(at => {
      needs = @groups[at].needs
      any ladder, rung in known.rungs { rung > floor[ladder] and rung > needs[ladder] }
    })
  }
}

// The effort of the gentlest loosening that's at least as loose as both `needs` and `floor`.
fn Search.effort_to_reach(self, needs: [Size], floor: [Size]) -> Effort {
  claim result == total_effort(@efforts, looser_of(needs, floor))

  var total: Effort = 0
  for ladder, efforts in @efforts {
    invariant total
      == range_list(0, ladder).sum(at => effort_at(@efforts, looser_of(needs, floor), at))

    total += efforts[max(needs[ladder], floor[ladder])]
  }

  total
}

// Counts the candidate records that need each rung of each ladder.
fn Search.demand(self, region: Region) -> List<List<Size>> {
  var demand = @efforts.map(ladder => List.filled(ladder.size, Size(0)))
  for at in region.candidates {
    group = @groups[at]
    for ladder, rung in group.needs { demand[ladder][rung] += group.count }
  }

  demand
}

// Climbs past the rungs that would leave too few records whatever the other ladders did. Returns
// whether there were any.
fn Search.raise_floor(self, edit region: Region, demand: [List<Size>]) -> Bool {
  var has_risen = false
  for ladder, counts in demand {
    edit rung = region.floor[ladder]
    var admitted = counts[..rung + 1].sum()
    while admitted < @wanted {
      rung += 1
      admitted += counts[rung]
      has_risen = true
    }
  }

  has_risen
}

fn Search.count_within(self, region: Region, rungs: [Size]) -> Size {
  region.candidates.sum(at => {
    group = @groups[at]
    if every ladder, need in group.needs { need <= rungs[ladder] } { group.count } else { 0 }
  })
}

// Keeps the region's floor if it can't be tightened, and is among the best so far.
fn Search.consider_floor(edit self, region: Region) {
  for ladder, rung in region.floor {
    if rung == 0 { continue }
    var tighter = copy region.floor
    tighter[ladder] = rung - 1
    if @count_within(region, tighter) >= @wanted { return }
  }

  loosening = Loosening {
    rungs: region.floor,
    effort: @effort_to_reach(region.floor, region.floor),
    count: @count_within(region, region.floor),
  }

  @best.push(loosening, is_harsher)
  if @best.size > @limit { _ = @best.pop(is_harsher) }

  // Once the list is full, nothing that takes more effort than its worst can get on it.
  if @best.size == @limit and @best.peek() is some(worst) { @budget = worst.effort }
}
