// Combines the records' needs into the gentlest loosenings that have enough records.
//
// Trying every combination of rungs would take too long, so this is a branch and bound. It splits
// the combinations into regions, and abandons a region once too few records are within its budget.
// The budget starts at nothing, and grows until enough loosenings have been found. If a pass is
// slow, it also works out the best that a region could do, which lets it pass over those that only
// tie.

part proofs/best, proofs/efforts, proofs/regions

import ./condition { Cost }
import ./ladders { are_ladders, is_on, is_tighter_first, looser_of, total_cost }
import ./limits { Limits, can_reach, is_within }
import ./needs { Group, count_returned }
import ./outlook { Prospect }
import ./search { is_as_tight }
import ./tally {
  count_returned_from, demand_of, first_with_enough, is_demand_of, kept_out_by, ladder_to_split,
  needing, records_in, returned_from,
}

// Orders loosenings by their cost, and then by how many rungs they climb, in one number that can be
// added up. Counting rungs keeps the budget useful when many of them are free.
type Effort = i128

// One unit of cost outweighs any number of rungs.
const effort_per_cost: Effort = 1 << 56

type Loosening { rungs: List<Size>, effort: Effort, count: Size }

// The loosenings from `floor` up to `ceiling`. Those that still matter only return groups in
// `candidates`. No candidate is above the ceiling, so the code never has to look at it.
type Region { floor: List<Size>, ceiling: ProofOnly<List<Size>>, candidates: List<Size> }

// How a region could do against the worst of the best loosenings so far.
type Chance = ruled_out | may_tie | may_win

type Search {
  groups: [Group],
  costs: [List<Cost>],
  // What the shopper allows. Unlike the budget, these never grow.
  limits: Limits,
  // The effort of each rung of each ladder.
  efforts: List<List<Effort>>,
  wanted: Size,
  max_offers: Size,
  budget: Effort = 0,
  // The least effort that this pass has turned down, or none if the budget has hidden nothing.
  least_refused: Effort? = none,
  // The best loosenings so far, with the worst of them on top.
  best: Heap<Loosening> = Heap(),
}

// The order of loosenings: by cost, then fewest rungs, then most records, then earlier ladders.
pub spec fn goes_before(groups: [Group], costs: [List<Cost>], a: [Size], b: [Size]) -> Bool {
  if total_cost(costs, a) != total_cost(costs, b) {
    return total_cost(costs, a) < total_cost(costs, b)
  }

  if a.sum() != b.sum() { return a.sum() < b.sum() }
  wins_tie(groups, a, b)
}

spec fn wins_tie(groups: [Group], a: [Size], b: [Size]) -> Bool {
  count_returned(groups, a) > count_returned(groups, b)
    or (count_returned(groups, a) == count_returned(groups, b) and is_tighter_first(a, b))
}

// Whether the loosening has enough records, and wouldn't if any one ladder went back a rung.
pub spec fn is_just_enough(groups: [Group], rungs: [Size], wanted: Size) -> Bool {
  count_returned(groups, rungs) >= wanted and every at, rung in rungs {
    rung == 0 or count_returned(groups, rungs.with_item_at(at, rung - 1)) < wanted
  }
}

// Returns the rungs of up to `max_offers` loosenings that are within the limits, have `wanted`
// records and can't be tightened, gentlest first. `costs` has the cost of each rung of each ladder,
// and they mustn't fall.
internal fn find(
  groups: [Group],
  costs: [List<Cost>],
  wanted: Size,
  max_offers: Size,
  limits: Limits = Limits {},
) -> List<List<Size>> {
  require wanted > 0, max_offers > 0, needs.are_on(groups, costs)
  proved require are_ladders(costs)
  claim result.size <= max_offers
  claim every rungs in result {
    is_within(limits, costs, rungs) and is_just_enough(groups, rungs, wanted)
  }

  claim every later in 0..result.size {
    every earlier in 0..later { goes_before(groups, costs, result[earlier], result[later]) }
  }

  // One is only left out if the list is full of gentler ones.
  claim every other: List<Size> {
    if is_within(limits, costs, other)
        and is_just_enough(groups, other, wanted)
        and not result.has(other) {
      result.size == max_offers
        and every rungs in result { goes_before(groups, costs, rungs, other) }
    }
  }

  var state = Search { groups, costs, limits, efforts: efforts_of(costs), wanted, max_offers }
  state.run_pass()
  while state.best.size < max_offers and state.least_refused is some(refused) {
    // After a pass, each loosening that's just enough is among the best, beaten by them, or over a
    // limit or the budget.
    invariant state.is_sound() and state.is_covered_by([])

    // A pass can take exponentially longer as the budget grows, so it only grows a little.
    state.budget = max(refused, state.budget + state.budget / 4)
    state.run_pass()
  }

  proof nothing_is_missed(state)
  var best = copy state.best.unordered()
  proof is_an_order(best)
  best.sort_with(is_gentler)
  proof permutation_distinct(best, state.best.items(), each => each.rungs)
  prove every each in best { state.best.items().has(each) }
  prove every each in best { state.is_measured(each) }
  prove every later in 0..best.size {
    every earlier in 0..later { is_gentler(best[earlier], best[later]) }
  }

  best.map(loosening => loosening.rungs)
}

fn efforts_of(costs: [List<Cost>]) -> List<List<Effort>> {
  require costs.sum(ladder => ladder.size) < 1 << 56  // No memory could hold more rungs.
  claim are_efforts_of(result, costs)
  claim adds_up(result, costs)
  claim if are_ladders(costs) { grows_with_rungs(result) }

  efforts = costs.map(ladder => {
    List.filled_by(ladder.size, rung => Effort(ladder[rung]) * effort_per_cost + rung)
  })

  proof cost_outweighs_rungs(efforts, costs)
  prove if are_ladders(costs) { grows_with_rungs(efforts) } by {
    looser_takes_more_effort(efforts, costs)
  }

  efforts
}

fn is_gentler(a: Loosening, b: Loosening) -> Bool {
  claim if a.rungs.size == b.rungs.size {
    result
      == if a.effort != b.effort {
        a.effort < b.effort
      } else if a.count != b.count {
        a.count > b.count
      } else {
        is_tighter_first(a.rungs, b.rungs)
      }
  }

  (a.effort, -a.count, a.rungs[..]) < (b.effort, -b.count, b.rungs[..])
}

fn is_harsher(a: Loosening, b: Loosening) -> Bool { is_gentler(b, a) }

// Adds a new loosening, and then drops the worst if there are too many.
fn keep_best(edit best: Heap<Loosening>, take added: Loosening, max_offers: Size) {
  proved require is_shortlist(best.items(), max_offers),
    every known in best.items() { known.rungs != added.rungs }
  claim is_shortlist(best.items(), max_offers)
  claim are_best_of(best.items(), (old best).items(), added, max_offers)

  spec all = best.items() + [added]
  proof is_an_order(all)
  proof is_an_order(best.items())
  best.push(added, is_harsher)
  spec pushed = best.items()
  proof is_an_order(pushed)
  proof permutation_distinct(pushed, all, each => each.rungs)
  if best.size > max_offers {
    _ = best.pop(is_harsher)
    proof permutation_distinct(best.items() + [pushed[0]], pushed, each => each.rungs)
    prove every kept in best.items() { kept.rungs != pushed[0].rungs }
    prove every kept in best.items() { is_gentler(kept, pushed[0]) }
    prove every each in all { each == pushed[0] or best.items().has(each) }
    prove all.has(pushed[0])
  }
}

// Adds the best loosenings that are within the budget, and weren't found by an earlier pass.
fn Search.run_pass(edit self) {
  proved require @is_sound()
  claim @has_task_of(old self) and @is_sound() and @is_covered_by([])

  @least_refused = none
  var pending: List<Region> = [
    Region {
      floor: List.filled(@efforts.size, 0),
      ceiling: proof_only(@efforts.map(ladder => Size(max(ladder.size - 1, 0)))),
      candidates: List.filled_by(@groups.size, at => at),
    },
  ]

  var work = 0
  while pending.pop() is some(region) {
    invariant @has_task_of(old self) and @is_sound() and @is_covered_by(pending)

    work += region.candidates.size * @costs.size
    @explore(region, edit pending, work)
  }
}

// Rules a region out, takes the one loosening in it that's just enough, or adds smaller regions to
// `pending`.
fn Search.explore(edit self, take region: Region, edit pending: List<Region>, work: Int) {
  proved require @is_sound(), @is_covered_by(pending + [region])
  claim @has_task_of(old self) and @is_sound() and @is_covered_by(pending)

  spec before = self
  spec whole = region
  @drop_over_limits(edit region)
  @drop_unaffordable(edit region)
  @drop_superseded(edit region)
  proof narrowing_keeps_cover(before, self, pending, whole, [region])
  most = region.candidates.sum(at => @groups[at].count)
  if most < @wanted {
    proof too_few_for_any(self, region)
    return
  }

  demand = demand_of(@groups, @efforts, region.candidates)
  if @raise_floor(edit region, demand) {
    pending.push(region)
    return
  }

  // If the floor has enough records, then everything else in the region could be tightened.
  least = count_returned_from(@groups, region.candidates, region.floor)
  if least >= @wanted {
    @consider_floor(region)
    return
  }

  kept_out = kept_out_by(demand, region.floor)
  looks_ahead = outlook.is_worthwhile(@limits, region.floor, demand, kept_out, most - least, work)
  chance = if looks_ahead { @chance_of(region) } else { Chance.may_win }
  if chance is :ruled_out { return }

  stays = @split(edit region, demand, kept_out, may_tie: chance is :may_tie)
  pending.push(region)
  pending.push(stays)
}

// Compares the best that a region could do with the budget, and with the best loosenings so far.
fn Search.chance_of(edit self, region: Region) -> Chance {
  proved require @is_sound(), @is_stocked(region)
  claim @follows(old self) and @is_sound()
  claim if result is :ruled_out {
    every rungs: List<Size> {
      if region.has(rungs) { not @is_missing(rungs) }
    }
  } else {
    identical(self, old self)
  }

  hope = @hope_for(region) else return :ruled_out
  effort = effort_of(hope)
  if effort > @budget {
    @least_refused = min(effort, @least_refused else effort)
    return :ruled_out
  }

  if @best.size < @max_offers { return :may_win }
  worst = @best.peek() else panic("a full list has a loosening")
  if worst.beats(hope, region.floor) {
    proof beaten_is_settled(self, region, hope)
    return :ruled_out
  }

  if effort == worst.effort and hope.count == worst.count { :may_tie } else { :may_win }
}

// Returns the gentlest of the region's prospects that has enough records. None of its loosenings
// can beat that.
fn Search.hope_for(self, region: Region) -> Prospect? {
  proved require @is_sound(), @is_stocked(region)
  claim every rungs: List<Size> {
    if region.has(rungs) and @is_missing(rungs) { result is some(hope) and @is_bound(hope, rungs) }
  }

  all = outlook.prospects(@groups, @costs, @limits, region.floor, region.candidates)
  enough = all.filter(each => each.count >= @wanted)
  prove every rungs: List<Size> {
    if region.has(rungs) and @is_missing(rungs) {
      any each in enough { @is_as_good(each, rungs) }
    }
  } by {
    candidates_suffice(self, region, rungs, rungs)
  }

  enough.min_by(each => each.rank())
}

fn effort_of(hope: Prospect) -> Effort { Effort(hope.cost) * effort_per_cost + hope.climbed }

// Whether this goes before every loosening from the floor up that does no better than the hope.
fn Loosening.beats(self, hope: Prospect, floor: [Size]) -> Bool {
  claim if @rungs.size == floor.size { result == @is_before(hope, floor) }

  (@effort, -@count, @rungs[..]) < (effort_of(hope), -hope.count, floor)
}

// Splits one ladder. The region climbs it, and the part that stays below is returned.
fn Search.split(
  self,
  edit region: Region,
  demand: [List<Size>],
  kept_out: [Size],
  may_tie: Bool,
) -> Region {
  proved require @is_sound(),
    @is_stocked(region),
    is_demand_of(demand, @groups, @efforts, region.candidates)
  claim @is_stocked(region) and @is_stocked(result)
  claim every rungs: List<Size> {
    if (old region).has(rungs) and @is_missing(rungs) { region.has(rungs) or result.has(rungs) }
  }

  ladder = ladder_to_split(kept_out, may_tie)
  highest = demand[ladder].find_last_where(count => count > 0) else panic("there are candidates")

  // Splitting halfway lets a long stretch of the ladder be ruled out at once.
  rung = region.floor[ladder] + Size(highest - region.floor[ladder]) / 2
  stays = Region {
    floor: region.floor,
    ceiling: proof_only(region.ceiling.with_item_at(ladder, rung)),
    candidates: region.candidates.filter(at => @groups[at].needs[ladder] <= rung),
  }

  // A rung that no candidate needs could always be tightened, so those are passed over.
  var next = rung + 1
  while demand[ladder][next] == 0 {
    invariant rung < next and every passed in rung + 1..next {
      needing(@groups, region.candidates, ladder, passed) == 0
    }

    next += 1
  }

  spec whole = region
  prove every rungs: List<Size> {
    if whole.has(rungs) and rung < rungs[ladder] < next { not @is_missing(rungs) }
  } by {
    unneeded_rung_is_loose(self, whole, rungs, ladder)
  }

  proof none_above_ceiling(self, whole, ladder, next)
  region.floor[ladder] = next
  prove every rungs: List<Size> {
    if region.has(rungs) or stays.has(rungs) { whole.has(rungs) }
  }

  stays
}

// Drops the groups that no loosening in the region can return within the limits. This comes
// before the budget is applied, so that they're never a reason to raise it.
fn Search.drop_over_limits(self, edit region: Region) {
  proved require @is_sound(), @is_stocked(region)
  claim @is_stocked(region)
  claim region.floor == old region.floor and region.ceiling == old region.ceiling
  claim region.candidates.size == 0 or @is_within_limits(region.floor)

  if @limits == Limits {} { return }
  floor = copy region.floor
  spec whole = region
  region.candidates.retain(at => can_reach(@limits, @costs, @groups[at].needs, floor))
  proof over_limits_is_settled(self, whole, region)
}

// Drops the groups that no loosening in the region can return within the budget.
fn Search.drop_unaffordable(edit self, edit region: Region) {
  proved require @is_sound(), @is_stocked(region)
  claim @follows(old self) and @is_sound() and @is_stocked(region)
  claim region.candidates.size <= old region.candidates.size
  claim region.floor == old region.floor and region.ceiling == old region.ceiling
  claim region.candidates.size == 0 or total_effort(@efforts, region.floor) <= @budget

  floor = copy region.floor
  spec before = self
  spec whole = region
  region.candidates.retain(at => {
    effort = @effort_to_reach(@groups[at].needs, floor)
    if effort > @budget { @least_refused = min(effort, @least_refused else effort) }
    effort <= @budget
  })

  proof unaffordable_is_settled(before, self, whole, region)
}

// Drops the groups that can only be returned by giving up all that a known loosening does. Any
// loosening that returns one is that known one, or could be tightened to it.
fn Search.drop_superseded(self, edit region: Region) {
  proved require @is_sound(), @is_stocked(region)
  claim @is_stocked(region) and region.candidates.size <= old region.candidates.size
  claim region.floor == old region.floor and region.ceiling == old region.ceiling
  claim region.candidates.size == 0 or not @is_superseded(region.floor)

  floor = copy region.floor
  for done, known in @best.unordered() {
    invariant region.candidates.size == 0
      or every i in 0..done { not is_as_tight(@best.items()[i].rungs, floor) }

    spec whole = region
    region.candidates.retain(at => gives_up_more(known.rungs, @groups[at].needs, floor))
    proof superseded_is_settled(self, known, whole, region)
  }
}

// Whether `rungs` goes past both `needs` and `floor` on some ladder.
fn gives_up_more(rungs: [Size], needs: [Size], floor: [Size]) -> Bool {
  claim if rungs.size == needs.size and rungs.size == floor.size {
    result == not is_as_tight(rungs, looser_of(needs, floor))
  }

  any ladder, rung in rungs { rung > floor[ladder] and rung > needs[ladder] }
}

// The effort of the gentlest loosening that's at least as loose as both `needs` and `floor`.
fn Search.effort_to_reach(self, needs: [Size], floor: [Size]) -> Effort {
  claim result == total_effort(@efforts, looser_of(needs, floor))

  var total: Effort = 0
  for ladder, efforts in @efforts {
    invariant total
      == range_list(0, ladder).sum(at => effort_at(@efforts, looser_of(needs, floor), at))

    total += efforts[max(needs[ladder], floor[ladder])]
  }

  total
}

// Climbs past the rungs that would leave too few records whatever the other ladders did. Returns
// whether there were any.
fn Search.raise_floor(self, edit region: Region, demand: [List<Size>]) -> Bool {
  proved require @is_sound(),
    @is_stocked(region),
    is_demand_of(demand, @groups, @efforts, region.candidates)
  proved require records_in(@groups, region.candidates) >= @wanted
  claim @is_stocked(region) and (result or identical(region, old region))
  claim every rungs: List<Size> {
    if (old region).has(rungs) and @is_missing(rungs) { region.has(rungs) }
  }

  spec whole = region
  var has_risen = false
  for ladder, counts in demand {
    rung = first_with_enough(counts, region.floor[ladder], @wanted)
    if rung > region.floor[ladder] {
      proof too_few_up_to(self, whole, counts, ladder, rung - 1)
      region.floor[ladder] = rung
      has_risen = true
    }
  }

  has_risen
}

// Keeps the region's floor if it can't be tightened, and is among the best so far.
fn Search.consider_floor(edit self, region: Region) {
  proved require @is_sound(), @is_stocked(region), not @is_superseded(region.floor)
  proved require returned_from(@groups, region.candidates, region.floor) >= @wanted
  proved require total_effort(@efforts, region.floor) <= @budget, @is_within_limits(region.floor)
  claim @follows(old self) and @is_sound()
  claim every rungs: List<Size> {
    if region.has(rungs) { not @is_missing(rungs) }
  }

  proof candidates_suffice(self, region, region.floor, region.floor)
  prove every rungs: List<Size> {
    if region.has(rungs) and is_just_enough(@groups, rungs, @wanted) { rungs == region.floor }
  } by {
    nothing_tighter_has_enough(@groups, region.floor, rungs, @wanted)
  }

  for ladder, rung in region.floor {
    invariant @is_settled(region.floor) or every at in 0..ladder {
      region.floor[at] == 0
        or count_returned(@groups, region.floor.with_item_at(at, region.floor[at] - 1)) < @wanted
    }

    if rung == 0 { continue }
    var tighter = copy region.floor
    tighter[ladder] = rung - 1
    proof candidates_suffice(self, region, region.floor, tighter)
    if count_returned_from(@groups, region.candidates, tighter) >= @wanted { return }
  }

  @add(Loosening {
    rungs: region.floor,
    effort: @effort_to_reach(region.floor, region.floor),
    count: count_returned_from(@groups, region.candidates, region.floor),
  })
}

// Adds a loosening to the best so far, if it's good enough. One that's already beaten may have been
// counted too low, which does no harm, since it's dropped at once.
fn Search.add(edit self, take loosening: Loosening) {
  proved require @is_sound(), @may_add(loosening)
  claim @follows(old self) and @is_sound() and @is_settled((old loosening).rungs)

  spec before = self
  spec added = loosening
  keep_best(edit @best, loosening, @max_offers)
  proof is_an_order(@best.items())
  proof top_is_worst(@best.items())

  // Once the list is full, nothing that takes more effort than its worst can get on it.
  if @best.size == @max_offers and @best.peek() is some(worst) { @budget = worst.effort }
  proof adding_settles(before, self, added)
}
