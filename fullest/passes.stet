// Finds partial offers by branch and bound.
//
// A group's leader is the first loosening, in the order of partial offers, that returns it. Going
// down that order keeps just the leaders of near misses, so one branch and bound finds many offers.
// A pass only looks for leaders that are within some slack of the fullest. The slack starts at
// nothing, and grows until enough have been found. If a pass is slow, it also works out the best
// that a region could do, which lets it pass over those that only tie.

part of fullest

import ../condition { Cost }
import ../ladders { is_on, looser_of }
import ../limits { Limits, can_reach, returned_can_be_reached }
import ../needs { Group, count_returned }
import ../outlook { Prospect }
import ../search { is_as_tight }
import ../tally {
  count_returned_from, demand_of, first_with_enough, is_demand_of, kept_out_by, ladder_to_split,
}

// The loosenings that are at least as loose as `floor`, and only return groups in `candidates`.
type Region { floor: List<Size>, candidates: List<Size> }

type Search {
  groups: [Group],
  costs: [List<Cost>],
  limits: Limits,
  // Whether each group is a near miss that no offer has shown yet.
  is_new: List<Bool>,
  // The best loosening so far that returns each new group.
  leaders: List<Frozen<Loosening>?> = [],
  slack: Size = 0,
  // This pass ignores loosenings that have fewer records than this.
  cutoff: Size = 0,
}

fn find_by_passes(
  groups: [Group],
  costs: [List<Cost>],
  max_offers: Size,
  limits: Limits,
) -> List<List<Size>> {
  proved require is_task(groups, costs)
  claim result.size <= max_offers and are_kept(groups, costs, limits, result)
  claim result.size == max_offers or shows_all(groups, costs, limits, result)

  var state = Search { groups, costs, limits, is_new: near_misses(groups) }
  var kept = List<List<Size>>()
  state.run_pass()
  while kept.size < max_offers {
    // Showing an offer only leaves fewer new groups, so the last pass's leaders still stand.
    invariant state.is_sound() and state.is_finished()
    invariant marks_unseen(state.is_new, groups, kept)

    if state.best_leader() is some(best) {
      proof best_is_next(groups, costs, limits, state.is_new, kept, best.rungs)
      mark_shown(edit state.is_new, groups, best.rungs)
      kept.push(best.rungs)
    } else if state.cutoff > 0 {
      state.slack = state.slack * 2 + 1
      state.run_pass()
    } else {
      break
    }
  }

  kept
}

// Returns the best leader of a new group, unless it's below the cutoff, where a better one may have
// been ignored.
fn Search.best_leader(self) -> Frozen<Loosening>? {
  proved require @is_sound(), @is_finished()
  claim if result is some(best) { is_best(@groups, @costs, @limits, @is_new, best.rungs) }
  claim if result is none and @cutoff == 0 { none_is_new(@groups, @costs, @limits, @is_new) }

  var best: Frozen<Loosening>? = none
  for at, leader in @leaders {
    invariant if best is some(known) {
      @is_fair(known) and known.count >= @cutoff and returns_new(@groups, @is_new, known.rungs)
    }

    invariant every rungs: List<Size> {
      every i in 0..at {
        if @is_new[i] and @is_led(i, rungs) and count_returned(@groups, rungs) >= @cutoff {
          best is some(known) and known.leads(@groups, @costs, rungs)
        }
      }
    }

    if @is_new[at] and leader is some(each) and each.count >= @cutoff {
      if best is some(known) {
        proof lead_passes_on(@groups, @costs, each, known)
        proof lead_passes_on(@groups, @costs, known, each)
        if not is_fuller(each, known) { continue }
      }

      best = each
    }
  }

  prove every rungs: List<Size> {
    if @is_within_limits(rungs)
        and returns_new(@groups, @is_new, rungs)
        and count_returned(@groups, rungs) >= @cutoff {
      best is some(known) and known.leads(@groups, @costs, rungs)
    }
  }

  // The best leads its own rungs too, so it can't have been counted too low.
  prove if best is some(known) { known.count == count_returned(@groups, known.rungs) }
  best
}

// Finds each new group's leader, if that has as many records as the cutoff that this pass ends on.
fn Search.run_pass(edit self) {
  proved require is_task(@groups, @costs), @is_new.size == @groups.size
  claim @has_task_of(old self) and @is_sound() and @is_finished()

  @leaders = @groups.map(_ => none)
  @cutoff = 0
  var pending: List<Region> = [
    Region {
      floor: List.filled(@costs.size, 0),
      candidates: List.filled_by(@groups.size, at => at),
    },
  ]

  var work = 0
  while pending.pop() is some(region) {
    invariant @has_task_of(old self) and @is_sound() and @is_covered_by(pending)

    work += region.candidates.size * @costs.size
    @explore(region, edit pending, work)
  }
}

// Rules a region out, takes its best loosening, or adds smaller regions to `pending`.
fn Search.explore(edit self, take region: Region, edit pending: List<Region>, work: Int) {
  proved require @is_sound(), @is_covered_by(pending + [region])
  claim @has_task_of(old self) and @is_sound() and @is_covered_by(pending)

  @drop_over_limits(edit region)
  most = Size(region.candidates.sum(at => @groups[at].count))
  fewest = @fewest_to_lead(region) else return

  if most < fewest {
    proof none_has_more(self, region)
    return
  }

  demand = demand_of(@groups, @costs, region.candidates)
  if @raise_floor(edit region, demand, fewest) {
    pending.push(region)
    return
  }

  // If the candidates can all be returned at once, then nothing else in the region is as good.
  top = @top_of(region)
  prove looser_of(top, region.floor) == top
  if can_reach(@limits, @costs, top, region.floor) {
    best = Loosening { rungs: top, cost: cost_of(@costs, top), count: most }
    proof top_leads(self, region, best)
    @nominate(region, best)
    return
  }

  least = count_returned_from(@groups, region.candidates, region.floor)
  kept_out = kept_out_by(demand, region.floor)
  may_tie = outlook.is_worthwhile(@limits, region.floor, demand, kept_out, most - least, work)
  if may_tie and not @may_lead(region) { return }

  // The part that climbs tends to raise the cutoff sooner, but the part that stays wins any tie.
  stays = @split(edit region, demand, kept_out, most, may_tie)
  (sooner, later) = if may_tie { (stays, region) } else { (region, stays) }
  pending.push(later)
  pending.push(sooner)
}

// Returns false if the region's prospects show that it has no better leader for any new group.
fn Search.may_lead(self, region: Region) -> Bool {
  proved require @is_sound(), @is_well_formed(region)
  claim result or every rungs: List<Size> { not (@is_in(region, rungs) and @is_missing(rungs)) }

  // The best prospect that returns a sought group may not return the others, which would then have
  // to make do with less. So this asks again once it has given up on some.
  var sought = region.candidates.filter(at => @is_new[at])
  while sought.size > 0 {
    invariant @has_all_unled(region, sought)

    hope = @hope_for(region, sought) else return false
    if hope.count < @cutoff { return false }
    spec before = sought
    sought_size = sought.size
    sought.retain(at => not (@leaders[at] is some(known) and known.beats(hope, region.floor)))
    proof beaten_are_led(self, region, hope, before, sought)
    if sought.size == sought_size { return true }
  }

  false
}

// Returns the fullest of the region's prospects that could return one of the sought groups.
fn Search.hope_for(self, region: Region, sought: [Size]) -> Prospect? {
  proved require @is_sound(), @is_well_formed(region)
  claim every rungs: List<Size> {
    if @returns_sought(region, sought, rungs) { result is some(hope) and @is_bound(hope, rungs) }
  }

  all = outlook.prospects(@groups, @costs, @limits, region.floor, region.candidates, sought)
  hopes = all.filter(each => each.has_sought)
  prove every rungs: List<Size> {
    if @returns_sought(region, sought, rungs) {
      any each in hopes { @is_bound(each, rungs) }
    }
  } by {
    sought_is_counted(self, region, sought, rungs)
  }

  hopes.min_by(each => (-each.count, each.cost, each.climbed))
}

// Whether this goes no later than any loosening from the floor up that does no better than the
// hope.
fn Loosening.beats(self, hope: Prospect, floor: [Size]) -> Bool {
  claim if @rungs.size == floor.size { result == @is_before(hope, floor) }

  (-@count, @cost, @rungs.sum(), @rungs[..]) <= (-hope.count, hope.cost, hope.climbed, floor)
}

// Drops the groups that no loosening in the region can return within the limits.
fn Search.drop_over_limits(self, edit region: Region) {
  proved require is_task(@groups, @costs), @is_well_formed(region)
  claim @is_well_formed(region)
  claim every rungs: List<Size> {
    if @is_within_limits(rungs) and @is_in(old region, rungs) { @is_in(region, rungs) }
  }

  floor = copy region.floor
  proof returned_can_be_reached(@limits, @costs, floor)
  region.candidates.retain(at => can_reach(@limits, @costs, @groups[at].needs, floor))
}

// Returns the fewest records with which a loosening in the region could become a leader, or none if
// the region has nothing new.
fn Search.fewest_to_lead(self, region: Region) -> Size? {
  claim if result is some(fewest) {
    @all_need(region, fewest)
  } else {
    every rungs: List<Size> { not (@is_in(region, rungs) and @is_missing(rungs)) }
  }

  var fewest: Size? = none
  for done, at in region.candidates {
    invariant every i in 0..done {
      if region.candidates[i] < @is_new.size and @is_new[region.candidates[i]] {
        fewest is some(count)
          and (count <= @cutoff
            or (@leaders.get(region.candidates[i]) is some(leader)
              and leader is some(known)
              and count <= known.count))
      }
    }

    if not @is_new[at] { continue }
    needed = max(@leaders[at]?.count else 0, @cutoff)
    fewest = min(needed, fewest else needed)
  }

  fewest
}

// Climbs past the rungs that would leave too few records whatever the other ladders did. Returns
// whether there were any.
fn Search.raise_floor(self, edit region: Region, demand: [List<Size>], fewest: Size) -> Bool {
  proved require @is_well_formed(region), @all_need(region, fewest)
  proved require is_demand_of(demand, @groups, @costs, region.candidates)
  claim @is_well_formed(region) and (result or identical(region, old region))
  claim every rungs: List<Size> {
    if @is_in(old region, rungs) and @is_missing(rungs) { @is_in(region, rungs) }
  }

  floor = List.filled_by(demand.size, at => first_with_enough(demand[at], region.floor[at], fewest))
  prove every rungs: List<Size> {
    every at in 0..floor.size {
      if @is_in(region, rungs) and rungs[at] < floor[at] { count_returned(@groups, rungs) < fewest }
    }
  } by {
    rung_admits(self, region, demand, rungs, at, floor[at])
  }

  if floor == region.floor { return false }
  region.floor = floor
  true
}

// Returns the region's tightest loosening that returns all of its candidates.
fn Search.top_of(self, region: Region) -> List<Size> {
  proved require is_task(@groups, @costs), @is_well_formed(region)
  claim @is_top_of(region, result)

  var top = copy region.floor
  for at in region.candidates {
    invariant is_on(@costs, top) and is_as_tight(region.floor, top)

    climb_to(edit top, @groups[at].needs)
  }

  top
}

fn climb_to(edit rungs: List<Size>, needs: [Size]) {
  proved require rungs.size == needs.size
  claim rungs.size == needs.size
    and every at, rung in rungs { rung == max((old rungs)[at], needs[at]) }

  for ladder, need in needs { rungs[ladder] = max(rungs[ladder], need) }
}

// Makes the loosening, which returns all of the region's candidates, the leader of each that has no
// better one.
fn Search.nominate(edit self, region: Region, take loosening: Loosening) {
  proved require @is_sound(),
    @is_fair(loosening),
    returns_all(@groups, region.candidates, loosening.rungs)
  claim @has_task_of(old self) and @is_sound()
  claim every rungs: List<Size> {
    if @is_missing(rungs) {
      (old self).is_missing(rungs)
        and not (@is_in(region, rungs) and (old loosening).leads(@groups, @costs, rungs))
    }
  }

  @cutoff = Size(max(@cutoff, loosening.count - @slack))
  nominee = Frozen.of(loosening)
  for done, at in region.candidates {
    invariant @has_task_of(old self) and @is_sound() and @cutoff >= old @cutoff
    invariant every rungs: List<Size> {
      every i in 0..@groups.size {
        if (old self).is_led(i, rungs) { @is_led(i, rungs) }
      }
    }

    invariant every rungs: List<Size> {
      every i in 0..done {
        if nominee.leads(@groups, @costs, rungs) { @is_led(region.candidates[i], rungs) }
      }
    }

    if @leaders[at] is some(known) {
      proof lead_passes_on(@groups, @costs, nominee, known)
      if not is_fuller(nominee, known) { continue }
    }

    @leaders[at] = nominee
  }
}

// Splits a ladder at the rung that lets in half of the records that it keeps out. The region climbs
// to that rung, and the part that stays below it is returned.
fn Search.split(
  self,
  edit region: Region,
  demand: [List<Size>],
  kept_out: [Size],
  most: Size,
  may_tie: Bool,
) -> Region {
  proved require @is_well_formed(region), is_demand_of(demand, @groups, @costs, region.candidates)
  claim @is_well_formed(region) and @is_well_formed(result)
  claim every rungs: List<Size> {
    if @is_in(old region, rungs) { @is_in(region, rungs) or @is_in(result, rungs) }
  }

  ladder = ladder_to_split(kept_out, may_tie)
  rung = first_with_enough(demand[ladder], region.floor[ladder], Size(most - kept_out[ladder] / 2))
  stays = Region {
    floor: region.floor,
    candidates: region.candidates.filter(at => @groups[at].needs[ladder] < rung),
  }

  region.floor[ladder] = rung
  stays
}
