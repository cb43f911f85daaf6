// Compares the package with a slow model that tries every combination of rungs. The model is
// written from the rules, and calls none of the package's code.

import random
import rescue { Concession, Condition, Cost, Limits, Offer, Shortfall }

// A record has a distance from the ideal on each ladder, and each rung reaches a certain distance.
pub data Item { distances: List<Int> }
pub data Step { label: Text, reach: Int, cost: Cost }
pub data Ladder { steps: List<Step>, is_mandatory: Bool }
pub data World { items: List<Item>, ladders: List<Ladder> }

data Expected { cost: Int, rungs: List<Size>, found: List<Size> }

// The most ladders that a world has, looser rungs on each, and records.
table Shape | ladders: Int | steps: Int | items: Int {
  small     | 5            | 3          | 90
  long      | 2            | 40         | 60
  wide      | 9            | 1          | 120
  crowded   | 4            | 4          | 600
}

// There are few distances and costs, so that ties, free rungs and rungs that add nothing are all
// common. Most ladders reach every record, since otherwise there's seldom more than one offer.
fn random_world(edit rng: random.Rng, shape: Shape) -> World {
  farthest = shape.steps
  cost_steps =
    rng.choice([1, 2, 4, 1_000_000, (1 << 32) / farthest]) else panic("there are choices")
  ladder_count = shape.ladders - if rng.below(6) == 0 { rng.below(shape.ladders + 1) } else { 0 }
  ladders = List.filled_by(Size(ladder_count), _ => {
    var steps: List<Step> = [Step { label: "0", reach: 0, cost: 0 }]
    step_count = shape.steps - if rng.below(6) == 0 { rng.below(shape.steps + 1) } else { 0 }
    is_free = rng.below(6) == 0
    for at in 0..step_count {
      is_drop = at == step_count - 1 and rng.below(6) > 0
      reach = steps[at].reach + if is_drop { farthest } else { Int(rng.below(6) > 0) }
      extra = if is_free { 0 } else { rng.below(cost_steps) }
      steps.push(Step { label: "{at + 1}", reach, cost: steps[at].cost + Cost(extra) })
    }

    Ladder { steps, is_mandatory: rng.below(16) == 0 }
  })

  items = List.filled_by(Size(rng.below(shape.items)), _ => {
    Item { distances: ladders.map(_ => rng.below(farthest + 1)) }
  })

  World { items, ladders }
}

fn reaches(item: Item, ladder: Size, reach: Int) -> Bool { item.distances[ladder] <= reach }

fn conditions_of(world: World) -> List<Condition<Item>> {
  List.filled_by(world.ladders.size, at => {
    ladder = world.ladders[at]
    var condition = Condition<Item>.new("{at}", "0", reaches(_, at, ladder.steps[0].reach))
    for rung in 1..ladder.steps.size {
      step = ladder.steps[rung]
      condition = condition.or_else(step.label, reaches(_, at, step.reach), step.cost)
    }

    if ladder.is_mandatory { condition.mandatory() } else { condition }
  })
}

fn found_with(world: World, rungs: [Size]) -> List<Size> {
  List.filled_by(world.items.size, at => Size(at)).filter(at => {
    every i, ladder in world.ladders {
      world.items[at].distances[i] <= ladder.steps[rungs[i]].reach
    }
  })
}

// The first is the search as it was asked for.
fn combinations(world: World) -> List<List<Size>> {
  var all: List<List<Size>> = [[]]
  for ladder in world.ladders {
    choices = if ladder.is_mandatory { 1 } else { ladder.steps.size }
    all = all.flat_map(rungs => List.filled_by(choices, rung => rungs + [rung]))
  }

  all
}

fn is_tighter(a: [Size], b: [Size]) -> Bool {
  a != b and every at, rung in a { rung <= b[at] }
}

fn measured(world: World, rungs: [Size]) -> Expected {
  var cost = 0
  for at, rung in rungs { cost += world.ladders[at].steps[rung].cost }
  Expected { cost, rungs, found: found_with(world, rungs) }
}

fn model_offers(world: World, wanted: Size) -> List<Expected> {
  enough = combinations(world).filter(rungs => found_with(world, rungs).size >= wanted)
  enough
    .filter(rungs => not enough.any(other => is_tighter(other, rungs)))
    .map(rungs => measured(world, rungs))
    .sorted_by(each => (each.cost, each.rungs.sum(), -each.found.size, each.rungs[..]))
}

fn Expected.loosened(self) -> Int { @rungs.count(rung => rung > 0) }

fn Expected.respects(self, limits: Limits) -> Bool {
  if limits.max_cost is some(most) and @cost > most { return false }
  if limits.max_loosened is some(most) and @loosened() > most { return false }
  true
}

// `all` has every combination, and the first is the search as it was asked for.
fn model_partial_offers(all: [Expected], limits: Limits) -> List<Expected> {
  in_order = all
    .filter(each => each.respects(limits))
    .sorted_by(each => (-each.found.size, each.cost, each.rungs.sum(), each.rungs[..]))
  var kept = List<Expected>(), seen = Set.of(all[0].found)
  for each in in_order {
    if each.found.all(at => seen.has(at)) { continue }
    seen.extend(each.found)
    kept.push(each)
  }

  kept
}

fn Expected.featured_near_misses(self, exact: [Size], featured: [Size]) -> List<Size> {
  @found.filter(position => featured.has(position) and not exact.has(position))
}

// Whether the first offer is the fullest, and each shows a record that none before it does.
fn keeps_partial_rules(offers: [Expected], exact: [Size]) -> Bool {
  var seen = Set.of(exact)
  for each in offers {
    if each.found.size > offers[0].found.size or each.found.all(at => seen.has(at)) { return false }
    seen.extend(each.found)
  }

  true
}

// Moves featured offers up a place at a time, until none can move.
fn model_featuring(
  take offers: List<Expected>,
  exact: [Size],
  featured: [Size],
  are_partial: Bool,
) -> List<Expected> {
  var is_featured = offers.map(each => each.featured_near_misses(exact, featured).size > 0)
  var has_moved = true
  while has_moved {
    has_moved = false
    for at in 1..offers.size {
      if is_featured[at - 1] or not is_featured[at] { continue }
      offers.swap(at - 1, at)
      if are_partial and not keeps_partial_rules(offers, exact) {
        offers.swap(at - 1, at)
      } else {
        is_featured.swap(at - 1, at)
        has_moved = true
      }
    }
  }

  offers
}

// A few positions, in any order, which may be repeated or past the last record.
fn random_featured(edit rng: random.Rng, world: World) -> List<Size> {
  List.filled_by(
    1 + rng.below(1 + world.items.size / 8),
    _ => Size(rng.below(world.items.size + 3)),
  )
}

fn compare<R>(
  world: World,
  records: [R],
  conditions: [Condition<R>],
  wanted: Size,
  max_offers: rescue.OfferLimit,
  featured: [Size],
) {
  outcome = rescue.suggest(records, conditions, wanted, max_offers)
  with_featured = rescue.suggest(records, conditions, wanted, max_offers, featured)
  if outcome is not :offers(_) { expect with_featured == outcome }
  exact = found_with(world, combinations(world)[0])
  if exact.size >= wanted {
    expect outcome == :enough(exact.size)
    return
  }

  expected = model_offers(world, wanted)
  if expected.is_empty() {
    most = combinations(world).map(rungs => found_with(world, rungs).size).max()
    expect outcome is :out_of_reach(count) and count == most
    return
  }

  :offers(offers) = outcome else panic("expected offers")
  compare_offers(world, records, conditions, offers, expected.first_items(max_offers))
  :offers(moved) = with_featured else panic("expected offers")
  compare_featuring(world, moved, offers, featured, are_partial: false)
}

// Asks with limits on either side of what some loosening gives up, and for counts on either side of
// what those allow.
fn compare_with_limits<R>(
  edit rng: random.Rng,
  world: World,
  records: [R],
  conditions: [Condition<R>],
  all: [Expected],
  featured: [Size],
) {
  limits = random_limits(edit rng, all)
  allowed = all.filter(each => each.respects(limits)).map(each => each.found.size).max()
    else panic("what was asked for is within any limits")
  shortfall = Shortfall { count: all[0].found.size, most: all[all.size - 1].found.size }
  partial = model_partial_offers(all, limits)
  for wanted in [Size(rng.below(allowed + 1)), allowed, allowed + 1, shortfall.most + 1] {
    max_offers = rng.choice([1, 2, 3, 1000]) else panic("there are choices")
    outcome = rescue.suggest_within(records, conditions, limits, wanted, max_offers)
    with_featured = rescue.suggest_within(records, conditions, limits, wanted, max_offers, featured)
    if shortfall.count >= wanted {
      expect outcome == :enough(shortfall.count) and with_featured == outcome
    } else if allowed >= wanted {
      :full_offers(offers) = outcome else panic("expected full offers")
      full = model_offers(world, wanted).filter(each => each.respects(limits))
      compare_offers(world, records, conditions, offers, full.first_items(max_offers))
      :full_offers(moved) = with_featured else panic("expected full offers")
      compare_featuring(world, moved, offers, featured, are_partial: false)
    } else if allowed > shortfall.count {
      :partial_offers(offers, reported) = outcome else panic("expected partial offers")
      expect reported == shortfall
      compare_offers(world, records, conditions, offers, partial.first_items(max_offers))
      :partial_offers(moved, also_reported) = with_featured else panic("expected partial offers")
      expect also_reported == shortfall
      compare_featuring(world, moved, offers, featured, are_partial: true)
    } else {
      expect outcome == :nothing_to_offer(shortfall) and with_featured == outcome
    }
  }
}

fn random_limits(edit rng: random.Rng, all: [Expected]) -> Limits {
  near = all[rng.below(all.size)]
  Limits {
    max_cost: if rng.below(4) > 0 { max(near.cost - rng.below(2), 0) } else { none },
    max_loosened: if rng.below(2) > 0 { max(near.loosened() - rng.below(2), 0) } else { none },
  }
}

fn compare_offers<R>(
  world: World,
  records: [R],
  conditions: [Condition<R>],
  offers: [Offer],
  expected: [Expected],
) {
  exact = found_with(world, List.filled(world.ladders.size, Size(0)))
  expect offers.map(offer => offer.rungs) == expected.map(it => it.rungs)
  for at, offer in offers {
    found = expected[at].found
    expect offer.cost == expected[at].cost
    expect offer.count == found.size and offer.count == exact.size + offer.near_misses.size
    expect offer.near_misses == found.filter(position => not exact.has(position))
    expect rescue.results(records, conditions, offer.rungs) == found
    expect offer.concessions == model_concessions(world, offer.rungs)
  }
}

// `plain` has the offers that are made with nothing featured, which have already been compared.
fn compare_featuring(
  world: World,
  moved: [Offer],
  plain: [Offer],
  featured: [Size],
  are_partial: Bool,
) {
  exact = found_with(world, List.filled(world.ladders.size, Size(0)))
  unmoved = plain.map(offer => measured(world, offer.rungs))
  expected = model_featuring(unmoved, exact, featured, are_partial)
  expect moved.map(offer => offer.rungs) == expected.map(it => it.rungs)
  for at, offer in moved {
    expect plain.has(offer)
    expect offer.featured_near_misses(featured)
      == expected[at].featured_near_misses(exact, featured)
  }
}

fn model_concessions(world: World, rungs: [Size]) -> List<Concession> {
  List
    .filled_by(rungs.size, at => {
      asked = world.ladders[at].steps[0].label
      step = world.ladders[at].steps[rungs[at]]
      Concession { condition: at, name: "{at}", asked, offered: step.label, cost: step.cost }
    })
    .filter(each => each.offered != each.asked)
}

// Expects a search to get the same outcomes as the world that describes it.
pub fn compare_requests<R>(
  edit rng: random.Rng,
  world: World,
  records: [R],
  conditions: [Condition<R>],
) {
  // The last two are on either side of what can be reached.
  all = combinations(world)
  most = found_with(world, all[all.size - 1]).size
  for wanted in [1, 2, 3, 5, 8, 13, rng.below(most + 1), most, most + 1] {
    max_offers = rng.choice([1, 2, 3, 1000]) else panic("there are choices")
    compare(world, records, conditions, Size(wanted), max_offers, random_featured(edit rng, world))
  }

  loosenings = all.map(rungs => measured(world, rungs))
  for _ in 0..3 {
    featured = random_featured(edit rng, world)
    compare_with_limits(edit rng, world, records, conditions, loosenings, featured)
  }
}

fn compare_random_world(seed: u64, shape: Shape) {
  var rng = random.new(seed)
  world = random_world(edit rng, shape)
  compare_requests(edit rng, world, world.items, conditions_of(world))
}

test "the offers are the ones that trying every combination finds" (seed: u64) {
  compare_random_world(seed, :small)
}

test "so are those on long ladders" (seed: u64) { compare_random_world(seed, :long) }
test "so are those on many ladders" (seed: u64) { compare_random_world(seed, :wide) }
test "so are those for hundreds of records" (seed: u64) { compare_random_world(seed, :crowded) }

test "a record needs the first rung that reaches it on each ladder" (seed: u64) {
  var rng = random.new(seed)
  world = random_world(edit rng, :small)
  conditions = conditions_of(world)
  all = combinations(world)
  for item in world.items {
    alone = World { ..world, items: [item] }
    expect rescue.rungs_needed(item, conditions)
      == all.first_where(rungs => found_with(alone, rungs).size == 1)
  }
}

// A search can only rank or prune wrongly where it has a choice.
test "the generated worlds often have several offers" {
  var rng = random.new(1)
  shape = each(Shape.all)
  worlds = List.filled_by(40, _ => random_world(edit rng, shape))
  wanted: Size = if shape is :crowded { 30 } else { 3 }
  expect worlds.count(world => model_offers(world, wanted).size > 3) >= 15
}

test "the generated limits often leave more than one partial offer" {
  var rng = random.new(1)
  shape = each(Shape.all)
  offer_counts = List.filled_by(100, _ => {
    world = random_world(edit rng, shape)
    all = combinations(world).map(rungs => measured(world, rungs))
    model_partial_offers(all, random_limits(edit rng, all)).size
  })

  expect offer_counts.count(count => count > 1) >= 15
}
