// Times searches in which a great many offers tie, because each near miss fails just one condition
// and each rung costs 1 more than the last.
import random
import rescue { Condition, Limits, Offer }
import tasks
import ./distances { Distances, even_costs, single_misses }

fn conditions_of(ladders: Size, top: Size, step: Int = 1) -> List<Condition<Distances>> {
  List.filled_by(ladders, at => distances.ladder(at, even_costs(top, step)))
}

// This counts processor time, since other scripts run beside this one.
const ten_seconds = tasks.Limits { cpu: :total(10s) }

// Each offer's cost and count are both `total`, and its rungs are 0 up to those that are given.
fn expect_soon(
  name: Str,
  total: Int,
  last_rungs: [List<Size>],
  search: concurrent fn() -> List<Offer>,
) {
  start = Clock.monotonic()
  offers = tasks.isolated(limits: ten_seconds, search) catch _ { panic("{name} didn't finish") }
  Console.print("{name}: {(Clock.monotonic() - start).ms()} ms")
  is_right = offers.size == last_rungs.size and every at, offer in offers {
    offer.cost == total
      and offer.count == total
      and offer.rungs.sum() == total
      and offer.rungs.last_items(last_rungs[at].size) == last_rungs[at]
  }

  if not is_right { panic("wrong offers for {name}") }
}

fn full(records: [Distances], conditions: [Condition<Distances>], wanted: Size) -> List<Offer> {
  outcome = rescue.suggest(records, conditions, wanted) catch _ { panic("a bad ladder") }
  :offers(offers) = outcome else panic("no offers")
  offers
}

fn partial(
  records: [Distances],
  conditions: [Condition<Distances>],
  limits: Limits,
  wanted: Size,
) -> List<Offer> {
  outcome = rescue.suggest_within(records, conditions, limits, wanted) catch _ {
    panic("a bad ladder")
  }

  :partial_offers(offers, _) = outcome else panic("no partial offers")
  offers
}

fn five_long_ladders() {
  records = single_misses(5, 999) + List.filled(5005, List.filled(5, u16(999)))
  conditions = conditions_of(5, 999)
  expect_soon(
    "five ladders",
    100,
    [[0, 100], [1, 99], [2, 98]],
    () => full(records, conditions, 100),
  )
  expect_soon("five ladders, partial", 99, [[0, 99], [1, 98], [2, 97]], () => {
    partial(records, conditions, Limits { max_cost: 99 }, 100)
  })
}

fn ten_ladders() {
  records = single_misses(10, 20)
  conditions = conditions_of(10, 20)
  expect_soon("ten ladders", 20, [[0, 20], [1, 19], [2, 18]], () => full(records, conditions, 20))
}

// These are the rungs of the last twelve conditions, which are numbered from 19.
fn dropping(numbers: [Int]) -> List<Size> { List.filled_by(12, at => Size(numbers.has(19 + at))) }

fn thirty_drops() {
  records = single_misses(30, 1)
  conditions = List.filled_by(30, at => distances.ladder(at, []).or_drop(cost: 1))

  first = dropping([21, 22, 23, 24, 25, 26, 27, 28, 29, 30])
  second = dropping([20, 22, 23, 24, 25, 26, 27, 28, 29, 30])
  third = dropping([20, 21, 23, 24, 25, 26, 27, 28, 29, 30])
  expect_soon("thirty drops", 10, [first, second, third], () => full(records, conditions, 10))

  third_to_add = dropping([19, 22, 23, 24, 25, 26, 27, 28, 29, 30])
  expect_soon("thirty drops, partial", 10, [first, second, third_to_add], () => {
    partial(records, conditions, Limits { max_loosened: 10 }, 11)
  })
}

// The looser rungs mostly cost one amount more than the last, and mostly add one number of records.
// A few records miss two conditions. Which offers are right is proved, so this only takes the time.
fn drawn_search(seed: u64, ladders: Size, top: Size, reach: Size) {
  var rng = random.new(seed)
  step = rng.choice([0, 1, 1, 1, 7]) else panic("there are choices")
  conditions = conditions_of(ladders, top, step)
  copies = rng.between(1, 2)
  odd_in_100 = rng.choice([0, 0, 3, 50]) else panic("there are choices")
  var records = single_misses(ladders, top).flat_map(record => {
    List.filled(if rng.below(100) < odd_in_100 { rng.below(3) } else { copies }, record)
  })

  for _ in 0..(rng.choice([0, 0, 1, 10]) else panic("there are choices")) {
    var record = List.filled(ladders, u16(0))
    for _ in 0..2 {
      record[rng.below(ladders)] = u16(rng.between(1, min(top, reach)))
    }

    records.push(record)
  }

  wanted = Size(reach * copies - rng.below(2))
  limits = Limits {
    max_cost: if rng.below(3) > 0 { (reach - rng.below(3)) * step } else { none },
    max_loosened: if rng.below(2) > 0 { ladders / 3 + rng.below(3) } else { none },
  }

  tasks.isolated(limits: ten_seconds, () => {
    _ = rescue.suggest_within(records, conditions, limits, wanted)
  }) catch _ {
    panic("a drawn search didn't finish")
  }
}

fn main() {
  for seed in 0..20 {
    drawn_search(u64(seed), ladders: 30, top: 1, reach: 10)
    drawn_search(u64(seed), ladders: 10, top: 20, reach: 20)
    drawn_search(u64(seed), ladders: 5, top: 999, reach: 100)
  }

  five_long_ladders()
  ten_ladders()
  thirty_drops()
}
