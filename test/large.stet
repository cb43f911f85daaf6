// Rescues a search of a million records, no two of which have the same needs.
//
// A record is a six-digit number, and rung n of each ladder lets one digit be at most n. So the
// right answer is known: a search returns the product of one more than each of its rungs.
import rescue { Condition, Cost, Limits }

type Place = Int where it >= 1

fn has_small_digit(number: Int, place: Place, most: Int) -> Bool { number / place % 10 <= most }

fn digit_ladder(place: Place) -> Condition<Int> {
  var ladder = Condition<Int>.new("{place}s", "0", has_small_digit(_, place, 0))
  for most in 1..9 {
    ladder = ladder.or_else("at most {most}", has_small_digit(_, place, most), Cost(most))
  }

  ladder.or_drop(cost: 9)
}

fn expect_partial(
  numbers: [Int],
  conditions: [Condition<Int>],
  limits: Limits,
  wanted: Size,
  count: Size,
  rungs: [List<Size>],
) {
  is_right = rescue.suggest_within(numbers, conditions, limits, wanted)
      is :partial_offers(offers, shortfall)
    and shortfall == rescue.Shortfall { count: 1, most: 1_000_000 }
    and offers.map(offer => offer.rungs) == rungs
    and offers.all(offer => offer.count == count and offer.near_misses.size == count - 1)
  if not is_right { panic("wrong partial offers within {limits}") }
}

// Features the 100,000 numbers whose last digit is 3, from the highest down.
fn check_featuring(numbers: [Int], conditions: [Condition<Int>]) {
  featured = List.filled_by(100_000, at => Size(999_993 - 10 * at))

  // Only the last of the six fullest offers reaches a last digit of 3.
  limits = Limits { max_cost: 13 }
  :partial_offers(partial, _) = rescue.suggest_within(
    numbers,
    conditions,
    limits,
    1000,
    6,
    featured,
  ) else panic("no partial offers")
  if partial[0].rungs != [3, 2, 2, 2, 2, 2]
      or partial.map(offer => offer.featured_near_misses(featured).size) != [243, 0, 0, 0, 0, 0] {
    panic("wrong featured partial offers")
  }

  // So do the last five of the fifteen gentlest.
  :offers(plain) = rescue.suggest(numbers, conditions, 1000, 15) else panic("no offers")
  :offers(full) = rescue.suggest(numbers, conditions, 1000, 15, featured) else panic("no offers")
  if full != plain[10..] + plain[..10]
      or full[0].featured_near_misses(featured) != full[0].near_misses.filter(at => at % 10 == 3) {
    panic("wrong featured offers")
  }
}

fn main() {
  numbers = List.filled_by(1_000_000, number => number)
  conditions = List.filled_by(6, digit => digit_ladder(10.pow(digit)))
  :offers(offers) = rescue.suggest(numbers, conditions, wanted: 1000) else panic("no offers")

  // Thirteen rungs reach 972 records at best, and fourteen reach 1,296.
  is_right = offers.map(offer => offer.rungs)
      == [[2, 2, 2, 2, 3, 3], [2, 2, 2, 3, 2, 3], [2, 2, 2, 3, 3, 2]]
    and offers.all(offer => offer.count == 1296 and offer.near_misses.size == 1295)
  if not is_right { panic("wrong offers") }

  if rescue.suggest_within(numbers, conditions, Limits { max_cost: 14 }, wanted: 1000)
      != :full_offers(offers) {
    panic("wrong full offers")
  }

  expect_partial(numbers, conditions, Limits { max_cost: 13 }, wanted: 1000, count: 972, rungs: [
    [2, 2, 2, 2, 2, 3],
    [2, 2, 2, 2, 3, 2],
    [2, 2, 2, 3, 2, 2],
  ])
  expect_partial(numbers, conditions, Limits { max_loosened: 2 }, wanted: 1000, count: 100, rungs: [
    [0, 0, 0, 0, 9, 9],
    [0, 0, 0, 9, 0, 9],
    [0, 0, 0, 9, 9, 0],
  ])

  // Many loosenings come close to these, and each returns a large share of the records.
  expect_partial(
    numbers,
    conditions,
    Limits { max_cost: 37 },
    wanted: 2_000_000,
    count: 134_456,
    rungs: [[6, 6, 6, 6, 6, 7], [6, 6, 6, 6, 7, 6], [6, 6, 6, 7, 6, 6]],
  )

  check_featuring(numbers, conditions)
}
