// Rescues a search of a million records, no two of which have the same needs.
//
// A record is a six-digit number, and rung n of each ladder lets one digit be at most n. So the
// right answer is known: a search returns the product of one more than each of its rungs.
import rescue { Condition, Cost }

type Place = Int where it >= 1

fn has_small_digit(number: Int, place: Place, most: Int) -> Bool { number / place % 10 <= most }

fn digit_ladder(place: Place) -> Condition<Int> {
  var ladder = Condition<Int>.new("{place}s", "0", has_small_digit(_, place, 0))
  for most in 1..9 {
    ladder = ladder.or_else("at most {most}", has_small_digit(_, place, most), Cost(most))
  }

  ladder.or_drop(cost: 9)
}

fn main() {
  numbers = List.filled_by(1_000_000, number => number)
  conditions = List.filled_by(6, digit => digit_ladder(10.pow(digit)))
  :offers(offers) = rescue.suggest(numbers, conditions, wanted: 1000) else panic("no offers")

  // Thirteen rungs reach 972 records at best, and fourteen reach 1,296.
  is_right = offers.map(offer => offer.rungs)
      == [[2, 2, 2, 2, 3, 3], [2, 2, 2, 3, 2, 3], [2, 2, 2, 3, 3, 2]]
    and offers.all(offer => offer.count == 1296 and offer.near_misses.size == 1295)
  if not is_right { panic("wrong offers") }
}
