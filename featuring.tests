import random

const record_count = 9

// Offers of a few records each, which overlap a lot. They're fullest first, and each shows
// something new.
fn random_partial_offers(edit rng: random.Rng) -> List<Offer> {
  candidates = List.filled_by(8, _ => {
    List.filled_by(record_count, at => Size(at)).filter(_ => rng.below(4) == 0)
  })

  var offers = List<Offer>()
  for near_misses in candidates.sorted_by(each => -each.size) {
    offers.push(Offer { rungs: [], concessions: [], cost: 0, count: near_misses.size, near_misses })
    if not keeps_the_rules(offers) { offers.pop() }
  }

  offers
}

fn random_featured(edit rng: random.Rng) -> List<Size> {
  List.filled_by(2, _ => Size(rng.below(record_count)))
}

fn keeps_the_rules(offers: [Offer]) -> Bool {
  every at, each in offers {
    each.count <= offers[0].count and each.near_misses.any(position => {
      offers[..at].all(earlier => not earlier.near_misses.has(position))
    })
  }
}

// Every list that has the offers of both, and keeps the order of each.
fn merges(a: [Offer], b: [Offer]) -> List<List<Offer>> {
  if a.is_empty() or b.is_empty() { return [a + b] }
  merges(a[1..], b).map(rest => a[..1] + rest) + merges(a, b[1..]).map(rest => b[..1] + rest)
}

test "no order that keeps the rules has any featured offer further up" (seed: u64) {
  var rng = random.new(seed)
  for _ in 0..20 {
    offers = random_partial_offers(edit rng)
    featured = random_featured(edit rng)
    ahead = offers.filter(each => each.near_misses.any(at => featured.has(at)))
    allowed = merges(ahead, offers.filter(each => not ahead.has(each))).filter(keeps_the_rules)
    ordered = order_partial(offers, featured, record_count)
    expect allowed.has(ordered)
    for other in allowed {
      for each in ahead {
        expect ordered.find(each) is some(at) and not other[..at].has(each)
      }
    }
  }
}

test "the generated offers are often held back by each rule, and often move" {
  var rng = random.new(1), moved = 0, held_by_first = 0, held_by_others = 0
  for _ in 0..500 {
    offers = random_partial_offers(edit rng)
    featured = random_featured(edit rng)
    ordered = order_partial(offers, featured, record_count)
    marks = ordered.map(each => is_featured(each, featured))
    moved += Int(ordered != offers)
    held_by_first += Int(marks.size > 1 and not marks[0] and marks[1])
    held_by_others += Int(any at in 2..marks.size { not marks[at - 1] and marks[at] })
  }

  expect moved >= 50 and held_by_first >= 50 and held_by_others >= 15
}
