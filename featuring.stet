// Moves featured offers up a list that has already been chosen. It never adds or drops an offer,
// since a featured one could then take the place of one that's cheaper.

import ./offer { Offer }

fn is_featured(offer: Offer, featured: [Size]) -> Bool {
  offer.featured_near_misses(featured).size > 0
}

// Puts the featured offers ahead of the others. Each kind keeps its order.
pub fn order_full(take offers: List<Offer>, featured: [Size]) -> List<Offer> {
  var ahead = List<Offer>(), behind = List<Offer>()
  for each in take offers {
    if is_featured(each, featured) { ahead.push(each) } else { behind.push(each) }
  }

  ahead.append(behind)
  ahead
}

// Puts the featured offers as far ahead as the rules for partial offers allow: the first still has
// the most records, and each still has a near miss that none before it has. Each kind keeps its
// order.
pub fn order_partial(
  take offers: List<Offer>,
  featured: [Size],
  record_count: Size,
) -> List<Offer> {
  if featured.is_empty() { return offers }

  // Moving up can't cost an offer its new near miss, so only moving down needs checking. Each offer
  // that isn't featured goes down as far as it can, starting with the last. Those from `end` on are
  // settled, and `times_shown` says how many of the others show each record.
  var end = offers.size, times_shown = count_showings(offers, record_count)
  for at in reverse 0..offers.size {
    if is_featured(offers[at], featured) { continue }
    while end > at + 1 and not can_go_last(offers[..end], at, times_shown) {
      end -= 1
      uncount(edit times_shown, offers[end])
    }

    end -= 1
    uncount(edit times_shown, offers[at])
    moved = offers.remove(at)
    offers.insert(end, moved)
  }

  offers
}

// Whether the offer at `at` may go behind all the others. It has to show a record that none of them
// does, and if it's first, the next has to be as full.
fn can_go_last(offers: [Offer], at: Size, times_shown: [Int]) -> Bool {
  (at > 0 or offers[1].count >= offers[0].count)
    and offers[at].near_misses.any(position => times_shown[position] == 1)
}

fn count_showings(offers: [Offer], record_count: Size) -> List<Int> {
  var times_shown = List.filled(record_count, 0)
  for each in offers {
    for position in each.near_misses { times_shown[position] += 1 }
  }

  times_shown
}

fn uncount(edit times_shown: List<Int>, offer: Offer) {
  for position in offer.near_misses { times_shown[position] -= 1 }
}
