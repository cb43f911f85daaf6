// Moves featured offers up a list that has already been chosen. It never adds or drops an offer,
// since a featured one could then take the place of one that's cheaper.

part proofs/featuring

import ./offer { Offer, each_adds_a_near_miss }
import ./search { is_rising }

pub spec fn shows_featured(offer: Offer, featured: [Size]) -> Bool {
  any position in offer.near_misses { featured.has(position) }
}

// The featured offers, or else the others, in their order.
pub spec fn of_kind(offers: [Offer], featured: [Size], are_featured: Bool) -> [Offer] {
  offers.filter(each => shows_featured(each, featured) == are_featured)
}

// Whether the lists have the same featured offers in the same order, and likewise the others.
pub spec fn keeps_each_order(after: [Offer], before: [Offer], featured: [Size]) -> Bool {
  of_kind(after, featured, true) == of_kind(before, featured, true)
    and of_kind(after, featured, false) == of_kind(before, featured, false)
}

// Whether this partial offer can't swap with the one before it. It would either be first with fewer
// records, or leave that one with nothing new.
pub spec fn is_held_back(offers: [Offer], at: Int) -> Bool {
  1 <= at < offers.size
    and ((at == 1 and offers[1].count < offers[0].count)
      or every position in offers[at - 1].near_misses {
        any other in 0..at + 1 { other != at - 1 and offers[other].near_misses.has(position) }
      })
}

// Whether a featured partial offer is only right behind one that isn't where it has to be.
pub spec fn are_as_far_up(offers: [Offer], featured: [Size]) -> Bool {
  every at in 1..offers.size {
    if shows_featured(offers[at], featured) and not shows_featured(offers[at - 1], featured) {
      is_held_back(offers, at)
    }
  }
}

fn is_featured(offer: Offer, featured: [Size]) -> Bool {
  claim result == shows_featured(offer, featured)

  offer.featured_near_misses(featured).size > 0
}

// Puts the featured offers ahead of the others. Each kind keeps its order.
pub fn order_full(take offers: List<Offer>, featured: [Size]) -> List<Offer> {
  claim have_same_offers(result, old offers)
  claim every later, each in result {
    every earlier in 0..later {
      if shows_featured(result[earlier], featured) == shows_featured(each, featured) {
        is_ahead(old offers, result[earlier], each)
      } else {
        shows_featured(result[earlier], featured)
      }
    }
  }

  var ahead = List<Offer>(), behind = List<Offer>()
  for at, each in take offers {
    invariant ahead.size + behind.size == at
    invariant every one in ahead {
      shows_featured(one, featured) and (old offers)[..at].has(one)
    }

    invariant every one in behind {
      not shows_featured(one, featured) and (old offers)[..at].has(one)
    }

    invariant every one in (old offers)[..at] { ahead.has(one) or behind.has(one) }

    if is_featured(each, featured) { ahead.push(each) } else { behind.push(each) }
  }

  ahead.append(behind)
  ahead
}

// Puts the featured offers as far ahead as the rules for partial offers allow: the first still has
// the most records, and each still has a near miss that none before it has. Each kind keeps its
// order.
internal fn order_partial(
  take offers: List<Offer>,
  featured: [Size],
  record_count: Size,
) -> List<Offer> {
  claim keeps_each_order(result, old offers, featured)
  claim have_same_offers(result, old offers)
  claim if each_adds_a_near_miss(old offers) { each_adds_a_near_miss(result) }
  claim if result.size > 0 { result[0].count >= (old offers)[0].count }
  claim are_as_far_up(result, featured)
  claim if every each in result { not shows_featured(each, featured) } { result == old offers }

  if featured.is_empty() { return offers }

  // Moving up can't cost an offer its new near miss, so only moving down needs checking. Each offer
  // that isn't featured goes down as far as it can, starting with the last. Those from `end` on are
  // settled, and `times_shown` says how many of the others show each record.
  var end = offers.size, times_shown = count_showings(offers, record_count)
  for at in reverse 0..offers.size {
    invariant at <= end <= offers.size and have_same_offers(offers, old offers)
    invariant is_settled(offers, featured, at, end)
    invariant if each_adds_a_near_miss(old offers) { each_adds_a_near_miss(offers) }

    if is_featured(offers[at], featured) { continue }
    while end > at + 1 and not can_go_last(offers[..end], at, times_shown) {
      invariant at < end <= offers.size and are_showings(times_shown, offers[..end])

      // Each place that's ruled out is why a featured offer ends up behind this one.
      invariant is_sinking(offers, featured, at, end)

      end -= 1
      add_showings(edit times_shown, offers[end], -1)
    }

    spec before = offers
    end -= 1
    add_showings(edit times_shown, offers[at], -1)
    moved = offers.remove(at)
    offers.insert(end, moved)
    proof moving_keeps_offers(before, offers, featured, at, end)
    proof moving_uncounts(before, offers, at, end)
    proof moving_keeps_novelty(before, offers, at, end)
    proof moving_settles(before, offers, featured, at, end)
  }

  offers
}

// Whether the offer at `at` may go behind all the others. It has to show a record that none of them
// does, and if it's first, the next has to be as full.
fn can_go_last(offers: [Offer], at: Size, times_shown: [Int]) -> Bool {
  proved require at < offers.size, are_showings(times_shown, offers)
  claim result == may_go_last(offers, at)

  (at > 0 or offers[1].count >= offers[0].count)
    and offers[at].near_misses.any(position => times_shown[position] == 1)
}

fn count_showings(offers: [Offer], record_count: Size) -> List<Int> {
  claim are_showings(result, offers)

  var times_shown = List.filled(record_count, 0)
  for each in offers { add_showings(edit times_shown, each, 1) }

  times_shown
}

fn add_showings(edit times_shown: List<Int>, offer: Offer, change: Int) {
  // This says `is_rising`, which is a spec function and can't run. It has to be tested as the code
  // runs, since a `proved require` would rest on the caller's tests, as choosing.stet explains.
  require every at in 1..offer.near_misses.size {
    offer.near_misses[at - 1] < offer.near_misses[at]
  }

  claim times_shown.size == (old times_shown).size and every position, times in times_shown {
    times == (old times_shown)[position] + if offer.near_misses.has(position) { change } else { 0 }
  }

  prove is_rising(offer.near_misses)
  for position in offer.near_misses { times_shown[position] += change }
}
