// Shows that moving one offer down the list keeps the rules for partial offers.

part of featuring

import ../offer { Offer, each_adds_a_near_miss }

pub spec fn have_same_offers(a: [Offer], b: [Offer]) -> Bool {
  a.size == b.size and (every each in a { b.has(each) }) and every each in b { a.has(each) }
}

// Whether `a` is somewhere ahead of `b` in the list.
pub spec fn is_ahead(offers: [Offer], a: Offer, b: Offer) -> Bool {
  any later, each in offers { each == b and offers[..later].has(a) }
}

spec fn showings(offers: [Offer], position: Size) -> Int {
  offers.count(each => each.near_misses.has(position))
}

spec fn are_showings(times_shown: [Int], offers: [Offer]) -> Bool {
  every position, times in times_shown { times == showings(offers, position) }
}

spec fn is_only_in(offers: [Offer], at: Int, position: Size) -> Bool {
  every other, each in offers { other == at or not each.near_misses.has(position) }
}

spec fn may_go_last(offers: [Offer], at: Int) -> Bool {
  0 <= at < offers.size
    and (at > 0 or (offers.size > 1 and offers[1].count >= offers[0].count))
    and any position in offers[at].near_misses { is_only_in(offers, at, position) }
}

// The offers from `start` up to `end` are featured, and none after them can go further up.
spec fn is_settled(offers: [Offer], featured: [Size], start: Int, end: Int) -> Bool {
  0 <= start <= end <= offers.size
    and (every at in start..end { shows_featured(offers[at], featured) })
    and (end == offers.size or not shows_featured(offers[end], featured))
    and are_held_from(offers, featured, end + 1)
}

// The offer at `from` isn't featured, and can't go as far down as `end`.
spec fn is_sinking(offers: [Offer], featured: [Size], from: Int, end: Int) -> Bool {
  0 <= from < end <= offers.size
    and (every at in from + 1..end { shows_featured(offers[at], featured) })
    and (end == offers.size
      or not shows_featured(offers[end], featured)
      or not may_go_last(offers[..end + 1], from))
    and are_held_from(offers, featured, end + 1)
}

spec fn are_held_from(offers: [Offer], featured: [Size], start: Int) -> Bool {
  every at in max(start, 1)..offers.size {
    if shows_featured(offers[at], featured) and not shows_featured(offers[at - 1], featured) {
      is_held_back(offers, at)
    }
  }
}

spec fn is_moved(before: [Offer], after: [Offer], from: Int, to: Int) -> Bool {
  0 <= from <= to < before.size
    and after == before[..from] + before[from + 1..to + 1] + [before[from]] + before[to + 1..]
}

proof fn moving_keeps_offers(
  before: [Offer],
  after: [Offer],
  featured: [Size],
  from: Int,
  to: Int,
) {
  require is_moved(before, after, from, to), not shows_featured(before[from], featured)
  require every at in from + 1..to + 1 { shows_featured(before[at], featured) }
  claim have_same_offers(after, before)
  claim keeps_each_order(after, before, featured)

  spec head = before[..from]
  spec passed = before[from + 1..to + 1]
  spec tail = before[to + 1..]
  passing_keeps_kind(head, before[from], passed, tail, featured, true)
  passing_keeps_kind(head, before[from], passed, tail, featured, false)
}

proof fn passing_keeps_kind(
  head: [Offer],
  moved: Offer,
  passed: [Offer],
  tail: [Offer],
  featured: [Size],
  kind: Bool,
) {
  require not shows_featured(moved, featured),
    every each in passed { shows_featured(each, featured) }
  claim of_kind(head + passed + [moved] + tail, featured, kind)
    == of_kind(head + [moved] + passed + tail, featured, kind)

  prove of_kind([moved], featured, kind).size == 0 or of_kind(passed, featured, kind).size == 0

  kinds_join(head, passed, featured, kind)
  kinds_join(head + passed + [moved], tail, featured, kind)
  kinds_join(head + [moved], passed, featured, kind)
}

proof fn kinds_join(a: [Offer], b: [Offer], featured: [Size], kind: Bool) {
  claim of_kind(a + b, featured, kind) == of_kind(a, featured, kind) + of_kind(b, featured, kind)
}

proof fn moving_uncounts(before: [Offer], after: [Offer], from: Int, to: Int) {
  require is_moved(before, after, from, to)
  claim every position: Size {
    showings(after[..to], position)
      == showings(before[..to + 1], position) - Int(before[from].near_misses.has(position))
  } by {
    showings_join(before[..from], before[from + 1..to + 1], position)
  }
}

proof fn showings_join(a: [Offer], b: [Offer], position: Size) {
  claim showings(a + b, position) == showings(a, position) + showings(b, position)
}

proof fn moving_keeps_novelty(before: [Offer], after: [Offer], from: Int, to: Int) {
  require is_moved(before, after, from, to)
  require from == to or may_go_last(before[..to + 1], from)
  claim if each_adds_a_near_miss(before) { each_adds_a_near_miss(after) }
  claim after[0].count >= before[0].count
}

proof fn moving_settles(before: [Offer], after: [Offer], featured: [Size], from: Int, to: Int) {
  require is_moved(before, after, from, to), not shows_featured(before[from], featured)
  require is_sinking(before, featured, from, to + 1)
  require from == to or may_go_last(before[..to + 1], from)
  claim is_settled(after, featured, from, to)
}
