// Defines the terms in which `suggest` and `suggest_within` state their rules. None of it runs.

part of rescue

import ./featuring { shows_featured }
import ./ladders
import ./offer { cost_of, is_within }
import ./search { count_passing, is_exact, passes }

// The order of full offers: by cost, then fewest rungs, then most records, then earlier conditions.
spec fn goes_before<R>(records: [R], conditions: [Condition<R>], a: [Size], b: [Size]) -> Bool {
  opaque

  claim if result { a != b and cost_of(conditions, a) <= cost_of(conditions, b) }

  saving = cost_of(conditions, b) - cost_of(conditions, a)
  if saving != 0 { return saving > 0 }
  if a.sum() != b.sum() { return a.sum() < b.sum() }
  gain = count_passing(records, conditions, a) - count_passing(records, conditions, b)
  if gain != 0 { gain > 0 } else { ladders.is_tighter_first(a, b) }
}

// The order that full offers are listed in: the featured ones first, and each kind gentlest first.
spec fn is_listed_before<R>(
  records: [R],
  conditions: [Condition<R>],
  featured: [Size],
  a: Offer,
  b: Offer,
) -> Bool {
  if shows_featured(a, featured) != shows_featured(b, featured) {
    shows_featured(a, featured)
  } else {
    a.cost <= b.cost and goes_before(records, conditions, a.rungs, b.rungs)
  }
}

// The order of partial offers: by most records, then cost, then fewest rungs, then earlier
// conditions. A loosening is as full as itself.
spec fn is_as_full<R>(records: [R], conditions: [Condition<R>], a: [Size], b: [Size]) -> Bool {
  opaque

  gain = count_passing(records, conditions, a) - count_passing(records, conditions, b)
  if gain != 0 { return gain > 0 }
  saving = cost_of(conditions, b) - cost_of(conditions, a)
  if saving != 0 { return saving > 0 }
  if a.sum() != b.sum() { a.sum() < b.sum() } else { a == b or ladders.is_tighter_first(a, b) }
}

// Whether the loosening adds a record that none of these offers returns.
spec fn shows_new<R>(
  records: [R],
  conditions: [Condition<R>],
  shown: [Offer],
  rungs: [Size],
) -> Bool {
  opaque

  any record in records {
    passes(record, conditions, rungs)
      and not is_exact(record, conditions)
      and every each in shown { not passes(record, conditions, each.rungs) }
  }
}

// Whether each offer is the first loosening within the limits, in the order of partial offers, that
// adds a record which those before it don't. The list only ends early if there's no such loosening.
spec fn are_partial_offers<R>(
  offers: [Offer],
  records: [R],
  conditions: [Condition<R>],
  limits: Limits,
  max_offers: Size,
) -> Bool {
  offers.size <= max_offers
    and (every at, each in offers {
      shows_new(records, conditions, offers[..at], each.rungs) and every other: List<Size> {
        if is_within(limits, conditions, other)
            and shows_new(records, conditions, offers[..at], other) {
          is_as_full(records, conditions, each.rungs, other)
        }
      }
    })
    and (offers.size == max_offers or every other: List<Size> {
      not (is_within(limits, conditions, other) and shows_new(records, conditions, offers, other))
    })
}

spec fn none_has_more<R>(
  records: [R],
  conditions: [Condition<R>],
  limits: Limits,
  most: Int,
) -> Bool {
  every rungs: List<Size> {
    if is_within(limits, conditions, rungs) { count_passing(records, conditions, rungs) <= most }
  }
}
