// Defines the terms in which `suggest` and `suggest_within` state their rules. None of it runs.

part of rescue

import ./featuring { shows_featured }
import ./ladders
import ./offer { cost_of, is_just_enough, is_true, is_within }
import ./search { count_passing, is_exact, is_never_lost, passes }

// Whether each offer returns exactly the number of records that it promises, names those that are
// new, and says just what it gives up and what that costs.
spec fn are_true<R>(offers: [Offer], records: [R], conditions: [Condition<R>]) -> Bool {
  every each in offers { is_true(each, records, conditions) }
}

spec fn loosen_nothing_mandatory<R>(offers: [Offer], conditions: [Condition<R>]) -> Bool {
  every each in offers {
    every at, kept in conditions { not kept.is_mandatory or each.rungs.get(at) == 0 }
  }
}

// Whether each offer returns all that the search already did.
spec fn lose_no_result<R>(offers: [Offer], records: [R], conditions: [Condition<R>]) -> Bool {
  every each in offers {
    every record in records {
      if is_exact(record, conditions) { passes(record, conditions, each.rungs) }
    }
  }
}

// Whether each offer has enough records, and wouldn't if it were tightened by one rung.
spec fn are_just_enough<R>(
  offers: [Offer],
  records: [R],
  conditions: [Condition<R>],
  wanted: Size,
) -> Bool {
  every each in offers { is_just_enough(records, conditions, each.rungs, wanted) }
}

// The order of full offers: by cost, then fewest rungs, then most records, then earlier conditions.
spec fn goes_before<R>(records: [R], conditions: [Condition<R>], a: [Size], b: [Size]) -> Bool {
  opaque

  claim if result { a != b and cost_of(conditions, a) <= cost_of(conditions, b) }

  saving = cost_of(conditions, b) - cost_of(conditions, a)
  if saving != 0 { return saving > 0 }
  if a.sum() != b.sum() { return a.sum() < b.sum() }
  gain = count_passing(records, conditions, a) - count_passing(records, conditions, b)
  if gain != 0 { gain > 0 } else { ladders.is_tighter_first(a, b) }
}

// The order that full offers are listed in: the featured ones first, and each kind gentlest first.
spec fn is_listed_before<R>(
  records: [R],
  conditions: [Condition<R>],
  featured: [Size],
  a: Offer,
  b: Offer,
) -> Bool {
  if shows_featured(a, featured) != shows_featured(b, featured) {
    shows_featured(a, featured)
  } else {
    a.cost <= b.cost and goes_before(records, conditions, a.rungs, b.rungs)
  }
}

// Whether the full offers are listed in that order, and none repeats.
spec fn are_in_order<R>(
  offers: [Offer],
  records: [R],
  conditions: [Condition<R>],
  featured: [Size],
) -> Bool {
  every later, each in offers {
    every earlier in 0..later {
      offers[earlier].rungs != each.rungs
        and is_listed_before(records, conditions, featured, offers[earlier], each)
    }
  }
}

// Whether a loosening that's within the limits and just enough is only left out if the list is full
// of gentler offers.
spec fn leave_out_none_gentler<R>(
  offers: [Offer],
  records: [R],
  conditions: [Condition<R>],
  limits: Limits,
  wanted: Size,
  max_offers: Size,
) -> Bool {
  every other: List<Size> {
    if is_within(limits, conditions, other) and is_just_enough(records, conditions, other, wanted) {
      (any each in offers { each.rungs == other })
        or (offers.size == max_offers
          and every each in offers { goes_before(records, conditions, each.rungs, other) })
    }
  }
}

// The order of partial offers: by most records, then cost, then fewest rungs, then earlier
// conditions. A loosening is as full as itself.
spec fn is_as_full<R>(records: [R], conditions: [Condition<R>], a: [Size], b: [Size]) -> Bool {
  opaque

  gain = count_passing(records, conditions, a) - count_passing(records, conditions, b)
  if gain != 0 { return gain > 0 }
  saving = cost_of(conditions, b) - cost_of(conditions, a)
  if saving != 0 { return saving > 0 }
  if a.sum() != b.sum() { a.sum() < b.sum() } else { a == b or ladders.is_tighter_first(a, b) }
}

// Whether the loosening adds a record that none of these offers returns.
spec fn shows_new<R>(
  records: [R],
  conditions: [Condition<R>],
  shown: [Offer],
  rungs: [Size],
) -> Bool {
  opaque

  any record in records {
    passes(record, conditions, rungs)
      and not is_exact(record, conditions)
      and every each in shown { not passes(record, conditions, each.rungs) }
  }
}

// Whether each offer is the first loosening within the limits, in the order of partial offers, that
// adds a record which those before it don't. The list only ends early if there's no such loosening.
spec fn are_partial_offers<R>(
  offers: [Offer],
  records: [R],
  conditions: [Condition<R>],
  limits: Limits,
  max_offers: Size,
) -> Bool {
  offers.size <= max_offers
    and (every at, each in offers {
      shows_new(records, conditions, offers[..at], each.rungs) and every other: List<Size> {
        if is_within(limits, conditions, other)
            and shows_new(records, conditions, offers[..at], other) {
          is_as_full(records, conditions, each.rungs, other)
        }
      }
    })
    and (offers.size == max_offers or every other: List<Size> {
      not (is_within(limits, conditions, other) and shows_new(records, conditions, offers, other))
    })
}

spec fn none_has_more<R>(
  records: [R],
  conditions: [Condition<R>],
  limits: Limits,
  most: Int,
) -> Bool {
  every rungs: List<Size> {
    if is_within(limits, conditions, rungs) { count_passing(records, conditions, rungs) <= most }
  }
}

// Whether the loosest search has this many records, and no loosening has more.
spec fn is_the_most<R>(records: [R], conditions: [Condition<R>], most: Int) -> Bool {
  most == count_passing(records, conditions, search.loosest(conditions))
    and none_has_more(records, conditions, Limits {}, most)
}

// Whether a ladder would lose one of the records that the mandatory conditions accept.
spec fn would_lose_a_record<R>(records: [R], conditions: [Condition<R>]) -> Bool {
  any record in records { not is_never_lost(record, conditions) }
}
