// Helpers for the tests that make up groups, and so need no records or conditions.

import ./needs { Group }

pub fn group(needs: [Size], count: Size = 1) -> Group { Group { needs, count } }

// Counts the records that a loosening returns, without any of the package's code.
pub fn records_returned(groups: [Group], rungs: [Size]) -> Size {
  groups.sum(each => if every at, need in each.needs { need <= rungs[at] } {
    each.count
  } else {
    0
  })
}
