// This file is only here for its proofs, and the package's users can't import it.
//
// A proof can't read a function that only unused code stores, so this file uses each module that
// builds a ladder. If one is missing, `stet prove` notes that it doesn't build some claims' code.

import ./categories { Taxonomy }
import ./ranges { Range }
import ./rescue { Condition, Cost }

// The claims about a rung's test are only proved for the functions that the package stores. This
// one can accept any set of records and panic on any other, so it stands for whatever test a caller
// may write.
pub fn any_condition(accepted: [Int], fatal: [Int]) -> Condition<Int> {
  Condition<Int>.new("any condition", "some records", any_test(_, accepted, fatal))
}

pub fn any_range(asked: Range<Int>, wider: [(Range<Int>, Cost)]) -> Condition<Int> {
  ranges.within("any range", itself, asked, wider)
}

pub fn any_category(taxonomy: Taxonomy, asked: Str, costs: [Cost]) -> Condition<Int> {
  categories.under("any category", sign_name, taxonomy, asked, costs)
}

fn any_test(record: Int, accepted: [Int], fatal: [Int]) -> Bool {
  if fatal.has(record) { panic("the caller's own error") }
  accepted.has(record)
}

fn itself(record: Int) -> Int? { record }

fn sign_name(record: Int) -> Str? {
  if record < 0 { "negative" } else { "natural" }
}
