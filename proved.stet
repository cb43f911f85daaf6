// This file is only here for its proofs, and the package's users can't import it.
//
// The claims are proved again for each program in this folder, with that program's own rungs. That
// only works if none of their tests can panic, and if the program calls `or_drop`, since a proof
// can't read a function that only unused code stores. Where `stet prove` notes that a program
// doesn't build a claim's code, `stet prove proved.stet` shows that the claim is proved here.

import ./rescue { Condition }

// The claims about a rung's test are only proved for the functions that the package stores. This
// one can accept any set of records, so it stands for whatever test a caller may write.
pub fn any_condition(accepted: [Int]) -> Condition<Int> {
  Condition<Int>.new("any condition", "some records", is_among(_, accepted))
}

fn is_among(record: Int, accepted: [Int]) -> Bool { accepted.has(record) }
