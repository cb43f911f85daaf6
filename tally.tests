test "a ladder keeps out the records that need a rung above the floor" {
  expect kept_out_by([[5, 1, 2], [4, 3, 1], [8]], floor: [0, 1, 0]) == [3, 1, 0]
}

test "a region splits where most are kept out, or where the first are if it may tie" {
  expect ladder_to_split([0, 1, 7, 7], may_tie: false) == 2
  expect ladder_to_split([0, 1, 7, 7], may_tie: true) == 1
}
