import ./shop { shoes, wishes }

test "a search returns the records that pass every condition on its rung" {
  expect positions(shoes(), wishes(), strictest(wishes())) == [3]
  expect positions(shoes(), wishes(), [1, 0, 0]) == [0, 3, 5]
  expect positions(shoes(), wishes(), loosest(wishes())) == [0, 1, 3, 4, 5, 6]
  expect count(shoes(), wishes(), [0, 1, 0]) == 2
}

test "rungs have to be on their ladders, and leave mandatory conditions alone" {
  expect is_allowed(wishes(), [2, 1, 0])
  expect not is_allowed(wishes(), [3, 0, 0])
  expect not is_allowed(wishes(), [0, 0, 1])
  expect not is_allowed(wishes(), [0, 0])
}
