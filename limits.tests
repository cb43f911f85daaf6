const costs: List<List<Cost>> = [[0, 2, 6], [0, 0], [0, 3]]

test "a loosening may cost just as much as the limit" {
  expect can_reach(Limits { max_cost: 9 }, costs, [2, 0, 0], floor: [1, 0, 1])
  expect not can_reach(Limits { max_cost: 8 }, costs, [2, 0, 0], floor: [1, 0, 1])
  expect can_reach(Limits { max_cost: 0 }, costs, [0, 1, 0], floor: [0, 0, 0])
}

test "a loosened condition counts once, however far it climbs, and even if it's free" {
  expect can_reach(Limits { max_loosened: 1 }, costs, [2, 0, 0], floor: [1, 0, 0])
  expect not can_reach(Limits { max_loosened: 1 }, costs, [2, 0, 0], floor: [0, 1, 0])
  expect not can_reach(Limits { max_loosened: 0 }, costs, [0, 1, 0], floor: [0, 0, 0])
}

test "both limits have to be met, and no limits allow anything" {
  expect can_reach(Limits { max_cost: 9, max_loosened: 3 }, costs, [2, 1, 1], floor: [0, 0, 0])
  expect not can_reach(Limits { max_cost: 8, max_loosened: 3 }, costs, [2, 1, 1], floor: [0, 0, 0])
  expect not can_reach(Limits { max_cost: 9, max_loosened: 2 }, costs, [2, 1, 1], floor: [0, 0, 0])
  expect can_reach(Limits {}, costs, [2, 1, 1], floor: [0, 0, 0])
}
