fn is_at_most(price: Int, most: Int) -> Bool { price <= most }

fn price_ladder() -> Condition<Int> {
  Condition<Int>.new("price", "up to 80", is_at_most(_, 80))
    .or_else("up to 100", is_at_most(_, 100), cost: 2)
}

test "a record needs the first rung that accepts it" {
  expect [80, 81, 100, 101].map(price => price_ladder().rung_needed(price)) == [0, 1, 1, none]
}

test "dropping a condition accepts everything" {
  dropped = price_ladder().or_drop(cost: 5)
  expect dropped.rung_needed(Int.max_value()) == 2
  expect dropped.rungs.map(rung => (rung.label, Int(rung.cost)))
    == [("up to 80", 0), ("up to 100", 2), ("any", 5)]
}

test "a mandatory condition only has its first rung, even if it's given more later" {
  price = price_ladder().mandatory().or_drop(cost: 5)
  expect price.rung_needed(80) == 0 and price.rung_needed(81) is none
}

test "a rung may cost the same as the one before it, but not less" {
  expect price_ladder().or_drop(cost: 2) succeeds
  expect price_ladder().or_drop(cost: 1) fails CheaperRung { condition: "price", label: "any" }
}

test "a rung that would lose a record is refused" {
  price = price_ladder().or_else("up to 90", is_at_most(_, 90), cost: 3)
  expect price.rung_needed(95) fails NotLooser { condition: "price", label: "up to 90" }
}

test "a refusal names the condition and the rung" {
  expect "{CheaperRung { condition: "price", label: "any" }}"
    == `price: "any" costs less than the rung before it`
  expect "{NotLooser { condition: "price", label: "up to 90" }}"
    == `price: "up to 90" rejects a record that the rung before it accepts`
}
