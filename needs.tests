import ./shop { Shoe, costs_at_most, shoes, wishes }

test "a record needs a rung on each ladder" {
  expect of_record(shoes()[6], wishes()) is some(needs) and needs == [1, 1, 0]
}

test "no loosening returns a record that's past a ladder's end, or fails a mandatory condition" {
  expect of_record(shoes()[7], wishes()) is none
  expect of_record(shoes()[2], wishes()) is none
}

test "records with the same needs are counted together" {
  expect groups(shoes(), wishes()) == [
    Group { needs: [1, 0, 0], count: 2 },
    Group { needs: [0, 1, 0], count: 1 },
    Group { needs: [0, 0, 0], count: 1 },
    Group { needs: [2, 0, 0], count: 1 },
    Group { needs: [1, 1, 0], count: 1 },
  ]
}

test "a bad ladder is noticed even on a record that's past another ladder's end" {
  bad = Condition<Shoe>.new("deal", "up to 400", costs_at_most(_, 400))
    .or_else("up to 200", costs_at_most(_, 200), cost: 1)
  expect groups(shoes(), wishes() + [bad]) fails NotLooser { condition: "deal", label: "up to 200" }
}
