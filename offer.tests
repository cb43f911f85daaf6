import ./shop { shoes, wishes }

test "an offer says what to give up, and which records would appear" {
  expect describe(shoes(), wishes(), [1, 1, 0]) == Offer {
    rungs: [1, 1, 0],
    concessions: [
      Concession { condition: 0, name: "price", asked: "up to 80", offered: "up to 100", cost: 2 },
      Concession { condition: 1, name: "color", asked: "red", offered: "any", cost: 3 },
    ],
    cost: 5,
    count: 5,
    near_misses: [0, 1, 5, 6],
  }
}

test "an offer only pays for the rung that it ends on" {
  expect describe(shoes(), wishes(), [2, 0, 0]).cost == 6
}

test "a concession starts from what was asked for, however many rungs it climbs" {
  expect describe(shoes(), wishes(), [2, 0, 0]).concessions == [
    Concession { condition: 0, name: "price", asked: "up to 80", offered: "up to 150", cost: 6 },
  ]
}

test "featured near misses go in the order of the records, and each is listed once" {
  offer = describe(shoes(), wishes(), [1, 1, 0])
  expect offer.featured_near_misses([6, 0, 6, 5, 0]) == [0, 5, 6]
  expect offer.featured_near_misses([]) == []
}

test "a featured record isn't listed if it was already found, isn't returned or doesn't exist" {
  expect describe(shoes(), wishes(), [1, 1, 0]).featured_near_misses([3, 2, 7, 8, 1 << 56]) == []
  expect describe(shoes(), wishes(), [0, 0, 0]).featured_near_misses([0, 3]) == []
}
