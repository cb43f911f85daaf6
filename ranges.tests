data Flat { rent: Int?, area: F64 = 0.0 }

fn rent(flat: Flat) -> Int? { flat.rent }
fn area(flat: Flat) -> F64? { flat.area }

fn rent_ladder() -> Condition<Flat> {
  within("rent", rent, :between(800, 900), [(:between(700, 1000), 1), (:at_most(1200), 4)])
}

test "each range includes its ends" {
  rents = [699, 700, 799, 800, 900, 901, 1000, 1001, 1200, 1201]
  expect rents.map(amount => rent_ladder().rung_needed(Flat { rent: amount }))
    == [2, 1, 1, 0, 0, 1, 1, 2, 2, none]
}

test "a range is labeled by its ends" {
  expect rent_ladder().rungs.map(rung => (rung.label, Int(rung.cost)))
    == [("800 to 900", 0), ("700 to 1000", 1), ("at most 1200", 4)]
  expect within("area", area, :between(2.5, 2.5), [(:at_least(2.0), 1)]).rungs.map(it => it.label)
    == ["2.5", "at least 2"]
}

test "a record with no value, or a NaN, only appears once the condition is dropped" {
  unknown = Flat { rent: none, area: 0.0 / 0.0 }
  expect rent_ladder().or_drop(cost: 9).rung_needed(unknown) == 3
  range: Range<F64> = each(:between(1.0, 2.0), :at_least(1.0), :at_most(1.0))
  expect within("area", area, range, []).or_drop(cost: 9).rung_needed(unknown) == 1
}

test "a range whose ends are the wrong way round has nothing, and can still be widened" {
  backward = within("rent", rent, :between(900, 800), [(:at_most(850), 1)])
  expect backward.rung_needed(Flat { rent: 850 }) == 1
}

test "a range with a NaN end has nothing, and can still be widened" {
  unknown = within("area", area, :at_most(0.0 / 0.0), [(:at_most(50.0), 1)])
  expect unknown.rung_needed(Flat { rent: none, area: 40.0 }) == 1
}

fn itself<V: Plain>(value: V) -> V? { value }

fn all_ranges<V: Plain>(ends: [V]) -> List<Range<V>> {
  var all = List<Range<V>>()
  for end in ends {
    all.extend([:at_least(end), :at_most(end)])
    for other in ends { all.push(:between(end, other)) }
  }

  all
}

// Tries every pair of ranges with these ends. The values have to go past the ends on both sides.
fn expect_only_losses_refused<V: Plain + Ordered + Shown>(ends: [V], values: [V]) {
  for narrow in all_ranges(ends) {
    for wide in all_ranges(ends) {
      if values.any(value => has(narrow, value) and not has(wide, value)) {
        expect within<V, V>("n", itself, narrow, [(wide, 1)]) fails NotLooser { condition: "n", .. }
      } else {
        expect within<V, V>("n", itself, narrow, [(wide, 1)]) succeeds
      }
    }
  }
}

test "a range is refused just when it would lose a value" {
  expect_only_losses_refused(ends: [0, 1, 2], values: [-1, 0, 1, 2, 3])
}

test "so is a range of floats, whose ends may have no order" {
  nan = 0.0 / 0.0
  expect_only_losses_refused(ends: [nan, -0.0, 0.0, 1.0, 2.0], values: [
    nan,
    -1.0,
    0.0,
    0.5,
    1.0,
    1.5,
    2.0,
    3.0,
  ])
}

test "each range is compared with the one just before it" {
  expect within("rent", rent, :at_most(5), [(:at_most(9), 1), (:at_most(7), 2)]) fails NotLooser {
    condition: "rent",
    label: "at most 7",
  }

  expect within("rent", rent, :at_most(5), [(:at_most(7), 2), (:at_most(9), 1)]) fails CheaperRung {
    condition: "rent",
    label: "at most 9",
  }
}

test "a range that narrows is refused wherever it is on a long ladder" {
  narrowed = each(0..6)
  wider = List.filled_by(
    6,
    at => (Range<Int>.at_most(10 * at + if at == narrowed { -1 } else { 10 }), Cost(at)),
  )
  expect within("rent", rent, :at_most(0), wider) fails NotLooser { condition: "rent", .. }
}

test "an open end has to stay open, even if the next range goes as far as its type does" {
  endless = Range<F64>.between(3.0, F64.infinity())
  expect within("area", area, :at_least(4.0), [(endless, 1)]) fails NotLooser { .. }

  from_zero = Range<u32>.between(0, 100)
  expect within<u32, u32>("price", itself, :at_most(80), [(from_zero, 1)]) fails NotLooser { .. }
}

fn rent_in(flat: Flat, rates: Map<Int, Int>) -> Int? { rates.get(try flat.rent) }

fn converted_ladder(wider: [(Range<Int>, Cost)]) -> Condition<Flat> {
  rates = Map.of_pairs([(1, 80), (2, 100), (3, 150), (4, 151)])
  within("rent", rent_in(_, rates), :at_most(80), wider) catch _ { panic("a bad ladder") }
}

test "rungs that share a table can each still be run alone" {
  ladder = converted_ladder([(:at_most(100), 1), (:at_most(150), 2)])
  expect [1, 2, 3, 4, 5].map(code => ladder.rung_needed(Flat { rent: code }))
    == [0, 1, 2, none, none]
  expect ladder.rungs.map(rung => rung.matches(Flat { rent: 2 })) == [false, true, true]
}

const kept: List<Condition<Flat>> = [
  rent_ladder() catch _ { panic("a bad ladder") },
  converted_ladder([(:at_most(100), 1)]),
]

test "a constant can hold a ladder that has no table, or only one wider range" {
  expect kept.map(ladder => ladder.rung_needed(Flat { rent: 2 })) == [2, 1]
}
