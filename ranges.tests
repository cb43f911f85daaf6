data Flat { rent: Int?, area: F64 = 0.0 }

fn rent(flat: Flat) -> Int? { flat.rent }
fn area(flat: Flat) -> F64? { flat.area }

fn rent_ladder() -> Condition<Flat> {
  within("rent", rent, :between(800, 900), [(:between(700, 1000), 1), (:at_most(1200), 4)])
}

test "each range includes its ends" {
  rents = [699, 700, 799, 800, 900, 901, 1000, 1001, 1200, 1201]
  expect rents.map(amount => rent_ladder().rung_needed(Flat { rent: amount }))
    == [2, 1, 1, 0, 0, 1, 1, 2, 2, none]
}

test "a range is labeled by its ends" {
  expect rent_ladder().rungs.map(rung => (rung.label, Int(rung.cost)))
    == [("800 to 900", 0), ("700 to 1000", 1), ("at most 1200", 4)]
  expect within("area", area, :between(2.5, 2.5), [(:at_least(2.0), 1)]).rungs.map(it => it.label)
    == ["2.5", "at least 2"]
}

test "a record with no value, or a NaN, only appears once the condition is dropped" {
  unknown = Flat { rent: none, area: 0.0 / 0.0 }
  expect rent_ladder().or_drop(cost: 9).rung_needed(unknown) == 3
  range: Range<F64> = each(:between(1.0, 2.0), :at_least(1.0), :at_most(1.0))
  expect within("area", area, range, []).or_drop(cost: 9).rung_needed(unknown) == 1
}

test "a range whose ends are the wrong way round has nothing, and can still be widened" {
  backward = within("rent", rent, :between(900, 800), [(:at_most(850), 1)])
  expect backward.rung_needed(Flat { rent: 850 }) == 1
}

test "a range with a NaN end has nothing, and can still be widened" {
  unknown = within("area", area, :at_most(0.0 / 0.0), [(:at_most(50.0), 1)])
  expect unknown.rung_needed(Flat { rent: none, area: 40.0 }) == 1
}

fn itself(number: Int) -> Int? { number }

fn small_range(kind: Int, a: Int, b: Int) -> Range<Int> {
  if kind == 0 { :between(a, b) } else if kind == 1 { :at_least(a) } else { :at_most(a) }
}

test "a range is refused just when it would lose a value" {
  narrow = small_range(each(0..3), each(0..3), each(0..3))
  wide = small_range(each(0..3), each(0..3), each(0..3))
  if any value in -1..4 { has(narrow, value) and not has(wide, value) } {
    expect within("n", itself, narrow, [(wide, 1)]) fails NotLooser { condition: "n", .. }
  } else {
    expect within("n", itself, narrow, [(wide, 1)]) succeeds
  }
}

test "each range is compared with the one just before it" {
  expect within("rent", rent, :at_most(5), [(:at_most(9), 1), (:at_most(7), 2)]) fails NotLooser {
    condition: "rent",
    label: "at most 7",
  }

  expect within("rent", rent, :at_most(5), [(:at_most(7), 2), (:at_most(9), 1)]) fails CheaperRung {
    condition: "rent",
    label: "at most 9",
  }
}
