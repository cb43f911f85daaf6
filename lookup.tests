fn double(number: Int) -> Int { 2 * number }
fn times(number: Int, factor: Int) -> Int { factor * number }

fn lookup_of(take function: fn(Int) -> Int, looser_rungs: Size) -> Lookup<fn(Int) -> Int> {
  of(function, looser_rungs)
}

test "a function is only shared if it has stored arguments, and two or more looser rungs" {
  looser_rungs = Size(each(0, 1, 2, 1000))
  expect lookup_of(double, looser_rungs) is :copied(_)
  expect (lookup_of(times(_, 2), looser_rungs) is :shared(_)) == (looser_rungs >= 2)
}

test "it gives the same answers whether or not it's shared" {
  triple = lookup_of(times(_, 3), Size(each(1, 2)))
  function = triple.function()
  expect function(7) == 21
}
