// Lets a ladder's rungs share the function that reads a record's value. That function owns the
// arguments that are stored with it, such as a table of prices, so a copy of it copies those too.

pub type Lookup<F: Owned> = copied(F) | shared(Frozen<F>)

// A constant can't hold a Frozen, and callers keep conditions in constants. So the function is only
// shared if that saves more than one copy of some stored arguments.
pub fn of<F: Owned + Shown>(take function: F, looser_rungs: Size) -> Lookup<F> {
  if looser_rungs > 1 and has_stored_arguments(function) {
    :shared(Frozen.of(function))
  } else {
    :copied(function)
  }
}

// Stet has no call that says this, but section 9.3 of its spec has each stored argument print as
// "…". If that changed, lookup.tests would fail, and test/memory.py would find the copies.
fn has_stored_arguments<F: Shown>(function: F) -> Bool { "{function}".contains("…") }

pub fn Lookup.function(self) -> read F {
  match self {
    :copied(function) => function
    :shared(function) => function.value
  }
}
