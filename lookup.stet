// Lets a ladder's rungs share the function that reads a record's value. That function owns the
// arguments that are stored with it, such as a table of prices, so a copy of it copies those too.

pub type Lookup<F: Owned> = copied(F) | shared(Frozen<F>)

// A constant can't hold a Frozen, and callers keep conditions in constants. So the function is only
// shared if that saves more than one copy of some stored arguments, which it prints as "…".
pub fn of<F: Owned + Shown>(take function: F, looser_rungs: Size) -> Lookup<F> {
  if looser_rungs > 1 and "{function}".contains("…") {
    :shared(Frozen.of(function))
  } else {
    :copied(function)
  }
}
