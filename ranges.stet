// Ladders that widen a range of numbers, dates or anything else that has an order.

pub module

import ./lookup { Lookup }
import ./rescue { CheaperRung, Condition, Cost, NotLooser }

// A range includes its ends.
pub type Range<V> = between(V, V) | at_least(V) | at_most(V)

// Makes a condition that a record's value is in the range `asked`, with a rung for each of the
// wider ranges and its cost. A record with no value, or a NaN, is in no range. It fails if a range
// doesn't contain the one before it, or closes an end that was open.
pub fn within<R, V: Ordered + Owned + Copy + Shown>(
  name: Str,
  take value_of: fn(R) -> V?,
  asked: Range<V>,
  wider: [(Range<V>, Cost)],
) -> Condition<R> fails CheaperRung | NotLooser {
  values = lookup.of(value_of, wider.size)
  var ladder = Condition<R>.new(name, label(asked), is_in_range(_, values, asked))
  for at, (range, cost) in wider {
    narrower = if at == 0 { asked } else { wider[at - 1].0 }
    if not covers(range, narrower) { fail NotLooser { condition: name, label: label(range) } }
    ladder = ladder.or_else(label(range), is_in_range(_, values, range), cost)
  }

  ladder
}

fn is_in_range<R, V: Ordered + Owned>(
  record: R,
  values: Lookup<fn(R) -> V?>,
  range: Range<V>,
) -> Bool {
  value_of = values.function()
  value_of(record) is some(value) and has(range, value)
}

fn has<V: Ordered + Owned>(range: Range<V>, value: V) -> Bool {
  match range {
    :between(low, high) => low <= value and value <= high
    :at_least(low) => low <= value
    :at_most(high) => value <= high
  }
}

// A range that doesn't have its own end has nothing: it's backward, or an end is a NaN.
fn is_empty<V: Ordered + Owned>(range: Range<V>) -> Bool {
  match range {
    :between(end, _) | :at_least(end) | :at_most(end) => not has(range, end)
  }
}

fn covers<V: Ordered + Owned>(wide: Range<V>, narrow: Range<V>) -> Bool {
  if is_empty(narrow) { return true }
  match narrow {
    :between(low, high) => has(wide, low) and has(wide, high)
    :at_least(low) => wide is :at_least(_) and has(wide, low)
    :at_most(high) => wide is :at_most(_) and has(wide, high)
  }
}

fn label<V: Ordered + Owned + Shown>(range: Range<V>) -> Text {
  match range {
    :between(low, high) => if low == high { "{low}" } else { "{low} to {high}" }
    :at_least(low) => "at least {low}"
    :at_most(high) => "at most {high}"
  }
}
