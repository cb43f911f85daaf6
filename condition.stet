// One condition of a search, with its ladder of looser versions.

// What it costs to stand on a rung, in any unit that the caller likes. It's the whole cost of that
// rung, and isn't added to those of the rungs before it.
pub type Cost = u32

// One version of a condition. The label is for people, as in "up to $100".
pub data Rung<R> { label: Text, cost: Cost, matches: fn(R) -> Bool }

// Runs the rung's test. The prover can't always read a caller's tests, but it knows that a function
// with a claim gives the same answer each time. So the package only runs them through this.
internal fn Rung.accepts(self, record: R) -> Bool {
  claim if @matches(record) returns answer { result == answer }

  @matches(record)
}

// Whether the rung's test returns true. Claims count records by this, so it has an answer even if
// the test would panic or never end, which is false.
internal spec fn Rung.is_met_by(self, record: R) -> Bool {
  not (if @accepts(record) returns answer { not answer })
}

// A condition on records of type R. Rung 0 is what was asked for, and each later one is looser.
pub type Condition<R> {
  pub readonly name: Text,
  pub readonly rungs: List<Rung<R>>,
  pub readonly is_mandatory: Bool = false,
} where rungs.size > 0
  // What was asked for is free, and a looser rung is never cheaper.
  claim @rungs[0].cost == 0
  claim every looser in 0..@rungs.size {
    every tighter in 0..looser { @rungs[tighter].cost <= @rungs[looser].cost }
  }

// A rung costs less than the one before it. On such a ladder, the offer that gives up the least
// could be the dearest.
pub data CheaperRung { condition: Text, label: Text }

CheaperRung is Shown {
  fn text(self) -> Text {
    "{@condition}: \"{@label}\" costs less than the rung before it"
  }
}

// Makes a condition that has no looser versions yet.
pub fn Condition.new(name: Str, label: Str, take matches: fn(R) -> Bool) -> Condition<R> {
  claim result.name == name and not result.is_mandatory
  claim identical(result.rungs, [Rung { label, cost: 0, matches: old matches }])

  Condition { name, rungs: [Rung { label, cost: 0, matches }] }
}

// Whether this is `shorter` with one more rung. What was asked for is the same, and so is whether
// it's mandatory.
spec fn Condition.extends(self, shorter: Condition<R>) -> Bool {
  @name == shorter.name
    and @is_mandatory == shorter.is_mandatory
    and identical(@rungs[..@rungs.size - 1], shorter.rungs)
}

// Adds a rung, which has to accept every record that the one before it does.
pub fn Condition.or_else(
  take self,
  label: Str,
  take matches: fn(R) -> Bool,
  cost: Cost,
) -> Condition<R> fails CheaperRung {
  claim fails == any rung in (old self).rungs { cost < rung.cost }
  claim if succeeds {
    result.extends(old self)
      and identical(result.rungs[result.rungs.size - 1], Rung { label, cost, matches: old matches })
  }

  if cost < @rungs[@rungs.size - 1].cost { fail CheaperRung { condition: @name, label } }
  @rungs.push(Rung { label, cost, matches })
  self
}

// Adds a rung that drops the condition. Its label is "any".
pub fn Condition.or_drop(take self, cost: Cost) -> Condition<R> fails CheaperRung {
  claim fails == any rung in (old self).rungs { cost < rung.cost }
  claim if succeeds {
    result.extends(old self)
      and result.rungs.last() is some(added)
      and added.label == "any"
      and added.cost == cost
      and every record: R { added.is_met_by(record) }
  }

  @or_else("any", accepts_all, cost)
}

fn accepts_all<R>(_record: R) -> Bool { true }

// Marks the condition as one that's never loosened, whatever its ladder has or is given later.
pub fn Condition.mandatory(take self) -> Condition<R> {
  claim result.is_mandatory
  claim result.name == old @name and identical(result.rungs, old @rungs)

  @is_mandatory = true
  self
}

// Returns the loosest rung that an offer may use.
pub fn Condition.top_rung(self) -> Size {
  claim result == if @is_mandatory { 0 } else { @rungs.size - 1 }

  if @is_mandatory { 0 } else { @rungs.size - 1 }
}

// A rung rejects a record that the one before it accepts. Climbing such a ladder would lose
// results, so it's refused.
pub data NotLooser { condition: Text, label: Text }

NotLooser is Shown {
  fn text(self) -> Text {
    "{@condition}: \"{@label}\" rejects a record that the rung before it accepts"
  }
}

// Whether each rung that an offer may use accepts the record if an earlier one does.
pub spec fn Condition.never_loses(self, record: R) -> Bool {
  every looser in 0..@top_rung() + 1 {
    every tighter in 0..looser {
      if @rungs[tighter].is_met_by(record) { @rungs[looser].is_met_by(record) }
    }
  }
}

// Returns the first rung that accepts the record, or none if no rung that an offer may use does.
pub fn Condition.rung_needed(self, record: R) -> Size? fails NotLooser {
  claim succeeds == @never_loses(record)
  claim if succeeds and result is some(needed) { needed <= @top_rung() }
  claim if succeeds {
    every rung in 0..@top_rung() + 1 {
      @rungs[rung].is_met_by(record) == (result is some(needed) and needed <= rung)
    }
  }

  var needed: Size? = none
  for at in 0..@top_rung() + 1 {
    invariant if needed is some(first) { first < at }

    if @rungs[at].accepts(record) {
      if needed is none { needed = at }
    } else if needed is not none {
      fail NotLooser { condition: @name, label: @rungs[at].label }
    }
  }

  needed
}
