// Ladders that generalize a category, as from trail shoes to running shoes to footwear.

pub module

import ./lookup { Lookup }
import ./rescue { CheaperRung, Condition, Cost }

// Says which broader category each one belongs to. Names are compared exactly.
pub type Taxonomy { parents: Map<Text, Text>, children: Map<Text, List<Text>> }

// Either of these would leave a category with no one way up.
pub type TaxonomyError = two_parents(Text) | inside_itself(Text)

TaxonomyError is Shown {
  fn text(self) -> Text {
    match self {
      :two_parents(category) => "\"{category}\" has two parents"
      :inside_itself(category) => "\"{category}\" is inside itself"
    }
  }
}

// Makes a taxonomy from pairs of a category and its parent, in any order.
pub fn Taxonomy.new(pairs: [(Str, Str)]) -> Taxonomy fails TaxonomyError {
  var taxonomy = Taxonomy { parents: Map(), children: Map() }
  for (category, parent) in pairs { taxonomy.add(category, parent) }
  taxonomy
}

// Puts a category inside its parent. If it fails, nothing is changed.
pub fn Taxonomy.add(edit self, category: Str, parent: Str) fails TaxonomyError {
  if @parents.get(category) is some(known) {
    if known == parent { return }
    fail :two_parents(category)
  }

  if @lineage(parent).any(above => above == category) { fail :inside_itself(category) }
  @parents[category] = parent
  @children.get_or_insert(parent, []).push(category)
}

// Returns the category, and then each broader one in turn.
fn Taxonomy.lineage(self, category: Str) -> List<Text> {
  var lineage: List<Text> = [category]
  while @parents.get(lineage[lineage.size - 1]) is some(parent) { lineage.push(parent) }
  lineage
}

// Returns the category and all that are inside it, at any depth.
fn Taxonomy.members(self, category: Str) -> Set<Text> {
  var members = Set<Text>(), pending: List<Text> = [category]
  while pending.pop() is some(member) {
    if @children.get(member) is some(children) { pending.extend(children) }
    members.add(member)
  }

  members
}

// Makes a condition that a record's category is `asked`, or is inside it. Each cost adds a rung
// for the next broader category, for as long as there is one, so the same costs can be used
// wherever in the taxonomy a search starts. A record with no category is on none of these rungs.
pub fn under<R>(
  name: Str,
  take category_of: fn(R) -> Str?,
  taxonomy: Taxonomy,
  asked: Str,
  costs: [Cost],
) -> Condition<R> fails CheaperRung {
  lineage = taxonomy.lineage(asked)
  labels = lineage.first_items(costs.size + 1)
  values = lookup.of(category_of, labels.size - 1)
  var accepted = taxonomy.accepted_by(labels, is_shared: values is :shared(_))
  var ladder = Condition<R>.new(name, asked, is_among(_, values, accepted.remove(0)))
  for at, names in take accepted {
    ladder = ladder.or_else(labels[at + 1], is_among(_, values, names), costs[at])
  }

  ladder
}

fn is_among<R>(record: R, values: Lookup<fn(R) -> Str?>, accepted: Accepted) -> Bool {
  category_of = values.function()
  category_of(record) is some(category) and accepted.has(category)
}

// The categories that one rung accepts. A set for each rung repeats the names on those before it,
// which is too much for a long ladder, but it's all that a constant can hold. So the rungs share
// their names just when they share their lookup, which already keeps them out of a constant.
type Accepted = up_to(Size, Frozen<FirstRungs>) | listed(Set<Text>)

// The first rung that accepts each category.
type FirstRungs = Map<Text, Size>

// Returns what each rung accepts, on a ladder of these ever broader categories.
fn Taxonomy.accepted_by(self, ladder: [Text], is_shared: Bool) -> List<Accepted> {
  if not is_shared { return ladder.map(category => :listed(@members(category))) }

  // Keep the call of `has` below. If `Accepted.has` were the only code to search this kind of map,
  // the compiler would inline that search into a program's rung tests. Those would then be too
  // large to inline themselves, and bench/shoes.stet would take a fifth longer.
  var first_rungs = FirstRungs()
  for rung, category in ladder {
    for member in @members(category) {
      if not first_rungs.has(member) { first_rungs[member] = rung }
    }
  }

  shared = Frozen.of(first_rungs)
  List.filled_by(ladder.size, rung => :up_to(rung, shared))
}

fn Accepted.has(self, category: Str) -> Bool {
  match self {
    :up_to(rung, first_rungs) => first_rungs.get(category) is some(first) and first <= rung
    :listed(names) => names.has(category)
  }
}
