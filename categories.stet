// Ladders that generalize a category, as from trail shoes to running shoes to footwear.

pub module

import ./lookup
import ./rescue { CheaperRung, Condition, Cost }

// Says which broader category each one belongs to. Names are compared exactly.
pub type Taxonomy { parents: Map<Text, Text>, children: Map<Text, List<Text>> }

// Either of these would leave a category with no one way up.
pub type TaxonomyError = two_parents(Text) | inside_itself(Text)

TaxonomyError is Shown {
  fn text(self) -> Text {
    match self {
      :two_parents(category) => "\"{category}\" has two parents"
      :inside_itself(category) => "\"{category}\" is inside itself"
    }
  }
}

// Makes a taxonomy from pairs of a category and its parent, in any order.
pub fn Taxonomy.new(pairs: [(Str, Str)]) -> Taxonomy fails TaxonomyError {
  var taxonomy = Taxonomy { parents: Map(), children: Map() }
  for (category, parent) in pairs { taxonomy.add(category, parent) }
  taxonomy
}

// Puts a category inside its parent. If it fails, nothing is changed.
pub fn Taxonomy.add(edit self, category: Str, parent: Str) fails TaxonomyError {
  if @parents.get(category) is some(known) {
    if known == parent { return }
    fail :two_parents(category)
  }

  if @lineage(parent).any(above => above == category) { fail :inside_itself(category) }
  @parents[category] = parent
  @children.get_or_insert(parent, []).push(category)
}

// Returns the category, and then each broader one in turn.
fn Taxonomy.lineage(self, category: Str) -> List<Text> {
  var lineage: List<Text> = [category]
  while @parents.get(lineage[lineage.size - 1]) is some(parent) { lineage.push(parent) }
  lineage
}

// Returns the category and all that are inside it, at any depth.
fn Taxonomy.members(self, category: Str) -> Set<Text> {
  var members = Set<Text>(), pending: List<Text> = [category]
  while pending.pop() is some(member) {
    if @children.get(member) is some(children) { pending.extend(children) }
    members.add(member)
  }

  members
}

// Returns the position of the first of these categories that each one is, or is inside.
fn Taxonomy.rungs_needed(self, ladder: [Text]) -> Map<Text, Size> {
  var needed = Map<Text, Size>()
  for rung, category in reverse ladder {
    for member in @members(category) { needed[member] = rung }
  }

  needed
}

// Makes a condition that a record's category is `asked`, or is inside it. Each cost adds a rung
// for the next broader category, for as long as there is one, so the same costs can be used
// wherever in the taxonomy a search starts. A record with no category is on none of these rungs.
pub fn under<R>(
  name: Str,
  take category_of: fn(R) -> Str?,
  taxonomy: Taxonomy,
  asked: Str,
  costs: [Cost],
) -> Condition<R> fails CheaperRung {
  lineage = taxonomy.lineage(asked)
  labels = lineage.first_items(costs.size + 1)
  var tests = match lookup.of(category_of, labels.size - 1) {
    :copied(copied) => labels.map(label => is_among(_, copied, taxonomy.members(label)))
    :shared(shared) => {
      needed = Frozen.of(taxonomy.rungs_needed(labels))
      List.filled_by(labels.size, rung => is_reached(_, shared, needed, rung))
    }
  }

  var ladder = Condition<R>.new(name, asked, tests.remove(0))
  for at, matches in take tests { ladder = ladder.or_else(labels[at + 1], matches, costs[at]) }
  ladder
}

fn is_among<R>(record: R, category_of: fn(R) -> Str?, members: Set<Text>) -> Bool {
  category_of(record) is some(category) and members.has(category)
}

fn is_reached<R>(
  record: R,
  shared: Frozen<fn(R) -> Str?>,
  needed: Frozen<Map<Text, Size>>,
  rung: Size,
) -> Bool {
  shared.read(category_of => {
    category_of(record) is some(category) and needed.get(category) is some(first) and first <= rung
  })
}
