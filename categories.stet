// Ladders that generalize a category, as from trail shoes to running shoes to footwear.

pub module

import ./rescue { CheaperRung, Condition, Cost }

// Says which broader category each one belongs to. Names are compared exactly.
pub type Taxonomy { parents: Map<Text, Text>, children: Map<Text, List<Text>> }

// Either of these would leave a category with no one way up.
pub type TaxonomyError = two_parents(Text) | inside_itself(Text)

TaxonomyError is Shown {
  fn text(self) -> Text {
    match self {
      :two_parents(category) => "\"{category}\" has two parents"
      :inside_itself(category) => "\"{category}\" is inside itself"
    }
  }
}

// Makes a taxonomy from pairs of a category and its parent, in any order.
pub fn Taxonomy.new(pairs: [(Str, Str)]) -> Taxonomy fails TaxonomyError {
  var taxonomy = Taxonomy { parents: Map(), children: Map() }
  for (category, parent) in pairs { taxonomy.add(category, parent) }
  taxonomy
}

// Puts a category inside its parent. If it fails, nothing is changed.
pub fn Taxonomy.add(edit self, category: Str, parent: Str) fails TaxonomyError {
  if @parents.get(category) is some(known) {
    if known == parent { return }
    fail :two_parents(category)
  }

  if @lineage(parent).any(above => above == category) { fail :inside_itself(category) }
  @parents[category] = parent
  @children.get_or_insert(parent, []).push(category)
}

// Returns the category, and then each broader one in turn.
fn Taxonomy.lineage(self, category: Str) -> List<Text> {
  var lineage: List<Text> = [category]
  while @parents.get(lineage[lineage.size - 1]) is some(parent) { lineage.push(parent) }
  lineage
}

// Returns the category and all that are inside it, at any depth.
fn Taxonomy.members(self, category: Str) -> Set<Text> {
  var members = Set<Text>(), pending: List<Text> = [category]
  while pending.pop() is some(member) {
    if @children.get(member) is some(children) { pending.extend(children) }
    members.add(member)
  }

  members
}

// Makes a condition that a record's category is `asked`, or is inside it. Each cost adds a rung
// for the next broader category, for as long as there is one, so the same costs can be used
// wherever in the taxonomy a search starts. A record with no category is on none of these rungs.
pub fn under<R>(
  name: Str,
  take category_of: fn(R) -> Str?,
  taxonomy: Taxonomy,
  asked: Str,
  costs: [Cost],
) -> Condition<R> fails CheaperRung {
  var ladder = Condition<R>.new(name, asked, is_among(_, category_of, taxonomy.members(asked)))
  lineage = taxonomy.lineage(asked)
  for at, broader in lineage[1..].first_items(costs.size) {
    members = taxonomy.members(broader)
    ladder = ladder.or_else(broader, is_among(_, category_of, members), costs[at])
  }

  ladder
}

fn is_among<R>(record: R, category_of: fn(R) -> Str?, members: Set<Text>) -> Bool {
  category_of(record) is some(category) and members.has(category)
}
