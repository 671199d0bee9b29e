// Sorts people into the rows of a chart.
import ../kinship/tree { Id, Tree }

// People who are all connected, by generation, with the eldest first.
pub type Rows = List<List<Id>>

// One Rows for each part of the family that isn't linked to the rest. Parents are always above
// their children, and partners share a row unless the links make that impossible.
pub fn of(tree: Tree, people: [Id]) -> List<Rows> {
  var parts = List<Rows>(), placed = Set<Id>()
  for person in people {
    if placed.has(person) { continue }
    var levels = levels_around(tree, person)
    push_children_down(tree, edit levels)
    for id, _ in levels { placed.add(id) }
    parts.push(into_rows(levels, people))
  }

  parts
}

// Spreads out from one person, going a level up to each parent and a level down to each child.
fn levels_around(tree: Tree, start: Id) -> Map<Id, Int> {
  var levels = Map<Id, Int>(), waiting = Deque<(Id, Int)>()
  waiting.push_back((start, 0))
  while waiting.pop_front() is some((person, level)) {
    if levels.has(person) { continue }
    levels[person] = level
    for parent in tree.parents(person) { waiting.push_back((parent, level - 1)) }
    for child in tree.children(person) { waiting.push_back((child, level + 1)) }
    for partner in tree.partners(person) { waiting.push_back((partner, level)) }
  }

  levels
}

// Two routes to a person can disagree, as when a grandmother adopts her grandchild. One pass
// settles that, since the links come eldest first.
fn push_children_down(tree: Tree, edit levels: Map<Id, Int>) {
  for link in tree.links {
    below = (levels.get(link.parent) else continue) + 1
    if levels.get(link.child) is some(level) and level < below { levels[link.child] = below }
  }
}

fn into_rows(levels: Map<Id, Int>, people: [Id]) -> Rows {
  in_use = Set.of(levels.values().sorted())
  var rows = List<List<Id>>()
  for level in in_use {
    rows.push(people.filter(person => levels.get(person) == level))
  }

  rows
}
