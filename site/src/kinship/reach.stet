// Tells, without tracing them, that two people have no tie, or how short one could be at best.
import ./ties { Side }
import ./tree { Id, Tree }

// Everyone at whom a tie of one person's could turn, with the fewest links and couples to them.
pub type Reach { lengths: Map<Id, Int> = Map() }

pub fn of(tree: Tree, person: Id) -> Reach {
  var reach = Reach {}
  for side in ties.sides_of(tree, person) { reach.add(side.top(), length_of(side)) }

  // Stepsiblings' lines don't meet, so one of the two has to reach the other's parent.
  for parent in tree.parents(person) {
    for partner in tree.partners(parent) { reach.add(partner, 2) }
  }

  reach
}

fn length_of(side: Side) -> Int {
  side.steps() + (if side.is_by_marriage() { 1 } else { 0 })
}

fn Reach.add(edit self, top: Id, length: Int) {
  @lengths[top] = min(length, @lengths.get(top) else length)
}

// No tie between the two is shorter than this, and if it's none, they have no tie. They may have
// none anyway, as when both have married into the same family.
pub fn Reach.least_length(self, other: Reach) -> Int? {
  var least: Int? = none
  for top, here in @lengths {
    there = other.lengths.get(top) else continue
    least = min(here + there, least else here + there)
  }

  least
}
