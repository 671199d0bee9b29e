// Tells, without tracing them, that two people have no tie, or how short one could be at best.
import ./ties { Side, Tie }
import ./tree { Id, Tree }

// Everyone at whom a tie of one person's could turn, with the fewest links and couples to them.
pub type Reach { lengths: Map<Id, Int> }

spec fn Reach.is_within(self, top: Id, length: Int) -> Bool {
  @lengths.get(top) is some(least) and least <= length
}

// Whether it leaves out none of this person's sides, and none of their parents' partners.
pub spec fn Reach.covers(self, tree: Tree, person: Id) -> Bool {
  (every side: Side {
    if ties.is_side_of(tree, person, side) { @is_within(side.top(), length_of(side)) }
  })
    and every parent: Id, partner: Id {
      if tree.is_parent(parent, person) and tree.are_couple(parent, partner) {
        @is_within(partner, 2)
      }
    }
}

pub fn of(tree: Tree, person: Id) -> Reach {
  claim result.covers(tree, person)

  var ends = ties.sides_of(tree, person).map(side => (side.top(), length_of(side)))

  // Stepsiblings' lines don't meet, so one of the two has to reach the other's parent.
  ends.append(parents_partners(tree, person).map(partner => (partner, 2)))
  shortest(ends)
}

fn parents_partners(tree: Tree, person: Id) -> List<Id> {
  claim every parent: Id, partner: Id {
    if tree.is_parent(parent, person) and tree.are_couple(parent, partner) { result.has(partner) }
  }

  var found = List<Id>()
  parents = tree.parents(person)
  for done, parent in parents {
    invariant every earlier in parents[..done] {
      every partner: Id {
        if tree.are_couple(earlier, partner) { found.has(partner) }
      }
    }

    found.append(tree.partners(parent))
  }

  found
}

fn length_of(side: Side) -> Int {
  side.steps() + (if side.is_by_marriage() { 1 } else { 0 })
}

fn shortest(ends: [(Id, Int)]) -> Reach {
  claim every end in ends { result.is_within(end.0, end.1) }

  var lengths = Map<Id, Int>()
  for (top, length) in ends { lengths[top] = min(length, lengths.get(top) else length) }
  Reach { lengths }
}

// No tie between the two is shorter than this, and if it's none, they have no tie. They may have
// none anyway, as when both have married into the same family.
pub fn Reach.least_length(self, other: Reach) -> Int? {
  claim every length: Int {
    if @meets(other, length) { result is some(found) and found <= length }
  }

  var least: Int? = none
  for top, here in @lengths {
    there = other.lengths.get(top) else continue
    least = min(here + there, least else here + there)
  }

  least
}

// Whether both reach the same person, in no more than this between them.
pub spec fn Reach.meets(self, other: Reach, length: Int) -> Bool {
  any top, here in @lengths { other.is_within(top, length - here) }
}

pub proof fn no_tie_is_ruled_out(tree: Tree, one: Reach, other: Reach, tie: Tie) {
  require one.covers(tree, tie.subject.person) and other.covers(tree, tie.other.person)
  require ties.is_tie(tree, tie.subject.person, tie.other.person, tie)
  claim one.meets(other, tie.length())

  // Partners' lines don't meet either, but each has a side that starts at the other.
  (person, top) = (tie.subject.person, tie.other.top())
  if tie.subject.top() != top and tie.subject.steps() == 0 {
    prove ties.is_side_of(tree, person, Side { person, line: [top] })
  }
}
