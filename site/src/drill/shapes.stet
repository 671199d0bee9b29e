// Finds where in a family a shape turns up.
import ../kinship/family { Family }
import ../kinship/glossary
import ../kinship/terms { Term }
import ../kinship/ties { Tie }
import ../kinship/tree { Id, Tree, each_step_of_a_line_is_a_link }
import ./progress { Pair }

// Whether one of the two is this to the other.
pub spec fn has_shape(tree: Tree, pair: Pair, term: Term) -> Bool {
  is_so(tree, pair, term) or is_so(tree, pair, term.reversed())
}

pub spec fn is_so(tree: Tree, pair: Pair, term: Term) -> Bool {
  any tie: Tie {
    ties.is_tie(tree, pair.subject, pair.other, tie) and tie.term(tree) == term
  }
}

pub proof fn a_shape_is_the_same_in_reverse(tree: Tree, pair: Pair, term: Term) {
  claim has_shape(tree, pair, term) == has_shape(tree, pair.reversed(), term)

  prove every tie: Tie {
    if ties.is_tie(tree, pair.subject, pair.other, tie) {
      ties.is_tie(tree, pair.other, pair.subject, tie.reversed())
        and tie.reversed().term(tree) == tie.term(tree).reversed()
    }
  }

  prove every tie: Tie {
    if ties.is_tie(tree, pair.other, pair.subject, tie) {
      ties.is_tie(tree, pair.subject, pair.other, tie.reversed())
        and tie.reversed().term(tree) == tie.term(tree).reversed()
    }
  }
}

// Every pair that could have this term, and some that don't. Walking the shape from each person is
// much quicker than tracing every pair.
pub fn candidates(family: Family, term: Term) -> List<Pair> {
  // Each pair with the shape is there, the way round in which it has the term.
  claim if term.role is not :descendant(_) | :niece(_) {
    every pair: Pair {
      if has_shape(family.tree, pair, term) {
        (result.has(pair) and is_so(family.tree, pair, term))
          or (result.has(pair.reversed()) and is_so(family.tree, pair.reversed(), term))
      }
    }
  }

  prove every pair: Pair {
    if has_shape(family.tree, pair, term) and term.role is not :descendant(_) | :niece(_) {
      any tie: Tie {
        is_from_above(family.tree, pair, term, tie)
          or is_from_above(family.tree, pair.reversed(), term, tie)
      }
    }
  } by {
    a_shape_can_be_seen_from_above(family.tree, pair, term)
  }

  prove every pair: Pair, tie: Tie {
    if is_from_above(family.tree, pair, term, tie) {
      family.has(pair.subject) and pair.subject != pair.other
    }
  } by {
    ties_are_within_the_family(family, pair, tie)
  }

  ids = family.ids()
  var found = Set<Pair>()
  for done, subject in ids {
    invariant every pair: Pair, tie: Tie {
      if is_from_above(family.tree, pair, term, tie) and ids[..done].has(pair.subject) {
        found.has(pair)
      }
    }

    add_pairs(edit found, subject, walk(family.tree, subject, term))
  }

  found.keys()
}

fn add_pairs(edit found: Set<Pair>, subject: Id, others: [Id]) {
  claim every pair in old found { found.has(pair) }
  claim every other in others { other == subject or found.has(Pair { subject, other }) }

  for other in others {
    if other != subject { found.add(Pair { subject, other }) }
  }
}

// Whether the tie gives the pair this term, with the subject in the same generation or an older
// one.
spec fn is_from_above(tree: Tree, pair: Pair, term: Term, tie: Tie) -> Bool {
  ties.is_tie(tree, pair.subject, pair.other, tie)
    and tie.term(tree) == term
    and tie.subject.line.size <= tie.other.line.size
}

proof fn a_shape_can_be_seen_from_above(tree: Tree, pair: Pair, term: Term) {
  require has_shape(tree, pair, term) and term.role is not :descendant(_) | :niece(_)
  claim any tie: Tie {
    is_from_above(tree, pair, term, tie) or is_from_above(tree, pair.reversed(), term, tie)
  }

  prove every tie: Tie {
    if ties.is_tie(tree, pair.subject, pair.other, tie)
        and (tie.term(tree) == term or tie.term(tree) == term.reversed()) {
      is_from_above(tree, pair, term, tie)
        or is_from_above(tree, pair.reversed(), term, tie.reversed())
    }
  }
}

proof fn ties_are_within_the_family(family: Family, pair: Pair, tie: Tie) {
  require ties.is_tie(family.tree, pair.subject, pair.other, tie)
  claim family.has(pair.subject)

  glossary.tops_are_parents(family.tree, tie)
}

// Goes up the term's shorter climb, and down its longer one.
fn walk(tree: Tree, subject: Id, term: Term) -> List<Id> {
  claim every other: Id, tie: Tie {
    if is_from_above(tree, Pair { subject, other }, term, tie) { result.has(other) }
  }

  (shorter, longer) = term.role.climbs()
  is_by_marriage = term.bond is :step | :in_law or term.role == :partner
  var reached: List<Id> = [subject]
  if is_by_marriage { reached = with_partners(tree, reached) }
  reached = above(tree, reached, shorter)
  if term.bond == :step { reached = with_partners(tree, reached) }
  reached = below(tree, reached, longer)
  if is_by_marriage { with_partners(tree, reached) } else { reached }
}

// Everyone who is this many steps above one of the people.
fn above(tree: Tree, people: [Id], steps: Int) -> List<Id> {
  claim every line: List<Id> {
    if line.size == steps + 1
        and steps >= 0
        and tree.is_line_from(line[0], line)
        and people.has(line[0]) {
      result.has(line[steps])
    }
  }

  var reached: List<Id> = people
  for done in 0..steps {
    invariant every line: List<Id> {
      if line.size > done and tree.is_line_from(line[0], line) and people.has(line[0]) {
        reached.has(line[done])
      }
    }

    prove every line: List<Id> {
      if line.size > done + 1 and tree.is_line_from(line[0], line) {
        tree.is_parent(line[done + 1], line[done])
      }
    }

    reached = parents_of(tree, reached)
  }

  reached
}

// Everyone who is this many steps below one of the people.
fn below(tree: Tree, people: [Id], steps: Int) -> List<Id> {
  claim every line: List<Id> {
    if line.size == steps + 1
        and steps >= 0
        and tree.is_line_from(line[0], line)
        and people.has(line[steps]) {
      result.has(line[0])
    }
  }

  var reached: List<Id> = people
  for done in 0..steps {
    // Each line that ends at one of the people has been followed this far down.
    invariant every line: List<Id> {
      if line.size == steps + 1
          and steps >= 0
          and tree.is_line_from(line[0], line)
          and people.has(line[steps]) {
        reached.has(line[steps - done])
      }
    }

    prove every line: List<Id> {
      if line.size == steps + 1 and tree.is_line_from(line[0], line) {
        tree.is_parent(line[steps - done], line[steps - done - 1])
      }
    } by {
      each_step_of_a_line_is_a_link(tree, line[0], line, steps - done)
    }

    reached = children_of(tree, reached)
  }

  reached
}

fn parents_of(tree: Tree, people: [Id]) -> List<Id> {
  claim every id: Id, parent: Id {
    if people.has(id) and tree.is_parent(parent, id) { result.has(parent) }
  }

  unique(people.flat_map(id => tree.parents(id)))
}

fn children_of(tree: Tree, people: [Id]) -> List<Id> {
  claim every id: Id, child: Id {
    if people.has(id) and tree.is_parent(id, child) { result.has(child) }
  }

  unique(people.flat_map(id => tree.children(id)))
}

fn with_partners(tree: Tree, people: [Id]) -> List<Id> {
  claim every id in people {
    result.has(id) and every partner: Id { not tree.are_couple(id, partner) or result.has(partner) }
  }

  people + people.flat_map(id => tree.partners(id))
}

fn unique(people: [Id]) -> List<Id> { Set.of(people).keys() }
