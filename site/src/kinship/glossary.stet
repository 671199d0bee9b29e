// What each term means, and the proof that the page finds a term just when it's true.
//
// The meanings are written from README.md, in links and couples alone. They call nothing that finds
// or names a tie, so a slip there can't change them too. Keep it that way, however alike they look.
import ./terms { Role, Term }
import ./ties { Side, Tie, is_tie, is_true }
import ./tree { Id, Tree, each_step_of_a_line_is_a_link }

// Whether these two lines show that the subject is this to the other. Each line starts at its own
// person, or for someone who married in, at their partner.
pub spec fn shows(tree: Tree, subject: Id, other: Id, term: Term, one: [Id], two: [Id]) -> Bool {
  if subject == other or one.is_empty() or two.is_empty() { return false }
  if not tree.is_line_from(one[0], one) or not tree.is_line_from(two[0], two) { return false }
  are_their_own = one[0] == subject and two[0] == other
  is_role = first_meet_at_the_top(one, two) and takes_steps(term.role, one.size - 1, two.size - 1)
  match (term.bond, term.role) {
    (:full, :partner) =>
      are_their_own and one.size == 1 and two.size == 1 and tree.are_couple(subject, other)
    (:full, _) => are_their_own and is_role and not part_at_half_siblings(tree, one, two)
    (:half, _) => are_their_own and is_role and part_at_half_siblings(tree, one, two)
    (:step, :ancestor(_)) => two[0] == other and is_role and is_step_to(tree, subject, two)
    (:step, :descendant(_)) => one[0] == subject and is_role and is_step_to(tree, other, one)
    (:step, :sibling) => are_their_own and are_stepsiblings(tree, one, two)
    (:step, _) => false
    (:in_law, _) => is_role
      and ((two[0] == other and married_in(tree, subject, one, two))
        or (one[0] == subject and married_in(tree, other, two, one)))
  }
}

spec fn first_meet_at_the_top(one: [Id], two: [Id]) -> Bool {
  one.last() == two.last()
    and (every i in 0..one.size - 1 { not two.has(one[i]) })
    and (every i in 0..two.size - 1 { not one.has(two[i]) })
}

// How far below their shared ancestor the subject and the other are.
spec fn takes_steps(role: Role, subject: Int, other: Int) -> Bool {
  match role {
    :partner => false
    :ancestor(n) => n >= 1 and subject == 0 and other == n
    :descendant(n) => n >= 1 and subject == n and other == 0
    :sibling => subject == 1 and other == 1
    :aunt(n) => n >= 1 and subject == 1 and other == n + 1
    :niece(n) => n >= 1 and subject == n + 1 and other == 1
    :cousin(degree, removed) => degree >= 1
      and removed >= 0
      and min(subject, other) == degree + 1
      and max(subject, other) == degree + 1 + removed
  }
}

// They share exactly one entered parent, and either has another entered.
pub spec fn are_half(tree: Tree, one: Id, other: Id) -> Bool {
  (any shared: Id {
    every parent: Id {
      (tree.is_parent(parent, one) and tree.is_parent(parent, other)) == (parent == shared)
    }
  }) and (has_own_parent(tree, one, other) or has_own_parent(tree, other, one))
}

spec fn has_own_parent(tree: Tree, person: Id, sibling: Id) -> Bool {
  any parent: Id {
    tree.is_parent(parent, person) and not tree.is_parent(parent, sibling)
  }
}

spec fn part_at_half_siblings(tree: Tree, one: [Id], two: [Id]) -> Bool {
  one.size >= 2 and two.size >= 2 and are_half(tree, one[one.size - 2], two[two.size - 2])
}

// They're the partner of the ancestor at the top of the line, and neither that ancestor's fellow
// parent nor on the line themselves.
spec fn is_step_to(tree: Tree, person: Id, line: [Id]) -> Bool {
  line.size >= 2
    and tree.are_couple(person, line[line.size - 1])
    and not tree.is_parent(person, line[line.size - 2])
    and not line.has(person)
}

spec fn are_stepsiblings(tree: Tree, one: [Id], two: [Id]) -> Bool {
  one.size == 2 and two.size == 2 and tree.are_couple(one[1], two[1]) and not any parent: Id {
    tree.is_parent(parent, one[0]) and tree.is_parent(parent, two[0])
  }
}

// Their partner has to climb, or they'd be a step-relative.
spec fn married_in(tree: Tree, person: Id, partners_line: [Id], relatives_line: [Id]) -> Bool {
  partners_line.size >= 2
    and tree.are_couple(person, partners_line[0])
    and not relatives_line.has(person)
}

pub proof fn a_term_is_found_just_when_it_is_true(tree: Tree, subject: Id, other: Id, term: Term) {
  claim is_true(tree, subject, other, term)
    == any one: List<Id>, two: List<Id> { shows(tree, subject, other, term, one, two) }

  if ties.between(tree, subject, other).first_where(tie => tie.term(tree) == term) is some(tie) {
    a_tie_shows_its_term(tree, subject, other, tie)
  }

  prove every one: List<Id>, two: List<Id> {
    if shows(tree, subject, other, term, one, two) { is_true(tree, subject, other, term) }
  } by {
    what_is_shown_is_found(tree, subject, other, term, one, two)
  }
}

// The lines that the page draws for a tie are ones that show its term.
pub proof fn a_tie_shows_its_term(tree: Tree, subject: Id, other: Id, tie: Tie) {
  require is_tie(tree, subject, other, tie)
  claim shows(tree, subject, other, tie.term(tree), tie.subject.line, tie.other.line)

  tops_are_parents(tree, tie)
}

pub proof fn tops_are_parents(tree: Tree, tie: Tie) {
  (one, two) = (tie.subject.line, tie.other.line)

  require tree.is_line_from(one[0], one) and tree.is_line_from(two[0], two)

  claim if one.size >= 2 { tree.is_parent(one[one.size - 1], one[one.size - 2]) }
  claim if two.size >= 2 { tree.is_parent(two[two.size - 1], two[two.size - 2]) }

  if one.size >= 2 {
    each_step_of_a_line_is_a_link(tree, one[0], one, one.size - 1)
  }

  if two.size >= 2 {
    each_step_of_a_line_is_a_link(tree, two[0], two, two.size - 1)
  }
}

pub proof fn what_is_shown_is_found(
  tree: Tree,
  subject: Id,
  other: Id,
  term: Term,
  one: List<Id>,
  two: List<Id>,
) {
  require shows(tree, subject, other, term, one, two)
  require one.size <= Size.max_items() and two.size <= Size.max_items()
  claim is_true(tree, subject, other, term)

  tie = Tie {
    subject: Side { person: subject, line: one },
    other: Side { person: other, line: two },
  }

  tops_are_parents(tree, tie)
}
