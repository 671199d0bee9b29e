// What any family would expect to be told, or never to be told. These are worded without the
// glossary, so they'd catch a mistake that it shared with the code.
import ./glossary { a_term_is_found_just_when_it_is_true, what_is_shown_is_found }
import ./terms { Bond, Role, Term }
import ./ties { Tie, is_true }
import ./tree { Id, Tree, nobody_is_their_own_ancestor }

pub proof fn only_a_couple_are_partners(tree: Tree, one: Id, other: Id, bond: Bond) {
  claim is_true(tree, one, other, Term { role: :partner, bond })
    == (bond == :full and tree.are_couple(one, other))

  term = Term { role: :partner, bond }
  if bond == :full and tree.are_couple(one, other) {
    what_is_shown_is_found(tree, one, other, term, [one], [other])
  }
}

pub proof fn only_a_parent_is_called_one(tree: Tree, one: Id, other: Id) {
  claim is_true(tree, one, other, Term { role: :ancestor(1) }) == tree.is_parent(one, other)

  term = Term { role: :ancestor(1) }
  if tree.is_parent(one, other) {
    what_is_shown_is_found(tree, one, other, term, [one], [other, one])
  }
}

pub proof fn a_grandparent_is_a_parents_parent(tree: Tree, one: Id, other: Id) {
  claim is_true(tree, one, other, Term { role: :ancestor(2) }) == any parent: Id {
    tree.is_parent(one, parent) and tree.is_parent(parent, other)
  }

  term = Term { role: :ancestor(2) }
  prove every parent: Id {
    if tree.is_parent(one, parent) and tree.is_parent(parent, other) {
      is_true(tree, one, other, term)
    }
  } by {
    what_is_shown_is_found(tree, one, other, term, [one], [other, parent, one])
  }
}

// However far up they are.
pub proof fn an_ancestor_is_never_denied(tree: Tree, person: Id, line: List<Id>) {
  require tree.is_line_from(person, line) and 2 <= line.size <= Size.max_items()

  (top, term) = (line[line.size - 1], Term { role: :ancestor(line.size - 1) })
  claim is_true(tree, top, person, term)

  the_top_is_new(tree, person, line)
  what_is_shown_is_found(tree, top, person, term, [top], line)
}

proof fn the_top_is_new(tree: Tree, person: Id, line: [Id]) {
  require tree.is_line_from(person, line)
  claim every at in 0..line.size - 1 { line[at] != line[line.size - 1] }

  if line.size > 1 {
    nobody_is_their_own_ancestor(tree, person, line, line.size - 1)
    the_top_is_new(tree, line[1], line[1..])
  }
}

pub proof fn siblings_share_a_parent(tree: Tree, one: Id, other: Id) {
  is_full = is_true(tree, one, other, Term { role: :sibling })
  is_half = is_true(tree, one, other, Term { role: :sibling, bond: :half })
  claim (is_full or is_half)
    == (one != other and any parent: Id {
      tree.is_parent(parent, one) and tree.is_parent(parent, other)
    })

  claim not (is_full and is_half)
  claim if is_full or is_half {
    not is_true(tree, one, other, Term { role: :sibling, bond: :step })
  }

  a_term_is_found_just_when_it_is_true(tree, one, other, Term { role: :sibling })

  // A half sibling shares a parent too, and a stepsibling shares none.
  a_term_is_found_just_when_it_is_true(tree, one, other, Term { role: :sibling, bond: :half })
  a_term_is_found_just_when_it_is_true(tree, one, other, Term { role: :sibling, bond: :step })
  prove every parent: Id {
    if one != other and tree.is_parent(parent, one) and tree.is_parent(parent, other) {
      is_full or is_half
    }
  } by {
    ties.close_family_is_never_denied(tree, parent, one, other)
  }
}

pub proof fn children_of_the_same_two_parents_are_never_half(
  tree: Tree,
  one: Id,
  other: Id,
  mother: Id,
  father: Id,
) {
  require mother != father and tree.is_parent(mother, one) and tree.is_parent(father, one)
  require tree.is_parent(mother, other) and tree.is_parent(father, other)
  claim not is_true(tree, one, other, Term { role: :sibling, bond: :half })
}

pub proof fn siblings_with_all_the_same_parents_are_never_half(tree: Tree, one: Id, other: Id) {
  require every parent: Id { tree.is_parent(parent, one) == tree.is_parent(parent, other) }
  claim not is_true(tree, one, other, Term { role: :sibling, bond: :half })
}

// Whoever is with whom, no sibling, aunt, niece or cousin gains or loses a "half" by it.
pub proof fn couples_play_no_part_in_half(
  tree: Tree,
  recoupled: Tree,
  one: Id,
  other: Id,
  role: Role,
) {
  require tree.links == recoupled.links

  term = Term { role, bond: :half }
  claim if is_true(tree, one, other, term) { is_true(recoupled, one, other, term) }

  if ties.between(tree, one, other).first_where(tie => tie.term(tree) == term) is some(tie) {
    a_line_needs_only_links(tree, recoupled, one, tie.subject.line)

    // So both lines are still there.
    a_line_needs_only_links(tree, recoupled, other, tie.other.line)
  }
}

proof fn a_line_needs_only_links(tree: Tree, recoupled: Tree, person: Id, line: [Id]) {
  require tree.links == recoupled.links and tree.is_line_from(person, line)
  claim recoupled.is_line_from(person, line)

  if line.size > 1 { a_line_needs_only_links(tree, recoupled, line[1], line[1..]) }
}

pub proof fn a_parent_is_never_called_a_stepparent(tree: Tree, parent: Id, child: Id) {
  require tree.is_parent(parent, child)
  claim not is_true(tree, parent, child, Term { role: :ancestor(1), bond: :step })
}

// If her father is your stepfather, and you share only your mother, you're half siblings.
pub proof fn a_stepparents_child_with_your_parent_is_a_half_sibling(
  tree: Tree,
  you: Id,
  sibling: Id,
  shared: Id,
  stepparent: Id,
) {
  require every parent: Id {
    (tree.is_parent(parent, you) and tree.is_parent(parent, sibling)) == (parent == shared)
  }

  require tree.is_parent(shared, you) and tree.is_parent(stepparent, sibling)
  require is_true(tree, stepparent, you, Term { role: :ancestor(1), bond: :step })
  claim is_true(tree, you, sibling, Term { role: :sibling, bond: :half })

  what_is_shown_is_found(
    tree,
    you,
    sibling,
    Term { role: :sibling, bond: :half },
    [you, shared],
    [sibling, shared],
  )
}

// A sibling's child is a niece or a nephew, and then each generation adds a degree. Half stays
// half.
pub proof fn the_lines_of_siblings_give_aunts_and_cousins(
  tree: Tree,
  bond: Bond,
  one: List<Id>,
  two: List<Id>,
) {
  require bond is :full | :half and 1 <= one.size <= two.size < Size.max_items() and two.size >= 2
  require tree.is_line_from(one[0], one) and tree.is_line_from(two[0], two)
  require every person in one { not two.has(person) }
  require is_true(tree, one[one.size - 1], two[two.size - 1], Term { role: :sibling, bond })

  role = if one.size == 1 {
    Role.aunt(two.size - 1)
  } else {
    Role.cousin(one.size - 1, two.size - one.size)
  }

  claim is_true(tree, one[0], two[0], Term { role, bond })

  (elder, younger) = (one[one.size - 1], two[two.size - 1])
  prove every parent: Id {
    if tree.is_parent(parent, elder) and tree.is_parent(parent, younger) {
      is_true(tree, one[0], two[0], Term { role, bond })
    }
  } by {
    a_line_goes_on(tree, one[0], one, parent)
    a_line_goes_on(tree, two[0], two, parent)  // Both lines go on to the siblings' parent.
    the_top_is_new(tree, one[0], one + [parent])
    the_top_is_new(tree, two[0], two + [parent])
    what_is_shown_is_found(
      tree,
      one[0],
      two[0],
      Term { role, bond },
      one + [parent],
      two + [parent],
    )
  }
}

proof fn a_line_goes_on(tree: Tree, person: Id, line: [Id], parent: Id) {
  require tree.is_line_from(person, line) and tree.is_parent(parent, line[line.size - 1])
  claim tree.is_line_from(person, line + [parent])

  if line.size > 1 { a_line_goes_on(tree, line[1], line[1..], parent) }
}

pub proof fn relatives_by_descent_share_an_ancestor(tree: Tree, one: Id, other: Id, term: Term) {
  require term.bond is :full | :half and term.role != :partner
  claim if is_true(tree, one, other, term) {
    any elder: Id { tree.descends(one, elder) and tree.descends(other, elder) }
  }

  if ties.between(tree, one, other).first_where(tie => tie.term(tree) == term) is some(tie) {
    a_line_descends(tree, one, tie.subject.line)
    a_line_descends(tree, other, tie.other.line)  // Both lines end at the same person.
  }
}

proof fn a_line_descends(tree: Tree, person: Id, line: [Id]) {
  require tree.is_line_from(person, line)
  claim tree.descends(person, line[line.size - 1])

  if line.size > 1 { a_line_descends(tree, line[1], line[1..]) }
}

pub proof fn an_in_law_is_a_partners_relative_or_a_relatives_partner(
  tree: Tree,
  one: Id,
  other: Id,
  tie: Tie,
) {
  require ties.is_tie(tree, one, other, tie) and tie.term(tree).bond == :in_law

  (role, up, down) = (tie.term(tree).role, tie.subject.line, tie.other.line)
  claim (tree.are_couple(one, up[0]) and down[0] == other)
    or (up[0] == one and tree.are_couple(other, down[0]))
  claim is_true(tree, up[0], down[0], Term { role })
    or is_true(tree, up[0], down[0], Term { role, bond: :half })

  if glossary.shows(tree, up[0], down[0], Term { role }, up, down) {
    what_is_shown_is_found(tree, up[0], down[0], Term { role }, up, down)
  } else {
    what_is_shown_is_found(tree, up[0], down[0], Term { role, bond: :half }, up, down)
  }
}
