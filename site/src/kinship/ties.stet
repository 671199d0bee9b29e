// Finds every way in which two people are related, by tracing both up the tree.
import ./glossary
import ./terms { Bond, Term }
import ./tree { Id, Tree }

// One person's half of a tie. For someone who married in, the line starts at their partner.
pub data Side { person: Id, line: List<Id> } where line.size >= 1

// One way in which two people are related. Their lines end at a shared ancestor, or else, for
// partners and stepsiblings, at the two members of a couple.
pub data Tie { subject: Side, other: Side }

pub fn Side.steps(self) -> Size { @line.size - 1 }

pub fn Side.top(self) -> Id { @line[@steps()] }

pub fn Side.is_by_marriage(self) -> Bool { @line[0] != @person }

// The child through whom the line reaches its top, if it climbs at all.
pub fn Side.below_top(self) -> Id? { @line.get(@steps() - 1) }

pub fn Tie.reversed(self) -> Tie { Tie { subject: @other, other: @subject } }

pub fn Tie.shorter(self) -> read Side {
  if @subject.steps() <= @other.steps() { @subject } else { @other }
}

pub fn Tie.longer(self) -> read Side {
  if @subject.steps() <= @other.steps() { @other } else { @subject }
}

pub fn Tie.term(self, tree: Tree) -> Term {
  Term { role: terms.role_for(@subject.steps(), @other.steps()), bond: @bond(tree) }
}

fn Tie.bond(self, tree: Tree) -> Bond {
  if @subject.top() != @other.top() {
    return if @subject.steps() == 0 { :full } else { :step }
  }

  if is_step_ancestor(@subject) or is_step_ancestor(@other) { return :step }
  if @subject.is_by_marriage() or @other.is_by_marriage() { return :in_law }
  @bond_of_lines(tree)
}

// This is half if the two lines part at half siblings, and otherwise full. An in-law's may be half,
// though their term never says so.
pub fn Tie.bond_of_lines(self, tree: Tree) -> Bond {
  if @subject.top() != @other.top() { return :full }
  if @subject.below_top() is some(one) and @other.below_top() is some(other) {
    if are_half_siblings(tree, one, other, @subject.top()) { return :half }
  }

  :full
}

// Whether this is the partner of the very ancestor at whom the lines meet.
fn is_step_ancestor(side: Side) -> Bool { side.is_by_marriage() and side.steps() == 0 }

// A parent who wasn't entered can't be told from a different one, so it's enough that either of the
// two has another.
fn are_half_siblings(tree: Tree, one: Id, other: Id, shared: Id) -> Bool {
  claim if tree.is_parent(shared, one) and tree.is_parent(shared, other) {
    result == glossary.are_half(tree, one, other)
  }

  (ones, others) = (tree.parents(one), tree.parents(other))
  ones.all(parent => parent == shared or not others.has(parent))
    and (ones.any(parent => parent != shared) or others.any(parent => parent != shared))
}

// Whether two sides make a tie.
fn meet(tree: Tree, one: Side, other: Side) -> Bool {
  if one.person == other.person { return false }
  if one.top() != other.top() { return meet_at_a_couple(tree, one, other) }
  if one.is_by_marriage() and other.is_by_marriage() { return false }
  one.steps() + other.steps() > 0
    and keeps_clear(tree, one, other)
    and keeps_clear(tree, other, one)
}

// Partners are a couple themselves. Stepsiblings have parents who are, and no parent in common.
fn meet_at_a_couple(tree: Tree, one: Side, other: Side) -> Bool {
  if one.is_by_marriage() or other.is_by_marriage() { return false }
  if not tree.are_couple(one.top(), other.top()) { return false }
  match (one.steps(), other.steps()) {
    (0, 0) => true
    (1, 1) => not tree.parents(one.person).any(parent => tree.is_parent(parent, other.person))
    else => false
  }
}

// Lines count only up to where they first meet, or siblings would be cousins too. And someone who's
// on the other line, or is a parent at the top of it, isn't there by marriage.
fn keeps_clear(tree: Tree, side: Side, other: Side) -> Bool {
  if side.line[..side.steps()].any(person => other.line.has(person)) { return false }
  if not side.is_by_marriage() { return true }
  if other.line.has(side.person) { return false }
  not (side.steps() == 0
    and other.below_top() is some(child)
    and tree.is_parent(side.person, child))
}

// Whether each step of a side is a link or a couple that was entered.
pub spec fn is_side_of(tree: Tree, person: Id, side: Side) -> Bool {
  side.person == person
    and (side.line[0] == person or tree.are_couple(person, side.line[0]))
    and tree.is_line_from(side.line[0], side.line)
}

pub spec fn is_tie(tree: Tree, subject: Id, other: Id, tie: Tie) -> Bool {
  is_side_of(tree, subject, tie.subject)
    and is_side_of(tree, other, tie.other)
    and meet(tree, tie.subject, tie.other)
}

pub spec fn has_a_term(tree: Tree, subject: Id, other: Id) -> Bool {
  any tie: Tie { is_tie(tree, subject, other, tie) }
}

pub fn sides_of(tree: Tree, person: Id) -> List<Side> {
  claim every side: Side { result.has(side) == is_side_of(tree, person, side) }

  var sides = List<Side>()
  starts = [person] + tree.partners(person)
  for done, start in starts {
    invariant every side: Side {
      sides.has(side) == (is_side_of(tree, person, side) and starts[..done].has(side.line[0]))
    }

    sides.append(tree.lines_from(start).map(line => Side { person, line }))
  }

  sides
}

// Every tie between two people. Lines that end at a couple give one for each of its members.
pub fn between(tree: Tree, subject: Id, other: Id) -> List<Tie> {
  claim every tie: Tie { result.has(tie) == is_tie(tree, subject, other, tie) }
  claim terminates

  var found = List<Tie>()
  (subject_sides, other_sides) = (sides_of(tree, subject), sides_of(tree, other))
  for done, one in subject_sides {
    invariant every tie: Tie {
      found.has(tie)
        == (is_tie(tree, subject, other, tie) and subject_sides[..done].has(tie.subject))
    }

    found.append(ties_with(tree, one, other_sides))
  }

  found
}

fn ties_with(tree: Tree, subject: Side, sides: [Side]) -> List<Tie> {
  claim every tie: Tie {
    result.has(tie)
      == (tie.subject == subject and sides.has(tie.other) and meet(tree, subject, tie.other))
  }

  sides.filter(other => meet(tree, subject, other)).map(other => Tie { subject, other })
}

// Whether the subject is this to the other, in any way.
pub fn is_true(tree: Tree, subject: Id, other: Id, term: Term) -> Bool {
  claim result == any tie: Tie { is_tie(tree, subject, other, tie) and tie.term(tree) == term }

  between(tree, subject, other).any(tie => tie.term(tree) == term)
}

// Whether it's a tie, and no other is closer. Any by descent is closer than any by marriage.
pub spec fn is_closest(tree: Tree, subject: Id, other: Id, tie: Tie) -> Bool {
  is_tie(tree, subject, other, tie) and every rival: Tie {
    if is_tie(tree, subject, other, rival) { tie.remoteness() <= rival.remoteness() }
  }
}

fn Tie.remoteness(self) -> (Bool, Int) { (@is_by_marriage(), @subject.steps() + @other.steps()) }

// The ties as a person would count them, closest first. Two that differ only in which parent they
// end at are one.
pub fn distinct(tree: Tree, subject: Id, other: Id) -> List<Tie> {
  claim every tie in result { is_tie(tree, subject, other, tie) }
  claim every tie: Tie {
    if is_tie(tree, subject, other, tie) { result.any(kept => kept.term(tree) == tie.term(tree)) }
  }

  // Double cousins keep both of their ties, though the term is the same.
  claim every tie: Tie {
    if is_tie(tree, subject, other, tie) { result.any(kept => differ_only_at_the_top(kept, tie)) }
  }

  claim if result.first() is some(first) { is_closest(tree, subject, other, first) }

  // Ties that are as close are in the order that they're found, so a pair is always traced from the
  // same end.
  if subject <= other { return closest_first(tree, subject, other) }
  prove every tie: Tie {
    is_tie(tree, subject, other, tie) == is_tie(tree, other, subject, tie.reversed())
      and (not is_tie(tree, subject, other, tie)
        or tie.reversed().term(tree) == tie.term(tree).reversed())
  } by {
    a_tie_holds_in_reverse(tree, subject, other, tie)
  }

  closest_first(tree, other, subject).map(tie => tie.reversed())
}

fn closest_first(tree: Tree, subject: Id, other: Id) -> List<Tie> {
  claim every tie in result { is_tie(tree, subject, other, tie) }
  claim every tie: Tie {
    if is_tie(tree, subject, other, tie) { result.any(kept => kept.route(tree) == tie.route(tree)) }
  }

  claim if result.first() is some(first) { is_closest(tree, subject, other, first) }

  var kept = List<Tie>(), routes = Set<Route>()
  for tie in between(tree, subject, other) {
    if routes.add(tie.route(tree)) { kept.push(tie) }
  }

  kept.sorted_by(tie => tie.remoteness())
}

spec fn differ_only_at_the_top(one: Tie, other: Tie) -> Bool {
  one.subject.line[..one.subject.steps()] == other.subject.line[..other.subject.steps()]
    and one.other.line[..one.other.steps()] == other.other.line[..other.other.steps()]
}

type Route = (Term, List<Id>, List<Id>)

fn Tie.route(self, tree: Tree) -> Route {
  (@term(tree), @subject.line[..@subject.steps()], @other.line[..@other.steps()])
}

pub fn Tie.is_by_marriage(self) -> Bool {
  @subject.is_by_marriage() or @other.is_by_marriage() or @subject.top() != @other.top()
}

// How many parent links and couples lie along it. No tie has more than one couple.
pub fn Tie.length(self) -> Int {
  @subject.steps() + @other.steps() + (if @is_by_marriage() { 1 } else { 0 })
}

// Everyone at whom both lines end, which is usually a couple.
pub fn Tie.shared_ancestors(self, tree: Tree) -> List<Id> {
  claim if is_tie(tree, @subject.person, @other.person, self) {
    result.is_empty() == (@subject.top() != @other.top())
  }

  claim if @subject.top() == @other.top() and @subject.steps() > 0 and @other.steps() > 0 {
    every id: Id {
      result.has(id)
        == (tree.is_parent(id, @subject.line[@subject.steps() - 1])
          and tree.is_parent(id, @other.line[@other.steps() - 1]))
    }
  }

  prove if is_tie(tree, @subject.person, @other.person, self)
      and @subject.steps() > 0
      and @other.steps() > 0 {
    tree.is_parent(@subject.top(), @subject.line[@subject.steps() - 1])
      and tree.is_parent(@other.top(), @other.line[@other.steps() - 1])
  } by {
    glossary.tops_are_parents(tree, self)
  }

  if @subject.top() != @other.top() { return [] }
  if @subject.below_top() is some(one) and @other.below_top() is some(other) {
    return tree.parents(one).filter(parent => tree.is_parent(parent, other))
  }

  [@subject.top()]
}

pub proof fn asking_in_reverse_gives_the_matching_term(tree: Tree, one: Id, other: Id, term: Term) {
  claim is_true(tree, one, other, term) == is_true(tree, other, one, term.reversed())

  // Each direction implies the other.
  holds_in_reverse(tree, one, other, term)
  holds_in_reverse(tree, other, one, term.reversed())
}

// So the first way that's shown, or any other, is matched by the one in the same place in reverse.
pub proof fn the_ways_are_in_the_same_order_in_reverse(tree: Tree, one: Id, other: Id) {
  claim distinct(tree, other, one) == distinct(tree, one, other).map(tie => tie.reversed())
}

proof fn holds_in_reverse(tree: Tree, one: Id, other: Id, term: Term) {
  claim if is_true(tree, one, other, term) { is_true(tree, other, one, term.reversed()) }

  if between(tree, one, other).first_where(tie => tie.term(tree) == term) is some(tie) {
    a_tie_holds_in_reverse(tree, one, other, tie)
  }
}

pub proof fn a_tie_holds_in_reverse(tree: Tree, one: Id, other: Id, tie: Tie) {
  claim is_tie(tree, one, other, tie) == is_tie(tree, other, one, tie.reversed())
  claim if is_tie(tree, one, other, tie) { tie.reversed().term(tree) == tie.term(tree).reversed() }
}

pub proof fn having_a_term_goes_both_ways(tree: Tree, one: Id, other: Id) {
  claim has_a_term(tree, one, other) == has_a_term(tree, other, one)

  prove every tie: Tie {
    is_tie(tree, one, other, tie) == is_tie(tree, other, one, tie.reversed())
      and is_tie(tree, other, one, tie) == is_tie(tree, one, other, tie.reversed())
  }
}

// A tie is as long as the links on its two lines, and a couple just when its term has one.
pub proof fn a_length_counts_links_and_couples(tree: Tree, one: Id, other: Id, tie: Tie) {
  require is_tie(tree, one, other, tie)

  term = tie.term(tree)
  couples = if term.role == :partner or term.bond is :step | :in_law { 1 } else { 0 }
  claim tie.length() == (tie.subject.line.size - 1) + (tie.other.line.size - 1) + couples
}

// This and the next are about the harm that a mistake in `meet` could do.
pub proof fn close_family_is_never_denied(tree: Tree, parent: Id, child: Id, sibling: Id) {
  require tree.is_parent(parent, child)
  claim is_true(tree, parent, child, Term { role: :ancestor(1) })
  claim if sibling != child and tree.is_parent(parent, sibling) {
    is_true(tree, child, sibling, Term { role: :sibling })
      or is_true(tree, child, sibling, Term { role: :sibling, bond: :half })
  }

  top = Side { person: parent, line: [parent] }
  child_side = Side { person: child, line: [child, parent] }
  sibling_side = Side { person: sibling, line: [sibling, parent] }
  prove between(tree, parent, child).has(Tie { subject: top, other: child_side })
  if sibling != child and tree.is_parent(parent, sibling) {
    prove between(tree, child, sibling).has(Tie { subject: child_side, other: sibling_side })
  }
}

pub proof fn nobody_is_related_to_themselves(tree: Tree, person: Id, term: Term) {
  claim not is_true(tree, person, person, term)
}
