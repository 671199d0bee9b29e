// A tie, taken one link at a time.
import json { Json }
import ./ties { Side, Tie }
import ./tree { Id, Link, Tree, each_step_of_a_line_is_a_link }

pub type Way is Json = parent | child | partner

// One thing to know about a family: that `to` is a parent, a child or a partner of `from`.
pub data Hop is Json { from: Id, way: Way, to: Id }

pub fn Hop.holds(self, tree: Tree) -> Bool {
  match @way {
    :parent => tree.is_parent(@to, @from)
    :child => tree.is_parent(@from, @to)
    :partner => tree.are_couple(@from, @to)
  }
}

// Whether a pick answers "Who is their parent?", or whatever else the hop's way asks.
pub fn Hop.is_met_by(self, tree: Tree, picked: Id?) -> Bool {
  picked is some(to) and (Hop { ..self, to }).holds(tree)
}

pub fn Way.reversed(self) -> Way {
  match self {
    :parent => :child
    :child => :parent
    :partner => :partner
  }
}

// The same link, from its other end.
pub fn Hop.reversed(self) -> Hop { Hop { from: @to, way: @way.reversed(), to: @from } }

// All of someone's own links.
pub fn hops_from(tree: Tree, from: Id) -> List<Hop> {
  tree.parents(from).map(to => Hop { from, way: :parent, to })
    + tree.partners(from).map(to => Hop { from, way: :partner, to })
    + tree.children(from).map(to => Hop { from, way: :child, to })
}

pub fn Hop.link(self) -> Link? {
  match @way {
    :parent => Link { child: @from, parent: @to }
    :child => Link { child: @to, parent: @from }
    :partner => none
  }
}

// Two people, and as much as is shown of their ways up.
pub data Trace {
  subject: Id,
  other: Id,
  subject_hops: List<Hop> = [],
  other_hops: List<Hop> = [],
  // If the lines part at half siblings, these go from each of them to their other parents.
  subject_half_hops: List<Hop> = [],
  other_half_hops: List<Hop> = [],
  shared: List<Id> = [],
}

pub fn of(tree: Tree, tie: Tie) -> Trace {
  claim result.subject == tie.subject.person and result.other == tie.other.person
  claim if ties.is_tie(tree, tie.subject.person, tie.other.person, tie) {
    is_climb_of(tree, tie, result.hops())
  }

  prove if ties.is_tie(tree, tie.subject.person, tie.other.person, tie) {
    every hop in way_up(tie.subject) + way_up(tie.other) { hop.holds(tree) }
  } by {
    the_way_up_was_entered(tree, tie.subject)
    the_way_up_was_entered(tree, tie.other)  // The same goes for the other side.
  }

  shared = tie.shared_ancestors(tree)
  var other_hops = hops_up(tie.other)
  if shared.is_empty() {
    other_hops.push(Hop { from: tie.other.top(), way: :partner, to: tie.subject.top() })
  } else if shared.last_where(id => id != tie.subject.top()) is some(second) {
    // The lines end at different ancestors, so that climbing one doesn't give away the other.
    other_hops[other_hops.size - 1].to = second
  }

  subject_hops = hops_up(tie.subject)
  (subject_half_hops, other_half_hops) = half_hops(tree, tie)
  Trace {
    subject: tie.subject.person,
    other: tie.other.person,
    subject_hops,
    other_hops,
    subject_half_hops,
    other_half_hops,
    shared,
  }
}

// Whether these are the links to ask for: the subject's way up, then the other's, and last the
// couple at the top if the lines end at one, or the other parents if they part at half siblings.
// Otherwise the very last may go to another parent of both.
pub spec fn is_climb_of(tree: Tree, tie: Tie, hops: [Hop]) -> Bool {
  if hops.is_empty() or not every hop in hops { hop.holds(tree) } { return false }
  (ways, last) = (way_up(tie.subject) + way_up(tie.other), hops[hops.size - 1])
  if tie.subject.top() != tie.other.top() {
    return hops == ways + [Hop { from: tie.other.top(), way: :partner, to: tie.subject.top() }]
  }

  if tie.term(tree).bond == :half {
    return hops.size >= ways.size
      and hops[..ways.size] == ways
      and go_to_the_other_parents(tree, tie, hops[ways.size..])
  }

  hops.size == ways.size
    and hops[..hops.size - 1] == ways[..ways.size - 1]
    and (last == ways[ways.size - 1]
      or (tie.subject.steps() > 0
        and tie.other.steps() > 0
        and last == Hop { ..ways[ways.size - 1], to: last.to }
        and tree.is_parent(last.to, tie.subject.line[tie.subject.steps() - 1])))
}

// Whether these go to each other parent of the two siblings at the top, the subject's side first.
spec fn go_to_the_other_parents(tree: Tree, tie: Tie, hops: [Hop]) -> Bool {
  one = tie.subject.line[tie.subject.steps() - 1]
  two = tie.other.line[tie.other.steps() - 1]
  (every hop: Hop {
    hops.has(hop)
      == ((hop.from == one or hop.from == two)
        and hop.way == :parent
        and tree.is_parent(hop.to, hop.from)
        and hop.to != tie.subject.top())
  }) and every at in 1..hops.size { hops[at - 1].from == one or hops[at].from == two }
}

spec fn way_up(side: Side) -> [Hop] {
  to_partner: [Hop] = if side.person == side.line[0] {
    []
  } else {
    [Hop { from: side.person, way: :partner, to: side.line[0] }]
  }

  to_partner + range_list(0, side.line.size - 1)
    .map(at => Hop { from: side.line[at], way: :parent, to: side.line[at + 1] })
}

proof fn the_way_up_was_entered(tree: Tree, side: Side) {
  require ties.is_side_of(tree, side.person, side)
  claim every hop in way_up(side) { hop.holds(tree) }

  prove every at in 1..side.line.size { tree.is_parent(side.line[at], side.line[at - 1]) } by {
    each_step_of_a_line_is_a_link(tree, side.line[0], side.line, at)
  }
}

fn hops_up(side: Side) -> List<Hop> {
  claim result == way_up(side)

  var hops = List<Hop>()
  if side.is_by_marriage() {
    hops.push(Hop { from: side.person, way: :partner, to: side.line[0] })
  }

  for i in 1..side.line.size {
    hops.push(Hop { from: side.line[i - 1], way: :parent, to: side.line[i] })
  }

  hops
}

// The subject's side, and then the other's.
fn half_hops(tree: Tree, tie: Tie) -> (List<Hop>, List<Hop>) {
  claim if tie.term(tree).bond == :half {
    go_to_the_other_parents(tree, tie, result.0 + result.1)
  } else {
    result.0.is_empty() and result.1.is_empty()
  }

  if tie.term(tree).bond != :half { return ([], []) }
  (to_other_parents(tree, tie.subject), to_other_parents(tree, tie.other))
}

fn to_other_parents(tree: Tree, side: Side) -> List<Hop> {
  from = side.line[side.steps() - 1]
  tree.parents(from).filter(to => to != side.top()).map(to => Hop { from, way: :parent, to })
}

// The subject climbs first, and other parents come after both lines.
pub fn Trace.hops(self) -> List<Hop> {
  @subject_hops + @other_hops + @subject_half_hops + @other_half_hops
}

// The trace as it stands after this many hops.
pub fn Trace.up_to(self, count: Size) -> Trace {
  past_the_top = count - @subject_hops.size - @other_hops.size
  Trace {
    subject: @subject,
    other: @other,
    subject_hops: first(count, @subject_hops),
    other_hops: first(count - @subject_hops.size, @other_hops),
    subject_half_hops: first(past_the_top, @subject_half_hops),
    other_half_hops: first(past_the_top - @subject_half_hops.size, @other_half_hops),
    shared: if past_the_top >= 0 { @shared } else { [] },
  }
}

fn first(count: Int, hops: [Hop]) -> List<Hop> { hops[..count.clamp(0, hops.size)] }

pub fn Trace.on_subjects_side(self) -> List<Hop> { @subject_hops + @subject_half_hops }

pub fn Trace.on_others_side(self) -> List<Hop> { @other_hops + @other_half_hops }

// What someone is in a trace, which gives their tag its color.
pub type Part = plain | subject | other | subject_line | other_line | shared

pub fn Trace.part_of(self, person: Id) -> Part {
  if person == @subject { return :subject }
  if person == @other { return :other }
  if @shared.has(person) { return :shared }
  if @on_subjects_side().any(hop => hop.to == person) { return :subject_line }
  if @on_others_side().any(hop => hop.to == person) { :other_line } else { :plain }
}
