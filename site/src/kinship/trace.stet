// A tie, taken one link at a time.
import json { Json }
import ./terms { Term }
import ./ties { Side, Tie }
import ./tree { Id, Link, Tree, each_step_of_a_line_is_a_link }

pub type Way is Json = parent | child | partner

// One thing to know about a family: that `to` is a parent, a child or a partner of `from`.
pub data Hop is Json { from: Id, way: Way, to: Id }

pub fn Hop.holds(self, tree: Tree) -> Bool {
  match @way {
    :parent => tree.is_parent(@to, @from)
    :child => tree.is_parent(@from, @to)
    :partner => tree.are_couple(@from, @to)
  }
}

// Whether a pick answers "Who is their parent?", or whatever else the hop's way asks.
pub fn Hop.is_met_by(self, tree: Tree, picked: Id?) -> Bool {
  picked is some(to) and (Hop { ..self, to }).holds(tree)
}

pub fn Way.reversed(self) -> Way {
  match self {
    :parent => :child
    :child => :parent
    :partner => :partner
  }
}

// The same link, from its other end.
pub fn Hop.reversed(self) -> Hop { Hop { from: @to, way: @way.reversed(), to: @from } }

// All of someone's own links.
pub fn hops_from(tree: Tree, from: Id) -> List<Hop> {
  tree.parents(from).map(to => Hop { from, way: :parent, to })
    + tree.partners(from).map(to => Hop { from, way: :partner, to })
    + tree.children(from).map(to => Hop { from, way: :child, to })
}

pub fn Hop.link(self) -> Link? {
  match @way {
    :parent => Link { child: @from, parent: @to }
    :child => Link { child: @to, parent: @from }
    :partner => none
  }
}

// Two people, and as much as is shown of their ways up.
pub data Trace {
  subject: Id,
  other: Id,
  subject_hops: List<Hop> = [],
  other_hops: List<Hop> = [],
  // Where a "half" or a "step" has to be settled, these go from the child at the top of each line
  // to their other parents.
  subject_extra_hops: List<Hop> = [],
  other_extra_hops: List<Hop> = [],
  shared: List<Id> = [],
}

pub fn of(tree: Tree, tie: Tie) -> Trace {
  claim result.subject == tie.subject.person and result.other == tie.other.person
  claim if ties.is_tie(tree, tie.subject.person, tie.other.person, tie) {
    is_climb_of(tree, tie, result.hops())
  }

  prove if ties.is_tie(tree, tie.subject.person, tie.other.person, tie) {
    every hop in way_up(tie.subject) + way_up(tie.other) { hop.holds(tree) }
  } by {
    the_way_up_was_entered(tree, tie.subject)
    the_way_up_was_entered(tree, tie.other)  // The same goes for the other side.
  }

  shared = tie.shared_ancestors(tree)
  var other_hops = hops_up(tie.other)
  if shared.is_empty() {
    other_hops.push(Hop { from: tie.other.top(), way: :partner, to: tie.subject.top() })
  } else if shared.last_where(id => id != tie.subject.top()) is some(second) {
    // The lines end at different ancestors, so that climbing one doesn't give away the other.
    other_hops[other_hops.size - 1].to = second
  }

  subject_hops = hops_up(tie.subject)
  (subject_extra_hops, other_extra_hops) = half_hops(tree, tie)
  Trace {
    subject: tie.subject.person,
    other: tie.other.person,
    subject_hops,
    other_hops,
    subject_extra_hops,
    other_extra_hops,
    shared,
  }
}

// What to ask of someone who gave this first answer.
pub fn climb_after(tree: Tree, tie: Tie, given: Term?) -> Trace {
  claim if ties.is_tie(tree, tie.subject.person, tie.other.person, tie)
      and result.hops() returns hops {
    is_climb_after(tree, tie, given, hops)
  }

  var climb = of(tree, tie)
  asked = climb.hops()
  if needs_every_parent(tree, tie, given) {
    climb.subject_extra_hops = unasked_parents(tree, tie.subject, asked)
    climb.other_extra_hops = unasked_parents(tree, tie.other, asked)
  }

  climb
}

// A half relationship isn't among these, since its own trace has every parent.
fn needs_every_parent(tree: Tree, tie: Tie, given: Term?) -> Bool {
  match tie.term(tree).bond {
    :step => true
    :full => tie.shorter().steps() > 0 and given?.bond is some(:half | :step)
    :half | :in_law => false
  }
}

fn unasked_parents(tree: Tree, side: Side, asked: [Hop]) -> List<Hop> {
  claim every hop: Hop {
    result.has(hop) == (goes_to_a_parent(tree, side, hop) and not asked.has(hop))
  }

  from = side.below_top() else return []
  tree.parents(from).map(to => Hop { from, way: :parent, to }).filter(hop => not asked.has(hop))
}

// Whether it goes from the child at the top of this line to one of their parents.
spec fn goes_to_a_parent(tree: Tree, side: Side, hop: Hop) -> Bool {
  side.steps() > 0
    and hop.from == side.line[side.steps() - 1]
    and hop.way == :parent
    and hop.holds(tree)
}

// Whether these are the tie's own links, and then, if they're needed, the parents that those left
// out at the top of each line, the subject's side first.
pub spec fn is_climb_after(tree: Tree, tie: Tie, given: Term?, hops: [Hop]) -> Bool {
  if not needs_every_parent(tree, tie, given) { return is_climb_of(tree, tie, hops) }
  couples = if tie.subject.top() != tie.other.top() { 1 } else { 0 }
  own = way_up(tie.subject).size + way_up(tie.other).size + couples
  if hops.size < own { return false }
  (lines, rest) = (hops[..own], hops[own..])
  is_climb_of(tree, tie, lines)
    and (every hop: Hop {
      rest.has(hop)
        == ((goes_to_a_parent(tree, tie.subject, hop) or goes_to_a_parent(tree, tie.other, hop))
          and not lines.has(hop))
    })
    and every at in 1..rest.size {
      goes_to_a_parent(tree, tie.subject, rest[at - 1])
        or goes_to_a_parent(tree, tie.other, rest[at])
    }
}

pub proof fn a_climb_settles_a_half_or_a_step(tree: Tree, tie: Tie, given: Term?, hops: [Hop]) {
  require ties.is_tie(tree, tie.subject.person, tie.other.person, tie)
  require is_climb_after(tree, tie, given, hops)
  require tie.term(tree).bond == :half or needs_every_parent(tree, tie, given)
  claim every hop: Hop {
    if goes_to_a_parent(tree, tie.subject, hop) or goes_to_a_parent(tree, tie.other, hop) {
      hops.has(hop)
    }
  }

  // The parent whom half siblings share is the last link of each one's way up.
  if tie.term(tree).bond == :half {
    (one, two) = (way_up(tie.subject), way_up(tie.other))
    prove one[one.size - 1] == Hop {
      from: tie.subject.line[tie.subject.steps() - 1],
      way: :parent,
      to: tie.subject.top(),
    }

    prove two[two.size - 1]
      == Hop { from: tie.other.line[tie.other.steps() - 1], way: :parent, to: tie.subject.top() }
  }
}

// Whether these are a tie's own links: the subject's way up, then the other's, and last the
// couple at the top if the lines end at one, or the other parents if they part at half siblings.
// Otherwise the very last may go to another parent of both.
spec fn is_climb_of(tree: Tree, tie: Tie, hops: [Hop]) -> Bool {
  if hops.is_empty() or not every hop in hops { hop.holds(tree) } { return false }
  (ways, last) = (way_up(tie.subject) + way_up(tie.other), hops[hops.size - 1])
  if tie.subject.top() != tie.other.top() {
    return hops == ways + [Hop { from: tie.other.top(), way: :partner, to: tie.subject.top() }]
  }

  if tie.term(tree).bond == :half {
    return hops.size >= ways.size
      and hops[..ways.size] == ways
      and go_to_the_other_parents(tree, tie, hops[ways.size..])
  }

  hops.size == ways.size
    and hops[..hops.size - 1] == ways[..ways.size - 1]
    and (last == ways[ways.size - 1]
      or (tie.subject.steps() > 0
        and tie.other.steps() > 0
        and last == Hop { ..ways[ways.size - 1], to: last.to }
        and tree.is_parent(last.to, tie.subject.line[tie.subject.steps() - 1])))
}

// Whether these go to each other parent of the two siblings at the top, the subject's side first.
spec fn go_to_the_other_parents(tree: Tree, tie: Tie, hops: [Hop]) -> Bool {
  one = tie.subject.line[tie.subject.steps() - 1]
  two = tie.other.line[tie.other.steps() - 1]
  (every hop: Hop {
    hops.has(hop)
      == ((hop.from == one or hop.from == two)
        and hop.way == :parent
        and tree.is_parent(hop.to, hop.from)
        and hop.to != tie.subject.top())
  }) and every at in 1..hops.size { hops[at - 1].from == one or hops[at].from == two }
}

spec fn way_up(side: Side) -> [Hop] {
  to_partner: [Hop] = if side.person == side.line[0] {
    []
  } else {
    [Hop { from: side.person, way: :partner, to: side.line[0] }]
  }

  to_partner + range_list(0, side.line.size - 1)
    .map(at => Hop { from: side.line[at], way: :parent, to: side.line[at + 1] })
}

proof fn the_way_up_was_entered(tree: Tree, side: Side) {
  require ties.is_side_of(tree, side.person, side)
  claim every hop in way_up(side) { hop.holds(tree) }

  prove every at in 1..side.line.size { tree.is_parent(side.line[at], side.line[at - 1]) } by {
    each_step_of_a_line_is_a_link(tree, side.line[0], side.line, at)
  }
}

fn hops_up(side: Side) -> List<Hop> {
  claim result == way_up(side)

  var hops = List<Hop>()
  if side.is_by_marriage() {
    hops.push(Hop { from: side.person, way: :partner, to: side.line[0] })
  }

  for i in 1..side.line.size {
    hops.push(Hop { from: side.line[i - 1], way: :parent, to: side.line[i] })
  }

  hops
}

// The subject's side, and then the other's.
fn half_hops(tree: Tree, tie: Tie) -> (List<Hop>, List<Hop>) {
  claim if tie.term(tree).bond == :half {
    go_to_the_other_parents(tree, tie, result.0 + result.1)
  } else {
    result.0.is_empty() and result.1.is_empty()
  }

  if tie.term(tree).bond != :half { return ([], []) }
  (to_other_parents(tree, tie.subject), to_other_parents(tree, tie.other))
}

fn to_other_parents(tree: Tree, side: Side) -> List<Hop> {
  from = side.line[side.steps() - 1]
  tree.parents(from).filter(to => to != side.top()).map(to => Hop { from, way: :parent, to })
}

// The subject climbs first, and other parents come after both lines.
pub fn Trace.hops(self) -> List<Hop> {
  @subject_hops + @other_hops + @subject_extra_hops + @other_extra_hops
}

// The trace as it stands after this many hops. Showing who's shared would give away any hop to them
// that's still to come.
pub fn Trace.up_to(self, count: Size) -> Trace {
  past_the_top = count - @subject_hops.size - @other_hops.size
  hops = @hops()
  is_shared_known = hops[min(count, hops.size)..].all(hop => not @shared.has(hop.to))
  Trace {
    subject: @subject,
    other: @other,
    subject_hops: first(count, @subject_hops),
    other_hops: first(count - @subject_hops.size, @other_hops),
    subject_extra_hops: first(past_the_top, @subject_extra_hops),
    other_extra_hops: first(past_the_top - @subject_extra_hops.size, @other_extra_hops),
    shared: if is_shared_known { @shared } else { [] },
  }
}

fn first(count: Int, hops: [Hop]) -> List<Hop> { hops[..count.clamp(0, hops.size)] }

pub fn Trace.on_subjects_side(self) -> List<Hop> { @subject_hops + @subject_extra_hops }

pub fn Trace.on_others_side(self) -> List<Hop> { @other_hops + @other_extra_hops }

// What someone is in a trace, which gives their tag its color.
pub type Part = plain | subject | other | subject_line | other_line | shared

pub fn Trace.part_of(self, person: Id) -> Part {
  if person == @subject { return :subject }
  if person == @other { return :other }
  if @shared.has(person) { return :shared }
  if @on_subjects_side().any(hop => hop.to == person) { return :subject_line }
  if @on_others_side().any(hop => hop.to == person) { :other_line } else { :plain }
}
