// A tie, taken one link at a time.
import json { Json }
import ./terms { Term }
import ./ties { Side, Tie }
import ./tree { Id, Link, Tree, each_step_of_a_line_is_a_link, nobody_is_on_a_line_twice }

pub type Way is Json = parent | child | partner

// One thing to know about a family: that `to` is a parent, a child or a partner of `from`.
pub data Hop is Json { from: Id, way: Way, to: Id }

pub fn Hop.holds(self, tree: Tree) -> Bool {
  match @way {
    :parent => tree.is_parent(@to, @from)
    :child => tree.is_parent(@from, @to)
    :partner => tree.are_couple(@from, @to)
  }
}

// Whether a pick answers "Who is their parent?", or whatever else the hop's way asks.
pub fn Hop.is_met_by(self, tree: Tree, picked: Id?) -> Bool {
  picked is some(to) and (Hop { ..self, to }).holds(tree)
}

pub fn Way.reversed(self) -> Way {
  match self {
    :parent => :child
    :child => :parent
    :partner => :partner
  }
}

// The same link, from its other end.
pub fn Hop.reversed(self) -> Hop { Hop { from: @to, way: @way.reversed(), to: @from } }

// All of someone's own links.
pub fn hops_from(tree: Tree, from: Id) -> List<Hop> {
  tree.parents(from).map(to => Hop { from, way: :parent, to })
    + tree.partners(from).map(to => Hop { from, way: :partner, to })
    + tree.children(from).map(to => Hop { from, way: :child, to })
}

pub fn Hop.link(self) -> Link? {
  match @way {
    :parent => Link { child: @from, parent: @to }
    :child => Link { child: @to, parent: @from }
    :partner => none
  }
}

// Two people, and as much as is shown of their ways up.
pub data Trace {
  subject: Id,
  other: Id,
  subject_hops: List<Hop> = [],
  other_hops: List<Hop> = [],
  // Where a "half" or a "step" has to be settled, these go from the child at the top of each line
  // to their other parents.
  subject_extra_hops: List<Hop> = [],
  other_extra_hops: List<Hop> = [],
  shared: List<Id> = [],
}

// The links that a relationship runs through, which are the ones that it gives practice of. Look up
// and a right answer show these too.
pub fn for_practice(tree: Tree, tie: Tie) -> Trace {
  claim result.subject == tie.subject.person and result.other == tie.other.person
  claim if ties.is_tie(tree, tie.subject.person, tie.other.person, tie) {
    is_climb_of(tree, tie, result.hops())
  }

  var traced = lines_of(tree, tie)
  if tie.term(tree).bond == :half { traced.add_other_parents(tree, tie) }
  traced
}

// The links that the climb asks for, after this first answer.
pub fn for_asking(tree: Tree, tie: Tie, given: Term?) -> Trace {
  claim if ties.is_tie(tree, tie.subject.person, tie.other.person, tie)
      and result.hops() returns hops {
    is_climb_after(tree, tie, given, hops)
  }

  var traced = lines_of(tree, tie)
  if has_a_bond_to_settle(tree, tie, given) { traced.add_other_parents(tree, tie) }
  traced
}

// Whether a "half" or a "step" is true, or was said of two who are related through plain siblings.
fn has_a_bond_to_settle(tree: Tree, tie: Tie, given: Term?) -> Bool {
  match tie.term(tree).bond {
    :half | :step => true
    :full => tie.shorter().steps() > 0 and given?.bond is some(:half | :step)
    :in_law => false
  }
}

// The two ways up, with no other parents.
fn lines_of(tree: Tree, tie: Tie) -> Trace {
  claim result.subject == tie.subject.person and result.other == tie.other.person
  claim result.subject_extra_hops.is_empty() and result.other_extra_hops.is_empty()
  claim if ties.is_tie(tree, tie.subject.person, tie.other.person, tie) {
    lines = result.subject_hops + result.other_hops
    if tie.term(tree).bond == :half {
      lines == way_up(tie.subject) + way_up(tie.other)
    } else {
      is_climb_of(tree, tie, lines)
    }
  }

  prove if ties.is_tie(tree, tie.subject.person, tie.other.person, tie) {
    every hop in way_up(tie.subject) + way_up(tie.other) { hop.holds(tree) }
  } by {
    the_way_up_was_entered(tree, tie.subject)
    the_way_up_was_entered(tree, tie.other)  // The same goes for the other side.
  }

  shared = tie.shared_ancestors(tree)
  var other_hops = hops_up(tie.other)
  if shared.is_empty() {
    other_hops.push(Hop { from: tie.other.top(), way: :partner, to: tie.subject.top() })
  } else if shared.last_where(id => id != tie.subject.top()) is some(second) {
    // The lines end at different ancestors, so that climbing one doesn't give away the other.
    other_hops[other_hops.size - 1].to = second
  }

  Trace {
    subject: tie.subject.person,
    other: tie.other.person,
    subject_hops: hops_up(tie.subject),
    other_hops,
    shared,
  }
}

fn Trace.add_other_parents(edit self, tree: Tree, tie: Tie) {
  lines = @subject_hops + @other_hops
  @subject_extra_hops = other_parents(tree, tie.subject, lines)
  @other_extra_hops = other_parents(tree, tie.other, lines)
  proof the_other_parents_end_a_half_climb(tree, tie, @subject_extra_hops, @other_extra_hops)
}

// The hops from the child at the top of this side to each parent whom the lines leave out.
fn other_parents(tree: Tree, side: Side, lines: [Hop]) -> List<Hop> {
  claim are_left_out(tree, side, lines, result)

  from = side.below_top() else return []
  tree.parents(from).map(to => Hop { from, way: :parent, to }).filter(hop => not lines.has(hop))
}

spec fn are_left_out(tree: Tree, side: Side, lines: [Hop], hops: [Hop]) -> Bool {
  every hop: Hop {
    hops.has(hop) == (goes_to_a_parent(tree, side, hop) and not lines.has(hop))
  }
}

// Whether the climb goes on past the tie's own links. A half relationship's doesn't, since its own
// have every parent.
spec fn needs_every_parent(tree: Tree, tie: Tie, given: Term?) -> Bool {
  match tie.term(tree).bond {
    :step => true
    :full => tie.shorter().steps() > 0 and given?.bond is some(:half | :step)
    :half | :in_law => false
  }
}

// Whether it goes from the child at the top of this line to one of their parents.
spec fn goes_to_a_parent(tree: Tree, side: Side, hop: Hop) -> Bool {
  side.steps() > 0
    and hop.from == side.line[side.steps() - 1]
    and hop.way == :parent
    and hop.holds(tree)
}

// Whether these are the tie's own links, and then, if they're needed, the parents that those left
// out at the top of each line, the subject's side first.
pub spec fn is_climb_after(tree: Tree, tie: Tie, given: Term?, hops: [Hop]) -> Bool {
  if not needs_every_parent(tree, tie, given) { return is_climb_of(tree, tie, hops) }
  couples = if tie.subject.top() != tie.other.top() { 1 } else { 0 }
  own = way_up(tie.subject).size + way_up(tie.other).size + couples
  if hops.size < own { return false }
  (lines, rest) = (hops[..own], hops[own..])
  is_climb_of(tree, tie, lines)
    and (every hop: Hop {
      rest.has(hop)
        == ((goes_to_a_parent(tree, tie.subject, hop) or goes_to_a_parent(tree, tie.other, hop))
          and not lines.has(hop))
    })
    and every at in 1..rest.size {
      goes_to_a_parent(tree, tie.subject, rest[at - 1])
        or goes_to_a_parent(tree, tie.other, rest[at])
    }
}

pub proof fn a_climb_settles_a_half_or_a_step(tree: Tree, tie: Tie, given: Term?, hops: [Hop]) {
  require ties.is_tie(tree, tie.subject.person, tie.other.person, tie)
  require is_climb_after(tree, tie, given, hops)
  require tie.term(tree).bond == :half or needs_every_parent(tree, tie, given)
  claim every hop: Hop {
    if goes_to_a_parent(tree, tie.subject, hop) or goes_to_a_parent(tree, tie.other, hop) {
      hops.has(hop)
    }
  }

  // The parent whom half siblings share is the last link of each one's way up.
  if tie.term(tree).bond == :half {
    (one, two) = (way_up(tie.subject), way_up(tie.other))
    prove one[one.size - 1] == Hop {
      from: tie.subject.line[tie.subject.steps() - 1],
      way: :parent,
      to: tie.subject.top(),
    }

    prove two[two.size - 1]
      == Hop { from: tie.other.line[tie.other.steps() - 1], way: :parent, to: tie.subject.top() }
  }
}

// Whether these are a tie's own links: the subject's way up, then the other's, and last the
// couple at the top if the lines end at one, or the other parents if they part at half siblings.
// Otherwise the very last may go to another parent of both.
spec fn is_climb_of(tree: Tree, tie: Tie, hops: [Hop]) -> Bool {
  if hops.is_empty() or not every hop in hops { hop.holds(tree) } { return false }
  (ways, last) = (way_up(tie.subject) + way_up(tie.other), hops[hops.size - 1])
  if tie.subject.top() != tie.other.top() {
    return hops == ways + [Hop { from: tie.other.top(), way: :partner, to: tie.subject.top() }]
  }

  if tie.term(tree).bond == :half {
    return hops.size >= ways.size
      and hops[..ways.size] == ways
      and go_to_the_other_parents(tree, tie, hops[ways.size..])
  }

  hops.size == ways.size
    and hops[..hops.size - 1] == ways[..ways.size - 1]
    and (last == ways[ways.size - 1]
      or (tie.subject.steps() > 0
        and tie.other.steps() > 0
        and last == Hop { ..ways[ways.size - 1], to: last.to }
        and tree.is_parent(last.to, tie.subject.line[tie.subject.steps() - 1])))
}

// Whether these go to each other parent of the two siblings at the top, the subject's side first.
spec fn go_to_the_other_parents(tree: Tree, tie: Tie, hops: [Hop]) -> Bool {
  one = tie.subject.line[tie.subject.steps() - 1]
  two = tie.other.line[tie.other.steps() - 1]
  (every hop: Hop {
    hops.has(hop)
      == ((hop.from == one or hop.from == two)
        and hop.way == :parent
        and tree.is_parent(hop.to, hop.from)
        and hop.to != tie.subject.top())
  }) and every at in 1..hops.size { hops[at - 1].from == one or hops[at].from == two }
}

spec fn way_up(side: Side) -> [Hop] {
  to_partner: [Hop] = if side.person == side.line[0] {
    []
  } else {
    [Hop { from: side.person, way: :partner, to: side.line[0] }]
  }

  to_partner + range_list(0, side.line.size - 1)
    .map(at => Hop { from: side.line[at], way: :parent, to: side.line[at + 1] })
}

proof fn the_way_up_was_entered(tree: Tree, side: Side) {
  require ties.is_side_of(tree, side.person, side)
  claim every hop in way_up(side) { hop.holds(tree) }

  prove every at in 1..side.line.size { tree.is_parent(side.line[at], side.line[at - 1]) } by {
    each_step_of_a_line_is_a_link(tree, side.line[0], side.line, at)
  }
}

// The only parent of half siblings that their lines reach is the one whom they share.
proof fn the_other_parents_end_a_half_climb(tree: Tree, tie: Tie, subjects: [Hop], others: [Hop]) {
  ways = way_up(tie.subject) + way_up(tie.other)
  applies = ties.is_tie(tree, tie.subject.person, tie.other.person, tie)
    and tie.term(tree).bond == :half
    and are_left_out(tree, tie.subject, ways, subjects)
    and are_left_out(tree, tie.other, ways, others)
  claim if applies { is_climb_of(tree, tie, ways + subjects + others) }

  if applies {
    the_way_up_was_entered(tree, tie.subject)
    the_way_up_was_entered(tree, tie.other)  // The same goes for the other side.
    prove every hop: Hop {
      if goes_to_a_parent(tree, tie.subject, hop) or goes_to_a_parent(tree, tie.other, hop) {
        ways.has(hop) == (hop.to == tie.subject.top())
      }
    } by {
      a_way_up_has_one_parent_at_the_top(tree, tie.subject, hop)
      a_way_up_has_one_parent_at_the_top(tree, tie.other, hop)  // So does this.
    }

    prove go_to_the_other_parents(tree, tie, subjects + others)
  }
}

proof fn a_way_up_has_one_parent_at_the_top(tree: Tree, side: Side, hop: Hop) {
  require ties.is_side_of(tree, side.person, side)
  claim if goes_to_a_parent(tree, side, hop) { way_up(side).has(hop) == (hop.to == side.top()) }

  if side.steps() > 0 {
    nobody_is_on_a_line_twice(tree, side.line[0], side.line, side.steps() - 1)
  }
}

fn hops_up(side: Side) -> List<Hop> {
  claim result == way_up(side)

  var hops = List<Hop>()
  if side.is_by_marriage() {
    hops.push(Hop { from: side.person, way: :partner, to: side.line[0] })
  }

  for i in 1..side.line.size {
    hops.push(Hop { from: side.line[i - 1], way: :parent, to: side.line[i] })
  }

  hops
}

// The subject climbs first, and other parents come after both lines.
pub fn Trace.hops(self) -> List<Hop> {
  @subject_hops + @other_hops + @subject_extra_hops + @other_extra_hops
}

// The trace as it stands after this many hops. Showing who's shared would give away any hop to them
// that's still to come.
pub fn Trace.up_to(self, count: Size) -> Trace {
  past_the_top = count - @subject_hops.size - @other_hops.size
  hops = @hops()
  is_shared_known = hops[min(count, hops.size)..].all(hop => not @shared.has(hop.to))
  Trace {
    subject: @subject,
    other: @other,
    subject_hops: first(count, @subject_hops),
    other_hops: first(count - @subject_hops.size, @other_hops),
    subject_extra_hops: first(past_the_top, @subject_extra_hops),
    other_extra_hops: first(past_the_top - @subject_extra_hops.size, @other_extra_hops),
    shared: if is_shared_known { @shared } else { [] },
  }
}

fn first(count: Int, hops: [Hop]) -> List<Hop> { hops[..count.clamp(0, hops.size)] }

pub fn Trace.line_of(self, is_subjects: Bool) -> [Hop] {
  if is_subjects { @subject_hops } else { @other_hops }
}

pub fn Trace.other_parents_of(self, is_subjects: Bool) -> [Hop] {
  if is_subjects { @subject_extra_hops } else { @other_extra_hops }
}

pub fn Trace.on_subjects_side(self) -> List<Hop> { @subject_hops + @subject_extra_hops }

pub fn Trace.on_others_side(self) -> List<Hop> { @other_hops + @other_extra_hops }

// What someone is in a trace, which gives their tag its color.
pub type Part = plain | subject | other | subject_line | other_line | shared

pub fn Trace.part_of(self, person: Id) -> Part {
  if person == @subject { return :subject }
  if person == @other { return :other }
  if @shared.has(person) { return :shared }
  if @on_subjects_side().any(hop => hop.to == person) { return :subject_line }
  if @on_others_side().any(hop => hop.to == person) { :other_line } else { :plain }
}
