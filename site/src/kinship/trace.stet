// A tie, taken one link at a time.
import json { Json }
import ./ties { Side, Tie }
import ./tree { Id, Link, Tree }

pub type Way is Json = parent | child | partner

// One thing to know about a family: that `to` is a parent, a child or a partner of `from`.
pub data Hop is Json { from: Id, way: Way, to: Id }

pub fn Hop.holds(self, tree: Tree) -> Bool {
  match @way {
    :parent => tree.is_parent(@to, @from)
    :child => tree.is_parent(@from, @to)
    :partner => tree.are_couple(@from, @to)
  }
}

// Whether a pick answers "Who is their parent?", or whatever else the hop's way asks.
pub fn Hop.is_met_by(self, tree: Tree, picked: Id?) -> Bool {
  picked is some(to) and (Hop { ..self, to }).holds(tree)
}

pub fn Way.reversed(self) -> Way {
  match self {
    :parent => :child
    :child => :parent
    :partner => :partner
  }
}

// The same link, from its other end.
pub fn Hop.reversed(self) -> Hop { Hop { from: @to, way: @way.reversed(), to: @from } }

// All of someone's own links.
pub fn hops_from(tree: Tree, from: Id) -> List<Hop> {
  tree.parents(from).map(to => Hop { from, way: :parent, to })
    + tree.partners(from).map(to => Hop { from, way: :partner, to })
    + tree.children(from).map(to => Hop { from, way: :child, to })
}

pub fn Hop.link(self) -> Link? {
  match @way {
    :parent => Link { child: @from, parent: @to }
    :child => Link { child: @to, parent: @from }
    :partner => none
  }
}

// Two people, and as much as is shown of their ways up.
pub data Trace {
  subject: Id,
  other: Id,
  subject_hops: List<Hop> = [],
  other_hops: List<Hop> = [],
  shared: List<Id> = [],
}

pub fn of(tree: Tree, tie: Tie) -> Trace {
  shared = tie.shared_ancestors(tree)
  var other_hops = hops_up(tie.other)
  if shared.is_empty() {
    other_hops.push(Hop { from: tie.other.top(), way: :partner, to: tie.subject.top() })
  } else if shared.size > 1 {
    // The lines end at different ancestors, so that climbing one doesn't give away the other.
    other_hops[other_hops.size - 1].to =
      shared.last_where(id => id != tie.subject.top()) else panic("there are two")
  }

  subject_hops = hops_up(tie.subject)
  Trace { subject: tie.subject.person, other: tie.other.person, subject_hops, other_hops, shared }
}

fn hops_up(side: Side) -> List<Hop> {
  var hops = List<Hop>()
  if side.is_by_marriage() {
    hops.push(Hop { from: side.person, way: :partner, to: side.line[0] })
  }

  for i in 1..side.line.size {
    hops.push(Hop { from: side.line[i - 1], way: :parent, to: side.line[i] })
  }

  hops
}

// The subject climbs first.
pub fn Trace.hops(self) -> List<Hop> { @subject_hops + @other_hops }

// The trace as it stands after this many hops.
pub fn Trace.up_to(self, count: Size) -> Trace {
  if count >= @hops().size { return self }
  on_subjects_side = min(count, @subject_hops.size)
  Trace {
    subject: @subject,
    other: @other,
    subject_hops: @subject_hops[..on_subjects_side],
    other_hops: @other_hops[..count - on_subjects_side],
  }
}

// What someone is in a trace, which gives their tag its color.
pub type Part = plain | subject | other | subject_line | other_line | shared

pub fn Trace.part_of(self, person: Id) -> Part {
  if person == @subject { return :subject }
  if person == @other { return :other }
  if @shared.has(person) { return :shared }
  if @subject_hops.any(hop => hop.to == person) { return :subject_line }
  if @other_hops.any(hop => hop.to == person) { :other_line } else { :plain }
}
