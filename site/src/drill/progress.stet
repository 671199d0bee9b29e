// What someone has got wrong and is still working on, and how they're doing.
import json { Json }
import ../kinship/terms { Term }
import ../kinship/trace { Hop }
import ../kinship/tree { Id }
import ./guests { Guest }
import ./roll { Reply, Roll }

// A weak spot is mended by this many right answers, with no slip of its own between them.
pub const streak_to_mend = 3

// What there is to practice: one link, or one shape wherever it turns up in the tree.
pub type Focus is Json = link(Hop) | shape(Term)

pub data Pair is Json { subject: Id, other: Id }

// `origin` is the question at which it last went wrong.
pub data Spot is Json { focus: Focus, origin: Pair, streak: Int = 0 }
  where 0 <= streak < streak_to_mend

// How a question ended. `faults` is what went wrong. `practiced` is what it was asked for, unless
// the answer was about another of the pair's ties.
pub data Outcome { pair: Pair, is_right: Bool, faults: List<Focus> = [], practiced: Focus? = none }

pub data Progress is Json {
  spots: List<Spot> = [],
  asked: Int = 0,
  right: Int = 0,
  streak: Int = 0,
  mended: Int = 0,
  // Each "me" has their own.
  rolls: Map<Id, Roll> = Map(),
}

// A link is the same link from either end.
pub fn on_link(hop: Hop) -> Focus {
  is_backward = hop.way == :child or (hop.way == :partner and hop.from > hop.to)
  :link(if is_backward { hop.reversed() } else { hop })
}

// A term and its reverse are one shape, which is named from the elder's side.
pub fn on_shape(term: Term) -> Focus {
  :shape(if term.role is :descendant(_) | :niece(_) { term.reversed() } else { term })
}

// Practice of one link or shape never counts toward another.
pub proof fn each_link_and_shape_has_its_own_spot(
  hop: Hop,
  other_hop: Hop,
  term: Term,
  other_term: Term,
) {
  claim (on_link(hop) == on_link(other_hop)) == (other_hop == hop or other_hop == hop.reversed())
  claim (on_shape(term) == on_shape(other_term))
    == (other_term == term or other_term == term.reversed())
  claim on_link(hop) == :link(hop) or on_link(hop) == :link(hop.reversed())
  claim on_shape(term) == :shape(term) or on_shape(term) == :shape(term.reversed())
}

pub fn Pair.reversed(self) -> Pair { Pair { subject: @other, other: @subject } }

pub fn Pair.has(self, person: Id) -> Bool { person == @subject or person == @other }

// Whether they're the same two, either way round.
pub fn Pair.has_same_people(self, other: Pair) -> Bool { self == other or self == other.reversed() }

pub fn Progress.record(edit self, outcome: Outcome) {
  // Whatever went wrong has to be practiced from the start.
  claim every fault in outcome.faults { @spots.has(Spot { focus: fault, origin: outcome.pair }) }

  // A spot is only ever dropped by the right answer that completes its streak.
  claim every spot in old @spots {
    @spots.any(kept => kept.focus == spot.focus)
      or (outcome.is_right
        and outcome.practiced == spot.focus
        and spot.streak == streak_to_mend - 1)
  }

  // Nothing is listed or moved on unless this question earned it, and a slip starts its count over.
  spec credited = if outcome.is_right { outcome.practiced } else { none }
  claim every spot in @spots {
    if outcome.faults.has(spot.focus) {
      spot.streak == 0
    } else {
      old @spots.has(spot)
        or (credited == spot.focus and any earlier in old @spots {
          earlier.focus == spot.focus and earlier.streak + 1 == spot.streak
        })
    }
  }

  claim every spot in old @spots {
    @spots.has(spot) or credited == spot.focus or outcome.faults.has(spot.focus)
  }

  // A right answer to its practice moves a spot on by one, and the third mends it.
  spec due = (old @spots).first_where(spot => credited == spot.focus)
  claim @mended == old @mended + if due?.streak == 2 { 1 } else { 0 }
  claim if due is some(spot) and outcome.faults.is_empty() {
    if spot.streak == 2 {
      is_permutation(@spots + [spot], old @spots)
    } else {
      @spots.last() == Spot { ..spot, streak: spot.streak + 1 } and @spots.size == old @spots.size
    }
  }

  claim identical(@rolls, old @rolls)
  claim @asked == old @asked + 1
  claim (@right, @streak)
    == if outcome.is_right { (old @right + 1, old @streak + 1) } else { (old @right, 0) }

  @asked += 1
  @right += if outcome.is_right { 1 } else { 0 }
  @streak = if outcome.is_right { @streak + 1 } else { 0 }
  if outcome.is_right and outcome.practiced is some(focus) { @credit(focus) }
  for fault in outcome.faults {
    @spots.retain(spot => spot.focus != fault)
    @spots.push(Spot { focus: fault, origin: outcome.pair })
  }
}

fn Progress.credit(edit self, focus: Focus) {
  at = @spots.find_where(spot => spot.focus == focus) else return
  spot = @spots.remove(at)
  if spot.streak + 1 == streak_to_mend {
    @mended += 1
  } else {
    // It goes to the back, so that the other spots get their turn.
    @spots.push(Spot { ..spot, streak: spot.streak + 1 })
  }
}

pub fn Progress.roll_of(self, me: Id) -> Roll { @rolls.get(me) else Roll() }

pub fn Progress.hear(edit self, reply: Reply) {
  claim identical(self, Progress { ..old self, rolls: @rolls })
  claim every other: Id {
    other == reply.me or identical(@roll_of(other), (old self).roll_of(other))
  }

  claim @roll_of(reply.me).has_heard(old @roll_of(reply.me), reply)

  @rolls.get_or_insert(reply.me, Roll()).hear(reply)
}

pub fn Progress.start_roll_again(edit self, me: Id) {
  claim identical(self, Progress { ..old self, rolls: @rolls })
  claim every other: Id {
    other == me or identical(@roll_of(other), (old self).roll_of(other))
  }

  claim every guest: Guest { @roll_of(me).standing(guest) == :not_asked }

  if edit @rolls.get(me) is some(mine) { mine.start_again() }
}
