// One question of the form "What is Rosa to Ben?", from the asking to the verdict.
//
// A wrong answer alone can't say whether a link was forgotten or the counting went wrong. So the
// round goes on to try the two apart. It asks for each link on the way up, which takes no counting,
// and then for the term again with both lines in view, which takes no memory.
import ../kinship/terms { Term }
import ../kinship/ties { Side, Tie }
import ../kinship/trace { Hop, Trace }
import ../kinship/tree { Id, Tree }
import ./slips { Slip }

pub type Stage = asking | climbing | counting | right | traced

// What's held against the counting. Someone who gives no answer to the recount is `stuck`.
pub type Miscount = stuck | wrong(given: Term, slip: Slip)

pub type Round {
  pub readonly subject: Id,
  pub readonly other: Id,
  pub readonly stage: Stage = :asking,
  // The tie that's shown and climbed. Of several, it's the one that the answer came nearest to.
  pub readonly tie: Tie,
  pub readonly hops: List<Hop> = [],
  pub readonly climbed: Size = 0,
  pub readonly first_answer: Term? = none,
  pub readonly forgotten: List<Hop> = [],
  pub readonly miscount: Miscount? = none,
}
  // Nothing is held against a right answer, and nothing is decided before it has been tried.
  claim if @stage is :asking | :right { @forgotten.is_empty() }
  claim if @stage != :traced { @miscount is none }
  // There's always a link to ask for while climbing, and none is skipped before the recount.
  claim match @stage {
    :asking | :right => @climbed == 0
    :climbing => @climbed < @hops.size
    :counting | :traced => @climbed == @hops.size
  }
  claim every hop in @forgotten { @hops.has(hop) }

// Whether an answer names a true relationship: in full, or as the plain word for an aunt, uncle,
// niece or nephew by marriage.
pub spec fn is_right_answer(tree: Tree, subject: Id, other: Id, given: Term?) -> Bool {
  term = given else return false
  ties.is_true(tree, subject, other, term)
    or (term.bond == :full
      and term.role is :aunt(_) | :niece(_)
      and ties.is_true(tree, subject, other, Term { role: term.role, bond: :in_law }))
}

pub proof fn an_answer_is_right_in_reverse_too(tree: Tree, one: Id, other: Id, term: Term) {
  claim is_right_answer(tree, one, other, term)
    == is_right_answer(tree, other, one, term.reversed())

  ties.asking_in_reverse_gives_the_matching_term(tree, one, other, term)

  // The same goes for the full term that a plain word may stand for.
  ties.asking_in_reverse_gives_the_matching_term(tree, one, other, Term { ..term, bond: :in_law })
}

// Whether the round is true to this tree: its tie is a real one, and once there has been a first
// answer, its links are the ones to ask for after it, and it's being traced only if that answer was
// false.
pub spec fn Round.fits(self, tree: Tree) -> Bool {
  if not ties.is_tie(tree, @subject, @other, @tie) { return false }
  if @stage == :asking { return true }
  trace.is_climb_after(tree, @tie, @first_answer, @hops)
    and if @stage == :right {
      @first_answer_names(@tie.term(tree))
    } else {
      every tie: Tie {
        not ties.is_tie(tree, @subject, @other, tie) or not @first_answer_names(tie.term(tree))
      }
    }
}

pub spec fn Round.first_answer_names(self, term: Term) -> Bool {
  @first_answer is some(given) and given.names(term)
}

// Returns none if the two aren't related.
pub fn about(tree: Tree, subject: Id, other: Id) -> Round? {
  claim (result is none) == not any tie: Tie { ties.is_tie(tree, subject, other, tie) }
  claim if result is some(opened) {
    opened.fits(tree)
      and opened.stage == :asking
      and opened.subject == subject
      and opened.other == other
  }

  Round { subject, other, tie: try ties.distinct(tree, subject, other).first() }
}

// A round that's traced along this tie, unless the answer comes nearer to another.
pub fn along(tie: Tie) -> Round {
  Round { subject: tie.subject.person, other: tie.other.person, tie }
}

// None stands for "I'm not sure", here and in the other answers. An answer that comes at the wrong
// stage, as from a button that's pressed twice, changes nothing.
pub fn Round.answer(edit self, tree: Tree, given: Term?) {
  proved require @fits(tree)

  spec is_true = is_right_answer(tree, old @subject, old @other, given)
  claim if old @stage == :asking {
    @stage == (if is_true { :right } else { :climbing })
  }

  claim if old @stage == :asking { @first_answer == given and @forgotten.is_empty() }
  claim if old @stage != :asking { identical(self, old self) }
  claim @fits(tree) and @subject == old @subject and @other == old @other

  // An answer is judged by the tie that it came nearest to.
  claim @tie == old @tie or (given is some(term) and not is_nearest(tree, old @tie, term))
  claim if old @stage == :asking and given is some(term) { is_nearest(tree, @tie, term) }
  claim if old @stage == :asking { @hops == trace.for_asking(tree, @tie, given).hops() }

  if @stage != :asking { return }
  if given is some(term) { @tie = nearest(tree, @tie, term) }
  @first_answer = given
  @hops = trace.for_asking(tree, @tie, given).hops()
  @stage = if @accepts(tree, given) { :right } else { :climbing }
}

pub fn Round.accepts(self, tree: Tree, given: Term?) -> Bool {
  given is some(term)
    and ties.between(tree, @subject, @other).any(tie => term.names(tie.term(tree)))
}

// Of several that are as near, it keeps to the one that was opened, which may be the one to
// practice.
fn nearest(tree: Tree, opened: Tie, given: Term) -> Tie {
  spec subject = opened.subject.person
  spec other = opened.other.person
  proved require ties.is_tie(tree, subject, other, opened)
  claim ties.is_tie(tree, subject, other, result) and is_nearest(tree, result, given)
  claim if is_right_answer(tree, subject, other, given) { given.names(result.term(tree)) }
  claim if is_nearest(tree, opened, given) { result == opened }

  ([copy opened] + ties.distinct(tree, opened.subject.person, opened.other.person)).min_by(
    tie => slips.in_answer(given, tie.term(tree))?.distance else -1
  ) else panic("a round is about two people who are related")
}

// Whether no other tie between the same two would make this answer a smaller slip.
spec fn is_nearest(tree: Tree, chosen: Tie, given: Term) -> Bool {
  slip = slips.in_answer(given, chosen.term(tree)) else return true
  every tie: Tie {
    if ties.is_tie(tree, chosen.subject.person, chosen.other.person, tie) {
      slips.in_answer(given, tie.term(tree)) is some(other) and slip.distance <= other.distance
    }
  }
}

// All that the round's pictures will have shown by its end.
pub fn Round.lines(self, tree: Tree) -> Trace {
  if @stage == :right {
    trace.for_practice(tree, @tie)
  } else {
    trace.for_asking(tree, @tie, @first_answer)
  }
}

// The link that's being asked for.
pub fn Round.hop(self) -> Hop? {
  claim result == if @stage == :climbing { some(@hops[@climbed]) } else { none }

  if @stage == :climbing { @hops.get(@climbed) } else { none }
}

// Any true parent is a right answer, even one who isn't on the way up.
pub fn Round.climb(edit self, tree: Tree, picked: Id?) {
  // A link is called forgotten just when it was asked for and missed.
  claim if old @hop() is some(hop) {
    if picked is some(to) and (Hop { ..hop, to }).holds(tree) {
      @forgotten == old @forgotten
    } else {
      @forgotten == old @forgotten + [hop]
    }
  } else {
    identical(self, old self)
  }

  // Each link is asked for once, and then comes the recount.
  claim if old @stage == :climbing {
    @climbed == old @climbed + 1 and @stage is :climbing | :counting
  }

  claim identical(self, Round {
    ..old self,
    stage: @stage,
    climbed: @climbed,
    forgotten: @forgotten,
  })

  hop = @hop() else return
  if not hop.is_met_by(tree, picked) { @forgotten.push(hop) }
  @climbed += 1
  if @climbed == @hops.size { @stage = :counting }
}

pub fn Round.recount(edit self, tree: Tree, given: Term?) {
  spec is_due = old @stage == :counting
  spec is_true = is_right_answer(tree, old @subject, old @other, given)
  claim @forgotten == old @forgotten
  claim if is_due {
    identical(self, Round { ..old self, stage: :traced, miscount: @miscount })
  } else {
    identical(self, old self)
  }

  // Someone who forgot a link, and counts well once they see it, isn't told that they can't count.
  claim if is_due and is_true and not @forgotten.is_empty() { @miscount is none }

  // A wrong answer with both lines in view is the counting, whatever was forgotten.
  claim if is_due and not is_true { @miscount is not none }

  // So is a wrong first answer from someone who knew every link.
  claim if is_due and @forgotten.is_empty() and @first_answer is not none { @miscount is not none }

  // The verdict quotes a wrong recount. Failing that, it quotes the first answer, unless a
  // forgotten link could explain it. With neither, someone who gave up is stuck, and anyone else is
  // cleared.
  claim if is_due {
    if given is some(term) and not is_true {
      @quotes(term)
    } else if @forgotten.is_empty() and @first_answer is some(first) {
      @quotes(first)
    } else {
      @miscount == if given is none { some(Miscount.stuck) } else { none }
    }
  }

  // It names the slip that's in the answer that it quotes, and never quotes a true one.
  claim if is_due and @miscount is some(:wrong(term, slip)) {
    slips.in_answer(term, @tie.term(tree)) == slip
  }

  claim if is_due and (old self).fits(tree) and @miscount is some(:wrong(term, _)) {
    not is_right_answer(tree, @subject, @other, term)
  }

  // Nobody's counting is judged on a "half" or a "step" until they've been asked for the parents
  // that settle it.
  claim if is_due and (old self).fits(tree) and @turns_on_parents(tree) {
    @has_asked_every_parent(tree, @tie.subject) and @has_asked_every_parent(tree, @tie.other)
  }

  if @stage != :counting { return }
  proof {
    if @fits(tree) and @turns_on_parents(tree) {
      trace.a_climb_settles_a_half_or_a_step(tree, @tie, @first_answer, @hops)
    }
  }

  is_right = @accepts(tree, given)
  first = if @forgotten.is_empty() { @first_answer } else { none }
  blamed = if is_right or given is none { first } else { given }
  @stage = :traced
  if blamed is some(term) {
    slip =
      slips.in_answer(term, @tie.term(tree)) else panic("the tie's own term is always accepted")
    @miscount = :wrong(term, slip)
  } else if not is_right {
    @miscount = :stuck
  }
}

// Whether the two are half or step, or were called so though they're related through plain
// siblings.
spec fn Round.turns_on_parents(self, tree: Tree) -> Bool {
  truth = @tie.term(tree)
  truth.bond is :half | :step
    or (truth.bond == :full
      and truth.role is :sibling | :aunt(_) | :niece(_) | :cousin(_, _)
      and @first_answer?.bond is some(:half | :step))
}

// That's every parent of the child at the top of this side's line, if it has one.
spec fn Round.has_asked_every_parent(self, tree: Tree, side: Side) -> Bool {
  from = side.line.get(side.steps() - 1) else return true
  every to: Id {
    if tree.is_parent(to, from) { @hops[..@climbed].has(Hop { from, way: :parent, to }) }
  }
}

spec fn Round.quotes(self, answer: Term) -> Bool {
  @miscount is some(:wrong(term, _)) and term == answer
}

pub fn Round.is_over(self) -> Bool { @stage is :right | :traced }
