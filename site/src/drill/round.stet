// One question of the form "What is Rosa to Ben?", from the asking to the verdict.
//
// A wrong answer alone can't say whether a link was forgotten or the counting went wrong. So the
// round goes on to try the two apart. It asks for each link on the way up, which takes no counting,
// and then for the term again with both lines in view, which takes no memory.
import ../kinship/terms { Term }
import ../kinship/ties { Tie }
import ../kinship/trace { Hop }
import ../kinship/tree { Id, Tree }
import ./slips { Slip }

pub type Stage = asking | climbing | counting | right | traced

// What's held against the counting. Someone who gives no answer to the recount is `stuck`.
pub type Miscount = stuck | wrong(given: Term, slip: Slip)

pub type Round {
  pub readonly subject: Id,
  pub readonly other: Id,
  pub readonly stage: Stage = :asking,
  // The tie that's shown and climbed. Of several, it's the one that the answer came nearest to.
  pub readonly tie: Tie,
  pub readonly hops: List<Hop> = [],
  pub readonly climbed: Size = 0,
  pub readonly first_answer: Term? = none,
  pub readonly forgotten: List<Hop> = [],
  pub readonly miscount: Miscount? = none,
}
  // Nothing is held against a right answer, and nothing is decided before it has been tried.
  claim if @stage is :asking | :right { @forgotten.is_empty() }
  claim if @stage != :traced { @miscount is none }

// Returns none if the two aren't related.
pub fn about(tree: Tree, subject: Id, other: Id) -> Round? {
  Round { subject, other, tie: try ties.distinct(tree, subject, other).first() }
}

// None stands for "I'm not sure", here and in the other answers. An answer that comes at the wrong
// stage, as from a button that's pressed twice, changes nothing.
pub fn Round.answer(edit self, tree: Tree, given: Term?) {
  spec is_true = given is some(term) and ties.is_true(tree, old @subject, old @other, term)
  claim if old @stage == :asking {
    @stage == (if is_true { :right } else { :climbing })
  }

  claim if old @stage == :asking { @first_answer == given and @forgotten.is_empty() }
  claim if old @stage != :asking { identical(self, old self) }

  if @stage != :asking { return }
  if given is some(term) { @tie = nearest(tree, @subject, @other, term) }
  @first_answer = given
  @hops = trace.of(tree, @tie).hops()
  @stage = if @accepts(tree, given) { :right } else { :climbing }
}

fn Round.accepts(self, tree: Tree, given: Term?) -> Bool {
  given is some(term) and ties.is_true(tree, @subject, @other, term)
}

fn nearest(tree: Tree, subject: Id, other: Id, given: Term) -> Tie {
  ties.distinct(tree, subject, other)
      .min_by(tie => slips.in_answer(given, tie.term(tree))?.distance else -1)
    else panic("a round is about two people who are related")
}

// The link that's being asked for.
pub fn Round.hop(self) -> Hop? {
  if @stage == :climbing { @hops.get(@climbed) } else { none }
}

// Any true parent is a right answer, even one who isn't on the way up.
pub fn Round.climb(edit self, tree: Tree, picked: Id?) {
  // A link is called forgotten just when it was asked for and missed.
  claim if old @hop() is some(hop) {
    if picked is some(to) and (Hop { ..hop, to }).holds(tree) {
      @forgotten == old @forgotten
    } else {
      @forgotten == old @forgotten + [hop]
    }
  } else {
    identical(self, old self)
  }

  hop = @hop() else return
  if not hop.is_met_by(tree, picked) { @forgotten.push(hop) }
  @climbed += 1
  if @climbed == @hops.size { @stage = :counting }
}

pub fn Round.recount(edit self, tree: Tree, given: Term?) {
  spec is_due = old @stage == :counting
  spec is_true = given is some(term) and ties.is_true(tree, old @subject, old @other, term)
  claim @forgotten == old @forgotten

  // Someone who forgot a link, and counts well once they see it, isn't told that they can't count.
  claim if is_due and is_true and not @forgotten.is_empty() { @miscount is none }

  // A wrong answer with both lines in view is the counting, whatever was forgotten.
  claim if is_due and not is_true { @miscount is not none }

  // So is a wrong first answer from someone who knew every link.
  claim if is_due and @forgotten.is_empty() and @first_answer is not none { @miscount is not none }

  if @stage != :counting { return }
  is_right = @accepts(tree, given)
  first = if @forgotten.is_empty() { @first_answer } else { none }
  blamed = if is_right or given is none { first } else { given }
  @stage = :traced
  if blamed is some(term) {
    slip =
      slips.in_answer(term, @tie.term(tree)) else panic("the tie's own term is always accepted")
    @miscount = :wrong(term, slip)
  } else if not is_right {
    @miscount = :stuck
  }
}

pub fn Round.is_over(self) -> Bool { @stage is :right | :traced }
