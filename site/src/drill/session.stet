// A sitting at the drill: which exercise is up, and which comes next.
import random { Rng }
import ../kinship/family { Family }
import ../kinship/terms { Term }
import ../kinship/trace { Hop }
import ../kinship/tree { Id, are_these_two }
import ./guests
import ./progress { Focus, Outcome, Pair, Spot }
import ./questions
import ./roll { Reply }
import ./round { Round }
import ./shapes
import ./turns { Cause, Ended, Turn, Turns }

const pairs_remembered = 12

// A question about one link by itself. `was_right` is none until it's answered.
pub data Quiz { hop: Hop, was_right: Bool? = none }

pub type Exercise = nothing | relation(Round) | link(Quiz)

// None stands for "I'm not sure".
pub type Move = name(Term?) | pick(Id?)

// It has its own copy of the family, so its people are still there if that's edited meanwhile.
pub type Session {
  pub readonly family: Family,
  pub readonly exercise: Exercise = :nothing,
  // This goes up with each exercise.
  pub readonly number: Int = 0,
  turns: Turns,
  // The weak spot that the exercise is for, if any.
  pub readonly focus: Focus? = none,
  pub readonly is_roll_call: Bool = false,
  // The names that are offered for the link that's being asked for.
  pub readonly choices: List<Id> = [],
  recent: List<Pair> = [],
  rng: Rng,
}
  // A question is always about the family that's on screen.
  claim if @exercise is :relation(played) { played.fits(@family.tree) }
  // The link that's asked for is among the names on offer, and no other name would be right.
  claim if @exercise.hop() is some(hop) {
    @choices.has(hop.to) and every id in @choices {
      id == hop.to or not (Hop { ..hop, to: id }).holds(@family.tree)
    }
  }

pub fn Session.new(family: Family, seed: Int, due: Turn = :first) -> Session {
  Session { family, turns: Turns(due), rng: random.new(seed) }
}

// Goes on with another family, or with this one after an edit.
pub fn Session.change_family(edit self, take family: Family) {
  claim @turns.due == if old @outcome() is none { old @turns.current } else { old @turns.due }

  @pass_turn(:family_change)
  @start(:nothing)
  @family = family
  @recent.clear()
}

// Moves on to a new question or a review. `called` is the guest whom the roll call has come to.
pub fn Session.next(edit self, spots: [Spot], called: Id? = none) {
  claim @number == old @number + 1 and @has_turn(old @turns.due)
  claim @focus == if @turns.current == :review { spots.first()?.focus } else { none }
  claim if @focus is none { @asks_new(called) } else { not @is_roll_call }

  @pass_turn(:next_question)
  if @turns.current == :review and spots.first() is some(spot) { return @start_practice(spot) }
  @start_new(called)
}

// Starts a new question at once.
pub fn Session.interrupt(edit self, called: Id?) {
  claim @focus is none and @asks_new(called) and @number > old @number
  claim if old @turns.due == :review or old @is_in_review() {
    @has_turn(:second) and @turns.due == :review
  } else {
    @has_turn(old @turns.due)
  }

  @pass_turn(:interruption)
  @start_new(called)
}

// Moves on to a question about these two.
pub fn Session.ask(edit self, pair: Pair) {
  @pass_turn(:next_question)
  @start_about(pair)
}

// Nothing else moves the turns.
fn Session.pass_turn(edit self, cause: Cause) { @turns = @turns.after(cause, @how_it_ended()) }

fn Session.how_it_ended(self) -> Ended {
  if @outcome() is not none { return :finished }
  if @turns.current == :review and @focus is not none { :unfinished_review } else { :unfinished }
}

// Whether a review is up, and hasn't been finished.
spec fn Session.is_in_review(self) -> Bool {
  @turns.current == :review and @focus is not none and @outcome() is none
}

spec fn Session.has_turn(self, turn: Turn) -> Bool {
  @turns.current == turn and @turns.due == turn.following()
}

// Half of the ordinary questions are about the family's "me".
fn Session.start_new(edit self, called: Id?) {
  if called is some(guest) and @family.me is some(me) {
    @start_about(Pair { subject: guest, other: me })
    @is_roll_call = true
  } else {
    anchor = if @rng.chance(0.5) { @family.me } else { none }
    @start_about(questions.fresh(@family, anchor, @recent, edit @rng))
  }
}

// Whether what's up is the roll call's question about this guest, or with no guest, an ordinary one
// that names only people who are coming.
spec fn Session.asks_new(self, called: Id?) -> Bool {
  guest = called
    else return not @is_roll_call
      and if @exercise is :relation(played) {
        @family.is_coming(played.subject) and @family.is_coming(played.other)
      }

  if guests.is_guest(@family, guest) {
    @is_roll_call
      and @exercise is :relation(played)
      and played.stage == :asking
      and played.subject == guest
      and played.other == @family.me
  }
}

// Practices a spot now, whether or not a review is due.
pub fn Session.practice(edit self, spot: Spot) {
  spec tree = old @family.tree
  claim @focus == spot.focus and not @is_roll_call and identical(@family, old @family)

  // It takes over the turn of a review that it cuts short.
  claim @has_turn(if old @is_in_review() { :review } else { old @turns.due })

  // A shape's question has that shape, and there is one if the shape is listed for practice.
  claim if spot.focus is :shape(term) {
    if @exercise is :relation(played) {
      played.stage == :asking
        and (played.tie.term(tree) == term or played.tie.term(tree) == term.reversed())
    } else {
      not questions.can_practice(@family, spot.focus)
    }
  }

  // It's about the two with whom it went wrong only if nobody else has the shape.
  claim if spot.focus is :shape(term)
      and spot.focus == progress.on_shape(term)
      and @exercise is :relation(played) {
    asked = Pair { subject: played.subject, other: played.other }
    if asked == spot.origin or asked == spot.origin.reversed() {
      every pair: Pair {
        pair == asked or pair == asked.reversed() or not shapes.has_shape(tree, pair, term)
      }
    }
  }

  // A link's question asks for that link, or runs through it.
  claim if spot.focus is :link(hop) and hop.holds(tree) {
    match @exercise {
      :link(quiz) => quiz == Quiz { hop } or quiz == Quiz { hop: hop.reversed() }
      :relation(played) => played.stage == :asking
        and trace.for_practice(tree, played.tie)
          .hops()
          .any(asked => asked == hop or asked == hop.reversed())
      :nothing => false
    }
  }

  @pass_turn(:practice)
  @start_practice(spot)
}

// A link is asked for from each end, and then inside a whole question.
fn Session.start_practice(edit self, spot: Spot) {
  match spot.focus {
    :shape(term) =>
      @start_for(spot.focus, questions.of_shape(@family, term, spot.origin, @recent, edit @rng))
    :link(hop) => match spot.streak {
      0 => @start(:link(Quiz { hop }))
      1 => @start(:link(Quiz { hop: hop.reversed() }))
      else => @start_for(spot.focus, questions.through(@family, hop, @recent, edit @rng))
    }
  }

  @focus = spot.focus
}

fn Session.start_about(edit self, pair: Pair?) {
  asked = pair else return @start(:nothing)
  opened = round.about(@family.tree, asked.subject, asked.other) else return @start(:nothing)
  @open(opened)
}

fn Session.start_for(edit self, focus: Focus, pair: Pair?) {
  asked = pair else return @start(:nothing)
  tie = questions.tie_for(@family.tree, asked, focus) else return @start(:nothing)
  @open(round.along(tie))
}

fn Session.open(edit self, take opened: Round) {
  proved require opened.fits(@family.tree)

  @recent.push(Pair { subject: opened.subject, other: opened.other })
  if @recent.size > pairs_remembered { _ = @recent.remove(0) }
  @start(:relation(opened))
}

fn Session.start(edit self, take exercise: Exercise) {
  proved require if exercise is :relation(played) { played.fits(@family.tree) }

  @exercise = exercise
  @number += 1
  @focus = none
  @is_roll_call = false
  @choices = choices_for(@family, @exercise, edit @rng)
}

// The link that's being asked for.
pub fn Session.hop(self) -> Hop? { @exercise.hop() }

fn Exercise.hop(self) -> Hop? {
  match self {
    :relation(played) => played.hop()
    :link(quiz) if quiz.was_right is none => quiz.hop
    else => none
  }
}

fn choices_for(family: Family, exercise: Exercise, edit rng: Rng) -> List<Id> {
  if exercise.hop() is some(hop) { questions.choices(family, hop, edit rng) } else { [] }
}

// What this move would tell the roll. Only a first answer about someone and "me" tells it anything.
pub fn Session.reply(self, move: Move) -> Reply? {
  claim (result is not none)
    == (@exercise is :relation(played)
      and played.stage == :asking
      and move is :name(_)
      and (played.subject == @family.me or played.other == @family.me))

  claim if result is some(reply) and @exercise is :relation(played) and move is :name(given) {
    reply.me == @family.me
      and are_these_two(reply.guest.id, reply.me, played.subject, played.other)
      and reply.guest.is_true_to(@family.tree, reply.me)
      and reply.is_right == round.is_right_answer(@family.tree, played.subject, played.other, given)
      and reply.is_roll_call == @is_roll_call
  }

  :relation(played) = @exercise else return none
  :name(given) = move else return none
  me = try @family.me
  if played.stage != :asking or (played.subject != me and played.other != me) { return none }
  Reply {
    me,
    guest: guests.traced(
      @family.tree,
      if played.other == me { played.subject } else { played.other },
      me,
    ),
    is_right: played.accepts(@family.tree, given),
    is_roll_call: @is_roll_call,
  }
}

// Returns the outcome if this is the move that ends the exercise.
pub fn Session.play(edit self, move: Move) -> Outcome? {
  // An exercise is scored once, however many more presses come.
  claim if old @outcome() is not none { result is none }
  claim if old @outcome() is none { result == @outcome() }
  claim @focus == old @focus and @number == old @number and identical(@family, old @family)
  claim @turns == old @turns

  // A first answer is scored as right just when it's true, and so is a link that's asked by itself.
  claim if old @exercise is :relation(played) and played.stage == :asking and move is :name(given) {
    (result?.is_right == true)
      == round.is_right_answer(@family.tree, played.subject, played.other, given)
  }

  claim if old @exercise is :link(Quiz { hop, was_right: none }) and move is :pick(picked) {
    result?.is_right == (picked is some(to) and (Hop { ..hop, to }).holds(@family.tree))
  }

  // An answer that names the tie in practice counts toward it, whatever else it names.
  claim if old @exercise is :relation(played)
      and played.stage == :asking
      and move is :name(some(given))
      and given.names(played.tie.term(@family.tree))
      and @focus is some(focus)
      and questions.practices(@family.tree, played.tie, focus) {
    result?.practiced == focus
  }

  // The later answers reach the round as they were given.
  claim if old @exercise is :relation(before) {
    @exercise is :relation(after) and match move {
      :pick(picked) => if before.hop() is some(hop) {
        (after.forgotten == before.forgotten)
          == (picked is some(to) and (Hop { ..hop, to }).holds(@family.tree))
      }
      :name(given) => if before.stage == :counting and not before.forgotten.is_empty() {
        match after.miscount {
          none => round.is_right_answer(@family.tree, before.subject, before.other, given)
          some(:stuck) => given is none
          some(:wrong(term, _)) => given == term
        }
      }
    }
  }

  if @outcome() is not none { return none }
  match edit @exercise {
    :relation(played) => match move {
      :name(term) if played.stage == :asking => played.answer(@family.tree, term)
      :name(term) => played.recount(@family.tree, term)
      :pick(person) => played.climb(@family.tree, person)
    }
    :link(quiz) => if move is :pick(person) {
      quiz.was_right = quiz.hop.is_met_by(@family.tree, person)
    }
    :nothing => {}
  }

  @choices = choices_for(@family, @exercise, edit @rng)
  @outcome()
}

// This is none until the exercise is over.
pub fn Session.outcome(self) -> Outcome? {
  claim if result is some(outcome) {
    (outcome.practiced == @focus or (@exercise is :relation(_) and outcome.practiced is none))
      and (not outcome.is_right or outcome.faults.is_empty())
  }

  // A right answer counts as practice of a shape just when the relationship that it's taken to name
  // has that shape, and of a link just when that relationship runs through that link.
  claim if @exercise is :relation(played) and played.stage == :right and @focus is some(focus) {
    named = played.tie.term(@family.tree)
    played.first_answer_names(named)
      and (result?.practiced == focus) == match focus {
        :shape(term) => named == term or named == term.reversed()
        :link(hop) => trace.for_practice(@family.tree, played.tie)
          .hops()
          .any(asked => asked == hop or asked == hop.reversed())
      }
  }

  // What goes on to be practiced is each link that was missed, and the shape if it was miscounted.
  claim if @exercise is :relation(played) {
    if result is some(outcome) {
      outcome.is_right == (played.stage == :right)
        and outcome.pair == Pair { subject: played.subject, other: played.other }
        and every focus: Focus {
          outcome.faults.has(focus)
            == (played.forgotten.any(hop => progress.on_link(hop) == focus)
              or (played.miscount is not none
                and focus == progress.on_shape(played.tie.term(@family.tree))))
        }
    } else {
      played.stage is :asking | :climbing | :counting
    }
  }

  claim if @exercise is :link(Quiz { hop, was_right: some(false) }) {
    result?.faults == [progress.on_link(hop)]
  }

  match @exercise {
    :relation(played) if played.is_over() => Outcome {
      pair: Pair { subject: played.subject, other: played.other },
      is_right: played.stage == :right,
      faults: faults(played, played.tie.term(@family.tree)),
      practiced: if @focus is some(focus) and questions.practices(@family.tree, played.tie, focus) {
        focus
      } else {
        none
      },
    }
    :link(Quiz { hop, was_right: some(is_right) }) => Outcome {
      pair: Pair { subject: hop.to, other: hop.from },
      is_right,
      faults: if is_right { [] } else { [progress.on_link(hop)] },
      practiced: @focus,
    }
    else => none
  }
}

// A forgotten link calls for practice of that link, and a miscount for practice of the shape.
fn faults(played: Round, term: Term) -> List<Focus> {
  claim every hop in played.forgotten { result.has(progress.on_link(hop)) }
  claim result.has(progress.on_shape(term)) == (played.miscount is not none)
  claim if played.forgotten.is_empty() {
    every fault in result { fault is not :link(_) }
  }

  var found = played.forgotten.map(hop => progress.on_link(hop))
  if played.miscount is not none { found.push(progress.on_shape(term)) }
  found
}
