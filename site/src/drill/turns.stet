// When a weak spot comes back: two new questions take their turns, and the third turn is a review.

// With no weak spot, the review's turn has a new question too.
pub type Turn = first | second | review

// A visit opens just before a review, so that a saved weak spot comes second.
pub const opening_turn = Turn.second

pub table Turn.following(self) -> Turn {
  :first  => :second
  :second => :review
  :review => :first
}

pub proof fn every_third_turn_is_a_review(turn: Turn) {
  three = [turn, turn.following(), turn.following().following()]
  claim three.count(each => each == :review) == 1 and three[2].following() == turn
}

// The turn of the exercise that's up, and the one that's due after it.
pub type Turns { pub readonly current: Turn, pub readonly due: Turn }

pub fn Turns.new(due: Turn) -> Turns { Turns { current: due, due } }

// What takes an exercise off the screen. An `interruption` is a use of the roll call's controls.
pub type Cause = next_question | practice | interruption | family_change

// The exercise that it takes off.
pub type Ended = finished | unfinished | unfinished_review

pub fn Turns.after(self, cause: Cause, ended: Ended) -> Turns {
  match cause {
    :next_question => taking(@due)

    // Practice stands in for a review that it cuts short.
    :practice => taking(if ended == :unfinished_review { :review } else { @due })

    // It's never a review, so one that was up or due comes just after it.
    :interruption =>
      taking(if ended == :unfinished_review or @due == :review { :second } else { @due })

    // It takes no turn, and a question that it cuts short leaves its own to the next.
    :family_change => if ended == :finished { self } else { Turns { ..self, due: @current } }
  }
}

fn taking(turn: Turn) -> Turns { Turns { current: turn, due: turn.following() } }
