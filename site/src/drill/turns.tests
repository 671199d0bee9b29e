// The turn of the question that takes over from one that had this turn.
fn turn_after(turn: Turn, cause: Cause, ended: Ended) -> Turn {
  passed = taking(turn).after(cause, ended)
  if cause == :family_change { passed.due } else { passed.current }
}

test turn_after {
  :second, :next_question, :finished          => :review
  :review, :next_question, :finished          => :first
  :second, :practice, :finished               => :review
  :review, :practice, :finished               => :first
  :review, :practice, :unfinished_review      => :review
  :first, :interruption, :unfinished          => :second
  :second, :interruption, :finished           => :second
  :review, :interruption, :unfinished_review  => :second
  :review, :interruption, :finished           => :first
  :first, :family_change, :unfinished         => :first
  :second, :family_change, :finished          => :review
  :review, :family_change, :unfinished_review => :review
}

test "a visit's first question is just before a review, though the family is loaded first" {
  opened = Turns(opening_turn).after(:family_change, :unfinished)
  expect opened.after(:next_question, :unfinished).due == :review
}
