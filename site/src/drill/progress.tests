const pair = Pair { subject: 1, other: 2 }
const link = on_link(Hop { from: 1, way: :parent, to: 3 })
const shape = on_shape(Term { role: :aunt(1) })

fn after(outcomes: [Outcome]) -> Progress {
  var progress = Progress {}
  for outcome in outcomes { progress.record(outcome) }
  progress
}

fn Progress.spot(self, focus: Focus) -> Spot? { @spots.first_where(spot => spot.focus == focus) }

fn wrong(fault: Focus) -> Outcome { Outcome { pair, is_right: false, faults: [fault] } }

fn right(practiced: Focus?) -> Outcome { Outcome { pair, is_right: true, practiced } }

test "a link or a shape is the same from either end" {
  expect on_link(Hop { from: 3, way: :child, to: 1 }) == link
  expect on_link(Hop { from: 2, way: :partner, to: 1 })
    == on_link(Hop { from: 1, way: :partner, to: 2 })
  expect on_shape(Term { role: :niece(1) }) == shape
}

test "three right answers in a row mend a spot" {
  expect after([wrong(link), right(link), right(none), right(link)]).spot(link)?.streak == 2
  expect after([wrong(link), right(link), right(link), right(link)])
    == Progress { asked: 4, right: 3, streak: 3, mended: 1 }
}

test "a fault starts its own spot again, and no other" {
  progress = after([wrong(shape), right(shape), Outcome { ..wrong(link), practiced: shape }])
  expect progress.spot(shape)?.streak == 1 and progress.streak == 0
  expect after([wrong(shape), right(shape), wrong(shape)]).spots
    == [Spot { focus: shape, origin: pair }]
}
