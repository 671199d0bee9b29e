fn slip(given: Role, truth: Role) -> Slip? { in_answer(Term { role: given }, Term { role: truth }) }

test "each way to miscount a second cousin once removed has its own name" {
  truth = Role.cousin(2, 1)
  expect slip(:cousin(2, 1), truth) is none
  expect slip(:cousin(1, 2), truth) == :mixed_up and slip(:cousin(3, 0), truth) == :mixed_up
  expect slip(:cousin(3, 1), truth) == :degree
  expect slip(:cousin(2, 0), truth) == :removed
  expect slip(:cousin(1, 0), truth) == :both_counts
  expect slip(:aunt(1), truth) == :kind
}

test "other relatives can be turned round, or given too many greats" {
  expect slip(:niece(2), :aunt(2)) == :direction
  expect slip(:ancestor(3), :ancestor(2)) == :generations
  expect slip(:ancestor(2), :aunt(2)) == :kind
  expect in_answer(Term { role: :sibling }, Term { role: :sibling, bond: :half }) == :bond
}
