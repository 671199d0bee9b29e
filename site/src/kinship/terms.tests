test "the steps to a shared ancestor name the role" {
  expect role_for(0, 1) == :ancestor(1)
  expect role_for(3, 0) == :descendant(3)
  expect role_for(1, 1) == :sibling
  expect role_for(1, 3) == :aunt(2)
  expect role_for(2, 1) == :niece(1)
  expect role_for(2, 2) == :cousin(1, 0)
  expect role_for(3, 4) == :cousin(2, 1)
  expect role_for(4, 2) == :cousin(1, 2)
}

test "a term that's reversed twice is itself again" (term: Term) {
  expect term.reversed().reversed() == term
}
