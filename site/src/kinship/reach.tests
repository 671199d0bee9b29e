import ./invented { id, lindqvists }

fn least(one: Str, other: Str) -> Int? {
  of(lindqvists.tree, id(one)).least_length(of(lindqvists.tree, id(other)))
}

// A lower answer would still be true, but would have people traced in vain.
test "for two relatives, the least length is that of their shortest tie" {
  expect least("Gail", "Finn") == 1 and least("Kim", "Theo") == 1
  expect least("Kim", "Finn") == 2 and least("Ben", "Maya") == 2
  expect least("Omar", "Finn") == 3 and least("Zoe", "Maya") == 4
}

test "two people from different families are ruled out" {
  expect least("Gail", "Maya") is none and least("Asha", "Kim") is none
}
