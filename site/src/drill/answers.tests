import ../kinship/invented { lindqvists }

// Every answer that some presses of the form lead to.
fn reachable(generations: Int) -> Set<Term> {
  var found = Set<Term>(), waiting: List<Term?> = [none]
  while waiting.pop() is some(draft) {
    for choice in rows(draft, :female, generations).flat_map(row => row.choices) {
      if not found.has(choice.term) { waiting.push(choice.term) }
      found.add(choice.term)
    }
  }

  found
}

test "every role in a family of this many generations can be answered" {
  generations = each(2, 5, 8)
  offered = reachable(generations)
  for one in 0..generations {
    for other in 0..generations {
      role = terms.role_for(one, other)
      expect offered.has(Term { role })
      expect bonds_for(role).all(bond => offered.has(Term { role, bond }))
    }
  }
}

test "every relationship in the invented family can be answered, and no two answers read alike" {
  offered = reachable(5)
  expect Set.of(offered.keys().map(term => words.for_term(term, :neutral))).size == offered.size
  for one in lindqvists.ids() {
    for other in lindqvists.ids() {
      for tie in ties.between(lindqvists.tree, one, other) {
        expect offered.has(tie.term(lindqvists.tree))
      }
    }
  }
}
