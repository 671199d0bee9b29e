import ./samples

fn check_labels(family: Family) {
  for other in family.ids() {
    labels = labels_for(family, ties.distinct(family.tree, 1, other))
    expect Set.of(labels).keys() == labels
  }
}

test "in any family, no two ways that a pair are related have the same label" (seed: Int) {
  check_labels(samples.grown(seed))
}

// Two people here are each in a couple with their own parent, so two ways pass the same people.
test "ways are told apart even if they differ only in which end is by marriage" {
  check_labels(samples.grown(4084))
}
