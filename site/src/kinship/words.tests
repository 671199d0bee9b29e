import ./terms { Bond, role_for }

fn said(subject_steps: Size, other_steps: Size, gender: Gender, bond: Bond = :full) -> Text {
  for_term(Term { role: role_for(subject_steps, other_steps), bond }, gender)
}

test "a direct line goes from parent to grand to great" {
  expect said(0, 1, :female) == "mother"
  expect said(0, 2, :male) == "grandfather"
  expect said(3, 0, :neutral) == "great-grandchild"
  expect said(4, 0, :female) == "great-great-granddaughter"
  expect said(0, 6, :male) == "4× great-grandfather"
}

test "aunts and nieces gain their greats together" {
  expect said(1, 2, :male) == "uncle" and said(2, 1, :male) == "nephew"
  expect said(1, 3, :female) == "great-aunt" and said(3, 1, :female) == "great-niece"
}

test "cousins have a degree, and may be removed" {
  expect said(2, 2, :male) == "first cousin"
  expect said(3, 4, :female) == "second cousin once removed"
  expect said(4, 2, :female) == "first cousin twice removed"
  expect said(13, 18, :female) == "12th cousin 5 times removed"
  expect ordinal(21) == "21st"
}

// What the subject is to the other, and then the other to the subject, for each gender.
fn both_ways(steps: Size, other_steps: Size, bond: Bond) -> Text {
  Gender.all
    .map(
      gender => "{said(steps, other_steps, gender, bond: bond)}, {said(other_steps, steps, gender, bond: bond)}"
    )
    .join("; ")
}

test both_ways {
  0, 0, :full => "partner, partner; partner, partner; partner, partner"
  0, 1, :full => "mother, daughter; father, son; parent, child"
  0, 1, :step => "stepmother, stepdaughter; stepfather, stepson; stepparent, stepchild"
  1, 1, :full => "sister, sister; brother, brother; sibling, sibling"
  1, 2, :full => "aunt, niece; uncle, nephew; aunt/uncle, niece/nephew"
  1, 2, :half => "half-aunt, half-niece; half-uncle, half-nephew; half-aunt/uncle, half-niece/nephew"
}

test "each bond has its own wording" {
  expect said(1, 1, :female, bond: :half) == "half-sister"
  expect said(2, 2, :female, bond: :half) == "half first cousin"
  expect said(1, 1, :male, bond: :step) == "stepbrother"
  expect said(0, 2, :female, bond: :step) == "step-grandmother"
  expect said(1, 0, :male, bond: :in_law) == "son-in-law"
  expect said(1, 2, :female, bond: :in_law) == "aunt by marriage"
}

expect listed([]) == "" and listed(["Alma"]) == "Alma"
expect listed(["Alma", "Otto", "Pearl"]) == "Alma, Otto and Pearl"
