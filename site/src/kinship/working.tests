import ./finders { first_tie, ties_of_person_1 }
import ./invented { lindqvists }
import ./samples

fn shown(subject: Str, other: Str) -> List<Text> {
  tie = first_tie(lindqvists, subject, other)
  [sentence(lindqvists, tie)] + steps(lindqvists, tie).map(step => step.text.replace("\u{a0}", " "))
}

test "cousins get a degree and a removal" {
  expect shown("Rosa", "Ben") == [
    "Rosa is Ben’s second cousin once removed.",
    "Rosa is 3 steps below Alma and Otto, and Ben is 4.",
    "Take one from the shorter climb. 3 − 1 = 2: second cousins.",
    "Take the difference. 4 − 3 = 1: once removed.",
  ]
}

test "an aunt by marriage is counted from her partner" {
  expect shown("Lena", "Ben") == [
    "Lena is Ben’s great-aunt by marriage.",
    "Lena is Ray’s partner, so count from Ray.",
    "Ray is 1 step below Walt and Pearl, and Ben is 3.",
    "Ray is a sibling of Ben’s grandmother June, and so Ben’s great-uncle.",
  ]
}

test "adoptions, halves and steps are explained" {
  expect shown("Zoe", "Ray")[..3] == [
    "Zoe is Ray’s granddaughter.",
    "Zoe is 2 steps below Ray.",
    "Ray adopted Iris, and that counts in full.",
  ]
  expect shown("Finn", "Lucy").last() == "Finn and Lucy share just one parent."
  expect shown("Omar", "Finn")[1]
    == "They share no parent, but their parents Kim and Theo are a couple."
}

test "in any family, the working says when it counts through half siblings, and teaches true terms" (
  seed: Int,
) {
  family = samples.grown(seed)
  for tie in ties_of_person_1(family) {
    working = steps(family, tie)
    is_half = tie.subject.below_top() is some(one)
      and tie.other.below_top() is some(other)
      and family.words_for(one, other).has("half-sibling")
      and tie.subject.top() == tie.other.top()
    expect working.any(step => step.text.ends_with("share just one parent.")) == is_half

    (elder, younger) = (tie.shorter().line[0], tie.longer().line[0])
    for step in working {
      taught = step.text.cut_text("and so {family.name(younger)}’s ").1 else continue
      expect family.words_for(elder, younger).has(taught.replace(".", ""))
    }
  }
}
