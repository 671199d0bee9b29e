import ../kinship/finders { first_tie, ties_of_person_1 }
import ../kinship/invented { id, lindqvists }
import ../kinship/samples
import ./round
import ./slips

fn advice_for(subject: Str, other: Str, role: Role) -> Text {
  tie = first_tie(lindqvists, subject, other)
  slip = slips.in_answer(Term { role }, tie.term(lindqvists.tree)) else panic("it's wrong")
  on_miscount(lindqvists, tie, :wrong(Term { role }, slip))
}

test "a wrong degree is put down to the habit that would give it" {
  expect advice_for("Carmen", "Ben", :cousin(3, 2)).contains("goes by the longer climb")
  expect advice_for("Carmen", "Ben", :cousin(2, 2)).contains("the degree is one less")
  expect advice_for("Carmen", "Ben", :cousin(4, 2)).ends_with("the shorter climb, less one.")
}

test "the advice quotes the answer" {
  expect advice_for("Theo", "Ben", :niece(1))
    == "You said “nephew”. That’s the word for Ben’s end of it, and the question was about Theo."
  expect advice_for("Hugo", "Ben", :aunt(2)).ends_with("they’re 3 generations apart.")
  expect advice_for("Jo", "Rosa", :sibling).ends_with("since they’re a couple.")
  expect advice_for("Finn", "Lucy", :sibling).ends_with("which makes it “half”.")
}

test "an answer that's the wrong way round isn't called the other's word if its tie is wrong too" {
  tie = first_tie(lindqvists, "Kim", "Finn")
  given = Term { role: :descendant(1), bond: :in_law }
  slip = slips.in_answer(given, tie.term(lindqvists.tree)) else panic("it's wrong")
  expect slip.title == "Wrong way round, and the tie went wrong too"
  expect on_miscount(lindqvists, tie, :wrong(given, slip))
    == "You said “daughter-in-law”. That counts from Finn’s end, and the question was about Kim. It goes through the partner of a parent or other ancestor, which makes it “step”."
}

test "the advice on a cousin's numbers is about the one that went wrong" {
  expect advice_for("Rosa", "Ben", :cousin(2, 0)).contains("The degree is right.")
  expect advice_for("Rosa", "Ben", :cousin(3, 0)).contains("That mixes up two counts.")
  expect advice_for("Rosa", "Ben", :cousin(1, 0))
    .contains("less one, and “removed” is the difference")
  expect advice_for("Rosa", "Ben", :aunt(1)).contains("Go by the shorter climb")
}

test "the advice on a bond names the true one" {
  expect advice_for("Omar", "Finn", :sibling).ends_with("which makes it “step”.")
  expect advice_for("Kim", "Nora", :sibling).ends_with("an in-law, or “by marriage”.")
}

// Isn't sure what Rosa is to Ben, misses this many links, and then calls them cousins once removed
// of this degree. They're second cousins.
fn headline_after(misses: Int, degree: Int?) -> Text {
  links = lindqvists.tree
  var played = round.about(links, id("Rosa"), id("Ben")) else panic("they're related")
  played.answer(links, none)
  while played.hop() is some(hop) {
    played.climb(links, if played.climbed < misses { none } else { hop.to })
  }

  played.recount(links, degree.map(n => Term { role: :cousin(n, 1) }))
  headline(played)
}

test headline_after {
  0, 2    => "You had every step"
  0, none => "You know the links. Now for the counting"
  0, 3    => "The degree went wrong"
  2, 2    => "2 links slipped your mind"
  1, 3    => "One link slipped, and so did the counting"
}

test "in any family, a climb says “other parent” just for those that come after both lines" (
  seed: Int,
) {
  family = samples.grown(seed)
  for tie in ties_of_person_1(family) {
    traced = trace.for_asking(family.tree, tie, Term { role: :sibling, bond: :half })
    (hops, lines) = (traced.hops(), traced.subject_hops.size + traced.other_hops.size)
    for at, hop in hops {
      noun = if at < lines { hop.way.name } else { "other parent" }
      expect sought_in_climb(family, hop, hops[..at]) == "{family.name(hop.from)}’s {noun}"
    }
  }
}
