import ../kinship/invented { id, lindqvists }
import ./slips

fn advice_for(subject: Str, other: Str, role: Role) -> Text {
  tie = ties.distinct(lindqvists.tree, id(subject), id(other))[0]
  slip = slips.in_answer(Term { role }, tie.term(lindqvists.tree)) else panic("it's wrong")
  on_miscount(lindqvists, tie, :wrong(Term { role }, slip))
}

test "a wrong degree is put down to the habit that would give it" {
  expect advice_for("Carmen", "Ben", :cousin(3, 2)).contains("goes by the longer climb")
  expect advice_for("Carmen", "Ben", :cousin(2, 2)).contains("the degree is one less")
  expect advice_for("Carmen", "Ben", :cousin(4, 2)).ends_with("the shorter climb, less one.")
}

test "the advice quotes the answer" {
  expect advice_for("Theo", "Ben", :niece(1))
    == "You said “nephew”. That’s the word for Ben’s end of it, and the question was about Theo."
  expect advice_for("Hugo", "Ben", :aunt(2)).ends_with("they’re 3 generations apart.")
  expect advice_for("Jo", "Rosa", :sibling).ends_with("since they’re a couple.")
  expect advice_for("Finn", "Lucy", :sibling).ends_with("which makes it “half”.")
}
