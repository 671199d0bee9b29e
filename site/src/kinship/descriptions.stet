// Says who someone is when there's no term for it, as in "mother of Finn, Maya's first cousin".
import extra/text_order
import ./family { Family }
import ./ties { Tie }
import ./tree { Id, Tree }

// What the subject is to a go-between, and what the go-between is to the other person.
pub data Description { first: Tie, second: Tie }

pub fn Description.go_between(self) -> Id { @first.other.person }

fn Description.reversed(self) -> Description {
  Description { first: @second.reversed(), second: @first.reversed() }
}

// Such as "mother of Finn, Maya's first cousin".
pub fn Description.words(self, family: Family) -> Text {
  (go_between, other) = (family.name(@go_between()), family.name(@second.other.person))
  "{family.word_for(@first)} of {go_between}, {other}’s {family.word_for(@second)}"
}

// Such as "Gail is the mother of Finn, Maya's first cousin."
pub fn Description.sentence(self, family: Family) -> Text {
  "{family.name(@first.subject.person)} is the {@words(family)}."
}

// The first is through the go-between who's nearest to the subject. Asking in reverse may pick
// another, who then comes second, so that each description has its match in reverse.
pub fn of(family: Family, subject: Id, other: Id) -> List<Description> {
  if subject == other or not ties.between(family.tree, subject, other).is_empty() { return [] }
  first = nearest(family, subject, other) else return []
  back = nearest(family, other, subject) else panic("a go-between is one from either side")
  if back.go_between() == first.go_between() { [first] } else { [first, back.reversed()] }
}

// What `of` would give the other way round, without looking again.
pub fn in_reverse(found: [Description]) -> List<Description> {
  found.reversed().map(each => each.reversed())
}

fn nearest(family: Family, subject: Id, other: Id) -> Description? {
  found = family.ids().filter_map(id => through(family.tree, subject, id, other))
  found.min_by(each => rank(family, each))
}

fn through(tree: Tree, subject: Id, go_between: Id, other: Id) -> Description? {
  Description {
    first: try ties.distinct(tree, subject, go_between).first(),
    second: try ties.distinct(tree, go_between, other).first(),
  }
}

// The least comes first. Names that differ only in an accent have the same key.
fn rank(family: Family, description: Description) -> (Int, Int, Text, Text) {
  name = family.name(description.go_between())
  (description.first.length(), description.second.length(), text_order.sort_key(name), name)
}
