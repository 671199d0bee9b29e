// Finds the people and the ties that a test is about.
import ./family { Family }
import ./ties { Tie }
import ./tree { Id }

pub fn id_in(family: Family, name: Str) -> Id {
  family.named(name) else panic("nobody in the family has this name")
}

// The way in which these two are related that the page lists first.
pub fn first_tie(family: Family, subject: Str, other: Str) -> Tie {
  ties.distinct(family.tree, id_in(family, subject), id_in(family, other)).first()
    else panic("the two aren't related")
}

// A sample family's ids are in no order of age, so person 1 may be anyone in it.
pub fn ties_of_person_1(family: Family) -> List<Tie> {
  family.ids().flat_map(other => ties.distinct(family.tree, 1, other))
}
