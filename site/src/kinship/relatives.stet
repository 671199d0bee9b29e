// The rows of Who's who: what everyone is to the list's owner, who can be anyone in the family.
import fields
import ./descriptions { Describer, Description }
import ./family { Family }
import ./ties { Tie }
import ./tree { Id }
import ./working

pub data Relative {
  id: Id,
  name: Text,
  // What they are to the owner, and what the owner is to them.
  relationship: Text,
  in_reverse: Text,
  ancestors: Text,
}

pub Relative is fields.Fields

// Everyone else, with the closest relatives first.
pub fn of(family: Family, owner: Id) -> List<Relative> {
  describer = Describer(family)
  others =
    family.ids().filter(id => id != owner).map(id => (id, ties.distinct(family.tree, id, owner)))
  others
    .sorted_by(((_, found)) => distance(found))
    .map(((id, found)) => relative(family, describer, id, owner, found))
}

// Those with no term come last, whether or not they're described.
fn distance(found: [Tie]) -> (Int, Int, Bool) {
  closest = found.first() else return (Int.max_value(), 0, true)
  (closest.longer().steps(), closest.shorter().steps(), closest.is_by_marriage())
}

fn relative(family: Family, describer: Describer, id: Id, owner: Id, found: [Tie]) -> Relative {
  by_descent = found.filter(tie => not tie.is_by_marriage())
  (relationship, in_reverse) = if found.is_empty() {
    described(family, describer.describe(id, owner))
  } else {
    reversed = found.map(tie => tie.reversed())
    (family.words_for_each(found).join("; "), family.words_for_each(reversed).join("; "))
  }

  Relative {
    id,
    name: family.name(id),
    relationship,
    in_reverse,
    ancestors: by_descent
      .filter(tie => tie.shorter().steps() > 0)
      .map(tie => working.names(family, tie.shared_ancestors(family.tree)))
      .join("; "),
  }
}

// What someone with no term is to the owner, and the reverse.
fn described(family: Family, found: [Description]) -> (Text, Text) {
  if found.is_empty() { return ("no word for it", "") }
  (
    found.map(each => each.words(family)).join("; "),
    descriptions.in_reverse(found).map(each => each.words(family)).join("; "),
  )
}
