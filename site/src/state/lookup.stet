// The two people who are being looked up.
import ../kinship/family { Family }
import ../kinship/ties
import ../kinship/tree { Id }
import ./families

var asked: (Id, Id)? = none

// The subject and the other. It's none only for a family with nobody in it.
pub live pair = if @asked is some((subject, other))
    and families.current.has(subject)
    and families.current.has(other) {
  some((subject, other))
} else {
  opening_pair(families.current)
}

pub fn ask(subject: Id, other: Id) { @asked = (subject, other) }

// The family's "me" and their most distant relative make a good first picture.
fn opening_pair(family: Family) -> (Id, Id)? {
  me = try (family.me else family.ids().first())
  distances = family.ids().filter_map(id => {
    closest = try ties.distinct(family.tree, id, me).first()
    (id, closest.subject.steps() + closest.other.steps())
  })

  (distances.max_by(each => each.1)?.0 else me, me)
}
