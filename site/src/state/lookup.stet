// The two people who are being looked up.
import ../kinship/family { Family }
import ../kinship/ties
import ../kinship/tree { Id }
import ./families

var asked: (Id, Id)? = none

// The subject and the other.
pub live pair = if @asked is some((subject, other))
    and families.without_attendance.has(subject)
    and families.without_attendance.has(other) {
  (subject, other)
} else {
  opening_pair(families.without_attendance)
}

// An id means someone else in another family, and an edit may change who "me" is.
task follow_family {
  restart on families.without_attendance

  @asked = none
}

pub fn ask(subject: Id, other: Id) { @asked = (subject, other) }

// The family's "me" and their most distant relative make a good first picture.
fn opening_pair(family: Family) -> (Id, Id) {
  me = family.me else family.people[0].id
  distances = family.ids().filter_map(id => {
    closest = try ties.distinct(family.tree, id, me).first()
    (id, closest.subject.steps() + closest.other.steps())
  })

  (distances.max_by(each => each.1)?.0 else me, me)
}
