// Says who someone is when there's no term for it, as in "mother of Finn, Maya's first cousin".
import extra/text_order
import ./family { Family }
import ./reach { Reach }
import ./ties { Tie }
import ./tree { Id, Tree }

// What the subject is to a go-between, and what the go-between is to the other person.
pub data Description { first: Tie, second: Tie }

pub fn Description.go_between(self) -> Id { @first.other.person }

fn Description.reversed(self) -> Description {
  Description { first: @second.reversed(), second: @first.reversed() }
}

// Such as "mother of Finn, Maya's first cousin".
pub fn Description.words(self, family: Family) -> Text {
  (go_between, other) = (family.name(@go_between()), family.name(@second.other.person))
  "{family.word_for(@first)} of {go_between}, {other}’s {family.word_for(@second)}"
}

// Such as "Gail is the mother of Finn, Maya's first cousin."
pub fn Description.sentence(self, family: Family) -> Text {
  "{family.name(@first.subject.person)} is the {@words(family)}."
}

// Tracing everyone to everyone is too slow for a long list, so this is made once for them all.
pub type Describer { family: Family, candidates: List<Candidate> }

data Candidate { id: Id, place: Place, reach: Reach }

// A place in alphabetical order. Names that differ only in an accent have the same key.
type Place = (Text, Text)

// The lengths of a description's halves, and its go-between's place. The least is the best.
type Rank = (Int, Int, Place)

// Someone who may be a go-between, and the best rank that they could have.
data Lead { id: Id, at_best: Rank }

pub fn Describer.new(family: Family) -> Describer {
  candidates = family.people.map(person => Candidate {
    id: person.id,
    place: (text_order.sort_key(person.name), person.name),
    reach: reach.of(family.tree, person.id),
  })

  Describer { family, candidates }
}

// The first is through the go-between who's nearest to the subject. Asking in reverse may pick
// another, who then comes second, so that each description has its match in reverse.
pub fn Describer.describe(self, subject: Id, other: Id) -> List<Description> {
  if subject == other or not ties.between(@family.tree, subject, other).is_empty() { return [] }
  leads = @leads(subject, other)
  first = nearest(@family.tree, subject, other, leads) else return []
  back = nearest(@family.tree, other, subject, leads.map(lead => lead.reversed()))
    else panic("a go-between is one from either side")
  if back.go_between() == first.go_between() { [first] } else { [first, back.reversed()] }
}

// What `describe` would give the other way round, without looking again.
pub fn in_reverse(found: [Description]) -> List<Description> {
  found.reversed().map(each => each.reversed())
}

fn Describer.leads(self, subject: Id, other: Id) -> List<Lead> {
  (subjects, others) = (reach.of(@family.tree, subject), reach.of(@family.tree, other))
  @candidates.filter_map(each => {
    if each.id == subject or each.id == other { return none }
    (near, far) = (try subjects.least_length(each.reach), try others.least_length(each.reach))
    Lead { id: each.id, at_best: (near, far, each.place) }
  })
}

fn Lead.reversed(self) -> Lead {
  Lead { id: @id, at_best: (@at_best.1, @at_best.0, @at_best.2) }
}

// Traces only the leads who could beat the best so far, which is usually just the first.
fn nearest(tree: Tree, subject: Id, other: Id, leads: [Lead]) -> Description? {
  var best: (Rank, Description)? = none
  for lead in leads.sorted_by(lead => lead.at_best) {
    if best is some((to_beat, _)) and to_beat <= lead.at_best { continue }
    found = through(tree, subject, lead.id, other) else continue
    rank = (found.first.length(), found.second.length(), lead.at_best.2)
    if best is some((to_beat, _)) and to_beat <= rank { continue }
    best = (rank, found)
  }

  best?.1
}

fn through(tree: Tree, subject: Id, go_between: Id, other: Id) -> Description? {
  Description {
    first: try ties.distinct(tree, subject, go_between).first(),
    second: try ties.distinct(tree, go_between, other).first(),
  }
}
