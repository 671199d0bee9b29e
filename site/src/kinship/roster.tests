import ./invented { id, lindqvists }
import ./samples
import ./trace

test "a family comes back from its file as it was" {
  back = read(write(lindqvists))
  expect of(back) == of(lindqvists) and back.me == id("Maya")
  expect back.is_adoptive(Link { child: id("Iris"), parent: id("Ray") })
}

// All that can be found out about a family, by name, since a file has no ids.
fn contents(family: Family) -> (List<(Text, Gender, Bool)>, Text?, Set<Text>) {
  var links = Set<Text>()
  for person in family.people {
    for hop in trace.hops_from(family.tree, person.id) {
      is_adoptive = hop.link() is some(link) and family.is_adoptive(link)
      links.add("{person.name} {hop.way.name} {family.name(hop.to)} {is_adoptive}")
    }
  }

  (
    family.people.map(person => (person.name, person.gender, family.is_marked_absent(person.id))),
    family.me.map(me => family.name(me)),
    links,
  )
}

type Someone = Int where 1 <= it <= 15

type Edit =
  | remove(Someone)
  | be(Someone)
  | rename(Someone, Text, Gender)
  | mark(Someone, is_coming: Bool)

test "any family, however it was edited, is the same after a file" (
  seed: Int,
  changes: List<Edit>,
) {
  var family = samples.grown(seed)
  for change in changes {
    match change {
      :remove(person) => if family.people.size > 1 { family.remove_person(person) }
      :mark(person, is_coming) => family.set_coming(person, is_coming)
      :be(person) => family.set_me(person)
      :rename(person, name, gender) => _ = family.change_person(person, name, gender) catch _ {}
    }
  }

  expect contents(read(write(family))) == contents(family)
}

test "everyone is coming in a file that doesn't say" {
  opened = read(`{"people": [{"name": "Ann", "partners": ["Bo"]}, {"name": "Bo"}]}`)
  expect opened.ids().all(each => opened.is_coming(each))
}

fn reason(people: Str) -> Text {
  _ = read("\{\"people\": [{people}]}") catch problem { return problem.reason }
  "none"
}

test "a file has to keep a family's rules" {
  expect reason("") == "There’s nobody in it."
  expect reason(`{"name": "Ann", "parents": ["Bo"]}`) == "It links to Bo, who isn’t in it."
  expect reason(`{"name": "Ann"}, {"name": "ann"}`) == "Two of its people are called Ann."
  expect reason(`{"name": "Ann", "parents": ["Bo"]}, {"name": "Bo", "parents": ["Ann"]}`)
    == "One of its links was refused. That would make someone their own ancestor."
}
