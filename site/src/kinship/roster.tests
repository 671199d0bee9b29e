import ./invented { id, lindqvists }
import ./samples

test "a family comes back from its file as it was" {
  back = read(write(lindqvists))
  expect of(back) == of(lindqvists) and back.me == id("Maya")
  expect back.is_adoptive(Link { child: id("Iris"), parent: id("Ray") })
}

test "any family has the same people, links, adoptions and couples after a file" (seed: Int) {
  family = samples.grown(seed)
  back = read(write(family))
  expect back.people == family.people and back.me == family.me
  expect Set.of(back.tree.links) == Set.of(family.tree.links)
  expect Set.of(back.tree.couples) == Set.of(family.tree.couples)
  expect family.tree.links.all(link => back.is_adoptive(link) == family.is_adoptive(link))
}

fn reason(people: Str) -> Text {
  _ = read("\{\"people\": [{people}]}") catch problem { return problem.reason }
  "none"
}

test "a file has to keep a family's rules" {
  expect reason("") == "There’s nobody in it."
  expect reason(`{"name": "Ann", "parents": ["Bo"]}`) == "It links to Bo, who isn’t in it."
  expect reason(`{"name": "Ann"}, {"name": "ann"}`) == "Two of its people are called Ann."
  expect reason(`{"name": "Ann", "parents": ["Bo"]}, {"name": "Bo", "parents": ["Ann"]}`)
    == "One of its links was refused. That would make someone their own ancestor."
}
