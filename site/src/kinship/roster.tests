import ./invented { id, lindqvists }

test "a family comes back from its file as it was" {
  back = read(write(lindqvists))
  expect of(back) == of(lindqvists) and back.me == id("Maya")
  expect back.is_adoptive(Link { child: id("Iris"), parent: id("Ray") })
}

fn reason(people: Str) -> Text {
  _ = read("\{\"people\": [{people}]}") catch problem { return problem.reason }
  "none"
}

test "a file has to keep a family's rules" {
  expect reason("") == "There’s nobody in it."
  expect reason(`{"name": "Ann", "parents": ["Bo"]}`) == "It links to Bo, who isn’t in it."
  expect reason(`{"name": "Ann"}, {"name": "ann"}`) == "Two of its people are called Ann."
  expect reason(`{"name": "Ann", "parents": ["Bo"]}, {"name": "Bo", "parents": ["Ann"]}`)
    == "One of its links was refused. That would make someone their own ancestor."
}
